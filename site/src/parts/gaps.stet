// What stops systems from having a time, whether or not anything was promised about them.
import ../store
import ./labels { SystemLinks }
import ./reasons { CircleLinks }

pub view Gaps() {
  live circles = store.recorded.circles
  live untimed = store.systems_by_name.filter(id => store.restore_time(id) is none)
  live unknown_backups =
    store.systems_by_name.filter(id => store.register.systems.get(id)?.backup == :unknown)

  if not (@circles.is_empty() and @untimed.is_empty() and @unknown_backups.is_empty()) {
    <div class="panel gaps">
      <h2>"Gaps in the plan"</h2>
      for at, circle in @circles key at {
        <p>
          <b class="danger">"A circle."</b> " " <CircleLinks circle={circle} prints_all={true}/>
        </p>
      }
      if not @untimed.is_empty() {
        <p>
          <b class="warning">"No restore time."</b>
          " Estimate or rehearse "
          <SystemLinks ids={@untimed}/> "."
        </p>
      }
      if not @unknown_backups.is_empty() {
        <p>
          <b class="warning">"No backup interval."</b>
          " Ask about "
          <SystemLinks ids={@unknown_backups}/> "."
        </p>
      }
    </div>
  }
}
