// A system's rehearsals, with the latest first.
import icons { Icon }
import locale
import widgets/dialog
import widgets/toasts
import ../forms/rehearsal_form { RehearsalForm }
import ../rules/dates { is_after_tomorrow }
import ../rules/minutes { show }
import ../rules/system { Rehearsal, System, SystemId }
import ../store
import ./future_dates

pub view Rehearsals(id: SystemId, it: System) {
  var is_adding = false

  live latest_first = List
    .filled_by(it.rehearsals.size, at => (at, copy it.rehearsals[at]))
    .sorted_by(entry => entry.1.date)
    .reversed()

  <div class="panel" id="rehearsals">
    <div class="row">
      <h2>"Rehearsals"</h2>
      <button class="end" on.click={@is_adding = true}>
        <Icon name={icons.timer}/>"Record a rehearsal"
      </button>
    </div>
    if it.rehearsals.is_empty() {
      <p class="muted">
        "It has never been rehearsed. The latest rehearsal will override any estimate."
      </p>
    }
    <ul class="list" tabindex="-1">
      for (at, rehearsal) in @latest_first key at {
        held_on = locale.date(rehearsal.date)
        <li>
          <div>
            <b>{show(rehearsal.took)}</b>
            " on {held_on} "
            if at == it.latest_rehearsal() { <span class="badge primary">"Counts"</span> " " }
            if is_after_tomorrow(rehearsal, future_dates.today) {
              <span class="badge warning">"Future date"</span> " "
            }
            <small>{rehearsal.note}</small>
          </div>
          <button
            class="ghost icon"
            aria-label="Remove the rehearsal of {show(rehearsal.took)} on {held_on}"
            on.click={remove(id, at, rehearsal)}
          >
            <Icon name={icons.trash_2}/>
          </button>
        </li>
      }
    </ul>
  </div>
  if @is_adding { <RehearsalForm id={id} on.close={@is_adding = false}/> }
}

// It asks first, since the next row moves up under the pointer, where a second click would land.
action remove(id: SystemId, at: Size, rehearsal: Rehearsal) {
  skip if running

  question = "Remove the rehearsal on {locale.date(rehearsal.date)}?"
  if not await dialog.confirm(question, accept: "Remove it", is_destructive: true) { return }
  store.remove_rehearsal(id, rehearsal, at) catch refusal {
    toasts.show(refusal.advice, kind: :error)
  }
}
