// Why a system's figures are what they are.
import icons { Icon }
import ../rules/circles { Circle }
import ../rules/links { Link }
import ../rules/system { SystemId }
import ../store
import ../words
import ./chain { ChainBar, ChainSteps }
import ./labels { SystemLink, SystemLinks, Trail }

const most_links = 12
const most_backups = 12

// The chain that sets a system's return, or else what stops it from having a time.
pub view ReturnReasons(id: SystemId, due: Int? = none) {
  live chain = store.outlook.slowest_chain(id)

  match store.outlook.ready(id) {
    :exactly(_) => <div><ChainBar chain={@chain} due={due}/><ChainSteps chain={@chain}/></div>
    :unknown(floor) => {
      <p class="reason warning">
        <Icon name={icons.timer_off}/>
        <span>
          "No restore time is known for " <SystemLinks ids={store.outlook.untimed(id)}/> "."
          if due is some(limit) and floor > limit {
            " The steps that are known are too slow already:"
          }
        </span>
      </p>
      if due is some(limit) and floor > limit { <ChainSteps chain={@chain}/> }
    }
    :endless => for at, circle in store.outlook.circles_beneath(id) key at {
      <p class="reason danger">
        <Icon name={icons.refresh_cw}/>
        <span>
          if circle.members.has(id) {
            "It’s part of a circle: "
          } else {
            <WayToCircle id={id} circle={circle}/>
          }
          <CircleLinks circle={circle}/>
        </span>
      </p>
    }
  }
}

view WayToCircle(id: SystemId, circle: Circle) {
  way = links.path_to_nearest(store.register.systems, id, circle.members) else return

  "It waits on a circle"
  if way.size > 2 { ", by way of " <SystemLinks ids={way[1..way.size - 1]}/> }
  ": "
}

// Names every dependency in a circle, since any of them may be the one to remove. A large circle
// can be on every card, so past the first few they're drawn only on request, or with `prints_all`,
// on paper.
pub view CircleLinks(circle: Circle, prints_all: Bool = false) {
  var shows_all = false
  live shown = if @shows_all { circle.links.size } else { min(circle.links.size, most_links) }

  for at, link in circle.links[..@shown] key at {
    {separator(circle, at)}
    <SystemLink id={link.requirer}/>
    " requires "
    if link.requirer == link.required { "itself" } else { <SystemLink id={link.required}/> }
  }
  if @shown < circle.links.size {
    <span class="screen-only">"…"</span>
    <span class="paper-only">
      if prints_all {
        {rest_of(circle, @shown)}
      } else {
        "… ({circle.links.size.with_commas()} in all)"
      }
    </span>
  } else {
    "."
  }
  if circle.links.size > most_links {
    " "
    <ShowAll count={circle.links.size} is_on={edit @shows_all}/>
  }
}

view ShowAll(count: Int, edit is_on: Bool) {
  <button class="link screen-only" aria-expanded={@is_on} on.click={@is_on = not @is_on}>
    if @is_on { "Show fewer" } else { "Show all {count.with_commas()}" }
  </button>
}

fn separator(circle: Circle, at: Int) -> Text {
  if at == 0 { "" } else if at == circle.links.size - 1 { ", and " } else { ", " }
}

// The end of the sentence as plain text, which costs the screen far less than links would.
fn rest_of(circle: Circle, from: Int) -> Text {
  var rest = ""
  for at in from..circle.links.size {
    Link { requirer, required } = circle.links[at]
    name = if requirer == required { "itself" } else { store.system_name(required) }
    rest += "{separator(circle, at)}{store.system_name(requirer)} requires {name}"
  }

  "{rest}."
}

// Each backup that can't be shown to meet a limit, with the unmarked chain from it up to the
// system. There can be hundreds on every card, so past the worst few they're drawn only on request.
pub view WeakBackups(id: SystemId, limit: Int) {
  var shows_all = false
  live weak = store.recorded.weakest_first(id, limit)
  live shown = if @shows_all { @weak.size } else { min(@weak.size, most_backups) }
  live ways = links.paths(store.register.systems, id, @weak[..@shown], :storage)

  <div class="weak-backups">
    <ul>
      for backup, way in @ways key Text(backup) {
        <li>
          <NamedBackup id={backup}/>
          if way.size > 1 { " → " <Trail ids={way[..way.size - 1].reversed()}/> }
        </li>
      }
    </ul>
    if @shown < @weak.size {
      <div class="paper-only">"… ({@weak.size.with_commas()} in all)"</div>
    }
    if @weak.size > most_backups { <ShowAll count={@weak.size} is_on={edit @shows_all}/> }
  </div>
}

// The backups that the marks leave out, and that would count against a limit if they didn't.
pub view NotCounted(id: SystemId, limit: Int) {
  // A what-if changes no backup, so this needn't be worked out again as a slider moves.
  live left_out = words.alphabetical(store.register, store.recorded.not_counted(id, limit))

  if not @left_out.is_empty() {
    <div class="not-counted">
      <h3>"Not counted"</h3>
      <p>"Needed for running only, so these backups are left out:"</p>
      <ul>
        for other in @left_out key Text(other) {
          <li><NamedBackup id={other}/></li>
        }
      </ul>
    </div>
  }
}

view NamedBackup(id: SystemId) {
  it = store.register.systems.get(id) else return

  <SystemLink id={id}/>
  {words.backup_after_name(it.backup)}
}
