// Why a system's figures are what they are.
import icons { Icon }
import ../rules/circles { Circle }
import ../rules/links
import ../rules/system { SystemId }
import ../store
import ../words
import ./chain { ChainBar, ChainSteps }
import ./labels { SystemLink, SystemLinks, Trail }

// The chain that sets a system's return, or else what stops it from having a time.
pub view ReturnReasons(id: SystemId, due: Int? = none) {
  live chain = store.outlook.slowest_chain(id)

  match store.outlook.ready(id) {
    :exactly(_) => <div><ChainBar chain={@chain} due={due}/><ChainSteps chain={@chain}/></div>
    :unknown(floor) => {
      <p class="reason warning">
        <Icon name={icons.timer_off}/>
        <span>
          "No restore time is known for " <SystemLinks ids={store.outlook.untimed(id)}/> "."
          if due is some(limit) and floor > limit {
            " The steps that are known are too slow already:"
          }
        </span>
      </p>
      if due is some(limit) and floor > limit { <ChainSteps chain={@chain}/> }
    }
    :endless => for at, circle in store.outlook.circles_beneath(id) key at {
      <p class="reason danger">
        <Icon name={icons.refresh_cw}/>
        <span>
          if circle.members.has(id) {
            "It’s part of a circle: "
          } else {
            <WayToCircle id={id} circle={circle}/>
          }
          <CircleLinks circle={circle}/>
        </span>
      </p>
    }
  }
}

view WayToCircle(id: SystemId, circle: Circle) {
  ways = circle.members.filter_map(member => links.path(store.register.systems, id, member))
  way = ways.min_by(it => it.size) else return

  "It waits on a circle"
  if way.size > 2 { ", by way of " <SystemLinks ids={way[1..way.size - 1]}/> }
  ": "
}

// Names every dependency in a circle, since any of them may be the one to remove.
pub view CircleLinks(circle: Circle) {
  for at, link in circle.links key at {
    if at > 0 {
      if at == circle.links.size - 1 { ", and " } else { ", " }
    }
    <SystemLink id={link.0}/>
    " requires "
    if link.0 == link.1 { "itself" } else { <SystemLink id={link.1}/> }
  }
  "."
}

// Each backup that can't be shown to meet a limit, with the chain from it up to the system.
pub view WeakBackups(id: SystemId, limit: Int) {
  <ul class="weak-backups">
    for weak in store.outlook.weak_backups(id, limit) key Text(weak) {
      way = links.path(store.register.systems, id, weak) else continue
      it = store.register.systems.get(weak) else continue
      <li>
        <SystemLink id={weak}/>
        " ({words.backup(it.backup)})"
        if way.size > 1 { " → " <Trail ids={way.reversed()[1..]}/> }
      </li>
    }
  </ul>
}
