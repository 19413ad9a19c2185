// Which restores are most worth trimming.
import ./chains { added_time }
import ./links
import ./minutes { Minutes }
import ./outlook { Outlook }
import ./register { Promise }
import ./system { SystemId }

// `delays` is how many promises it helps to make late. `worth` adds up, over those, how much of the
// overrun this restore could give back.
pub data Suspect { id: SystemId, restore: Minutes, delays: Int = 0, worth: Int = 0 }

// The systems on the chains that make promises late, with the most worthwhile first.
pub fn suspects(outlook: Outlook) -> List<Suspect> {
  var found = Map<SystemId, Suspect>()
  for finding in outlook.findings() {
    if finding.on_return is not :broken(_) { continue }
    for id, overrun in overruns(outlook, finding.promise) {
      restore = outlook.register.systems[id].restore_time() else continue
      edit suspect = found.get_or_insert(id, Suspect { id, restore })
      suspect.delays += 1
      suspect.worth += min(restore, overrun)
    }
  }

  found.values().filter(it => it.worth > 0).sorted_by(it => -it.worth)
}

// For each restore that takes up time on a late chain, the overrun of the longest such chain. The
// chains aren't listed, since there can be billions.
fn overruns(outlook: Outlook, promise: Promise) -> Map<SystemId, Int> {
  var found = Map<SystemId, Int>()
  if not outlook.slots.has(promise.system) { return found }

  // How long the restores above each system take, by the slowest way up to the promised one. The
  // systems are taken from the top down, so that's settled before it's used.
  var above = Map<SystemId, Int>()
  above[promise.system] = 0
  supports = links.with_supports(outlook.register.systems, promise.system).keys()
  for id in supports.sorted_by(it => -outlook.slots[it].depth) {
    overrun = outlook.slots[id].restored + above[id] - promise.back_within
    if overrun > 0 { found[id] = overrun }

    from_start = above[id] + added_time(outlook.register.systems, id)
    for required in outlook.register.systems[id].requires {
      above[required] = max(above.get(required) else 0, from_start)
    }
  }

  found
}
