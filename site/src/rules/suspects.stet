// Which restores are most worth trimming.
import ./chains
import ./minutes { Minutes }
import ./outlook { Outlook }
import ./register { Promise }
import ./system { SystemId }

// How many of each promise's late chains are searched, besides the slowest.
const other_chains = 10

// `delays` is how many promises it helps to make late. `worth` adds up, over those, how much of the
// overrun this restore could give back.
pub data Suspect { id: SystemId, restore: Minutes, delays: Int = 0, worth: Int = 0 }

// The systems on the chains that make promises late, with the most worthwhile first.
pub fn suspects(outlook: Outlook) -> List<Suspect> {
  var found = Map<SystemId, Suspect>()
  for finding in outlook.findings() {
    if finding.on_return is not :broken(_) { continue }
    for id, overrun in overruns(outlook, finding.promise) {
      restore = outlook.register.systems[id].restore_time() else continue
      edit suspect = found.get_or_insert(id, Suspect { id, restore })
      suspect.delays += 1
      suspect.worth += min(restore, overrun)
    }
  }

  found.values().filter(it => it.worth > 0).sorted_by(it => -it.worth)
}

// For each system on a late chain, the overrun of the longest one that it's on.
fn overruns(outlook: Outlook, promise: Promise) -> Map<SystemId, Int> {
  var longest = Map<SystemId, Int>()
  late = [outlook.slowest_chain(promise.system)] + outlook.other_late_chains(promise, other_chains)
  for chain in late {
    overrun = chains.length(outlook.register.systems, chain) - promise.back_within
    for id in chain { longest[id] = max(longest.get(id) else 0, overrun) }
  }

  longest
}
