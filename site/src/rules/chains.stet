// The chains of restores that make a system late. A chain begins with that system, and each system
// in it requires the next.
import ./links
import ./schedule { Slots, is_chain, is_schedule }
import ./system { System, SystemId }

// How long a chain's restores take one after another, leaving out any that are unknown.
pub fn length(systems: Map<SystemId, System>, chain: [SystemId]) -> Int {
  claim result == total(systems, chain)

  chain.sum(id => systems.get(id)?.restore_time() else 0)
}

// The same sum for the proofs, where it can't overflow.
spec fn total(systems: Map<SystemId, System>, chain: [SystemId]) -> Int {
  chain.sum(id => systems.get(id)?.restore_time() else 0)
}

// The chain that sets a system's time. It accounts for every minute of that.
pub fn slowest(systems: Map<SystemId, System>, slots: Slots, id: SystemId) -> List<SystemId> {
  require slots.has(id)
  claim if is_schedule(systems, slots) {
    result.first() == id
      and is_chain(systems, result)
      and total(systems, result) == slots[id].finish
  }

  var chain: List<SystemId> = [id]
  loop {
    invariant chain.first() == id
      and if is_schedule(systems, slots) {
        is_chain(systems, chain)
          and slots.get(chain[chain.size - 1]) is some(lowest)
          and total(systems, chain) + lowest.start == slots[id].finish
      }

    last = chain[chain.size - 1]
    chain.push(last_ready(systems[last].requires, slots) else return chain)
  }
}

// Of two that are ready together, the deeper may require the other, so it makes the fuller chain.
fn last_ready(ids: [SystemId], slots: Slots) -> SystemId? {
  ids.max_by(id => (slots[id].finish, slots[id].depth))
}

// Finds up to `most` chains that take longer than `limit`. Every one has to be trimmed, since the
// system waits for them all. A chain that only skips steps of another is left out.
pub fn longer_than(
  systems: Map<SystemId, System>,
  slots: Slots,
  id: SystemId,
  limit: Int,
  most: Size,
) -> List<List<SystemId>> {
  require slots.has(id)

  var found = List<List<SystemId>>()
  var unfinished: List<List<SystemId>> = [[id]]
  while found.size < most {
    chain = unfinished.pop() else break
    last = chain[chain.size - 1]

    // The last system's start is the longest way down from it, so no dead end is ever followed.
    if length(systems, chain) + slots[last].start <= limit { continue }
    next = direct_requirements(systems, last).sorted_by(it => slots[it].finish)
    for required in next { unfinished.push(chain + [required]) }
    if next.is_empty() { found.push(chain) }
  }

  found.sorted_by(chain => -length(systems, chain))
}

// What a system requires, less whatever it also requires by way of something else.
fn direct_requirements(systems: Map<SystemId, System>, id: SystemId) -> List<SystemId> {
  var direct = Set.of(systems[id].requires)
  for required in systems[id].requires {
    for deeper in links.with_supports(systems, required) {
      if deeper != required { _ = direct.swap_remove(deeper) }
    }
  }

  direct.keys()
}
