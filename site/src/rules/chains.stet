// The chains of restores that make a system late. A chain begins with that system, and each system
// in it requires the next. It gets its time from its lowest restore, and from each one that has to
// wait its turn above that. A supplier doesn't wait, so its restore counts only as the lowest.
import graph
import ./links
import ./schedule { Slots, is_chain, is_schedule }
import ./system { SystemId, Systems }

// How long a chain's restores take one after another, leaving out any that are unknown.
pub fn length(systems: Systems, chain: [SystemId]) -> Int {
  claim result == total(systems, chain)

  lowest = chain.last() else return 0
  own = systems.get(lowest)?.restore_time() else 0
  own + chain[..chain.size - 1].sum(id => added_time(systems, id))
}

// Whether a system's restore runs alongside those beneath it, and not after them.
fn runs_alongside(systems: Systems, id: SystemId) -> Bool { systems.get(id)?.has_supplier == true }

// What a system's restore adds to the time of a chain that passes through it.
pub fn added_time(systems: Systems, id: SystemId) -> Int {
  if runs_alongside(systems, id) { 0 } else { systems.get(id)?.restore_time() else 0 }
}

// Whether a chain passes through this step without adding its restore.
pub fn adds_no_time(systems: Systems, chain: [SystemId], id: SystemId) -> Bool {
  runs_alongside(systems, id) and chain.last() != id
}

// The same sum for the proofs, where it can't overflow.
pub spec fn total(systems: Systems, chain: [SystemId]) -> Int {
  lowest = chain.last() else return 0
  (systems.get(lowest)?.restore_time() else 0) + in_turn(systems, chain[..chain.size - 1])
}

spec fn in_turn(systems: Systems, steps: [SystemId]) -> Int {
  steps.sum(id => {
    if systems.get(id) is some(it) and not it.has_supplier { it.restore_time() else 0 } else { 0 }
  })
}

// Whether this chain runs from a system all the way down to a restore that starts at the disaster.
pub spec fn is_whole_chain(systems: Systems, id: SystemId, chain: [SystemId]) -> Bool {
  chain.first() == id
    and is_chain(systems, chain)
    and systems.get(chain[chain.size - 1]) is some(lowest)
    and (lowest.requires.is_empty() or lowest.has_supplier)
}

// No chain takes longer than the time that its first system is given.
pub proof fn no_chain_is_longer(systems: Systems, slots: Slots, chain: [SystemId]) {
  require is_schedule(systems, slots) and is_chain(systems, chain)
  require chain.size > 0 and slots.has(chain[0])
  claim total(systems, chain) <= slots[chain[0]].finish

  if chain.size > 1 { no_chain_is_longer(systems, slots, chain[1..]) }
}

// The chain that sets a system's time. It accounts for every minute of that.
pub fn slowest(systems: Systems, slots: Slots, id: SystemId) -> List<SystemId> {
  require slots.has(id)
  claim if is_schedule(systems, slots) {
    is_whole_chain(systems, id, result) and total(systems, result) == slots[id].finish
  }

  var chain: List<SystemId> = [id]
  loop {
    invariant chain.first() == id
      and if is_schedule(systems, slots) {
        is_chain(systems, chain)
          and slots.get(chain[chain.size - 1]) is some(lowest)
          and in_turn(systems, chain[..chain.size - 1]) + lowest.finish == slots[id].finish
      }

    last = chain[chain.size - 1]
    if is_set_by_supplier(systems, slots, last) { return chain }
    chain.push(last_ready(systems[last].requires, slots) else return chain)
  }
}

// Whether a system is back the moment that its supplier is done. Then nothing beneath it held it
// up, not even a requirement that's back in the same minute, so its slowest chain goes no further
// down.
fn is_set_by_supplier(systems: Systems, slots: Slots, id: SystemId) -> Bool {
  runs_alongside(systems, id) and slots[id].restored == slots[id].finish
}

// Of two that are ready together, the deeper may require the other, so it makes the fuller chain.
fn last_ready(ids: [SystemId], slots: Slots) -> SystemId? {
  ids.max_by(id => (slots[id].finish, slots[id].depth))
}

// A chain or the top of one, how long the slowest whole chain that begins with it takes, and the
// round of the search in which it was met.
data Lead { chain: List<SystemId>, longest: Int, round: Int }

// The slower lead is taken first. Of two that tie it's the newer, so that one chain is followed to
// its end before another is begun.
fn Lead.rank(self) -> (Int, Int) { (@longest, @round) }

// Finds the slowest `most` chains that take longer than `limit`, with the slowest first. Every one
// has to be trimmed, since the system waits for them all. A chain that only skips steps of another
// is left out.
pub fn longer_than(
  systems: Systems,
  slots: Slots,
  id: SystemId,
  limit: Int,
  most: Size,
) -> List<List<SystemId>> {
  require slots.has(id)
  claim result.size <= most
  claim every chain in result { is_late_chain(systems, id, chain, limit) }

  // Each list of leads has the highest in rank last.
  var unfinished: List<Lead> = [Lead { chain: [id], longest: slots[id].finish, round: 0 }]
  var whole = List<Lead>()
  var found = List<List<SystemId>>(), round = 0
  while found.size < most {
    invariant every it in unfinished { it.chain.first() == id and is_chain(systems, it.chain) }
    invariant every it in whole { is_late_chain(systems, id, it.chain, limit) }

    // A whole chain waits until no unfinished one could turn out to come before it.
    if whole.last() is some(best) and unfinished.all(it => it.rank() <= best.rank()) {
      found.push(best.chain)
      _ = whole.pop()
      continue
    }

    chain = unfinished.pop()?.chain else break
    last = chain[chain.size - 1]
    round += 1

    so_far = chain.sum(step => added_time(systems, step))
    for required in without_shortcuts(systems, slots, last) {
      longest = so_far + slots[required].finish
      add_if_late(edit unfinished, Lead { chain: chain + [required], longest, round }, limit)
    }

    // A chain can both end at a supplier and run on beneath it.
    if systems[last].requires.is_empty() or runs_alongside(systems, last) {
      add_if_late(edit whole, Lead { chain, longest: length(systems, chain), round }, limit)
    }
  }

  found
}

fn add_if_late(edit leads: List<Lead>, take lead: Lead, limit: Int) {
  if lead.longest <= limit { return }
  leads.insert(leads.partition_point(it => it.rank() <= lead.rank()), lead)
}

spec fn is_late_chain(systems: Systems, id: SystemId, chain: [SystemId], limit: Int) -> Bool {
  is_whole_chain(systems, id, chain) and total(systems, chain) > limit
}

// What a system requires, less whatever it also requires by way of something else.
fn without_shortcuts(systems: Systems, slots: Slots, id: SystemId) -> List<SystemId> {
  claim every required in result { systems[id].requires.has(required) }

  var kept = Set.of(systems[id].requires)
  for required in systems[id].requires {
    // A system is deeper than all that it requires, so the search stops at the least depth that's
    // left.
    least = kept.keys().map(it => slots[it].depth).min() else break
    beneath = graph.reachable([required], it => {
      if slots[it].depth > least { links.requirements(systems, it) } else { [] }
    })

    for deeper in beneath {
      if deeper != required { _ = kept.swap_remove(deeper) }
    }
  }

  kept.keys()
}
