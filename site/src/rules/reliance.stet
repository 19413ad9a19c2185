// What it means for one system to rely on another. This is only for the claims, and shares no code
// with the searches that they check.
import ./schedule { Slot, Slots, is_chain, is_schedule }
import ./system { Need, SystemId, Systems }

// Whether this is a chain of requirements from one system down to another. One for storage has no
// marked requirement.
pub spec fn leads(
  systems: Systems,
  chain: [SystemId],
  from: SystemId,
  to: SystemId,
  need: Need,
) -> Bool {
  chain.size > 0
    and chain[0] == from
    and chain[chain.size - 1] == to
    and is_chain(systems, chain)
    and (need is :anything or is_unmarked(systems, chain))
}

spec fn is_unmarked(systems: Systems, chain: [SystemId]) -> Bool {
  every at in 1..chain.size { not is_marked(systems, chain[at - 1], chain[at]) }
}

spec fn is_marked(systems: Systems, from: SystemId, to: SystemId) -> Bool {
  systems.get(from) is some(it) and it.running_only.has(to)
}

// Unlike a list in code, this can be of any length.
pub spec data Chain { ids: List<SystemId> }

pub spec fn reaches(systems: Systems, from: SystemId, to: SystemId, need: Need) -> Bool {
  opaque
  any chain: Chain { leads(systems, chain.ids, from, to, need) }
}

// Whether one system is the other, or requires it, however indirectly.
pub spec fn relies_on(systems: Systems, from: SystemId, to: SystemId) -> Bool {
  reaches(systems, from, to, :anything)
}

// Whether the other's backup counts for a system: it's the system's own, or some chain down to it
// has no mark.
pub spec fn counts_for(systems: Systems, id: SystemId, other: SystemId) -> Bool {
  reaches(systems, id, other, :storage)
}

pub spec fn requires_directly(systems: Systems, from: SystemId, to: SystemId) -> Bool {
  systems.get(from) is some(it) and it.requires.has(to)
}

pub spec fn requires_for(systems: Systems, from: SystemId, to: SystemId, need: Need) -> Bool {
  requires_directly(systems, from, to) and (need is :anything or not is_marked(systems, from, to))
}

pub proof fn chain_shows_reach(
  systems: Systems,
  chain: Chain,
  from: SystemId,
  to: SystemId,
  need: Need,
) {
  require leads(systems, chain.ids, from, to, need)
  claim reaches(systems, from, to, need)
}

pub proof fn reaches_itself(systems: Systems, id: SystemId, need: Need) {
  claim reaches(systems, id, id, need)

  chain_shows_reach(systems, Chain { ids: [id] }, id, id, need)
}

pub proof fn reaches_next(
  systems: Systems,
  from: SystemId,
  via: SystemId,
  to: SystemId,
  need: Need,
) {
  require reaches(systems, from, via, need) and requires_for(systems, via, to, need)
  claim reaches(systems, from, to, need)

  unfold reaches(systems, from, via, need)
  prove every chain: Chain {
    if leads(systems, chain.ids, from, via, need) { reaches(systems, from, to, need) }
  } by {
    chain_shows_reach(systems, Chain { ids: chain.ids + [to] }, from, to, need)
  }
}

// What's true of a system, and passes from any system to those that it requires for a need, is
// true of all that it reaches.
pub proof fn passes_down(
  systems: Systems,
  from: SystemId,
  holds: fn(SystemId) -> Bool,
  need: Need,
) {
  require holds(from)
  require every id, it in systems {
    if holds(id) {
      every required in it.requires {
        holds(required) or not requires_for(systems, id, required, need)
      }
    }
  }

  claim every to: SystemId {
    if reaches(systems, from, to, need) { holds(to) }
  }

  prove every to: SystemId {
    if reaches(systems, from, to, need) { holds(to) }
  } by {
    prove every chain: Chain {
      if leads(systems, chain.ids, from, to, need) { holds(to) }
    } by {
      passes_along(systems, chain.ids, holds, need)
    }
  }
}

proof fn passes_along(
  systems: Systems,
  chain: [SystemId],
  holds: fn(SystemId) -> Bool,
  need: Need,
) {
  require chain.size > 0 and is_chain(systems, chain) and holds(chain[0])
  require need is :anything or is_unmarked(systems, chain)
  require every id, it in systems {
    if holds(id) {
      every required in it.requires {
        holds(required) or not requires_for(systems, id, required, need)
      }
    }
  }

  claim holds(chain[chain.size - 1])

  if chain.size > 1 { passes_along(systems, chain[1..], holds, need) }
}

pub proof fn relies_on_all_beneath(systems: Systems, top: SystemId, via: SystemId) {
  require relies_on(systems, top, via)
  claim every other: SystemId {
    if relies_on(systems, via, other) { relies_on(systems, top, other) }
  }

  prove every id, it in systems {
    every required in it.requires {
      if relies_on(systems, top, id) { relies_on(systems, top, required) }
    }
  } by {
    reaches_next(systems, top, id, required, :anything)
  }

  passes_down(systems, via, other => relies_on(systems, top, other), :anything)
}

// A search from one system finds only what that reaches.
pub proof fn search_is_sound(
  systems: Systems,
  from: SystemId,
  found: [SystemId],
  count: Int,
  need: Need,
) {
  require 0 <= count <= found.size
  require every at, id in found {
    id == from or any earlier in 0..at { requires_for(systems, found[earlier], id, need) }
  }

  claim every at in 0..count { reaches(systems, from, found[at], need) }

  if count == 0 { return }
  search_is_sound(systems, from, found, count - 1, need)
  reaches_itself(systems, from, need)
  prove every earlier in 0..count - 1 {
    if requires_for(systems, found[earlier], found[count - 1], need) {
      reaches(systems, from, found[count - 1], need)
    }
  } by {
    reaches_next(systems, from, found[earlier], found[count - 1], need)
  }
}

// If a system has a time, so does all that it relies on, and none of those is later or less known.
pub proof fn supports_come_first(systems: Systems, slots: Slots, id: SystemId) {
  require is_schedule(systems, slots) and slots.has(id)
  claim every other: SystemId {
    if relies_on(systems, id, other) { other == id or comes_first(slots, other, slots[id]) }
  }

  spec top = slots[id]
  passes_down(systems, id, other => other == id or comes_first(slots, other, top), :anything)
}

pub spec fn comes_first(slots: Slots, id: SystemId, above: Slot) -> Bool {
  slots.get(id) is some(slot)
    and slot.finish <= above.finish
    and slot.depth < above.depth
    and (slot.is_known or not above.is_known)
}

// A return is unknown only if something that the system relies on has no restore time.
pub proof fn known_if_all_timed(systems: Systems, slots: Slots, top: SystemId, id: SystemId) {
  require is_schedule(systems, slots) and slots.has(id) and relies_on(systems, top, id)
  decreases slots[id].depth
  claim slots[id].is_known
    or any other, it in systems { relies_on(systems, top, other) and it.restore_time() is none }

  if systems[id].requires.first_where(required => not slots[required].is_known) is some(unknown) {
    reaches_next(systems, top, id, unknown, :anything)
    known_if_all_timed(systems, slots, top, unknown)
  }
}

// Whether one system requires another, which relies on it in turn.
pub spec fn is_circular(systems: Systems, id: SystemId, required: SystemId) -> Bool {
  requires_directly(systems, id, required) and relies_on(systems, required, id)
}

pub spec fn is_on_circle(systems: Systems, id: SystemId) -> Bool {
  any required: SystemId { is_circular(systems, id, required) }
}

pub proof fn on_circle_has_no_slot(systems: Systems, slots: Slots, id: SystemId) {
  require is_schedule(systems, slots) and is_on_circle(systems, id)
  claim not slots.has(id)

  prove every required: SystemId {
    if is_circular(systems, id, required) { not slots.has(id) }
  } by {
    if slots.has(id) { supports_come_first(systems, slots, required) }
  }
}

pub proof fn waiting_is_blocked(systems: Systems, slots: Slots, id: SystemId, blocked: SystemId) {
  require is_schedule(systems, slots) and relies_on(systems, id, blocked)
  require systems.has(blocked) and not slots.has(blocked)
  claim systems.has(id) and not slots.has(id)

  if slots.has(id) { supports_come_first(systems, slots, id) }
}

// A blocked system requires another that's blocked. Either that leads back to it, or it relies on
// fewer of the systems that are `left`, which can't go on for ever.
pub proof fn blocked_rests_on_circle(
  systems: Systems,
  slots: Slots,
  id: SystemId,
  left: [SystemId],
) {
  require is_schedule(systems, slots) and systems.has(id) and not slots.has(id)
  require every _, it in systems {
    every required in it.requires { systems.has(required) }
  }

  require every other, _ in systems {
    if relies_on(systems, id, other) { left.has(other) }
  }

  decreases left.size
  claim any member, _ in systems {
    relies_on(systems, id, member) and is_on_circle(systems, member)
  }

  reaches_itself(systems, id, :anything)
  if systems[id].requires.first_where(required => not slots.has(required)) is some(blocked) {
    reaches_next(systems, id, id, blocked, :anything)
    relies_on_all_beneath(systems, id, blocked)
    if not relies_on(systems, blocked, id) {
      blocked_rests_on_circle(systems, slots, blocked, left.filter(other => other != id))
    }
  }
}
