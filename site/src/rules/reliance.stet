// What it means for one system to rely on another. This is only for the claims, and shares no code
// with the searches that they check.
import ./schedule { Slot, Slots, is_chain, is_schedule }
import ./system { System, SystemId }

type Systems = Map<SystemId, System>

// Whether this is a chain of requirements from one system down to another.
pub spec fn leads(systems: Systems, chain: [SystemId], from: SystemId, to: SystemId) -> Bool {
  chain.size > 0 and chain[0] == from and chain[chain.size - 1] == to and is_chain(systems, chain)
}

// Unlike a list in code, this can be of any length.
pub spec data Chain { ids: List<SystemId> }

// Whether one system is the other, or requires it, however indirectly.
pub spec fn relies_on(systems: Systems, from: SystemId, to: SystemId) -> Bool {
  opaque
  any chain: Chain { leads(systems, chain.ids, from, to) }
}

pub spec fn requires_directly(systems: Systems, from: SystemId, to: SystemId) -> Bool {
  systems.get(from) is some(it) and it.requires.has(to)
}

pub proof fn chain_shows_reliance(systems: Systems, chain: Chain, from: SystemId, to: SystemId) {
  require leads(systems, chain.ids, from, to)
  claim relies_on(systems, from, to)
}

pub proof fn relies_on_itself(systems: Systems, id: SystemId) {
  claim relies_on(systems, id, id)

  chain_shows_reliance(systems, Chain { ids: [id] }, id, id)
}

pub proof fn relies_on_next(systems: Systems, from: SystemId, via: SystemId, to: SystemId) {
  require relies_on(systems, from, via) and requires_directly(systems, via, to)
  claim relies_on(systems, from, to)

  unfold relies_on(systems, from, via)
  prove every chain: Chain {
    if leads(systems, chain.ids, from, via) { relies_on(systems, from, to) }
  } by {
    chain_shows_reliance(systems, Chain { ids: chain.ids + [to] }, from, to)
  }
}

// What's true of a system, and passes from any system to those that it requires, is true of all
// that it relies on.
pub proof fn passes_down(systems: Systems, from: SystemId, holds: fn(SystemId) -> Bool) {
  require holds(from)
  require every id, it in systems {
    if holds(id) {
      every required in it.requires { holds(required) }
    }
  }

  claim every to: SystemId {
    if relies_on(systems, from, to) { holds(to) }
  }

  prove every to: SystemId {
    if relies_on(systems, from, to) { holds(to) }
  } by {
    prove every chain: Chain {
      if leads(systems, chain.ids, from, to) { holds(to) }
    } by {
      passes_along(systems, chain.ids, holds)
    }
  }
}

proof fn passes_along(systems: Systems, chain: [SystemId], holds: fn(SystemId) -> Bool) {
  require chain.size > 0 and is_chain(systems, chain) and holds(chain[0])
  require every id, it in systems {
    if holds(id) {
      every required in it.requires { holds(required) }
    }
  }

  claim holds(chain[chain.size - 1])

  if chain.size > 1 { passes_along(systems, chain[1..], holds) }
}

pub proof fn relies_on_all_beneath(systems: Systems, top: SystemId, via: SystemId) {
  require relies_on(systems, top, via)
  claim every other: SystemId {
    if relies_on(systems, via, other) { relies_on(systems, top, other) }
  }

  prove every id, it in systems {
    every required in it.requires {
      if relies_on(systems, top, id) { relies_on(systems, top, required) }
    }
  } by {
    relies_on_next(systems, top, id, required)
  }

  passes_down(systems, via, other => relies_on(systems, top, other))
}

// A search from one system finds only what that relies on.
pub proof fn search_is_sound(systems: Systems, from: SystemId, found: [SystemId], count: Int) {
  require 0 <= count <= found.size
  require every at, id in found {
    id == from or any earlier in 0..at { requires_directly(systems, found[earlier], id) }
  }

  claim every at in 0..count { relies_on(systems, from, found[at]) }

  if count == 0 { return }
  search_is_sound(systems, from, found, count - 1)
  relies_on_itself(systems, from)
  prove every earlier in 0..count - 1 {
    if requires_directly(systems, found[earlier], found[count - 1]) {
      relies_on(systems, from, found[count - 1])
    }
  } by {
    relies_on_next(systems, from, found[earlier], found[count - 1])
  }
}

// If a system has a time, so does all that it relies on, and none of those is later or less known.
pub proof fn supports_come_first(systems: Systems, slots: Slots, id: SystemId) {
  require is_schedule(systems, slots) and slots.has(id)
  claim every other: SystemId {
    if relies_on(systems, id, other) { other == id or comes_first(slots, other, slots[id]) }
  }

  spec top = slots[id]
  passes_down(systems, id, other => other == id or comes_first(slots, other, top))
}

pub spec fn comes_first(slots: Slots, id: SystemId, above: Slot) -> Bool {
  slots.get(id) is some(slot)
    and slot.finish <= above.start
    and slot.depth < above.depth
    and (slot.is_known or not above.is_known)
}

// A return is unknown only if something that the system relies on has no restore time.
pub proof fn known_if_all_timed(systems: Systems, slots: Slots, top: SystemId, id: SystemId) {
  require is_schedule(systems, slots) and slots.has(id) and relies_on(systems, top, id)
  decreases slots[id].depth
  claim slots[id].is_known
    or any other, it in systems { relies_on(systems, top, other) and it.restore_time() is none }

  if systems[id].requires.first_where(required => not slots[required].is_known) is some(unknown) {
    relies_on_next(systems, top, id, unknown)
    known_if_all_timed(systems, slots, top, unknown)
  }
}

// Whether one system requires another, which relies on it in turn.
pub spec fn is_circular(systems: Systems, id: SystemId, required: SystemId) -> Bool {
  requires_directly(systems, id, required) and relies_on(systems, required, id)
}

pub spec fn is_on_circle(systems: Systems, id: SystemId) -> Bool {
  any required: SystemId { is_circular(systems, id, required) }
}

pub proof fn on_circle_has_no_slot(systems: Systems, slots: Slots, id: SystemId) {
  require is_schedule(systems, slots) and is_on_circle(systems, id)
  claim not slots.has(id)

  prove every required: SystemId {
    if is_circular(systems, id, required) { not slots.has(id) }
  } by {
    if slots.has(id) { supports_come_first(systems, slots, required) }
  }
}

pub proof fn waiting_is_blocked(systems: Systems, slots: Slots, id: SystemId, blocked: SystemId) {
  require is_schedule(systems, slots) and relies_on(systems, id, blocked)
  require systems.has(blocked) and not slots.has(blocked)
  claim systems.has(id) and not slots.has(id)

  if slots.has(id) { supports_come_first(systems, slots, id) }
}

// A blocked system requires another that's blocked. Either that leads back to it, or it relies on
// fewer of the systems that are `left`, which can't go on for ever.
pub proof fn blocked_rests_on_circle(
  systems: Systems,
  slots: Slots,
  id: SystemId,
  left: [SystemId],
) {
  require is_schedule(systems, slots) and systems.has(id) and not slots.has(id)
  require every _, it in systems {
    every required in it.requires { systems.has(required) }
  }

  require every other, _ in systems {
    if relies_on(systems, id, other) { left.has(other) }
  }

  decreases left.size
  claim any member, _ in systems {
    relies_on(systems, id, member) and is_on_circle(systems, member)
  }

  relies_on_itself(systems, id)
  if systems[id].requires.first_where(required => not slots.has(required)) is some(blocked) {
    relies_on_next(systems, id, id, blocked)
    relies_on_all_beneath(systems, id, blocked)
    if not relies_on(systems, blocked, id) {
      blocked_rests_on_circle(systems, slots, blocked, left.filter(other => other != id))
    }
  }
}
