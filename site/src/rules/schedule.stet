// When each system is back, counted from the disaster. A restore starts the moment that all it
// requires is up, or at the disaster if a supplier does it, and any number run side by side.
import ./figure { Figure }
import ./system { System, SystemId, Systems }

// The system's own restore runs from `start` until it's `restored`, and it's back at `finish`.
// That's later only if a supplier is done before all that the system requires is back.
// Unless a slot `is_known`, its times count each unknown restore as 0, so they're only a floor.
// `depth` is the number of steps in the longest chain beneath the system.
pub data Slot { start: Int, restored: Int, finish: Int, is_known: Bool, depth: Int }

// Each system's slot. One that's in a circle, or that waits on one, has none.
pub type Slots = Map<SystemId, Slot>

// Whether this is the right slot for a system, given those of the systems that it requires.
pub spec fn fits(it: System, slot: Slot, slots: Slots) -> Bool {
  waits_for_all = every id in it.requires {
    slots.get(id) is some(beneath)
      and beneath.finish <= (if it.has_supplier { slot.finish } else { slot.start })
      and beneath.depth < slot.depth
  }

  starts_at_once = slot.start == 0
    or (not it.has_supplier and any id in it.requires { slots.get(id)?.finish == slot.start })
  is_back_at_once = slot.finish == slot.restored
    or (it.has_supplier and any id in it.requires { slots.get(id)?.finish == slot.finish })
  is_all_known = every id in it.requires { slots.get(id)?.is_known == true }

  waits_for_all
    and starts_at_once
    and is_back_at_once
    and slot.start >= 0
    and slot.depth >= 0
    and slot.restored == slot.start + (it.restore_time() else 0)
    and slot.finish >= slot.restored
    and slot.is_known == (it.restore_time() is not none and is_all_known)
}

spec fn all_fit(systems: Systems, slots: Slots) -> Bool {
  every id, slot in slots { systems.get(id) is some(it) and fits(it, slot, slots) }
}

spec fn is_held_up(it: System, slots: Slots) -> Bool {
  any id in it.requires { not slots.has(id) }
}

// Whether every slot is right, and a system goes without one only if something it requires does.
pub spec fn is_schedule(systems: Systems, slots: Slots) -> Bool {
  all_fit(systems, slots) and every id, it in systems { slots.has(id) or is_held_up(it, slots) }
}

pub fn schedule(systems: Systems) -> Slots {
  claim is_schedule(systems, result)
  claim terminates

  // Each pass places every system whose requirements are placed. What's left when a pass places
  // nothing is in a circle, or waits on one.
  var slots = Slots()
  loop {
    decreases systems.size - slots.size

    spec placed_before = slots.size
    var has_placed = false
    for id, it in systems {
      invariant all_fit(systems, slots)
      invariant slots.size >= placed_before + if has_placed { 1 } else { 0 }
      invariant has_placed or every seen, waiting in systems {
        _rest.has(seen) or slots.has(seen) or is_held_up(waiting, slots)
      }

      if slots.has(id) { continue }
      slots[id] = slot_for(it, slots) else continue
      has_placed = true
    }

    proof pigeonhole(slots.keys(), id => id, systems.keys())
    if not has_placed { return slots }
  }
}

// Returns none while something that the system requires has no slot.
fn slot_for(it: System, slots: Slots) -> Slot? {
  claim if result is some(slot) { fits(it, slot, slots) }
  claim (result is none) == is_held_up(it, slots)

  own = it.restore_time()
  var all_back = 0, depth = 0, is_known = own is not none
  for id in it.requires {
    beneath = try slots.get(id)
    all_back = max(all_back, beneath.finish)
    depth = max(depth, beneath.depth + 1)
    is_known = is_known and beneath.is_known
  }

  start = if it.has_supplier { 0 } else { all_back }
  restored = start + (own else 0)
  Slot { start, restored, finish: max(restored, all_back), is_known, depth }
}

// The earliest that a system can be back.
pub fn earliest_return(slots: Slots, id: SystemId) -> Figure {
  claim (result is :endless) == not slots.has(id)
  claim if slots.get(id) is some(slot) {
    result.least() == slot.finish and (result is :exactly(_)) == slot.is_known
  }

  slot = slots.get(id) else return :endless
  if slot.is_known { :exactly(slot.finish) } else { :unknown(slot.finish) }
}

// Whether each system in the list requires the one after it.
pub spec fn is_chain(systems: Systems, chain: [SystemId]) -> Bool {
  every at in 1..chain.size {
    systems.get(chain[at - 1]) is some(it) and it.requires.has(chain[at])
  }
}

// A system is never ready before anything that it requires, however indirectly. If one of those has
// no time, or an unknown one, it gets no time either.
pub proof fn never_ready_too_soon(systems: Systems, slots: Slots, chain: [SystemId]) {
  require is_schedule(systems, slots) and chain.size >= 2 and is_chain(systems, chain)

  spec top = chain[0]
  spec bottom = chain[chain.size - 1]
  claim if earliest_return(slots, top) is :exactly(ready) {
    earliest_return(slots, bottom) is :exactly(earlier) and earlier <= ready
  }

  claim if slots.get(top) is some(upper) {
    slots.get(bottom) is some(lower)
      and lower.finish <= (if systems[top].has_supplier { upper.finish } else { upper.start })
      and lower.depth < upper.depth
  }

  if chain.size > 2 { never_ready_too_soon(systems, slots, chain[1..]) }
}

// A system that requires itself, however indirectly, gets no time.
pub proof fn circles_get_no_time(systems: Systems, slots: Slots, chain: [SystemId]) {
  require is_schedule(systems, slots) and chain.size >= 2 and is_chain(systems, chain)
  require chain[0] == chain[chain.size - 1]
  claim earliest_return(slots, chain[0]) is :endless

  never_ready_too_soon(systems, slots, chain)
}
