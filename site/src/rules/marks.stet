// Proofs that marking a requirement as running only changes nothing about time.
import ./reliance { is_circular }
import ./schedule { Slots, earliest_return, is_schedule }
import ./system { System, SystemId, Systems }

spec fn are_same_but_for_marks(one: Systems, other: Systems) -> Bool {
  every id: SystemId {
    one.has(id) == other.has(id)
      and if one.get(id) is some(it) {
        other[id] == System { ..it, running_only: other[id].running_only }
      }
  }
}

// Who is overdue follows from the returns alone, so that doesn't change either.
pub proof fn change_no_return(
  one: Systems,
  other: Systems,
  slots: Slots,
  other_slots: Slots,
  id: SystemId,
) {
  require are_same_but_for_marks(one, other)
  require is_schedule(one, slots) and is_schedule(other, other_slots)
  claim earliest_return(slots, id) == earliest_return(other_slots, id)

  if slots.has(id) { has_same_times(one, other, slots, other_slots, id) }
  if other_slots.has(id) { has_same_times(other, one, other_slots, slots, id) }
}

proof fn has_same_times(
  one: Systems,
  other: Systems,
  slots: Slots,
  other_slots: Slots,
  id: SystemId,
) {
  require are_same_but_for_marks(one, other)
  require is_schedule(one, slots) and is_schedule(other, other_slots) and slots.has(id)
  decreases slots[id].depth
  claim is_as_soon(slots, other_slots, id)

  prove every required in one[id].requires { is_as_soon(slots, other_slots, required) } by {
    has_same_times(one, other, slots, other_slots, required)
  }
}

spec fn is_as_soon(slots: Slots, other_slots: Slots, id: SystemId) -> Bool {
  slots.get(id) is some(slot)
    and other_slots.get(id) is some(same)
    and (same.finish, same.is_known) == (slot.finish, slot.is_known)
}

pub proof fn change_no_circle(one: Systems, other: Systems, id: SystemId, required: SystemId) {
  require are_same_but_for_marks(one, other)
  claim is_circular(one, id, required) == is_circular(other, id, required)
}
