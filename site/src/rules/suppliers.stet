// Proofs of what a supplier's restore does to a system's return, and that it does nothing to data.
import ./outlook { Outlook }
import ./reliance { counts_for, reaches }
import ./schedule { Slots, is_schedule }
import ./system { Need, System, SystemId, Systems }

// A supplier's time is never added on top of its requirements'. The system is back at whichever of
// those is latest.
pub proof fn time_is_never_added(systems: Systems, slots: Slots, id: SystemId) {
  require is_schedule(systems, slots) and slots.has(id) and systems[id].has_supplier

  spec own = systems[id].restore_time() else 0
  spec back = slots[id].finish
  claim back >= own and every required in systems[id].requires { back >= slots[required].finish }
  claim back == own or any required in systems[id].requires { back == slots[required].finish }
}

// Any other system's restore follows the last of its requirements, and it's back when that ends.
pub proof fn others_wait_their_turn(systems: Systems, slots: Slots, id: SystemId) {
  require is_schedule(systems, slots) and slots.has(id) and not systems[id].has_supplier

  spec start = slots[id].finish - (systems[id].restore_time() else 0)
  claim slots[id].start == start and slots[id].restored == slots[id].finish
  claim start >= 0 and every required in systems[id].requires { start >= slots[required].finish }
  claim start == 0 or any required in systems[id].requires { start == slots[required].finish }
}

spec fn are_same_but_for_suppliers(one: Systems, other: Systems) -> Bool {
  every id: SystemId {
    one.has(id) == other.has(id)
      and if one.get(id) is some(it) {
        other[id] == System { ..it, has_supplier: other[id].has_supplier }
      }
  }
}

pub proof fn change_no_loss(one: Outlook, other: Outlook, id: SystemId) {
  require are_same_but_for_suppliers(one.register.systems, other.register.systems)
  claim one.loss(id) == other.loss(id)

  prove every to: SystemId {
    counts_for(one.register.systems, id, to) == counts_for(other.register.systems, id, to)
  } by {
    reach_the_same(one.register.systems, other.register.systems, id, to)
  }
}

// Nor does the box change which backups are blamed, or which are listed as not counted.
pub proof fn change_no_blame(one: Outlook, other: Outlook, id: SystemId, limit: Int, it: SystemId) {
  require are_same_but_for_suppliers(one.register.systems, other.register.systems)
  require one.register.systems.has(it)
  claim if one.weak_backups(id, limit) returns blamed
      and other.weak_backups(id, limit) returns too {
    blamed.has(it) == too.has(it)
  }

  claim one.not_counted(id, limit).has(it) == other.not_counted(id, limit).has(it)

  reach_the_same(one.register.systems, other.register.systems, id, it)
  prove other.register.systems.get(it)?.backup == one.register.systems[it].backup
}

proof fn reach_the_same(one: Systems, other: Systems, from: SystemId, to: SystemId) {
  require are_same_but_for_suppliers(one, other)
  claim every need: Need {
    reaches(one, from, to, need) == reaches(other, from, to, need)
  }
}
