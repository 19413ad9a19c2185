// How far a recovery has got at a given time after the disaster.
import ./outlook { Outlook }
import ./register { Promise }
import ./system { SystemId }

pub type Stage = back | restoring | waiting | unknown | blocked

pub fn stage_at(outlook: Outlook, id: SystemId, now: Int) -> Stage {
  spec has_supplier = outlook.register.systems.get(id)?.has_supplier == true

  // A system isn't back until all that it requires is. Unless a supplier does it, work on it hasn't
  // even begun.
  claim if result is :back or (result is :restoring and not has_supplier) {
    every required in outlook.register.systems[id].requires {
      outlook.ready(required) is :exactly(ready) and ready <= now
    }
  }

  claim (result is :back) == (outlook.ready(id) is :exactly(ready) and ready <= now)
  claim (result is :blocked) == (outlook.ready(id) is :endless)
  claim (result is :unknown) == (outlook.ready(id) is :unknown(_))

  // And it waits no longer than that.
  claim if result is :waiting and now >= 0 {
    any required in outlook.register.systems[id].requires {
      outlook.ready(required) is :exactly(ready) and ready > now
    }
  }

  // A supplier is at work from the disaster, for just as long as the restore takes.
  claim if has_supplier and outlook.ready(id) is :exactly(_) {
    outlook.register.systems[id].restore_time() is some(own)
      and (result is :restoring) == (0 <= now < own)
  }

  slot = outlook.slots.get(id) else return :blocked
  if not slot.is_known { return :unknown }
  if now >= slot.finish { return :back }
  if slot.start <= now < slot.restored { :restoring } else { :waiting }
}

// Whether a promise has come due while its system is certain to be down. One with an unknown
// return is, until its known steps are over.
pub fn is_overdue(outlook: Outlook, promise: Promise, now: Int) -> Bool {
  claim result
    == (promise.back_within <= now
      and if outlook.slots.get(promise.system) is some(slot) { now < slot.finish })

  promise.back_within <= now and outlook.ready(promise.system).least().map(it => now < it) != false
}

// Every system, in the order that it comes back. Those with no time come last.
pub fn in_order(outlook: Outlook) -> List<SystemId> {
  spec systems = outlook.register.systems
  claim is_permutation(result, systems.keys())

  // A system that has a time is never listed above one that it requires, even if they tie.
  claim every later in 0..result.size {
    every earlier in 0..later {
      if outlook.slots.has(result[earlier]) {
        not systems[result[earlier]].requires.has(result[later])
      }
    }
  }

  outlook.register.systems.keys().sorted_by(id => {
    slot = outlook.slots.get(id) else return (2, 0, 0)
    (if slot.is_known { 0 } else { 1 }, slot.finish, slot.depth)
  })
}
