// How far a recovery has got at a given time after the disaster.
import ./outlook { Outlook }
import ./system { SystemId }

pub type Stage = back | restoring | waiting | unknown | blocked

pub fn stage_at(outlook: Outlook, id: SystemId, now: Int) -> Stage {
  // Work on a system hasn't even begun until all that it requires is back.
  claim if result is :back | :restoring {
    every required in outlook.register.systems[id].requires {
      outlook.ready(required) is :exactly(ready) and ready <= now
    }
  }

  claim (result is :back) == (outlook.ready(id) is :exactly(ready) and ready <= now)

  slot = outlook.slots.get(id) else return :blocked
  if not slot.is_known { return :unknown }
  if now >= slot.finish { :back } else if now >= slot.start { :restoring } else { :waiting }
}

// Every system, in the order that it comes back. Those with no time come last.
pub fn in_order(outlook: Outlook) -> List<SystemId> {
  outlook.register.systems.keys().sorted_by(id => {
    slot = outlook.slots.get(id) else return (2, 0, 0)
    (if slot.is_known { 0 } else { 1 }, slot.finish, slot.depth)
  })
}
