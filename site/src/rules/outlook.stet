// All that follows from a register. The page takes every time and every verdict from here.
import ./chains
import ./figure { Figure }
import ./links { Circle }
import ./loss
import ./register { Promise, PromiseId, Register }
import ./schedule { Slots, earliest_return, is_schedule, schedule }
import ./system { SystemId }
import ./verdict { Standing, Verdict, judge, overall }

pub type Outlook { pub readonly register: Register, pub readonly slots: Slots }
  claim is_schedule(@register.systems, @slots)

pub fn Outlook.new(register: Register) -> Outlook {
  claim identical(result.register, register)

  Outlook { register, slots: schedule(register.systems) }
}

pub fn Outlook.ready(self, id: SystemId) -> Figure { earliest_return(@slots, id) }

pub fn Outlook.loss(self, id: SystemId) -> Figure { loss.data_loss(@register.systems, id) }

// How one promise stands.
pub data Finding {
  key id: PromiseId,
  promise: Promise,
  ready: Figure,
  loss: Figure,
  on_return: Verdict,
  on_loss: Verdict?,
  standing: Standing,
}

pub fn Outlook.finding(self, id: PromiseId, promise: Promise) -> Finding {
  claim result.id == id and result.promise == promise

  // Nobody is told that a promise is kept while its system, or anything that it requires, could
  // still be down when it's due, or could lose more data than was agreed.
  claim if result.standing is :kept {
    @is_back_by(promise.system, promise.back_within)
      and every required in @register.systems[promise.system].requires {
        @is_back_by(required, promise.back_within)
      }
  }

  claim if result.standing is :kept and promise.loss_limit is some(limit) {
    @loss(promise.system) is :exactly(lost) and lost <= limit
  }

  // What must be trimmed is just the gap between the return and the promise.
  claim result.ready == @ready(promise.system)
  claim if result.ready is :exactly(ready) and ready > promise.back_within {
    result.on_return is :broken(:exactly(over)) and ready - over == promise.back_within
  }

  // And there are no false alarms.
  claim if @is_back_by(promise.system, promise.back_within) and promise.loss_limit is none {
    result.standing is :kept
  }

  (ready, lost) = (@ready(promise.system), @loss(promise.system))
  on_return = judge(ready, promise.back_within)
  on_loss = promise.loss_limit.map(limit => judge(lost, limit))
  Finding {
    id,
    promise,
    ready,
    loss: lost,
    on_return,
    on_loss,
    standing: overall(on_return, on_loss),
  }
}

spec fn Outlook.is_back_by(self, id: SystemId, due: Int) -> Bool {
  @slots.get(id) is some(slot) and slot.is_known and slot.finish <= due
}

// A finding for every promise. The broken ones come first, and then those that are due soonest.
pub fn Outlook.findings(self) -> List<Finding> {
  claim result.size == @register.promises.size

  @register.promises
    .map((id, promise) => @finding(id, promise))
    .sorted_by(it => (Int(it.standing), it.promise.back_within))
}

// The chain that sets a system's time. It's empty if the system has no time.
pub fn Outlook.slowest_chain(self, id: SystemId) -> List<SystemId> {
  if @slots.has(id) { chains.slowest(@register.systems, @slots, id) } else { [] }
}

// Up to `most` chains, besides the slowest, that would each break a promise by themselves.
pub fn Outlook.other_late_chains(self, promise: Promise, most: Size) -> List<List<SystemId>> {
  if not @slots.has(promise.system) { return [] }
  slowest = @slowest_chain(promise.system)
  var late =
    chains.longer_than(@register.systems, @slots, promise.system, promise.back_within, most + 1)
  late.retain(chain => chain != slowest)
  late.truncate(most)
  late
}

// Among a system and all that it requires, those whose restore time is unknown.
pub fn Outlook.untimed(self, id: SystemId) -> List<SystemId> {
  @supports(id).filter(it => @register.systems[it].restore_time() is none)
}

// Among a system and all that it requires, those whose backups can't be shown to meet a limit.
pub fn Outlook.weak_backups(self, id: SystemId, limit: Int) -> List<SystemId> {
  @supports(id).filter(it => match @register.systems[it].backup {
    :interval(length) => length > limit
    :unknown | :not_backed_up => true
    :keeps_no_data => false
  })
}

// The nearest system whose own backup sets how much this one could lose.
pub fn Outlook.worst_backup(self, id: SystemId) -> SystemId? {
  lost = @loss(id)
  @supports(id).first_where(it => {
    own = loss.own_loss(@register.systems[it].backup)
    if lost is :unknown(_) { own is :unknown(_) } else { own == lost }
  })
}

// The circles that a system is in, or waits on.
pub fn Outlook.circles_beneath(self, id: SystemId) -> List<Circle> {
  supports = @supports(id)
  links.circles(@register.systems).filter(circle => circle.members.any(it => supports.has(it)))
}

fn Outlook.supports(self, id: SystemId) -> List<SystemId> {
  links.with_supports(@register.systems, id).keys()
}
