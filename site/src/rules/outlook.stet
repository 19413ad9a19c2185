// All that follows from a register. The page takes every time and every verdict from here.
import ./chains { is_whole_chain, no_chain_is_longer, total }
import ./circles { Circle, are_all_circles, circles, is_circle, members_have_no_slot }
import ./figure { Figure }
import ./links
import ./loss { accounts_for, is_loss, is_weak, loses_at_most, meets }
import ./minutes { Minutes }
import ./register { Promise, PromiseId, Register }
import ./reliance {
  blocked_rests_on_circle, counts_for, known_if_all_timed, reaches, reaches_itself, relies_on,
  supports_come_first,
}
import ./schedule { Slots, earliest_return, is_chain, is_schedule, schedule }
import ./system { Backup, Need, SystemId }
import ./verdict { Standing, Verdict, is_verdict, judge, overall }

pub type Outlook {
  pub readonly register: Register,
  pub readonly slots: Slots,
  pub readonly circles: List<Circle>,
}
  claim is_schedule(@register.systems, @slots)
  claim are_all_circles(@register.systems, @circles)

pub fn Outlook.new(register: Register) -> Outlook {
  claim identical(result.register, register)

  slots = schedule(register.systems)
  Outlook { register, slots, circles: circles(register.systems, slots) }
}

pub fn Outlook.ready(self, id: SystemId) -> Figure { earliest_return(@slots, id) }

pub fn Outlook.loss(self, id: SystemId) -> Figure { loss.data_loss(@register.systems, id) }

// How one promise stands.
pub data Finding {
  key id: PromiseId,
  promise: Promise,
  ready: Figure,
  loss: Figure,
  on_return: Verdict,
  on_loss: Verdict?,
  standing: Standing,
}

// Whether each figure and verdict in a finding is the right one for its promise.
spec fn Outlook.is_right(self, it: Finding) -> Bool {
  loss_is_judged = match it.promise.loss_limit {
    some(limit) => it.on_loss is some(verdict) and is_verdict(verdict, it.loss, limit)
    none => it.on_loss is none
  }

  it.ready == earliest_return(@slots, it.promise.system)
    and is_loss(@register.systems, it.promise.system, it.loss)
    and is_verdict(it.on_return, it.ready, it.promise.back_within)
    and loss_is_judged
    and (it.standing is :broken) == (it.on_return is :broken(_) or it.on_loss is some(:broken(_)))
    and (it.standing is :kept) == (it.on_return is :kept(_) and it.on_loss is none | some(:kept(_)))
}

pub fn Outlook.finding(self, id: PromiseId, promise: Promise) -> Finding {
  spec systems = @register.systems
  spec is_data_safe = if promise.loss_limit is some(limit) {
    loses_at_most(systems, promise.system, limit)
  }

  claim result.id == id and result.promise == promise
  claim @is_right(result)

  // Nobody is told that a promise is kept while its system, or anything that it relies on, could
  // still be down when it's due, or while a backup that counts could lose more than was agreed.
  claim if result.standing is :kept {
    is_data_safe and @is_back_by(promise.system, promise.back_within) and every other: SystemId {
      if relies_on(systems, promise.system, other) { @is_back_by(other, promise.back_within) }
    }
  }

  // A promise about a system that never comes back is broken, and no trim is offered.
  claim if not @slots.has(promise.system) {
    result.standing is :broken and result.on_return is :broken(:endless)
  }

  // And there are no false alarms.
  claim if @is_back_by(promise.system, promise.back_within) and is_data_safe {
    result.standing is :kept
  }

  proof if @slots.has(promise.system) { supports_come_first(systems, @slots, promise.system) }
  (ready, lost) = (@ready(promise.system), @loss(promise.system))
  on_return = judge(ready, promise.back_within)
  on_loss = promise.loss_limit.map(limit => judge(lost, limit))
  Finding {
    id,
    promise,
    ready,
    loss: lost,
    on_return,
    on_loss,
    standing: overall(on_return, on_loss),
  }
}

spec fn Outlook.is_back_by(self, id: SystemId, due: Int) -> Bool {
  @slots.get(id) is some(slot) and slot.is_known and slot.finish <= due
}

// A finding for every promise. The broken ones come first, and then those that are due soonest.
pub fn Outlook.findings(self) -> List<Finding> {
  claim result.size == @register.promises.size
  claim every id, _ in @register.promises {
    any it in result { it.id == id }
  }

  claim result.all_distinct(it => it.id)
  claim every it in result {
    @register.promises.get(it.id) == it.promise and @is_right(it)
  }

  claim every later in 0..result.size {
    every earlier in 0..later { may_precede(result[earlier], result[later]) }
  }

  @register.promises
    .map((id, promise) => @finding(id, promise))
    .sorted_by(it => (Int(it.standing), it.promise.back_within))
}

spec fn may_precede(first: Finding, second: Finding) -> Bool {
  if first.standing == second.standing {
    first.promise.back_within <= second.promise.back_within
  } else {
    first.standing is :broken or second.standing is :kept
  }
}

// The chain that sets a system's time. It's empty if the system has no time.
pub fn Outlook.slowest_chain(self, id: SystemId) -> List<SystemId> {
  spec systems = @register.systems
  claim result.is_empty() == not @slots.has(id)
  claim if @slots.get(id) is some(slot) {
    is_whole_chain(systems, id, result) and total(systems, result) == slot.finish
  }

  // Nobody is sent to trim this chain while another one is slower.
  claim every other: List<SystemId> {
    if @slots.has(id) and other.first() == id and is_chain(systems, other) {
      total(systems, other) <= total(systems, result)
    }
  } by {
    no_chain_is_longer(systems, @slots, other)
  }

  if @slots.has(id) { chains.slowest(@register.systems, @slots, id) } else { [] }
}

// A chain that overruns a promise, and by how much. With an untimed step, that's only a floor.
pub data LateChain { steps: List<SystemId>, over: Figure }

// The next slowest chains, up to `most`, that would each break a promise by themselves.
pub fn Outlook.other_late_chains(self, promise: Promise, most: Size) -> List<LateChain> {
  spec systems = @register.systems
  claim result.size <= most
  claim every it in result {
    is_whole_chain(systems, promise.system, it.steps)
      and total(systems, it.steps) > promise.back_within
  }

  claim every it in result {
    it.over.least() == total(systems, it.steps) - promise.back_within
      and (it.over is :exactly(_))
        == every id in it.steps { systems[id].restore_time() is not none }
  }

  if not @slots.has(promise.system) { return [] }
  slowest = @slowest_chain(promise.system)
  var late =
    chains.longer_than(@register.systems, @slots, promise.system, promise.back_within, most + 1)
  late.retain(chain => chain != slowest)
  late.truncate(most)
  late.map(steps => LateChain { steps, over: @overrun(steps, promise.back_within) })
}

fn Outlook.overrun(self, chain: [SystemId], due: Minutes) -> Figure {
  over = chains.length(@register.systems, chain) - due
  is_timed = chain.all(id => @register.systems[id].restore_time() is not none)
  if is_timed { :exactly(over) } else { :unknown(over) }
}

// Among a system and all that it requires, those whose restore time is unknown.
pub fn Outlook.untimed(self, id: SystemId) -> List<SystemId> {
  spec systems = @register.systems
  claim every other, it in systems {
    result.has(other) == (relies_on(systems, id, other) and it.restore_time() is none)
  }

  // A return that's unknown always has one of these to name, and one that's known has none.
  claim if @slots.get(id) is some(slot) { result.is_empty() == slot.is_known }

  proof if @slots.has(id) {
    reaches_itself(systems, id, :anything)
    supports_come_first(systems, @slots, id)
    known_if_all_timed(systems, @slots, id, id)
  }

  found = @supports(id, :anything).filter(it => @register.systems[it].restore_time() is none)
  prove if found.first() is some(first) {
    relies_on(systems, id, first) and systems[first].restore_time() is none
  }

  found
}

// Among the backups that count for a system, those that can't be shown to meet a limit.
pub fn Outlook.weak_backups(self, id: SystemId, limit: Int) -> List<SystemId> {
  spec systems = @register.systems
  claim every other, it in systems {
    result.has(other) == (counts_for(systems, id, other) and not meets(it.backup, limit))
  }

  claim result.is_empty() == loses_at_most(systems, id, limit)

  @supports(id, :storage).filter(it => is_weak(@register.systems[it].backup, limit))
}

// The same backups with the worst first. Of two that are alike, the nearer stays first.
pub fn Outlook.weakest_first(self, id: SystemId, limit: Int) -> List<SystemId> {
  spec systems = @register.systems
  claim is_permutation(result, @weak_backups(id, limit))

  // A list that's cut short never hides a worse backup than one that it shows.
  claim every later in 0..result.size {
    every earlier in 0..later {
      not is_worse(systems[result[later]].backup, systems[result[earlier]].backup)
    }
  }

  @weak_backups(id, limit).sorted_by(it => loss.rank(@register.systems[it].backup))
}

spec fn is_worse(one: Backup, other: Backup) -> Bool {
  match one {
    :not_backed_up => other is not :not_backed_up
    :interval(length) => other is :unknown or (other is :interval(shorter) and shorter < length)
    else => false
  }
}

// Among the backups that the marks leave out, those that can't be shown to meet a limit.
pub fn Outlook.not_counted(self, id: SystemId, limit: Int) -> List<SystemId> {
  spec systems = @register.systems
  claim every other, it in systems {
    result.has(other)
      == (relies_on(systems, id, other)
        and not counts_for(systems, id, other)
        and not meets(it.backup, limit))
  }

  // A system's own backup always counts.
  claim not result.has(id)

  counted = links.with_supports(@register.systems, id, :storage)
  @supports(id, :anything)
    .filter(it => not counted.has(it) and is_weak(@register.systems[it].backup, limit))
}

// No promise turns green unexplained. If one is kept, each backup beneath it that would stop that
// but for the marks is named.
pub proof fn kept_is_explained(outlook: Outlook, id: PromiseId, promise: Promise, limit: Minutes) {
  require promise.loss_limit == limit and outlook.finding(id, promise).standing is :kept
  claim every other, it in outlook.register.systems {
    if relies_on(outlook.register.systems, promise.system, other) {
      meets(it.backup, limit) or outlook.not_counted(promise.system, limit).has(other)
    }
  }
}

// The nearest other system whose backup sets how much this one could lose, unless its own does.
pub fn Outlook.worst_backup(self, id: SystemId) -> SystemId? {
  spec systems = @register.systems
  claim (result is none) == accounts_for(systems[id].backup, @loss(id))
  claim if result is some(worst) {
    worst != id
      and counts_for(systems, id, worst)
      and accounts_for(systems[worst].backup, @loss(id))
  }

  lost = @loss(id)
  if accounts_for(@register.systems[id].backup, lost) { return none }
  @supports(id, :storage).first_where(it => accounts_for(@register.systems[it].backup, lost))
}

// The circles that a system is in, or waits on.
pub fn Outlook.circles_beneath(self, id: SystemId) -> List<Circle> {
  spec systems = @register.systems
  claim every circle in result {
    is_circle(systems, circle) and any member in circle.members { relies_on(systems, id, member) }
  }

  claim every circle in @circles {
    if (any member in circle.members { relies_on(systems, id, member) }) { result.has(circle) }
  }

  // A system that's blocked always has one of these to name, and one that has a time has none.
  claim if systems.has(id) { result.is_empty() == @slots.has(id) }

  proof if @slots.has(id) {
    supports_come_first(systems, @slots, id)
    prove every circle in @circles {
      every member in circle.members { not @slots.has(member) }
    } by {
      members_have_no_slot(systems, @slots, circle)
    }
  } else {
    if systems.has(id) { blocked_rests_on_circle(systems, @slots, id, systems.keys()) }
  }

  supports = links.with_supports(@register.systems, id)
  @circles.filter(circle => circle.members.any(it => supports.has(it)))
}

fn Outlook.supports(self, id: SystemId, need: Need) -> List<SystemId> {
  claim every other: SystemId {
    result.has(other) == reaches(@register.systems, id, other, need)
  }

  links.with_supports(@register.systems, id, need).keys()
}
