// How much recent data a system could lose. It may keep its data in anything that it reaches by
// unmarked requirements, so it's only as safe as the worst backup among itself and all of those.
import ./figure { Figure }
import ./links
import ./reliance { counts_for }
import ./system { Backup, SystemId, Systems }

// Whether this is how much a system could lose. No backup matters but those that count for it.
pub spec fn is_loss(systems: Systems, id: SystemId, loss: Figure) -> Bool {
  has_no_backup = any other, it in systems {
    counts_for(systems, id, other) and it.backup is :not_backed_up
  }

  has_unknown = any other, it in systems {
    counts_for(systems, id, other) and it.backup is :unknown
  }

  match loss {
    :endless => has_no_backup
    :unknown(longest) =>
      not has_no_backup and has_unknown and is_longest_interval(systems, id, longest)
    :exactly(longest) =>
      not has_no_backup and not has_unknown and is_longest_interval(systems, id, longest)
  }
}

spec fn is_longest_interval(systems: Systems, id: SystemId, longest: Int) -> Bool {
  none_is_longer = every other, it in systems {
    if counts_for(systems, id, other) and it.backup is :interval(length) { length <= longest }
  }

  one_is_as_long = any other, it in systems {
    counts_for(systems, id, other) and it.backup is :interval(length) and length == longest
  }

  none_is_longer and (longest == 0 or one_is_as_long)
}

// Whether every backup that counts for a system is known to lose no more than this.
pub spec fn loses_at_most(systems: Systems, id: SystemId, limit: Int) -> Bool {
  every other, it in systems {
    if counts_for(systems, id, other) { meets(it.backup, limit) }
  }
}

pub spec fn meets(backup: Backup, limit: Int) -> Bool {
  backup is :keeps_no_data or (backup is :interval(length) and length <= limit)
}

pub fn is_weak(backup: Backup, limit: Int) -> Bool {
  claim result == not meets(backup, limit)

  match backup {
    :interval(length) => length > limit
    :unknown | :not_backed_up => true
    :keeps_no_data => false
  }
}

// Weak backups sort by this, with the worst first.
pub table rank(backup: Backup) -> (Int, Int) {
  :not_backed_up    => (0, 0)
  :interval(length) => (1, -length)
  :unknown          => (2, 0)
  :keeps_no_data    => (3, 0)
}

pub fn data_loss(systems: Systems, id: SystemId) -> Figure {
  claim is_loss(systems, id, result)

  supports = links.with_supports(systems, id, :storage)
  var longest = 0, is_known = true
  for other, it in systems {
    if not supports.has(other) { continue }
    match it.backup {
      :not_backed_up => return :endless
      :unknown => is_known = false
      :interval(length) => longest = max(longest, length)
      :keeps_no_data => {}
    }
  }

  if is_known { :exactly(longest) } else { :unknown(longest) }
}

// Whether this backup by itself is the reason for a loss.
pub table accounts_for(backup: Backup, loss: Figure) -> Bool {
  :unknown          | :unknown(_)    => true
  :interval(length) | :exactly(lost) => length == lost
  :not_backed_up    | :endless       => true
  :keeps_no_data    | :exactly(lost) => lost == 0
  _                 | _              => false
}
