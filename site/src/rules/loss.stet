// How much recent data a system could lose. It may keep its data in anything that it requires, so
// it's only as safe as the worst backup among itself and all of those.
import ./figure { Figure }
import ./links
import ./system { Backup, System, SystemId }

pub fn data_loss(systems: Map<SystemId, System>, id: SystemId) -> Figure {
  spec relied_on = links.with_supports(systems, id)
  claim (result is :endless)
    == any other, it in systems { relied_on.has(other) and it.backup is :not_backed_up }
  claim if result is :exactly(loss) {
    every other, it in systems {
      if relied_on.has(other) { loses_at_most(it.backup, loss) }
    }
  }

  claim if result.least() is some(loss) and loss != 0 {
    any other, it in systems {
      relied_on.has(other) and it.backup is :interval(length) and length == loss
    }
  }

  claim if result is :unknown(_) {
    any other, it in systems { relied_on.has(other) and it.backup is :unknown }
  }

  supports = links.with_supports(systems, id)
  var longest = 0, is_known = true
  for other, it in systems {
    if not supports.has(other) { continue }
    match it.backup {
      :not_backed_up => return :endless
      :unknown => is_known = false
      :interval(length) => longest = max(longest, length)
      :keeps_no_data => {}
    }
  }

  if is_known { :exactly(longest) } else { :unknown(longest) }
}

spec fn loses_at_most(backup: Backup, limit: Int) -> Bool {
  backup is :keeps_no_data or (backup is :interval(length) and length <= limit)
}

// What one system's own backup could lose, leaving aside those that it requires.
pub table own_loss(backup: Backup) -> Figure {
  :unknown          => :unknown(0)
  :interval(length) => :exactly(length)
  :not_backed_up    => :endless
  :keeps_no_data    => :exactly(0)
}
