// The register as the browser keeps it. Earlier versions of the page opened files that had repeats,
// and then saved them. To refuse those now would lose the planner's work, so they're mended.
import unicode
import ./register { DepartmentId, Promise, PromiseId, Records, Register }
import ./system { Name, SystemId }

pub fn register_from(records: Records) -> Register {
  Register.from_records(records) catch _ {
    Register.from_records(without_repeats(records)) catch _ { panic("the repeats were mended") }
  }
}

// Whether reading these would rename something or merge promises, which the planner should check.
pub fn needs_mending(records: Records) -> Bool {
  _ = Register.from_records(records) catch _ { return true }
  false
}

fn without_repeats(records: Records) -> Records {
  var systems = copy records.systems, departments = copy records.departments
  var system_names = names_of(systems.values().map(it => it.name))
  var department_names = names_of(departments.values())
  for _, edit it in systems { it.name = system_names.give(it.name) }
  for _, edit name in departments { name = department_names.give(name) }
  Records { systems, departments, promises: merged(records.promises) }
}

// The keys of all the names that are in use, and of those whose first holder has been met.
type Names { taken: Set<Text>, met: Set<Text> = Set() }

fn names_of(all: [Name]) -> Names { Names { taken: Set.of(all.map(it => unicode.name_key(it))) } }

// A second "Payroll" becomes "Payroll (2)", or the next number that nothing else has.
fn Names.give(edit self, wanted: Name) -> Name {
  if @met.add(unicode.name_key(wanted)) { return wanted }

  var number = 2
  while not @taken.add(unicode.name_key("{wanted} ({number})")) { number += 1 }
  Name("{wanted} ({number})")
}

// Promises to one department about one system become one, with the strictest of their terms. So
// if any of them was broken, it still is.
fn merged(promises: Map<PromiseId, Promise>) -> Map<PromiseId, Promise> {
  var strictest = Map<(DepartmentId, SystemId), (PromiseId, Promise)>()
  for id, it in promises {
    edit kept = strictest.get_or_insert((it.department, it.system), (id, it)).1
    kept.back_within = min(kept.back_within, it.back_within)
    kept.loss_limit = [kept.loss_limit, it.loss_limit].filter_map(limit => limit).min()
  }

  Map.of(strictest.values(), entry => entry)
}
