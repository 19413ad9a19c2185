// The register as the browser keeps it. Earlier versions of the page opened files that had repeats,
// and then saved them. To refuse those now would lose the planner's work, so they're mended.
import unicode
import ./register { DepartmentId, Promise, PromiseId, Records, Register }
import ./system { Name, SystemId }

pub fn register_from(records: Records) -> Register {
  Register.from_records(records) catch _ {
    Register.from_records(without_repeats(records)) catch _ { panic("the repeats were mended") }
  }
}

fn without_repeats(records: Records) -> Records {
  var systems = copy records.systems, departments = copy records.departments
  var system_names = Set<Text>(), department_names = Set<Text>()
  for _, edit it in systems { it.name = free_name(edit system_names, it.name) }
  for _, edit name in departments { name = free_name(edit department_names, name) }
  Records { systems, departments, promises: merged(records.promises) }
}

// A second "Payroll" becomes "Payroll (2)".
fn free_name(edit taken: Set<Text>, wanted: Name) -> Name {
  var name = copy wanted, number = 1
  while not taken.add(unicode.name_key(name)) {
    number += 1
    name = Name("{wanted} ({number})")
  }

  name
}

// Promises to one department about one system become one, with the strictest of their terms. So
// if any of them was broken, it still is.
fn merged(promises: Map<PromiseId, Promise>) -> Map<PromiseId, Promise> {
  var strictest = Map<(DepartmentId, SystemId), (PromiseId, Promise)>()
  for id, it in promises {
    edit kept = strictest.get_or_insert((it.department, it.system), (id, it)).1
    kept.back_within = min(kept.back_within, it.back_within)
    kept.loss_limit = [kept.loss_limit, it.loss_limit].filter_map(limit => limit).min()
  }

  Map.of(strictest.values(), entry => entry)
}
