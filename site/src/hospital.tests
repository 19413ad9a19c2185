// Made-up registers for the tests.
import ./rules/minutes { Minutes }
import ./rules/register { DepartmentId, Promise, PromiseId, Register }
import ./rules/system { Backup, SystemId }

// A register in which a ward has been promised the first system. Each row is a system's name, its
// estimate, its backup and the names that it requires, with spaces between. A star after one marks
// it as running only.
pub fn ward(
  rows: [(Str, Minutes?, Backup, Str)],
  back_within: Minutes,
  loss_limit: Minutes?,
) -> Register {
  var register = Register()
  for (name, _, _, _) in rows {
    register.put_system(SystemId(name), name, [], none, :unknown)
  }

  for (name, estimate, backup, requires) in rows {
    required = requires.words().list().map(word => SystemId(word.cut('*').0))
    marked = requires.words().list().filter_map(word => SystemId(try word.strip_suffix("*")))
    register.put_system(SystemId(name), name, required, estimate, backup, running_only: marked)
  }

  department = DepartmentId("ward")
  register.put_department(department, "Ward")
  promise = Promise { department, system: SystemId(rows[0].0), back_within, loss_limit }
  register.put_promise(PromiseId("only"), promise)
  register
}

// Dispensing is due in 6 h, and may lose 1 h. Sign-in's daily backup breaks that unless it's
// marked.
pub fn pharmacy(requires: Str) -> Register {
  var register = ward(
    [
      ("Dispensing", 30, :interval(10), requires),
      ("Sign-in", 300, :interval(1440), ""),
      ("Db", 60, :interval(15), ""),
    ],
    360,
    60,
  )
  register.put_department(DepartmentId("ward"), "Pharmacy")
  register
}

// The register with a supplier for each of these systems.
pub fn supplied(register: Register, names: Str) -> Register {
  var records = register.records()
  for name in names.words() { records.systems[SystemId(name)].has_supplier = true }
  Register.from_records(records)
}

// Records takes its supplier 4 h and requires Network, and Viewer takes 20 min after Records.
// Emergency is promised Records in 4 h, and Radiology is promised Viewer in 4 h.
pub fn hosted(network: Minutes?) -> Register {
  var register = ward(
    [
      ("Records", 240, :keeps_no_data, "Network"),
      ("Network", network, :keeps_no_data, ""),
      ("Viewer", 20, :keeps_no_data, "Records"),
    ],
    240,
    none,
  )
  department = DepartmentId("radiology")
  register.put_department(DepartmentId("ward"), "Emergency")
  register.put_department(department, "Radiology")
  promise = Promise { department, system: SystemId("Viewer"), back_within: 240 }
  register.put_promise(PromiseId("viewer"), promise)
  supplied(register, "Records")
}

// App is due in 40 min. Disk makes it an hour late and Sign-in 55 min, and eleven feeds that share
// Disk's branch make it a minute late each.
pub fn crowded_ward() -> Register {
  feeds = "a b c d e f g h i j k"
  beneath_hub = "Disk {feeds}"
  var rows: List<(Str, Minutes?, Backup, Str)> = [
    ("App", 0, :unknown, "Hub Sign-in"), ("Hub", 0, :unknown, beneath_hub),
    ("Disk", 100, :unknown, ""), ("Sign-in", 95, :unknown, ""),
  ]
  for feed in feeds.words() { rows.push((feed, 41, :unknown, "")) }
  ward(rows, 40, none)
}

// Earlier versions of the page opened this register, and then saved it in the browser.
pub const with_repeats = `
  {
    "systems": {"a": {"name": "A", "estimate": 45}, "b": {"name": "A"}},
    "departments": {"w": "Ward"},
    "promises": {
      "p": {"department": "w", "system": "a", "back_within": 60},
      "q": {"department": "w", "system": "a", "back_within": 30}
    }
  }
  `
