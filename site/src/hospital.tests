// Made-up registers for the tests.
import ./rules/minutes { Minutes }
import ./rules/register { DepartmentId, Promise, PromiseId, Records, Register }
import ./rules/system { Backup, Name, System, SystemId }

// A system's name, which is also its id, its estimate, its backup and the names that it requires,
// with commas between. A star after one marks it as running only.
pub type SystemRow = (Text, Minutes?, Backup, Text)

// A department, a system, when that's to be back, and how much data it may lose.
pub type PromiseRow = (Text, Text, Minutes, Minutes?)

// `suppliers` names the systems that a supplier restores, with commas between.
pub fn hospital_of(systems: [SystemRow], promises: [PromiseRow], suppliers: Str = "") -> Register {
  var records = Records {}
  records.systems = Map.of(systems, ((name, estimate, backup, requires)) => {
    it = System {
      name: Name(name),
      requires: names_in(requires).map(required => SystemId(required.cut('*').0)),
      running_only: names_in(requires).filter_map(marked => SystemId(try marked.strip_suffix("*"))),
      has_supplier: names_in(suppliers).has(name),
      estimate,
      backup,
    }

    (SystemId(name), it)
  })

  for at, (to, about, back_within, loss_limit) in promises {
    (department, system) = (DepartmentId(to.lower_ascii()), SystemId(about))
    records.departments[department] = Name(to)
    records.promises[PromiseId("{at}")] = Promise { department, system, back_within, loss_limit }
  }

  Register.from_records(records)
}

fn names_in(list: Str) -> List<Text> {
  if list.is_empty() { [] } else { list.split_text(", ").list().map(name => Text(name)) }
}

// A register whose only promise is to Ward, about the first system.
pub fn ward(systems: [SystemRow], back_within: Minutes, loss_limit: Minutes?) -> Register {
  hospital_of(systems, [("Ward", systems[0].0, back_within, loss_limit)])
}

// Dispensing is due in 6 h, and may lose 1 h. Sign-in's daily backup breaks that unless it's
// marked.
pub fn pharmacy(requires: Str, others: [SystemRow] = []) -> Register {
  systems: List<SystemRow> = [
    ("Dispensing", 30, :interval(10), requires),
    ("Sign-in", 300, :interval(1440), ""),
    ("Db", 60, :interval(15), ""),
  ]
  hospital_of(systems + others, [("Pharmacy", "Dispensing", 360, 60)])
}

// Records takes its supplier 4 h and requires Network, and Viewer takes 20 min after Records.
// Emergency is promised Records in 4 h, and Radiology is promised Viewer in 4 h.
pub fn hosted(network: Minutes?) -> Register {
  hospital_of(
    [
      ("Records", 240, :keeps_no_data, "Network"),
      ("Network", network, :keeps_no_data, ""),
      ("Viewer", 20, :keeps_no_data, "Records"),
    ],
    [("Emergency", "Records", 240, none), ("Radiology", "Viewer", 240, none)],
    suppliers: "Records",
  )
}

// App is due in 40 min. Disk makes it an hour late and Sign-in 55 min, and eleven feeds that share
// Disk's branch make it a minute late each.
pub fn crowded_ward() -> Register {
  feeds = "a, b, c, d, e, f, g, h, i, j, k"
  var rows: List<SystemRow> = [
    ("App", 0, :unknown, "Hub, Sign-in"), ("Hub", 0, :unknown, "Disk, {feeds}"),
    ("Disk", 100, :unknown, ""), ("Sign-in", 95, :unknown, ""),
  ]
  for feed in names_in(feeds) { rows.push((feed, 41, :unknown, "")) }
  ward(rows, 40, none)
}

// Earlier versions of the page opened this register, and then saved it in the browser.
pub const with_repeats = `
  {
    "systems": {"a": {"name": "A", "estimate": 45}, "b": {"name": "A"}},
    "departments": {"w": "Ward"},
    "promises": {
      "p": {"department": "w", "system": "a", "back_within": 60},
      "q": {"department": "w", "system": "a", "back_within": 30}
    }
  }
  `
