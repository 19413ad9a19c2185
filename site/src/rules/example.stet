// A made-up hospital for the first visit. It has one of each thing that can go wrong.
import time
import ./minutes { Minutes, day, hour }
import ./register { DepartmentId, Promise, PromiseId, Records, Register }
import ./system { Backup, Name, Rehearsal, System, SystemId }

// Each row is an id, a name, an estimate, a backup, and the ids of what the system requires.
const systems: List<(Text, Text, Minutes?, Backup, Text)> = [
  ("power", "Server room power", 10, :keeps_no_data, ""),
  ("network", "Core network", 30, :keeps_no_data, "power"),
  ("storage", "Storage array", 35, :keeps_no_data, "power"),
  ("phones", "Phones and paging", 20, :keeps_no_data, "network"),
  ("monitors", "Bedside monitors", 20, :interval(0), "network"),
  ("sign-in", "Staff sign-in", 45, :interval(day), "network"),
  ("database", "Clinical database", hour, :interval(15), "network storage"),
  ("archive", "Image archive", none, :interval(day), "storage"),
  ("dispensing", "Drug dispensing", 30, :interval(15), "sign-in database"),
  ("records", "Patient records", 90, :interval(15), "sign-in database"),
  ("lab", "Lab results", hour, :interval(4 * hour), "database"),
  ("viewer", "X-ray viewer", 45, :keeps_no_data, "archive"),
  ("blood", "Blood bank", 30, :interval(30), "lab"),
  ("vault", "Password vault", 30, :interval(day), "console"),
  ("console", "Backup console", 45, :interval(day), "vault"),
  ("payroll", "Payroll", 4 * hour, :interval(day), "console"),
]

// Each row is a system, and a requirement of it that's running only.
const marks: List<(Text, Text)> = [("dispensing", "sign-in"), ("records", "sign-in")]

const rehearsals: List<(Text, Text, Minutes, Text)> = [
  ("power", "2026-04-18", 10, "Generator test"),
  ("network", "2026-04-18", 20, ""),
  ("phones", "2026-04-18", 25, ""),
  ("monitors", "2026-06-06", 15, ""),
  ("sign-in", "2025-10-14", 210, "One site only"),
  ("sign-in", "2026-09-22", 5 * hour, "The certificates had to be reissued by hand"),
  ("database", "2026-09-22", 75, ""),
  ("dispensing", "2026-09-23", 30, ""),
  ("lab", "2026-07-11", 80, ""),
]

// Each row is a department, a system, when that's to be back, and how much data it may lose.
const promises: List<(Text, Text, Minutes, Minutes?)> = [
  ("Pharmacy", "dispensing", 2 * hour, hour),
  ("Emergency", "phones", hour, none),
  ("Emergency", "records", 4 * hour, hour),
  ("Intensive care", "monitors", hour, 5),
  ("Laboratory", "lab", 5 * hour, hour),
  ("Surgery", "blood", 4 * hour, none),
  ("Radiology", "viewer", 6 * hour, day),
  ("Outpatients", "records", 8 * hour, 4 * hour),
  ("Finance", "payroll", 3 * day, day),
]

pub fn hospital() -> Register {
  build() catch _ {
    panic("the example has no repeats, and refers to nothing that's missing")
  }
}

fn build() -> Register {
  listed = Map.of(systems, ((id, name, estimate, backup, requires)) => {
    it = System {
      name: Name(name),
      requires: requires.words().list().map(word => SystemId(word)),
      running_only: marks.filter(mark => mark.0 == id).map(mark => SystemId(mark.1)),
      estimate,
      backup,
    }

    (SystemId(id), it)
  })

  var register = Register.from_records(Records { systems: listed })
  for (id, held_on, took, note) in rehearsals {
    date = time.Date.parse(held_on) else panic("the example's dates are valid")
    register.add_rehearsal(SystemId(id), Rehearsal { date, took, note })
  }

  for (name, id, back_within, loss_limit) in promises {
    department = DepartmentId(name.lower_ascii())
    register.put_department(department, name)
    promise = Promise { department, system: SystemId(id), back_within, loss_limit }
    register.put_promise(PromiseId("{name.lower_ascii()}-{id}"), promise)
  }

  register
}
