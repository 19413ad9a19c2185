import time
import ./example
import ./minutes { Minutes }
import ./register { DepartmentId, Promise, PromiseId }
import ./system { Backup, Details, Name, Rehearsal, System, SystemId }

test "a register reads back from its file" {
  expect read(write(example.hospital())) == example.hospital()
  expect read(write(Register())) == Register()
}

test "any register reads back from its file, in the same order" (
  systems: [(Name, Minutes?, Backup, List<Rehearsal>, [Bool; 2], Bool); 3],
  department: Name,
  terms: (Minutes, Minutes?),
) {
  var register = Register()
  register.put_department(DepartmentId(department), department)
  for at, (name, estimate, backup, rehearsals, marks, has_supplier) in systems {
    id = SystemId("{name}{9 - at}")
    requires = register.systems.keys()
    running_only = requires.filter(required => marks[requires.find(required) else 0])
    details = Details {
      name: Name(Text(id)),
      requires,
      running_only,
      has_supplier,
      estimate,
      backup,
    }

    register.put_system(id, details)
    for rehearsal in rehearsals { register.add_rehearsal(id, rehearsal) }
    register.put_promise(PromiseId(Text(id)), Promise {
      department: DepartmentId(department),
      system: id,
      back_within: terms.0,
      loss_limit: terms.1,
    })
  }

  opened = read(write(register))
  expect opened == register and write(opened) == write(register)
}

test "a file that's damaged, or is something else, is refused" {
  text = write(example.hospital())
  for damaged in [
    "",
    "\{}",
    copy text[..200],
    text.replace(`"requires"`, `"require"`),
    text.replace(`"power": {`, `"mains": {`),
    text.replace(`"took": 300`, `"took": -300`),
    text.replace("2026-09-23", "2026-09-32"),
    text.replace(`"power"`, `""`),
  ] {
    expect read(damaged) fails Unusable { .. }
  }
}

test "a file with a repeat is refused, and the repeat is named" {
  text = write(example.hospital())
  for (from, to, reason) in [
    (`"Payroll"`, `" lab RESULTS"`, "It has two systems named  lab RESULTS."),
    (`"Surgery"`, `"pharmacy"`, "It has two departments named pharmacy."),
    (
      `"system": "phones"`,
      `"system": "records"`,
      "It has two promises to Emergency about Patient records.",
    ),
  ] {
    expect read(text.replace(from, to)) fails Unusable { reason }
  }
}

test "a rehearsal is kept as it's written, whatever its date" {
  text =
    write(example.hospital()).replace("2026-09-23", each("0000-01-01", "2062-09-23", "9999-12-31"))
  expect write(read(text)) == text
}

const first_version = `
  {"format": "recovery_promise_register", "register": {
    "systems": {
      "base": {"name": "Base", "requires": [], "backup": "keeps_no_data", "rehearsals": []},
      "app": {
        "name": "App", "requires": ["base"], "estimate": 30, "backup": {"interval": 15},
        "rehearsals": [{"date": "2026-03-09", "took": 45, "note": "Drill"}]
      }
    },
    "departments": {"ward": "Ward"},
    "promises": {
      "only": {"department": "ward", "system": "app", "back_within": 120, "loss_limit": 60}
    }
  }}
  `

test "a file that the first version saved still opens" {
  opened = read(first_version)
  expect opened.systems[SystemId("app")] == System {
    name: "App",
    requires: [SystemId("base")],
    estimate: 30,
    backup: :interval(15),
    rehearsals: [
      Rehearsal { date: time.Date { year: 2026, month: 3, day: 9 }, took: 45, note: "Drill" },
    ],
  }

  expect opened.promises.values().map(it => (it.back_within, it.loss_limit)) == [(120, some(60))]
}
