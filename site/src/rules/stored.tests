import json
import ./example
import ./minutes { Minutes }
import ./system { System }

test "a register with no repeats is taken as it is" {
  expect register_from(example.hospital().records()) == example.hospital()
}

test "a repeated name is numbered, and repeated promises become the strictest" {
  records = json.decode<Records>(`
    {
      "systems": {"a": {"name": "A"}, "b": {"name": "a"}, "c": {"name": "A (2)"}},
      "departments": {"w": "Ward", "x": "WARD"},
      "promises": {
        "p": {"department": "w", "system": "a", "back_within": 60},
        "q": {"department": "x", "system": "a", "back_within": 5},
        "r": {"department": "w", "system": "a", "back_within": 30, "loss_limit": 20},
        "s": {"department": "w", "system": "a", "back_within": 90, "loss_limit": 10}
      }
    }
    `)
  register = register_from(records)
  expect register.systems.values().map(it => Text(it.name)) == ["A", "a (3)", "A (2)"]
  expect register.departments.values() == ["Ward", "WARD (2)"]
  expect register.promises.map((id, it) => (Text(id), it.back_within, it.loss_limit))
    == [("p", 30, some(10)), ("q", 5, none)]
}

type Few = Int where 0 <= it <= 2
const names: List<Name> = ["Lab", "LAB", "lab (2)"]

test "mending loses no system or department, renames only repeats, and loosens no promise" (
  named: [Few; 3],
  promised: [(Few, Few, Minutes, Minutes?); 6],
) {
  var records = Records {}
  for at, pick in named {
    records.systems[SystemId("{at}")] = System { name: names[pick] }
    records.departments[DepartmentId("{at}")] = names[pick]
  }

  for at, (to, about, back_within, loss_limit) in promised {
    (department, system) = (DepartmentId("{to}"), SystemId("{about}"))
    records.promises[PromiseId("{at}")] = Promise { department, system, back_within, loss_limit }
  }

  register = register_from(records)
  expect register.systems.size == 3 and register.departments.size == 3
  for at, pick in named {
    is_repeat = named[..at].any(earlier => names[earlier].equals_no_case_ascii(names[pick]))
    expect (register.systems[SystemId("{at}")].name != names[pick]) == is_repeat
    expect (register.departments[DepartmentId("{at}")] != names[pick]) == is_repeat
  }

  for _, was in records.promises {
    expect register.promises.any((_, now) => {
      (now.department, now.system) == (was.department, was.system)
        and now.back_within <= was.back_within
        and (now.loss_limit else Int.max_value()) <= (was.loss_limit else Int.max_value())
    })
  }
}

test "a system that repeats nobody's name isn't renamed" {
  records = json.decode<Records>(`
    {"systems": {"a": {"name": "Lab"}, "b": {"name": "Lab"}, "c": {"name": "Lab (2)"}}}
    `)
  expect register_from(records).systems.values().map(it => Text(it.name))
    == ["Lab", "Lab (3)", "Lab (2)"]
}

test "a repeated requirement is dropped, whether or not anything needs mending" {
  name = each("A", "B")
  records = json.decode<Records>(
    `
      {"systems": {"a": {"name": "A", "requires": ["b", "a", "b", "a"]}, "b": {"name": "?"}}}
      `.replace("?", name)
  )
  expect register_from(records).systems[SystemId("a")].requires.map(id => Text(id)) == ["b", "a"]
  expect needs_mending(records) == (name == "A")
}

test "a mark that's repeated, or is on no requirement, is dropped and needs no mending" {
  records = json.decode<Records>(`
    {"systems": {
      "a": {"name": "A", "requires": ["b"], "running_only": ["gone", "b", "a", "b"]},
      "b": {"name": "B"}
    }}
    `)
  expect register_from(records).systems[SystemId("a")].running_only == [SystemId("b")]
  expect not needs_mending(records)
}
