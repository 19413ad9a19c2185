import ./example
import ./register { DepartmentId, PromiseId, Records, Register }
import ./sketch {
  Sketch, Small, Suppliers, every_chain, every_path, has_repeat, layered, length_of, sketched,
  timed_steps, with_and_without_suppliers,
}
import ./system { Systems }

test "the example's suspects are ranked by what they could give back" {
  found = suspects(Outlook(example.hospital()))
  expect found.map(it => (Text(it.id), it.delays, it.worth)) == [
    ("sign-in", 2, 420), ("records", 1, 90), ("network", 2, 40), ("dispensing", 1, 30),
    ("database", 1, 30), ("storage", 1, 30), ("power", 2, 20),
  ]
}

// By the slow model: how late the slowest chain with this restore makes a promise, or else 0.
fn overrun_through(systems: Systems, promise: Promise, id: SystemId) -> Int {
  paths = every_path(systems, [promise.system])
  if paths.any(path => has_repeat(path)) { return 0 }
  chains = every_chain(systems, promise.system).filter(it => timed_steps(systems, it).has(id))
  longest = chains.map(chain => length_of(systems, chain)).max() else 0
  max(longest - promise.back_within, 0)
}

test "a restore is blamed for every promise that it helps to make late, and no other" (
  estimates: [Small?; 10],
  sketches: [Sketch; 6],
  is_tidy: Bool,
  dues: [Small; 6],
  suppliers: Suppliers,
) {
  hospitals = [layered(estimates), sketched(sketches, is_tidy)]
  for systems in hospitals.flat_map(it => with_and_without_suppliers(it, suppliers)) {
    department = DepartmentId("ward")
    var records = Records { systems }
    records.departments[department] = "Ward"
    for at, due in dues {
      system = SystemId("{at}")
      records.promises[PromiseId("{at}")] = Promise { department, system, back_within: due * 2 }
    }

    found = suspects(Outlook(Register.from_records(records)))
    for id, it in systems {
      restore = it.estimate else 0
      overruns = records.promises.values().map(promise => overrun_through(systems, promise, id))
      delays = overruns.count(overrun => overrun > 0)
      worth = overruns.sum(overrun => min(restore, overrun))
      expect found.first_where(suspect => suspect.id == id)
        == if worth > 0 { Suspect { id, restore, delays, worth } } else { none }
    }

    expect found == found.sorted_by(suspect => -suspect.worth)
  }
}
