import ./minutes { Minutes }
import ./schedule { schedule }
import ./sketch {
  Sketch, Small, Suppliers, every_chain, layered, length_of, sketched, systems_of,
  with_and_without_suppliers,
}
import ./system { System, Systems }

fn spelled(systems: Systems, chain: [SystemId]) -> Text {
  chain.map(id => systems[id].name).join(" ")
}

const app = SystemId("app")

const hospital = systems_of([
  ("app", 30, "network database sign-in"),
  ("database", 100, "network"),
  ("sign-in", 300, "network"),
  ("network", 20, ""),
])

fn late_after(limit: Int) -> List<Text> {
  longer_than(hospital, schedule(hospital), app, limit, 9).map(chain => spelled(hospital, chain))
}

test "the slowest chain goes through whatever is ready last" {
  expect spelled(hospital, slowest(hospital, schedule(hospital), app)) == "app sign-in network"
}

test "each chain that overruns is found, but not a shortcut through one" {
  expect late_after(350) == []
  expect late_after(150) == ["app sign-in network"]
  expect late_after(10) == ["app sign-in network", "app database network"]
}

// The slowest chain, and then each that takes over 4 h, when a supplier restores records in that.
fn hosted_chains(network: Minutes) -> List<Text> {
  var systems =
    systems_of([("app", 20, "records"), ("records", 240, "network"), ("network", network, "")])
  systems[SystemId("records")].has_supplier = true
  slots = schedule(systems)
  ([slowest(systems, slots, app)] + longer_than(systems, slots, app, 240, 9)).map(
    chain => "{spelled(systems, chain)} {length(systems, chain)}"
  )
}

test hosted_chains {
  220 => ["app records 260", "app records 260"]
  221 => ["app records 260", "app records 260", "app records network 241"]
  240 => ["app records 260", "app records 260", "app records network 260"]
  241 => ["app records network 261", "app records network 261", "app records 260"]
}

fn skips_steps_of(chain: [SystemId], other: [SystemId]) -> Bool {
  other != chain and other.last() == chain.last() and chain.all(it => other.has(it))
}

test "the late chains are the long ones that don't just skip steps of another" (
  sketches: [Sketch; 6],
  suppliers: Suppliers,
  limit: Small,
) {
  for systems in with_and_without_suppliers(sketched(sketches, true), suppliers) {
    slots = schedule(systems)
    for id, _ in systems {
      all = every_chain(systems, id)
      full = all.filter(chain => not all.any(other => skips_steps_of(chain, other)))
      expected = Set.of(full.filter(chain => length_of(systems, chain) > limit * 2))
      found = longer_than(systems, slots, id, limit * 2, 1000)
      expect Set.of(found) == expected and found.size == expected.size
      expect full.has(slowest(systems, slots, id))
    }
  }
}

test "if there are too many late chains, those that are found are the slowest" (
  estimates: [Small?; 10],
  limit: Small,
  most: Small,
  suppliers: Suppliers,
) {
  top = SystemId("0")
  for systems in with_and_without_suppliers(layered(estimates), suppliers) {
    lengths = every_chain(systems, top).map(chain => length_of(systems, chain))
    late = lengths.filter(it => it > limit * 2).sorted().reversed()
    found = longer_than(systems, schedule(systems), top, limit * 2, most)
    expect found.map(chain => length_of(systems, chain)) == late[..min(late.size, most)]
  }
}

test "a register with a billion chains is searched at once" {
  var systems = Systems()
  for level in 0..=30 {
    requires: List<SystemId> = if level == 30 {
      []
    } else {
      [SystemId("a{level + 1}"), SystemId("b{level + 1}")]
    }

    for name in ["a{level}", "b{level}"] {
      systems[SystemId(name)] = System { name, requires, estimate: 1 }
    }
  }

  expect longer_than(systems, schedule(systems), SystemId("a0"), 30, 5).size == 5
  expect longer_than(systems, schedule(systems), SystemId("a0"), 31, 5).is_empty()
}

test "a billion chains that pass through suppliers are searched at once too" {
  var systems = Systems()
  for level in 0..=30 {
    beneath: List<SystemId> = [SystemId("a{level + 1}"), SystemId("b{level + 1}")]
    for name in ["a{level}", "b{level}"] {
      systems[SystemId(name)] = System {
        name,
        requires: if level == 30 { [] } else { copy beneath },
        has_supplier: true,
        estimate: level,
      }
    }
  }

  found = longer_than(systems, schedule(systems), SystemId("a0"), 0, 5)
  expect found.map(chain => length(systems, chain)) == [30, 30, 30, 30, 30]
}

test "of late chains that tie, the one that was met last comes first" {
  var systems = systems_of([
    ("app", 0, "mail hosted print"), ("mail", 10, ""), ("print", 10, ""),
    ("hosted", 10, "link hub"), ("link", 10, ""), ("hub", 0, "slow disk"), ("slow", 20, ""),
    ("disk", 10, ""),
  ])
  systems[SystemId("hosted")].has_supplier = true
  expect longer_than(systems, schedule(systems), app, 0, 9).map(chain => spelled(systems, chain))
    == [
      "app hosted hub slow",
      "app hosted hub disk",
      "app hosted",
      "app hosted link",
      "app print",
      "app mail",
    ]
}
