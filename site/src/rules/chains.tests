import ./schedule { schedule }
import ./sketch { Sketch, Small, Systems, every_path, layered, length_of, sketched, systems_of }

fn spelled(systems: Systems, chain: [SystemId]) -> Text {
  chain.map(id => systems[id].name).join(" ")
}

const app = SystemId("app")

const hospital = systems_of([
  ("app", 30, "network database sign-in"),
  ("database", 100, "network"),
  ("sign-in", 300, "network"),
  ("network", 20, ""),
])

fn late_after(limit: Int) -> List<Text> {
  longer_than(hospital, schedule(hospital), app, limit, 9).map(chain => spelled(hospital, chain))
}

test "the slowest chain goes through whatever is ready last" {
  expect spelled(hospital, slowest(hospital, schedule(hospital), app)) == "app sign-in network"
}

test "each chain that overruns is found, but not a shortcut through one" {
  expect late_after(350) == []
  expect late_after(150) == ["app sign-in network"]
  expect late_after(10) == ["app sign-in network", "app database network"]
}

test "the late chains are the long paths that no other path contains" (
  sketches: [Sketch; 6],
  limit: Small,
) {
  systems = sketched(sketches, true)
  slots = schedule(systems)
  for id, _ in systems {
    paths = every_path(systems, [id])
    full =
      paths.filter(path => not paths.any(other => other != path and path.all(it => other.has(it))))
    expected = Set.of(full.filter(path => length_of(systems, path) > limit * 2))
    found = longer_than(systems, slots, id, limit * 2, 1000)
    expect Set.of(found) == expected and found.size == expected.size
    expect full.has(slowest(systems, slots, id))
  }
}

test "if there are too many late chains, those that are found are the slowest" (
  estimates: [Small?; 10],
  limit: Small,
  most: Small,
) {
  (systems, top) = (layered(estimates), SystemId("0"))
  lengths = every_path(systems, [top]).map(path => length_of(systems, path))
  late = lengths.filter(it => it > limit * 2).sorted().reversed()
  found = longer_than(systems, schedule(systems), top, limit * 2, most)
  expect found.map(chain => length_of(systems, chain)) == late[..min(late.size, most)]
}

test "a register with a billion chains is searched at once" {
  var systems = Systems()
  for level in 0..=30 {
    requires: List<SystemId> = if level == 30 {
      []
    } else {
      [SystemId("a{level + 1}"), SystemId("b{level + 1}")]
    }

    for name in ["a{level}", "b{level}"] {
      systems[SystemId(name)] = System { name, requires, estimate: 1 }
    }
  }

  expect longer_than(systems, schedule(systems), SystemId("a0"), 30, 5).size == 5
  expect longer_than(systems, schedule(systems), SystemId("a0"), 31, 5).is_empty()
}
