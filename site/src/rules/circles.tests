import ./schedule { schedule }
import ./sketch { Sketch, every_path, sketched, systems_of }

test "a circle names its members, and not what only waits on it or lies between two" {
  systems = systems_of([
    ("a", 1, "b"), ("b", 1, "a between"), ("between", 1, "c"), ("c", 1, "c"), ("above", 1, "a"),
  ])
  named = circles(systems, schedule(systems))
    .map(circle => circle.members.map(id => systems[id].name).sorted())
  expect named.map(names => names.join(" ")).sorted() == ["a b", "c"]
}

test "a link is in a circle just when it leads back to its start" (sketches: [Sketch; 6]) {
  systems = sketched(sketches, false)
  found = circles(systems, schedule(systems))
  for id, it in systems {
    for required in it.requires {
      leads_back = every_path(systems, [required]).any(path => path.has(id))
      expect found.any(circle => circle.links.has(Link { requirer: id, required })) == leads_back
    }
  }
}

test "a system is named in one circle at most, and only once" (sketches: [Sketch; 6]) {
  systems = sketched(sketches, false)
  named = circles(systems, schedule(systems)).flat_map(circle => circle.members)
  expect Set.of(named).size == named.size
}
