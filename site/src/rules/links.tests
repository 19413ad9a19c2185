import ./sketch { Sketch, every_path, sketched, systems_of }

test "a circle names its members, and not what only waits on it or lies between two" {
  systems = systems_of([
    ("a", 1, "b"), ("b", 1, "a between"), ("between", 1, "c"), ("c", 1, "c"), ("above", 1, "a"),
  ])
  named = circles(systems).map(circle => circle.members.map(id => systems[id].name).sorted())
  expect named.map(names => names.join(" ")).sorted() == ["a b", "c"]
}

test "a link is in a circle just when it leads back to its start" (sketches: [Sketch; 6]) {
  systems = sketched(sketches, false)
  found = circles(systems)
  for id, it in systems {
    for required in it.requires {
      leads_back = every_path(systems, [required]).any(path => path.has(id))
      expect found.any(circle => circle.links.has((id, required))) == leads_back
    }
  }
}

test "supports and dependents are what the paths pass through" (sketches: [Sketch; 6]) {
  systems = sketched(sketches, false)
  for id, _ in systems {
    beneath = Set.of(every_path(systems, [id]).flat_map(path => path))
    expect with_supports(systems, id) == beneath
    for other, _ in systems {
      expect with_dependents(systems, other).has(id) == beneath.has(other)
    }
  }
}

test "a path is the shortest way down, if there's any" (sketches: [Sketch; 6]) {
  systems = sketched(sketches, false)
  for from, _ in systems {
    for to, _ in systems {
      ways = every_path(systems, [from]).filter_map(way => way.find(to).map(at => copy way[..=at]))
      found = path(systems, from, to)
      expect found?.size == ways.map(way => way.size).min()
      if found is some(way) { expect ways.has(way) }
    }
  }
}
