import ./sketch { Sketch, Small, every_path, sketched, unmarked_paths }

test "supports and dependents are what the paths pass through" (sketches: [Sketch; 6]) {
  systems = sketched(sketches, false)
  for id, _ in systems {
    beneath = Set.of(every_path(systems, [id]).flat_map(path => path))
    expect with_supports(systems, id) == beneath
    for other, _ in systems {
      expect with_dependents(systems, other).has(id) == beneath.has(other)
    }
  }
}

test "a path is the shortest way down that suits the need, if there's any" (sketches: [Sketch; 6]) {
  systems = sketched(sketches, false)
  for from, _ in systems {
    for need in Need.all {
      all = if need is :anything {
        every_path(systems, [from])
      } else {
        unmarked_paths(systems, from)
      }

      found = paths(systems, from, systems.keys(), need)
      expect found.keys() == systems.keys().filter(to => found.has(to))
      for to, _ in systems {
        ways = all.filter_map(way => way.find(to).map(at => copy way[..=at]))
        expect found.get(to)?.size == ways.map(way => way.size).min()
        if found.get(to) is some(way) { expect ways.has(way) }
        expect paths(systems, from, [to], need).get(to) == found.get(to)
      }
    }
  }
}

test "the way to the nearest of several is the shortest to any" (
  sketches: [Sketch; 6],
  numbers: [Small; 2],
) {
  systems = sketched(sketches, false)
  goals = numbers.map(number => SystemId("{number}"))
  for from, _ in systems {
    steps = every_path(systems, [from]).filter_map(way => way.find_where(id => goals.has(id)))
    expect path_to_nearest(systems, from, goals)?.size == steps.min().map(it => it + 1)
  }
}
