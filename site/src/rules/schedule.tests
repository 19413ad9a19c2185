import ./sketch { Sketch, Systems, every_path, has_repeat, length_of, sketched, systems_of }

fn returns(systems: Systems) -> List<Figure> {
  slots = schedule(systems)
  systems.keys().map(id => earliest_return(slots, id))
}

test "restores that don't depend on each other run side by side" {
  systems = systems_of([
    ("pharmacy", 30, "sign-in database"), ("sign-in", 300, "network"), ("database", 90, "network"),
    ("network", 20, ""),
  ])
  expect returns(systems) == [:exactly(350), :exactly(320), :exactly(110), :exactly(20)]
}

test "an unknown restore makes all above it unknown, even beside a slower one that's known" {
  systems = systems_of([("app", 10, "slow vague"), ("slow", 500, ""), ("vague", none, "")])
  expect returns(systems) == [:unknown(510), :exactly(500), :unknown(0)]
}

test "a circle gets no time even if its restores take none, and nor does what waits on it" {
  systems = systems_of([("a", 0, "b c"), ("b", 0, "a"), ("c", 5, ""), ("d", 5, "b"), ("e", 1, "e")])
  expect returns(systems) == [:endless, :endless, :exactly(5), :endless, :endless]
}

test "each time is that of the longest path down" (sketches: [Sketch; 6], is_tidy: Bool) {
  systems = sketched(sketches, is_tidy)
  expected = systems.keys().map(id => {
    paths = every_path(systems, [id])
    if paths.any(path => has_repeat(path)) { return Figure.endless }
    longest = paths.map(path => length_of(systems, path)).max() else panic("there's always a path")
    is_known = paths.all(path => path.all(step => systems[step].estimate is not none))
    if is_known { Figure.exactly(longest) } else { Figure.unknown(longest) }
  })

  expect returns(systems) == expected
}
