import ./minutes { Minutes }
import ./sketch {
  Sketch, Suppliers, every_chain, every_path, has_repeat, length_of, sketched, systems_of,
  with_and_without_suppliers,
}
import ./system { Systems }

fn returns(systems: Systems) -> List<Figure> {
  slots = schedule(systems)
  systems.keys().map(id => earliest_return(slots, id))
}

test "restores that don't depend on each other run side by side" {
  systems = systems_of([
    ("pharmacy", 30, "sign-in database"), ("sign-in", 300, "network"), ("database", 90, "network"),
    ("network", 20, ""),
  ])
  expect returns(systems) == [:exactly(350), :exactly(320), :exactly(110), :exactly(20)]
}

test "an unknown restore makes all above it unknown, even beside a slower one that's known" {
  systems = systems_of([("app", 10, "slow vague"), ("slow", 500, ""), ("vague", none, "")])
  expect returns(systems) == [:unknown(510), :exactly(500), :unknown(0)]
}

test "a circle gets no time even if its restores take none, and nor does what waits on it" {
  systems = systems_of([("a", 0, "b c"), ("b", 0, "a"), ("c", 5, ""), ("d", 5, "b"), ("e", 1, "e")])
  expect returns(systems) == [:endless, :endless, :exactly(5), :endless, :endless]
}

// The returns of a viewer and of the records beneath it, whose supplier takes 4 h.
fn hosted_returns(network: Minutes?, beneath_network: Str = "") -> List<Figure> {
  var systems = systems_of([
    ("viewer", 20, "records"),
    ("records", 240, "network"),
    ("network", network, beneath_network),
  ])
  systems[SystemId("records")].has_supplier = true
  copy returns(systems)[..2]
}

test "a supplier's time is counted from the disaster" {
  expect hosted_returns(each(0, 30, 240)) == [:exactly(260), :exactly(240)]
}

test "a supplier's system still isn't back before what it requires" {
  expect hosted_returns(241) == [:exactly(261), :exactly(241)]
  expect hosted_returns(none) == [:unknown(260), :unknown(240)]
  expect hosted_returns(30, beneath_network: each("network", "records")) == [:endless, :endless]
}

test "each time is that of the longest chain down" (
  sketches: [Sketch; 6],
  is_tidy: Bool,
  suppliers: Suppliers,
) {
  for systems in with_and_without_suppliers(sketched(sketches, is_tidy), suppliers) {
    expected = systems.keys().map(id => {
      paths = every_path(systems, [id])
      if paths.any(path => has_repeat(path)) { return Figure.endless }
      lengths = every_chain(systems, id).map(chain => length_of(systems, chain))
      longest = lengths.max() else panic("there's always a chain")
      is_known = paths.all(path => path.all(step => systems[step].estimate is not none))
      if is_known { Figure.exactly(longest) } else { Figure.unknown(longest) }
    })

    expect returns(systems) == expected
  }
}
