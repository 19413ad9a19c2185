import ./sketch { Sketch, sketched, systems_of }

test "a system is right of what it requires, unless they're in a circle" (
  sketches: [Sketch; 6],
  is_tidy: Bool,
) {
  systems = sketched(sketches, is_tidy)
  layout = lay_out(systems)
  for id, it in systems {
    for required in it.requires {
      is_circular = links.with_supports(systems, required).has(id)
      expect layout.columns[required] <= layout.columns[id]
      expect (layout.columns[required] == layout.columns[id]) == is_circular
      expect layout.arrow(Link { requirer: id, required })
        .starts_with("M{left_of(layout.columns[required]) + box_width} ")
    }
  }
}

test "every box is on the map, and no box or lane touches it" (
  sketches: [Sketch; 6],
  is_tidy: Bool,
) {
  layout = lay_out(sketched(sketches, is_tidy))
  for id, column in layout.columns {
    middle = layout.middle_of(id)
    expect box_height / 2 < middle < layout.height - box_height / 2
    for other, other_middle in layout.middles {
      if other.column != column or other.id == id { continue }
      clearance = if layout.columns[other.id] == column { box_height } else { box_height / 2 }
      expect (middle - other_middle).abs() > clearance
    }
  }
}

test "a link that skips a column goes through a lane" {
  layout = lay_out(systems_of([("a", 1, ""), ("b", 1, "a"), ("c", 1, "a b")]))
  expect layout.arrow(Link { requirer: SystemId("c"), required: SystemId("a") })
    == "M192 61 C224 61 224 97 256 97 H432 C464 97 464 61 496 61"
}
