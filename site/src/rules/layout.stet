// Where each system goes on the map. It's to the right of all that it requires, except that the
// members of a circle share a column.
import graph
import ./links { Link }
import ./system { SystemId, Systems }

pub const box_width = 176
pub const box_height = 54
pub const column_gap = 64
const row_gap = 18
const margin = 16

// A link that skips a column crosses it in a lane, so that it never runs behind a box. All the
// links from one system share a lane, so a place is known by its system and its column.
pub data Place { id: SystemId, column: Int }

pub data Layout {
  columns: Map<SystemId, Int>,
  // How far down the middle of each box or lane is.
  middles: Map<Place, Int>,
  width: Int,
  height: Int,
}

pub fn left_of(column: Int) -> Int { margin + column * (box_width + column_gap) }

pub fn Layout.middle_of(self, id: SystemId) -> Int { @middles[Place { id, column: @columns[id] }] }

pub fn lay_out(systems: Systems) -> Layout {
  columns = columns_of(systems)
  count = (columns.values().max() else 0) + 1
  stacks = List.filled_by(count, column => places_in(systems, columns, column))
  tallest = stacks.map(stack => stack.sum(place => room_for(columns, place))).max() else 0

  var middles = Map<Place, Int>()
  for stack in stacks {
    var top = margin + (tallest - stack.sum(place => room_for(columns, place))) / 2
    for place in stack.sorted_by(it => pull_on(systems, columns, middles, it)) {
      middles[place] = top + room_for(columns, place) / 2
      top += room_for(columns, place)
    }
  }

  Layout { columns, middles, width: left_of(count) - margin, height: tallest + 2 * margin }
}

fn columns_of(systems: Systems) -> Map<SystemId, Int> {
  edges = systems.keys().flat_map(id => systems[id].requires.map(required => (id, required)))
  var columns = Map<SystemId, Int>()

  // Each group comes after those that it requires, so only its own members have no column yet.
  for group in graph.strongly_connected_components(systems.keys(), edges) {
    beneath =
      group.flat_map(id => systems[id].requires.filter_map(required => columns.get(required)))
    column = (beneath.max() else -1) + 1
    for id in group { columns[id] = column }
  }

  columns
}

fn places_in(systems: Systems, columns: Map<SystemId, Int>, column: Int) -> List<Place> {
  var places = Set<Place>()
  for id, own_column in columns {
    if own_column == column { places.add(Place { id, column }) }
    for required in systems[id].requires {
      if columns[required] < column < own_column { places.add(Place { id: required, column }) }
    }
  }

  places.keys()
}

fn room_for(columns: Map<SystemId, Int>, place: Place) -> Int {
  if columns[place.id] == place.column { box_height + row_gap } else { row_gap }
}

// The average height of what leads into a place. In that order, few links cross.
fn pull_on(
  systems: Systems,
  columns: Map<SystemId, Int>,
  middles: Map<Place, Int>,
  place: Place,
) -> Int {
  sources = if columns[place.id] == place.column {
    copy systems[place.id].requires
  } else {
    [place.id]
  }

  heights = sources.filter_map(id => middles.get(Place { id, column: place.column - 1 }))
  heights.sum() / max(heights.size, 1)
}

// The SVG path of the arrow from a required system to one that requires it.
pub fn Layout.arrow(self, link: Link) -> Text {
  (from, to) = (link.required, link.requirer)
  (first, last) = (@columns[from], @columns[to])
  var x = left_of(first) + box_width, y = @middle_of(from)
  if first == last { return arc(x, y, @middle_of(to)) }

  var path = "M{x} {y}"
  for column in first + 1..=last {
    next_y = if column == last { @middle_of(to) } else { @middles[Place { id: from, column }] }
    bend = x + column_gap / 2
    path += " C{bend} {y} {bend} {next_y} {left_of(column)} {next_y}"
    (x, y) = (left_of(column) + box_width, next_y)
    if column < last { path += " H{x}" }
  }

  path
}

// An arrow within a column loops out to the side. The way down is wider than the way back up, so
// that both can be seen.
fn arc(x: Int, from_y: Int, to_y: Int) -> Text {
  (start, end) = (from_y - 16, to_y + 16)
  reach = if from_y <= to_y { 56 } else { 28 }
  "M{x} {start} C{x + reach} {start} {x + reach} {end} {x} {end}"
}
