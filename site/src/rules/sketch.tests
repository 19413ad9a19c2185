// Small made-up hospitals for the tests of the rules, and a slow, plain model to compare them with.
import ./minutes { Minutes }
import ./system { Backup, System, SystemId, Systems }

// Each row is a system's name, its estimate and the names that it requires, with spaces between.
pub fn systems_of(rows: [(Str, Minutes?, Str)]) -> Systems {
  Map.of(rows, ((name, estimate, requires)) => {
    required = requires.words().list().map(word => SystemId(word))
    (SystemId(name), System { name, estimate, requires: required })
  })
}

// With so few systems and such short times, circles, diamonds and ties are all common.
pub type Small = Int where 0 <= it <= 5

pub data Sketch {
  estimate: Small?,
  backup: Backup,
  requires: (Small?, Small?, Small?),
  marks: [Bool; 6],
}

// A tidy hospital has no circles and no unknown restores, so that its chains get long.
pub fn sketched(sketches: [Sketch; 6], is_tidy: Bool) -> Systems {
  var systems = Systems()
  for at, sketch in sketches {
    (a, b, c) = sketch.requires
    numbers = [a, b, c].filter_map(number => {
      if not is_tidy { number } else if at > 0 { some((number else 0) % at) } else { none }
    })

    systems[SystemId("{at}")] = System {
      name: "{at}",
      estimate: if is_tidy { sketch.estimate else 1 } else { sketch.estimate },
      backup: sketch.backup,
      requires: numbers.map(number => SystemId("{number}")),
      running_only: numbers
        .filter(number => sketch.marks[number])
        .map(number => SystemId("{number}")),
    }
  }

  systems
}

// System 0 rests on three layers of three, and each system requires all of the next layer. That
// makes 27 chains, which is more than the page ever shows.
pub fn layered(estimates: [Small?; 10]) -> Systems {
  var systems = Systems()
  for at, estimate in estimates {
    first = (at + 2) / 3 * 3 + 1
    beneath = [first, first + 1, first + 2].filter(number => number < estimates.size)
    requires = beneath.map(number => SystemId("{number}"))
    systems[SystemId("{at}")] = System { name: "{at}", estimate, requires }
  }

  systems
}

// Which of a hospital's systems have a supplier.
pub type Suppliers = [Bool; 10]

pub fn with_suppliers(systems: Systems, suppliers: Suppliers) -> Systems {
  var supplied = copy systems
  for at, id in systems.keys() { supplied[id].has_supplier = suppliers[at] }
  supplied
}

// A random choice of suppliers is seldom empty, so each hospital is also tried with none.
pub fn with_and_without_suppliers(systems: Systems, suppliers: Suppliers) -> List<Systems> {
  [copy systems, with_suppliers(systems, suppliers)]
}

// Every way down from a system, which stops at one that requires nothing or that it has met before.
pub fn every_path(systems: Systems, so_far: List<SystemId>) -> List<List<SystemId>> {
  last = so_far[so_far.size - 1]
  requires = systems[last].requires
  if requires.is_empty() or so_far.count(id => id == last) > 1 { return [so_far] }
  requires.flat_map(id => every_path(systems, so_far + [id]))
}

// Every way down from a system, cut short before its first marked requirement.
pub fn unmarked_paths(systems: Systems, id: SystemId) -> List<List<SystemId>> {
  every_path(systems, [id]).map(path => {
    var end = 1
    while end < path.size and not systems[path[end - 1]].running_only.has(path[end]) { end += 1 }
    copy path[..end]
  })
}

// Every way down from a system to a restore that starts at the disaster, if there's no circle.
pub fn every_chain(systems: Systems, id: SystemId) -> List<List<SystemId>> {
  var chains = Set<List<SystemId>>()
  for path in every_path(systems, [id]) {
    for at, step in path {
      if systems[step].has_supplier or at == path.size - 1 { chains.add(copy path[..at + 1]) }
    }
  }

  chains.keys()
}

pub fn has_repeat(path: [SystemId]) -> Bool { Set.of(path).size < path.size }

// The steps whose restores take up a chain's time. A supplier's isn't added on top of any other.
pub fn timed_steps(systems: Systems, chain: [SystemId]) -> List<SystemId> {
  chain.filter(id => not systems[id].has_supplier or chain.last() == id)
}

pub fn length_of(systems: Systems, chain: [SystemId]) -> Int {
  timed_steps(systems, chain).sum(id => systems[id].estimate else 0)
}
