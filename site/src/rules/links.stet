// What rests on what.
import graph
import ./reliance { leads, passes_down, reaches, requires_for, search_is_sound }
import ./system { Need, SystemId, Systems }

// One system's requirement of another.
pub data Link { requirer: SystemId, required: SystemId }

// A system and all that it requires for a need, however indirectly, with the nearest first.
pub fn with_supports(systems: Systems, id: SystemId, need: Need = :anything) -> Set<SystemId> {
  claim every other: SystemId { result.has(other) == reaches(systems, id, other, need) }
  claim result.has(id)
  claim every member in result {
    every required in requirements(systems, member, need) { result.has(required) }
  }

  found = graph.reachable([id], member => requirements(systems, member, need))
  proof {
    search_is_sound(systems, id, found.keys(), found.size, need)
    passes_down(systems, id, other => found.has(other), need)
  }

  found
}

pub fn requirements(systems: Systems, id: SystemId, need: Need = :anything) -> List<SystemId> {
  claim every other: SystemId { result.has(other) == requires_for(systems, id, other, need) }

  it = systems.get(id) else return []
  match need {
    :anything => it.requires
    :storage => it.requires.filter(required => not it.running_only.has(required))
  }
}

// The systems that require this one directly.
pub fn dependents(systems: Systems, id: SystemId) -> List<SystemId> {
  systems.keys().filter(other => systems[other].requires.has(id))
}

// A system and all that wait for it, however indirectly.
pub fn with_dependents(systems: Systems, id: SystemId) -> Set<SystemId> {
  graph.reachable([id], member => dependents(systems, member))
}

// For each of these goals that a system reaches, in their order, a shortest chain down to it.
pub fn paths(
  systems: Systems,
  from: SystemId,
  goals: [SystemId],
  need: Need,
) -> Map<SystemId, List<SystemId>> {
  claim every goal, chain in result { goals.has(goal) and leads(systems, chain, from, goal, need) }

  above = steps_up(systems, from, need)
  var found = Map<SystemId, List<SystemId>>()
  for goal in goals { found[goal] = way_down(above, from, goal) else continue }
  found
}

// A shortest chain from a system down to any of these, or none if it relies on none of them.
pub fn path_to_nearest(systems: Systems, from: SystemId, goals: [SystemId]) -> List<SystemId>? {
  claim if result is some(chain) {
    any goal in goals { leads(systems, chain, from, goal, :anything) }
  }

  nearest = try with_supports(systems, from).keys().first_where(id => goals.has(id))
  paths(systems, from, [nearest], :anything).get(nearest)
}

// For each system beneath this one, the nearest of those that require it.
fn steps_up(systems: Systems, from: SystemId, need: Need) -> Map<SystemId, SystemId> {
  claim every id, nearest in result { requires_for(systems, nearest, id, need) }

  var above = Map<SystemId, SystemId>()
  for id in with_supports(systems, from, need) {
    for required in requirements(systems, id, need) {
      if not above.has(required) { above[required] = id }
    }
  }

  above
}

fn way_down(above: Map<SystemId, SystemId>, from: SystemId, to: SystemId) -> List<SystemId>? {
  claim if result is some(chain) {
    chain.first() == from
      and chain.last() == to
      and every at in 1..chain.size { above.get(chain[at]) == chain[at - 1] }
  }

  var upward: List<SystemId> = [to]
  while upward[upward.size - 1] != from {
    invariant upward.first() == to
      and every at in 1..upward.size { above.get(upward[at - 1]) == upward[at] }

    upward.push(try above.get(upward[upward.size - 1]))
  }

  upward.reversed()
}
