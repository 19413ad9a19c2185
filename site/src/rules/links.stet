// What rests on what.
import graph
import ./reliance { leads, passes_down, reaches, requires_for, search_is_sound }
import ./system { Need, System, SystemId }

// A system and all that it requires for a need, however indirectly, with the nearest first.
pub fn with_supports(
  systems: Map<SystemId, System>,
  id: SystemId,
  need: Need = :running,
) -> Set<SystemId> {
  claim every other: SystemId { result.has(other) == reaches(systems, id, other, need) }
  claim result.has(id)
  claim every member in result {
    every required in requirements(systems, member, need) { result.has(required) }
  }

  found = graph.reachable([id], member => requirements(systems, member, need))
  proof {
    search_is_sound(systems, id, found.keys(), found.size, need)
    passes_down(systems, id, other => found.has(other), need)
  }

  found
}

pub fn requirements(
  systems: Map<SystemId, System>,
  id: SystemId,
  need: Need = :running,
) -> List<SystemId> {
  claim every other: SystemId { result.has(other) == requires_for(systems, id, other, need) }

  it = systems.get(id) else return []
  match need {
    :running => it.requires
    :storage => it.requires.filter(required => not it.running_only.has(required))
  }
}

// The systems that require this one directly.
pub fn dependents(systems: Map<SystemId, System>, id: SystemId) -> List<SystemId> {
  systems.keys().filter(other => systems[other].requires.has(id))
}

// A system and all that wait for it, however indirectly.
pub fn with_dependents(systems: Map<SystemId, System>, id: SystemId) -> Set<SystemId> {
  graph.reachable([id], member => dependents(systems, member))
}

// A shortest chain from one system down to another, or none if the first doesn't rely on the
// second for that need.
pub fn path(
  systems: Map<SystemId, System>,
  from: SystemId,
  to: SystemId,
  need: Need = :running,
) -> List<SystemId>? {
  claim if result is some(chain) { leads(systems, chain, from, to, need) }

  nearest_first = with_supports(systems, from, need).keys()
  var upward: List<SystemId> = [to]
  while upward[upward.size - 1] != from {
    invariant upward.first() == to
      and every at in 1..upward.size { requires_for(systems, upward[at], upward[at - 1], need) }

    last = copy upward[upward.size - 1]
    upward.push(try nearest_first.first_where(id => requirements(systems, id, need).has(last)))
  }

  upward.reversed()
}

// A shortest chain from a system down to any of these, or none if it relies on none of them.
pub fn path_to_nearest(
  systems: Map<SystemId, System>,
  from: SystemId,
  goals: [SystemId],
) -> List<SystemId>? {
  claim if result is some(chain) {
    any goal in goals { leads(systems, chain, from, goal, :running) }
  }

  nearest = try with_supports(systems, from).keys().first_where(id => goals.has(id))
  path(systems, from, nearest)
}
