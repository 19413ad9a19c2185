// Which dependencies run in a circle.
import ./links { Link, requirements, with_supports }
import ./reliance {
  is_circular, is_on_circle, on_circle_has_no_slot, reaches_itself, reaches_next, relies_on,
  relies_on_all_beneath, requires_directly, waiting_is_blocked,
}
import ./schedule { Slots, is_schedule }
import ./system { SystemId, Systems }

// Systems that all wait for each other. Each of `members` lies on some circle among them, so with
// several circles entwined, there may be no single one that visits them all.
pub data Circle { members: List<SystemId>, links: List<Link> }

// Whether its members really do wait for each other, and its links are just their circular
// requirements.
pub spec fn is_circle(systems: Systems, it: Circle) -> Bool {
  all_wait = every one in it.members {
    every other in it.members { relies_on(systems, one, other) }
  }

  links_are_real = every link in it.links {
    it.members.has(link.requirer)
      and it.members.has(link.required)
      and requires_directly(systems, link.requirer, link.required)
  }

  none_is_missed = every id in it.members {
    every required: SystemId {
      if is_circular(systems, id, required) { it.links.has(Link { requirer: id, required }) }
    }
  }

  not it.links.is_empty() and all_wait and links_are_real and none_is_missed
}

// Whether each of these is a circle, and every system with a circular requirement is in one.
pub spec fn are_all_circles(systems: Systems, found: [Circle]) -> Bool {
  are_real = every circle in found { is_circle(systems, circle) }
  are_real and every id, _ in systems { is_named(systems, found, id) }
}

spec fn is_named(systems: Systems, found: [Circle], id: SystemId) -> Bool {
  not is_on_circle(systems, id) or any circle in found { circle.members.has(id) }
}

pub proof fn members_have_no_slot(systems: Systems, slots: Slots, it: Circle) {
  require is_schedule(systems, slots) and is_circle(systems, it)
  claim every member in it.members { not slots.has(member) }

  id = it.links[0].requirer
  on_circle_has_no_slot(systems, slots, id)
  prove every member in it.members { not slots.has(member) } by {
    waiting_is_blocked(systems, slots, member, id)
  }
}

// Only a system with no slot can be in a circle, so a register that has none costs no search.
pub fn circles(systems: Systems, slots: Slots) -> List<Circle> {
  proved require is_schedule(systems, slots)
  claim are_all_circles(systems, result)

  beneath = supports_of_blocked(systems, slots)
  var found = List<Circle>()
  for id, _ in systems {
    invariant every circle in found { is_circle(systems, circle) }

    // Each system that has been passed is on no circle, or is in one that was found.
    invariant every seen, _ in systems { _rest.has(seen) or is_named(systems, found, seen) }

    proof if is_on_circle(systems, id) { on_circle_has_no_slot(systems, slots, id) }
    if slots.has(id) or found.any(circle => circle.members.has(id)) { continue }
    prove every other: SystemId {
      if relies_on(systems, other, id) { beneath.has(other) }
    } by {
      waiting_is_blocked(systems, slots, other, id)
    }

    members = mutual(systems, beneath, id)
    found.push(circle_of(systems, id, members) else continue)
  }

  found
}

// For some systems, all that each relies on.
type Supports = Map<SystemId, Set<SystemId>>

spec fn are_supports(systems: Systems, beneath: Supports) -> Bool {
  every id, supports in beneath {
    every other: SystemId { supports.has(other) == relies_on(systems, id, other) }
  }
}

fn supports_of_blocked(systems: Systems, slots: Slots) -> Supports {
  claim are_supports(systems, result)
  claim every id, _ in systems { slots.has(id) or result.has(id) }

  var beneath = Supports()
  for id, _ in systems {
    if not slots.has(id) { beneath[id] = with_supports(systems, id) }
  }

  beneath
}

// Whether these are just the systems that one relies on, and that rely on it in turn.
spec fn are_mutual(systems: Systems, id: SystemId, members: [SystemId]) -> Bool {
  every other: SystemId {
    members.has(other) == (relies_on(systems, id, other) and relies_on(systems, other, id))
  }
}

fn mutual(systems: Systems, beneath: Supports, id: SystemId) -> List<SystemId> {
  proved require are_supports(systems, beneath) and beneath.has(id)
  proved require every other: SystemId {
    if relies_on(systems, other, id) { beneath.has(other) }
  }

  claim are_mutual(systems, id, result)

  beneath[id].keys().filter(other => beneath.get(other)?.has(id) == true)
}

fn circle_of(systems: Systems, id: SystemId, members: List<SystemId>) -> Circle? {
  proved require are_mutual(systems, id, members)
  claim if result is some(it) {
    is_circle(systems, it) and it.members.has(id)
  } else {
    not is_on_circle(systems, id)
  }

  proof reaches_itself(systems, id, :anything)
  prove every one in members {
    every other in members { relies_on(systems, one, other) }
  } by {
    relies_on_all_beneath(systems, one, id)
  }

  prove every member in members {
    every required: SystemId {
      if is_circular(systems, member, required) { members.has(required) }
    }
  } by {
    reaches_next(systems, id, member, required, :anything)
    relies_on_all_beneath(systems, required, member)
  }

  links = links_among(systems, members)
  if links.is_empty() { none } else { Circle { members, links } }
}

fn links_among(systems: Systems, members: [SystemId]) -> List<Link> {
  claim every link in result {
    members.has(link.requirer)
      and members.has(link.required)
      and requires_directly(systems, link.requirer, link.required)
  }

  claim every id in members {
    every required in members {
      if requires_directly(systems, id, required) { result.has(Link { requirer: id, required }) }
    }
  }

  members.flat_map(id => {
    requirements(systems, id)
      .filter(required => members.has(required))
      .map(required => Link { requirer: id, required })
  })
}
