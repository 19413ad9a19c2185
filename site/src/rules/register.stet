// The register: systems, departments, and what each department has been promised. This file has
// what's always true of it, and the changes that can be made to it.
import json { Json }
import unicode
import ./minutes { Minutes }
import ./system {
  Details, Name, Rehearsal, System, SystemId, Systems, has_details, has_marks, once_each,
}

// These make registers too, which only this module may do.
part records, what_if

pub type DepartmentId = distinct Text
pub type PromiseId = distinct Text

pub data Promise {
  department: DepartmentId,
  system: SystemId,
  back_within: Minutes,
  // The most recent data that may be lost, if that was promised too.
  loss_limit: Minutes? = none,
}

type Departments = Map<DepartmentId, Name>
type Promises = Map<PromiseId, Promise>

pub type Register {
  pub readonly systems: Systems = Map(),
  pub readonly departments: Departments = Map(),
  pub readonly promises: Promises = Map(),
}
  // Nothing refers to a system or a department that isn't in the register.
  claim every _, it in @systems {
    every required in it.requires { @systems.has(required) }
  }
  claim every _, it in @promises { @systems.has(it.system) and @departments.has(it.department) }
  claim has_no_repeats(@systems, @departments, @promises)
  claim are_tidy(@systems)

// No system lists a requirement twice, or has a mark on something that it doesn't require. Its
// marks are in the order of its requirements, so that the same marks always compare as equal.
spec fn are_tidy(systems: Systems) -> Bool {
  every _, it in systems {
    it.requires.all_distinct(required => required)
      and it.running_only == it.requires.filter(required => it.running_only.has(required))
  }
}

// No two systems share a name, and no two departments do. A department has at most one promise
// about a system.
spec fn has_no_repeats(systems: Systems, departments: Departments, promises: Promises) -> Bool {
  systems_differ = every id, it in systems {
    every other, rival in systems {
      id == other or unicode.name_key(it.name) != unicode.name_key(rival.name)
    }
  }

  departments_differ = every id, name in departments {
    every other, rival in departments {
      id == other or unicode.name_key(name) != unicode.name_key(rival)
    }
  }

  promises_differ = every id, it in promises {
    every other, rival in promises { id == other or not is_same_subject(it, rival) }
  }

  systems_differ and departments_differ and promises_differ
}

pub table Refusal   | advice: Str {
  name_taken        | "That name is already in the register."
  already_promised  | "That department already has a promise about that system."
  missing           | "Something that this refers to is no longer in the register."
  changed_elsewhere | "Another tab has changed this since the form was opened. Cancel, and edit it again."
}

pub fn Register.new() -> Register { Register {} }

pub fn is_same_name(a: Str, b: Str) -> Bool { unicode.name_key(a) == unicode.name_key(b) }

spec fn is_same_subject(a: Promise, b: Promise) -> Bool {
  a.department == b.department and a.system == b.system
}

// Whether every other system, and every department and promise, is as it was.
spec fn changes_only_system(before: Register, after: Register, id: SystemId) -> Bool {
  identical(after.departments, before.departments)
    and identical(after.promises, before.promises)
    and every other: SystemId {
      other == id or after.systems.get(other) == before.systems.get(other)
    }
}

// Adds a system, or changes one and keeps its rehearsals. A circular dependency is accepted, since
// hospitals have them, and the page's job is to name them.
pub fn Register.put_system(edit self, id: SystemId, details: Details) {
  spec is_name_free = every other, it in old @systems {
    other == id or not is_same_name(it.name, details.name)
  }

  claim succeeds
    == (is_name_free and every required in details.requires { (old @systems).has(required) })
  claim if fails { identical(self, old self) }
  claim if succeeds {
    @systems.get(id) is some(it)
      and has_details(it, details)
      and if (old @systems).get(id) is some(before) {
        it.rehearsals == before.rehearsals
      } else {
        it.rehearsals.is_empty()
      }
  }

  claim changes_only_system(old self, self, id)

  if @systems.any((other, it) => other != id and is_same_name(it.name, details.name)) {
    fail Refusal.name_taken
  }

  if not details.requires.all(required => @systems.has(required)) { fail Refusal.missing }
  rehearsals = @systems.get(id)?.rehearsals else []
  requires = once_each(details.requires)
  @systems[id] = System {
    name: details.name,
    requires,
    running_only: marks_on(requires, details.running_only),
    has_supplier: details.has_supplier,
    estimate: details.estimate,
    backup: details.backup,
    rehearsals,
  }
}

fn marks_on(requires: [SystemId], wanted: [SystemId]) -> List<SystemId> {
  claim every id: SystemId { result.has(id) == (wanted.has(id) and requires.has(id)) }
  claim result == requires.filter(required => result.has(required))

  requires.filter(required => wanted.has(required))
}

// Of the systems that require this one, marks those that are in `marked`, and clears the rest.
pub fn Register.set_marks(edit self, required: SystemId, marked: [SystemId]) {
  claim @systems.keys() == (old @systems).keys()
  claim every id, before in old @systems {
    @systems.get(id) is some(after) and is_remarked(before, after, required, marked.has(id))
  }

  claim identical(@departments, old @departments) and identical(@promises, old @promises)

  for id, edit it in @systems { it = with_mark(it, required, marked.has(id)) }
}

// Whether a system has this mark on one requirement, if it has that, and is otherwise as it was.
spec fn is_remarked(before: System, after: System, required: SystemId, is_marked: Bool) -> Bool {
  after == System { ..before, running_only: after.running_only } and every other: SystemId {
    after.running_only.has(other)
      == (before.requires.has(other)
        and if other == required { is_marked } else { before.running_only.has(other) })
  }
}

fn with_mark(it: System, required: SystemId, is_marked: Bool) -> System {
  claim is_remarked(it, result, required, is_marked)

  var wanted = it.running_only.filter(other => other != required)
  if is_marked { wanted.push(required) }
  System { ..it, running_only: marks_on(it.requires, wanted) }
}

// The promises about the system go with it, and nothing requires it any more.
pub fn Register.remove_system(edit self, id: SystemId) {
  claim every other: SystemId {
    @systems.has(other) == (other != id and (old @systems).has(other))
  }

  claim every other, before in old @systems {
    other == id or @systems.get(other) == without_requirement(before, id)
  }

  claim every other: PromiseId {
    @promises.get(other)
      == if (old @promises).get(other)?.system == id { none } else { (old @promises).get(other) }
  }

  claim identical(@departments, old @departments)

  @promises.retain((_, promise) => promise.system != id)
  var kept = Systems()
  for other, it in @systems {
    invariant every seen, after in kept {
      seen != id and @systems.get(seen) is some(before) and after == without_requirement(before, id)
    }

    invariant every seen, _ in @systems { seen == id or _rest.has(seen) or kept.has(seen) }

    if other != id { kept[other] = without_requirement(it, id) }
  }

  @systems = kept
}

fn without_requirement(it: System, id: SystemId) -> System {
  claim result == System { ..it, requires: result.requires, running_only: result.running_only }
  claim has_marks(result, it.running_only)
  claim every other: SystemId {
    result.requires.has(other) == (other != id and it.requires.has(other))
  }

  requires = it.requires.filter(required => required != id)
  System { ..it, requires, running_only: marks_on(requires, it.running_only) }
}

pub fn Register.add_rehearsal(edit self, id: SystemId, rehearsal: Rehearsal) {
  claim succeeds == (old @systems).has(id)
  claim if fails { identical(self, old self) }
  claim if (old @systems).get(id) is some(before) {
    @systems.get(id) is some(after)
      and after == System { ..before, rehearsals: after.rehearsals }
      and after.rehearsals == before.rehearsals + [rehearsal]
  }

  claim changes_only_system(old self, self, id)

  edit it = @systems.get(id) else fail Refusal.missing
  it.rehearsals.push(rehearsal)
}

pub fn Register.remove_rehearsal(edit self, id: SystemId, rehearsal: Rehearsal, at: Size) {
  claim succeeds
    == ((old @systems).get(id) is some(before) and before.rehearsals.get(at) == rehearsal)
  claim if fails { identical(self, old self) }
  claim if succeeds and (old @systems).get(id) is some(before) {
    @systems.get(id) is some(after)
      and after == System { ..before, rehearsals: after.rehearsals }
      and after.rehearsals == before.rehearsals[..at] + before.rehearsals[at + 1..]
  }

  claim changes_only_system(old self, self, id)

  edit it = @systems.get(id) else fail Refusal.missing

  // Another tab may have changed the list, so the position alone isn't enough.
  if it.rehearsals.get(at) != rehearsal { fail Refusal.missing }
  _ = it.rehearsals.remove(at)
}

pub fn Register.department_named(self, name: Str) -> DepartmentId? {
  claim if result is some(id) {
    @departments.get(id) is some(it) and is_same_name(it, name)
  } else {
    every _, it in @departments { not is_same_name(it, name) }
  }

  @departments.keys().first_where(id => is_same_name(@departments[id], name))
}

pub fn Register.put_department(edit self, id: DepartmentId, name: Name) {
  claim succeeds
    == every other, it in old @departments { other == id or not is_same_name(it, name) }
  claim if fails { identical(self, old self) } else { @departments.get(id) == name }
  claim every other: DepartmentId {
    other == id or @departments.get(other) == (old @departments).get(other)
  }

  claim identical(@systems, old @systems) and identical(@promises, old @promises)

  if @departments.any((other, it) => other != id and is_same_name(it, name)) {
    fail Refusal.name_taken
  }

  @departments[id] = name
}

// The department's promises go with it.
pub fn Register.remove_department(edit self, id: DepartmentId) {
  claim every other: DepartmentId {
    @departments.get(other) == if other == id { none } else { (old @departments).get(other) }
  }

  claim every other: PromiseId {
    @promises.get(other)
      == if (old @promises).get(other)?.department == id {
        none
      } else {
        (old @promises).get(other)
      }
  }

  claim identical(@systems, old @systems)

  @promises.retain((_, promise) => promise.department != id)
  @departments.retain((other, _) => other != id)
}

// Whether every other promise, and every system and department, is as it was.
spec fn changes_only_promise(before: Register, after: Register, id: PromiseId) -> Bool {
  identical(after.systems, before.systems)
    and identical(after.departments, before.departments)
    and every other: PromiseId {
      other == id or after.promises.get(other) == before.promises.get(other)
    }
}

pub fn Register.put_promise(edit self, id: PromiseId, promise: Promise) {
  spec is_new = every other, it in old @promises { other == id or not is_same_subject(it, promise) }
  claim succeeds
    == (is_new and @systems.has(promise.system) and @departments.has(promise.department))
  claim if fails { identical(self, old self) } else { @promises.get(id) == promise }
  claim changes_only_promise(old self, self, id)

  if not @systems.has(promise.system) or not @departments.has(promise.department) {
    fail Refusal.missing
  }

  is_repeat = @promises.any((other, it) => {
    other != id and it.system == promise.system and it.department == promise.department
  })

  if is_repeat { fail Refusal.already_promised }
  @promises[id] = promise
}

pub fn Register.remove_promise(edit self, id: PromiseId) {
  claim not @promises.has(id) and changes_only_promise(old self, self, id)

  @promises.retain((other, _) => other != id)
}
