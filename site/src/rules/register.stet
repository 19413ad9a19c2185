// The register: systems, departments, and what each department has been promised.
import json { Json }
import unicode
import ./minutes { Minutes }
import ./system { Backup, Name, Rehearsal, System, SystemId }

pub type DepartmentId = distinct Text
pub type PromiseId = distinct Text

pub data Promise {
  department: DepartmentId,
  system: SystemId,
  back_within: Minutes,
  // The most recent data that may be lost, if that was promised too.
  loss_limit: Minutes? = none,
}

pub type Register {
  pub readonly systems: Map<SystemId, System> = Map(),
  pub readonly departments: Map<DepartmentId, Name> = Map(),
  pub readonly promises: Map<PromiseId, Promise> = Map(),
}
  // Nothing refers to a system or a department that isn't in the register.
  claim every _, it in @systems {
    every required in it.requires { @systems.has(required) }
  }
  claim every _, it in @promises { @systems.has(it.system) and @departments.has(it.department) }

pub DepartmentId is Json
pub PromiseId is Json
pub Register is Json

pub table Refusal  | advice: Str {
  name_taken       | "That name is already in the register."
  already_promised | "That department already has a promise about that system."
  missing          | "Something that this refers to is no longer in the register."
}

pub fn Register.new() -> Register { Register {} }

fn is_same_name(a: Str, b: Str) -> Bool { unicode.name_key(a) == unicode.name_key(b) }

// Adds a system, or changes one and keeps its rehearsals. A circular dependency is accepted, since
// hospitals have them, and the page's job is to name them.
pub fn Register.put_system(
  edit self,
  id: SystemId,
  name: Name,
  requires: List<SystemId>,
  estimate: Minutes?,
  backup: Backup,
) {
  claim if fails { identical(self, old self) }

  if @systems.any((other, it) => other != id and is_same_name(it.name, name)) {
    fail Refusal.name_taken
  }

  if not requires.all(required => @systems.has(required)) { fail Refusal.missing }
  rehearsals = @systems.get(id)?.rehearsals else []
  @systems[id] = System { name, requires, estimate, backup, rehearsals }
}

// The promises about the system go with it, and nothing requires it any more.
pub fn Register.remove_system(edit self, id: SystemId) {
  claim not @systems.has(id)
  claim every other, before in old @systems {
    other == id or @systems.get(other) == without_requirement(before, id)
  }

  @promises.retain((_, promise) => promise.system != id)
  var kept = Map<SystemId, System>()
  for other, it in @systems {
    invariant every seen, after in kept {
      seen != id and @systems.get(seen) is some(before) and after == without_requirement(before, id)
    }

    invariant every seen, _ in @systems { seen == id or _rest.has(seen) or kept.has(seen) }

    if other != id { kept[other] = without_requirement(it, id) }
  }

  @systems = kept
}

fn without_requirement(it: System, id: SystemId) -> System {
  System { ..it, requires: it.requires.filter(required => required != id) }
}

pub fn Register.add_rehearsal(edit self, id: SystemId, rehearsal: Rehearsal) {
  edit it = @systems.get(id) else fail Refusal.missing
  it.rehearsals.push(rehearsal)
}

pub fn Register.remove_rehearsal(edit self, id: SystemId, rehearsal: Rehearsal, at: Size) {
  edit it = @systems.get(id) else fail Refusal.missing

  // Another tab may have changed the list, so the position alone isn't enough.
  if it.rehearsals.get(at) != rehearsal { fail Refusal.missing }
  _ = it.rehearsals.remove(at)
}

pub fn Register.department_named(self, name: Str) -> DepartmentId? {
  @departments.keys().first_where(id => is_same_name(@departments[id], name))
}

pub fn Register.put_department(edit self, id: DepartmentId, name: Name) {
  if @departments.any((other, it) => other != id and is_same_name(it, name)) {
    fail Refusal.name_taken
  }

  @departments[id] = name
}

// The department's promises go with it.
pub fn Register.remove_department(edit self, id: DepartmentId) {
  @promises.retain((_, promise) => promise.department != id)
  @departments.retain((other, _) => other != id)
}

pub fn Register.put_promise(edit self, id: PromiseId, promise: Promise) {
  claim if fails { identical(self, old self) } else { @promises.get(id) == promise }

  if not @systems.has(promise.system) or not @departments.has(promise.department) {
    fail Refusal.missing
  }

  is_repeat = @promises.any((other, it) => {
    other != id and it.system == promise.system and it.department == promise.department
  })

  if is_repeat { fail Refusal.already_promised }
  @promises[id] = promise
}

pub fn Register.remove_promise(edit self, id: PromiseId) {
  @promises.retain((other, _) => other != id)
}

// The register as it would be if these systems took these times to restore.
pub fn Register.supposing(self, restore_times: Map<SystemId, Minutes>) -> Register {
  claim every id, it in @systems { restore_times.has(id) or result.systems.get(id) == it }

  var supposed = self
  for id, length in restore_times {
    edit it = supposed.systems.get(id) else continue
    (it.estimate, it.rehearsals) = (length, [])
  }

  supposed
}
