// What a form saves. It adds to the register or edits it, and can't take anything out.
import ./register { DepartmentId, Promise, PromiseId, Refusal, Register }
import ./system { Details, Name, Rehearsal, System, SystemId, has_details }

pub type Entry =
  | system(id: SystemId, details: Details)
  // Of the systems that require one, those for which it's running only.
  | marks(required: SystemId, marked: List<SystemId>)
  | rehearsal(of: SystemId, rehearsal: Rehearsal)
  | department(id: DepartmentId, name: Name)
  // A promise to a department that isn't in the register yet comes with that one's name.
  | promise(id: PromiseId, promise: Promise, new_department: Name?)

// `seen` is the register as it was when the form opened.
pub fn with_entry(register: Register, entry: Entry, seen: Register) -> Register {
  claim if succeeds { is_stored(entry, result) }
  claim if succeeds { removes_nothing(register, result) }
  claim if succeeds { keeps_changes_since(seen, register, result) }

  // Nobody's marks are saved over a list of systems that has changed since it was shown.
  claim if succeeds and entry is :marks(required, _) {
    every id: SystemId { mark(register, id, required) == mark(seen, id, required) }
  }

  // A rehearsal's time is counted from the moment that its form said.
  claim if succeeds and entry is :rehearsal(id, _) {
    result.systems.get(id)?.has_supplier == seen.systems.get(id)?.has_supplier
  }

  var changed = copy register
  match entry {
    :system(id, details) => changed.put_system(id, details)
    :marks(required, marked) => changed.set_marks(required, marked)
    :rehearsal(id, rehearsal) => changed.add_rehearsal(id, rehearsal)
    :department(id, name) => changed.put_department(id, name)
    :promise(id, promise, new_department) => {
      if new_department is some(name) { changed.put_department(promise.department, name) }
      changed.put_promise(id, promise)
    }
  }

  if is_out_of_date(entry, seen, register) { fail Refusal.changed_elsewhere }
  changed
}

// Whether a record that the form shows has changed since it opened. A form saves all its fields, so
// it would put the old values back.
fn is_out_of_date(entry: Entry, seen: Register, now: Register) -> Bool {
  match entry {
    :system(id, _) => seen.systems.get(id)?.details() != now.systems.get(id)?.details()
    :marks(required, _) => requirers(seen, required) != requirers(now, required)
    // The box sets the moment from which the form says to count.
    :rehearsal(id, _) => seen.systems.get(id)?.has_supplier != now.systems.get(id)?.has_supplier
    :department(id, _) => is_renamed(id, seen, now)
    :promise(id, promise, new_department) => {
      was = seen.promises.get(id)
      was != now.promises.get(id)
        or (was is some(it) and is_renamed(it.department, seen, now))
        or (new_department is not none and is_renamed(promise.department, seen, now))
    }
  }
}

// Each system that requires this one directly, and whether it has marked it.
fn requirers(register: Register, required: SystemId) -> Map<SystemId, Bool> {
  claim every id: SystemId { result.get(id) == mark(register, id, required) }

  var found = Map<SystemId, Bool>()
  for id, it in register.systems {
    if it.requires.has(required) { found[id] = it.running_only.has(required) }
  }

  found
}

fn is_renamed(id: DepartmentId, seen: Register, now: Register) -> Bool {
  seen.departments.get(id) != now.departments.get(id)
}

spec fn is_stored(entry: Entry, register: Register) -> Bool {
  match entry {
    :system(id, details) => register.systems.get(id) is some(it) and has_details(it, details)
    :marks(required, marked) => every id, it in register.systems {
      if it.requires.has(required) { mark(register, id, required) == marked.has(id) }
    }
    :rehearsal(id, rehearsal) => register.systems.get(id)?.rehearsals.last() == rehearsal
    :department(id, name) => register.departments.get(id) == name
    :promise(id, promise, _) => register.promises.get(id) == promise
  }
}

spec fn removes_nothing(before: Register, after: Register) -> Bool {
  systems_stay = every id, it in before.systems {
    after.systems.get(id) is some(kept)
      and every rehearsal in it.rehearsals { kept.rehearsals.has(rehearsal) }
  }

  departments_stay = every id, _ in before.departments { after.departments.has(id) }
  systems_stay and departments_stay and every id, _ in before.promises { after.promises.has(id) }
}

// Whether each record that has changed since it was seen is left as it is. A form only adds
// rehearsals, so they don't count.
spec fn keeps_changes_since(seen: Register, before: Register, after: Register) -> Bool {
  systems_are_kept = every id: SystemId {
    bare(before, id) == bare(seen, id) or bare(after, id) == bare(before, id)
  }

  marks_are_kept = every id: SystemId {
    every required: SystemId {
      mark(before, id, required) == mark(seen, id, required)
        or mark(after, id, required) == mark(before, id, required)
    }
  }

  departments_are_kept = every id: DepartmentId {
    before.departments.get(id) == seen.departments.get(id)
      or after.departments.get(id) == before.departments.get(id)
  }

  promises_are_kept = every id: PromiseId {
    before.promises.get(id) == seen.promises.get(id)
      or after.promises.get(id) == before.promises.get(id)
  }

  systems_are_kept and marks_are_kept and departments_are_kept and promises_are_kept
}

// A system without its marks and its rehearsals.
spec fn bare(register: Register, id: SystemId) -> System? {
  System { ..(try register.systems.get(id)), running_only: [], rehearsals: [] }
}

// Whether a requirement is marked, or none if there's no such requirement.
spec fn mark(register: Register, id: SystemId, required: SystemId) -> Bool? {
  it = try register.systems.get(id)
  if it.requires.has(required) { it.running_only.has(required) } else { none }
}
