// The register as plain records, to save it and to read it back.
part of register

// A register as it's kept in a file or in the browser, where it may have repeats.
pub data Records {
  systems: Systems = Map(),
  departments: Departments = Map(),
  promises: Promises = Map(),
}
  where systems.all((_, it) => it.requires.all(required => systems.has(required)))
      and promises.all((_, it) => systems.has(it.system) and departments.has(it.department)),
    "must not refer to a system or a department that isn’t there"

pub DepartmentId is Json
pub PromiseId is Json
pub Records is Json

pub fn Register.records(self) -> Records {
  claim identical(result.systems, @systems)
    and identical(result.departments, @departments)
    and identical(result.promises, @promises)

  Records { systems: @systems, departments: @departments, promises: @promises }
}

pub type Repeat = system(Name) | department(Name) | promise(Promise)

// A requirement that's listed twice can only mean one thing, and a mark on no requirement means
// nothing, so neither is a reason to refuse.
pub fn Register.from_records(records: Records) -> Register {
  claim if has_no_repeats(records.systems, records.departments, records.promises) { succeeds }
  claim if succeeds {
    is_tidied(records.systems, result.systems)
      and identical(result.departments, records.departments)
      and identical(result.promises, records.promises)
  }

  claim if succeeds and are_tidy(records.systems) { identical(result.records(), records) }

  Records { systems, departments, promises } = records
  if first_repeat(systems, it => unicode.name_key(it.name)) is some((_, id)) {
    fail Repeat.system(systems[id].name)
  }

  if first_repeat(departments, name => unicode.name_key(name)) is some((_, id)) {
    fail Repeat.department(departments[id])
  }

  if first_repeat(promises, it => (it.department, it.system)) is some((_, id)) {
    fail Repeat.promise(promises[id])
  }

  Register { systems: tidied(systems), departments, promises }
}

// Whether these are the same systems in the same order, but for their repeated requirements and
// stray marks.
spec fn is_tidied(before: Systems, after: Systems) -> Bool {
  after.keys() == before.keys() and every id, it in before {
    after.get(id) is some(tidy)
      and tidy == System { ..it, requires: once_each(it.requires), running_only: tidy.running_only }
      and has_marks(tidy, it.running_only)
  }
}

fn tidied(take systems: Systems) -> Systems {
  claim is_tidied(systems, result)
  claim are_tidy(result) and every id, it in result {
    systems.get(id) is some(before)
      and it.name == before.name
      and every required in it.requires { before.requires.has(required) }
  }

  claim if are_tidy(systems) { identical(result, systems) }

  var tidy = systems
  for _, edit it in tidy {
    it.requires = once_each(it.requires)
    it.running_only = marks_on(it.requires, it.running_only)
  }

  tidy
}

// The first two entries that have the same key. It takes one pass, since it runs at every change.
fn first_repeat<Id: Key + Copy + Owned, V, K: Key + Copy + Owned>(
  entries: Map<Id, V>,
  key_of: pure fn(V) -> K,
) -> (Id, Id)? {
  claim if result is some((first, second)) {
    first != second
      and entries.has(first)
      and entries.has(second)
      and key_of(entries[first]) == key_of(entries[second])
  } else {
    every id, it in entries {
      every other, rival in entries { id == other or key_of(it) != key_of(rival) }
    }
  }

  var holders = Map<K, Id>()
  for id, it in entries {
    invariant every key, holder in holders {
      not _rest.has(holder) and entries.get(holder) is some(held) and key_of(held) == key
    }

    invariant every done, held in entries { _rest.has(done) or holders.get(key_of(held)) == done }

    key = key_of(it)
    if holders.get(key) is some(earlier) { return (earlier, id) }
    holders[key] = id
  }

  none
}
