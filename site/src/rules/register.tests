import time

const sign_in = SystemId("sign-in")
const dispensing = SystemId("dispensing")
const pharmacy = DepartmentId("pharmacy")
const promised = Promise { department: pharmacy, system: dispensing, back_within: 120 }
const drill = Rehearsal { date: time.Date { year: 2026, month: 3, day: 9 }, took: 300 }

fn named(name: Name) -> Details { System { name }.details() }

const dispensing_details = Details {
  ..named("Dispensing"),
  requires: [sign_in],
  estimate: 30,
  backup: :interval(60),
}

fn small_hospital() -> Register {
  var register = Register()
  register.put_system(sign_in, Details { ..named("Sign-in"), estimate: 300 })
  register.put_system(dispensing, dispensing_details)
  register.put_department(pharmacy, "Pharmacy")
  register.put_promise(PromiseId("first"), promised)
  register
}

test "a name can't be used twice, however it's capitalized" {
  var register = small_hospital()
  expect register.put_system(SystemId("x"), named("SIGN-IN")) fails Refusal.name_taken
  expect register.put_department(DepartmentId("x"), "pharmacy") fails Refusal.name_taken
  register.put_department(pharmacy, "PHARMACY")
  expect register.departments.values() == ["PHARMACY"]
}

test "a department has one promise about a system" {
  var register = small_hospital()
  expect register.put_promise(PromiseId("second"), promised) fails Refusal.already_promised
  register.put_promise(PromiseId("first"), Promise { ..promised, back_within: 60 })
  expect register.promises.values().map(it => it.back_within) == [60]
}

test "changing a system keeps its rehearsals" {
  var register = small_hospital()
  register.add_rehearsal(sign_in, drill)
  register.put_system(sign_in, Details { ..named("Single sign-on"), requires: [dispensing] })
  expect register.systems.get(sign_in)?.rehearsals == some([drill])
}

test "a rehearsal is removed only if it's still where it was seen" {
  var register = small_hospital()
  register.add_rehearsal(sign_in, drill)
  expect register.remove_rehearsal(sign_in, Rehearsal { ..drill, took: 1 }, 0) fails Refusal.missing
  register.remove_rehearsal(sign_in, drill, 0)
  expect register == small_hospital()
}

test "a removal takes with it just what referred to it" {
  var register = small_hospital()
  register.remove_system(sign_in)
  expect register.systems.values().map(it => it.requires.size) == [0]
  expect register.promises.size == 1
  register.remove_system(dispensing)
  expect register.promises.is_empty()

  register = small_hospital()
  register.remove_department(pharmacy)
  expect register.promises.is_empty() and register.systems.size == 2
}

test "names are the same if they differ only in case, padding or how an accent was typed" {
  var register = Register()
  register.put_system(sign_in, named("Résumé"))
  for name in ["RÉSUMÉ", " résumé ", "Re\u{301}sume\u{301}"] {
    expect register.put_system(dispensing, named(Name(name))) fails Refusal.name_taken
  }

  expect register.put_system(dispensing, named("Resume")) succeeds
}

fn marks_of(register: Register, id: SystemId) -> List<SystemId> {
  register.systems[id].running_only
}

test "a mark stays with its requirement, and goes when that does" {
  var register = small_hospital()
  expect marks_of(register, dispensing).is_empty()
  marked = Details { ..dispensing_details, running_only: [sign_in] }
  register.put_system(dispensing, marked)
  register.put_system(sign_in, named("Single sign-on"))
  register.add_rehearsal(dispensing, drill)
  what_if = register.with_what_if(Map.of([dispensing], id => (id, Minutes(5))))
  expect marks_of(register, dispensing) == [sign_in] and marks_of(what_if, dispensing) == [sign_in]

  if each(true, false) {
    register.remove_system(sign_in)
  } else {
    register.put_system(dispensing, Details { ..marked, requires: [] })
  }

  expect marks_of(register, dispensing).is_empty()
}

test "a supplier is kept through other changes and a what-if, and alters no recorded time" {
  var register = small_hospital()
  register.add_rehearsal(dispensing, drill)
  before = copy register.systems[dispensing]
  expect not before.has_supplier
  register.put_system(dispensing, Details { ..dispensing_details, has_supplier: true })
  expect register.systems[dispensing] == System { ..before, has_supplier: true }

  register.add_rehearsal(dispensing, drill)
  register.set_marks(sign_in, [dispensing])
  register.remove_system(sign_in)
  what_if = register.with_what_if(Map.of([dispensing], id => (id, Minutes(5))))
  expect register.systems[dispensing].has_supplier and what_if.systems[dispensing].has_supplier
}
