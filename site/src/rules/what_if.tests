test "a what-if overrides a rehearsal, and keeps what the system requires and its backup" {
  var register = small_hospital()
  register.add_rehearsal(dispensing, drill)
  what_if = register.with_what_if(Map.of([dispensing, SystemId("gone")], id => (id, Minutes(5))))
  it = what_if.systems[dispensing]
  expect it.restore_time() == 5 and it.requires == [sign_in] and it.backup == :interval(60)
  expect what_if.systems.size == 2
}
