import ../hospital { ward }
import ./example
import ./register { DepartmentId, Records }
import ./sketch { Sketch, Small, sketched }
import ./stage { in_order, is_overdue }
import ./system { Backup }

fn names(outlook: Outlook, ids: [SystemId]) -> List<Text> {
  ids.map(id => outlook.register.systems[id].name)
}

test "the example's promises stand as worked out by hand, with the worst first" {
  findings = Outlook(example.hospital()).findings()
  expect findings.map(it => (Text(it.id), it.on_return, it.on_loss)) == [
    ("pharmacy-dispensing", :broken(:exactly(240)), some(:kept(45))),
    ("emergency-records", :broken(:exactly(180)), some(:kept(45))),
    ("laboratory-lab", :kept(100), some(:broken(:exactly(180)))),
    ("finance-payroll", :broken(:endless), some(:kept(0))),
    ("radiology-viewer", :undecided, some(:kept(0))),
    ("emergency-phones", :kept(5), none),
    ("intensive care-monitors", :kept(15), some(:kept(5))),
    ("surgery-blood", :kept(10), none),
    ("outpatients-records", :kept(60), some(:kept(225))),
  ]
}

test "to trim sign-in alone wouldn't keep the pharmacy's promise" {
  outlook = Outlook(example.hospital())
  promise = outlook.register.promises[PromiseId("pharmacy-dispensing")]
  expect names(outlook, outlook.slowest_chain(promise.system))
    == ["Drug dispensing", "Staff sign-in", "Core network", "Server room power"]
  others = outlook.other_late_chains(promise, 9)
  expect others.map(it => names(outlook, it.steps)[1..3].join(", "))
    == ["Clinical database, Storage array", "Clinical database, Core network"]
  expect others.map(it => it.over) == [:exactly(30), :exactly(15)]
  expect outlook.other_late_chains(promise, 1).size == 1
}

test "what's to blame is found beneath the system that was promised" {
  outlook = Outlook(example.hospital())
  expect names(outlook, outlook.untimed(SystemId("viewer"))) == ["Image archive"]
  expect names(outlook, outlook.weak_backups(SystemId("blood"), 30)) == ["Lab results"]
  expect outlook.circles_beneath(SystemId("payroll")).map(it => names(outlook, it.members).sorted())
    == [["Backup console", "Password vault"]]
  expect outlook.circles_beneath(SystemId("blood")).is_empty()
}

const cases: List<(Backup, Backup, Backup, Text?)> = [
  (:interval(15), :interval(60), :interval(60), "Store"),
  (:interval(60), :interval(60), :interval(15), none),
  (:keeps_no_data, :interval(0), :keeps_no_data, none),
  (:keeps_no_data, :interval(60), :unknown, "Disk"),
  (:unknown, :interval(60), :unknown, none),
  (:unknown, :unknown, :not_backed_up, "Disk"),
]

test "the backup to blame for a loss is the nearest, and is never the system's own" {
  for (app, store, disk, blamed) in cases {
    register =
      ward([("App", 1, app, "Store"), ("Store", 1, store, "Disk"), ("Disk", 1, disk, "")], 60, none)
    expect Outlook(register).worst_backup(SystemId("App")).map(id => Text(id)) == blamed
  }
}

test "a backup that's left out isn't blamed, even if it's nearer and just as rare" {
  register = ward(
    [
      ("App", 1, :interval(15), "Sign-in*, Db"),
      ("Sign-in", 1, :interval(90), ""),
      ("Db", 1, :interval(15), "Disk"),
      ("Disk", 1, :interval(90), ""),
    ],
    60,
    60,
  )
  expect Outlook(register).worst_backup(SystemId("App")) == SystemId("Disk")
  expect Outlook(register).weak_backups(SystemId("App"), 60) == [SystemId("Disk")]
}

test "marks change no return, chain, circle or overdue promise" (
  sketches: [Sketch; 6],
  is_tidy: Bool,
  due: Small,
) {
  var systems = sketched(sketches, is_tidy)
  marked = Outlook(Register.from_records(Records { systems }))
  for _, edit it in systems { it.running_only.clear() }
  plain = Outlook(Register.from_records(Records { systems }))

  expect marked.slots == plain.slots and marked.circles == plain.circles
  expect in_order(marked) == in_order(plain)
  for id, _ in systems {
    promise = Promise { department: DepartmentId("ward"), system: id, back_within: due }
    expect marked.slowest_chain(id) == plain.slowest_chain(id)
    expect marked.other_late_chains(promise, 3) == plain.other_late_chains(promise, 3)
    expect marked.untimed(id) == plain.untimed(id)
    expect marked.circles_beneath(id) == plain.circles_beneath(id)
    for now in 0..=30 {
      expect is_overdue(marked, promise, now) == is_overdue(plain, promise, now)
    }
  }
}
