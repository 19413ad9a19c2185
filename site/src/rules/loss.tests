import ./sketch { Sketch, sketched, systems_of, unmarked_paths }

fn loss_of_app(app: Backup, database: Backup, storage: Backup) -> Figure {
  var systems = systems_of([
    ("app", 1, "database"), ("database", 1, "storage"), ("storage", 1, ""), ("unrelated", 1, "app"),
  ])
  systems[SystemId("app")].backup = app
  systems[SystemId("database")].backup = database
  systems[SystemId("storage")].backup = storage
  systems[SystemId("unrelated")].backup = :not_backed_up
  data_loss(systems, SystemId("app"))
}

test "the worst backup counts, and intervals don't add up" {
  expect loss_of_app(:interval(15), :interval(60), :interval(240)) == :exactly(240)
  expect loss_of_app(:interval(90), :interval(60), :keeps_no_data) == :exactly(90)
  expect loss_of_app(:keeps_no_data, :keeps_no_data, :keeps_no_data) == :exactly(0)
}

test "an unknown backup makes the loss unknown, unless everything could go anyway" {
  expect loss_of_app(:interval(15), :unknown, :interval(240)) == :unknown(240)
  expect loss_of_app(:unknown, :interval(60), :not_backed_up) == :endless
}

test "the loss is that of the worst backup on any unmarked path down" (sketches: [Sketch; 6]) {
  systems = sketched(sketches, false)
  for id, _ in systems {
    backups = unmarked_paths(systems, id).flat_map(path => path.map(step => systems[step].backup))
    longest = backups.map(it => if it is :interval(length) { Int(length) } else { 0 }).max() else 0
    expected: Figure = if backups.has(:not_backed_up) {
      :endless
    } else if backups.has(:unknown) {
      :unknown(longest)
    } else {
      :exactly(longest)
    }

    expect data_loss(systems, id) == expected
  }
}
