import test_tabs { css, open_tab }
import ../planner { open_with }
import ../rules/minutes { show }
import ../rules/register { DepartmentId, Promise, PromiseId, Records, Register }
import ../rules/sketch {
  Sketch, Small, Suppliers, every_chain, every_path, has_repeat, length_of, sketched,
  unmarked_paths, with_and_without_suppliers,
}
import ../rules/system { SystemId, Systems }

with test_tabs

test "each promise shows what was promised, what's possible and the gap" {
  tab = open_tab("/")
  expect tab.texts(css(".promise h2")) == [
    "Pharmacy Drug dispensing", "Emergency Patient records", "Laboratory Lab results",
    "Finance Payroll", "Radiology X-ray viewer", "Emergency Phones and paging",
    "Intensive care Bedside monitors", "Surgery Blood bank", "Outpatients Patient records",
  ]
  expect tab.texts(css(".promise > .figures dd")).chunks(3).map(row => row.join(" | ")) == [
    "2 h | 6 h | 4 h", "4 h | 7 h | 3 h", "5 h | 3 h 20 min | 1 h 40 min",
    "3 d | Blocked | No trim will do", "6 h | Unknown | Unknown", "1 h | 55 min | 5 min",
    "1 h | 45 min | 15 min", "4 h | 3 h 50 min | 10 min", "8 h | 7 h | 1 h",
  ]
  expect tab.texts(css(".promise > .figures div:last-child dt"))[1..3]
    == ["Must be trimmed", "To spare"]
}

test "the list can be narrowed to one standing" {
  tab = open_tab("/")
  tab.click("Can’t tell 1")
  expect tab.texts(css(".promise h2")) == ["Radiology X-ray viewer"]
  tab.click("Kept 4")
  expect tab.texts(css(".promise header .badge")) == ["Kept", "Kept", "Kept", "Kept"]
  tab.click("All 9")
  expect tab.count(css(".promise")) == 9
}

// A figure by the slow model: the least that it could be, unless it has no end, and if it's known.
data Modeled { least: Int?, is_known: Bool }

fn modeled_return(systems: Systems, top: SystemId) -> Modeled {
  paths = every_path(systems, [top])
  if paths.any(path => has_repeat(path)) { return Modeled { least: none, is_known: false } }
  Modeled {
    least: every_chain(systems, top).map(chain => length_of(systems, chain)).max(),
    is_known: paths.all(path => path.all(id => systems[id].estimate is not none)),
  }
}

fn modeled_loss(systems: Systems, paths: [List<SystemId>]) -> Modeled {
  backups = paths.flat_map(path => path.map(id => systems[id].backup))
  if backups.has(:not_backed_up) { return Modeled { least: none, is_known: false } }
  Modeled {
    least: backups.map(it => if it is :interval(length) { Int(length) } else { 0 }).max(),
    is_known: not backups.has(:unknown),
  }
}

fn modeled_not_counted(systems: Systems, promise: Promise) -> List<Text> {
  limit = promise.loss_limit else return []
  counted = unmarked_paths(systems, promise.system).flat_map(path => path)
  beneath = Set.of(every_path(systems, [promise.system]).flat_map(path => path)).keys()
  beneath
    .filter(
      id => not counted.has(id) and modeled_gap(modeled_loss(systems, [[id]]), limit).0 != "Kept"
    )
    .map(id => Text(id))
    .sorted()
}

// The standing, and the label and figure of the gap, that a card should show.
fn modeled_gap(figure: Modeled, promised: Int) -> (Text, Text) {
  least = figure.least else return ("Broken", "Must be trimmed: No trim will do")
  match (least > promised, figure.is_known) {
    (true, true) => ("Broken", "Must be trimmed: {show(least - promised)}")
    (true, false) => ("Broken", "Must be trimmed: At least {show(least - promised)}")
    (false, true) => ("Kept", "To spare: {show(promised - least)}")
    (false, false) => ("Can’t tell", "To spare: Unknown")
  }
}

test "the cards agree with a slow model, on generated hospitals" (
  sketches: [Sketch; 6],
  is_tidy: Bool,
  terms: [(Small, Small?); 6],
  suppliers: Suppliers,
) {
  set_time_limit(120s)
  systems = each(with_and_without_suppliers(sketched(sketches, is_tidy), suppliers))
  department = DepartmentId("ward")
  var records = Records { systems }
  records.departments[department] = "Ward"
  for at, (due, loss_limit) in terms {
    records.promises[PromiseId("{at}")] = Promise {
      department,
      system: SystemId("{at}"),
      back_within: due * 2,
      loss_limit,
    }
  }

  tab = open_with(Register.from_records(records))
  listed = tab.texts(css(".promise h2 .system-link"))
  expect listed.sorted() == ["0", "1", "2", "3", "4", "5"]
  for at, name in listed {
    promise = records.promises[PromiseId(name)]
    var gaps: List<(Text, Text)> = [
      modeled_gap(modeled_return(systems, promise.system), promise.back_within),
    ]
    if promise.loss_limit is some(limit) {
      gap = modeled_gap(modeled_loss(systems, unmarked_paths(systems, promise.system)), limit)
      if gap.0 != "Kept" { gaps.push(gap) }
    }

    card = ".promise:nth-child({at + 1})"
    shown =
      tab.texts(css("{card} .figures > :last-child > *")).chunks(2).list().map(it => it.join(": "))
    expect shown == gaps.map(gap => gap.1)
    worst = ["Broken", "Can’t tell", "Kept"].first_where(it => gaps.any(gap => gap.0 == it))
    expect tab.texts(css("{card} header .badge")).first() == worst
    expect tab.texts(css("{card} .not-counted a")) == modeled_not_counted(systems, promise)
  }
}
