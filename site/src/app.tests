import json
import test_tabs { css, open_tab, role }
import ./hospital { PromiseRow, SystemRow, hospital_of, ward, with_repeats }
import ./planner { open_from, open_with }
import ./rules/register { Register }

with test_tabs

const addresses: List<Text> = [
  "/", "/?screen=timeline", "/?screen=map", "/?screen=systems", "/?screen=departments",
  "/?system=sign-in",
]

test "the first visit shows the example hospital, and says that it's made up" {
  tab = open_tab("/")
  expect tab.texts(css("h1")) == ["4 of 9 promises are broken"]
  expect tab.has_text(css(".example"), "This is a made-up hospital")
}

test "the example's sign-in is running only for two systems, and their three cards say so" {
  tab = open_tab("/")
  expect tab.texts(css(".promise:has(.not-counted) h2"))
    == ["Pharmacy Drug dispensing", "Emergency Patient records", "Outpatients Patient records"]
  expect tab.texts(css(".not-counted a")) == ["Staff sign-in", "Staff sign-in", "Staff sign-in"]
  tab.click("Map")
  expect tab.count(css(".map .beads")) == 2
  for name in ["Drug dispensing", "Patient records"] {
    expect tab.attribute(css(".beads + [data-link=\"Staff sign-in → {name}\"]"), "data-kind")
      == "late"
  }
}

test "the brief's pharmacy can be recorded from nothing" {
  tab = open_tab("/")
  tab.click("start your own register")
  expect not tab.is_visible(css(".example"))
  tab.click("Add a system")
  tab.type("Name", "Sign-in")
  tab.type("Estimated restore time", "5 hours")
  tab.click("Save")
  expect tab.texts(css("h1")) == ["Sign-in"]

  tab.click("Systems")
  tab.click("Add a system")
  tab.type("Name", "Pharmacy software")
  tab.type("Requires", "sign")
  tab.click(role(:option, "Sign-in"))
  tab.type("Estimated restore time", "20 min")
  tab.click("Save")

  tab.click("Promises")
  expect tab.is_visible("Add a promise to see whether the systems can keep it.")
  tab.click("Add a promise")
  tab.type("Department", "Pharmacy")
  tab.type("System", "Pharmacy software")
  tab.type("Back within", "2 h")
  tab.click("Save")
  expect tab.texts(css(".promise dd")) == ["2 h", "5 h 20 min", "3 h 20 min"]
}

test "a saved register that's damaged is reported, and isn't thrown away" {
  tab = open_from(:browser, "\{\"systems\": 7}")
  expect tab.has_text(role(:alert), "couldn’t be read")
  tab.click("File")
  tab.click("Start an empty register")
  expect tab.stored(:local, "register.unread") == "\{\"systems\": 7}"
}

test "a register that was saved with repeats is mended, and its broken promise stays broken" {
  tab = open_from(:browser, with_repeats)
  expect tab.texts(css(".promise dd")) == ["30 min", "45 min", "15 min"]
  tab.click("Systems")
  expect tab.texts(css(".row-link")) == ["A", "A (2)"]
}

test "the planner is told of a mended register, until it's saved" {
  tab = open_from(:browser, with_repeats, address: "/?screen=departments")
  expect tab.has_text(css("main"), "had repeats")
  tab.click("Rename Ward")
  tab.type("Name", "Ward 1")
  tab.click("Save")
  expect not tab.has_text(css("main"), "had repeats")
}

test "a change that can't be saved is reported" {
  tab = open_tab("/?system=sign-in")
  tab.set_storage_full(true)
  expect not tab.screen().contains("saved")
  tab.click("Remove the rehearsal of 5 h on Sep 22, 2026")
  tab.click("Remove it")
  expect tab.screen().contains("saved")
}

test "the keys undo and redo, but not behind an open form" {
  tab = open_tab("/")
  tab.click("Remove Finance’s promise about Payroll")
  tab.click("Remove it")
  tab.click("Add a promise")
  tab.press_in("Cancel", "ctrl+z")
  tab.click("Cancel")
  expect tab.count(css(".promise")) == 8
  tab.press("ctrl+z")
  expect tab.count(css(".promise")) == 9
  tab.press("ctrl+shift+z")
  expect tab.count(css(".promise")) == 8
}

test "undo doesn't erase another tab's work that this one hasn't heard of" {
  tab = open_tab("/")
  tab.click("Remove Finance’s promise about Payroll")
  tab.click("Remove it")
  theirs = json.encode(ward([("App", 1, :unknown, "")], 60, none).records())
  tab.store(:local, "register", theirs, is_heard: false)
  tab.click("Undo")
  expect tab.stored(:local, "register") == theirs
  expect tab.texts(css(".promise h2")) == ["Ward App"] and tab.is_disabled("Undo")
}

test "undo takes back the last 200 changes" {
  set_time_limit(120s)
  tab = open_with(ward([("App", 1, :unknown, "")], 60, none), address: "/?screen=departments")
  for number in 1..=201 {
    tab.click(css("article header button:first-of-type"))
    tab.type("Name", "Ward {number}")
    tab.click("Save")
  }

  for _ in 0..200 { tab.click("Undo") }
  expect tab.texts(css("article h2")) == ["Ward 1"] and tab.is_disabled("Undo")
}

test "every screen fits a phone and a tablet, even with a very long name" {
  set_time_limit(120s)
  width = each(360, 780)
  name = "W".repeat(80)
  long = ward([(name, 90, :unknown, "sign-in"), ("sign-in", 60, :not_backed_up, "")], 60, 5)
  for tab in [open_tab("/", browser: "first"), open_with(long)] {
    tab.resize(width, 740)
    for address in addresses + ["/?system={name}"] {
      tab.visit(address)
      expect not tab.overflows_horizontally(css("html"))
    }
  }
}

test "random use never breaks the page" {
  set_time_limit(120s)
  open_tab(each(addresses)).run_random_steps(40)
}

// Each system requires whichever of `beneath` come before it, and every other one has been
// promised. If the lowest requires `top` by mistake, that draws most of them into a circle.
fn large_hospital(size: Int, beneath: fn(Int) -> List<Int>, top: Int? = none) -> Register {
  var systems = List<SystemRow>(), promises = List<PromiseRow>()
  for number in 0..size {
    var required = beneath(number).filter(it => 0 <= it < number)
    if number == 0 and top is some(mistaken) { required.push(mistaken) }
    name = "System {number}"
    systems.push((name, 30, :interval(60), required.map(it => "System {it}").join(", ")))
    if number % 2 == 1 { promises.push(("Ward", name, 240, none)) }
  }

  hospital_of(systems, promises)
}

test "a hospital of 300 systems can be worked with" {
  set_time_limit(120s)
  tab = open_with(large_hospital(300, n => [n / 2, n / 3, n * 7 % 11]))
  expect tab.count(css(".promise")) == 150
  for length in ["25", "20", "15", "10", "5"] {
    tab.type("Try a restore time for System 1", length)
  }

  tab.click("Timeline")
  expect tab.count(css(".chart li")) == 300
  tab.click("Map")
  expect tab.count(css(".box")) == 300
  tab.click("Systems")
  expect tab.count(css(".row-link")) == 25
}

test "a circle through a hospital of 300 systems isn't spelled out on each of its 150 cards" {
  set_time_limit(120s)
  tab = open_with(large_hospital(300, n => [n - 1 - n % 13, n - 7, n - 20, n / 2], top: 299))
  expect tab.count(css(".promise")) == 150
  expect tab.count(css(".promise:first-child a")) <= 30
}

test "a ring of 300 systems is printed whole, and only once" {
  set_time_limit(120s)
  tab = open_with(large_hospital(300, n => [n - 1], top: 299))
  tab.set_printing(true)
  expect tab.texts(css(".gaps"))[0].split_text(" requires ").list().size - 1 == 300
  expect tab.texts(css(".promise:first-child"))[0].split_text(" requires ").list().size - 1 == 12
}

test "a circle doesn't make any screen much larger than it was without one" {
  set_time_limit(120s)
  (steps, top) = (each([1, 1, 1], [1, 2, 3], [2, 5, 9]), each(30, 58))
  plain = large_hospital(60, n => steps.map(step => n - step))
  tangled = large_hospital(60, n => steps.map(step => n - step), top: top)
  tab = open_tab("/")
  for screen in ["Promises", "Timeline", "Map", "Systems", "Departments"] {
    tab.click(screen)
    sizes = [plain, tangled].map(register => {
      tab.store(:local, "register", json.encode(register.records()))
      tab.count(css("main *"))
    })

    expect sizes[1] <= sizes[0] * 3 / 2
  }
}

// The nearest 12 backups and their chains come to under 100 elements, however many more are weak.
test "limits on data loss add only so much to each promise, on any screen" {
  set_time_limit(120s)
  steps = each([1, 2, 3], [2, 5, 9])
  plain = large_hospital(60, n => steps.map(step => n - step), top: each<Int?>(none, 58))
  var limited = plain.records()
  for _, edit promise in limited.promises { promise.loss_limit = 30 }
  tab = open_tab("/")
  for screen in ["Promises", "Timeline", "Map", "Systems", "Departments"] {
    tab.click(screen)
    sizes = [plain.records(), limited].map(records => {
      tab.store(:local, "register", json.encode(records))
      tab.count(css("main *"))
    })

    expect sizes[1] <= sizes[0] + limited.promises.size * 100
  }
}

test "every heading, label and figure of a screen is on its printout" {
  tab = open_tab(each(addresses))
  facts = css("main :is(h1, h2, h3, th, td, dt, dd, .legend, .situation):not(.what-if *)")
  on_screen = tab.texts(facts)
  tab.set_printing(true)
  expect tab.texts(facts) == on_screen
}
