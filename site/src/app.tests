import json
import test_tabs { css, open_tab, role }
import ./hospital { PromiseRow, SystemRow, hospital_of, ward }
import ./planner { open_with, slide }
import ./rules/register { Register }

with test_tabs

const addresses: List<Text> = [
  "/", "/?screen=timeline", "/?screen=map", "/?screen=systems", "/?screen=departments",
  "/?system=sign-in",
]

// README.md gives these steps as its example.
test "the brief's pharmacy can be recorded from nothing" {
  tab = open_tab("/")
  tab.click("start your own register")
  expect not tab.is_visible(css(".example"))
  tab.click("Add a system")
  tab.type("Name", "Sign-in")
  tab.type("Estimated restore time", "5 hours")
  tab.click("Save")
  expect tab.texts(css("h1")) == ["Sign-in"]

  tab.click("Systems")
  tab.click("Add a system")
  tab.type("Name", "Pharmacy software")
  tab.type("Requires", "sign")
  tab.click(role(:option, "Sign-in"))
  tab.type("Estimated restore time", "20 min")
  tab.click("Save")

  tab.click("Promises")
  expect tab.is_visible("Add a promise to see whether the systems can keep it.")
  tab.click("Add a promise")
  tab.type("Department", "Pharmacy")
  tab.type("System", "Pharmacy software")
  tab.type("Back within", "2 h")
  tab.click("Save")
  expect tab.texts(css(".promise dd")) == ["2 h", "5 h 20 min", "3 h 20 min"]
  expect tab.texts(css("h1")) == ["1 of 1 promise is broken"]
  expect tab.texts(css(".chain-steps li"))
    == ["Sign-in 5 h estimate", "Pharmacy software 20 min estimate"]

  slide(tab, "Sign-in", "100")
  expect tab.texts(css("h1")) == ["Every promise is kept"]
  tab.click("Back to the record")
  expect tab.texts(css("h1")) == ["1 of 1 promise is broken"]
}

test "every screen fits a phone and a tablet, even with a very long name" {
  set_time_limit(120s)
  width = each(360, 780)
  name = "W".repeat(80)
  long = ward([(name, 90, :unknown, "sign-in"), ("sign-in", 60, :not_backed_up, "")], 60, 5)
  for tab in [open_tab("/", browser: "first"), open_with(long)] {
    tab.resize(width, 740)
    for address in addresses + ["/?system={name}"] {
      tab.visit(address)
      expect not tab.overflows_horizontally(css("html"))
    }
  }
}

test "random use never breaks the page" {
  set_time_limit(120s)
  open_tab(each(addresses)).run_random_steps(40)
}

// Each system requires whichever of `beneath` come before it, and every other one has been
// promised. If the lowest requires `top` by mistake, that draws most of them into a circle.
fn large_hospital(size: Int, beneath: fn(Int) -> List<Int>, top: Int? = none) -> Register {
  var systems = List<SystemRow>(), promises = List<PromiseRow>()
  for number in 0..size {
    var required = beneath(number).filter(it => 0 <= it < number)
    if number == 0 and top is some(mistaken) { required.push(mistaken) }
    name = "System {number}"
    systems.push((name, 30, :interval(60), required.map(it => "System {it}").join(", ")))
    if number % 2 == 1 { promises.push(("Ward", name, 240, none)) }
  }

  hospital_of(systems, promises)
}

test "a hospital of 300 systems can be worked with" {
  set_time_limit(120s)
  tab = open_with(large_hospital(300, n => [n / 2, n / 3, n * 7 % 11]))
  expect tab.count(css(".promise")) == 150
  for length in ["25", "20", "15", "10", "5"] { slide(tab, "System 1", length) }

  tab.click("Timeline")
  expect tab.count(css(".chart li")) == 300
  tab.click("Map")
  expect tab.count(css(".box")) == 300
  tab.click("Systems")
  expect tab.count(css(".row-link")) == 25
}

test "a circle through a hospital of 300 systems isn't spelled out on each of its 150 cards" {
  set_time_limit(120s)
  tab = open_with(large_hospital(300, n => [n - 1 - n % 13, n - 7, n - 20, n / 2], top: 299))
  expect tab.count(css(".promise")) == 150
  expect tab.count(css(".promise:first-child a")) <= 30
}

test "a ring of 300 systems is printed whole, and only once" {
  set_time_limit(120s)
  tab = open_with(large_hospital(300, n => [n - 1], top: 299))
  tab.set_printing(true)
  expect tab.texts(css(".gaps"))[0].split_text(" requires ").list().size - 1 == 300
  expect tab.texts(css(".promise:first-child"))[0].split_text(" requires ").list().size - 1 == 12
}

test "a circle doesn't make any screen much larger than it was without one" {
  set_time_limit(120s)
  (steps, top) = (each([1, 1, 1], [1, 2, 3], [2, 5, 9]), each(30, 58))
  plain = large_hospital(60, n => steps.map(step => n - step))
  tangled = large_hospital(60, n => steps.map(step => n - step), top: top)
  tab = open_tab("/")
  for screen in ["Promises", "Timeline", "Map", "Systems", "Departments"] {
    tab.click(screen)
    sizes = [plain, tangled].map(register => {
      tab.store(:local, "register", json.encode(register.records()))
      tab.count(css("main *"))
    })

    expect sizes[1] <= sizes[0] * 3 / 2
  }
}

// The worst 12 backups and their chains come to under 100 elements, however many more are weak.
test "limits on data loss add only so much to each promise, on any screen" {
  set_time_limit(120s)
  steps = each([1, 2, 3], [2, 5, 9])
  plain = large_hospital(60, n => steps.map(step => n - step), top: each<Int?>(none, 58))
  var limited = plain.records()
  for _, edit promise in limited.promises { promise.loss_limit = 30 }
  tab = open_tab("/")
  for screen in ["Promises", "Timeline", "Map", "Systems", "Departments"] {
    tab.click(screen)
    sizes = [plain.records(), limited].map(records => {
      tab.store(:local, "register", json.encode(records))
      tab.count(css("main *"))
    })

    expect sizes[1] <= sizes[0] + limited.promises.size * 100
  }
}

test "every heading, label and figure of a screen is on its printout" {
  tab = open_tab(each(addresses))
  facts = css("main :is(h1, h2, h3, th, td, dt, dd, .legend, .situation):not(.what-if *)")
  on_screen = tab.texts(facts)
  tab.set_printing(true)
  expect tab.texts(facts) == on_screen
}
