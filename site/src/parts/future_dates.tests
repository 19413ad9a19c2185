import clock { FakeClock }
import json
import test_tabs { BrowserTab, css, open_blank_tab, wait }
import time
import zone
import ../hospital { ward }
import ../planner { open_with, problem, slide }
import ../rules/register { Register }
import ../rules/system { Name, Rehearsal, System, SystemId }

with test_tabs

fn warning(tab: BrowserTab) -> List<Text> { tab.texts(css(".future-dates")) }

fn linked(tab: BrowserTab) -> List<Text> { tab.texts(css(".future-dates a")) }

// Each row is a system's name and the date of its one rehearsal.
fn rehearsed(rows: [(Str, Str)]) -> Register {
  var register = Register()
  for (name, held_on) in rows {
    date = time.Date.parse(held_on) else panic("the test's dates are valid")
    register.put_system(SystemId(name), System { name: Name(name) }.details())
    register.add_rehearsal(SystemId(name), Rehearsal { date, took: 90 })
  }

  register
}

test "future rehearsals that the browser holds get a warning, and their systems can be edited" {
  tab = open_with(rehearsed(["G", "F", "E", "D", "C", "B", "A"].map(it => (it, "2027-06-01"))))
  expect warning(tab) == [
    "Check the dates. This computer says that today is Mar 1, 2027, but a rehearsal is dated after tomorrow for A, B, C, D, E and 2 more. Either the computer’s date or the rehearsal’s is wrong. The latest rehearsal by date still counts.",
  ]
  expect linked(tab) == ["A", "B", "C", "D", "E"]

  tab.click(css(".future-dates a", text: "A"))
  tab.click("Edit")
  tab.type("Name", "Z")
  tab.click("Save")
  expect linked(tab) == ["B", "C", "D", "E", "F"]
  expect tab.texts(css("#rehearsals li")) == ["1 h 30 min on Jun 1, 2027 Counts Future date"]

  tab.click("Record a rehearsal")
  tab.type("Time taken", "1 h")
  tab.type("Held on", "2027-03-02")
  tab.click("Save")
  expect problem(tab) == "A rehearsal can’t be dated in the future."
}

type DayNumber = Int where 2 <= it <= 40_000
type DaysAhead = Int where -1 <= it <= 3

test "every screen warns of just the rehearsals after tomorrow, whatever the date" (
  today: DayNumber,
  held: [(DaysAhead?, DaysAhead?); 7],
) {
  set_time_limit(120s)
  var register = Register(), expected = List<Text>()
  for at, (first, second) in reverse held {
    name: Name = ["a", "B", "c", "D", "é", "F", "g"][at]
    register.put_system(SystemId("{at}"), System { name }.details())
    for ahead in [first, second].filter_map(it => it) {
      date = time.Date.from_day_number(today + ahead)
      register.add_rehearsal(SystemId("{at}"), Rehearsal { date, took: 90 })
    }

    if (first else 0) > 1 or (second else 0) > 1 { expected.insert(0, name) }
  }

  midnight = time.Date.from_day_number(today).start_of_day()
  with Clock = FakeClock { ms: midnight.ms() } {
    tab = open_with(register, address: "/?system=0")
    expect tab.count(css("#rehearsals li", showing: "Future date"))
      == [held[0].0, held[0].1].count(ahead => (ahead else 0) > 1)
    for screen in ["", "Promises", "Timeline", "Map", "Systems", "Departments"] {
      if screen != "" { tab.click(css("nav a", text: screen)) }
      expect linked(tab) == expected[..min(expected.size, 5)]
    }

    texts = warning(tab)
    expect texts.size == min(expected.size, 1)
    for text in texts {
      expect text.contains("today is {zone.format("%b %-d, %Y", midnight)},")
      if expected.size > 5 { expect text.contains(" and {expected.size - 5} more.") }
      expect text.contains(" more") == (expected.size > 5)
    }
  }
}

test "the warning follows another tab's change, and outlasts a what-if" {
  var register = ward([("App", 10, :unknown, "")], 60, none)
  tab = open_with(register)
  expect warning(tab).is_empty()
  date = time.Date { year: 2062, month: 3, day: 1 }
  register.add_rehearsal(SystemId("App"), Rehearsal { date, took: 90 })
  tab.store(:local, "register", json.encode(register.records()))
  expect linked(tab) == ["App"]
  slide(tab, "App", "30")
  expect linked(tab) == ["App"]
}

// It's a minute before midnight on 28 February 2027 in Honolulu, and already 1 March in UTC.
test "the warning keeps up with the date where the planner is"
    with Clock = FakeClock { ms: 1_803_895_140_000 } {
  tab = open_blank_tab()
  tab.set_time_zone("Pacific/Honolulu")
  register = rehearsed([("A", "2027-03-02"), ("B", "2027-03-03")])
  tab.store(:local, "register", json.encode(register.records()))
  tab.visit("/")
  expect linked(tab) == ["A", "B"] and warning(tab)[0].contains("today is Feb 28, 2027")
  wait(62s)
  expect linked(tab) == ["B"] and warning(tab)[0].contains("today is Mar 1, 2027")
}
