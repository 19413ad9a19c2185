import test_tabs { BrowserTab, css }
import time
import ../hospital { open_with, problem }
import ../rules/register { Register }
import ../rules/system { Rehearsal, SystemId }

with test_tabs

fn warning(tab: BrowserTab) -> List<Text> { tab.texts(css(".future-dates")) }

fn linked(tab: BrowserTab) -> List<Text> { tab.texts(css(".future-dates a")) }

// Each row is a system's name and the date of its one rehearsal.
fn rehearsed(rows: [(Str, Str)]) -> Register {
  var register = Register()
  for (name, held_on) in rows {
    date = time.Date.parse(held_on) else panic("the test's dates are valid")
    register.put_system(SystemId(name), name, [], none, :unknown)
    register.add_rehearsal(SystemId(name), Rehearsal { date, took: 90 })
  }

  register
}

test "future rehearsals that the browser holds get a warning, and their systems can be edited" {
  tab = open_with(rehearsed(["G", "F", "E", "D", "C", "B", "A"].map(it => (it, "2027-06-01"))))
  expect warning(tab) == [
    "Check the dates. This computer says that today is Mar 1, 2027, but a rehearsal is dated after tomorrow for A, B, C, D, E and 2 more. Either the computer’s date or the rehearsal’s is wrong. The latest rehearsal by date still counts.",
  ]
  expect linked(tab) == ["A", "B", "C", "D", "E"]

  tab.click(css(".future-dates a", text: "A"))
  tab.click("Edit")
  tab.type("Name", "Z")
  tab.click("Save")
  expect linked(tab) == ["B", "C", "D", "E", "F"]
  expect tab.texts(css("#rehearsals li")) == ["1 h 30 min on Jun 1, 2027 Counts Future date"]

  tab.click("Record a rehearsal")
  tab.type("Time taken", "1 h")
  tab.type("Held on", "2027-03-02")
  tab.click("Save")
  expect problem(tab) == "A rehearsal can’t be dated in the future."
}
