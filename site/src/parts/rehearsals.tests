import test_tabs { BrowserTab, css, open_blank_tab, open_tab }
import ../hospital { hosted }
import ../planner { edit_system, figures, open_with, problem, returns, supplier_box }

with test_tabs

fn record(tab: BrowserTab, took: Str, date: Str) {
  tab.click("Record a rehearsal")
  tab.type("Time taken", took)
  tab.type("Held on", date)
  tab.click("Save")
}

test "a newer rehearsal counts, and an older one is only listed" {
  tab = open_tab("/?system=sign-in")
  record(tab, "10 min", "2026-01-05")
  expect figures(tab)[..2] == ["5 h", "5 h 30 min"]
  record(tab, "50 min", "2027-03-01")
  expect figures(tab)[..2] == ["50 min", "1 h 20 min"]
  expect tab.texts(css("#rehearsals li")) == [
    "50 min on Mar 1, 2027 Counts",
    "5 h on Sep 22, 2026 The certificates had to be reissued by hand",
    "10 min on Jan 5, 2026",
    "3 h 30 min on Oct 14, 2025 One site only",
  ]
  tab.click("Promises")
  expect tab.texts(css("h1")) == ["3 of 9 promises are broken"]
}

test "removing rehearsals falls back to the one before, and then to the estimate" {
  tab = open_tab("/?system=sign-in")
  tab.click("Remove the rehearsal of 5 h on Sep 22, 2026")
  tab.click("Remove it")
  expect figures(tab)[0] == "3 h 30 min"
  tab.click("Remove the rehearsal of 3 h 30 min on Oct 14, 2025")
  tab.click("Remove it")
  expect figures(tab)[0] == "45 min"
}

test "rehearsing an untimed system gives a time to all that waits for it" {
  tab = open_tab("/?system=archive")
  record(tab, "4 h", "2027-02-01")
  tab.click("X-ray viewer")
  expect figures(tab)[1] == "5 h 30 min"
}

test "a rehearsal needs a time, and a day that has come where the planner is" {
  tab = open_blank_tab()
  tab.set_time_zone("Pacific/Honolulu")
  tab.visit("/?system=sign-in")
  record(tab, "", "2027-02-28")
  expect problem(tab) == "Time taken: Write a time such as 45 min, 2 h or 1 h 30 min."
  tab.click("Cancel")
  record(tab, "1 h", "2027-03-01")
  expect problem(tab) == "A rehearsal can’t be dated in the future."
  expect figures(tab)[0] == "5 h"
}

test "a rehearsal's form says where to count from" {
  tab = open_with(hosted(30))
  for (system, hint) in [
    ("Records", "Count from the disaster, since a supplier restores this system."),
    ("Viewer", "Count this system’s own restore, from when all that it requires was up."),
  ] {
    tab.visit("/?system={system}")
    tab.click("Record a rehearsal")
    expect tab.texts(css("dialog small")) == [hint]
    tab.click("Cancel")
  }
}

test "a rehearsal isn't saved if another tab has changed where to count it from" {
  system = each("Records", "Viewer")
  first = open_with(hosted(30), address: "/?system={system}")
  first.click("Record a rehearsal")
  first.type("Time taken", "3 h")
  second = open_tab("/?system={system}")
  second.click("Edit")
  second.click(supplier_box)
  for tab in [second, first] { tab.click("Save") }
  expect problem(first).starts_with("Another tab has changed this")
  expect first.value("Time taken") == "3 h" and second.count(css("#rehearsals li")) == 0
}

test "a rehearsal is counted from the disaster, and clearing the box doesn't alter it" {
  tab = open_with(hosted(30), address: "/?system=Records")
  tab.click("Record a rehearsal")
  expect tab.has_text(css("dialog"), "Count from the disaster")
  tab.type("Time taken", "5 h")
  tab.click("Save")
  expect returns(tab, "Records Viewer") == ["5 h", "5 h 20 min"]
  edit_system(tab, "Records", () => tab.click(supplier_box))
  expect tab.texts(css("#rehearsals li b")) == ["5 h"]
  expect returns(tab, "Records Viewer") == ["5 h 30 min", "5 h 50 min"]
}
