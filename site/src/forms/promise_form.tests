import test_tabs { BrowserTab, css, open_tab, role }
import ../planner { problem }

with test_tabs

fn promise(tab: BrowserTab, department: Str, system: Str, back_within: Str) {
  tab.click("Add a promise")
  tab.type("Department", department)
  tab.type("System", system)
  tab.type("Back within", back_within)
  tab.click("Save")
}

test "a promise to a new department adds both, as one step to undo" {
  tab = open_tab("/")
  promise(tab, "Maternity", "Phones and paging", "50 min")
  expect tab.texts(css(".promise:first-child h2")) == ["Maternity Phones and paging"]
  expect tab.texts(css(".promise:first-child dd")) == ["50 min", "55 min", "5 min"]
  tab.click("Departments")
  expect tab.is_visible("Maternity")
  tab.click("Undo")
  expect not tab.is_visible("Maternity") and tab.is_disabled("Undo")
}

test "on a system's page the system is chosen already, and a department can be picked" {
  tab = open_tab("/?system=storage")
  tab.click("Add a promise")
  tab.type("Department", "sur")
  tab.click(role(:option, "Surgery"))
  tab.type("Back within", "1 h")
  tab.click("Save")
  expect tab.texts(css(".promise h2")) == ["Surgery Storage array"]
}

test "a promise needs a department and a system, and can't repeat another" {
  tab = open_tab("/")
  for (department, system, message) in [
    (" ", "Payroll", "Name the department."),
    ("Finance", "Choose a system", "Choose a system."),
    ("FINANCE", "Payroll", "That department already has a promise about that system."),
  ] {
    promise(tab, department, system, "1 h")
    expect problem(tab) == message
    tab.click("Cancel")
  }

  expect tab.is_disabled("Undo")
}

test "a promise can be renegotiated, and removed" {
  tab = open_tab("/")
  tab.click("Edit Pharmacy’s promise about Drug dispensing")
  expect tab.value("Loses at most") == "1 h"
  tab.type("Back within", "6 h")
  tab.click("Save")
  expect tab.texts(css("h1")) == ["3 of 9 promises are broken"]
  tab.click("Remove Finance’s promise about Payroll")
  tab.click("Remove it")
  expect tab.texts(css("h1")) == ["2 of 8 promises are broken"]
}

test "a limit on data loss can be added to a promise, and taken off" {
  tab = open_tab("/?system=blood")
  for (limit, standing) in [("3 h", "Broken"), ("", "Kept")] {
    tab.click("Edit Surgery’s promise about Blood bank")
    tab.type("Loses at most", limit)
    tab.click("Save")
    expect tab.texts(css(".promise header .badge")) == [standing]
  }
}

test "a form that was left open doesn't split a department that another tab has renamed" {
  (first, second) = (open_tab("/"), open_tab("/?screen=departments"))
  first.click("Edit Pharmacy’s promise about Drug dispensing")
  second.click("Rename Pharmacy")
  second.type("Name", "Dispensary")
  second.click("Save")
  first.click("Save")
  expect second.texts(css("article:first-child h2, article:first-child a"))
    == ["Dispensary", "Drug dispensing"]
  expect not second.is_visible("Pharmacy")
}

test "a half-filled form stays when another tab's change takes its card off the list" {
  (first, second) = (open_tab("/"), open_tab("/?system=sign-in"))
  first.click("Broken 4")
  first.click("Edit Emergency’s promise about Patient records")
  first.type("Back within", "3 h")
  second.click("Record a rehearsal")
  second.type("Time taken", "9 min")
  second.click("Save")
  expect first.value("Back within") == "3 h"
  first.click("Save")
  expect first.texts(css(".promise:nth-child(2) > .figures dd")) == ["3 h", "3 h 30 min", "30 min"]
}
