import test_tabs { css, open_tab }
import ../planner { supplier_rows }

with test_tabs

test "the first visit shows the example hospital, and says that it's made up" {
  tab = open_tab("/")
  expect tab.texts(css("h1")) == ["4 of 9 promises are broken"]
  expect tab.has_text(css(".example"), "This is a made-up hospital")
}

test "the example's sign-in is running only for two systems, and their three cards say so" {
  tab = open_tab("/")
  expect tab.texts(css(".promise:has(.not-counted) h2"))
    == ["Pharmacy Drug dispensing", "Emergency Patient records", "Outpatients Patient records"]
  expect tab.texts(css(".not-counted a")) == ["Staff sign-in", "Staff sign-in", "Staff sign-in"]
  tab.click("Map")
  expect tab.count(css(".map .beads")) == 2
  for name in ["Drug dispensing", "Patient records"] {
    expect tab.attribute(css(".beads + [data-link=\"Staff sign-in → {name}\"]"), "data-kind")
      == "late"
  }
}

test "the made-up hospital has no supplier" {
  tab = open_tab("/")
  expect tab.texts(css("h1")) == ["4 of 9 promises are broken"]
  expect supplier_rows(tab).is_empty() and tab.count(css(".row-link")) == 16
}

test "a newcomer can start an empty register and go back to the example, with no question asked" {
  tab = open_tab("/")
  tab.click("start your own register")
  expect tab.texts(css("h1")) == ["Can you keep your recovery promises?"]
  tab.click("Departments")
  expect tab.is_visible("No departments are recorded yet.")
  tab.click("Promises")
  tab.click("See an example")
  expect tab.texts(css("h1")) == ["4 of 9 promises are broken"] and tab.count(css("dialog")) == 0
}
