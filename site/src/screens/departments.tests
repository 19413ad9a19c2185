import test_tabs { css, open_tab }
import ../planner { problem }

with test_tabs

test "each department lists its own promises" {
  tab = open_tab("/?screen=departments")
  expect tab.texts(css("article:first-child h2, article:first-child li")) == [
    "Emergency",
    "Patient records Promised in 4 h, back after 7 h Broken",
    "Phones and paging Promised in 1 h, back after 55 min Kept",
  ]
  expect tab.texts(css("article:nth-child(4) li")) == [
    "Lab results Promised in 5 h, back after 3 h 20 min Could lose 4 h of data. The limit is 1 h. Broken",
  ]
}

test "a department can be added, and renamed to a name that's free" {
  tab = open_tab("/?screen=departments")
  tab.click("Add a department")
  tab.type("Name", "Cardiology")
  tab.click("Save")
  expect tab.texts(css("article:first-child")) == ["Cardiology It has been promised nothing."]
  tab.click("Rename Pharmacy")
  tab.type("Name", "cardiology")
  tab.click("Save")
  expect problem(tab) == "That name is already in the register."
  tab.type("Name", "Dispensary")
  tab.click("Save")
  tab.click("Promises")
  expect tab.texts(css(".promise h2"))[0] == "Dispensary Drug dispensing"
}

test "removing a department removes its promises" {
  tab = open_tab("/?screen=departments")
  tab.click("Remove Emergency")
  expect tab.is_visible("2 promises will go with it.")
  tab.click("Remove it")
  tab.click("Promises")
  expect tab.texts(css("h1")) == ["3 of 7 promises are broken"]
}
