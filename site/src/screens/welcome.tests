import test_tabs { css, open_tab }

with test_tabs

test "a newcomer can start an empty register and go back to the example, with no question asked" {
  tab = open_tab("/")
  tab.click("start your own register")
  expect tab.texts(css("h1")) == ["Can you keep your recovery promises?"]
  tab.click("Departments")
  expect tab.is_visible("No departments are recorded yet.")
  tab.click("Promises")
  tab.click("See an example")
  expect tab.texts(css("h1")) == ["4 of 9 promises are broken"] and tab.count(css("dialog")) == 0
}
