import test_tabs { css, open_tab }

test "the first visit shows the example hospital" with test_tabs {
  tab = open_tab("/")
  expect tab.texts(css("h1")) == ["4 of 9 promises are broken"]
}
