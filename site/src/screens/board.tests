import test_tabs { css, open_tab }

with test_tabs

test "each promise shows what was promised, what's possible and the gap" {
  tab = open_tab("/")
  expect tab.texts(css(".promise h2")) == [
    "Pharmacy Drug dispensing", "Emergency Patient records", "Laboratory Lab results",
    "Finance Payroll", "Radiology X-ray viewer", "Emergency Phones and paging",
    "Intensive care Bedside monitors", "Surgery Blood bank", "Outpatients Patient records",
  ]
  expect tab.texts(css(".promise > .figures dd")).chunks(3).map(row => row.join(" | ")) == [
    "2 h | 6 h | 4 h", "4 h | 7 h | 3 h", "5 h | 3 h 20 min | 1 h 40 min",
    "3 d | Blocked | No trim will do", "6 h | Unknown | Unknown", "1 h | 55 min | 5 min",
    "1 h | 45 min | 15 min", "4 h | 3 h 50 min | 10 min", "8 h | 7 h | 1 h",
  ]
  expect tab.texts(css(".promise > .figures div:last-child dt"))[1..3]
    == ["Must be trimmed", "To spare"]
}

test "the list can be narrowed to one standing" {
  tab = open_tab("/")
  tab.click("Can’t tell 1")
  expect tab.texts(css(".promise h2")) == ["Radiology X-ray viewer"]
  tab.click("Kept 4")
  expect tab.texts(css(".promise header .badge")) == ["Kept", "Kept", "Kept", "Kept"]
  tab.click("All 9")
  expect tab.count(css(".promise")) == 9
}
