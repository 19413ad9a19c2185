import clock { FakeClock }
import test_tabs { css, open_tab }
import time
import ../hospital { ward, with_repeats }
import ../planner {
  Source, choose, drop_copy, figures, open_copy, open_from, open_with, problem, slide,
}
import ../rules/minutes { Minutes }
import ../rules/system { Rehearsal, SystemId }

with test_tabs

test "a saved copy opens in another browser, and that can be undone" {
  mine = open_with(ward([("App", 90, :unknown, "")], 60, none))
  choose(mine, "Save a copy")
  theirs = open_tab("/", browser: "colleague")
  open_copy(theirs, mine.downloads()[0].body)
  expect theirs.texts(css(".promise h2")) == ["Ward App"]
  theirs.click("Undo")
  expect theirs.count(css(".promise")) == 9
}

test "a file that can't be used changes nothing" {
  tab = open_tab("/")
  open_copy(tab, [0xff, 0x00, 0xfe])
  expect problem(tab) == "That isn’t a text file."
  drop_copy(tab, "\{}")
  expect problem(tab).starts_with("That isn’t a register that this page can read")
  expect tab.is_disabled("Undo")
}

test "the spreadsheet has what's recorded, even during a what-if" {
  tab = open_tab("/")
  slide(tab, "Staff sign-in", "60")
  choose(tab, "Export the promises as CSV")
  lines = tab.downloads()[0].text().lines().map(line => Text(line))
  expect lines.size == 10
  expect lines[1]
    == "Pharmacy,Drug dispensing,Broken,2 h,6 h,4 h,Server room power > Core network > Staff sign-in > Drug dispensing,1 h,15 min,,,Staff sign-in (backed up every 24 h)"
  expect lines[3].ends_with("Lab results,1 h,4 h,3 h,Lab results (backed up every 4 h),")
  expect lines[4].contains(`3 d,Blocked,No trim will do,"Circle: Password vault, Backup console"`)
  expect lines[5].contains("6 h,Unknown,,No restore time: Image archive")
}

test "starting over asks first if there's work to lose" {
  tab = open_with(ward([("App", 90, :unknown, "")], 60, none))
  choose(tab, "Load the example")
  tab.click("Cancel")
  expect tab.count(css(".promise")) == 1
  choose(tab, "Load the example")
  tab.click("Replace it")
  expect tab.count(css(".promise")) == 9
  choose(tab, "Start an empty register")
  expect tab.count(css(".promise")) == 0
}

test "a file with two systems of one name, and two promises that are alike, isn't opened" {
  tab = open_from(:file, with_repeats)
  expect problem(tab) == "It has two systems named A."
  expect tab.is_disabled("Undo")
}

test "a copy has what's recorded, even during a what-if" {
  tab = open_tab("/")
  slide(tab, "Staff sign-in", "60")
  choose(tab, "Save a copy")
  expect tab.is_visible(css(".banner"))
  expect tab.downloads()[0].text() == register_file.write(example.hospital())
}

test "opening a copy asks first if there's work to lose" {
  tab = open_with(ward([("App", 90, :unknown, "")], 60, none))
  open_copy(tab, register_file.write(Register()))
  expect tab.texts(css(".promise h2")) == ["Ward App"]
  tab.click(css(".confirm button", text: "Cancel"))
  expect tab.texts(css(".promise h2")) == ["Ward App"] and tab.is_disabled("Undo")

  drop_copy(tab, register_file.write(example.hospital()))
  tab.click("Replace it")
  expect tab.count(css(".promise")) == 9 and tab.count(css("dialog")) == 0
}

test "a copy and a spreadsheet are named for the day that they're saved" {
  tab = open_tab("/")
  choose(tab, "Save a copy")
  choose(tab, "Export the promises as CSV")
  expect tab.downloads().map(it => it.name)
    == ["recovery-register-2027-03-01.json", "recovery-promises-2027-03-01.csv"]
}

test "the spreadsheet is marked as UTF-8" {
  tab = open_tab("/")
  choose(tab, "Export the promises as CSV")
  expect tab.downloads()[0].body.starts_with("\u{feff}Department,")
}

// Ward was promised App in 2 h. Each row is the date of a rehearsal, and how long it took.
fn copy_with_rehearsals(rows: [(Str, Minutes)]) -> Text {
  var register = ward([("App", 10, :unknown, "")], 120, none)
  for (held_on, took) in rows {
    date = time.Date.parse(held_on) else panic("the test's dates are valid")
    register.add_rehearsal(SystemId("App"), Rehearsal { date, took })
  }

  register_file.write(register)
}

test "a good copy opens on a computer that thinks it's 2020"
    with Clock = FakeClock { ms: 1_577_880_000_000 } {
  saved = copy_with_rehearsals([("2026-11-02", 90), ("2026-05-04", 180)])
  tab = open_tab("/")
  open_copy(tab, saved)
  expect problem(tab) == ""
  expect tab.texts(css(".promise .figures dd")) == ["2 h", "1 h 30 min", "30 min"]
  expect tab.texts(css(".promise header .badge")) == ["Kept"]
  for link in ["Promises", "Timeline", "Map", "Systems", "Departments", "App"] {
    tab.click(css("nav a, .future-dates a", text: link))
    expect tab.has_text(css(".future-dates"), "today is Jan 1, 2020")
    expect tab.texts(css(".future-dates a")) == ["App"]
  }

  expect tab.texts(css("#rehearsals li"))
    == ["1 h 30 min on Nov 2, 2026 Counts Future date", "3 h on May 4, 2026 Future date"]
  choose(tab, "Save a copy")
  expect tab.downloads()[0].text() == saved
}

test "a copy gets a warning for as long as it has a rehearsal after tomorrow" {
  tab = open_tab("/?system=App")
  open_copy(tab, copy_with_rehearsals([("2027-03-02", 90)]))
  expect tab.texts(css("#rehearsals li")) == ["1 h 30 min on Mar 2, 2027 Counts"]
  expect not tab.is_visible(css(".future-dates"))

  open_copy(tab, copy_with_rehearsals([("2027-03-03", 90)]))
  expect problem(tab) == ""
  tab.click("Replace it")
  expect tab.is_visible(css(".future-dates"))
  tab.reload()
  expect tab.is_visible(css(".future-dates"))
  tab.click("Remove the rehearsal of 1 h 30 min on Mar 3, 2027")
  tab.click("Remove it")
  expect not tab.is_visible(css(".future-dates"))
  tab.click("Undo")
  expect tab.is_visible(css(".future-dates"))
}

const db_twice = `
  {"systems": {
    "app": {"name": "App", "estimate": 10, "requires": ["db", "net", "db"]},
    "net": {"name": "Net", "estimate": 5},
    "db": {"name": "Db", "estimate": 200}
  }}
  `

test "a requirement that's listed twice is taken as one, with no notice" {
  tab = open_from(each(Source.all), db_twice, address: "/?screen=systems")
  expect tab.texts(css("tbody tr:first-child > *"))[..2] == ["App", "Db, Net"]
  expect tab.count(css(".alert")) == 0
  tab.click("App")
  expect tab.texts(css(".neighbors a")) == ["Db", "Net"]
  expect figures(tab)[1] == "3 h 30 min"
  choose(tab, "Save a copy")
  expect tab.downloads()[0].text().words().list().join("").contains(`"requires":["db","net"]`)
}
