import test_tabs { BrowserTab, css, open_tab }
import ../hospital { open_with, problem, ward, with_repeats }

with test_tabs

fn choose(tab: BrowserTab, item: Str) {
  tab.click("File")
  tab.click(item)
}

fn open_file(tab: BrowserTab, contents: [u8]) {
  tab.add_file("copy.json", "application/json", contents)
  tab.drop_files(css(".drop-zone"), ["copy.json"])
}

test "a saved copy opens in another browser, and that can be undone" {
  mine = open_with(ward([("App", 90, :unknown, "")], 60, none))
  choose(mine, "Save a copy")
  theirs = open_tab("/", browser: "colleague")
  choose(theirs, "Open a copy…")
  open_file(theirs, mine.downloads()[0].body)
  expect theirs.texts(css(".promise h2")) == ["Ward App"]
  theirs.click("Undo")
  expect theirs.count(css(".promise")) == 9
}

test "a file that can't be used changes nothing" {
  tab = open_tab("/")
  choose(tab, "Open a copy…")
  open_file(tab, [0xff, 0x00, 0xfe])
  expect problem(tab) == "That isn’t a text file."
  open_file(tab, "\{}")
  expect problem(tab).starts_with("That isn’t a register that this page can read")
  expect tab.is_disabled("Undo")
}

test "the spreadsheet has what's recorded, even during a what-if" {
  tab = open_tab("/")
  tab.type("Try a restore time for Staff sign-in", "60")
  choose(tab, "Export the promises as CSV")
  lines = tab.downloads()[0].text().lines().map(line => Text(line))
  expect lines.size == 10
  expect lines[1]
    == "Pharmacy,Drug dispensing,Broken,2 h,6 h,4 h,Server room power > Core network > Staff sign-in > Drug dispensing,1 h,1 h,,"
  expect lines[3].ends_with("Lab results,1 h,4 h,3 h,Lab results (backed up every 4 h)")
  expect lines[4].contains(`3 d,Blocked,No trim will do,"Circle: Password vault, Backup console"`)
  expect lines[5].contains("6 h,Unknown,,No restore time: Image archive")
}

test "starting over asks first if there's work to lose" {
  tab = open_with(ward([("App", 90, :unknown, "")], 60, none))
  choose(tab, "Load the example")
  tab.click("Cancel")
  expect tab.count(css(".promise")) == 1
  choose(tab, "Load the example")
  tab.click("Replace it")
  expect tab.count(css(".promise")) == 9
  choose(tab, "Start an empty register")
  expect tab.count(css(".promise")) == 0
}

test "a file with two systems of one name, and two promises that are alike, isn't opened" {
  tab = open_tab("/")
  choose(tab, "Open a copy…")
  open_file(tab, `{"format": "recovery_promise_register", "register": ` + with_repeats + `}`)
  expect problem(tab) == "It has two systems named A."
  expect tab.is_disabled("Undo")
}

test "a copy has what's recorded, even during a what-if" {
  tab = open_tab("/")
  tab.type("Try a restore time for Staff sign-in", "60")
  choose(tab, "Save a copy")
  expect tab.is_visible(css(".banner"))
  expect tab.downloads()[0].text() == register_file.write(example.hospital())
}

test "opening a copy asks first if there's work to lose" {
  tab = open_with(ward([("App", 90, :unknown, "")], 60, none))
  choose(tab, "Open a copy…")
  open_file(tab, register_file.write(Register()))
  expect tab.texts(css(".promise h2")) == ["Ward App"]
  tab.click(css(".confirm button", text: "Cancel"))
  expect tab.texts(css(".promise h2")) == ["Ward App"] and tab.is_disabled("Undo")

  open_file(tab, register_file.write(example.hospital()))
  tab.click("Replace it")
  expect tab.count(css(".promise")) == 9 and tab.count(css("dialog")) == 0
}

test "the spreadsheet is marked as UTF-8" {
  tab = open_tab("/")
  choose(tab, "Export the promises as CSV")
  expect tab.downloads()[0].body.starts_with("\u{feff}Department,")
}
