// What marking a requirement does, from the forms through to the cards and the files.
import csv
import test_tabs { BrowserTab, css, open_tab }
import ./hospital { pharmacy, ward }
import ./planner { Source, choose, figures, open_copy, open_from, open_with }

with test_tabs

fn mark(tab: BrowserTab, system: Str, required: Str) {
  tab.visit("/?system={system}")
  tab.click("Edit")
  tab.click("{required}, running only")
  tab.click("Save")
}

// A system's return and its loss, and how the promise about it stands, if there is one.
fn summary(tab: BrowserTab, system: Str) -> Text {
  tab.visit("/?system={system}")
  (figures(tab)[1..] + tab.texts(css(".promise header .badge"))).join(" | ")
}

fn not_counted(tab: BrowserTab) -> List<Text> { tab.texts(css(".not-counted li")) }

test "a mark keeps the pharmacy's promise and says why, after a reload and in a copy too" {
  var tab = open_with(pharmacy("Sign-in, Db"))
  expect summary(tab, "Dispensing") == "5 h 30 min | 24 h | Broken"
  expect tab.texts(css(".loss dd")) == ["1 h", "24 h", "23 h"] and not_counted(tab).is_empty()
  mark(tab, "Dispensing", "Sign-in")
  if each(true, false) {
    tab.reload()
  } else {
    choose(tab, "Save a copy")
    saved = tab.downloads()[0].body
    tab = open_tab("/", browser: "colleague")
    open_copy(tab, saved)
  }

  expect summary(tab, "Sign-in") == "5 h | 24 h"
  expect summary(tab, "Dispensing") == "5 h 30 min | 15 min | Kept"
  expect not_counted(tab) == ["Sign-in (backed up every 24 h)"]
  expect tab.texts(css("#figures dd")).last() == "backed up every 10 min, but relies on Db"
  expect tab.texts(css(".promise .chain-steps a")) == ["Sign-in", "Dispensing"]
  choose(tab, "Export the promises as CSV")
  expect csv.rows(tab.downloads()[0].text(), ',')[1][10..] == ["", "Sign-in (backed up every 24 h)"]
}

test "a backup is left out only once every chain to it has a mark" {
  tab = open_with(
    ward(
      [
        ("App", 10, :keeps_no_data, "DNS*, Sign-in*, Db"),
        ("Sign-in", 10, :interval(720), "DNS"),
        ("Db", 10, :interval(15), "DNS"),
        ("DNS", 10, :interval(1440), ""),
      ],
      360,
      60,
    )
  )
  expect summary(tab, "App") == "30 min | 24 h | Broken"
  expect tab.texts(css(".weak-backups li")) == ["DNS (backed up every 24 h) → Db → App"]
  expect not_counted(tab) == ["Sign-in (backed up every 12 h)"]

  mark(tab, "Db", "DNS")
  expect summary(tab, "App") == "30 min | 15 min | Kept"
  expect not_counted(tab) == ["DNS (backed up every 24 h)", "Sign-in (backed up every 12 h)"]
  expect summary(tab, "Sign-in") == "20 min | 24 h"
}

test "missing and unknown backups can be left out, but a system's own never is" {
  tab = open_with(
    ward(
      [
        ("App", 10, :interval(30), "Log, Licence"),
        ("Log", 10, :not_backed_up, ""),
        ("Licence", 10, :unknown, ""),
      ],
      360,
      60,
    )
  )
  expect summary(tab, "App") == "20 min | Everything | Broken"
  mark(tab, "App", "Log")
  expect summary(tab, "App") == "20 min | Unknown | Can’t tell"
  expect not_counted(tab) == ["Log (not backed up)"]
  mark(tab, "App", "Licence")
  expect summary(tab, "App") == "20 min | 30 min | Kept"
  expect not_counted(tab) == ["Licence (backup interval unknown)", "Log (not backed up)"]
  tab.click("Promises")
  expect tab.texts(css(".gaps p")) == ["No backup interval. Ask about Licence."]

  tab.visit("/?system=App")
  tab.click("Edit")
  tab.type("Backup", "Not backed up")
  tab.click("Save")
  expect summary(tab, "App") == "20 min | Everything | Broken"
}

const before_marks = `
  {
    "systems": {
      "app": {
        "name": "Dispensing", "requires": ["sign-in", "db"], "estimate": 30,
        "backup": {"interval": 10}, "rehearsals": []
      },
      "sign-in": {
        "name": "Sign-in", "requires": [], "estimate": 300,
        "backup": {"interval": 1440}, "rehearsals": []
      },
      "db": {
        "name": "Db", "requires": [], "estimate": 60, "backup": {"interval": 15}, "rehearsals": []
      }
    },
    "departments": {"p": "Pharmacy"},
    "promises": {"only": {"department": "p", "system": "app", "back_within": 360, "loss_limit": 60}}
  }
  `

test "a register from before there were marks opens with none, and with no notice" {
  tab = open_from(each(Source.all), before_marks)
  expect tab.texts(css("h1")) == ["1 of 1 promise is broken"] and tab.count(css(".alert")) == 0
  expect tab.texts(css(".loss dd")) == ["1 h", "24 h", "23 h"]
  tab.click("Systems")
  expect tab.texts(css("tbody tr:nth-child(2) > *"))[..2] == ["Dispensing", "Sign-in, Db"]
}
