import json
import test_tabs { BrowserTab, css, open_tab, role }
import ./hospital { ward, with_repeats }
import ./planner { Source, figures, open_from, open_with, problem, returns, supplier_rows }
import ./rules/register { Promise }

with test_tabs

// Each row is the clicks that open a form, one of its fields, what's typed there, and the records
// that the form shows, with the one that it changes first.
type Edit = (Text, Text, Text, Text)

const edits: List<Edit> = [
  ("Systems, App, Edit", "Estimated restore time", "9 h", "app"),
  ("Systems, App, Edit", "Backup", "Not backed up", "app"),
  ("Systems, Base, Edit", "Estimated restore time", "9 h", "base"),
  ("Systems, App, Record a rehearsal", "Time taken", "9 h", ""),
  ("Departments, Rename Ward", "Name", "Theaters", "ward"),
  ("Departments, Rename Finance", "Name", "Accounts", "finance"),
  ("Promises, Edit Ward’s promise about App", "Back within", "2 h", "promise ward"),
  ("Promises, Edit Ward’s promise about App", "Loses at most", "1 h", "promise ward"),
]

fn begin(tab: BrowserTab, it: Edit) {
  (clicks, field, typed, _) = it
  for target in clicks.split_text(", ") { tab.click(target) }
  tab.type(field, typed)
}

test "a form that's saved after another tab's change is refused just if it shows what changed" {
  set_time_limit(120s)
  var small = ward([("App", 1, :unknown, "Base"), ("Base", 1, :unknown, "")], 60, none)
  small.put_department(DepartmentId("finance"), "Finance")

  // Another browser makes the same edits one after the other, to show what should be saved.
  (waiting, other, in_turn) = (open_tab("/"), open_tab("/"), open_tab("/", browser: "in turn"))
  mine = each(edits)
  for theirs in edits {
    for tab in [waiting, in_turn] { tab.store(:local, "register", json.encode(small.records())) }
    begin(waiting, mine)
    for tab in [other, in_turn] {
      begin(tab, theirs)
      tab.click("Save")
    }

    waiting.click("Save")
    if theirs.3.words().list().first() is some(changed) and mine.3.words().list().has(changed) {
      expect problem(waiting).starts_with("Another tab has changed this")
      waiting.click("Cancel")
    } else {
      expect problem(waiting) == ""
      begin(in_turn, mine)
      in_turn.click("Save")
    }

    expect waiting.stored(:local, "register") == in_turn.stored(:local, "register")
  }
}

test "a form that's refused for a change that the tab hadn't heard of works when it's reopened" {
  tab = open_with(ward([("App", 1, :unknown, "")], 60, none), address: "/?system=App")
  tab.click("Edit")
  theirs = ward([("App", 45, :unknown, "")], 60, none)
  tab.store(:local, "register", json.encode(theirs.records()), is_heard: false)
  tab.click("Save")
  expect problem(tab).starts_with("Another tab has changed this")
  tab.click("Cancel")
  tab.click("Edit")
  tab.type("Backup", "Not backed up")
  tab.click("Save")
  expect figures(tab) == ["45 min", "45 min", "Everything"]
}

test "a removal asks just once, even if another tab adds to what goes with it" {
  var small = ward([("App", 1, :unknown, ""), ("Base", 1, :unknown, "")], 60, none)
  tab = open_with(small, address: "/?system=Base")
  tab.click("Remove")
  promise = Promise { department: DepartmentId("ward"), system: SystemId("Base"), back_within: 5 }
  small.put_promise(PromiseId("added"), promise)
  tab.store(:local, "register", json.encode(small.records()))
  tab.click("Remove it")
  expect tab.count(css("dialog")) == 0 and tab.texts(css(".row-link")) == ["App"]
  tab.click("Undo")
  tab.click(css("nav a", text: "Promises"))
  expect tab.texts(css(".promise h2")) == ["Ward Base", "Ward App"]
}

test "a saved register that's damaged is reported, and isn't thrown away" {
  tab = open_from(:browser, "\{\"systems\": 7}")
  expect tab.has_text(role(:alert), "couldn’t be read")
  tab.click("File")
  tab.click("Start an empty register")
  expect tab.stored(:local, "register.unread") == "\{\"systems\": 7}"
}

test "a register that was saved with repeats is mended, and its broken promise stays broken" {
  tab = open_from(:browser, with_repeats)
  expect tab.texts(css(".promise dd")) == ["30 min", "45 min", "15 min"]
  tab.click("Systems")
  expect tab.texts(css(".row-link")) == ["A", "A (2)"]
}

test "the planner is told of a mended register, until it's saved" {
  tab = open_from(:browser, with_repeats, address: "/?screen=departments")
  expect tab.has_text(css("main"), "had repeats")
  tab.click("Rename Ward")
  tab.type("Name", "Ward 1")
  tab.click("Save")
  expect not tab.has_text(css("main"), "had repeats")
}

test "a change that can't be saved is reported" {
  tab = open_tab("/?system=sign-in")
  tab.set_storage_full(true)
  expect not tab.screen().contains("saved")
  tab.click("Remove the rehearsal of 5 h on Sep 22, 2026")
  tab.click("Remove it")
  expect tab.screen().contains("saved")
}

const before_marks = `
  {
    "systems": {
      "app": {
        "name": "Dispensing", "requires": ["sign-in", "db"], "estimate": 30,
        "backup": {"interval": 10}, "rehearsals": []
      },
      "sign-in": {
        "name": "Sign-in", "requires": [], "estimate": 300,
        "backup": {"interval": 1440}, "rehearsals": []
      },
      "db": {
        "name": "Db", "requires": [], "estimate": 60, "backup": {"interval": 15}, "rehearsals": []
      }
    },
    "departments": {"p": "Pharmacy"},
    "promises": {"only": {"department": "p", "system": "app", "back_within": 360, "loss_limit": 60}}
  }
  `

test "a register from before there were marks opens with none, and with no notice" {
  tab = open_from(each(Source.all), before_marks)
  expect tab.texts(css("h1")) == ["1 of 1 promise is broken"] and tab.count(css(".alert")) == 0
  expect tab.texts(css(".loss dd")) == ["1 h", "24 h", "23 h"]
  tab.click("Systems")
  expect tab.texts(css("tbody tr:nth-child(2) > *"))[..2] == ["Dispensing", "Sign-in, Db"]
}

const before_suppliers = `
  {
    "systems": {
      "Network": {
        "name": "Network", "requires": [], "running_only": [], "estimate": 30,
        "backup": "keeps_no_data", "rehearsals": []
      },
      "Records": {
        "name": "Records", "requires": ["Network"], "running_only": [], "estimate": 240,
        "backup": "keeps_no_data", "rehearsals": []
      },
      "Viewer": {
        "name": "Viewer", "requires": ["Records"], "running_only": [], "estimate": 20,
        "backup": "keeps_no_data", "rehearsals": []
      }
    },
    "departments": {"e": "Emergency", "r": "Radiology"},
    "promises": {
      "p": {"department": "e", "system": "Records", "back_within": 240},
      "q": {"department": "r", "system": "Viewer", "back_within": 240}
    }
  }
  `

test "a register from before there were suppliers opens with none, and with no notice" {
  tab = open_from(each(Source.all), before_suppliers)
  expect tab.texts(css("h1")) == ["2 of 2 promises are broken"] and tab.count(css(".alert")) == 0
  expect supplier_rows(tab).is_empty() and returns(tab, "Records") == ["4 h 30 min"]
}
