import json
import test_tabs { BrowserTab, css, open_tab }
import ./hospital { problem, ward }

with test_tabs

// One field of one form, and the records that the form shows, with the one that it changes first.
data Edit { address: Text, button: Text, field: Text, typed: Text, shows: List<Text> }

const edits: List<Edit> = [
  edit_of("/?system=lab", "Edit", "Name", "Tests", "lab"),
  edit_of("/?system=lab", "Edit", "Backup", "Not backed up", "lab"),
  edit_of("/?system=blood", "Edit", "Estimated restore time", "9 h", "blood"),
  edit_of("/?system=lab", "Record a rehearsal", "Time taken", "9 h", ""),
  edit_of("/?screen=departments", "Rename Surgery", "Name", "Theaters", "surgery"),
  edit_of("/?screen=departments", "Rename Finance", "Name", "Accounts", "finance"),
  edit_of("/", "Edit Surgery’s promise about Blood bank", "Back within", "1 h", "promise surgery"),
  edit_of(
    "/",
    "Edit Surgery’s promise about Blood bank",
    "Loses at most",
    "1 h",
    "promise surgery",
  ),
]

fn edit_of(address: Str, button: Str, field: Str, typed: Str, shows: Str) -> Edit {
  Edit { address, button, field, typed, shows: shows.words().list().map(word => Text(word)) }
}

fn begin(it: Edit, browser: Str) -> BrowserTab {
  tab = open_tab(it.address, browser: browser)
  tab.click(it.button)
  tab.type(it.field, it.typed)
  tab
}

test "a form that's saved after another tab's change is refused just if it shows what changed" {
  set_time_limit(120s)
  (mine, theirs) = (each(edits), each(edits))

  // Another browser makes the same edits one after the other, to show what should be saved.
  in_turn = begin(theirs, "in turn")
  in_turn.click("Save")

  waiting = begin(mine, "at once")
  begin(theirs, "at once").click("Save")
  waiting.click("Save")
  if theirs.shows.first() is some(changed) and mine.shows.has(changed) {
    expect problem(waiting).starts_with("Another tab has changed this")
  } else {
    begin(mine, "in turn").click("Save")
    expect problem(waiting) == ""
  }

  expect waiting.stored(:local, "register") == in_turn.stored(:local, "register")
}

test "no button that replaces the register erases work that the tab hasn't heard of" {
  tab = open_tab("/")
  for promise in ["Finance’s promise about Payroll", "Surgery’s promise about Blood bank"] {
    tab.click("Remove {promise}")
    tab.click("Remove it")
  }

  button = each("Undo", "Redo", "start your own register")
  if button != "Undo" {
    for _ in 0..2 { tab.click("Undo") }
  }

  theirs = json.encode(ward([("App", 1, :unknown, "")], 60, none).records())
  tab.store(:local, "register", theirs, is_heard: false)
  tab.click(button)
  expect tab.stored(:local, "register") == theirs
}

test "changes that couldn't be saved can be undone, and are saved with the next that can" {
  tab = open_tab("/?screen=departments")
  for name in ["Ward 1", "Ward 2", "Ward 3", "Ward 4"] {
    tab.set_storage_full(name is "Ward 2" | "Ward 3")
    tab.click("Add a department")
    tab.type("Name", name)
    tab.click("Save")
    if name == "Ward 3" { tab.click("Undo") }
  }

  tab.reload()
  expect tab.texts(css("article h2"))[8..] == ["Ward 1", "Ward 2", "Ward 4"]
}
