import test_tabs { BrowserTab, css, open_tab }
import ../hospital { hosted }
import ../planner {
  add_system, choose, edit_system, figures, open_copy, open_with, pick, problem, returns,
  supplier_box, supplier_rows,
}

with test_tabs

test "a new system waits for what it requires, and is still there after a reload" {
  tab = open_tab("/?screen=systems")
  tab.click("Add a system")
  tab.type("Name", " Theater lists ")
  pick(tab, "Clinical database")
  pick(tab, "Phones and paging")
  tab.type("Estimated restore time", "1h10m")
  tab.type("Backup", "Backed up at an interval")
  tab.type("Backup interval", "2 h")
  tab.click("Save")
  tab.reload()
  expect tab.texts(css("h1")) == ["Theater lists"]
  expect figures(tab) == ["1 h 10 min", "3 h 10 min", "2 h"]
}

test "a mistake is explained, and what was typed stays" {
  tab = open_tab("/?screen=systems")
  tab.click("Add a system")
  tab.click("Save")
  expect problem(tab) == "Give it a name."
  tab.type("Name", "payroll")
  tab.type("Estimated restore time", "2")
  tab.click("Save")
  expect problem(tab) == "Estimated restore time: Add a unit, as in 45 min, 2 h or 1 h 30 min."
  tab.type("Estimated restore time", "")
  tab.click("Save")
  expect problem(tab) == "That name is already in the register."
  expect tab.value("Name") == "payroll" and tab.is_disabled("Undo")
}

test "an edit that changes nothing, or is canceled, leaves nothing to undo" {
  tab = open_tab("/?system=records")
  tab.click("Edit")
  tab.click("Save")
  tab.click("Edit")
  tab.type("Estimated restore time", "1 min")
  tab.click("Cancel")
  tab.click("Edit")
  expect tab.value("Estimated restore time") == "1 h 30 min" and tab.is_disabled("Undo")
}

test "clearing an estimate makes the return unknown, and that can be undone and redone" {
  tab = open_tab("/?system=records")
  tab.click("Edit")
  tab.type("Estimated restore time", "")
  tab.type("Backup", "Not backed up")
  tab.click("Save")
  expect figures(tab) == ["Unknown", "Unknown", "Everything"]
  tab.click("Undo")
  expect figures(tab) == ["1 h 30 min", "7 h", "15 min"]
  tab.click("Redo")
  expect figures(tab) == ["Unknown", "Unknown", "Everything"]
}

test "the form warns of a circle, which is then recorded and gets no time" {
  tab = open_tab("/?system=network")
  tab.click("Edit")
  pick(tab, "Patient records")
  expect tab.is_visible("Patient records relies on this system, so that makes a circle.")
  tab.click("Save")
  expect figures(tab)[1] == "Blocked"
}

test "a removal says what goes with it, and waits for a yes" {
  tab = open_tab("/?system=lab")
  tab.click("Remove")
  expect tab.is_visible("1 system will no longer wait for it. 1 promise will go with it.")
  tab.click("Cancel")
  expect tab.is_disabled("Undo")
  tab.click("Remove")
  tab.click("Remove it")
  tab.click("Blood bank")
  expect figures(tab) == ["30 min", "30 min", "30 min"]
}

test "two tabs keep each other's changes, and neither can undo over the other" {
  (first, second) = (open_tab("/?system=records"), open_tab("/?system=storage"))
  first.click("Edit")
  first.type("Estimated restore time", "1 h")
  second.click("Edit")
  second.type("Backup", "Not backed up")
  second.click("Save")
  first.click("Save")
  expect figures(first) == ["1 h", "6 h 30 min", "Everything"]
  expect second.is_disabled("Undo") and first.is_enabled("Undo")
}

test "a requirement that was typed and never picked isn't silently dropped" {
  tab = open_tab("/?system=lab")
  tab.click("Edit")
  tab.type("Requires", "Staff sign-in")
  tab.press_in("Name", "enter")
  expect problem(tab) == "Requires: Pick “Staff sign-in” from the list, or clear it."
  pick(tab, "Staff sign-in")
  tab.click("Save")
  expect figures(tab)[1] == "6 h 50 min"
}

test "of two tabs that add the same name at once, only the first succeeds" {
  tabs = [open_tab("/?screen=systems"), open_tab("/?screen=systems")]
  for tab in tabs {
    tab.click("Add a system")
    tab.type("Name", "Lifts")
  }

  for tab in tabs { tab.click("Save") }
  expect tabs.map(tab => problem(tab)) == ["", "That name is already in the register."]
}

test "a requirement that another tab has just removed is refused" {
  (first, second) = (open_tab("/?system=blood"), open_tab("/?system=lab"))
  first.click("Edit")
  second.click("Remove")
  second.click("Remove it")
  first.click("Save")
  expect problem(first) == "Something that this refers to is no longer in the register."
}

test "a form that was left open doesn't erase a requirement that another tab has added" {
  (first, second) = (open_tab("/?system=lab"), open_tab("/?system=lab"))
  first.click("Edit")
  second.click("Edit")
  pick(second, "Staff sign-in")
  second.click("Save")
  first.type("Name", "Laboratory results")
  first.click("Save")
  expect figures(second)[1] == "6 h 50 min"
  expect problem(first)
    == "Another tab has changed this since the form was opened. Cancel, and edit it again."
}

fn shown_hint(tab: BrowserTab) -> List<Text> {
  tab.texts(css(`[aria-label="Estimated restore time"] + small`))
}

test "a new system has no supplier until its box is ticked, and the hint follows the box" {
  tab = open_with(hosted(30), address: "/?screen=systems")
  tab.click("Add a system")
  tab.type("Name", "Rota")
  pick(tab, "Network")
  tab.type("Estimated restore time", "1 h")
  expect not tab.is_checked(supplier_box)
  expect shown_hint(tab)
    == ["Count from when all that it requires is up. Leave it blank if nobody knows."]
  tab.click(supplier_box)
  expect shown_hint(tab) == ["Count from the disaster. Leave it blank if nobody knows."]
  tab.click("Save")
  expect figures(tab)[..2] == ["1 h", "1 h"]
  tab.click("Edit")
  expect tab.is_checked(supplier_box) and tab.value("Estimated restore time") == "1 h"
}

test "a rehearsed system's hint says where to count from too, and the keyboard ticks the box" {
  tab = open_tab("/?system=sign-in")
  tab.click("Edit")
  rehearsed = "This system has been rehearsed, and its latest rehearsal overrides any estimate."
  expect shown_hint(tab) == ["Count from when all that it requires is up. {rehearsed}"]
  tab.press_in(supplier_box, "space")
  expect shown_hint(tab) == ["Count from the disaster. {rehearsed}"]
  tab.press_in("Name", "enter")
  expect figures(tab)[..2] == ["5 h", "5 h"]
}

test "a form that was left open doesn't tick a box that another tab has cleared" {
  first = open_with(hosted(30), address: "/?system=Records")
  second = open_tab("/?system=Records")
  for tab in [first, second] { tab.click("Edit") }
  second.click(supplier_box)
  for tab in [second, first] { tab.click("Save") }
  expect problem(first).starts_with("Another tab has changed this")
  expect figures(second)[1] == "4 h 30 min"
}

test "a supplier with no time makes the returns unknown" {
  tab = open_with(hosted(30))
  edit_system(tab, "Records", () => tab.type("Estimated restore time", ""))
  expect returns(tab, "Records Viewer") == ["Unknown", "Unknown"]
  tab.click("Promises")
  expect tab.texts(css(".promise header .badge")) == ["Can’t tell", "Can’t tell"]
  expect tab.texts(css(".reason")) == List.filled(2, Text("No restore time is known for Records."))
}

test "a circle through a supplier's system is named, and gets no time" {
  tab = open_with(hosted(30))
  edit_system(tab, "Network", () => pick(tab, "Records"))
  expect returns(tab, "Network Records Viewer") == ["Blocked", "Blocked", "Blocked"]
  expect tab.texts(css("#figures .reason a")).sorted()
    == ["Network", "Network", "Records", "Records"]
}

test "one supplier's time isn't added to another's" {
  tab = open_with(hosted(30))
  add_system(tab, "Link", "1 h", () => tab.click(supplier_box))
  edit_system(tab, "Records", () => pick(tab, "Link"))
  expect figures(tab)[1] == "4 h"
  expect supplier_rows(tab) == ["Link", "Records"]
  tab.click("Link")
  expect figures(tab)[1] == "1 h"
}

test "data loss and Not counted are the same whether the box is ticked or clear" {
  tab = open_with(hosted(30))
  if each(true, false) { edit_system(tab, "Records", () => tab.click(supplier_box)) }
  for (system, interval) in [("Network", "24 h"), ("Records", "15 min")] {
    edit_system(tab, system, () => {
      tab.type("Backup", "Backed up at an interval")
      tab.type("Backup interval", interval)
    })
  }

  tab.click("Edit Emergency’s promise about Records")
  tab.type("Loses at most", "1 h")
  tab.click("Save")
  expect figures(tab)[2] == "24 h" and tab.count(css(".not-counted li")) == 0
  expect tab.texts(css(".weak-backups li")) == ["Network (backed up every 24 h) → Records"]

  edit_system(tab, "Records", () => tab.click("Network, running only"))
  expect figures(tab)[2] == "15 min" and tab.count(css(".weak-backups li")) == 0
  expect tab.texts(css(".not-counted li")) == ["Network (backed up every 24 h)"]
}

test "the box survives a new name, the form of marks, a reload and a saved copy" {
  tab = open_with(hosted(30))
  edit_system(tab, "Records", () => tab.type("Name", "Charts"))
  tab.visit("/?system=Network")
  tab.click("Mark as running only…")
  tab.click("Mark all")
  tab.click("Save")
  tab.reload()
  choose(tab, "Save a copy")
  colleague = open_tab("/", browser: "colleague")
  open_copy(colleague, tab.downloads()[0].body)
  for it in [tab, colleague] {
    expect supplier_rows(it) == ["Charts"] and returns(it, "Records") == ["4 h"]
    it.click("Edit")
    expect it.is_checked(supplier_box) and it.is_checked("Network, running only")
  }
}
