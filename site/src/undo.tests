// Undo and Redo, by themselves, beside another tab and during a what-if.
import json
import test_tabs { BrowserTab, css, open_tab }
import ./hospital { ward }
import ./planner { first_promise, open_with, slide }

with test_tabs

test "the keys undo and redo, but not behind an open form" {
  tab = open_tab("/")
  tab.click("Remove Finance’s promise about Payroll")
  tab.click("Remove it")
  tab.click("Add a promise")
  tab.press_in("Cancel", "ctrl+z")
  tab.click("Cancel")
  expect tab.count(css(".promise")) == 8
  tab.press("ctrl+z")
  expect tab.count(css(".promise")) == 9
  tab.press("ctrl+shift+z")
  expect tab.count(css(".promise")) == 8
}

test "undo takes back the last 200 changes" {
  set_time_limit(120s)
  tab = open_with(ward([("App", 1, :unknown, "")], 60, none), address: "/?screen=departments")
  for number in 1..=201 {
    tab.click(css("article header button:first-of-type"))
    tab.type("Name", "Ward {number}")
    tab.click("Save")
  }

  for _ in 0..200 { tab.click("Undo") }
  expect tab.texts(css("article h2")) == ["Ward 1"] and tab.is_disabled("Undo")
}

test "changes that couldn't be saved can be undone, and are saved with the next that can" {
  tab = open_tab("/?screen=departments")
  for name in ["Ward 1", "Ward 2", "Ward 3", "Ward 4"] {
    tab.set_storage_full(name is "Ward 2" | "Ward 3")
    tab.click("Add a department")
    tab.type("Name", name)
    tab.click("Save")
    if name == "Ward 3" { tab.click("Undo") }
  }

  tab.reload()
  expect tab.texts(css("article h2"))[8..] == ["Ward 1", "Ward 2", "Ward 4"]
}

test "undo doesn't erase another tab's work that this one hasn't heard of" {
  tab = open_tab("/")
  tab.click("Remove Finance’s promise about Payroll")
  tab.click("Remove it")
  theirs = json.encode(ward([("App", 1, :unknown, "")], 60, none).records())
  tab.store(:local, "register", theirs, is_heard: false)
  tab.click("Undo")
  expect tab.stored(:local, "register") == theirs
  expect tab.texts(css(".promise h2")) == ["Ward App"] and tab.is_disabled("Undo")
}

test "no button that replaces the register erases work that the tab hasn't heard of" {
  tab = open_tab("/")
  for promise in ["Finance’s promise about Payroll", "Surgery’s promise about Blood bank"] {
    tab.click("Remove {promise}")
    tab.click("Remove it")
  }

  button = each("Undo", "Redo", "start your own register")
  if button != "Undo" {
    for _ in 0..2 { tab.click("Undo") }
  }

  theirs = json.encode(ward([("App", 1, :unknown, "")], 60, none).records())
  tab.store(:local, "register", theirs, is_heard: false)
  tab.click(button)
  expect tab.stored(:local, "register") == theirs
}

fn undo(tab: BrowserTab, by_keys: Bool) {
  if by_keys { tab.press("ctrl+z") } else { tab.click("Undo") }
}

// The headline, whether a what-if is on, and how long Intensive care waits for its monitors.
fn situation(tab: BrowserTab) -> (Text, Bool, Text) {
  monitors = tab.texts(css(`.promise:has(h2 [href$="=monitors"]) dd`))
  (tab.texts(css("h1"))[0], tab.is_visible(css(".banner")), monitors[1])
}

test "undo ends a what-if, and leaves the rehearsal that was recorded before it" {
  by_keys = each(false, true)
  tab = open_tab("/?system=monitors")
  tab.click("Record a rehearsal")
  tab.type("Time taken", "2 h")
  tab.click("Save")
  tab.click(css("nav a", text: "Promises"))
  expect situation(tab) == ("5 of 9 promises are broken", false, "2 h 30 min")
  slide(tab, "Staff sign-in", "10")
  expect situation(tab) == ("4 of 9 promises are broken", true, "2 h 30 min")
  expect tab.is_focused("Try a restore time for Staff sign-in")
  undo(tab, by_keys)
  expect situation(tab) == ("5 of 9 promises are broken", false, "2 h 30 min")
  undo(tab, by_keys)
  expect situation(tab) == ("4 of 9 promises are broken", false, "45 min")
  tab.click("Redo")
  expect situation(tab) == ("5 of 9 promises are broken", false, "2 h 30 min")
}

test "one undo ends a whole what-if, even with no change to take back" {
  tab = open_tab("/")
  expect tab.is_disabled("Undo")
  slide(tab, "Staff sign-in", "60")
  slide(tab, "Clinical database", "45")
  expect tab.is_enabled("Undo")
  undo(tab, each(false, true))
  expect first_promise(tab) == ["2 h", "6 h", "4 h"] and not tab.is_visible(css(".banner"))
  expect tab.is_disabled("Undo") and tab.is_disabled("Redo")
}

type Move = record | try_faster | back_to_record | undo(by_keys: Bool) | redo(by_keys: Bool)
type Moves = List<Move> where it.size <= 24

// The model is the list of the times that App has been promised in, with a place in that list.
test "undo and redo agree with a plain list, among changes and what-ifs" (moves: Moves) {
  set_time_limit(120s)
  register = ward([("App", 300, :keeps_no_data, "")], 1, none)
  tab = open_with(register)
  var promised: List<Int> = [1], at = 0, is_what_if = false
  for number, move in moves {
    match move {
      :record => {
        tab.click("Edit Ward’s promise about App")
        tab.type("Back within", "{number + 2} min")
        tab.click("Save")
        promised.truncate(at + 1)
        promised.push(number + 2)
        (at, is_what_if) = (at + 1, false)
      }
      :try_faster => {
        slide(tab, "App", "60")
        is_what_if = true
      }
      :back_to_record => {
        if is_what_if { tab.click("Back to the record") }
        is_what_if = false
      }
      :undo(by_keys) => {
        undo(tab, by_keys or tab.is_disabled("Undo"))
        if not is_what_if and at > 0 { at -= 1 }
        is_what_if = false
      }
      :redo(by_keys) => {
        if by_keys or tab.is_disabled("Redo") {
          tab.press("ctrl+shift+z")
        } else {
          tab.click("Redo")
        }

        (at, is_what_if) = (min(at + 1, promised.size - 1), false)
      }
    }

    expect first_promise(tab)[..2] == ["{promised[at]} min", if is_what_if { "1 h" } else { "5 h" }]
    expect tab.is_visible(css(".banner")) == is_what_if
    expect tab.is_enabled("Undo") == (is_what_if or at > 0)
    expect tab.is_enabled("Redo") == (at < promised.size - 1)
  }

  tab.reload()
  expect first_promise(tab)[..2] == ["{promised[at]} min", "5 h"]
}
