import test_tabs { BrowserTab, css, open_tab }
import ../hospital { crowded_ward, ward }
import ../planner { figures, open_with, sliders }

with test_tabs

fn slide(tab: BrowserTab, name: Str, length: Str) {
  tab.type("Try a restore time for {name}", length)
}

fn first_promise(tab: BrowserTab) -> List<Text> { tab.texts(css(".promise:first-child dd")) }

test "trimming one chain by all that's asked for uncovers the next" {
  tab = open_tab("/")
  slide(tab, "Staff sign-in", "60")
  expect first_promise(tab) == ["2 h", "2 h 30 min", "30 min"]
  expect tab.texts(css(".what-if label"))[2] == "Core network delays 1 promise 20 min"
  slide(tab, "Clinical database", "45")
  expect first_promise(tab) == ["2 h", "2 h", "0 min"]
  expect tab.texts(css(".banner span"))
    == ["What-if, not recorded. With 2 faster restores, broken promises go from 4 to 2."]
  tab.click("Back to the record")
  expect first_promise(tab) == ["2 h", "6 h", "4 h"] and not tab.is_visible(css(".banner"))
}

test "a trial is marked wherever it shows, and is never saved" {
  tab = open_tab("/")
  slide(tab, "Staff sign-in", "60")
  tab.click("Systems")
  tab.click("Staff sign-in")
  expect tab.texts(css("#figures dd"))[..2] == ["1 h", "a what-if; the record says 5 h"]
  expect tab.is_visible(css(".banner"))
  expect tab.stored(:local, "register") is none
  tab.reload()
  expect figures(tab)[0] == "5 h"
}

test "a trial ends when its slider goes back, or when the record changes in any tab" {
  tab = open_tab("/")
  slide(tab, "Staff sign-in", "60")
  slide(tab, "Staff sign-in", "300")
  expect not tab.is_visible(css(".banner"))

  slide(tab, "Staff sign-in", "60")
  other = open_tab("/?system=sign-in")
  other.click("Remove the rehearsal of 5 h on Sep 22, 2026")
  other.click("Remove it")
  expect first_promise(tab)[1] == "4 h 30 min"

  slide(tab, "Staff sign-in", "60")
  tab.click("Remove Finance’s promise about Payroll")
  tab.click("Remove it")
  expect first_promise(tab)[1] == "4 h 30 min"
}

test "gaps are listed even if no promise depends on them" {
  tab = open_with(
    ward([("App", 1, :keeps_no_data, ""), ("Loop", none, :unknown, "Loop")], 60, none)
  )
  expect tab.texts(css("h1")) == ["Every promise is kept"]
  expect tab.texts(css(".gaps p")) == [
    "A circle. Loop requires itself.",
    "No restore time. Estimate or rehearse Loop.",
    "No backup interval. Ask about Loop.",
  ]
}

test "a slider stays where it is while it's dragged" {
  tab = open_tab("/")
  before = tab.bounding_box("Try a restore time for Staff sign-in")
  slide(tab, "Staff sign-in", "85")
  expect tab.bounding_box("Try a restore time for Staff sign-in") == before
}

test "a change that's made during a trial doesn't save the trial with it" {
  tab = open_tab("/")
  slide(tab, "Staff sign-in", "60")
  tab.click("Remove Finance’s promise about Payroll")
  tab.click("Remove it")
  slide(tab, "Staff sign-in", "60")
  tab.click("Undo")
  expect not tab.is_visible(css(".banner"))
  tab.reload()
  expect first_promise(tab) == ["2 h", "6 h", "4 h"]
}

test "a trial is marked on every screen" {
  tab = open_tab("/")
  slide(tab, "Staff sign-in", "60")
  for screen in ["Timeline", "Map", "Systems", "Departments", "Promises"] {
    tab.click(screen)
    expect tab.has_text(css(".banner"), "What-if, not recorded.")
  }
}

test "a restore that's far too slow gets a slider, however many chains are late" {
  tab = open_with(crowded_ward())
  expect tab.texts(css(".what-if label"))[..2]
    == ["Disk delays 1 promise 1 h 40 min", "Sign-in delays 1 promise 1 h 35 min"]
}

fn undo(tab: BrowserTab, by_keys: Bool) {
  if by_keys { tab.press("ctrl+z") } else { tab.click("Undo") }
}

// The headline, whether a what-if is on, and how long Intensive care waits for its monitors.
fn situation(tab: BrowserTab) -> (Text, Bool, Text) {
  monitors = tab.texts(css(`.promise:has(h2 [href$="=monitors"]) dd`))
  (tab.texts(css("h1"))[0], tab.is_visible(css(".banner")), monitors[1])
}

test "undo ends a what-if, and leaves the rehearsal that was recorded before it" {
  by_keys = each(false, true)
  tab = open_tab("/?system=monitors")
  tab.click("Record a rehearsal")
  tab.type("Time taken", "2 h")
  tab.click("Save")
  tab.click(css("nav a", text: "Promises"))
  expect situation(tab) == ("5 of 9 promises are broken", false, "2 h 30 min")
  slide(tab, "Staff sign-in", "10")
  expect situation(tab) == ("4 of 9 promises are broken", true, "2 h 30 min")
  expect tab.is_focused("Try a restore time for Staff sign-in")
  undo(tab, by_keys)
  expect situation(tab) == ("5 of 9 promises are broken", false, "2 h 30 min")
  undo(tab, by_keys)
  expect situation(tab) == ("4 of 9 promises are broken", false, "45 min")
  tab.click("Redo")
  expect situation(tab) == ("5 of 9 promises are broken", false, "2 h 30 min")
}

test "one undo ends a whole what-if, even with no change to take back" {
  tab = open_tab("/")
  expect tab.is_disabled("Undo")
  slide(tab, "Staff sign-in", "60")
  slide(tab, "Clinical database", "45")
  expect tab.is_enabled("Undo")
  undo(tab, each(false, true))
  expect first_promise(tab) == ["2 h", "6 h", "4 h"] and not tab.is_visible(css(".banner"))
  expect tab.is_disabled("Undo") and tab.is_disabled("Redo")
}

type Move = record | try_faster | back_to_record | undo(by_keys: Bool) | redo(by_keys: Bool)
type Moves = List<Move> where it.size <= 24

// The model is the list of the times that App has been promised in, with a place in that list.
test "undo and redo agree with a plain list, among changes and what-ifs" (moves: Moves) {
  set_time_limit(120s)
  register = ward([("App", 300, :keeps_no_data, "")], 1, none)
  tab = open_with(register)
  var promised: List<Int> = [1], at = 0, is_trying = false
  for number, move in moves {
    match move {
      :record => {
        tab.click("Edit Ward’s promise about App")
        tab.type("Back within", "{number + 2} min")
        tab.click("Save")
        promised.truncate(at + 1)
        promised.push(number + 2)
        (at, is_trying) = (at + 1, false)
      }
      :try_faster => {
        slide(tab, "App", "60")
        is_trying = true
      }
      :back_to_record => {
        if is_trying { tab.click("Back to the record") }
        is_trying = false
      }
      :undo(by_keys) => {
        undo(tab, by_keys or tab.is_disabled("Undo"))
        if not is_trying and at > 0 { at -= 1 }
        is_trying = false
      }
      :redo(by_keys) => {
        if by_keys or tab.is_disabled("Redo") {
          tab.press("ctrl+shift+z")
        } else {
          tab.click("Redo")
        }

        (at, is_trying) = (min(at + 1, promised.size - 1), false)
      }
    }

    expect first_promise(tab)[..2] == ["{promised[at]} min", if is_trying { "1 h" } else { "5 h" }]
    expect tab.is_visible(css(".banner")) == is_trying
    expect tab.is_enabled("Undo") == (is_trying or at > 0)
    expect tab.is_enabled("Redo") == (at < promised.size - 1)
  }

  tab.reload()
  expect first_promise(tab)[..2] == ["{promised[at]} min", "5 h"]
}

test "the example has six sliders, which keep their order when one is dragged" {
  tab = open_tab("/")
  names: List<Text> = [
    "Staff sign-in", "Patient records", "Core network", "Drug dispensing", "Clinical database",
    "Storage array",
  ]
  expect sliders(tab) == names
  slide(tab, "Staff sign-in", "240")
  expect tab.texts(css(".banner span"))
    == ["What-if, not recorded. With 1 faster restore, broken promises stay at 4."]
  expect first_promise(tab) == ["2 h", "5 h", "3 h"]
  expect sliders(tab) == names
}
