import test_tabs { css, open_tab }
import ../hospital { crowded_ward }
import ../planner { figures, first_promise, open_with, slide, sliders }

with test_tabs

test "trimming one chain by all that's asked for uncovers the next" {
  tab = open_tab("/")
  slide(tab, "Staff sign-in", "60")
  expect first_promise(tab) == ["2 h", "2 h 30 min", "30 min"]
  expect tab.texts(css(".what-if label"))[2] == "Core network delays 1 promise 20 min"
  slide(tab, "Clinical database", "45")
  expect first_promise(tab) == ["2 h", "2 h", "0 min"]
  expect tab.texts(css(".banner span"))
    == ["What-if, not recorded. With 2 faster restores, broken promises go from 4 to 2."]
  tab.click("Back to the record")
  expect first_promise(tab) == ["2 h", "6 h", "4 h"] and not tab.is_visible(css(".banner"))
}

test "a what-if is marked wherever it shows, and is never saved" {
  tab = open_tab("/")
  slide(tab, "Staff sign-in", "60")
  tab.click("Systems")
  tab.click("Staff sign-in")
  expect tab.texts(css("#figures dd"))[..2] == ["1 h", "a what-if; the record says 5 h"]
  expect tab.is_visible(css(".banner"))
  expect tab.stored(:local, "register") is none
  tab.reload()
  expect figures(tab)[0] == "5 h"
}

test "a what-if ends when its slider goes back, or when the record changes in any tab" {
  tab = open_tab("/")
  slide(tab, "Staff sign-in", "60")
  slide(tab, "Staff sign-in", "300")
  expect not tab.is_visible(css(".banner"))

  slide(tab, "Staff sign-in", "60")
  other = open_tab("/?system=sign-in")
  other.click("Remove the rehearsal of 5 h on Sep 22, 2026")
  other.click("Remove it")
  expect first_promise(tab)[1] == "4 h 30 min"

  slide(tab, "Staff sign-in", "60")
  tab.click("Remove Finance’s promise about Payroll")
  tab.click("Remove it")
  expect first_promise(tab)[1] == "4 h 30 min"
}

test "a slider stays where it is while it's dragged" {
  tab = open_tab("/")
  before = tab.bounding_box("Try a restore time for Staff sign-in")
  slide(tab, "Staff sign-in", "85")
  expect tab.bounding_box("Try a restore time for Staff sign-in") == before
}

test "a change that's made during a what-if doesn't save the what-if with it" {
  tab = open_tab("/")
  slide(tab, "Staff sign-in", "60")
  tab.click("Remove Finance’s promise about Payroll")
  tab.click("Remove it")
  slide(tab, "Staff sign-in", "60")
  tab.click("Undo")
  expect not tab.is_visible(css(".banner"))
  tab.reload()
  expect first_promise(tab) == ["2 h", "6 h", "4 h"]
}

test "a what-if is marked on every screen" {
  tab = open_tab("/")
  slide(tab, "Staff sign-in", "60")
  for screen in ["Timeline", "Map", "Systems", "Departments", "Promises"] {
    tab.click(screen)
    expect tab.has_text(css(".banner"), "What-if, not recorded.")
  }
}

test "a restore that's far too slow gets a slider, however many chains are late" {
  tab = open_with(crowded_ward())
  expect tab.texts(css(".what-if label"))[..2]
    == ["Disk delays 1 promise 1 h 40 min", "Sign-in delays 1 promise 1 h 35 min"]
}

test "the example has six sliders, which keep their order when one is dragged" {
  tab = open_tab("/")
  names: List<Text> = [
    "Staff sign-in", "Patient records", "Core network", "Drug dispensing", "Clinical database",
    "Storage array",
  ]
  expect sliders(tab) == names
  slide(tab, "Staff sign-in", "240")
  expect tab.texts(css(".banner span"))
    == ["What-if, not recorded. With 1 faster restore, broken promises stay at 4."]
  expect first_promise(tab) == ["2 h", "5 h", "3 h"]
  expect sliders(tab) == names
}
