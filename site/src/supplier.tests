// What a supplier's restore does, from the forms through to the cards, the map and the files.
import csv
import test_tabs { BrowserTab, css, open_tab }
import ./hospital { hosted }
import ./planner { Source, choose, figures, open_copy, open_from, open_with, pick, slide, sliders }

with test_tabs

const box = "Restored by a supplier"

fn change(tab: BrowserTab, system: Str, fill_in: fn()) {
  tab.visit("/?system={system}")
  tab.click("Edit")
  fill_in()
  tab.click("Save")
}

fn add(tab: BrowserTab, name: Str, estimate: Str, fill_in: fn()) {
  tab.visit("/?screen=systems")
  tab.click("Add a system")
  tab.type("Name", name)
  tab.type("Estimated restore time", estimate)
  fill_in()
  tab.click("Save")
}

fn returns(tab: BrowserTab, systems: Str) -> List<Text> {
  systems.words().list().map(system => {
    tab.visit("/?system={system}")
    copy figures(tab)[1]
  })
}

// On a system's page: its promise's standing, return and gap, and then its chains.
fn card(tab: BrowserTab) -> List<Text> {
  figures_shown =
    tab.texts(css(".promise header .badge, .promise > .figures > :not(:first-child) > *"))
  steps = tab.texts(css(".promise .chain-steps li")).map(step => step.replace(" estimate", ""))
  [figures_shown.join(" | "), steps.join(" → ")] + tab.texts(css(".also-late li"))
}

test "a supplier's time keeps the promise until the box is cleared, which one Undo takes back" {
  kept: List<Text> = ["Kept | Earliest return | 4 h | To spare | 0 min", "Records 4 h supplier"]
  expect card(open_with(hosted(120), address: "/?system=Records")) == kept
  tab = open_with(hosted(30), address: "/?system=Records")
  expect card(tab) == kept
  change(tab, "Records", () => tab.click(box))
  expect card(tab) == [
    "Broken | Earliest return | 4 h 30 min | Must be trimmed | 30 min",
    "Network 30 min → Records 4 h",
  ]
  tab.click("Undo")
  expect card(tab) == kept and tab.is_disabled("Undo")
}

fn late_arrows(tab: BrowserTab) -> List<Text> {
  tab.click("Map")
  links: List<Text> = ["Network → Records", "Records → Viewer"]
  links.filter(link => tab.attribute(css("[data-link=\"{link}\"]"), "data-kind") == "late")
}

fn exported_chains(tab: BrowserTab) -> List<Text> {
  choose(tab, "Export the promises as CSV")
  rows = csv.rows(tab.downloads()[0].text(), ',')
  expect rows.all(cells => cells.size == 12)
  rows.map(cells => cells[6])
}

test "a late chain begins at the supplier on the card, in the CSV, on the map and for the sliders" {
  tab = open_with(hosted(30), address: "/?system=Viewer")
  expect card(tab) == [
    "Broken | Earliest return | 4 h 20 min | Must be trimmed | 20 min",
    "Records 4 h supplier → Viewer 20 min",
  ]
  expect exported_chains(tab) == ["Slowest chain", "Records > Viewer", "Records"]
  expect late_arrows(tab) == ["Records → Viewer"]
  tab.click("Promises")
  expect sliders(tab).sorted() == ["Records", "Viewer"]

  slide(tab, "Records", "180")
  expect tab.texts(css(".promise:first-child dd")) == ["4 h", "3 h 20 min", "40 min"]
  expect tab.texts(css("h1")) == ["Every promise is kept"]

  // However fast the supplier is, Records still waits for Network.
  slide(tab, "Records", "0")
  expect tab.texts(css(".promise dl > :nth-child(2) dd")) == ["50 min", "30 min"]
}

test "a requirement that's slower than the supplier is blamed in the CSV, on the map and by a slider" {
  tab = open_with(hosted(300))
  expect exported_chains(tab)
    == ["Slowest chain", "Network > Records", "Network > Records > Viewer"]
  expect late_arrows(tab) == ["Network → Records", "Records → Viewer"]
  tab.click("Promises")
  expect sliders(tab) == ["Network", "Viewer", "Records"]
  slide(tab, "Network", "60")
  expect tab.texts(css(".promise dl > :nth-child(2) dd")) == ["4 h", "4 h 20 min"]
}

test "a supplier's chain is listed as too slow beside a slower one" {
  tab = open_with(hosted(30))
  add(tab, "Sign-in", "5 h", () => pick(tab, "Network"))
  change(tab, "Viewer", () => pick(tab, "Sign-in"))
  expect card(tab) == [
    "Broken | Earliest return | 5 h 50 min | Must be trimmed | 1 h 50 min",
    "Network 30 min → Sign-in 5 h → Viewer 20 min",
    "Records → Viewer trim 20 min",
  ]
  expect returns(tab, "Records") == ["4 h"]
}

test "a rehearsal is counted from the disaster, and clearing the box doesn't alter it" {
  tab = open_with(hosted(30), address: "/?system=Records")
  tab.click("Record a rehearsal")
  expect tab.has_text(css("dialog"), "Count from the disaster")
  tab.type("Time taken", "5 h")
  tab.click("Save")
  expect returns(tab, "Records Viewer") == ["5 h", "5 h 20 min"]
  change(tab, "Records", () => tab.click(box))
  expect tab.texts(css("#rehearsals li b")) == ["5 h"]
  expect returns(tab, "Records Viewer") == ["5 h 30 min", "5 h 50 min"]
}

test "a supplier with no time makes the returns unknown" {
  tab = open_with(hosted(30))
  change(tab, "Records", () => tab.type("Estimated restore time", ""))
  expect returns(tab, "Records Viewer") == ["Unknown", "Unknown"]
  tab.click("Promises")
  expect tab.texts(css(".promise header .badge")) == ["Can’t tell", "Can’t tell"]
  expect tab.texts(css(".reason")) == List.filled(2, Text("No restore time is known for Records."))
}

test "a circle through a supplier's system is named, and gets no time" {
  tab = open_with(hosted(30))
  change(tab, "Network", () => pick(tab, "Records"))
  expect returns(tab, "Network Records Viewer") == ["Blocked", "Blocked", "Blocked"]
  expect tab.texts(css("#figures .reason a")).sorted()
    == ["Network", "Network", "Records", "Records"]
}

// The rows of the Systems table that say "supplier".
fn labelled(tab: BrowserTab) -> List<Text> {
  tab.visit("/?screen=systems")
  tab.texts(css("tbody tr:has(.supplier) .row-link"))
}

test "one supplier's time isn't added to another's" {
  tab = open_with(hosted(30))
  add(tab, "Link", "1 h", () => tab.click(box))
  change(tab, "Records", () => pick(tab, "Link"))
  expect figures(tab)[1] == "4 h"
  expect labelled(tab) == ["Link", "Records"]
  tab.click("Link")
  expect figures(tab)[1] == "1 h"
}

test "data loss and Not counted are the same whether the box is ticked or clear" {
  tab = open_with(hosted(30))
  if each(true, false) { change(tab, "Records", () => tab.click(box)) }
  for (system, interval) in [("Network", "24 h"), ("Records", "15 min")] {
    change(tab, system, () => {
      tab.type("Backup", "Backed up at an interval")
      tab.type("Backup interval", interval)
    })
  }

  tab.click("Edit Emergency’s promise about Records")
  tab.type("Loses at most", "1 h")
  tab.click("Save")
  expect figures(tab)[2] == "24 h" and tab.count(css(".not-counted li")) == 0
  expect tab.texts(css(".weak-backups li")) == ["Network (backed up every 24 h) → Records"]

  change(tab, "Records", () => tab.click("Network, running only"))
  expect figures(tab)[2] == "15 min" and tab.count(css(".weak-backups li")) == 0
  expect tab.texts(css(".not-counted li")) == ["Network (backed up every 24 h)"]
}

test "the box survives a new name, the form of marks, a reload and a saved copy" {
  tab = open_with(hosted(30))
  change(tab, "Records", () => tab.type("Name", "Charts"))
  tab.visit("/?system=Network")
  tab.click("Mark as running only…")
  tab.click("Mark all")
  tab.click("Save")
  tab.reload()
  choose(tab, "Save a copy")
  colleague = open_tab("/", browser: "colleague")
  open_copy(colleague, tab.downloads()[0].body)
  for it in [tab, colleague] {
    expect labelled(it) == ["Charts"] and returns(it, "Records") == ["4 h"]
    it.click("Edit")
    expect it.is_checked(box) and it.is_checked("Network, running only")
  }
}

const before_suppliers = `
  {
    "systems": {
      "Network": {
        "name": "Network", "requires": [], "running_only": [], "estimate": 30,
        "backup": "keeps_no_data", "rehearsals": []
      },
      "Records": {
        "name": "Records", "requires": ["Network"], "running_only": [], "estimate": 240,
        "backup": "keeps_no_data", "rehearsals": []
      },
      "Viewer": {
        "name": "Viewer", "requires": ["Records"], "running_only": [], "estimate": 20,
        "backup": "keeps_no_data", "rehearsals": []
      }
    },
    "departments": {"e": "Emergency", "r": "Radiology"},
    "promises": {
      "p": {"department": "e", "system": "Records", "back_within": 240},
      "q": {"department": "r", "system": "Viewer", "back_within": 240}
    }
  }
  `

test "a register from before there were suppliers opens with none, and with no notice" {
  tab = open_from(each(Source.all), before_suppliers)
  expect tab.texts(css("h1")) == ["2 of 2 promises are broken"] and tab.count(css(".alert")) == 0
  expect labelled(tab).is_empty() and returns(tab, "Records") == ["4 h 30 min"]
}

test "the made-up hospital has no supplier" {
  tab = open_tab("/")
  expect tab.texts(css("h1")) == ["4 of 9 promises are broken"]
  expect labelled(tab).is_empty() and tab.count(css(".row-link")) == 16
}
