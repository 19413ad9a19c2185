// A chain through a supplier's system, wherever it's shown.
import csv
import test_tabs { BrowserTab, css }
import ../hospital { hosted }
import ../planner {
  add_system, choose, edit_system, open_with, pick, returns, slide, sliders, supplier_box,
}

with test_tabs

// On a system's page: its promise's standing, return and gap, and then its chains.
fn card(tab: BrowserTab) -> List<Text> {
  figures_shown =
    tab.texts(css(".promise header .badge, .promise > .figures > :not(:first-child) > *"))
  steps = tab.texts(css(".promise .chain-steps li")).map(step => step.replace(" estimate", ""))
  [figures_shown.join(" | "), steps.join(" → ")] + tab.texts(css(".also-late li"))
}

test "a supplier's time keeps the promise until the box is cleared, which one Undo takes back" {
  kept: List<Text> = ["Kept | Earliest return | 4 h | To spare | 0 min", "Records 4 h supplier"]
  expect card(open_with(hosted(120), address: "/?system=Records")) == kept
  tab = open_with(hosted(30), address: "/?system=Records")
  expect card(tab) == kept
  edit_system(tab, "Records", () => tab.click(supplier_box))
  expect card(tab) == [
    "Broken | Earliest return | 4 h 30 min | Must be trimmed | 30 min",
    "Network 30 min → Records 4 h",
  ]
  tab.click("Undo")
  expect card(tab) == kept and tab.is_disabled("Undo")
}

fn late_arrows(tab: BrowserTab) -> List<Text> {
  tab.click("Map")
  links: List<Text> = ["Network → Records", "Records → Viewer"]
  links.filter(link => tab.attribute(css("[data-link=\"{link}\"]"), "data-kind") == "late")
}

fn exported_chains(tab: BrowserTab) -> List<Text> {
  choose(tab, "Export the promises as CSV")
  rows = csv.rows(tab.downloads()[0].text(), ',')
  expect rows.all(cells => cells.size == 12)
  rows.map(cells => cells[6])
}

test "a late chain begins at the supplier on the card, in the CSV, on the map and for the sliders" {
  tab = open_with(hosted(30), address: "/?system=Viewer")
  expect card(tab) == [
    "Broken | Earliest return | 4 h 20 min | Must be trimmed | 20 min",
    "Records 4 h supplier → Viewer 20 min",
  ]
  expect exported_chains(tab) == ["Slowest chain", "Records > Viewer", "Records"]
  expect late_arrows(tab) == ["Records → Viewer"]
  tab.click("Promises")
  expect sliders(tab).sorted() == ["Records", "Viewer"]

  slide(tab, "Records", "180")
  expect tab.texts(css(".promise:first-child dd")) == ["4 h", "3 h 20 min", "40 min"]
  expect tab.texts(css("h1")) == ["Every promise is kept"]

  // However fast the supplier is, Records still waits for Network.
  slide(tab, "Records", "0")
  expect tab.texts(css(".promise dl > :nth-child(2) dd")) == ["50 min", "30 min"]
}

test "a requirement that's slower than the supplier is blamed in the CSV, on the map and by a slider" {
  tab = open_with(hosted(300))
  expect exported_chains(tab)
    == ["Slowest chain", "Network > Records", "Network > Records > Viewer"]
  expect late_arrows(tab) == ["Network → Records", "Records → Viewer"]
  tab.click("Promises")
  expect sliders(tab) == ["Network", "Viewer", "Records"]
  slide(tab, "Network", "60")
  expect tab.texts(css(".promise dl > :nth-child(2) dd")) == ["4 h", "4 h 20 min"]
}

test "a supplier's chain is listed as too slow beside a slower one" {
  tab = open_with(hosted(30))
  add_system(tab, "Sign-in", "5 h", () => pick(tab, "Network"))
  edit_system(tab, "Viewer", () => pick(tab, "Sign-in"))
  expect card(tab) == [
    "Broken | Earliest return | 5 h 50 min | Must be trimmed | 1 h 50 min",
    "Network 30 min → Sign-in 5 h → Viewer 20 min",
    "Records → Viewer trim 20 min",
  ]
  expect returns(tab, "Records") == ["4 h"]
}

// What the card of the promise about Viewer has, in `hosted`.
fn on_viewer(tab: BrowserTab, selector: Str) -> List<Text> {
  tab.texts(css(`.promise:has(h2 [href$="=Viewer"]) ` + selector))
}

test "a chain runs on through a supplier whose requirement is slower, and doesn't add the two" {
  tab = open_with(hosted(300))
  expect on_viewer(tab, "dd") == ["4 h", "5 h 20 min", "1 h 20 min"]
  expect on_viewer(tab, ".chain-steps li") == [
    "Network 5 h estimate",
    "Records 4 h estimate supplier runs alongside, so isn’t added",
    "Viewer 20 min estimate",
  ]
  expect on_viewer(tab, ".chain-bar .restore") == ["Network", ""]
  expect on_viewer(tab, ".also-late li") == ["Records → Viewer trim 20 min"]
}

test "a requirement that would be too slow once the supplier was trimmed is listed too" {
  tab = open_with(hosted(230))
  expect on_viewer(tab, ".chain-steps li")
    == ["Records 4 h estimate supplier", "Viewer 20 min estimate"]
  expect on_viewer(tab, ".chain-bar .restore") == ["Records", ""]
  expect on_viewer(tab, ".also-late li") == ["Network → Records → Viewer trim 10 min"]
}

test "a supplier's time doesn't hide an untimed requirement" {
  tab = open_with(hosted(none))
  expect tab.texts(css(".promise header .badge")) == ["Broken", "Can’t tell"]
  expect on_viewer(tab, "dd") == ["4 h", "Unknown", "At least 20 min"]
  expect tab.texts(css(".reason a")) == ["Network", "Network"]
  expect on_viewer(tab, ".chain-steps a") == ["Records", "Viewer"]
}
