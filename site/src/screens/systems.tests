import test_tabs { BrowserTab, css, open_tab, wait }
import ../hospital { hosted, pharmacy }
import ../planner { open_with, slide }

with test_tabs

fn rows(tab: BrowserTab) -> List<Text> {
  tab.texts(css("tbody td, tbody th")).chunks(7).map(cells => cells.join(" | "))
}

test "the table gives each system's figures" {
  all = rows(open_tab("/?screen=systems"))
  expect all.size == 16
  for row in [
    "Staff sign-in | Core network | 5 h | Rehearsed | 5 h 30 min | 24 h | ",
    "Patient records | Staff sign-in (running only), Clinical database | 1 h 30 min | Estimated | 7 h | 15 min | Broken",
    "Image archive | Storage array | Unknown | Untimed | Unknown | 24 h | ",
    "Payroll | Backup console | 4 h | Estimated | Blocked | 24 h | Broken",
    "Bedside monitors | Core network | 15 min | Rehearsed | 45 min | Nothing | Kept",
  ] {
    expect all.has(row)
  }
}

test "returns sort by their length, with those that have none last" {
  tab = open_tab("/?screen=systems")
  tab.click(css("th button", text: "Earliest return"))
  expect tab.texts(css(".row-link"))[..2] == ["Server room power", "Core network"]
  expect tab.texts(css(".row-link"))[9..11] == ["Drug dispensing", "Patient records"]
}

fn search(tab: BrowserTab, text: Str) -> List<Text> {
  tab.type("Search", text)
  wait(1s)
  tab.texts(css(".row-link"))
}

test "a search finds a system by its name or a requirement's, and not by a figure" {
  tab = open_tab("/?screen=systems")
  expect search(tab, "sign-in") == ["Drug dispensing", "Patient records", "Staff sign-in"]
  expect search(tab, "24 h").is_empty()
}

test "the filter and the search find a what-if as Supposed" {
  tab = open_tab("/")
  slide(tab, "Staff sign-in", "60")
  tab.click("Systems")
  expect search(tab, "supposed") == ["Staff sign-in"]
  expect search(tab, "").size == 16
  tab.click(css("button[aria-label='Filter by Based on']"))
  expect tab.texts(css(".table-choices label"))
    == ["Rehearsed 7", "Estimated 7", "Untimed 1", "Supposed 1"]
  tab.click(css(".table-choices label:last-of-type input"))
  expect tab.texts(css(".row-link, td:nth-child(4)")) == ["Staff sign-in", "What-if"]
}

test "a system opens from the table, and Back returns to it" {
  tab = open_tab("/?screen=systems")
  tab.click("Blood bank")
  expect tab.texts(css("h1")) == ["Blood bank"]
  tab.back()
  expect tab.texts(css("h1")) == ["Systems"]
}

test "a requirement that's marked says so" {
  expect rows(open_with(pharmacy("Sign-in*, Db"), address: "/?screen=systems")) == [
    "Db |  | 1 h | Estimated | 1 h | 15 min | ",
    "Dispensing | Sign-in (running only), Db | 30 min | Estimated | 5 h 30 min | 15 min | Kept",
    "Sign-in |  | 5 h | Estimated | 5 h | 24 h | ",
  ]
}

test "a system that a supplier restores says so" {
  expect rows(open_with(hosted(30), address: "/?screen=systems")) == [
    "Network |  | 30 min | Estimated | 30 min | Nothing | ",
    "Records supplier | Network | 4 h | Estimated | 4 h | Nothing | Kept",
    "Viewer | Records | 20 min | Estimated | 4 h 20 min | Nothing | Broken",
  ]
}
