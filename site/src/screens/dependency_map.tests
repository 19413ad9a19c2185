import test_tabs { css, open_tab }
import ../hospital { ward }
import ../planner { open_with }

with test_tabs

test "late chains and circles are marked, and other links aren't" {
  tab = open_tab("/?screen=map")
  expect tab.count(css(".arrow")) == 18
  expect tab.count(css(`.arrow[data-kind="late"]`)) == 4
  for (link, kind) in [
    ("Staff sign-in → Drug dispensing", "late"),
    ("Clinical database → Drug dispensing", "plain"),
    ("Password vault → Backup console", "circular"),
    ("Backup console → Payroll", "plain"),
  ] {
    expect tab.attribute(css("[data-link=\"{link}\"]"), "data-kind") == kind
  }
}

test "a box gives its system's return, traces its links and opens its page" {
  tab = open_tab("/?screen=map")
  tab.hover("Lab results, back after 3 h 20 min. Promises: Broken")
  expect tab.texts(css(".box:not(.dimmed) .name")).sorted() == [
    "Blood bank", "Clinical database", "Core network", "Lab results", "Server room power",
    "Storage array",
  ]
  expect tab.count(css(".arrow:not(.dimmed)")) == 6
  tab.click("Lab results, back after 3 h 20 min. Promises: Broken")
  expect tab.texts(css("h1")) == ["Lab results"]
}

test "an arrow runs from the edge of one box to the edge of the next" {
  tab = open_tab("/?screen=map")
  from = tab.bounding_box(css(`.box[href$="=sign-in"]`))
  to = tab.bounding_box(css(`.box[href$="=dispensing"]`))
  arrow = tab.bounding_box(css(`[data-link="Staff sign-in → Drug dispensing"]`))
  gaps = [
    arrow.x - (from.x + from.width),
    arrow.x + arrow.width - to.x,
    arrow.y + arrow.height - (from.y + from.height / 2.0),
    arrow.y - (to.y + to.height / 2.0),
  ]
  expect gaps.all(gap => gap.abs() < 1.0)
  tab.click(css(`.box[href$="=sign-in"]`))
  expect tab.texts(css("h1")) == ["Staff sign-in"]
}

test "an arrow that's running only has dots along it, and still shows that it's late or circular" {
  register = ward(
    [
      ("App", 1, :unknown, "Slow*, Quick*, Db"),
      ("Slow", 90, :unknown, "Db"),
      ("Quick", 1, :unknown, ""),
      ("Db", 1, :unknown, ""),
      ("A", 1, :unknown, "B*"),
      ("B", 1, :unknown, "A"),
    ],
    60,
    none,
  )
  tab = open_with(register, address: "/?screen=map")
  expect tab.count(css(".map .beads")) == 3
  for (link, kind) in [("Slow → App", "late"), ("Quick → App", "plain"), ("B → A", "circular")] {
    arrow = "[data-link=\"{link}\"]"
    expect tab.attribute(css(arrow), "data-kind") == kind
    expect tab.attribute(css(".beads:has(+ {arrow})"), "d") == tab.attribute(css(arrow), "d")
  }

  expect tab.has_text(css(".legend span:has(.beads)"), "running only")
  tab.hover(css(`.box[href$="=Quick"]`))
  expect tab.count(css(".map .beads:not(.dimmed)")) == 1
}
