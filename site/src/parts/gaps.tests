import json
import random
import test_tabs { BrowserTab, css, open_tab }
import ../hospital { SystemRow, ward }
import ../planner { open_with }
import ../rules/register { Records }
import ../rules/system { System, SystemId }

with test_tabs

// Every requirement that's named under "Gaps in the plan".
fn named(tab: BrowserTab) -> List<Text> {
  tab.texts(css(".gaps p"))
    .filter_map(text => text.strip_prefix("A circle. ").map(it => Text(it)))
    .flat_map(text => {
      text.replace(", and ", ", ").replace(".", "").split_text(", ").list().map(it => Text(it))
    })
}

test "a printout has every requirement of a ring of 14, with nothing pressed" {
  names = List.filled_by(14, at => "R{at + 1}")
  var rows = List<SystemRow>()
  for at, name in names { rows.push((name, 10, :keeps_no_data, names[(at + 1) % 14])) }
  tab = open_with(ward(rows, 120, none))
  on_screen = tab.texts(css(".gaps p"))
  expect on_screen[0].ends_with(", R12 requires R13… Show all 14")

  tab.set_printing(true)
  expect named(tab) == List.filled_by(14, at => "R{at + 1} requires R{(at + 1) % 14 + 1}")
  expect tab.texts(css(".reason"))[0].ends_with(", R12 requires R13… (14 in all)")
  tab.set_printing(false)
  expect tab.texts(css(".gaps p")) == on_screen
}

// By a slow model, each requirement whose system is relied on in turn by the one that it requires.
fn circular(requires: [List<Int>]) -> List<Text> {
  size = requires.size
  var reaches = List.filled_by(size, from => List.filled_by(size, to => requires[from].has(to)))
  for via in 0..size {
    for from in 0..size {
      for to in 0..size {
        if reaches[from][via] and reaches[via][to] { reaches[from][to] = true }
      }
    }
  }

  List.filled_by(size, from => from).flat_map(from => {
    requires[from].filter(to => reaches[to][from]).map(to => {
      if to == from { "S{from} requires itself" } else { "S{from} requires S{to}" }
    })
  })
}

// The hospitals have up to 60 systems in wings of 20, so that there are several large circles.
test "a printout has each circular requirement once, whatever the circles' shapes" {
  set_time_limit(120s)
  var rng = random.new(1)
  tab = open_tab("/")
  tab.set_printing(true)
  for size in 1..=60 {
    var records = Records {}, requires = List<List<Int>>()
    for at in 0..size {
      wing = at / 20 * 20
      var beneath = Set<Int>()
      for _ in 0..rng.below(5) { beneath.add(wing + rng.below(min(20, size - wing))) }
      if rng.below(4) == 0 { beneath.add(rng.below(at + 1)) }
      requires.push(beneath.keys())
      records.systems[SystemId("{at}")] = System { name: "S{at}" }
    }

    for at, beneath in requires {
      records.systems[SystemId("{at}")].requires = beneath.map(it => SystemId("{it}"))
    }

    tab.store(:local, "register", json.encode(records))
    expect named(tab).sorted() == circular(requires).sorted()
  }
}

test "removing a member of the example's circle unblocks Payroll, until that's undone" {
  tab = open_tab("/?system=vault")
  tab.click("Remove")
  expect tab.is_visible("1 system will no longer wait for it.")
  tab.click("Remove it")
  tab.click(css("nav a", text: "Promises"))
  expect tab.texts(css("h1")) == ["3 of 9 promises are broken"]
  expect tab.texts(css(".gaps p")) == ["No restore time. Estimate or rehearse Image archive."]
  expect tab.texts(css(`.promise:has(h2 [href$="=payroll"]) :is(header .badge, dt, dd)`)) == [
    "Kept", "Promised back in", "3 d", "Earliest return", "4 h 45 min", "To spare",
    "2 d 19 h 15 min",
  ]

  tab.click("Undo")
  expect tab.texts(css("h1")) == ["4 of 9 promises are broken"]
  expect named(tab)
    == ["Password vault requires Backup console", "Backup console requires Password vault"]
}

test "gaps are listed even if no promise depends on them" {
  tab = open_with(
    ward([("App", 1, :keeps_no_data, ""), ("Loop", none, :unknown, "Loop")], 60, none)
  )
  expect tab.texts(css("h1")) == ["Every promise is kept"]
  expect tab.texts(css(".gaps p")) == [
    "A circle. Loop requires itself.",
    "No restore time. Estimate or rehearse Loop.",
    "No backup interval. Ask about Loop.",
  ]
}
