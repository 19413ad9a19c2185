import json
import test_tabs { BrowserTab, css, open_tab }
import ../hospital { PromiseRow, SystemRow, hospital_of, pharmacy, ward }
import ../planner { figures, open_with, pick, problem }
import ../rules/register { Records }
import ../rules/sketch { Sketch, Small, sketched }

with test_tabs

const refused = "Another tab has changed this since the form was opened. Cancel, and edit it again."

fn box(name: Str) -> Text { "{name}, running only" }

// The names whose boxes are ticked in the open form.
fn marked_names(tab: BrowserTab) -> List<Text> {
  tab.texts(css(".marks label")).filter(name => tab.is_checked(box(name)))
}

fn loss(tab: BrowserTab) -> Text { figures(tab)[2] }

test "a system's form sets and clears a mark, and says what it means" {
  tab = open_with(pharmacy("Sign-in, Db"), address: "/?system=Dispensing")
  tab.click("Edit")
  expect tab.has_text(css(".marks"), "needs it to be up, but keeps no data there")
  expect tab.texts(css(".marks label")) == ["Sign-in", "Db"] and marked_names(tab).is_empty()
  tab.click(box("Sign-in"))
  tab.click("Save")
  expect loss(tab) == "15 min"

  tab.click("Edit")
  expect marked_names(tab) == ["Sign-in"]
  tab.click(box("Sign-in"))
  tab.click(box("Db"))
  tab.click("Save")
  expect loss(tab) == "24 h"
}

test "a requirement that has just been picked can be marked" {
  tab = open_with(pharmacy("Sign-in, Db"), address: "/?screen=systems")
  tab.click("Add a system")
  tab.type("Name", "Rota")
  tab.type("Backup", "Keeps no data of its own")
  expect not tab.is_visible(css(".marks"))
  for name in ["Db", "Sign-in"] { pick(tab, name) }
  expect tab.is_visible(css(".marks"))
  tab.click(box("Sign-in"))
  tab.click("Save")
  expect loss(tab) == "15 min"
}

test "a mark survives a new name, a new estimate, a rehearsal, and a removal that's undone" {
  tab = open_with(pharmacy("Sign-in*, Db"))
  (system, button, field, typed) = each(
    ("Sign-in", "Edit", "Name", "Single sign-on"),
    ("Dispensing", "Edit", "Estimated restore time", "20 min"),
    ("Dispensing", "Record a rehearsal", "Time taken", "20 min"),
    ("Sign-in", "Remove", "", ""),
  )
  tab.visit("/?system={system}")
  tab.click(button)
  if button == "Remove" {
    tab.click("Remove it")
    tab.click("Undo")
  } else {
    tab.type(field, typed)
    tab.click("Save")
    expect tab.is_enabled("Undo")
  }

  tab.visit("/?system=Dispensing")
  expect loss(tab) == "15 min" and tab.count(css(".not-counted li")) == 1
}

test "a requirement that's taken off and added again is unmarked" {
  tab = open_with(pharmacy("Sign-in*, Db"), address: "/?system=Dispensing")
  tab.click("Edit")
  tab.click("Remove: Sign-in")
  if each(true, false) {
    tab.click("Save")
    tab.click("Edit")
  }

  pick(tab, "Sign-in")
  expect marked_names(tab).is_empty()
  tab.click("Save")
  expect loss(tab) == "24 h"
}

test "marks that end as they began leave nothing to undo" {
  tab = open_with(pharmacy("Sign-in*, Db*"), address: "/?system=Dispensing")
  tab.click("Edit")
  for _ in 0..2 { tab.click(box("Sign-in")) }
  tab.click("Save")
  expect tab.count(css("dialog")) == 0 and tab.is_disabled("Undo")
}

const open_list = "Mark as running only…"

test "neither form is saved if another tab has cleared its mark" {
  (system, button) = each(("Dispensing", "Edit"), ("Sign-in", open_list))
  tab = open_with(pharmacy("Sign-in*, Db"), address: "/?system={system}")
  tab.click(button)
  theirs = json.encode(pharmacy("Sign-in, Db").records())
  tab.store(:local, "register", theirs, is_heard: each(true, false))
  tab.click("Save")
  expect problem(tab) == refused and tab.stored(:local, "register") == theirs
}

test "the list has what requires a system directly, alphabetically, and changes only on Save" {
  register = ward(
    [
      ("Rota", 1, :unknown, "Base*"), ("app", 1, :unknown, "Base"), ("Top", 1, :unknown, "Rota"),
      ("Lab", 1, :unknown, "Rota*, Base"), ("Base", 1, :unknown, ""),
    ],
    60,
    none,
  )
  tab = open_with(register, address: "/?system=Top")
  expect not tab.is_visible(open_list)
  tab.visit("/?system=Base")
  tab.click(open_list)
  expect tab.texts(css(".marks label")) == ["app", "Lab", "Rota"] and marked_names(tab) == ["Rota"]
  tab.click("Mark all")
  expect marked_names(tab) == ["app", "Lab", "Rota"]
  tab.click("Clear all")
  tab.click(box("Lab"))
  expect marked_names(tab) == ["Lab"] and tab.is_visible("1 of 3 marked")
  tab.click("Cancel")
  tab.click(open_list)
  expect marked_names(tab) == ["Rota"]
  tab.click("Save")
  expect tab.count(css("dialog")) == 0 and tab.is_disabled("Undo")
}

test "the list changes nothing but its own marks, on generated hospitals" (
  sketches: [Sketch; 6],
  number: Small,
  flips: [Bool; 6],
) {
  set_time_limit(120s)
  var systems = sketched(sketches, false)
  required = SystemId("{number}")
  if not systems.any((_, it) => it.requires.has(required)) {
    systems[SystemId("0")].requires.push(required)
  }

  tab = open_with(Register.from_records(Records { systems }), address: "/?system={number}")
  tab.click(open_list)
  for at, is_flipped in flips {
    edit it = systems[SystemId("{at}")]
    if not is_flipped or not it.requires.has(required) { continue }
    tab.click(box("{at}"))
    if it.running_only.has(required) {
      it.running_only.retain(other => other != required)
    } else {
      it.running_only.push(required)
    }
  }

  tab.click("Save")
  expect tab.stored(:local, "register")
    == json.encode(Register.from_records(Records { systems }).records())
}

test "the list isn't saved if another tab has changed which systems are on it" {
  tab = open_with(pharmacy("Sign-in*, Db"), address: "/?system=Sign-in")
  tab.click(open_list)
  var changed = pharmacy("Sign-in*, Db")
  match each("added", "taken off", "removed") {
    "added" => changed = pharmacy("Sign-in*, Db", others: [("Rota", 10, :unknown, "Sign-in")])
    "taken off" => changed = pharmacy("Db")
    else => changed.remove_system(SystemId("Dispensing"))
  }

  theirs = json.encode(changed.records())
  tab.store(:local, "register", theirs, is_heard: each(true, false))
  tab.click("Save")
  expect problem(tab) == refused and tab.stored(:local, "register") == theirs
}

test "the list is saved after any other change in another tab, and that change stays" {
  (button, field, typed) = each(
    ("Record a rehearsal", "Time taken", "20 min"),
    ("Edit", "Estimated restore time", "20 min"),
    ("Edit", "Name", "Drugs"),
    ("Edit", "Db, running only", ""),
  )
  waiting = open_with(pharmacy("Sign-in*, Db"), address: "/?system=Sign-in")
  waiting.click(open_list)
  waiting.click("Clear all")

  // Another browser makes the same change to a register that has no mark.
  (other, unmarked) = (open_tab("/"), open_tab("/", browser: "unmarked"))
  unmarked.store(:local, "register", json.encode(pharmacy("Sign-in, Db").records()))
  for tab in [other, unmarked] {
    tab.visit("/?system=Dispensing")
    tab.click(button)
    if typed.is_empty() { tab.click(field) } else { tab.type(field, typed) }
    tab.click("Save")
    expect tab.is_enabled("Undo")
  }

  waiting.click("Save")
  expect waiting.count(css("dialog")) == 0
  expect waiting.stored(:local, "register") == unmarked.stored(:local, "register")
}

test "both forms work by keyboard" {
  tab = open_with(pharmacy("Sign-in, Db"), address: "/?system=Dispensing")
  tab.press_in("Edit", "enter")
  tab.focus("Requires")
  tab.press("tab")
  expect tab.is_focused(box("Sign-in"))
  for key in ["space", "enter"] { tab.press(key) }
  expect loss(tab) == "15 min"

  tab.visit("/?system=Sign-in")
  tab.press_in(open_list, "enter")
  expect tab.is_focused("Mark all")
  for key in ["tab", "enter"] { tab.press(key) }
  expect marked_names(tab).is_empty()
  for key in ["tab", "space"] { tab.press(key) }
  expect marked_names(tab) == ["Dispensing"]
  for key in ["space", "tab", "tab", "enter"] { tab.press(key) }
  expect tab.is_focused(open_list)
  tab.visit("/?system=Dispensing")
  expect loss(tab) == "24 h"
}

fn apps_that_sign_in(count: Int) -> Register {
  var systems: List<SystemRow> = [("Sign-in", 10, :interval(1440), "")]
  var promises = List<PromiseRow>()
  for number in 1..=count {
    systems.push(("App {number}", 10, :interval(15), "Sign-in"))
    promises.push(("Ward", "App {number}", 360, 60))
  }

  hospital_of(systems, promises)
}

test "120 applications are marked as one change, on a desk or a phone" {
  set_time_limit(120s)
  width = each(1280, 390)
  tab = open_with(apps_that_sign_in(120), address: "/?system=Sign-in")
  tab.resize(width, 740)
  tab.click(open_list)
  tab.click("Mark all")
  tab.click(box("App 7"))
  for button in ["Mark all", "Save"] {
    place = tab.bounding_box(button)
    expect place.y >= 0.0
      and place.y + place.height <= 740.0
      and place.x + place.width <= F64(width)
  }

  tab.click("Save")
  tab.click(css("nav a", text: "Promises"))
  broken = `.promise[data-standing="broken"] h2 a`
  expect tab.texts(css(broken)) == ["App 7"]
  tab.click("Undo")
  expect tab.count(css(broken)) == 120 and tab.is_disabled("Undo")
  tab.click("Redo")
  expect tab.texts(css(broken)) == ["App 7"] and tab.count(css(".not-counted")) == 119

  tab.click(css("nav a", text: "Systems"))
  tab.click("Add a system")
  tab.type("Name", "App 121")
  pick(tab, "Sign-in")
  tab.type("Backup", "Backed up at an interval")
  tab.type("Backup interval", "15 min")
  expect marked_names(tab).is_empty()
  tab.click("Save")
  expect tab.texts(css("h1")) == ["App 121"] and loss(tab) == "24 h"
}

test "both forms fit a phone, even with very long names" {
  (app, base) = ("W".repeat(80), "M".repeat(80))
  tab = open_with(ward([(app, 1, :interval(1), "{base}*"), (base, 1, :unknown, "")], 60, 60))
  tab.resize(360, 740)
  for (system, button) in [(app, "Edit"), (base, open_list)] {
    tab.visit("/?system={system}")
    expect not tab.overflows_horizontally(css("html"))
    tab.click(button)
    expect not tab.overflows_horizontally(css("dialog"))
      and not tab.overflows_horizontally(css(".boxes"))
  }
}
