import json
import test_tabs { BrowserTab, css, open_tab, role }
import ../hospital { figures, open_with, pharmacy, problem }

with test_tabs

const refused = "Another tab has changed this since the form was opened. Cancel, and edit it again."

fn box(name: Str) -> Text { "{name}, running only" }

// The names whose boxes are ticked in the open form.
fn ticked(tab: BrowserTab) -> List<Text> {
  tab.texts(css(".marks label")).filter(name => tab.is_checked(box(name)))
}

fn pick(tab: BrowserTab, name: Str) {
  tab.type("Requires", name)
  tab.click(role(:option, name))
}

fn loss(tab: BrowserTab) -> Text { figures(tab)[2] }

test "a system's form sets and clears a mark, and says what it means" {
  tab = open_with(pharmacy("Sign-in Db"), address: "/?system=Dispensing")
  tab.click("Edit")
  expect tab.has_text(css(".marks"), "needs it to be up, but keeps no data there")
  expect tab.texts(css(".marks label")) == ["Sign-in", "Db"] and ticked(tab).is_empty()
  tab.click(box("Sign-in"))
  tab.click("Save")
  expect loss(tab) == "15 min"

  tab.click("Edit")
  expect ticked(tab) == ["Sign-in"]
  tab.click(box("Sign-in"))
  tab.click(box("Db"))
  tab.click("Save")
  expect loss(tab) == "24 h"
}

test "a requirement that has just been picked can be marked" {
  tab = open_with(pharmacy("Sign-in Db"), address: "/?screen=systems")
  tab.click("Add a system")
  tab.type("Name", "Rota")
  tab.type("Backup", "Keeps no data of its own")
  expect not tab.is_visible(css(".marks"))
  for name in ["Db", "Sign-in"] { pick(tab, name) }
  expect tab.is_visible(css(".marks"))
  tab.click(box("Sign-in"))
  tab.click("Save")
  expect loss(tab) == "15 min"
}

test "a mark survives a new name, a new estimate, a rehearsal, and a removal that's undone" {
  tab = open_with(pharmacy("Sign-in* Db"))
  (system, button, field, typed) = each(
    ("Sign-in", "Edit", "Name", "Single sign-on"),
    ("Dispensing", "Edit", "Estimated restore time", "20 min"),
    ("Dispensing", "Record a rehearsal", "Time taken", "20 min"),
    ("Sign-in", "Remove", "", ""),
  )
  tab.visit("/?system={system}")
  tab.click(button)
  if button == "Remove" {
    tab.click("Remove it")
    tab.click("Undo")
  } else {
    tab.type(field, typed)
    tab.click("Save")
    expect tab.is_enabled("Undo")
  }

  tab.visit("/?system=Dispensing")
  expect loss(tab) == "15 min" and tab.count(css(".not-counted li")) == 1
}

test "a requirement that's taken off and added again is unmarked" {
  tab = open_with(pharmacy("Sign-in* Db"), address: "/?system=Dispensing")
  tab.click("Edit")
  tab.click("Remove: Sign-in")
  if each(true, false) {
    tab.click("Save")
    tab.click("Edit")
  }

  pick(tab, "Sign-in")
  expect ticked(tab).is_empty()
  tab.click("Save")
  expect loss(tab) == "24 h"
}

test "marks that end as they began leave nothing to undo" {
  tab = open_with(pharmacy("Sign-in* Db*"), address: "/?system=Dispensing")
  tab.click("Edit")
  for _ in 0..2 { tab.click(box("Sign-in")) }
  tab.click("Save")
  expect tab.count(css("dialog")) == 0 and tab.is_disabled("Undo")
}

test "a system's form isn't saved if another tab has cleared its mark" {
  tab = open_with(pharmacy("Sign-in* Db"), address: "/?system=Dispensing")
  tab.click("Edit")
  theirs = json.encode(pharmacy("Sign-in Db").records())
  tab.store(:local, "register", theirs, is_heard: each(true, false))
  tab.click("Save")
  expect problem(tab) == refused and tab.stored(:local, "register") == theirs
}
