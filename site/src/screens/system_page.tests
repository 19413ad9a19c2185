import test_tabs { css, open_tab }
import ../hospital { hosted, ward }
import ../planner { figures, open_with }
import ../rules/minutes { Minutes }

with test_tabs

test "a system's page says where each figure comes from" {
  tab = open_tab("/?system=dispensing")
  expect tab.texts(css("#figures dd")) == [
    "30 min",
    "rehearsed Sep 23, 2026; the estimate was 30 min",
    "6 h",
    "counted from the disaster",
    "15 min",
    "backed up every 15 min",
  ]
  expect tab.texts(css(".promise h2")) == ["Pharmacy Drug dispensing"]
  tab.visit("/?system=blood")
  expect tab.texts(css("#figures dd"))[4..]
    == ["4 h", "backed up every 30 min, but relies on Lab results"]
}

test "it lists what the system requires and what requires it" {
  tab = open_tab("/?system=storage")
  expect tab.texts(css("hgroup p")) == ["Resting on it: 7 other systems and 6 promises."]
  expect tab.texts(css(".neighbors h2, .neighbors li")) == [
    "Requires", "Server room power back after 10 min",
    "Required by", "Clinical database back after 2 h", "Image archive return unknown",
  ]
}

test "a member of a circle says so" {
  tab = open_tab("/?system=vault")
  expect tab.texts(css(".reason")) == [
    "It’s part of a circle: Password vault requires Backup console, and Backup console requires Password vault.",
  ]
}

test "a link to a system that has gone leads back to the table" {
  tab = open_tab("/?system=gone")
  tab.click("See all systems")
  expect tab.texts(css("h1")) == ["Systems"]
}

test "a system whose own backup is unknown isn't said to rely on itself" {
  tab = open_with(
    ward([("App", 1, :unknown, "Store"), ("Store", 1, :interval(60), "")], 60, none),
    address: "/?system=App",
  )
  expect tab.texts(css("#figures dd"))[4..] == ["Unknown", "backup interval unknown"]
}

test "a marked requirement still closes a circle, and data isn't followed round it" {
  tab = open_with(
    ward([("A", 10, :interval(15), "B*"), ("B", 10, :interval(1440), "A")], 360, 60),
    address: "/?system=A",
  )
  expect figures(tab) == ["10 min", "Blocked", "15 min"]
  expect tab.texts(css("#figures .reason"))
    == ["It’s part of a circle: A requires B, and B requires A."]
  tab.visit("/?system=B")
  expect figures(tab) == ["10 min", "Blocked", "24 h"]
}

test "a mark shows under Requires and Required by, and only on its own requirement" {
  register = ward(
    [
      ("Top", 1, :unknown, "Hub*, Disk*"), ("Side", 1, :unknown, "Hub"),
      ("Hub", 1, :unknown, "Disk, DNS*"), ("Disk", 1, :unknown, ""), ("DNS", 1, :unknown, ""),
    ],
    60,
    none,
  )
  expect open_with(register, address: "/?system=Hub").texts(css(".neighbors h2, .neighbors li div"))
    == ["Requires", "Disk", "DNS running only", "Required by", "Top running only", "Side"]
}

test "a supplier is labelled on its system's page, even if that has no chain to show" {
  tab = open_with(hosted(each(some(Minutes(30)), none)), address: "/?system=Records")
  expect tab.texts(css("#figures dd"))[..2] == ["4 h", "an estimate, never rehearsed supplier"]
  tab.visit("/?system=Viewer")
  expect tab.texts(css("#figures dd"))[..2] == ["20 min", "an estimate, never rehearsed"]
}
