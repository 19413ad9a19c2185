// The backups on a promise's card: those that are weak, and those that aren't counted.
import csv
import random
import test_tabs { BrowserTab, css, open_tab }
import ../hospital { SystemRow, pharmacy, ward }
import ../planner { choose, edit_system, figures, open_copy, open_with }
import ../rules/register { Records, Register }
import ../rules/system { Backup, System, SystemId, Systems }

with test_tabs

fn listed(tab: BrowserTab) -> List<Text> { tab.texts(css(".weak-backups li")) }

// App requires Store 1 to Store 14. The last two have the worst backups, and the rest aren't known.
fn stores() -> Register {
  names = List.filled_by(14, at => "Store {at + 1}")
  own = List.filled(12, Backup.unknown) + [Backup.interval(1440), :not_backed_up]
  var rows: List<SystemRow> = [("App", 10, :keeps_no_data, names.join(", "))]
  for at, name in names { rows.push((name, 10, own[at], "")) }
  ward(rows, 240, 60)
}

const unknown = List.filled_by(12, at => "Store {at + 1} (backup interval unknown)")
const worst: List<Text> = ["Store 14 (not backed up)", "Store 13 (backed up every 24 h)"]

fn with_chains(lines: [Text]) -> List<Text> { lines.map(it => "{it} → App") }

test "a card lists its 12 worst backups, and the rest on request" {
  tab = open_with(stores(), address: each("/", "/?system=App"))
  expect tab.texts(css(".promise header .badge")) == ["Broken"]
  expect tab.texts(css(".loss dd"))[1] == "Everything"
  expect listed(tab) == with_chains(worst + unknown[..10])
  tab.click("Show all 14")
  expect listed(tab) == with_chains(worst + unknown)
  tab.click("Show fewer")
  expect listed(tab) == with_chains(worst + unknown[..10])
}

test "a printout has the backups that the card shows, and says if there are more" {
  tab = open_with(stores())
  expect not tab.has_text(css(".loss"), "in all")
  tab.set_printing(true)
  expect listed(tab) == with_chains(worst + unknown[..10])
  expect tab.texts(css(".loss"))[0].ends_with("→ App … (14 in all)")
  tab.set_printing(false)
  tab.click("Show all 14")
  tab.set_printing(true)
  expect listed(tab) == with_chains(worst + unknown)
  expect tab.texts(css(".loss"))[0].ends_with("Store 12 (backup interval unknown) → App")
}

test "the spreadsheet names every weak backup, with the nearest first" {
  tab = open_with(stores())
  choose(tab, "Export the promises as CSV")
  expect csv.rows(tab.downloads()[0].text(), ',')[1][10] == (unknown + worst.reversed()).join(", ")
}

test "12 weak backups need no button" {
  tab = open_with(stores())
  for name in ["Store 13", "Store 14"] {
    tab.click(css(".weak-backups a", text: name))
    tab.click("Remove")
    tab.click("Remove it")
    tab.click(css("nav a", text: "Promises"))
  }

  expect listed(tab) == with_chains(unknown) and tab.count(css(".loss button")) == 0
}

const backups: List<Backup> = [
  :keeps_no_data, :interval(60), :interval(90), :interval(240), :unknown, :unknown, :not_backed_up,
]

// Up to 30 systems that require each other at random, with circles and marks. System 0 is promised
// to lose at most 1 h.
fn drawn_hospital(seed: u32) -> Register {
  var rng = random.new(seed)
  size = 1 + rng.below(30)
  var systems = Systems()
  for at in 0..size {
    requires = List.filled_by(1 + rng.below(4), _ => SystemId("{rng.below(size)}"))
    systems[SystemId("{at}")] = System {
      name: "{at}",
      requires,
      running_only: requires.filter(_ => rng.below(8) == 0),
      backup: backups[rng.below(backups.size)],
    }
  }

  Register.from_records(Records { ..ward([("0", 1, :unknown, "")], 60, 60).records(), systems })
}

// By a slow model, the line for each weak backup of System 0, with the worst first.
fn modeled_lines(systems: Systems) -> List<Text> {
  // Each chain runs up to System 0, and they're found with the nearest first.
  var chains: List<List<SystemId>> = [[SystemId("0")]], done = 0
  while done < chains.size {
    chain = copy chains[done]
    for id in systems[chain[0]].requires {
      is_new = chains.all(it => it[0] != id)
      if is_new and not systems[chain[0]].running_only.has(id) { chains.push([id] + chain) }
    }

    done += 1
  }

  worst_first: List<(Backup, Text)> = [
    (:not_backed_up, "not backed up"),
    (:interval(240), "backed up every 4 h"),
    (:interval(90), "backed up every 1 h 30 min"),
    (:unknown, "backup interval unknown"),
  ]
  worst_first.flat_map(((backup, words)) => {
    chains.filter(chain => systems[chain[0]].backup == backup).map(chain => {
      names = chain.map(id => Text(id))
      (["{names[0]} ({words})"] + names[1..]).join(" → ")
    })
  })
}

test "a card's backups and their chains agree with a slow model, on generated hospitals" (
  seed: u32,
) {
  set_time_limit(120s)
  register = drawn_hospital(seed)
  lines = modeled_lines(register.systems)
  tab = open_with(register)
  expect listed(tab) == lines[..min(lines.size, 12)]
  if lines.size > 12 {
    expect tab.texts(css(".loss button")) == ["Show all {lines.size}"]
    tab.click(css(".loss button"))
    expect listed(tab) == lines
  } else {
    expect tab.count(css(".loss button")) == 0
  }
}

fn mark(tab: BrowserTab, system: Str, required: Str) {
  edit_system(tab, system, () => tab.click("{required}, running only"))
}

// A system's return and its loss, and how the promise about it stands, if there is one.
fn summary(tab: BrowserTab, system: Str) -> Text {
  tab.visit("/?system={system}")
  (figures(tab)[1..] + tab.texts(css(".promise header .badge"))).join(" | ")
}

fn not_counted(tab: BrowserTab) -> List<Text> { tab.texts(css(".not-counted li")) }

test "a mark keeps the pharmacy's promise and says why, after a reload and in a copy too" {
  var tab = open_with(pharmacy("Sign-in, Db"))
  expect summary(tab, "Dispensing") == "5 h 30 min | 24 h | Broken"
  expect tab.texts(css(".loss dd")) == ["1 h", "24 h", "23 h"] and not_counted(tab).is_empty()
  mark(tab, "Dispensing", "Sign-in")
  if each(true, false) {
    tab.reload()
  } else {
    choose(tab, "Save a copy")
    saved = tab.downloads()[0].body
    tab = open_tab("/", browser: "colleague")
    open_copy(tab, saved)
  }

  expect summary(tab, "Sign-in") == "5 h | 24 h"
  expect summary(tab, "Dispensing") == "5 h 30 min | 15 min | Kept"
  expect not_counted(tab) == ["Sign-in (backed up every 24 h)"]
  expect tab.texts(css("#figures dd")).last() == "backed up every 10 min, but relies on Db"
  expect tab.texts(css(".promise .chain-steps a")) == ["Sign-in", "Dispensing"]
  choose(tab, "Export the promises as CSV")
  expect csv.rows(tab.downloads()[0].text(), ',')[1][10..] == ["", "Sign-in (backed up every 24 h)"]
}

test "a backup is left out only once every chain to it has a mark" {
  tab = open_with(
    ward(
      [
        ("App", 10, :keeps_no_data, "DNS*, Sign-in*, Db"),
        ("Sign-in", 10, :interval(720), "DNS"),
        ("Db", 10, :interval(15), "DNS"),
        ("DNS", 10, :interval(1440), ""),
      ],
      360,
      60,
    )
  )
  expect summary(tab, "App") == "30 min | 24 h | Broken"
  expect tab.texts(css(".weak-backups li")) == ["DNS (backed up every 24 h) → Db → App"]
  expect not_counted(tab) == ["Sign-in (backed up every 12 h)"]

  mark(tab, "Db", "DNS")
  expect summary(tab, "App") == "30 min | 15 min | Kept"
  expect not_counted(tab) == ["DNS (backed up every 24 h)", "Sign-in (backed up every 12 h)"]
  expect summary(tab, "Sign-in") == "20 min | 24 h"
}

test "missing and unknown backups can be left out, but a system's own never is" {
  tab = open_with(
    ward(
      [
        ("App", 10, :interval(30), "Log, Licence"),
        ("Log", 10, :not_backed_up, ""),
        ("Licence", 10, :unknown, ""),
      ],
      360,
      60,
    )
  )
  expect summary(tab, "App") == "20 min | Everything | Broken"
  mark(tab, "App", "Log")
  expect summary(tab, "App") == "20 min | Unknown | Can’t tell"
  expect not_counted(tab) == ["Log (not backed up)"]
  mark(tab, "App", "Licence")
  expect summary(tab, "App") == "20 min | 30 min | Kept"
  expect not_counted(tab) == ["Licence (backup interval unknown)", "Log (not backed up)"]
  tab.click("Promises")
  expect tab.texts(css(".gaps p")) == ["No backup interval. Ask about Licence."]

  tab.visit("/?system=App")
  tab.click("Edit")
  tab.type("Backup", "Not backed up")
  tab.click("Save")
  expect summary(tab, "App") == "20 min | Everything | Broken"
}
