// The list of weak backups on a promise's card.
import csv
import test_tabs { BrowserTab, css }
import ./hospital { choose, open_with, ward }
import ./rules/register { Register }
import ./rules/system { Backup, SystemId }

with test_tabs

fn listed(tab: BrowserTab) -> List<Text> { tab.texts(css(".weak-backups li")) }

// App requires Store 1 to Store 14. The last two have the worst backups, and the rest aren't known.
fn stores() -> Register {
  var register = ward([("App", 10, :keeps_no_data, "")], 240, 60)
  ids = List.filled_by(14, at => SystemId("{at + 1}"))
  backups = List.filled(12, Backup.unknown) + [Backup.interval(1440), :not_backed_up]
  for at, id in ids {
    register.put_system(id, "Store {at + 1}", [], 10, backups[at])
  }

  register.put_system(SystemId("App"), "App", ids, 10, :keeps_no_data)
  register
}

const unknown = List.filled_by(12, at => "Store {at + 1} (backup interval unknown)")
const worst: List<Text> = ["Store 14 (not backed up)", "Store 13 (backed up every 24 h)"]

fn with_chains(backups: [Text]) -> List<Text> { backups.map(it => "{it} → App") }

test "a card lists its 12 worst backups, and the rest on request" {
  tab = open_with(stores(), address: each("/", "/?system=App"))
  expect tab.texts(css(".promise header .badge")) == ["Broken"]
  expect tab.texts(css(".loss dd"))[1] == "Everything"
  expect listed(tab) == with_chains(worst + unknown[..10])
  tab.click("Show all 14")
  expect listed(tab) == with_chains(worst + unknown)
  tab.click("Show fewer")
  expect listed(tab) == with_chains(worst + unknown[..10])
}

test "a printout has the backups that the card shows, and says if there are more" {
  tab = open_with(stores())
  expect not tab.has_text(css(".loss"), "in all")
  tab.set_printing(true)
  expect listed(tab) == with_chains(worst + unknown[..10])
  expect tab.texts(css(".loss"))[0].ends_with("→ App … (14 in all)")
  tab.set_printing(false)
  tab.click("Show all 14")
  tab.set_printing(true)
  expect listed(tab) == with_chains(worst + unknown)
  expect tab.texts(css(".loss"))[0].ends_with("Store 12 (backup interval unknown) → App")
}

test "the spreadsheet names every weak backup, with the nearest first" {
  tab = open_with(stores())
  choose(tab, "Export the promises as CSV")
  expect csv.rows(tab.downloads()[0].text(), ',')[1][10] == (unknown + worst.reversed()).join(", ")
}

test "12 weak backups need no button" {
  tab = open_with(stores())
  for name in ["Store 13", "Store 14"] {
    tab.click(css(".weak-backups a", text: name))
    tab.click("Remove")
    tab.click("Remove it")
    tab.click(css("nav a", text: "Promises"))
  }

  expect listed(tab) == with_chains(unknown) and tab.count(css(".loss button")) == 0
}
