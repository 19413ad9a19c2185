// What a planner does in a tab and reads from it, for the page tests to share.
import json
import test_tabs { BrowserTab, css, open_blank_tab, role }
import ./rules/register { Register }

pub const supplier_box = "Restored by a supplier"

pub fn open_with(register: Register, address: Str = "/") -> BrowserTab {
  open_from(:browser, json.encode(register.records()), address: address)
}

pub type Source = browser | file

// Opens records that are written as JSON, whether the browser has kept them or a file has.
pub fn open_from(source: Source, records: Str, address: Str = "/") -> BrowserTab {
  tab = open_blank_tab()
  if source is :browser { tab.store(:local, "register", records) }
  tab.visit(address)
  if source is :file {
    open_copy(tab, `{"format": "recovery_promise_register", "register": ` + records + `}`)
  }

  tab
}

pub fn choose(tab: BrowserTab, item: Str) {
  tab.click("File")
  tab.click(item)
}

pub fn open_copy(tab: BrowserTab, contents: [u8]) {
  choose(tab, "Open a copy…")
  drop_copy(tab, contents)
}

// Drops a file on the dialog that's open already.
pub fn drop_copy(tab: BrowserTab, contents: [u8]) {
  tab.add_file("copy.json", "application/json", contents)
  tab.drop_files(css(".drop-zone"), ["copy.json"])
}

pub fn add_system(tab: BrowserTab, name: Str, estimate: Str, fill_in: fn()) {
  tab.visit("/?screen=systems")
  tab.click("Add a system")
  tab.type("Name", name)
  tab.type("Estimated restore time", estimate)
  fill_in()
  tab.click("Save")
}

pub fn edit_system(tab: BrowserTab, system: Str, fill_in: fn()) {
  tab.visit("/?system={system}")
  tab.click("Edit")
  fill_in()
  tab.click("Save")
}

// In a system's form: adds a requirement.
pub fn pick(tab: BrowserTab, name: Str) {
  tab.type("Requires", name)
  tab.click(role(:option, name))
}

// On the Promises screen: drags a system's slider to this many minutes.
pub fn slide(tab: BrowserTab, name: Str, length: Str) {
  tab.type("Try a restore time for {name}", length)
}

// On a system's page: its own restore, its earliest return and the data that it could lose.
pub fn figures(tab: BrowserTab) -> List<Text> { tab.texts(css("#figures dd:not(.detail)")) }

// The earliest returns on these systems' pages. Their ids have spaces between.
pub fn returns(tab: BrowserTab, systems: Str) -> List<Text> {
  systems.words().list().map(system => {
    tab.visit("/?system={system}")
    copy figures(tab)[1]
  })
}

// The rows of the Systems table that say "supplier".
pub fn supplier_rows(tab: BrowserTab) -> List<Text> {
  tab.visit("/?screen=systems")
  tab.texts(css("tbody tr:has(.supplier) .row-link"))
}

// The figures on the first promise's card.
pub fn first_promise(tab: BrowserTab) -> List<Text> { tab.texts(css(".promise:first-child dd")) }

// On the Promises screen: the systems that have a slider.
pub fn sliders(tab: BrowserTab) -> List<Text> {
  tab.texts(css(".what-if .name")).map(label => Text(label.cut_text(" delays ").0))
}

// The names that a picker is listing.
pub fn offered(tab: BrowserTab) -> List<Text> { tab.texts(css(`[role="option"]`)) }

pub fn problem(tab: BrowserTab) -> Text { tab.texts(css("dialog .alert")).join(" ") }
