import test_tabs { BrowserTab, css }
import ../hospital { open_with, ward }
import ../rules/minutes { Minutes }
import ../rules/system { Backup }

with test_tabs

// Every requirement that's named under "Gaps in the plan".
fn named(tab: BrowserTab) -> List<Text> {
  tab.texts(css(".gaps p"))
    .filter_map(text => text.strip_prefix("A circle. ").map(it => Text(it)))
    .flat_map(text => {
      text.replace(", and ", ", ").replace(".", "").split_text(", ").list().map(it => Text(it))
    })
}

test "a printout has every requirement of a ring of 14, with nothing pressed" {
  names = List.filled_by(14, at => "R{at + 1}")
  var rows = List<(Str, Minutes?, Backup, Str)>()
  for at, name in names { rows.push((name, 10, :keeps_no_data, names[(at + 1) % 14])) }
  tab = open_with(ward(rows, 120, none))
  on_screen = tab.texts(css(".gaps p"))
  expect on_screen[0].ends_with(", R12 requires R13… Show all 14")

  tab.set_printing(true)
  expect named(tab) == List.filled_by(14, at => "R{at + 1} requires R{(at + 1) % 14 + 1}")
  expect tab.texts(css(".reason"))[0].ends_with(", R12 requires R13… (14 in all)")
  tab.set_printing(false)
  expect tab.texts(css(".gaps p")) == on_screen
}
