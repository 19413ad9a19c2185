// The fields that offer names as they're typed.
import test_tabs { css }
import unicode
import ../hospital { SystemRow, ward }
import ../planner { offered, open_with }
import ../rules/register { DepartmentId }

with test_tabs

test "a requirement's exact name is listed first, so Enter picks it" {
  register = ward(
    [
      ("App", 10, :keeps_no_data, ""), ("DNS", 300, :keeps_no_data, ""),
      ("Backup DNS", 5, :keeps_no_data, ""),
    ],
    60,
    none,
  )
  tab = open_with(register, address: "/?system=App")
  tab.click("Edit")
  tab.type("Requires", "DN")
  expect offered(tab) == ["Backup DNS", "DNS"]
  tab.type("Requires", each("DNS", "dns"))
  expect offered(tab) == ["DNS", "Backup DNS"]
  tab.press("enter")
  tab.click("Save")
  expect tab.texts(css(".promise header .badge")) == ["Broken"]
  expect tab.texts(css(".promise dd")) == ["1 h", "5 h 10 min", "4 h 10 min"]
}

// With so few words, most names are part of another, or differ from one only by an accent.
table Word | text: Str {
  dns      | "DNS"
  backup   | "Backup"
  cafe     | "Cafe"
  accented | "Café"
}

type Drawn = [(Word, Word?); 6]

fn names_from(drawn: Drawn) -> List<Text> {
  names = drawn.map(((first, second)) => {
    if second is some(it) { "{first.text} {it.text}" } else { Text(first.text) }
  })

  Set.of(names).keys()
}

type Case = as_named | lower | upper

fn typed_in(case: Case, name: Str) -> Text {
  match case {
    :as_named => name
    :lower => unicode.lower(name)
    :upper => unicode.upper(name)
  }
}

fn without_accent(name: Str) -> Text { name.replace("é", "e") }

test "a system's whole name and Enter require that system, and the others keep their order" (
  drawn: Drawn,
  case: Case,
) {
  set_time_limit(120s)
  names = names_from(drawn)
  var rows: List<SystemRow> = [("App", 1, :unknown, "")]
  for name in names { rows.push((name, none, :unknown, "")) }
  tab = open_with(ward(rows, 60, none), address: "/?system=App")
  tab.click("Edit")
  tab.press_in("Requires", "down")
  in_order = offered(tab)
  expect in_order.size == names.size
  for name in reverse names {
    tab.type("Requires", typed_in(case, name))
    others = in_order.filter(it => it != name and without_accent(it).contains(without_accent(name)))
    expect offered(tab) == [name] + others
  }

  tab.press("enter")
  tab.click("Save")
  expect tab.texts(css(".neighbors a")) == names[..1]
}

test "a department's whole name and Enter make the promise to that department" (
  drawn: Drawn,
  case: Case,
) {
  set_time_limit(120s)
  names = names_from(drawn)
  var register = ward([("App", 1, :unknown, "")], 60, none)
  for name in names { register.put_department(DepartmentId(name), name) }
  tab = open_with(register, address: "/?system=App")
  tab.click("Add a promise")
  tab.type("Back within", "2 h")
  tab.type("Department", typed_in(case, names[0]))
  tab.press("enter")
  expect tab.texts(css(".promise .department")) == ["Ward", names[0]]
}
