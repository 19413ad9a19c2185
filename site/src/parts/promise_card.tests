import test_tabs { css, open_tab }
import ../hospital { SystemRow, crowded_ward, ward }
import ../planner { open_with, slide, sliders }
import ../rules/minutes { Minutes }

with test_tabs

test "a broken promise shows its chain, and the others that are too slow" {
  tab = open_tab("/")
  expect tab.texts(css(".promise:first-child .chain-steps li")) == [
    "Server room power 10 min",
    "Core network 20 min",
    "Staff sign-in 5 h",
    "Drug dispensing 30 min",
  ]
  expect tab.texts(css(".also-late li")) == [
    "Server room power → Storage array → Clinical database → Drug dispensing trim 30 min",
    "Server room power → Core network → Clinical database → Drug dispensing trim 15 min",
  ]
  expect tab.texts(css(".promise:nth-child(8) .loss"))
    == ["Could lose 4 h of data. No limit was promised."]
  expect tab.texts(css(".promise:nth-child(9) .loss")) == [
    "Could lose 15 min of data. That’s within the 4 h promised. Not counted Needed for running only, so these backups are left out: Staff sign-in (backed up every 24 h)",
  ]
  expect tab.texts(css(".promise:nth-child(2) .chain-steps li:last-child"))
    == ["Patient records 1 h 30 min estimate"]
}

test "the bar is drawn to scale, and is marked from the promised time on" {
  tab = open_with(
    ward([("App", 30, :keeps_no_data, "Base"), ("Base", 90, :keeps_no_data, "")], 60, none)
  )
  bar = tab.bounding_box(css(".chain-bar"))
  spans = tab.bounding_boxes(css(".chain-bar .restore, .overrun, .due")).map(box => {
    (((box.x - bar.x) * 100.0 / bar.width).round(), (box.width * 100.0 / bar.width).round())
  })

  expect spans == [(0.0, 75.0), (75.0, 25.0), (50.0, 50.0), (50.0, 0.0)]
}

test "a circle is named, with the way to it, and no bar is drawn" {
  tab = open_with(
    ward(
      [
        ("App", 1, :unknown, "Via"), ("Via", 1, :unknown, "A"), ("A", 1, :unknown, "B"),
        ("B", 1, :unknown, "A"),
      ],
      60,
      none,
    )
  )
  expect tab.texts(css(".reason"))
    == ["It waits on a circle, by way of Via: A requires B, and B requires A."]
  expect tab.count(css(".chain-bar")) == 0
}

test "an unknown time stays unknown, even when its known steps break the promise" {
  tab = open_with(
    ward(
      [
        ("App", 30, :unknown, "Slow, Vague"), ("Slow", 90, :unknown, ""),
        ("Vague", none, :unknown, ""),
      ],
      100,
      none,
    )
  )
  expect tab.texts(css(".promise .figures dd")) == ["1 h 40 min", "Unknown", "At least 20 min"]
  expect tab.texts(css(".reason"))
    == ["No restore time is known for Vague. The steps that are known are too slow already:"]
  expect tab.texts(css(".chain-steps li")) == ["Slow 1 h 30 min estimate", "App 30 min estimate"]
  expect tab.count(css(".chain-bar")) == 0
}

test "a broken promise about data shows each backup that's to blame" {
  tab = open_with(
    ward(
      [
        ("App", 1, :interval(90), "Store"), ("Store", 1, :interval(60), "Disk"),
        ("Disk", 1, :interval(240), ""),
      ],
      60,
      60,
    )
  )
  expect tab.texts(css("h1")) == ["1 of 1 promise is broken"]
  expect tab.texts(css(".loss dd")) == ["1 h", "4 h", "3 h"]
  expect tab.texts(css(".weak-backups li"))
    == ["Disk (backed up every 4 h) → Store → App", "App (backed up every 1 h 30 min)"]
}

test "an unknown backup leaves a promise about data undecided" {
  tab = open_with(ward([("App", 1, :unknown, "")], 60, 60))
  expect tab.texts(css("h1")) == ["1 of 1 promise can’t be judged yet"]
  expect tab.texts(css(".weak-backups li")) == ["App (backup interval unknown)"]
}

test "three other late chains are shown, and it says so if there are more" {
  register = ward(
    [
      ("App", 0, :unknown, "A, B, C, D, E"), ("A", 90, :unknown, ""), ("B", 50, :unknown, ""),
      ("C", 80, :unknown, ""), ("D", 60, :unknown, ""), ("E", 70, :unknown, ""),
    ],
    40,
    none,
  )
  tab = open_with(register)
  more = "There are more, which show once these are trimmed."
  expect tab.texts(css(".also-late li"))
    == ["C → App trim 40 min", "E → App trim 30 min", "D → App trim 20 min"]
  expect tab.is_visible(more)
  slide(tab, "B", "40")
  expect tab.count(css(".also-late li")) == 3 and not tab.is_visible(more)
}

test "another late chain with an untimed step is trimmed by at least its overrun" {
  register = ward(
    [
      ("App", 30, :keeps_no_data, "Disk, Feed"),
      ("Disk", 180, :keeps_no_data, ""),
      ("Feed", none, :keeps_no_data, "Network"),
      ("Network", 120, :keeps_no_data, ""),
    ],
    60,
    none,
  )
  tab = open_with(register)
  expect tab.texts(css(".promise header .badge")) == ["Broken"]
  expect tab.texts(css(".promise dd")) == ["1 h", "Unknown", "At least 2 h 30 min"]
  expect tab.texts(css(".chain-steps a")) == ["Disk", "App"]
  expect tab.texts(css(".also-late p, .also-late li"))
    == ["Too slow as well:", "Network → Feed → App trim at least 1 h 30 min"]
  expect sliders(tab) == ["Disk", "Network", "App"]
}

test "a chain that's far too slow isn't hidden behind several that are barely late" {
  tab = open_with(crowded_ward())
  expect tab.texts(css(".also-late li")).first() == "Sign-in → App trim 55 min"
}

test "a large circle is named in full on request" {
  names = List.filled_by(13, at => "S{at}")
  var rows = List<SystemRow>()
  for at, name in names { rows.push((name, 1, :unknown, names[(at + 1) % 13])) }
  tab = open_with(ward(rows, 60, none))
  expect tab.texts(css(".reason"))[0].ends_with(", S11 requires S12… Show all 13")
  tab.click(css(".reason button"))
  expect tab.texts(css(".reason"))[0].ends_with("S12, and S12 requires S0. Show fewer")
  expect tab.count(css(".reason a")) == 26
}

test "the chain to a weak backup goes round a mark, though that's longer" {
  tab = open_with(
    ward(
      [
        ("App", 10, :keeps_no_data, "DNS*, Db"), ("Db", 10, :interval(15), "DNS"),
        ("DNS", 10, :interval(240), ""),
      ],
      60,
      60,
    )
  )
  expect tab.texts(css(".weak-backups li")) == ["DNS (backed up every 4 h) → Db → App"]
}

test "a backup that's left out is listed and linked, on paper too, if it would miss the limit" {
  (limit, is_listed) = each<(Minutes?, Bool)>((60, true), (1440, false), (none, false))
  tab = open_with(
    ward([("App", 10, :interval(15), "Sign-in*"), ("Sign-in", 10, :interval(1440), "")], 60, limit)
  )
  tab.set_printing(true)
  expect tab.texts(css(".promise header .badge")) == ["Kept"]
  expect tab.is_visible("Not counted") == is_listed
  if is_listed {
    expect tab.texts(css(".not-counted li")) == ["Sign-in (backed up every 24 h)"]
    tab.click(css(".not-counted a"))
    expect tab.texts(css("h1")) == ["Sign-in"]
  }
}

test "a marked requirement can still be untimed, and is then named for both reasons" {
  tab = open_with(ward([("C", 10, :interval(15), "D*"), ("D", none, :interval(1440), "")], 360, 60))
  expect tab.texts(css(".promise header .badge")) == ["Can’t tell"]
  expect tab.texts(css(".promise .figures dd")) == ["6 h", "Unknown", "Unknown"]
  expect tab.texts(css(".reason, .loss > p, .not-counted li")) == [
    "No restore time is known for D.",
    "Could lose 15 min of data. That’s within the 1 h promised.",
    "D (backed up every 24 h)",
  ]
}
