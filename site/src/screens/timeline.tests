import test_tabs { BrowserTab, becomes_true, css, open_tab, role, wait }
import ../hospital { PromiseRow, SystemRow, hospital_of, hosted, ward }
import ../planner { open_with }
import ../rules/minutes { Minutes, day }
import ../rules/register { Register }
import ../rules/sketch { Small }

with test_tabs

const slider = "Time since the disaster"

fn situation(tab: BrowserTab) -> List<Text> { tab.texts(css(".situation > *")) }

test "systems are listed as they come back, and those with no time get no bar" {
  tab = open_tab("/?screen=timeline")
  rows = tab.texts(css(".chart li"))
  expect rows[..2] == ["Server room power 10 min", "Core network 30 min"]
  expect rows[10..14] == [
    "Patient records 7 h",
    "Image archive No restore time for Image archive Unknown",
    "X-ray viewer No restore time for Image archive Unknown",
    "Password vault Held up by a circle Blocked",
  ]
  expect tab.count(css(".chart .restore")) == 11
  expect tab.texts(css(".tick")) == ["0", "1 h", "2 h", "3 h", "4 h", "5 h", "6 h", "7 h", "8 h"]
}

test "the clock says what's back, and who is overdue" {
  tab = open_tab("/?screen=timeline")
  tab.type("Time since the disaster", "119")
  expect situation(tab) == [
    "1 h 59 min in",
    "5 back 2 restoring 4 waiting 2 unknown 3 blocked",
    "0 departments overdue",
  ]
  tab.type("Time since the disaster", "120")
  expect situation(tab) == [
    "2 h in",
    "6 back 2 restoring 3 waiting 2 unknown 3 blocked",
    "1 department overdue Pharmacy",
  ]
  tab.type("Time since the disaster", "360")
  expect situation(tab)[2] == "1 department overdue Emergency"
}

test "playing starts from the disaster, pauses, and stops at the end" {
  tab = open_tab("/?screen=timeline")
  tab.set_frame_rate(10)
  tab.click("Play the recovery")
  wait(3500ms)
  tab.click("Pause")
  paused = situation(tab)
  expect paused[1] == "6 back 2 restoring 3 waiting 2 unknown 3 blocked"
  wait(2s)
  expect situation(tab) == paused
  tab.click("Play the recovery")
  wait(10s)
  expect situation(tab)[0] == "8 h in" and tab.is_visible("Play the recovery")
}

test "bars and deadlines are drawn where their times fall" {
  register = ward([("App", 20, :unknown, "Base"), ("Base", 60, :unknown, "")], 40, none)
  tab = open_with(register, address: "/?screen=timeline")
  track = tab.bounding_box(css(".backdrop .track"))
  drawn = tab.bounding_boxes(css(".chart .restore, .late")).map(box => {
    [box.x, box.x + box.width].map(x => ((x - track.x) / track.width * 80.0).round())
  })

  expect drawn == [[0.0, 60.0], [60.0, 80.0], [40.0, 80.0]]
  marker = tab.bounding_box(css(".chart .deadline"))
  expect ((marker.x + marker.width / 2.0 - track.x) / track.width * 80.0).round() == 40.0
}

test "pointing at a system dims all that it doesn't rest on" {
  tab = open_tab("/?screen=timeline")
  tab.hover("Staff sign-in")
  expect tab.texts(css(".chart li:not(.dimmed) .name"))
    == ["Server room power", "Core network", "Staff sign-in"]
}

test "a deadline is marked by whether the system is back in time, whatever its backups" {
  tab = open_tab("/?screen=timeline")
  for (promised, classes) in [
    ("Pharmacy in 2 h", "deadline danger"),
    ("Laboratory in 5 h", "deadline success"),
    ("Radiology in 6 h", "deadline warning"),
    ("Finance in 3 d", "deadline danger is-later"),
  ] {
    expect tab.attribute(role(:img, "Promised to {promised}"), "class") == classes
  }
}

test "the scale stretches to a promise, but only to half as long again as the recovery" {
  (due, ticks, classes) = each(
    (Minutes(360), "0, 1 h, 2 h, 3 h, 4 h, 5 h, 6 h", "deadline success"),
    (
      Minutes(361),
      "0, 30 min, 1 h, 1 h 30 min, 2 h, 2 h 30 min, 3 h, 3 h 30 min, 4 h",
      "deadline success is-later",
    ),
  )
  register = ward([("App", 240, :keeps_no_data, "")], due, none)
  tab = open_with(register, address: "/?screen=timeline")
  expect tab.texts(css(".tick")).join(", ") == ticks
  expect tab.attribute(css(".chart .deadline"), "class") == classes
}

test "a promise with an unknown return is overdue while its known steps are still going" {
  register = ward([("App", none, :unknown, "Base"), ("Base", 60, :unknown, "")], 40, none)
  tab = open_with(register, address: "/?screen=timeline")
  for (now, is_overdue) in [("39", false), ("40", true), ("59", true), ("60", false)] {
    tab.type("Time since the disaster", now)
    expect situation(tab)[2]
      == if is_overdue { "1 department overdue Ward" } else { "0 departments overdue" }
  }
}

// Records takes 30 min after Sign-in.
fn promised(sign_in: Minutes, promises: [PromiseRow]) -> Register {
  hospital_of([("Records", 30, :unknown, "Sign-in"), ("Sign-in", sign_in, :unknown, "")], promises)
}

// The names in the open list, each of which has to be whole and inside the window.
fn readable_names(tab: BrowserTab, width: Int) -> List<Text> {
  expect not tab.overflows_horizontally(css(".floating-panel"))
  for box in tab.bounding_boxes(css(".floating-panel li")) {
    expect box.x >= 0.0 and box.x + box.width <= F64(width)
  }

  tab.texts(css(".floating-panel li"))
}

const twelve: List<Text> = [
  "Emergency department", "Intensive care", "Pharmacy", "Radiology", "Laboratory",
  "Operating theatres", "Maternity", "Paediatrics", "Oncology", "Cardiology", "Outpatients",
  "Admissions",
]

test "twelve overdue departments are counted, and can be read by mouse, touch or keyboard" {
  set_time_limit(120s)
  var rows = List<PromiseRow>()
  for name in twelve { rows.push((name, "Records", 120, none)) }
  rows.push(("Pharmacy", "Sign-in", 120, none))
  tab = open_with(promised(300, rows), address: "/?screen=timeline")
  width = each(1280, 390)
  tab.resize(width, 800)
  tab.type(slider, "150")
  place = tab.bounding_box(slider)
  count = "12 departments overdue"
  expect tab.is_visible(count)
  for way in ["mouse", "touch", "keyboard"] {
    match way {
      "mouse" => tab.click(count)
      "touch" => tab.tap(count)
      else => tab.press_in(count, "enter")
    }

    expect readable_names(tab, width) == twelve
    expect tab.bounding_box(slider) == place
    tab.press("escape")
    expect not tab.is_visible(css(".floating-panel"))
  }

  tab.type(slider, "119")
  expect tab.is_visible("0 departments overdue") and tab.bounding_box(slider) == place
}

test "the count and the list have each overdue department once, on drawn promises" (
  terms: [(Small?, Small?); 6],
  now: Small,
) {
  set_time_limit(120s)

  // The times are in steps of 15 min. Sign-in is back at step 2, and Records at step 4.
  var rows = List<PromiseRow>(), expected = List<Text>()
  for at, (sign_in, records) in terms {
    if sign_in is some(due) { rows.push((twelve[at], "Sign-in", due * 15, none)) }
    if records is some(due) { rows.push((twelve[at], "Records", due * 15, none)) }
    if (sign_in else 9) <= now < 2 or (records else 9) <= now < 4 { expected.push(twelve[at]) }
  }

  tab = open_with(promised(30, rows), address: "/?screen=timeline")
  tab.type(slider, "{min(now, 4) * 15}")
  count = "{expected.size.with_noun("department", "departments")} overdue"
  expect tab.is_visible(count)
  tab.press_in(count, "enter")
  expect tab.texts(css(".floating-panel li")).sorted() == expected.sorted()
}

test "the last of 150 overdue departments can be scrolled to, however long the names" {
  set_time_limit(120s)
  var rows = List<PromiseRow>()
  for at in 0..150 { rows.push(("{at}{"W".repeat(80)}", "Records", 0, none)) }
  tab = open_with(promised(300, rows), address: "/?screen=timeline")
  width = each(1280, 390)
  tab.resize(width, 800)
  tab.type(slider, "0")
  expect tab.is_visible("150 departments overdue")
  tab.press_in("150 departments overdue", "enter")
  expect readable_names(tab, width).size == 150
  tab.press("end")
  last = css(".floating-panel li:last-child")
  expect becomes_true(5s, () => tab.bounding_box(last).y + tab.bounding_box(last).height <= 800.0)
}

test "the slider stays put as it's dragged or played, at any width" {
  set_time_limit(120s)

  // The counts gain and lose digits, and the clock's reading gets as long as it can.
  var rows: List<SystemRow> = [("Base", 200 * day, :unknown, "")]
  names = List.filled_by(24, at => "S{at}")
  for at, name in names {
    rows.push((name, 100 * day, :unknown, if at < 12 { "Base" } else { "" }))
  }

  tab = open_with(ward(rows, 60, none), address: "/?screen=timeline")
  tab.set_frame_rate(10)
  for width in [320, 360, 390, 430, 480, 560, 640, 700, 780, 860, 1280] {
    tab.resize(width, 900)
    (place, counts) = (tab.bounding_box(slider), tab.bounding_boxes(css(".counts > span")))
    for now in [0, 200 * day - 1, 300 * day - 1, 300 * day] {
      tab.type(slider, "{now}")
      expect tab.bounding_box(slider) == place

      // A count that changed its size would wrap differently at some width between these. The
      // browser rounds each length to a 64th of a pixel.
      for at, count in tab.bounding_boxes(css(".counts > span")) {
        expect (count.width - counts[at].width).abs() < 0.05
      }
    }

    tab.click("Play the recovery")
    expect tab.bounding_box(slider) == place
    tab.click("Pause")
  }
}

test "an untimed system beneath all the rest doesn't shrink the scale" {
  register = hospital_of(
    [
      ("Dispensing", 30, :unknown, "Sign-in"), ("Sign-in", 300, :unknown, "Power"),
      ("Power", none, :unknown, ""),
    ],
    [("Pharmacy", "Dispensing", 120, none)],
  )
  tab = open_with(register, address: "/?screen=timeline")
  expect situation(tab)[0] == "6 h in"
  for (now, names) in [("119", ""), ("120", "Pharmacy"), ("329", "Pharmacy"), ("330", "")] {
    tab.type(slider, now)
    expect tab.value(slider) == now and tab.texts(css(".overdue .names")).join("") == names
  }

  expect tab.texts(css(".chart .ready")) == ["Unknown", "Unknown", "Unknown"]
  expect tab.count(css(".chart .restore")) == 0
}

// Where each of these begins and ends, in minutes on a scale of `span`.
fn drawn_times(tab: BrowserTab, selector: Str, span: F64) -> List<(F64, F64)> {
  track = tab.bounding_box(css(".backdrop .track"))
  tab.bounding_boxes(css(selector)).map(box => {
    (from, to) = (box.x - track.x, box.x + box.width - track.x)
    ((from / track.width * span).round(), (to / track.width * span).round())
  })
}

fn situation_at(tab: BrowserTab, now: Int) -> Text {
  tab.type(slider, "{now}")
  situation(tab)[1..].join(" | ").replace(" 0 unknown 0 blocked", "")
}

test "a supplier's bar begins at 0, and it's restoring from the disaster on" {
  tab = open_with(hosted(30), address: "/?screen=timeline")
  expect tab.has_text(css("hgroup p"), "or at the disaster if a supplier does it")
  expect tab.texts(css(".chart li")) == ["Network 30 min", "Records 4 h", "Viewer 4 h 20 min"]
  expect drawn_times(tab, ".chart .restore", 300.0) == [(0.0, 30.0), (0.0, 240.0), (240.0, 260.0)]
  expect tab.count(css(".held")) == 0
  expect [10, 120, 240, 260].map(now => situation_at(tab, now)) == [
    "0 back 2 restoring 1 waiting | 0 departments overdue",
    "1 back 1 restoring 1 waiting | 0 departments overdue",
    "2 back 1 restoring 0 waiting | 1 department overdue Radiology",
    "3 back 0 restoring 0 waiting | 0 departments overdue",
  ]
}

test "a system whose supplier is done waits for a slower requirement" {
  tab = open_with(hosted(300), address: "/?screen=timeline")
  expect tab.texts(css(".chart li")) == ["Network 5 h", "Records 5 h", "Viewer 5 h 20 min"]
  expect drawn_times(tab, ".chart .restore", 360.0) == [(0.0, 300.0), (0.0, 240.0), (300.0, 320.0)]
  expect drawn_times(tab, ".chart .held", 360.0) == [(240.0, 300.0)]
  expect tab.texts(css(".legend span:has(.held)")) == ["Restored by its supplier, and waiting"]
  expect [239, 240, 299, 300].map(now => situation_at(tab, now)) == [
    "0 back 2 restoring 1 waiting | 0 departments overdue",
    "0 back 1 restoring 2 waiting | 2 departments overdue Emergency, Radiology",
    "0 back 1 restoring 2 waiting | 2 departments overdue Emergency, Radiology",
    "2 back 1 restoring 0 waiting | 1 department overdue Radiology",
  ]
}
