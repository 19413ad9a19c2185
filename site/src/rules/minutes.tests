test "a time is shown in the units that it needs" {
  expect [0, 45, 60, 135, 1440, 2879, 2880, 3065].map(show)
    == ["0 min", "45 min", "1 h", "2 h 15 min", "24 h", "47 h 59 min", "2 d", "2 d 3 h 5 min"]
}

test "a time can be typed in the usual ways" {
  for typed in ["90 min", "90m", "1h30m", " 1 H 30 Min ", "1.5 hours"] { expect parse(typed) == 90 }

  expect parse("0") == 0
  expect parse("1 week 2 days") == 12_960
}

test "a time that could be misread is refused" {
  for typed in ["2", "1h30", "1.5"] { expect parse(typed) fails Misreading.no_unit }
  for typed in ["", "soon", "-2 h", "1,5 h", "2 months", "1..5 h", "2 h é", "2é"] {
    expect parse(typed) fails Misreading.not_a_time
  }

  expect parse("0.5 min") fails Misreading.part_of_a_minute
  expect parse("365 d 1 min") fails Misreading.too_long
  expect parse("9000000000000000 weeks") fails Misreading.too_long
}

test "what's shown reads back as the same time" (length: Minutes) {
  expect parse(show(length)) == length
}

test "no text makes the reader panic" (typed: Text) {
  _ = parse(typed) catch _ { return }
}
