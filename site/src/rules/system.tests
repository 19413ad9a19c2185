fn rehearsed(date: Str, took: Minutes) -> Rehearsal {
  Rehearsal { date: time.Date.parse(date) else panic("that's a date"), took }
}

test "without a rehearsal, the estimate stands, if there is one" {
  expect System { name: "Sign-in", estimate: 120 }.restore_time() == 120
  expect System { name: "Sign-in" }.restore_time() is none
}

test "the latest rehearsal counts, though it's neither the slowest, the fastest nor the last entered" {
  rehearsals = [
    rehearsed("2025-12-31", 400), rehearsed("2026-02-01", 300), rehearsed("2026-01-15", 50),
  ]
  expect System { name: "Sign-in", estimate: 120, rehearsals }.restore_time() == 300
}

test "of two rehearsals on one day, the one that was recorded second counts" {
  rehearsals = [rehearsed("2026-02-01", 300), rehearsed("2026-02-01", 200)]
  expect System { name: "Sign-in", rehearsals }.restore_time() == 200
}
