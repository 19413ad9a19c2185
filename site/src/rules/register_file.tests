import ./example

const today = time.Date { year: 2027, month: 1, day: 9 }

test "a register reads back from its file" {
  expect read(write(example.hospital()), today) == example.hospital()
  expect read(write(Register()), today) == Register()
}

test "a file that's damaged, or is something else, is refused" {
  text = write(example.hospital())
  for damaged in [
    "",
    "\{}",
    copy text[..200],
    text.replace(`"requires"`, `"require"`),
    text.replace(`"power": {`, `"mains": {`),
    text.replace(`"took": 300`, `"took": -300`),
    text.replace("2026-09-23", "2062-09-23"),
    text.replace(`"power"`, `""`),
  ] {
    expect read(damaged, today) fails Unusable { .. }
  }
}

test "a file with a repeat is refused, and the repeat is named" {
  text = write(example.hospital())
  for (from, to, reason) in [
    (`"Payroll"`, `" lab RESULTS"`, "It has two systems named  lab RESULTS."),
    (`"Surgery"`, `"pharmacy"`, "It has two departments named pharmacy."),
    (
      `"system": "phones"`,
      `"system": "records"`,
      "It has two promises to Emergency about Patient records.",
    ),
  ] {
    expect read(text.replace(from, to), today) fails Unusable { reason }
  }
}
