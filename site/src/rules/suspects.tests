import ./example

test "the example's suspects are ranked by what they could give back" {
  found = suspects(Outlook(example.hospital()))
  expect found.map(it => (Text(it.id), it.delays, it.worth)) == [
    ("sign-in", 2, 420), ("records", 1, 90), ("network", 2, 40), ("dispensing", 1, 30),
    ("database", 1, 30), ("storage", 1, 30), ("power", 2, 20),
  ]
}
