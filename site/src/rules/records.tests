test "a register reads back from JSON, unless it refers to something that isn't there" {
  text = json.encode(small_hospital().records())
  expect json.try_decode<Records>(text) == small_hospital().records()
  expect json.try_decode<Records>(text.replace(`["sign-in"]`, `["gone"]`)) is none
}
