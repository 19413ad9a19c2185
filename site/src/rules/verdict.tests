test "a promise that's met to the minute is kept, and one minute more breaks it" {
  expect judge(:exactly(120), 120) == :kept(0)
  expect judge(:exactly(121), 120) == :broken(:exactly(1))
}

test "an unknown time is undecided until its known parts break the promise" {
  expect judge(:unknown(120), 120) == :undecided
  expect judge(:unknown(300), 120) == :broken(:unknown(180))
}

test "a system that's back in time still breaks a promise about its data" {
  expect overall(:kept(10), :broken(:endless)) == :broken
  expect overall(:kept(10), :undecided) == :undecided
  expect overall(:kept(10), none) == :kept
}
