test "a weight is never rounded, negative or huge" {
  expect read_weight("12.345") == 12.345
  expect read_weight("12.3450") == 12.345
  expect read_weight("100000000") == 100_000_000
  expect read_weight(each("", "1.2345", "-1", "1,5", "2 kg", "100000000.001")) is none
}

test "a tolerance is a weight or a percentage" {
  expect Tolerance.read("0.05") == :weight(0.05)
  expect Tolerance.read("0.5%") == :percent(0.5)
  expect Tolerance.read(each("", "%", "-1", "-1%", "101%", "0.125%")) is none
}

test "a gap at the tolerance is allowed in either direction, and the next one up isn't" {
  tolerance = each(Tolerance.weight(0.05), Tolerance.percent(0.5))
  expect tolerance.allows(each(0.05, -0.05), 10)
  expect not tolerance.allows(each(0.051, -0.051), 10)
}

test "a percentage isn't rounded up to let a gap through" {
  expect not Tolerance.percent(1).allows(0.02, 1.999)
}

test "a yield is rounded to the nearest hundredth" {
  expect percent_of(1, 3) == 33.33 and percent_of(2, 3) == 66.67
  expect percent_of(1, 800) == 0.13
  expect percent_of(100_000_000, 0.001) == 10_000_000_000_000
}

test "there's no yield without both weights" {
  expect percent_of(none, 3) is none and percent_of(1, none) is none and percent_of(0, 0) is none
}
