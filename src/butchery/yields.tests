import ./weights { Weight, percent_of }

test "a yield is rounded once, with a tie going up" {
  expect "{yield_of(1, 800)} {yield_of(1, 801)} {yield_of(0, 1)}" == "0.13% 0.12% 0.00%"
}

test "a yield that's too large for a Percent is exact" {
  expect "{yield_of(5_000_000_000_000.001, 0.001)}" == "500000000000000100.00%"
}

test "a yield prints as a report's does" (part: Weight, whole: Weight) {
  share = percent_of(part, whole) else return
  expect "{yield_of(part, whole)}" == "{share}%"
}
