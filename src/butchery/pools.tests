fn sample(tag: Str, weight: Amount, parent: Weight?, carcass: Weight?) -> Sample {
  Sample { tag, weight, parent, carcass }
}

test "a pooled yield is a ratio of sums, from the carcasses that have that yield" {
  pool = Pool.of([
    sample("A", 1, 2, none),
    sample("B", 9, 10, 100),
    sample("C", 5, none, 10),
    sample("D", 7, 0, 0),
  ])
  expect pool.weighed == 4 and pool.mean == 5.5
  expect pool.of_parent?.hundredths == 8333 and pool.of_carcass?.hundredths == 1273
  expect pool.lowest?.tag == "B" and pool.highest?.tag == "C"
}

test "extremes are compared as printed, and a tie goes to the first" {
  // All three print as 33.33%.
  pool = Pool.of([
    sample("middle", 33.33, none, 100),
    sample("least", 33.325, none, 100),
    sample("most", 33.334, none, 100),
  ])
  expect pool.lowest?.tag == "middle" and pool.highest?.tag == "middle"
}

test "a mean's tie goes up" {
  expect mean([sample("A", 0.002, none, none), sample("B", 0.003, none, none)]) == 0.003
}
