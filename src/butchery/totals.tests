import ./samples { loin, side }

const recorded = Totals { cuts: 17, trim: 2.25, moisture: 0.75 }

test "a primal isn't counted beside its cuts, whether or not it was weighed" {
  expect add_up(side(each(20, none), loin(each(10, none), 4, 5)), :weight(0)) == recorded
}

test "small gaps have a total of their own" {
  expect add_up(side(20.2, loin(10.1, 4, 5)), :weight(0.1)) == Totals { ..recorded, tolerated: 0.2 }
}

test "opposite gaps don't cancel out" {
  expect add_up(side(20, loin(11, 4, 5)), :weight(0.1))
    == Totals { ..recorded, missing: 1, excess: -1 }
}

test "what's left for unweighed cuts is set aside, and is never negative" {
  expect add_up(side(20, loin(10, 4, none)), :weight(0.1))
    == Totals { ..recorded, cuts: 12, waiting: 5 }
  expect add_up(side(20, loin(10, 9.1, none)), :weight(0.1))
    == Totals { ..recorded, cuts: 17.1, tolerated: -0.1 }
}
