import ./samples { loin, side }

fn judge(piece: Piece) -> (Verdict, Amount)? {
  piece.balance(:weight(0.1)).map(balance => (balance.verdict, balance.gap))
}

test "a parent balances within the tolerance" {
  expect judge(loin(10, 4, 5)) == (:balanced, 0)
  expect judge(loin(10.1, 4, 5)) == (:balanced, 0.1)
  expect judge(loin(9.9, 4, 5)) == (:balanced, -0.1)
}

test "a larger gap is unexplained, and the moisture stays as it was recorded" {
  expect judge(loin(9.899, 4, 5)) == (:unexplained, -0.101)
  expect loin(10.101, 4, 5).balance(:weight(0.1)) == Balance {
    weight: 10.101,
    parts: Parts { cuts: 9, trim: 0.75, moisture: 0.25, is_complete: true },
    gap: 0.101,
    verdict: :unexplained,
  }
}

test "an unweighed cut isn't a cut that weighs nothing" {
  expect judge(loin(10, 4, none)) == (:waiting, 5)
  expect judge(loin(10, 9, none)) == (:waiting, 0)
  expect judge(loin(10, 4, 0)) == (:unexplained, 5)
}

test "parts that already outweigh their parent are flagged without waiting" {
  expect judge(loin(10, 12, none)) == (:unexplained, -3)
}

test "an unweighed primal is checked through its own parts" {
  expect judge(side(20, loin(none, 4, 5))) == (:balanced, 0)
  expect judge(side(20, loin(none, 4, 3))) == (:unexplained, 2)
  expect judge(side(20, loin(none, 4, none))) == (:waiting, 5)
}

test "an unweighed primal has no tolerance of its own, so the carcass's applies" {
  expect loin(10, 4, 4.85).balance(:percent(1))?.verdict == :unexplained
  expect side(20, loin(none, 4, 4.85)).balance(:percent(1))?.verdict == :balanced
  expect side(20, loin(none, 4, 4.799)).balance(:percent(1))?.verdict == :unexplained
}

test "a gap inside a weighed primal isn't blamed on the carcass too" {
  expect judge(side(20, loin(10, 4, each(3, none)))) == (:balanced, 0)
}

test "there's nothing to check in a finished cut or an unweighed parent" {
  expect judge(Piece { name: "Rack", weight: 4 }) is none
  expect judge(loin(none, 4, 5)) is none
}
