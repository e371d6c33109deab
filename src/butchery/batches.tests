import ./samples { pork }
import ./totals { Totals }
import ./yields { Yield }

fn new_batch() -> Batch { Batch.new(Plan.new(pork(), ["Roast", "Leg"])) }

test "tags match as names do, and are listed as first written" {
  var batch = new_batch()
  batch.add("k9")
  batch.record("Été", "Leg", :weight, 8)
  batch.record(" K9 ", "Leg", :weight, 9)
  batch.add("éTÉ")
  expect batch.tags() == ["k9", "Été"]
  expect batch.recorded("k9", "Leg", :weight) == 9 and batch.recorded("été", "leg", :weight) == 8
}

test "a reading replaces only its own carcass's" {
  var batch = new_batch()
  for tag in ["A", "B"] { batch.record(tag, "Loin", :trim, 1) }
  batch.record("A", "Loin", :trim, 2)
  batch.add("C")
  expect batch.recorded("A", "Loin", :trim) == 2 and batch.recorded("B", "Loin", :trim) == 1
  expect batch.recorded(each("C", "D"), "Loin", :trim) is none
}

test "a bad tag or a refused reading lists no carcass" {
  var batch = new_batch()
  tag = each("", " ", "A\n1", "\u{1b}[2J")
  expect batch.add(tag) fails TagError { .. }
  expect batch.record(tag, "Leg", :weight, 8) fails TagError { .. }
  expect batch.record("A", "Steaks", :weight, 8) fails :not_in_plan("Steaks")
  expect batch.tags().is_empty()
}

// Gives a carcass the weights of its Side, Loin, Roast and Leg.
fn Batch.weigh(edit self, tag: Str, weights: [Weight?]) {
  @add(tag)
  for at, cut in ["Side", "Loin", "Roast", "Leg"] {
    if weights[at] is some(weight) { @record(tag, cut, :weight, weight) }
  }
}

fn shown(share: Yield?) -> Text {
  if share is some(known) { "{known}" } else { "-" }
}

test "one carcass's excess doesn't hide another's loss" {
  var batch = new_batch()
  batch.weigh("short", [20, 8, 7, 12])
  batch.weigh("over", [20, 8, 9, 12])
  report = batch.report(:weight(0.5))
  expect report.carcasses.map(one => one.report.verdict()) == [:unexplained, :unexplained]
  expect report.totals == Totals { cuts: 40, missing: 1, excess: -1 }
}

test "a batch has the worst of its carcasses' verdicts, wherever that one is listed" {
  var batch = new_batch()
  expect batch.report(:weight(0)).verdict() == :balanced
  for tag in ["A", "B", "C"] { batch.weigh(tag, [20, 8, 8, 12]) }
  expect batch.report(:weight(0)).verdict() == :balanced
  batch.add("D")
  expect batch.report(:weight(0)).verdict() == :waiting
  batch.weigh(each("A", "C", "E"), [20, 8, 9, 12])
  expect batch.report(:weight(0)).verdict() == :unexplained
}

test "a cut yield needs every finished cut, and a carcass that weighs something" {
  var batch = new_batch()
  batch.weigh("no loin", [20, none, 7, 12])
  batch.weigh("no roast", [20, 8, none, 12])
  batch.weigh("no side", [none, 8, 8, 12])
  batch.weigh("empty side", [0, 8, 8, 12])
  batch.weigh("heavy cuts", [0.001, 1, 100_000_000, 100_000_000])
  expect batch.report(:weight(0)).carcasses.map(one => shown(one.cut_yield()))
    == ["95.00%", "-", "-", "-", "20000000000000.00%"]
}
