import ./samples { pork }

fn new_batch() -> Batch { Batch.new(Plan.new(pork(), ["Roast", "Leg"])) }

test "tags match as names do, and are listed as first written" {
  var batch = new_batch()
  batch.add("k9")
  batch.record("Été", "Leg", :weight, 8)
  batch.record(" K9 ", "Leg", :weight, 9)
  batch.add("éTÉ")
  expect batch.tags() == ["k9", "Été"]
  expect batch.recorded("k9", "Leg", :weight) == 9 and batch.recorded("été", "leg", :weight) == 8
}

test "a reading replaces only its own carcass's" {
  var batch = new_batch()
  for tag in ["A", "B"] { batch.record(tag, "Loin", :trim, 1) }
  batch.record("A", "Loin", :trim, 2)
  batch.add("C")
  expect batch.recorded("A", "Loin", :trim) == 2 and batch.recorded("B", "Loin", :trim) == 1
  expect batch.recorded(each("C", "D"), "Loin", :trim) is none
}

test "a bad tag or a refused reading lists no carcass" {
  var batch = new_batch()
  tag = each("", " ", "A\n1", "\u{1b}[2J")
  expect batch.add(tag) fails TagError { .. }
  expect batch.record(tag, "Leg", :weight, 8) fails TagError { .. }
  expect batch.record("A", "Steaks", :weight, 8) fails :not_in_plan("Steaks")
  expect batch.tags().is_empty()
}
