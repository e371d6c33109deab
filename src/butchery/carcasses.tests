import ./samples { pork }

fn unweighed() -> Carcass { Carcass.new(Plan.new(pork(), ["Leg", "Steaks", "Rack"])) }

fn weighed(except: Str = "") -> Carcass {
  weights: List<(Str, Weight)> = [
    ("Side", 20),
    ("Loin", 10),
    ("Rack", 4),
    ("Steaks", 5),
    ("Leg", 8),
  ]
  var carcass = unweighed()
  for (cut, weight) in weights {
    if cut != except { carcass.record(cut, :weight, weight) }
  }

  carcass.record("Side", :trim, 2)
  carcass.record("Loin", :moisture, 1)
  carcass
}

test "each planned cut has a yield of its parent and of the carcass" {
  report = weighed().report(:weight(0))
  expect report.rows.map(row => row.name) == ["Side", "Loin", "Rack", "Steaks", "Leg"]
  expect report.rows.map(row => row.of_parent) == [none, 50, 40, 50, 40]
  expect report.rows.map(row => row.of_carcass) == [100, 50, 20, 25, 40]
  expect report.verdict() == :balanced
}

test "an unweighed primal is waited for, and its weight isn't guessed" {
  report = weighed(except: "Loin").report(:weight(0))
  expect report.rows.map(row => row.of_parent) == [none, none, none, none, 40]
  expect report.rows.map(row => row.of_carcass) == [100, none, 20, 25, 40]
  expect report.verdict() == :waiting
}

test "every cut in the plan has to be weighed" {
  cut = each("Side", "Loin", "Rack", "Leg")
  report = weighed(except: cut).report(:percent(100))
  expect report.verdict() == :waiting and report.still_to_weigh() == [cut]
}

test "a new reading replaces the old, and a gap outranks a missing weight" {
  var carcass = weighed(except: "Leg")
  carcass.record("rack", :weight, 3)
  expect carcass.recorded("Rack", :weight) == 3
  expect carcass.report(:weight(0.5)).verdict() == :unexplained
}

test "a reading that would count for nothing, or count twice, is refused" {
  var carcass = unweighed()
  expect carcass.record("Wing", :weight, 1) fails :unknown_cut("Wing")
  expect carcass.record("Roast", :weight, 1) fails :not_in_plan("Roast")
  expect carcass.record("Leg", each(:trim, :moisture), 1) fails :not_broken_down("Leg", _)
  carcass.record("Leg", :trim, 0)
}
