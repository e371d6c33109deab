// Compares the library's public calls with slow models of the spec, on random trees.
import random

// Cut 0 is the carcass. Each of the six bits of `meat` is a portion, and a section has no `meat`.
data ModelCut {
  parent: Int? = none,
  meat: u8? = none,
  is_chosen: Bool = true,
  weight: Int? = none,
  trim: Int = 0,
  moisture: Int = 0,
}

const portions: List<Text> = ["a/1", "a/2", "a/3", "b", "c", "d"]
const all_meat: u8 = 0b111111

fn names_of(meat: u8) -> List<Text> {
  var names = List<Text>()
  for bit, name in portions {
    if ((meat >> bit) & 1) == 1 { names.push(name) }
  }

  names
}

fn plan_for(cuts: [ModelCut]) -> Plan {
  var tree = Tree.new("0"), chosen = List<Text>()
  tree.add_muscle("a", ["1", "2", "3"])
  for muscle in portions[3..] { tree.add_muscle(muscle) }
  for id, cut in cuts {
    parent = cut.parent else continue
    if cut.meat is some(meat) {
      names = names_of(meat)
      tree.add_cut("{id}", "{parent}", names.map(name => name[..]))
    } else {
      tree.add_section("{id}", "{parent}")
    }

    if cut.is_chosen { chosen.push("{id}") }
  }

  Plan.new(tree, chosen.map(name => name[..]))
}

fn children(cuts: [ModelCut], id: Int) -> List<Int> {
  var found = List<Int>()
  for other, cut in cuts {
    if cut.parent == id { found.push(other) }
  }

  found
}

// Returns the cut and everything below it.
fn family(cuts: [ModelCut], id: Int) -> List<Int> {
  var found: List<Int> = [id]
  for child in children(cuts, id) { found += family(cuts, child) }
  found
}

fn is_made(cuts: [ModelCut], id: Int) -> Bool { family(cuts, id).any(at => cuts[at].is_chosen) }

fn meat_below(cuts: [ModelCut], id: Int) -> u8 {
  var all: u8 = 0
  for at in family(cuts, id) {
    if cuts[at].meat is some(meat) { all |= meat }
  }

  all
}

fn claimed(cuts: [ModelCut], id: Int) -> u8 {
  if not is_made(cuts, id) { return 0 }
  if cuts[id].meat is some(meat) { return meat }
  if children(cuts, id).any(child => is_made(cuts, child)) { 0 } else { meat_below(cuts, id) }
}

fn random_alternatives(edit rng: random.Rng) -> List<ModelCut> {
  var cuts: List<ModelCut> = [ModelCut { meat: all_meat }], room: List<u8> = [all_meat]
  for _ in 0..rng.below(12) {
    parent = rng.below(cuts.size)
    meat = room[parent] & u8(rng.below(64)) & u8(rng.below(64))
    cuts.push(ModelCut { parent, meat: if meat == 0 { none } else { meat } })
    room.push(if meat == 0 { room[parent] } else { meat })
  }

  for id in 1..cuts.size {
    cuts[id].is_chosen = meat_below(cuts, id) != 0 and rng.below(2) == 0
  }

  cuts
}

test "a plan is refused exactly when two cuts share meat, and all of that meat is named" {
  var rng = random.new(1), refusals = 0
  for _ in 0..1000 {
    cuts = random_alternatives(edit rng)
    var expected = List<Clash>()
    for b in 0..cuts.size {
      for a in 0..b {
        if family(cuts, a).has(b) { continue }
        for meat in names_of(claimed(cuts, a) & claimed(cuts, b)) {
          expected.push(Clash { first: "{a}", second: "{b}", meat })
        }
      }
    }

    var found = List<Clash>()
    _ = plan_for(cuts) catch :clashes(clashes) { found = clashes }
    expect found.all(clash => expected.has(clash))
    expect Set.of(found.map(clash => clash.meat)) == Set.of(expected.map(clash => clash.meat))
    if not found.is_empty() { refusals += 1 }
  }

  expect 200 < refusals < 800  // Both outcomes are well tried.
}

fn random_weighing(edit rng: random.Rng) -> List<ModelCut> {
  var cuts: List<ModelCut> = [ModelCut {}]
  for _ in 0..rng.below(7) { cuts.push(ModelCut { parent: rng.below(cuts.size) }) }

  // Each parent is given a weight that's close to that of its parts, and then some are forgotten.
  var weights = List.filled(cuts.size, 0)
  for id in reverse 0..cuts.size {
    below = children(cuts, id)
    if below.is_empty() {
      if id > 0 { cuts[id].meat = u8(1) << (id - 1) }
      weights[id] = rng.below(5)
    } else {
      (cuts[id].trim, cuts[id].moisture) = (rng.below(3), rng.below(3))
      weights[id] = below.sum(child => weights[child]) + rng.below(5)
    }

    if rng.below(5) > 0 { cuts[id].weight = weights[id] }
  }

  cuts
}

// Returns a weighed parent's gap and verdict, at a tolerance of 1.
fn model_balance(cuts: [ModelCut], id: Int) -> (Amount, Verdict)? {
  var open = children(cuts, id), is_waiting = false
  if open.is_empty() { return none }
  var gap = (try cuts[id].weight) - cuts[id].trim - cuts[id].moisture
  while open.pop() is some(at) {
    if cuts[at].weight is some(weight) {
      gap -= weight
    } else {
      gap -= cuts[at].trim + cuts[at].moisture
      open += children(cuts, at)
      if children(cuts, at).is_empty() { is_waiting = true }
    }
  }

  if gap < -1 { return (Amount(gap), :unexplained) }
  if is_waiting { return (Amount(gap), :waiting) }
  (Amount(gap), if gap > 1 { :unexplained } else { :balanced })
}

fn model_yield(part: Int?, whole: Int?) -> Percent? {
  if whole == 0 { return none }
  Percent.units(((try part) * 20_000 / (try whole) + 1) / 2)
}

test "a partly weighed carcass has the model's yields, gaps and totals" {
  var rng = random.new(2), verdicts = List<Verdict>()
  for _ in 0..1000 {
    cuts = random_weighing(edit rng)
    var carcass = Carcass.new(plan_for(cuts))
    for id, cut in cuts {
      if cut.weight is some(weight) { carcass.record("{id}", :weight, Amount(weight)) }
      carcass.record("{id}", :trim, Amount(cut.trim))
      carcass.record("{id}", :moisture, Amount(cut.moisture))
    }

    report = carcass.report(:weight(1))
    expect report.rows.map(row => row.name) == family(cuts, 0).map(id => "{id}")

    var seen = List<Verdict>()
    for at, id in family(cuts, 0) {
      (row, cut) = (report.rows[at], cuts[id])
      expect row.of_carcass == model_yield(cut.weight, cuts[0].weight)
      if cut.parent is some(parent) {
        expect row.of_parent == model_yield(cut.weight, cuts[parent].weight)
      }

      expect row.balance.map(balance => (balance.gap, balance.verdict)) == model_balance(cuts, id)
      if model_balance(cuts, id) is some((_, verdict)) { seen.push(verdict) }
    }

    expect (report.verdict() == :unexplained) == seen.has(:unexplained)
    expect (report.verdict() == :balanced)
      == (cuts[0].weight is not none and seen.all(verdict => verdict == :balanced))
    verdicts.push(report.verdict())

    t = report.totals
    expect t.moisture == Amount(cuts.sum(cut => cut.moisture))
    expect t.trim == Amount(cuts.sum(cut => cut.trim))
    if cuts[0].weight is some(weight) {
      expect t.cuts + t.trim + t.moisture + t.tolerated + t.waiting + t.missing + t.excess
        == Amount(weight)
    }
  }

  expect Verdict.all.all(verdict => verdicts.count(other => other == verdict) > 100)
}
