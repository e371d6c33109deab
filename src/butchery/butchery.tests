// Compares the library's public calls with slow models of the spec, on random trees.
import random

// Cut 0 is the carcass. Each of the six bits of `meat` is a portion, and a section has no `meat`.
// Readings are in thousandths.
data ModelCut {
  parent: Int? = none,
  meat: u8? = none,
  is_chosen: Bool = true,
  weight: Int? = none,
  trim: Int = 0,
  moisture: Int = 0,
}

const portions: List<Text> = ["a/1", "a/2", "a/3", "b", "c", "d"]
const all_meat: u8 = 0b111111

fn names_of(meat: u8) -> List<Text> {
  var names = List<Text>()
  for bit, name in portions {
    if ((meat >> bit) & 1) == 1 { names.push(name) }
  }

  names
}

fn plan_for(cuts: [ModelCut]) -> Plan {
  var tree = Tree.new("0"), chosen = List<Text>()
  tree.add_muscle("a", ["1", "2", "3"])
  for muscle in portions[3..] { tree.add_muscle(muscle) }
  for id, cut in cuts {
    parent = cut.parent else continue
    if cut.meat is some(meat) {
      names = names_of(meat)
      tree.add_cut("{id}", "{parent}", names.map(name => name[..]))
    } else {
      tree.add_section("{id}", "{parent}")
    }

    if cut.is_chosen { chosen.push("{id}") }
  }

  Plan.new(tree, chosen.map(name => name[..]))
}

fn children(cuts: [ModelCut], id: Int) -> List<Int> {
  var found = List<Int>()
  for other, cut in cuts {
    if cut.parent == id { found.push(other) }
  }

  found
}

// Returns the cut and everything below it.
fn family(cuts: [ModelCut], id: Int) -> List<Int> {
  var found: List<Int> = [id]
  for child in children(cuts, id) { found += family(cuts, child) }
  found
}

fn is_made(cuts: [ModelCut], id: Int) -> Bool { family(cuts, id).any(at => cuts[at].is_chosen) }

fn meat_below(cuts: [ModelCut], id: Int) -> u8 {
  var all: u8 = 0
  for at in family(cuts, id) {
    if cuts[at].meat is some(meat) { all |= meat }
  }

  all
}

fn claimed(cuts: [ModelCut], id: Int) -> u8 {
  if not is_made(cuts, id) { return 0 }
  if cuts[id].meat is some(meat) { return meat }
  if children(cuts, id).any(child => is_made(cuts, child)) { 0 } else { meat_below(cuts, id) }
}

fn model_clashes(cuts: [ModelCut]) -> List<Clash> {
  var clashes = List<Clash>()
  for b in 0..cuts.size {
    for a in 0..b {
      if family(cuts, a).has(b) { continue }
      for meat in names_of(claimed(cuts, a) & claimed(cuts, b)) {
        clashes.push(Clash { first: "{a}", second: "{b}", meat })
      }
    }
  }

  clashes
}

fn random_alternatives(edit rng: random.Rng) -> List<ModelCut> {
  var cuts: List<ModelCut> = [ModelCut { meat: all_meat }], room: List<u8> = [all_meat]
  for _ in 0..rng.below(12) {
    parent = rng.below(cuts.size)
    meat = room[parent] & u8(rng.below(64)) & u8(rng.below(64))
    cuts.push(ModelCut { parent, meat: if meat == 0 { none } else { meat } })
    room.push(if meat == 0 { room[parent] } else { meat })
  }

  for id in 1..cuts.size {
    cuts[id].is_chosen = meat_below(cuts, id) != 0 and rng.below(2) == 0
  }

  cuts
}

test "a plan is refused exactly when two cuts share meat, and all of that meat is named" {
  var rng = random.new(1), refusals = 0
  for _ in 0..1000 {
    cuts = random_alternatives(edit rng)
    expected = model_clashes(cuts)
    var found = List<Clash>()
    _ = plan_for(cuts) catch :clashes(clashes) { found = clashes }
    expect found.all(clash => expected.has(clash))
    expect Set.of(found.map(clash => clash.meat)) == Set.of(expected.map(clash => clash.meat))
    if not found.is_empty() { refusals += 1 }
  }

  expect 200 < refusals < 800  // Both outcomes are well tried.
}

fn made_children(cuts: [ModelCut], id: Int) -> List<Int> {
  children(cuts, id).filter(child => is_made(cuts, child))
}

// Gives each parent a weight that's close to that of its parts, and then forgets some weights.
// Every reading is a multiple of `step`.
fn weigh(edit cuts: List<ModelCut>, edit rng: random.Rng, step: Int) {
  var weights = List.filled(cuts.size, 0)
  for id in reverse 0..cuts.size {
    if not is_made(cuts, id) { continue }
    below = made_children(cuts, id)
    if not below.is_empty() {
      (cuts[id].trim, cuts[id].moisture) = (rng.below(3) * step, rng.below(3) * step)
    }

    weights[id] = below.sum(child => weights[child]) + rng.below(5) * step
    if rng.below(5) > 0 { cuts[id].weight = weights[id] }
  }
}

// Every cut is chosen, and the readings are whole numbers.
fn random_weighing(edit rng: random.Rng) -> List<ModelCut> {
  var cuts: List<ModelCut> = [ModelCut {}]
  for _ in 0..rng.below(7) { cuts.push(ModelCut { parent: rng.below(cuts.size) }) }
  for id in 1..cuts.size {
    if children(cuts, id).is_empty() { cuts[id].meat = u8(1) << (id - 1) }
  }

  weigh(edit cuts, edit rng, step: 1000)
  cuts
}

// Returns a tree with rival cuts, of which some that don't clash are chosen.
fn random_plan(edit rng: random.Rng) -> List<ModelCut> {
  loop {
    cuts = random_alternatives(edit rng)
    if model_clashes(cuts).is_empty() { return cuts }
  }
}

fn is_within(tolerance: Tolerance, gap: Int, parent: Int) -> Bool {
  match tolerance {
    :weight(limit) => gap.abs() <= limit.units
    :percent(share) => gap.abs() * 100 * 100 <= parent * share.units
  }
}

fn model_balance(cuts: [ModelCut], id: Int, tolerance: Tolerance) -> Balance? {
  var open = made_children(cuts, id)
  if open.is_empty() { return none }
  weight = try cuts[id].weight

  var meat = 0, trim = cuts[id].trim, moisture = cuts[id].moisture, is_complete = true
  while open.pop() is some(at) {
    if cuts[at].weight is some(weighed) {
      meat += weighed
    } else {
      trim += cuts[at].trim
      moisture += cuts[at].moisture
      open += made_children(cuts, at)
      if made_children(cuts, at).is_empty() { is_complete = false }
    }
  }

  gap = weight - meat - trim - moisture
  Balance {
    weight: Amount.units(weight),
    parts: Parts {
      cuts: Amount.units(meat),
      trim: Amount.units(trim),
      moisture: Amount.units(moisture),
      is_complete,
    },
    gap: Amount.units(gap),
    verdict: match (is_within(tolerance, gap, weight), is_complete) {
      (true, true) => :balanced
      (false, true) => :unexplained
      (false, false) if gap < 0 => :unexplained
      (_, false) => :waiting
    },
  }
}

fn model_yield(part: Int?, whole: Int?) -> Percent? {
  if whole == 0 { return none }
  Percent.units(((try part) * 20_000 / (try whole) + 1) / 2)
}

fn model_row(cuts: [ModelCut], id: Int, tolerance: Tolerance) -> Row {
  cut = cuts[id]
  var depth = 0
  for above in 0..id {
    if family(cuts, above).has(id) { depth += 1 }
  }

  Row {
    name: "{id}",
    depth,
    is_finished: made_children(cuts, id).is_empty(),
    weight: if cut.weight is some(weight) { Amount.units(weight) } else { none },
    trim: Amount.units(cut.trim),
    moisture: Amount.units(cut.moisture),
    of_parent: if cut.parent is some(at) { model_yield(cut.weight, cuts[at].weight) } else { none },
    of_carcass: model_yield(cut.weight, cuts[0].weight),
    balance: model_balance(cuts, id, tolerance),
  }
}

fn model_totals(rows: [Row]) -> Totals {
  var totals = Totals {}
  for row in rows {
    if row.is_finished and row.weight is some(weight) { totals.cuts += weight }
    totals.trim += row.trim
    totals.moisture += row.moisture

    balance = row.balance else continue
    match (balance.verdict, balance.gap < 0) {
      (:balanced, _) | (:waiting, true) => totals.tolerated += balance.gap
      (:waiting, false) => totals.waiting += balance.gap
      (:unexplained, false) => totals.missing += balance.gap
      (:unexplained, true) => totals.excess += balance.gap
    }
  }

  totals
}

// Records the model's readings, and expects every part of the report to be the model's.
fn checked_report(cuts: [ModelCut], tolerance: Tolerance) -> Report {
  made = family(cuts, 0).filter(id => is_made(cuts, id))
  var carcass = Carcass.new(plan_for(cuts))
  for id in made {
    cut = cuts[id]
    if cut.weight is some(weight) {
      carcass.record("{id}", :weight, 99)  // This mistake is corrected at once.
      carcass.record("{id}", :weight, Amount.units(weight))
    }

    // A 0 may be recorded or left out.
    if cut.trim > 0 or id % 2 == 0 { carcass.record("{id}", :trim, Amount.units(cut.trim)) }
    if cut.moisture > 0 or id % 2 == 0 {
      carcass.record("{id}", :moisture, Amount.units(cut.moisture))
    }
  }

  report = carcass.report(tolerance)
  rows = made.map(id => model_row(cuts, id, tolerance))
  expect report == Report { rows, totals: model_totals(rows), tolerance }

  unweighed = made.filter(id => cuts[id].weight is none)
  expect report.still_to_weigh() == unweighed.map(id => "{id}")

  seen = rows.filter_map(row => row.balance?.verdict)
  expect (report.verdict() == :unexplained) == seen.has(:unexplained)
  expect (report.verdict() == :balanced)
    == (unweighed.is_empty() and seen.all(verdict => verdict == :balanced))

  if cuts[0].weight is some(weight) {
    t = report.totals
    expect t.cuts + t.trim + t.moisture + t.tolerated + t.waiting + t.missing + t.excess
      == Amount.units(weight)
  }

  report
}

test "a partly weighed carcass has the model's yields, gaps and totals" {
  var rng = random.new(2), verdicts = List<Verdict>()
  for _ in 0..1000 {
    verdicts.push(checked_report(random_weighing(edit rng), :weight(1)).verdict())
  }

  expect Verdict.all.all(verdict => verdicts.count(other => other == verdict) > 100)
}

test "each total is the model's at any percentage, and all of them are well tried" {
  var rng = random.new(3), seen = List<Totals>()
  for _ in 0..1000 {
    share = Percent.units(rng.below(9) * 500)
    seen.push(checked_report(random_weighing(edit rng), :percent(share)).totals)
  }

  expect seen.count(t => t.tolerated > 0) > 20 and seen.count(t => t.tolerated < 0) > 20
  expect seen.count(t => t.waiting > 0 and t.tolerated != 0) > 20
  expect seen.count(t => t.missing > 0 and t.excess < 0) > 20
}

test "a plan with rival cuts left out has the model's report" (seed: u64, tolerance: Tolerance) {
  var rng = random.new(seed), cuts = random_plan(edit rng)

  // At the smallest step, a percentage falls between two weights that can be recorded.
  weigh(edit cuts, edit rng, step: each(1, 37, 1_000_000_000))
  _ = checked_report(cuts, tolerance)
}

test "a plan's unused meat is what's in none of its finished cuts" (seed: u64) {
  var rng = random.new(seed), unused = all_meat
  cuts = random_plan(edit rng)
  for id in 0..cuts.size {
    if made_children(cuts, id).is_empty() { unused &= ~claimed(cuts, id) }
  }

  expect plan_for(cuts).unused_meat() == names_of(unused)
}

// One carcass's weights for a row of the pooled yields, in thousandths.
data ModelSample { tag: Text, weight: Int?, parent: Int?, carcass: Int? }

fn as_yield(share: Percent?) -> Yield? { Yield { hundredths: (try share).units } }

fn model_pooled_yield(pairs: [(Int?, Int?)]) -> Yield? {
  var parts = 0, wholes = 0, shares = List<Percent>()
  for (part, whole) in pairs {
    shares.push(model_yield(part, whole) else continue)
    parts += part else panic("it has a yield")
    wholes += whole else panic("it has a yield")
  }

  pooled = try model_yield(parts, wholes)
  expect shares.any(share => share <= pooled) and shares.any(share => share >= pooled)
  as_yield(pooled)
}

fn model_pool(samples: [ModelSample], has_extremes: Bool) -> Pool {
  var lowest: TaggedYield? = none, highest: TaggedYield? = none
  for sample in samples {
    share = as_yield(model_yield(sample.weight, sample.carcass)) else continue
    if not (lowest is some(low) and low.share.hundredths <= share.hundredths) {
      lowest = TaggedYield { tag: sample.tag, share }
    }

    if not (highest is some(high) and high.share.hundredths >= share.hundredths) {
      highest = TaggedYield { tag: sample.tag, share }
    }
  }

  weights = samples.filter_map(sample => sample.weight)
  count = weights.size
  Pool {
    weighed: count,
    mean: if count == 0 { none } else { Amount.units((weights.sum() * 2 / count + 1) / 2) },
    of_parent: model_pooled_yield(samples.map(sample => (sample.weight, sample.parent))),
    of_carcass: model_pooled_yield(samples.map(sample => (sample.weight, sample.carcass))),
    lowest: if has_extremes { lowest } else { none },
    highest: if has_extremes { highest } else { none },
  }
}

fn model_finished_weight(cuts: [ModelCut]) -> Int? {
  var sum = 0
  for id, cut in cuts {
    if is_made(cuts, id) and made_children(cuts, id).is_empty() { sum += try cut.weight }
  }

  sum
}

// Weighs some carcasses to one plan, and expects every figure of their batch to be the model's.
fn checked_batch(
  plan: [ModelCut],
  edit rng: random.Rng,
  step: Int,
  tolerance: Tolerance,
) -> BatchReport {
  made = family(plan, 0).filter(id => is_made(plan, id))
  var batch = Batch.new(plan_for(plan)), alone = List<TaggedReport>()
  var counted = Map<Text, List<ModelCut>>()
  for number in 0..rng.below(6) {
    var cuts = copy plan
    weigh(edit cuts, edit rng, step)
    tag = "T{9 - number}"
    for id in made {
      if cuts[id].weight is some(weight) {
        batch.record(tag, "{id}", :weight, Amount.units(weight))
      }

      batch.record(tag, "{id}", :trim, Amount.units(cuts[id].trim))
      batch.record(tag, "{id}", :moisture, Amount.units(cuts[id].moisture))
    }

    one = TaggedReport { tag, report: checked_report(cuts, tolerance) }
    expect one.cut_yield() == as_yield(model_yield(model_finished_weight(cuts), cuts[0].weight))
    if one.report.verdict() != :unexplained { counted[tag] = cuts }
    alone.push(one)
  }

  rows = made.map(id => {
    samples = counted.map((tag, cuts) => ModelSample {
      tag,
      weight: cuts[id].weight,
      parent: if cuts[id].parent is some(parent) { cuts[parent].weight } else { none },
      carcass: cuts[0].weight,
    })

    depth = model_row(plan, id, tolerance).depth
    PooledRow { name: "{id}", depth, pool: model_pool(samples, has_extremes: id != 0) }
  })

  finished = counted.map((tag, cuts) => ModelSample {
    tag,
    weight: model_finished_weight(cuts),
    parent: none,
    carcass: cuts[0].weight,
  })

  report = batch.report(tolerance)
  expect report == BatchReport {
    carcasses: alone,
    rows,
    finished_cuts: model_pool(finished, has_extremes: true),
    totals: model_totals(alone.flat_map(one => one.report.rows)),
    tolerance,
  }

  report
}

test "a batch has the model's figures at any tolerance" (seed: u64, tolerance: Tolerance) {
  var rng = random.new(seed)
  _ = checked_batch(random_plan(edit rng), edit rng, step: each(1, 37, 1_000_000_000), tolerance)
}

test "batches that mix verdicts, or have a carcass that weighs nothing, are well tried" {
  var rng = random.new(4), mixed = 0, weightless = 0
  for _ in 0..500 {
    batch = checked_batch(random_plan(edit rng), edit rng, step: 1000, :weight(2))
    verdicts = batch.carcasses.map(one => one.report.verdict())
    if Verdict.all.all(verdict => verdicts.has(verdict)) { mixed += 1 }
    if batch.carcasses.any(one => one.is_pooled() and one.weight() == 0) { weightless += 1 }
  }

  expect mixed > 20 and weightless > 20
}

// The prices are in thousandths, and there's one entry for each cut in the tree.
fn model_valuation(cuts: [ModelCut], prices: [Int?]) -> Valuation {
  finished = family(cuts, 0).filter(id => is_made(cuts, id) and made_children(cuts, id).is_empty())
  priced = finished.filter(id => prices[id] is not none)
  unpriced = finished.filter(id => prices[id] is none)
  Valuation {
    priced: Amount.units(priced.filter_map(id => cuts[id].weight).sum()),
    unpriced: Amount.units(unpriced.filter_map(id => cuts[id].weight).sum()),
    value: model_value(priced.map(id => (cuts[id].weight, prices[id]))),
    no_price: unpriced.map(id => "{id}"),
  }
}

fn model_value(pairs: [(Int?, Int?)]) -> Money? {
  var millionths: i128 = 0
  for (weight, price) in pairs { millionths += i128(try weight) * i128(try price) }
  Money { hundredths: (millionths / 5000 + 1) / 2 }
}

test "any price list gives the model's value, and no weight is counted twice" (seed: u64) {
  var rng = random.new(seed), cuts = random_plan(edit rng)
  weigh(edit cuts, edit rng, step: each(1, 2500, 999_999_937))
  highest = each(4, 20_000, 100_000_000_000)

  // Primals and cuts outside the plan get prices too.
  var prices = List<Int?>(), text = "cut,price"
  for id in 0..cuts.size {
    price: Int? = if rng.below(4) > 0 { rng.below(highest + 1) } else { none }
    prices.push(price)
    text += if price is some(units) { "\n{id},{Amount.units(units)}" } else { "\n{id}," }
  }

  report = checked_report(cuts, :weight(0))
  valuation = Valuation.new(report, read_prices(plan_for(cuts).tree, text))
  expect valuation == model_valuation(cuts, prices)
  expect valuation.priced + valuation.unpriced == report.totals.cuts
}
