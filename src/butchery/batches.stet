// Carcasses that are all cut to one plan, each with a tag and its own readings.
import unicode
import ./accounts { Column }
import ./batch_reports { BatchReport, PooledRow, TaggedReport }
import ./carcasses { Carcass, Measure, RecordError }
import ./plans { Plan }
import ./pools { Pool, Sample }
import ./reports { Row }
import ./totals { Totals }
import ./trees { CutId, carcass_id, is_name }
import ./weighings { Weighing }
import ./weights { Tolerance, Weight }

data Member { tag: Text, carcass: Carcass }

pub type Batch {
  unweighed: Carcass,                  // Each carcass starts as a copy of this one.
  members: Map<Text, Member> = Map(),  // These are in order of first appearance.
}
  // A tag finds the one carcass that has it.
  claim every key, member in @members { key == unicode.name_key(member.tag) }

  // They're all cut to the same plan, and none starts with a reading.
  claim every _, member in @members { identical(member.carcass.plan, @unweighed.plan) }
  claim every cut: Text, measure: Measure { @unweighed.recorded(cut, measure) is none }

pub data TagError { tag: Text }

pub TagError is Shown {
  fn text(self) -> Text { "the tag \"{@tag}\" is blank or has a control character" }
}

pub fn Batch.new(take plan: Plan) -> Batch {
  claim identical(result.unweighed.plan.value, old plan) and result.members.is_empty()

  Batch { unweighed: Carcass.new(plan) }
}

// Lists a carcass, unless the batch already has its tag. Tags match as names do.
pub fn Batch.add(edit self, tag: Str) fails TagError {
  claim fails == not is_name(tag)
  claim if fails or (old self).has(tag) { identical(self, old self) }

  // A new carcass goes last, with its tag as written and no readings.
  claim if succeeds and not (old self).has(tag) { @tags() == (old self).tags() + [tag] }
  claim if succeeds { @has(tag) }
  claim every other: Text, cut: Text, measure: Measure {
    @recorded(other, cut, measure) == (old self).recorded(other, cut, measure)
  }

  if not is_name(tag) { fail TagError { tag } }
  if not @has(tag) {
    @members[unicode.name_key(tag)] = Member { tag, carcass: @unweighed }
  }
}

// Records a reading as `Carcass.record` does, and lists the carcass if it's new.
pub fn Batch.record(edit self, tag: Str, cut: Str, measure: Measure, reading: Weight)
    fails TagError | RecordError {
  claim if fails { identical(self, old self) } else { @recorded(tag, cut, measure) == reading }

  // It counts for no other carcass, cut or measure.
  claim every other: Text, name: Text, kind: Measure {
    (is_same_name(other, tag) and is_same_name(name, cut) and kind == measure)
      or @recorded(other, name, kind) == (old self).recorded(other, name, kind)
  }

  key = unicode.name_key(tag)
  if not is_name(tag) { fail TagError { tag } }
  if edit @members.get(key) is some(member) {
    member.carcass.record(cut, measure, reading)
  } else {
    // The carcass isn't listed until its first reading has been accepted.
    var carcass = @unweighed
    carcass.record(cut, measure, reading)
    @members[key] = Member { tag, carcass }
  }
}

// Lists a carcass, and adds a weighing to it by the rules for a carcass alone.
internal fn Batch.add_weighing(edit self, tag: Str, weighing: Weighing) {
  @add(tag)
  weighing.add_to(edit @members[unicode.name_key(tag)].carcass)
}

// Whether the carcass with this tag is listed, and has gained the weighing since `before`.
internal spec fn Batch.has_gained(self, before: Batch, tag: Str, weighing: Weighing) -> Bool {
  key = unicode.name_key(tag)
  @members.get(key) is some(member)
    and weighing.is_added(before.members.get(key)?.carcass else before.unweighed, member.carcass)
}

pub fn Batch.recorded(self, tag: Str, cut: Str, measure: Measure) -> Weight? {
  (try @members.get(unicode.name_key(tag))).carcass.recorded(cut, measure)
}

// Returns each tag as it was first written, in order of first appearance.
pub fn Batch.tags(self) -> List<Text> { @members.map((_, member) => member.tag) }

// Reports on whatever has been recorded so far.
pub fn Batch.report(self, tolerance: Tolerance) -> BatchReport {
  // Each carcass has the very report that it would get alone, and so the same verdict.
  claim result.tolerance == tolerance and result.carcasses.size == @members.size
  claim every at, member in @members.values() {
    result.carcasses[at].tag == member.tag
      and result.carcasses[at].report == member.carcass.report(tolerance)
  }

  // Each total is a sum of its own kind, so one's excess doesn't cancel another's loss.
  claim every column: Column {
    result.totals.get(column) == result.carcasses.sum(one => one.report.totals.get(column))
  }

  // Each planned cut is pooled over just the carcasses that have no unexplained weight.
  spec order = @unweighed.plan.family(carcass_id)
  spec counted = @members.values().filter(member => member.is_counted(tolerance))
  claim result.rows.size == order.size
  claim every at, id in order { @is_pooled_row(result.rows[at], id, counted) }

  spec finished = result.carcasses.filter_map(one => finished_sample(one))
  claim result.finished_cuts.has_sums_of(finished)
    and result.finished_cuts.has_extremes_of(finished)

  var carcasses = List<TaggedReport>(), pooled = List<Member>()
  for at, member in @members.values() {
    invariant identical(pooled, @members.values()[..at].filter(done => done.is_counted(tolerance)))

    one = TaggedReport { tag: member.tag, report: member.carcass.report(tolerance) }
    if one.is_pooled() { pooled.push(member) }
    carcasses.push(one)
  }

  // A report with no readings has the plan's rows, even if the batch is empty.
  blank = @unweighed.report(tolerance)
  rows = blank.rows.map(row => @pooled_row(row, pooled))
  proof plans.family_is_the_plan(@unweighed.plan)
  prove identical(pooled, counted)
  prove every at, id in order { @is_pooled_row(rows[at], id, pooled) } by {
    prove @unweighed.plan.made.has(id)
    prove @unweighed.plan.tree.cuts[id].name == blank.rows[at].name
    prove @unweighed.plan.tree.depth(id) == blank.rows[at].depth
  }

  finished_cuts = Pool.of(carcasses.filter_map(one => finished_sample(one)))
  totals = sum_totals(carcasses)
  BatchReport { carcasses, rows, finished_cuts, totals, tolerance }
}

fn sum_totals(carcasses: [TaggedReport]) -> Totals {
  claim every column: Column {
    result.get(column) == carcasses.sum(one => one.report.totals.get(column))
  }

  var totals = Totals {}
  for at, one in carcasses {
    invariant every column: Column {
      totals.get(column) == carcasses[..at].sum(done => done.report.totals.get(column))
    }

    totals.add(one.report.totals)
  }

  totals
}

spec fn Member.is_counted(self, tolerance: Tolerance) -> Bool {
  not @carcass.has_unexplained_weight(tolerance)
}

spec fn Batch.is_pooled_row(self, row: PooledRow, id: CutId, counted: [Member]) -> Bool {
  tree = @unweighed.plan.tree
  samples = counted.filter_map(member => member.sample(id))
  tree.cuts.get(id)?.name == row.name
    and row.depth == tree.depth(id)
    and row.pool.has_sums_of(samples)
    and if id == carcass_id {
      row.pool.lowest is none and row.pool.highest is none
    } else {
      row.pool.has_extremes_of(samples)
    }
}

fn Batch.pooled_row(self, row: Row, pooled: [Member]) -> PooledRow {
  spec tree = @unweighed.plan.tree
  claim every id, cut in tree.cuts {
    if cut.name == row.name and tree.depth(id) == row.depth { @is_pooled_row(result, id, pooled) }
  }

  id = @unweighed.plan.tree.find(row.name) else panic("each row is one of the tree's cuts")
  var pool = Pool.of(pooled.filter_map(member => member.sample(id)))
  if id == carcass_id { (pool.lowest, pool.highest) = (none, none) }
  PooledRow { name: row.name, depth: row.depth, pool }
}

fn Member.sample(self, id: CutId) -> Sample? {
  // Its weights are this carcass's own readings for the cut, the cut's parent and the whole.
  spec cuts = @carcass.plan.tree.cuts
  claim if cuts.get(id) is some(cut) {
    if @carcass.recorded(cut.name, :weight) is some(weight) {
      result is some(sample)
        and sample.tag == @tag
        and sample.weight == weight
        and sample.carcass == @carcass.recorded(cuts[carcass_id].name, :weight)
        and sample.parent
          == if cut.parent is some(above) {
            @carcass.recorded(cuts[above].name, :weight)
          } else {
            none
          }
    } else {
      result is none
    }
  }

  parent = @carcass.plan.tree.cuts[id].parent
  Sample {
    tag: @tag,
    weight: try @carcass.weight_of(id),
    parent: if parent is some(above) { @carcass.weight_of(above) } else { none },
    carcass: @carcass.weight_of(carcass_id),
  }
}

fn finished_sample(one: TaggedReport) -> Sample? {
  claim (result is none) == (one.report.verdict() is :unexplained or one.finished_weight() is none)
  claim if result is some(sample) {
    sample.tag == one.tag
      and one.finished_weight() == sample.weight
      and sample.parent is none
      and sample.carcass == one.weight()
  }

  if not one.is_pooled() { return none }
  Sample { tag: one.tag, weight: try one.finished_weight(), parent: none, carcass: one.weight() }
}

fn Batch.has(self, tag: Str) -> Bool { @members.has(unicode.name_key(tag)) }

internal spec fn is_same_name(a: Str, b: Str) -> Bool { unicode.name_key(a) == unicode.name_key(b) }
