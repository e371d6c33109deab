// Carcasses that are all cut to one plan, each with a tag and its own readings.
import unicode
import ./batch_reports { BatchReport }
import ./carcasses { Carcass, Measure, RecordError }
import ./members { Member }
import ./plans { Plan }
import ./trees { is_name }
import ./weighings { Weighing }
import ./weights { Tolerance, Weight }

pub type Batch {
  unweighed: Carcass,                  // Each carcass starts as a copy of this one.
  members: Map<Text, Member> = Map(),  // These are in order of first appearance.
}
  // A tag finds the one carcass that has it.
  claim every key, member in @members { key == unicode.name_key(member.tag) }

  // They're all cut to the same plan, and none starts with a reading.
  claim every _, member in @members { identical(member.carcass.plan, @unweighed.plan) }
  claim every cut: Text, measure: Measure { @unweighed.recorded(cut, measure) is none }

pub data TagError { tag: Text }

pub TagError is Shown {
  fn text(self) -> Text { "the tag \"{@tag}\" is blank or has a control character" }
}

pub fn Batch.new(take plan: Plan) -> Batch {
  claim identical(result.unweighed.plan.value, old plan) and result.members.is_empty()

  Batch { unweighed: Carcass.new(plan) }
}

// Lists a carcass, unless the batch already has its tag. Tags match as names do.
pub fn Batch.add(edit self, tag: Str) fails TagError {
  claim fails == not is_name(tag)
  claim if fails or (old self).has(tag) { identical(self, old self) }

  // A new carcass goes last, with its tag as written and no readings.
  claim if succeeds and not (old self).has(tag) { @tags() == (old self).tags() + [tag] }
  claim if succeeds { @has(tag) }
  claim every other: Text, cut: Text, measure: Measure {
    @recorded(other, cut, measure) == (old self).recorded(other, cut, measure)
  }

  if not is_name(tag) { fail TagError { tag } }
  if not @has(tag) {
    @members[unicode.name_key(tag)] = Member { tag, carcass: @unweighed }
  }
}

// Records a reading as `Carcass.record` does, and lists the carcass if it's new.
pub fn Batch.record(edit self, tag: Str, cut: Str, measure: Measure, reading: Weight)
    fails TagError | RecordError {
  claim if fails { identical(self, old self) } else { @recorded(tag, cut, measure) == reading }

  // It counts for no other carcass, cut or measure.
  claim every other: Text, name: Text, kind: Measure {
    (is_same_name(other, tag) and is_same_name(name, cut) and kind == measure)
      or @recorded(other, name, kind) == (old self).recorded(other, name, kind)
  }

  key = unicode.name_key(tag)
  if not is_name(tag) { fail TagError { tag } }
  if edit @members.get(key) is some(member) {
    member.carcass.record(cut, measure, reading)
  } else {
    // The carcass isn't listed until its first reading has been accepted.
    var carcass = @unweighed
    carcass.record(cut, measure, reading)
    @members[key] = Member { tag, carcass }
  }
}

// Lists a carcass, and adds a weighing to it by the rules for a carcass alone.
internal fn Batch.add_weighing(edit self, tag: Str, weighing: Weighing) {
  @add(tag)
  weighing.add_to(edit @members[unicode.name_key(tag)].carcass)
}

// Whether the carcass with this tag is listed, and has gained the weighing since `before`.
internal spec fn Batch.has_gained(self, before: Batch, tag: Str, weighing: Weighing) -> Bool {
  key = unicode.name_key(tag)
  @members.get(key) is some(member)
    and weighing.is_added(before.members.get(key)?.carcass else before.unweighed, member.carcass)
}

pub fn Batch.recorded(self, tag: Str, cut: Str, measure: Measure) -> Weight? {
  (try @members.get(unicode.name_key(tag))).carcass.recorded(cut, measure)
}

// Returns each tag as it was first written, in order of first appearance.
pub fn Batch.tags(self) -> List<Text> { @members.map((_, member) => member.tag) }

// Reports on whatever has been recorded so far.
pub fn Batch.report(self, tolerance: Tolerance) -> BatchReport {
  // So all that `BatchReport.of` claims holds of this batch's plan and all of its carcasses.
  claim result == BatchReport.of(@unweighed.plan, @members, tolerance)

  BatchReport.of(@unweighed.plan, @members, tolerance)
}

fn Batch.has(self, tag: Str) -> Bool { @members.has(unicode.name_key(tag)) }

internal spec fn is_same_name(a: Str, b: Str) -> Bool { unicode.name_key(a) == unicode.name_key(b) }
