// Records readings as they were written down, by the same rules alone or in a batch.
import ./carcasses { Carcass, Measure, RecordError }
import ./weights { NumberError, read_number, read_weight }

// What was written down for one cut. A reading that wasn't taken is empty.
internal data Weighing { cut: Str, weight: Str, trim: Str, moisture: Str }

internal data RepeatError { cut: Text, measure: Measure }

pub RepeatError is Shown {
  fn text(self) -> Text { "the {@measure.name} of \"{@cut}\" is given twice" }
}

internal fn Weighing.written(self, measure: Measure) -> Str {
  match measure {
    :weight => @weight
    :trim => @trim
    :moisture => @moisture
  }
}

internal fn Weighing.has_reading(self) -> Bool {
  Measure.all.any(measure => not @written(measure).is_empty())
}

internal fn Weighing.add_to(self, edit carcass: Carcass)
    fails NumberError | RepeatError | RecordError {
  claim identical(carcass.plan, old carcass.plan)
  claim if succeeds { @is_added(old carcass, carcass) }

  for measure in Measure.all { @add_reading_to(edit carcass, measure) }
}

// Whether every earlier reading is kept, and each that's written is its cut's first of that kind.
internal spec fn Weighing.is_added(self, before: Carcass, after: Carcass) -> Bool {
  (every name: Text, kind: Measure {
    if before.recorded(name, kind) is some(earlier) { after.recorded(name, kind) == earlier }
  })
    and every measure: Measure {
      @written(measure).is_empty()
        or (before.recorded(@cut, measure) is none
          and after.recorded(@cut, measure) is some(kept)
          and read_weight(@written(measure)) == kept)
    }
}

fn Weighing.add_reading_to(self, edit carcass: Carcass, measure: Measure)
    fails NumberError | RepeatError | RecordError {
  // No earlier reading is replaced or removed.
  claim every name: Text, kind: Measure {
    if (old carcass).recorded(name, kind) is some(earlier) {
      carcass.recorded(name, kind) == earlier
    }
  }

  // One that's written is either refused, or recorded as its cut's first reading of that kind.
  claim if succeeds and not @written(measure).is_empty() {
    (old carcass).recorded(@cut, measure) is none
      and carcass.recorded(@cut, measure) is some(kept)
      and read_weight(@written(measure)) == kept
  }

  if @written(measure).is_empty() { return }
  reading = read_number(@written(measure))

  // A second reading could be a correction or another piece, and a wrong guess would lose weight.
  if carcass.recorded(@cut, measure) is not none { fail RepeatError { cut: @cut, measure } }
  carcass.record(@cut, measure, reading)
}
