// Pools one cut's weights over many carcasses.
import ./weights { Amount, Weight }
import ./yields { Yield, yield_of }

part proofs/pools

// A figure with nothing to rest on is none.
pub data Pool {
  weighed: Size,  // This is how many carcasses have the cut's weight.
  mean: Amount?,
  // Each is a sum of weights over a sum of weights, from the carcasses that have that yield.
  of_parent: Yield?,
  of_carcass: Yield?,
  // These are the extremes of the yield of the carcass. A tie goes to the one that's listed first.
  lowest: TaggedYield?,
  highest: TaggedYield?,
}

pub data TaggedYield { tag: Text, share: Yield }

// A cut's weight in one carcass, with the two weights that its yields are shares of.
internal data Sample { tag: Text, weight: Amount, parent: Weight?, carcass: Weight? }
  where weight >= 0

// What a yield is a share of.
type Basis = parent | carcass

// The two weights of a yield that one carcass has.
data Ratio { tag: Text, part: Amount, whole: Amount } where part >= 0, whole > 0

internal fn Pool.of(samples: [Sample]) -> Pool {
  claim result.has_sums_of(samples) and result.has_extremes_of(samples)

  // Whatever those rules say, a pooled yield lies between two carcasses' own, and so between the
  // two that are shown beside it.
  claim if result.of_parent is some(share) { is_between(share, samples, :parent) }
  claim if result.of_carcass is some(share) { is_between(share, samples, :carcass) }
  claim if result.of_carcass is some(share) {
    result.lowest is some(low)
      and result.highest is some(high)
      and low.share.hundredths <= share.hundredths <= high.share.hundredths
  }

  (lowest, highest) = extremes(samples)
  Pool { ..Pool.without_extremes(samples), lowest, highest }
}

internal fn Pool.without_extremes(samples: [Sample]) -> Pool {
  claim result.has_sums_of(samples) and result.lowest is none and result.highest is none

  // Whatever those rules say, a pooled yield lies between two carcasses' own.
  claim if result.of_parent is some(share) { is_between(share, samples, :parent) }
  claim if result.of_carcass is some(share) { is_between(share, samples, :carcass) }

  Pool {
    weighed: samples.size,
    mean: mean(samples),
    of_parent: pooled_yield(samples, :parent),
    of_carcass: pooled_yield(samples, :carcass),
    lowest: none,
    highest: none,
  }
}

fn mean(samples: [Sample]) -> Amount? {
  claim is_mean(result, samples)

  if samples.is_empty() { return none }
  samples.sum(sample => sample.weight).div(samples.size, :half_up)
}

fn pooled_yield(samples: [Sample], basis: Basis) -> Yield? {
  claim is_pooled_yield(result, samples, basis)
  claim if result is some(share) { is_between(share, samples, basis) }

  ratios = ratios_of(samples, basis)
  if ratios.is_empty() { return none }
  share = yield_of(ratios.sum(ratio => ratio.part), ratios.sum(ratio => ratio.whole))
  proof same_sums(ratios, with_yield(samples, basis), basis)
  proof pooled_is_between(share, samples, basis)
  share
}

fn extremes(samples: [Sample]) -> (TaggedYield?, TaggedYield?) {
  spec used = with_yield(samples, :carcass)
  claim is_first_extreme(result.0, used, 1) and is_first_extreme(result.1, used, -1)

  shares = ratios_of(samples, :carcass)
    .map(ratio => TaggedYield { tag: ratio.tag, share: yield_of(ratio.part, ratio.whole) })

  prove every at, one in shares {
    one.tag == used[at].tag and one.share.hundredths == used[at].printed(:carcass)
  } by {
    nearest_is_printed(one.share, used[at], :carcass)
  }

  (shares.min_by(one => one.share.hundredths), shares.max_by(one => one.share.hundredths))
}

fn ratios_of(samples: [Sample], basis: Basis) -> List<Ratio> {
  claim are_ratios(result, with_yield(samples, basis), basis)

  var ratios = List<Ratio>()
  for at, sample in samples {
    invariant are_ratios(ratios, with_yield(samples[..at], basis), basis)

    weight = match basis {
      :parent => sample.parent
      :carcass => sample.carcass
    }

    if weight is some(whole) and whole > 0 {
      ratios.push(Ratio { tag: sample.tag, part: sample.weight, whole })
    }
  }

  ratios
}

// These say what the figures mean, in thousandths, with no use of a Ratio.
spec fn Sample.whole(self, basis: Basis) -> Int {
  match basis {
    :parent => @parent?.units else 0
    :carcass => @carcass?.units else 0
  }
}

// Only a carcass that has both weights, and a whole above 0, has a yield.
spec fn Sample.has_yield(self, basis: Basis) -> Bool { @whole(basis) > 0 }

spec fn with_yield(samples: [Sample], basis: Basis) -> [Sample] {
  samples.filter(sample => sample.has_yield(basis))
}

// Its own yield as printed, in hundredths of a percent.
spec fn Sample.printed(self, basis: Basis) -> Int {
  if not @has_yield(basis) { return 0 }
  (@weight.units * 20_000 + @whole(basis)) / (2 * @whole(basis))
}

internal spec fn Pool.has_sums_of(self, samples: [Sample]) -> Bool {
  @weighed == samples.size
    and is_mean(@mean, samples)
    and is_pooled_yield(@of_parent, samples, :parent)
    and is_pooled_yield(@of_carcass, samples, :carcass)
}

internal spec fn Pool.has_extremes_of(self, samples: [Sample]) -> Bool {
  used = with_yield(samples, :carcass)
  is_first_extreme(@lowest, used, 1) and is_first_extreme(@highest, used, -1)
}

spec fn is_mean(shown: Amount?, samples: [Sample]) -> Bool {
  count = samples.size
  if count == 0 { return shown is none }
  shown is some(m) and -count < 2 * (m.units * count - samples.sum(s => s.weight.units)) <= count
}

spec fn is_pooled_yield(shown: Yield?, samples: [Sample], basis: Basis) -> Bool {
  used = with_yield(samples, basis)
  if used.size == 0 { return shown is none }
  shown is some(share)
    and share.is_nearest(used.sum(s => s.weight.units), used.sum(s => s.whole(basis)))
}

// The sign is 1 for the lowest yield, and -1 for the highest.
spec fn is_first_extreme(shown: TaggedYield?, used: [Sample], sign: Int) -> Bool {
  extreme = shown else return used.size == 0
  any at, sample in used {
    sample.tag == extreme.tag
      and sample.printed(:carcass) == extreme.share.hundredths
      and (every other in used {
        sign * other.printed(:carcass) >= sign * extreme.share.hundredths
      })
      and every earlier in used[..at] { earlier.printed(:carcass) != extreme.share.hundredths }
  }
}

spec fn is_between(share: Yield, samples: [Sample], basis: Basis) -> Bool {
  (any low in samples {
    low.has_yield(basis) and low.printed(basis) <= share.hundredths
  })
    and any high in samples {
      high.has_yield(basis) and high.printed(basis) >= share.hundredths
    }
}
