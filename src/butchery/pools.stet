// Pools one cut's weights over many carcasses.
import ./weights { Amount, Weight }
import ./yields { Yield, yield_of }

// A figure with nothing to rest on is none.
pub data Pool {
  weighed: Size,  // This is how many carcasses have the cut's weight.
  mean: Amount?,
  // Each is a sum of weights over a sum of weights, from the carcasses that have that yield.
  of_parent: Yield?,
  of_carcass: Yield?,
  // These are the extremes of the yield of the carcass. A tie goes to the one that's listed first.
  lowest: TaggedYield?,
  highest: TaggedYield?,
}

pub data TaggedYield { tag: Text, share: Yield }

// A cut's weight in one carcass, with the two weights that its yields are shares of.
internal data Sample { tag: Text, weight: Amount, parent: Weight?, carcass: Weight? }
  where weight >= 0

// The two weights of a yield that one carcass has.
data Ratio { tag: Text, part: Amount, whole: Amount } where part >= 0, whole > 0

fn Sample.over(self, whole: Weight?) -> Ratio? {
  if whole is some(known) and known > 0 {
    Ratio { tag: @tag, part: @weight, whole: known }
  } else {
    none
  }
}

internal fn Pool.of(samples: [Sample]) -> Pool {
  of_carcass = samples.filter_map(sample => sample.over(sample.carcass))
  shares = of_carcass.map(ratio => TaggedYield {
    tag: ratio.tag,
    share: yield_of(ratio.part, ratio.whole),
  })

  Pool {
    weighed: samples.size,
    mean: mean(samples),
    of_parent: pooled_yield(samples.filter_map(sample => sample.over(sample.parent))),
    of_carcass: pooled_yield(of_carcass),
    lowest: shares.min_by(one => one.share.hundredths),
    highest: shares.max_by(one => one.share.hundredths),
  }
}

fn mean(samples: [Sample]) -> Amount? {
  if samples.is_empty() { return none }
  samples.sum(sample => sample.weight).div(samples.size, :half_up)
}

fn pooled_yield(ratios: [Ratio]) -> Yield? {
  if ratios.is_empty() { return none }
  yield_of(ratios.sum(ratio => ratio.part), ratios.sum(ratio => ratio.whole))
}
