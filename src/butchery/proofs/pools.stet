// Lemmas about pooled yields.
part of pools

spec fn are_ratios(ratios: [Ratio], used: [Sample], basis: Basis) -> Bool {
  ratios.size == used.size and every at, ratio in ratios {
    ratio.tag == used[at].tag
      and ratio.part == used[at].weight
      and ratio.whole.units == used[at].whole(basis)
  }
}

proof fn same_sums(ratios: [Ratio], used: [Sample], basis: Basis) {
  require are_ratios(ratios, used, basis)
  claim ratios.sum(r => r.part.units) == used.sum(s => s.weight.units)
  claim ratios.sum(r => r.whole.units) == used.sum(s => s.whole(basis))

  if used.size > 0 {
    same_sums(ratios[..used.size - 1], used[..used.size - 1], basis)
  }
}

proof fn nearest_is_printed(share: Yield, sample: Sample, basis: Basis) {
  require sample.has_yield(basis), share.is_nearest(sample.weight.units, sample.whole(basis))
  claim share.hundredths == sample.printed(basis)
}

// Yields that all round to more than some figure pool to more than it, and likewise for less.
proof fn pooling_keeps_bounds(used: [Sample], basis: Basis, figure: Int) {
  spec parts = used.sum(s => s.weight.units)
  spec wholes = used.sum(s => s.whole(basis))

  require every sample in used { sample.has_yield(basis) }

  claim if every sample in used { sample.printed(basis) > figure } {
    parts * 20_000 >= (2 * figure + 1) * wholes
  }

  claim if every sample in used { sample.printed(basis) < figure } {
    parts * 20_000 + used.size <= (2 * figure - 1) * wholes
  }

  if used.last() is some(last) {
    pooling_keeps_bounds(used[..used.size - 1], basis, figure)
    prove if last.printed(basis) > figure {
      last.weight.units * 20_000 >= (2 * figure + 1) * last.whole(basis)
    }

    prove if last.printed(basis) < figure {
      last.weight.units * 20_000 < (2 * figure - 1) * last.whole(basis)
    }
  }
}

proof fn pooled_is_between(share: Yield, samples: [Sample], basis: Basis) {
  require is_pooled_yield(share, samples, basis)
  claim is_between(share, samples, basis)

  pooling_keeps_bounds(with_yield(samples, basis), basis, share.hundredths)
}
