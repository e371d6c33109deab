// One carcass of a batch, and what it gives to the pooled yields.
import ./carcasses { Carcass }
import ./pools { Sample }
import ./trees { CutId, carcass_id }
import ./weights { Tolerance }

internal data Member { tag: Text, carcass: Carcass }

internal spec fn Member.is_counted(self, tolerance: Tolerance) -> Bool {
  not @carcass.has_unexplained_weight(tolerance)
}

internal fn Member.sample(self, id: CutId) -> Sample? {
  // Its weights are this carcass's own readings for the cut, the cut's parent and the whole.
  spec cuts = @carcass.plan.tree.cuts
  claim if cuts.get(id) is some(cut) {
    if @carcass.recorded(cut.name, :weight) is some(weight) {
      result is some(sample)
        and sample.tag == @tag
        and sample.weight == weight
        and sample.carcass == @carcass.recorded(cuts[carcass_id].name, :weight)
        and sample.parent
          == if cut.parent is some(above) {
            @carcass.recorded(cuts[above].name, :weight)
          } else {
            none
          }
    } else {
      result is none
    }
  }

  parent = @carcass.plan.tree.cuts[id].parent
  Sample {
    tag: @tag,
    weight: try @carcass.weight_of(id),
    parent: if parent is some(above) { @carcass.weight_of(above) } else { none },
    carcass: @carcass.weight_of(carcass_id),
  }
}
