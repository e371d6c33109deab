// Lemmas about the cuts in a plan.
part of plans

// The harm that a clash would do: no meat is ever promised to two finished cuts.
pub proof fn no_meat_is_sold_twice(plan: Plan, a: CutId, b: CutId, portion: PortionId) {
  require a != b, plan.is_finished(a), plan.is_finished(b)
  claim not (holds(plan.tree.cuts, a, portion) and holds(plan.tree.cuts, b, portion))

  nothing_comes_from_finished(plan, a, b)
  nothing_comes_from_finished(plan, b, a)
  prove not is_clash(plan.tree, plan.made, a, b, portion)
}

proof fn nothing_comes_from_finished(plan: Plan, cut: CutId, finished: CutId) {
  require cut != finished, plan.made.has(cut), plan.is_finished(finished)
  claim not plan.tree.comes_from(cut, finished)

  if plan.tree.comes_from(cut, finished) {
    sources_are_made(plan, cut, plan.tree.toward(cut, finished))
  }
}

internal proof fn sources_are_made(plan: Plan, cut: CutId, source: CutId) {
  decreases cut
  require plan.made.has(cut), plan.tree.comes_from(cut, source)
  claim plan.made.has(source)

  if cut != source and plan.tree.cuts[cut].parent is some(parent) {
    prove is_child(plan.tree.cuts, cut, parent)
    sources_are_made(plan, parent, source)
  }
}
