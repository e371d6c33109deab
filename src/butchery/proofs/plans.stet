// Lemmas about the cuts in a plan.
part of plans

// The harm that a clash would do: no meat is ever promised to two finished cuts.
pub proof fn no_meat_is_sold_twice(plan: Plan, a: CutId, b: CutId, portion: PortionId) {
  require a != b, plan.is_finished(a), plan.is_finished(b)
  claim not (holds(plan.tree.cuts, a, portion) and holds(plan.tree.cuts, b, portion))

  // Neither is cut from the other, so any meat that they shared would be a clash.
  nothing_comes_from_finished(plan, a, b)
  nothing_comes_from_finished(plan, b, a)
}

proof fn nothing_comes_from_finished(plan: Plan, cut: CutId, finished: CutId) {
  require cut != finished, plan.made.has(cut), plan.is_finished(finished)
  claim not plan.tree.comes_from(cut, finished)
}

internal proof fn sources_are_made(plan: Plan, cut: CutId, source: CutId) {
  decreases cut
  require plan.made.has(cut), plan.tree.comes_from(cut, source)
  claim plan.made.has(source)

  if cut != source and plan.tree.cuts[cut].parent is some(parent) {
    sources_are_made(plan, parent, source)
  }
}

// The carcass's family has each planned cut once, and nothing else.
pub proof fn family_is_the_plan(plan: Plan) {
  claim is_permutation(plan.family(carcass_id), plan.made.keys())
  claim every id: CutId { plan.family(carcass_id).has(id) == plan.made.has(id) }

  prove every id: CutId {
    plan.family(carcass_id).count_of(id) == if plan.made.has(id) { 1 } else { 0 }
  } by {
    count_in_family(plan, carcass_id, id)
    if plan.made.has(id) { trees.all_come_from_carcass(plan.tree, id) }
  }

  prove every id: CutId {
    plan.made.keys().count_of(id) == if plan.made.has(id) { 1 } else { 0 }
  }
}

proof fn count_in_family(plan: Plan, top: CutId, id: CutId) {
  decreases plan.tree.cuts.size - top
  require plan.made.has(top)
  claim plan.family(top).count_of(id)
    == if plan.made.has(id) and plan.tree.comes_from(id, top) { 1 } else { 0 }

  // Only the child that's on the way down to the cut has it in its family.
  way = plan.tree.toward(id, top)
  is_below = id != top and plan.made.has(id) and plan.tree.comes_from(id, top)
  if is_below { sources_are_made(plan, id, way) }
  prove every child in plan.cuts_from(top) {
    plan.family(child).count_of(id) == if is_below and child == way { 1 } else { 0 }
  } by {
    count_in_family(plan, child, id)
    if plan.tree.comes_from(id, child) {
      trees.one_step_up(plan.tree, id, child, top)
      sources_are_in_line(plan.tree, id, child, way)
    }
  }

  family_is_its_children(plan, top)
  count_in_families(plan, plan.cuts_from(top), id, way, is_below)
}

proof fn count_in_families(plan: Plan, tops: [CutId], id: CutId, way: CutId, is_below: Bool) {
  require every top in tops {
    plan.family(top).count_of(id) == if is_below and top == way { 1 } else { 0 }
  }

  claim tops.flat_map(top => plan.family(top)).count_of(id)
    == if is_below { tops.count_of(way) } else { 0 }
}

internal proof fn family_is_its_children(plan: Plan, id: CutId) {
  claim plan.family(id) == [id] + plan.cuts_from(id).flat_map(child => plan.family(child))

  families_are_joined(plan, plan.tree.cuts.size, id)
}

proof fn families_are_joined(plan: Plan, end: CutId, parent: CutId) {
  decreases end
  claim plan.families_before(end, parent)
    == plan.cuts_before(end, parent).flat_map(child => plan.family(child))

  if end > 0 { families_are_joined(plan, end - 1, parent) }
}
