// Lemmas about a tree's shape and meat.
part of trees

// A cut's meat lies within that of every cut above it, however far up.
pub proof fn meat_lies_within(tree: Tree, cut: CutId, source: CutId, portion: PortionId) {
  decreases cut
  require tree.comes_from(cut, source), holds(tree.cuts, cut, portion)
  claim holds(tree.cuts, source, portion)

  if cut != source and tree.cuts[cut].parent is some(parent) {
    meat_lies_within(tree, parent, source, portion)
  }
}

// A cut comes from the parent of anything that it comes from.
internal proof fn one_step_up(tree: Tree, cut: CutId, source: CutId, parent: CutId) {
  decreases cut
  require tree.comes_from(cut, source), is_child(tree.cuts, source, parent)
  claim tree.comes_from(cut, parent)

  if cut != source and tree.cuts.get(cut)?.parent is some(next) {
    one_step_up(tree, next, source, parent)
  }
}

// Returns the child of `source` that's on the way down to `cut`.
internal spec fn Tree.toward(self, cut: CutId, source: CutId) -> CutId {
  decreases cut
  claim if cut != source and @comes_from(cut, source) {
    is_child(@cuts, result, source) and @comes_from(cut, result)
  }

  parent = @cuts.get(cut)?.parent else return cut
  if parent == source or parent >= cut { cut } else { @toward(parent, source) }
}

// A new cut keeps the tree's rules if its meat is in every cut above it, or is given to it.
proof fn stays_nested(tree: Tree, after: [Cut], parent: CutId, meat: Set<PortionId>) {
  require parent < tree.cuts.size, after.size == tree.cuts.size + 1, keeps_shape(tree.cuts, after)
  require after[tree.cuts.size].parent == parent, not after[tree.cuts.size].is_section
  require every id: CutId, portion: PortionId {
    holds(after, id, portion)
      == (holds(tree.cuts, id, portion)
        or (meat.has(portion) and (id == tree.cuts.size or tree.comes_from(parent, id))))
  }

  claim is_nested(after)
  claim has_tight_sections(after)

  prove every id: CutId, above: CutId, portion: PortionId {
    if is_child(after, id, above) and holds(after, id, portion) { holds(after, above, portion) }
  } by {
    if id < tree.cuts.size {
      prove is_child(tree.cuts, id, above)
      if tree.comes_from(parent, id) { one_step_up(tree, parent, id, above) }
    }
  }

  prove every id: CutId, portion: PortionId {
    if holds(after, id, portion) and after[id].is_section {
      any child: CutId { is_child(after, child, id) and holds(after, child, portion) }
    }
  } by {
    if holds(tree.cuts, id, portion) {
      prove every child: CutId {
        if is_child(tree.cuts, child, id) and holds(tree.cuts, child, portion) {
          is_child(after, child, id) and holds(after, child, portion)
        }
      }
    } else {
      child = if id == parent { tree.cuts.size } else { tree.toward(parent, id) }
      prove is_child(after, child, id) and holds(after, child, portion)
    }
  }
}

// A section's meat is exactly what's listed by the cuts below it, at any depth.
pub proof fn section_is_its_cuts(tree: Tree, section: CutId, portion: PortionId) {
  decreases tree.cuts.size - section
  require section < tree.cuts.size, tree.cuts[section].is_section
  claim holds(tree.cuts, section, portion)
    == any cut: CutId { lists_below(tree, section, cut, portion) }

  prove every cut: CutId {
    if lists_below(tree, section, cut, portion) { holds(tree.cuts, section, portion) }
  } by {
    meat_lies_within(tree, cut, section, portion)
  }

  prove every child: CutId {
    if is_child(tree.cuts, child, section) and holds(tree.cuts, child, portion) {
      any cut: CutId { lists_below(tree, section, cut, portion) }
    }
  } by {
    if tree.cuts[child].is_section {
      section_is_its_cuts(tree, child, portion)
      prove every cut: CutId {
        if lists_below(tree, child, cut, portion) { lists_below(tree, section, cut, portion) }
      } by {
        one_step_up(tree, cut, child, section)
      }
    }
  }
}

spec fn lists_below(tree: Tree, section: CutId, cut: CutId, portion: PortionId) -> Bool {
  tree.comes_from(cut, section) and holds(tree.cuts, cut, portion) and not tree.cuts[cut].is_section
}

internal proof fn all_come_from_carcass(tree: Tree, cut: CutId) {
  decreases cut
  require cut < tree.cuts.size
  claim tree.comes_from(cut, carcass_id)

  if tree.cuts[cut].parent is some(parent) { all_come_from_carcass(tree, parent) }
}
