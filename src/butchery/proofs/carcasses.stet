// Lemmas that carry what's proved of a Piece over to the readings that it was made from.
part of carcasses

spec fn Carcass.is_piece_for(self, piece: Piece, id: CutId) -> Bool {
  below = @plan.cuts_from(id)
  @plan.tree.cuts.get(id)?.name == piece.name
    and piece.weight == @weight(id)
    and piece.trim == @trim(id)
    and piece.moisture == @moisture(id)
    and piece.children.size == below.size
    and every at, child in piece.children { @is_piece_for(child, below[at]) }
}

proof fn output_is_a_sum(carcass: Carcass, end: CutId, id: CutId) {
  decreases end
  claim carcass.output_before(end, id)
    == carcass.plan.cuts_before(end, id)
        .sum(child => carcass.weight(child)?.units else carcass.output(child))
      + carcass.trim(id).units
      + carcass.moisture(id).units

  if end > 0 { output_is_a_sum(carcass, end - 1, id) }
}

proof fn same_account(carcass: Carcass, piece: Piece, id: CutId) {
  require carcass.plan.made.has(id), carcass.is_piece_for(piece, id)
  claim account_of(piece) == carcass.account(id)

  below = carcass.plan.cuts_from(id)
  prove every at, child in piece.children { account_of(child) == carcass.account(below[at]) } by {
    same_account(carcass, child, below[at])
  }

  prove piece.children.map(child => child.weight?.units else output(child))
    == below.map(child => carcass.weight(child)?.units else carcass.output(child))
  output_is_a_sum(carcass, carcass.plan.tree.cuts.size, id)
  prove output(piece) == carcass.output(id)
  prove is_output_weighed(piece) == carcass.is_output_weighed(id)
}

proof fn same_total(
  carcass: Carcass,
  piece: Piece,
  id: CutId,
  column: Column,
  tolerance: Tolerance,
) {
  require carcass.plan.made.has(id), carcass.is_piece_for(piece, id)
  claim total(piece, column, tolerance)
    == carcass.plan.family(id).sum(cut => carcass.account(cut).share(column, tolerance))

  below = carcass.plan.cuts_from(id)
  same_account(carcass, piece, id)
  prove every at, child in piece.children {
    total(child, column, tolerance)
      == carcass.plan.family(below[at]).sum(cut => carcass.account(cut).share(column, tolerance))
  } by {
    same_total(carcass, child, below[at], column, tolerance)
  }

  plans.family_is_its_children(carcass.plan, id)
  same_totals(carcass, piece.children, below, column, tolerance)
}

proof fn same_totals(
  carcass: Carcass,
  pieces: [Piece],
  ids: [CutId],
  column: Column,
  tolerance: Tolerance,
) {
  require pieces.size == ids.size
  require every at, piece in pieces {
    total(piece, column, tolerance)
      == carcass.plan.family(ids[at]).sum(cut => carcass.account(cut).share(column, tolerance))
  }

  claim pieces.sum(piece => total(piece, column, tolerance))
    == ids
      .flat_map(id => carcass.plan.family(id))
      .sum(cut => carcass.account(cut).share(column, tolerance))

  if ids.size > 0 {
    same_totals(carcass, pieces[..ids.size - 1], ids[..ids.size - 1], column, tolerance)
  }
}

proof fn same_entries(carcass: Carcass, piece: Piece, id: CutId) {
  require carcass.plan.made.has(id), carcass.is_piece_for(piece, id)

  spec own = carcass.entry(id)
  claim entries(piece, own.depth, own.parent, own.carcass)
    == carcass.plan.family(id).map(cut => carcass.entry(cut))

  below = carcass.plan.cuts_from(id)
  same_account(carcass, piece, id)
  prove every at, child in piece.children {
    entries(child, own.depth + 1, piece.weight, own.carcass)
      == carcass.plan.family(below[at]).map(cut => carcass.entry(cut))
  } by {
    prove is_child(carcass.plan.tree.cuts, below[at], id)
    same_entries(carcass, child, below[at])
  }

  plans.family_is_its_children(carcass.plan, id)
  same_entry_lists(carcass, piece.children, below, own.depth + 1, piece.weight, own.carcass)
}

proof fn same_entry_lists(
  carcass: Carcass,
  pieces: [Piece],
  ids: [CutId],
  depth: Int,
  parent: Weight?,
  whole: Weight?,
) {
  require pieces.size == ids.size
  require every at, piece in pieces {
    entries(piece, depth, parent, whole)
      == carcass.plan.family(ids[at]).map(cut => carcass.entry(cut))
  }

  claim pieces.flat_map(piece => entries(piece, depth, parent, whole))
    == ids.flat_map(id => carcass.plan.family(id)).map(cut => carcass.entry(cut))

  if ids.size > 0 {
    same_entry_lists(carcass, pieces[..ids.size - 1], ids[..ids.size - 1], depth, parent, whole)
  }
}
