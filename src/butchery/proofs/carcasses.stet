// Lemmas that carry what's proved of a Piece over to the readings that it was made from.
part of carcasses

spec fn Carcass.is_piece_for(self, piece: Piece, id: CutId) -> Bool {
  below = @plan.cuts_from(id)
  @plan.tree.cuts.get(id)?.name == piece.name
    and piece.weight == @weight(id)
    and piece.trim == @trim(id)
    and piece.moisture == @moisture(id)
    and piece.children.size == below.size
    and every at, child in piece.children { @is_piece_for(child, below[at]) }
}

proof fn output_is_a_sum(carcass: Carcass, end: CutId, id: CutId) {
  decreases end
  claim carcass.output_before(end, id)
    == carcass.plan.cuts_before(end, id)
        .sum(child => carcass.weight(child)?.units else carcass.output(child))
      + carcass.trim(id).units
      + carcass.moisture(id).units

  if end > 0 { output_is_a_sum(carcass, end - 1, id) }
}

// A piece has its cut's account. The lemmas below say the same of its totals and its entries.
proof fn same_account(carcass: Carcass, piece: Piece, id: CutId) {
  require carcass.plan.made.has(id), carcass.is_piece_for(piece, id)
  claim account_of(piece) == carcass.account(id)

  below = carcass.plan.cuts_from(id)
  prove every at, child in piece.children { account_of(child) == carcass.account(below[at]) } by {
    same_account(carcass, child, below[at])
  }

  prove piece.children.map(child => child.weight?.units else output(child))
    == below.map(child => carcass.weight(child)?.units else carcass.output(child))
  output_is_a_sum(carcass, carcass.plan.tree.cuts.size, id)
  prove is_output_weighed(piece) == carcass.is_output_weighed(id)
}

proof fn same_total(
  carcass: Carcass,
  piece: Piece,
  id: CutId,
  column: Column,
  tolerance: Tolerance,
) {
  require carcass.plan.made.has(id), carcass.is_piece_for(piece, id)
  claim total(piece, column, tolerance)
    == carcass.plan.family(id).sum(cut => carcass.account(cut).share(column, tolerance))

  below = carcass.plan.cuts_from(id)
  same_account(carcass, piece, id)
  prove every at, child in piece.children {
    total(child, column, tolerance)
      == carcass.plan.family(below[at]).sum(cut => carcass.account(cut).share(column, tolerance))
  } by {
    same_total(carcass, child, below[at], column, tolerance)
  }

  plans.family_is_its_children(carcass.plan, id)
  same_totals(carcass, piece.children, below, column, tolerance)
}

proof fn same_totals(
  carcass: Carcass,
  pieces: [Piece],
  ids: [CutId],
  column: Column,
  tolerance: Tolerance,
) {
  require pieces.size == ids.size
  require every at, piece in pieces {
    total(piece, column, tolerance)
      == carcass.plan.family(ids[at]).sum(cut => carcass.account(cut).share(column, tolerance))
  }

  claim pieces.sum(piece => total(piece, column, tolerance))
    == ids
      .flat_map(id => carcass.plan.family(id))
      .sum(cut => carcass.account(cut).share(column, tolerance))

  if ids.size > 0 {
    same_totals(carcass, pieces[..ids.size - 1], ids[..ids.size - 1], column, tolerance)
  }
}

proof fn same_entries(carcass: Carcass, piece: Piece, id: CutId) {
  require carcass.plan.made.has(id), carcass.is_piece_for(piece, id)

  spec own = carcass.entry(id)
  claim entries(piece, own.depth, own.parent, own.carcass)
    == carcass.plan.family(id).map(cut => carcass.entry(cut))

  below = carcass.plan.cuts_from(id)
  same_account(carcass, piece, id)
  prove every at, child in piece.children {
    entries(child, own.depth + 1, piece.weight, own.carcass)
      == carcass.plan.family(below[at]).map(cut => carcass.entry(cut))
  } by {
    prove is_child(carcass.plan.tree.cuts, below[at], id)
    same_entries(carcass, child, below[at])
  }

  plans.family_is_its_children(carcass.plan, id)
  same_entry_lists(carcass, piece.children, below, own.depth + 1, piece.weight, own.carcass)
}

proof fn same_entry_lists(
  carcass: Carcass,
  pieces: [Piece],
  ids: [CutId],
  depth: Int,
  parent: Weight?,
  whole: Weight?,
) {
  require pieces.size == ids.size
  require every at, piece in pieces {
    entries(piece, depth, parent, whole)
      == carcass.plan.family(ids[at]).map(cut => carcass.entry(cut))
  }

  claim pieces.flat_map(piece => entries(piece, depth, parent, whole))
    == ids.flat_map(id => carcass.plan.family(id)).map(cut => carcass.entry(cut))

  if ids.size > 0 {
    same_entry_lists(carcass, pieces[..ids.size - 1], ids[..ids.size - 1], depth, parent, whole)
  }
}

// What `Report.verdict` looks for in the rows is there exactly when it's in the readings.
proof fn rows_give_the_verdict(carcass: Carcass, rows: [Row], tolerance: Tolerance) {
  spec made = carcass.plan.made
  spec order = carcass.plan.family(carcass_id)

  require shows_all(rows, order.map(id => carcass.entry(id)), tolerance)

  claim (any row in rows { row.is_flagged() })
    == any id in made { carcass.account(id).is_unexplained(tolerance) }
  claim (every row in rows { not row.needs_weighing() }) == carcass.is_fully_weighed()
  claim if carcass.is_fully_weighed() {
    every id in made { not carcass.account(id).could_fill() }
  }

  plans.family_is_the_plan(carcass.plan)
  prove every at, id in order {
    made.has(id)
      and rows[at].is_flagged() == carcass.account(id).is_unexplained(tolerance)
      and rows[at].needs_weighing() == (carcass.weight(id) is none)
  } by {
    prove rows[at].shows(carcass.entry(id), tolerance)
  }

  // Once every cut has a weight, no parent is waiting for one.
  if carcass.is_fully_weighed() {
    prove every id in made {
      carcass.plan.is_finished(id) or carcass.is_output_weighed(id)
    } by {
      prove every child in carcass.plan.cuts_from(id) { carcass.weight(child) is not none }
    }
  }
}

// The finished rows weigh what the plan's finished cuts do.
proof fn rows_give_the_cuts(carcass: Carcass, rows: [Row], tolerance: Tolerance) {
  spec order = carcass.plan.family(carcass_id)

  require shows_all(rows, order.map(id => carcass.entry(id)), tolerance)

  claim rows.sum(row => row.finished_weight())
    == carcass.plan.made.keys().sum(id => carcass.account(id).share(:cuts, tolerance))

  plans.family_is_the_plan(carcass.plan)
  prove every at, id in order {
    rows[at].finished_weight() == carcass.account(id).share(:cuts, tolerance)
  } by {
    prove rows[at].shows(carcass.entry(id), tolerance)
  }

  same_cuts(carcass, rows, order, tolerance)
  permutation_sum(
    order,
    carcass.plan.made.keys(),
    id => carcass.account(id).share(:cuts, tolerance),
  )
}

proof fn same_cuts(carcass: Carcass, rows: [Row], ids: [CutId], tolerance: Tolerance) {
  require rows.size == ids.size
  require every at, id in ids {
    rows[at].finished_weight() == carcass.account(id).share(:cuts, tolerance)
  }

  claim rows.sum(row => row.finished_weight())
    == ids.sum(id => carcass.account(id).share(:cuts, tolerance))

  if ids.size > 0 {
    same_cuts(carcass, rows[..ids.size - 1], ids[..ids.size - 1], tolerance)
  }
}

// The totals are the carcass's weight, and each cut adds its own readings and a gap that's allowed.
proof fn small_gaps_lose_little(carcass: Carcass, totals: Totals, tolerance: Tolerance) {
  spec ids = carcass.plan.made.keys()

  require carcass.is_fully_weighed()
  require every id in carcass.plan.made { carcass.account(id).is_within(tolerance) }
  require carcass.weight(carcass_id)?.units == totals.sum()
  require every column: Column {
    totals.get(column) == ids.sum(id => carcass.account(id).share(column, tolerance))
  }

  claim carcass.is_all_there(tolerance)

  shares_are_near(carcass, ids, tolerance)
}

spec fn all_shares(carcass: Carcass, ids: [CutId], tolerance: Tolerance) -> Int {
  ids.sum(id => carcass.account(id).share(:cuts, tolerance))
    + ids.sum(id => carcass.account(id).share(:trim, tolerance))
    + ids.sum(id => carcass.account(id).share(:moisture, tolerance))
    + ids.sum(id => carcass.account(id).share(:tolerated, tolerance))
    + ids.sum(id => carcass.account(id).share(:waiting, tolerance))
    + ids.sum(id => carcass.account(id).share(:missing, tolerance))
    + ids.sum(id => carcass.account(id).share(:excess, tolerance))
}

proof fn shares_are_near(carcass: Carcass, ids: [CutId], tolerance: Tolerance) {
  require every id in ids { carcass.account(id).is_within(tolerance) }

  spec lost = all_shares(carcass, ids, tolerance) - ids.sum(id => carcass.found_at(id))
  claim max(lost, -lost) * 10_000 <= ids.sum(id => carcass.allowance(id, tolerance))

  if ids.last() is some(last) {
    shares_are_near(carcass, ids[..ids.size - 1], tolerance)
    gap = carcass.account(last).gap()
    prove max(gap, -gap) * 10_000 <= carcass.allowance(last, tolerance)
    prove all_shares(carcass, ids, tolerance)
      == all_shares(carcass, ids[..ids.size - 1], tolerance) + carcass.found_at(last) + gap
  }
}
