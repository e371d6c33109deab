// The yields and balances of one carcass.
import ./accounts { Account, Column }
import ./pieces { Balance, Piece, Verdict, account_of, output }
import ./totals { Totals, add_up, total }
import ./weights { Percent, Tolerance, Weight, is_yield, percent_of }

pub data Report {
  rows: List<Row>,  // The carcass is first, and each cut is followed by those that come from it.
  totals: Totals,
  tolerance: Tolerance,
}

// A yield is none unless both of its weights were taken, and the whole weighs something.
pub data Row {
  name: Text,
  depth: Size,        // This is 0 for the carcass, and 1 for a primal.
  is_finished: Bool,  // The plan doesn't break it down.
  weight: Weight?,
  trim: Weight,
  moisture: Weight,
  of_parent: Percent?,
  of_carcass: Percent?,
  balance: Balance?,  // Only a cut that was weighed and then broken down has one.
}

// A cut's account, with its place in the plan and the two weights that its yields are shares of.
internal spec data Entry {
  name: Text,
  depth: Int,
  account: Account,
  parent: Weight?,
  carcass: Weight?,
}

// The entries of a piece and of everything below it, in the order of the rows.
internal spec fn entries(piece: Piece, depth: Int, parent: Weight?, carcass: Weight?) -> [Entry] {
  [Entry { name: piece.name, depth, account: account_of(piece), parent, carcass }]
    + piece.children.flat_map(child => entries(child, depth + 1, piece.weight, carcass))
}

internal spec fn Row.shows(self, entry: Entry, tolerance: Tolerance) -> Bool {
  account = entry.account
  @name == entry.name
    and @depth == entry.depth
    and @is_finished == account.is_finished
    and @weight == account.weight
    and @trim == account.trim
    and @moisture == account.moisture
    and is_yield(@of_parent, account.weight, entry.parent)
    and is_yield(@of_carcass, account.weight, entry.carcass)
    and (@balance is not none) == account.is_checked()
    and if @balance is some(balance) { balance.shows(account, tolerance) } else { true }
}

internal spec fn shows_all(rows: [Row], wanted: [Entry], tolerance: Tolerance) -> Bool {
  rows.size == wanted.size and every at, row in rows { row.shows(wanted[at], tolerance) }
}

internal fn Report.of(carcass: Piece, tolerance: Tolerance) -> Report {
  claim result.tolerance == tolerance
  claim shows_all(result.rows, entries(carcass, 0, none, carcass.weight), tolerance)
  claim every column: Column {
    result.totals.get(column) == total(carcass, column, tolerance)
  }

  claim result.totals.sum() == (carcass.weight?.units else output(carcass))

  var report = Report { rows: [], totals: add_up(carcass, tolerance), tolerance }
  report.add_rows(carcass, depth: 0, parent: none, carcass: carcass.weight)
  report
}

// Returns the planned cuts that have no weight, in the order of the rows. The carcass can't balance
// until they all have one, since a gap in an unweighed primal could be missed.
pub fn Report.still_to_weigh(self) -> List<Text> {
  claim result == @rows.filter(row => row.needs_weighing()).map(row => row.name)
  claim result.is_empty() == every row in @rows { not row.needs_weighing() }

  @rows.filter(row => row.weight is none).map(row => row.name)
}

internal spec fn Row.needs_weighing(self) -> Bool { @weight is none }

// The thousandths that a row adds to the total of finished cuts.
internal spec fn Row.finished_weight(self) -> Int {
  if @is_finished { @weight?.units else 0 } else { 0 }
}

internal spec fn Row.is_flagged(self) -> Bool {
  @balance is some(balance) and balance.verdict is :unexplained
}

pub fn Report.verdict(self) -> Verdict {
  claim (result is :unexplained) == any row in @rows { row.is_flagged() }
  claim (result is :balanced)
    == every row in @rows { not row.is_flagged() and not row.needs_weighing() }

  if @rows.any(row => row.balance?.verdict == :unexplained) { return :unexplained }
  if @still_to_weigh().is_empty() { :balanced } else { :waiting }
}

fn Report.add_rows(edit self, piece: Piece, depth: Size, parent: Weight?, carcass: Weight?) {
  spec start = (old @rows).size

  claim @tolerance == old @tolerance and @totals == old @totals
  claim (old @rows).is_prefix_of(@rows)
  claim shows_all(@rows[start..], entries(piece, depth, parent, carcass), @tolerance)

  @rows.push(Row {
    name: piece.name,
    depth,
    is_finished: piece.children.is_empty(),
    weight: piece.weight,
    trim: piece.trim,
    moisture: piece.moisture,
    of_parent: percent_of(piece.weight, parent),
    of_carcass: percent_of(piece.weight, carcass),
    balance: piece.balance(@tolerance),
  })

  spec own = Entry { name: piece.name, depth, account: account_of(piece), parent, carcass }
  for at, child in piece.children {
    invariant shows_all(
      @rows[start..],
      [own]
        + piece.children[..at].flat_map(done => entries(done, depth + 1, piece.weight, carcass)),
      @tolerance,
    )

    @add_rows(child, depth + 1, piece.weight, carcass)
  }
}
