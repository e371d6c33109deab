// Words the library's answers for a terminal.
import butchery {
  Amount, Balance, Percent, Plan, Report, Row, Tolerance, Totals, Valuation, Verdict,
}
import unicode

pub fn accepted(plan: Plan) -> Text {
  var text = "No two cuts claim the same meat."
  unused = plan.unused_meat()
  if not unused.is_empty() { text += "\nNo finished cut uses: {unused.join(", ")}" }
  text
}

pub fn report_text(report: Report, valuation: Valuation?) -> Text {
  var text = "{yield_table(report.rows)}\n{totals_table(report.totals, valuation)}\n"
  if valuation is some(known) { text += "{value_paragraph(known)}\n" }
  text + findings(report)
}

fn yield_table(rows: [Row]) -> Text {
  var lines: List<List<Text>> = [
    ["Cut", "Weight", "Of parent", "Of carcass", "Trim", "Moisture", "Gap"],
  ]
  for row in rows { lines.push(cells_of(row)) }
  unicode.format_table(lines, [:left, :right, :right, :right, :right, :right, :right])
}

fn cells_of(row: Row) -> List<Text> {
  var cells: List<Text> = [
    "  ".repeat(row.depth) + row.name,
    amount_text(row.weight),
    percent(row.of_parent),
    percent(row.of_carcass),
  ]

  if not row.is_finished { cells += ["{row.trim}", "{row.moisture}"] }
  if row.balance is some(balance) { cells += ["{balance.gap}", "{balance.verdict.name}"] }
  cells
}

internal fn amount_text(amount: Amount?) -> Text {
  if amount is some(known) { "{known}" } else { "-" }
}

fn percent(share: Percent?) -> Text {
  if share is some(known) { "{known}%" } else { "-" }
}

internal fn totals_table(totals: Totals, valuation: Valuation? = none) -> Text {
  var lines: List<List<Text>> = if valuation is some(known) {
    [["Priced cuts", "{known.priced}"], ["Unpriced cuts", "{known.unpriced}"]]
  } else {
    [["Finished cuts", "{totals.cuts}"]]
  }

  lines.push(["Trim", "{totals.trim}"])
  lines.push(["Moisture loss", "{totals.moisture}"])

  gaps: List<(Str, Amount)> = [
    ("Gaps within tolerance", totals.tolerated),
    ("Left for unweighed cuts", totals.waiting),
    ("Unexplained loss", totals.missing),
    ("Unexplained excess", totals.excess),
  ]

  for (label, amount) in gaps {
    if amount != 0 { lines.push([label, "{amount}"]) }
  }

  unicode.format_table(lines, [:left, :right])
}

fn value_paragraph(valuation: Valuation) -> Text {
  var text: Text = if valuation.value is some(value) { "Value: {value}\n" } else { "Value: -\n" }
  if not valuation.no_price.is_empty() { text += "No price: {name_list(valuation.no_price)}\n" }
  text
}

fn name_list(names: [Text]) -> Text { names.map(name => "\"{name}\"").join(", ") }

fn findings(report: Report) -> Text {
  // Every gap that's flagged is spelled out.
  claim every row in report.rows {
    if row.balance is some(balance) and balance.verdict is :unexplained {
      result.contains(unexplained(row.name, balance))
    }
  }

  // The closing line gives the verdict, as the exit code does.
  spec ending = ", at a tolerance of {report.tolerance}."
  claim match report.verdict() {
    :balanced => result.ends_with("All the weight is accounted for" + ending)
    :waiting => result.ends_with("Nothing is unexplained so far" + ending)
    :unexplained => result.ends_with("Some weight is unexplained" + ending)
  }

  var lines = problems(report)
  lines.push(closing_line(report.verdict(), report.tolerance))
  proof joining_keeps_lines(lines)
  lines.join("\n")
}

// Returns the UNEXPLAINED lines of each flagged parent, and then what's still to weigh.
internal fn problems(report: Report) -> List<Text> {
  claim every row in report.rows {
    if row.balance is some(balance) and balance.verdict is :unexplained {
      result.has(unexplained(row.name, balance))
    }
  }

  var lines = List<Text>()
  for row in report.rows {
    if row.balance is some(balance) and balance.verdict is :unexplained {
      lines.push(unexplained(row.name, balance))
    }
  }

  to_weigh = report.still_to_weigh()
  if not to_weigh.is_empty() { lines.push("Still to weigh: {name_list(to_weigh)}") }
  lines
}

internal fn closing_line(verdict: Verdict, tolerance: Tolerance) -> Text {
  conclusion = match verdict {
    :balanced => "All the weight is accounted for"
    :waiting => "Nothing is unexplained so far"
    :unexplained => "Some weight is unexplained"
  }

  "{conclusion}, at a tolerance of {tolerance}."
}

internal proof fn joining_keeps_lines(lines: [Text]) {
  claim every line in lines { lines.join("\n").contains(line) }

  if lines.size > 1 { joining_keeps_lines(lines[..lines.size - 1]) }
}

internal fn unexplained(name: Str, balance: Balance) -> Text {
  parts = balance.parts
  direction = if balance.gap > 0 { "is missing from" } else { "too much came out of" }
  "UNEXPLAINED: {balance.gap.abs()} {direction} \"{name}\", which weighed {balance.weight}.\n"
    + "  It gave {parts.cuts} of cuts, {parts.trim} of trim and {parts.moisture} of moisture loss."
}
