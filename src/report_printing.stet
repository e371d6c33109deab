// Words the report on one carcass for a terminal.
import butchery { Percent, Report, Row, Totals, Valuation, Yield }
import unicode
import ./printing { closing_line, cut_label, name_list, or_dash, problems, totals_table }

pub fn report_text(report: Report, valuation: Valuation?) -> Text {
  totals = if valuation is some(known) {
    "{priced_totals_table(report.totals, known)}\n{value_paragraph(known)}"
  } else {
    totals_table(report.totals)
  }

  "{yield_table(report.rows)}\n{totals}\n" + findings(report)
}

fn yield_table(rows: [Row]) -> Text {
  var lines: List<List<Text>> = [
    ["Cut", "Weight", "Of parent", "Of carcass", "Trim", "Moisture", "Gap"],
  ]
  for row in rows { lines.push(cells_of(row)) }
  unicode.format_table(lines, [:left, :right, :right, :right, :right, :right, :right])
}

fn cells_of(row: Row) -> List<Text> {
  var cells: List<Text> = [
    cut_label(row.name, row.depth),
    or_dash(row.weight),
    or_dash(row.of_parent.map(as_yield)),
    or_dash(row.of_carcass.map(as_yield)),
  ]

  if not row.is_finished { cells += ["{row.trim}", "{row.moisture}"] }
  if row.balance is some(balance) { cells += ["{balance.gap}", "{balance.verdict.name}"] }
  cells
}

// A Percent prints as a bare number, so a row's is shown as the Yield that a batch would have.
fn as_yield(share: Percent) -> Yield { Yield { hundredths: share.units } }

fn priced_totals_table(totals: Totals, valuation: Valuation) -> Text {
  totals_table(totals, [("Priced cuts", valuation.priced), ("Unpriced cuts", valuation.unpriced)])
}

fn value_paragraph(valuation: Valuation) -> Text {
  var text = "Value: {or_dash(valuation.value)}\n"
  if not valuation.no_price.is_empty() { text += "No price: {name_list(valuation.no_price)}\n" }
  text
}

fn findings(report: Report) -> Text {
  // Every gap that's flagged is spelled out.
  claim every row in report.rows {
    if row.balance is some(balance) and balance.verdict is :unexplained {
      result.contains(printing.unexplained(row.name, balance))
    }
  }

  // The closing line gives the verdict, as the exit code does.
  spec ending = ", at a tolerance of {report.tolerance}."
  claim match report.verdict() {
    :balanced => result.ends_with("All the weight is accounted for" + ending)
    :waiting => result.ends_with("Nothing is unexplained so far" + ending)
    :unexplained => result.ends_with("Some weight is unexplained" + ending)
  }

  var lines = problems(report)
  lines.push(closing_line(report.verdict(), report.tolerance))
  proof printing.joining_keeps_lines(lines)
  lines.join("\n")
}
