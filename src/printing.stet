// The wording that the reports on one carcass and on a batch share.
import butchery { Amount, Balance, Report, Tolerance, Totals, Verdict }
import unicode

// A figure that has nothing to rest on shows as a dash.
internal fn or_dash<T: Shown>(figure: T?) -> Text {
  if figure is some(known) { "{known}" } else { "-" }
}

internal fn cut_label(name: Str, depth: Size) -> Text { "  ".repeat(depth) + name }

// A split gives the labels and amounts to show in place of the total of finished cuts.
internal fn totals_table(totals: Totals, split: [(Str, Amount)] = []) -> Text {
  var lines = List<List<Text>>()
  if split.is_empty() { lines.push(["Finished cuts", "{totals.cuts}"]) }
  for (label, amount) in split { lines.push([label, "{amount}"]) }
  lines.push(["Trim", "{totals.trim}"])
  lines.push(["Moisture loss", "{totals.moisture}"])

  gaps: List<(Str, Amount)> = [
    ("Gaps within tolerance", totals.tolerated),
    ("Left for unweighed cuts", totals.waiting),
    ("Unexplained loss", totals.missing),
    ("Unexplained excess", totals.excess),
  ]

  for (label, amount) in gaps {
    if amount != 0 { lines.push([label, "{amount}"]) }
  }

  unicode.format_table(lines, [:left, :right])
}

internal fn name_list(names: [Text]) -> Text { names.map(name => "\"{name}\"").join(", ") }

// Returns the UNEXPLAINED lines of each flagged parent, and then what's still to weigh.
internal fn problems(report: Report) -> List<Text> {
  claim every row in report.rows {
    if row.balance is some(balance) and balance.verdict is :unexplained {
      result.has(unexplained(row.name, balance))
    }
  }

  var lines = List<Text>()
  for row in report.rows {
    if row.balance is some(balance) and balance.verdict is :unexplained {
      lines.push(unexplained(row.name, balance))
    }
  }

  to_weigh = report.still_to_weigh()
  if not to_weigh.is_empty() { lines.push("Still to weigh: {name_list(to_weigh)}") }
  lines
}

internal fn closing_line(verdict: Verdict, tolerance: Tolerance) -> Text {
  conclusion = match verdict {
    :balanced => "All the weight is accounted for"
    :waiting => "Nothing is unexplained so far"
    :unexplained => "Some weight is unexplained"
  }

  "{conclusion}, at a tolerance of {tolerance}."
}

internal proof fn joining_keeps_lines(lines: [Text]) {
  claim every line in lines { lines.join("\n").contains(line) }

  if lines.size > 1 { joining_keeps_lines(lines[..lines.size - 1]) }
}

internal fn unexplained(name: Str, balance: Balance) -> Text {
  parts = balance.parts
  direction = if balance.gap > 0 { "is missing from" } else { "too much came out of" }
  "UNEXPLAINED: {balance.gap.abs()} {direction} \"{name}\", which weighed {balance.weight}.\n"
    + "  It gave {parts.cuts} of cuts, {parts.trim} of trim and {parts.moisture} of moisture loss."
}
