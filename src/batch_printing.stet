// Words the report on a batch for a terminal.
import butchery { BatchReport, Pool, TaggedReport, TaggedYield }
import unicode
import ./printing { closing_line, cut_label, or_dash, problems, totals_table }

pub fn batch_text(batch: BatchReport) -> Text {
  "{carcass_table(batch.carcasses)}\n{pooled_table(batch)}\n{totals_table(batch.totals)}\n"
    + findings(batch)
}

fn carcass_table(carcasses: [TaggedReport]) -> Text {
  var lines: List<List<Text>> = [["Carcass", "Weight", "Cut yield"]]
  for one in carcasses {
    verdict = one.report.verdict()
    lines.push([one.tag, or_dash(one.weight()), or_dash(one.cut_yield()), verdict.name])
  }

  unicode.format_table(lines, [:left, :right, :right])
}

fn pooled_table(batch: BatchReport) -> Text {
  var lines: List<List<Text>> = [
    ["Cut", "Weighed", "Mean", "Of parent", "Of carcass", "Lowest", "Highest"],
  ]
  for row in batch.rows {
    lines.push(cells_of(cut_label(row.name, row.depth), row.pool))
  }

  lines.push(cells_of("All finished cuts", batch.finished_cuts))
  unicode.format_table(lines, [:left, :right, :right, :right, :right, :right, :right])
}

fn cells_of(label: Str, pool: Pool) -> List<Text> {
  [
    label,
    "{pool.weighed}",
    or_dash(pool.mean),
    or_dash(pool.of_parent),
    or_dash(pool.of_carcass),
    or_dash(pool.lowest.map(extreme_text)),
    or_dash(pool.highest.map(extreme_text)),
  ]
}

fn extreme_text(extreme: TaggedYield) -> Text { "{extreme.share} ({extreme.tag})" }

fn findings(batch: BatchReport) -> Text {
  // Every gap that's flagged in any carcass is spelled out.
  claim every one in batch.carcasses, row in one.report.rows {
    if row.balance is some(balance) and balance.verdict is :unexplained {
      result.contains(indented(printing.unexplained(row.name, balance)))
    }
  }

  // The closing line gives the verdict, as the exit code does.
  spec ending = ", at a tolerance of {batch.tolerance}."
  claim match batch.verdict() {
    :balanced => result.ends_with("All the weight is accounted for" + ending)
    :waiting => result.ends_with("Nothing is unexplained so far" + ending)
    :unexplained => result.ends_with("Some weight is unexplained" + ending)
  }

  var lines = List<Text>()
  for at, one in batch.carcasses {
    invariant every done in batch.carcasses[..at], row in done.report.rows {
      if row.balance is some(balance) and balance.verdict is :unexplained {
        lines.has(indented(printing.unexplained(row.name, balance)))
      }
    }

    if one.report.verdict() is :balanced { continue }
    lines.push(
      "Carcass \"{one.tag}\"{if one.is_pooled() { "" } else { ", left out of the yields" }}:"
    )
    lines += problems(one.report).map(problem => indented(problem))
  }

  lines.push(closing_line(batch.verdict(), batch.tolerance))
  proof printing.joining_keeps_lines(lines)
  lines.join("\n")
}

fn indented(text: Str) -> Text { "  " + text.replace("\n", "\n  ") }
