// The cutyield command, which drives the library from files.
import butchery { Batch, Carcass, Plan, PriceList, Tolerance, Valuation, Verdict, WeightsFile }
import cli
import io
import system
import ./batch_printing
import ./check_printing
import ./report_printing

// Checks plans for butchering a carcass, and accounts for its weight.
data Options { command: Command }

type Command =
  | check(cuts: cli.File, plan: cli.File)  // check that no two cuts claim the same meat
  // show yields and gaps
  | report(cuts: cli.File, plan: cli.File, weights: cli.File, ReportOptions)
  // show the usual yields of many carcasses, and which are off
  | batch(cuts: cli.File, plan: cli.File, weights: Files, BatchOptions)

type Files = List<cli.File> where it.size > 0

data ReportOptions {
  tolerance: Tolerance = :weight(0),  // the gap to allow in each parent, such as 0.05 or 0.5%
  prices: cli.File?,                  // a price list, to put a value on the cuts
}

data BatchOptions {
  tolerance: Tolerance = :weight(0),  // the gap to allow in each parent, such as 0.05 or 0.5%
}

Options is cli.Cli { command as "COMMAND" }
ReportOptions is cli.Cli { tolerance as "-t --tolerance GAP", prices as "--prices FILE" }
BatchOptions is cli.Cli { tolerance as "-t --tolerance GAP" }

const exit_ok: u8 = 0
const exit_flagged: u8 = 1
const exit_bad_input: u8 = 2
const exit_partly_weighed: u8 = 3

table exit_code(verdict: Verdict) -> u8 {
  :balanced    => exit_ok
  :unexplained => exit_flagged
  :waiting     => exit_partly_weighed
}

type Failure = bad_input(Text) | refused(Text)

fn read_input(file: cli.File) -> Text {
  io.read_text(file.path()) catch e { fail Failure.bad_input("{e.unquoted()}") }
}

fn load_plan(cuts: cli.File, plan: cli.File) -> Plan {
  (cuts_text, plan_text) = (read_input(cuts), read_input(plan))
  tree = butchery.read_tree(cuts_text) catch e { fail Failure.bad_input("{cuts.text()}: {e}") }
  butchery.read_plan(tree, plan_text) catch e {
    if e is :clashes(_) { fail Failure.refused("{e}") }
    fail Failure.bad_input("{plan.text()}: {e}")
  }
}

fn load_weights(take plan: Plan, weights: cli.File) -> Carcass {
  text = read_input(weights)
  butchery.read_weights(plan, text) catch e { fail Failure.bad_input("{weights.text()}: {e}") }
}

fn load_prices(plan: Plan, prices: cli.File) -> PriceList {
  text = read_input(prices)
  butchery.read_prices(plan.tree, text) catch e { fail Failure.bad_input("{prices.text()}: {e}") }
}

fn load_batch(take plan: Plan, weights: [cli.File]) -> Batch {
  files = weights.map(file => WeightsFile { name: file.text(), text: read_input(file) })
  butchery.read_batch(plan, files) catch e { fail Failure.bad_input("{e}") }
}

fn run(command: Command) -> u8 {
  // The exit code is README's for the report's verdict, at the tolerance that was asked for.
  claim if succeeds and command is :report(_, _, _, options) {
    any Carcass.report(_, tolerance) returned report {
      tolerance == options.tolerance
        and result == match report.verdict() {
          :balanced => 0
          :unexplained => 1
          :waiting => 3
        }
    }
  }

  claim if succeeds and command is :batch(_, _, _, options) {
    any Batch.report(_, tolerance) returned report {
      tolerance == options.tolerance
        and result == match report.verdict() {
          :balanced => 0
          :unexplained => 1
          :waiting => 3
        }
    }
  }

  match command {
    :check(cuts, plan) => {
      Console.print(check_printing.check_text(load_plan(cuts, plan)))
      exit_ok
    }
    :report(cuts, plan_file, weights, options) => {
      plan = load_plan(cuts, plan_file)
      prices = options.prices.map(file => load_prices(plan, file))
      report = load_weights(plan, weights).report(options.tolerance)
      valuation = prices.map(list => Valuation.new(report, list))
      Console.print(report_printing.report_text(report, valuation))
      exit_code(report.verdict())
    }
    :batch(cuts, plan, weights, options) => {
      report = load_batch(load_plan(cuts, plan), weights).report(options.tolerance)
      Console.print(batch_printing.batch_text(report))
      exit_code(report.verdict())
    }
  }
}

fn main() -> u8 {
  options = cli.read<Options>("cutyield", reject_repeats: true) catch e { return cli.report(e) }
  run(options.command) catch failure {
    match failure {
      :bad_input(message) => io.report(exit_bad_input, "cutyield: {system.unquoted_line(message)}")
      :refused(clashes) => {
        io.print_error("cutyield: {clashes}")
        exit_flagged
      }
    }
  }
}
