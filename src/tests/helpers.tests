// The sample sides and the answers that the command's tests share.
import server/scenarios { CommandResult, run_command, write_file }

// The texts of a cuts file and a plan.
pub data Side { cuts: Text, plan: Text }

pub fn Side.new(cuts: Str, plan: Str) -> Side { Side { cuts, plan } }

pub fn Side.with_plan(self, plan: Str) -> Side { Side(@cuts, plan) }

// Runs a command on side.cuts and side.plan, given the words that follow those.
pub fn Side.run(self, command: Str, words: Str = "") -> CommandResult {
  write_file("side.cuts", @cuts)
  write_file("side.plan", @plan)
  run_command("{command} side.cuts side.plan {words}")
}

// Runs `report`, given the rows of side.csv.
pub fn Side.report(self, rows: [Text], options: Str = "") -> CommandResult {
  write_file("side.csv", "cut,weight,trim,moisture\n{rows.join("\n")}\n")
  @run("report", "side.csv {options}")
}

// Both of its primals are broken down, and so is the chump that's cut from its leg.
pub const chump_side = Side {
  cuts: """
    muscle eye
    muscle fillet
    muscle ham
    muscle rump

    carcass Side
      Loin
        Roast: eye
        Fillet: fillet
      Leg
        Ham: ham
        Chump: rump
          Chops: rump
    """,
  plan: "Roast\nFillet\nHam\nChops\n",
}

// Its loin could give a roast or steaks. The plan takes the roast, and leaves the leg whole.
pub const roast_side = Side {
  cuts: """
    muscle eye
    muscle fillet
    muscle ham

    carcass Side
      Loin
        Roast: eye
        Steaks: eye
        Fillet: fillet
      Leg: ham
    """,
  plan: "Roast\nFillet\nLeg\n",
}

// The weights of a `roast_side`, which balance if its roast weighs 6.
pub fn rows_with_roast(weight: Str) -> List<Text> {
  ["Side,20,0.5,0.5", "Loin,8,1,", "Roast,{weight},,", "Fillet,1,,", "Leg,11,,"]
}

pub const balanced_rows = rows_with_roast("6")

pub fn bad_input(message: Str) -> CommandResult {
  CommandResult { exit_code: 2, stderr: "cutyield: {message}\n" }
}

pub fn refused(clashes: [Str]) -> CommandResult {
  CommandResult {
    exit_code: 1,
    stderr: "cutyield: the plan is refused:\n  {clashes.join("\n  ")}\n",
  }
}

// The answer to examples/clash.plan.
pub fn clash_plan_refusal() -> CommandResult {
  refused([
    `"Loin roast" and "Loin steaks" both claim loin eye/center`,
    `"Whole tenderloin" and "Chump chops" both claim tenderloin/head`,
  ])
}
