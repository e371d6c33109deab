// Tests `check`, and through it the reading of a cuts file and a plan.
import server/scenarios { CommandResult, run_command, write_file }
import ../main { example, with_empty_folder, with_examples }
import ./helpers { Side, bad_input, chump_side, clash_plan_refusal, refused, roast_side }

// Clashes and unused meat.

test "check accepts a plan, and lists any unused meat" with scenarios {
  with_examples(() => {
    accepted = "No two cuts claim the same meat.\n"
    expect run_command("check pork.cuts steaks.plan") == CommandResult { stdout: accepted }
    write_file("plan", "Shoulder\nBelly\nLoin")
    expect run_command("check pork.cuts plan")
      == CommandResult { stdout: "{accepted}No finished cut uses: rump, ham\n" }
  })
}

const tabbed_cuts = """
  muscle eye: rib end, center
  muscle fillet: head, tail
  muscle rump

  carcass Side
  \tLoin
  \t\tRack: eye/rib end
  \t\tFillet: fillet
  \tLeg
  \t\tChump: rump, fillet/head
  \t\t\tRump steaks: rump

  """

test "meat is unused if only a broken-down cut claims it" with scenarios {
  with_empty_folder(() => {
    unused = "No finished cut uses: eye/center, fillet/head, fillet/tail\n"
    expect Side(tabbed_cuts, "Rack\nRump steaks\nrack\n").run("check")
      == CommandResult { stdout: "No two cuts claim the same meat.\n{unused}" }
  })
}

test "check refuses a plan, and names its clashes" with scenarios {
  with_examples(() => {
    expect run_command("check pork.cuts clash.plan") == clash_plan_refusal()
  })
}

test "a cut that's only made on the way to another is named in its clash" with scenarios {
  with_empty_folder(() => {
    clash = `"Fillet" and "Chump" both claim fillet/head`
    expect Side(tabbed_cuts, "Fillet\nRump steaks\n").run("check") == refused([clash])
  })
}

test "primals that could take the same meat are sold whole as README.md shows" with scenarios {
  with_examples(() => {
    write_file("plan", "Shoulder\nBelly\nLoin\nLeg")
    clash = `"Loin" and "Leg" both claim tenderloin/head`
    expect run_command("check pork.cuts plan") == refused([clash])

    cuts = example("pork.cuts")
      .replace("  Loin\n", "  Loin\n    Whole loin: loin eye, tenderloin\n")
      .replace("  Leg\n", "  Leg\n    Whole leg: ham, rump\n")
    write_file("cuts", cuts)
    write_file("plan", "Shoulder\nBelly\nWhole loin\nWhole leg")
    expect run_command("check cuts plan")
      == CommandResult { stdout: "No two cuts claim the same meat.\n" }
  })
}

// Mistakes in a cuts file.

test "a bad file is named" with scenarios {
  with_examples(() => {
    write_file("cuts", "carcass Hen\n  Wing: wing")
    write_file("plan", "Wing")
    expect run_command("check x plan") == bad_input("x: no such file or folder")
    expect run_command("check cuts plan")
      == bad_input(`cuts: line 2: there is no muscle or portion called "wing"`)
    expect run_command("check pork.cuts plan") == bad_input(`plan: there is no cut called "Wing"`)
  })
}

test "a cut can't use meat that its parent doesn't have" with scenarios {
  with_empty_folder(() => {
    cuts = "muscle eye\nmuscle ham\ncarcass Side\n  Leg: ham\n    Steaks: eye\n"
    expect Side(cuts, "Leg\n").run("check")
      == bad_input(`side.cuts: line 5: "Steaks" uses eye, which isn't in "Leg"`)
  })
}

test "a stray space before a cut is refused, and doesn't hide a clash" with scenarios {
  with_empty_folder(() => {
    advice = "the indent doesn't line up with the cuts above it: indent a cut by one step more "
      + "than its parent, where the step is the first cut's indent"
    cuts = "muscle eye\ncarcass Loin\n  Roast: eye\n   Steaks: eye\n"
    expect Side(cuts, "Roast\nSteaks\n").run("check") == bad_input("side.cuts: line 4: {advice}")
    expect Side(roast_side.cuts.replace("Steaks", " Steaks"), "Roast\nSteaks\nLeg\n").run("check")
      == bad_input("side.cuts: line 8: {advice}")
  })
}

test "a muscle that's indented below another is refused, and isn't separate meat" with scenarios {
  with_empty_folder(() => {
    cuts = "muscle loin\n  muscle eye\ncarcass Side\n  Roast: loin\n  Steaks: eye\n"
    expect Side(cuts, "Roast\nSteaks\n").run("check") == bad_input(
      `side.cuts: line 2: a muscle can't be indented: its portions go after its colon, as in "muscle loin: eye, tail"`
    )
  })
}

// Mistakes and comments in a plan.

test "both commands refuse a plan file that names no cut" with scenarios {
  with_empty_folder(() => {
    no_cut = bad_input("side.plan: the plan names no cut")
    side = chump_side.with_plan(each("", "# Sunday\n\n# Roast\n"))
    expect side.report(["Side,20,,"]) == no_cut
    expect side.run("check") == no_cut
  })
}

test "a numbered cut with a space after its # is refused, even as a plan's only line"
    with scenarios {
  with_empty_folder(() => {
    cuts = "muscle eye\ncarcass Side\n  #109 Rib: eye\n  Steaks: eye\n"
    expect Side(cuts, each("# 109 Rib\nSteaks\n", "#  109 rib\nSteaks\n", "# 109 Rib")).run("check")
      == bad_input(
        `side.plan: "#109 Rib" has a space after its #: remove the space to choose that cut, or add another # to leave it out`
      )
  })
}

test "other comments in a plan stay comments" with scenarios {
  with_empty_folder(() => {
    cuts = """
        # Beef
      muscle eye
      muscle round
      carcass Side
          Rib
           # Two ways to cut it
              #109 Rib: eye
              Steaks: eye
                  Thin steaks: eye
          Round: round
      """
    plan = "# 12 sides today\n# #109 Rib\n## 109 Rib\n# Steaks\n  Thin steaks\nRound\n"
    expect Side(cuts, plan).run("check")
      == CommandResult { stdout: "No two cuts claim the same meat.\n" }
  })
}
