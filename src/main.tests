import server/scenarios { CommandResult, run_command, write_file }

const examples = embed "../examples/"

fn with_examples(scene: fn()) {
  scenarios.run(main, autostart: false, () => {
    for (name, contents) in examples { write_file(name, contents) }
    scene()
  })
}

fn bad_input(message: Str) -> CommandResult {
  CommandResult { exit_code: 2, stderr: "cutyield: {message}\n" }
}

const refusal = """
  cutyield: the plan is refused:
    "Loin roast" and "Loin steaks" both claim loin eye/center
    "Whole tenderloin" and "Chump chops" both claim tenderloin/head

  """

test "check accepts a plan, and lists any unused meat" with scenarios {
  with_examples(() => {
    accepted = "No two cuts claim the same meat.\n"
    expect run_command("check pork.cuts steaks.plan") == CommandResult { stdout: accepted }
    write_file("plan", "Shoulder\nBelly\nLoin")
    expect run_command("check pork.cuts plan")
      == CommandResult { stdout: "{accepted}No finished cut uses: rump, ham\n" }
  })
}

test "check refuses a plan, and names its clashes" with scenarios {
  with_examples(() => {
    expect run_command("check pork.cuts clash.plan")
      == CommandResult { exit_code: 1, stderr: refusal }
  })
}

test "a bad file is named" with scenarios {
  with_examples(() => {
    write_file("cuts", "carcass Hen\n  Wing: wing")
    write_file("plan", "Wing")
    expect run_command("check x plan") == bad_input("x: no such file or folder")
    expect run_command("check cuts plan")
      == bad_input(`cuts: line 2: there is no muscle or portion called "wing"`)
    expect run_command("check pork.cuts plan") == bad_input(`plan: there is no cut called "Wing"`)
  })
}

const side_17 = """
  Cut                   Weight  Of parent  Of carcass   Trim  Moisture    Gap
  Pork side             42.000          -     100.00%  1.900     0.600  0.100  balanced
    Shoulder            10.400     24.76%      24.76%
    Belly                6.100     14.52%      14.52%
    Loin                10.200     24.29%      24.29%  1.700     0.100  0.650  unexplained
      Rack               3.300     32.35%       7.86%
      Loin steaks        3.900     38.24%       9.29%
      Whole tenderloin   0.550      5.39%       1.31%
    Leg                      -          -           -  1.500     0.100
      Ham                8.900          -      21.19%
      Rump roast         2.200          -       5.24%

  Finished cuts          35.350
  Trim                    5.100
  Moisture loss           0.800
  Gaps within tolerance   0.100
  Unexplained loss        0.650

  UNEXPLAINED: 0.650 is missing from "Loin", which weighed 10.200.
    It gave 7.750 of cuts, 1.700 of trim and 0.100 of moisture loss.
  Some weight is unexplained, at a tolerance of 0.50%.

  """

test "report shows yields, totals and the gap in the loin" with scenarios {
  with_examples(() => {
    expect run_command("report pork.cuts steaks.plan side-17.csv --tolerance 0.5%")
      == CommandResult { exit_code: 1, stdout: side_17 }
  })
}

test "report only succeeds if the tolerance covers every gap" with scenarios {
  with_examples(() => {
    expect run_command("report pork.cuts steaks.plan side-17.csv -t 0.649").exit_code == 1
    covered = run_command("report pork.cuts steaks.plan side-17.csv -t 0.65")
    expect covered.exit_code == 0
    expect covered.stdout.ends_with(
      "\n\nAll the weight is accounted for, at a tolerance of 0.650.\n"
    )
  })
}

test "report says what's still to weigh, and flags an excess without waiting for it"
    with scenarios {
  with_examples(() => {
    write_file("plan", "Shoulder\nBelly")
    write_file("light", "cut,weight\nPork side,40\nBelly,6")
    light = run_command("report pork.cuts plan light")
    expect light.exit_code == 3
    expect light.stdout.contains(
      "Left for unweighed cuts  34.000\n\nStill to weigh: \"Shoulder\"\n"
    )

    write_file("heavy", "cut,weight\nPork side,40\nBelly,40.001")
    heavy = run_command("report pork.cuts plan heavy")
    expect heavy.exit_code == 1
    expect heavy.stdout.contains(
      "Unexplained excess  -0.001\n\nUNEXPLAINED: 0.001 too much came out of"
    )
  })
}

test "there's no report for a refused plan, a stray weight or a bad tolerance" with scenarios {
  with_examples(() => {
    expect run_command("report pork.cuts clash.plan side-17.csv")
      == CommandResult { exit_code: 1, stderr: refusal }
    write_file("stray", "cut,weight\nLoin roast,7")
    expect run_command("report pork.cuts steaks.plan stray")
      == bad_input(`stray: line 2: "Loin roast" isn't in the plan`)
    expect run_command("report pork.cuts steaks.plan side-17.csv -t 101%").exit_code == 2
  })
}
