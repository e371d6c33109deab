import server/scenarios { CommandResult, read_file, run_command, write_file }

const examples = embed "../examples/"

fn with_examples(scene: fn()) {
  scenarios.run(main, autostart: false, () => {
    for (name, contents) in examples { write_file(name, contents) }
    scene()
  })
}

fn example(name: Str) -> Text { read_file(name) else panic("there's no such example") }

fn bad_input(message: Str) -> CommandResult {
  CommandResult { exit_code: 2, stderr: "cutyield: {message}\n" }
}

const refusal = """
  cutyield: the plan is refused:
    "Loin roast" and "Loin steaks" both claim loin eye/center
    "Whole tenderloin" and "Chump chops" both claim tenderloin/head

  """

test "check accepts a plan, and lists any unused meat" with scenarios {
  with_examples(() => {
    accepted = "No two cuts claim the same meat.\n"
    expect run_command("check pork.cuts steaks.plan") == CommandResult { stdout: accepted }
    write_file("plan", "Shoulder\nBelly\nLoin")
    expect run_command("check pork.cuts plan")
      == CommandResult { stdout: "{accepted}No finished cut uses: rump, ham\n" }
  })
}

test "check refuses a plan, and names its clashes" with scenarios {
  with_examples(() => {
    expect run_command("check pork.cuts clash.plan")
      == CommandResult { exit_code: 1, stderr: refusal }
  })
}

test "primals that could take the same meat are sold whole as README.md shows" with scenarios {
  with_examples(() => {
    write_file("plan", "Shoulder\nBelly\nLoin\nLeg")
    clash = `"Loin" and "Leg" both claim tenderloin/head`
    expect run_command("check pork.cuts plan")
      == CommandResult { exit_code: 1, stderr: "cutyield: the plan is refused:\n  {clash}\n" }

    cuts = example("pork.cuts")
      .replace("  Loin\n", "  Loin\n    Whole loin: loin eye, tenderloin\n")
      .replace("  Leg\n", "  Leg\n    Whole leg: ham, rump\n")
    write_file("cuts", cuts)
    write_file("plan", "Shoulder\nBelly\nWhole loin\nWhole leg")
    expect run_command("check cuts plan")
      == CommandResult { stdout: "No two cuts claim the same meat.\n" }
  })
}

test "a bad file is named" with scenarios {
  with_examples(() => {
    write_file("cuts", "carcass Hen\n  Wing: wing")
    write_file("plan", "Wing")
    expect run_command("check x plan") == bad_input("x: no such file or folder")
    expect run_command("check cuts plan")
      == bad_input(`cuts: line 2: there is no muscle or portion called "wing"`)
    expect run_command("check pork.cuts plan") == bad_input(`plan: there is no cut called "Wing"`)
  })
}

const side_17 = """
  Cut                   Weight  Of parent  Of carcass   Trim  Moisture    Gap
  Pork side             42.000          -     100.00%  1.900     0.600  0.100  balanced
    Shoulder            10.400     24.76%      24.76%
    Belly                6.100     14.52%      14.52%
    Loin                10.200     24.29%      24.29%  1.700     0.100  0.650  unexplained
      Rack               3.300     32.35%       7.86%
      Loin steaks        3.900     38.24%       9.29%
      Whole tenderloin   0.550      5.39%       1.31%
    Leg                      -          -           -  1.500     0.100
      Ham                8.900          -      21.19%
      Rump roast         2.200          -       5.24%

  Finished cuts          35.350
  Trim                    5.100
  Moisture loss           0.800
  Gaps within tolerance   0.100
  Unexplained loss        0.650

  UNEXPLAINED: 0.650 is missing from "Loin", which weighed 10.200.
    It gave 7.750 of cuts, 1.700 of trim and 0.100 of moisture loss.
  Still to weigh: "Leg"
  Some weight is unexplained, at a tolerance of 0.50%.

  """

test "report shows yields, totals and the gap in the loin" with scenarios {
  with_examples(() => {
    expect run_command("report pork.cuts steaks.plan side-17.csv --tolerance 0.5%")
      == CommandResult { exit_code: 1, stdout: side_17 }
  })
}

test "report only succeeds if the tolerance covers every gap" with scenarios {
  with_examples(() => {
    expect run_command("report pork.cuts steaks.plan side-17.csv -t 0.649").exit_code == 1
    expect run_command("report pork.cuts steaks.plan side-17.csv -t 0.65").exit_code == 3

    write_file("weighed", example("side-17.csv").replace("Leg,,", "Leg,12.7,"))
    expect run_command("report pork.cuts steaks.plan weighed -t 0.649").exit_code == 1
    covered = run_command("report pork.cuts steaks.plan weighed -t 0.65")
    expect covered.exit_code == 0
    expect covered.stdout.ends_with(
      "\n\nAll the weight is accounted for, at a tolerance of 0.650.\n"
    )
  })
}

test "report says what's still to weigh, and flags an excess without waiting for it"
    with scenarios {
  with_examples(() => {
    write_file("plan", "Shoulder\nBelly")
    write_file("light", "cut,weight\nPork side,40\nBelly,6")
    light = run_command("report pork.cuts plan light")
    expect light.exit_code == 3
    expect light.stdout.contains(
      "Left for unweighed cuts  34.000\n\nStill to weigh: \"Shoulder\"\n"
    )

    write_file("heavy", "cut,weight\nPork side,40\nBelly,40.001")
    heavy = run_command("report pork.cuts plan heavy")
    expect heavy.exit_code == 1
    expect heavy.stdout.contains(
      "Unexplained excess  -0.001\n\nUNEXPLAINED: 0.001 too much came out of"
    )
  })
}

test "there's no report for a refused plan, a stray weight or a bad tolerance" with scenarios {
  with_examples(() => {
    expect run_command("report pork.cuts clash.plan side-17.csv")
      == CommandResult { exit_code: 1, stderr: refusal }
    write_file("stray", "cut,weight\nLoin roast,7")
    expect run_command("report pork.cuts steaks.plan stray")
      == bad_input(`stray: line 2: "Loin roast" isn't in the plan`)
    expect run_command("report pork.cuts steaks.plan side-17.csv -t 101%").exit_code == 2
  })
}

const blank_loin = """
  Cut                   Weight  Of parent  Of carcass   Trim  Moisture    Gap
  Pork side             42.000          -     100.00%  1.900     0.600  0.750  balanced
    Shoulder            10.400     24.76%      24.76%
    Belly                6.100     14.52%      14.52%
    Loin                     -          -           -  1.700     0.100
      Rack               3.300          -       7.86%
      Loin steaks        3.900          -       9.29%
      Whole tenderloin   0.550          -       1.31%
    Leg                      -          -           -  1.500     0.100
      Ham                8.900          -      21.19%
      Rump roast         2.200          -       5.24%

  Finished cuts          35.350
  Trim                    5.100
  Moisture loss           0.800
  Gaps within tolerance   0.750

  Still to weigh: "Loin", "Leg"
  Nothing is unexplained so far, at a tolerance of 2.00%.

  """

test "blanking the weight of a short loin doesn't clear the side" with scenarios {
  with_examples(() => {
    expect run_command("report pork.cuts steaks.plan side-17.csv --tolerance 2%").exit_code == 1
    write_file("blank", example("side-17.csv").replace("Loin,10.2,", "Loin,,"))
    expect run_command("report pork.cuts steaks.plan blank --tolerance 2%")
      == CommandResult { exit_code: 3, stdout: blank_loin }
  })
}

const side_cuts = """
  muscle eye
  muscle fillet
  muscle ham
  muscle rump

  carcass Side
    Loin
      Roast: eye
      Fillet: fillet
    Leg
      Ham: ham
      Chump: rump
        Chops: rump
  """

const side_plan = "Roast\nFillet\nHam\nChops\n"

// Reports on a small side, given the rows of its weights file.
fn report_on_side(rows: [Str], plan: Str = side_plan) -> CommandResult {
  write_file("side.cuts", side_cuts)
  write_file("side.plan", plan)
  write_file("side.csv", "cut,weight,trim,moisture\n{rows.join("\n")}\n")
  run_command("report side.cuts side.plan side.csv")
}

const blank_chump = """
  Cut          Weight  Of parent  Of carcass   Trim  Moisture    Gap
  Side         20.000          -     100.00%  0.500     0.500  0.000  balanced
    Loin        8.000     40.00%      40.00%  1.000     0.000  0.000  balanced
      Roast     6.000     75.00%      30.00%
      Fillet    1.000     12.50%       5.00%
    Leg        11.000     55.00%      55.00%  1.000     0.000  0.000  balanced
      Ham       8.000     72.73%      40.00%
      Chump         -          -           -  0.500     0.000
        Chops   1.500          -       7.50%

  Finished cuts  16.500
  Trim            3.000
  Moisture loss   0.500

  Still to weigh: "Chump"
  Nothing is unexplained so far, at a tolerance of 0.000.

  """

test "a side waits for a parent at any depth, though every row balances" with scenarios {
  with_examples(() => {
    expect report_on_side([
      "Side,20,0.5,0.5", "Loin,8,1,", "Roast,6,,", "Fillet,1,,", "Leg,11,1,", "Ham,8,,",
      "Chump,,0.5,", "Chops,1.5,,",
    ]) == CommandResult { exit_code: 3, stdout: blank_chump }
  })
}

const gap_below_blank_loin = """
  Cut          Weight  Of parent  Of carcass   Trim  Moisture    Gap
  Side         20.000          -     100.00%  0.500     0.500  1.000  unexplained
    Loin            -          -           -  1.000     0.000
      Roast     5.000          -      25.00%
      Fillet    1.000          -       5.00%
    Leg        11.000     55.00%      55.00%  1.000     0.000  0.000  balanced
      Ham       8.000     72.73%      40.00%
      Chump     2.000     18.18%      10.00%  0.500     0.000  0.000  balanced
        Chops   1.500     75.00%       7.50%

  Finished cuts     15.500
  Trim               3.000
  Moisture loss      0.500
  Unexplained loss   1.000

  UNEXPLAINED: 1.000 is missing from "Side", which weighed 20.000.
    It gave 17.000 of cuts, 1.500 of trim and 0.500 of moisture loss.
  Still to weigh: "Loin"
  Some weight is unexplained, at a tolerance of 0.000.

  """

test "an unweighed primal is still to weigh when its parts leave a gap" with scenarios {
  with_examples(() => {
    expect report_on_side([
      "Side,20,0.5,0.5", "Loin,,1,", "Roast,5,,", "Fillet,1,,", "Leg,11,1,", "Ham,8,,",
      "Chump,2,0.5,", "Chops,1.5,,",
    ]) == CommandResult { exit_code: 1, stdout: gap_below_blank_loin }
  })
}

test "both commands refuse a plan file that names no cut" with scenarios {
  with_examples(() => {
    refused = bad_input("side.plan: the plan names no cut")
    expect report_on_side(["Side,20,,"], plan: each("", "# Sunday\n\n# Roast\n")) == refused
    expect run_command("check side.cuts side.plan") == refused
  })
}

const whole_side = """
  Cut   Weight  Of parent  Of carcass  Trim  Moisture  Gap
  Side  20.000          -     100.00%

  Finished cuts  20.000
  Trim            0.000
  Moisture loss   0.000

  All the weight is accounted for, at a tolerance of 0.000.

  """

test "a plan file that names the carcass leaves it whole" with scenarios {
  with_examples(() => {
    expect report_on_side(["Side,20,,"], plan: "Side\n") == CommandResult { stdout: whole_side }
  })
}

const short_loin_and_heavy_leg = """
  Cut          Weight  Of parent  Of carcass   Trim  Moisture     Gap
  Side         20.000          -     100.00%  0.500     0.500   0.000  balanced
    Loin        8.000     40.00%      40.00%  1.000     0.000   1.000  unexplained
      Roast     5.000     62.50%      25.00%
      Fillet    1.000     12.50%       5.00%
    Leg        11.000     55.00%      55.00%  1.000     0.000  -1.000  unexplained
      Ham       9.000     81.82%      45.00%
      Chump     2.000     18.18%      10.00%  0.500     0.000   0.000  balanced
        Chops   1.500     75.00%       7.50%

  Finished cuts       16.500
  Trim                 3.000
  Moisture loss        0.500
  Unexplained loss     1.000
  Unexplained excess  -1.000

  UNEXPLAINED: 1.000 is missing from "Loin", which weighed 8.000.
    It gave 6.000 of cuts, 1.000 of trim and 0.000 of moisture loss.
  UNEXPLAINED: 1.000 too much came out of "Leg", which weighed 11.000.
    It gave 11.000 of cuts, 1.000 of trim and 0.000 of moisture loss.
  Some weight is unexplained, at a tolerance of 0.000.

  """

test "every flagged parent gets its UNEXPLAINED lines" with scenarios {
  with_examples(() => {
    expect report_on_side([
      "Side,20,0.5,0.5", "Loin,8,1,", "Roast,5,,", "Fillet,1,,", "Leg,11,1,", "Ham,9,,",
      "Chump,2,0.5,", "Chops,1.5,,",
    ]) == CommandResult { exit_code: 1, stdout: short_loin_and_heavy_leg }
  })
}

const partly_weighed = """
  Cut          Weight  Of parent  Of carcass   Trim  Moisture    Gap
  Side         20.000          -     100.00%  0.500     0.500  0.000  balanced
    Loin        8.000     40.00%      40.00%  1.000     0.000  1.000  waiting
      Roast     6.000     75.00%      30.00%
      Fillet        -          -           -
    Leg             -          -           -  1.000     0.000
      Ham       8.000          -      40.00%
      Chump     2.000          -      10.00%  0.500     0.000  1.500  waiting
        Chops       -          -           -

  Finished cuts            14.000
  Trim                      3.000
  Moisture loss             0.500
  Left for unweighed cuts   2.500

  Still to weigh: "Fillet", "Leg", "Chops"
  Nothing is unexplained so far, at a tolerance of 0.000.

  """

test "a waiting side's closing line doesn't say that all is accounted for" with scenarios {
  with_examples(() => {
    expect report_on_side([
      "Side,20,0.5,0.5", "Loin,8,1,", "Roast,6,,", "Leg,,1,", "Ham,8,,", "Chump,2,0.5,",
    ]) == CommandResult { exit_code: 3, stdout: partly_weighed }
  })
}

test "a second trim for a cut is refused, and doesn't replace the first" with scenarios {
  with_examples(() => {
    expect report_on_side(["Side,20,0.5,0.5", "Loin,8,0.4,", "loin,,0.6,"])
      == bad_input(`side.csv: line 4: the trim of "loin" is given twice`)
  })
}

const batch_cuts = """
  muscle eye
  muscle fillet
  muscle ham

  carcass Side
    Loin
      Roast: eye
      Steaks: eye
      Fillet: fillet
    Leg: ham
  """

// Runs `batch` on a small side, given the words that follow its plan.
fn batch_of_sides(words: Str) -> CommandResult {
  write_file("side.cuts", batch_cuts)
  write_file("side.plan", "Roast\nFillet\nLeg\n")
  run_command("batch side.cuts side.plan {words}")
}

fn write_tagged(name: Str, rows: [Str]) {
  write_file(name, "carcass,cut,weight,trim,moisture\n{rows.join("\n")}\n")
}

const two_balanced = """
  Carcass  Weight  Cut yield
  A1       20.000     90.00%  balanced
  A2       40.000     90.00%  balanced

  Cut                Weighed    Mean  Of parent  Of carcass       Lowest      Highest
  Side                     2  30.000          -     100.00%            -            -
    Loin                   2  14.000     46.67%      46.67%  40.00% (A1)  50.00% (A2)
      Roast                2  11.250     80.36%      37.50%  30.00% (A1)  41.25% (A2)
      Fillet               2   1.250      8.93%       4.17%   3.75% (A2)   5.00% (A1)
    Leg                    2  14.500     48.33%      48.33%  45.00% (A2)  55.00% (A1)
  All finished cuts        2  27.000          -      90.00%  90.00% (A1)  90.00% (A1)

  Finished cuts  54.000
  Trim            5.000
  Moisture loss   1.000

  All the weight is accounted for, at a tolerance of 0.000.

  """

test "batch pools yields as sums over sums" with scenarios {
  with_examples(() => {
    write_tagged("week.csv", [
      "A1,Side,20,0.5,0.5", "A1,Loin,8,1,", "A1,Roast,6,,", "A1,Fillet,1,,", "A1,Leg,11,,",
      "A2,Side,40,1.5,0.5", "A2,Loin,20,2,", "A2,Roast,16.5,,", "A2,Fillet,1.5,,", "A2,Leg,18,,",
    ])
    expect batch_of_sides("week.csv") == CommandResult { stdout: two_balanced }
  })
}

const two_unexplained = """
  Carcass  Weight  Cut yield
  A1       20.000     90.00%  balanced
  B7       20.000     85.00%  unexplained
  B8       20.000          -  unexplained
  A2       40.000     89.50%  balanced

  Cut                Weighed    Mean  Of parent  Of carcass       Lowest      Highest
  Side                     2  30.000          -     100.00%            -            -
    Loin                   2  14.000     46.67%      46.67%  40.00% (A1)  50.00% (A2)
      Roast                2  11.250     80.36%      37.50%  30.00% (A1)  41.25% (A2)
      Fillet               2   1.250      8.93%       4.17%   3.75% (A2)   5.00% (A1)
    Leg                    2  14.400     48.00%      48.00%  44.50% (A2)  55.00% (A1)
  All finished cuts        2  26.900          -      89.67%  89.50% (A2)  90.00% (A1)

  Finished cuts            78.800
  Trim                      8.000
  Moisture loss             2.000
  Gaps within tolerance     0.200
  Left for unweighed cuts  11.000
  Unexplained loss          1.000
  Unexplained excess       -1.000

  Carcass "B7", left out of the yields:
    UNEXPLAINED: 1.000 is missing from "Loin", which weighed 8.000.
      It gave 6.000 of cuts, 1.000 of trim and 0.000 of moisture loss.
  Carcass "B8", left out of the yields:
    UNEXPLAINED: 1.000 too much came out of "Loin", which weighed 8.000.
      It gave 8.000 of cuts, 1.000 of trim and 0.000 of moisture loss.
    Still to weigh: "Leg"
  Some weight is unexplained, at a tolerance of 1.00%.

  """

test "batch leaves unexplained sides out of the yields, but not the totals" with scenarios {
  with_examples(() => {
    write_tagged("week.csv", [
      "A1,Side,20,0.5,0.5", "A1,Loin,8,1,", "A1,Roast,6,,", "A1,Fillet,1,,", "A1,Leg,11,,",
      "B7,Side,20,0.5,0.5", "B7,Loin,8,1,", "B7,Roast,5,,", "B7,Fillet,1,,", "B7,Leg,11,,",
      "B8,Side,20,0.5,0.5", "B8,Loin,8,1,", "B8,Roast,7,,", "B8,Fillet,1,,", "B8,Leg,,,",
      "A2,Side,40,1.5,0.5", "A2,Loin,20,2,", "A2,Roast,16.5,,", "A2,Fillet,1.5,,", "A2,Leg,17.8,,",
    ])
    expect batch_of_sides("week.csv --tolerance 1%")
      == CommandResult { exit_code: 1, stdout: two_unexplained }
  })
}

const four_waiting = """
  Carcass  Weight  Cut yield
  A1       20.000     90.00%  balanced
  W1       30.000     90.00%  waiting
  W2            -          -  waiting
  W3       25.000          -  waiting
  W4            -          -  waiting

  Cut                Weighed    Mean  Of parent  Of carcass       Lowest      Highest
  Side                     3  25.000          -     100.00%            -            -
    Loin                   3   9.333     40.00%      40.00%  40.00% (A1)  40.00% (A1)
      Roast                4   8.125     78.57%      32.67%  30.00% (A1)  35.00% (W1)
      Fillet               3   1.067     11.11%       4.40%   4.00% (W1)   5.00% (A1)
    Leg                    4  13.575     53.73%      53.73%  51.00% (W1)  56.00% (W3)
  All finished cuts        3  22.667          -      90.00%  90.00% (A1)  90.00% (A1)

  Finished cuts            90.000
  Trim                      7.500
  Moisture loss             1.500
  Left for unweighed cuts   1.000

  Carcass "W1":
    Still to weigh: "Loin"
  Carcass "W2":
    Still to weigh: "Side"
  Carcass "W3":
    Still to weigh: "Fillet"
  Carcass "W4":
    Still to weigh: "Side", "Loin", "Roast", "Fillet", "Leg"
  Nothing is unexplained so far, at a tolerance of 0.000.

  """

test "batch counts a waiting side wherever it has the weights" with scenarios {
  with_examples(() => {
    write_tagged("week.csv", [
      "A1,Side,20,0.5,0.5", "A1,Loin,8,1,", "A1,Roast,6,,", "A1,Fillet,1,,", "A1,Leg,11,,",
      "W1,Side,30,1,0.5", "W1,Loin,,1.5,", "W1,Roast,10.5,,", "W1,Fillet,1.2,,", "W1,Leg,15.3,,",
      "W2,Side,,1,", "W2,Loin,10,1,", "W2,Roast,8,,", "W2,Fillet,1,,", "W2,Leg,14,,",
      "W3,Side,25,0.5,0.5", "W3,Loin,10,1,", "W3,Roast,8,,", "W3,Fillet,,,", "W3,Leg,14,,",
      "W4,,,,",
    ])
    expect batch_of_sides("week.csv") == CommandResult { exit_code: 3, stdout: four_waiting }
  })
}

const scattered = """
  Carcass      Weight  Cut yield
  K9           20.000     90.00%  balanced
  k2           20.001     90.00%  balanced
  side-17.csv  32.000     90.63%  balanced

  Cut                Weighed    Mean  Of parent  Of carcass                Lowest               Highest
  Side                     3  24.000          -     100.00%                     -                     -
    Loin                   3  10.000     41.67%      41.67%           40.00% (K9)  43.75% (side-17.csv)
      Roast                3   7.834     78.33%      32.64%           30.00% (K9)  35.94% (side-17.csv)
      Fillet               3   1.000     10.00%       4.17%   3.13% (side-17.csv)            5.00% (K9)
    Leg                    3  12.833     53.47%      53.47%  51.56% (side-17.csv)           55.00% (K9)
  All finished cuts        3  21.667          -      90.28%           90.00% (K9)  90.63% (side-17.csv)

  Finished cuts  65.001
  Trim            5.500
  Moisture loss   1.500

  All the weight is accounted for, at a tolerance of 0.000.

  """

test "batch gathers a side's rows from several files" with scenarios {
  with_examples(() => {
    write_tagged("mon.csv", [
      "K9,Side,20,0.5,0.5", "k2,Side,20.001,0.5,0.5", "K9,Loin,8,,", "K2,Loin,8.001,,",
    ])
    write_file(
      "side-17.csv",
      """
        cut,weight,trim,moisture
        Side,32,1,0.5
        Loin,14,1.5,
        Roast,11.5,,
        Fillet,1,,
        Leg,16.5,,
        """,
    )
    write_file(
      "tue.csv",
      """
        cut,carcass,weight,trim
        Loin, K2 ,,1
        Roast,K2,6.001,
        Fillet,K2,1,
        Leg,K2,11,
        Loin,k9,,1
        Roast,k9,6,
        Fillet,k9,1,
        Leg,k9,11,
        """,
    )
    expect batch_of_sides("mon.csv side-17.csv tue.csv") == CommandResult { stdout: scattered }
  })
}

const none_pooled = """
  Carcass  Weight  Cut yield
  B7       20.000     85.00%  unexplained

  Cut                Weighed  Mean  Of parent  Of carcass  Lowest  Highest
  Side                     0     -          -           -       -        -
    Loin                   0     -          -           -       -        -
      Roast                0     -          -           -       -        -
      Fillet               0     -          -           -       -        -
    Leg                    0     -          -           -       -        -
  All finished cuts        0     -          -           -       -        -

  Finished cuts     17.000
  Trim               1.500
  Moisture loss      0.500
  Unexplained loss   1.000

  Carcass "B7", left out of the yields:
    UNEXPLAINED: 1.000 is missing from "Loin", which weighed 8.000.
      It gave 6.000 of cuts, 1.000 of trim and 0.000 of moisture loss.
  Some weight is unexplained, at a tolerance of 0.050.

  """

test "batch has no yields if every side is unexplained" with scenarios {
  with_examples(() => {
    write_tagged("week.csv", [
      "B7,Side,20,0.5,0.5", "B7,Loin,8,1,", "B7,Roast,5,,", "B7,Fillet,1,,", "B7,Leg,11,,",
    ])
    expect batch_of_sides("week.csv --tolerance 0.05")
      == CommandResult { exit_code: 1, stdout: none_pooled }
  })
}

test "batch refuses a reading that's given again in another file" with scenarios {
  with_examples(() => {
    write_tagged("mon.csv", ["A1,Side,20,,", "A1,Loin,8,1,"])
    write_tagged("tue.csv", ["A2,Loin,9,1,", "a1,Loin,,1,"])
    expect batch_of_sides("mon.csv tue.csv")
      == bad_input(`tue.csv: line 3: the trim of "Loin" is given twice`)
  })
}

test "batch refuses a reading with no tag" with scenarios {
  with_examples(() => {
    write_tagged("week.csv", ["A1,Side,20,0.5,0.5", ",Loin,8,1,"])
    expect batch_of_sides("week.csv")
      == bad_input("week.csv: line 3: a reading needs its carcass's tag")
  })
}

test "batch refuses a file that names no carcass" with scenarios {
  with_examples(() => {
    write_tagged("mon.csv", [
      "A1,Side,20,0.5,0.5", "A1,Loin,8,1,", "A1,Roast,6,,", "A1,Fillet,1,,", "A1,Leg,11,,",
    ])
    write_file("tue.csv", "carcass,cut,weight,trim,moisture\n")
    expect batch_of_sides("mon.csv tue.csv") == bad_input("tue.csv: the file names no carcass")
  })
}

test "batch refuses what report does, and report still refuses tags" with scenarios {
  with_examples(() => {
    words = each(
      "clash.plan side-17.csv",
      "steaks.plan missing",
      "steaks.plan pork.cuts",
      "missing side-17.csv",
    )
    alone = run_command("report pork.cuts {words}")
    expect alone.exit_code != 0 and alone.stdout.is_empty()
    expect run_command("batch pork.cuts {words}") == alone

    write_tagged("tagged", ["A1,Belly,6,,"])
    expect run_command("report pork.cuts steaks.plan tagged")
      == bad_input(`tagged: line 1: the column "carcass" isn't cut, weight, trim or moisture`)
  })
}

test "batch needs a weights file and a good tolerance" with scenarios {
  with_examples(() => {
    result = run_command("batch pork.cuts steaks.plan{each("", " side-17.csv -t 101%")}")
    expect result.exit_code == 2 and result.stdout.is_empty()
  })
}

const week = """
  Carcass      Weight  Cut yield
  side-17.csv  42.000     84.17%  unexplained
  18           40.000     86.25%  balanced
  19           45.000          -  waiting

  Cut                   Weighed    Mean  Of parent  Of carcass       Lowest      Highest
  Pork side                   2  42.500          -     100.00%            -            -
    Shoulder                  2  10.750     25.29%      25.29%  25.00% (18)  25.56% (19)
    Belly                     2   6.100     14.35%      14.35%  14.00% (19)  14.75% (18)
    Loin                      2  10.400     24.47%      24.47%  24.00% (18)  24.89% (19)
      Rack                    2   3.650     35.10%       8.59%   8.50% (18)   8.67% (19)
      Loin steaks             2   4.350     41.83%      10.24%  10.00% (18)  10.44% (19)
      Whole tenderloin        2   0.550      5.29%       1.29%   1.25% (18)   1.33% (19)
    Leg                       2  12.750     30.00%      30.00%  29.56% (19)  30.50% (18)
      Ham                     2   8.950     70.20%      21.06%  20.67% (19)  21.50% (18)
      Rump roast              1   2.100     17.21%       5.25%   5.25% (18)   5.25% (18)
  All finished cuts           1  34.500          -      86.25%  86.25% (18)  86.25% (18)

  Finished cuts            106.150
  Trim                      15.500
  Moisture loss              2.300
  Gaps within tolerance      0.100
  Left for unweighed cuts    2.300
  Unexplained loss           0.650

  Carcass "side-17.csv", left out of the yields:
    UNEXPLAINED: 0.650 is missing from "Loin", which weighed 10.200.
      It gave 7.750 of cuts, 1.700 of trim and 0.100 of moisture loss.
    Still to weigh: "Leg"
  Carcass "19":
    Still to weigh: "Rump roast"
  Some weight is unexplained, at a tolerance of 0.50%.

  """

test "batch prints what README.md shows" with scenarios {
  with_examples(() => {
    expect run_command("batch pork.cuts steaks.plan side-17.csv week.csv --tolerance 0.5%")
      == CommandResult { exit_code: 1, stdout: week }
  })
}

// Reports on a small side with a price list, given the rows of its weights file.
fn priced_side(plan: Str, rows: [Str], prices: Str, options: Str = "") -> CommandResult {
  write_file("side.cuts", batch_cuts)
  write_file("side.plan", plan)
  write_file("side.csv", "cut,weight,trim,moisture\n{rows.join("\n")}\n")
  write_file("prices.csv", prices)
  run_command("report side.cuts side.plan side.csv --prices prices.csv{options}")
}

// Reports on a balanced side that's cut into a roast, a fillet and a leg.
fn priced_roast(prices: Str) -> CommandResult {
  rows: List<Str> = ["Side,20,0.5,0.5", "Loin,8,1,", "Roast,6,,", "Fillet,1,,", "Leg,11,,"]
  priced_side("Roast\nFillet\nLeg\n", rows, prices)
}

const all_priced = """
  Cut         Weight  Of parent  Of carcass   Trim  Moisture    Gap
  Side        20.000          -     100.00%  0.500     0.500  0.000  balanced
    Loin       8.000     40.00%      40.00%  1.000     0.000  0.000  balanced
      Roast    6.000     75.00%      30.00%
      Fillet   1.000     12.50%       5.00%
    Leg       11.000     55.00%      55.00%

  Priced cuts    18.000
  Unpriced cuts   0.000
  Trim            1.500
  Moisture loss   0.500

  Value: 184.89

  All the weight is accounted for, at a tolerance of 0.000.

  """

test "report values a side, and passes over a price outside the plan" with scenarios {
  with_examples(() => {
    expect priced_roast("cut,price\nRoast,12.50\nSteaks,15\nFillet,22\nLeg,7.99\n")
      == CommandResult { stdout: all_priced }
  })
}

const whole_primals = """
  Cut     Weight  Of parent  Of carcass   Trim  Moisture    Gap
  Side    20.000          -     100.00%  0.500     0.500  0.000  balanced
    Loin   8.000     40.00%      40.00%
    Leg   11.000     55.00%      55.00%

  Priced cuts    19.000
  Unpriced cuts   0.000
  Trim            0.500
  Moisture loss   0.500

  Value: 78.00

  All the weight is accounted for, at a tolerance of 0.000.

  """

test "a primal that's left whole has its price, and 0 is a price" with scenarios {
  with_examples(() => {
    rows: List<Str> = ["Side,20,0.5,0.5", "Loin,8,,", "Leg,11,,"]
    prices = "Price,Cut\r\n9.75, LOIN \r\n12.50,Roast\r\n0,leg\r\n"
    expect priced_side("Loin\nLeg\n", rows, prices) == CommandResult { stdout: whole_primals }
  })
}

const valued_with_gap = """
  Cut         Weight  Of parent  Of carcass   Trim  Moisture    Gap
  Side        20.000          -     100.00%  0.500     0.500  0.002  balanced
    Loin       8.000     40.00%      40.00%  1.100     0.000  0.397  unexplained
      Steaks   5.502     68.78%      27.51%
      Fillet   1.001     12.51%       5.01%
    Leg       10.998     54.99%      54.99%

  Priced cuts             6.503
  Unpriced cuts          10.998
  Trim                    1.600
  Moisture loss           0.500
  Gaps within tolerance   0.002
  Unexplained loss        0.397

  Value: 12.01
  No price: "Leg"

  UNEXPLAINED: 0.397 is missing from "Loin", which weighed 8.000.
    It gave 6.503 of cuts, 1.100 of trim and 0.000 of moisture loss.
  Some weight is unexplained, at a tolerance of 0.050.

  """

test "a side with unexplained weight still gets its value" with scenarios {
  with_examples(() => {
    rows: List<Str> = [
      "Side,20,0.5,0.5", "Loin,8,1.1,", "Steaks,5.502,,", "Fillet,1.001,,", "Leg,10.998,,",
    ]
    prices = "cut,price\nSteaks,2\nFillet,1\nLeg,\n"
    expect priced_side("Steaks\nFillet\nLeg\n", rows, prices, " --tolerance 0.05")
      == CommandResult { exit_code: 1, stdout: valued_with_gap }
  })
}

const priced_but_unweighed = """
  Cut         Weight  Of parent  Of carcass   Trim  Moisture    Gap
  Side        20.000          -     100.00%  0.500     0.500  0.000  balanced
    Loin       8.000     40.00%      40.00%  1.000     0.000  1.000  waiting
      Roast    6.000     75.00%      30.00%
      Fillet       -          -           -
    Leg       11.000     55.00%      55.00%

  Priced cuts              17.000
  Unpriced cuts             0.000
  Trim                      1.500
  Moisture loss             0.500
  Left for unweighed cuts   1.000

  Value: -

  Still to weigh: "Fillet"
  Nothing is unexplained so far, at a tolerance of 0.000.

  """

test "there's no value until every priced cut is weighed" with scenarios {
  with_examples(() => {
    rows: List<Str> = ["Side,20,0.5,0.5", "Loin,8,1,", "Roast,6,,", "Leg,11,,"]
    prices = "cut,price\nRoast,12.50\nFillet,22\nLeg,7.99\n"
    expect priced_side("Roast\nFillet\nLeg\n", rows, prices)
      == CommandResult { exit_code: 3, stdout: priced_but_unweighed }
  })
}

const unpriced_and_unweighed = """
  Cut         Weight  Of parent  Of carcass   Trim  Moisture    Gap
  Side        20.000          -     100.00%  0.500     0.500  2.000  waiting
    Loin           -          -           -  0.000     0.000
      Roast    6.000          -      30.00%
      Fillet       -          -           -
    Leg       11.000     55.00%      55.00%

  Priced cuts               6.000
  Unpriced cuts            11.000
  Trim                      0.500
  Moisture loss             0.500
  Left for unweighed cuts   2.000

  Value: 75.00
  No price: "Fillet", "Leg"

  Still to weigh: "Loin", "Fillet"
  Nothing is unexplained so far, at a tolerance of 0.000.

  """

test "the value doesn't wait for a cut that has no price" with scenarios {
  with_examples(() => {
    rows: List<Str> = ["Side,20,0.5,0.5", "Roast,6,,", "Leg,11,,"]
    prices = "cut,price\nRoast,12.50\n"
    expect priced_side("Roast\nFillet\nLeg\n", rows, prices)
      == CommandResult { exit_code: 3, stdout: unpriced_and_unweighed }
  })
}

const heaviest_side = """
  Cut         Weight  Of parent  Of carcass  Trim  Moisture  Gap
  Side  99999999.999          -     100.00%

  Priced cuts    99999999.999
  Unpriced cuts         0.000
  Trim                  0.000
  Moisture loss         0.000

  Value: 1234567890087654.32

  All the weight is accounted for, at a tolerance of 0.000.

  """

test "the value is exact at a weight near the limit" with scenarios {
  with_examples(() => {
    rows: List<Str> = ["Side,99999999.999,,"]
    prices = "cut,price\nSide,12345678.901\n"
    expect priced_side("Side\n", rows, prices) == CommandResult { stdout: heaviest_side }
  })
}

test "a price for a cut that's broken down doesn't count its meat twice" with scenarios {
  with_examples(() => {
    parent = each("Loin", "Side")
    expect priced_roast("cut,price\n{parent},9.75\nRoast,12.50\nFillet,22\nLeg,7.99\n")
      == CommandResult { stdout: all_priced }
  })
}

test "a bad price list is refused by its line, even for a cut outside the plan" with scenarios {
  with_examples(() => {
    expect priced_roast("cut,price\nRoast,12.50\nSteaks,15\nsteaks,15\n")
      == bad_input(`prices.csv: line 4: the price of "steaks" is given twice`)
    expect priced_roast("cut,price\nRoast,12.50\nFilet,22\n")
      == bad_input(`prices.csv: line 3: there is no cut called "Filet"`)
    expect priced_roast("cut,price\nSteaks,-1\n") == bad_input(
      `prices.csv: line 2: "-1" isn't a number from 0 to 100000000 with at most three decimal places`
    )
    expect priced_roast("cut,cost\nRoast,12.50\n")
      == bad_input("prices.csv: line 1: expected a header with just cut and price")
    expect run_command("report side.cuts side.plan side.csv --prices x")
      == bad_input("x: no such file or folder")
  })
}

test "check and batch don't take prices" with scenarios {
  with_examples(() => {
    write_file("prices.csv", "cut,price\nHam,8\n")
    words = each("check pork.cuts steaks.plan", "batch pork.cuts steaks.plan side-17.csv")
    expect run_command("{words} --prices prices.csv")
      == bad_input("unknown option --prices (see --help)")
  })
}

type SideCut = side | loin | roast | steaks | fillet | leg

test "prices change only the cuts' totals, and add a paragraph" (
  prices: Map<SideCut, butchery.Price>,
) with scenarios {
  with_examples(() => {
    // The side is balanced, short, heavy or waiting.
    roast = "Roast,{each("6", "5", "7", "")},,"
    rows: List<Str> = ["Side,20,0.5,0.5", "Loin,8,1,", roast, "Fillet,1,,", "Leg,11,,"]
    list = "cut,price\n" + prices.map((cut, price) => "{cut.name},{price}\n").join("")
    priced = priced_side("Roast\nFillet\nLeg\n", rows, list)
    plain = run_command("report side.cuts side.plan side.csv")
    expect priced.exit_code == plain.exit_code and priced.stderr.is_empty()

    [yields, totals, findings] = plain.stdout.split_text("\n\n") else panic("it has three parts")
    [priced_yields, priced_totals, _, priced_findings] =
      priced.stdout.split_text("\n\n") else panic("it has four parts")
    expect priced_yields == yields and priced_findings == findings
    expect priced_totals.lines()[2..].map(line => line.words().list())
      == totals.lines()[1..].map(line => line.words().list())
  })
}

const side_17_value = """
  Priced cuts            33.150
  Unpriced cuts           2.200
  Trim                    5.100
  Moisture loss           0.800
  Gaps within tolerance   0.100
  Unexplained loss        0.650

  Value: 310.41
  No price: "Rump roast"

  """

test "report prints the value that README.md shows" with scenarios {
  with_examples(() => {
    result =
      run_command("report pork.cuts steaks.plan side-17.csv --tolerance 0.5% --prices prices.csv")
    expect result.exit_code == 1 and result.stdout.contains("\n\n{side_17_value}\nUNEXPLAINED")
  })
}

fn check_files(cuts: Str, plan: Str) -> CommandResult {
  write_file("side.cuts", cuts)
  write_file("side.plan", plan)
  run_command("check side.cuts side.plan")
}

test "a stray space before a cut is refused, and doesn't hide a clash" with scenarios {
  with_examples(() => {
    advice = "the indent doesn't line up with the cuts above it: indent a cut by one step more "
      + "than its parent, where the step is the first cut's indent"
    expect check_files(
      "muscle eye\ncarcass Loin\n  Roast: eye\n   Steaks: eye\n",
      "Roast\nSteaks\n",
    ) == bad_input("side.cuts: line 4: {advice}")
    expect check_files(batch_cuts.replace("Steaks", " Steaks"), "Roast\nSteaks\nLeg\n")
      == bad_input("side.cuts: line 8: {advice}")
  })
}

test "a muscle that's indented below another is refused, and isn't separate meat" with scenarios {
  with_examples(() => {
    cuts = "muscle loin\n  muscle eye\ncarcass Side\n  Roast: loin\n  Steaks: eye\n"
    expect check_files(cuts, "Roast\nSteaks\n") == bad_input(
      `side.cuts: line 2: a muscle can't be indented: its portions go after its colon, as in "muscle loin: eye, tail"`
    )
  })
}

test "a numbered cut with a space after its # is refused, even as a plan's only line"
    with scenarios {
  with_examples(() => {
    cuts = "muscle eye\ncarcass Side\n  #109 Rib: eye\n  Steaks: eye\n"
    expect check_files(cuts, each("# 109 Rib\nSteaks\n", "#  109 rib\nSteaks\n", "# 109 Rib"))
      == bad_input(
        `side.plan: "#109 Rib" has a space after its #: remove the space to choose that cut, or add another # to leave it out`
      )
  })
}

test "other comments in a plan stay comments" with scenarios {
  with_examples(() => {
    cuts = """
        # Beef
      muscle eye
      muscle round
      carcass Side
          Rib
           # Two ways to cut it
              #109 Rib: eye
              Steaks: eye
                  Thin steaks: eye
          Round: round
      """
    plan = "# 12 sides today\n# #109 Rib\n## 109 Rib\n# Steaks\n  Thin steaks\nRound\n"
    expect check_files(cuts, plan) == CommandResult { stdout: "No two cuts claim the same meat.\n" }
  })
}

test "ditto marks for a tag are refused, and don't lose a weight" with scenarios {
  with_examples(() => {
    write_file("week.csv", "carcass,cut,weight\nA1,Side,20\n\",Loin,10\n\",Roast,5\n")
    expect batch_of_sides("week.csv") == bad_input(
      "week.csv: line 3: the carcass cell runs over more than one line: write each row's tag on "
        + "one line, and not as a ditto mark"
    )
  })
}

test "ditto marks for a cut are refused, and don't lose a trim" with scenarios {
  with_examples(() => {
    expect report_on_side(["Loin,8,,", "\",,1,", "\",,,"]) == bad_input(
      "side.csv: line 3: the row runs over more than one line: write each cell out, with no "
        + "ditto marks"
    )
  })
}

test "a second price list is refused, and doesn't replace the first" with scenarios {
  with_examples(() => {
    write_file("specials.csv", "cut,price\nLeg,4\n")
    rows: List<Str> = ["Side,20,,", "Loin,10,,", "Roast,9,,", "Fillet,1,,", "Leg,10,,"]
    main_list = "cut,price\nRoast,10\nLeg,5\n"
    expect priced_side("Roast\nFillet\nLeg\n", rows, main_list, " --prices specials.csv")
      == bad_input("--prices was given twice (see --help)")
  })
}

test "a second tolerance is refused, however each is written" with scenarios {
  with_examples(() => {
    spellings: List<Str> = ["-t ", "-t", "--tolerance ", "--tolerance="]
    (first, second) = ("{each(spellings)}0", "{each(spellings)}{each("0", "5")}")
    result =
      run_command("{each("report", "batch")} pork.cuts {first} steaks.plan side-17.csv {second}")
    expect result == bad_input("--tolerance was given twice (see --help)")
  })
}

const tabbed_cuts = "muscle eye: rib end, center\nmuscle fillet: head, tail\nmuscle rump\n\n"
  + "carcass Side\n\tLoin\n\t\tRack: eye/rib end\n\t\tFillet: fillet\n"
  + "\tLeg\n\t\tChump: rump, fillet/head\n\t\t\tRump steaks: rump\n"

test "a cut that's only made on the way to another is named in its clash" with scenarios {
  with_examples(() => {
    clash = `"Fillet" and "Chump" both claim fillet/head`
    expect check_files(tabbed_cuts, "Fillet\nRump steaks\n")
      == CommandResult { exit_code: 1, stderr: "cutyield: the plan is refused:\n  {clash}\n" }
  })
}

test "meat is unused if only a broken-down cut claims it" with scenarios {
  with_examples(() => {
    unused = "No finished cut uses: eye/center, fillet/head, fillet/tail\n"
    expect check_files(tabbed_cuts, "Rack\nRump steaks\nrack\n")
      == CommandResult { stdout: "No two cuts claim the same meat.\n{unused}" }
  })
}

test "a cut can't use meat that its parent doesn't have" with scenarios {
  with_examples(() => {
    cuts = "muscle eye\nmuscle ham\ncarcass Side\n  Leg: ham\n    Steaks: eye\n"
    expect check_files(cuts, "Leg\n")
      == bad_input(`side.cuts: line 5: "Steaks" uses eye, which isn't in "Leg"`)
  })
}

const gaps_at_the_edge = """
  Cut         Weight  Of parent  Of carcass   Trim  Moisture    Gap
  Side        20.000          -     100.00%  0.500     0.300  0.200  balanced
    Loin       8.000     40.00%      40.00%  1.000     0.000  0.081  unexplained
      Roast    5.919     73.99%      29.60%
      Fillet   1.000     12.50%       5.00%
    Leg       11.000     55.00%      55.00%

  Finished cuts          17.919
  Trim                    1.500
  Moisture loss           0.300
  Gaps within tolerance   0.200
  Unexplained loss        0.081

  UNEXPLAINED: 0.081 is missing from "Loin", which weighed 8.000.
    It gave 6.919 of cuts, 1.000 of trim and 0.000 of moisture loss.
  Some weight is unexplained, at a tolerance of 1.00%.

  """

test "a percentage is of each parent, and covers a gap that equals it" with scenarios {
  with_examples(() => {
    write_file("side.cuts", batch_cuts)
    write_file("side.plan", "Roast\nFillet\nLeg\n")
    rows = "Side,20,0.5,0.3\nLoin,8,1,\nRoast,5.919,,\nFillet,1,,\nLeg,11,,\n"
    write_file("side.csv", "cut,weight,trim,moisture\n{rows}")
    expect run_command("report side.cuts side.plan side.csv -t 1%")
      == CommandResult { exit_code: 1, stdout: gaps_at_the_edge }
  })
}

test "a finished cut may have a trim or moisture of 0, but no more" with scenarios {
  with_examples(() => {
    write_file("side.cuts", batch_cuts)
    write_file("side.plan", "Roast\nFillet\nLeg\n")
    write_file("side.csv", "cut,weight,trim,moisture\nSide,20,0.5,0.5\nRoast,6,0,0\nLeg,11,,0.2\n")
    expect run_command("report side.cuts side.plan side.csv") == bad_input(
      `side.csv: line 4: "Leg" isn't broken down in this plan, so it has no moisture of its own`
    )
  })
}

const unpriced_roast = """
  Cut         Weight  Of parent  Of carcass   Trim  Moisture    Gap
  Side        20.000          -     100.00%  0.500     0.500  0.000  balanced
    Loin       8.000     40.00%      40.00%  1.000     0.000  0.000  balanced
      Roast    6.000     75.00%      30.00%
      Fillet   1.000     12.50%       5.00%
    Leg       11.000     55.00%      55.00%

  Priced cuts    12.000
  Unpriced cuts   6.000
  Trim            1.500
  Moisture loss   0.500

  Value: 77.00
  No price: "Roast"

  All the weight is accounted for, at a tolerance of 0.000.

  """

test "a cut doesn't inherit its parent's price" with scenarios {
  with_examples(() => {
    expect priced_roast("cut,price\nLoin,10\nFillet,22\nLeg,5\n")
      == CommandResult { stdout: unpriced_roast }
  })
}

const one_weightless = """
  Carcass  Weight  Cut yield
  Z         0.000          -  balanced
  A        20.000    100.00%  balanced

  Cut                Weighed    Mean  Of parent  Of carcass       Lowest      Highest
  Side                     2  10.000          -     100.00%            -            -
    Loin                   2   4.000     40.00%      40.00%   40.00% (A)   40.00% (A)
    Leg                    2   6.000     60.00%      60.00%   60.00% (A)   60.00% (A)
  All finished cuts        2  10.000          -     100.00%  100.00% (A)  100.00% (A)

  Finished cuts  20.000
  Trim            0.000
  Moisture loss   0.000

  All the weight is accounted for, at a tolerance of 0.000.

  """

test "a side that weighs 0 counts in the means, but not in the yields" with scenarios {
  with_examples(() => {
    write_file("side.cuts", batch_cuts)
    write_file("side.plan", "Loin\nLeg\n")
    write_file(
      "week.csv",
      "carcass,cut,weight\nZ,Side,0\nZ,Loin,0\nZ,Leg,0\nA,Side,20\nA,Loin,8\nA,Leg,12\n",
    )
    expect run_command("batch side.cuts side.plan week.csv")
      == CommandResult { stdout: one_weightless }
  })
}
