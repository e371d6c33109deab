// Tests `report` without prices.
import server/scenarios { CommandResult, run_command, write_file }
import ../main { example, with_empty_folder, with_examples }
import ./helpers { bad_input, chump_side, clash_plan_refusal, roast_side }

// Yields, gaps and the tolerance.

const side_17 = """
  Cut                   Weight  Of parent  Of carcass   Trim  Moisture    Gap
  Pork side             42.000          -     100.00%  1.900     0.600  0.100  balanced
    Shoulder            10.400     24.76%      24.76%
    Belly                6.100     14.52%      14.52%
    Loin                10.200     24.29%      24.29%  1.700     0.100  0.650  unexplained
      Rack               3.300     32.35%       7.86%
      Loin steaks        3.900     38.24%       9.29%
      Whole tenderloin   0.550      5.39%       1.31%
    Leg                      -          -           -  1.500     0.100
      Ham                8.900          -      21.19%
      Rump roast         2.200          -       5.24%

  Finished cuts          35.350
  Trim                    5.100
  Moisture loss           0.800
  Gaps within tolerance   0.100
  Unexplained loss        0.650

  UNEXPLAINED: 0.650 is missing from "Loin", which weighed 10.200.
    It gave 7.750 of cuts, 1.700 of trim and 0.100 of moisture loss.
  Still to weigh: "Leg"
  Some weight is unexplained, at a tolerance of 0.50%.

  """

test "report shows yields, totals and the gap in the loin" with scenarios {
  with_examples(() => {
    expect run_command("report pork.cuts steaks.plan side-17.csv --tolerance 0.5%")
      == CommandResult { exit_code: 1, stdout: side_17 }
  })
}

const whole_side = """
  Cut   Weight  Of parent  Of carcass  Trim  Moisture  Gap
  Side  20.000          -     100.00%

  Finished cuts  20.000
  Trim            0.000
  Moisture loss   0.000

  All the weight is accounted for, at a tolerance of 0.000.

  """

test "a plan file that names the carcass leaves it whole" with scenarios {
  with_empty_folder(() => {
    expect chump_side.with_plan("Side\n").report(["Side,20,,"])
      == CommandResult { stdout: whole_side }
  })
}

const short_loin_and_heavy_leg = """
  Cut          Weight  Of parent  Of carcass   Trim  Moisture     Gap
  Side         20.000          -     100.00%  0.500     0.500   0.000  balanced
    Loin        8.000     40.00%      40.00%  1.000     0.000   1.000  unexplained
      Roast     5.000     62.50%      25.00%
      Fillet    1.000     12.50%       5.00%
    Leg        11.000     55.00%      55.00%  1.000     0.000  -1.000  unexplained
      Ham       9.000     81.82%      45.00%
      Chump     2.000     18.18%      10.00%  0.500     0.000   0.000  balanced
        Chops   1.500     75.00%       7.50%

  Finished cuts       16.500
  Trim                 3.000
  Moisture loss        0.500
  Unexplained loss     1.000
  Unexplained excess  -1.000

  UNEXPLAINED: 1.000 is missing from "Loin", which weighed 8.000.
    It gave 6.000 of cuts, 1.000 of trim and 0.000 of moisture loss.
  UNEXPLAINED: 1.000 too much came out of "Leg", which weighed 11.000.
    It gave 11.000 of cuts, 1.000 of trim and 0.000 of moisture loss.
  Some weight is unexplained, at a tolerance of 0.000.

  """

test "every flagged parent gets its UNEXPLAINED lines" with scenarios {
  with_empty_folder(() => {
    expect chump_side.report([
      "Side,20,0.5,0.5", "Loin,8,1,", "Roast,5,,", "Fillet,1,,", "Leg,11,1,", "Ham,9,,",
      "Chump,2,0.5,", "Chops,1.5,,",
    ]) == CommandResult { exit_code: 1, stdout: short_loin_and_heavy_leg }
  })
}

test "report only succeeds if the tolerance covers every gap" with scenarios {
  with_examples(() => {
    expect run_command("report pork.cuts steaks.plan side-17.csv -t 0.649").exit_code == 1
    expect run_command("report pork.cuts steaks.plan side-17.csv -t 0.65").exit_code == 3

    write_file("weighed", example("side-17.csv").replace("Leg,,", "Leg,12.7,"))
    expect run_command("report pork.cuts steaks.plan weighed -t 0.649").exit_code == 1
    covered = run_command("report pork.cuts steaks.plan weighed -t 0.65")
    expect covered.exit_code == 0
    expect covered.stdout.ends_with(
      "\n\nAll the weight is accounted for, at a tolerance of 0.650.\n"
    )
  })
}

const gaps_at_the_edge = """
  Cut         Weight  Of parent  Of carcass   Trim  Moisture    Gap
  Side        20.000          -     100.00%  0.500     0.300  0.200  balanced
    Loin       8.000     40.00%      40.00%  1.000     0.000  0.081  unexplained
      Roast    5.919     73.99%      29.60%
      Fillet   1.000     12.50%       5.00%
    Leg       11.000     55.00%      55.00%

  Finished cuts          17.919
  Trim                    1.500
  Moisture loss           0.300
  Gaps within tolerance   0.200
  Unexplained loss        0.081

  UNEXPLAINED: 0.081 is missing from "Loin", which weighed 8.000.
    It gave 6.919 of cuts, 1.000 of trim and 0.000 of moisture loss.
  Some weight is unexplained, at a tolerance of 1.00%.

  """

test "a percentage is of each parent, and covers a gap that equals it" with scenarios {
  with_empty_folder(() => {
    rows: List<Text> = ["Side,20,0.5,0.3", "Loin,8,1,", "Roast,5.919,,", "Fillet,1,,", "Leg,11,,"]
    expect roast_side.report(rows, "-t 1%")
      == CommandResult { exit_code: 1, stdout: gaps_at_the_edge }
  })
}

// Partly weighed sides.

test "report says what's still to weigh, and flags an excess without waiting for it"
    with scenarios {
  with_examples(() => {
    write_file("plan", "Shoulder\nBelly")
    write_file("light", "cut,weight\nPork side,40\nBelly,6")
    light = run_command("report pork.cuts plan light")
    expect light.exit_code == 3
    expect light.stdout.contains(
      "Left for unweighed cuts  34.000\n\nStill to weigh: \"Shoulder\"\n"
    )

    write_file("heavy", "cut,weight\nPork side,40\nBelly,40.001")
    heavy = run_command("report pork.cuts plan heavy")
    expect heavy.exit_code == 1
    expect heavy.stdout.contains(
      "Unexplained excess  -0.001\n\nUNEXPLAINED: 0.001 too much came out of"
    )
  })
}

const blank_loin = """
  Cut                   Weight  Of parent  Of carcass   Trim  Moisture    Gap
  Pork side             42.000          -     100.00%  1.900     0.600  0.750  balanced
    Shoulder            10.400     24.76%      24.76%
    Belly                6.100     14.52%      14.52%
    Loin                     -          -           -  1.700     0.100
      Rack               3.300          -       7.86%
      Loin steaks        3.900          -       9.29%
      Whole tenderloin   0.550          -       1.31%
    Leg                      -          -           -  1.500     0.100
      Ham                8.900          -      21.19%
      Rump roast         2.200          -       5.24%

  Finished cuts          35.350
  Trim                    5.100
  Moisture loss           0.800
  Gaps within tolerance   0.750

  Still to weigh: "Loin", "Leg"
  Nothing is unexplained so far, at a tolerance of 2.00%.

  """

test "blanking the weight of a short loin doesn't clear the side" with scenarios {
  with_examples(() => {
    expect run_command("report pork.cuts steaks.plan side-17.csv --tolerance 2%").exit_code == 1
    write_file("blank", example("side-17.csv").replace("Loin,10.2,", "Loin,,"))
    expect run_command("report pork.cuts steaks.plan blank --tolerance 2%")
      == CommandResult { exit_code: 3, stdout: blank_loin }
  })
}

const blank_chump = """
  Cut          Weight  Of parent  Of carcass   Trim  Moisture    Gap
  Side         20.000          -     100.00%  0.500     0.500  0.000  balanced
    Loin        8.000     40.00%      40.00%  1.000     0.000  0.000  balanced
      Roast     6.000     75.00%      30.00%
      Fillet    1.000     12.50%       5.00%
    Leg        11.000     55.00%      55.00%  1.000     0.000  0.000  balanced
      Ham       8.000     72.73%      40.00%
      Chump         -          -           -  0.500     0.000
        Chops   1.500          -       7.50%

  Finished cuts  16.500
  Trim            3.000
  Moisture loss   0.500

  Still to weigh: "Chump"
  Nothing is unexplained so far, at a tolerance of 0.000.

  """

test "a side waits for a parent at any depth, though every row balances" with scenarios {
  with_empty_folder(() => {
    expect chump_side.report([
      "Side,20,0.5,0.5", "Loin,8,1,", "Roast,6,,", "Fillet,1,,", "Leg,11,1,", "Ham,8,,",
      "Chump,,0.5,", "Chops,1.5,,",
    ]) == CommandResult { exit_code: 3, stdout: blank_chump }
  })
}

const gap_below_blank_loin = """
  Cut          Weight  Of parent  Of carcass   Trim  Moisture    Gap
  Side         20.000          -     100.00%  0.500     0.500  1.000  unexplained
    Loin            -          -           -  1.000     0.000
      Roast     5.000          -      25.00%
      Fillet    1.000          -       5.00%
    Leg        11.000     55.00%      55.00%  1.000     0.000  0.000  balanced
      Ham       8.000     72.73%      40.00%
      Chump     2.000     18.18%      10.00%  0.500     0.000  0.000  balanced
        Chops   1.500     75.00%       7.50%

  Finished cuts     15.500
  Trim               3.000
  Moisture loss      0.500
  Unexplained loss   1.000

  UNEXPLAINED: 1.000 is missing from "Side", which weighed 20.000.
    It gave 17.000 of cuts, 1.500 of trim and 0.500 of moisture loss.
  Still to weigh: "Loin"
  Some weight is unexplained, at a tolerance of 0.000.

  """

test "an unweighed primal is still to weigh when its parts leave a gap" with scenarios {
  with_empty_folder(() => {
    expect chump_side.report([
      "Side,20,0.5,0.5", "Loin,,1,", "Roast,5,,", "Fillet,1,,", "Leg,11,1,", "Ham,8,,",
      "Chump,2,0.5,", "Chops,1.5,,",
    ]) == CommandResult { exit_code: 1, stdout: gap_below_blank_loin }
  })
}

const partly_weighed = """
  Cut          Weight  Of parent  Of carcass   Trim  Moisture    Gap
  Side         20.000          -     100.00%  0.500     0.500  0.000  balanced
    Loin        8.000     40.00%      40.00%  1.000     0.000  1.000  waiting
      Roast     6.000     75.00%      30.00%
      Fillet        -          -           -
    Leg             -          -           -  1.000     0.000
      Ham       8.000          -      40.00%
      Chump     2.000          -      10.00%  0.500     0.000  1.500  waiting
        Chops       -          -           -

  Finished cuts            14.000
  Trim                      3.000
  Moisture loss             0.500
  Left for unweighed cuts   2.500

  Still to weigh: "Fillet", "Leg", "Chops"
  Nothing is unexplained so far, at a tolerance of 0.000.

  """

test "a waiting side's closing line doesn't say that all is accounted for" with scenarios {
  with_empty_folder(() => {
    expect chump_side.report([
      "Side,20,0.5,0.5", "Loin,8,1,", "Roast,6,,", "Leg,,1,", "Ham,8,,", "Chump,2,0.5,",
    ]) == CommandResult { exit_code: 3, stdout: partly_weighed }
  })
}

// Refusals.

test "there's no report for a refused plan, a stray weight or a bad tolerance" with scenarios {
  with_examples(() => {
    expect run_command("report pork.cuts clash.plan side-17.csv") == clash_plan_refusal()
    write_file("stray", "cut,weight\nLoin roast,7")
    expect run_command("report pork.cuts steaks.plan stray")
      == bad_input(`stray: line 2: "Loin roast" isn't in the plan`)
    expect run_command("report pork.cuts steaks.plan side-17.csv -t 101%").exit_code == 2
  })
}

test "a finished cut may have a trim or moisture of 0, but no more" with scenarios {
  with_empty_folder(() => {
    expect roast_side.report(["Side,20,0.5,0.5", "Roast,6,0,0", "Leg,11,,0.2"]) == bad_input(
      `side.csv: line 4: "Leg" isn't broken down in this plan, so it has no moisture of its own`
    )
  })
}

test "a second trim for a cut is refused, and doesn't replace the first" with scenarios {
  with_empty_folder(() => {
    expect chump_side.report(["Side,20,0.5,0.5", "Loin,8,0.4,", "loin,,0.6,"])
      == bad_input(`side.csv: line 4: the trim of "loin" is given twice`)
  })
}

test "ditto marks for a cut are refused, and don't lose a trim" with scenarios {
  with_empty_folder(() => {
    expect chump_side.report(["Loin,8,,", "\",,1,", "\",,,"]) == bad_input(
      "side.csv: line 3: the row runs over more than one line: write each cell out, with no "
        + "ditto marks"
    )
  })
}
