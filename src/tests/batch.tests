// Tests `batch`.
import server/scenarios { CommandResult, run_command, write_file }
import ../main { example, with_empty_folder, with_examples }
import ./helpers { bad_input, balanced_rows, roast_side, rows_with_roast }

fn tagged(tag: Str, rows: [Text]) -> List<Text> { rows.map(row => "{tag},{row}") }

fn write_tagged(name: Str, rows: [Text]) {
  write_file(name, "carcass,cut,weight,trim,moisture\n{rows.join("\n")}\n")
}

// Pooled yields.

const week = """
  Carcass               Weight  Cut yield
  examples/side-17.csv  42.000     84.17%  unexplained
  18                    40.000     86.25%  balanced
  19                    45.000          -  waiting

  Cut                   Weighed    Mean  Of parent  Of carcass       Lowest      Highest
  Pork side                   2  42.500          -     100.00%            -            -
    Shoulder                  2  10.750     25.29%      25.29%  25.00% (18)  25.56% (19)
    Belly                     2   6.100     14.35%      14.35%  14.00% (19)  14.75% (18)
    Loin                      2  10.400     24.47%      24.47%  24.00% (18)  24.89% (19)
      Rack                    2   3.650     35.10%       8.59%   8.50% (18)   8.67% (19)
      Loin steaks             2   4.350     41.83%      10.24%  10.00% (18)  10.44% (19)
      Whole tenderloin        2   0.550      5.29%       1.29%   1.25% (18)   1.33% (19)
    Leg                       2  12.750     30.00%      30.00%  29.56% (19)  30.50% (18)
      Ham                     2   8.950     70.20%      21.06%  20.67% (19)  21.50% (18)
      Rump roast              1   2.100     17.21%       5.25%   5.25% (18)   5.25% (18)
  All finished cuts           1  34.500          -      86.25%  86.25% (18)  86.25% (18)

  Finished cuts            106.150
  Trim                      15.500
  Moisture loss              2.300
  Gaps within tolerance      0.100
  Left for unweighed cuts    2.300
  Unexplained loss           0.650

  Carcass "examples/side-17.csv", left out of the yields:
    UNEXPLAINED: 0.650 is missing from "Loin", which weighed 10.200.
      It gave 7.750 of cuts, 1.700 of trim and 0.100 of moisture loss.
    Still to weigh: "Leg"
  Carcass "19":
    Still to weigh: "Rump roast"
  Some weight is unexplained, at a tolerance of 0.50%.

  """

test "batch prints what README.md shows" with scenarios {
  with_examples(() => {
    write_file("examples/side-17.csv", example("side-17.csv"))
    expect run_command("batch pork.cuts steaks.plan examples/side-17.csv week.csv --tolerance 0.5%")
      == CommandResult { exit_code: 1, stdout: week }
  })
}

const two_balanced = """
  Carcass  Weight  Cut yield
  A1       20.000     90.00%  balanced
  A2       40.000     90.00%  balanced

  Cut                Weighed    Mean  Of parent  Of carcass       Lowest      Highest
  Side                     2  30.000          -     100.00%            -            -
    Loin                   2  14.000     46.67%      46.67%  40.00% (A1)  50.00% (A2)
      Roast                2  11.250     80.36%      37.50%  30.00% (A1)  41.25% (A2)
      Fillet               2   1.250      8.93%       4.17%   3.75% (A2)   5.00% (A1)
    Leg                    2  14.500     48.33%      48.33%  45.00% (A2)  55.00% (A1)
  All finished cuts        2  27.000          -      90.00%  90.00% (A1)  90.00% (A1)

  Finished cuts  54.000
  Trim            5.000
  Moisture loss   1.000

  All the weight is accounted for, at a tolerance of 0.000.

  """

test "batch pools yields as sums over sums" with scenarios {
  with_empty_folder(() => {
    write_tagged(
      "week.csv",
      tagged("A1", balanced_rows) + [
        "A2,Side,40,1.5,0.5", "A2,Loin,20,2,", "A2,Roast,16.5,,", "A2,Fillet,1.5,,", "A2,Leg,18,,",
      ],
    )
    expect roast_side.run("batch", "week.csv") == CommandResult { stdout: two_balanced }
  })
}

const scattered = """
  Carcass      Weight  Cut yield
  K9           20.000     90.00%  balanced
  k2           20.001     90.00%  balanced
  side-17.csv  32.000     90.63%  balanced

  Cut                Weighed    Mean  Of parent  Of carcass                Lowest               Highest
  Side                     3  24.000          -     100.00%                     -                     -
    Loin                   3  10.000     41.67%      41.67%           40.00% (K9)  43.75% (side-17.csv)
      Roast                3   7.834     78.33%      32.64%           30.00% (K9)  35.94% (side-17.csv)
      Fillet               3   1.000     10.00%       4.17%   3.13% (side-17.csv)            5.00% (K9)
    Leg                    3  12.833     53.47%      53.47%  51.56% (side-17.csv)           55.00% (K9)
  All finished cuts        3  21.667          -      90.28%           90.00% (K9)  90.63% (side-17.csv)

  Finished cuts  65.001
  Trim            5.500
  Moisture loss   1.500

  All the weight is accounted for, at a tolerance of 0.000.

  """

test "batch gathers a side's rows from several files" with scenarios {
  with_empty_folder(() => {
    write_tagged("mon.csv", [
      "K9,Side,20,0.5,0.5", "k2,Side,20.001,0.5,0.5", "K9,Loin,8,,", "K2,Loin,8.001,,",
    ])
    write_file(
      "side-17.csv",
      """
        cut,weight,trim,moisture
        Side,32,1,0.5
        Loin,14,1.5,
        Roast,11.5,,
        Fillet,1,,
        Leg,16.5,,
        """,
    )
    write_file(
      "tue.csv",
      """
        cut,carcass,weight,trim
        Loin, K2 ,,1
        Roast,K2,6.001,
        Fillet,K2,1,
        Leg,K2,11,
        Loin,k9,,1
        Roast,k9,6,
        Fillet,k9,1,
        Leg,k9,11,
        """,
    )
    expect roast_side.run("batch", "mon.csv side-17.csv tue.csv")
      == CommandResult { stdout: scattered }
  })
}

// Sides that don't count in full.

const two_unexplained = """
  Carcass  Weight  Cut yield
  A1       20.000     90.00%  balanced
  B7       20.000     85.00%  unexplained
  B8       20.000          -  unexplained
  A2       40.000     89.50%  balanced

  Cut                Weighed    Mean  Of parent  Of carcass       Lowest      Highest
  Side                     2  30.000          -     100.00%            -            -
    Loin                   2  14.000     46.67%      46.67%  40.00% (A1)  50.00% (A2)
      Roast                2  11.250     80.36%      37.50%  30.00% (A1)  41.25% (A2)
      Fillet               2   1.250      8.93%       4.17%   3.75% (A2)   5.00% (A1)
    Leg                    2  14.400     48.00%      48.00%  44.50% (A2)  55.00% (A1)
  All finished cuts        2  26.900          -      89.67%  89.50% (A2)  90.00% (A1)

  Finished cuts            78.800
  Trim                      8.000
  Moisture loss             2.000
  Gaps within tolerance     0.200
  Left for unweighed cuts  11.000
  Unexplained loss          1.000
  Unexplained excess       -1.000

  Carcass "B7", left out of the yields:
    UNEXPLAINED: 1.000 is missing from "Loin", which weighed 8.000.
      It gave 6.000 of cuts, 1.000 of trim and 0.000 of moisture loss.
  Carcass "B8", left out of the yields:
    UNEXPLAINED: 1.000 too much came out of "Loin", which weighed 8.000.
      It gave 8.000 of cuts, 1.000 of trim and 0.000 of moisture loss.
    Still to weigh: "Leg"
  Some weight is unexplained, at a tolerance of 1.00%.

  """

test "batch leaves unexplained sides out of the yields, but not the totals" with scenarios {
  with_empty_folder(() => {
    write_tagged(
      "week.csv",
      tagged("A1", balanced_rows) + tagged("B7", rows_with_roast("5")) + [
        "B8,Side,20,0.5,0.5", "B8,Loin,8,1,", "B8,Roast,7,,", "B8,Fillet,1,,", "B8,Leg,,,",
        "A2,Side,40,1.5,0.5", "A2,Loin,20,2,", "A2,Roast,16.5,,", "A2,Fillet,1.5,,",
        "A2,Leg,17.8,,",
      ],
    )
    expect roast_side.run("batch", "week.csv --tolerance 1%")
      == CommandResult { exit_code: 1, stdout: two_unexplained }
  })
}

const none_pooled = """
  Carcass  Weight  Cut yield
  B7       20.000     85.00%  unexplained

  Cut                Weighed  Mean  Of parent  Of carcass  Lowest  Highest
  Side                     0     -          -           -       -        -
    Loin                   0     -          -           -       -        -
      Roast                0     -          -           -       -        -
      Fillet               0     -          -           -       -        -
    Leg                    0     -          -           -       -        -
  All finished cuts        0     -          -           -       -        -

  Finished cuts     17.000
  Trim               1.500
  Moisture loss      0.500
  Unexplained loss   1.000

  Carcass "B7", left out of the yields:
    UNEXPLAINED: 1.000 is missing from "Loin", which weighed 8.000.
      It gave 6.000 of cuts, 1.000 of trim and 0.000 of moisture loss.
  Some weight is unexplained, at a tolerance of 0.050.

  """

test "batch has no yields if every side is unexplained" with scenarios {
  with_empty_folder(() => {
    write_tagged("week.csv", tagged("B7", rows_with_roast("5")))
    expect roast_side.run("batch", "week.csv --tolerance 0.05")
      == CommandResult { exit_code: 1, stdout: none_pooled }
  })
}

const four_waiting = """
  Carcass  Weight  Cut yield
  A1       20.000     90.00%  balanced
  W1       30.000     90.00%  waiting
  W2            -          -  waiting
  W3       25.000          -  waiting
  W4            -          -  waiting

  Cut                Weighed    Mean  Of parent  Of carcass       Lowest      Highest
  Side                     3  25.000          -     100.00%            -            -
    Loin                   3   9.333     40.00%      40.00%  40.00% (A1)  40.00% (A1)
      Roast                4   8.125     78.57%      32.67%  30.00% (A1)  35.00% (W1)
      Fillet               3   1.067     11.11%       4.40%   4.00% (W1)   5.00% (A1)
    Leg                    4  13.575     53.73%      53.73%  51.00% (W1)  56.00% (W3)
  All finished cuts        3  22.667          -      90.00%  90.00% (A1)  90.00% (A1)

  Finished cuts            90.000
  Trim                      7.500
  Moisture loss             1.500
  Left for unweighed cuts   1.000

  Carcass "W1":
    Still to weigh: "Loin"
  Carcass "W2":
    Still to weigh: "Side"
  Carcass "W3":
    Still to weigh: "Fillet"
  Carcass "W4":
    Still to weigh: "Side", "Loin", "Roast", "Fillet", "Leg"
  Nothing is unexplained so far, at a tolerance of 0.000.

  """

test "batch counts a waiting side wherever it has the weights" with scenarios {
  with_empty_folder(() => {
    write_tagged(
      "week.csv",
      tagged("A1", balanced_rows) + [
        "W1,Side,30,1,0.5", "W1,Loin,,1.5,", "W1,Roast,10.5,,", "W1,Fillet,1.2,,", "W1,Leg,15.3,,",
        "W2,Side,,1,", "W2,Loin,10,1,", "W2,Roast,8,,", "W2,Fillet,1,,", "W2,Leg,14,,",
        "W3,Side,25,0.5,0.5", "W3,Loin,10,1,", "W3,Roast,8,,", "W3,Fillet,,,", "W3,Leg,14,,",
        "W4,,,,",
      ],
    )
    expect roast_side.run("batch", "week.csv")
      == CommandResult { exit_code: 3, stdout: four_waiting }
  })
}

const one_weightless = """
  Carcass  Weight  Cut yield
  Z         0.000          -  balanced
  A        20.000    100.00%  balanced

  Cut                Weighed    Mean  Of parent  Of carcass       Lowest      Highest
  Side                     2  10.000          -     100.00%            -            -
    Loin                   2   4.000     40.00%      40.00%   40.00% (A)   40.00% (A)
    Leg                    2   6.000     60.00%      60.00%   60.00% (A)   60.00% (A)
  All finished cuts        2  10.000          -     100.00%  100.00% (A)  100.00% (A)

  Finished cuts  20.000
  Trim            0.000
  Moisture loss   0.000

  All the weight is accounted for, at a tolerance of 0.000.

  """

test "a side that weighs 0 counts in the means, but not in the yields" with scenarios {
  with_empty_folder(() => {
    write_file(
      "week.csv",
      "carcass,cut,weight\nZ,Side,0\nZ,Loin,0\nZ,Leg,0\nA,Side,20\nA,Loin,8\nA,Leg,12\n",
    )
    expect roast_side.with_plan("Loin\nLeg\n").run("batch", "week.csv")
      == CommandResult { stdout: one_weightless }
  })
}

// Refusals.

test "batch refuses what report does, and report still refuses tags" with scenarios {
  with_examples(() => {
    words = each(
      "clash.plan side-17.csv",
      "steaks.plan missing",
      "steaks.plan pork.cuts",
      "missing side-17.csv",
    )
    alone = run_command("report pork.cuts {words}")
    expect alone.exit_code != 0 and alone.stdout.is_empty()
    expect run_command("batch pork.cuts {words}") == alone

    write_tagged("tagged", ["A1,Belly,6,,"])
    expect run_command("report pork.cuts steaks.plan tagged")
      == bad_input(`tagged: line 1: the column "carcass" isn't cut, weight, trim or moisture`)
  })
}

test "batch refuses a reading that's given again in another file" with scenarios {
  with_empty_folder(() => {
    write_tagged("mon.csv", ["A1,Side,20,,", "A1,Loin,8,1,"])
    write_tagged("tue.csv", ["A2,Loin,9,1,", "a1,Loin,,1,"])
    expect roast_side.run("batch", "mon.csv tue.csv")
      == bad_input(`tue.csv: line 3: the trim of "Loin" is given twice`)
  })
}

test "batch refuses a reading with no tag" with scenarios {
  with_empty_folder(() => {
    write_tagged("week.csv", ["A1,Side,20,0.5,0.5", ",Loin,8,1,"])
    expect roast_side.run("batch", "week.csv")
      == bad_input("week.csv: line 3: a reading needs its carcass's tag")
  })
}

test "batch refuses a file that names no carcass" with scenarios {
  with_empty_folder(() => {
    write_tagged("mon.csv", tagged("A1", balanced_rows))
    write_file("tue.csv", "carcass,cut,weight,trim,moisture\n")
    expect roast_side.run("batch", "mon.csv tue.csv")
      == bad_input("tue.csv: the file names no carcass")
  })
}

test "ditto marks for a tag are refused, and don't lose a weight" with scenarios {
  with_empty_folder(() => {
    write_file("week.csv", "carcass,cut,weight\nA1,Side,20\n\",Loin,10\n\",Roast,5\n")
    expect roast_side.run("batch", "week.csv") == bad_input(
      "week.csv: line 3: the carcass cell runs over more than one line: write each row's tag on "
        + "one line, and not as a ditto mark"
    )
  })
}
