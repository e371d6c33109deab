// Tests `report --prices`.
import butchery
import server/scenarios { CommandResult, run_command, write_file }
import ../main { with_empty_folder, with_examples }
import ./helpers { Side, bad_input, balanced_rows, roast_side, rows_with_roast }

// Runs `report` at these prices.
fn report_at(
  prices: Str,
  rows: [Text] = balanced_rows,
  side: Side = roast_side,
  options: Str = "",
) -> CommandResult {
  write_file("prices.csv", prices)
  side.report(rows, "--prices prices.csv {options}")
}

// Which prices count.

const side_17_value = """
  Priced cuts            33.150
  Unpriced cuts           2.200
  Trim                    5.100
  Moisture loss           0.800
  Gaps within tolerance   0.100
  Unexplained loss        0.650

  Value: 310.41
  No price: "Rump roast"

  """

test "report prints the value that README.md shows" with scenarios {
  with_examples(() => {
    result =
      run_command("report pork.cuts steaks.plan side-17.csv --tolerance 0.5% --prices prices.csv")
    expect result.exit_code == 1 and result.stdout.contains("\n\n{side_17_value}\nUNEXPLAINED")
  })
}

const all_priced = """
  Cut         Weight  Of parent  Of carcass   Trim  Moisture    Gap
  Side        20.000          -     100.00%  0.500     0.500  0.000  balanced
    Loin       8.000     40.00%      40.00%  1.000     0.000  0.000  balanced
      Roast    6.000     75.00%      30.00%
      Fillet   1.000     12.50%       5.00%
    Leg       11.000     55.00%      55.00%

  Priced cuts    18.000
  Unpriced cuts   0.000
  Trim            1.500
  Moisture loss   0.500

  Value: 184.89

  All the weight is accounted for, at a tolerance of 0.000.

  """

test "report values a side, and passes over a price outside the plan" with scenarios {
  with_empty_folder(() => {
    expect report_at("cut,price\nRoast,12.50\nSteaks,15\nFillet,22\nLeg,7.99\n")
      == CommandResult { stdout: all_priced }
  })
}

const whole_primals = """
  Cut     Weight  Of parent  Of carcass   Trim  Moisture    Gap
  Side    20.000          -     100.00%  0.500     0.500  0.000  balanced
    Loin   8.000     40.00%      40.00%
    Leg   11.000     55.00%      55.00%

  Priced cuts    19.000
  Unpriced cuts   0.000
  Trim            0.500
  Moisture loss   0.500

  Value: 78.00

  All the weight is accounted for, at a tolerance of 0.000.

  """

test "a primal that's left whole has its price, and 0 is a price" with scenarios {
  with_empty_folder(() => {
    rows: List<Text> = ["Side,20,0.5,0.5", "Loin,8,,", "Leg,11,,"]
    prices = "Price,Cut\r\n9.75, LOIN \r\n12.50,Roast\r\n0,leg\r\n"
    expect report_at(prices, rows, roast_side.with_plan("Loin\nLeg\n"))
      == CommandResult { stdout: whole_primals }
  })
}

test "a price for a cut that's broken down doesn't count its meat twice" with scenarios {
  with_empty_folder(() => {
    parent = each("Loin", "Side")
    expect report_at("cut,price\n{parent},9.75\nRoast,12.50\nFillet,22\nLeg,7.99\n")
      == CommandResult { stdout: all_priced }
  })
}

const unpriced_roast = """
  Cut         Weight  Of parent  Of carcass   Trim  Moisture    Gap
  Side        20.000          -     100.00%  0.500     0.500  0.000  balanced
    Loin       8.000     40.00%      40.00%  1.000     0.000  0.000  balanced
      Roast    6.000     75.00%      30.00%
      Fillet   1.000     12.50%       5.00%
    Leg       11.000     55.00%      55.00%

  Priced cuts    12.000
  Unpriced cuts   6.000
  Trim            1.500
  Moisture loss   0.500

  Value: 77.00
  No price: "Roast"

  All the weight is accounted for, at a tolerance of 0.000.

  """

test "a cut doesn't inherit its parent's price" with scenarios {
  with_empty_folder(() => {
    expect report_at("cut,price\nLoin,10\nFillet,22\nLeg,5\n")
      == CommandResult { stdout: unpriced_roast }
  })
}

const heaviest_side = """
  Cut         Weight  Of parent  Of carcass  Trim  Moisture  Gap
  Side  99999999.999          -     100.00%

  Priced cuts    99999999.999
  Unpriced cuts         0.000
  Trim                  0.000
  Moisture loss         0.000

  Value: 1234567890087654.32

  All the weight is accounted for, at a tolerance of 0.000.

  """

test "the value is exact at a weight near the limit" with scenarios {
  with_empty_folder(() => {
    rows: List<Text> = ["Side,99999999.999,,"]
    prices = "cut,price\nSide,12345678.901\n"
    expect report_at(prices, rows, roast_side.with_plan("Side\n"))
      == CommandResult { stdout: heaviest_side }
  })
}

// Sides that don't balance.

const valued_with_gap = """
  Cut         Weight  Of parent  Of carcass   Trim  Moisture    Gap
  Side        20.000          -     100.00%  0.500     0.500  0.002  balanced
    Loin       8.000     40.00%      40.00%  1.100     0.000  0.397  unexplained
      Steaks   5.502     68.78%      27.51%
      Fillet   1.001     12.51%       5.01%
    Leg       10.998     54.99%      54.99%

  Priced cuts             6.503
  Unpriced cuts          10.998
  Trim                    1.600
  Moisture loss           0.500
  Gaps within tolerance   0.002
  Unexplained loss        0.397

  Value: 12.01
  No price: "Leg"

  UNEXPLAINED: 0.397 is missing from "Loin", which weighed 8.000.
    It gave 6.503 of cuts, 1.100 of trim and 0.000 of moisture loss.
  Some weight is unexplained, at a tolerance of 0.050.

  """

test "a side with unexplained weight still gets its value" with scenarios {
  with_empty_folder(() => {
    rows: List<Text> = [
      "Side,20,0.5,0.5", "Loin,8,1.1,", "Steaks,5.502,,", "Fillet,1.001,,", "Leg,10.998,,",
    ]
    prices = "cut,price\nSteaks,2\nFillet,1\nLeg,\n"
    expect report_at(
      prices,
      rows,
      roast_side.with_plan("Steaks\nFillet\nLeg\n"),
      "--tolerance 0.05",
    ) == CommandResult { exit_code: 1, stdout: valued_with_gap }
  })
}

const priced_but_unweighed = """
  Cut         Weight  Of parent  Of carcass   Trim  Moisture    Gap
  Side        20.000          -     100.00%  0.500     0.500  0.000  balanced
    Loin       8.000     40.00%      40.00%  1.000     0.000  1.000  waiting
      Roast    6.000     75.00%      30.00%
      Fillet       -          -           -
    Leg       11.000     55.00%      55.00%

  Priced cuts              17.000
  Unpriced cuts             0.000
  Trim                      1.500
  Moisture loss             0.500
  Left for unweighed cuts   1.000

  Value: -

  Still to weigh: "Fillet"
  Nothing is unexplained so far, at a tolerance of 0.000.

  """

test "there's no value until every priced cut is weighed" with scenarios {
  with_empty_folder(() => {
    rows: List<Text> = ["Side,20,0.5,0.5", "Loin,8,1,", "Roast,6,,", "Leg,11,,"]
    prices = "cut,price\nRoast,12.50\nFillet,22\nLeg,7.99\n"
    expect report_at(prices, rows) == CommandResult { exit_code: 3, stdout: priced_but_unweighed }
  })
}

const unpriced_and_unweighed = """
  Cut         Weight  Of parent  Of carcass   Trim  Moisture    Gap
  Side        20.000          -     100.00%  0.500     0.500  2.000  waiting
    Loin           -          -           -  0.000     0.000
      Roast    6.000          -      30.00%
      Fillet       -          -           -
    Leg       11.000     55.00%      55.00%

  Priced cuts               6.000
  Unpriced cuts            11.000
  Trim                      0.500
  Moisture loss             0.500
  Left for unweighed cuts   2.000

  Value: 75.00
  No price: "Fillet", "Leg"

  Still to weigh: "Loin", "Fillet"
  Nothing is unexplained so far, at a tolerance of 0.000.

  """

test "the value doesn't wait for a cut that has no price" with scenarios {
  with_empty_folder(() => {
    rows: List<Text> = ["Side,20,0.5,0.5", "Roast,6,,", "Leg,11,,"]
    prices = "cut,price\nRoast,12.50\n"
    expect report_at(prices, rows) == CommandResult { exit_code: 3, stdout: unpriced_and_unweighed }
  })
}

type SideCut = side | loin | roast | steaks | fillet | leg

test "prices change only the cuts' totals, and add a paragraph" (
  prices: Map<SideCut, butchery.Price>,
) with scenarios {
  with_empty_folder(() => {
    // The side is balanced, short, heavy or waiting.
    rows = rows_with_roast(each("6", "5", "7", ""))
    list = "cut,price\n" + prices.map((cut, price) => "{cut.name},{price}\n").join("")
    priced = report_at(list, rows)
    plain = roast_side.report(rows)
    expect priced.exit_code == plain.exit_code and priced.stderr.is_empty()

    [yields, totals, findings] = plain.stdout.split_text("\n\n") else panic("it has three parts")
    [priced_yields, priced_totals, _, priced_findings] =
      priced.stdout.split_text("\n\n") else panic("it has four parts")
    expect priced_yields == yields and priced_findings == findings
    expect priced_totals.lines()[2..].map(line => line.words().list())
      == totals.lines()[1..].map(line => line.words().list())
  })
}

// Refusals.

test "a bad price list is refused by its line, even for a cut outside the plan" with scenarios {
  with_empty_folder(() => {
    expect report_at("cut,price\nRoast,12.50\nSteaks,15\nsteaks,15\n")
      == bad_input(`prices.csv: line 4: the price of "steaks" is given twice`)
    expect report_at("cut,price\nRoast,12.50\nFilet,22\n")
      == bad_input(`prices.csv: line 3: there is no cut called "Filet"`)
    expect report_at("cut,price\nSteaks,-1\n") == bad_input(
      `prices.csv: line 2: "-1" isn't a number from 0 to 100000000 with at most three decimal places`
    )
    expect report_at("cut,cost\nRoast,12.50\n")
      == bad_input("prices.csv: line 1: expected a header with just cut and price")
    expect roast_side.report(balanced_rows, "--prices x") == bad_input("x: no such file or folder")
  })
}

test "a second price list is refused, and doesn't replace the first" with scenarios {
  with_empty_folder(() => {
    write_file("specials.csv", "cut,price\nLeg,4\n")
    rows: List<Text> = ["Side,20,,", "Loin,10,,", "Roast,9,,", "Fillet,1,,", "Leg,10,,"]
    main_list = "cut,price\nRoast,10\nLeg,5\n"
    expect report_at(main_list, rows, options: "--prices specials.csv")
      == bad_input("--prices was given twice (see --help)")
  })
}
