# cutyield

A library, `butchery`, and a small command for the competing ways to butcher a carcass. It refuses a plan in which two cuts claim the same meat, reports each cut's yield, and flags any weight that cuts, trim and recorded moisture loss don't explain.

## The command
Build it with `stet build -o tmp/cutyield`.

```
$ tmp/cutyield check examples/pork.cuts examples/clash.plan
cutyield: the plan is refused:
  "Loin roast" and "Loin steaks" both claim loin eye/center
  "Whole tenderloin" and "Chump chops" both claim tenderloin/head

$ tmp/cutyield report examples/pork.cuts examples/steaks.plan examples/side-17.csv --tolerance 0.5%
Cut                   Weight  Of parent  Of carcass   Trim  Moisture    Gap
Pork side             42.000          -     100.00%  1.900     0.600  0.100  balanced
  Shoulder            10.400     24.76%      24.76%
  Belly                6.100     14.52%      14.52%
  Loin                10.200     24.29%      24.29%  1.700     0.100  0.650  unexplained
    Rack               3.300     32.35%       7.86%
    Loin steaks        3.900     38.24%       9.29%
    Whole tenderloin   0.550      5.39%       1.31%
  Leg                      -          -           -  1.500     0.100
    Ham                8.900          -      21.19%
    Rump roast         2.200          -       5.24%

Finished cuts          35.350
Trim                    5.100
Moisture loss           0.800
Gaps within tolerance   0.100
Unexplained loss        0.650

UNEXPLAINED: 0.650 is missing from "Loin", which weighed 10.200.
  It gave 7.750 of cuts, 1.700 of trim and 0.100 of moisture loss.
Some weight is unexplained, at a tolerance of 0.50%.
```

`--tolerance` is a weight (`0.05`) or a share of each parent (`0.5%`), and is 0 unless you give it.

| Exit code | Meaning |
|-|-|
| 0 | The plan is accepted, and for `report`, all the weight is accounted for. |
| 1 | The plan has a clash, or some weight is unexplained. |
| 2 | A file or an option is wrong. |
| 3 | Nothing is unexplained so far, but there's more to weigh. |

## The files
**The cuts** ([example](examples/pork.cuts)) are the muscles, with any portions after a colon, and then the carcass, with each cut indented below its parent.

```
muscle loin eye: rib end, center
muscle ham

carcass Pork side
  Loin
    Roast: loin eye
    Rack: loin eye/rib end
    Steaks: loin eye/center
  Leg: ham
```

- A cut claims the muscles and portions after its colon, separated by commas. The cuts below it can use only those.
- A cut with no colon, like this Loin, is a *section*. Broken down, it claims only what its chosen cuts do. Left whole, it claims all the meat below it. Use sections for primals whose boundary depends on the plan.
- A line that starts with `#` is a comment, here and in a plan.

**A plan** ([example](examples/steaks.plan)) names a cut on each line. The cuts that those come from are included for you.

**The weights** of one carcass ([example](examples/side-17.csv)) are CSV, with the columns `cut` and `weight`, and optionally `trim` and `moisture`. Trim and moisture go on the row of the cut that was broken down. Use any one unit throughout, with up to three decimal places.

## Partly weighed carcasses
Leave a weight blank, or leave its row out. It's never guessed, and a yield that needs it shows as `-`.

- If a cut was broken down without being weighed, like the Leg above, its cuts, trim and moisture are checked against the nearest weighed cut above it.
- If a finished cut has no weight, that check is `waiting`, unless the other parts are already too heavy, which is flagged at once.
- Trim or moisture that wasn't recorded explains nothing, so it shows up as a gap.

## The library
Add it to another project with `stet add PATH/src/butchery shop/butchery`. It only computes, and touches no files.

```stet
import shop/butchery { Carcass, Plan, Tree }

fn main() {
  var tree = Tree.new("Loin")
  tree.add_muscle("eye", ["rib end", "center"])
  tree.add_cut("Roast", "Loin", ["eye"])
  tree.add_cut("Steaks", "Loin", ["eye/center"])

  // This is refused: "Roast" and "Steaks" both claim eye/center
  _ = Plan.new(tree, ["Roast", "Steaks"]) catch e { Console.print("{e}") }

  var carcass = Carcass.new(Plan.new(tree, ["Roast"]))
  carcass.record("Loin", :weight, 10)
  carcass.record("Loin", :trim, 1.5)
  carcass.record("Roast", :weight, 8)

  report = carcass.report(:percent(1))
  Console.print("{report.verdict().name}: {report.totals.missing}")  // unexplained: 0.500
}
```

`report.rows` has each cut's yields and balance, and `Tree.add_section` adds a section. `read_tree`, `read_plan` and `read_weights` take the text of the three files. [butchery.stet](src/butchery/butchery.stet) lists every public type.

## What's proved, and what's tested
Proved, for every call that returns:
- No two cuts in a plan claim the same portion, unless one is cut from the other.
- A plan is only refused for a clash if it has one, and the two cuts that a clash names do both claim the meat that it names.
- A weighed parent balances exactly when all that came from it is weighed and the gap is within the tolerance. Any larger gap is marked unexplained, unless an unweighed cut could fill it.
- The totals add up to a weighed carcass's weight. Their cuts, trim and moisture are just the sums of those readings, and unexplained gaps are counted in full, without canceling out.
- A percentage of two weights is right to the nearest hundredth.

Only tested:
- Looking up names, and working out which portions a muscle or a section stands for.
- Passing each reading to the right cut, each cut to the right row and yield, and the carcass's overall verdict. These and the clashes are compared with separate models on random trees.
- Reading the files, the printed text and the exit codes. The built command is run on 100,000 cuts, and on 2,000 levels.

Some indexes and sums are checked as the program runs. One that was out of range would stop it, and not give a wrong answer.
