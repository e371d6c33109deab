# cutyield

cutyield tells a butcher where the weight of a carcass went. You describe the ways in which it could be cut, choose one, and write down what each cut weighed. It reports each cut's *yield*, which is its share of the cut that it came from and of the whole carcass, and it flags any weight that's unexplained. It refuses a choice in which two cuts claim the same meat. It can also put a value on the cuts, and pool the yields of many carcasses.

It's a small command that drives a library, `butchery`, which your own software can use too.

## One carcass, from its files to its report
Build the command with `stet build -o tmp/cutyield`. Run that, and every example on this page, from the project's top folder.

A report takes three files. The first is the **cuts file**, which describes a kind of carcass and every cut that you might make from it.

```
$ cat examples/pork.cuts
# A side of pork, simplified.
muscle shoulder: collar, picnic
muscle loin eye: rib end, center
muscle tenderloin: head, tail
muscle belly
muscle rump
muscle ham

carcass Pork side
  Shoulder: shoulder
    Boston butt: shoulder/collar
    Picnic: shoulder/picnic
  Belly: belly
  # The loin and the leg list no meat, since the tenderloin's head can go with either.
  Loin
    Loin roast: loin eye
    Rack: loin eye/rib end
    Loin steaks: loin eye/center
    Whole tenderloin: tenderloin
    Short tenderloin: tenderloin/tail
  Leg
    Ham: ham
    Rump roast: rump
    Chump: rump, tenderloin/head
      Chump chops: rump, tenderloin/head
```

It starts with the muscles, and any portions that they divide into. Then comes the carcass, with each cut indented below its *parent*, the cut that it's made from. The large pieces that a carcass is first divided into are its *primals*, which here are the Shoulder, Belly, Loin and Leg. The meat that a cut uses follows its colon. Some cuts compete for it, so one side can't give both a Loin roast and Loin steaks.

The second file is the **plan**, which names the cuts that you choose to make.

```
$ cat examples/steaks.plan
Shoulder
Belly
Rack
Loin steaks
Whole tenderloin
Ham
Rump roast
```

The cuts that those come from are included for you. So this plan *breaks down* the side, its Loin and its Leg, and leaves seven *finished* cuts.

The third file has the **weights** of one real carcass.

```
$ cat examples/side-17.csv
cut,weight,trim,moisture
Pork side,42,1.9,0.6
Shoulder,10.4,,
Belly,6.1,,
Loin,10.2,1.7,0.1
Rack,3.3,,
Loin steaks,3.9,,
Whole tenderloin,0.55,,
Leg,,1.5,0.1
Ham,8.9,,
Rump roast,2.2,,
```

*Trim* is the fat and scraps that were removed, and *moisture* is the loss to drip and drying that you recorded. Both go on the row of the cut that was broken down. Nobody weighed this Leg, so its weight is blank.

Now ask for the report. No scale is exact, so this one allows each parent a *tolerance* of 0.5% of its weight.

```
$ tmp/cutyield report examples/pork.cuts examples/steaks.plan examples/side-17.csv --tolerance 0.5%
Cut                   Weight  Of parent  Of carcass   Trim  Moisture    Gap
Pork side             42.000          -     100.00%  1.900     0.600  0.100  balanced
  Shoulder            10.400     24.76%      24.76%
  Belly                6.100     14.52%      14.52%
  Loin                10.200     24.29%      24.29%  1.700     0.100  0.650  unexplained
    Rack               3.300     32.35%       7.86%
    Loin steaks        3.900     38.24%       9.29%
    Whole tenderloin   0.550      5.39%       1.31%
  Leg                      -          -           -  1.500     0.100
    Ham                8.900          -      21.19%
    Rump roast         2.200          -       5.24%

Finished cuts          35.350
Trim                    5.100
Moisture loss           0.800
Gaps within tolerance   0.100
Unexplained loss        0.650

UNEXPLAINED: 0.650 is missing from "Loin", which weighed 10.200.
  It gave 7.750 of cuts, 1.700 of trim and 0.100 of moisture loss.
Still to weigh: "Leg"
Some weight is unexplained, at a tolerance of 0.50%.
```

A parent's *gap* is its weight less its cuts, trim and moisture loss. The side's gap of 0.100 is within the tolerance, so its row is `balanced`. The Loin's gap of 0.650 isn't, so it's flagged as `unexplained`, and never written off as moisture. The totals below the table add up to the side's 42.000.

`--tolerance`, or `-t`, is a weight (`0.05`) or a share of each parent (`0.5%`), and is 0 unless you give it. An option that's given twice is refused, in either spelling, even with the same value.

| Exit code | Meaning |
|-|-|
| 0 | The plan is accepted, and for `report` and `batch`, all the weight is accounted for. |
| 1 | The plan has a clash, or some weight is unexplained. |
| 2 | A file or an option is wrong. |
| 3 | Nothing is unexplained so far, but there's more to weigh. |
| 101 | The output couldn't be written, as on a full disk. A report or a batch that isn't balanced still exits with 1 or 3. |

## Checking a plan
Two cuts *clash* if they claim the same meat and neither is cut from the other. Every command refuses a plan that has a clash. `check` needs no weights, so you can run it before you cut.

```
$ tmp/cutyield check examples/pork.cuts examples/clash.plan
cutyield: the plan is refused:
  "Loin roast" and "Loin steaks" both claim loin eye/center
  "Whole tenderloin" and "Chump chops" both claim tenderloin/head
```

## Writing your own files
### The cuts file
- Each muscle is separate meat, so an indented `muscle` line above the carcass is refused. A muscle's portions go after its colon.
- A cut claims the muscles and portions after its colon, separated by commas. The cuts below it can use only those.
- A cut with no colon, like the example's Loin, is a *section*. Broken down, it claims only what its chosen cuts do. Left whole, it claims all the meat below it. Use sections for primals whose boundary depends on the plan.
- A line that starts with `#` is a comment, here and in a plan, unless a digit comes next. `#109 Rib roast` is a cut's name.

The first cut's indent, of spaces or tabs, sets the *step* for the whole file. Every other cut is indented by exactly one step more than its parent, or it's refused by its line. A comment may have any indent. So at a step of two or more spaces, one space too many or too few before a cut never changes what's cut from what.

That has limits. A slip of a whole step, or a parent that's commented out, still puts a cut below another parent, and can hide a clash. `# 109 Rib: eye`, with a space, is a comment in this file. And if the first cut slips from two spaces to one, the step becomes one space, which is accepted. So a file whose cuts were all at one level can have the others read as cut from the first. A step of four spaces avoids that.

Two sections that are left whole clash if they could take the same meat, as the example's Loin and Leg do over the tenderloin's head. To sell such primals whole, put a cut below each that lists its meat:

```
  Loin
    Whole loin: loin eye, tenderloin
  Leg
    Whole leg: ham, rump
```

Then choose `Whole loin` and `Whole leg` in the plan. The Loin and the Leg are still in it, so they need weights too.

### The plan
A plan names a cut on each line. A file that names no cut is refused, so to leave a carcass whole, name the carcass. A comment is refused if dropping the spaces just after its first `#` makes it a cut's name, as with `# 109 Rib`. To comment that cut out, write `# #109 Rib`.

### The weights
The weights are CSV, with the columns `cut` and `weight`, and optionally `trim` and `moisture`. Use any one unit throughout, with up to three decimal places. Each weight, trim or moisture is a *reading*. A file that gives any reading twice is refused. So is a reading for a cut outside the plan, and trim or moisture above 0 on a finished cut.

## Partly weighed carcasses
Leave a weight blank, or leave its row out. It's never guessed, and a yield that needs it shows as `-`.

- A carcass is balanced only once every cut in its plan is weighed, including those that are broken down. Until then it's waiting, unless something is unexplained. Either way, `Still to weigh` names each unweighed cut.
- If a cut was broken down without being weighed, like the Leg above, its cuts, trim and moisture are checked against the nearest weighed cut above it, at that cut's tolerance. That can miss a gap that weighing it would show, so the carcass waits even if every row is `balanced`.
- If a finished cut has no weight, that check is `waiting`, unless the other parts are already too heavy, which is flagged at once.
- Trim or moisture that wasn't recorded explains nothing, so it shows up as a gap.

## The value of the cuts
`report` takes a price list ([example](examples/prices.csv)) with `--prices FILE`. Its totals then split the finished cuts in two, and the value follows them.

```
$ tmp/cutyield report examples/pork.cuts examples/steaks.plan examples/side-17.csv --tolerance 0.5% --prices examples/prices.csv
Cut                   Weight  Of parent  Of carcass   Trim  Moisture    Gap
Pork side             42.000          -     100.00%  1.900     0.600  0.100  balanced
  Shoulder            10.400     24.76%      24.76%
  Belly                6.100     14.52%      14.52%
  Loin                10.200     24.29%      24.29%  1.700     0.100  0.650  unexplained
    Rack               3.300     32.35%       7.86%
    Loin steaks        3.900     38.24%       9.29%
    Whole tenderloin   0.550      5.39%       1.31%
  Leg                      -          -           -  1.500     0.100
    Ham                8.900          -      21.19%
    Rump roast         2.200          -       5.24%

Priced cuts            33.150
Unpriced cuts           2.200
Trim                    5.100
Moisture loss           0.800
Gaps within tolerance   0.100
Unexplained loss        0.650

Value: 310.41
No price: "Rump roast"

UNEXPLAINED: 0.650 is missing from "Loin", which weighed 10.200.
  It gave 7.750 of cuts, 1.700 of trim and 0.100 of moisture loss.
Still to weigh: "Leg"
Some weight is unexplained, at a tolerance of 0.50%.
```

The list is CSV that's read as the weights are, with just the columns `cut` and `price`. A price is per unit of weight, and is written as a weight is, with the same limits. A blank is no price, but 0 is one. A wrong header, a bad price, a price for an unknown cut and a cut that's priced twice are each refused by their line.

- One list serves every plan, so it may price any cut in the cuts file. Only the plan's finished cuts count. The example's Loin is broken down, so its price is passed over, or its meat would count twice.
- `Priced cuts` and `Unpriced cuts` add up the recorded weights of the finished cuts that have a price, and of those that don't. `No price` names the latter, if there are any.
- `Value` is the sum of each priced cut's weight times its price. It's rounded once, to two places, with a tie going up, and is `-` if one of those weights is missing. A carcass with unexplained weight still gets its value.

## A batch of carcasses
`batch` takes one or more weights files for carcasses that were all cut to one plan. It lists each carcass with its verdict, and then *pools* their weights to show what each cut usually yields.

```
$ tmp/cutyield batch examples/pork.cuts examples/steaks.plan examples/side-17.csv examples/week.csv --tolerance 0.5%
Carcass               Weight  Cut yield
examples/side-17.csv  42.000     84.17%  unexplained
18                    40.000     86.25%  balanced
19                    45.000          -  waiting

Cut                   Weighed    Mean  Of parent  Of carcass       Lowest      Highest
Pork side                   2  42.500          -     100.00%            -            -
  Shoulder                  2  10.750     25.29%      25.29%  25.00% (18)  25.56% (19)
  Belly                     2   6.100     14.35%      14.35%  14.00% (19)  14.75% (18)
  Loin                      2  10.400     24.47%      24.47%  24.00% (18)  24.89% (19)
    Rack                    2   3.650     35.10%       8.59%   8.50% (18)   8.67% (19)
    Loin steaks             2   4.350     41.83%      10.24%  10.00% (18)  10.44% (19)
    Whole tenderloin        2   0.550      5.29%       1.29%   1.25% (18)   1.33% (19)
  Leg                       2  12.750     30.00%      30.00%  29.56% (19)  30.50% (18)
    Ham                     2   8.950     70.20%      21.06%  20.67% (19)  21.50% (18)
    Rump roast              1   2.100     17.21%       5.25%   5.25% (18)   5.25% (18)
All finished cuts           1  34.500          -      86.25%  86.25% (18)  86.25% (18)

Finished cuts            106.150
Trim                      15.500
Moisture loss              2.300
Gaps within tolerance      0.100
Left for unweighed cuts    2.300
Unexplained loss           0.650

Carcass "examples/side-17.csv", left out of the yields:
  UNEXPLAINED: 0.650 is missing from "Loin", which weighed 10.200.
    It gave 7.750 of cuts, 1.700 of trim and 0.100 of moisture loss.
  Still to weigh: "Leg"
Carcass "19":
  Still to weigh: "Rump roast"
Some weight is unexplained, at a tolerance of 0.50%.
```

A file may have one more column, `carcass`, with the *tag* that says which carcass each row is for ([example](examples/week.csv)). A file without it is one carcass, tagged with the file's name as you gave it. Tags match as names do, so one carcass's rows can be in several files, and a row with just a tag lists its carcass. Whatever `report` refuses is refused, including a carcass's reading given twice in any of the files. So is a reading with a blank tag, and a file that has the column but no tag.

Files are told apart only by their names. So one untagged file under two names, such as `a.csv ./a.csv` or a link, counts as two carcasses.

Write the tag out on each row. CSV takes two ditto marks (`"`) for the quotes around one cell, so a `carcass` cell that runs over more than one line is refused, by the line where its row starts.

Each carcass is judged alone, as `report` would judge it. The closing line and the exit code are for unexplained weight if any carcass has some, and otherwise for waiting if any waits.

- `Cut yield` is all of a carcass's finished cuts as a share of its weight.
- The second table leaves out every carcass that has unexplained weight. One that's waiting counts wherever it has the weights. `Weighed` is how many have that cut's weight, and `Mean` is the mean of those weights.
- `Of parent` and `Of carcass` are a sum of weights over a sum of weights, from just the carcasses that have that yield. They aren't averages of percentages.
- `Lowest` and `Highest` are the extremes of the yield of the carcass, compared as printed. A tie goes to the carcass that's listed first.
- `All finished cuts` takes them as one cut, which is weighed only where every one of them is.
- A figure with nothing to rest on is `-`. Each is rounded once, with a tie going up.
- The totals count every carcass, even an unexplained one.

## The library
The library only computes, and touches no files. Each example below is a whole program. Save one as `tmp/example.stet`, and run it with `stet run tmp/example.stet`. To use the library in another project, add it there with `stet add PATH/src/butchery shop/butchery`, where PATH is this project's folder, and import `shop/butchery`.

This program builds a tree of cuts, chooses a plan and reports on one carcass.

```stet
import butchery { Carcass, Plan, Tree }

fn main() {
  var tree = Tree.new("Loin")
  tree.add_muscle("eye", ["rib end", "center"])
  tree.add_cut("Roast", "Loin", ["eye"])
  tree.add_cut("Steaks", "Loin", ["eye/center"])

  // This is refused: "Roast" and "Steaks" both claim eye/center
  _ = Plan.new(tree, ["Roast", "Steaks"]) catch e { Console.print("{e}") }

  var carcass = Carcass.new(Plan.new(tree, ["Roast"]))
  carcass.record("Loin", :weight, 10)
  carcass.record("Loin", :trim, 1.5)
  carcass.record("Roast", :weight, 8)

  report = carcass.report(:percent(1))
  Console.print("{report.verdict().name}: {report.totals.missing}")  // unexplained: 0.500
}
```

`report.rows` has each cut's yields and balance, and `Tree.add_section` adds a section. `read_tree`, `read_plan` and `read_weights` take the text of the three files. [butchery.stet](src/butchery/butchery.stet) lists every public type.

A `PriceList` is made for a tree, and values a report on any of its plans. `read_prices` makes one from the text of a price list.

```stet
import butchery { Carcass, Plan, PriceList, Valuation }

fn main() {
  tree = butchery.read_tree("muscle eye\ncarcass Loin\n  Roast: eye")
  var carcass = Carcass.new(Plan.new(tree, ["Roast"]))
  carcass.record("Roast", :weight, 8)

  var prices = PriceList.new(tree)
  prices.set("Roast", 12.5)

  valuation = Valuation.new(carcass.report(:percent(1)), prices)
  if valuation.value is some(value) { Console.print("{value}") }  // 100.00
}
```

The rest is in `priced`, `unpriced` and `no_price`. The value is of the type `Money`, which counts in `hundredths`, since it can be too large for a Decimal.

The library matches a price list by name, even one that was made for another tree. So a beef list's `Roast` would price a pork `Roast`, and it's up to you to pass the right list.

A `Batch` takes the same readings as a carcass, each with a tag. `read_batch` makes one from the names and texts of weights files.

```stet
import butchery { Batch, Plan }

fn main() {
  tree = butchery.read_tree("muscle eye\ncarcass Loin\n  Roast: eye")
  var batch = Batch.new(Plan.new(tree, ["Roast"]))
  batch.record("A1", "Loin", :weight, 10)
  batch.record("A1", "Loin", :trim, 2)
  batch.record("A1", "Roast", :weight, 8)
  batch.add("A2")  // This lists a carcass that has no readings yet.

  // This prints "Loin: 100.00%" and "Roast: 80.00%".
  report = batch.report(:percent(1))
  for row in report.rows {
    if row.pool.of_carcass is some(share) { Console.print("{row.name}: {share}") }
  }
}
```

`report.carcasses` has each one's `tag`, own `report`, `weight()` and `cut_yield()`. The rest is in `rows`, `finished_cuts`, `totals` and `verdict()`. A batch's yields are of the type `Yield`, which counts in `hundredths` of a percent, since they can be too large for a `Percent`.

## What's proved, and what's tested
In short, the rules about clashes and the arithmetic are proved. No accepted plan has a clash, no gap above the tolerance is called balanced, and the yields, totals and value are right for the cuts, readings and prices that the library was given. Finding the meat that a name means is only tested, and so is most of reading the files and printing the answers.

The compiler checks a proof for every possible input, while a test only tries some. Each rule below is proved for every call that returns, except for those under "Only tested".

**The tree**
- A cut's meat lies within that of every cut above it, and the carcass holds all the meat. A section holds exactly what the cuts below it list.
- A new cut goes below the parent that you named, and has the meat that was found for the names in its list. No other cut's meat changes, except a section's.
- A cut's name finds that cut and no other.

**A plan**
- It holds the carcass, every chosen cut, the cuts that those come from, and no others.
- No two of its cuts claim the same portion, unless one is cut from the other. No portion is in two finished cuts.
- `Plan.new` only refuses an unknown name, a cut below the carcass that has no meat, or a real clash. It names each portion that's fought over, and two cuts that really do claim it.
- The unused meat is exactly what's in no finished cut.
- An accepted plan file names at least one cut, and every cut that it names is in the plan. A file is refused as naming no cut exactly when it has only blank lines and comments, and none of those is refused.
- A plan file is refused for a space after a `#` exactly when one of its comments is found to be a cut's name without those spaces, and the refusal has that cut's own name. Dropping the spaces is only tested.

**A carcass and its report**
- `record` stores its reading and changes no other. It refuses exactly a cut that's unknown or outside the plan, and trim or moisture above 0 on a finished cut.
- When a weight, trim or moisture is read from a file, it's either refused or recorded for its row's cut. It never replaces an earlier reading.
- The verdict is `balanced` exactly when every cut in the plan is weighed, and no parent has a gap above the tolerance. It's `unexplained` exactly when a weighed parent has a larger gap that no unweighed finished cut could fill.
- `still_to_weigh` names every planned cut that has no weight, in the order of the rows, whatever the verdict.
- In a balanced carcass, the finished cuts, trim and moisture differ from its weight by no more than its parents' tolerances added together. At a tolerance of 0, they equal it.
- Each planned cut has one row, with its own readings, gap and verdict. Its yields of its parent and of the carcass are right to the nearest hundredth of a percent.
- There are seven totals: finished cuts, trim, moisture, gaps within tolerance, weight left for unweighed cuts, unexplained loss and unexplained excess. Each holds just its own kind of reading or gap, so no gap is counted as moisture, and a loss doesn't cancel an unexplained excess. Together they equal a weighed carcass's weight.

**Prices and the value**
- `set` stores its price and changes no other cut's. It refuses exactly an unknown cut.
- When a price is read from a file, it's either refused or kept for its row's cut. It never replaces an earlier price, and a blank changes nothing.
- A valuation's `priced` and `unpriced` add up the recorded weights of the report's finished cuts that have a price, and of those that don't. `no_price` names the latter, in the order of the rows.
- Whichever cuts have prices, those two add up to the report's total of finished cuts, so no weight is lost or counted twice.
- The value is the exact sum of the priced finished cuts' weights times their prices, to the nearest hundredth, with a tie going up. There's none exactly when one of them is unweighed.
- A report is made without the prices, so they can't change a yield, a gap or a verdict.

**A batch**
- `record` stores its reading under its tag, and changes no other reading of any carcass. One that's refused changes nothing.
- When a row of a weights file is accepted, each of its readings is recorded for one carcass. No earlier reading is replaced, and no other carcass changes.
- Each carcass has the very report that it would get alone. The batch is `unexplained` exactly when some carcass is, and `balanced` exactly when all of them are. Each total is the sum of the carcasses' totals of that kind.
- A cut yield is the carcass's total of finished cuts over its weight, to the nearest hundredth of a percent. There's none exactly when one of those weights is missing, or the carcass weighs 0.
- Each planned cut has one pooled row, in a report's order. Its count, mean, yields and extremes are as described above, from the readings of exactly the carcasses that have no unexplained weight. So are those of all the finished cuts.
- A pooled yield uses only carcasses that have both weights, and lies between their lowest and highest yields, as printed.

**The commands `report` and `batch`**
- Once the files are accepted, they judge at the tolerance that was read from the options. The verdict gives the exit code, which is 0, 1 or 3 as in the table above, unless the output is lost.
- The text for below the tables has the `UNEXPLAINED` lines of every flagged parent, and ends with the closing line for the verdict.

**Only tested**

These jobs have tests, and no proofs beyond those above.
- **Finding the meat that a name means,** such as `loin eye` or `loin eye/center`, and naming a portion in a clash or in the unused meat. The proofs about clashes rely on this. All that's proved is that a muscle's name finds its portions just after that muscle is added.
- **Building a tree:** that adding a muscle leaves the earlier cuts as they were, that every good muscle and cut is accepted, and that bad names are refused.
- **Reading a cuts file, a plan and the options.** That includes which cut is below which, which lines are comments, and that a stray indent, a misspelled cut in a plan and a repeated option are refused.
- **Reading weights and prices:** that every row and cell is read, that ditto marks lose no reading, that each number is read as written, and that each row of a batch goes to the carcass with its tag. It's also only tested that a blank weight stays unweighed, and that no cut gets a reading or a price that the file doesn't give it.
- **Accepting good input:** that no good file is refused, nor any good reading in a batch.
- **Printing:** that the command prints the library's figures and the text for below the tables, with each gap under its own carcass. That includes the value, the wording of the `UNEXPLAINED` lines, and their split into cuts, trim and moisture. It's also only tested that prices leave the rest of the printed report as it was.
- **The other exit codes,** including those of `check`.

Clashes, unused meat, whole reports and whole batches are also compared with separate models on random trees, at tolerances that are weights and percentages. So are valuations, at random prices. The built command is run on 100,000 cuts and on 2,000 levels, both with and without prices, and on 10,000 carcasses of 40 cuts.

Some indexes and sums are checked as the program runs. One that was out of range would stop it, and not give a wrong answer.
