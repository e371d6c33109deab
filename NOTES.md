# Notes

## Open questions about the spec
- **Should a step of one space be refused?** The first cut sets the step. So if it slips from two spaces to one, in a file whose cuts are all at one level, the others are read as cut from it: `Roast: eye` at one space and `Steaks: eye` at two hides their clash. That's letter for letter a good file with a step of one space, which the ticket on slips allows, so it's accepted, and rule 18 doesn't cover it. Only refusing that step would catch it.
- **Should `# 109 Rib: eye` be refused in a cuts file too?** It could be the cut `#109 Rib` with a stray space, or the cut `109 Rib` commented out. The ticket refuses that slip only in a plan, and allows a parent that's commented out, so it's a comment, and rules 12 and 18 don't cover it. A plan's line `#109 Rib` is then refused as an unknown cut, but any cuts below it go to another parent.

## Rules that must always hold
1. No plan has two cuts that claim the same meat, however far apart they sit in the tree, unless one is cut from the other.
2. A plan is never refused for a clash that isn't real, and a refusal for a clash names both cuts and the meat.
3. A parent balances only if it weighs what its cuts, trim and recorded moisture do, within my tolerance. Any larger gap, over or under, is flagged as unexplained.
4. Moisture loss is only ever what I recorded. No gap is written off as moisture, or as trim.
5. All of the carcass's weight is in the totals, and none of it twice.
6. A cut that I haven't weighed is never guessed at or taken to weigh nothing, and the parts of an unweighed primal are still checked against the nearest weighed cut above it.
7. A cut's yield is its weight as a share of its own parent's, and of the carcass's.
8. A cut's meat lies within that of every cut above it, and a section stands for all the meat below it and no other.
9. A plan has the carcass, the cuts that I chose, the cuts that those come from, and no others.
10. Leaving any weight blank never gets me "All the weight is accounted for". A carcass is balanced only once every cut in its plan is weighed, at any depth, and each one that isn't is listed as still to weigh.
11. Every gap that's flagged is spelled out, and the closing line and the exit code agree.
12. No reading, numbered cut or option that I wrote is silently dropped.
13. A carcass has the same verdict in a batch as alone, so one's excess never hides another's loss.
14. A pooled yield uses only carcasses that have both weights, and lies between their lowest and highest yields.
15. In a batch, each reading counts for its own carcass, once.
16. Prices never change a yield, a gap or a verdict.
17. The value is exact to its last place, at any allowed weights and prices.
18. In a cuts file whose step is two or more spaces, one space too many or too few on a cut's line never changes what's cut from what.

## Other rules
- A cut's name is unique in its whole tree. Names match whatever their case and outer spaces.
- A name can't be blank or have a control character. A muscle's or a portion's can't have a slash, a comma or a colon. In a cuts file, a cut's name ends at the first colon.
- A line of a plan that's exactly a cut's name chooses that cut, even if it looks like a comment.
- A line of a cuts file or a plan may end with LF, CR LF, a lone CR or any other of Unicode's line breaks. A weights file with a lone CR is refused.
- Meat has to be declared before a cut uses it, so that a misspelling can't hide a clash.
- A section with no meat below it is refused in a cuts file, and can't be chosen through the library.
- A plan file that names no cut is refused, by both commands and by `read_plan`. `Plan.new` takes an empty list, and leaves the carcass whole.
- A plan can always name the carcass, even if no muscle is declared.
- Naming a cut twice in a plan is the same as naming it once.
- A plan may name both a cut and one that's made from it. The first is then broken down.
- A plan that leaves meat unused is accepted. `check` lists that meat, and `report` doesn't.
- A refusal names two rivals for each portion that's fought over. If more cuts claim it, the others show once those are settled.
- Bone is recorded as trim, or is a cut of its own.
- A weight is from 0 to 100,000,000, so that sums stay exact. A digit other than 0 after the third decimal place is refused, and not rounded. A percentage tolerance is from 0 to 100, with up to two places.
- The tolerance applies to each parent separately, so small gaps can add up to more than it. Each gap is on its parent's row, and the totals show their net.
- A gap that equals the tolerance is within it.
- A reading for a cut outside the plan is refused, and so is trim or moisture above 0 on a finished cut.
- A weights file can't give a cut's weight, trim or moisture twice, even with the same value, or have an unknown column. In a batch, that goes for each carcass across all the files, and only there is `carcass` a known column. Through the library, a new reading replaces the old.
- A yield's tie is rounded up. It can be over 100%, and there's none of a whole that weighs 0.
- A tag follows the rules for names, and shows as first written, without a cell's outer spaces.
- A file's name that's used as a tag follows them too. So `A.csv` and `a.csv` are one carcass, as are that file and any rows tagged `a.csv`, and a name with a control character is refused.
- A `carcass` cell can't have any of Unicode's line breaks, even at its start or end, or in a row with no reading.
- Ditto marks in the `cut` column could lose a reading too. So in `report` and `batch`, a row with no reading is refused if it runs over more than one line and its `cut` cell has a comma.
- A reading whose tag is blank is refused by its line, even if the file has no tag at all. A row with neither a tag nor a reading is passed over.
- A whole that weighs 0 gives no yield, so that carcass is left out of that pooled yield. Its cut still counts in `Weighed` and `Mean`.
- A batch with no carcass, which only the library can make, is balanced and has no yields.
- A broken-down cut's price is passed over whether or not that cut was weighed, and its cuts don't inherit the price.
- A row of a price list whose price is blank is passed over, even if its cut is unknown or is priced on another row.
- A price list is checked whole, whatever the plan. So a bad or repeated price is refused even for a cut outside the plan, and even if both prices are the same. Through the library, a new price replaces the old.
- A price list with only its header is accepted. If no finished cut has a price, the value is 0.00.
- An unweighed finished cut whose price is 0 still makes the value `-`.
