# Notes

## Rules that must always hold
1. No plan has two cuts that claim the same meat, however far apart they sit in the tree, unless one is cut from the other.
2. A plan is never refused for a clash that isn't real, and a refusal for a clash names both cuts and the meat.
3. A parent balances only if it weighs what its cuts, trim and recorded moisture do, within my tolerance. Any larger gap, over or under, is flagged as unexplained. Moisture loss is only ever what I recorded, and no gap is written off as moisture or as trim.
4. All of the carcass's weight is in the totals, and none of it twice.
5. A cut that I haven't weighed is never guessed at or taken to weigh nothing. It's listed as still to weigh, and I never get "All the weight is accounted for" until every cut in the plan is weighed, at any depth. The parts of an unweighed primal are still checked against the nearest weighed cut above it.
6. A cut's yield is its weight as a share of its own parent's, and of the carcass's.
7. A cut's meat lies within that of every cut above it, and a section stands for all the meat below it and no other.
8. A plan has the carcass, the cuts that I chose, the cuts that those come from, and no others.
9. Every gap that's flagged is spelled out, and the closing line and the exit code agree.
10. No reading, numbered cut or option that I wrote is silently dropped, and in a batch each reading counts for its own carcass, once. The exception is a numbered cut with a space after its `#` in a cuts file: `# 109 Rib: eye` is a comment there, so any cuts below it go to another parent.
11. A carcass has the same verdict in a batch as alone, so one's excess never hides another's loss.
12. A pooled yield uses only carcasses that have both weights, and lies between their lowest and highest yields.
13. Prices never change a yield, a gap or a verdict.
14. The value is exact to its last place, at any allowed weights and prices.
15. In a cuts file whose step is two or more spaces, one space too many or too few on a cut's line never changes what's cut from what. There are two exceptions. One is the space after a `#` in rule 10. The other is a first cut that slips from two spaces to one: a step of one space is accepted, so cuts that were all at its level are then read as cut from it.

## Other rules
### Names and tags
- Names and tags match whatever their case and outer spaces, and can't be blank or have a control character. That includes a file's name that's used as a tag, so `A.csv`, `a.csv` and any rows tagged `a.csv` are one carcass. A tag shows as first written, without a cell's outer spaces.
- A cut's name is unique in its whole tree.
- A muscle's or a portion's name can't have a slash, a comma or a colon. In a cuts file, a cut's name ends at the first colon, but the carcass's doesn't: it's all the rest of its line.

### Cuts and plans
- A line of a cuts file or a plan may end with LF, CR LF, a lone CR or any other of Unicode's line breaks.
- Meat has to be declared before a cut uses it, so that a misspelling can't hide a clash.
- A cuts file is refused if it has a section with no meat below it.
- A line of a plan that's exactly a cut's name chooses that cut, even if it looks like a comment.
- A plan can always name the carcass, even if no muscle is declared. `Plan.new` also takes an empty list, and leaves the carcass whole.
- Naming a cut twice in a plan is the same as naming it once.
- A plan may name both a cut and one that's made from it. The first is then broken down.
- A plan that leaves meat unused is accepted. `check` lists that meat, and `report` doesn't.
- If more than two cuts claim a portion, a refusal names two, and the others show once those are settled.

### Weights and yields
- Bone is recorded as trim, or is a cut of its own.
- A weight is from 0 to 100,000,000, so that sums stay exact. A digit other than 0 after the third decimal place is refused, and not rounded. A percentage tolerance is from 0 to 100, with up to two places.
- The tolerance applies to each parent separately, and a gap that equals it is within it. So small gaps can add up to more than it. Each gap is on its parent's row, and the totals show their net.
- A weights file is refused for a lone CR or an unknown column. Only in a batch is `carcass` a known column.
- A reading or a price that a file gives twice is refused even if both values are the same. Through the library, a new one replaces the old.
- Ditto marks in the `cut` column could lose a reading. So in `report` and `batch`, a row with no reading is refused if it runs over more than one line and its `cut` cell has a comma.
- A yield's tie is rounded up, and it can be over 100%.
- A whole that weighs 0 gives no yield. In a batch, that carcass is left out of that pooled yield, but its cut still counts in `Weighed` and `Mean`.

### Batches
- A `carcass` cell can't have any of Unicode's line breaks, even at its start or end, or in a row with no reading.
- A reading whose tag is blank is refused by its line, even if the file has no tag at all. A row with neither a tag nor a reading is passed over.
- A batch with no carcass, which only the library can make, is balanced and has no yields.

### Prices
- A broken-down cut's price is passed over whether or not that cut was weighed, and its cuts don't inherit the price.
- A row of a price list whose price is blank is passed over, even if its cut is unknown or is priced on another row.
- A price list is checked whole, so a bad or repeated price is refused even for a cut outside the plan.
- A price list with only its header is accepted. If no finished cut has a price, the value is 0.00.
- An unweighed finished cut whose price is 0 still makes the value `-`.
