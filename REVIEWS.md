# Reviews

## 2027-01-06, of 70072bd
**No bug was found.**

### What was tried
- 6,000 random trees and plans went through the built command, and were compared with a separate model in exact integers. For the 2,054 that clash, it named the right meat. For the rest, every figure, finding and exit code of `check`, `report`, `report --prices` and `batch` matched. They had gaps at the tolerance's edge, blank and zero weights, prices up to the limit, tags spread over two files, and names such as `#1 Rib`, `carcass 2`, `Rib, 3" thick` and `肩4`.
- The 24 cases in examples.jsonl and ticket.jsonl pass.
- By hand: odd numbers and tolerances, broken quotes, wrong encodings and separators, a repeated header, files that are swapped, cut short, linked or piped, and a full disk.
- The library was added to another project, and README.md's examples gave the answers that it shows.
- A batch of 200,000 carcasses took under 4 s and 700 MB, and one of 20,000 files took under 1 s. A tree of 20,000 levels took about 4 s and 1.5 GB.

### For the owner to decide
Each of these was seen, and could mislead a user, but is documented or could fairly be wanted. The likeliest to hurt are first. "The small side" has a Loin that's cut into a Roast, and a Leg that's cut into a Ham.

1. **One file under two names counts twice in a batch.** `batch pork.cuts steaks.plan side-17.csv ./side-17.csv link.csv`, where the last is a link to the first, lists three carcasses and 106.050 of finished cuts, with no warning. The same name twice is refused, and so is a repeat of a file that has tags.
2. **Small gaps add up to more than the tolerance.** The small side at Side 20, Loin 9.5, Roast 9, Leg 10 and Ham 9.5, with `-t 0.5`, gives "All the weight is accounted for" and exits with 0, though 1.500 is gone. That shows only as `Gaps within tolerance`.
3. **A waiting carcass's typo goes into the pooled yields.** Pool a small side of 20 with one that's mistyped as 200 and has no Leg or Ham weight yet. Both Loins weigh 10, and their pooled yield is 9.09% in place of 50.00%.
4. **A broken-down cut's price is passed over,** which is NOTES.md's open question. With `Loin,10` and `Ham,5`, a Roast of 9 and a Ham of 9.5, the value is 47.50. `No price: "Roast"` follows, but nothing mentions the Loin's price.
5. **One stray space in a cuts file can hide a clash.** With `Roast: eye` indented by two spaces and `Steaks: eye` by three, the Steaks are cut from the Roast, and `check` accepts a plan with both. Only a report's table shows the nesting.
6. **A second `--prices` silently replaces the first,** as a second `--tolerance` does. Someone who gives a main list and a list of specials gets a value from the specials alone, with the other cuts under `No price`.
7. **A price list may be for another tree.** `Valuation.new` matches by name, so a beef list's `Roast` at 40 values a pork Roast of 8 at 320.00. Only the library can do this.
8. **Files whose names differ only in case are one carcass.** `x.csv` with the Side, Loin and Roast, and `X.csv` with the Leg and Ham, make one balanced side.
9. **A file that's cut short inside its last number is accepted.** `Ham,12.50` cut to `Ham,1` prices the Ham at 1. Unlike a weight, a price has no balance to give it away.
10. **Two of NOTES.md's rules for names have exceptions.** Each gets "there is no cut called …", and exits with 2. The carcass's name doesn't end at a colon, so after `carcass Side: eye` a plan can't name `Side`. And Turkish `KIYMA` doesn't match `Kıyma`.

## 2027-01-06, a second look, of 4db80f8
**No bug was found.** The code is as it was for the review above, which mostly gave it good files. This one looked at damaged files, and at the library's calls in an order that no file can give.

### What was tried
- 40,000 copies of the four example files, with one to three edits each, went through `report --prices`. They were compared with a separate reader and model in exact fractions. The edits moved, doubled and dropped lines, added quotes, marks and odd spaces, and wrote numbers with exponents, long runs of zeros or more than 64 bits. The model refused 28,011 as bad input, and so did the command, each in one line and with no report. For the rest, the exit code, the meat in a clash, each flagged gap and the value matched. Nothing panicked.
- By hand: lines that are commented out, mixed tabs and spaces, names that differ in accents' encoding or in Greek and German case, line numbers after blank lines and cells of several lines, files joined end to end, misplaced options, a closed output, and the program piped into itself.
- The library, from a caller: muscles and cuts added in any order, calls after a refused one, a tree that grows after its plan or price list was made, corrected readings, and an empty batch.
- Other large shapes, at 20,000 and 80,000: rivals for one muscle, portions of one muscle, sections, flagged carcasses, columns, and accents in one name. Time grew about in step with size, and each took under 1 s.

### For the owner to decide
These go on from the ten above. Each was seen, and is documented or could fairly be wanted. The likeliest to hurt are first.

11. **Commenting out a parent gives its cuts to the cut above, and can hide a clash.** With `Roast: eye`, and then a section `Loin` that has `Steaks: eye`, a plan with both is refused. Change `Loin` to `# Loin`, and it's accepted, since the Steaks are now cut from the Roast. In pork.cuts, `# Leg` silently makes the Ham a cut of the Loin.
12. **A numbered cut with a space after its `#` drops out of a plan.** With `#109 Rib: eye` and `Steaks: eye`, a plan of `# 109 Rib` and `Steaks` gives "No two cuts claim the same meat". Other misspellings are refused, but this one is a comment. `check` doesn't list the cuts that it read, which would show both this and the last case.
13. **A muscle that's indented below another is separate meat.** After `muscle loin` and an indented `muscle eye`, a plan with `Roast: loin` and `Steaks: eye` is accepted. Indenting means "part of" for cuts, but is ignored for muscles.
14. **A row of zeros for a carcass that wasn't cut lowers every mean.** Pool a small side of 20 with one whose weights are all 0. The batch is balanced, and the Side's `Mean` is 10.000.
15. **Opposite gaps within tolerance leave no line in the totals.** The small side at Side 20, Loin 10, Roast 10.5, Leg 10 and Ham 9.5, with `-t 0.5`, has no `Gaps within tolerance` line, since the net is 0. Only the two parents' rows show them, and `batch` doesn't print those.
16. **Ditto marks in the `carcass` column are read as CSV quotes.** After `A1,Side,20`, the rows `",Loin,10` and `",Roast,5` become one row, for a carcass tagged `,Loin,10`. With an even number of such rows the file is accepted. The Loin's weight isn't recorded, so its gap of 5.000 isn't flagged, and the batch exits with 3 in place of 1. The odd tag does show in the table. Writing `7` as `07` on the Roast's row hides that gap in the same way.
