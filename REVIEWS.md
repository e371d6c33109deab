# Reviews

## 2027-01-06, of 70072bd
**No bug was found.**

### What was tried
- 6,000 random trees and plans went through the built command, and were compared with a separate model in exact integers. For the 2,054 that clash, it named the right meat. For the rest, every figure, finding and exit code of `check`, `report`, `report --prices` and `batch` matched. They had gaps at the tolerance's edge, blank and zero weights, prices up to the limit, tags spread over two files, and names such as `#1 Rib`, `carcass 2`, `Rib, 3" thick` and `肩4`.
- The 24 cases in examples.jsonl and ticket.jsonl pass.
- By hand: odd numbers and tolerances, broken quotes, wrong encodings and separators, a repeated header, files that are swapped, cut short, linked or piped, and a full disk.
- The library was added to another project, and README.md's examples gave the answers that it shows.
- A batch of 200,000 carcasses took under 4 s and 700 MB, and one of 20,000 files took under 1 s. A tree of 20,000 levels took about 4 s and 1.5 GB.

### For the owner to decide
Each of these was seen, and could mislead a user, but is documented or could fairly be wanted. The likeliest to hurt are first. "The small side" has a Loin that's cut into a Roast, and a Leg that's cut into a Ham.

1. **One file under two names counts twice in a batch.** `batch pork.cuts steaks.plan side-17.csv ./side-17.csv link.csv`, where the last is a link to the first, lists three carcasses and 106.050 of finished cuts, with no warning. The same name twice is refused, and so is a repeat of a file that has tags.
2. **Small gaps add up to more than the tolerance.** The small side at Side 20, Loin 9.5, Roast 9, Leg 10 and Ham 9.5, with `-t 0.5`, gives "All the weight is accounted for" and exits with 0, though 1.500 is gone. That shows only as `Gaps within tolerance`.
3. **A waiting carcass's typo goes into the pooled yields.** Pool a small side of 20 with one that's mistyped as 200 and has no Leg or Ham weight yet. Both Loins weigh 10, and their pooled yield is 9.09% in place of 50.00%.
4. **A broken-down cut's price is passed over,** which is NOTES.md's open question. With `Loin,10` and `Ham,5`, a Roast of 9 and a Ham of 9.5, the value is 47.50. `No price: "Roast"` follows, but nothing mentions the Loin's price.
5. **One stray space in a cuts file can hide a clash.** With `Roast: eye` indented by two spaces and `Steaks: eye` by three, the Steaks are cut from the Roast, and `check` accepts a plan with both. Only a report's table shows the nesting.
6. **A second `--prices` silently replaces the first,** as a second `--tolerance` does. Someone who gives a main list and a list of specials gets a value from the specials alone, with the other cuts under `No price`.
7. **A price list may be for another tree.** `Valuation.new` matches by name, so a beef list's `Roast` at 40 values a pork Roast of 8 at 320.00. Only the library can do this.
8. **Files whose names differ only in case are one carcass.** `x.csv` with the Side, Loin and Roast, and `X.csv` with the Leg and Ham, make one balanced side.
9. **A file that's cut short inside its last number is accepted.** `Ham,12.50` cut to `Ham,1` prices the Ham at 1. Unlike a weight, a price has no balance to give it away.
10. **Two of NOTES.md's rules for names have exceptions.** Each gets "there is no cut called …", and exits with 2. The carcass's name doesn't end at a colon, so after `carcass Side: eye` a plan can't name `Side`. And Turkish `KIYMA` doesn't match `Kıyma`.
