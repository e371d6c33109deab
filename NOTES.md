# Notes

## Open questions about the spec
- **Where does bone go?** The spec's sum has only cuts, trim and moisture. So bone is either recorded as trim, or given a cut of its own.
- **Is the tolerance a weight or a share?** It may be either, and a share is of each parent's own weight. It applies to each parent separately, so small gaps can add up to more than it. The totals show them. If none is given, the weights have to match exactly.
- **Is a plan that leaves meat unused wrong?** It's accepted, since that meat may be meant for trim, and the unused meat is listed.

## Rules that must always hold
1. No plan has two cuts that claim the same meat, however far apart they sit in the tree, unless one is cut from the other.
2. A plan is only refused for a clash that's real, and the refusal names both cuts and the meat.
3. A parent balances only if it weighs what its cuts, trim and recorded moisture do, within my tolerance. Any larger gap, over or under, is flagged as unexplained.
4. Moisture loss is only ever what I recorded. No gap is written off as moisture, or as trim.
5. All of the carcass's weight is in the totals, and none of it twice.
6. A weight that I haven't taken is never guessed or counted as zero, and skipping a primal's weight doesn't hide a gap.
7. A cut's yield is its weight as a share of its own parent's, and of the carcass's.
