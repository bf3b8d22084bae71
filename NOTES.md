# Notes

## Open questions about the spec

None.

## Rules that must always hold

1. No other legal plan is worth more than the one I get. Plans are compared with just `--trim` on each
   log, before any extra is left on.
2. A log that touches a defect, even with its trim, is never sold above the grade that the defect
   permits.
3. Every log is one that the mill takes. It's a listed length plus trim, and that trim is from `--trim`
   to `--trim` and `--overlength` together. It has its grade's minimum diameter at both sawn ends and
   all along any extra, and is nowhere thicker than its grade's largest diameter.
4. The plan can be sawn: every log lies on the stem, with a cut at each end that needs one, and every
   cut frees a log.
5. Logs, trim, kerf and waste add up to exactly the stem's length. No wood is counted twice, and waste
   is just the wood that no log or cut takes.
6. Each log is scaled and valued as the price list says, and the plan's value is the sum of its logs'.
   Trim is never paid for, under any scaling, however long or thick it is.
7. A log worth nothing isn't cut, and a tie always goes to the plan that README.md's rule picks.
8. `--overlength` never changes which logs I get, where they begin, or their grade, paid length, scaled
   diameter, volume, price or value.
9. Input that makes no sense is refused with a reason, and never guessed at, on the command line as in
   the files.
10. The table and the JSON show each piece of the plan once, in order, and output that was lost never
    exits with 0.

## Other rules

- Defects may overlap, and may come in any order.
- Grade names are compared exactly, and may be blank.
- A field that may be left out of a file may not be null. A defect's `best_grade` may be null, but may
  not be left out.
- A refusal names the option or the field that's at fault. A price list is refused for its first
  mistake, and for a repeat that's the later entry.
- A stem that yields no log, even because the price list is empty, gets a plan that's all waste.
- With a kerf of 0, cuts are still listed, with no width.
