# Notes

## Open questions about the spec

None.

## Rules that must always hold

1. No other legal plan is worth more than the one I get.
2. A log that touches a defect, even with its trim, is never sold above the grade that the defect
   permits.
3. Every log is one that the mill takes: a listed length plus trim, and thick enough at its narrow
   end.
4. The plan can be sawn: every log lies on the stem, with a cut at each end that needs one.
5. Logs, trim, kerf and waste add up to exactly the stem's length, and no wood is counted twice.
6. Each log is valued as the price list says, and the plan's value is the sum of its logs'. Trim is
   never paid for: two logs of one grade and listed length, whose paid wood has the same diameters,
   have the same volume and value, however long or thick their trim is.
7. Input that makes no sense is refused with a reason, and never guessed at, on the command line as in
   the files.
8. Every cut frees a log, and waste is just the wood that no log or cut takes.
9. A log worth nothing isn't cut, and a tie always goes to the plan that README.md's rule picks.
10. The table and the JSON show each piece of the plan once, in order, and output that was lost never
    exits with 0.

## Other rules

- A log that ends just where a defect begins, or begins just where one ends, doesn't touch it.
- The saw may overhang an end of the stem or the cut before, so a cut may be narrower than the kerf.
  Two logs are always a whole kerf apart or more.
- The minimum diameter is checked at a log's two sawn ends, and a waist between them doesn't count.
- A log's volume is Smalian's, from the diameters where it begins and its listed length further up,
  even though that overstates a flared log.
- A grade is priced by the log or by the cubic meter, with a price for each of its lengths.
- Measurements that are out of order or at the same position are refused, and not sorted or averaged.
- A defect has to be at least 1 mm long and lie on the stem. Defects may overlap and come in any order.
- Grade names are compared exactly and may be blank. A defect that names an unlisted one is refused.
- A price list may not repeat a grade's name, or a length within one grade.
- A stem that yields no log, even because the price list is empty, gets a plan that's all waste.
- With a kerf of 0, cuts are still listed, with no width.
- In the command's files, an unknown field is refused. `defects` may be left out, but a defect's
  `best_grade` may not.
