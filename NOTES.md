# Notes

## Open questions about the spec

None.

## Rules that must always hold

1. No other legal plan is worth more than the one I get, with logs scaled, priced and accepted as the
   price list says. Plans are compared with just `--trim` on each log, before any extra is left on.
2. A log that touches a defect, even with its trim, is never sold above the grade that the defect
   permits.
3. Every log is one that the mill takes: a listed length plus trim, and thick enough at its narrow
   end. No log is anywhere thicker than its grade's largest diameter, even between its ends or in its
   trim.
4. The plan can be sawn: every log lies on the stem, with a cut at each end that needs one.
5. Logs, trim, kerf and waste add up to exactly the stem's length, and no wood is counted twice.
6. Each log is valued as the price list says, and the plan's value is the sum of its logs'. Trim is
   never paid for, under any scaling: two logs of one grade and listed length, whose paid wood has the
   same diameters, have the same scaled diameter, class, volume and value, however long or thick their
   trim is.
7. Input that makes no sense is refused with a reason, and never guessed at, on the command line as in
   the files.
8. Every cut frees a log, and waste is just the wood that no log or cut takes.
9. A log worth nothing isn't cut, and a tie always goes to the plan that README.md's rule picks.
10. The table and the JSON show each piece of the plan once, in order, and output that was lost never
    exits with 0.
11. `--overlength` never changes which logs I get, where they begin, or their grade, paid length,
    scaled diameter, volume, price or value.
12. No log has more trim than `--trim` and `--overlength` together.
13. Wood that overlength leaves on a log is nowhere thinner than the minimum of that log's grade.

## Other rules

- A log that ends just where a defect begins, or begins just where one ends, doesn't touch it.
- The saw may overhang an end of the stem or the cut before, so a cut may be narrower than the kerf.
  Two logs are always a whole kerf apart or more.
- The minimum diameter is checked at a log's two sawn ends, and all along any extra that stays on. A
  waist in the paid length, in the ordinary trim or inside a cut doesn't count.
- The largest diameter is checked at every millimeter, both sawn ends included, and exactly that
  diameter passes. Wood that's too thick for one grade may go to any other, better or worse.
- A log's extra is the wood up to a kerf below the next log, or else up to the stem's top. All of it
  stays on if it's 1 to `--overlength` mm, and is within its grade's minimum and largest diameters at
  every millimeter, up to and including the new sawn end. Exactly either diameter passes. Otherwise
  none does. Wood below the first log never stays on.
- An extra is cut off if it has a defect that doesn't permit the log's grade, and may stay if the
  defect permits it.
- An extra that stays on is trim, so the log's end, its narrow end and the total of trim include it.
- `--overlength` is 0 if it's left out, and has the limits of `--trim`. A bad value, or giving it twice,
  exits with 2 and names the option.
- A grade's scaling gives a log's volume and scaled diameter. The default, `ends`, is Smalian's, even
  though that overstates a flared log. The others are `small_end`, `middle` and `solid`.
- A grade is priced by the log or by the cubic meter, with a price for each of its lengths. The last
  class that a log's scaled diameter reaches replaces that price for the whole log, even with a lower
  one or 0. Classes never change which logs a grade accepts.
- Every log shows its scaled diameter and the price that it got.
- An unknown scaling, a largest diameter below the grade's minimum, and classes whose minimums don't
  strictly rise are refused, and the message names the field.
- `scaling`, `max_diameter_mm` and `classes` may be left out, but may not be null.
- Measurements that are out of order or at the same position are refused, and not sorted or averaged.
- A defect has to be at least 1 mm long and lie on the stem. Defects may overlap and come in any order.
- Grade names are compared exactly and may be blank. A defect that names an unlisted one is refused.
- A price list may not repeat a grade's name, or a length within one grade. A refusal names the list's
  first mistake, and for a repeat that's the later entry.
- On a short stem, time grows about in step with the price list's size, however it's divided into
  grades, and however many defects name them.
- A stem that yields no log, even because the price list is empty, gets a plan that's all waste.
- With a kerf of 0, cuts are still listed, with no width.
- In the command's files, an unknown field is refused. `defects` may be left out, but a defect's
  `best_grade` may not.
