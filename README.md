# bucking

A Stet library, with a small command, that chooses where to cut a felled tree so that its logs bring
the most money, allowing for kerf, trim, taper and defects.

## The command

    stet build -o tmp/buck
    tmp/buck examples/prices.json examples/stem.json --kerf 8 --trim 100

prints

    piece  from mm  to mm  grade   length mm  narrow end mm  scaled mm        m3   price   value
    waste        0    592
    cut        592    600
    log        600   5900  veneer       5200            365        366  0.690739  225.00  155.42
    cut       5900   5908
    log       5908  10908  saw          4900            290        292  0.419019   99.50   41.69
    cut      10908  10916
    log      10916  15916  saw          4900            206        208  0.245077   99.50   24.39
    cut      15916  15924
    waste    15924  17892
    cut      17892  17900
    log      17900  20400  post         2400            109        111  0.036653    3.25    3.25
    cut      20400  20408
    waste    20408  22000

    logs 17400 + trim 400 + kerf 48 + waste 4152 = 22000 mm
    value 224.75

Add `--json` for the same plan in JSON. [examples/mill_prices.json](examples/mill_prices.json) and
[examples/stem.json](examples/stem.json) show every field of the two files. The command exits with 1
for a mistake in a file, 2 for a wrong command line or a file that can't be read, and 3 if its output
was lost. If a pipe's reader leaves early, as `head` does, it exits with 141 like other tools.

Giving `--kerf`, `--trim` or `--overlength` more than once is a wrong command line, even with the same
value. A second `--json` is accepted.

## Saving cuts

`--overlength MM` is the most extra wood that may stay on a log's top end, to save the cut that would
take it off. It goes from 0 to 200000, like `--trim`, and is 0 if it's left out. Logs are chosen just as
without it, and then each one has an extra:

- **If another log follows,** it's the distance between them, less one kerf. If that stays on, one
  whole cut, against the upper log, frees both.
- **For the last log,** it's everything above it. If that stays on, the log runs to the stem's top.

The extra stays on if all of these hold, and otherwise all of it is cut off:

- It's from 1 to MM millimeters long, both included.
- It's within its grade's minimum and largest diameters at every millimeter, up to and including the
  new sawn end. Exactly either diameter passes. A waist in the paid length, in the ordinary trim or
  inside the cut above doesn't count.
- Each defect that it touches permits the log's grade.

Wood below the first log never stays on.

The extra is more trim, so it isn't paid for. The log's end and its narrow end are those of the longer
log, and the total of trim includes the extra. Say that a log ends at 4100, the next begins at 4226,
and the kerf is 8. The extra is 118 mm, so `--overlength 118` lets the lower log run to 4218, and one
cut frees both. With `--overlength 117`, there are two cuts and 110 mm of waste between them.

## A mill's rules

A grade may have a `scaling` and a `max_diameter_mm`, and an offer may have `classes`:

```json
{
  "name": "saw", "min_diameter_mm": 180, "max_diameter_mm": 600,
  "scaling": "small_end", "pricing": "per_cubic_meter",
  "offers": [{
    "length_mm": 3700, "price": 88,
    "classes": [{"min_diameter_mm": 240, "price": 100}, {"min_diameter_mm": 300, "price": 112}]
  }]
}
```

**`scaling`** gives a log's volume and its scaled diameter, from the paid length alone, however the
log is priced.

| Scaling | Scaled diameter | Volume |
|-|-|-|
| `ends`, the default | the thinner end's | the two ends' mean area, times the length (Smalian's formula) |
| `small_end` | the thinner end's | a cylinder of the scaled diameter |
| `middle` | halfway along, or the millimeter nearer the butt | a cylinder of the scaled diameter |
| `solid` | the thinner end's | Smalian's formula for each millimeter, added up and then rounded |

`ends` and `middle` both go by the diameters as you give them, so they overstate a log that has a flare
or a swelling where it's scaled. The plan will favor such a log, and may waste wood to get it. Take a
6000 mm stem of 300 mm that swells to 450 at 3000, from 2900 to 3100, and a grade that buys 4000 mm at
100 a cubic meter. By `middle`, the plan wastes the first meter to put the log's middle on the swelling,
for 63.62, where `solid` gives 29.10. If your stem has a flare or a swelling, ask the mill how it would
scale it. If it wouldn't pay for it, plan by `solid`, or give the diameters that the mill would record.
If you leave a swelling out, check it against `max_diameter_mm` yourself.

**`classes`** set the price by the scaled diameter. A log gets the price of the last class whose
minimum it reaches, or else the offer's own, and that price is for the whole log. Above, 239 mm gets
88, 240 mm gets 100 and 300 mm gets 112. A thicker class may pay less, or nothing. Classes never
change which logs a grade accepts.

**`max_diameter_mm`** may not be exceeded at any millimeter from one sawn end to the other, both
included, so a swelling in the middle or in the trim counts. Exactly that diameter passes. Wood that's
too thick for one grade may go to any other that accepts it, as far as defects permit. Without the
field there's no limit.

An unknown scaling, a largest diameter below the grade's minimum, and classes whose minimums don't
strictly rise are mistakes in the file. Each log shows its scaled diameter and the price that it got,
which are `scaled_mm` and `price` in the JSON. [examples/mill_plan.txt](examples/mill_plan.txt) is the
stem above, planned by [examples/mill_prices.json](examples/mill_prices.json).

## The library

Add it to your project with `stet add PATH/TO/THIS/FOLDER forest/bucking`.

```stet
import forest/bucking { Defect, Grade, Job, Measurement, Offer, PriceList, Stem }

fn main() {
  stem = Stem.new(
    [Measurement { at: 0, diameter: 420 }, Measurement { at: 9500, diameter: 250 }],
    [Defect { from: 0, to: 1000, best_grade: none }],
  )

  offers: List<Offer> = [Offer { length: 4000, price: 100 }]
  saw = Grade { name: "saw", min_diameter: 250, pricing: :per_cubic_meter, offers }
  plan = bucking.plan(Job { stem, prices: PriceList.new([saw]), kerf: 8, trim: 100 })
  for log in plan.logs { Console.print("{log.grade}, {log.from} to {log.to} mm: {log.value}") }
}
```

For a mill's rules, give a Grade a `scaling` such as `:small_end` or a `max_diameter`, and give an
Offer `classes` such as `[DiameterClass { min_diameter: 240, price: 100 }]`. To save cuts,
give the Job an `overlength`, as in `Job { stem, prices, kerf: 8, trim: 100, overlength: 200 }`.

A plan has its `logs`, `cuts`, `waste`, total `lengths` and `value`, and each log has its
`scaled_diameter` and `price`. `stet doc bucking.stet` lists all that a caller can use.

## How it measures

- **Positions** are whole millimeters from the butt, and a log may begin at any of them. A log's
  `from` and `to` include its trim, and its `length` doesn't. The paid length begins at the log's
  butt end, and all of the trim is at its top end.
- **Measurements** run from the butt, at 0, to the top, so the last gives the stem's length. Between
  them, a diameter lies on a straight line, rounded down to a millimeter.
- **Grades** are listed from best to worst. That order alone ranks them, and nothing checks it against
  their names, prices or diameters. If pulp comes before saw, as it does when they're sorted by name,
  wood that's only fit for pulp can be sold as a saw log, with no warning. So put the best grade first,
  and check the order whenever a list has been sorted, merged or exported.
- **A grade's minimum diameter** is needed at both of a log's sawn ends, trim included, and the thinner
  of those is its narrow end. A thinner waist in the paid length or the ordinary trim isn't checked, so
  mark one as a defect.
- **A defect** holds any log that shares wood with it to its `best_grade` or lower. If that's null
  (`none` in Stet), no log may include it. A log may be cut right at a defect's edge, with no margin.
  A defect keeps logs away, and never the saw, so it can't make metal safe: a cut may run right through
  a nail that's marked with null. Take the metal out first, or else check each of the plan's cuts
  against where it lies, and don't saw one that comes near it.
- **Prices** are `per_log` or `per_cubic_meter`, with at most two decimal places. Volume is as the
  grade's scaling says, with 355/113 for pi, to the nearest cubic centimeter. Each log's value is
  rounded to the nearest cent, with halves going up. `ends` and `middle` can overstate a log with a
  flare or a swelling, as "A mill's rules" explains. The paid length's diameters are estimated like any
  others, so measure where a swelling begins, or the line up to it will thicken the wood below.
- **Cuts** take a whole kerf, unless the saw overhangs an end of the stem or the cut before. The
  stem's own ends need no cut. If two cuts would overlap, the one nearer the butt is the whole one.
- **Ties** go to the plan whose first log is nearest the butt, then of the best grade, then of the
  length that's listed first, and likewise for each later log. A log worth nothing isn't cut.
- **Limits**, which keep memory and sums bounded, are 200 m of length, 20 m of diameter and a price of
  10,000,000,000.

## How long it takes

Time grows with the stem's length times the number of grades, offers and defects. So on a short stem
it's about in step with the price list's size, however that's divided into grades. Classes add to it,
by an amount that depends on the stem's shape. For each extra that's short enough to stay on,
overlength goes once along the extra and once through the grades.

These times are of the command, as `stet build` makes it, without overlength, on one core of an Intel
Xeon server. They're measurements and not limits, and another machine or job may take several times as
long. The last job has taken 138 s elsewhere.

| Stem | Price list | Time |
|-|-|-|
| examples/stem.json | either example | 3 ms |
| 100 mm | one grade of 200,000 offers, or 200 grades of 1,000 | 0.1 s |
| 100 mm | 200,000 grades of one offer | 0.4 s |
| 200 m, tapering evenly from 1000 to 100 mm | 1,000 offers | 2 s |
| the same | 1,000 offers of 8 classes each | 4 s |
| the same | 1,000 offers of 100 or 1,000 classes each | 10 to 13 s |
| 200 m, with a random diameter at every millimeter | 1,000 offers of 1,000 classes each | 42 s |

The lists of 1,000 offers had 20 grades, which bought 50 lengths from 1890 to 6790 mm by the cubic
meter. Their classes were spread evenly up to the stem's largest diameter.

## What's proved, and what's tested

The proofs go by the estimated diameters, which are rounded down to a millimeter, and by the defects
that you list. A swelling that wasn't measured isn't seen. These rules are proved of `plan`, for every
job.

**The choice of logs**

A plan is *legal* if its logs lie on the stem, a kerf or more apart, and each is a listed length plus
exactly the job's trim, meets its grade's diameters and defects, and is valued as the price list says.
[src/logs.stet](src/logs.stet) has the exact definition. Plans are compared before overlength leaves
any extra on, so one that would be legal only with longer logs isn't considered.

- The chosen plan is legal, and no legal plan is worth more.
- Every log is worth at least a cent, and a tie goes to the plan that the rule for ties picks.

**Each log, as it's sawn, with any extra**

- It's a listed length plus trim. Its trim is at least the job's, and at most the job's trim and
  overlength together.
- It's thick enough for its grade at both sawn ends, and at every millimeter of any extra. A waist in
  the paid length or the ordinary trim isn't checked.
- It's nowhere thicker than its grade's largest diameter, even between its ends or in its trim.
- If it shares wood with a defect, even by its trim, it isn't sold above what the defect permits.

**Overlength**

- A log's whole extra stays on where "Saving cuts" says, and elsewhere none of it does.
- Overlength never changes which logs are cut, where they begin, or their grade, paid length, scaled
  diameter, volume, price or value.

**Money**

- Diameters, scaled diameters, volumes, prices and values follow the rules above, and the plan's value
  is its logs' sum.
- A log's scaled diameter is found somewhere along its paid length, and its price is its offer's own or
  that of a class that this diameter reaches.
- Trim is never paid for. Under one price list, two logs of one grade and listed length, whose paid
  wood has the same diameters, have the same scaled diameter, price, volume and value.

**Cuts and waste**

- Every log has a cut at each end that isn't an end of the stem, and there are no other cuts. Each cut
  is as wide as "How it measures" says.
- The waste is just the wood that's a whole kerf or more from every log.
- Logs, cuts and waste are each listed from the butt upward. No cut is listed twice, and no stretch of
  waste is empty or split in two.
- Every millimeter is in exactly one log, cut or stretch of waste. Logs, trim, kerf and waste add up to
  the stem's length.

**Failures**

- `plan` always ends, and never overflows or panics, unless memory runs out. It fails only if a defect
  names an unlisted grade.

It's also proved that a stem or a price list is refused for these mistakes, and for no others:

- `Stem.new`: there are fewer than two measurements, the first isn't at 0, or one isn't further up than
  the one before. Or a defect has no length, or runs past the top.
- `PriceList.new`: two grades have one name, a grade repeats a length or has a largest diameter below
  its minimum, or an offer's classes don't rise in diameter.

The proofs stop at the plan that `plan` returns, and at whether a stem or a price list is refused.
The rest is only tested:

- **Which reason** a refusal gives, on examples. A drawn price list is refused for its first mistake.
- **Time.** A stem of 100 mm is planned within 10 s by lists of 200,000 offers, divided in ways that go
  from one grade to 200,000. So it is with 200,000 defects, and a repeated entry is refused as quickly.
- **Reading the files.** Drawn jobs read back as they were written, and examples of unknown, missing,
  repeated and out-of-range fields are refused.
- **The table and the JSON** show each piece of a drawn job's plan once, in order, with its own
  numbers. How the columns line up is tested on examples.
- **The command** prints the library's plan for drawn jobs. Each exit code has an example, and so has
  each option that's given twice.
- **Which functions another project can call,** and what each one requires, match a fixed list. The
  program above is run from another project, with and without an overlength, and so is one that sets
  a mill's rules.

Drawn jobs are either stems of up to 12 mm, where ties and exact fits are common, or of real size: 10
to 30 m, with up to about 300 measurements and prices with cents. Both kinds have every scaling,
classes, largest diameters and overlengths. As a check on the claims themselves, their logs are
compared with a separate, plain planner's, and on the small stems with trying every plan.

Two mistakes by a program that calls the library are checked at run time, and panic: putting a number
that's out of range in a record, and asking `Stem.diameter_at` about a position that's off the stem.
So test a number from outside with `Position.of(n)` and the like.
