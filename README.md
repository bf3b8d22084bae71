# bucking

This program chooses where to cut a felled tree so that its logs bring the most money. Foresters call
that job *bucking*. You give it the tree's measurements and a mill's price list, and it gives you a
plan: where to saw, and what each log will sell for. It's a Stet library, with a small command that
runs it on two files.

## The words that it uses

- The **stem** is the felled tree's trunk. Its **butt** is the end that stood at the ground, and its
  **top** is the other end.
- A **grade** is a kind of log that the mill buys, such as veneer, saw log or pulp. Each of a grade's
  **offers** is a length that the mill takes, with its price.
- A **defect** is a stretch of the stem, such as a rotten one, that's fit only for lower grades or for
  none.
- The **kerf** is the width of wood that a saw cut destroys.
- **Trim** is unpaid length that every log needs, beyond the **paid length** that its offer lists.
- **Waste** is the wood that no log or cut takes.

## A first example

The price list, [examples/prices.json](examples/prices.json), has four grades, from the best to the
worst. Each gives the least diameter that it takes, and pays either by the log or by the cubic meter.

```json
{
  "grades": [
    {
      "name": "veneer", "min_diameter_mm": 350, "pricing": "per_cubic_meter",
      "offers": [{"length_mm": 2600, "price": 210}, {"length_mm": 5200, "price": 225}]
    },
    {
      "name": "saw", "min_diameter_mm": 180, "pricing": "per_cubic_meter",
      "offers": [
        {"length_mm": 3700, "price": 88},
        {"length_mm": 4300, "price": 95},
        {"length_mm": 4900, "price": 99.50}
      ]
    },
    {
      "name": "post", "min_diameter_mm": 100, "pricing": "per_log",
      "offers": [{"length_mm": 2400, "price": 3.25}]
    },
    {
      "name": "pulp", "min_diameter_mm": 70, "pricing": "per_cubic_meter",
      "offers": [{"length_mm": 3000, "price": 32}]
    }
  ]
}
```

The stem, [examples/stem.json](examples/stem.json), is 22 m long. Its first 600 mm are fit for no
grade, and two more stretches can be no better than a saw log and pulp.

```json
{
  "measurements": [
    {"at_mm": 0, "diameter_mm": 480},
    {"at_mm": 1300, "diameter_mm": 420},
    {"at_mm": 8000, "diameter_mm": 340},
    {"at_mm": 16000, "diameter_mm": 205},
    {"at_mm": 22000, "diameter_mm": 75}
  ],
  "defects": [
    {"from_mm": 0, "to_mm": 600, "best_grade": null},
    {"from_mm": 7200, "to_mm": 9500, "best_grade": "saw"},
    {"from_mm": 17500, "to_mm": 17900, "best_grade": "pulp"}
  ]
}
```

From this folder, build the command, and plan the stem with a kerf of 8 mm and a trim of 100 mm:

```sh
stet build -o tmp/buck
tmp/buck examples/prices.json examples/stem.json --kerf 8 --trim 100
```

It prints each piece of the stem, from the butt upward:

```text
piece  from mm  to mm  grade   length mm  narrow end mm  scaled mm        m3   price   value
waste        0    592
cut        592    600
log        600   5900  veneer       5200            365        366  0.690739  225.00  155.42
cut       5900   5908
log       5908  10908  saw          4900            290        292  0.419019   99.50   41.69
cut      10908  10916
log      10916  15916  saw          4900            206        208  0.245077   99.50   24.39
cut      15916  15924
waste    15924  17892
cut      17892  17900
log      17900  20400  post         2400            109        111  0.036653    3.25    3.25
cut      20400  20408
waste    20408  22000

logs 17400 + trim 400 + kerf 48 + waste 4152 = 22000 mm
value 224.75
```

So the first log is sawn at 600 and 5900 mm. It's sold as 5200 mm of veneer, and the other 100 mm are
trim. Its *narrow end*, which is the thinner of its two sawn ends, is 365 mm across, and the mill
prices it by a *scaled diameter* of 366 mm. It holds 0.690739 cubic meters, which bring 155.42 at 225
each.

## The command

`--kerf MM` and `--trim MM` are always needed. `--overlength MM` is explained in "Saving cuts", and
`--json` prints the same plan in JSON. Giving any of the first three more than once is a wrong command
line, even with the same value. A second `--json` is accepted.

The command exits with 1 for a mistake in a file, 2 for a wrong command line or a file that can't be
read, and 3 if its output was lost. If a pipe's reader leaves early, as `head` does, it exits with 141
like other tools.

## The stem and the price list

- **Positions** are whole millimeters from the butt.
- **Measurements** run from the butt, at 0, to the top, so the last gives the stem's length. Between
  them, a diameter lies on a straight line, rounded down to a millimeter.
- **Defects** may be left out if there are none. Each one names the `best_grade` that it permits, or
  null (`none` in Stet) if it permits no grade.
- **Grades** are listed from best to worst. That order alone ranks them, and nothing checks it against
  their names, prices or diameters. If pulp comes before saw, as it does when they're sorted by name,
  wood that's only fit for pulp can be sold as a saw log, with no warning. So put the best grade first,
  and check the order whenever a list has been sorted, merged or exported.
- **Prices** are `per_log` or `per_cubic_meter`, with at most two decimal places.
- **Limits** keep memory and sums bounded. They are 200 m for any length, including the three options,
  20 m for a diameter, and 10,000,000,000 for a price.

These mistakes are refused:

- A stem has fewer than two measurements, the first isn't at 0, or one isn't further up than the one
  before. Or a defect has no length, or runs past the top.
- Two grades have one name, or a grade repeats a length or has a largest diameter below its minimum. Or
  an offer's classes don't strictly rise in diameter. "A mill's rules" explains those last two fields.
- A defect names a grade that isn't in the price list.
- A file has a field or a value that's unknown, missing, repeated or out of range.

## How a plan is chosen

A log may begin at any millimeter. Its paid length begins at its butt end, and all of its trim is at
its top end. A plan is *legal* if its logs lie on the stem, a kerf or more apart, and each one is
valued as the price list says and meets these rules:

- **Its length** is one that its grade lists, plus exactly the trim.
- **Its grade's minimum diameter** is met at both sawn ends, and exactly that diameter passes. A *waist*,
  which is a thinner place between those ends, isn't checked, so mark one as a defect.
- **Its grade's largest diameter,** if it has one, isn't exceeded at any millimeter from one sawn end to
  the other, both included. So a swelling in the middle or in the trim counts, and exactly that diameter
  passes. Wood that's too thick for one grade may go to any other that takes it.
- **Each defect** that it shares wood with, even by its trim, permits its grade. A defect permits its
  `best_grade` and every lower one. A log may be cut right at a defect's edge, with no margin.

You get the legal plan that's worth the most. Each log's value is rounded to the nearest cent, with
halves going up, and a log that's worth nothing isn't cut. A tie goes to the plan whose first log is
nearest the butt, then of the best grade, then of the length that's listed first, and likewise for each
later log.

The stem's own ends need no cut. Any other end of a log gets one, which takes a whole kerf unless the
saw overhangs an end of the stem or the cut before. If two cuts would overlap, the one nearer the butt
is the whole one.

A defect keeps logs away, and never the saw, so it can't make metal safe: a cut may run right through a
nail that's marked with null. Take the metal out first, or else check each of the plan's cuts against
where it lies, and don't saw one that comes near it.

## A mill's rules

A grade may also have a largest diameter and a `scaling`, and an offer may have `classes`:

```json
{
  "name": "saw", "min_diameter_mm": 180, "max_diameter_mm": 600,
  "scaling": "small_end", "pricing": "per_cubic_meter",
  "offers": [{
    "length_mm": 3700, "price": 88,
    "classes": [{"min_diameter_mm": 240, "price": 100}, {"min_diameter_mm": 300, "price": 112}]
  }]
}
```

*Scaling* is how the mill measures a log. It gives the log's volume and its scaled diameter from the
paid length alone, however the log is priced. A volume uses 355/113 for pi, and is rounded to the
nearest cubic centimeter.

| Scaling | Scaled diameter | Volume |
|-|-|-|
| `ends`, the default | the thinner end's | the two ends' mean area, times the length (Smalian's formula) |
| `small_end` | the thinner end's | a cylinder of the scaled diameter |
| `middle` | halfway along, or the millimeter nearer the butt | a cylinder of the scaled diameter |
| `solid` | the thinner end's | Smalian's formula for each millimeter, added up and then rounded |

`ends` and `middle` both go by the diameters as you give them, so they overstate a log that has a flare
or a swelling where it's scaled. The plan will favor such a log, and may waste wood to get it. Take a
6000 mm stem of 300 mm that swells to 450 at 3000, from 2900 to 3100, and a grade that buys 4000 mm at
100 a cubic meter. By `middle`, the plan wastes the first meter to put the log's middle on the swelling,
for 63.62, where `solid` gives 29.10. If your stem has a flare or a swelling, ask the mill how it would
scale it. If it wouldn't pay for it, plan by `solid`, or give the diameters that the mill would record.
If you leave a swelling out, check it against `max_diameter_mm` yourself. The paid length's diameters
are estimated like any others, so measure where a swelling begins, or the line up to it will thicken
the wood below.

*Classes* set the price by the scaled diameter. A log gets the price of the last class whose minimum it
reaches, or else the offer's own, and that price is for the whole log. Above, 239 mm gets 88, 240 mm
gets 100 and 300 mm gets 112. A thicker class may pay less, or nothing. Classes never change which logs
a grade takes.

Each log shows its scaled diameter and the price that it got, which are `scaled_mm` and `price` in the
JSON. [examples/mill_prices.json](examples/mill_prices.json) uses all of these fields, and
[examples/mill_plan.txt](examples/mill_plan.txt) is its plan for the first example's stem.

## Saving cuts

A short piece of waste above a log can be left on it, to save the cut that would take it off.
`--overlength MM` is the most wood that may stay on, and is 0 if it's left out. Logs are chosen just as
without it, and then each one has an *extra*:

- **If another log follows,** it's the distance between them, less one kerf. If that stays on, one
  whole cut, against the upper log, frees both.
- **For the last log,** it's everything above it. If that stays on, the log runs to the stem's top.

The extra stays on if all of these hold, and otherwise all of it is cut off:

- It's from 1 to MM millimeters long, both included.
- It's within its grade's minimum and largest diameters at every millimeter, up to and including the
  new sawn end. Exactly either diameter passes. A waist below the extra, or inside the cut above it,
  doesn't count.
- Each defect that it touches permits the log's grade.

Wood below the first log never stays on.

The extra is more trim, so it isn't paid for. The log's end and its narrow end are those of the longer
log, and the total of trim includes the extra. Say that a log ends at 4100, the next begins at 4226,
and the kerf is 8. The extra is 118 mm, so `--overlength 118` lets the lower log run to 4218, and one
cut frees both. With `--overlength 117`, there are two cuts and 110 mm of waste between them.

## The library

Add it to your project with `stet add PATH/TO/THIS/FOLDER forest/bucking`. Then put a Stem and a
PriceList in a Job, and call `plan`:

```stet
import forest/bucking { Defect, Grade, Job, Measurement, Offer, PriceList, Stem }

fn main() {
  stem = Stem.new(
    [Measurement { at: 0, diameter: 420 }, Measurement { at: 9500, diameter: 250 }],
    [Defect { from: 0, to: 1000, best_grade: none }],
  )

  offers: List<Offer> = [Offer { length: 4000, price: 100 }]
  saw = Grade { name: "saw", min_diameter: 250, pricing: :per_cubic_meter, offers }
  plan = bucking.plan(Job { stem, prices: PriceList.new([saw]), kerf: 8, trim: 100 })
  for log in plan.logs { Console.print("{log.grade}, {log.from} to {log.to} mm: {log.value}") }
}
```

For a mill's rules, give a Grade a `scaling` such as `:small_end` or a `max_diameter`, and give an
Offer `classes` such as `[DiameterClass { min_diameter: 240, price: 100 }]`. To save cuts,
give the Job an `overlength`, as in `Job { stem, prices, kerf: 8, trim: 100, overlength: 200 }`.

A plan has its `logs`, `cuts`, `waste`, total `lengths` and `value`, and each log has its
`scaled_diameter` and `price`. `stet doc bucking.stet` lists all that a caller can use.

Two mistakes by a program that calls the library are checked at run time, and panic: putting a number
that's out of range in a record, and asking `Stem.diameter_at` about a position that's off the stem.
So test a number from outside with `Position.of(n)` and the like.

## How long it takes

Time grows with the stem's length times the number of grades, offers and defects. So on a short stem
it's about in step with the price list's size, however that's divided into grades, and however many
defects name them. Classes add to it, by an amount that depends on the stem's shape. For each extra
that's short enough to stay on, overlength goes once along the extra and once through the grades.

These times are of the command, as `stet build` makes it, without overlength, on one core of an Intel
Xeon server. They're measurements and not limits, and another machine or job may take several times as
long.

| Stem | Price list | Time |
|-|-|-|
| examples/stem.json | either example | 3 ms |
| 100 mm | one grade of 200,000 offers, or 200 grades of 1,000 | 0.1 s |
| 100 mm | 200,000 grades of one offer | 0.4 s |
| 200 m, tapering evenly from 1000 to 100 mm | 1,000 offers | 2 s |
| the same | 1,000 offers of 8 classes each | 4 s |
| the same | 1,000 offers of 100 or 1,000 classes each | 10 to 13 s |
| 200 m, with a random diameter at every millimeter | 1,000 offers of 1,000 classes each | 42 s |

The lists of 1,000 offers had 20 grades, which bought 50 lengths from 1890 to 6790 mm by the cubic
meter. Their classes were spread evenly up to the stem's largest diameter.

## What's proved

The compiler proves these rules of `plan`, for every job. [bucking.stet](bucking.stet) has a claim for
each line, under the same headings and in the same order. The proofs go by the estimated diameters and
by the defects that you list, so a swelling that wasn't measured isn't seen.

**The choice of logs.** Plans are compared before any extra is left on, so one that would be legal only
with longer logs isn't considered. [src/logs.stet](src/logs.stet) defines a legal plan exactly, which
includes each log's diameters, volume, price and value.

- The chosen plan is legal, and its value is the sum of its logs'.
- No legal plan is worth more.
- Every log is worth at least a cent.
- A tie goes to the plan that the rule for ties picks.

**Each log, as it's sawn,** with any extra.

- Its grade takes it, by the rules above for diameters and defects, which don't check a waist below the
  extra. Its narrow end is its thinner sawn end, and it's a kerf or more from the next log.
- It's nowhere thicker than its grade's largest diameter.
- If it shares wood with a defect, it isn't sold above the grade that the defect permits.

**Extras**

- A log's whole extra stays on where "Saving cuts" says, and elsewhere none of it does.
- A log's trim is at least the job's, and at most the job's trim and overlength together. It ends on the
  stem.
- An extra that stays on is nowhere thinner than its grade's minimum diameter.

**Money**

- A log's scaled diameter is found somewhere along its paid length.
- A log's price is its offer's own, or that of a class that its scaled diameter reaches.

**Cuts and waste**

- Every log has a cut at each end that isn't an end of the stem, and each cut is as wide as "How a plan
  is chosen" says.
- There are no other cuts.
- The waste is just the wood that's a whole kerf or more from every log.
- Cuts and waste are listed from the butt upward, like the logs. No cut is listed twice, and no stretch
  of waste is empty or split in two.
- Every millimeter is in exactly one log, cut or stretch of waste.
- The totals of logs, trim, kerf and waste are those of the pieces, and add up to the stem's length.

**Failures**

- `plan` fails just if a defect names a grade that isn't listed.
- It always ends, and never overflows or panics, unless memory runs out.

**Two plans, compared.** These are the two proofs that follow `plan`.

- Trim is never paid for. Under one price list, two logs of one grade and listed length, whose paid
  wood has the same diameters, have the same scaled diameter, price, volume and value.
- Overlength never changes which logs are cut, where they begin, or their grade, paid length, scaled
  diameter, volume, price or value.

It's also proved that `Stem.new` and `PriceList.new` refuse the first two kinds of mistake in "The stem
and the price list", and nothing else, and that a diameter is estimated as that section says.

## What's only tested

The proofs stop at the plan that `plan` returns, and at whether a stem or a price list is refused. The
rest is tested on examples, and on *drawn* jobs, which the tests make up at random.

- **The reason** that a refusal gives is tested on examples. A drawn price list is refused for its first
  mistake.
- **Time** is tested on a stem of 100 mm. It's planned within 10 s by lists of 200,000 offers, divided
  in ways that go from one grade to 200,000. So it is with 200,000 defects, and a repeated entry is
  refused as quickly.
- **The files** of a drawn job read back as they were written, and examples of unknown, missing,
  repeated and out-of-range fields are refused.
- **The table and the JSON** show each piece of a drawn job's plan once, in order, with its own
  numbers. How the columns line up is tested on examples.
- **The command** prints the library's plan for drawn jobs, and runs the first example as it's shown
  here. Each exit code has an example, and so has each option that's given twice.
- **The functions that another project can call,** and what each one requires, match a fixed list. The
  program in "The library" is run from another project, with and without an overlength, and so is one
  that sets a mill's rules.

Drawn jobs are either stems of up to 12 mm, where ties and exact fits are common, or of real size: 10
to 30 m, with up to about 300 measurements and prices with cents. Both kinds have every scaling,
classes, largest diameters and overlengths. As a check on the claims themselves, their logs are
compared with a separate, plain planner's, and on the small stems with trying every plan.

To check all of this, run `stet prove --thorough` and then `stet test --thorough --scripts`.
