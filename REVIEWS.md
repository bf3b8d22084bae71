# Reviews

## 2027-01-06, at 9725fe9: no bug found

### What I tried

- **6,000 drawn jobs** through the command, against a planner that I wrote from README.md, with exact
  fractions. They had ties, every scaling, classes, largest diameters, defects and kerfs of 0. Thirty
  were of real size, and 850 left an extra on. Every log matched in every field, the totals added up,
  and the table's pieces ran from the butt to the top with a cut at each log's end that needs one.
- **About 100 odd files and command lines:** numbers at and past their limits, repeated, null and
  misspelled fields, control characters in names, other encodings, files that are cut short, doubled or
  swapped, links, pipes, and bad or repeated `--overlength`. Each was read rightly or refused.
- **The library** from another project, at the edge of overlength. It panicked only where README.md
  says that it does.
- **The largest jobs,** on 200 m. 1,000 offers took under 3 s, with or without overlength, 50,000
  full-length defects 4 s, and 200,000 logs 0.3 s. 1,000 offers of 1,000 classes each took 10 s on a
  tapering stem, but 70 s on one with a random diameter at every millimeter, where README.md says up
  to 20 s. No real stem or price list is like that.

### For the owner to decide

These all follow README.md and NOTES.md, but could hurt a user. Measurements are position: diameter, in
mm. Unless a case says otherwise, the kerf is 8, the trim is 100, and the one grade has a minimum of
200 mm and buys 4000 mm at 100 a cubic meter.

1. **A flare or a swelling can double a log's value, and the planner seeks it out.** With 0: 600,
   300: 320 and 4100: 280, the default `ends` gives 68.95, where `solid` gives 31.33. `middle` does so
   too, which README.md doesn't warn of. Take a 6000 mm stem of 300 mm that swells to 450 at 3000, from
   2900 to 3100. The plan wastes the first meter to put the log's middle on the swelling, for 63.62,
   where `solid` gives 29.10. Would the mill pay that?
2. **A waist isn't held to the minimum diameter.** With 0: 300, 2000: 50 and 4100: 300, the log is
   sold for 27.17, and shows a narrow end of 300. Overlength can add such a waist to a log that had
   none. With 0: 300, 4100: 220, 4200: 120 and 4300: 200, `--overlength 200` leaves the 120 mm on.
3. **An extra with a defect is cut off, though the ticket names only diameters** (the open question in
   NOTES.md). With 0: 300 and 4200: 250, and a defect from 4150 to 4200 that permits no grade,
   `--overlength 200` still cuts at 4100. I read SPEC.md the same way, since the extra is trim.
4. **Overlength can take a log's sawn end below the class that it's priced in.** Scale by `small_end`,
   and pay 88, or 100 from 240 mm. With 0: 300, 4000: 240 and 4300: 225, `--overlength 200` gives a log
   that's priced at 100 and ends at 225 mm. The ticket asks for that, but a mill that measures the sawn
   end would pay 88. Plain trim does the same, by less.
5. **A plan may have no margin at all.** With 0: 300 and 4103: 250, and rot from 0 to 3, it takes 3 mm
   off the butt with an 8 mm saw, and the log begins right at the rot's edge. And since diameters are
   rounded down, 0: 401 and 4101: 400 meets a largest diameter of 400 by losing 1 mm from its butt,
   where the line gives 400.9998.

## 2027-01-06, at 4faa923: no bug found

A second review of the same code, which looked where the one above didn't.

### What I tried

- **1,500 drawn stems of real size, each changed in ways whose effect is known.** Plans stayed the same
  with defects split, doubled and shuffled, with a worthless grade added, on top of a rotten butt, and
  when planned again from one of their own logs. Reordering offers kept the value, and a wider kerf
  never raised it. 393 left an extra on, and each extra saved exactly one cut.
- **The program from before the ticket** (eef367e). Without overlength, or with 0, those stems' tables
  and JSON are the same to the byte. 1,000 offers on 200 m take as long as they did, under 2 s. All 23
  given cases pass.
- **About 100 other spellings** of numbers, names and options: exponents, numbers that would wrap, a
  million digits or brackets, a field repeated by an escape, wide and combining letters, `--kerf=8` and
  `010`. Each was read rightly or refused. So was a stem file that was rewritten during 500 runs.
- **The library's boundary.** A caller can't build, edit or decode a stem that skips its checks, nor
  decode such a price list. 2,000 plans in concurrent tasks matched those made one by one, and read back
  from their JSON. `Position.of` and the like refuse numbers just past their limits.
- **Other large shapes,** on 30 m. A grade that buys every millimeter from 2 to 6 m took 0.8 s, and
  10,000 grades under 5 s. One grade with all 200,000 lengths took nearly 30 s even on a stem of 100 mm,
  which README.md's rule for time doesn't predict. No real price list is like that.

### For the owner to decide

These follow README.md and NOTES.md too. The defaults and the notation are those of the first review.

1. **Grades in the wrong order sell bad wood as good, with no warning.** Add pulp, with a minimum of
   70 mm and 4000 mm at 30. Take 0: 300 and 4100: 250, with a defect all along that permits only pulp.
   Listed as saw, pulp, it's a pulp log for 7.21. Listed as pulp, saw, which is how sorting by name
   leaves them, it's a saw log for 24.03. README.md says to list the best first, but only the order
   says so, and nothing in the plan shows the mistake.
2. **The saw is sent through defects, so there's no way to mark a nail or wire.** With 0: 300 and
   9000: 250, and a defect from 4102 to 4106 that permits no grade, the cut is from 4100 to 4108,
   right through it, though the stem has 784 mm to spare. A wider defect still gets a cut just inside
   its edge, if a log ends there. That's right for rot. Should some defects keep the saw away too?
3. **Two cuts may be too close to saw, even with overlength.** With 0: 300 and 8210: 250, and rot from
   4100 to 4110, one cut is from 4100 to 4108, and another shaves 2 mm off the next log's butt.
   `--overlength 200` keeps both, since the extra has the rot (the open question in NOTES.md). Without
   overlength, 18 of the 1,500 drawn plans had two cuts with no wood left between them.
