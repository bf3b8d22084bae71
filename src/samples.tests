// What the tests of several modules share: the example files, short ways to write a job and to show
// its plan, and two kinds of drawn job.
import random { Rng }
import /bucking
import ./job { Job }
import ./prices { DiameterClass, Grade, Money, Offer, Price, PriceList, Pricing }
import ./report
import ./scaling { Scaling }
import ./stem { Defect, Diameter, LogLength, Measurement, Position, Stem }

pub const example_prices: [u8] = embed "../examples/prices.json"
pub const example_stem: [u8] = embed "../examples/stem.json"
pub const mill_prices: [u8] = embed "../examples/mill_prices.json"

pub fn stem_of(points: [(Position, Diameter)], take defects: List<Defect> = []) -> Stem {
  Stem.new(points.map(((at, diameter)) => Measurement { at, diameter }), defects)
}

// A stem that's 300 mm thick throughout.
pub fn even_stem(length: Position, take defects: List<Defect> = []) -> Stem {
  stem_of([(0, 300), (length, 300)], defects)
}

// A stem that's 300 mm thick, except at one position.
pub fn even_stem_except(length: Position, position: Position, diameter: Diameter) -> Stem {
  stem_of(
    List.filled_by(length + 1, at => (Position(at), if at == position { diameter } else { 300 }))
  )
}

// Its butt flares, so the four scalings disagree. It has room for one log of 4000 mm.
pub fn flared_stem() -> Stem { stem_of([(0, 500), (500, 400), (4000, 330), (4100, 328)]) }

pub fn grade_of(
  name: Str,
  min_diameter: Diameter,
  offers: [(LogLength, Price)],
  pricing: Pricing = :per_log,
) -> Grade {
  Grade {
    name,
    min_diameter,
    pricing,
    offers: offers.map(((length, price)) => Offer { length, price }),
  }
}

pub fn offer_of(length: LogLength, price: Price, classes: [(Diameter, Price)]) -> Offer {
  Offer {
    length,
    price,
    classes: classes.map(((min_diameter, paid)) => DiameterClass { min_diameter, price: paid }),
  }
}

pub fn job_of(
  take stem: Stem,
  take grades: List<Grade>,
  kerf: Position = 10,
  trim: Position = 100,
  overlength: Position = 0,
) -> Job {
  Job { stem, prices: PriceList.new(grades), kerf, trim, overlength }
}

// The grade and the sawn ends of each log in the job's plan, as in "saw 0-3100, pulp 3110-6210".
pub fn outline(job: Job) -> Text {
  bucking.plan(job).logs.map(log => "{log.grade} {log.from}-{log.to}").join(", ")
}

// The job's whole plan, as the command would print it.
pub fn table_for(job: Job) -> Text { report.table_of(bucking.plan(job)) }

type Few = Int where 0 <= it <= 3
type Girth = Int where 0 <= it <= 9

// Each class is some girth above the one before, and has a price.
data SmallOffer { extra_length: Few, price: Few, classes: [(Few, Few)?; 3] }

data SmallGrade {
  min_girth: Few,
  extra_girth: Girth?,
  scaling: Scaling,
  pricing: Pricing,
  offers: [SmallOffer; 2],
}

data SmallDefect { from: u8, extra_length: Few, rank: Few }

// A stem of 3 to 12 mm, which is short enough to try every plan. Its few values make ties and exact
// fits common, and it's meters thick so that its logs have volumes worth pricing.
pub data SmallJob {
  butt_girth: Girth,
  sections: [(Few, Girth); 3],
  defects: [SmallDefect?; 3],
  grades: [SmallGrade; 3],
  kerf: Few,
  trim: Few,
  overlength: Few,
}

const names: List<Text> = ["a", "b", "c"]

fn SmallOffer.offer(self) -> Offer {
  var classes = List<(Diameter, Price)>(), girth = -1
  for drawn in @classes {
    (extra_girth, price) = drawn else continue
    girth += 1 + extra_girth
    classes.push((girth * 500, Price(price)))
  }

  offer_of(1 + @extra_length, Price(@price), classes)
}

pub fn SmallJob.job(self) -> Job {
  var points: List<(Position, Diameter)> = [(0, @butt_girth * 500)], top: Position = 0
  for (extra_length, girth) in @sections {
    top += 1 + extra_length
    points.push((top, girth * 500))
  }

  var defects = List<Defect>()
  for drawn in @defects {
    defect = drawn else continue
    from = Int(defect.from) % top
    to = min(from + 1 + defect.extra_length, top)
    defects.push(Defect { from, to, best_grade: names.get(defect.rank) })
  }

  var grades = List<Grade>()
  for rank, grade in @grades {
    var offers = grade.offers.map(drawn => drawn.offer())
    offers.dedup_by(offer => offer.length)
    min_diameter = grade.min_girth * 1000
    var made = Grade {
      name: names[rank],
      min_diameter,
      scaling: grade.scaling,
      pricing: grade.pricing,
      offers,
    }

    if grade.extra_girth is some(extra) { made.max_diameter = min_diameter + extra * 500 }
    grades.push(made)
  }

  Job {
    stem: stem_of(points, defects),
    prices: PriceList.new(grades),
    kerf: @kerf,
    trim: @trim,
    overlength: @overlength,
  }
}

// From the best to the worst.
const real_names: List<Text> = ["veneer", "saw log", "Sägeholz B", "post", "pulp"]

// A job with the sizes of real work. It's made from a seed, since generated numbers lean toward
// small ones.
pub fn real_job(seed: u64) -> Job {
  var rng = random.new(seed)
  grades = real_grades(edit rng)
  measurements = real_measurements(edit rng)
  top = measurements[measurements.size - 1].at

  var defects = List<Defect>()
  for _ in 0..rng.between(0, 6) {
    from = if rng.chance(0.2) { 0 } else { rng.below(top) }
    best_grade = grades.get(rng.below(grades.size + 1))?.name
    defects.push(Defect { from, to: min(from + rng.between(1, 2500), top), best_grade })
  }

  Job {
    stem: Stem.new(measurements, defects),
    prices: PriceList.new(grades),
    kerf: if rng.chance(0.15) { 0 } else { rng.between(3, 15) },
    trim: if rng.chance(0.15) { 0 } else { rng.between(50, 300) },
    overlength: if rng.chance(0.25) { 0 } else { rng.between(1, 3000) },
  }
}

// A stem of 10 to 30 m that tapers unevenly, measured about every 10 cm to every 2 m.
fn real_measurements(edit rng: Rng) -> List<Measurement> {
  top = rng.between(10_000, 30_000)
  butt_diameter = rng.between(250, 900)
  taper = butt_diameter - rng.between(40, 200)
  spacing = [100, 500, 2000][rng.below(3)]

  var measurements = List<Measurement>(), at = 0
  loop {
    diameter = butt_diameter - taper * at / top + rng.between(-15, 15)
    measurements.push(Measurement { at, diameter })
    if at == top { return measurements }
    at = min(at + rng.between(spacing / 2, spacing * 3 / 2), top)
  }
}

// Better grades tend to ask for more and pay more. Lengths come in no order, and a grade may pay
// the same for several of them, which makes ties.
fn real_grades(edit rng: Rng) -> List<Grade> {
  var grades = List<Grade>()
  for rank, name in real_names {
    if rng.chance(0.25) { continue }
    quality = real_names.size - rank
    pricing = if rng.chance(0.3) { Pricing.per_log } else { Pricing.per_cubic_meter }
    usual_cents = rng.between(1000, 5000) * quality / if pricing is :per_log { 3 } else { 1 }

    var offers = List<Offer>()
    for _ in 0..rng.between(1, 3) {
      length = if rng.chance(0.7) { rng.between(8, 20) * 300 } else { rng.between(2000, 6100) }
      cents = usual_cents + if rng.chance(0.5) { 0 } else { rng.between(1, 999) }
      if offers.any(offer => offer.length == length) { continue }
      offers.push(offer_of(length, Money.units(cents), real_classes(edit rng, cents)))
    }

    var grade = Grade { name, min_diameter: rng.between(40, 80) * quality, pricing, offers }
    grade.scaling = Scaling.all[rng.below(Scaling.all.size)]
    if rng.chance(0.4) {
      grade.max_diameter = grade.min_diameter + rng.between(0, 500)
    }

    grades.push(grade)
  }

  grades
}

// Half of the offers have none. A thicker class may pay more, less or nothing.
fn real_classes(edit rng: Rng, usual_cents: Int) -> List<(Diameter, Price)> {
  var classes = List<(Diameter, Price)>(), min_diameter = 0
  if rng.chance(0.5) { return classes }
  for _ in 0..rng.between(1, 8) {
    min_diameter += rng.between(1, 200)
    cents = if rng.chance(0.1) { 0 } else { rng.between(usual_cents / 2, usual_cents * 2) }
    classes.push((min_diameter, Money.units(cents)))
  }

  classes
}
