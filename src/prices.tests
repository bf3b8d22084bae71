import /bucking { Defect }
import ./samples { even_stem, flared_stem, grade_of, job_of, offer_of, outline, stem_of, table_for }

// The order of the grades.

test "grades rank in the order that they're listed" {
  list = PriceList.new([grade_of("saw", 0, [(3000, 10)]), grade_of("pulp", 0, [(3000, 10)])])
  expect list.rank_of("saw") == 0
  expect list.rank_of("pulp") == 1
  expect list.rank_of("Pulp") is none
}

// README.md warns of this.
test "the order of the grades alone ranks them" {
  saw = grade_of("saw", 200, [(4000, 100)], :per_cubic_meter)
  pulp = grade_of("pulp", 70, [(4000, 30)], :per_cubic_meter)
  stem = stem_of([(0, 300), (4100, 250)], [Defect { from: 0, to: 4100, best_grade: "pulp" }])
  expect bucking.plan(job_of(stem, [saw, pulp])).value == 7.21
  expect bucking.plan(job_of(stem, [pulp, saw])).value == 24.03
}

// Mistakes in a list.

test "a name or a grade's length may be listed only once" {
  saw = grade_of("saw", 0, [(3000, 10), (4000, 10)])
  expect PriceList.new([saw, grade_of("pulp", 0, []), saw]) fails :repeated_name(2)
  expect PriceList.new([
    saw,
    grade_of("pulp", 0, [(1, 10), (2, 10), (1, 10)]),
  ]) fails :repeated_length(1, 2)
}

test "a grade's largest diameter may equal its minimum, but not be below it" {
  exact = Grade { ..grade_of("saw", 200, [(3000, 10)]), max_diameter: 200 }
  expect PriceList.new([exact]).grades == [exact]
  expect PriceList.new([
    grade_of("pulp", 0, []),
    Grade { ..exact, max_diameter: 199 },
  ]) fails :max_diameter_below_min(1)
}

test "classes have to rise strictly" {
  offers: List<Offer> = [
    offer_of(3000, 80, [(0, 90), (1, 90)]),
    offer_of(4000, 80, [(240, 90), (300, 100), (each(300, 299, 0), 110)]),
  ]

  expect PriceList.new([Grade { ..grade_of("saw", 0, []), offers }]) fails :class_out_of_order(
    0,
    1,
    2,
  )
}

// With so few values, a list often has several mistakes.
type Few = Int where 1 <= it <= 4
data DrawnOffer { length: Few, repeats_a_class: Bool }
data DrawnGrade { name: Few, max_diameter: Few, offers: List<DrawnOffer> }

// Goes through the list as it's written, and compares each entry with all of those before it.
fn first_mistake(grades: [DrawnGrade]) -> PriceListProblem? {
  for rank, grade in grades {
    if grades[..rank].any(earlier => earlier.name == grade.name) { return :repeated_name(rank) }
    if grade.max_diameter < 2 { return :max_diameter_below_min(rank) }
    for i, offer in grade.offers {
      if grade.offers[..i].any(earlier => earlier.length == offer.length) {
        return :repeated_length(rank, i)
      }

      if offer.repeats_a_class { return :class_out_of_order(rank, i, 1) }
    }
  }

  none
}

test "a refusal names the first mistake in the list" (drawn: List<DrawnGrade>) {
  grades = drawn.map(grade => Grade {
    name: "{grade.name}",
    min_diameter: 2,
    max_diameter: grade.max_diameter,
    pricing: :per_log,
    offers: grade.offers.map(offer => {
      offer_of(offer.length, 10, [(1, 10), (if offer.repeats_a_class { 1 } else { 2 }, 10)])
    }),
  })

  var refusal: PriceListProblem? = none
  _ = PriceList.new(grades) catch problem { refusal = problem }
  expect refusal == first_mistake(drawn)
}

// Diameter classes.

test "a log gets the price of the last class that it reaches, even if that's lower" {
  offer = offer_of(4000, 88, [(240, 100), (300, 112), (301, 50), (600, 0)])
  expect [0, 239, 240, 299, 300, 301, 599, 600, 20_000].map(scaled => offer.price_for(scaled))
    == [88, 88, 100, 100, 112, 50, 50, 0, 0]
  expect offer_of(4000, 88, []).price_for(300) == 88
  expect offer_of(4000, 88, [(0, 7)]).price_for(0) == 7
}

test "a class goes by the small end of the paid length, and not of the trim" {
  offers: List<Offer> = [offer_of(4000, 80, [(300, 90), (330, 100), (331, 110)])]
  saw = Grade { ..grade_of("saw", 200, [], :per_cubic_meter), scaling: :small_end, offers }
  expect table_for(job_of(flared_stem(), [saw])) == """
    piece  from mm  to mm  grade  length mm  narrow end mm  scaled mm        m3   price  value
    log          0   4100  saw         4000            328        330  0.342119  100.00  34.21

    logs 4000 + trim 100 + kerf 0 + waste 0 = 4100 mm
    value 34.21

    """
}

test "a log that's priced by the log is classed by its grade's scaling too" {
  offers: List<Offer> = [offer_of(4001, 20, [(300, 30), (400, 45), (401, 60)])]
  pole = Grade { ..grade_of("pole", 200, []), scaling: :middle, offers }
  stem = stem_of([(0, 500), (2000, 400), (2001, 420), (4101, 250)])
  expect table_for(job_of(stem, [pole])) == """
    piece  from mm  to mm  grade  length mm  narrow end mm  scaled mm        m3  price  value
    log          0   4101  pole        4001            250        400  0.502781  45.00  45.00

    logs 4001 + trim 100 + kerf 0 + waste 0 = 4101 mm
    value 45.00

    """
}

test "the shorter log is cut first if it then reaches a better class" {
  offers: List<Offer> = [offer_of(3000, 80, [(300, 120)]), offer_of(5000, 85, [(300, 125)])]
  saw = Grade { ..grade_of("saw", 150, [], :per_cubic_meter), scaling: :small_end, offers }
  expect table_for(job_of(stem_of([(0, 330), (8208, 248)]), [saw], kerf: 8)) == """
    piece  from mm  to mm  grade  length mm  narrow end mm  scaled mm        m3   price  value
    log          0   3100  saw         3000            299        300  0.212058  120.00  25.45
    cut       3100   3108
    log       3108   8208  saw         5000            248        248  0.241526   85.00  20.53

    logs 8000 + trim 200 + kerf 8 + waste 0 = 8208 mm
    value 45.98

    """
}

test "a log is moved up the stem, out of a thick class that pays less or nothing" {
  saw = Grade { ..grade_of("saw", 0, []), offers: [offer_of(3000, 40, [(300, each(39, 0))])] }
  expect outline(job_of(stem_of([(0, 400), (4000, 300), (5000, 200)]), [saw])) == "saw 1001-4101"
}

test "the wood below a log is wasted, if its class would pay nothing" {
  offers: List<Offer> = [offer_of(3000, 80, [(300, 0)])]
  saw = Grade { ..grade_of("saw", 150, [], :per_cubic_meter), scaling: :small_end, offers }
  stem = stem_of([(0, 400), (4000, 300), (5000, 200)])
  expect table_for(job_of(stem, [saw], kerf: 8)) == """
    piece  from mm  to mm  grade  length mm  narrow end mm  scaled mm        m3  price  value
    waste        0    993
    cut        993   1001
    log       1001   4101  saw         3000            289        299  0.210646  80.00  16.85
    cut       4101   4109
    waste     4109   5000

    logs 3000 + trim 100 + kerf 16 + waste 1884 = 5000 mm
    value 16.85

    """
}

test "a class doesn't let in a log that's too thin for its grade, or keep one out" {
  saw = Grade { ..grade_of("saw", 301, []), offers: [offer_of(3000, 40, [(100, 50)])] }
  expect outline(job_of(even_stem(3100), [saw])) == ""

  pulp = Grade { ..grade_of("pulp", 0, []), offers: [offer_of(3000, 5, [(301, 9)])] }
  expect outline(job_of(even_stem(3100), [pulp])) == "pulp 0-3100"
}

// A log's value.

test "a value is rounded to the nearest cent" {
  expect Pricing.per_log.value(42.50, 0.3) == 42.50
  expect Pricing.per_cubic_meter.value(80, 2.5) == 200
  expect Pricing.per_cubic_meter.value(1, 0.004999) == 0
  expect Pricing.per_cubic_meter.value(1, 0.005) == 0.01
}

test "the largest log at the highest price doesn't overflow" {
  largest: CubicMeters = 62_831.858407  // as scaling.tests finds
  expect Pricing.per_cubic_meter.value(10_000_000_000, largest) == 628_318_584_070_000
}
