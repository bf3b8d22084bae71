import ./samples { grade_of, offer_of }

test "grades rank in the order that they're listed" {
  list = PriceList.new([grade_of("saw", 0, [(3000, 10)]), grade_of("pulp", 0, [(3000, 10)])])
  expect list.rank_of("saw") == 0
  expect list.rank_of("pulp") == 1
  expect list.rank_of("Pulp") is none
}

test "a name or a grade's length may be listed only once" {
  saw = grade_of("saw", 0, [(3000, 10), (4000, 10)])
  expect PriceList.new([saw, grade_of("pulp", 0, []), saw]) fails :repeated_name(2)
  expect PriceList.new([
    saw,
    grade_of("pulp", 0, [(1, 10), (2, 10), (1, 10)]),
  ]) fails :repeated_length(1, 2)
}

test "a grade's largest diameter may equal its minimum, but not be below it" {
  exact = Grade { ..grade_of("saw", 200, [(3000, 10)]), max_diameter: 200 }
  expect PriceList.new([exact]).grades == [exact]
  expect PriceList.new([
    grade_of("pulp", 0, []),
    Grade { ..exact, max_diameter: 199 },
  ]) fails :max_diameter_below_min(1)
}

test "classes have to rise strictly" {
  offers: List<Offer> = [
    offer_of(3000, 80, [(0, 90), (1, 90)]),
    offer_of(4000, 80, [(240, 90), (300, 100), (each(300, 299, 0), 110)]),
  ]

  expect PriceList.new([Grade { ..grade_of("saw", 0, []), offers }]) fails :class_out_of_order(
    0,
    1,
    2,
  )
}

// With so few values, a list often has several mistakes.
type Few = Int where 1 <= it <= 4
data DrawnOffer { length: Few, repeats_a_class: Bool }
data DrawnGrade { name: Few, max_diameter: Few, offers: List<DrawnOffer> }

// Goes through the list as it's written, and compares each entry with all of those before it.
fn first_mistake(grades: [DrawnGrade]) -> PriceListProblem? {
  for rank, grade in grades {
    if grades[..rank].any(earlier => earlier.name == grade.name) { return :repeated_name(rank) }
    if grade.max_diameter < 2 { return :max_diameter_below_min(rank) }
    for i, offer in grade.offers {
      if grade.offers[..i].any(earlier => earlier.length == offer.length) {
        return :repeated_length(rank, i)
      }

      if offer.repeats_a_class { return :class_out_of_order(rank, i, 1) }
    }
  }

  none
}

test "a refusal names the first mistake in the list" (drawn: List<DrawnGrade>) {
  grades = drawn.map(grade => Grade {
    name: "{grade.name}",
    min_diameter: 2,
    max_diameter: grade.max_diameter,
    pricing: :per_log,
    offers: grade.offers.map(offer => {
      offer_of(offer.length, 10, [(1, 10), (if offer.repeats_a_class { 1 } else { 2 }, 10)])
    }),
  })

  var refusal: PriceListProblem? = none
  _ = PriceList.new(grades) catch problem { refusal = problem }
  expect refusal == first_mistake(drawn)
}

test "a log gets the price of the last class that it reaches, even if that's lower" {
  offer = offer_of(4000, 88, [(240, 100), (300, 112), (301, 50), (600, 0)])
  expect [0, 239, 240, 299, 300, 301, 599, 600, 20_000].map(scaled => offer.price_for(scaled))
    == [88, 88, 100, 100, 112, 50, 50, 0, 0]
  expect offer_of(4000, 88, []).price_for(300) == 88
  expect offer_of(4000, 88, [(0, 7)]).price_for(0) == 7
}

test "a value is rounded to the nearest cent" {
  expect Pricing.per_log.value(42.50, 0.3) == 42.50
  expect Pricing.per_cubic_meter.value(80, 2.5) == 200
  expect Pricing.per_cubic_meter.value(1, 0.004999) == 0
  expect Pricing.per_cubic_meter.value(1, 0.005) == 0.01
}

test "the largest log at the highest price doesn't overflow" {
  largest: CubicMeters = 62_831.858407  // as scaling.tests finds
  expect Pricing.per_cubic_meter.value(10_000_000_000, largest) == 628_318_584_070_000
}
