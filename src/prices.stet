// A mill's price list, and what a log is worth by it.
import json { Json }
import ./scaling { CubicMeters, Scaling, max_cubic_centimeters_per_mm }
import ./stem { Diameter, LogLength, max_length }

// An amount in any one currency.
pub type Money = Decimal(2)

// With this limit, the value of the largest stem fits in a Money.
pub type Price = Money where 0 <= it <= 10_000_000_000

// The highest Price, in cents. No millimeter of a stem can bring more, since no log is shorter than
// that, and a millimeter holds less than a cubic meter.
pub const max_cents = 1_000_000_000_000

pub type Pricing = per_log | per_cubic_meter

// The price of a log whose scaled diameter is `min_diameter` or more, up to the next class.
pub data DiameterClass { min_diameter: Diameter, price: Price }

// A length that the mill buys, not counting trim, and what it pays. The classes go from the
// thinnest to the thickest, and `price` is for a log that reaches none of them.
pub data Offer { length: LogLength, price: Price, classes: List<DiameterClass> = [] }

// `min_diameter` is for both of a log's sawn ends, and for every millimeter of any extra that
// overlength leaves on. `max_diameter` is for every millimeter of the log, trim included. Exactly
// either diameter passes.
pub data Grade {
  name: Text,
  min_diameter: Diameter,
  max_diameter: Diameter = stem.max_diameter,  // No stem is thicker, so this is no limit.
  scaling: Scaling = :ends,
  pricing: Pricing,
  offers: List<Offer>,
}

DiameterClass is Json { min_diameter as "min_diameter_mm" }
Offer is Json { length as "length_mm" }

Grade is Json {
  min_diameter as "min_diameter_mm"
  max_diameter as "max_diameter_mm"
}

// An index is into the list that the caller gave.
pub type PriceListProblem =
  | repeated_name(grade: Size)
  | max_diameter_below_min(grade: Size)
  | repeated_length(grade: Size, offer: Size)
  | class_out_of_order(grade: Size, offer: Size, class: Size)

PriceListProblem is Shown {
  fn text(self) -> Text {
    match self {
      :repeated_name(grade) => "grades[{grade}] has the same name as an earlier grade"
      :max_diameter_below_min(grade) =>
        "grades[{grade}].max_diameter_mm is below its min_diameter_mm"
      :repeated_length(grade, offer) => "grades[{grade}].offers[{offer}] repeats a length"
      :class_out_of_order(grade, offer, class) => "grades[{grade}].offers[{offer}].classes[{class}] needs a larger min_diameter_mm than the one before it"
    }
  }
}

// A grade's position in `grades` is its rank, and rank 0 is the best. Prices have no say in that.
pub type PriceList { pub readonly grades: List<Grade> }
  claim is_well_formed(@grades)

spec fn has_distinct_lengths(offers: [Offer]) -> Bool {
  every j in 0..offers.size {
    every i in 0..j { offers[i].length != offers[j].length }
  }
}

pub spec fn are_rising(classes: [DiameterClass]) -> Bool {
  every j in 0..classes.size {
    every i in 0..j { classes[i].min_diameter < classes[j].min_diameter }
  }
}

spec fn is_well_formed(grades: [Grade]) -> Bool {
  (every j in 0..grades.size {
    every i in 0..j { grades[i].name != grades[j].name }
  })
    and (every grade in grades {
      grade.min_diameter <= grade.max_diameter
        and has_distinct_lengths(grade.offers)
        and every offer in grade.offers { are_rising(offer.classes) }
    })
}

// List the grades from the best to the worst.
pub fn PriceList.new(take grades: List<Grade>) -> PriceList fails PriceListProblem {
  claim succeeds == is_well_formed(old grades)
  claim if succeeds { result.grades == old grades }

  var names = Set<Text>()
  for rank, grade in grades {
    if not names.add(grade.name) { fail PriceListProblem.repeated_name(rank) }
    if grade.max_diameter < grade.min_diameter {
      fail PriceListProblem.max_diameter_below_min(rank)
    }

    var lengths = Set<LogLength>()
    for i, offer in grade.offers {
      if not lengths.add(offer.length) { fail PriceListProblem.repeated_length(rank, i) }
      if first_out_of_order(offer.classes) is some(class) {
        fail PriceListProblem.class_out_of_order(rank, i, class)
      }
    }
  }

  PriceList { grades }
}

fn first_out_of_order(classes: [DiameterClass]) -> Size? {
  claim (result is none) == are_rising(classes)

  for i in 1..classes.size {
    if classes[i].min_diameter <= classes[i - 1].min_diameter { return i }
  }

  none
}

pub fn PriceList.rank_of(self, name: Str) -> Size? {
  claim every rank, grade in @grades { (result == rank) == (grade.name == name) }

  @grades.find_where(grade => grade.name == name)
}

// For looking up many names, since `rank_of` goes through the list each time.
internal fn PriceList.ranks_by_name(self) -> Map<Text, Size> {
  claim every name: Text { result.get(name) == @rank_of(name) }

  var ranks = Map<Text, Size>()
  for rank, grade in @grades { ranks[grade.name] = rank }
  ranks
}

// The price of the last class that the scaled diameter reaches, or else the offer's own.
pub spec fn class_price(offer: Offer, scaled: Int) -> Price {
  opaque
  match offer.classes.find_last_where(class => class.min_diameter <= scaled) {
    some(last) => offer.classes[last].price
    none => offer.price
  }
}

internal fn Offer.price_for(self, scaled: Diameter) -> Price {
  proved require are_rising(@classes)
  claim result == class_price(self, scaled)

  reached = @classes.partition_point(class => class.min_diameter <= scaled)
  if reached == 0 { @price } else { @classes[reached - 1].price }
}

// What a log brings, to the nearest cent, with half a cent rounded up.
pub spec fn cents_for(pricing: Pricing, price_in_cents: Int, cubic_centimeters: Int) -> Int {
  opaque
  match pricing {
    :per_log => price_in_cents
    :per_cubic_meter => (price_in_cents * cubic_centimeters + 500_000) / 1_000_000
  }
}

internal fn Pricing.value(self, price: Price, paid_volume: CubicMeters) -> Money {
  require 0 <= paid_volume.units <= max_length * max_cubic_centimeters_per_mm
  claim result.units == cents_for(self, price.units, paid_volume.units)
  claim 0 <= result.units <= max(max_cents, paid_volume.units * (max_cents / 1_000_000))

  match self {
    :per_log => price
    :per_cubic_meter => {
      // The whole cubic meters are priced apart from the rest, since one product could overflow.
      whole = paid_volume.units / 1_000_000
      rest = paid_volume.units % 1_000_000
      Money.units(price.units * whole + (price.units * rest + 500_000) / 1_000_000)
    }
  }
}
