// Jobs for the tests of several modules.
import ./job { Job }
import ./prices { Grade, LogLength, Offer, Price, PriceList, Pricing }
import ./stem { Defect, Diameter, Measurement, Position, Stem }

pub fn stem_of(points: [(Position, Diameter)], take defects: List<Defect> = []) -> Stem {
  Stem.new(points.map(((at, diameter)) => Measurement { at, diameter }), defects)
}

// A grade that's priced by the log.
pub fn grade_of(name: Str, min_diameter: Diameter, offers: [(LogLength, Price)]) -> Grade {
  Grade {
    name,
    min_diameter,
    pricing: :per_log,
    offers: offers.map(((length, price)) => Offer { length, price }),
  }
}

type Few = Int where 0 <= it <= 3
type Girth = Int where 0 <= it <= 9

data SmallOffer { extra_length: Few, price: Few }
data SmallGrade { min_girth: Few, pricing: Pricing, offers: [SmallOffer; 2] }
data SmallDefect { from: u8, extra_length: Few, rank: Few }

// A stem of 3 to 12 mm, which is short enough to try every plan. Its few values make ties and exact
// fits common, and it's meters thick so that its logs have volumes worth pricing.
pub data SmallJob {
  butt_girth: Girth,
  sections: [(Few, Girth); 3],
  defects: [SmallDefect?; 3],
  grades: [SmallGrade; 3],
  kerf: Few,
  trim: Few,
}

const names: List<Text> = ["a", "b", "c"]

pub fn SmallJob.job(self) -> Job {
  var points: List<(Position, Diameter)> = [(0, @butt_girth * 500)], top: Position = 0
  for (extra_length, girth) in @sections {
    top += 1 + extra_length
    points.push((top, girth * 500))
  }

  var defects = List<Defect>()
  for drawn in @defects {
    defect = drawn else continue
    from = Int(defect.from) % top
    to = min(from + 1 + defect.extra_length, top)
    defects.push(Defect { from, to, best_grade: names.get(defect.rank) })
  }

  var grades = List<Grade>()
  for rank, grade in @grades {
    var offers = grade.offers.map(o => Offer { length: 1 + o.extra_length, price: Price(o.price) })
    offers.dedup_by(offer => offer.length)
    min_diameter = grade.min_girth * 1000
    grades.push(Grade { name: names[rank], min_diameter, pricing: grade.pricing, offers })
  }

  Job { stem: stem_of(points, defects), prices: PriceList.new(grades), kerf: @kerf, trim: @trim }
}
