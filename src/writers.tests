// Writes numbers, JSON and the command's two files by hand, for tests that mustn't rely on the
// program's own writers.
import /bucking { PriceList, Stem }

pub fn with_places(units: Int, places: Size) -> Text {
  one = Int(10).pow(places)
  "{units / one}.{(units % one).zero_pad(places)}"
}

pub fn array(items: [Text]) -> Text { "[{items.join(",")}]" }

pub fn object(fields: [(Text, Text)]) -> Text {
  "\{{fields.map(((name, value)) => "\"{name}\":{value}").join(",")}}"
}

pub fn price_file(prices: PriceList) -> Text {
  grades = prices.grades.map(grade => object([
    ("name", "\"{grade.name}\""),
    ("min_diameter_mm", "{grade.min_diameter}"),
    ("max_diameter_mm", "{grade.max_diameter}"),
    ("scaling", "\"{grade.scaling.name}\""),
    ("pricing", if grade.pricing is :per_log { `"per_log"` } else { `"per_cubic_meter"` }),
    (
      "offers",
      array(grade.offers.map(offer => object([
        ("length_mm", "{offer.length}"),
        ("price", with_places(offer.price.units, 2)),
        (
          "classes",
          array(offer.classes.map(class => object([
            ("min_diameter_mm", "{class.min_diameter}"),
            ("price", with_places(class.price.units, 2)),
          ]))),
        ),
      ]))),
    ),
  ]))

  object([("grades", array(grades))])
}

pub fn stem_file(stem: Stem) -> Text {
  measurements = stem.measurements.map(measured => object([
    ("at_mm", "{measured.at}"),
    ("diameter_mm", "{measured.diameter}"),
  ]))

  defects = stem.defects.map(defect => object([
    ("from_mm", "{defect.from}"),
    ("to_mm", "{defect.to}"),
    ("best_grade", defect.best_grade.map(name => "\"{name}\"") else "null"),
  ]))

  object([("measurements", array(measurements)), ("defects", array(defects))])
}
