import /bucking { Offer }

const ends =
  `"measurements": [{"at_mm": 0, "diameter_mm": 300}, {"at_mm": 900, "diameter_mm": 250}]`

fn stem_with(defects: Str) -> Text { "\{{ends}, \"defects\": [{defects}]}" }

fn prices_with(offer: Str) -> Text {
  `{"grades": [{"name": "saw", "min_diameter_mm": 200, "pricing": "per_log", "offers": [`
    + offer
    + "]}]}"
}

fn stem_refusal(text: Str) -> Text {
  _ = read_stem(text) catch e { return "{e}" }
  "accepted"
}

fn price_refusal(offer: Str) -> Text {
  _ = read_prices(prices_with(offer)) catch e { return "{e}" }
  "accepted"
}

test "a stem is read with its defects" {
  stem = read_stem(
    stem_with(
      `{"from_mm": 1, "to_mm": 2, "best_grade": "pulp"}, {"from_mm": 3, "to_mm": 4, "best_grade": null}`
    )
  )

  expect stem.measurements
    == [Measurement { at: 0, diameter: 300 }, Measurement { at: 900, diameter: 250 }]
  expect stem.defects
    == [Defect { from: 1, to: 2, best_grade: "pulp" }, Defect { from: 3, to: 4, best_grade: none }]
  expect read_stem("\{{ends}}").defects == []
}

test "a price list is read exactly" {
  expect read_prices(prices_with(`{"length_mm": 4000, "price": 19.99}`)).grades == [
    Grade {
      name: "saw",
      min_diameter: 200,
      pricing: :per_log,
      offers: [Offer { length: 4000, price: 19.99 }],
    },
  ]
}

test "a mistake in a stem is refused, and not guessed at" {
  expect stem_refusal("\{{ends}, \"defect\": []}")
    == "line 1: defect isn't allowed here. Did you mean defects?"
  expect stem_refusal(stem_with(`{"from_mm": 1, "to_mm": 2}`))
    == `"defects[0]": needs a best_grade, or null if it permits none`
  expect stem_refusal(stem_with(`{"from_mm": -1, "to_mm": 2, "best_grade": null}`))
    == `"defects[0].from_mm": must be 0 to 200000`
  expect stem_refusal(stem_with(`{"from_mm": 1.5, "to_mm": 2, "best_grade": null}`))
    == `"defects[0].from_mm": must be a whole number`
  expect stem_refusal(stem_with(`{"from_mm": 1, "to_mm": 901, "best_grade": null}`))
    == "defects[0] runs past the last measurement"
}

test "so is a mistake in a price list" {
  expect price_refusal(`{"length_mm": 0, "price": 1}`)
    == `"grades[0].offers[0].length_mm": must be 1 to 200000`
  expect price_refusal(`{"length_mm": 1, "price": -1}`)
    == `"grades[0].offers[0].price": must be 0 to 10000000000`
  expect price_refusal(`{"length_mm": 1, "price": 1.005}`)
    == `"grades[0].offers[0].price": must have at most 2 digits after the point`
  expect price_refusal(`{"length_mm": 1, "price": 1}, {"length_mm": 1, "price": 2}`)
    == "grades[0].offers[1] repeats a length"
}
