import /bucking { Offer }
import ./samples { SmallJob, example_prices, example_stem, mill_prices, real_job }
import ./writers { price_file, stem_file }

const ends =
  `"measurements": [{"at_mm": 0, "diameter_mm": 300}, {"at_mm": 900, "diameter_mm": 250}]`

fn stem_text(defects: Str) -> Text { "\{{ends}, \"defects\": [{defects}]}" }

fn prices_text(offer: Str) -> Text {
  `{"grades": [{"name": "saw", "min_diameter_mm": 200, "pricing": "per_log", "offers": [`
    + offer
    + "]}]}"
}

fn stem_refusal(text: Str) -> Text {
  _ = read_stem(text) catch e { return "{e}" }
  "accepted"
}

fn list_refusal(text: Str) -> Text {
  _ = read_prices(text) catch e { return "{e}" }
  "accepted"
}

fn price_refusal(offer: Str) -> Text { list_refusal(prices_text(offer)) }

test "a stem is read with its defects" {
  stem = read_stem(
    stem_text(
      `{"from_mm": 1, "to_mm": 2, "best_grade": "pulp"}, {"from_mm": 3, "to_mm": 4, "best_grade": null}`
    )
  )

  expect stem.measurements
    == [Measurement { at: 0, diameter: 300 }, Measurement { at: 900, diameter: 250 }]
  expect stem.defects
    == [Defect { from: 1, to: 2, best_grade: "pulp" }, Defect { from: 3, to: 4, best_grade: none }]
  expect read_stem("\{{ends}}").defects == []
}

test "a price list is read exactly" {
  expect read_prices(prices_text(`{"length_mm": 4000, "price": 19.99}`)).grades == [
    Grade {
      name: "saw",
      min_diameter: 200,
      pricing: :per_log,
      offers: [Offer { length: 4000, price: 19.99 }],
    },
  ]
}

test "a job's files read back as that job" (small: SmallJob, seed: u64) {
  for job in [small.job(), real_job(seed)] {
    expect read_prices(price_file(job.prices)).grades == job.prices.grades
    stem = read_stem(stem_file(job.stem))
    expect stem.measurements == job.stem.measurements
    expect stem.defects == job.stem.defects
  }
}

test "a mistake in a stem is refused, and not guessed at" {
  expect stem_refusal("\{{ends}, \"defect\": []}")
    == "line 1: defect isn't allowed here. Did you mean defects?"
  expect stem_refusal(stem_text(`{"from_mm": 1, "to_mm": 2}`))
    == `"defects[0]": needs a best_grade, or null if it permits none`
  expect stem_refusal(stem_text(`{"from_mm": -1, "to_mm": 2, "best_grade": null}`))
    == `"defects[0].from_mm": must be 0 to 200000`
  expect stem_refusal(stem_text(`{"from_mm": 1.5, "to_mm": 2, "best_grade": null}`))
    == `"defects[0].from_mm": must be a whole number`
  expect stem_refusal(stem_text(`{"from_mm": 1, "to_mm": 901, "best_grade": null}`))
    == "defects[0] runs past the last measurement"
}

test "so is a mistake in a price list" {
  expect price_refusal(`{"length_mm": 0, "price": 1}`)
    == `"grades[0].offers[0].length_mm": must be 1 to 200000`
  expect price_refusal(`{"length_mm": 1, "price": -1}`)
    == `"grades[0].offers[0].price": must be 0 to 10000000000`
  expect price_refusal(`{"length_mm": 1, "price": 1.005}`)
    == `"grades[0].offers[0].price": must have at most 2 digits after the point`
  expect price_refusal(`{"length_mm": 1, "price": 1}, {"length_mm": 1, "price": 2}`)
    == "grades[0].offers[1] repeats a length"
}

// Adds fields to the grade of `whole_prices`.
fn grade_refusal(fields: Str) -> Text {
  list_refusal(whole_prices.replace(`"pricing"`, "{fields}, \"pricing\""))
}

test "a largest diameter has a diameter's limits, and isn't null" {
  expect grade_refusal(`"max_diameter_mm": 20000`) == "accepted"
  expect grade_refusal(`"max_diameter_mm": 20001`)
    == `"grades[0].max_diameter_mm": must be 0 to 20000`
  expect grade_refusal(`"max_diameter_mm": null`) == `"grades[0].max_diameter_mm": is null`
}

test "a largest diameter below the minimum is refused" {
  expect grade_refusal(`"max_diameter_mm": 199`)
    == "grades[0].max_diameter_mm is below its min_diameter_mm"
}

test "a scaling has to be one of the four" {
  expect grade_refusal("\"scaling\": \"{each("ends", "small_end", "middle", "solid")}\"")
    == "accepted"
  expect grade_refusal(`"scaling": "huber"`)
    == `"grades[0].scaling": must be ends, small_end, middle or solid`
  expect grade_refusal(`"scaling": null`) == `"grades[0].scaling": is null`
}

fn class_refusal(classes: Str) -> Text {
  price_refusal(`{"length_mm": 1, "price": 1, "classes": ` + classes + "}")
}

test "a class needs a diameter and a price, within their limits, and nothing else" {
  expect class_refusal("[]") == "accepted"
  expect class_refusal(`[{"min_diameter_mm": 20000, "price": 10000000000}]`) == "accepted"
  (classes, problem) = each(
    ("null", `": is null`),
    (`[{"price": 1}]`, `[0].min_diameter_mm": is needed`),
    (`[{"min_diameter_mm": 1}]`, `[0].price": is needed`),
    (`[{"min_diameter_mm": 20001, "price": 1}]`, `[0].min_diameter_mm": must be 0 to 20000`),
    (`[{"min_diameter_mm": 1, "price": -1}]`, `[0].price": must be 0 to 10000000000`),
    (
      `[{"min_diameter_mm": 1, "price": 1.005}]`,
      `[0].price": must have at most 2 digits after the point`,
    ),
  )

  expect class_refusal(classes) == `"grades[0].offers[0].classes` + problem
  expect class_refusal(`[{"min_diameter_mm": 1, "price": 1, "remark": 1}]`)
    .contains("isn't allowed here")
}

test "classes that don't rise are refused" {
  classes = `[{"min_diameter_mm": 300, "price": 90}, {"min_diameter_mm": 300, "price": 100}]`
  expect class_refusal(classes)
    == "grades[0].offers[0].classes[1] needs a larger min_diameter_mm than the one before it"
}

// Between them, these have every kind of record but a class, and every field that's needed.
const whole_prices: Text = prices_text(`{"length_mm": 4000, "price": 19.99}`)
const whole_stem: Text = stem_text(`{"from_mm": 1, "to_mm": 2, "best_grade": null}`)

// The file once for each of its records, with a field added to that record.
fn with_stray_fields(file: Str) -> List<Text> {
  var files = List<Text>()
  for at, byte in file.bytes {
    if byte == '{' {
      files.push("{file[..at + 1]}\"remark\": 1, {file[at + 1..]}")
    }
  }

  files
}

test "an unknown field is refused in any record" {
  expect list_refusal(each(with_stray_fields(whole_prices))).contains("isn't allowed here")
  expect stem_refusal(each(with_stray_fields(whole_stem))).contains("isn't allowed here")
}

test "no field of a price list may be left out" {
  (field, path) = each(
    (`"name": "saw", `, "name"),
    (`"min_diameter_mm": 200, `, "min_diameter_mm"),
    (`"pricing": "per_log", `, "pricing"),
    (`, "offers": [{"length_mm": 4000, "price": 19.99}]`, "offers"),
    (`"length_mm": 4000, `, "offers[0].length_mm"),
    (`, "price": 19.99`, "offers[0].price"),
  )

  expect list_refusal(whole_prices.replace(field, "")) == "\"grades[0].{path}\": is needed"
  expect list_refusal(`{}`) == `"grades": is needed`
}

test "no number of a stem may be left out" {
  (field, path) = each(
    (`"at_mm": 0, `, "measurements[0].at_mm"),
    (`, "diameter_mm": 250`, "measurements[1].diameter_mm"),
    (`"from_mm": 1, `, "defects[0].from_mm"),
    (`"to_mm": 2, `, "defects[0].to_mm"),
  )

  expect stem_refusal(whole_stem.replace(field, "")) == "\"{path}\": is needed"
}

test "a second list of defects can't hide the first" {
  expect stem_refusal(whole_stem.replace("]}", `], "defects": []}`)) == `"defects": appears twice`
}

test "a diameter may be 20 m, and no more" {
  expect stem_refusal(whole_stem.replace("300", "20000")) == "accepted"
  expect stem_refusal(whole_stem.replace("300", "20001"))
    == `"measurements[0].diameter_mm": must be 0 to 20000`
}

test "a refusal says which measurement or grade is at fault" {
  expect stem_refusal(whole_stem.replace(`"at_mm": 0`, `"at_mm": 5`))
    == "the first measurement must be at 0 mm"
  expect stem_refusal(whole_stem.replace("900", "0"))
    == "measurements[1] must be further up than the one before it"

  saw = `{"name": "saw", "min_diameter_mm": 0, "pricing": "per_log", "offers": []}`
  expect list_refusal("\{\"grades\": [{saw}, {saw}]}")
    == "grades[1] has the same name as an earlier grade"
}

// Changes one byte of a file, or truncates it there.
fn damaged(contents: [u8], position: u16, new_byte: u8?) -> List<u8> {
  var bytes = copy contents
  index = Int(position) % bytes.size
  if new_byte is some(byte) { bytes[index] = byte } else { bytes.truncate(index) }
  bytes
}

test "a damaged file is read or refused, and never panics" (position: u16, new_byte: u8?) {
  _ = read_prices(damaged(example_prices, position, new_byte)) catch _ {}
  _ = read_prices(damaged(mill_prices, position, new_byte)) catch _ {}
  _ = read_stem(damaged(example_stem, position, new_byte)) catch _ {}
}
