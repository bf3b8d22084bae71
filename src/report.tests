import /bucking { Job }
import ./samples { SmallJob, grade_of, job_of, real_job, stem_of }
import ./writers { array, object, with_places }

// Columns are two spaces apart or more, and a grade's name may have one space in it.
fn cells_of(line: Str) -> List<Text> {
  line.split_text("  ").filter(cell => not cell.is_blank()).map(cell => "{cell.trim()}")
}

fn check_table(job: Job) {
  plan = bucking.plan(job)
  table_text = table_of(plan)
  lines = table_text.lines()
  expect cells_of(lines[0]) == [
    "piece", "from mm", "to mm", "grade", "length mm", "narrow end mm", "scaled mm", "m3", "price",
    "value",
  ]

  // Each piece has one row, with its own numbers, and there are no other rows.
  rows = lines[1..lines.size - 3].map(line => cells_of(line))
  expect rows.size == plan.logs.size + plan.cuts.size + plan.waste.size
  expect rows.filter(row => row[0] == "log") == plan.logs.map(log => expected_cells(log))
  for (piece, spans) in [("cut", plan.cuts), ("waste", plan.waste)] {
    expect rows.filter(row => row[0] == piece).map(row => row[1..].join(" "))
      == spans.map(span => "{span.from} {span.to}")
  }

  // Each row begins where the one above it ends.
  var end = "0"
  for row in rows {
    expect row[1] == end
    end = row[2]
  }

  expect end == "{job.stem.length()}"

  used = plan.lengths
  parts = "logs {used.logs} + trim {used.trim} + kerf {used.kerf} + waste {used.waste}"
  expect table_text.ends_with(
    "\n\n{parts} = {job.stem.length()} mm\nvalue {with_places(plan.value.units, 2)}\n"
  )
}

fn expected_cells(log: Log) -> List<Text> {
  [
    "log",
    "{log.from}",
    "{log.to}",
    log.grade,
    "{log.length}",
    "{log.narrow_end}",
    "{log.scaled_diameter}",
    with_places(log.volume.units, 6),
    with_places(log.price.units, 2),
    with_places(log.value.units, 2),
  ]
}

test "a small stem's table shows each piece once, in order" (small: SmallJob) {
  check_table(small.job())
}

test "a real stem's table shows each piece once, in order" (seed: u64) {
  check_table(real_job(seed))
}

// Writes the JSON by hand, so that it shares no field names or number formats with the encoder.
fn expected_json(plan: Plan) -> Text {
  logs = plan.logs.map(log => object([
    ("from_mm", "{log.from}"),
    ("to_mm", "{log.to}"),
    ("grade", "\"{log.grade}\""),
    ("length_mm", "{log.length}"),
    ("narrow_end_mm", "{log.narrow_end}"),
    ("scaled_mm", "{log.scaled_diameter}"),
    ("volume_m3", with_places(log.volume.units, 6)),
    ("price", with_places(log.price.units, 2)),
    ("value", with_places(log.value.units, 2)),
  ]))

  lengths = object([
    ("logs", "{plan.lengths.logs}"),
    ("trim", "{plan.lengths.trim}"),
    ("kerf", "{plan.lengths.kerf}"),
    ("waste", "{plan.lengths.waste}"),
  ])

  whole = object([
    ("logs", array(logs)),
    ("cuts", expected_spans(plan.cuts)),
    ("waste", expected_spans(plan.waste)),
    ("lengths_mm", lengths),
    ("value", with_places(plan.value.units, 2)),
  ])

  "{whole}\n"
}

fn expected_spans(spans: [Span]) -> Text {
  array(spans.map(span => object([("from_mm", "{span.from}"), ("to_mm", "{span.to}")])))
}

test "the JSON shows each piece once, in order" (small: SmallJob, seed: u64) {
  for job in [small.job(), real_job(seed)] {
    plan = bucking.plan(job)
    expect json_of(plan) == expected_json(plan)
  }
}

test "a plan with no logs, from an empty price list, has empty lists in its JSON" {
  plan = bucking.plan(job_of(stem_of([(0, 300), (9000, 250)]), [], kerf: 8))
  expected = [
    `{"logs":[],"cuts":[],"waste":[{"from_mm":0,"to_mm":9000}],`,
    `"lengths_mm":{"logs":0,"trim":0,"kerf":0,"waste":9000},"value":0.00}`,
  ]
  expect json_of(plan) == "{expected.join("")}\n"
}

test "a grade's name can't add a row to the table, or a field to the JSON" {
  name = "a\",\"value\":9\\\nlog"
  grade = grade_of(name, 0, [(1000, 1)])
  plan = bucking.plan(job_of(stem_of([(0, 9), (1000, 9)]), [grade], kerf: 0, trim: 0))
  expect table_of(plan).lines().size == 5
  expect json.parse(json_of(plan)).root().at("logs").item(0).at("grade").as_text() == name
}
