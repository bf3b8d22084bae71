// Lays out logs on a stem of 1000 mm.
fn cuts_and_waste(ends: [(Position, Position)], kerf: Position = 10) -> Text {
  logs = ends.map(((from, to)) => Log {
    from,
    to,
    grade: "saw",
    length: to - from,
    narrow_end: 0,
    scaled_diameter: 0,
    volume: 0,
    price: 0,
    value: 0,
  })

  layout = lay_out(logs, kerf, 1000)
  "cuts [{listed(layout.cuts)}] waste [{listed(layout.waste)}]"
}

fn listed(spans: [Span]) -> Text { spans.map(span => "{span.from}-{span.to}").join(" ") }

test "a stem that's all one log, or all waste, isn't cut" {
  expect cuts_and_waste([(0, 1000)]) == "cuts [] waste []"
  expect cuts_and_waste([]) == "cuts [] waste [0-1000]"
}

test "one cut parts two logs, and two take out the waste between them" {
  expect cuts_and_waste([(0, 400), (410, 1000)]) == "cuts [400-410] waste []"
  expect cuts_and_waste([(0, 400), (420, 1000)]) == "cuts [400-410 410-420] waste []"
  expect cuts_and_waste([(0, 400), (421, 1000)]) == "cuts [400-410 411-421] waste [410-411]"
}

test "waste at the butt and the top is cut off" {
  expect cuts_and_waste([(100, 900)]) == "cuts [90-100 900-910] waste [0-90 910-1000]"
}

test "a cut that overhangs destroys only the wood that's there" {
  expect cuts_and_waste([(3, 996)]) == "cuts [0-3 996-1000] waste []"
  expect cuts_and_waste([(0, 400), (413, 1000)]) == "cuts [400-410 410-413] waste []"
}

test "shears, which have no kerf, still make cuts" {
  expect cuts_and_waste([(0, 400), (400, 900)], kerf: 0)
    == "cuts [400-400 900-900] waste [900-1000]"
  expect cuts_and_waste([(100, 1000)], kerf: 0) == "cuts [100-100] waste [0-100]"
}
