import /bucking { Defect, Diameter, Grade, Plan, Stem }
import ./model
import ./samples {
  SmallJob, even_stem, even_stem_except, grade_of, job_of, outline, real_job, stem_of, table_for,
}

// Only saw logs of 200 to 300 mm are bought, and each takes 3100 mm with its trim.
fn saw_job(take stem: Stem, overlength: Position) -> Job {
  saw = Grade { ..grade_of("saw", 200, [(3000, 40)]), max_diameter: 300 }
  job_of(stem, [grade_of("veneer", 0, []), saw, grade_of("pulp", 0, [])], overlength: overlength)
}

const saw_by_volume = grade_of("saw", 200, [(4000, 100)], :per_cubic_meter)
const saw_by_log = grade_of("saw", 200, [(4000, 25)])

// Where an extra lies, and how long it may be.

test "the last log runs to the top, if all of the extra may stay" {
  expect outline(saw_job(even_stem(3200), 100)) == "saw 0-3200"
  expect outline(saw_job(even_stem(3200), each(0, 90, 99))) == "saw 0-3100"
  expect outline(saw_job(even_stem(3101), 1)) == "saw 0-3101"
}

test "a log runs to a kerf below the next, if all of the extra may stay" {
  // The second log has to begin at 3160, where the stem is thick enough again.
  stem = stem_of([(0, 300), (3100, 200), (3150, 200), (3151, 199), (3160, 200), (6260, 200)])
  rot = Defect { from: 3150, to: 3151, best_grade: none }
  expect outline(saw_job(Stem.new(stem.measurements, [rot]), 50)) == "saw 0-3150, saw 3160-6260"
  expect outline(saw_job(Stem.new(stem.measurements, [rot]), 49)) == "saw 0-3100, saw 3160-6260"
}

// A pole can't begin until the stem is down to 310 mm, which leaves a gap above the saw log.
const saw_and_pole: List<Grade> = [
  grade_of("saw", 300, [(4000, 100)], :per_cubic_meter),
  Grade { ..grade_of("pole", 100, [(3000, 20)]), max_diameter: 310 },
]

// This is README.md's example.
test "an extra that stays on saves a cut, and becomes trim" {
  stem = stem_of([(0, 400), (4000, 320), (4250, 310), (7350, 220)])
  expect table_for(job_of(stem, saw_and_pole, kerf: 8, overlength: 118)) == """
    piece  from mm  to mm  grade  length mm  narrow end mm  scaled mm        m3   price  value
    log          0   4218  saw         4000            311        320  0.412177  100.00  41.22
    cut       4218   4226
    log       4226   7350  pole        3000            220        223  0.171801   20.00  20.00

    logs 7000 + trim 342 + kerf 8 + waste 0 = 7350 mm
    value 61.22

    """

  expect table_for(job_of(stem, saw_and_pole, kerf: 8, overlength: 117)) == """
    piece  from mm  to mm  grade  length mm  narrow end mm  scaled mm        m3   price  value
    log          0   4100  saw         4000            316        320  0.412177  100.00  41.22
    cut       4100   4108
    waste     4108   4218
    cut       4218   4226
    log       4226   7350  pole        3000            220        223  0.171801   20.00  20.00

    logs 7000 + trim 224 + kerf 16 + waste 110 = 7350 mm
    value 61.22

    """
}

test "an extra that's shorter than the kerf stays on" {
  stem = stem_of([(0, 400), (4000, 320), (4111, 311), (4112, 310), (7217, 220)])
  expect table_for(job_of(stem, saw_and_pole, kerf: 8, overlength: 5)) == """
    piece  from mm  to mm  grade  length mm  narrow end mm  scaled mm        m3   price  value
    log          0   4104  saw         4000            311        320  0.412177  100.00  41.22
    cut       4104   4112
    log       4112   7217  pole        3000            220        223  0.171801   20.00  20.00

    logs 7000 + trim 209 + kerf 8 + waste 0 = 7217 mm
    value 61.22

    """
}

test "with no kerf, a log runs right up to the next" {
  stem = stem_of([(0, 400), (4000, 320), (4250, 310), (7350, 220)])
  expect table_for(job_of(stem, saw_and_pole, kerf: 0, overlength: 200)) == """
    piece  from mm  to mm  grade  length mm  narrow end mm  scaled mm        m3   price  value
    log          0   4226  saw         4000            310        320  0.412177  100.00  41.22
    cut       4226   4226
    log       4226   7350  pole        3000            220        223  0.171801   20.00  20.00

    logs 7000 + trim 350 + kerf 0 + waste 0 = 7350 mm
    value 61.22

    """
}

test "wood below the first log never stays on" {
  expect outline(saw_job(stem_of([(0, 150), (50, 200), (3150, 300)]), 200)) == "saw 50-3150"

  rot = Defect { from: 0, to: 50, best_grade: none }
  stem = stem_of([(0, 400), (4050, 320), (4300, 295)], [rot])
  expect table_for(job_of(stem, [saw_by_volume], kerf: 8, overlength: 200)) == """
    piece  from mm  to mm  grade  length mm  narrow end mm  scaled mm        m3   price  value
    waste        0     42
    cut         42     50
    log         50   4300  saw         4000            295        320  0.410922  100.00  41.09

    logs 4000 + trim 250 + kerf 8 + waste 42 = 4300 mm
    value 41.09

    """
}

// The grade's minimum diameter.

test "the minimum diameter counts anywhere in the extra, and at the longer log's end" {
  position = each(3101, 3150, 3199, 3200)
  expect outline(saw_job(even_stem_except(3200, position, 200), 100)) == "saw 0-3200"
  expect outline(saw_job(even_stem_except(3200, position, 199), 100)) == "saw 0-3100"

  tapering = stem_of([(0, 300), (4100, 201), (4200, 199)])
  expect outline(job_of(tapering, [saw_by_volume], kerf: 8, overlength: 200)) == "saw 0-4100"
}

// Drawn jobs seldom have a neck in an extra. Here each millimeter around the log's top end is just
// too thin, just thick enough, or thicker.
test "an extra stays on just if all of it is thick enough" {
  var points: List<(Position, Diameter)> = [(0, 300), (3098, 300)]
  points.append([(3099, each(199, 200)), (3100, 200)])
  for at in 3101..=3104 { points.push((at, each(199, 200, 201))) }
  is_thick_enough = points.all(((at, diameter)) => at <= 3100 or diameter >= 200)
  expect outline(saw_job(stem_of(points), 4))
    == if is_thick_enough { "saw 0-3104" } else { "saw 0-3100" }
}

test "a neck is held to the minimum of its own log's grade" {
  necked: List<(Position, Diameter)> = [(0, 300), (4100, 220), (4200, 120), (4300, 200)]
  expect table_for(job_of(stem_of(necked), [saw_by_volume], kerf: 8, overlength: 200)) == """
    piece  from mm  to mm  grade  length mm  narrow end mm  scaled mm        m3   price  value
    log          0   4100  saw         4000            220        221  0.218091  100.00  21.81
    cut       4100   4108
    waste     4108   4300

    logs 4000 + trim 100 + kerf 8 + waste 192 = 4300 mm
    value 21.81

    """

  pulp = grade_of("pulp", 70, [(4000, 30)], :per_cubic_meter)
  stained = stem_of(necked, [Defect { from: 0, to: 4300, best_grade: "pulp" }])
  expect table_for(job_of(stained, [saw_by_volume, pulp], kerf: 8, overlength: 200)) == """
    piece  from mm  to mm  grade  length mm  narrow end mm  scaled mm        m3  price  value
    log          0   4300  pulp        4000            200        221  0.218091  30.00   6.54

    logs 4000 + trim 300 + kerf 0 + waste 0 = 4300 mm
    value 6.54

    """
}

test "a neck that may stay on isn't the log's narrow end" {
  stem = stem_of([(0, 300), (4100, 220), (4200, 200), (4300, 210)])
  expect table_for(job_of(stem, [saw_by_volume], kerf: 8, overlength: 200)) == """
    piece  from mm  to mm  grade  length mm  narrow end mm  scaled mm        m3   price  value
    log          0   4300  saw         4000            210        221  0.218091  100.00  21.81

    logs 4000 + trim 300 + kerf 0 + waste 0 = 4300 mm
    value 21.81

    """
}

// The upper log begins at 4226, so the lower one's extra ends at 4218. The stem is too thin at just
// one position.
fn neck_between_logs(neck: Position) -> Job {
  points: List<(Position, Diameter)> = [
    (0, 300),
    (neck - 1, 250),
    (neck, 199),
    (neck + 1, 250),
    (4226, 250),
    (8326, 220),
  ]
  rot = Defect { from: 4218, to: 4226, best_grade: none }
  job_of(stem_of(points, [rot]), [saw_by_log], kerf: 8, overlength: 200)
}

test "a neck just below the new sawn end counts, and one inside the cut above doesn't" {
  expect table_for(neck_between_logs(4217)) == """
    piece  from mm  to mm  grade  length mm  narrow end mm  scaled mm        m3  price  value
    log          0   4100  saw         4000            251        252  0.241124  25.00  25.00
    cut       4100   4108
    waste     4108   4218
    cut       4218   4226
    log       4226   8326  saw         4000            220        220  0.174201  25.00  25.00

    logs 8000 + trim 200 + kerf 16 + waste 110 = 8326 mm
    value 50.00

    """

  expect table_for(neck_between_logs(4219)) == """
    piece  from mm  to mm  grade  length mm  narrow end mm  scaled mm        m3  price  value
    log          0   4218  saw         4000            250        252  0.241124  25.00  25.00
    cut       4218   4226
    log       4226   8326  saw         4000            220        220  0.174201  25.00  25.00

    logs 8000 + trim 318 + kerf 8 + waste 0 = 8326 mm
    value 50.00

    """
}

test "a waist below the extra doesn't count" {
  waisted = even_stem_except(3200, each(1, 1500, 3000, 3099), 199)
  expect outline(saw_job(waisted, 100)) == "saw 0-3200"

  twice = stem_of([(0, 300), (2000, 150), (4000, 240), (4050, 190), (4100, 230), (4250, 220)])
  expect outline(job_of(twice, [saw_by_log], kerf: 8, overlength: 200)) == "saw 0-4250"
}

test "an extra doesn't let in a log that's too thin at the end of its usual trim" {
  expect outline(saw_job(stem_of([(0, 200), (1, 199), (3100, 199), (3200, 200)]), 200)) == ""
}

// The grade's largest diameter, and defects.

test "a swelling of one millimeter counts anywhere in the extra" {
  swollen = even_stem_except(3200, each(3101, 3150, 3199, 3200), 301)
  expect outline(saw_job(swollen, 100)) == "saw 0-3100"

  saw = Grade { ..saw_by_log, max_diameter: 400 }
  gradual = stem_of([(0, 400), (4100, 380), (4150, 401), (4200, 378)])
  expect outline(job_of(gradual, [saw], kerf: 8, overlength: 200)) == "saw 0-4100"
}

test "an extra is cut off if it has a defect that doesn't permit the log's grade" {
  from = each(3100, 3150, 3199)
  for (best_grade, to) in [("veneer", 3200), ("saw", 3200), ("pulp", 3100)] {
    stem = even_stem(3200, [Defect { from, to: from + 1, best_grade }])
    expect outline(saw_job(stem, 100)) == "saw 0-{to}"
  }

  rotten = even_stem(3200, [Defect { from, to: from + 1, best_grade: none }])
  expect outline(saw_job(rotten, 100)) == "saw 0-3100"
}

test "each extra is judged by its own defects, and not by those in the cut above" {
  pulp = grade_of("pulp", 70, [(4000, 30)], :per_cubic_meter)
  defects: List<Defect> = [
    Defect { from: 4120, to: 4180, best_grade: "saw" },
    Defect { from: 4192, to: 4200, best_grade: none },
    Defect { from: 8400, to: 8450, best_grade: "pulp" },
  ]

  stem = stem_of([(0, 340), (8450, 260)], defects)
  expect table_for(job_of(stem, [saw_by_volume, pulp], kerf: 8, overlength: 200)) == """
    piece  from mm  to mm  grade  length mm  narrow end mm  scaled mm        m3   price  value
    log          0   4192  saw         4000            300        302  0.324847  100.00  32.48
    cut       4192   4200
    log       4200   8300  saw         4000            261        262  0.249197  100.00  24.92
    cut       8300   8308
    waste     8308   8450

    logs 8000 + trim 292 + kerf 16 + waste 142 = 8450 mm
    value 57.40

    """
}

test "an extra with rot is cut off, even if that takes two cuts side by side" {
  stem = stem_of([(0, 300), (8210, 250)], [Defect { from: 4100, to: 4110, best_grade: none }])
  expect table_for(job_of(stem, [saw_by_volume], kerf: 8, overlength: 200)) == """
    piece  from mm  to mm  grade  length mm  narrow end mm  scaled mm        m3   price  value
    log          0   4100  saw         4000            275        275  0.260163  100.00  26.02
    cut       4100   4108
    cut       4108   4110
    log       4110   8210  saw         4000            250        250  0.216104  100.00  21.61

    logs 8000 + trim 200 + kerf 10 + waste 0 = 8210 mm
    value 47.63

    """
}

// Drawn jobs.

test "the logs are the model's, with their extras" (small: SmallJob, seed: u64) {
  for job in [small.job(), real_job(seed)] {
    expect bucking.plan(job).logs == model.with_extras(job, model.best_by_scheduling(job))
  }
}

fn without_top_ends(plan: Plan) -> List<Log> {
  plan.logs.map(log => Log { ..log, to: 0, narrow_end: 0 })
}

test "overlength moves only top ends, and saves a cut for each" (small: SmallJob, seed: u64) {
  for job in [small.job(), real_job(seed)] {
    plan = bucking.plan(job)
    plain = bucking.plan(Job { ..job, overlength: 0 })
    expect without_top_ends(plan) == without_top_ends(plain)
    expect plan.value == plain.value

    trims = plan.logs.map(log => log.to - log.from - log.length)
    expect trims.all(trim => job.trim <= trim <= job.trim + job.overlength)
    expect plan.lengths.trim == trims.sum()
    expect plan.cuts.size == plain.cuts.size - trims.count(trim => trim > job.trim)
  }
}
