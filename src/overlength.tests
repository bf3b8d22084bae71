import /bucking { Defect, Diameter, Grade, Plan, Stem }
import ./model
import ./samples {
  SmallJob, even_stem, even_stem_except, grade_of, job_of, outline, real_job, stem_of,
}

// Only saw logs of 200 to 300 mm are bought, and each takes 3100 mm with its trim.
fn saw_job(take stem: Stem, overlength: Position) -> Job {
  saw = Grade { ..grade_of("saw", 200, [(3000, 40)]), max_diameter: 300 }
  job_of(stem, [grade_of("veneer", 0, []), saw, grade_of("pulp", 0, [])], overlength: overlength)
}

test "the last log runs to the top, if all of the extra may stay" {
  expect outline(saw_job(even_stem(3200), 100)) == "saw 0-3200"
  expect outline(saw_job(even_stem(3200), each(0, 90, 99))) == "saw 0-3100"
  expect outline(saw_job(even_stem(3101), 1)) == "saw 0-3101"
}

test "a log runs to a kerf below the next, if all of the extra may stay" {
  // The second log has to begin at 3160, where the stem is thick enough again.
  stem = stem_of([(0, 300), (3100, 200), (3150, 200), (3151, 199), (3160, 200), (6260, 200)])
  rot = Defect { from: 3150, to: 3151, best_grade: none }
  expect outline(saw_job(Stem.new(stem.measurements, [rot]), 50)) == "saw 0-3150, saw 3160-6260"
  expect outline(saw_job(Stem.new(stem.measurements, [rot]), 49)) == "saw 0-3100, saw 3160-6260"
}

test "wood below the first log never stays on" {
  expect outline(saw_job(stem_of([(0, 150), (50, 200), (3150, 300)]), 200)) == "saw 50-3150"
}

test "the minimum diameter counts anywhere in the extra, and at the longer log's end" {
  position = each(3101, 3150, 3199, 3200)
  expect outline(saw_job(even_stem_except(3200, position, 200), 100)) == "saw 0-3200"
  expect outline(saw_job(even_stem_except(3200, position, 199), 100)) == "saw 0-3100"
}

test "a waist below the extra doesn't count" {
  expect outline(saw_job(even_stem_except(3200, each(1, 1500, 3000, 3099), 199), 100))
    == "saw 0-3200"
}

test "a swelling of one millimeter counts anywhere in the extra" {
  expect outline(saw_job(even_stem_except(3200, each(3101, 3150, 3199, 3200), 301), 100))
    == "saw 0-3100"
}

test "an extra is cut off if it has a defect that doesn't permit the log's grade" {
  from = each(3100, 3150, 3199)
  for (best_grade, expected) in [
    ("veneer", "saw 0-3200"),
    ("saw", "saw 0-3200"),
    ("pulp", "saw 0-3100"),
  ] {
    expect outline(saw_job(even_stem(3200, [Defect { from, to: from + 1, best_grade }]), 100))
      == expected
  }

  expect outline(saw_job(even_stem(3200, [Defect { from, to: from + 1, best_grade: none }]), 100))
    == "saw 0-3100"
}

test "an extra doesn't let in a log that's too thin at the end of its usual trim" {
  expect outline(saw_job(stem_of([(0, 200), (1, 199), (3100, 199), (3200, 200)]), 200)) == ""
}

test "the logs are the model's, with their extras" (small: SmallJob, seed: u64) {
  for job in [small.job(), real_job(seed)] {
    expect bucking.plan(job).logs == model.with_extras(job, model.best_by_scheduling(job))
  }
}

// Drawn jobs seldom have a neck in an extra. Here each millimeter around the log's top end is just
// too thin, just thick enough, or thicker.
test "an extra stays on just if all of it is thick enough" {
  var points: List<(Position, Diameter)> = [(0, 300), (3098, 300)]
  points.append([(3099, each(199, 200)), (3100, 200)])
  for at in 3101..=3104 { points.push((at, each(199, 200, 201))) }
  is_thick_enough = points.all(((at, diameter)) => at <= 3100 or diameter >= 200)
  expect outline(saw_job(stem_of(points), 4))
    == if is_thick_enough { "saw 0-3104" } else { "saw 0-3100" }
}

fn without_top_ends(plan: Plan) -> List<Log> {
  plan.logs.map(log => Log { ..log, to: 0, narrow_end: 0 })
}

test "overlength moves only top ends, and saves a cut for each" (small: SmallJob, seed: u64) {
  for job in [small.job(), real_job(seed)] {
    plan = bucking.plan(job)
    plain = bucking.plan(Job { ..job, overlength: 0 })
    expect without_top_ends(plan) == without_top_ends(plain)
    expect plan.value == plain.value

    trims = plan.logs.map(log => log.to - log.from - log.length)
    expect trims.all(trim => job.trim <= trim <= job.trim + job.overlength)
    expect plan.lengths.trim == trims.sum()
    expect plan.cuts.size == plain.cuts.size - trims.count(trim => trim > job.trim)
  }
}
