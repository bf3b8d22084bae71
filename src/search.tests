import ./job { best_ranks_of }
import ./model
import ./prices { Grade }
import ./samples {
  SmallJob, even_stem, even_stem_except, grade_of, job_of, offer_of, outline, real_job, stem_of,
}
import ./stem { Defect }

fn logs_of(job: Job) -> List<Log> { best_logs(job, best_ranks_of(job)) }

test "two lesser logs beat the single best one" {
  saw = grade_of("saw", 0, [(5000, 70), (3000, 40)])
  expect outline(job_of(even_stem(6210), [saw])) == "saw 0-3100, saw 3110-6210"

  // One millimeter less leaves no room for the kerf and both trims.
  expect outline(job_of(even_stem(6209), [saw])) == "saw 0-5100"
}

test "the narrow end is measured past the trim, and may be the lower end" {
  grades: List<Grade> = [grade_of("saw", 200, [(3000, 40)]), grade_of("pulp", 0, [(3000, 5)])]
  expect outline(job_of(stem_of([(0, 300), (3100, 200)]), grades)) == "saw 0-3100"
  expect outline(job_of(stem_of([(0, 300), (3099, 200), (3100, 199)]), grades)) == "pulp 0-3100"
  expect outline(job_of(stem_of([(0, 100), (4000, 900)]), grades)) == "saw 500-3600"
}

test "a waist where the paid length ends counts for the volume, but not for the grade" {
  saw = grade_of("saw", 300, [(4000, 40)])
  logs = logs_of(job_of(stem_of([(0, 400), (4000, 200), (4100, 350)]), [saw]))
  expect logs.map(log => (log.narrow_end, log.volume)) == [(350, 0.314159)]
}

test "a defect that only the trim touches still lowers the grade" {
  grades: List<Grade> = [grade_of("saw", 0, [(3000, 40)]), grade_of("pulp", 0, [(3000, 5)])]
  rot = Defect { from: 3099, to: 3200, best_grade: "pulp" }
  expect outline(job_of(even_stem(3200, [rot]), grades)) == "pulp 0-3100"
  expect outline(job_of(even_stem(3200, [Defect { ..rot, from: 3100 }]), grades)) == "saw 0-3100"
}

test "rot is cut out when the sound wood pays more" {
  grades: List<Grade> = [grade_of("saw", 0, [(3000, 40)]), grade_of("pulp", 0, [(3000, 5)])]
  rot = Defect { from: 0, to: 777, best_grade: "pulp" }
  expect outline(job_of(even_stem(6000, [rot]), grades)) == "saw 777-3877"

  // With room for two logs, the rot is sold as pulp.
  expect outline(job_of(even_stem(6500, [rot]), grades)) == "pulp 0-3100, saw 3110-6210"
}

test "a swelling of one millimeter counts anywhere in a log, and exactly the largest passes" {
  saw = Grade { ..grade_of("saw", 0, [(3000, 40)]), max_diameter: 300 }
  grades: List<Grade> = [saw, grade_of("pulp", 0, [(3000, 5)])]
  expect outline(job_of(even_stem(3100), grades)) == "saw 0-3100"

  swollen = even_stem_except(3100, each(0, 1, 1500, 3000, 3050, 3099, 3100), 301)
  expect outline(job_of(swollen, grades)) == "pulp 0-3100"
}

test "a swelling may lie in the cut between two logs" {
  saw = Grade { ..grade_of("saw", 0, [(3000, 40)]), max_diameter: 300 }
  stem = stem_of([(0, 300), (3100, 300), (3105, 400), (3110, 300), (6210, 300)])
  expect outline(job_of(stem, [saw])) == "saw 0-3100, saw 3110-6210"
}

test "wood that's too thick for one grade may go to a better one, if its defects permit" {
  saw = Grade { ..grade_of("saw", 0, [(3000, 40)]), max_diameter: 299 }
  grades: List<Grade> = [grade_of("veneer", 0, [(3000, 9)]), saw, grade_of("pulp", 0, [(3000, 5)])]
  expect outline(job_of(even_stem(3100), grades)) == "veneer 0-3100"

  stain = Defect { from: 0, to: 1, best_grade: "saw" }
  expect outline(job_of(even_stem(3100, [stain]), grades)) == "pulp 0-3100"
}

test "a log is moved up the stem, out of a thick class that pays less or nothing" {
  saw = Grade { ..grade_of("saw", 0, []), offers: [offer_of(3000, 40, [(300, each(39, 0))])] }
  expect outline(job_of(stem_of([(0, 400), (4000, 300), (5000, 200)]), [saw])) == "saw 1001-4101"
}

test "a class doesn't let in a log that's too thin for its grade, or keep one out" {
  saw = Grade { ..grade_of("saw", 301, []), offers: [offer_of(3000, 40, [(100, 50)])] }
  expect outline(job_of(even_stem(3100), [saw])) == ""

  pulp = Grade { ..grade_of("pulp", 0, []), offers: [offer_of(3000, 5, [(301, 9)])] }
  expect outline(job_of(even_stem(3100), [pulp])) == "pulp 0-3100"
}

test "a lower grade is used if it pays more" {
  grades: List<Grade> = [grade_of("saw", 0, [(3000, 40)]), grade_of("pulp", 0, [(3000, 41)])]
  expect outline(job_of(even_stem(3100), grades)) == "pulp 0-3100"
}

test "there are no logs if none fits or pays" {
  saw = grade_of("saw", 0, [(3000, 40)])
  expect outline(job_of(even_stem(3099), [saw])) == ""
  expect outline(job_of(even_stem(9000), [])) == ""
  expect outline(job_of(even_stem(9000), [grade_of("free", 0, [(3000, 0)])])) == ""
  expect outline(job_of(even_stem(5000, [Defect { from: 2500, to: 2501, best_grade: none }]), [
    saw,
  ])) == ""
}

test "ties go to the butt, then the better grade, then the length that's listed first" {
  grades = ["a", "b"].map(name => grade_of(name, 0, [(4000, 40), (3000, 40)]))
  expect outline(job_of(even_stem(5000), grades)) == "a 0-4100"
}

test "the logs are those that trying every plan finds" (small: SmallJob) {
  job = small.job()
  expected = model.best_by_trying_every_plan(job)
  expect logs_of(job) == expected

  // This is the model that real stems are compared with, since they have too many plans to try.
  expect model.best_by_scheduling(job) == expected
}

test "on a stem of real size, the logs are those that scheduling finds" (seed: u64) {
  job = real_job(seed)
  expect logs_of(job) == model.best_by_scheduling(job)
}
