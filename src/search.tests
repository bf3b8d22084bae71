import ./job { best_ranks_of }
import ./model
import ./prices { Grade }
import ./samples {
  SmallJob, even_stem, even_stem_except, grade_of, job_of, outline, real_job, stem_of, table_for,
}
import ./stem { Defect }

// The most money, and ties.

test "two lesser logs beat the single best one" {
  saw = grade_of("saw", 0, [(5000, 70), (3000, 40)])
  expect outline(job_of(even_stem(6210), [saw])) == "saw 0-3100, saw 3110-6210"

  // One millimeter less leaves no room for the kerf and both trims.
  expect outline(job_of(even_stem(6209), [saw])) == "saw 0-5100"
}

test "a lower grade is used if it pays more" {
  grades: List<Grade> = [grade_of("saw", 0, [(3000, 40)]), grade_of("pulp", 0, [(3000, 41)])]
  expect outline(job_of(even_stem(3100), grades)) == "pulp 0-3100"
}

test "there are no logs if none fits or pays" {
  saw = grade_of("saw", 0, [(3000, 40)])
  expect outline(job_of(even_stem(3099), [saw])) == ""
  expect outline(job_of(even_stem(9000), [])) == ""
  expect outline(job_of(even_stem(9000), [grade_of("free", 0, [(3000, 0)])])) == ""
  expect outline(job_of(even_stem(5000, [Defect { from: 2500, to: 2501, best_grade: none }]), [
    saw,
  ])) == ""
}

test "ties go to the butt, then the better grade, then the length that's listed first" {
  grades = ["a", "b"].map(name => grade_of(name, 0, [(4000, 40), (3000, 40)]))
  expect outline(job_of(even_stem(5000), grades)) == "a 0-4100"
}

test "a tie is settled in the same way on a stem that tapers" {
  pole = grade_of("pole", 100, [(4000, 40), (3000, 40)])
  post = grade_of("post", 100, [(3000, 40)])
  expect table_for(job_of(stem_of([(0, 300), (5000, 250)]), [pole, post], kerf: 8)) == """
    piece  from mm  to mm  grade  length mm  narrow end mm  scaled mm        m3  price  value
    log          0   4100  pole        4000            259        260  0.247558  40.00  40.00
    cut       4100   4108
    waste     4108   5000

    logs 4000 + trim 100 + kerf 8 + waste 892 = 5000 mm
    value 40.00

    """
}

// A grade's minimum diameter.

test "the narrow end is measured past the trim, and may be the lower end" {
  grades: List<Grade> = [grade_of("saw", 200, [(3000, 40)]), grade_of("pulp", 0, [(3000, 5)])]
  expect outline(job_of(stem_of([(0, 300), (3100, 200)]), grades)) == "saw 0-3100"
  expect outline(job_of(stem_of([(0, 300), (3099, 200), (3100, 199)]), grades)) == "pulp 0-3100"
  expect outline(job_of(stem_of([(0, 100), (4000, 900)]), grades)) == "saw 500-3600"
}

test "a waist where the paid length ends counts for the volume, but not for the grade" {
  saw = grade_of("saw", 300, [(4000, 40)])
  logs = logs_of(job_of(stem_of([(0, 400), (4000, 200), (4100, 350)]), [saw]))
  expect logs.map(log => (log.narrow_end, log.volume)) == [(350, 0.314159)]
}

// Defects.

test "a defect that only the trim touches still lowers the grade" {
  grades: List<Grade> = [grade_of("saw", 0, [(3000, 40)]), grade_of("pulp", 0, [(3000, 5)])]
  rot = Defect { from: 3099, to: 3200, best_grade: "pulp" }
  expect outline(job_of(even_stem(3200, [rot]), grades)) == "pulp 0-3100"
  expect outline(job_of(even_stem(3200, [Defect { ..rot, from: 3100 }]), grades)) == "saw 0-3100"
}

test "rot is cut out when the sound wood pays more" {
  grades: List<Grade> = [grade_of("saw", 0, [(3000, 40)]), grade_of("pulp", 0, [(3000, 5)])]
  rot = Defect { from: 0, to: 777, best_grade: "pulp" }
  expect outline(job_of(even_stem(6000, [rot]), grades)) == "saw 777-3877"

  // With room for two logs, the rot is sold as pulp.
  expect outline(job_of(even_stem(6500, [rot]), grades)) == "pulp 0-3100, saw 3110-6210"
}

// README.md warns of this.
test "a defect keeps logs away, and never the saw" {
  saw = grade_of("saw", 200, [(4000, 100)], :per_cubic_meter)
  nail = Defect { from: 4102, to: 4106, best_grade: none }
  expect table_for(job_of(stem_of([(0, 300), (9000, 250)], [nail]), [saw], kerf: 8))
    .contains("\ncut       4100   4108\n")
}

// A grade's largest diameter.

test "a swelling of one millimeter counts anywhere in a log, and exactly the largest passes" {
  saw = Grade { ..grade_of("saw", 0, [(3000, 40)]), max_diameter: 300 }
  grades: List<Grade> = [saw, grade_of("pulp", 0, [(3000, 5)])]
  expect outline(job_of(even_stem(3100), grades)) == "saw 0-3100"

  swollen = even_stem_except(3100, each(0, 1, 1500, 3000, 3050, 3099, 3100), 301)
  expect outline(job_of(swollen, grades)) == "pulp 0-3100"
}

// The swellings at 2000 and 10159 are a millimeter too thick, and the one at 6100 just passes.
test "a swelling in a log or in its trim keeps it from a mill that it would jam" {
  saw = Grade { ..grade_of("saw", 200, [(4000, 100)], :per_cubic_meter), max_diameter: 400 }
  pulp = grade_of("pulp", 70, [(4000, 30)], :per_cubic_meter)
  stem = stem_of([
    (0, 380),
    (1900, 380),
    (2000, 401),
    (2100, 380),
    (6000, 380),
    (6100, 400),
    (6200, 380),
    (10109, 380),
    (10159, 401),
    (10209, 380),
  ])

  expect table_for(job_of(stem, [saw, pulp], kerf: 8)) == """
    piece  from mm  to mm  grade  length mm  narrow end mm  scaled mm        m3   price  value
    waste        0   1993
    cut       1993   2001
    log       2001   6101  saw         4000            399        380  0.478150  100.00  47.82
    cut       6101   6109
    log       6109  10209  pulp        4000            380        380  0.475643   30.00  14.27

    logs 8000 + trim 200 + kerf 16 + waste 1993 = 10209 mm
    value 62.09

    """
}

test "a swelling may lie in the cut between two logs" {
  saw = Grade { ..grade_of("saw", 0, [(3000, 40)]), max_diameter: 300 }
  stem = stem_of([(0, 300), (3100, 300), (3105, 400), (3110, 300), (6210, 300)])
  expect outline(job_of(stem, [saw])) == "saw 0-3100, saw 3110-6210"
}

test "wood that's too thick for one grade may go to a better one, if its defects permit" {
  saw = Grade { ..grade_of("saw", 0, [(3000, 40)]), max_diameter: 299 }
  grades: List<Grade> = [grade_of("veneer", 0, [(3000, 9)]), saw, grade_of("pulp", 0, [(3000, 5)])]
  expect outline(job_of(even_stem(3100), grades)) == "veneer 0-3100"

  stain = Defect { from: 0, to: 1, best_grade: "saw" }
  expect outline(job_of(even_stem(3100, [stain]), grades)) == "pulp 0-3100"
}

// Drawn jobs, against the planners in model.tests.

fn logs_of(job: Job) -> List<Log> { best_logs(job, best_ranks_of(job)) }

test "the logs are those that trying every plan finds" (small: SmallJob) {
  job = small.job()
  expected = model.best_by_trying_every_plan(job)
  expect logs_of(job) == expected

  // This is the model that real stems are compared with, since they have too many plans to try.
  expect model.best_by_scheduling(job) == expected
}

test "on a stem of real size, the logs are those that scheduling finds" (seed: u64) {
  job = real_job(seed)
  expect logs_of(job) == model.best_by_scheduling(job)
}
