import ./prices { Grade }
import ./stem { Measurement }

// A stem of 6 mm, and three grades.
fn job_with(take defects: List<Defect>) -> Job {
  ends: List<Measurement> = [Measurement { at: 0, diameter: 9 }, Measurement { at: 6, diameter: 9 }]
  grades = ["veneer", "saw", "pulp"].map(name => Grade {
    name,
    min_diameter: 0,
    pricing: :per_log,
    offers: [],
  })

  Job { stem: Stem.new(ends, defects), prices: PriceList.new(grades), kerf: 0, trim: 0 }
}

test "sound wood may be any grade" { expect best_ranks_of(job_with([])) == [0, 0, 0, 0, 0, 0] }

test "where defects overlap, the stricter one counts, in either order" {
  stain = Defect { from: 1, to: 4, best_grade: "saw" }
  rot = Defect { from: 3, to: 5, best_grade: "pulp" }
  expect best_ranks_of(job_with([stain, rot])) == [0, 1, 1, 2, 2, 0]
  expect best_ranks_of(job_with([rot, stain])) == [0, 1, 1, 2, 2, 0]
}

test "a defect that names no grade permits none" {
  expect best_ranks_of(job_with([Defect { from: 4, to: 6, best_grade: none }]))
    == [0, 0, 0, 0, 3, 3]
}

test "a misspelled grade is refused" {
  stain = Defect { from: 1, to: 4, best_grade: "saw" }
  expect best_ranks_of(job_with([
    stain,
    Defect { ..stain, best_grade: "Saw" },
  ])) fails UnknownGrade { defect: 1, name: "Saw" }
}
