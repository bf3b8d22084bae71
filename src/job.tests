import ./prices { Grade }
import ./samples { even_stem, grade_of, job_of }

const grades: List<Grade> = ["veneer", "saw", "pulp"].map(name => grade_of(name, 0, []))

test "sound wood may be any grade" {
  expect best_ranks_of(job_of(even_stem(6), grades)) == [0, 0, 0, 0, 0, 0]
}

test "where defects overlap, the stricter one counts, in either order" {
  stain = Defect { from: 1, to: 4, best_grade: "saw" }
  rot = Defect { from: 3, to: 5, best_grade: "pulp" }
  expect best_ranks_of(job_of(even_stem(6, [stain, rot]), grades)) == [0, 1, 1, 2, 2, 0]
  expect best_ranks_of(job_of(even_stem(6, [rot, stain]), grades)) == [0, 1, 1, 2, 2, 0]
}

test "a defect that names no grade permits none" {
  expect best_ranks_of(job_of(even_stem(6, [Defect { from: 4, to: 6, best_grade: none }]), grades))
    == [0, 0, 0, 0, 3, 3]
}

test "a misspelled grade is refused" {
  stain = Defect { from: 1, to: 4, best_grade: "saw" }
  job = job_of(even_stem(6, [stain, Defect { ..stain, best_grade: "Saw" }]), grades)
  expect best_ranks_of(job) fails UnknownGrade { defect: 1, name: "Saw" }
}
