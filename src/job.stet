// What there is to plan: one stem, a price list, and the allowances for sawing.
import ./prices { PriceList }
import ./stem { Defect, Position, Stem }

// `kerf` is the width of a cut, and `trim` is the unpaid length that's added to every log.
// `overlength` is the most extra wood that may stay on a log's top end, to save a cut.
pub data Job {
  stem: Stem,
  prices: PriceList,
  kerf: Position,
  trim: Position,
  overlength: Position = 0,
}

// A defect names a grade that the price list doesn't have. `defect` is its index in the stem's
// list.
pub data UnknownGrade { defect: Size, name: Text }

UnknownGrade is Shown {
  fn text(self) -> Text {
    "defects[{@defect}] names the grade \"{@name}\", which isn't in the price list"
  }
}

pub spec fn Job.knows_every_grade(self) -> Bool {
  every defect in @stem.defects {
    if defect.best_grade is some(name) {
      any grade in @prices.grades { grade.name == name }
    }
  }
}

// A defect permits the grade that it names, and those that are listed after it.
pub spec fn Job.permits(self, defect: Defect, rank: Int) -> Bool {
  any named, grade in @prices.grades { defect.best_grade == grade.name and named <= rank }
}

// Whether every defect that shares wood with this stretch permits the grade.
pub spec fn Job.is_sound_for(self, rank: Int, from: Int, to: Int) -> Bool {
  every defect in @stem.defects {
    if from < defect.to and defect.from < to { @permits(defect, rank) }
  }
}

// For each millimeter of the stem, `ranks` has the rank of the best grade that may include it.
pub spec fn are_best_ranks(job: Job, ranks: [Size]) -> Bool {
  ranks.size == job.stem.length() and every at in 0..ranks.size {
    every rank in 0..job.prices.grades.size {
      (ranks[at] <= rank) == job.is_sound_for(rank, at, at + 1)
    }
  }
}

// Where no grade may include a millimeter, its rank is one past the last.
pub fn best_ranks_of(job: Job) -> List<Size> fails UnknownGrade {
  claim succeeds == job.knows_every_grade()
  claim if succeeds { are_best_ranks(job, result) }

  ranks_by_name = job.prices.ranks_by_name()
  var ranks = List.filled(job.stem.length(), Size(0))
  for index, defect in job.stem.defects {
    invariant every at in 0..ranks.size {
      every rank in 0..job.prices.grades.size {
        (ranks[at] <= rank) == every i in 0..index {
          if job.stem.defects[i].from <= at < job.stem.defects[i].to {
            job.permits(job.stem.defects[i], rank)
          }
        }
      }
    }

    permitted = match defect.best_grade {
      some(name) => ranks_by_name.get(name) else fail UnknownGrade { defect: index, name }
      none => job.prices.grades.size
    }

    hold_to(edit ranks, defect, permitted)
  }

  ranks
}

fn hold_to(edit ranks: [Size], defect: Defect, permitted: Size) {
  require defect.to <= ranks.size
  claim every at in 0..ranks.size {
    ranks[at]
      == if defect.from <= at < defect.to { max(old ranks[at], permitted) } else { old ranks[at] }
  }

  for at in defect.from..defect.to { ranks[at] = max(ranks[at], permitted) }
}
