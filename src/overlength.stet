// Saves cuts, by leaving a short offcut on the log below it. This comes after the logs are chosen,
// and moves nothing but their top ends.
import ./job { Job, are_best_ranks }
import ./logs { Log, are_spaced, is_legal, is_legal_log, qualifies, total_cents }
import ./stem { Position }

// Where the log ends with just the job's trim. Any extra begins here.
spec fn usual_end(job: Job, log: Log) -> Int { log.from + log.length + job.trim }

// The log as it was chosen, with just the job's trim.
pub spec fn without_extra(job: Job, log: Log) -> Log {
  to = usual_end(job, log)

  // No planned log runs past the top, where there's no diameter to read. But this has to be defined
  // for any log, and one that does is left as it is, which isn't legal.
  if to > job.stem.length() { return log }
  Log { ..log, to, narrow_end: min(job.stem.diameter_at(log.from), job.stem.diameter_at(to)) }
}

pub spec fn without_extras(job: Job, logs: [Log]) -> [Log] {
  claim result.size == logs.size and total_cents(result) == total_cents(logs)
  claim every i in 0..logs.size { result[i] == without_extra(job, logs[i]) }

  logs.map(log => without_extra(job, log))
}

// Whether the log's grade takes it if it's sawn at `to`. It has to qualify like any log, and any
// extra has to be free of necks, which are places that are thinner than the grade's minimum.
pub spec fn grade_takes(job: Job, log: Log, to: Int) -> Bool {
  any rank, grade in job.prices.grades {
    grade.name == log.grade
      and qualifies(job, rank, log.from, to)
      and every at in usual_end(job, log) + 1..to + 1 {
        job.stem.diameter_at(at) >= grade.min_diameter
      }
  }
}

// Whether the log's `narrow_end` is the thinner of its sawn ends.
pub spec fn shows_narrow_end(job: Job, log: Log) -> Bool {
  log.from <= log.to <= job.stem.length()
    and log.narrow_end == min(job.stem.diameter_at(log.from), job.stem.diameter_at(log.to))
}

// Where log `i` has to end: past all of its extra if that may stay on, and otherwise past none.
pub spec fn top_end(job: Job, logs: [Log], i: Int) -> Int {
  require 0 <= i < logs.size

  usual = usual_end(job, logs[i])
  extra = if i == logs.size - 1 {
    job.stem.length() - usual
  } else {
    logs[i + 1].from - usual - job.kerf
  }

  stays_on = 1 <= extra <= job.overlength and grade_takes(job, logs[i], usual + extra)
  if stays_on { usual + extra } else { usual }
}

// A log's extra is the wood up to a kerf below the next log, or else up to the stem's top.
pub fn leave_extras_on(job: Job, best_ranks: [Size], take logs: List<Log>) -> List<Log> {
  proved require are_best_ranks(job, best_ranks) and is_legal(job, logs)
  claim without_extras(job, result) == old logs
  claim every i in 0..result.size { result[i].to == top_end(job, result, i) }
  claim are_spaced(result, job.kerf)
  claim every log in result { grade_takes(job, log, log.to) and shows_narrow_end(job, log) }

  for i in 0..logs.size {
    invariant every j in i..logs.size { logs[j] == (old logs)[j] }
    invariant every j in 0..i {
      without_extra(job, logs[j]) == (old logs)[j]
        and logs[j].to == top_end(job, old logs, j)
        and grade_takes(job, logs[j], logs[j].to)
        and shows_narrow_end(job, logs[j])
    }

    end = if i + 1 < logs.size { logs[i + 1].from - job.kerf } else { job.stem.length() }
    if 1 <= end - logs[i].to <= job.overlength and can_run_to(job, best_ranks, logs[i], end) {
      logs[i].to = end
      logs[i].narrow_end = min(job.stem.diameter_at(logs[i].from), job.stem.diameter_at(end))
    }
  }

  logs
}

// Whether the log's grade takes every millimeter of an extra that runs to `end`. The extra is trim,
// so a defect in it counts.
fn can_run_to(job: Job, best_ranks: [Size], log: Log, end: Position) -> Bool {
  proved require are_best_ranks(job, best_ranks) and is_legal_log(job, log)
  proved require log.to < end <= job.stem.length()
  claim result == grade_takes(job, log, end)

  rank = job.prices.rank_of(log.grade) else panic("a log is of a listed grade")
  grade = job.prices.grades[rank]

  // Each pass adds the millimeter of wood from `at` to `at + 1`. A defect is in that wood, which
  // `best_ranks` lists by where it begins. A diameter is at a position, and the new one is
  // `at + 1`, since `at` was checked by the pass before, or as the log's usual end.
  for at in log.to..end {
    fits = grade.min_diameter <= job.stem.diameter_at(at + 1) <= grade.max_diameter
    if rank < best_ranks[at] or not fits { return false }
  }

  true
}
