// Saves cuts, by leaving a short offcut on the log below it. This comes after the logs are chosen,
// and moves nothing but their top ends.
import ./job { Job, are_best_ranks }
import ./logs { Log, are_spaced, is_legal, is_legal_log, passes_through, qualifies, total_cents }
import ./stem { Position }

// The log as it was chosen, with just the job's trim.
pub spec fn without_extra(job: Job, log: Log) -> Log {
  to = log.from + log.length + job.trim
  if to > job.stem.length() { return log }
  Log { ..log, to, narrow_end: min(job.stem.diameter_at(log.from), job.stem.diameter_at(to)) }
}

pub spec fn without_extras(job: Job, logs: [Log]) -> [Log] {
  claim result.size == logs.size and total_cents(result) == total_cents(logs)
  claim every i in 0..logs.size { result[i] == without_extra(job, logs[i]) }

  logs.map(log => without_extra(job, log))
}

// Whether the log's grade takes it if it's sawn at `to`.
pub spec fn keeps_grade(job: Job, log: Log, to: Int) -> Bool {
  any rank, grade in job.prices.grades {
    grade.name == log.grade and qualifies(job, rank, log.from, to)
  }
}

// Whether the wood past the log's usual trim, up to and including `to`, is nowhere thinner than its
// grade's minimum.
pub spec fn has_thick_extra(job: Job, log: Log, to: Int) -> Bool {
  to <= job.stem.length() and every grade in job.prices.grades {
    every at in log.from + log.length + job.trim + 1..to + 1 {
      if grade.name == log.grade { job.stem.diameter_at(at) >= grade.min_diameter }
    }
  }
}

// Where log `i` has to end: past all of its extra if that may stay on, and otherwise past none.
pub spec fn top_end(job: Job, logs: [Log], i: Int) -> Int {
  require 0 <= i < logs.size

  usual = logs[i].from + logs[i].length + job.trim
  extra = if i == logs.size - 1 {
    job.stem.length() - usual
  } else {
    logs[i + 1].from - usual - job.kerf
  }

  stays_on = 1 <= extra <= job.overlength
    and keeps_grade(job, logs[i], usual + extra)
    and has_thick_extra(job, logs[i], usual + extra)
  if stays_on { usual + extra } else { usual }
}

// The log is one that its grade takes as it's sawn, and shows the thinner of its sawn ends.
pub spec fn is_accepted(job: Job, log: Log) -> Bool {
  keeps_grade(job, log, log.to)
    and log.narrow_end == min(job.stem.diameter_at(log.from), job.stem.diameter_at(log.to))
}

// A log's extra is the wood up to a kerf below the next log, or else up to the stem's top.
pub fn leave_extras_on(job: Job, best_ranks: [Size], take logs: List<Log>) -> List<Log> {
  proved require are_best_ranks(job, best_ranks) and is_legal(job, logs)
  claim without_extras(job, result) == old logs
  claim every i in 0..result.size { result[i].to == top_end(job, result, i) }
  claim are_spaced(result, job.kerf) and every log in result { is_accepted(job, log) }

  for i in 0..logs.size {
    invariant every j in i..logs.size { logs[j] == (old logs)[j] }
    invariant every j in 0..i {
      without_extra(job, logs[j]) == (old logs)[j]
        and logs[j].to == top_end(job, old logs, j)
        and is_accepted(job, logs[j])
    }

    end = if i + 1 < logs.size { logs[i + 1].from - job.kerf } else { job.stem.length() }
    if 1 <= end - logs[i].to <= job.overlength and can_run_to(job, best_ranks, logs[i], end) {
      logs[i].to = end
      logs[i].narrow_end = min(job.stem.diameter_at(logs[i].from), job.stem.diameter_at(end))
    }
  }

  logs
}

// Whether the log's grade takes every millimeter of an extra that runs to `end`. The extra is trim,
// so a defect in it counts.
fn can_run_to(job: Job, best_ranks: [Size], log: Log, end: Position) -> Bool {
  proved require are_best_ranks(job, best_ranks) and is_legal_log(job, log)
  proved require log.to < end <= job.stem.length()
  claim result == (keeps_grade(job, log, end) and has_thick_extra(job, log, end))

  rank = job.prices.rank_of(log.grade) else panic("a log is of a listed grade")
  grade = job.prices.grades[rank]
  for at in log.to..end {
    fits = grade.min_diameter <= job.stem.diameter_at(at + 1) <= grade.max_diameter
    if rank < best_ranks[at] or not fits { return false }
  }

  true
}
