// Saves cuts, by leaving a short offcut on the log below it. This comes after the logs are chosen,
// and moves nothing but their top ends.
import ./job { Job }
import ./logs { Log }
import ./stem { Position }

// A log's extra is the wood up to a kerf below the next log, or else up to the stem's top.
pub fn leave_extras_on(job: Job, best_ranks: [Size], take logs: List<Log>) -> List<Log> {
  for i in 0..logs.size {
    end = if i + 1 < logs.size { logs[i + 1].from - job.kerf } else { job.stem.length() }
    if 1 <= end - logs[i].to <= job.overlength and can_run_to(job, best_ranks, logs[i], end) {
      logs[i].to = end
      logs[i].narrow_end = min(job.stem.diameter_at(logs[i].from), job.stem.diameter_at(end))
    }
  }

  logs
}

// Whether the log would keep its grade if it ran on to `end`. The extra is trim, so a defect in it
// counts.
fn can_run_to(job: Job, best_ranks: [Size], log: Log, end: Position) -> Bool {
  rank = job.prices.rank_of(log.grade) else panic("a log is of a listed grade")
  grade = job.prices.grades[rank]
  for at in log.to..end {
    if rank < best_ranks[at] or job.stem.diameter_at(at + 1) > grade.max_diameter { return false }
  }

  job.stem.diameter_at(end) >= grade.min_diameter
}
