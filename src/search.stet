// Finds the most valuable logs, by dynamic programming. Going down from the top a millimeter at a
// time, it works out what the wood above each position is worth. That's the better of wasting one
// millimeter, and cutting some log there and making the most of what's left.
import ./job { Job }
import ./logs { Log, is_legal, total_cents }
import ./prices { Money, Offer, volume }
import ./stem { Diameter, Position }

// A log to cut: its grade's rank, and the index of one of that grade's offers.
data Choice { rank: Size, offer: Size }

// The most that the wood above a position is worth, and the log to cut right there to get that.
data Outlook { worth: Money, choice: Choice? }

// Of equally valuable plans, it takes the one whose first log is nearest the butt, then of the best
// grade, then of the length that's listed first, and likewise for each log after that.
pub fn best_logs(job: Job) -> List<Log> {
  claim succeeds == job.knows_every_grade()
  tested claim if succeeds { is_legal(job, result) }
  tested claim if succeeds {
    every rival: List<Log> {
      if is_legal(job, rival) { total_cents(rival) <= total_cents(result) }
    }
  }

  follow(job, survey(job))
}

// Returns the outlook from each position, including the top.
fn survey(job: Job) -> List<Outlook> {
  best_ranks = job.best_ranks()
  top = job.stem.length()
  diameters = List.filled_by(top + 1, at => job.stem.diameter_at(at))
  var outlooks = List.filled(top + 1, Outlook { worth: 0, choice: none })

  // For each grade, how far up a log that starts at `from` can reach before a defect rules it out.
  var reaches = List.filled(job.prices.grades.size, top)
  for from in reverse 0..top {
    for rank, edit reach in reaches {
      if rank < best_ranks[from] { reach = from }
    }

    outlooks[from] = outlook_from(job, from, diameters, reaches, outlooks)
  }

  outlooks
}

fn outlook_from(
  job: Job,
  from: Position,
  diameters: [Diameter],
  reaches: [Position],
  outlooks: [Outlook],
) -> Outlook {
  var best = Outlook { worth: outlooks[from + 1].worth, choice: none }
  for rank, grade in job.prices.grades {
    if diameters[from] < grade.min_diameter { continue }
    for index, offer in grade.offers {
      to = from + offer.length + job.trim
      if to > reaches[rank] or diameters[to] < grade.min_diameter { continue }
      value = grade.pricing.value(offer.price, volume(diameters[from], diameters[to], offer.length))
      worth = value + outlooks[after_cut(job, to)].worth

      // Cutting here wins a tie with cutting further up, unless the log would bring nothing.
      wins_tie = best.choice is none and value > 0
      if worth > best.worth or (worth == best.worth and wins_tie) {
        best = Outlook { worth, choice: Choice { rank, offer: index } }
      }
    }
  }

  best
}

// Where the wood begins again after a log that ends at `to`. The saw may overhang the top.
fn after_cut(job: Job, to: Position) -> Position { min(to + job.kerf, job.stem.length()) }

// Goes up from the butt, and cuts each log that the outlooks chose.
fn follow(job: Job, outlooks: [Outlook]) -> List<Log> {
  var logs = List<Log>(), at: Position = 0
  while at < job.stem.length() {
    if outlooks[at].choice is some(choice) {
      log = log_at(job, at, choice)
      at = after_cut(job, log.to)
      logs.push(log)
    } else {
      at += 1
    }
  }

  logs
}

fn log_at(job: Job, from: Position, choice: Choice) -> Log {
  grade = job.prices.grades[choice.rank]
  offer = grade.offers[choice.offer]
  to = from + offer.length + job.trim
  lower = job.stem.diameter_at(from)
  upper = job.stem.diameter_at(to)
  paid_volume = volume(lower, upper, offer.length)
  Log {
    from,
    to,
    grade: grade.name,
    length: offer.length,
    narrow_end: min(lower, upper),
    volume: paid_volume,
    value: grade.pricing.value(offer.price, paid_volume),
  }
}
