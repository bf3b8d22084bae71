// Finds the most valuable logs, by dynamic programming. Going down from the top a millimeter at a
// time, it works out what the wood above each position is worth. That's the better of wasting one
// millimeter, and cutting some log there and making the most of what's left.
import ./job { Job, are_best_ranks }
import ./logs {
  Log, all_pay, are_spaced, comes_first, is_legal, is_legal_log, is_sold_as, passes_through,
  qualifies, total_cents, wins_tie,
}
import ./prices { Money, max_cents, cents_for, class_price }
import ./scaling { Profile, paid_cubic_centimeters, scaled_millimeters }
import ./stem { Position }

part search_proof

// A log to cut: its grade's rank, and the index of one of that grade's offers.
data Choice { rank: Size, offer: Size }

// The most that the wood above a position is worth, and the log to cut right there to get that.
data Outlook { worth: Money, choice: Choice? }

// Of equally valuable plans, it takes the one whose first log is nearest the butt, then of the best
// grade, then of the length that's listed first, and likewise for each log after that.
pub fn best_logs(job: Job, best_ranks: [Size]) -> List<Log> {
  proved require are_best_ranks(job, best_ranks)
  claim is_legal(job, result)
  claim total_cents(result) <= job.stem.length() * max_cents
  claim all_pay(result)
  claim every rival: List<Log> {
    if is_legal(job, rival) { total_cents(rival) <= total_cents(result) }
  }

  claim every rival: List<Log> {
    if is_legal(job, rival) and all_pay(rival) and total_cents(rival) == total_cents(result) {
      wins_tie(job, result, rival)
    }
  }

  profile = Profile.new(job.stem)
  outlooks = survey(job, profile, best_ranks)
  prove every rival: List<Log> {
    if is_legal(job, rival) { total_cents(rival) <= outlooks[0].worth.units }
  } by {
    none_is_worth_more(job, outlooks, rival, 0)
  }

  logs = follow(job, profile, outlooks)
  prove every rival: List<Log> {
    if is_legal(job, rival) and all_pay(rival) and total_cents(rival) == total_cents(logs) {
      wins_tie(job, logs, rival)
    }
  } by {
    followed_logs_win_tie(job, outlooks, logs, rival, 0)
  }

  logs
}

// Returns the outlook from each position, including the top.
fn survey(job: Job, profile: Profile, best_ranks: [Size]) -> List<Outlook> {
  proved require identical(profile.stem, job.stem) and are_best_ranks(job, best_ranks)
  claim is_surveyed(job, result, 0) and are_bounded(result)

  top = job.stem.length()
  var outlooks = List.filled(top + 1, Outlook { worth: 0, choice: none })

  // For each grade, how far up a log that starts at `from` can reach before a defect, or wood
  // that's too thick, rules it out.
  var reaches = List.filled(job.prices.grades.size, top)
  for from in reverse 0..top {
    // Everything above this millimeter is settled, and settling it needs nothing from below.
    invariant is_surveyed(job, outlooks, from) and are_reaches(job, reaches, from)

    thickest = max(profile.diameters[from], profile.diameters[from + 1])
    for rank, edit reach in reaches {
      if rank < best_ranks[from] or thickest > job.prices.grades[rank].max_diameter { reach = from }
    }

    outlook = outlook_from(job, profile, from, reaches, outlooks)
    proof survey_step(job, outlooks, from, outlook)
    outlooks[from] = outlook
  }

  outlooks
}

fn outlook_from(
  job: Job,
  profile: Profile,
  from: Position,
  reaches: [Position],
  outlooks: [Outlook],
) -> Outlook {
  proved require from < job.stem.length() and outlooks.size == job.stem.length() + 1
  proved require identical(profile.stem, job.stem)
  proved require are_reaches(job, reaches, from) and are_bounded(outlooks)
  claim is_bounded(result, job.stem.length() - from)
  claim is_best(job, outlooks, from, result)

  var best = Outlook { worth: outlooks[from + 1].worth, choice: none }
  for rank, grade in job.prices.grades {
    if profile.diameters[from] < grade.min_diameter { continue }
    for index, offer in grade.offers {
      invariant is_attained(job, outlooks, from, best)
      invariant every r in 0..rank {
        every i in 0..job.prices.grades[r].offers.size { loses_to(job, outlooks, from, r, i, best) }
      }

      invariant every i in 0..index { loses_to(job, outlooks, from, rank, i, best) }
      invariant if best.choice is some(choice) { (choice.rank, choice.offer) < (rank, index) }

      to = from + offer.length + job.trim
      if to > reaches[rank] or profile.diameters[to] < grade.min_diameter { continue }
      price = offer.price_for(profile.scaled_diameter(grade.scaling, from, offer.length))
      value = grade.pricing.value(price, profile.volume(grade.scaling, from, offer.length))
      worth = value + outlooks[after_cut(job, to)].worth
      if worth < best.worth { continue }

      // Cutting here wins a tie with cutting further up, unless the log would bring nothing.
      takes_tie = best.choice is none and value > 0
      if worth > best.worth or takes_tie {
        best = Outlook { worth, choice: Choice { rank, offer: index } }
      }
    }
  }

  best
}

// Where the wood begins again after a log that ends at `to`. The saw may overhang the top.
fn after_cut(job: Job, to: Position) -> Position { min(to + job.kerf, job.stem.length()) }

// Goes up from the butt, and cuts each log that the outlooks chose.
fn follow(job: Job, profile: Profile, outlooks: [Outlook]) -> List<Log> {
  proved require identical(profile.stem, job.stem) and is_surveyed(job, outlooks, 0)
  claim is_legal(job, result) and all_pay(result) and are_followed(job, outlooks, result, 0)
  claim total_cents(result) == outlooks[0].worth.units

  var logs = List<Log>(), at: Position = 0
  while at < job.stem.length() {
    invariant if logs.last() is some(last) { after_cut(job, last.to) <= at }
    invariant total_cents(logs) + outlooks[at].worth.units == outlooks[0].worth.units
    invariant are_followed(job, outlooks, logs, 0)
    invariant is_passed_over(outlooks, start_of(job, logs, logs.size, 0), at)

    if outlooks[at].choice is some(choice) {
      proof chosen_log_pays(job, outlooks, at, choice)
      log = log_at(job, profile, at, choice)
      at = after_cut(job, log.to)
      logs.push(log)
    } else {
      at += 1
    }
  }

  logs
}

fn log_at(job: Job, profile: Profile, from: Position, choice: Choice) -> Log {
  proved require identical(profile.stem, job.stem) and can_cut(job, from, choice.rank, choice.offer)
  claim is_legal_log(job, result) and result.value >= 0
  claim result.from == from and result.to == end_of(job, from, choice.rank, choice.offer)
  claim result.value.units == log_cents(job, from, choice.rank, choice.offer)
  claim is_cut_for(job, result, choice.rank, choice.offer)

  grade = job.prices.grades[choice.rank]
  offer = grade.offers[choice.offer]
  to = from + offer.length + job.trim
  scaled_diameter = profile.scaled_diameter(grade.scaling, from, offer.length)
  price = offer.price_for(scaled_diameter)
  paid_volume = profile.volume(grade.scaling, from, offer.length)
  Log {
    from,
    to,
    grade: grade.name,
    length: offer.length,
    narrow_end: min(profile.diameters[from], profile.diameters[to]),
    scaled_diameter,
    volume: paid_volume,
    price,
    value: grade.pricing.value(price, paid_volume),
  }
}
