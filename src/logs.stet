// What makes a set of logs legal, what it's worth, and which set wins a tie. The search is proved
// against these rules.
import json { Json }
import ./job { Job }
import ./prices { Grade, Money, Offer, Price, cents_for, class_price }
import ./scaling { CubicMeters, paid_cubic_centimeters, scaled_millimeters }
import ./stem { Diameter, LogLength, Position, Stem }

// The log is sawn at `from` and `to`. Its paid `length` begins at `from`, and the rest is trim.
// `narrow_end` is the thinner sawn end, and `scaled_diameter` and `volume` are of the paid length
// alone. `price` is by the log or by the cubic meter, as the grade says.
pub data Log {
  from: Position,
  to: Position,
  grade: Text,
  length: LogLength,
  narrow_end: Diameter,
  scaled_diameter: Diameter,
  volume: CubicMeters,
  price: Price,
  value: Money,
}

Log is Json {
  from as "from_mm"
  to as "to_mm"
  length as "length_mm"
  narrow_end as "narrow_end_mm"
  scaled_diameter as "scaled_mm"
  volume as "volume_m3"
}

// Whether no diameter from `from` to `to`, both included, is above `largest`.
pub spec fn passes_through(stem: Stem, largest: Int, from: Int, to: Int) -> Bool {
  require 0 <= from, to <= stem.length()

  every at in from..to + 1 { stem.diameter_at(at) <= largest }
}

// Whether the stretch from `from` to `to` lies on the stem, and is thick, slim and sound enough for
// the grade of this rank.
pub spec fn qualifies(job: Job, rank: Int, from: Int, to: Int) -> Bool {
  0 <= rank < job.prices.grades.size
    and 0 <= from < to <= job.stem.length()
    and job.stem.diameter_at(from) >= job.prices.grades[rank].min_diameter
    and job.stem.diameter_at(to) >= job.prices.grades[rank].min_diameter
    and passes_through(job.stem, job.prices.grades[rank].max_diameter, from, to)
    and job.is_sound_for(rank, from, to)
}

// Whether the log is this offer's, and is measured and valued as the price list says.
pub spec fn is_sold_as(job: Job, log: Log, grade: Grade, offer: Offer) -> Bool {
  log.grade == grade.name
    and log.length == offer.length
    and log.from + offer.length + job.trim == log.to <= job.stem.length()
    and log.narrow_end == min(job.stem.diameter_at(log.from), job.stem.diameter_at(log.to))
    and log.scaled_diameter == scaled_millimeters(job.stem, grade.scaling, log.from, offer.length)
    and log.volume.units == paid_cubic_centimeters(job.stem, grade.scaling, log.from, offer.length)
    and log.price == class_price(offer, log.scaled_diameter)
    and log.value.units == cents_for(grade.pricing, log.price.units, log.volume.units)
}

pub spec fn is_legal_log(job: Job, log: Log) -> Bool {
  any rank, grade in job.prices.grades {
    qualifies(job, rank, log.from, log.to)
      and any offer in grade.offers { is_sold_as(job, log, grade, offer) }
  }
}

// Whether the logs run from the butt upward, with room for a cut between each and the next.
pub spec fn are_spaced(logs: [Log], kerf: Int) -> Bool {
  every i in 1..logs.size { logs[i - 1].to + kerf <= logs[i].from }
}

// A legal plan's logs have just the job's trim. Any extra is left on after they're chosen.
pub spec fn is_legal(job: Job, logs: [Log]) -> Bool {
  (every log in logs { is_legal_log(job, log) }) and are_spaced(logs, job.kerf)
}

pub spec fn total_cents(logs: [Log]) -> Int { logs.sum(log => log.value.units) }

pub spec fn all_pay(logs: [Log]) -> Bool {
  every log in logs { log.value > 0 }
}

spec fn is_better_grade(grades: [Grade], name: Str, other: Str) -> Bool {
  any j in 0..grades.size {
    any i in 0..j { grades[i].name == name and grades[j].name == other }
  }
}

spec fn is_listed_earlier(offers: [Offer], length: Int, other: Int) -> Bool {
  any j in 0..offers.size {
    any i in 0..j { offers[i].length == length and offers[j].length == other }
  }
}

// Whether the log is nearer the butt, or else of a better grade, or else of a length that its grade
// lists earlier.
pub spec fn comes_first(job: Job, log: Log, other: Log) -> Bool {
  if log.from != other.from { return log.from < other.from }
  if log.grade != other.grade {
    return is_better_grade(job.prices.grades, log.grade, other.grade)
  }

  any grade in job.prices.grades {
    grade.name == log.grade and is_listed_earlier(grade.offers, log.length, other.length)
  }
}

// Whether the two plans are the same, or the first log in which they differ comes first in `logs`.
pub spec fn wins_tie(job: Job, logs: [Log], rival: [Log]) -> Bool {
  if logs.size == 0 or rival.size == 0 { return logs.size == rival.size }
  if logs[0] != rival[0] { return comes_first(job, logs[0], rival[0]) }
  wins_tie(job, logs[1..], rival[1..])
}

// Under one price list, two different plans can't each win the tie with the other.
pub proof fn one_plan_wins_tie(job: Job, other_job: Job, logs: [Log], rival: [Log]) {
  require job.prices.grades == other_job.prices.grades
  require wins_tie(job, logs, rival), wins_tie(other_job, rival, logs)
  claim logs == rival
  decreases logs.size

  if logs.size > 0 and logs[0] == rival[0] {
    one_plan_wins_tie(job, other_job, logs[1..], rival[1..])
  }
}
