// Chooses where to cut a felled tree so that its logs bring the most money. This is the library's
// front door: build a Stem and a PriceList, put them in a Job, and call `plan`.
pub module

// A forester's program shouldn't crash on any job that it can build.
must not panic

import json { Json }
import ./src/job as jobs
import ./src/layout {
  Layout, are_in_order, are_whole_and_in_order, clear_wood_is_waste, frees_a_log, has_fair_width,
  is_clear_of, is_cut_free, lay_out, total_length, uses_of,
}
import ./src/logs {
  all_pay, are_spaced, is_legal, is_legal_log, one_plan_wins_tie, total_cents, wins_tie,
}
import ./src/overlength {
  grade_takes, leave_extras_on, shows_narrow_end, top_end, without_extra, without_extras,
}
import ./src/prices
import ./src/scaling { same_wood_has_same_squares }
import ./src/search { best_logs }
import ./src/stem

pub type Stem = stem.Stem
pub type Measurement = stem.Measurement
pub type Defect = stem.Defect
pub type StemProblem = stem.StemProblem
pub type Position = stem.Position
pub type LogLength = stem.LogLength
pub type Diameter = stem.Diameter

pub type PriceList = prices.PriceList
pub type Grade = prices.Grade
pub type Offer = prices.Offer
pub type DiameterClass = prices.DiameterClass
pub type Pricing = prices.Pricing
pub type PriceListProblem = prices.PriceListProblem
pub type Price = prices.Price
pub type Money = prices.Money

pub type Scaling = scaling.Scaling
pub type CubicMeters = scaling.CubicMeters

pub type Job = jobs.Job
pub type UnknownGrade = jobs.UnknownGrade
pub type Log = logs.Log
pub type Span = layout.Span

// Where the stem's length went. `logs` counts only the length that's paid for, and `trim` includes
// any extra that was left on.
pub data Lengths { logs: Int, trim: Int, kerf: Int, waste: Int }

// Each list runs from the butt upward. A cut's span is the wood that it destroys.
pub data Plan {
  logs: List<Log>,
  cuts: List<Span>,
  waste: List<Span>,
  lengths: Lengths,
  value: Money,
}

Plan is Json { lengths as "lengths_mm" }

// Returns the most valuable plan. It fails only if a defect names a grade that isn't listed.
pub fn plan(job: Job) -> Plan fails UnknownGrade {
  // The claims have the headings and the order of README.md's "What's proved".
  spec top = job.stem.length()

  // --- The choice of logs ---

  // The chosen plan is legal, and its value is the sum of its logs'.
  claim if succeeds {
    is_legal(job, without_extras(job, result.logs))
      and result.value.units == total_cents(result.logs)
  }

  // No legal plan is worth more.
  claim if succeeds {
    every rival: List<Log> {
      if is_legal(job, rival) { total_cents(rival) <= result.value.units }
    }
  }

  // Every log is worth at least a cent.
  claim if succeeds { all_pay(result.logs) }

  // A tie goes to the plan that the rule for ties picks.
  claim if succeeds {
    every rival: List<Log> {
      if is_legal(job, rival) and all_pay(rival) and total_cents(rival) == result.value.units {
        wins_tie(job, without_extras(job, result.logs), rival)
      }
    }
  }

  // --- Each log, as it's sawn ---

  // Its grade takes it, its narrow end is its thinner sawn end, and it's a kerf or more from the
  // next log.
  claim if succeeds {
    are_spaced(result.logs, job.kerf)
      and every log in result.logs { grade_takes(job, log, log.to) and shows_narrow_end(job, log) }
  }

  // It's nowhere thicker than its grade's largest diameter.
  claim if succeeds {
    every log in result.logs {
      every grade in job.prices.grades {
        every at in 0..=top {
          if grade.name == log.grade and log.from <= at <= log.to {
            job.stem.diameter_at(at) <= grade.max_diameter
          }
        }
      }
    }
  }

  // If it shares wood with a defect, it isn't sold above the grade that the defect permits.
  claim if succeeds {
    every log in result.logs {
      every defect in job.stem.defects {
        if max(log.from, defect.from) < min(log.to, defect.to) {
          defect.best_grade is some(name)
            and job.prices.rank_of(name) is some(permitted)
            and job.prices.rank_of(log.grade) is some(sold)
            and sold >= permitted
        }
      }
    }
  }

  // --- Extras ---

  // A log's whole extra stays on where the rule says, and elsewhere none of it does.
  claim if succeeds {
    every i in 0..result.logs.size { result.logs[i].to == top_end(job, result.logs, i) }
  }

  // A log's trim is at least the job's, and at most the job's trim and overlength together. It ends
  // on the stem.
  claim if succeeds {
    every log in result.logs {
      job.trim <= log.to - log.from - log.length <= job.trim + job.overlength and log.to <= top
    }
  }

  // An extra that stays on is nowhere thinner than its grade's minimum diameter.
  claim if succeeds {
    every log in result.logs {
      every grade in job.prices.grades {
        every at in 0..=top {
          if grade.name == log.grade and log.from + log.length + job.trim < at <= log.to {
            job.stem.diameter_at(at) >= grade.min_diameter
          }
        }
      }
    }
  }

  // --- Money ---

  // A log's scaled diameter is found somewhere along its paid length.
  claim if succeeds {
    every log in result.logs {
      any at in 0..=top {
        log.from <= at <= log.from + log.length and job.stem.diameter_at(at) == log.scaled_diameter
      }
    }
  }

  // A log's price is its offer's own, or that of a class that its scaled diameter reaches.
  claim if succeeds {
    every log in result.logs {
      any grade in job.prices.grades {
        grade.name == log.grade and any offer in grade.offers {
          offer.length == log.length
            and (log.price == offer.price or any class in offer.classes {
              class.min_diameter <= log.scaled_diameter and log.price == class.price
            })
        }
      }
    }
  }

  // --- Cuts and waste ---

  // Every log has a cut at each end that isn't an end of the stem, and each cut is as wide as the
  // rule says.
  claim if succeeds {
    (every log in result.logs { is_cut_free(log, result.cuts, top) })
      and every index in 0..result.cuts.size { has_fair_width(result.cuts, index, job.kerf, top) }
  }

  // There are no other cuts.
  claim if succeeds {
    every cut in result.cuts { frees_a_log(cut, result.logs, top) }
  }

  // The waste is just the wood that's a whole kerf or more from every log.
  claim if succeeds {
    every at in 0..top {
      (any span in result.waste { span.from <= at < span.to })
        == every log in result.logs { is_clear_of(log, at, at + 1, job.kerf) }
    }
  }

  // Cuts and waste are listed from the butt upward. No cut is listed twice, and no stretch of waste
  // is empty or split in two.
  claim if succeeds {
    are_in_order(result.cuts) and are_whole_and_in_order(result.waste)
  }

  // Every millimeter is in exactly one log, cut or stretch of waste.
  claim if succeeds {
    every at in 0..top { uses_of(at, result.logs, result.cuts, result.waste) == 1 }
  }

  // The totals of logs, trim, kerf and waste are those of the pieces, and add up to the stem's
  // length.
  claim if succeeds {
    result.lengths.logs == result.logs.sum(log => log.length)
      and result.lengths.trim == result.logs.sum(log => log.to - log.from - log.length)
      and result.lengths.kerf == total_length(result.cuts)
      and result.lengths.waste == total_length(result.waste)
      and result.lengths.logs + result.lengths.trim + result.lengths.kerf + result.lengths.waste
        == top
  }

  // --- Failures ---

  // It fails just if a defect names a grade that isn't listed.
  claim succeeds == job.knows_every_grade()

  // It always ends. `must not panic`, above, rules out overflows and panics.
  claim terminates

  best_ranks = jobs.best_ranks_of(job)
  chosen = best_logs(job, best_ranks)
  sawn = leave_extras_on(job, best_ranks, chosen)
  around = lay_out(sawn, job.kerf, job.stem.length())

  prove every log in sawn { is_legal_log(job, without_extra(job, log)) }

  // Without this, the claim on waste takes a long search.
  proof clear_wood_is_waste(sawn, around, job.kerf, top)

  lengths = lengths_of(sawn, around)
  value = sawn.sum(log => log.value)
  Plan { logs: sawn, cuts: around.cuts, waste: around.waste, lengths, value }
}

// Each total is a part of the stem's length, so none overflows. This is a function of its own
// because the proof of that gets lost among all of `plan`'s facts.
fn lengths_of(sawn: [Log], around: Layout) -> Lengths {
  proved require every log in sawn { log.length <= log.to - log.from }
  proved require sawn.sum(log => log.to - log.from)
      + total_length(around.cuts)
      + total_length(around.waste)
    <= stem.max_length
  claim result.logs == sawn.sum(log => log.length)
  claim result.trim == sawn.sum(log => log.to - log.from - log.length)
  claim result.logs + result.trim == sawn.sum(log => log.to - log.from)
  claim result.kerf == total_length(around.cuts) and result.waste == total_length(around.waste)

  prove sawn.sum(log => log.to - log.from)
    == sawn.sum(log => log.length) + sawn.sum(log => log.to - log.from - log.length)
  prove sawn.sum(log => log.length) >= 0
  prove sawn.sum(log => log.to - log.from) >= 0
  prove total_length(around.cuts) >= 0 and total_length(around.waste) >= 0
  prove around.cuts.sum(span => span.to - span.from) <= stem.max_length
  prove around.waste.sum(span => span.to - span.from) <= stem.max_length

  Lengths {
    logs: sawn.sum(log => log.length),
    trim: sawn.sum(log => log.to - log.from - log.length),
    kerf: around.cuts.sum(span => span.to - span.from),
    waste: around.waste.sum(span => span.to - span.from),
  }
}

// Trim is never paid for. Take two logs of one grade and listed length, from any two plans for one
// price list. If their paid wood has the same diameters, they have the same scaled diameter,
// price, volume and value, however long or thick their trim is.
pub proof fn trim_is_never_paid_for(job: Job, log: Log, other_job: Job, other: Log) {
  require plan(job) returns _, plan(other_job) returns _
  require job.prices.grades == other_job.prices.grades
  require plan(job).logs.has(log), plan(other_job).logs.has(other)
  require log.grade == other.grade, log.length == other.length
  require every up in 0..=log.length {
    job.stem.diameter_at(log.from + up) == other_job.stem.diameter_at(other.from + up)
  }

  claim log.scaled_diameter == other.scaled_diameter and log.price == other.price
  claim log.volume == other.volume and log.value == other.value

  prove is_legal_log(job, without_extra(job, log))
  prove is_legal_log(other_job, without_extra(other_job, other))

  same_wood_has_same_squares(job.stem, log.from, other_job.stem, other.from, log.length)
}

// Overlength never changes which logs are cut, where they begin, or what they bring. Two plans for
// jobs that differ only in that have the same logs, apart from each one's top end and narrow end.
pub proof fn overlength_moves_only_top_ends(job: Job, other_job: Job) {
  require plan(job) returns _, plan(other_job) returns _
  require identical(other_job, Job { ..job, overlength: other_job.overlength })

  spec logs = plan(job).logs
  spec others = plan(other_job).logs
  claim logs.size == others.size and plan(job).value == plan(other_job).value
  claim every i in 0..logs.size {
    logs[i] == Log { ..others[i], to: logs[i].to, narrow_end: logs[i].narrow_end }
  }

  spec chosen = without_extras(job, logs)
  spec other_chosen = without_extras(other_job, others)
  prove is_legal(other_job, chosen) and all_pay(chosen)
  prove is_legal(job, other_chosen) and all_pay(other_chosen)
  one_plan_wins_tie(job, other_job, chosen, other_chosen)
}
