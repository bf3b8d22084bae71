// Chooses where to cut a felled tree so that its logs bring the most money. This is the library's
// front door: build a Stem and a PriceList, put them in a Job, and call `plan`.
pub module

// A forester's program shouldn't crash on any job that it can build.
must not panic

import json { Json }
import ./src/job as jobs
import ./src/layout {
  are_in_order, are_whole_and_in_order, frees_a_log, has_fair_width, is_clear_of, is_cut_free,
  lay_out, length_of, total_length, uses_of,
}
import ./src/logs {
  all_pay, are_spaced, is_legal, is_legal_log, one_plan_wins_tie, total_cents, wins_tie,
}
import ./src/overlength {
  grade_takes, leave_extras_on, shows_narrow_end, top_end, without_extra, without_extras,
}
import ./src/prices
import ./src/scaling { same_wood_has_same_squares }
import ./src/search { best_logs }
import ./src/stem

pub type Stem = stem.Stem
pub type Measurement = stem.Measurement
pub type Defect = stem.Defect
pub type StemProblem = stem.StemProblem
pub type Position = stem.Position
pub type LogLength = stem.LogLength
pub type Diameter = stem.Diameter

pub type PriceList = prices.PriceList
pub type Grade = prices.Grade
pub type Offer = prices.Offer
pub type DiameterClass = prices.DiameterClass
pub type Pricing = prices.Pricing
pub type PriceListProblem = prices.PriceListProblem
pub type Price = prices.Price
pub type Money = prices.Money

pub type Scaling = scaling.Scaling
pub type CubicMeters = scaling.CubicMeters

pub type Job = jobs.Job
pub type UnknownGrade = jobs.UnknownGrade
pub type Log = logs.Log
pub type Span = layout.Span

// Where the stem's length went. `logs` counts only the length that's paid for, and `trim` includes
// any extra that was left on.
pub data Lengths { logs: Int, trim: Int, kerf: Int, waste: Int }

// Each list runs from the butt upward. A cut's span is the wood that it destroys.
pub data Plan {
  logs: List<Log>,
  cuts: List<Span>,
  waste: List<Span>,
  lengths: Lengths,
  value: Money,
}

Plan is Json { lengths as "lengths_mm" }

// Returns the most valuable plan. It fails only if a defect names a grade that isn't listed.
pub fn plan(job: Job) -> Plan fails UnknownGrade {
  spec top = job.stem.length()

  claim succeeds == job.knows_every_grade()
  claim terminates

  // The logs are chosen as a legal plan, and no legal plan is worth more.
  claim if succeeds {
    is_legal(job, without_extras(job, result.logs))
      and result.value.units == total_cents(result.logs)
  }

  claim if succeeds {
    every rival: List<Log> {
      if is_legal(job, rival) { total_cents(rival) <= result.value.units }
    }
  }

  // A log that's worth nothing isn't cut.
  claim if succeeds { all_pay(result.logs) }

  // Of the equally valuable plans that cut no such log, it's the one that the tie rule picks.
  claim if succeeds {
    every rival: List<Log> {
      if is_legal(job, rival) and all_pay(rival) and total_cents(rival) == result.value.units {
        wins_tie(job, without_extras(job, result.logs), rival)
      }
    }
  }

  // An extra stays on just where the rule says, and the mill still takes every log.
  claim if succeeds {
    every i in 0..result.logs.size { result.logs[i].to == top_end(job, result.logs, i) }
  }

  claim if succeeds {
    are_spaced(result.logs, job.kerf)
      and every log in result.logs { grade_takes(job, log, log.to) and shows_narrow_end(job, log) }
  }

  // No log is short of trim, or runs longer than the job or the stem allows.
  claim if succeeds {
    every log in result.logs {
      job.trim <= log.to - log.from - log.length <= job.trim + job.overlength and log.to <= top
    }
  }

  // Nobody is sold defective wood as a better grade than the defect permits.
  claim if succeeds {
    every log in result.logs {
      every defect in job.stem.defects {
        if max(log.from, defect.from) < min(log.to, defect.to) {
          defect.best_grade is some(name)
            and job.prices.rank_of(name) is some(permitted)
            and job.prices.rank_of(log.grade) is some(sold)
            and sold >= permitted
        }
      }
    }
  }

  // No log jams its mill, at a sawn end or anywhere between.
  claim if succeeds {
    every log in result.logs {
      every grade in job.prices.grades {
        every at in 0..=top {
          if grade.name == log.grade and log.from <= at <= log.to {
            job.stem.diameter_at(at) <= grade.max_diameter
          }
        }
      }
    }
  }

  // Saving a cut never costs a log: wood that's left on past the job's trim is nowhere too thin for
  // the log's grade.
  claim if succeeds {
    every log in result.logs {
      every grade in job.prices.grades {
        every at in 0..=top {
          if grade.name == log.grade and log.from + log.length + job.trim < at <= log.to {
            job.stem.diameter_at(at) >= grade.min_diameter
          }
        }
      }
    }
  }

  // The plan promises nothing that a mill's statement won't bear out: a scaled diameter is one that
  // the paid wood has, and a price is never that of a class that the log is too thin for.
  claim if succeeds {
    every log in result.logs {
      any at in 0..=top {
        log.from <= at <= log.from + log.length and job.stem.diameter_at(at) == log.scaled_diameter
      }
    }
  }

  claim if succeeds {
    every log in result.logs {
      any grade in job.prices.grades {
        grade.name == log.grade and any offer in grade.offers {
          offer.length == log.length
            and (log.price == offer.price or any class in offer.classes {
              class.min_diameter <= log.scaled_diameter and log.price == class.price
            })
        }
      }
    }
  }

  // The plan can be sawn.
  claim if succeeds {
    (every log in result.logs { is_cut_free(log, result.cuts, top) })
      and every index in 0..result.cuts.size { has_fair_width(result.cuts, index, job.kerf, top) }
  }

  // Nobody saws for nothing, and the waste is just the wood that's a kerf or more from every log.
  claim if succeeds {
    every cut in result.cuts { frees_a_log(cut, result.logs, top) }
  }

  claim if succeeds {
    every at in 0..top {
      (any span in result.waste { span.from <= at < span.to })
        == every log in result.logs { is_clear_of(log, at, at + 1, job.kerf) }
    }
  }

  claim if succeeds {
    are_in_order(result.cuts) and are_whole_and_in_order(result.waste)
  }

  // No wood is lost or counted twice.
  claim if succeeds {
    every at in 0..top { uses_of(at, result.logs, result.cuts, result.waste) == 1 }
  }

  claim if succeeds {
    result.lengths.logs == result.logs.sum(log => log.length)
      and result.lengths.trim == result.logs.sum(log => log.to - log.from - log.length)
      and result.lengths.kerf == total_length(result.cuts)
      and result.lengths.waste == total_length(result.waste)
      and result.lengths.logs + result.lengths.trim + result.lengths.kerf + result.lengths.waste
        == top
  }

  best_ranks = jobs.best_ranks_of(job)
  chosen = best_logs(job, best_ranks)
  sawn = leave_extras_on(job, best_ranks, chosen)
  around = lay_out(sawn, job.kerf, job.stem.length())

  prove every log in sawn { is_legal_log(job, without_extra(job, log)) }

  // Each total is a part of the stem's length, so none overflows.
  prove every log in sawn { log.length <= log.to - log.from }
  prove sawn.sum(log => log.to - log.from)
    == sawn.sum(log => log.length) + sawn.sum(log => log.to - log.from - log.length)

  // Without these, the limit on the total of trim takes a long search.
  prove sawn.sum(log => log.length) >= 0
  prove total_length(around.cuts) >= 0 and total_length(around.waste) >= 0
  prove sawn.sum(log => log.to - log.from) <= top

  lengths = Lengths {
    logs: paid_length(sawn),
    trim: trim_length(sawn),
    kerf: length_of(around.cuts),
    waste: length_of(around.waste),
  }

  value = sawn.sum(log => log.value)
  Plan { logs: sawn, cuts: around.cuts, waste: around.waste, lengths, value }
}

// Trim is never paid for. Take two logs of one grade and listed length, from any two plans for one
// price list. If their paid wood has the same diameters, they have the same scaled diameter,
// price, volume and value, however long or thick their trim is.
pub proof fn trim_is_never_paid_for(job: Job, log: Log, other_job: Job, other: Log) {
  require plan(job) returns _, plan(other_job) returns _
  require job.prices.grades == other_job.prices.grades
  require plan(job).logs.has(log), plan(other_job).logs.has(other)
  require log.grade == other.grade, log.length == other.length
  require every up in 0..=log.length {
    job.stem.diameter_at(log.from + up) == other_job.stem.diameter_at(other.from + up)
  }

  claim log.scaled_diameter == other.scaled_diameter and log.price == other.price
  claim log.volume == other.volume and log.value == other.value

  prove is_legal_log(job, without_extra(job, log))
  prove is_legal_log(other_job, without_extra(other_job, other))

  same_wood_has_same_squares(job.stem, log.from, other_job.stem, other.from, log.length)
}

// Overlength never changes which logs are cut, where they begin, or what they bring. Two plans for
// jobs that differ only in that have the same logs, apart from each one's top end and narrow end.
pub proof fn overlength_moves_only_top_ends(job: Job, other_job: Job) {
  require plan(job) returns _, plan(other_job) returns _
  require identical(other_job, Job { ..job, overlength: other_job.overlength })

  spec logs = plan(job).logs
  spec others = plan(other_job).logs
  claim logs.size == others.size and plan(job).value == plan(other_job).value
  claim every i in 0..logs.size {
    logs[i] == Log { ..others[i], to: logs[i].to, narrow_end: logs[i].narrow_end }
  }

  spec chosen = without_extras(job, logs)
  spec other_chosen = without_extras(other_job, others)
  prove is_legal(other_job, chosen) and all_pay(chosen)
  prove is_legal(job, other_chosen) and all_pay(other_chosen)
  one_plan_wins_tie(job, other_job, chosen, other_chosen)
}

fn paid_length(chosen: [Log]) -> Int {
  proved require chosen.sum(log => log.length) <= stem.max_length
  claim result == chosen.sum(log => log.length)

  chosen.sum(log => log.length)
}

fn trim_length(sawn: [Log]) -> Int {
  proved require every log in sawn { log.length <= log.to - log.from }
  proved require sawn.sum(log => log.to - log.from - log.length) <= stem.max_length
  claim result == sawn.sum(log => log.to - log.from - log.length)

  sawn.sum(log => log.to - log.from - log.length)
}
