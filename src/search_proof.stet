// Why the search is right. Each outlook is attained by its own choice, and no other choice beats
// it. By induction on a rival plan's logs, the outlook from the butt then beats every plan. Of the
// choices that are as good, an outlook has the first that pays, and so the same induction settles
// ties.
part of search

// Where a log ends if it's cut at `from`, for offer `index` of the grade of this rank.
spec fn end_of(job: Job, from: Int, rank: Int, index: Int) -> Int {
  require 0 <= rank < job.prices.grades.size, 0 <= index < job.prices.grades[rank].offers.size

  from + job.prices.grades[rank].offers[index].length + job.trim
}

spec fn can_cut(job: Job, from: Int, rank: Int, index: Int) -> Bool {
  0 <= rank < job.prices.grades.size
    and 0 <= index < job.prices.grades[rank].offers.size
    and qualifies(job, rank, from, end_of(job, from, rank, index))
}

spec fn log_cents(job: Job, from: Int, rank: Int, index: Int) -> Int {
  require can_cut(job, from, rank, index)

  grade = job.prices.grades[rank]
  offer = grade.offers[index]
  paid_volume = paid_cubic_centimeters(job.stem, grade.scaling, from, offer.length)
  price = class_price(offer, scaled_millimeters(job.stem, grade.scaling, from, offer.length))
  cents_for(grade.pricing, price.units, paid_volume)
}

// What the wood above `from` is worth if this log is cut first.
spec fn cents_with(job: Job, outlooks: [Outlook], from: Int, rank: Int, index: Int) -> Int {
  require outlooks.size == job.stem.length() + 1, can_cut(job, from, rank, index)

  next = min(end_of(job, from, rank, index) + job.kerf, job.stem.length())
  log_cents(job, from, rank, index) + outlooks[next].worth.units
}

spec fn is_listed_after(choice: Choice, rank: Int, index: Int) -> Bool {
  choice.rank > rank or (choice.rank == rank and choice.offer > index)
}

// Cutting this log first brings no more than the outlook does. If the log pays and brings as much,
// the outlook's choice is this one, or is listed before it.
spec fn loses_to(
  job: Job,
  outlooks: [Outlook],
  from: Int,
  rank: Int,
  index: Int,
  outlook: Outlook,
) -> Bool {
  require outlooks.size == job.stem.length() + 1

  if not can_cut(job, from, rank, index) { return true }
  cents = cents_with(job, outlooks, from, rank, index)
  if cents == outlook.worth.units and log_cents(job, from, rank, index) > 0 {
    outlook.choice is some(choice) and not is_listed_after(choice, rank, index)
  } else {
    cents <= outlook.worth.units
  }
}

// The outlook's worth is what its choice leads to, and is no less than wasting a millimeter gives.
// A log that brings nothing would be chosen only if it gave more than that, which it never does.
spec fn is_attained(job: Job, outlooks: [Outlook], from: Int, outlook: Outlook) -> Bool {
  require outlooks.size == job.stem.length() + 1, 0 <= from < job.stem.length()

  match outlook.choice {
    none => outlook.worth == outlooks[from + 1].worth
    some(choice) => outlook.worth >= outlooks[from + 1].worth
      and can_cut(job, from, choice.rank, choice.offer)
      and outlook.worth.units == cents_with(job, outlooks, from, choice.rank, choice.offer)
      and (log_cents(job, from, choice.rank, choice.offer) > 0
        or outlook.worth > outlooks[from + 1].worth)
  }
}

spec fn is_best(job: Job, outlooks: [Outlook], from: Int, outlook: Outlook) -> Bool {
  require outlooks.size == job.stem.length() + 1, 0 <= from < job.stem.length()

  is_attained(job, outlooks, from, outlook) and every rank in 0..job.prices.grades.size {
    every index in 0..job.prices.grades[rank].offers.size {
      loses_to(job, outlooks, from, rank, index, outlook)
    }
  }
}

// The outlooks from `start` up are all right.
spec fn is_surveyed(job: Job, outlooks: [Outlook], start: Int) -> Bool {
  start >= 0
    and outlooks.size == job.stem.length() + 1
    and outlooks[job.stem.length()].worth == 0
    and every from in start..job.stem.length() { is_best(job, outlooks, from, outlooks[from]) }
}

// This is why no total overflows.
spec fn is_bounded(outlook: Outlook, length_above: Int) -> Bool {
  0 <= outlook.worth.units <= length_above * max_cents
}

spec fn are_bounded(outlooks: [Outlook]) -> Bool {
  every at, outlook in outlooks { is_bounded(outlook, outlooks.size - 1 - at) }
}

// None of the stretch is too defective or too thick for the grade.
spec fn is_usable_for(job: Job, rank: Int, from: Int, to: Int) -> Bool {
  require 0 <= rank < job.prices.grades.size, 0 <= from, to <= job.stem.length()

  job.is_sound_for(rank, from, to)
    and passes_through(job.stem, job.prices.grades[rank].max_diameter, from, to)
}

// A log from `from` is on the stem and usable for a grade just if it ends within that grade's
// reach.
spec fn are_reaches(job: Job, reaches: [Position], from: Int) -> Bool {
  reaches.size == job.prices.grades.size and every rank in 0..reaches.size {
    0 <= from <= reaches[rank] <= job.stem.length()
      and every to in from + 1..job.stem.length() + 1 {
        (to <= reaches[rank]) == is_usable_for(job, rank, from, to)
      }
  }
}

// An outlook depends only on those above it, so filling one in leaves them right.
proof fn survey_step(job: Job, outlooks: [Outlook], from: Position, outlook: Outlook) {
  require from < job.stem.length(), is_surveyed(job, outlooks, from + 1)
  require is_best(job, outlooks, from, outlook)
  claim is_surveyed(job, outlooks.with_item_at(from, outlook), from)
}

proof fn worth_never_rises(job: Job, outlooks: [Outlook], low: Int, high: Int) {
  require is_surveyed(job, outlooks, 0), 0 <= low <= high <= job.stem.length()
  claim outlooks[high].worth <= outlooks[low].worth
  decreases high - low

  if low < high { worth_never_rises(job, outlooks, low + 1, high) }
}

proof fn chosen_log_pays(job: Job, outlooks: [Outlook], from: Position, choice: Choice) {
  require is_surveyed(job, outlooks, 0), from < job.stem.length(), outlooks[from].choice == choice
  claim log_cents(job, from, choice.rank, choice.offer) > 0

  next = min(end_of(job, from, choice.rank, choice.offer) + job.kerf, job.stem.length())
  worth_never_rises(job, outlooks, from + 1, next)
}

proof fn no_first_log_is_better(job: Job, outlooks: [Outlook], log: Log) {
  require is_surveyed(job, outlooks, 0), is_legal_log(job, log)
  claim log.from < log.to <= job.stem.length()
  claim log.value.units + outlooks[after_cut(job, log.to)].worth.units
    <= outlooks[log.from].worth.units
}

proof fn none_is_worth_more(job: Job, outlooks: [Outlook], rival: [Log], start: Int) {
  require is_surveyed(job, outlooks, 0), is_legal(job, rival), 0 <= start <= job.stem.length()
  require if rival.size > 0 { start <= rival[0].from }
  claim total_cents(rival) <= outlooks[start].worth.units
  decreases rival.size

  if rival.first() is some(log) {
    no_first_log_is_better(job, outlooks, log)
    worth_never_rises(job, outlooks, start, log.from)
    none_is_worth_more(job, outlooks, rival[1..], after_cut(job, log.to))
  }
}

// The log has the grade of this rank, and the length of its offer `index`.
spec fn is_cut_for(job: Job, log: Log, rank: Int, index: Int) -> Bool {
  0 <= rank < job.prices.grades.size
    and 0 <= index < job.prices.grades[rank].offers.size
    and log.grade == job.prices.grades[rank].name
    and log.length == job.prices.grades[rank].offers[index].length
}

// No outlook from `start` up to `end` chooses a log, so nothing is lost by going on to `end`.
spec fn is_passed_over(outlooks: [Outlook], start: Int, end: Int) -> Bool {
  0 <= start <= end < outlooks.size
    and outlooks[start].worth == outlooks[end].worth
    and every at in start..end { outlooks[at].choice is none }
}

// The log is the first one that the outlooks choose from `start` up.
spec fn is_next(job: Job, outlooks: [Outlook], start: Int, log: Log) -> Bool {
  is_passed_over(outlooks, start, log.from)
    and outlooks[log.from].choice is some(choice)
    and is_cut_for(job, log, choice.rank, choice.offer)
}

// Where the wood that's left for log `i` begins.
spec fn start_of(job: Job, logs: [Log], i: Int, start: Int) -> Int {
  require 0 <= i <= logs.size

  if i == 0 { start } else { after_cut(job, logs[i - 1].to) }
}

spec fn are_followed(job: Job, outlooks: [Outlook], logs: [Log], start: Int) -> Bool {
  every i in 0..logs.size {
    is_next(job, outlooks, start_of(job, logs, i, start), logs[i])
  }
}

// Where a paying log brings as much as the outlook, the outlook chooses it or one listed before it.
proof fn tying_log_is_not_passed_over(job: Job, outlooks: [Outlook], log: Log) {
  require is_surveyed(job, outlooks, 0), is_legal_log(job, log), log.value > 0
  require log.value.units + outlooks[after_cut(job, log.to)].worth.units
    == outlooks[log.from].worth.units
  claim outlooks[log.from].choice is some(choice) and any rank in 0..job.prices.grades.size {
    any index in 0..job.prices.grades[rank].offers.size {
      is_cut_for(job, log, rank, index) and not is_listed_after(choice, rank, index)
    }
  }
}

// Of the logs that can begin a best plan for the wood above `start`, the chosen one comes first.
proof fn next_log_comes_first(job: Job, outlooks: [Outlook], start: Int, log: Log, other: Log) {
  require is_surveyed(job, outlooks, 0), is_legal_log(job, log), is_next(job, outlooks, start, log)
  require is_legal_log(job, other), other.value > 0, start <= other.from
  require other.value.units + outlooks[after_cut(job, other.to)].worth.units
    >= outlooks[start].worth.units
  claim log == other or comes_first(job, log, other)

  // The other log ties with its own outlook, so that outlook has a choice. It can't then lie below
  // the chosen log, and if they begin together, it isn't listed before it.
  worth_never_rises(job, outlooks, start, other.from)
  no_first_log_is_better(job, outlooks, other)
  tying_log_is_not_passed_over(job, outlooks, other)
}

// By induction: the first logs differ and the chosen one comes first, or the rest of both plans
// tie.
proof fn followed_logs_win_tie(
  job: Job,
  outlooks: [Outlook],
  logs: [Log],
  rival: [Log],
  start: Int,
) {
  require is_surveyed(job, outlooks, 0), 0 <= start <= job.stem.length()
  require is_legal(job, logs), all_pay(logs), are_followed(job, outlooks, logs, start)
  require is_legal(job, rival), all_pay(rival), if rival.size > 0 { start <= rival[0].from }
  require total_cents(logs) == total_cents(rival) == outlooks[start].worth.units
  claim wins_tie(job, logs, rival)
  decreases logs.size

  if logs.first() is some(log) and rival.first() is some(other) {
    next = after_cut(job, other.to)
    none_is_worth_more(job, outlooks, rival[1..], next)
    next_log_comes_first(job, outlooks, start, log, other)
    if log == other {
      no_first_log_is_better(job, outlooks, log)
      followed_logs_win_tie(job, outlooks, logs[1..], rival[1..], next)
    }
  }
}
