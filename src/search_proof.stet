// Why the search is right. Each outlook is attained by its own choice, and no other choice beats
// it. By induction on a rival plan's logs, the outlook from the butt then beats every plan.
part of search

// Where a log ends if it's cut at `from`, for offer `index` of the grade of this rank.
spec fn end_of(job: Job, from: Int, rank: Int, index: Int) -> Int {
  require 0 <= rank < job.prices.grades.size, 0 <= index < job.prices.grades[rank].offers.size

  from + job.prices.grades[rank].offers[index].length + job.trim
}

spec fn can_cut(job: Job, from: Int, rank: Int, index: Int) -> Bool {
  0 <= rank < job.prices.grades.size
    and 0 <= index < job.prices.grades[rank].offers.size
    and qualifies(job, rank, from, end_of(job, from, rank, index))
}

spec fn log_cents(job: Job, from: Int, rank: Int, index: Int) -> Int {
  require can_cut(job, from, rank, index)

  grade = job.prices.grades[rank]
  offer = grade.offers[index]
  upper = job.stem.diameter_at(end_of(job, from, rank, index))
  cents_for(
    grade.pricing,
    offer.price.units,
    smalian(job.stem.diameter_at(from), upper, offer.length),
  )
}

// What the wood above `from` is worth if this log is cut first.
spec fn cents_with(job: Job, outlooks: [Outlook], from: Int, rank: Int, index: Int) -> Int {
  require outlooks.size == job.stem.length() + 1, can_cut(job, from, rank, index)

  next = min(end_of(job, from, rank, index) + job.kerf, job.stem.length())
  log_cents(job, from, rank, index) + outlooks[next].worth.units
}

spec fn is_no_better(
  job: Job,
  outlooks: [Outlook],
  from: Int,
  rank: Int,
  index: Int,
  cents: Int,
) -> Bool {
  require outlooks.size == job.stem.length() + 1

  if can_cut(job, from, rank, index) { cents_with(job, outlooks, from, rank, index) <= cents }
}

// The outlook's worth is what its choice leads to, and is no less than wasting a millimeter gives.
// A log that brings nothing would be chosen only if it gave more than that, which it never does.
spec fn is_attained(job: Job, outlooks: [Outlook], from: Int, outlook: Outlook) -> Bool {
  require outlooks.size == job.stem.length() + 1, 0 <= from < job.stem.length()

  match outlook.choice {
    none => outlook.worth == outlooks[from + 1].worth
    some(choice) => outlook.worth >= outlooks[from + 1].worth
      and can_cut(job, from, choice.rank, choice.offer)
      and outlook.worth.units == cents_with(job, outlooks, from, choice.rank, choice.offer)
      and (log_cents(job, from, choice.rank, choice.offer) > 0
        or outlook.worth > outlooks[from + 1].worth)
  }
}

spec fn is_best(job: Job, outlooks: [Outlook], from: Int, outlook: Outlook) -> Bool {
  require outlooks.size == job.stem.length() + 1, 0 <= from < job.stem.length()

  is_attained(job, outlooks, from, outlook) and every rank in 0..job.prices.grades.size {
    every index in 0..job.prices.grades[rank].offers.size {
      is_no_better(job, outlooks, from, rank, index, outlook.worth.units)
    }
  }
}

// The outlooks from `start` up are all right.
spec fn is_surveyed(job: Job, outlooks: [Outlook], start: Int) -> Bool {
  start >= 0
    and outlooks.size == job.stem.length() + 1
    and outlooks[job.stem.length()].worth == 0
    and every from in start..job.stem.length() { is_best(job, outlooks, from, outlooks[from]) }
}

// This is why no total overflows.
spec fn is_bounded(outlook: Outlook, length_above: Int) -> Bool {
  0 <= outlook.worth.units <= length_above * max_cents
}

spec fn are_bounded(outlooks: [Outlook]) -> Bool {
  every at, outlook in outlooks { is_bounded(outlook, outlooks.size - 1 - at) }
}

// A log from `from` is on the stem and sound for a grade just if it ends within that grade's reach.
spec fn are_reaches(job: Job, reaches: [Position], from: Int) -> Bool {
  reaches.size == job.prices.grades.size and every rank in 0..reaches.size {
    from <= reaches[rank] <= job.stem.length() and every to in from + 1..job.stem.length() + 1 {
      (to <= reaches[rank]) == job.is_sound_for(rank, from, to)
    }
  }
}

proof fn reaches_step(job: Job, before: [Position], reaches: [Position], from: Position) {
  require are_reaches(job, before, from + 1), from < job.stem.length(), reaches.size == before.size
  require every rank in 0..reaches.size {
    reaches[rank] == if job.is_sound_for(rank, from, from + 1) { before[rank] } else { from }
  }

  claim are_reaches(job, reaches, from)
}

// An outlook depends only on those above it, so filling one in leaves them right.
proof fn survey_step(job: Job, outlooks: [Outlook], from: Position, outlook: Outlook) {
  require from < job.stem.length(), is_surveyed(job, outlooks, from + 1)
  require is_best(job, outlooks, from, outlook)
  claim is_surveyed(job, outlooks.with_item_at(from, outlook), from)
}

proof fn worth_never_rises(job: Job, outlooks: [Outlook], low: Int, high: Int) {
  require is_surveyed(job, outlooks, 0), 0 <= low <= high <= job.stem.length()
  claim outlooks[high].worth <= outlooks[low].worth
  decreases high - low

  if low < high { worth_never_rises(job, outlooks, low + 1, high) }
}

proof fn chosen_log_pays(job: Job, outlooks: [Outlook], from: Position, choice: Choice) {
  require is_surveyed(job, outlooks, 0), from < job.stem.length(), outlooks[from].choice == choice
  claim log_cents(job, from, choice.rank, choice.offer) > 0

  next = min(end_of(job, from, choice.rank, choice.offer) + job.kerf, job.stem.length())
  worth_never_rises(job, outlooks, from + 1, next)
}

proof fn no_first_log_is_better(job: Job, outlooks: [Outlook], log: Log) {
  require is_surveyed(job, outlooks, 0), is_legal_log(job, log)
  claim log.from < log.to <= job.stem.length()
  claim log.value.units + outlooks[after_cut(job, log.to)].worth.units
    <= outlooks[log.from].worth.units
}

proof fn none_is_worth_more(job: Job, outlooks: [Outlook], rival: [Log], start: Int) {
  require is_surveyed(job, outlooks, 0), is_legal(job, rival), 0 <= start <= job.stem.length()
  require if rival.size > 0 { start <= rival[0].from }
  claim total_cents(rival) <= outlooks[start].worth.units
  decreases rival.size

  if rival.first() is some(log) {
    no_first_log_is_better(job, outlooks, log)
    worth_never_rises(job, outlooks, start, log.from)
    none_is_worth_more(job, outlooks, rival[1..], after_cut(job, log.to))
  }
}
