// Two slow, plain planners for the tests. `best_by_trying_every_plan` is plainly right, but only
// gets through tiny stems. It checks `best_by_scheduling`, which can plan stems of real size. Both
// are written from SPEC.md and README.md, and call none of the library's code.
import ./job { Job }
import ./logs { Log }
import ./prices { Money, Offer }
import ./scaling { CubicMeters }

// The diameter at each position, from the butt to the top.
fn diameters_of(job: Job) -> List<Int> {
  points = job.stem.measurements
  var diameters: List<Int> = [points[0].diameter]
  for next in 1..points.size {
    (below, above) = (points[next - 1], points[next])
    for at in below.at + 1..=above.at {
      weighted = below.diameter * (above.at - at) + above.diameter * (at - below.at)
      diameters.push(weighted / (above.at - below.at))
    }
  }

  diameters
}

// For each position, the sum of the squares of the diameters below it.
fn running_squares(diameters: [Int]) -> List<Int> {
  var totals: List<Int> = [0]
  for at, diameter in diameters { totals.push(totals[at] + diameter * diameter) }
  totals
}

// Diameters lie on straight lines, so a stretch is thickest at an end or at a measurement.
fn thickest(job: Job, diameters: [Int], from: Int, to: Int) -> Int {
  points = job.stem.measurements
  var most = max(diameters[from], diameters[to])
  for point in points[points.partition_point(point => point.at < from)..] {
    if point.at > to { break }
    most = max(most, point.diameter)
  }

  most
}

// Whether the grade of this rank takes a log that's sawn at `from` and `to`.
fn is_taken(job: Job, diameters: [Int], rank: Size, from: Int, to: Int) -> Bool {
  grade = job.prices.grades[rank]
  if min(diameters[from], diameters[to]) < grade.min_diameter { return false }
  if thickest(job, diameters, from, to) > grade.max_diameter { return false }
  for defect in job.stem.defects {
    if max(from, defect.from) >= min(to, defect.to) { continue }
    is_permitted = job.prices.grades[..rank + 1].any(better => defect.best_grade == better.name)
    if not is_permitted { return false }
  }

  true
}

// The log that an offer makes at `from`, if it's legal and worth something.
fn log_for(job: Job, diameters: [Int], totals: [Int], from: Int, rank: Size, offer: Offer) -> Log? {
  grade = job.prices.grades[rank]
  to = from + offer.length + job.trim
  if to >= diameters.size or not is_taken(job, diameters, rank, from, to) { return none }
  narrow_end = min(diameters[from], diameters[to])

  // The paid length begins at the butt end, and all of the trim is above it.
  (lower, upper) = (diameters[from], diameters[from + offer.length])
  halfway = diameters[(from + from + offer.length) / 2]
  scaled_diameter = if grade.scaling is :middle { halfway } else { min(lower, upper) }

  // Twice the mean square of the diameter, times the length.
  squares = match grade.scaling {
    :ends => (lower * lower + upper * upper) * offer.length
    :small_end | :middle => 2 * scaled_diameter * scaled_diameter * offer.length

    // Each diameter between the ends belongs to two millimeters.
    :solid => lower * lower + 2 * (totals[from + offer.length] - totals[from + 1]) + upper * upper
  }

  exact = 355.0 / 113.0 / 8.0 * F64(squares) / 1000.0
  cubic_centimeters = (exact + 0.0000001).round().to_int() else panic("the stem is small")
  volume = CubicMeters.units(cubic_centimeters)
  var price = offer.price
  for class in offer.classes {
    if scaled_diameter >= class.min_diameter { price = class.price }
  }

  value = match grade.pricing {
    :per_log => price
    :per_cubic_meter => Money.units(price.units).mul(volume, :half_up) else panic("it's cheap")
  }

  if value == 0 { return none }
  Log {
    from,
    to,
    grade: grade.name,
    length: offer.length,
    narrow_end,
    scaled_diameter,
    volume,
    price,
    value,
  }
}

// Every log that could be cut, in the order that ties are broken.
fn paying_logs(job: Job) -> List<Log> {
  diameters = diameters_of(job)
  totals = running_squares(diameters)
  var found = List<Log>()
  for from in 0..diameters.size {
    for rank, grade in job.prices.grades {
      for offer in grade.offers {
        found.push(log_for(job, diameters, totals, from, rank, offer) else continue)
      }
    }
  }

  found
}

pub fn best_by_trying_every_plan(job: Job) -> List<Log> {
  // Of the ways to sell one stretch, only the first that pays most can be in the answer.
  var candidates = List<Log>()
  for log in paying_logs(job) {
    if candidates.any(c => c.from == log.from and c.to == log.to and c.value >= log.value) {
      continue
    }

    candidates.retain(c => c.from != log.from or c.to != log.to)
    candidates.push(log)
  }

  try_every_plan(candidates, job.kerf, 0)
}

// Tries every plan for the wood above `start`, in the order that ties are broken.
fn try_every_plan(candidates: [Log], kerf: Int, start: Int) -> List<Log> {
  var best = List<Log>()
  for first in candidates {
    if first.from < start { continue }
    var logs = try_every_plan(candidates, kerf, first.to + kerf)
    logs.insert(0, first)
    if logs.sum(log => log.value) > best.sum(log => log.value) { best = logs }
  }

  best
}

// Schedules the logs as weighted intervals: each one is either taken or left.
pub fn best_by_scheduling(job: Job) -> List<Log> {
  candidates = paying_logs(job)
  successors = candidates.map(log => candidates.partition_point(c => c.from < log.to + job.kerf))

  // The most that the candidates from each index on can bring.
  var most = List.filled(candidates.size + 1, Money(0))
  for i, log in reverse candidates { most[i] = max(most[i + 1], log.value + most[successors[i]]) }

  var taken = List<Log>(), next = 0
  for i, log in candidates {
    if i >= next and log.value + most[successors[i]] == most[i] {
      taken.push(log)
      next = successors[i]
    }
  }

  taken
}

// Leaves each log's extra on if it's short enough and has no neck, and the log's grade takes the
// whole longer log.
pub fn with_extras(job: Job, chosen: [Log]) -> List<Log> {
  diameters = diameters_of(job)
  var sawn = List<Log>()
  for i, log in chosen {
    extra = match chosen.get(i + 1) {
      some(next) => next.from - log.to - job.kerf
      none => diameters.size - 1 - log.to
    }

    to = log.to + extra
    rank = job.prices.grades.find_where(grade => grade.name == log.grade) else panic("it's listed")
    minimum = job.prices.grades[rank].min_diameter
    stays_on = 1 <= extra <= job.overlength
      and diameters[log.to + 1..to + 1].all(diameter => diameter >= minimum)
      and is_taken(job, diameters, rank, log.from, to)
    if stays_on {
      sawn.push(Log { ..log, to, narrow_end: min(diameters[log.from], diameters[to]) })
    } else {
      sawn.push(log)
    }
  }

  sawn
}
