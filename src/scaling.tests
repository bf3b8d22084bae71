import math { pi }
import /bucking
import ./prices { Grade }
import ./samples { flared_stem, grade_of, job_of, real_job, stem_of, table_for }

// The formulas, and each scaling of one log.

test "volumes worked out by hand" {
  expect volume(1000, 1000, 4000) == 3.141593
  expect volume(400, 300, 5000) == 0.490874
  expect volume(0, 0, 5000) == 0
  expect volume(max_diameter, max_diameter, max_length) == 62_831.858407
}

test "a volume is its ends' mean area times its length" (
  lower: Diameter,
  upper: Diameter,
  length: LogLength,
) {
  mean_area = (pi * (F64(lower) / 2000.0).powi(2) + pi * (F64(upper) / 2000.0).powi(2)) / 2.0
  expected = mean_area * F64(length) / 1000.0
  expect (F64(volume(lower, upper, length)) - expected).abs() <= 0.0000005 + expected / 10_000_000.0
}

fn scaled(
  points: [(Position, Diameter)],
  scaling: Scaling,
  from: Position,
  length: LogLength,
) -> (Diameter, CubicMeters) {
  profile = Profile.new(stem_of(points))
  (profile.scaled_diameter(scaling, from, length), profile.volume(scaling, from, length))
}

// The paid wood goes from 400 mm through a swelling of 500 to 300, between two thicker ends.
const swollen: List<(Position, Diameter)> = [
  (0, 900),
  (10, 400),
  (2010, 500),
  (4010, 300),
  (4020, 900),
]

test "each scaling of one log, worked out by hand" {
  expect scaled(swollen, :ends, 10, 4000) == (300, 0.392699)
  expect scaled(swollen, :small_end, 10, 4000) == (300, 0.282743)
  expect scaled(swollen, :middle, 10, 4000) == (500, 0.785398)

  // Two cone frustums hold 0.575959, and rounding the diameters down takes a little off.
  expect scaled(swollen, :solid, 10, 4000) == (300, 0.574722)
}

test "the small end may be the one nearer the butt" {
  expect scaled([(0, 300), (4000, 400)], :small_end, 0, 4000) == (300, 0.282743)
}

test "the middle of an odd length is the millimeter nearer the butt" {
  steep: List<(Position, Diameter)> = [(0, 100), (5, 600)]
  expect scaled(steep, :middle, 1, 1).0 == 200
  expect scaled(steep, :middle, 1, 2).0 == 300
  expect scaled(steep, :middle, 1, 3).0 == 300
}

// Each millimeter holds 0.31 cubic centimeters, which would be rounded to nothing.
test "a solid volume is rounded once, at the end" {
  expect scaled([(0, 20), (1000, 20)], :solid, 0, 1000).1 == 0.000314
}

test "every scaling agrees on the largest cylinder" {
  expect scaled([(0, 20_000), (200_000, 20_000)], each(Scaling.all), 0, 200_000)
    == (20_000, 62_831.858407)
}

test "a solid volume is the sum of its millimeters' volumes" (seed: u64, from: u16, length: u16) {
  stem = real_job(seed).stem
  start = Int(from) % stem.length()
  paid = 1 + Int(length) % (stem.length() - start)
  var cubic_meters = 0.0
  for at in start..start + paid {
    for end in [at, at + 1] {
      cubic_meters += 355.0 / 113.0 * (F64(stem.diameter_at(end)) / 2000.0).powi(2) / 2.0 * 0.001
    }
  }

  expect (F64(Profile.new(stem).volume(:solid, start, paid)) - cubic_meters).abs() <= 0.000000501
}

// Scaling in a plan.

test "a solid volume is the wood that's really there" {
  pulp = Grade { ..grade_of("pulp", 70, [(4000, 40)], :per_cubic_meter), scaling: :solid }
  expect table_for(job_of(flared_stem(), [pulp])) == """
    piece  from mm  to mm  grade  length mm  narrow end mm  scaled mm        m3  price  value
    log          0   4100  pulp        4000            328        330  0.446069  40.00  17.84

    logs 4000 + trim 100 + kerf 0 + waste 0 = 4100 mm
    value 17.84

    """
}

// README.md warns of this.
test "scaling by the middle favors a swelling" {
  saw = grade_of("saw", 200, [(4000, 100)], :per_cubic_meter)
  stem = stem_of([(0, 300), (2900, 300), (3000, 450), (3100, 300), (6000, 300)])
  expect table_for(job_of(stem, [Grade { ..saw, scaling: :middle }], kerf: 8)) == """
    piece  from mm  to mm  grade  length mm  narrow end mm  scaled mm        m3   price  value
    waste        0    992
    cut        992   1000
    log       1000   5100  saw         4000            300        450  0.636173  100.00  63.62
    cut       5100   5108
    waste     5108   6000

    logs 4000 + trim 100 + kerf 16 + waste 1884 = 6000 mm
    value 63.62

    """

  expect bucking.plan(job_of(stem, [Grade { ..saw, scaling: :solid }], kerf: 8)).value == 29.10
}

// Trim is never paid for. Each stem has room for one log, and is even along its paid length.

test "a swelling in the trim adds nothing to a log's value" {
  saw = grade_of("saw", 300, [(4000, 100)], :per_cubic_meter)
  expect table_for(job_of(stem_of([(0, 400), (4000, 400), (4100, 500)]), [saw])) == """
    piece  from mm  to mm  grade  length mm  narrow end mm  scaled mm        m3   price  value
    log          0   4100  saw         4000            400        400  0.502655  100.00  50.27

    logs 4000 + trim 100 + kerf 0 + waste 0 = 4100 mm
    value 50.27

    """
}

test "a thin trim takes nothing from a log's value, but is its narrow end" {
  saw = grade_of("saw", 300, [(4000, 100)], :per_cubic_meter)
  expect table_for(job_of(stem_of([(0, 400), (4000, 400), (4100, 300)]), [saw])) == """
    piece  from mm  to mm  grade  length mm  narrow end mm  scaled mm        m3   price  value
    log          0   4100  saw         4000            300        400  0.502655  100.00  50.27

    logs 4000 + trim 100 + kerf 0 + waste 0 = 4100 mm
    value 50.27

    """
}

test "a trim that's too thin lowers a log's grade, but not its volume" {
  saw = grade_of("saw", 300, [(4000, 100)], :per_cubic_meter)
  pulp = grade_of("pulp", 70, [(4000, 30)], :per_cubic_meter)
  expect table_for(job_of(stem_of([(0, 400), (4000, 400), (4100, 299)]), [saw, pulp])) == """
    piece  from mm  to mm  grade  length mm  narrow end mm  scaled mm        m3  price  value
    log          0   4100  pulp        4000            299        400  0.502655  30.00  15.08

    logs 4000 + trim 100 + kerf 0 + waste 0 = 4100 mm
    value 15.08

    """
}

// As a saw log it brings 38.48, and would beat the post only if the swelling were paid for.
test "a swelling in the trim doesn't sway the choice of grade" {
  saw = grade_of("saw", 250, [(4000, 100)], :per_cubic_meter)
  post = grade_of("post", 250, [(4000, 40)])
  expect table_for(job_of(stem_of([(0, 350), (4000, 350), (4100, 450)]), [saw, post])) == """
    piece  from mm  to mm  grade  length mm  narrow end mm  scaled mm        m3  price  value
    log          0   4100  post        4000            350        350  0.384845  40.00  40.00

    logs 4000 + trim 100 + kerf 0 + waste 0 = 4100 mm
    value 40.00

    """
}
