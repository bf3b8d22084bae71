import math { pi }
import ./samples { real_job, stem_of }

test "volumes worked out by hand" {
  expect volume(1000, 1000, 4000) == 3.141593
  expect volume(400, 300, 5000) == 0.490874
  expect volume(0, 0, 5000) == 0
  expect volume(max_diameter, max_diameter, max_length) == 62_831.858407
}

test "a volume is its ends' mean area times its length" (
  lower: Diameter,
  upper: Diameter,
  length: LogLength,
) {
  mean_area = (pi * (F64(lower) / 2000.0).powi(2) + pi * (F64(upper) / 2000.0).powi(2)) / 2.0
  expected = mean_area * F64(length) / 1000.0
  expect (F64(volume(lower, upper, length)) - expected).abs() <= 0.0000005 + expected / 10_000_000.0
}

fn scaled(
  points: [(Position, Diameter)],
  scaling: Scaling,
  from: Position,
  length: LogLength,
) -> (Diameter, CubicMeters) {
  profile = Profile.new(stem_of(points))
  (profile.scaled_diameter(scaling, from, length), profile.volume(scaling, from, length))
}

// The paid wood goes from 400 mm through a swelling of 500 to 300, between two thicker ends.
const swollen: List<(Position, Diameter)> = [
  (0, 900),
  (10, 400),
  (2010, 500),
  (4010, 300),
  (4020, 900),
]

test "each scaling of one log, worked out by hand" {
  expect scaled(swollen, :ends, 10, 4000) == (300, 0.392699)
  expect scaled(swollen, :small_end, 10, 4000) == (300, 0.282743)
  expect scaled(swollen, :middle, 10, 4000) == (500, 0.785398)

  // Two cone frustums hold 0.575959, and rounding the diameters down takes a little off.
  expect scaled(swollen, :solid, 10, 4000) == (300, 0.574722)
}

test "the small end may be the one nearer the butt" {
  expect scaled([(0, 300), (4000, 400)], :small_end, 0, 4000) == (300, 0.282743)
}

test "the middle of an odd length is the millimeter nearer the butt" {
  steep: List<(Position, Diameter)> = [(0, 100), (5, 600)]
  expect scaled(steep, :middle, 1, 1).0 == 200
  expect scaled(steep, :middle, 1, 2).0 == 300
  expect scaled(steep, :middle, 1, 3).0 == 300
}

// Each millimeter holds 0.31 cubic centimeters, which would be rounded to nothing.
test "a solid volume is rounded once, at the end" {
  expect scaled([(0, 20), (1000, 20)], :solid, 0, 1000).1 == 0.000314
}

test "every scaling agrees on the largest cylinder" {
  expect scaled([(0, 20_000), (200_000, 20_000)], each(Scaling.all), 0, 200_000)
    == (20_000, 62_831.858407)
}

test "a solid volume is the sum of its millimeters' volumes" (seed: u64, from: u16, length: u16) {
  stem = real_job(seed).stem
  start = Int(from) % stem.length()
  paid = 1 + Int(length) % (stem.length() - start)
  var cubic_meters = 0.0
  for at in start..start + paid {
    for end in [at, at + 1] {
      cubic_meters += 355.0 / 113.0 * (F64(stem.diameter_at(end)) / 2000.0).powi(2) / 2.0 * 0.001
    }
  }

  expect (F64(Profile.new(stem).volume(:solid, start, paid)) - cubic_meters).abs() <= 0.000000501
}
