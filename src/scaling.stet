// Scaling is how a mill measures a log: the diameter that it's priced by, and its volume. The rules
// come first, as spec functions. `Profile` works them out quickly, and is proved to agree with
// them. The two share no formula, so that one slip can't change both.
import ./stem { Diameter, LogLength, Position, Stem, max_diameter, max_length }

pub type CubicMeters = Decimal(6)

// What one millimeter of the thickest stem holds, rounded up.
pub const max_cubic_centimeters_per_mm = 314_160

// How a mill measures a log's paid length. Its scaled diameter is the thinner end's, except by
// `middle`.
pub type Scaling =
  | ends       // by the mean area of its two ends
  | small_end  // as a cylinder of its thinner end
  | middle     // as a cylinder of the diameter halfway along
  | solid      // by adding up each millimeter

// The diameter that a log that begins at `from` is priced by. The trim has no part in it.
pub spec fn scaled_millimeters(stem: Stem, scaling: Scaling, from: Int, length: Int) -> Int {
  require 0 <= from <= from + length <= stem.length()

  if scaling is :middle { return stem.diameter_at(from + length / 2) }
  min(stem.diameter_at(from), stem.diameter_at(from + length))
}

// The volume of the paid length of a log that begins at `from`. The trim has no part in it.
pub spec fn paid_cubic_centimeters(stem: Stem, scaling: Scaling, from: Int, length: Int) -> Int {
  require 0 <= from <= from + length <= stem.length()

  scaled = scaled_millimeters(stem, scaling, from, length)
  match scaling {
    :ends => smalian(stem.diameter_at(from), stem.diameter_at(from + length), length)
    :small_end | :middle => smalian(scaled, scaled, length)
    :solid => smalian_of_slices(slice_squares(stem, from, length))
  }
}

// Smalian's formula in cubic centimeters, to the nearest one: the mean area of the two ends, times
// the length. Pi is taken as 355/113, which is off by less than one part in ten million.
spec fn smalian(lower: Int, upper: Int, length: Int) -> Int {
  opaque
  divisor = 113 * 8 * 1000
  (355 * (lower * lower + upper * upper) * length + divisor / 2) / divisor
}

// The sum of `smalian` over slices of one millimeter, rounded once and not for each slice. It takes
// their `slice_squares`. So `smalian` is the case in which every slice has the whole log's two
// ends.
spec fn smalian_of_slices(squares: Int) -> Int {
  opaque
  divisor = 113 * 8 * 1000
  (355 * squares + divisor / 2) / divisor
}

// Adds up the squares of the two end diameters of each millimeter in a stretch.
spec fn slice_squares(stem: Stem, from: Int, length: Int) -> Int {
  require 0 <= from <= from + length <= stem.length()
  claim 0 <= result <= length * 2 * max_diameter * max_diameter

  if length == 0 { return 0 }
  lower = stem.diameter_at(from + length - 1)
  upper = stem.diameter_at(from + length)
  slice_squares(stem, from, length - 1) + lower * lower + upper * upper
}

// Scales any stretch of a stem in constant time, as the search does for each offer at each
// position. Both lists have an item for each position of the stem, from the butt to the top.
pub type Profile {
  pub readonly stem: ProofOnly<Stem>,
  pub readonly diameters: List<Diameter>,
  squares_below: List<Int>,
}
  claim @diameters.size == @stem.length() + 1 and @squares_below.size == @diameters.size
  claim every at in 0..@diameters.size { @diameters[at] == @stem.diameter_at(at) }
  claim every at in 0..@diameters.size { @squares_below[at] == slice_squares(@stem, 0, at) }

pub fn Profile.new(stem: Stem) -> Profile {
  claim identical(result.stem, stem)

  diameters = List.filled_by(stem.length() + 1, at => stem.diameter_at(at))
  var squares_below = List.filled(diameters.size, 0)
  for at in 1..diameters.size {
    (lower, upper) = (diameters[at - 1], diameters[at])
    squares_below[at] = squares_below[at - 1] + lower * lower + upper * upper
  }

  Profile { stem: proof_only(stem), diameters, squares_below }
}

// `from` and `length` are those of the paid wood, here and in `volume`.
pub fn Profile.scaled_diameter(
  self,
  scaling: Scaling,
  from: Position,
  length: LogLength,
) -> Diameter {
  proved require from + length < @diameters.size
  claim result == scaled_millimeters(@stem, scaling, from, length)

  match scaling {
    :ends | :small_end | :solid => min(@diameters[from], @diameters[from + length])
    :middle => @diameters[from + length / 2]
  }
}

pub fn Profile.volume(self, scaling: Scaling, from: Position, length: LogLength) -> CubicMeters {
  proved require from + length < @diameters.size
  claim result.units == paid_cubic_centimeters(@stem, scaling, from, length)
  claim 0 <= result.units <= length * max_cubic_centimeters_per_mm

  proof slices_add_up(@stem, from, length)
  match scaling {
    :ends => volume(@diameters[from], @diameters[from + length], length)
    :small_end | :middle => {
      scaled = @scaled_diameter(scaling, from, length)
      volume(scaled, scaled, length)
    }
    :solid => volume_of_slices(@squares_below[from + length] - @squares_below[from])
  }
}

// The volume that's paid for, from a log's paid length and the diameters at that length's ends.
fn volume(lower: Diameter, upper: Diameter, length: LogLength) -> CubicMeters {
  claim result.units == smalian(lower, upper, length)
  claim 0 <= result.units <= length * max_cubic_centimeters_per_mm

  volume_of_slices((lower * lower + upper * upper) * length)
}

// The squares of both diameters of each millimeter in a stretch, added up.
type Squares = Int where 0 <= it <= max_length * 2 * max_diameter * max_diameter

// A slice holds pi / 4 times the mean of its 2 squares, in cubic millimeters, and 1000 of those
// make a cubic centimeter. The 113 is pi's denominator.
const pi_numerator = 355
const volume_divisor = 113 * 4 * 2 * 1000

// Adding this before dividing rounds to the nearest cubic centimeter.
const half_divisor = volume_divisor / 2

fn volume_of_slices(squares: Squares) -> CubicMeters {
  claim result.units == smalian_of_slices(squares)

  CubicMeters.units((squares * pi_numerator + half_divisor) / volume_divisor)
}

// This is why a stretch's total is the difference of two running totals.
proof fn slices_add_up(stem: Stem, from: Int, length: Int) {
  require 0 <= from <= from + length <= stem.length()
  claim slice_squares(stem, 0, from + length)
    == slice_squares(stem, 0, from) + slice_squares(stem, from, length)
  decreases length

  if length > 0 { slices_add_up(stem, from, length - 1) }
}

// Two stretches with the same diameters have the same squares.
pub proof fn same_wood_has_same_squares(
  stem: Stem,
  from: Int,
  other: Stem,
  other_from: Int,
  length: Int,
) {
  require 0 <= from <= from + length <= stem.length()
  require 0 <= other_from, other_from + length <= other.length()
  require every up in 0..=length {
    stem.diameter_at(from + up) == other.diameter_at(other_from + up)
  }

  claim slice_squares(stem, from, length) == slice_squares(other, other_from, length)
  decreases length

  if length > 0 {
    same_wood_has_same_squares(stem, from, other, other_from, length - 1)
  }
}
