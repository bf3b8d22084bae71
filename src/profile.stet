// Scales any stretch of a stem in constant time, as the search does for each offer at each
// position.
import ./logs { paid_cubic_centimeters, scaled_millimeters, slice_squares }
import ./prices {
  CubicMeters, LogLength, Scaling, max_cubic_centimeters_per_mm, volume, volume_of_slices,
}
import ./stem { Diameter, Position, Stem }

// Both lists have an item for each position of the stem, from the butt to the top.
pub type Profile {
  pub readonly stem: ProofOnly<Stem>,
  pub readonly diameters: List<Diameter>,
  squares_below: List<Int>,
}
  claim @diameters.size == @stem.length() + 1 and @squares_below.size == @diameters.size
  claim every at in 0..@diameters.size { @diameters[at] == @stem.diameter_at(at) }
  claim every at in 0..@diameters.size { @squares_below[at] == slice_squares(@stem, 0, at) }

pub fn Profile.new(stem: Stem) -> Profile {
  claim identical(result.stem, stem)

  diameters = List.filled_by(stem.length() + 1, at => stem.diameter_at(at))
  var squares_below = List.filled(diameters.size, 0)
  for at in 1..diameters.size {
    (lower, upper) = (diameters[at - 1], diameters[at])
    squares_below[at] = squares_below[at - 1] + lower * lower + upper * upper
  }

  Profile { stem: proof_only(stem), diameters, squares_below }
}

// `from` and `length` are those of the paid wood, here and in `volume`.
pub fn Profile.scaled_diameter(
  self,
  scaling: Scaling,
  from: Position,
  length: LogLength,
) -> Diameter {
  proved require from + length < @diameters.size
  claim result == scaled_millimeters(@stem, scaling, from, length)

  match scaling {
    :ends | :small_end | :solid => min(@diameters[from], @diameters[from + length])
    :middle => @diameters[from + length / 2]
  }
}

pub fn Profile.volume(self, scaling: Scaling, from: Position, length: LogLength) -> CubicMeters {
  proved require from + length < @diameters.size
  claim result.units == paid_cubic_centimeters(@stem, scaling, from, length)
  claim 0 <= result.units <= length * max_cubic_centimeters_per_mm

  proof slices_add_up(@stem, from, length)
  match scaling {
    :ends => volume(@diameters[from], @diameters[from + length], length)
    :small_end | :middle => {
      scaled = @scaled_diameter(scaling, from, length)
      volume(scaled, scaled, length)
    }
    :solid => volume_of_slices(@squares_below[from + length] - @squares_below[from])
  }
}

// This is why a stretch's total is the difference of two running totals.
proof fn slices_add_up(stem: Stem, from: Int, length: Int) {
  require 0 <= from <= from + length <= stem.length()
  claim slice_squares(stem, 0, from + length)
    == slice_squares(stem, 0, from) + slice_squares(stem, from, length)
  decreases length

  if length > 0 { slices_add_up(stem, from, length - 1) }
}
