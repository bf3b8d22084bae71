// A felled tree's stem: its measured diameters and its defects. Every distance is in whole
// millimeters, and positions count from the butt.
import json { Json }

// No tree comes near these (the records are about 116 m and 12 m). They bound the search's tables,
// and keep volumes and money within an Int.
pub const max_length = 200_000
pub const max_diameter = 20_000

pub type Position = Int where 0 <= it <= max_length
pub type LogLength = Int where 1 <= it <= max_length
pub type Diameter = Int where 0 <= it <= max_diameter

pub data Measurement { at: Position, diameter: Diameter }

Measurement is Json {
  at as "at_mm"
  diameter as "diameter_mm"
}

// A log that shares any of the wood between `from` and `to` is held to `best_grade` or lower. If
// that's none, no log may include the wood.
pub data Defect { from: Position, to: Position, best_grade: Text? }

// An index is into the list that the caller gave.
pub type StemProblem =
  | too_few_measurements
  | butt_not_measured
  | measurement_out_of_order(index: Size)
  | empty_defect(index: Size)
  | defect_past_top(index: Size)

StemProblem is Shown {
  fn text(self) -> Text {
    match self {
      :too_few_measurements => "a stem needs at least two measurements, at its butt and its top"
      :butt_not_measured => "the first measurement must be at 0 mm"
      :measurement_out_of_order(i) => "measurements[{i}] must be further up than the one before it"
      :empty_defect(i) => "defects[{i}] must end after it begins"
      :defect_past_top(i) => "defects[{i}] runs past the last measurement"
    }
  }
}

pub type Stem { pub readonly measurements: List<Measurement>, pub readonly defects: List<Defect> }
  claim is_well_formed(@measurements, @defects)

spec fn is_well_formed(measurements: [Measurement], defects: [Defect]) -> Bool {
  measurements.size >= 2
    and measurements[0].at == 0
    and (every j in 0..measurements.size {
      every i in 0..j { measurements[i].at < measurements[j].at }
    })
    and (every defect in defects {
      defect.from < defect.to <= measurements[measurements.size - 1].at
    })
}

// The measurements run from the butt to the top, so the last one gives the stem's length. Defects
// may come in any order, and may overlap.
pub fn Stem.new(take measurements: List<Measurement>, take defects: List<Defect> = []) -> Stem
    fails StemProblem {
  claim succeeds == is_well_formed(old measurements, old defects)
  claim if succeeds {
    result.measurements == old measurements and result.defects == old defects
  }

  if measurements.size < 2 { fail StemProblem.too_few_measurements }
  if measurements[0].at != 0 { fail StemProblem.butt_not_measured }
  for i in 1..measurements.size {
    if measurements[i].at <= measurements[i - 1].at { fail StemProblem.measurement_out_of_order(i) }
  }

  top = measurements[measurements.size - 1].at
  for i, defect in defects {
    if defect.to <= defect.from { fail StemProblem.empty_defect(i) }
    if defect.to > top { fail StemProblem.defect_past_top(i) }
  }

  Stem { measurements, defects }
}

pub fn Stem.length(self) -> Position {
  claim @measurements.map(measured => measured.at).max() == result

  @measurements[@measurements.size - 1].at
}

// The diameter at `at` on the straight line between two measurements, rounded down.
spec fn on_line(below: Measurement, above: Measurement, at: Int) -> Int {
  require below.at < above.at

  (below.diameter * (above.at - at) + above.diameter * (at - below.at)) / (above.at - below.at)
}

// Estimates a diameter from the measurements on either side. It's rounded down, so that a log that
// is a fraction too thin never passes for a grade.
pub fn Stem.diameter_at(self, at: Position) -> Diameter {
  require at <= @length()
  claim never panics
  claim terminates
  claim every i in 1..@measurements.size {
    if @measurements[i - 1].at <= at <= @measurements[i].at {
      result == on_line(@measurements[i - 1], @measurements[i], at)
    }
  }

  claim every measured in @measurements {
    if measured.at == at { result == measured.diameter }
  }

  next = @measurements.partition_point(measured => measured.at < at)
  above = @measurements[next]
  if above.at == at { return above.diameter }
  below = @measurements[next - 1]
  rise = (above.diameter - below.diameter) * (at - below.at)
  below.diameter + rise.floor_div(above.at - below.at)
}
