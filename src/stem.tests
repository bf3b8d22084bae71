import ./samples { stem_of }

test "diameters follow straight lines between the measurements" {
  stem = stem_of([(0, 400), (1000, 300), (3000, 340)])
  expect stem.length() == 3000
  expect stem.diameter_at(0) == 400
  expect stem.diameter_at(500) == 350
  expect stem.diameter_at(1000) == 300
  expect stem.diameter_at(2000) == 320
  expect stem.diameter_at(3000) == 340
}

test "an estimate is rounded down, whether the stem tapers or swells" {
  stem = stem_of([(0, 400), (1000, 300), (3000, 340)])
  expect stem.diameter_at(1) == 399
  expect stem.diameter_at(1049) == 300
}

test "measurements have to run from the butt upward" {
  expect Stem.new([]) fails :too_few_measurements
  expect stem_of([(0, 400)]) fails :too_few_measurements
  expect stem_of([(10, 400), (20, 300)]) fails :butt_not_measured
  expect stem_of([(0, 400), (0, 300)]) fails :measurement_out_of_order(1)
  expect stem_of([(0, 400), (20, 300), (10, 350)]) fails :measurement_out_of_order(2)
}

test "a defect has to be a stretch of the stem" {
  points = stem_of([(0, 400), (1000, 300)]).measurements
  whole = Defect { from: 0, to: 1000, best_grade: none }
  expect Stem.new(points, [whole]).defects == [whole]
  expect Stem.new(points, [whole, Defect { ..whole, to: 1001 }]) fails :defect_past_top(1)
  expect Stem.new(points, [Defect { ..whole, from: 1000 }]) fails :empty_defect(0)
  expect Stem.new(points, [Defect { ..whole, from: 9, to: 8 }]) fails :empty_defect(0)
}
