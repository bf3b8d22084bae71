import ./src/samples { SmallJob, grade_of, job_of, stem_of, table_for }

test "a whole plan, worked out by hand" {
  saw = grade_of("saw", 250, [(4000, 100)], :per_cubic_meter)
  pulp = grade_of("pulp", 80, [(3000, 9.50)])
  rot = Defect { from: 0, to: 1000, best_grade: none }
  job = job_of(stem_of([(0, 420), (8500, 250)], [rot]), [saw, pulp], kerf: 8)

  // The saw log's paid length goes from 400 to 320 mm, so it has pi / 8 * (0.16 + 0.1024) * 4 cubic
  // meters. The pulp log's goes from 317 to 257 mm.
  expect plan(job) == Plan {
    logs: [
      Log {
        from: 1000,
        to: 5100,
        grade: "saw",
        length: 4000,
        narrow_end: 318,
        scaled_diameter: 320,
        volume: 0.412177,
        price: 100,
        value: 41.22,
      },
      Log {
        from: 5108,
        to: 8208,
        grade: "pulp",
        length: 3000,
        narrow_end: 255,
        scaled_diameter: 257,
        volume: 0.196198,
        price: 9.50,
        value: 9.50,
      },
    ],
    cuts: [
      Span { from: 992, to: 1000 },
      Span { from: 5100, to: 5108 },
      Span { from: 8208, to: 8216 },
    ],
    waste: [Span { from: 0, to: 992 }, Span { from: 8216, to: 8500 }],
    lengths: Lengths { logs: 7000, trim: 200, kerf: 24, waste: 1276 },
    value: 50.72,
  }
}

test "the saw may overhang both ends of the stem" {
  saw = grade_of("saw", 200, [(4000, 100)], :per_cubic_meter)
  stem = stem_of([(0, 300), (4107, 250)], [Defect { from: 0, to: 3, best_grade: none }])
  expect table_for(job_of(stem, [saw], kerf: 8)) == """
    piece  from mm  to mm  grade  length mm  narrow end mm  scaled mm        m3   price  value
    cut          0      3
    log          3   4103  saw         4000            250        251  0.239393  100.00  23.94
    cut       4103   4107

    logs 4000 + trim 100 + kerf 7 + waste 0 = 4107 mm
    value 23.94

    """
}

test "the pieces follow one another from the butt to the top" (small: SmallJob) {
  job = small.job()
  planned = plan(job)
  pieces =
    planned.logs.map(log => Span { from: log.from, to: log.to }) + planned.cuts + planned.waste
  var end = 0
  for piece in pieces.sorted_by(piece => (piece.from, piece.to)) {
    expect piece.from == end
    end = piece.to
  }

  expect end == job.stem.length()
  expect planned.cuts.is_sorted_by(cut => cut.from)
  expect planned.waste.is_sorted_by(span => span.from)
}

test "every cut is against a log" (small: SmallJob) {
  planned = plan(small.job())
  for cut in planned.cuts {
    expect planned.logs.any(log => log.to == cut.from or log.from == cut.to)
  }
}

test "a thinner saw, or one defect fewer, never brings less" (small: SmallJob) {
  job = small.job()
  value = plan(job).value
  expect plan(Job { ..job, kerf: job.kerf / 2 }).value >= value
  sounder =
    Stem.new(job.stem.measurements, job.stem.defects.first_items(max(job.stem.defects.size - 1, 0)))
  expect plan(Job { ..job, stem: sounder }).value >= value
}
