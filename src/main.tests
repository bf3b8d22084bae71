// These tests run the real main on a simulated machine.
import server/scenarios { CommandResult, run_command, start_command, write_file }
import /bucking { Defect, Diameter, Grade, Offer, Price, PriceList, Stem }
import ./samples { example_prices, example_stem, grade_of, mill_prices, real_job, stem_of }
import ./writers { price_file, stem_file }

const example_table: [u8] = embed "../examples/plan.txt"
const mill_table: [u8] = embed "../examples/mill_plan.txt"

fn with_tool(scene: fn()) {
  scenarios.run(main, autostart: false, () => {
    write_file("prices", example_prices)
    write_file("stem", example_stem)
    scene()
  })
}

// Writes a stem of 3 m that's 200 mm thick throughout.
fn write_short_stem(defects: Str) {
  ends = `[{"at_mm": 0, "diameter_mm": 200}, {"at_mm": 3000, "diameter_mm": 200}]`
  write_file("short", "\{\"measurements\": {ends}, \"defects\": [{defects}]}")
}

fn refusal(exit_code: u8, message: Str) -> CommandResult {
  CommandResult { exit_code, stderr: "buck: {message}\n" }
}

test "the example" with scenarios {
  with_tool(() => {
    expect run_command("prices stem --kerf 8 --trim 100")
      == CommandResult { stdout: example_table.utf8_lossy() }
  })
}

test "the example with scalings, classes and a largest diameter" with scenarios {
  with_tool(() => {
    write_file("prices", mill_prices)
    expect run_command("prices stem --kerf 8 --trim 100")
      == CommandResult { stdout: mill_table.utf8_lossy() }
  })
}

test "a cut with no kerf is listed between the pieces that it parts" with scenarios {
  with_tool(() => {
    write_short_stem(`{"from_mm": 0, "to_mm": 600, "best_grade": null}`)
    expect run_command("prices short --kerf 0 --trim 0").stdout == """
      piece  from mm  to mm  grade  length mm  narrow end mm  scaled mm        m3  price  value
      waste        0    600
      cut        600    600
      log        600   3000  post        2400            200        200  0.075398   3.25   3.25

      logs 2400 + trim 0 + kerf 0 + waste 600 = 3000 mm
      value 3.25

      """
  })
}

test "the plan in JSON" with scenarios {
  with_tool(() => {
    write_short_stem("")
    expected = [
      `{"logs":[{"from_mm":0,"to_mm":2500,"grade":"post","length_mm":2400,"narrow_end_mm":200,`,
      `"scaled_mm":200,"volume_m3":0.075398,"price":3.25,"value":3.25}],`,
      `"cuts":[{"from_mm":2500,"to_mm":2508}],"waste":[{"from_mm":2508,"to_mm":3000}],`,
      `"lengths_mm":{"logs":2400,"trim":100,"kerf":8,"waste":492},"value":3.25}`,
    ]
    expect run_command("prices short --kerf 8 --trim 100 --json")
      == CommandResult { stdout: "{expected.join("")}\n" }
  })
}

test "the command prints the library's plan for a job of real size" (seed: u64) with scenarios {
  job = real_job(seed)
  plan = bucking.plan(job)
  with_tool(() => {
    write_file("prices", price_file(job.prices))
    write_file("stem", stem_file(job.stem))
    command = "prices stem --kerf {job.kerf} --trim {job.trim} --overlength {job.overlength}"
    expect run_command(command) == CommandResult { stdout: report.table_of(plan) }
    expect run_command("{command} --json") == CommandResult { stdout: report.json_of(plan) }
  })
}

// A grade that buys logs of 4000 mm by the cubic meter.
fn by_volume(name: Str, min_diameter: Diameter, price: Price) -> Grade {
  Grade { name, min_diameter, pricing: :per_cubic_meter, offers: [Offer { length: 4000, price }] }
}

fn write_job(take grades: List<Grade>, stem: Stem) {
  write_file("prices", price_file(PriceList.new(grades)))
  write_file("stem", stem_file(stem))
}

// The pole can't begin until the stem is down to 310 mm, which leaves a gap above the saw log.
fn write_saw_and_pole(points: [(Position, Diameter)]) {
  pole = Grade { ..grade_of("pole", 100, [(3000, 20)]), max_diameter: 310 }
  write_job([by_volume("saw", 300, 100), pole], stem_of(points))
}

test "an extra of just the overlength stays on, and one that's longer is cut off" with scenarios {
  with_tool(() => {
    write_saw_and_pole([(0, 400), (4000, 320), (4250, 310), (7350, 220)])
    expect run_command("prices stem --kerf 8 --trim 100 --overlength 118") == CommandResult {
      stdout: """
        piece  from mm  to mm  grade  length mm  narrow end mm  scaled mm        m3   price  value
        log          0   4218  saw         4000            311        320  0.412177  100.00  41.22
        cut       4218   4226
        log       4226   7350  pole        3000            220        223  0.171801   20.00  20.00

        logs 7000 + trim 342 + kerf 8 + waste 0 = 7350 mm
        value 61.22

        """,
    }

    expect run_command("prices stem --kerf 8 --trim 100 --overlength 117") == CommandResult {
      stdout: """
        piece  from mm  to mm  grade  length mm  narrow end mm  scaled mm        m3   price  value
        log          0   4100  saw         4000            316        320  0.412177  100.00  41.22
        cut       4100   4108
        waste     4108   4218
        cut       4218   4226
        log       4226   7350  pole        3000            220        223  0.171801   20.00  20.00

        logs 7000 + trim 224 + kerf 16 + waste 110 = 7350 mm
        value 61.22

        """,
    }
  })
}

test "an extra that's shorter than the kerf stays on" with scenarios {
  with_tool(() => {
    write_saw_and_pole([(0, 400), (4000, 320), (4111, 311), (4112, 310), (7217, 220)])
    expect run_command("prices stem --kerf 8 --trim 100 --overlength 5") == CommandResult {
      stdout: """
        piece  from mm  to mm  grade  length mm  narrow end mm  scaled mm        m3   price  value
        log          0   4104  saw         4000            311        320  0.412177  100.00  41.22
        cut       4104   4112
        log       4112   7217  pole        3000            220        223  0.171801   20.00  20.00

        logs 7000 + trim 209 + kerf 8 + waste 0 = 7217 mm
        value 61.22

        """,
    }
  })
}

test "with no kerf, a log runs right up to the next" with scenarios {
  with_tool(() => {
    write_saw_and_pole([(0, 400), (4000, 320), (4250, 310), (7350, 220)])
    expect run_command("prices stem --kerf 0 --trim 100 --overlength 200") == CommandResult {
      stdout: """
        piece  from mm  to mm  grade  length mm  narrow end mm  scaled mm        m3   price  value
        log          0   4226  saw         4000            310        320  0.412177  100.00  41.22
        cut       4226   4226
        log       4226   7350  pole        3000            220        223  0.171801   20.00  20.00

        logs 7000 + trim 350 + kerf 0 + waste 0 = 7350 mm
        value 61.22

        """,
    }
  })
}

test "the last log runs to the top, and the wood below the first is still cut off" with scenarios {
  rot = Defect { from: 0, to: 50, best_grade: none }
  with_tool(() => {
    write_job([by_volume("saw", 200, 100)], stem_of([(0, 400), (4050, 320), (4300, 295)], [rot]))
    expected = [
      `{"logs":[{"from_mm":50,"to_mm":4300,"grade":"saw","length_mm":4000,"narrow_end_mm":295,`,
      `"scaled_mm":320,"volume_m3":0.410922,"price":100.00,"value":41.09}],`,
      `"cuts":[{"from_mm":42,"to_mm":50}],"waste":[{"from_mm":0,"to_mm":42}],`,
      `"lengths_mm":{"logs":4000,"trim":250,"kerf":8,"waste":42},"value":41.09}`,
    ]
    expect run_command("prices stem --kerf 8 --trim 100 --overlength 200 --json")
      == CommandResult { stdout: "{expected.join("")}\n" }
  })
}

test "an extra that ends too thin is cut off" with scenarios {
  with_tool(() => {
    write_job([by_volume("saw", 200, 100)], stem_of([(0, 300), (4100, 201), (4200, 199)]))
    expect run_command("prices stem --kerf 8 --trim 100 --overlength 200") == CommandResult {
      stdout: """
        piece  from mm  to mm  grade  length mm  narrow end mm  scaled mm        m3   price  value
        log          0   4100  saw         4000            201        203  0.206103  100.00  20.61
        cut       4100   4108
        waste     4108   4200

        logs 4000 + trim 100 + kerf 8 + waste 92 = 4200 mm
        value 20.61

        """,
    }
  })
}

// Above a log from 0 to 4100, it narrows to 120 mm and then thickens again.
fn necked_stem(take defects: List<Defect> = []) -> Stem {
  stem_of([(0, 300), (4100, 220), (4200, 120), (4300, 200)], defects)
}

test "an extra with a thin neck is cut off, though it ends thick enough" with scenarios {
  with_tool(() => {
    write_job([by_volume("saw", 200, 100)], necked_stem())
    expect run_command("prices stem --kerf 8 --trim 100 --overlength 200") == CommandResult {
      stdout: """
        piece  from mm  to mm  grade  length mm  narrow end mm  scaled mm        m3   price  value
        log          0   4100  saw         4000            220        221  0.218091  100.00  21.81
        cut       4100   4108
        waste     4108   4300

        logs 4000 + trim 100 + kerf 8 + waste 192 = 4300 mm
        value 21.81

        """,
    }
  })
}

test "an extra whose neck has just the minimum stays on" with scenarios {
  stem = stem_of([(0, 300), (4100, 220), (4200, 200), (4300, 210)])
  with_tool(() => {
    write_job([by_volume("saw", 200, 100)], stem)
    expected = [
      `{"logs":[{"from_mm":0,"to_mm":4300,"grade":"saw","length_mm":4000,"narrow_end_mm":210,`,
      `"scaled_mm":221,"volume_m3":0.218091,"price":100.00,"value":21.81}],"cuts":[],"waste":[],`,
      `"lengths_mm":{"logs":4000,"trim":300,"kerf":0,"waste":0},"value":21.81}`,
    ]
    expect run_command("prices stem --kerf 8 --trim 100 --overlength 200 --json")
      == CommandResult { stdout: "{expected.join("")}\n" }
  })
}

test "a neck is held to the minimum of its own log's grade" with scenarios {
  stem = necked_stem([Defect { from: 0, to: 4300, best_grade: "pulp" }])
  with_tool(() => {
    write_job([by_volume("saw", 200, 100), by_volume("pulp", 70, 30)], stem)
    expected = [
      `{"logs":[{"from_mm":0,"to_mm":4300,"grade":"pulp","length_mm":4000,"narrow_end_mm":200,`,
      `"scaled_mm":221,"volume_m3":0.218091,"price":30.00,"value":6.54}],"cuts":[],"waste":[],`,
      `"lengths_mm":{"logs":4000,"trim":300,"kerf":0,"waste":0},"value":6.54}`,
    ]
    expect run_command("prices stem --kerf 8 --trim 100 --overlength 200 --json")
      == CommandResult { stdout: "{expected.join("")}\n" }
  })
}

// The upper log begins at 4226, so the lower one's extra ends at 4218. The stem is too thin at just
// one position.
fn write_neck_between_logs(neck: Position) {
  points: List<(Position, Diameter)> = [
    (0, 300),
    (neck - 1, 250),
    (neck, 199),
    (neck + 1, 250),
    (4226, 250),
    (8326, 220),
  ]
  rot = Defect { from: 4218, to: 4226, best_grade: none }
  write_job([grade_of("saw", 200, [(4000, 25)])], stem_of(points, [rot]))
}

test "a neck just below the new sawn end counts" with scenarios {
  with_tool(() => {
    write_neck_between_logs(4217)
    expect run_command("prices stem --kerf 8 --trim 100 --overlength 200") == CommandResult {
      stdout: """
        piece  from mm  to mm  grade  length mm  narrow end mm  scaled mm        m3  price  value
        log          0   4100  saw         4000            251        252  0.241124  25.00  25.00
        cut       4100   4108
        waste     4108   4218
        cut       4218   4226
        log       4226   8326  saw         4000            220        220  0.174201  25.00  25.00

        logs 8000 + trim 200 + kerf 16 + waste 110 = 8326 mm
        value 50.00

        """,
    }
  })
}

test "a neck inside the cut above doesn't count" with scenarios {
  with_tool(() => {
    write_neck_between_logs(4219)
    expect run_command("prices stem --kerf 8 --trim 100 --overlength 200") == CommandResult {
      stdout: """
        piece  from mm  to mm  grade  length mm  narrow end mm  scaled mm        m3  price  value
        log          0   4218  saw         4000            250        252  0.241124  25.00  25.00
        cut       4218   4226
        log       4226   8326  saw         4000            220        220  0.174201  25.00  25.00

        logs 8000 + trim 318 + kerf 8 + waste 0 = 8326 mm
        value 50.00

        """,
    }
  })
}

test "a waist in the paid length or the usual trim doesn't keep an extra off" with scenarios {
  stem = stem_of([(0, 300), (2000, 150), (4000, 240), (4050, 190), (4100, 230), (4250, 220)])
  with_tool(() => {
    write_job([grade_of("saw", 200, [(4000, 25)])], stem)
    expect run_command("prices stem --kerf 8 --trim 100 --overlength 200") == CommandResult {
      stdout: """
        piece  from mm  to mm  grade  length mm  narrow end mm  scaled mm        m3  price  value
        log          0   4250  saw         4000            220        240  0.231850  25.00  25.00

        logs 4000 + trim 250 + kerf 0 + waste 0 = 4250 mm
        value 25.00

        """,
    }
  })
}

test "an extra with a swelling is cut off" with scenarios {
  with_tool(() => {
    saw = Grade { ..grade_of("saw", 200, [(4000, 40)]), max_diameter: 400 }
    write_job([saw], stem_of([(0, 400), (4100, 380), (4150, 401), (4200, 378)]))
    expect run_command("prices stem --kerf 8 --trim 100 --overlength 200") == CommandResult {
      stdout: """
        piece  from mm  to mm  grade  length mm  narrow end mm  scaled mm        m3  price  value
        log          0   4100  saw         4000            380        380  0.478150  40.00  40.00
        cut       4100   4108
        waste     4108   4200

        logs 4000 + trim 100 + kerf 8 + waste 92 = 4200 mm
        value 40.00

        """,
    }
  })
}

test "an extra with rot is cut off, even if that takes two cuts side by side" with scenarios {
  stem = stem_of([(0, 300), (8210, 250)], [Defect { from: 4100, to: 4110, best_grade: none }])
  with_tool(() => {
    write_job([by_volume("saw", 200, 100)], stem)
    expect run_command("prices stem --kerf 8 --trim 100 --overlength 200") == CommandResult {
      stdout: """
        piece  from mm  to mm  grade  length mm  narrow end mm  scaled mm        m3   price  value
        log          0   4100  saw         4000            275        275  0.260163  100.00  26.02
        cut       4100   4108
        cut       4108   4110
        log       4110   8210  saw         4000            250        250  0.216104  100.00  21.61

        logs 8000 + trim 200 + kerf 10 + waste 0 = 8210 mm
        value 47.63

        """,
    }
  })
}

test "an overlength has the limits of a trim, and 0 is the same as none" with scenarios {
  with_tool(() => {
    command = "prices stem --kerf 8 --trim 100 --overlength"
    expect run_command("{command} 0") == CommandResult { stdout: example_table.utf8_lossy() }
    expect run_command("{command} 200000").exit_code == 0
    expect run_command("{command} {each(-1, 200001)}")
      == refusal(2, "--overlength must be 0 to 200000 (see --help)")
    expect run_command("{command} {each("1.5", "x")}")
      == refusal(2, "--overlength has to be an integer (see --help)")
    expect run_command(command)
      == refusal(2, "--overlength needs a value after it: MM (see --help)")
  })
}

test "a worthless stem isn't an error" with scenarios {
  with_tool(() => {
    write_short_stem(`{"from_mm": 0, "to_mm": 3000, "best_grade": null}`)
    result = run_command("prices short --kerf 8 --trim 100")
    expect result.exit_code == 0
    expect result.stdout.ends_with("logs 0 + trim 0 + kerf 0 + waste 3000 = 3000 mm\nvalue 0.00\n")
  })
}

test "a mistake in a file exits with 1, and names the file" with scenarios {
  with_tool(() => {
    write_short_stem(`{"from_mm": 0, "to_mm": 600, "best_grade": "plup"}`)
    expect run_command("prices short --kerf 8 --trim 100")
      == refusal(1, `short: defects[0] names the grade "plup", which isn't in the price list`)

    write_short_stem(`{"from_mm": 600, "to_mm": 0, "best_grade": "pulp"}`)
    expect run_command("prices short --kerf 8 --trim 100")
      == refusal(1, "short: defects[0] must end after it begins")

    expect run_command("stem prices --kerf 8 --trim 100")
      == refusal(1, "stem: line 2: the name at column 3 isn't allowed here")

    saw = `"name": "saw", "min_diameter_mm": 200, "max_diameter_mm": 199, "pricing": "per_log"`
    write_file("prices", "\{\"grades\": [\{{saw}, \"offers\": []}]}")
    expect run_command("prices stem --kerf 8 --trim 100")
      == refusal(1, "prices: grades[0].max_diameter_mm is below its min_diameter_mm")
  })
}

test "a wrong command line or a missing file exits with 2" with scenarios {
  with_tool(() => {
    expect run_command("prices x --kerf 8 --trim 100") == refusal(2, "x: no such file or folder")
    expect run_command("x stem --kerf 8 --trim 100") == refusal(2, "x: no such file or folder")
    expect run_command("prices stem --trim 100") == refusal(2, "--kerf is needed (see --help)")
    expect run_command("prices stem --kerf 8") == refusal(2, "--trim is needed (see --help)")
    expect run_command("prices stem --kerf -1 --trim 100")
      == refusal(2, "--kerf must be 0 to 200000 (see --help)")
    expect run_command("--help").stdout.starts_with("usage: buck")
  })
}

test "a kerf, a trim or an overlength that's given twice is refused" with scenarios {
  (options, repeated) = each(
    ("--kerf 50 --kerf 8 --trim 100", "--kerf"),
    ("--kerf 50 --trim 100 --kerf 8", "--kerf"),
    ("--kerf x --kerf 8 --trim 100", "--kerf"),
    ("--kerf=8 --kerf=8 --kerf 8 --trim 100 --json", "--kerf"),
    ("--trim 100 --kerf 8 --trim=100", "--trim"),
    ("--kerf 8 --trim=0 --trim 100", "--trim"),
    ("--kerf 8 --trim 100 --overlength 118 --overlength 118", "--overlength"),
    ("--overlength=0 --kerf 8 --trim 100 --overlength 200", "--overlength"),
  )

  with_tool(() => {
    expect run_command("prices stem {options}")
      == refusal(2, "{repeated} was given twice (see --help)")
  })
}

test "a second --json is harmless" with scenarios {
  with_tool(() => {
    once = run_command("prices stem --kerf 8 --trim 100 --json")
    expect once.exit_code == 0
    expect run_command("prices stem --json --kerf 8 --trim 100 --json") == once
  })
}

test "a reader that goes away ends the tool with 141" with scenarios {
  with_tool(() => {
    process = start_command("prices stem --kerf 8 --trim 100")
    process.close_output()
    expect process.wait_for_exit(1m) == 141
  })
}
