// Tests of the command: what it prints, its options and its exit codes. Each runs the real main on
// a simulated machine. A rule for planning or for reading the files is tested beside its own
// module.
import server/scenarios { CommandResult, run_command, start_command, write_file }
import ./samples { example_prices, example_stem, mill_prices, real_job }
import ./writers { price_file, stem_file }

const example_table: [u8] = embed "../examples/plan.txt"
const mill_table: [u8] = embed "../examples/mill_plan.txt"

fn with_tool(scene: fn()) {
  scenarios.run(main, autostart: false, () => {
    write_file("prices", example_prices)
    write_file("stem", example_stem)
    scene()
  })
}

// Writes a stem of 3 m that's 200 mm thick throughout.
fn write_short_stem(defects: Str) {
  ends = `[{"at_mm": 0, "diameter_mm": 200}, {"at_mm": 3000, "diameter_mm": 200}]`
  write_file("short", "\{\"measurements\": {ends}, \"defects\": [{defects}]}")
}

fn refusal(exit_code: u8, message: Str) -> CommandResult {
  CommandResult { exit_code, stderr: "buck: {message}\n" }
}

// What it prints.

test "the example" with scenarios {
  with_tool(() => {
    expect run_command("prices stem --kerf 8 --trim 100")
      == CommandResult { stdout: example_table.utf8_lossy() }
  })
}

test "the example with scalings, classes and a largest diameter" with scenarios {
  with_tool(() => {
    write_file("prices", mill_prices)
    expect run_command("prices stem --kerf 8 --trim 100")
      == CommandResult { stdout: mill_table.utf8_lossy() }
  })
}

test "a cut with no kerf is listed between the pieces that it parts" with scenarios {
  with_tool(() => {
    write_short_stem(`{"from_mm": 0, "to_mm": 600, "best_grade": null}`)
    expect run_command("prices short --kerf 0 --trim 0").stdout == """
      piece  from mm  to mm  grade  length mm  narrow end mm  scaled mm        m3  price  value
      waste        0    600
      cut        600    600
      log        600   3000  post        2400            200        200  0.075398   3.25   3.25

      logs 2400 + trim 0 + kerf 0 + waste 600 = 3000 mm
      value 3.25

      """
  })
}

test "the plan in JSON" with scenarios {
  with_tool(() => {
    write_short_stem("")
    expected = [
      `{"logs":[{"from_mm":0,"to_mm":2500,"grade":"post","length_mm":2400,"narrow_end_mm":200,`,
      `"scaled_mm":200,"volume_m3":0.075398,"price":3.25,"value":3.25}],`,
      `"cuts":[{"from_mm":2500,"to_mm":2508}],"waste":[{"from_mm":2508,"to_mm":3000}],`,
      `"lengths_mm":{"logs":2400,"trim":100,"kerf":8,"waste":492},"value":3.25}`,
    ]
    expect run_command("prices short --kerf 8 --trim 100 --json")
      == CommandResult { stdout: "{expected.join("")}\n" }
  })
}

test "the command prints the library's plan for a job of real size" (seed: u64) with scenarios {
  job = real_job(seed)
  plan = bucking.plan(job)
  with_tool(() => {
    write_file("prices", price_file(job.prices))
    write_file("stem", stem_file(job.stem))
    command = "prices stem --kerf {job.kerf} --trim {job.trim} --overlength {job.overlength}"
    expect run_command(command) == CommandResult { stdout: report.table_of(plan) }
    expect run_command("{command} --json") == CommandResult { stdout: report.json_of(plan) }
  })
}

// Its options.

test "an overlength is taken to the millimeter" with scenarios {
  with_tool(() => {
    write_short_stem("")
    command = "prices short --kerf 8 --trim 100 --overlength"
    expect run_command("{command} 500").stdout.contains("trim 600 + kerf 0 + waste 0 =")
    expect run_command("{command} 499").stdout.contains("trim 100 + kerf 8 + waste 492 =")
  })
}

test "an overlength has the limits of a trim, and 0 is the same as none" with scenarios {
  with_tool(() => {
    command = "prices stem --kerf 8 --trim 100 --overlength"
    expect run_command("{command} 0") == CommandResult { stdout: example_table.utf8_lossy() }
    expect run_command("{command} 200000").exit_code == 0
    expect run_command("{command} {each(-1, 200001)}")
      == refusal(2, "--overlength must be 0 to 200000 (see --help)")
    expect run_command("{command} {each("1.5", "x")}")
      == refusal(2, "--overlength has to be an integer (see --help)")
    expect run_command(command)
      == refusal(2, "--overlength needs a value after it: MM (see --help)")
  })
}

test "a kerf, a trim or an overlength that's given twice is refused" with scenarios {
  (options, repeated) = each(
    ("--kerf 50 --kerf 8 --trim 100", "--kerf"),
    ("--kerf 50 --trim 100 --kerf 8", "--kerf"),
    ("--kerf x --kerf 8 --trim 100", "--kerf"),
    ("--kerf=8 --kerf=8 --kerf 8 --trim 100 --json", "--kerf"),
    ("--trim 100 --kerf 8 --trim=100", "--trim"),
    ("--kerf 8 --trim=0 --trim 100", "--trim"),
    ("--kerf 8 --trim 100 --overlength 118 --overlength 118", "--overlength"),
    ("--overlength=0 --kerf 8 --trim 100 --overlength 200", "--overlength"),
  )

  with_tool(() => {
    expect run_command("prices stem {options}")
      == refusal(2, "{repeated} was given twice (see --help)")
  })
}

test "a second --json is harmless" with scenarios {
  with_tool(() => {
    once = run_command("prices stem --kerf 8 --trim 100 --json")
    expect once.exit_code == 0
    expect run_command("prices stem --json --kerf 8 --trim 100 --json") == once
  })
}

// Its exit codes. test/run.sh tries the one for lost output.

test "a worthless stem isn't an error" with scenarios {
  with_tool(() => {
    write_short_stem(`{"from_mm": 0, "to_mm": 3000, "best_grade": null}`)
    result = run_command("prices short --kerf 8 --trim 100")
    expect result.exit_code == 0
    expect result.stdout.ends_with("logs 0 + trim 0 + kerf 0 + waste 3000 = 3000 mm\nvalue 0.00\n")
  })
}

test "a mistake in a file exits with 1, and names the file" with scenarios {
  with_tool(() => {
    write_short_stem(`{"from_mm": 0, "to_mm": 600, "best_grade": "plup"}`)
    expect run_command("prices short --kerf 8 --trim 100")
      == refusal(1, `short: defects[0] names the grade "plup", which isn't in the price list`)

    write_short_stem(`{"from_mm": 600, "to_mm": 0, "best_grade": "pulp"}`)
    expect run_command("prices short --kerf 8 --trim 100")
      == refusal(1, "short: defects[0] must end after it begins")

    expect run_command("stem prices --kerf 8 --trim 100")
      == refusal(1, "stem: line 2: the name at column 3 isn't allowed here")

    saw = `"name": "saw", "min_diameter_mm": 200, "max_diameter_mm": 199, "pricing": "per_log"`
    write_file("prices", "\{\"grades\": [\{{saw}, \"offers\": []}]}")
    expect run_command("prices stem --kerf 8 --trim 100")
      == refusal(1, "prices: grades[0].max_diameter_mm is below its min_diameter_mm")
  })
}

test "a misspelled grade or field exits with 1, and isn't passed over" with scenarios {
  with_tool(() => {
    stain = `{"from_mm": 0, "to_mm": 500, "best_grade": "pulp"}`
    write_short_stem(stain + `, {"from_mm": 900, "to_mm": 1000, "best_grade": "Saw"}`)
    expect run_command("prices short --kerf 8 --trim 100")
      == refusal(1, `short: defects[1] names the grade "Saw", which isn't in the price list`)

    write_file("stem", example_stem.replace("defects", "defect"))
    expect run_command("prices stem --kerf 8 --trim 100")
      == refusal(1, "stem: line 9: defect isn't allowed here. Did you mean defects?")
  })
}

test "a price list with two mistakes exits with 1, and names the first" with scenarios {
  with_tool(() => {
    write_file(
      "prices",
      """
        \{"grades": [
          \{"name": "saw", "min_diameter_mm": 200, "pricing": "per_log", "offers": [
            \{"length_mm": 4000, "price": 25}, \{"length_mm": 3000, "price": 20},
            \{"length_mm": 4000, "price": 30}]},
          \{"name": "saw", "min_diameter_mm": 200, "pricing": "per_cubic_meter", "offers": [
            \{"length_mm": 4000, "price": 100}]}]}
        """,
    )

    expect run_command("prices stem --kerf 8 --trim 100")
      == refusal(1, "prices: grades[0].offers[2] repeats a length")
  })
}

test "a wrong command line or a missing file exits with 2" with scenarios {
  with_tool(() => {
    expect run_command("prices x --kerf 8 --trim 100") == refusal(2, "x: no such file or folder")
    expect run_command("x stem --kerf 8 --trim 100") == refusal(2, "x: no such file or folder")
    expect run_command("prices stem --trim 100") == refusal(2, "--kerf is needed (see --help)")
    expect run_command("prices stem --kerf 8") == refusal(2, "--trim is needed (see --help)")
    expect run_command("prices stem --kerf -1 --trim 100")
      == refusal(2, "--kerf must be 0 to 200000 (see --help)")
    expect run_command("--help").stdout.starts_with("usage: buck")
  })
}

test "a reader that goes away ends the tool with 141" with scenarios {
  with_tool(() => {
    process = start_command("prices stem --kerf 8 --trim 100")
    process.close_output()
    expect process.wait_for_exit(1m) == 141
  })
}
