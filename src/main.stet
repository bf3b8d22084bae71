// buck PRICES STEM --kerf MM --trim MM [--overlength MM] [--json]
//
// Exits with 1 for a mistake in a file, 2 for a wrong command line or a file that can't be read,
// and 3 if the output was lost.
import cli
import io
import system
import /bucking { Job, Position }
import ./input
import ./report

// Chooses where to cut a felled tree so that its logs bring the most money.
data Options {
  prices: cli.File,          // the price list, in JSON
  stem: cli.File,            // the stem's measurements and defects, in JSON
  kerf: Position,            // the wood that a cut destroys
  trim: Position,            // the unpaid length that every log needs
  overlength: Position = 0,  // the most extra wood that may stay on a log, to save a cut
  as_json: Bool,             // print JSON in place of a table
}

Options is cli.Cli {
  prices as "PRICES", stem as "STEM", kerf as "--kerf MM", trim as "--trim MM"
  overlength as "--overlength MM", as_json as "--json"
}

// The ways that a run can fail. Each one holds the message for the user.
type Failure = invalid(Text) | read_failed(Text) | write_failed(Text)

fn read_file(file: cli.File) -> List<u8> {
  io.read(file.path()) catch e { fail Failure.read_failed(e.unquoted()) }
}

fn run(options: Options) {
  price_file = read_file(options.prices)
  stem_file = read_file(options.stem)
  prices = input.read_prices(price_file) catch e { fail Failure.invalid("{options.prices}: {e}") }
  stem = input.read_stem(stem_file) catch e { fail Failure.invalid("{options.stem}: {e}") }
  job = Job { stem, prices, kerf: options.kerf, trim: options.trim, overlength: options.overlength }
  plan = bucking.plan(job) catch e { fail Failure.invalid("{options.stem}: {e}") }

  print(if options.as_json { report.json_of(plan) } else { report.table_of(plan) })
}

fn print(output: Str) {
  io.with_stdout(add => add(output)) catch e {
    fail Failure.write_failed("the output is incomplete: {e.text()}")
  }
}

// Prints the message on standard error, with any control characters escaped, and returns the code.
fn report_error(exit_code: u8, message: Str) -> u8 {
  io.report(exit_code, "buck: {system.unquoted_line(message)}")
}

fn report_failure(failure: Failure) -> u8 {
  match failure {
    :invalid(message) => report_error(1, message)
    :read_failed(message) => report_error(2, message)
    :write_failed(message) => report_error(3, message)
  }
}

fn main() -> u8 {
  // The help is printed here, so that losing it has the same exit code as losing a plan.
  options = cli.read<Options>("buck", reject_repeats: true, prints_help: false) catch e {
    if e.reason is not :help { return cli.report(e) }
    print(e.help.map(line => "{line}\n").join("")) catch failure { return report_failure(failure) }
    return 0
  }

  run(options) catch failure { return report_failure(failure) }
  0
}
