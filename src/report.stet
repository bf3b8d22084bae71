// Writes a plan as JSON for programs, or as a table for people.
import json
import unicode { Align }
import /bucking { Log, Plan, Span }

const headings: List<Text> = [
  "piece", "from mm", "to mm", "grade", "length mm", "narrow end mm", "scaled mm", "m3", "price",
  "value",
]

const alignments: List<Align> = [
  :left,
  :right,
  :right,
  :left,
  :right,
  :right,
  :right,
  :right,
  :right,
  :right,
]

data Row { span: Span, cells: List<Text> }

pub fn json_of(plan: Plan) -> Text { "{json.encode(plan)}\n" }

// The table has a row for each piece, from the butt upward.
pub fn table_of(plan: Plan) -> Text {
  var rows = plan.logs.map(log_row)
  for cut in plan.cuts { rows.push(span_row("cut", cut)) }
  for span in plan.waste { rows.push(span_row("waste", span)) }

  // A cut with no kerf begins where the next piece does, and has to come before it.
  rows.sort_by(row => (row.span.from, row.span.to))

  var cells: List<List<Text>> = [headings]
  for row in take rows { cells.push(row.cells) }
  "{unicode.format_table(cells, alignments)}\n{summary(plan)}"
}

fn log_row(log: Log) -> Row {
  var row = span_row("log", Span { from: log.from, to: log.to })
  row.cells.append([
    log.grade,
    "{log.length}",
    "{log.narrow_end}",
    "{log.scaled_diameter}",
    "{log.volume}",
    "{log.price}",
    "{log.value}",
  ])
  row
}

fn span_row(piece: Str, span: Span) -> Row {
  Row { span, cells: [piece, "{span.from}", "{span.to}"] }
}

fn summary(plan: Plan) -> Text {
  used = plan.lengths
  whole = used.logs + used.trim + used.kerf + used.waste
  """
    logs {used.logs} + trim {used.trim} + kerf {used.kerf} + waste {used.waste} = {whole} mm
    value {plan.value}

    """
}
