// Reads the group's three files: a plan in JSON, and its stop times and watches in CSV.
import csv
import json { Json }
import ./corridors { Corridor }
import ./grades { Grade, Scale }
import ./plan { Dates, MinuteCount, Period, Plan, Standard }
import ./service { Journey, Pattern }
import ./survey { Watch }
import ./tally { Promise }
import ./trips { StopTime }

type Journeys = List<Journey> where it.size > 0, "needs at least one journey"
type Periods = List<Period> where it.size > 0, "needs at least one period"

data PlanFile {
  promise_minutes: Promise,
  grades: List<Grade>,
  passing_grade: Text,
  bunch_minutes: Size = 2,
  worst_gaps: Size = 3,
  min_graded_minutes: MinuteCount = 1,
  dates: Dates,
  periods: Periods,
  journeys: Journeys,
  corridors: List<Corridor> = [],
  patterns: List<Pattern>,
}

PlanFile is Json

// Returns the plan, and the route patterns that come in the same file.
pub fn read_plan(text: Str) -> (Plan, List<Pattern>) {
  claim if succeeds { corridors.are_clear(result.0.corridors, result.0.journeys) }
  claim if succeeds { result.0.dates.are_clear() }

  // Every setting arrives as it was decoded.
  claim if json.decode_strict<PlanFile>(text) returns file
      and Scale.new(file.grades, file.passing_grade) returns scale
      and file.dates.are_clear()
      and corridors.are_clear(file.corridors, file.journeys) {
    succeeds
      and result.0.dates == file.dates
      and result.0.periods == file.periods
      and result.0.journeys == file.journeys
      and result.0.corridors == file.corridors
      and result.0.standard.promise == file.promise_minutes
      and result.0.standard.scale == scale
      and result.0.standard.bunch_minutes == file.bunch_minutes
      and result.0.standard.worst_gaps == file.worst_gaps
      and result.0.standard.min_graded_minutes == file.min_graded_minutes
      and result.1 == file.patterns
  }

  file = json.decode_strict<PlanFile>(text)
  standard = Standard {
    promise: file.promise_minutes,
    scale: Scale.new(file.grades, file.passing_grade),
    bunch_minutes: file.bunch_minutes,
    worst_gaps: file.worst_gaps,
    min_graded_minutes: file.min_graded_minutes,
  }

  file.dates.check()

  // An unclear corridor is refused even if no cards are asked for.
  _ = corridors.groups(file.corridors, file.journeys)
  plan = Plan {
    dates: file.dates,
    periods: file.periods,
    journeys: file.journeys,
    standard,
    corridors: file.corridors,
  }

  (plan, file.patterns)
}

pub fn read_stop_times(text: Str) -> List<StopTime> {
  read_rows<StopTime>(text, optional: ["visit", "last_stop"])
}

pub fn read_watches(text: Str) -> List<Watch> { read_rows<Watch>(text) }

pub type ColumnProblem = unknown(Text) | missing(Text)

pub ColumnProblem is Shown {
  fn text(self) -> Text {
    match self {
      :unknown(name) => "the column \"{name}\" is unknown. Put remarks in one called \"note\""
      :missing(name) => "the first line has no column \"{name}\""
    }
  }
}

// `line` is where the cell's row begins, counted from 1.
pub data LineBreakProblem { line: Size }

pub LineBreakProblem is Shown {
  fn text(self) -> Text {
    "a cell holds a line break, on line {@line}. A ditto mark (\") may be the cause"
  }
}

fn read_rows<Row: csv.Csv + Owned>(text: Str, optional: [Str] = []) -> List<Row> {
  check_line_breaks(text)
  var reader = csv.named_reader(text, ',')
  reader.rename_columns(name => name.trim().lower_ascii())
  check_columns(reader.names, csv.column_names<Row>(), optional)

  options = csv.RecordOptions { allow_missing: optional, trim_cells: true }
  var rows = List<Row>()
  while reader.next() {
    if reader.row.all(cell => cell.is_blank()) { continue }  // Spreadsheets export such rows.
    rows.push(reader.decode<Row>(options))
  }

  rows
}

// Two ditto marks would make one cell of all the rows between them. Each line is tried by itself,
// so that the mark is named even if what it swallows isn't valid CSV.
fn check_line_breaks(text: Str) {
  for index, line in text.lines() {
    if line.has('"') and has_line_break_in_cell(line) { fail LineBreakProblem { line: index + 1 } }
  }
}

fn has_line_break_in_cell(line: Str) -> Bool {
  // Any other mistake is reported when the row is read.
  rows = csv.rows(line, ',') catch problem { return problem.kind is :unclosed_quote }
  rows.any(row => row.any(cell => cell.has('\r')))
}

fn check_columns(found: [Text], known: [Text], optional: [Str]) {
  // Skipping a misspelled `last_stop` would count buses that turned back.
  for name in found {
    if not known.has(name) and name != "note" { fail ColumnProblem.unknown(name) }
  }

  for name in known {
    if not found.has(name) and not optional.has(name) { fail ColumnProblem.missing(name) }
  }
}
