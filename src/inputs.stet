// Reads the chemist's CSV files: the ladders, and the peaks of a run.
import csv
import ./ranking { Polarity }
import ./retention { Alkane, Carbons, Ladder, Time }

pub type Name = Text where not it.is_empty(), "can't be blank"

// A chromatography column. Several may have the same stationary phase.
pub data Column { phase: Name, polarity: Polarity, ladder: Ladder }

pub data Peak { name: Name, column: Name, time: Time }

pub type BadInput =
  | missing_header(Text)
  | bad_time(line: Int)
  | two_phases(line: Int, column: Text)
  | two_polarities(line: Int, phase: Text)
  | bad_ladder(column: Text, retention.BadLadder)
  | no_ladder(line: Int, column: Text)

pub BadInput is Shown {
  fn text(self) -> LogLine {
    match self {
      :missing_header(name) => "the header has no {name}"
      :bad_time(line) => "line {line}: the time must be 0 to 1000000000"
      :two_phases(line, column) => "line {line}: column {column} already has another phase"
      :two_polarities(line, phase) => "line {line}: phase {phase} already has another polarity"
      :bad_ladder(column, reason) => "column {column}: {reason}"
      :no_ladder(line, column) => "line {line}: column {column} has no ladder"
    }
  }
}

// Instruments export times with any number of places, so they're read as floats and then rounded.
data LadderRow is csv.Csv {
  column: Name,
  phase: Name,
  polarity: Polarity,
  carbons: Carbons,
  time: F64,
}

data PeakRow is csv.Csv { column: Name, peak: Name, time: F64 }

fn time_of(number: F64, line: Int) -> Time {
  retention.nearest_time(number) else fail BadInput.bad_time(line)
}

// Calls `handle` with each row and its line number. The header is checked even if there are no
// rows, so that an empty or a wrong file isn't taken for a run with no peaks.
fn each_row<Row: csv.Csv + Owned>(text: Str, handle: fn(Row, Int) fails BadInput) {
  var reader = csv.named_reader(text, ',')
  reader.rename_columns(name => name.trim().lower_ascii())
  for name in csv.column_names<Row>() {
    if not reader.names.has(name) { fail BadInput.missing_header(name) }
  }

  while reader.next() {
    handle(reader.decode<Row>(csv.RecordOptions { trim_cells: true }), reader.line)
  }
}

// A column whose rows are still being read.
data Draft { phase: Name, polarity: Polarity, alkanes: List<Alkane> = [] }

// Returns the columns by name.
pub fn read_columns(text: Str) -> Map<Text, Column> {
  var drafts = Map<Text, Draft>(), polarities = Map<Text, Polarity>()
  each_row<LadderRow>(text, (row, line) => {
    if polarities.get_or_insert(row.phase, row.polarity) != row.polarity {
      fail BadInput.two_polarities(line, row.phase)
    }

    edit draft =
      drafts.get_or_insert(row.column, Draft { phase: row.phase, polarity: row.polarity })
    if draft.phase != row.phase { fail BadInput.two_phases(line, row.column) }
    draft.alkanes.push(Alkane { carbons: row.carbons, time: time_of(row.time, line) })
  })

  var columns = Map<Text, Column>()
  for name, draft in drafts {
    ladder = Ladder.new(draft.alkanes) catch reason { fail BadInput.bad_ladder(name, reason) }
    columns[name] = Column { phase: draft.phase, polarity: draft.polarity, ladder }
  }

  columns
}

// Returns a run's peaks in the file's order. Each one is on one of `columns`.
pub fn read_peaks(text: Str, columns: Map<Text, Column>) -> List<Peak> {
  var peaks = List<Peak>()
  each_row<PeakRow>(text, (row, line) => {
    if not columns.has(row.column) { fail BadInput.no_ladder(line, row.column) }
    peaks.push(Peak { name: row.peak, column: row.column, time: time_of(row.time, line) })
  })

  peaks
}
