// Reads the chemist's CSV files: the ladders, and the peaks of a run.
import csv
import ./ranking { Polarity }
import ./retention { Alkane, Carbons, Ladder, Time }

pub type Name = Text where not it.is_empty(), "can't be blank"

// A chromatography column. Several may have the same stationary phase.
pub data Column { phase: Name, polarity: Polarity, ladder: Ladder }

// `sample` is none if the run has no such heading, or it wasn't asked for.
pub data Peak { name: Name, column: Name, time: Time, line: Int, sample: Name? = none }

pub fn Peak.column_in(self, columns: Map<Text, Column>) -> read Column {
  columns.get(@column) else panic("read_peaks refuses a column with no ladder")
}

pub data Run { name: Text, peaks: List<Peak> }

pub spec fn peak_count(runs: [Run]) -> Int { runs.sum(run => run.peaks.size) }

// Whether `peak`, of the run `name`, is at `position` among all the peaks of `runs`.
pub spec fn is_peak_at(position: Int, runs: [Run], name: Str, peak: Peak) -> Bool {
  any i, run in runs {
    run.name == name and run.peaks.get(position - peak_count(runs[..i])) == peak
  }
}

pub type BadInput =
  | missing_heading(Text)
  | misnamed_sample(heading: Text)
  | bad_header(csv.ParseError)
  | line_break(line: Int)
  | bad_time(line: Int)
  | two_phases(line: Int, column: Text)
  | two_polarities(line: Int, phase: Text)
  | bad_ladder(column: Text, retention.BadLadder)
  | no_ladder(line: Int, column: Text)

pub BadInput is Shown {
  fn text(self) -> LogLine {
    match self {
      :missing_heading(name) => "a heading is missing: {name} (cells must be separated by commas)"
      :misnamed_sample(heading) =>
        "the heading {heading} isn't used, since samples go under `sample`"
      :bad_header(e) => "the header can't be read (cells must be separated by commas): {e}"
      :line_break(line) =>
        "line {line}: a cell has a line break (look for a lone quote, and end lines in LF or CR LF)"
      :bad_time(line) => "line {line}: the time must be 0 to 1000000000"
      :two_phases(line, column) => "line {line}: column {column} already has another phase"
      :two_polarities(line, phase) => "line {line}: phase {phase} already has another polarity"
      :bad_ladder(column, reason) => "column {column}: {reason}"
      :no_ladder(line, column) => "line {line}: column {column} has no ladder"
    }
  }
}

// Instruments export times with any number of places, so they're read as floats and then rounded.
data LadderRow is csv.Csv {
  column: Name,
  phase: Name,
  polarity: Polarity,
  carbons: Carbons,
  time: F64,
}

data PeakRow is csv.Csv { column: Name, peak: Name, time: F64 }

// This isn't an optional field of PeakRow, since a blank cell would then pass for no heading.
data SampleCell is csv.Csv { sample: Name }

const trimmed = csv.RecordOptions { trim_cells: true }

fn time_of(number: F64, line: Int) -> Time {
  retention.nearest_time(number) else fail BadInput.bad_time(line)
}

fn name_of(heading: Str) -> Text { heading.trim().lower_ascii() }

// Reads a row, if there's one left. It has to be on one line, since CSV takes two lone quotes, such
// as ditto marks, and all the rows between them for one cell.
fn next_line(edit reader: csv.Reader) -> Bool {
  claim csv.Reader.next.calls.size == 1
  claim if succeeds { csv.Reader.next returned result }

  is_row = reader.next() catch e {
    // A mistake on a later line of the row comes after its line break.
    if e.kind is :bare_cr or e.line > reader.line { fail BadInput.line_break(reader.line) }
    fail e
  }

  if is_row and reader.row.any(cell => cell.has('\r') or cell.has('\n')) {
    fail BadInput.line_break(reader.line)
  }

  is_row
}

// A run with no `sample` heading is all one sample, so one that has its samples under a heading
// such as "Sample Name" would have them confirm each other.
fn check_sample_heading(headings: [Text]) {
  if headings.any(heading => name_of(heading) == "sample") { return }
  if headings.first_where(heading => name_of(heading).contains("sample")) is some(heading) {
    fail BadInput.misnamed_sample(heading.trim())
  }
}

// Reads the header, and numbers the headings that aren't used, since they may be repeated. It's
// checked first, so that an empty file isn't taken for a run with no peaks, and a file with another
// separator isn't refused for its rows.
fn header_changes<Row: csv.Csv + Owned>(
  edit reader: csv.Reader,
  with_samples: Bool,
) -> List<csv.Change> {
  claim csv.Reader.next.calls.size == 1
  claim if succeeds {
    every change in result { change is :set(row, _, _) and row == reader.row_number }
  }

  // Another separator beside a quoted heading looks like a stray quote.
  _ = next_line(edit reader) catch csv.ParseError(e) {
    if e.kind is :bare_quote | :text_after_quote { fail BadInput.bad_header(e) }
    fail e
  }

  for name in csv.column_names<Row>() {
    if not reader.row.any(heading => name_of(heading) == name) {
      fail BadInput.missing_heading(name)
    }
  }

  var used = csv.column_names<Row>()
  if with_samples {
    check_sample_heading(reader.row)
    used += csv.column_names<SampleCell>()
  }

  var changes = List<csv.Change>()
  for position, heading in reader.row {
    if not used.has(name_of(heading)) {
      changes.push(:set(reader.row_number, position, "{position} {heading}"))
    }
  }

  changes
}

// Whether the row with this number has been read, and has nothing in any cell but spaces and tabs.
spec fn was_empty(row_number: Int) -> Bool {
  any csv.Reader.next(reader) returned true {
    reader.row_number == row_number and every cell in reader.row {
      every byte in cell.bytes { byte == ' ' or byte == '\t' }
    }
  }
}

// Reads the remaining rows, and puts a blank line in the place of each empty one.
fn empty_row_changes(edit reader: csv.Reader) -> List<csv.Change> {
  claim if succeeds {
    every change in result {
      (change is :remove(row) and was_empty(row)) or change is :insert(_, [])
    }
  }

  var changes = List<csv.Change>()
  while next_line(edit reader) {
    if reader.row.all(cell => cell.bytes.all(byte => byte is ' ' | '\t')) {
      changes.push(:remove(reader.row_number))
      changes.push(:insert(reader.row_number, []))
    }
  }

  changes
}

// Whether no row that has been read goes on to another line.
spec fn rows_are_lines() -> Bool {
  every next_line(reader) returned is_row {
    if is_row {
      every cell in reader.row { not cell.has('\r') and not cell.has('\n') }
    }
  }
}

// Rewrites a file so that the strict reader takes it, with each row on the line that it was on.
// That reader skips a blank line, but refuses spaces around quotes, a repeated heading, and even an
// empty row if it isn't as wide as the header.
fn tidy<Row: csv.Csv + Owned>(file: Str, with_samples: Bool = false) -> Text {
  // Nothing is changed but the spaces around quotes, the first row and the empty rows.
  claim before header_changes(_, _) { csv.Reader.next never called }
  claim csv.reader.calls.size <= 1
  claim before csv.with_changes(source, _, changes) {
    (any csv.reader(scanned, _) returned _ { scanned == source })
      and any header_changes returned first {
        any empty_row_changes returned rest { changes == first + rest }
      }
  }

  claim before csv.reader(scanned, _) {
    any csv.repair(given, _, _) returned repaired { given == file and scanned == repaired }
  }

  claim if succeeds {
    csv.with_changes returned result or csv.repair returned result
  }

  // No row swallows another line, from the header to the end of the file.
  claim if succeeds { rows_are_lines() and last next_line returned false }
  claim never uses csv.Reader.next except [next_line, csv.with_changes]

  text = csv.repair(file, ',', csv.Leniency { trim_around_quotes: true })
  var reader = csv.reader(text, ',')
  changes = header_changes<Row>(edit reader, with_samples) + empty_row_changes(edit reader)
  if changes.is_empty() { return text }

  csv.with_changes(text, csv.Writer.for_programs(','), changes) catch csv.MissingRow(_) {
    panic("each row that's changed has just been read")
  }
}

fn reader_for(text: Str) -> csv.Reader {
  // Only the header is read.
  claim never uses csv.Reader.next except [csv.named_reader]

  var reader = csv.named_reader(text, ',')
  reader.rename_columns(name_of)
  reader
}

// Returns none at the end of the file. The claims below are about the rows that this returns.
fn next_row<Row: csv.Csv + Owned>(edit reader: csv.Reader) -> Row? {
  // It passes over no row, and doesn't stop early.
  claim csv.Reader.next.calls.size == 1
  claim if succeeds and result is none { csv.Reader.next returned false }

  if reader.next() { reader.decode<Row>(trimmed) } else { none }
}

spec fn LadderRow.gives(self, alkane: Alkane) -> Bool {
  alkane.carbons == @carbons and retention.nearest_time(@time) == alkane.time
}

// Whether a row that has been read gives this alkane to the column `name`.
spec fn has_row(name: Str, alkane: Alkane) -> Bool {
  any next_row<LadderRow> returned some(row) { row.column == name and row.gives(alkane) }
}

// A column whose rows are still being read.
data Draft { phase: Name, polarity: Polarity, alkanes: List<Alkane> = [] }

// Whether the drafts hold each row that has been read, and nothing else.
spec fn holds_the_rows(drafts: Map<Text, Draft>) -> Bool {
  (every next_row<LadderRow> returned found {
    if found is some(row) {
      drafts.get(row.column) is some(draft)
        and draft.phase == row.phase
        and draft.polarity == row.polarity
        and any alkane in draft.alkanes { row.gives(alkane) }
    }
  })
    and every name, draft in drafts {
      every alkane in draft.alkanes { has_row(name, alkane) }
    }
}

fn read_drafts(text: Str) -> Map<Text, Draft> {
  claim if succeeds { holds_the_rows(result) }
  claim if succeeds { last next_row<LadderRow> returned none }
  claim if succeeds {
    every _, a in result {
      every _, b in result {
        if a.phase == b.phase { a.polarity == b.polarity }
      }
    }
  }

  var drafts = Map<Text, Draft>(), polarities = Map<Text, Polarity>()
  tidied = tidy<LadderRow>(text)
  var reader = reader_for(tidied)
  while next_row<LadderRow>(edit reader) is some(row) {
    invariant holds_the_rows(drafts)
    invariant every _, draft in drafts { polarities.get(draft.phase) == draft.polarity }

    line = reader.line
    if polarities.get_or_insert(row.phase, row.polarity) != row.polarity {
      fail BadInput.two_polarities(line, row.phase)
    }

    edit draft =
      drafts.get_or_insert(row.column, Draft { phase: row.phase, polarity: row.polarity })
    if draft.phase != row.phase { fail BadInput.two_phases(line, row.column) }
    draft.alkanes.push(Alkane { carbons: row.carbons, time: time_of(row.time, line) })
  }

  drafts
}

fn columns_of(drafts: Map<Text, Draft>) -> Map<Text, Column> {
  claim if succeeds {
    every name, _ in drafts { result.has(name) }
  }

  claim if succeeds {
    every name, column in result {
      drafts.get(name) is some(draft)
        and column.phase == draft.phase
        and column.polarity == draft.polarity
        and is_permutation(column.ladder.alkanes, draft.alkanes)
    }
  }

  var columns = Map<Text, Column>()
  for name, draft in drafts {
    ladder = Ladder.new(draft.alkanes) catch reason { fail BadInput.bad_ladder(name, reason) }
    columns[name] = Column { phase: draft.phase, polarity: draft.polarity, ladder }
  }

  columns
}

// Returns the columns by name.
pub fn read_columns(text: Str) -> Map<Text, Column> {
  // Each row's phase, polarity and alkane go to the column that it names.
  claim if succeeds {
    every next_row<LadderRow> returned found {
      if found is some(row) {
        result.get(row.column) is some(column)
          and column.phase == row.phase
          and column.polarity == row.polarity
          and any alkane in column.ladder.alkanes { row.gives(alkane) }
      }
    }
  }

  // A column has no alkane but those of its own rows.
  claim if succeeds {
    every name, column in result {
      every alkane in column.ladder.alkanes { has_row(name, alkane) }
    }
  }

  // The file is read to its end.
  claim if succeeds { last next_row<LadderRow> returned none }

  // A phase has one window, whichever column it's on.
  claim if succeeds {
    every _, a in result {
      every _, b in result {
        if a.phase == b.phase { a.polarity == b.polarity }
      }
    }
  }

  columns_of(read_drafts(text))
}

// Returns a run's peaks in the file's order. Each one is on one of `columns`.
pub fn read_peaks(text: Str, columns: Map<Text, Column>, with_samples: Bool = false) -> List<Peak> {
  claim if succeeds {
    every peak in result { columns.has(peak.column) }
  }

  // Each row becomes one peak.
  claim if succeeds { last next_row<PeakRow> returned none }
  claim if succeeds {
    rows = next_row<PeakRow>.calls
    rows.size == result.size + 1 and every i, peak in result {
      rows[i].result is some(some(row))
        and peak.name == row.peak
        and peak.column == row.column
        and retention.nearest_time(row.time) == peak.time
    }
  }

  // Either no peak has a sample, or each has the one that was read with its row.
  claim if not with_samples { csv.Reader.decode<SampleCell> never called }
  claim if succeeds {
    cells = csv.Reader.decode<SampleCell>.calls
    every i, peak in result {
      if cells.size == 0 {
        peak.sample is none
      } else {
        cells.size == result.size and cells[i].result is some(cell) and peak.sample == cell.sample
      }
    }
  }

  tidied = tidy<PeakRow>(text, with_samples)
  var peaks = List<Peak>(), reader = reader_for(tidied)
  has_samples = with_samples and reader.names.has("sample")
  while next_row<PeakRow>(edit reader) is some(row) {
    invariant csv.Reader.decode<SampleCell>.calls.size == if has_samples { peaks.size } else { 0 }

    line = reader.line
    if not columns.has(row.column) { fail BadInput.no_ladder(line, row.column) }
    time = time_of(row.time, line)
    sample: Name? = if has_samples { reader.decode<SampleCell>(trimmed).sample } else { none }
    peaks.push(Peak { name: row.peak, column: row.column, time, line, sample })
  }

  peaks
}
