// Reads CSV as a spreadsheet or a person writes it. Its tests are in src/inputs.tests.
//
// A file is read twice. The first reading *scans* its rows, refuses a bad header or a line break in
// a cell, and mends what the strict reader wouldn't take. The second *decodes* the rows' values.
import csv

pub type BadCsv = missing_heading(Text) | bad_header(csv.ParseError) | line_break(line: Int)

pub BadCsv is Shown {
  fn text(self) -> LogLine {
    match self {
      :missing_heading(name) => "a heading is missing: {name} (cells must be separated by commas)"
      :bad_header(e) => "the header can't be read (cells must be separated by commas): {e}"
      :line_break(line) =>
        "line {line}: a cell has a line break (look for a lone quote, and end lines in LF or CR LF)"
    }
  }
}

pub fn name_of(heading: Str) -> Text { heading.trim().lower_ascii() }

// ## The first reading

// Reads a row, if there's one left, and refuses it unless it's on one line. CSV takes two lone
// quotes, such as ditto marks, and all the rows between them for one cell.
fn scan_one_line_row(edit reader: csv.Reader) -> Bool {
  claim csv.Reader.next.calls.size == 1
  claim if succeeds { csv.Reader.next returned result }

  is_row = reader.next() catch e {
    // A mistake on a later line of the row comes after its line break.
    if e.kind is :bare_cr or e.line > reader.line { fail BadCsv.line_break(reader.line) }
    fail e
  }

  if is_row and reader.row.any(cell => cell.has('\r') or cell.has('\n')) {
    fail BadCsv.line_break(reader.line)
  }

  is_row
}

// A file whose header has been checked, but not its rows. `text` has no spaces around its quotes.
pub type CsvFile { text: Text, pub readonly headings: List<Text> }

// Refuses a header that can't be read, or that lacks one of the `required` names. That comes first,
// so that an empty file isn't taken for one with no rows, and a file with another separator isn't
// refused for its rows.
pub fn CsvFile.check_header(file: Str, required: [Text]) -> CsvFile {
  // Nothing is changed but the spaces around quotes.
  claim if succeeds {
    any csv.repair(given, _, _) returned repaired { given == file and result.text == repaired }
  }

  text = csv.repair(file, ',', csv.Leniency { trim_around_quotes: true })
  var reader = csv.reader(text, ',')

  // Another separator beside a quoted heading looks like a stray quote.
  _ = scan_one_line_row(edit reader) catch csv.ParseError(e) {
    if e.kind is :bare_quote | :text_after_quote { fail BadCsv.bad_header(e) }
    fail e
  }

  headings = copy reader.row
  for name in required {
    if not headings.any(heading => name_of(heading) == name) { fail BadCsv.missing_heading(name) }
  }

  CsvFile { text, headings }
}

// Numbers the headings that aren't `used`, since they may be repeated.
fn number_unused_headings(header: csv.Reader, used: [Text]) -> List<csv.Change> {
  claim every change in result { change is :set(row, _, _) and row == header.row_number }

  var changes = List<csv.Change>()
  for position, heading in header.row {
    if not used.has(name_of(heading)) {
      changes.push(:set(header.row_number, position, "{position} {heading}"))
    }
  }

  changes
}

// Whether the row with this number has been read, and has nothing in any cell but spaces and tabs.
spec fn was_empty(row_number: Int) -> Bool {
  any csv.Reader.next(reader) returned true {
    reader.row_number == row_number and every cell in reader.row {
      every byte in cell.bytes { byte == ' ' or byte == '\t' }
    }
  }
}

// Scans the remaining rows, which refuses any line break, and returns the changes that put a blank
// line in the place of each empty one.
fn check_rows_and_blank_empty_ones(edit reader: csv.Reader) -> List<csv.Change> {
  claim if succeeds {
    every change in result {
      (change is :remove(row) and was_empty(row)) or change is :insert(_, [])
    }
  }

  var changes = List<csv.Change>()
  while scan_one_line_row(edit reader) {
    if reader.row.all(cell => cell.bytes.all(byte => byte is ' ' | '\t')) {
      changes.push(:remove(reader.row_number))
      changes.push(:insert(reader.row_number, []))
    }
  }

  changes
}

// Whether no row that has been read goes on to another line.
spec fn rows_are_lines() -> Bool {
  every scan_one_line_row(reader) returned is_row {
    if is_row {
      every cell in reader.row { not cell.has('\r') and not cell.has('\n') }
    }
  }
}

// Refuses a row that's malformed or has a line break. Otherwise rewrites the file so that the
// strict reader takes it, with each row on the line that it was on. That reader skips a blank line,
// but refuses a repeated heading, and even an empty row if it isn't as wide as the header.
pub fn CsvFile.check_rows_and_mend(take self, used: [Text]) -> Text {
  // Nothing is changed but the first row and the empty rows.
  claim csv.reader.calls.size <= 1
  claim before csv.reader(scanned, _) { scanned == @text }
  claim before number_unused_headings(header, _) {
    csv.Reader.next.calls.size == 1
      and any scan_one_line_row(reader) returned _ { reader.row_number == header.row_number }
  }

  claim before csv.with_changes(source, _, changes) {
    source == @text and any number_unused_headings returned first {
      any check_rows_and_blank_empty_ones returned rest { changes == first + rest }
    }
  }

  claim if succeeds { csv.with_changes returned result or result == @text }

  // No row swallows another line, from the header to the end of the file.
  claim if succeeds { rows_are_lines() and last scan_one_line_row returned false }
  claim never uses csv.Reader.next except [scan_one_line_row, csv.with_changes]

  var reader = csv.reader(@text, ',')
  _ = scan_one_line_row(edit reader)
  changes = number_unused_headings(reader, used) + check_rows_and_blank_empty_ones(edit reader)
  if changes.is_empty() { return take @text }

  csv.with_changes(@text, csv.Writer.for_programs(','), changes) catch csv.MissingRow(_) {
    panic("each row that's changed has just been read")
  }
}

// ## The second reading

pub const trimmed = csv.RecordOptions { trim_cells: true }

// Takes the text that `check_rows_and_mend` returned.
pub fn decoding_reader(mended: Str) -> csv.Reader {
  // Only the header is read.
  claim never uses csv.Reader.next except [csv.named_reader]

  var reader = csv.named_reader(mended, ',')
  reader.rename_columns(name_of)
  reader
}

// Returns none at the end of the file. The claims in src/inputs.stet are about the rows that this
// returns.
pub fn decode_next_row<Row: csv.Csv + Owned>(edit reader: csv.Reader) -> Row? {
  // It passes over no row, and doesn't stop early.
  claim csv.Reader.next.calls.size == 1
  claim if succeeds and result is none { csv.Reader.next returned false }

  if reader.next() { reader.decode<Row>(trimmed) } else { none }
}
