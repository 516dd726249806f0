// Writes the findings as CSV, with a row for each candidate, or one for a peak that has none.
import csv
import printf
import ./confirming { Outcome, Row }
import ./inputs { Column, Peak }
import ./lookup { Finding }
import ./results { Result }
import ./unknowns { Measurement }

// The plain report writes a peak's rows as it's added. With `confirm`, an unknown's rows depend on
// all its peaks, so they're `held` until the end.
pub type Report {
  writer: csv.Writer,
  pub readonly confirm: Bool,
  pub readonly held: List<Outcome> = [],
}

const plain_header: List<Text> = [
  "run", "peak", "phase", "time", "index", "result", "rank", "candidate", "reference", "distance",
]

const confirm_header: List<Text> = ["sample"] + plain_header + ["overall", "score"]

pub fn Report.new(confirm: Bool) -> Report {
  claim result.confirm == confirm and result.held.is_empty()

  // Names come from the server, so a spreadsheet mustn't run one as a formula.
  var writer = csv.Writer.for_people(',', line_ending: :lf)
  writer.write_row(if confirm { confirm_header } else { plain_header })
  Report { writer, confirm }
}

pub fn Report.add(edit self, run: Str, peak: Peak, column: Column, take finding: Finding) {
  // The peak is either held or written, just as it's given.
  claim @confirm == old @confirm
  claim @held
    == if @confirm {
      old @held + [Outcome { measurement: Measurement.new(run, peak, column), finding }]
    } else {
      old @held
    }

  claim Report.write_peak.calls.size == if @confirm { 0 } else { 1 }
  claim before Report.write_peak(_, name, given, phase, found) {
    name == run and given == peak and phase == column.phase and found == finding
  }

  // No other row is written, and none is taken out.
  claim csv.Writer.write_row never called and csv.Writer.take_text never called
  claim never uses csv.Writer.write_cell except [Report.write_peak]

  if @confirm {
    @held.push(Outcome { measurement: Measurement.new(run, peak, column), finding })
  } else {
    @write_peak(run, peak, column.phase, finding)
  }
}

// Writes the unknowns that were held, if any, and returns the whole report.
pub fn Report.finish(edit self) -> Text {
  // Each unknown is written once, with all its outcomes.
  claim Report.write_unknown.calls.size == confirming.by_unknown(old @held).size
  claim before Report.write_unknown(_, group) {
    confirming.by_unknown(old @held).entry_list().get(Report.write_unknown.calls.size)
        is some(entry)
      and group == entry.value
  }

  // Nothing else is written, and the text is taken once, at the end.
  claim never uses csv.Writer.write_cell except [Report.write_unknown]
  claim before Report.write_unknown(_, _) { Report.take_text never called }
  claim Report.take_text.calls.size == 1 and Report.take_text returned result

  // The groups are copies, so the list is freed before the text grows.
  groups = confirming.by_unknown(@held)
  @held = []
  for _, group in groups { @write_unknown(group) }

  @take_text()
}

// Whether `cells` are those from "index" to "distance" for a finding's row, counting from 0.
// `if_candidate` is its result if it has a candidate.
spec fn shows(cells: [Text], finding: Finding, row: Int, if_candidate: Str) -> Bool {
  match finding {
    :outside_ladder => cells == ["", "outside ladder", "", "", "", ""]
    :lookup_failed(index) => cells == ["{index}", "lookup failed", "", "", "", ""]
    :indexed(index, []) => cells == ["{index}", "no candidates", "", "", "", ""]
    :indexed(index, candidates) => candidates.get(row) is some(candidate)
      and cells.size == 6
      and cells[0] == "{index}"
      and cells[1] == if_candidate
      and cells[2] == signed_decimal(row + 1)
      and cells[3] == printable(candidate.name)
      and cells[4] == "{candidate.index}"
      and cells[5] == "{candidate.distance_from(index)}"
  }
}

fn Report.write_peak(edit self, run: Str, peak: Peak, phase: Str, finding: Finding) {
  // Each candidate gets one row, in the order of its rank, and no peak goes without.
  claim Report.write_row.calls.size
    == if finding is :indexed(_, candidates) { max(candidates.size, 1) } else { 1 }
  claim before Report.write_row(_, about_peak, rest) {
    about_peak == [
      printable(run),
      printable(peak.name),
      printable(phase),
      peak.time.text().without_trailing_zeros(),
    ] and shows(rest, finding, Report.write_row.calls.size, "candidate")
  }

  // No other row is written, and none is taken out.
  claim csv.Writer.write_row never called and csv.Writer.take_text never called
  claim never uses csv.Writer.write_cell except [Report.write_row]

  about = peak_cells(run, peak, phase)
  plain = results.plain_result(finding)
  for row in 0..finding.row_count() { @write_row(about, finding_cells(finding, row, plain)) }
}

// Whether these are the cells that `write_peak` would write, with the row's own result, its sample
// before them, and its number and score after them.
spec fn shows_row(about_peak: [Text], rest: [Text], outcome: Outcome, row: Row) -> Bool {
  Outcome { measurement, finding } = outcome
  about_peak == [
    printable(measurement.unknown.sample),
    printable(measurement.run),
    printable(measurement.peak.name),
    printable(measurement.phase),
    measurement.peak.time.text().without_trailing_zeros(),
  ]
    and rest.size == 8
    and match row.result {
      :confirmed(overall, score) => shows(rest[..6], finding, row.row_at, "confirmed")
        and rest[6] == signed_decimal(overall)
        and rest[7] == "{score}"
      :unconfirmed =>
        shows(rest[..6], finding, row.row_at, "unconfirmed") and rest[6] == "" and rest[7] == ""
      :outside_ladder | :lookup_failed | :no_candidates | :candidate =>
        shows(rest[..6], finding, row.row_at, "candidate") and rest[6] == "" and rest[7] == ""
    }
}

// Writes the rows of all of one unknown's measurements.
fn Report.write_unknown(edit self, outcomes: [Outcome]) {
  // Each row is written once, and in order.
  claim Report.write_row.calls.size == confirming.rows_of(outcomes).size
  claim before Report.write_row(_, about_peak, rest) {
    confirming.rows_of(outcomes).get(Report.write_row.calls.size) is some(row)
      and shows_row(about_peak, rest, outcomes[row.outcome_at], row)
  }

  // No other row is written, and none is taken out.
  claim csv.Writer.write_row never called and csv.Writer.take_text never called
  claim never uses csv.Writer.write_cell except [Report.write_row]

  for row in confirming.rows_of(outcomes) {
    Outcome { measurement, finding } = outcomes[row.outcome_at]
    about = peak_cells(measurement.run, measurement.peak, measurement.phase)
    found = finding_cells(finding, row.row_at, row.result)
    @write_row(
      [printable(measurement.unknown.sample)] + about[..],
      found[..] + score_cells(row.result),
    )
  }
}

// The cells "overall" and "score".
fn score_cells(result: Result) -> [Text; 2] {
  if result is :confirmed(overall, score) { ["{overall}", "{score}"] } else { ["", ""] }
}

// The cells from "run" to "time".
fn peak_cells(run: Str, peak: Peak, phase: Str) -> [Text; 4] {
  [
    printable(run),
    printable(peak.name),
    printable(phase),
    peak.time.text().without_trailing_zeros(),
  ]
}

// The cells from "index" to "distance".
fn finding_cells(finding: Finding, row: Int, result: Result) -> [Text; 6] {
  text = results.text_of(result)
  match finding {
    :outside_ladder => ["", text, "", "", "", ""]
    :lookup_failed(index) | :indexed(index, []) => ["{index}", text, "", "", "", ""]
    :indexed(index, candidates) => {
      candidate = candidates[row]
      [
        "{index}",
        text,
        "{row + 1}",
        printable(candidate.name),
        "{candidate.index}",
        "{candidate.distance_from(index)}",
      ]
    }
  }
}

fn Report.write_row(edit self, about_peak: [Text], rest: [Text]) {
  // Each cell is written once and in order, and then the row is ended.
  claim before csv.Writer.write_cell(_, cell) {
    (about_peak + rest).get(csv.Writer.write_cell.calls.size) == cell
  }

  claim before csv.Writer.end_row(_) {
    csv.Writer.write_cell.calls.size == about_peak.size + rest.size
  }

  claim csv.Writer.end_row.calls.size == 1

  for cell in about_peak { @writer.write_cell(cell) }
  for cell in rest { @writer.write_cell(cell) }
  @writer.end_row()
}

fn Report.take_text(edit self) -> Text {
  claim result.bytes == (old @writer).pending_text()

  @writer.take_text()
}

// The report may be shown on a terminal, which would obey an escape in a name.
fn printable(name: Str) -> Text { printf.replace_control_chars(name) }
