// Writes the findings as CSV, with a row for each candidate, or one for a peak that has none.
import csv
import printf
import ./inputs { Peak }
import ./lookup { Finding }

pub type Report { writer: csv.Writer }

pub fn Report.new() -> Report {
  // Names come from the server, so a spreadsheet mustn't run one as a formula.
  var writer = csv.Writer.for_people(',', line_ending: :lf)
  writer.write_row([
    "run", "peak", "phase", "time", "index", "result", "rank", "candidate", "reference", "distance",
  ])
  Report { writer }
}

pub fn Report.add(edit self, run: Str, peak: Peak, phase: Str, finding: Finding) {
  time = peak.time.text().without_trailing_zeros()
  about: List<Text> = [printable(run), printable(peak.name), printable(phase), time]
  match finding {
    :outside_ladder => @add_row(about, ["", "outside ladder", "", "", "", ""])
    :indexed(index, []) => @add_row(about, ["{index}", "no candidates", "", "", "", ""])
    :indexed(index, candidates) => for position, candidate in candidates {
      @add_row(about, [
        "{index}",
        "candidate",
        "{position + 1}",
        printable(candidate.name),
        "{candidate.index}",
        "{candidate.distance_from(index)}",
      ])
    }
  }
}

fn Report.add_row(edit self, about_peak: [Text], rest: [Text]) {
  for cell in about_peak { @writer.write_cell(cell) }
  for cell in rest { @writer.write_cell(cell) }
  @writer.end_row()
}

pub fn Report.take_text(edit self) -> Text { @writer.take_text() }

// The report may be shown on a terminal, which would obey an escape in a name.
fn printable(name: Str) -> Text { printf.replace_control_chars(name) }
