// Reads the chemist's CSV files: the ladders, and the peaks of a run.
import csv
import ./csv_file { CsvFile, decode_next_row, name_of, trimmed }
import ./ranking { Polarity }
import ./retention { Alkane, Carbons, Ladder, Time }

pub type Name = Text where not it.is_empty(), "can't be blank"

// A chromatography column. Several may have the same stationary phase.
pub data Column { phase: Name, polarity: Polarity, ladder: Ladder }

// `sample` is none if the run has no such heading, or it wasn't asked for.
pub data Peak { name: Name, column: Name, time: Time, line: Int, sample: Name? = none }

pub fn Peak.column_in(self, columns: Map<Text, Column>) -> read Column {
  columns.get(@column) else panic("read_peaks refuses a column with no ladder")
}

pub data Run { name: Text, peaks: List<Peak> }

pub spec fn peak_count(runs: [Run]) -> Int { runs.sum(run => run.peaks.size) }

// Whether `peak`, of the run `name`, is at `position` among all the peaks of `runs`.
pub spec fn is_peak_at(position: Int, runs: [Run], name: Str, peak: Peak) -> Bool {
  any i, run in runs {
    run.name == name and run.peaks.get(position - peak_count(runs[..i])) == peak
  }
}

pub type BadInput =
  | misnamed_sample(heading: Text)
  | bad_time(line: Int)
  | two_phases(line: Int, column: Text)
  | two_polarities(line: Int, phase: Text)
  | bad_ladder(column: Text, retention.BadLadder)
  | no_ladder(line: Int, column: Text)

pub BadInput is Shown {
  fn text(self) -> LogLine {
    match self {
      :misnamed_sample(heading) =>
        "the heading {heading} isn't used, since samples go under `{sample_heading}`"
      :bad_time(line) => "line {line}: the time must be 0 to 1000000000"
      :two_phases(line, column) => "line {line}: column {column} already has another phase"
      :two_polarities(line, phase) => "line {line}: phase {phase} already has another polarity"
      :bad_ladder(column, reason) => "column {column}: {reason}"
      :no_ladder(line, column) => "line {line}: column {column} has no ladder"
    }
  }
}

// Instruments export times with any number of places, so they're read as floats and then rounded.
data LadderRow is csv.Csv {
  column: Name,
  phase: Name,
  polarity: Polarity,
  carbons: Carbons,
  time: F64,
}

data PeakRow is csv.Csv { column: Name, peak: Name, time: F64 }

// This isn't an optional field of PeakRow, since a blank cell would then pass for no heading.
data SampleCell is csv.Csv { sample: Name }

const sample_heading = csv.column_names<SampleCell>()[0]

fn time_of(number: F64, line: Int) -> Time {
  retention.nearest_time(number) else fail BadInput.bad_time(line)
}

// Whether a run has samples of its own. One with no such heading is all one sample, so it's refused
// if it seems to have them under a heading such as "Sample Name", where they'd confirm each other.
fn check_for_samples(headings: [Text]) -> Bool {
  if headings.any(heading => name_of(heading) == sample_heading) { return true }
  if headings.first_where(heading => name_of(heading).contains(sample_heading)) is some(heading) {
    fail BadInput.misnamed_sample(heading.trim())
  }

  false
}

spec fn LadderRow.gives(self, alkane: Alkane) -> Bool {
  alkane.carbons == @carbons and retention.nearest_time(@time) == alkane.time
}

// Whether a row that has been read gives this alkane to the column `name`.
spec fn has_row(name: Str, alkane: Alkane) -> Bool {
  any decode_next_row<LadderRow> returned some(row) { row.column == name and row.gives(alkane) }
}

// A column whose rows are still being read.
data Draft { phase: Name, polarity: Polarity, alkanes: List<Alkane> = [] }

// Whether the drafts hold each row that has been read, and nothing else.
spec fn holds_the_rows(drafts: Map<Text, Draft>) -> Bool {
  (every decode_next_row<LadderRow> returned found {
    if found is some(row) {
      drafts.get(row.column) is some(draft)
        and draft.phase == row.phase
        and draft.polarity == row.polarity
        and any alkane in draft.alkanes { row.gives(alkane) }
    }
  })
    and every name, draft in drafts {
      every alkane in draft.alkanes { has_row(name, alkane) }
    }
}

fn read_drafts(text: Str) -> Map<Text, Draft> {
  claim if succeeds { holds_the_rows(result) }
  claim if succeeds { last decode_next_row<LadderRow> returned none }
  claim if succeeds {
    every _, a in result {
      every _, b in result {
        if a.phase == b.phase { a.polarity == b.polarity }
      }
    }
  }

  var drafts = Map<Text, Draft>(), polarities = Map<Text, Polarity>()
  headings = csv.column_names<LadderRow>()
  mended = CsvFile.check_header(text, headings).check_rows_and_mend(headings)
  var reader = csv_file.decoding_reader(mended)
  while decode_next_row<LadderRow>(edit reader) is some(row) {
    invariant holds_the_rows(drafts)
    invariant every _, draft in drafts { polarities.get(draft.phase) == draft.polarity }

    line = reader.line
    if polarities.get_or_insert(row.phase, row.polarity) != row.polarity {
      fail BadInput.two_polarities(line, row.phase)
    }

    edit draft =
      drafts.get_or_insert(row.column, Draft { phase: row.phase, polarity: row.polarity })
    if draft.phase != row.phase { fail BadInput.two_phases(line, row.column) }
    draft.alkanes.push(Alkane { carbons: row.carbons, time: time_of(row.time, line) })
  }

  drafts
}

fn columns_of(drafts: Map<Text, Draft>) -> Map<Text, Column> {
  claim if succeeds {
    every name, _ in drafts { result.has(name) }
  }

  claim if succeeds {
    every name, column in result {
      drafts.get(name) is some(draft)
        and column.phase == draft.phase
        and column.polarity == draft.polarity
        and is_permutation(column.ladder.alkanes, draft.alkanes)
    }
  }

  var columns = Map<Text, Column>()
  for name, draft in drafts {
    ladder = Ladder.new(draft.alkanes) catch reason { fail BadInput.bad_ladder(name, reason) }
    columns[name] = Column { phase: draft.phase, polarity: draft.polarity, ladder }
  }

  columns
}

// Returns the columns by name.
pub fn read_columns(text: Str) -> Map<Text, Column> {
  // Each row's phase, polarity and alkane go to the column that it names.
  claim if succeeds {
    every decode_next_row<LadderRow> returned found {
      if found is some(row) {
        result.get(row.column) is some(column)
          and column.phase == row.phase
          and column.polarity == row.polarity
          and any alkane in column.ladder.alkanes { row.gives(alkane) }
      }
    }
  }

  // A column has no alkane but those of its own rows.
  claim if succeeds {
    every name, column in result {
      every alkane in column.ladder.alkanes { has_row(name, alkane) }
    }
  }

  // The file is read to its end.
  claim if succeeds { last decode_next_row<LadderRow> returned none }

  // A phase has one window, whichever column it's on.
  claim if succeeds {
    every _, a in result {
      every _, b in result {
        if a.phase == b.phase { a.polarity == b.polarity }
      }
    }
  }

  columns_of(read_drafts(text))
}

// Returns a run's peaks in the file's order. Each one is on one of `columns`.
pub fn read_peaks(text: Str, columns: Map<Text, Column>, with_samples: Bool = false) -> List<Peak> {
  claim if succeeds {
    every peak in result { columns.has(peak.column) }
  }

  // Each row becomes one peak.
  claim if succeeds { last decode_next_row<PeakRow> returned none }
  claim if succeeds {
    rows = decode_next_row<PeakRow>.calls
    rows.size == result.size + 1 and every i, peak in result {
      rows[i].result is some(some(row))
        and peak.name == row.peak
        and peak.column == row.column
        and retention.nearest_time(row.time) == peak.time
    }
  }

  // Either no peak has a sample, or each has the one that was read with its row.
  claim if not with_samples { csv.Reader.decode<SampleCell> never called }
  claim if succeeds {
    cells = csv.Reader.decode<SampleCell>.calls
    every i, peak in result {
      if cells.size == 0 {
        peak.sample is none
      } else {
        cells.size == result.size and cells[i].result is some(cell) and peak.sample == cell.sample
      }
    }
  }

  var headings = csv.column_names<PeakRow>()
  file = CsvFile.check_header(text, headings)
  has_samples = with_samples and check_for_samples(file.headings)
  if has_samples { headings.push(sample_heading) }

  mended = file.check_rows_and_mend(headings)
  var peaks = List<Peak>(), reader = csv_file.decoding_reader(mended)
  while decode_next_row<PeakRow>(edit reader) is some(row) {
    invariant csv.Reader.decode<SampleCell>.calls.size == if has_samples { peaks.size } else { 0 }

    line = reader.line
    if not columns.has(row.column) { fail BadInput.no_ladder(line, row.column) }
    time = time_of(row.time, line)
    sample: Name? = if has_samples { reader.decode<SampleCell>(trimmed).sample } else { none }
    peaks.push(Peak { name: row.peak, column: row.column, time, line, sample })
  }

  peaks
}
