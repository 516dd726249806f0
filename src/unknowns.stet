// Decides which rows of the runs are measurements of the same unknown.
import ./inputs { Column, Peak, Run }
import ./ranking { Polarity }

// The sample is in bytes, since it may be a file's name, which needn't be UTF-8.
pub data Unknown { sample: List<u8>, peak: Text }

// One row of a run, with the phase and polarity of its column.
pub data Measurement { unknown: Unknown, run: Text, peak: Peak, phase: Text, polarity: Polarity }

pub fn Measurement.sample(self) -> Text { @unknown.sample.utf8_lossy() }

fn measurement_of(run: Run, peak: Peak, columns: Map<Text, Column>) -> Measurement {
  column = peak.column_in(columns)
  sample = if peak.sample is some(name) { copy name.bytes } else { copy run.exact_name }
  Measurement {
    unknown: Unknown { sample, peak: peak.name },
    run: run.name,
    peak,
    phase: column.phase,
    polarity: column.polarity,
  }
}

// Returns a measurement for each peak, in the order of the runs and their rows.
pub fn measurements_of(runs: [Run], columns: Map<Text, Column>) -> List<Measurement> {
  runs.flat_map(run => run.peaks.map(peak => measurement_of(run, peak, columns)))
}

// Returns the first measurement whose unknown already has one on that phase.
pub fn first_repeat(measurements: [Measurement]) -> Measurement? {
  var seen = Set<(Unknown, Text)>()
  for measurement in measurements {
    if not seen.add((measurement.unknown, measurement.phase)) { return measurement }
  }

  none
}
