// Decides which rows of the runs are measurements of the same unknown.
import ./inputs { Column, Peak, Run }
import ./ranking { Polarity }

pub data Unknown { sample: Text, peak: Text }

// One row of a run, with the phase and polarity of its column.
pub data Measurement { unknown: Unknown, run: Text, peak: Peak, phase: Text, polarity: Polarity }

fn measurement_of(run: Run, peak: Peak, columns: Map<Text, Column>) -> Measurement {
  column = peak.column_in(columns)
  Measurement {
    unknown: Unknown { sample: peak.sample else run.name, peak: peak.name },
    run: run.name,
    peak,
    phase: column.phase,
    polarity: column.polarity,
  }
}

// Returns a measurement for each peak, in the order of the runs and their rows.
pub fn measurements_of(runs: [Run], columns: Map<Text, Column>) -> List<Measurement> {
  runs.flat_map(run => run.peaks.map(peak => measurement_of(run, peak, columns)))
}

// Returns the first measurement whose unknown already has one on that phase.
pub fn first_repeat(measurements: [Measurement]) -> Measurement? {
  var seen = Set<(Unknown, Text)>()
  for measurement in measurements {
    if not seen.add((measurement.unknown, measurement.phase)) { return measurement }
  }

  none
}
