// Decides which rows of the runs are measurements of the same unknown.
import ./inputs { Column, Peak, Run, peak_count }
import ./ranking { Polarity }

pub data Unknown { sample: Text, peak: Text }

// One row of a run, with the phase and polarity of its column.
pub data Measurement { unknown: Unknown, run: Text, peak: Peak, phase: Text, polarity: Polarity }

pub spec fn Measurement.is_of(self, run: Str, peak: Peak, column: Column) -> Bool {
  @run == run
    and @peak == peak
    and @unknown.peak == peak.name
    and (if peak.sample is some(sample) {
      @unknown.sample == sample
    } else {
      @unknown.sample == run
    })
    and @phase == column.phase
    and @polarity == column.polarity
}

pub fn Measurement.new(run: Str, peak: Peak, column: Column) -> Measurement {
  claim result.is_of(run, peak, column)

  Measurement {
    unknown: Unknown { sample: peak.sample else run, peak: peak.name },
    run,
    peak,
    phase: column.phase,
    polarity: column.polarity,
  }
}

// Whether there's a measurement for each peak and no other, in the order of the runs and their
// rows.
spec fn are_measurements_of(
  measurements: [Measurement],
  runs: [Run],
  columns: Map<Text, Column>,
) -> Bool {
  measurements.size == peak_count(runs) and every i, run in runs {
    every j, peak in run.peaks {
      measurements.get(peak_count(runs[..i]) + j) is some(measurement)
        and columns.get(peak.column) is some(column)
        and measurement.is_of(run.name, peak, column)
    }
  }
}

// Returns a measurement for each peak, in the order of the runs and their rows.
pub fn measurements_of(runs: [Run], columns: Map<Text, Column>) -> List<Measurement> {
  claim are_measurements_of(result, runs, columns)

  var measurements = List<Measurement>()
  for run in runs {
    measurements.append(
      run.peaks.map(peak => Measurement.new(run.name, peak, peak.column_in(columns)))
    )
  }

  measurements
}

// Whether no unknown is on one phase twice.
pub spec fn has_no_repeat(measurements: [Measurement]) -> Bool {
  every j, later in measurements {
    every earlier in measurements[..j] {
      earlier.unknown != later.unknown or earlier.phase != later.phase
    }
  }
}

// Returns the first measurement whose unknown already has one on that phase.
pub fn first_repeat(measurements: [Measurement]) -> Measurement? {
  claim (result is none) == has_no_repeat(measurements)

  var seen = Set<(Unknown, Text)>()
  for at, measurement in measurements {
    invariant every earlier in measurements[..at] { seen.has((earlier.unknown, earlier.phase)) }
    invariant every key in seen {
      any earlier in measurements[..at] { key == (earlier.unknown, earlier.phase) }
    }

    if not seen.add((measurement.unknown, measurement.phase)) { return measurement }
  }

  none
}
