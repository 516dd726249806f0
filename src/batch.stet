// Looks up every peak of a batch of runs, and makes the report on them.
import system
import ./confirming { Outcome }
import ./failure { Failure }
import ./inputs { Column, Run, is_peak_at, peak_count }
import ./lookup { Lookups }
import ./report { Report }
import ./unknowns { Measurement }

// Refuses runs in which an unknown is on one phase twice.
fn check_for_repeats(runs: [Run], columns: Map<Text, Column>) {
  claim succeeds == unknowns.has_no_repeat(unknowns.measurements_of(runs, columns))

  measurements = unknowns.measurements_of(runs, columns)
  if unknowns.first_repeat(measurements) is some(repeat) {
    Measurement { unknown, run, peak, phase, .. } = repeat
    file = system.unquoted_line(run)
    fail Failure.bad_input(
      "{file}: line {peak.line}: {peak.name} of {unknown.sample} already has a row on {phase}"
    )
  }
}

// Whether there's an outcome for each lookup so far, with that peak's measurement and finding.
spec fn are_all_found(outcomes: [Outcome], runs: [Run], columns: Map<Text, Column>) -> Bool {
  calls = Lookups.look_up.calls
  outcomes.size == calls.size and every i, outcome in outcomes {
    measurement = outcome.measurement
    is_peak_at(i, runs, measurement.run, measurement.peak)
      and columns.get(measurement.peak.column) is some(column)
      and measurement.is_of(measurement.run, measurement.peak, column)
      and calls[i].result == outcome.finding
  }
}

// The lookups go by the files' order even with `confirm`, so both reports make the same requests.
pub fn report_on(
  runs: [Run],
  columns: Map<Text, Column>,
  confirm: Bool,
  edit lookups: Lookups,
) -> Text {
  // With `confirm`, nothing is looked up or reported if an unknown is on a phase twice.
  claim before Report.new(given) {
    given == confirm
      and (not confirm or unknowns.has_no_repeat(unknowns.measurements_of(runs, columns)))
  }

  claim before Lookups.look_up(_, _, _, _) { Report.new called }
  claim never uses network except [Lookups.look_up]

  // Each peak is looked up once, in order, and on its own column.
  claim before Lookups.look_up(_, name, peak, column) {
    is_peak_at(Lookups.look_up.calls.size, runs, name, peak) and columns.get(peak.column) == column
  }

  // Each is then added to the report, with what was found for it.
  claim before Report.add(_, name, peak, column, finding) {
    Report.add.calls.size + 1 == Lookups.look_up.calls.size
      and last Lookups.look_up(_, run, asked, on) returned found
      and run == name
      and asked == peak
      and on == column
      and found == finding
  }

  // They all go into one report, which is returned whole.
  claim Report.new.calls.size <= 1 and Report.finish.calls.size <= 1
  claim before Report.finish(report) {
    Report.add.calls.size == peak_count(runs)
      and Lookups.look_up.calls.size == peak_count(runs)
      and report.confirm == confirm
      and if confirm { are_all_found(report.held, runs, columns) } else { report.held.is_empty() }
  }

  claim if succeeds { Report.finish returned result }

  // Only a failed lookup stops it, or a repeat with `confirm`, and no failure is forgotten.
  claim if not confirm { check_for_repeats never called }
  claim fails == (check_for_repeats failed _ or lookups.must_stop())
  claim lookups.follows_from(old lookups)

  if confirm { check_for_repeats(runs, columns) }

  var report = Report.new(confirm)
  for i, run in runs {
    for j, peak in run.peaks {
      invariant Lookups.look_up.calls.size == peak_count(runs[..i]) + j
      invariant Report.add.calls.size == Lookups.look_up.calls.size and report.confirm == confirm
      invariant if confirm {
        are_all_found(report.held, runs, columns)
      } else {
        report.held.is_empty()
      }

      invariant lookups.follows_from(old lookups) and not lookups.must_stop()

      column = peak.column_in(columns)
      report.add(run.name, peak, column, lookups.look_up(run.name, peak, column))
    }
  }

  report.finish()
}
