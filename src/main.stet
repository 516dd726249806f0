// peak-lookup --ladders FILE [--rate N] [--confirm] [--keep-going] RUN...
//
// Lists candidate compounds for the unknown peaks of gas chromatography runs. REFERENCE_URL says
// where the reference index server is.
import cli
import client
import io
import settings
import system
import ./cache { Cache }
import ./confirming { Outcome }
import ./failure { Failure }
import ./inputs { Column, Run }
import ./lookup { Lookups }
import ./reference { Server }
import ./report { Report }
import ./tries { RequestsPerSecond }
import ./unknowns { Measurement, Unknown }

// Lists candidate compounds for each peak of each RUN, a CSV file with the header column,peak,time.
// With --confirm, rows with the same sample and peak are one unknown. A row's sample is under the
// heading sample, or is its file's name if there's no such heading.
// Set REFERENCE_URL to the address of the reference index server.
data Options {
  runs: RunFiles,
  ladders: cli.File,  // the alkanes, as CSV with the header column,phase,polarity,carbons,time
  rate: RequestsPerSecond = 5,  // the most requests to send in a second
  confirm: Bool,  // confirm and score the compounds that match an unknown on all its phases
  keep_going: Bool,  // report a failed lookup as "lookup failed" and go on, but still exit with 3
}

Options is cli.Cli { runs as "RUN", ladders as "--ladders FILE" }

type RunFiles = List<cli.File> where it.size > 0

// `reject_repeats` lets a flag be given twice. In a command line that's accepted, an argument that
// starts with "--" can't be an option's value, and is only a file's name after "--".
fn repeated_flag() -> Text? {
  arguments = Env.args()
  end = arguments.find_where(argument => argument == "--") else arguments.size
  options = arguments[..end].map(argument => "{argument}").filter(word => word.starts_with("--"))
  options.sorted().first_where(option => options.count(other => other == option) > 1)
}

fn connect(rate: RequestsPerSecond) -> Server {
  url = settings.url("REFERENCE_URL") catch e { fail Failure.bad_setting("{e}") }
  Server.new(url else fail Failure.bad_setting("REFERENCE_URL isn't set"), rate) catch e {
    fail Failure.bad_setting("REFERENCE_URL: {e}")
  }
}

fn read_file<T: Owned, E: Shown>(file: cli.File, parse: fn(Str) -> T fails E) -> T {
  text = io.read_text(file.path()) catch e { fail Failure.bad_input("{e}") }
  parse(text) catch e { fail Failure.bad_input("{file}: {e}") }
}

spec fn was_read_from(file: cli.File, text: Str) -> Bool {
  any io.read_text(path, _) returned contents { path == file.path() and contents == text }
}

fn report_run(run: Run, columns: Map<Text, Column>, edit lookups: Lookups, edit findings: Report) {
  // Each peak is reported once, in the file's order.
  claim if succeeds { Report.add.calls.size == run.peaks.size }
  claim before Report.add(_, name, peak, _, _) {
    name == run.name and run.peaks.get(Report.add.calls.size) == peak
  }

  // What's reported is what was found at the peak's own time, on its own column.
  claim before Report.add(_, _, peak, phase, finding) {
    columns.get(peak.column) is some(column)
      and phase == column.phase
      and last Lookups.look_up(_, _, asked, on) returned found
      and on == column
      and asked == peak
      and found == finding
  }

  // Failures are handled as in `Lookups.look_up`.
  claim lookups.replies.keeps_failures(old lookups.replies.failed)
  claim before Server.ask(_, query) { cache.has_not_failed(query, old lookups.replies.failed) }
  claim fails == (not lookups.keep_going and Server.ask failed _)

  for peak in run.peaks {
    invariant lookups.replies.keeps_failures(old lookups.replies.failed)
    invariant lookups.keep_going or Server.ask never failed

    column = peak.column_in(columns)
    finding = lookups.look_up(run.name, peak, column)
    findings.add(run.name, peak, column.phase, finding)
  }
}

fn look_up(runs: [Run], columns: Map<Text, Column>, edit lookups: Lookups) -> Text {
  // Each run is reported once, in the order given.
  claim if succeeds { report_run.calls.size == runs.size }
  claim before report_run(run, given, _, _) {
    runs.get(report_run.calls.size) == run and identical(given, columns)
  }

  // They all go into one report, which is returned whole.
  claim Report.new.calls.size <= 1 and Report.take_text.calls.size <= 1
  claim before Report.take_text(_) { report_run.calls.size == runs.size }
  claim if succeeds { Report.take_text returned result }
  claim never uses Report.add except [report_run]

  // Failures are handled as in `Lookups.look_up`.
  claim lookups.replies.keeps_failures(old lookups.replies.failed)
  claim before Server.ask(_, query) { cache.has_not_failed(query, old lookups.replies.failed) }
  claim fails == (not lookups.keep_going and Server.ask failed _)

  var findings = Report.new(report.peak_header)
  for run in runs {
    invariant lookups.replies.keeps_failures(old lookups.replies.failed)
    invariant lookups.keep_going or Server.ask never failed

    report_run(run, columns, edit lookups, edit findings)
  }

  findings.take_text()
}

// This goes by the files' order and not by unknown, so that it makes just the requests that
// `look_up` would, even if the cache is full.
fn outcomes_of(
  measurements: [Measurement],
  columns: Map<Text, Column>,
  edit lookups: Lookups,
) -> List<Outcome> {
  // Each measurement is looked up once, in order, at its own time and on its own column.
  claim before Lookups.look_up(_, _, peak, column) {
    measurements.get(Lookups.look_up.calls.size) is some(measurement)
      and columns.get(measurement.peak.column) == column
      and peak == measurement.peak
  }

  claim if succeeds {
    calls = Lookups.look_up.calls
    result.size == measurements.size
      and calls.size == measurements.size
      and every i, outcome in result {
        outcome.measurement == measurements[i] and calls[i].result == outcome.finding
      }
  }

  // Failures are handled as in `Lookups.look_up`.
  claim lookups.replies.keeps_failures(old lookups.replies.failed)
  claim before Server.ask(_, query) { cache.has_not_failed(query, old lookups.replies.failed) }
  claim fails == (not lookups.keep_going and Server.ask failed _)

  var outcomes = List<Outcome>()
  for measurement in measurements {
    invariant lookups.replies.keeps_failures(old lookups.replies.failed)
    invariant lookups.keep_going or Server.ask never failed

    column = measurement.peak.column_in(columns)
    finding = lookups.look_up(measurement.run, measurement.peak, column)
    outcomes.push(Outcome { measurement, finding })
  }

  outcomes
}

fn report_unknowns(groups: Map<Unknown, List<Outcome>>) -> Text {
  // Each unknown is reported once, in the order given.
  claim Report.add_unknown.calls.size == groups.size
  claim before Report.add_unknown(_, group) {
    groups.entry_list().get(Report.add_unknown.calls.size) is some(entry) and group == entry.value
  }

  // They all go into one report, which is returned whole.
  claim Report.new.calls.size <= 1 and Report.take_text.calls.size <= 1
  claim before Report.add_unknown(_, _) { Report.take_text never called }
  claim Report.take_text returned result
  claim Report.add never called

  var findings = Report.new(report.unknown_header)
  for _, group in groups { findings.add_unknown(group) }

  findings.take_text()
}

fn look_up_and_confirm(runs: [Run], columns: Map<Text, Column>, edit lookups: Lookups) -> Text {
  // Every peak is looked up, but only if no unknown is on a phase twice.
  claim before outcomes_of(measurements, given, _) {
    unknowns.are_measurements_of(measurements, runs, columns)
      and unknowns.has_no_repeat(measurements)
      and identical(given, columns)
  }

  claim outcomes_of.calls.size <= 1
  claim never uses network except [outcomes_of]

  // What was found is what's reported.
  claim before report_unknowns(groups) {
    any outcomes_of returned outcomes { identical(groups, confirming.by_unknown(outcomes)) }
  }

  claim if succeeds { report_unknowns returned result }

  measurements = unknowns.measurements_of(runs, columns)
  if unknowns.first_repeat(measurements) is some(repeat) {
    Measurement { unknown, run, peak, phase, .. } = repeat
    file = system.unquoted_line(run)
    fail Failure.bad_input(
      "{file}: line {peak.line}: {peak.name} of {unknown.sample} already has a row on {phase}"
    )
  }

  report_unknowns(confirming.by_unknown(outcomes_of(measurements, columns, edit lookups)))
}

// Whether the columns are those of the ladders file, and each run has the peaks of its own file.
spec fn were_read(options: Options, runs: [Run], columns: Map<Text, Column>) -> Bool {
  (any inputs.read_columns(text) returned parsed {
    was_read_from(options.ladders, text) and identical(parsed, columns)
  })
    and runs.size == options.runs.size
    and every i, run in runs {
      run.name == options.runs[i].text()
        and any inputs.read_peaks(text, _, with_samples) returned peaks {
          was_read_from(options.runs[i], text)
            and with_samples == options.confirm
            and peaks == run.peaks
        }
    }
}

// Every file is checked before the first request, and nothing is printed until the last reply, so
// a report has every peak. Returns false if it says that a lookup failed.
fn run_lookup(options: Options) -> Bool {
  claim before look_up(runs, columns, _) { were_read(options, runs, columns) }
  claim before look_up_and_confirm(runs, columns, _) { were_read(options, runs, columns) }

  claim if succeeds { result == (Server.ask never failed) }

  // A request that has failed isn't made again, and with --keep-going it doesn't cost the report.
  claim before Server.ask(_, query) {
    every Server.ask(_, asked) failed _ { asked != query }
  }

  claim if Server.ask failed _ { succeeds == options.keep_going }

  // The report is printed once. Without --keep-going, that's only if the server answered every
  // query.
  claim Console.print.calls.size == if succeeds { 1 } else { 0 }
  claim before Console.print(line) {
    (options.keep_going or Server.ask never failed)
      and if options.confirm {
        last look_up_and_confirm returned text and line == text.trim_suffix("\n")
      } else {
        last look_up returned text and line == text.trim_suffix("\n")
      }
  }

  claim never uses Stdout except [Console.print]

  var lookups = Lookups.new(Cache.new(connect(options.rate)), options.keep_going)
  columns = read_file(options.ladders, text => inputs.read_columns(text))
  runs = options.runs.map(file => Run {
    name: file.text(),
    peaks: read_file(file, text => inputs.read_peaks(text, columns, options.confirm)),
  })

  text = if options.confirm {
    look_up_and_confirm(runs, columns, edit lookups)
  } else {
    look_up(runs, columns, edit lookups)
  }

  Console.print(text.trim_suffix("\n"))
  lookups.all_answered()
}

// The runtime exits with 101 for lost output only if main returns 0, so that's checked here.
fn end_with_failed_lookups() -> u8 {
  claim result == if Stdout.flush returned :done { 3 } else { 101 }

  if Stdout.flush() is :done { return failure.lookup_failed_code }
  io.report(101, "peak-lookup: couldn't write the report to standard output")
}

fn main() -> u8 {
  // There's one client, which is given the rate on the command line, and no other way to the
  // server.
  claim Server.new.calls.size <= 1
  claim before Server.new(_, rate) {
    any cli.read<Options>(_, _, _, _, _) returned options { rate == options.rate }
  }

  claim never uses network except [Server.ask]

  // A failure never exits with 0.
  claim if result == 0 { run_lookup never failed and Server.ask never failed }

  // A command line that's accepted is carried out once, as it was given.
  claim run_lookup.calls.size
    == if cli.read<Options> returned _ and not (repeated_flag returned some(_)) { 1 } else { 0 }
  claim before run_lookup(given) {
    any cli.read<Options>(_, _, _, _, _) returned options { options == given }
  }

  // Nothing is printed but the report, or the help.
  claim never uses Stdout except [run_lookup, cli.read, cli.report, Stdout.flush]

  options = cli.read<Options>("peak-lookup", reject_repeats: true) catch e { return cli.report(e) }
  if repeated_flag() is some(flag) {
    return cli.report(cli.invalid("peak-lookup", "{system.unquoted_line(flag)} was given twice"))
  }

  // A failed call is reported below, so the client needn't log it as well.
  with Http = client.new_pool(quiet: true) {
    all_answered = run_lookup(options) catch e {
      message = match e {
        :bad_input(line) | :bad_setting(line) | :lookup_failed(line) => line
      }

      return io.report(failure.exit_code(e), "peak-lookup: {message}")
    }

    if not all_answered { return end_with_failed_lookups() }
  }

  0
}
