// peak-lookup --ladders FILE [--rate N] [--confirm] [--keep-going] RUN...
//
// Lists candidate compounds for the unknown peaks of gas chromatography runs. REFERENCE_URL says
// where the reference index server is.
import cli
import client
import io
import settings
import system
import ./batch
import ./cache { Cache }
import ./failure { Failure }
import ./inputs { Column, Run }
import ./lookup { Lookups }
import ./pacing { RequestsPerSecond }
import ./reference { Server }

// Lists candidate compounds for each peak of each RUN, a CSV file with the header column,peak,time.
// With --confirm, rows with the same sample and peak are one unknown. A row's sample is under the
// heading sample, or is its file's name if there's no such heading.
// Set REFERENCE_URL to the address of the reference index server.
data Options {
  runs: RunFiles,
  ladders: cli.File,  // the alkanes, as CSV with the header column,phase,polarity,carbons,time
  rate: RequestsPerSecond = 5,  // the most requests to send in a second
  confirm: Bool,  // confirm and score the compounds that match an unknown on all its phases
  keep_going: Bool,  // report a failed lookup as "lookup failed" and go on, but still exit with 3
}

Options is cli.Cli { runs as "RUN", ladders as "--ladders FILE" }

type RunFiles = List<cli.File> where it.size > 0

// `reject_repeats` lets a flag be given twice. In a command line that's accepted, an argument that
// starts with "--" can't be an option's value, and is only a file's name after "--".
fn repeated_flag() -> Text? {
  arguments = Env.args()
  end = arguments.find_where(argument => argument == "--") else arguments.size
  options = arguments[..end].map(argument => "{argument}").filter(word => word.starts_with("--"))
  options.sorted().first_where(option => options.count(other => other == option) > 1)
}

fn connect(rate: RequestsPerSecond) -> Server {
  url = settings.url("REFERENCE_URL") catch e { fail Failure.bad_setting("{e}") }
  Server.new(url else fail Failure.bad_setting("REFERENCE_URL isn't set"), rate) catch e {
    fail Failure.bad_setting("REFERENCE_URL: {e}")
  }
}

fn read_file<T: Owned, E: Shown>(file: cli.File, parse: fn(Str) -> T fails E) -> T {
  text = io.read_text(file.path()) catch e { fail Failure.bad_input("{e}") }
  parse(text) catch e { fail Failure.bad_input("{file}: {e}") }
}

spec fn was_read_from(file: cli.File, text: Str) -> Bool {
  any io.read_text(path, _) returned contents { path == file.path() and contents == text }
}

// Whether the columns are those of the ladders file, and each run has the peaks of its own file.
spec fn were_read(options: Options, runs: [Run], columns: Map<Text, Column>) -> Bool {
  (any inputs.read_columns(text) returned parsed {
    was_read_from(options.ladders, text) and identical(parsed, columns)
  })
    and runs.size == options.runs.size
    and every i, run in runs {
      run.name == options.runs[i].text()
        and any inputs.read_peaks(text, _, with_samples) returned peaks {
          was_read_from(options.runs[i], text)
            and with_samples == options.confirm
            and peaks == run.peaks
        }
    }
}

// Every file is checked before the first request, and nothing is printed until the last reply, so
// a report has every peak. Returns false if it says that a lookup failed.
fn print_report(options: Options) -> Bool {
  claim before batch.report_on(runs, columns, confirm, _) {
    were_read(options, runs, columns) and confirm == options.confirm
  }

  claim if succeeds { result == (Server.ask never failed) }

  // A request that has failed isn't made again, and with --keep-going it doesn't cost the report.
  claim before Server.ask(_, query) {
    every Server.ask(_, asked) failed _ { asked != query }
  }

  claim if Server.ask failed _ { succeeds == options.keep_going }

  // The report is printed once. Without --keep-going, that's only if the server answered every
  // query.
  claim Console.print.calls.size == if succeeds { 1 } else { 0 }
  claim before Console.print(line) {
    (options.keep_going or Server.ask never failed)
      and last batch.report_on returned text
      and line == text.trim_suffix("\n")
  }

  claim never uses Stdout except [Console.print]

  var lookups = Lookups.new(Cache.new(connect(options.rate)), options.keep_going)
  columns = read_file(options.ladders, text => inputs.read_columns(text))
  runs = options.runs.map(file => Run {
    name: file.text(),
    peaks: read_file(file, text => inputs.read_peaks(text, columns, options.confirm)),
  })

  text = batch.report_on(runs, columns, options.confirm, edit lookups)
  Console.print(text.trim_suffix("\n"))
  lookups.all_answered()
}

// The runtime exits with 101 for lost output only if main returns 0, so that's checked here.
fn end_with_failed_lookups() -> u8 {
  claim result == if Stdout.flush returned :done { 3 } else { 101 }

  if Stdout.flush() is :done { return failure.lookup_failed_code }
  io.report(101, "peak-lookup: couldn't write the report to standard output")
}

fn main() -> u8 {
  // There's one client, which is given the rate on the command line, and no other way to the
  // server.
  claim Server.new.calls.size <= 1
  claim before Server.new(_, rate) {
    any cli.read<Options>(_, _, _, _, _) returned options { rate == options.rate }
  }

  claim never uses network except [Server.ask]

  // A failure never exits with 0.
  claim if result == 0 { print_report never failed and Server.ask never failed }

  // A command line that's accepted is carried out once, as it was given.
  claim print_report.calls.size
    == if cli.read<Options> returned _ and not (repeated_flag returned some(_)) { 1 } else { 0 }
  claim before print_report(given) {
    any cli.read<Options>(_, _, _, _, _) returned options { options == given }
  }

  // Nothing is printed but the report, or the help.
  claim never uses Stdout except [print_report, cli.read, cli.report, Stdout.flush]

  options = cli.read<Options>("peak-lookup", reject_repeats: true) catch e { return cli.report(e) }
  if repeated_flag() is some(flag) {
    return cli.report(cli.invalid("peak-lookup", "{system.unquoted_line(flag)} was given twice"))
  }

  // A failed call is reported below, so the client needn't log it as well.
  with Http = client.new_pool(quiet: true) {
    all_answered = print_report(options) catch e {
      message = match e {
        :bad_input(line) | :bad_setting(line) | :lookup_failed(line) => line
      }

      return io.report(failure.exit_code(e), "peak-lookup: {message}")
    }

    if not all_answered { return end_with_failed_lookups() }
  }

  0
}
