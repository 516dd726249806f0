// The whole command, compared with slow and plain models on generated inputs.
import server/scenarios { CommandResult, FakeResponse, Peers, run_command, write_file }
import ../main { confirm_header, expect_refusal, header, peaks_named, with_tool }
import ./fake_server { Entry, Library }

with scenarios, Peers = Library {}

// ## A model of the spec
// Each column has its own times for C10, C11 and C13, and the first two share a phase. Times and
// indices are multiples of five, so they often tie, and meet a window's or a band's edge.

table Setup | phase: Str | polarity: Str | window: Int | c10: Int | c11: Int | c13: Int {
  first     | "DB-5"     | "nonpolar"    | 10          | 100      | 200      | 400
  twin      | "DB-5"     | "nonpolar"    | 10          | 125      | 175      | 375
  other     | "DB-1"     | "midpolar"    | 20          | 90       | 190      | 290
  wax       | "WAX"      | "polar"       | 30          | 150      | 200      | 400
}

// How far the server's index is from the whole number that it's rounded to.
table Offset | thousandths: Int {
  exact      | 0
  below      | -5
  above      | 4
}

type Step = Int where 0 <= it <= 70
type Letter = a | b | c

fn model_index(setup: Setup, time: Int) -> Int? {
  if time < setup.c10 or time > setup.c13 { return none }
  if time < setup.c11 {
    return 1000 + 100 * (time - setup.c10) / (setup.c11 - setup.c10)
  }

  1100 + 200 * (time - setup.c11) / (setup.c13 - setup.c11)
}

// The rows for one peak, found by trying each distance in turn, and each name at that distance.
fn model_rows(setup: Setup, time: Int, entries: [Entry], peak: Str = "u") -> Text {
  start = "run.csv,{peak},{setup.phase},{time}"
  index = model_index(setup, time) else return "{start},,outside ladder,,,,\n"
  var rows = List<Text>()
  for distance in 0..=setup.window {
    for letter in Letter.all {
      for target in Set.of([index - distance, index + distance]) {
        for entry in entries {
          rounded = (entry.thousandths + 5) / 10
          if entry.phase == setup.phase and entry.name == letter.name and rounded == target * 100 {
            rows.push(
              "{start},{index}.00,candidate,{rows.size + 1},{entry.name},{target}.00,{distance}.00\n"
            )
          }
        }
      }
    }
  }

  if rows.is_empty() { "{start},{index}.00,no candidates,,,,\n" } else { rows.join("") }
}

fn model_ladders() -> Text {
  var ladder_file = "column,phase,polarity,carbons,time\n"
  for setup in Setup.all {
    column = "{setup.name},{setup.phase},{setup.polarity}"
    ladder_file.add("{column},13,{setup.c13}\n{column},10,{setup.c10}\n{column},11,{setup.c11}\n")
  }

  ladder_file
}

fn model_entries(known: [(Setup, Letter, Step, Offset)]) -> List<Entry> {
  known.map(((setup, letter, step, offset)) => Entry {
    phase: setup.phase,
    name: letter.name,
    thousandths: (975 + 5 * step) * 1000 + offset.thousandths,
  })
}

test "matches a simple model" (
  peaks: List<(Setup, Step)>,
  known: List<(Setup, Letter, Step, Offset)>,
) {
  entries = model_entries(known)
  var run_file = "column,peak,time\n", expected = copy header
  for (setup, step) in peaks {
    time = 75 + 5 * step
    run_file.add("{setup.name},u,{time}\n")
    expected.add(model_rows(setup, time, entries))
  }

  with_tool(entries, () => {
    write_file("l.csv", model_ladders())
    write_file("run.csv", run_file)
    expect run_command("--ladders l.csv run.csv") == CommandResult { stdout: expected }
  })
}

type Hundred = Int where 10 <= it <= 13

test "--keep-going matches the model, whichever requests fail" (
  peaks: [(Setup, Step); 10],
  known: List<(Setup, Letter, Step, Offset)>,
  broken: List<(Setup, Hundred)>,
) {
  entries = model_entries(known)
  failing: List<(Text, Int)> = broken.map(((setup, hundred)) => ("{setup.phase}", Int(hundred)))
  var run_file = "column,peak,time\n", expected = copy header
  var requests = Set<(Text, Int)>(), named = List<Text>()
  for i, (setup, step) in peaks {
    time = 75 + 5 * step
    run_file.add("{setup.name},u{i},{time}\n")
    if model_index(setup, time) is some(index) {
      request = ("{setup.phase}", index / 100)
      is_first = requests.add(request)
      if failing.has(request) {
        if is_first { named.push("u{i}") }
        expected.add("run.csv,u{i},{setup.phase},{time},{index}.00,lookup failed,,,,\n")
        continue
      }
    }

    expected.add(model_rows(setup, time, entries, "u{i}"))
  }

  with_tool(entries, () => {
    for (phase, hundred) in failing {
      Peers.misbehave(:in_hundred(phase, hundred), FakeResponse { status: 500 })
    }

    write_file("l.csv", model_ladders())
    write_file("run.csv", run_file)
    run = run_command("--keep-going --ladders l.csv run.csv")
    expect run.stdout == expected and run.exit_code == if named.is_empty() { 0 } else { 3 }
    expect peaks_named(run) == named and Peers.asked_at.size == requests.size
  })
}

// ## A model of confirming
// It crosses the lists of the plain report, as the chemist did by hand. Peaks and compounds are all
// near C11, so that they often match.

// Where a row is written. `unnamed` is in b.csv, which has no sample heading, and the rest in
// a.csv.
table Source    | sample: Str {
  oil           | "oil"
  named_as_file | "b.csv"
  unnamed       | "b.csv"
}

// A peak's time after its column's C11.
table Delay | time: Int {
  early     | -6
  exact     | 0
  late      | 7
  outside   | 1000
}

type PeakName = u1 | u2
type Nearby = Int where -12 <= it <= 12

data Drawn { source: Source, peak: PeakName, setup: Setup, delay: Delay }

fn Drawn.unknown(self) -> Text { "{@source.sample},{@peak.name}" }

fn Drawn.file(self) -> Str {
  if @source is :unnamed { "b.csv" } else { "a.csv" }
}

fn write_runs(rows: [Drawn]) {
  var named = "sample,column,peak,time\n", unnamed = "column,peak,time\n"
  for row in rows {
    cells = "{row.setup.name},{row.peak.name},{row.setup.c11 + row.delay.time}\n"
    if row.source is :unnamed {
      unnamed.add(cells)
    } else {
      named.add("{row.source.sample},{cells}")
    }
  }

  write_file("a.csv", named)
  write_file("b.csv", unnamed)
}

// A row of the plain report, with the row of the run that it's about.
data Listed { from: Drawn, cells: List<Text> }

fn Listed.name(self) -> Str { @cells[7] }
fn Listed.has_failed(self) -> Bool { @cells[5] == "lookup failed" }
fn Listed.distance(self) -> Int { @cells[9].replace(".", "").to_int() else panic("it has one") }

fn Listed.line(self, verdict: Str, ending: Str) -> Text {
  var cells = copy @cells
  if cells[5] == "candidate" { cells[5] = verdict }
  "{@from.source.sample},{cells.join(",")},{ending}\n"
}

// Each peak's rows start with one that has no rank, or has rank 1.
fn listed_in(report: Str, rows: [Drawn]) -> List<Listed> {
  var listed = List<Listed>(), peaks = 0
  for line in report.lines()[1..] {
    cells: List<Text> = line.split(',').map(cell => "{cell}")
    if cells[6] == "" or cells[6] == "1" { peaks += 1 }
    listed.push(Listed { from: rows[peaks - 1], cells })
  }

  listed
}

// The score in hundredths, or none if a phase lacks the name. The sum is kept as a fraction.
fn model_score(listed: [Listed], setups: [Setup], name: Str) -> Int? {
  var top = 0, bottom = 1
  for setup in setups {
    here = listed.filter(row => row.from.setup == setup and row.name() == name)
    distances = here.map(row => row.distance())
    top = top * setup.window + 100 * (try distances.min()) * bottom
    bottom *= setup.window
  }

  (2 * top + bottom * setups.size) / (2 * bottom * setups.size)
}

fn model_unknown(listed: [Listed]) -> Text {
  answered = listed.filter(row => row.cells[4] != "" and not row.has_failed())
  setups = Setup.all.filter(setup => answered.any(row => row.from.setup == setup))
  if setups.size < 2 {
    return listed.map(row => row.line("candidate", ",")).join("")
  }

  confirmed = Letter.all
    .filter_map(letter => (try model_score(listed, setups, letter.name), "{letter.name}"))
    .sorted()

  // The other rows are as they'd be without the failed ones, but nothing is confirmed (rule 10).
  if listed.any(row => row.has_failed()) {
    return listed
      .map(row => {
        matches = confirmed.any(((_, name)) => row.name() == name)
        row.line(if matches { "candidate" } else { "unconfirmed" }, ",")
      })
      .join("")
  }

  var text = ""
  for i, (score, name) in confirmed {
    ending = "{i + 1},{score / 100}.{(score % 100).zero_pad(2)}"
    for row in listed {
      if row.name() == name { text.add(row.line("confirmed", ending)) }
    }
  }

  for row in listed {
    if not confirmed.any(((_, name)) => row.name() == name) {
      text.add(row.line("unconfirmed", ","))
    }
  }

  text
}

fn repeats(row: Drawn, earlier: [Drawn]) -> Bool {
  earlier.any(other => other.unknown() == row.unknown() and other.setup.phase == row.setup.phase)
}

fn without_repeats(rows: [Drawn]) -> List<Drawn> {
  var kept = List<Drawn>()
  for row in rows {
    if not repeats(row, kept) { kept.push(row) }
  }

  kept
}

fn entries_near_c11(known: [(Setup, Letter, Nearby)]) -> List<Entry> {
  known.map(((setup, letter, step)) => Entry {
    phase: setup.phase,
    name: letter.name,
    thousandths: 1_100_000 + 1_510 * step,
  })
}

// What --confirm should print, given the plain report on `rows`.
fn crossed(report: Str, rows: [Drawn]) -> Text {
  listed = listed_in(report, rows)
  var expected = copy confirm_header
  for unknown in Set.of(rows.map(row => row.unknown())) {
    expected.add(model_unknown(listed.filter(row => row.from.unknown() == unknown)))
  }

  expected
}

test "--confirm matches the plain report, crossed by hand" (
  drawn: [Drawn; 12],
  known: [(Setup, Letter, Nearby); 12],
) {
  rows = drawn.sorted_by(row => row.source is :unnamed)
  kept = without_repeats(rows)
  with_tool(entries_near_c11(known), () => {
    write_file("l.csv", model_ladders())
    if List.filled_by(rows.size, i => repeats(rows[i], rows[..i])).find(true) is some(at) {
      write_runs(rows)
      (row, refused) = (rows[at], run_command("--confirm --ladders l.csv a.csv b.csv"))
      line = 2 + rows[..at].count(other => other.file() == row.file())
      expect_refusal(
        refused,
        1,
        "{row.file()}: line {line}: {row.peak.name} of {row.source.sample} already has a row on {row.setup.phase}",
      )
    }

    write_runs(kept)
    expected = crossed(run_command("--ladders l.csv a.csv b.csv").stdout, kept)
    requests = copy Peers.asked_for
    expect run_command("--confirm --ladders l.csv a.csv b.csv")
      == CommandResult { stdout: expected }
    expect Peers.asked_for == requests + requests
  })
}

test "--confirm with --keep-going matches the plain report, crossed by hand" (
  drawn: [Drawn; 12],
  known: [(Setup, Letter, Nearby); 12],
  broken: Setup,
  is_below_c11: Bool,
) {
  rows = without_repeats(drawn.sorted_by(row => row.source is :unnamed))
  with_tool(entries_near_c11(known), () => {
    hundred = if is_below_c11 { 10 } else { 11 }
    Peers.misbehave(:in_hundred(broken.phase, hundred), FakeResponse { status: 500 })
    write_file("l.csv", model_ladders())
    write_runs(rows)
    usual = run_command("--keep-going --ladders l.csv a.csv b.csv")
    requests = copy Peers.asked_for
    expect run_command("--keep-going --confirm --ladders l.csv a.csv b.csv")
      == CommandResult { ..usual, stdout: crossed(usual.stdout, rows) }
    expect Peers.asked_for == requests + requests
  })
}
