// These tests run the real main against a fake reference server, on a simulated network and clock.
import server/scenarios {
  CommandResult, FakeResponse, Peers, peer_address, run_command, set_peer, write_file,
}
import ./scenes/fake_server { Entry, Library }

with scenarios, Peers = Library {}

// ## Running the tool

// Columns A and D share a phase.
pub const ladders = """
  column,phase,polarity,carbons,time
  A,DB-5,nonpolar,10,6
  A,DB-5,nonpolar,11,8
  A,DB-5,nonpolar,12,10
  B,WAX,polar,10,2
  B,WAX,polar,14,6
  C,DB-17,midpolar,10,1
  C,DB-17,midpolar,12,3
  D,DB-5,nonpolar,10,5
  D,DB-5,nonpolar,11,7

  """

pub const usual_entries: List<Entry> = [
  Entry("DB-5", "Limonene", 1030),
  Entry("DB-5", "Camphor", 1145),
  Entry("WAX", "Limonene", 1198),
]

// Runs `scene` with `ladders` in l.csv, and with a server that knows `entries`. Until a test writes
// another, r.csv has a peak at limonene's index and one at camphor's.
pub fn with_tool(entries: [Entry] = usual_entries, scene: fn()) {
  Peers.serve(copy entries)
  scenarios.run(
    main,
    autostart: false,
    settings: ["REFERENCE_URL={peer_address("reference")}"],
    files: [("l.csv", ladders), ("r.csv", "column,peak,time\nA,u1,6.6\nA,u2,8.9\n")],
    scene,
  )
}

// The three usual command lines.
pub const plain = "--ladders l.csv r.csv"
pub const confirm = "--confirm {plain}"
pub const keep_going = "--keep-going {plain}"

// Writes r.csv, and runs the command.
pub fn run_on(run_file: Str, arguments: Str = plain) -> CommandResult {
  write_file("r.csv", run_file)
  run_command(arguments)
}

pub const run_header = "column,peak,time\n"
pub const header = "run,peak,phase,time,index,result,rank,candidate,reference,distance\n"

pub const confirm_header =
  "sample,run,peak,phase,time,index,result,rank,candidate,reference,distance,overall,score\n"

// The rows for the usual r.csv.
pub const limonene_row = "r.csv,u1,DB-5,6.6,1030.00,candidate,1,Limonene,1030.00,0.00\n"
pub const camphor_row = "r.csv,u2,DB-5,8.9,1145.00,candidate,1,Camphor,1145.00,0.00\n"

pub fn failure(exit_code: u8, message: Str) -> CommandResult {
  CommandResult { exit_code, stderr: "peak-lookup: {message}\n" }
}

// A refusal is one message, with no report, before any request.
pub fn expect_refusal(run: CommandResult, exit_code: u8, message: Str) {
  expect run == failure(exit_code, message)
  expect Peers.asked_at.is_empty()
}

// ## Tests

const terpenes: List<Entry> = [
  Entry("DB-5", "Limonene", 1030),
  Entry("DB-5", "1,8-Cineole", 1032),
  Entry("DB-5", "p-Cymene", 1025),
  Entry("DB-5", "Linalool", 1099),
  Entry("WAX", "alpha-Pinene", 1025),
  Entry("WAX", "Camphene", 1069),
]

// Writes two runs that take three requests, and returns the command line for them.
fn write_two_runs() -> Str {
  write_file("a.csv", run_header + "A,u1,6.62\nA,u2,7.3\nA,u3,8.04\nA,u4,20\n")
  write_file("b.csv", run_header + "B,u1,2.5\n")
  "--ladders l.csv a.csv b.csv"
}

const both_reports = """
  a.csv,u1,DB-5,6.62,1031.00,candidate,1,"1,8-Cineole",1032.00,1.00
  a.csv,u1,DB-5,6.62,1031.00,candidate,2,Limonene,1030.00,1.00
  a.csv,u1,DB-5,6.62,1031.00,candidate,3,p-Cymene,1025.00,6.00
  a.csv,u2,DB-5,7.3,1065.00,no candidates,,,,
  a.csv,u3,DB-5,8.04,1102.00,candidate,1,Linalool,1099.00,3.00
  a.csv,u4,DB-5,20,,outside ladder,,,,
  b.csv,u1,WAX,2.5,1050.00,candidate,1,Camphene,1069.00,19.00
  b.csv,u1,WAX,2.5,1050.00,candidate,2,alpha-Pinene,1025.00,25.00

  """

test "it reports each peak of each run, with a request for each phase and band" {
  with_tool(terpenes, () => {
    expect run_command(write_two_runs()) == CommandResult { stdout: header + both_reports }
    expect Peers.asked_at.size == 3
  })
}

test "two columns of one phase share a request, but each has its own ladder" {
  with_tool(terpenes, () => {
    run = run_on(run_header + "A,u1,7\nD,u2,6.98\nA,u3,5.3\nD,u4,5.3\nD,u5,7.3\n")
    expect run.stdout == header + """
      r.csv,u1,DB-5,7,1050.00,no candidates,,,,
      r.csv,u2,DB-5,6.98,1099.00,candidate,1,Linalool,1099.00,0.00
      r.csv,u3,DB-5,5.3,,outside ladder,,,,
      r.csv,u4,DB-5,5.3,1015.00,candidate,1,p-Cymene,1025.00,10.00
      r.csv,u5,DB-5,7.3,,outside ladder,,,,

      """
    expect Peers.asked_at.size == 1
  })
}

test "a compound that's rounded into the window is listed, even at the edge of a band" {
  entries = [
    Entry { phase: "DB-5", name: "too low", thousandths: 989_994 },
    Entry { phase: "DB-5", name: "low", thousandths: 989_995 },
    Entry { phase: "DB-5", name: "high", thousandths: 1_109_994 },
    Entry { phase: "DB-5", name: "too high", thousandths: 1_109_995 },
  ]
  with_tool(entries, () => {
    expect run_on(run_header + "A,u1,6\nA,u2,7.9998\n").stdout
      == header
        + "r.csv,u1,DB-5,6,1000.00,candidate,1,low,990.00,10.00\n"
        + "r.csv,u2,DB-5,7.9998,1099.99,candidate,1,high,1109.99,10.00\n"
  })
}

test "a run that's named twice is reported twice" {
  with_tool(() => {
    rows = run_command(plain).stdout.trim_prefix(header)
    expect rows.lines().size == 2
    expect run_command("{plain} r.csv") == CommandResult { stdout: header + rows + rows }
  })
}

test "a lookup that fails prints no report, even of the earlier peaks" {
  with_tool(() => {
    write_file("l.csv", ladders.replace("WAX", "WAXX"))
    write_file("b.csv", run_header + "B,u1,2.5\n")
    expect run_command("{plain} b.csv") == failure(
      3,
      "can't look up u1 of b.csv on WAXX: the server doesn't know that phase, or its URL is wrong (404)",
    )
  })
}

test "a partial or unfinished reply fails the lookup at once" {
  status = each(206, 202, 203)
  compounds = each("", `{"name":"Limonene","index":1030}`)
  with_tool(() => {
    body = `{"phase":"DB-5","compounds":[` + compounds + "]\}"
    Peers.misbehave(:all, FakeResponse { status, body })
    run = run_command(plain)
    expect run.exit_code == 3 and run.stdout == "" and run.stderr.contains("{status}")
    expect Peers.asked_at.size == 1
  })
}

test "a redirect says to check REFERENCE_URL" {
  with_tool(() => {
    Peers.misbehave(:all, FakeResponse { status: 301, body: "" })
    run = run_command(plain)
    expect run.exit_code == 3 and run.stdout == "" and Peers.asked_at.size == 1
    expect run.stderr.contains("301") and run.stderr.contains("REFERENCE_URL")
    expect not run.stderr.contains("max_redirects")
  })
}

test "a null list of compounds is said not to be in README.md's form" {
  with_tool(() => {
    Peers.misbehave(:all, FakeResponse { body: `{"phase":"DB-5","compounds":null}` })
    run = run_command(plain)
    expect run.exit_code == 3 and run.stdout == ""
    expect run.stderr.contains("README.md") and not run.stderr.contains("default")
  })
}

test "it sends five requests a second by default" {
  with_tool(() => {
    write_file("l.csv", ladders + "A,DB-5,nonpolar,30,28\n")
    peaks = List.filled_by(12, i => "A,u,{10 + i}\n")
    expect run_on(run_header + peaks.join("")).exit_code == 0
    times = Peers.asked_at
    expect times.size == 12 and times[4] - times[0] < 1s
    for i in 5..12 { expect times[i] - times[i - 5] >= 1s }
  })
}

test "--rate spaces the requests" {
  with_tool(() => {
    expect run_on(run_header + "A,u1,6.6\nA,u2,8.9\nB,u3,2.5\n", "{plain} --rate 1").exit_code == 0
    times = Peers.asked_at
    expect times[1] - times[0] >= 1s and times[2] - times[1] >= 1s
  })
}

test "commands that run one after another keep to the rate between them" {
  with_tool(() => {
    for _ in 0..2 {
      expect run_on(run_header + "B,u1,2.5\n", "{plain} --rate 1").exit_code == 0
    }

    expect Peers.asked_at[1] - Peers.asked_at[0] >= 1s
  })
}

test "a name from the server can't run in a spreadsheet or a terminal" {
  with_tool([Entry("WAX", "=1+1\u{1b}[2J\n", 1050)], () => {
    expect run_on(run_header + "B,u1,2.5\n").stdout
      == header
        + "r.csv,u1,WAX,2.5,1050.00,candidate,1,\"'=1+1\u{fffd}[2J\u{fffd}\",\"1050.00\",\"0.00\"\n"
  })
}

test "whatever fails, the report is whole or isn't printed" {
  with_tool(terpenes, () => {
    both_runs = write_two_runs()
    set_peer("reference", :flaky(30))
    run = simulate(() => run_command(both_runs))
    if run.exit_code == 0 {
      expect run.stdout == header + both_reports
    } else {
      expect run.stdout == ""
    }

    set_peer("reference", :ok)
    expect run_command(both_runs) == CommandResult { stdout: header + both_reports }
  })
}

// ## Confirming

const on_three_phases: List<Entry> = [
  Entry("DB-5", "Cymene", 1025),
  Entry("DB-5", "Limonene", 1030),
  Entry("DB-5", "Cineole", 1032),
  Entry("WAX", "Myrcene", 1180),
  Entry("WAX", "Limonene", 1198),
  Entry("WAX", "Cineole", 1211),
  Entry("WAX", "Cymene", 1270),
  Entry("DB-17", "Cineole", 1120),
]

const two_samples = "--confirm --ladders l.csv a.csv b.csv"

fn write_two_samples() {
  write_file("a.csv", "sample,column,peak,time\noil,A,u1,6.6\noil,A,u2,7.3\n")
  write_file("b.csv", "sample,column,peak,time\nmint,B,u1,4.7\noil,B,u1,4.06\n")
}

fn confirm_run(run_file: Str) -> CommandResult { run_on(run_file, confirm) }

fn confirm_report(rows: Str) -> CommandResult {
  CommandResult { stdout: "{confirm_header}{rows}\n" }
}

test "--confirm pairs a sample's peaks across files, with no extra request" {
  with_tool(on_three_phases, () => {
    write_two_samples()
    expect run_command(two_samples) == confirm_report("""
      oil,a.csv,u1,DB-5,6.6,1030.00,confirmed,1,Limonene,1030.00,0.00,1,13.33
      oil,b.csv,u1,WAX,4.06,1206.00,confirmed,2,Limonene,1198.00,8.00,1,13.33
      oil,a.csv,u1,DB-5,6.6,1030.00,confirmed,2,Cineole,1032.00,2.00,2,18.33
      oil,b.csv,u1,WAX,4.06,1206.00,confirmed,1,Cineole,1211.00,5.00,2,18.33
      oil,a.csv,u1,DB-5,6.6,1030.00,unconfirmed,3,Cymene,1025.00,5.00,,
      oil,b.csv,u1,WAX,4.06,1206.00,unconfirmed,3,Myrcene,1180.00,26.00,,
      oil,a.csv,u2,DB-5,7.3,1065.00,no candidates,,,,,,
      mint,b.csv,u1,WAX,4.7,1270.00,candidate,1,Cymene,1270.00,0.00,,
      """)
    expect Peers.asked_at.size == 2
  })
}

test "a compound has to be on all three phases to be confirmed" {
  with_tool(on_three_phases, () => {
    expect confirm_run(run_header + "B,u1,4.06\nC,u1,2.1\nA,u1,6.6\n") == confirm_report("""
      r.csv,r.csv,u1,WAX,4.06,1206.00,confirmed,1,Cineole,1211.00,5.00,1,28.89
      r.csv,r.csv,u1,DB-17,2.1,1110.00,confirmed,1,Cineole,1120.00,10.00,1,28.89
      r.csv,r.csv,u1,DB-5,6.6,1030.00,confirmed,2,Cineole,1032.00,2.00,1,28.89
      r.csv,r.csv,u1,WAX,4.06,1206.00,unconfirmed,2,Limonene,1198.00,8.00,,
      r.csv,r.csv,u1,WAX,4.06,1206.00,unconfirmed,3,Myrcene,1180.00,26.00,,
      r.csv,r.csv,u1,DB-5,6.6,1030.00,unconfirmed,1,Limonene,1030.00,0.00,,
      r.csv,r.csv,u1,DB-5,6.6,1030.00,unconfirmed,3,Cymene,1025.00,5.00,,
      """)
  })
}

test "a phase with no candidates leaves all the others unconfirmed" {
  with_tool(on_three_phases, () => {
    expect confirm_run(run_header + "B,u1,4.06\nC,u1,1.1\nA,u1,6.6\n") == confirm_report("""
      r.csv,r.csv,u1,WAX,4.06,1206.00,unconfirmed,1,Cineole,1211.00,5.00,,
      r.csv,r.csv,u1,WAX,4.06,1206.00,unconfirmed,2,Limonene,1198.00,8.00,,
      r.csv,r.csv,u1,WAX,4.06,1206.00,unconfirmed,3,Myrcene,1180.00,26.00,,
      r.csv,r.csv,u1,DB-17,1.1,1010.00,no candidates,,,,,,
      r.csv,r.csv,u1,DB-5,6.6,1030.00,unconfirmed,1,Limonene,1030.00,0.00,,
      r.csv,r.csv,u1,DB-5,6.6,1030.00,unconfirmed,2,Cineole,1032.00,2.00,,
      r.csv,r.csv,u1,DB-5,6.6,1030.00,unconfirmed,3,Cymene,1025.00,5.00,,
      """)
  })
}

test "a measurement outside its ladder keeps its row, but takes no part in confirming" {
  with_tool(on_three_phases, () => {
    expect confirm_run(run_header + "B,u1,4.06\nC,u1,9\nA,u1,6.6\n") == confirm_report("""
      r.csv,r.csv,u1,WAX,4.06,1206.00,confirmed,2,Limonene,1198.00,8.00,1,13.33
      r.csv,r.csv,u1,DB-5,6.6,1030.00,confirmed,1,Limonene,1030.00,0.00,1,13.33
      r.csv,r.csv,u1,WAX,4.06,1206.00,confirmed,1,Cineole,1211.00,5.00,2,18.33
      r.csv,r.csv,u1,DB-5,6.6,1030.00,confirmed,2,Cineole,1032.00,2.00,2,18.33
      r.csv,r.csv,u1,WAX,4.06,1206.00,unconfirmed,3,Myrcene,1180.00,26.00,,
      r.csv,r.csv,u1,DB-17,9,,outside ladder,,,,,,
      r.csv,r.csv,u1,DB-5,6.6,1030.00,unconfirmed,3,Cymene,1025.00,5.00,,
      """)
  })
}

test "a tie goes by name, a repeated listing is kept, and two spellings don't match" {
  entries = [
    Entry("DB-5", "Y", 1030),
    Entry("DB-5", "z", 1030),
    Entry("DB-5", "X", 1031),
    Entry("DB-5", "X", 1026),
    Entry("WAX", "Y", 1206),
    Entry("WAX", "X", 1197),
    Entry("WAX", "Z", 1200),
  ]
  with_tool(entries, () => {
    expect confirm_run(run_header + "A,u1,6.6\nB,u1,4\n") == confirm_report("""
      r.csv,r.csv,u1,DB-5,6.6,1030.00,confirmed,3,X,1031.00,1.00,1,10.00
      r.csv,r.csv,u1,DB-5,6.6,1030.00,confirmed,4,X,1026.00,4.00,1,10.00
      r.csv,r.csv,u1,WAX,4,1200.00,confirmed,2,X,1197.00,3.00,1,10.00
      r.csv,r.csv,u1,DB-5,6.6,1030.00,confirmed,1,Y,1030.00,0.00,2,10.00
      r.csv,r.csv,u1,WAX,4,1200.00,confirmed,3,Y,1206.00,6.00,2,10.00
      r.csv,r.csv,u1,DB-5,6.6,1030.00,unconfirmed,2,z,1030.00,0.00,,
      r.csv,r.csv,u1,WAX,4,1200.00,unconfirmed,1,Z,1200.00,0.00,,
      """)
  })
}

test "if one phase's lookup fails there's no report, even if the others agree" {
  (files, phase) = each(("a.csv b.csv", "WAX"), ("r.csv", "DB-17"))
  with_tool(on_three_phases, () => {
    write_two_samples()
    write_file("r.csv", "column,peak,time\nA,u1,6.6\nB,u1,4.06\nC,u1,2.1\n")
    Peers.misbehave(:on_phase(phase), FakeResponse { status: 500 })
    run = run_command("--confirm --ladders l.csv {files}")
    expect run.exit_code == 3 and run.stdout == ""
    expect run == run_command("--ladders l.csv {files}")
  })
}

test "whatever fails, the report of unknowns is whole or isn't printed" {
  with_tool(on_three_phases, () => {
    write_two_samples()
    whole = run_command(two_samples).stdout
    set_peer("reference", :flaky(30))
    run = simulate(() => run_command(two_samples))
    expect run.stdout == if run.exit_code == 0 { whole } else { "" }
  })
}

test "names that are printed alike aren't matched, and a sample's name is made safe" {
  with_tool([Entry("DB-5", "x\u{1}", 1030), Entry("WAX", "x\u{2}", 1200)], () => {
    expect confirm_run(
      "sample,column,peak,time\no\u{1},A,u1,6.6\no\u{2},A,u1,20\no\u{1},B,u1,4\n=1,A,u1,20\n"
    ).stdout
        .replace("\u{fffd}", "?")
        .replace("\"", "")
      == confirm_header + """
        o?,r.csv,u1,DB-5,6.6,1030.00,unconfirmed,1,x?,1030.00,0.00,,
        o?,r.csv,u1,WAX,4,1200.00,unconfirmed,1,x?,1200.00,0.00,,
        o?,r.csv,u1,DB-5,20,,outside ladder,,,,,,
        '=1,r.csv,u1,DB-5,20,,outside ladder,,,,,,

        """
  })
}

// ## Keeping going

const with_cineole: List<Entry> = usual_entries + [Entry("DB-5", "Cineole", 1032)]
const two_ranges = run_header + "A,u1,6.6\nA,u2,8.9\nA,u3,7.3\n"
const not_known = "the server doesn't know that phase, or its URL is wrong (404)"

// Makes the server say that it doesn't know column C's phase.
fn forget_db17() {
  Peers.misbehave(:on_phase("DB-17"), FakeResponse { status: 404 })
}

// The peak that each of a command's messages names.
fn peaks_named(run: CommandResult) -> List<Text> {
  run.stderr.lines().map(line => "{line.trim_prefix("peak-lookup: can't look up ").cut(' ').0}")
}

test "--keep-going reports the other peaks if the server doesn't know a phase" {
  with_tool(with_cineole, () => {
    forget_db17()
    write_file("r.csv", run_header + "C,u1,2.1\nA,u2,6.6\nC,u3,9\nC,u4,2.5\nA,u5,7.3\n")
    stopped = failure(3, "can't look up u1 of r.csv on DB-17: {not_known}")
    rows = """
      r.csv,u1,DB-17,2.1,1110.00,lookup failed,,,,
      r.csv,u2,DB-5,6.6,1030.00,candidate,1,Limonene,1030.00,0.00
      r.csv,u2,DB-5,6.6,1030.00,candidate,2,Cineole,1032.00,2.00
      r.csv,u3,DB-17,9,,outside ladder,,,,
      r.csv,u4,DB-17,2.5,1150.00,lookup failed,,,,
      r.csv,u5,DB-5,7.3,1065.00,no candidates,,,,

      """
    expect run_command(keep_going) == CommandResult { ..stopped, stdout: header + rows }
    expect Peers.asked_at.size == 2

    expect run_command(plain) == stopped
    expect Peers.asked_at.size == 3
  })
}

test "a range that fails isn't asked for again, but the phase's other ranges are asked for" {
  with_tool(with_cineole, () => {
    write_file("r.csv", two_ranges)
    Peers.answer_first(List.filled(3, FakeResponse { status: 503 }))
    run = run_command(keep_going)
    expect run.stdout == header + """
      r.csv,u1,DB-5,6.6,1030.00,lookup failed,,,,
      r.csv,u2,DB-5,8.9,1145.00,candidate,1,Camphor,1145.00,0.00
      r.csv,u3,DB-5,7.3,1065.00,lookup failed,,,,

      """
    expect run.exit_code == 3 and peaks_named(run) == ["u1"] and Peers.asked_at.size == 4
  })
}

test "a request that's answered at its third try hasn't failed" {
  with_tool(with_cineole, () => {
    write_file("r.csv", two_ranges)
    usual = run_command(plain).stdout
    Peers.answer_first(List.filled(2, FakeResponse { status: 503 }))
    expect usual.lines().size == 5 and run_command(keep_going) == CommandResult { stdout: usual }
  })
}

test "with no server, each peak is still reported with its index" {
  with_tool(with_cineole, () => {
    write_file("r.csv", two_ranges)
    set_peer("reference", :down)
    run = run_command(keep_going)
    expect run.stdout == header + """
      r.csv,u1,DB-5,6.6,1030.00,lookup failed,,,,
      r.csv,u2,DB-5,8.9,1145.00,lookup failed,,,,
      r.csv,u3,DB-5,7.3,1065.00,lookup failed,,,,

      """
    expect run.exit_code == 3 and peaks_named(run) == ["u1", "u2"]
  })
}

test "during a long pause, a reply that's cached is still used" {
  with_tool(with_cineole, () => {
    write_file("r.csv", run_header + "A,u1,6.6\nA,u2,8.9\nB,u3,4.06\nA,u4,7.3\n")
    Peers.answer_first([
      FakeResponse { body: `{"phase":"DB-5","compounds":[]}` },
      FakeResponse { status: each(429, 503), headers: [("retry-after", "3600")] },
    ])
    run = run_command(keep_going)
    expect run.stdout == header + """
      r.csv,u1,DB-5,6.6,1030.00,no candidates,,,,
      r.csv,u2,DB-5,8.9,1145.00,lookup failed,,,,
      r.csv,u3,WAX,4.06,1206.00,lookup failed,,,,
      r.csv,u4,DB-5,7.3,1065.00,no candidates,,,,

      """
    expect run.exit_code == 3 and peaks_named(run) == ["u2", "u3"] and Peers.asked_at.size == 2
  })
}

test "another unknown's failed lookup doesn't stop a compound from being confirmed" {
  with_tool(with_cineole, () => {
    forget_db17()
    write_file("r.csv", run_header + "C,u0,2.1\nA,u1,6.6\nB,u1,4.06\n")
    run = run_command("--confirm {keep_going}")
    expect run.stdout == confirm_header + """
      r.csv,r.csv,u0,DB-17,2.1,1110.00,lookup failed,,,,,,
      r.csv,r.csv,u1,DB-5,6.6,1030.00,confirmed,1,Limonene,1030.00,0.00,1,13.33
      r.csv,r.csv,u1,WAX,4.06,1206.00,confirmed,1,Limonene,1198.00,8.00,1,13.33
      r.csv,r.csv,u1,DB-5,6.6,1030.00,unconfirmed,2,Cineole,1032.00,2.00,,

      """
    expect run.exit_code == 3 and peaks_named(run) == ["u0"]
  })
}

test "a compound isn't confirmed while one of its own unknown's phases is unchecked" {
  with_tool(with_cineole, () => {
    forget_db17()
    write_file("r.csv", run_header + "A,u1,6.6\nC,u1,2.1\nB,u1,4.06\n")
    run = run_command("--confirm {keep_going}")
    expect run.stdout == confirm_header + """
      r.csv,r.csv,u1,DB-5,6.6,1030.00,candidate,1,Limonene,1030.00,0.00,,
      r.csv,r.csv,u1,DB-5,6.6,1030.00,unconfirmed,2,Cineole,1032.00,2.00,,
      r.csv,r.csv,u1,DB-17,2.1,1110.00,lookup failed,,,,,,
      r.csv,r.csv,u1,WAX,4.06,1206.00,candidate,1,Limonene,1198.00,8.00,,

      """
    expect run.exit_code == 3 and peaks_named(run) == ["u1"]
  })
}

test "whatever fails, each peak has its usual rows or says that its lookup failed" {
  with_tool(with_cineole, () => {
    write_file("r.csv", run_header + "A,u1,8.9\nB,u2,4.06\nA,u3,7.3\nA,u4,9.9\n")
    usual = run_command(keep_going).stdout.lines().map(line => "{line}")
    set_peer("reference", :flaky(60))
    asked = Peers.asked_at.size
    run = simulate(() => run_command(keep_going))

    // A file that can't be read still ends the command, before any request.
    if ["l.csv", "r.csv"].any(file => run.stderr.starts_with("peak-lookup: \"{file}\": ")) {
      expect run.exit_code == 1 and run.stdout == "" and Peers.asked_at.size == asked
      return
    }

    // The simulation may end the command by SIGKILL or SIGTERM, before or after it has printed.
    is_killed = run.exit_code is 137 | 143
    if is_killed and run.stdout == "" { return }

    // It may also lose the output, and then the last message says so.
    lost = "peak-lookup: couldn't write the report to standard output\n"
    is_lost = run.stderr.ends_with(lost)
    named = peaks_named(CommandResult { stderr: run.stderr.trim_suffix(lost) })

    // Each peak has one row, and u4 shares u1's request.
    failed = if named.has("u1") { named + ["u4"] } else { copy named }
    expected = usual.map(line => {
      cells: List<Text> = line.split(',').map(cell => "{cell}")
      if failed.has(cells[1]) { "{cells[..5].join(",")},lookup failed,,,,\n" } else { "{line}\n" }
    })

    expect run.stdout == expected.join("")
    if not is_killed {
      expect run.exit_code == if is_lost { 101 } else if named.is_empty() { 0 } else { 3 }
    }

    expect named == ["u1", "u2", "u3"].map(name => "{name}").filter(name => named.has(name))
  })
}

// ## Samples, line breaks and pauses

test "beside the heading sample, others may have that word in them" {
  with_tool(() => {
    run = confirm_run("column,peak,time,Sample,sample type\nA,u1,6.6,oil,x\nB,u1,4.06,soil,x\n")
    expect run == confirm_report("""
      oil,r.csv,u1,DB-5,6.6,1030.00,candidate,1,Limonene,1030.00,0.00,,
      soil,r.csv,u1,WAX,4.06,1206.00,candidate,1,Limonene,1198.00,8.00,,
      """)
  })
}

const u1_failed = "r.csv,u1,DB-5,6.6,1030.00,lookup failed,,,,\n"
const u2_failed = "r.csv,u2,DB-5,8.9,1145.00,lookup failed,,,,\n"

fn pause(status: Int, seconds: Int) -> FakeResponse {
  FakeResponse { status, headers: [("retry-after", "{seconds}")] }
}

test "after a 502 or 504 that asks for a long pause, the next lookup fails unsent" {
  with_tool(() => {
    Peers.answer_first(List.filled(2, pause(each(502, 504), 600)))
    start = Clock.monotonic()
    run = run_command(keep_going)
    expect Peers.asked_at.size == 1 and Clock.monotonic() - start < 1s
    expect run.exit_code == 3 and run.stdout == header + u1_failed + u2_failed
  })
}

test "a pause that came with the last 504 holds back the next lookup" {
  with_tool(() => {
    Peers.answer_first(List.filled(3, pause(504, 3)))
    run = run_command(keep_going)
    expect run.exit_code == 3 and peaks_named(run) == ["u1"]
    expect run.stdout == header + u1_failed + camphor_row and Peers.asked_at.size == 4
    for i in 1..4 { expect Peers.asked_at[i] - Peers.asked_at[i - 1] >= 3s }
  })
}

test "after a pause of just 2 minutes, the next lookup is sent and answered" {
  with_tool(() => {
    Peers.answer_first([pause(each(503, 504), 120)])
    run = run_command(keep_going + each("", " --rate 1", " --rate 1000000"))
    expect run.exit_code == 3 and peaks_named(run) == ["u1"]
    expect run.stdout == header + u1_failed + camphor_row
    expect Peers.asked_at.size == 2 and Peers.asked_at[1] - Peers.asked_at[0] >= 120s
  })
}

fn mislabelled_page(status: Int, seconds: Int) -> FakeResponse {
  FakeResponse {
    status,
    headers: [("retry-after", "{seconds}"), ("content-encoding", "gzip")],
    body: "<html>Busy</html>",
  }
}

test "a busy server is tried again after its pause, though its page isn't the gzip that it says" {
  with_tool(() => {
    Peers.answer_first([mislabelled_page(each(503, 429), 5)])
    expect run_command(plain) == CommandResult { stdout: header + limonene_row + camphor_row }
    expect Peers.asked_at.size == 3 and Peers.asked_at[1] - Peers.asked_at[0] >= 5s
  })
}

test "a long pause that comes with such a page holds back the next lookup" {
  with_tool(() => {
    Peers.answer_first([mislabelled_page(each(503, 429), 600)])
    run = run_command(keep_going)
    expect run.exit_code == 3 and run.stdout == header + u1_failed + u2_failed
    expect Peers.asked_at.size == 1
  })
}

table Refusal | status: Int | can_pause: Bool {
  too_many    | 429         | true
  bad_gateway | 502         | true
  unavailable | 503         | true
  timeout     | 504         | true
  broken      | 500         | false
  full        | 507         | false
}

table Wait | seconds: Int {
  zero     | 0
  short    | 3
  long     | 70
  limit    | 120
  too_long | 600
}

test "nothing is sent during a pause, whichever try it came with" (replies: [(Refusal, Wait); 6]) {
  with_tool(() => {
    write_file(
      "r.csv",
      "column,peak,time\nA,u1,6\nA,u2,8\nB,u3,2\nB,u4,3\nB,u5,4\nB,u6,5\nB,u7,6\n",
    )
    for (refusal, wait) in replies { Peers.answer_first([pause(refusal.status, wait.seconds)]) }

    expect run_command(keep_going).stdout.lines().size == 8
    for i, (refusal, wait) in replies {
      next = Peers.asked_at.get(i + 1) else break
      if refusal.can_pause { expect next - Peers.asked_at[i] >= wait.seconds * 1s }
    }
  })
}

// ## Orders that a change mustn't disturb

const mixed_unknowns = "column,peak,time\nA,u1,6.6\nA,u2,8.9\nB,u1,4.06\n"

const cineole_at_the_edges: List<Entry> =
  usual_entries + [Entry("DB-5", "Cineole", 1040), Entry("WAX", "Cineole", 1236)]

test "unknowns whose rows are mixed are looked up in the file's order, and reported together" {
  with_tool(cineole_at_the_edges, () => {
    expect confirm_run(mixed_unknowns) == confirm_report("""
      r.csv,r.csv,u1,DB-5,6.6,1030.00,confirmed,1,Limonene,1030.00,0.00,1,13.33
      r.csv,r.csv,u1,WAX,4.06,1206.00,confirmed,1,Limonene,1198.00,8.00,1,13.33
      r.csv,r.csv,u1,DB-5,6.6,1030.00,confirmed,2,Cineole,1040.00,10.00,2,100.00
      r.csv,r.csv,u1,WAX,4.06,1206.00,confirmed,2,Cineole,1236.00,30.00,2,100.00
      r.csv,r.csv,u2,DB-5,8.9,1145.00,candidate,1,Camphor,1145.00,0.00,,
      """)
    requests: List<Text> = ["DB-5 989 to 1110", "DB-5 1089 to 1210", "WAX 1169 to 1330"]
    expect Peers.asked_for == requests
    expect run_command(plain).exit_code == 0
    expect Peers.asked_for == requests + requests
  })
}

test "messages go by the file's order, and rows by unknown" {
  with_tool(cineole_at_the_edges, () => {
    Peers.misbehave(:in_hundred("DB-5", 11), FakeResponse { status: 500 })
    Peers.misbehave(:on_phase("WAX"), FakeResponse { status: 500 })
    stopped = confirm_run(mixed_unknowns)
    expect stopped.exit_code == 3 and stopped.stdout == ""
    expect peaks_named(stopped) == ["u2"] and Peers.asked_at.size == 2

    run = run_command("--confirm {keep_going}")
    expect run.stdout == confirm_header + """
      r.csv,r.csv,u1,DB-5,6.6,1030.00,candidate,1,Limonene,1030.00,0.00,,
      r.csv,r.csv,u1,DB-5,6.6,1030.00,candidate,2,Cineole,1040.00,10.00,,
      r.csv,r.csv,u1,WAX,4.06,1206.00,lookup failed,,,,,,
      r.csv,r.csv,u2,DB-5,8.9,1145.00,lookup failed,,,,,,

      """
    expect run.exit_code == 3 and peaks_named(run) == ["u2", "u1"] and Peers.asked_at.size == 2 + 3
  })
}

// ## A model of the spec
// Each column has its own times for C10, C11 and C13, and the first two share a phase. Times and
// indices are multiples of five, so they often tie, and meet a window's or a band's edge.

table Setup | phase: Str | polarity: Str | window: Int | c10: Int | c11: Int | c13: Int {
  first     | "DB-5"     | "nonpolar"    | 10          | 100      | 200      | 400
  twin      | "DB-5"     | "nonpolar"    | 10          | 125      | 175      | 375
  other     | "DB-1"     | "midpolar"    | 20          | 90       | 190      | 290
  wax       | "WAX"      | "polar"       | 30          | 150      | 200      | 400
}

// How far the server's index is from the whole number that it's rounded to.
table Offset | thousandths: Int {
  exact      | 0
  below      | -5
  above      | 4
}

type Step = Int where 0 <= it <= 70
type Letter = a | b | c

fn model_index(setup: Setup, time: Int) -> Int? {
  if time < setup.c10 or time > setup.c13 { return none }
  if time < setup.c11 {
    return 1000 + 100 * (time - setup.c10) / (setup.c11 - setup.c10)
  }

  1100 + 200 * (time - setup.c11) / (setup.c13 - setup.c11)
}

// The rows for one peak, found by trying each distance in turn, and each name at that distance.
fn model_rows(setup: Setup, time: Int, entries: [Entry], peak: Str = "u") -> Text {
  start = "run.csv,{peak},{setup.phase},{time}"
  index = model_index(setup, time) else return "{start},,outside ladder,,,,\n"
  var rows = List<Text>()
  for distance in 0..=setup.window {
    for letter in Letter.all {
      for target in Set.of([index - distance, index + distance]) {
        for entry in entries {
          rounded = (entry.thousandths + 5) / 10
          if entry.phase == setup.phase and entry.name == letter.name and rounded == target * 100 {
            rows.push(
              "{start},{index}.00,candidate,{rows.size + 1},{entry.name},{target}.00,{distance}.00\n"
            )
          }
        }
      }
    }
  }

  if rows.is_empty() { "{start},{index}.00,no candidates,,,,\n" } else { rows.join("") }
}

fn model_ladders() -> Text {
  var ladder_file = "column,phase,polarity,carbons,time\n"
  for setup in Setup.all {
    column = "{setup.name},{setup.phase},{setup.polarity}"
    ladder_file.add("{column},13,{setup.c13}\n{column},10,{setup.c10}\n{column},11,{setup.c11}\n")
  }

  ladder_file
}

fn model_entries(known: [(Setup, Letter, Step, Offset)]) -> List<Entry> {
  known.map(((setup, letter, step, offset)) => Entry {
    phase: setup.phase,
    name: letter.name,
    thousandths: (975 + 5 * step) * 1000 + offset.thousandths,
  })
}

test "matches a simple model" (
  peaks: List<(Setup, Step)>,
  known: List<(Setup, Letter, Step, Offset)>,
) {
  entries = model_entries(known)
  var run_file = "column,peak,time\n", expected = copy header
  for (setup, step) in peaks {
    time = 75 + 5 * step
    run_file.add("{setup.name},u,{time}\n")
    expected.add(model_rows(setup, time, entries))
  }

  with_tool(entries, () => {
    write_file("l.csv", model_ladders())
    write_file("run.csv", run_file)
    expect run_command("--ladders l.csv run.csv") == CommandResult { stdout: expected }
  })
}

type Hundred = Int where 10 <= it <= 13

test "--keep-going matches the model, whichever requests fail" (
  peaks: [(Setup, Step); 10],
  known: List<(Setup, Letter, Step, Offset)>,
  broken: List<(Setup, Hundred)>,
) {
  entries = model_entries(known)
  failing: List<(Text, Int)> = broken.map(((setup, hundred)) => ("{setup.phase}", Int(hundred)))
  var run_file = "column,peak,time\n", expected = copy header
  var requests = Set<(Text, Int)>(), named = List<Text>()
  for i, (setup, step) in peaks {
    time = 75 + 5 * step
    run_file.add("{setup.name},u{i},{time}\n")
    if model_index(setup, time) is some(index) {
      request = ("{setup.phase}", index / 100)
      is_first = requests.add(request)
      if failing.has(request) {
        if is_first { named.push("u{i}") }
        expected.add("run.csv,u{i},{setup.phase},{time},{index}.00,lookup failed,,,,\n")
        continue
      }
    }

    expected.add(model_rows(setup, time, entries, "u{i}"))
  }

  with_tool(entries, () => {
    for (phase, hundred) in failing {
      Peers.misbehave(:in_hundred(phase, hundred), FakeResponse { status: 500 })
    }

    write_file("l.csv", model_ladders())
    write_file("run.csv", run_file)
    run = run_command("--keep-going --ladders l.csv run.csv")
    expect run.stdout == expected and run.exit_code == if named.is_empty() { 0 } else { 3 }
    expect peaks_named(run) == named and Peers.asked_at.size == requests.size
  })
}

// ## A model of confirming
// It crosses the lists of the plain report, as the chemist did by hand. Peaks and compounds are all
// near C11, so that they often match.

// Where a row is written. `unnamed` is in b.csv, which has no sample heading, and the rest in
// a.csv.
table Source    | sample: Str {
  oil           | "oil"
  named_as_file | "b.csv"
  unnamed       | "b.csv"
}

// A peak's time after its column's C11.
table Delay | time: Int {
  early     | -6
  exact     | 0
  late      | 7
  outside   | 1000
}

type PeakName = u1 | u2
type Nearby = Int where -12 <= it <= 12

data Drawn { source: Source, peak: PeakName, setup: Setup, delay: Delay }

fn Drawn.unknown(self) -> Text { "{@source.sample},{@peak.name}" }

fn Drawn.file(self) -> Str {
  if @source is :unnamed { "b.csv" } else { "a.csv" }
}

fn write_runs(rows: [Drawn]) {
  var named = "sample,column,peak,time\n", unnamed = "column,peak,time\n"
  for row in rows {
    cells = "{row.setup.name},{row.peak.name},{row.setup.c11 + row.delay.time}\n"
    if row.source is :unnamed {
      unnamed.add(cells)
    } else {
      named.add("{row.source.sample},{cells}")
    }
  }

  write_file("a.csv", named)
  write_file("b.csv", unnamed)
}

// A row of the plain report, with the row of the run that it's about.
data Listed { from: Drawn, cells: List<Text> }

fn Listed.name(self) -> Str { @cells[7] }
fn Listed.has_failed(self) -> Bool { @cells[5] == "lookup failed" }
fn Listed.distance(self) -> Int { @cells[9].replace(".", "").to_int() else panic("it has one") }

fn Listed.line(self, verdict: Str, ending: Str) -> Text {
  var cells = copy @cells
  if cells[5] == "candidate" { cells[5] = verdict }
  "{@from.source.sample},{cells.join(",")},{ending}\n"
}

// Each peak's rows start with one that has no rank, or has rank 1.
fn listed_in(report: Str, rows: [Drawn]) -> List<Listed> {
  var listed = List<Listed>(), peaks = 0
  for line in report.lines()[1..] {
    cells: List<Text> = line.split(',').map(cell => "{cell}")
    if cells[6] == "" or cells[6] == "1" { peaks += 1 }
    listed.push(Listed { from: rows[peaks - 1], cells })
  }

  listed
}

// The score in hundredths, or none if a phase lacks the name. The sum is kept as a fraction.
fn model_score(listed: [Listed], setups: [Setup], name: Str) -> Int? {
  var top = 0, bottom = 1
  for setup in setups {
    here = listed.filter(row => row.from.setup == setup and row.name() == name)
    distances = here.map(row => row.distance())
    top = top * setup.window + 100 * (try distances.min()) * bottom
    bottom *= setup.window
  }

  (2 * top + bottom * setups.size) / (2 * bottom * setups.size)
}

fn model_unknown(listed: [Listed]) -> Text {
  answered = listed.filter(row => row.cells[4] != "" and not row.has_failed())
  setups = Setup.all.filter(setup => answered.any(row => row.from.setup == setup))
  if setups.size < 2 {
    return listed.map(row => row.line("candidate", ",")).join("")
  }

  confirmed = Letter.all
    .filter_map(letter => (try model_score(listed, setups, letter.name), "{letter.name}"))
    .sorted()

  // The other rows are as they'd be without the failed ones, but nothing is confirmed (rule 10).
  if listed.any(row => row.has_failed()) {
    return listed
      .map(row => {
        matches = confirmed.any(((_, name)) => row.name() == name)
        row.line(if matches { "candidate" } else { "unconfirmed" }, ",")
      })
      .join("")
  }

  var text = ""
  for i, (score, name) in confirmed {
    ending = "{i + 1},{score / 100}.{(score % 100).zero_pad(2)}"
    for row in listed {
      if row.name() == name { text.add(row.line("confirmed", ending)) }
    }
  }

  for row in listed {
    if not confirmed.any(((_, name)) => row.name() == name) {
      text.add(row.line("unconfirmed", ","))
    }
  }

  text
}

fn repeats(row: Drawn, earlier: [Drawn]) -> Bool {
  earlier.any(other => other.unknown() == row.unknown() and other.setup.phase == row.setup.phase)
}

fn without_repeats(rows: [Drawn]) -> List<Drawn> {
  var kept = List<Drawn>()
  for row in rows {
    if not repeats(row, kept) { kept.push(row) }
  }

  kept
}

fn entries_near_c11(known: [(Setup, Letter, Nearby)]) -> List<Entry> {
  known.map(((setup, letter, step)) => Entry {
    phase: setup.phase,
    name: letter.name,
    thousandths: 1_100_000 + 1_510 * step,
  })
}

// What --confirm should print, given the plain report on `rows`.
fn crossed(report: Str, rows: [Drawn]) -> Text {
  listed = listed_in(report, rows)
  var expected = copy confirm_header
  for unknown in Set.of(rows.map(row => row.unknown())) {
    expected.add(model_unknown(listed.filter(row => row.from.unknown() == unknown)))
  }

  expected
}

test "--confirm matches the plain report, crossed by hand" (
  drawn: [Drawn; 12],
  known: [(Setup, Letter, Nearby); 12],
) {
  rows = drawn.sorted_by(row => row.source is :unnamed)
  kept = without_repeats(rows)
  with_tool(entries_near_c11(known), () => {
    write_file("l.csv", model_ladders())
    if List.filled_by(rows.size, i => repeats(rows[i], rows[..i])).find(true) is some(at) {
      write_runs(rows)
      (row, refused) = (rows[at], run_command("--confirm --ladders l.csv a.csv b.csv"))
      line = 2 + rows[..at].count(other => other.file() == row.file())
      expect refused == failure(
        1,
        "{row.file()}: line {line}: {row.peak.name} of {row.source.sample} already has a row on {row.setup.phase}",
      )
      expect Peers.asked_for.is_empty()
    }

    write_runs(kept)
    expected = crossed(run_command("--ladders l.csv a.csv b.csv").stdout, kept)
    requests = copy Peers.asked_for
    expect run_command("--confirm --ladders l.csv a.csv b.csv")
      == CommandResult { stdout: expected }
    expect Peers.asked_for == requests + requests
  })
}

test "--confirm with --keep-going matches the plain report, crossed by hand" (
  drawn: [Drawn; 12],
  known: [(Setup, Letter, Nearby); 12],
  broken: Setup,
  is_below_c11: Bool,
) {
  rows = without_repeats(drawn.sorted_by(row => row.source is :unnamed))
  with_tool(entries_near_c11(known), () => {
    hundred = if is_below_c11 { 10 } else { 11 }
    Peers.misbehave(:in_hundred(broken.phase, hundred), FakeResponse { status: 500 })
    write_file("l.csv", model_ladders())
    write_runs(rows)
    usual = run_command("--keep-going --ladders l.csv a.csv b.csv")
    requests = copy Peers.asked_for
    expect run_command("--keep-going --confirm --ladders l.csv a.csv b.csv")
      == CommandResult { ..usual, stdout: crossed(usual.stdout, rows) }
    expect Peers.asked_for == requests + requests
  })
}
