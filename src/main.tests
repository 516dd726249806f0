// What the tests in scenes/ share. They run the real main against a fake reference server, on a
// simulated network and clock, and are filed by subject.
import server/scenarios { CommandResult, Peers, peer_address, run_command, write_file }
import ./scenes/fake_server { Entry, Library }

with scenarios, Peers = Library {}

// Columns A and D share a phase.
pub const ladders = """
  column,phase,polarity,carbons,time
  A,DB-5,nonpolar,10,6
  A,DB-5,nonpolar,11,8
  A,DB-5,nonpolar,12,10
  B,WAX,polar,10,2
  B,WAX,polar,14,6
  C,DB-17,midpolar,10,1
  C,DB-17,midpolar,12,3
  D,DB-5,nonpolar,10,5
  D,DB-5,nonpolar,11,7

  """

pub const usual_entries: List<Entry> = [
  Entry("DB-5", "Limonene", 1030),
  Entry("DB-5", "Camphor", 1145),
  Entry("WAX", "Limonene", 1198),
]

// A second candidate for the peak at limonene's index, which only DB-5 lists.
pub const with_cineole: List<Entry> = usual_entries + [Entry("DB-5", "Cineole", 1032)]

// Runs `scene` with `ladders` in l.csv, and with a server that knows `entries`. Until a test writes
// another, r.csv has a peak at limonene's index and one at camphor's.
pub fn with_tool(entries: [Entry] = usual_entries, scene: fn()) {
  Peers.serve(copy entries)
  scenarios.run(
    main,
    autostart: false,
    settings: ["REFERENCE_URL={peer_address("reference")}"],
    files: [("l.csv", ladders), ("r.csv", "column,peak,time\nA,u1,6.6\nA,u2,8.9\n")],
    scene,
  )
}

// The three usual command lines.
pub const plain = "--ladders l.csv r.csv"
pub const confirm = "--confirm {plain}"
pub const keep_going = "--keep-going {plain}"

// Writes r.csv, and runs the command.
pub fn run_on(run_file: Str, arguments: Str = plain) -> CommandResult {
  write_file("r.csv", run_file)
  run_command(arguments)
}

pub const run_header = "column,peak,time\n"
pub const header = "run,peak,phase,time,index,result,rank,candidate,reference,distance\n"

pub const confirm_header =
  "sample,run,peak,phase,time,index,result,rank,candidate,reference,distance,overall,score\n"

// The rows for the usual r.csv.
pub const limonene_row = "r.csv,u1,DB-5,6.6,1030.00,candidate,1,Limonene,1030.00,0.00\n"
pub const camphor_row = "r.csv,u2,DB-5,8.9,1145.00,candidate,1,Camphor,1145.00,0.00\n"

pub fn failure(exit_code: u8, message: Str) -> CommandResult {
  CommandResult { exit_code, stderr: "peak-lookup: {message}\n" }
}

// A refusal is one message, with no report, before any request.
pub fn expect_refusal(run: CommandResult, exit_code: u8, message: Str) {
  expect run == failure(exit_code, message)
  expect Peers.asked_at.is_empty()
}

// The peak that each of a command's messages names.
pub fn peaks_named(run: CommandResult) -> List<Text> {
  run.stderr.lines().map(line => "{line.trim_prefix("peak-lookup: can't look up ").cut(' ').0}")
}
