// The plain report.
import server/scenarios { CommandResult, Peers, run_command, set_peer, write_file }
import ../main { header, plain, run_header, run_on, with_tool }
import ./fake_server { Entry, Library }

with scenarios, Peers = Library {}

const terpenes: List<Entry> = [
  Entry("DB-5", "Limonene", 1030),
  Entry("DB-5", "1,8-Cineole", 1032),
  Entry("DB-5", "p-Cymene", 1025),
  Entry("DB-5", "Linalool", 1099),
  Entry("WAX", "alpha-Pinene", 1025),
  Entry("WAX", "Camphene", 1069),
]

// Writes two runs that take three requests, and returns the command line for them.
fn write_two_runs() -> Str {
  write_file("a.csv", run_header + "A,u1,6.62\nA,u2,7.3\nA,u3,8.04\nA,u4,20\n")
  write_file("b.csv", run_header + "B,u1,2.5\n")
  "--ladders l.csv a.csv b.csv"
}

const both_reports = """
  a.csv,u1,DB-5,6.62,1031.00,candidate,1,"1,8-Cineole",1032.00,1.00
  a.csv,u1,DB-5,6.62,1031.00,candidate,2,Limonene,1030.00,1.00
  a.csv,u1,DB-5,6.62,1031.00,candidate,3,p-Cymene,1025.00,6.00
  a.csv,u2,DB-5,7.3,1065.00,no candidates,,,,
  a.csv,u3,DB-5,8.04,1102.00,candidate,1,Linalool,1099.00,3.00
  a.csv,u4,DB-5,20,,outside ladder,,,,
  b.csv,u1,WAX,2.5,1050.00,candidate,1,Camphene,1069.00,19.00
  b.csv,u1,WAX,2.5,1050.00,candidate,2,alpha-Pinene,1025.00,25.00

  """

test "it reports each peak of each run, with a request for each phase and band" {
  with_tool(terpenes, () => {
    expect run_command(write_two_runs()) == CommandResult { stdout: header + both_reports }
    expect Peers.asked_at.size == 3
  })
}

test "two columns of one phase share a request, but each has its own ladder" {
  with_tool(terpenes, () => {
    run = run_on(run_header + "A,u1,7\nD,u2,6.98\nA,u3,5.3\nD,u4,5.3\nD,u5,7.3\n")
    expect run.stdout == header + """
      r.csv,u1,DB-5,7,1050.00,no candidates,,,,
      r.csv,u2,DB-5,6.98,1099.00,candidate,1,Linalool,1099.00,0.00
      r.csv,u3,DB-5,5.3,,outside ladder,,,,
      r.csv,u4,DB-5,5.3,1015.00,candidate,1,p-Cymene,1025.00,10.00
      r.csv,u5,DB-5,7.3,,outside ladder,,,,

      """
    expect Peers.asked_at.size == 1
  })
}

test "a compound that's rounded into the window is listed, even at the edge of a band" {
  entries = [
    Entry { phase: "DB-5", name: "too low", thousandths: 989_994 },
    Entry { phase: "DB-5", name: "low", thousandths: 989_995 },
    Entry { phase: "DB-5", name: "high", thousandths: 1_109_994 },
    Entry { phase: "DB-5", name: "too high", thousandths: 1_109_995 },
  ]
  with_tool(entries, () => {
    expect run_on(run_header + "A,u1,6\nA,u2,7.9998\n").stdout
      == header
        + "r.csv,u1,DB-5,6,1000.00,candidate,1,low,990.00,10.00\n"
        + "r.csv,u2,DB-5,7.9998,1099.99,candidate,1,high,1109.99,10.00\n"
  })
}

test "a run that's named twice is reported twice" {
  with_tool(() => {
    rows = run_command(plain).stdout.trim_prefix(header)
    expect rows.lines().size == 2
    expect run_command("{plain} r.csv") == CommandResult { stdout: header + rows + rows }
  })
}

test "a name from the server can't run in a spreadsheet or a terminal" {
  with_tool([Entry("WAX", "=1+1\u{1b}[2J\n", 1050)], () => {
    expect run_on(run_header + "B,u1,2.5\n").stdout
      == header
        + "r.csv,u1,WAX,2.5,1050.00,candidate,1,\"'=1+1\u{fffd}[2J\u{fffd}\",\"1050.00\",\"0.00\"\n"
  })
}

test "whatever fails, the report is whole or isn't printed" {
  with_tool(terpenes, () => {
    both_runs = write_two_runs()
    set_peer("reference", :flaky(30))
    run = simulate(() => run_command(both_runs))
    if run.exit_code == 0 {
      expect run.stdout == header + both_reports
    } else {
      expect run.stdout == ""
    }

    set_peer("reference", :ok)
    expect run_command(both_runs) == CommandResult { stdout: header + both_reports }
  })
}
