// The report with --confirm.
import server/scenarios { CommandResult, FakeResponse, Peers, run_command, set_peer, write_file }
import ../main {
  confirm, confirm_header, keep_going, peaks_named, plain, run_header, run_on, usual_entries,
  with_cineole, with_tool,
}
import ./fake_server { Entry, Library }

with scenarios, Peers = Library {}

const on_three_phases: List<Entry> = [
  Entry("DB-5", "Cymene", 1025),
  Entry("DB-5", "Limonene", 1030),
  Entry("DB-5", "Cineole", 1032),
  Entry("WAX", "Myrcene", 1180),
  Entry("WAX", "Limonene", 1198),
  Entry("WAX", "Cineole", 1211),
  Entry("WAX", "Cymene", 1270),
  Entry("DB-17", "Cineole", 1120),
]

const two_samples = "--confirm --ladders l.csv a.csv b.csv"

fn write_two_samples() {
  write_file("a.csv", "sample,column,peak,time\noil,A,u1,6.6\noil,A,u2,7.3\n")
  write_file("b.csv", "sample,column,peak,time\nmint,B,u1,4.7\noil,B,u1,4.06\n")
}

fn confirm_report(rows: Str) -> CommandResult {
  CommandResult { stdout: "{confirm_header}{rows}\n" }
}

test "--confirm pairs a sample's peaks across files, with no extra request" {
  with_tool(on_three_phases, () => {
    write_two_samples()
    expect run_command(two_samples) == confirm_report("""
      oil,a.csv,u1,DB-5,6.6,1030.00,confirmed,1,Limonene,1030.00,0.00,1,13.33
      oil,b.csv,u1,WAX,4.06,1206.00,confirmed,2,Limonene,1198.00,8.00,1,13.33
      oil,a.csv,u1,DB-5,6.6,1030.00,confirmed,2,Cineole,1032.00,2.00,2,18.33
      oil,b.csv,u1,WAX,4.06,1206.00,confirmed,1,Cineole,1211.00,5.00,2,18.33
      oil,a.csv,u1,DB-5,6.6,1030.00,unconfirmed,3,Cymene,1025.00,5.00,,
      oil,b.csv,u1,WAX,4.06,1206.00,unconfirmed,3,Myrcene,1180.00,26.00,,
      oil,a.csv,u2,DB-5,7.3,1065.00,no candidates,,,,,,
      mint,b.csv,u1,WAX,4.7,1270.00,candidate,1,Cymene,1270.00,0.00,,
      """)
    expect Peers.asked_at.size == 2
  })
}

test "beside the heading sample, others may have that word in them" {
  with_tool(() => {
    run = run_on("column,peak,time,Sample,sample type\nA,u1,6.6,oil,x\nB,u1,4.06,soil,x\n", confirm)
    expect run == confirm_report("""
      oil,r.csv,u1,DB-5,6.6,1030.00,candidate,1,Limonene,1030.00,0.00,,
      soil,r.csv,u1,WAX,4.06,1206.00,candidate,1,Limonene,1198.00,8.00,,
      """)
  })
}

const mixed_unknowns = "column,peak,time\nA,u1,6.6\nA,u2,8.9\nB,u1,4.06\n"

const cineole_at_the_edges: List<Entry> =
  usual_entries + [Entry("DB-5", "Cineole", 1040), Entry("WAX", "Cineole", 1236)]

test "unknowns whose rows are mixed are looked up in the file's order, and reported together" {
  with_tool(cineole_at_the_edges, () => {
    expect run_on(mixed_unknowns, confirm) == confirm_report("""
      r.csv,r.csv,u1,DB-5,6.6,1030.00,confirmed,1,Limonene,1030.00,0.00,1,13.33
      r.csv,r.csv,u1,WAX,4.06,1206.00,confirmed,1,Limonene,1198.00,8.00,1,13.33
      r.csv,r.csv,u1,DB-5,6.6,1030.00,confirmed,2,Cineole,1040.00,10.00,2,100.00
      r.csv,r.csv,u1,WAX,4.06,1206.00,confirmed,2,Cineole,1236.00,30.00,2,100.00
      r.csv,r.csv,u2,DB-5,8.9,1145.00,candidate,1,Camphor,1145.00,0.00,,
      """)
    requests: List<Text> = ["DB-5 989 to 1110", "DB-5 1089 to 1210", "WAX 1169 to 1330"]
    expect Peers.asked_for == requests
    expect run_command(plain).exit_code == 0
    expect Peers.asked_for == requests + requests
  })
}

test "a compound has to be on all three phases to be confirmed" {
  with_tool(on_three_phases, () => {
    expect run_on(run_header + "B,u1,4.06\nC,u1,2.1\nA,u1,6.6\n", confirm) == confirm_report("""
      r.csv,r.csv,u1,WAX,4.06,1206.00,confirmed,1,Cineole,1211.00,5.00,1,28.89
      r.csv,r.csv,u1,DB-17,2.1,1110.00,confirmed,1,Cineole,1120.00,10.00,1,28.89
      r.csv,r.csv,u1,DB-5,6.6,1030.00,confirmed,2,Cineole,1032.00,2.00,1,28.89
      r.csv,r.csv,u1,WAX,4.06,1206.00,unconfirmed,2,Limonene,1198.00,8.00,,
      r.csv,r.csv,u1,WAX,4.06,1206.00,unconfirmed,3,Myrcene,1180.00,26.00,,
      r.csv,r.csv,u1,DB-5,6.6,1030.00,unconfirmed,1,Limonene,1030.00,0.00,,
      r.csv,r.csv,u1,DB-5,6.6,1030.00,unconfirmed,3,Cymene,1025.00,5.00,,
      """)
  })
}

test "a phase with no candidates leaves all the others unconfirmed" {
  with_tool(on_three_phases, () => {
    expect run_on(run_header + "B,u1,4.06\nC,u1,1.1\nA,u1,6.6\n", confirm) == confirm_report("""
      r.csv,r.csv,u1,WAX,4.06,1206.00,unconfirmed,1,Cineole,1211.00,5.00,,
      r.csv,r.csv,u1,WAX,4.06,1206.00,unconfirmed,2,Limonene,1198.00,8.00,,
      r.csv,r.csv,u1,WAX,4.06,1206.00,unconfirmed,3,Myrcene,1180.00,26.00,,
      r.csv,r.csv,u1,DB-17,1.1,1010.00,no candidates,,,,,,
      r.csv,r.csv,u1,DB-5,6.6,1030.00,unconfirmed,1,Limonene,1030.00,0.00,,
      r.csv,r.csv,u1,DB-5,6.6,1030.00,unconfirmed,2,Cineole,1032.00,2.00,,
      r.csv,r.csv,u1,DB-5,6.6,1030.00,unconfirmed,3,Cymene,1025.00,5.00,,
      """)
  })
}

test "a measurement outside its ladder keeps its row, but takes no part in confirming" {
  with_tool(on_three_phases, () => {
    expect run_on(run_header + "B,u1,4.06\nC,u1,9\nA,u1,6.6\n", confirm) == confirm_report("""
      r.csv,r.csv,u1,WAX,4.06,1206.00,confirmed,2,Limonene,1198.00,8.00,1,13.33
      r.csv,r.csv,u1,DB-5,6.6,1030.00,confirmed,1,Limonene,1030.00,0.00,1,13.33
      r.csv,r.csv,u1,WAX,4.06,1206.00,confirmed,1,Cineole,1211.00,5.00,2,18.33
      r.csv,r.csv,u1,DB-5,6.6,1030.00,confirmed,2,Cineole,1032.00,2.00,2,18.33
      r.csv,r.csv,u1,WAX,4.06,1206.00,unconfirmed,3,Myrcene,1180.00,26.00,,
      r.csv,r.csv,u1,DB-17,9,,outside ladder,,,,,,
      r.csv,r.csv,u1,DB-5,6.6,1030.00,unconfirmed,3,Cymene,1025.00,5.00,,
      """)
  })
}

test "a tie goes by name, a repeated listing is kept, and two spellings don't match" {
  entries = [
    Entry("DB-5", "Y", 1030),
    Entry("DB-5", "z", 1030),
    Entry("DB-5", "X", 1031),
    Entry("DB-5", "X", 1026),
    Entry("WAX", "Y", 1206),
    Entry("WAX", "X", 1197),
    Entry("WAX", "Z", 1200),
  ]
  with_tool(entries, () => {
    expect run_on(run_header + "A,u1,6.6\nB,u1,4\n", confirm) == confirm_report("""
      r.csv,r.csv,u1,DB-5,6.6,1030.00,confirmed,3,X,1031.00,1.00,1,10.00
      r.csv,r.csv,u1,DB-5,6.6,1030.00,confirmed,4,X,1026.00,4.00,1,10.00
      r.csv,r.csv,u1,WAX,4,1200.00,confirmed,2,X,1197.00,3.00,1,10.00
      r.csv,r.csv,u1,DB-5,6.6,1030.00,confirmed,1,Y,1030.00,0.00,2,10.00
      r.csv,r.csv,u1,WAX,4,1200.00,confirmed,3,Y,1206.00,6.00,2,10.00
      r.csv,r.csv,u1,DB-5,6.6,1030.00,unconfirmed,2,z,1030.00,0.00,,
      r.csv,r.csv,u1,WAX,4,1200.00,unconfirmed,1,Z,1200.00,0.00,,
      """)
  })
}

test "names that are printed alike aren't matched, and a sample's name is made safe" {
  with_tool([Entry("DB-5", "x\u{1}", 1030), Entry("WAX", "x\u{2}", 1200)], () => {
    expect run_on(
      "sample,column,peak,time\no\u{1},A,u1,6.6\no\u{2},A,u1,20\no\u{1},B,u1,4\n=1,A,u1,20\n",
      confirm,
    ).stdout
        .replace("\u{fffd}", "?")
        .replace("\"", "")
      == confirm_header + """
        o?,r.csv,u1,DB-5,6.6,1030.00,unconfirmed,1,x?,1030.00,0.00,,
        o?,r.csv,u1,WAX,4,1200.00,unconfirmed,1,x?,1200.00,0.00,,
        o?,r.csv,u1,DB-5,20,,outside ladder,,,,,,
        '=1,r.csv,u1,DB-5,20,,outside ladder,,,,,,

        """
  })
}

// ## When a lookup fails

test "if one phase's lookup fails there's no report, even if the others agree" {
  (files, phase) = each(("a.csv b.csv", "WAX"), ("r.csv", "DB-17"))
  with_tool(on_three_phases, () => {
    write_two_samples()
    write_file("r.csv", "column,peak,time\nA,u1,6.6\nB,u1,4.06\nC,u1,2.1\n")
    Peers.misbehave(:on_phase(phase), FakeResponse { status: 500 })
    run = run_command("--confirm --ladders l.csv {files}")
    expect run.exit_code == 3 and run.stdout == ""
    expect run == run_command("--ladders l.csv {files}")
  })
}

test "whatever fails, the report of unknowns is whole or isn't printed" {
  with_tool(on_three_phases, () => {
    write_two_samples()
    whole = run_command(two_samples).stdout
    set_peer("reference", :flaky(30))
    run = simulate(() => run_command(two_samples))
    expect run.stdout == if run.exit_code == 0 { whole } else { "" }
  })
}

test "another unknown's failed lookup doesn't stop a compound from being confirmed" {
  with_tool(with_cineole, () => {
    Peers.misbehave(:on_phase("DB-17"), FakeResponse { status: 404 })
    write_file("r.csv", run_header + "C,u0,2.1\nA,u1,6.6\nB,u1,4.06\n")
    run = run_command("--confirm {keep_going}")
    expect run.stdout == confirm_header + """
      r.csv,r.csv,u0,DB-17,2.1,1110.00,lookup failed,,,,,,
      r.csv,r.csv,u1,DB-5,6.6,1030.00,confirmed,1,Limonene,1030.00,0.00,1,13.33
      r.csv,r.csv,u1,WAX,4.06,1206.00,confirmed,1,Limonene,1198.00,8.00,1,13.33
      r.csv,r.csv,u1,DB-5,6.6,1030.00,unconfirmed,2,Cineole,1032.00,2.00,,

      """
    expect run.exit_code == 3 and peaks_named(run) == ["u0"]
  })
}

test "a compound isn't confirmed while one of its own unknown's phases is unchecked" {
  with_tool(with_cineole, () => {
    Peers.misbehave(:on_phase("DB-17"), FakeResponse { status: 404 })
    write_file("r.csv", run_header + "A,u1,6.6\nC,u1,2.1\nB,u1,4.06\n")
    run = run_command("--confirm {keep_going}")
    expect run.stdout == confirm_header + """
      r.csv,r.csv,u1,DB-5,6.6,1030.00,candidate,1,Limonene,1030.00,0.00,,
      r.csv,r.csv,u1,DB-5,6.6,1030.00,unconfirmed,2,Cineole,1032.00,2.00,,
      r.csv,r.csv,u1,DB-17,2.1,1110.00,lookup failed,,,,,,
      r.csv,r.csv,u1,WAX,4.06,1206.00,candidate,1,Limonene,1198.00,8.00,,

      """
    expect run.exit_code == 3 and peaks_named(run) == ["u1"]
  })
}

test "messages go by the file's order, and rows by unknown" {
  with_tool(cineole_at_the_edges, () => {
    Peers.misbehave(:in_hundred("DB-5", 11), FakeResponse { status: 500 })
    Peers.misbehave(:on_phase("WAX"), FakeResponse { status: 500 })
    stopped = run_on(mixed_unknowns, confirm)
    expect stopped.exit_code == 3 and stopped.stdout == ""
    expect peaks_named(stopped) == ["u2"] and Peers.asked_at.size == 2

    run = run_command("--confirm {keep_going}")
    expect run.stdout == confirm_header + """
      r.csv,r.csv,u1,DB-5,6.6,1030.00,candidate,1,Limonene,1030.00,0.00,,
      r.csv,r.csv,u1,DB-5,6.6,1030.00,candidate,2,Cineole,1040.00,10.00,,
      r.csv,r.csv,u1,WAX,4.06,1206.00,lookup failed,,,,,,
      r.csv,r.csv,u2,DB-5,8.9,1145.00,lookup failed,,,,,,

      """
    expect run.exit_code == 3 and peaks_named(run) == ["u2", "u1"] and Peers.asked_at.size == 2 + 3
  })
}
