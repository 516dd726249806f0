// What the command does when a lookup fails. confirm.tests has the cases for --confirm.
import server/scenarios { CommandResult, FakeResponse, Peers, run_command, set_peer, write_file }
import ../main {
  failure, header, keep_going, ladders, peaks_named, plain, run_header, with_cineole, with_tool,
}
import ./fake_server { Library }

with scenarios, Peers = Library {}

const not_known = "the server doesn't know that phase, or its URL is wrong (404)"

// ## The first failure ends the command

test "a lookup that fails prints no report, even of the earlier peaks" {
  with_tool(() => {
    write_file("l.csv", ladders.replace("WAX", "WAXX"))
    write_file("b.csv", run_header + "B,u1,2.5\n")
    expect run_command("{plain} b.csv")
      == failure(3, "can't look up u1 of b.csv on WAXX: {not_known}")
  })
}

test "a partial or unfinished reply fails the lookup at once" {
  status = each(206, 202, 203)
  compounds = each("", `{"name":"Limonene","index":1030}`)
  with_tool(() => {
    body = `{"phase":"DB-5","compounds":[` + compounds + "]\}"
    Peers.misbehave(:all, FakeResponse { status, body })
    run = run_command(plain)
    expect run.exit_code == 3 and run.stdout == "" and run.stderr.contains("{status}")
    expect Peers.asked_at.size == 1
  })
}

test "a redirect says to check REFERENCE_URL" {
  with_tool(() => {
    Peers.misbehave(:all, FakeResponse { status: 301, body: "" })
    run = run_command(plain)
    expect run.exit_code == 3 and run.stdout == "" and Peers.asked_at.size == 1
    expect run.stderr.contains("301") and run.stderr.contains("REFERENCE_URL")
    expect not run.stderr.contains("max_redirects")
  })
}

test "a null list of compounds is said not to be in README.md's form" {
  with_tool(() => {
    Peers.misbehave(:all, FakeResponse { body: `{"phase":"DB-5","compounds":null}` })
    run = run_command(plain)
    expect run.exit_code == 3 and run.stdout == ""
    expect run.stderr.contains("README.md") and not run.stderr.contains("default")
  })
}

// ## With --keep-going

const two_ranges = run_header + "A,u1,6.6\nA,u2,8.9\nA,u3,7.3\n"

test "--keep-going reports the other peaks if the server doesn't know a phase" {
  with_tool(with_cineole, () => {
    Peers.misbehave(:on_phase("DB-17"), FakeResponse { status: 404 })
    write_file("r.csv", run_header + "C,u1,2.1\nA,u2,6.6\nC,u3,9\nC,u4,2.5\nA,u5,7.3\n")
    stopped = failure(3, "can't look up u1 of r.csv on DB-17: {not_known}")
    rows = """
      r.csv,u1,DB-17,2.1,1110.00,lookup failed,,,,
      r.csv,u2,DB-5,6.6,1030.00,candidate,1,Limonene,1030.00,0.00
      r.csv,u2,DB-5,6.6,1030.00,candidate,2,Cineole,1032.00,2.00
      r.csv,u3,DB-17,9,,outside ladder,,,,
      r.csv,u4,DB-17,2.5,1150.00,lookup failed,,,,
      r.csv,u5,DB-5,7.3,1065.00,no candidates,,,,

      """
    expect run_command(keep_going) == CommandResult { ..stopped, stdout: header + rows }
    expect Peers.asked_at.size == 2

    expect run_command(plain) == stopped
    expect Peers.asked_at.size == 3
  })
}

test "a range that fails isn't asked for again, but the phase's other ranges are asked for" {
  with_tool(with_cineole, () => {
    write_file("r.csv", two_ranges)
    Peers.answer_first(List.filled(3, FakeResponse { status: 503 }))
    run = run_command(keep_going)
    expect run.stdout == header + """
      r.csv,u1,DB-5,6.6,1030.00,lookup failed,,,,
      r.csv,u2,DB-5,8.9,1145.00,candidate,1,Camphor,1145.00,0.00
      r.csv,u3,DB-5,7.3,1065.00,lookup failed,,,,

      """
    expect run.exit_code == 3 and peaks_named(run) == ["u1"] and Peers.asked_at.size == 4
  })
}

test "a request that's answered at its third try hasn't failed" {
  with_tool(with_cineole, () => {
    write_file("r.csv", two_ranges)
    usual = run_command(plain).stdout
    Peers.answer_first(List.filled(2, FakeResponse { status: 503 }))
    expect usual.lines().size == 5 and run_command(keep_going) == CommandResult { stdout: usual }
  })
}

test "with no server, each peak is still reported with its index" {
  with_tool(with_cineole, () => {
    write_file("r.csv", two_ranges)
    set_peer("reference", :down)
    run = run_command(keep_going)
    expect run.stdout == header + """
      r.csv,u1,DB-5,6.6,1030.00,lookup failed,,,,
      r.csv,u2,DB-5,8.9,1145.00,lookup failed,,,,
      r.csv,u3,DB-5,7.3,1065.00,lookup failed,,,,

      """
    expect run.exit_code == 3 and peaks_named(run) == ["u1", "u2"]
  })
}

test "whatever fails, each peak has its usual rows or says that its lookup failed" {
  with_tool(with_cineole, () => {
    write_file("r.csv", run_header + "A,u1,8.9\nB,u2,4.06\nA,u3,7.3\nA,u4,9.9\n")
    usual = run_command(keep_going).stdout.lines().map(line => "{line}")
    set_peer("reference", :flaky(60))
    asked = Peers.asked_at.size
    run = simulate(() => run_command(keep_going))

    // A file that can't be read still ends the command, before any request.
    if ["l.csv", "r.csv"].any(file => run.stderr.starts_with("peak-lookup: \"{file}\": ")) {
      expect run.exit_code == 1 and run.stdout == "" and Peers.asked_at.size == asked
      return
    }

    // The simulation may end the command by SIGKILL or SIGTERM, before or after it has printed.
    is_killed = run.exit_code is 137 | 143
    if is_killed and run.stdout == "" { return }

    // It may also lose the output, and then the last message says so.
    lost = "peak-lookup: couldn't write the report to standard output\n"
    is_lost = run.stderr.ends_with(lost)
    named = peaks_named(CommandResult { stderr: run.stderr.trim_suffix(lost) })

    // Each peak has one row, and u4 shares u1's request.
    failed = if named.has("u1") { named + ["u4"] } else { copy named }
    expected = usual.map(line => {
      cells: List<Text> = line.split(',').map(cell => "{cell}")
      if failed.has(cells[1]) { "{cells[..5].join(",")},lookup failed,,,,\n" } else { "{line}\n" }
    })

    expect run.stdout == expected.join("")
    if not is_killed {
      expect run.exit_code == if is_lost { 101 } else if named.is_empty() { 0 } else { 3 }
    }

    expect named == ["u1", "u2", "u3"].map(name => "{name}").filter(name => named.has(name))
  })
}
