// The help, and the command lines and settings that are refused.
import server/scenarios { CommandResult, Peers, run_command, write_file }
import ../main { confirm, expect_refusal, keep_going, ladders, plain, run_header, with_tool }
import ./fake_server { Library }

with scenarios, Peers = Library {}

test "--help prints the whole usage" {
  with_tool(() => {
    expect run_command("--help") == CommandResult {
      stdout: """
        usage: peak-lookup [options] RUN...
        Lists candidate compounds for each peak of each RUN, a CSV file with the header column,peak,time.
        With --confirm, rows with the same sample and peak are one unknown. A row's sample is under the
        heading sample, or is its file's name if there's no such heading.
        Set REFERENCE_URL to the address of the reference index server.
          --ladders FILE  the alkanes, as CSV with the header column,phase,polarity,carbons,time (required)
          --rate N        the most requests to send in a second (1 to 1000000) (5 by default)
          --confirm       confirm and score the compounds that match an unknown on all its phases
          --keep-going    report a failed lookup as "lookup failed" and go on, but still exit with 3
          -h, --help

        """,
    }
  })
}

const bad_rate = "--rate must be 1 to 1000000 (see --help)"

test "a bad command line is refused, whichever flags it has" {
  flag = each("", " --confirm", " --keep-going")
  (arguments, message) = each(
    ("r.csv", "--ladders is needed (see --help)"),
    ("--ladders l.csv", "too few arguments for RUN...: expected at least 1 (see --help)"),
    ("--ladders l.csv r.csv --rate 0", bad_rate),
    ("--rate 1000001 --ladders l.csv r.csv", bad_rate),
    ("--window 5 --ladders l.csv r.csv", "unknown option --window (see --help)"),
  )
  with_tool(
    () => expect_refusal(run_command("{each("", "REFERENCE_URL= ")}{arguments}{flag}"), 2, message)
  )
}

test "a missing or bad REFERENCE_URL is refused" {
  arguments = each(plain, confirm, keep_going)
  with_tool(() => {
    expect_refusal(run_command("REFERENCE_URL= {arguments}"), 2, "REFERENCE_URL isn't set")
    expect_refusal(
      run_command("REFERENCE_URL=ftp://x {arguments}"),
      2,
      "REFERENCE_URL has to be an http:// or https:// address in ASCII, with no spaces (write %20), user name, fragment or port 0",
    )
  })
}

test "an option that's given twice is refused, before any file or setting is read" {
  (arguments, option) = each(
    ("--ladders l.csv --ladders other.csv r.csv", "--ladders"),
    ("--ladders=l.csv r.csv --ladders l.csv", "--ladders"),
    ("--ladders missing.csv --ladders l.csv r.csv", "--ladders"),
    ("--ladders l.csv --ladders missing.csv missing.csv", "--ladders"),
    ("--rate 1 --ladders l.csv --rate 100 r.csv", "--rate"),
    ("--rate=5 --rate=5 --ladders l.csv r.csv", "--rate"),
    ("--confirm --ladders l.csv --confirm r.csv", "--confirm"),
    ("--confirm --confirm --ladders l.csv -- r.csv", "--confirm"),
    ("--keep-going --ladders l.csv --keep-going r.csv", "--keep-going"),
    ("--confirm --keep-going --ladders l.csv --confirm r.csv", "--confirm"),
    ("--keep-going --keep-going --confirm --confirm --ladders l.csv r.csv", "--confirm"),
  )
  with_tool(() => {
    write_file("other.csv", ladders.replace(",6\n", ",5.4\n"))
    run = run_command(each("", "REFERENCE_URL= ") + arguments)
    expect_refusal(run, 2, "{option} was given twice (see --help)")
  })
}

test "a run may have a flag's name, after --" {
  flag = each("--confirm", "--keep-going")
  arguments = "{flag} --ladders l.csv -- {flag}"
  with_tool(() => {
    write_file(flag, run_header + "A,u1,6.6\n")
    expect_refusal(run_command("REFERENCE_URL= {arguments}"), 2, "REFERENCE_URL isn't set")
    expect run_command(arguments).exit_code == 0
  })
}

test "a bad option or setting is reported before a bad file" {
  (name, text) = each(
    ("r.csv", "column,peak,time,Sample Name\nA,u1,6.6,oil\nB,u1,4.06,soil\n"),
    ("r.csv", "column,peak,time,note\nA,u1,6.6,\"\nA,u2,8.9,\"\n"),
    ("l.csv", "column,phase,polarity,carbons,time,note\nA,x,polar,10,6,\"\nA,x,polar,11,8,\"\n"),
  )
  arguments = each(plain, confirm, keep_going)
  with_tool(() => {
    write_file(name, text)
    expect run_command(confirm).exit_code == 1
    expect_refusal(run_command("REFERENCE_URL= {arguments}"), 2, "REFERENCE_URL isn't set")
    expect_refusal(run_command("--rate 0 {arguments}"), 2, bad_rate)
    expect_refusal(run_command("{confirm} --confirm"), 2, "--confirm was given twice (see --help)")
  })
}
