// What the command accepts in its files, and how it refuses the rest. src/inputs.tests has more.
import server/scenarios { CommandResult, Peers, run_command, write_file }
import ../main {
  camphor_row, confirm, expect_refusal, header, keep_going, ladders, limonene_row, plain,
  run_header, run_on, with_tool,
}
import ./fake_server { Library }

with scenarios, Peers = Library {}

const use_commas = "(cells must be separated by commas)"
const line_break = "a cell has a line break (look for a lone quote, and end lines in LF or CR LF)"
const misnamed = "isn't used, since samples go under `sample`"

test "a bad file stops it before any request, even with --keep-going" {
  arguments = each(plain, keep_going)
  with_tool(() => {
    write_file("c.csv", run_header + "Z,u1,2.5\n")
    expect_refusal(run_command("{arguments} c.csv"), 1, "c.csv: line 2: column Z has no ladder")
    expect_refusal(run_command("{arguments} d.csv"), 1, `"d.csv": no such file or folder`)
    expect_refusal(
      run_command(arguments.replace("l.csv", "c.csv")),
      1,
      "c.csv: a heading is missing: phase {use_commas}",
    )
  })
}

test "empty rows are skipped in both kinds of file, but still count as lines" {
  run_file = "column,peak,time\n,,\nA,u1,6.6\n  \n\"\", ,,,\n"
  with_tool(() => {
    write_file("l.csv", ladders.replace(",6\n", ",6\n,,,,\n"))
    expect_refusal(run_on(run_file + "A,,\n"), 1, `r.csv: "peak: can't be blank, on line 6"`)
    expect_refusal(
      run_on("column,peak,time,area\n,,,100\n"),
      1,
      `r.csv: "column: can't be blank, on line 2"`,
    )
    expect run_on(run_file) == CommandResult { stdout: header + limonene_row }
  })
}

test "a file that's separated by semicolons is told to use commas" {
  with_tool(() => {
    run = run_on("column;peak;time\nA;u1;6,6\n")
    expect_refusal(run, 1, "r.csv: a heading is missing: column {use_commas}")
  })
}

test "ditto marks are refused, and don't swallow a peak" {
  lines = ["column,peak,time,note", ",,,", `A,u1,6.6,"`, `A,u2,8.9,"`, ""]
  with_tool(() => {
    expect_refusal(run_on(lines.join(each("\n", "\r\n"))), 1, "r.csv: line 3: {line_break}")
  })
}

test "ditto marks are refused, and don't swallow an alkane" {
  with_tool(() => {
    write_file(
      "l.csv",
      """
        column,phase,polarity,carbons,time,note
        A,DB-5,nonpolar,10,6,"
        A,DB-5,nonpolar,11,8.4,"
        A,DB-5,nonpolar,12,10,
        """,
    )
    expect_refusal(run_command(plain), 1, "l.csv: line 2: {line_break}")
  })
}

test "a note on one line may have commas and quotes in it" {
  lines = ["column,peak,time,note", ",,,", `A,u1,6.6,"broad, tailing"`, `A,u2,8.9,""""`, ""]
  with_tool(() => {
    expect run_on(lines.join(each("\n", "\r\n")))
      == CommandResult { stdout: header + limonene_row + camphor_row }
  })
}

test "only --confirm refuses a repeated measurement or a bad sample" {
  (files, run_file, message) = each(
    (
      "r.csv",
      "column,peak,time\nA,u1,6.6\n,,\nD,u1,5.6\n",
      "r.csv: line 4: u1 of r.csv already has a row on DB-5",
    ),
    (
      "r.csv r.csv",
      "sample,column,peak,time\noil,A,u1,6.6\noil,A,u2,7.3\n",
      "r.csv: line 2: u1 of oil already has a row on DB-5",
    ),
    (
      "r.csv",
      "sample,column,peak,time\noil,A,u1,6.6\n,B,u1,4.06\n",
      `r.csv: "sample: can't be blank, on line 3"`,
    ),
    (
      "r.csv",
      "sample,column,peak,time,Sample\noil,A,u1,6.6,oil\n",
      `r.csv: "two columns have the same name, on line 1"`,
    ),
  )
  arguments = "{each("", "--keep-going ")}--ladders l.csv {files}"
  with_tool(() => {
    expect_refusal(run_on(run_file, "--confirm {arguments}"), 1, message)
    expect run_command(arguments).exit_code == 0
  })
}

test "only --confirm refuses a run whose samples are under another heading" {
  heading = each("Sample Name", "SAMPLE_ID", "subsample", "sample\u{a0}")
  shown = if heading is "SAMPLE_ID" | "subsample" { "{heading}" } else { "\"{heading}\"" }
  with_tool(() => {
    run = run_on("column,peak,time,{heading}\nA,u1,6.6,oil\nB,u1,4.06,soil\n", confirm)
    expect_refusal(run, 1, "r.csv: the heading {shown} {misnamed}")
    expect run_command(plain).exit_code == 0
  })
}

test "of several mistakes in a run, the header's come first and a repeated measurement last" {
  var run_file =
    "column,peak,rt,Sample Name\nA,u1,6.6,oil\nA,u1,6.7,oil\nZ,u2,7,oil\nA,u3,8,\"a\nb\"\n"
  steps: List<(Text, Text, Text)> = [
    ("a heading is missing: time {use_commas}", "rt", "time"),
    ("the heading \"Sample Name\" {misnamed}", "Sample Name", "sample"),
    ("line 5: {line_break}", "\"a\nb\"", "oil"),
    ("line 4: column Z has no ladder", "Z", "A"),
    ("line 3: u1 of oil already has a row on DB-5", "u1,6.7", "u4,6.7"),
  ]
  with_tool(() => {
    for (message, mistake, mended) in steps {
      expect_refusal(run_on(run_file, confirm), 1, "r.csv: {message}")
      run_file = run_file.replace(mistake, mended)
    }

    expect run_on(run_file, confirm).exit_code == 0
  })
}
