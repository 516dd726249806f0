const header = "column,phase,polarity,carbons,time\n"
const ladder_a = header + "A,DB-5,nonpolar,9,4\nA,DB-5,nonpolar,10,6\n"

fn ladder_problem(text: Str) -> Text {
  _ = read_columns(text) catch e { return "{e}" }
  "accepted"
}

fn peak_problem(text: Str, with_samples: Bool = false) -> Text {
  _ = read_peaks(text, read_columns(ladder_a), with_samples) catch e { return "{e}" }
  "accepted"
}

test "each column gets its own alkanes, however the rows are mixed" {
  columns = read_columns(
    header + "A,DB-5,nonpolar,10,6\nB,WAX,polar,9,1\nA,DB-5,nonpolar,9,4\nB,WAX,polar,10,5\n"
  )
  expect columns.keys() == ["A", "B"]
  expect columns["A"].phase == "DB-5" and columns["A"].polarity == :nonpolar
  expect columns["B"].phase == "WAX" and columns["B"].polarity == :polar
  expect columns["A"].ladder.index_at(5) == 950
  expect columns["B"].ladder.index_at(5) == 1000
}

test "an instrument's export is read as it is" {
  text =
    "\u{feff}Time, Area, Peak, Column\r\n 4.3333333333333335 ,81,\"u,1\", A\r\n\r\n5e0,7,u2,A\r\n"
  expect read_peaks(text, read_columns(ladder_a)) == [
    Peak { name: "u,1", column: "A", time: 4.333333, line: 2 },
    Peak { name: "u2", column: "A", time: 5, line: 4 },
  ]
}

test "a run may have no peaks, but needs its header" {
  expect peak_problem("column,peak,time\n") == "accepted"
  expect peak_problem("") == "a heading is missing: column (cells must be separated by commas)"
  expect peak_problem("column,peak,rt\n")
    == "a heading is missing: time (cells must be separated by commas)"
}

test "a mistake in the ladders is explained" {
  expect ladder_problem(ladder_a + "A,DB-1,nonpolar,11,8\n")
    == "line 4: column A already has another phase"
  expect ladder_problem(ladder_a + "B,DB-5,polar,11,8\n")
    == "line 4: phase DB-5 already has another polarity"
  expect ladder_problem(ladder_a + "A,DB-5,nonpolar,11,5\n")
    == "column A: C11 has to elute after C10"
  expect ladder_problem(ladder_a + "A,DB-5,nonpolar,10,7\n") == "column A: C10 is listed twice"
  expect ladder_problem(ladder_a + "B,WAX,polar,11,8\n")
    == "column B: a ladder needs at least two alkanes"
  expect ladder_problem(ladder_a + "B,WAX,waxy,11,8\n")
    == "polarity: must be one of the allowed values (nonpolar, midpolar, polar), on line 4"
  expect ladder_problem(ladder_a + "B,WAX,polar,0,8\n") == "carbons: must be 1 to 1000, on line 4"
  expect ladder_problem(ladder_a + "B, ,polar,11,8\n") == "phase: can't be blank, on line 4"
}

test "a mistake in a run is explained" {
  expect peak_problem("column,peak,time\nB,u1,5\n") == "line 2: column B has no ladder"
  expect peak_problem("column,peak,time\nA,u1,{each("-1", "1e10", "1e300", "NaN")}\n")
    == "line 2: the time must be 0 to 1000000000"
  expect peak_problem("column,peak,time\nA,u1,{each("soon", "\"5,5\"")}\n")
    == "time: must be a number, on line 2"
  expect peak_problem("column,peak,time\nA,u1,\n")
    == "time: is empty, but must be a number, on line 2"
  expect peak_problem("column,peak,time\nA,u1\n")
    == "a row has a different number of cells than the header, on line 2"
}

test "a damaged file is read or refused, and never panics" (position: u16, new_byte: u8?) {
  var bytes = copy ladder_a.bytes
  at = Int(position) % bytes.size
  if new_byte is some(byte) { bytes[at] = byte } else { bytes.truncate(at) }
  _ = ladder_problem(bytes.utf8_lossy())
  _ = peak_problem(bytes.utf8_lossy().replace("phase", "peak"))
}

test "a heading that isn't used may be repeated" {
  expect peak_problem("column,peak,time,Area,{each("Area", "area")}\nA,u1,5,81,7\n") == "accepted"
}

// Headings that the tool doesn't use, as they're written in a file.
table Other | heading: Str {
  area      | "Area"
  lower     | "area"
  empty     | ""
  space     | " "
  quoted    | "\"Area, %\""
  similar   | "time 2"
}

test "other headings change nothing, wherever they are" (others: List<(u8, Other)>) {
  var headings: List<Text> = ["Column", "Peak", "Time"], cells: List<Text> = ["A", "u1", "5"]
  for (position, other) in others {
    at = Int(position) % (headings.size + 1)
    headings.insert(at, other.heading)
    cells.insert(at, "7")
  }

  row = cells.join(",") + "\n"
  text = each("", "\u{feff}", "\n") + headings.join(",") + "\n" + row
  expect read_peaks(text, read_columns(ladder_a))
    == [Peak { name: "u1", column: "A", time: 5, line: text.count("\n") }]
  expect peak_problem(text + row.replace("A", "B"))
    == "line {text.count("\n") + 1}: column B has no ladder"
}

test "a heading that's used can't be repeated" {
  expect peak_problem("column,peak,time,{each("time", " Time")}\nA,u1,5,6\n")
    == "two columns have the same name, on line 1"
}

test "spaces around a quoted cell are ignored" {
  expect peak_problem("column, peak, time\nA, \"1,8-cineole?\", 5\n") == "accepted"
}

table Padding | spaces: Str {
  tight       | ""
  spaced      | " "
  wide        | " \t "
}

// How a cell is written.
data Style { before: Padding, is_quoted: Bool, after: Padding }

fn written(rows: [[Str; 3]], styles: [Style]) -> Text {
  var text = ""
  for i, row in rows {
    for j, cell in row {
      style = styles[(3 * i + j) % styles.size]
      needs_quotes = cell.has(',') or cell.has('"')
      inner = if style.is_quoted or needs_quotes {
        "\"{cell.replace("\"", "\"\"")}\""
      } else {
        cell
      }

      text.add("{style.before.spaces}{inner}{style.after.spaces}{if j < 2 { "," } else { "\n" }}")
    }
  }

  text
}

test "any cell may have spaces around it, with or without quotes" (styles: [Style; 9]) {
  start = each("", "\u{feff}")
  run = written([["column", "peak", "time"], ["A", `u, "1" ,x`, "5"], ["A", "u 2", "6"]], styles)
  expect read_peaks(start + run, read_columns(ladder_a)) == [
    Peak { name: `u, "1" ,x`, column: "A", time: 5, line: 2 },
    Peak { name: "u 2", column: "A", time: 6, line: 3 },
  ]
}

test "a stray quote is refused" {
  peak = each(`u"1`, ` "u"1`, ` "u1`, `"u" "1"`)
  expect read_peaks(
    "column,peak,time\nA,{peak},5\nA,u2,6\n",
    read_columns(ladder_a),
  ) fails csv.ParseError { line: 2, .. }
}

// The ways to write a cell that has nothing in it.
table EmptyCell | written: Str {
  bare          | ""
  spaces        | "  "
  tab           | "\t"
  quoted        | `""`
  quoted_space  | ` " " `
}

// A file of the rows `filled`, with the rows `empty` put in anywhere after the header.
fn with_empty_rows(filled: [Str], empty: [(u8, List<EmptyCell>)], ending: Str) -> Text {
  var rows = filled.map(row => "{row}")
  for (position, cells) in empty {
    rows.insert(1 + Int(position) % rows.size, cells.map(cell => cell.written).join(","))
  }

  rows.join(ending)
}

fn line_of(file: Str, row: Str) -> Int { file.cut_text(row).0.count("\n") + 1 }

test "empty rows of any width change nothing but the line numbers" (
  empty: List<(u8, List<EmptyCell>)>,
) {
  start = each("", "\u{feff}\n")
  ending = each("\n", "\r\n")
  columns = read_columns(start + with_empty_rows(ladder_a.lines(), empty, ending))
  expect columns.keys() == ["A"]
  expect columns["A"].ladder.alkanes == read_columns(ladder_a)["A"].ladder.alkanes

  filled = ["column,peak,time,note", "A,u1,5,\"one, line\"", "A,u2,6,"]
  run = start + with_empty_rows(filled, empty, ending)
  expect read_peaks(run, columns) == [
    Peak { name: "u1", column: "A", time: 5, line: line_of(run, "A,u1") },
    Peak { name: "u2", column: "A", time: 6, line: line_of(run, "A,u2") },
  ]
  expect peak_problem(run + ending + "B,u3,7,")
    == "line {run.count("\n") + 2}: column B has no ladder"
}

test "a row with anything in any one cell isn't skipped, however wide it is" {
  width = each(1..=6)
  var cells: List<Text> = List.filled(width, "")
  cells[each(0..width)] = each("A", "0", `","`, `""""`, "\"\n\"", "\u{a0}")
  row = cells.join(",")
  message = if row.has('\n') { "line ?: a cell has a line break" } else { "on line ?" }
  expect peak_problem("column,peak,time,area\n,,,\n{row}\nA,u1,5,7\n")
    .contains(message.replace("?", "3"))
  expect ladder_problem("{ladder_a},\n{row}\n").contains(message.replace("?", "5"))
}

test "a file with another separator is told to use commas, whichever cells are quoted" {
  separator = each(";", "\t")
  first = each("column", `"column"`)
  last = each("time", `"time"`)
  name = each("u1", `"1,8-cineole"`)
  run = [first, "peak", last].join(separator) + "\n" + ["A", name, "6,6"].join(separator)
  expect peak_problem(run).contains("separated by commas")

  ladders = [first, "phase", "polarity", "carbons", last].join(separator)
  expect ladder_problem(ladders).contains("separated by commas")
}

test "whichever heading is missing, it's named as a heading" {
  name = each("column", "phase", "polarity", "carbons", "time")
  expect ladder_problem(ladder_a.replace(name, "other")).contains("heading is missing: {name}")
}

fn samples_of(text: Str, with_samples: Bool = true) -> List<Name?> {
  read_peaks(text, read_columns(ladder_a), with_samples).map(peak => peak.sample)
}

test "the sample's heading may be anywhere and in any case, or be left out" {
  heading = each("sample", "SAMPLE", ` "Sample" `)
  expect samples_of("{heading},column,peak,time\n oil ,A,u1,5\n,,,\n\"a,b\",A,u1,5\n")
    == ["oil", "a,b"]
  expect samples_of("column,area,{heading},area,peak,time\nA,1,Oil,2,u1,5\n") == ["Oil"]
  expect samples_of("column,peak,time,vial\nA,u1,5,oil\n") == [none]
}

test "a blank sample is refused, but only if samples are asked for" {
  run = "sample,column,peak,time\noil,A,u1,5\n{each("", " \t", `""`, ` " " `)},A,u2,5\n"
  expect peak_problem(run, with_samples: true) == "sample: can't be blank, on line 3"
  expect samples_of(run, with_samples: false) == [none, none]
}

test "the sample's heading can't be repeated, but only if samples are asked for" {
  run = "sample,column,peak,time,{each("sample", " Sample")}\n{each("", "oil,A,u1,5,oil\n")}"
  expect peak_problem(run, with_samples: true) == "two columns have the same name, on line 1"
  expect peak_problem(run) == "accepted"
}

// A heading is a word with something on each side of it.
table Word | text: Str | is_sample: Bool {
  lower    | "sample"  | true
  capital  | "Sample"  | true
  mixed    | "sAMPLE"  | true
  short    | "sampl"   | false
  vial     | "vial"    | false
}

table Affix | text: Str {
  nothing   | ""
  space     | " "
  no_break  | "\u{a0}"
  letter    | "s"
  id        | "_ID"
}

test "two samples are never taken for one if any heading speaks of samples" (
  drawn: List<(Affix, Word, Affix)>,
) {
  // Each of these headings has oil under it in one row, and soil in the other.
  headings = drawn.map(((before, word, after)) => before.text + word.text + after.text)
  run = (headings + ["column,peak,time\n"]).join(",")
    + "{"oil,".repeat(drawn.size)}A,u1,5\n{"soil,".repeat(drawn.size)}A,u1,6\n"
  expect samples_of(run, with_samples: false) == [none, none]

  exact = drawn.count(((before, word, after)) => {
    word.is_sample and before is :nothing | :space and after is :nothing | :space
  })

  problem = peak_problem(run, with_samples: true)
  if exact > 1 {
    expect problem == "two columns have the same name, on line 1"
  } else if exact == 1 {
    expect samples_of(run) == ["oil", "soil"]
  } else if drawn.find_where(((_, word, _)) => word.is_sample) is some(first) {
    expect problem.replace("\"", "")
      == "the heading {headings[first].trim()} isn't used, since samples go under `sample`"
  } else {
    expect samples_of(run) == [none, none]
  }
}

test "a line break is refused in a cell that's used, and in a row that has nothing else" {
  row = each(`A,"u?1",5`, `"A?",u1,5`, `A,u1,"?5"`, `"?"`, `,"?",`).replace("?", each("\n", "\r"))
  expect peak_problem("column,peak,time\n\n{row}\n").starts_with("line 3: a cell has a line break")
}

test "a line break in the header isn't taken for a heading that's missing or misnamed" {
  headings = each(`column,"pe?ak",time`, `column,peak,"time?"`, `column,peak,time,"sample?name"`)
  expect peak_problem("\n{headings.replace("?", each("\n", "\r"))}\n", with_samples: true)
    .starts_with("line 2: a cell has a line break")
}

// What may be typed in a cell that isn't used.
table Note | written: Str | has_break: Bool {
  blank    | ""           | false
  word     | "broad"      | false
  quoted   | `"a, ""b"""` | false
  ditto    | `"`          | true
  spaced   | ` " `        | true
  opens    | `"broad`     | true
  lf       | "\"a\nb\""   | true
  cr       | "\"a\rb\""   | true
  cr_lf    | " \"\r\n\" " | true
  bare_cr  | "a\rb"       | true
}

// Puts one of `notes` at the start or the end of each of `rows`.
fn with_notes(rows: [Text], notes: [Note], is_first: Bool, ending: Str) -> Text {
  var text = ""
  for i, row in rows {
    note = notes[i].written
    text.add(if is_first { "{note},{row}{ending}" } else { "{row},{note}{ending}" })
  }

  text
}

test "each line of a file is a row of its own, or the first that isn't is named" (
  notes: [Note; 5],
  clean_lines: u8,
  is_first: Bool,
) {
  typed = List.filled_by(5, i => if i < clean_lines % 6 { Note.word } else { notes[i] })
  ending = each("\n", "\r\n")
  peaks = ["column,peak,time"] + List.filled_by(4, i => "A,u{i},5")
  alkanes = ["column,phase,polarity,carbons,time"] + List.filled_by(4, i => "A,x,polar,{i + 1},{i}")
  run = with_notes(peaks, typed, is_first, ending)
  ladders = with_notes(alkanes, typed, is_first, ending)
  if typed.find_where(note => note.has_break) is some(at) {
    is_unclosed =
      typed[at] is not :bare_cr and typed[at..].sum(note => note.written.count("\"")) == 1
    expected = if is_unclosed {
      "a quote isn't closed, on line {at + 1}"
    } else {
      "line {at + 1}: a cell has a line break"
    }

    expect peak_problem(run).starts_with(expected) and ladder_problem(ladders).starts_with(expected)
  } else {
    expect read_peaks(run, read_columns(ladder_a)).map(peak => peak.line) == [2, 3, 4, 5]
    expect read_columns(ladders)["A"].ladder.alkanes.size == 4
  }
}
