const ladders = """
  column,phase,polarity,carbons,time
  A,DB-5,nonpolar,10,6
  A,DB-5,nonpolar,11,8
  B,WAX,polar,10,2
  B,WAX,polar,14,6
  D,DB-5,nonpolar,10,5
  D,DB-5,nonpolar,11,7
  """

const plain = "column,peak,time\n"
const sampled = "sample,column,peak,time\n"

// Each file is its name and its text.
fn read(files: [(Str, Str)]) -> List<Measurement> {
  columns = inputs.read_columns(ladders)
  runs = files.map(((name, text)) => Run {
    name,
    peaks: inputs.read_peaks(text, columns, with_samples: true),
  })

  measurements_of(runs, columns)
}

fn place_of_repeat(files: [(Str, Str)]) -> Text? {
  first_repeat(read(files)).map(repeat => "{repeat.run}:{repeat.peak.line}")
}

test "a row's sample is its cell, or else its file's name" {
  found = read([("a.csv", sampled + "oil,A,u1,7\nb.csv,A,u1,7\n"), ("b.csv", plain + "B,u1,3\n")])
  expect found.map(measurement => measurement.unknown.sample) == ["oil", "b.csv", "b.csv"]
  expect found.map(measurement => measurement.phase) == ["DB-5", "DB-5", "WAX"]
  expect found[0].unknown != found[1].unknown and found[1].unknown == found[2].unknown
}

test "an unknown can't be on a phase twice, even on another column or outside the ladder" {
  row = each("A,u1,7", "D,u1,6", "A,u1,99")
  expect place_of_repeat([("r.csv", plain + "A,u1,7\nB,u1,3\n{row}\nB,u1,4\n")]) == "r.csv:4"
  expect place_of_repeat([("a.csv", sampled + "oil,A,u1,7\n"), ("b.csv", sampled + "oil,{row}\n")])
    == "b.csv:2"
}

test "another phase, sample or peak isn't a repeat, however alike the names are" {
  row = each("oil,B,u1,3", "Oil,A,u1,7", "oil,A,U1,7", "oilu,A,1,7")
  expect place_of_repeat([("r.csv", sampled + "oil,A,u1,7\n{row}\n")]) is none
  expect place_of_repeat([("a.csv", plain + "A,u1,7\n"), ("./a.csv", plain + "A,u1,7\n")]) is none
}
