import ./inputs { Peak }

fn outcome_of(phase: Str, polarity: Polarity, finding: Finding) -> Outcome {
  unknown = Unknown { sample: "oil", peak: "u1" }
  peak = Peak { name: "u1", column: "A", time: 5, line: 2 }
  Outcome { measurement: Measurement { unknown, run: "r.csv", peak, phase, polarity }, finding }
}

// A peak at 1000, on a phase that's named for its polarity and on which the server knows `entries`.
fn at_1000(polarity: Polarity, entries: [(Str, Index)]) -> Outcome {
  compounds = entries.map(((name, index)) => Compound { name, index })
  outcome_of(polarity.name, polarity, :indexed(1000, ranking.rank(compounds, 1000, polarity)))
}

fn outside() -> Outcome { outcome_of("other", :midpolar, :outside_ladder) }

// The confirmed compounds, by their numbers.
fn scores(outcomes: [Outcome]) -> List<Text> {
  var found = List<Text>()
  for name, result in cross(outcomes) else Map() {
    if result is :confirmed(overall, score) {
      found.push("{name} {score}")
      expect overall == found.size
    }
  }

  found
}

test "a compound has to be a candidate on every phase, under the same name" {
  first = at_1000(:nonpolar, [("a", 1000), ("b", 1000), ("c", 1000), ("d\n", 1000), ("e", 1011)])
  second = at_1000(:polar, [("a", 1000), ("b", 1000), ("C", 1000), ("d\t", 1000), ("e", 1011)])
  expect scores([first, second]) == ["a 0.00", "b 0.00"]
  expect scores([first, second, at_1000(:midpolar, [("b", 1000)])]) == ["b 0.00"]
  expect scores([first, second, at_1000(:midpolar, [])]).is_empty()
}

test "it takes two indices, and a measurement outside its ladder takes no part" {
  twice = at_1000(:nonpolar, [("a", 1001), ("a", 999)])
  expect scores([]).is_empty() and scores([twice]).is_empty()
  expect scores([outside(), twice]).is_empty()
  expect scores([outside(), twice, at_1000(:polar, [("a", 1009)])]) == ["a 20.00"]
}

test "the edge of every window scores 100" {
  expect scores(Polarity.all.map(polarity => at_1000(polarity, [("a", 1000 + polarity.window)])))
    == ["a 100.00"]
}

test "a score is rounded once, and a half goes up" {
  // 0.05% and 0% give 0.025.
  expect scores([at_1000(:midpolar, [("a", 1000.01)]), at_1000(:polar, [("a", 1000)])])
    == ["a 0.03"]

  // 0% and 0.0667% give 0.0333, where rounding each of them first would give 0.04.
  expect scores([at_1000(:midpolar, [("a", 1000)]), at_1000(:polar, [("a", 1000.02)])])
    == ["a 0.03"]
}

test "a compound's nearest listing counts" {
  expect scores([
    at_1000(:nonpolar, [("a", 992), ("a", 1002)]),
    at_1000(:polar, [("a", 997), ("a", 1030)]),
  ]) == ["a 15.00"]
}

test "compounds are ordered by printed score, and then by name" {
  // Before they're rounded, a's score is 0.0333, and b's and Z's are 0.025.
  expect scores([
    at_1000(:midpolar, [("a", 1000), ("b", 1000.01), ("Z", 999.99), ("z", 1000)]),
    at_1000(:polar, [("a", 1000.02), ("b", 1000), ("Z", 1000), ("z", 1000)]),
  ]) == ["z 0.00", "Z 0.03", "a 0.03", "b 0.03"]
}

fn described_rows(outcomes: [Outcome]) -> List<(Int, Int, Result)> {
  rows_of(outcomes).map(row => (row.outcome_at, row.row_at, row.result))
}

test "each confirmed compound has all its rows together, and the rest keep their order" {
  expect described_rows([
    at_1000(:nonpolar, [("only here", 1000), ("b", 1001), ("a", 1002), ("b", 1003)]),
    outside(),
    at_1000(:polar, [("a", 1000), ("only there", 1001), ("b", 1015)]),
  ])
    == [
      (0, 2, :confirmed(1, 10)),
      (2, 0, :confirmed(1, 10)),
      (0, 1, :confirmed(2, 30)),
      (0, 3, :confirmed(2, 30)),
      (2, 2, :confirmed(2, 30)),
      (0, 0, :unconfirmed),
      (1, 0, :outside_ladder),
      (2, 1, :unconfirmed),
    ]
}

test "a candidate is only unconfirmed if there's a second index, even one with no candidates" {
  first = at_1000(:nonpolar, [("a", 1000)])
  expect described_rows([first, outside()]) == [(0, 0, :candidate), (1, 0, :outside_ladder)]
  expect described_rows([first, at_1000(:polar, [])])
    == [(0, 0, :unconfirmed), (1, 0, :no_candidates)]
}

fn failed() -> Outcome { outcome_of("down", :midpolar, :lookup_failed(1000)) }

test "a failed lookup leaves a compound a candidate, unless another phase rules it out" {
  first = at_1000(:nonpolar, [("only here", 1000), ("a", 1001)])
  second = at_1000(:polar, [("a", 1000), ("only there", 1001)])
  expect scores([failed(), first, second]).is_empty()
  expect described_rows([first, failed(), second]) == [
    (0, 0, :unconfirmed),
    (0, 1, :candidate),
    (1, 0, :lookup_failed),
    (2, 0, :candidate),
    (2, 1, :unconfirmed),
  ]
}

test "a failed lookup isn't taken for a second phase with no candidates" {
  first = at_1000(:nonpolar, [("a", 1000)])
  expect described_rows([failed()]) == [(0, 0, :lookup_failed)]
  expect described_rows([failed(), first]) == [(0, 0, :lookup_failed), (1, 0, :candidate)]
  expect described_rows([failed(), first, at_1000(:polar, [])])
    == [(0, 0, :lookup_failed), (1, 0, :unconfirmed), (2, 0, :no_candidates)]
}
