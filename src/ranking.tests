import random

fn compounds_of(entries: [(Str, Index)]) -> List<Compound> {
  entries.map(((name, index)) => Compound { name, index })
}

test "the window includes its edges, and widens with polarity" {
  (polarity, window) = each<(Polarity, Index)>((:nonpolar, 10), (:midpolar, 20), (:polar, 30))
  compounds = compounds_of([
    ("too low", 999.99 - window),
    ("low", 1000 - window),
    ("high", 1000 + window),
    ("too high", 1000.01 + window),
  ])
  expect rank(compounds, 1000, polarity).map(compound => compound.name) == ["high", "low"]
}

test "candidates are ordered by distance, then name, then index" {
  compounds = compounds_of([("b", 1002), ("b", 998), ("a", 1005), ("z", 999), ("a", 1002)])
  expect rank(compounds, 1000, :nonpolar)
    == compounds_of([("z", 999), ("a", 1002), ("b", 998), ("b", 1002), ("a", 1005)])
}

test "capitals come before small letters" {
  compounds = compounds_of([("alpha-Pinene", 1000), ("Camphene", 1000)])
  expect rank(compounds, 1000, :polar)[0].name == "Camphene"
}

test "no compounds give no candidates" { expect rank([], 1000, :polar).is_empty() }

// Names and indices are drawn from small sets, so that there are many ties.
test "the order that compounds arrive in doesn't matter" (draws: List<(u8, u8)>, seed: u64) {
  compounds = draws.map(((name, offset)) => Compound {
    name: "compound {name % 3}",
    index: Index.units(98_500 + 500 * (Int(offset) % 7)),
  })

  var shuffled = copy compounds, rng = random.new(seed)
  rng.shuffle(edit shuffled)
  expect rank(shuffled, 1000, :nonpolar) == rank(compounds, 1000, :nonpolar)
}
