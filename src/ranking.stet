// Picks the reference compounds that agree with a peak's index, and ranks them.
import ./retention { Index }

// `window` is how far a reference index may be from a peak's, on either side. Indices vary more
// between laboratories on a polar phase.
pub table Polarity | window: Index {
  nonpolar         | 10
  midpolar         | 20
  polar            | 30
}

// A compound, with its reference index on one phase.
pub data Compound { name: Text, index: Index }

pub fn Compound.distance_from(self, index: Index) -> Index {
  claim result.units == (@index.units - index.units).abs()

  if @index >= index { @index - index } else { index - @index }
}

pub spec fn Compound.is_in_window(self, index: Index, polarity: Polarity) -> Bool {
  (@index.units - index.units).abs() <= polarity.window.units
}

// Each compound in the window is a candidate just as many times as it's given, and no other is.
pub spec fn is_selection(
  candidates: [Compound],
  compounds: [Compound],
  index: Index,
  polarity: Polarity,
) -> Bool {
  every compound: Compound {
    candidates.count_of(compound)
      == if compound.is_in_window(index, polarity) { compounds.count_of(compound) } else { 0 }
  }
}

// Nearest first, and then by name. A name that's listed on both sides has its lower index first.
pub spec fn is_ranked(candidates: [Compound], index: Index) -> Bool {
  every i in 1..candidates.size {
    (a, b) = (candidates[i - 1], candidates[i])
    (to_a, to_b) = ((a.index.units - index.units).abs(), (b.index.units - index.units).abs())
    to_a < to_b or (to_a == to_b and (a.name < b.name or (a.name == b.name and a.index <= b.index)))
  }
}

// Returns the candidates for a peak at `index`, best first.
pub fn rank(compounds: [Compound], index: Index, polarity: Polarity) -> List<Compound> {
  claim every candidate in result {
    candidate.is_in_window(index, polarity) and compounds.has(candidate)
  }

  claim every compound in compounds {
    if compound.is_in_window(index, polarity) { result.has(compound) }
  }

  claim is_selection(result, compounds, index, polarity)
  claim is_ranked(result, index)

  var candidates = compounds.filter(compound => compound.distance_from(index) <= polarity.window)
  candidates.sort_by(compound => (compound.distance_from(index), compound.name[..], compound.index))
  candidates
}

// The server may list its compounds in any order, and the candidates are the same.
pub proof fn order_of_arrival_is_ignored(
  a: [Compound],
  b: [Compound],
  index: Index,
  polarity: Polarity,
) {
  require is_permutation(a, b)
  claim rank(a, index, polarity) == rank(b, index, polarity)
}
