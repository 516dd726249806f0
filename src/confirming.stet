// Picks the compounds that are candidates on all of an unknown's phases, and scores them.
import ./lookup { Finding }
import ./ranking { Compound, Polarity }
import ./retention { Hundredths, Index }
import ./unknowns { Measurement }

// A measurement that has been looked up.
pub data Outcome { measurement: Measurement, finding: Finding }

// The score is a percentage: 0 for a perfect match, and 100 for the edge of every window.
pub data Confirmed { name: Text, score: Hundredths }

// Every window divides this, so a distance is a whole number of these parts of its window, and
// nothing is rounded until the score.
const parts_per_window = 6000

fn parts_of_window(distance: Index, polarity: Polarity) -> Int {
  distance.units * (parts_per_window / polarity.window.units)
}

// Returns how far each name's nearest listing is from `index`, in parts of the window.
fn nearest_by_name(candidates: [Compound], index: Index, polarity: Polarity) -> Map<Text, Int> {
  var nearest = Map<Text, Int>()
  for candidate in candidates {
    parts = parts_of_window(candidate.distance_from(index), polarity)
    nearest[candidate.name] = min(parts, nearest.get(candidate.name) else parts)
  }

  nearest
}

// The mean of distances on `count` phases that add up to `parts`, as a percentage of the window.
fn score_of(parts: Int, count: Int) -> Hundredths {
  Hundredths.from_ratio(100 * parts, count * parts_per_window, :half_up)
    else panic("a score is the mean of some percentages")
}

// Whether two or more of an unknown's measurements have an index.
pub fn can_confirm(outcomes: [Outcome]) -> Bool {
  outcomes.count(outcome => outcome.finding is :indexed(_, _)) >= 2
}

// Takes the outcomes of one unknown, and returns its confirmed compounds, best first.
pub fn confirm(outcomes: [Outcome]) -> List<Confirmed> {
  if not can_confirm(outcomes) { return [] }

  phases = outcomes.filter_map(outcome => match outcome.finding {
    :outside_ladder => none
    :indexed(index, candidates) => nearest_by_name(candidates, index, outcome.measurement.polarity)
  })

  var confirmed = List<Confirmed>()
  for name, _ in phases[0] {
    if phases.all(nearest => nearest.has(name)) {
      score = score_of(phases.sum(nearest => nearest[name]), phases.size)
      confirmed.push(Confirmed { name, score })
    }
  }

  confirmed.sort_by(compound => (compound.score, compound.name[..]))
  confirmed
}

// What confirming says of a row. It's `untested` if the row has no candidate, or the unknown has
// fewer than two indices.
pub type Standing = confirmed(overall: Int, score: Hundredths) | unconfirmed | untested

// Row number `position` of an unknown's outcome number `outcome`. Both count from 0.
pub data Row { outcome: Int, position: Int, standing: Standing }

// Confirmed compounds come first, by their numbers.
fn Row.sort_key(self) -> (Bool, Int, Int, Int) {
  match @standing {
    :confirmed(overall, _) => (false, overall, @outcome, @position)
    :unconfirmed | :untested => (true, 0, @outcome, @position)
  }
}

fn standings_by_name(confirmed: [Confirmed]) -> Map<Text, Standing> {
  var standings = Map<Text, Standing>()
  for i, compound in confirmed { standings[compound.name] = :confirmed(i + 1, compound.score) }
  standings
}

// Takes the outcomes of one unknown, and returns all their rows in the report's order.
pub fn rows_of(outcomes: [Outcome]) -> List<Row> {
  standings = standings_by_name(confirm(outcomes))
  otherwise: Standing = if can_confirm(outcomes) { :unconfirmed } else { :untested }
  var rows = List<Row>()
  for i, outcome in outcomes {
    for position in 0..outcome.finding.row_count() {
      standing: Standing = match outcome.finding {
        :outside_ladder | :indexed(_, []) => :untested
        :indexed(_, candidates) => standings.get(candidates[position].name) else otherwise
      }

      rows.push(Row { outcome: i, position, standing })
    }
  }

  rows.sort_by(row => row.sort_key())
  rows
}
