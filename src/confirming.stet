// Picks the compounds that are candidates on all of an unknown's phases, and scores them.
import ./lookup { Finding }
import ./ranking { Compound, Polarity }
import ./results { Result }
import ./retention { Hundredths, Index }
import ./unknowns { Measurement, Unknown }

// A measurement that has been looked up.
pub data Outcome { measurement: Measurement, finding: Finding }

// A failed lookup has an index but lists no compound, so its unknown has none that's confirmed.
fn Outcome.has_index(self) -> Bool { @finding is :indexed(_, _) | :lookup_failed(_) }

// The unknowns are in the order of their first outcomes.
pub fn by_unknown(outcomes: [Outcome]) -> Map<Unknown, List<Outcome>> {
  claim every outcome in outcomes { result.has(outcome.measurement.unknown) }
  claim every unknown, group in result {
    group == outcomes.filter(outcome => outcome.measurement.unknown == unknown)
  }

  outcomes.group_by(outcome => outcome.measurement.unknown)
}

// The score is a percentage: 0 for a perfect match, and 100 for the edge of every window.
pub data Confirmed { name: Text, score: Hundredths }

// Every window divides this, so a distance is a whole number of these parts of its window, and
// nothing is rounded until the score.
const parts_per_window = 6000

fn parts_of_window(distance: Index, polarity: Polarity) -> Size {
  claim result * polarity.window.units == distance.units * parts_per_window

  distance.units * (parts_per_window / polarity.window.units)
}

spec fn Outcome.lists(self, name: Str) -> Bool {
  @finding is :indexed(_, candidates) and any candidate in candidates { candidate.name == name }
}

// How far the nearest listing of `name` is, in parts of the window. It's 0 if there isn't one.
spec fn Outcome.nearest(self, name: Str) -> Int {
  :indexed(index, candidates) = @finding else return 0
  least_parts(candidates, name, index, @measurement.polarity) else 0
}

spec fn least_parts(candidates: [Compound], name: Str, index: Index, polarity: Polarity) -> Int? {
  claim (result is not none) == any candidate in candidates { candidate.name == name }

  last = try candidates.last()
  earlier = least_parts(candidates[..candidates.size - 1], name, index, polarity)
  if last.name != name { return earlier }
  parts = parts_of_window(last.distance_from(index), polarity)
  if earlier is some(least) and least < parts { least } else { parts }
}

// Returns how far each name's nearest listing is, in parts of the window.
fn Outcome.nearest_by_name(self) -> Map<Text, Size> {
  claim every name: Text { result.has(name) == @lists(name) }
  claim every name, parts in result { parts == @nearest(name) }

  var nearest = Map<Text, Size>()
  :indexed(index, candidates) = @finding else return nearest
  for at, candidate in candidates {
    invariant every name: Text {
      nearest.get(name) == least_parts(candidates[..at], name, index, @measurement.polarity)
    }

    parts = parts_of_window(candidate.distance_from(index), @measurement.polarity)
    nearest[candidate.name] = min(parts, nearest.get(candidate.name) else parts)
  }

  nearest
}

// Whether `score` is the mean of `count` distances that add up to `parts`, as a percentage of the
// window and to the nearest hundredth. A half goes up.
spec fn is_mean(score: Hundredths, parts: Int, count: Int) -> Bool {
  whole = count * parts_per_window
  (2 * score.units - 1) * whole <= 2 * 10_000 * parts < (2 * score.units + 1) * whole
}

// Returns none if one of `phases` doesn't list the name.
fn score_of(name: Str, phases: [Map<Text, Size>]) -> Hundredths? {
  require phases.size >= 1
  claim (result is not none) == every nearest in phases { nearest.has(name) }
  claim if result is some(score) {
    is_mean(score, phases.sum(nearest => nearest.get(name) else 0), phases.size)
  }

  var parts = 0
  for nearest in phases { parts += try nearest.get(name) }
  score = Hundredths.from_ratio(100 * parts, phases.size * parts_per_window, :half_up)
    else panic("a score is the mean of some percentages")
  score
}

spec fn has_two_phases(outcomes: [Outcome]) -> Bool {
  any a in outcomes {
    any b in outcomes {
      a.finding is not :outside_ladder
        and b.finding is not :outside_ladder
        and a.measurement.phase != b.measurement.phase
    }
  }
}

// Whether an unknown has an index on two or more different phases.
fn can_confirm(outcomes: [Outcome]) -> Bool {
  claim result == has_two_phases(outcomes)

  first = outcomes.first_where(outcome => outcome.has_index()) else return false
  outcomes.any(other => other.has_index() and other.measurement.phase != first.measurement.phase)
}

spec fn is_confirmed(outcomes: [Outcome], name: Str) -> Bool {
  has_two_phases(outcomes)
    and every outcome in outcomes { outcome.finding is :outside_ladder or outcome.lists(name) }
}

spec fn has_failure(outcomes: [Outcome]) -> Bool {
  any outcome in outcomes { outcome.finding is :lookup_failed(_) }
}

spec fn is_scored(outcomes: [Outcome], compound: Confirmed) -> Bool {
  indexed = outcomes.filter(outcome => outcome.has_index())
  is_mean(compound.score, indexed.sum(outcome => outcome.nearest(compound.name)), indexed.size)
}

// Takes the outcomes of one unknown, and returns its confirmed compounds, best first.
pub fn confirm(outcomes: [Outcome]) -> List<Confirmed> {
  claim every compound in result {
    is_confirmed(outcomes, compound.name) and is_scored(outcomes, compound)
  }

  claim every name: Text {
    if is_confirmed(outcomes, name) {
      any compound in result { compound.name == name }
    }
  }

  // Nothing is confirmed while one of the unknown's phases is unchecked.
  claim if has_failure(outcomes) { result.is_empty() }

  claim every i in 0..result.size {
    every j in i + 1..result.size {
      (a, b) = (result[i], result[j])
      a.name != b.name and (a.score < b.score or (a.score == b.score and a.name < b.name))
    }
  }

  if not can_confirm(outcomes) { return [] }

  indexed = outcomes.filter(outcome => outcome.has_index())
  phases = indexed.map(outcome => outcome.nearest_by_name())
  prove every name: Text {
    is_confirmed(outcomes, name) == every nearest in phases { nearest.has(name) }
  }

  names = phases[0].keys()
  var confirmed = List<Confirmed>()
  for at, name in names {
    invariant every compound in confirmed {
      names[..at].has(compound.name)
        and is_confirmed(outcomes, compound.name)
        and is_scored(outcomes, compound)
    }

    invariant every done in names[..at] {
      if is_confirmed(outcomes, done) {
        any compound in confirmed { compound.name == done }
      }
    }

    invariant every i in 0..confirmed.size {
      every j in i + 1..confirmed.size { confirmed[i].name != confirmed[j].name }
    }

    if score_of(name, phases) is some(score) {
      prove phases.sum(nearest => nearest.get(name) else 0)
        == indexed.sum(outcome => outcome.nearest(name))
      confirmed.push(Confirmed { name, score })
    }
  }

  confirmed.sort_by(compound => (compound.score, compound.name[..]))
  confirmed
}

// Whether the outcome's candidates were picked from `known`, as `lookup.identify` claims.
spec fn Outcome.is_from(self, known: [Compound]) -> Bool {
  if @finding is :indexed(index, candidates) {
    ranking.is_selection(candidates, known, index, @measurement.polarity)
  } else {
    true
  }
}

spec fn Outcome.has_in_window(self, known: [Compound], name: Str) -> Bool {
  @finding is :indexed(index, _) and any compound in known {
    compound.name == name and compound.is_in_window(index, @measurement.polarity)
  }
}

// If `known[i]` is all that the server knows of outcome i's phase, a compound is confirmed exactly
// when two or more phases gave an index, and it was found within the window on every one of them.
pub proof fn confirmed_when_in_every_window(
  outcomes: [Outcome],
  known: [List<Compound>],
  name: Text,
) {
  require known.size == outcomes.size, every i, outcome in outcomes { outcome.is_from(known[i]) }
  claim confirm(outcomes).any(compound => compound.name == name)
    == (has_two_phases(outcomes) and every i, outcome in outcomes {
      outcome.finding is :outside_ladder or outcome.has_in_window(known[i], name)
    })

  prove every i, outcome in outcomes {
    outcome.lists(name) == outcome.has_in_window(known[i], name)
  }
}

// Whether the server answered for one of the phases, and the compound isn't a candidate there.
spec fn is_ruled_out(outcomes: [Outcome], name: Str) -> Bool {
  any outcome in outcomes {
    outcome.finding is :indexed(_, _) and not outcome.lists(name)
  }
}

// Returns the candidates that the unknown's failed lookups would have settled.
fn undecided_names(outcomes: [Outcome]) -> Set<Text> {
  claim every name: Text {
    result.has(name)
      == (has_failure(outcomes)
        and (any outcome in outcomes { outcome.lists(name) })
        and not is_ruled_out(outcomes, name))
  }

  if not outcomes.any(outcome => outcome.finding is :lookup_failed(_)) { return Set() }

  answered = outcomes.filter(outcome => outcome.finding is :indexed(_, _))
  phases = answered.map(outcome => outcome.nearest_by_name())
  first = phases.first() else return Set()
  Set.of(first.keys().filter(name => phases.all(nearest => nearest.has(name))))
}

// A row of the report on one unknown. `outcome_at` is its outcome's position among the unknown's,
// and `row_at` its own among that outcome's rows.
pub data Row { outcome_at: Int, row_at: Int, result: Result }

// Confirmed compounds come first, by their numbers.
fn Row.sort_key(self) -> (Bool, Int, Int, Int) {
  if @result is :confirmed(overall, _) {
    (false, overall, @outcome_at, @row_at)
  } else {
    (true, 0, @outcome_at, @row_at)
  }
}

spec fn Row.is_before(self, other: Row) -> Bool {
  was_before =
    @outcome_at < other.outcome_at or (@outcome_at == other.outcome_at and @row_at < other.row_at)
  match (@result, other.result) {
    (:confirmed(a, _), :confirmed(b, _)) => a < b or (a == b and was_before)
    (:confirmed(_, _), _) => true
    (_, :confirmed(_, _)) => false
    else => was_before
  }
}

// Whether this is a row of one of `outcomes`. If its candidate is one of `confirmed`, it has that
// compound's number and score.
spec fn Row.is_true_to(self, outcomes: [Outcome], confirmed: [Confirmed]) -> Bool {
  outcome = outcomes.get(@outcome_at) else return false
  match outcome.finding {
    :outside_ladder => @row_at == 0 and @result is :outside_ladder
    :lookup_failed(_) => @row_at == 0 and @result is :lookup_failed
    :indexed(_, []) => @row_at == 0 and @result is :no_candidates
    :indexed(_, candidates) => candidates.get(@row_at) is some(candidate) and match @result {
      :confirmed(overall, score) => confirmed.get(overall - 1) is some(compound)
        and compound.name == candidate.name
        and compound.score == score
      :unconfirmed | :candidate => (@result is :unconfirmed)
          == (has_two_phases(outcomes) and is_ruled_out(outcomes, candidate.name))
        and every compound in confirmed { compound.name != candidate.name }
      :outside_ladder | :lookup_failed | :no_candidates => false
    }
  }
}

fn positions_by_name(confirmed: [Confirmed]) -> Map<Text, Size> {
  claim every compound in confirmed { result.has(compound.name) }
  claim every name, i in result { i < confirmed.size and confirmed[i].name == name }

  var positions = Map<Text, Size>()
  for i, compound in confirmed { positions[compound.name] = i }
  positions
}

// Returns the rows in the order that they have without `--confirm`.
fn unsorted_rows(outcomes: [Outcome], confirmed: [Confirmed]) -> List<Row> {
  proved require every name: Text {
    if is_confirmed(outcomes, name) {
      any compound in confirmed { compound.name == name }
    }
  }

  claim every row in result { row.is_true_to(outcomes, confirmed) }
  claim has_each_row_once(result, outcomes)

  positions = positions_by_name(confirmed)
  undecided = undecided_names(outcomes)
  otherwise: Result = if can_confirm(outcomes) { :unconfirmed } else { :candidate }
  var rows = List<Row>()
  for i, outcome in outcomes {
    for position in 0..outcome.finding.row_count() {
      invariant every row in rows {
        row.is_true_to(outcomes, confirmed)
          and (row.outcome_at < i or (row.outcome_at == i and row.row_at < position))
      }

      invariant has_each_row_once(rows, outcomes[..i])
      invariant every done in 0..position { times_listed(rows, i, done) == 1 }

      said: Result = match outcome.finding {
        :outside_ladder | :lookup_failed(_) | :indexed(_, []) =>
          results.plain_result(outcome.finding)
        :indexed(_, candidates) => if positions.get(candidates[position].name) is some(at) {
          :confirmed(at + 1, confirmed[at].score)
        } else if undecided.has(candidates[position].name) {
          :candidate
        } else {
          otherwise
        }
      }

      rows.push(Row { outcome_at: i, row_at: position, result: said })
    }
  }

  rows
}

spec fn times_listed(rows: [Row], outcome_at: Int, row_at: Int) -> Int {
  rows.count(row => row.outcome_at == outcome_at and row.row_at == row_at)
}

spec fn has_each_row_once(rows: [Row], outcomes: [Outcome]) -> Bool {
  every i, outcome in outcomes {
    every position in 0..outcome.finding.row_count() { times_listed(rows, i, position) == 1 }
  }
}

// Takes the outcomes of one unknown, and returns all their rows in the report's order.
pub fn rows_of(outcomes: [Outcome]) -> List<Row> {
  // No row is lost or repeated, and none is invented.
  claim has_each_row_once(result, outcomes)
  claim every row in result { row.is_true_to(outcomes, confirm(outcomes)) }

  claim every i in 1..result.size { not result[i].is_before(result[i - 1]) }

  var rows = unsorted_rows(outcomes, confirm(outcomes))
  rows.sort_by(row => row.sort_key())
  rows
}
