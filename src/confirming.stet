// Picks the compounds that are candidates on all of an unknown's phases, and scores them.
import ./lookup { Finding }
import ./ranking { Compound, Polarity }
import ./results { Result }
import ./retention { Hundredths, Index }
import ./unknowns { Measurement, Unknown }

// A measurement that has been looked up.
pub data Outcome { measurement: Measurement, finding: Finding }

fn Outcome.has_index(self) -> Bool { @finding is :indexed(_, _) | :lookup_failed(_) }

fn Outcome.was_answered(self) -> Bool { @finding is :indexed(_, _) }

// The unknowns are in the order of their first outcomes.
pub fn by_unknown(outcomes: [Outcome]) -> Map<Unknown, List<Outcome>> {
  claim every outcome in outcomes { result.has(outcome.measurement.unknown) }
  claim every unknown, group in result {
    group == outcomes.filter(outcome => outcome.measurement.unknown == unknown)
  }

  outcomes.group_by(outcome => outcome.measurement.unknown)
}

// A compound that's a candidate on every phase that was answered. Its score is a percentage: 0 for
// a perfect match, and 100 for the edge of every window.
pub data Match { name: Text, score: Hundredths }

// Every window divides this, so a distance is a whole number of these parts of its window, and
// nothing is rounded until the score.
const parts_per_window = 6000

fn parts_of_window(distance: Index, polarity: Polarity) -> Size {
  claim result * polarity.window.units == distance.units * parts_per_window

  distance.units * (parts_per_window / polarity.window.units)
}

spec fn Outcome.lists(self, name: Str) -> Bool {
  @finding is :indexed(_, candidates) and any candidate in candidates { candidate.name == name }
}

// How far the nearest listing of `name` is, in parts of the window. It's 0 if there isn't one.
spec fn Outcome.nearest(self, name: Str) -> Int {
  :indexed(index, candidates) = @finding else return 0
  least_parts(candidates, name, index, @measurement.polarity) else 0
}

spec fn least_parts(candidates: [Compound], name: Str, index: Index, polarity: Polarity) -> Int? {
  claim (result is not none) == any candidate in candidates { candidate.name == name }

  last = try candidates.last()
  earlier = least_parts(candidates[..candidates.size - 1], name, index, polarity)
  if last.name != name { return earlier }
  parts = parts_of_window(last.distance_from(index), polarity)
  if earlier is some(least) and least < parts { least } else { parts }
}

// Returns how far each name's nearest listing is, in parts of the window.
fn Outcome.nearest_by_name(self) -> Map<Text, Size> {
  claim every name: Text { result.has(name) == @lists(name) }
  claim every name, parts in result { parts == @nearest(name) }

  var nearest = Map<Text, Size>()
  :indexed(index, candidates) = @finding else return nearest
  for at, candidate in candidates {
    invariant every name: Text {
      nearest.get(name) == least_parts(candidates[..at], name, index, @measurement.polarity)
    }

    parts = parts_of_window(candidate.distance_from(index), @measurement.polarity)
    nearest[candidate.name] = min(parts, nearest.get(candidate.name) else parts)
  }

  nearest
}

// Whether `score` is the mean of `count` distances that add up to `parts`, as a percentage of the
// window and to the nearest hundredth. A half goes up.
spec fn is_mean(score: Hundredths, parts: Int, count: Int) -> Bool {
  whole = count * parts_per_window
  (2 * score.units - 1) * whole <= 2 * 10_000 * parts < (2 * score.units + 1) * whole
}

// Returns none if one of `phases` doesn't list the name.
fn score_of(name: Str, phases: [Map<Text, Size>]) -> Hundredths? {
  require phases.size >= 1
  claim (result is not none) == every nearest in phases { nearest.has(name) }
  claim if result is some(score) {
    is_mean(score, phases.sum(nearest => nearest.get(name) else 0), phases.size)
  }

  var parts = 0
  for nearest in phases { parts += try nearest.get(name) }
  score = Hundredths.from_ratio(100 * parts, phases.size * parts_per_window, :half_up)
    else panic("a score is the mean of some percentages")
  score
}

// Whether the server answered for one of the phases, and the compound isn't a candidate there.
spec fn is_ruled_out(outcomes: [Outcome], name: Str) -> Bool {
  any outcome in outcomes {
    outcome.finding is :indexed(_, _) and not outcome.lists(name)
  }
}

spec fn is_match(outcomes: [Outcome], name: Str) -> Bool {
  (any outcome in outcomes { outcome.lists(name) }) and not is_ruled_out(outcomes, name)
}

spec fn is_scored(outcomes: [Outcome], compound: Match) -> Bool {
  answered = outcomes.filter(outcome => outcome.was_answered())
  is_mean(compound.score, answered.sum(outcome => outcome.nearest(compound.name)), answered.size)
}

// Takes the outcomes of one unknown, and returns its matches, best first.
pub fn matches_of(outcomes: [Outcome]) -> List<Match> {
  claim every compound in result {
    is_match(outcomes, compound.name) and is_scored(outcomes, compound)
  }

  claim every name: Text {
    if is_match(outcomes, name) {
      any compound in result { compound.name == name }
    }
  }

  claim every i in 0..result.size {
    every j in i + 1..result.size {
      (a, b) = (result[i], result[j])
      a.name != b.name and (a.score < b.score or (a.score == b.score and a.name < b.name))
    }
  }

  answered = outcomes.filter(outcome => outcome.was_answered())
  if answered.is_empty() { return [] }

  phases = answered.map(outcome => outcome.nearest_by_name())

  // So the first phase has every match, and `score_of` picks them out.
  prove every name: Text {
    is_match(outcomes, name) == every nearest in phases { nearest.has(name) }
  }

  names = phases[0].keys()
  var matches = List<Match>()
  for at, name in names {
    invariant every compound in matches {
      names[..at].has(compound.name)
        and is_match(outcomes, compound.name)
        and is_scored(outcomes, compound)
    }

    invariant every i in 0..matches.size {
      every j in i + 1..matches.size { matches[i].name != matches[j].name }
    }

    if score_of(name, phases) is some(score) {
      prove phases.sum(nearest => nearest.get(name) else 0)
        == answered.sum(outcome => outcome.nearest(name))
      matches.push(Match { name, score })
    }
  }

  matches.sort_by(compound => (compound.score, compound.name[..]))
  matches
}

spec fn has_two_phases(outcomes: [Outcome]) -> Bool {
  any a in outcomes {
    any b in outcomes {
      a.finding is not :outside_ladder
        and b.finding is not :outside_ladder
        and a.measurement.phase != b.measurement.phase
    }
  }
}

// Whether an unknown has an index on two or more different phases.
fn can_confirm(outcomes: [Outcome]) -> Bool {
  claim result == has_two_phases(outcomes)

  first = outcomes.first_where(outcome => outcome.has_index()) else return false
  outcomes.any(other => other.has_index() and other.measurement.phase != first.measurement.phase)
}

spec fn is_confirmed(outcomes: [Outcome], name: Str) -> Bool {
  has_two_phases(outcomes)
    and every outcome in outcomes { outcome.finding is :outside_ladder or outcome.lists(name) }
}

spec fn has_failure(outcomes: [Outcome]) -> Bool {
  any outcome in outcomes { outcome.finding is :lookup_failed(_) }
}

// Whether `said` is the right result for the candidate `name`, if `matches` are the unknown's.
spec fn is_result_for(said: Result, name: Str, outcomes: [Outcome], matches: [Match]) -> Bool {
  match said {
    :confirmed(overall, score) => is_confirmed(outcomes, name)
      and matches.get(overall - 1) is some(compound)
      and compound.name == name
      and compound.score == score
    :unconfirmed => has_two_phases(outcomes) and is_ruled_out(outcomes, name)
    :candidate => not is_confirmed(outcomes, name)
      and not (has_two_phases(outcomes) and is_ruled_out(outcomes, name))
    :outside_ladder | :lookup_failed | :no_candidates => false
  }
}

// Crosses an unknown's lists, and returns the result for each of its matches. Any other candidate
// has been ruled out. Returns none if there aren't two phases to cross.
pub fn cross(outcomes: [Outcome]) -> Map<Text, Result>? {
  claim (result is not none) == has_two_phases(outcomes)
  claim if result is some(by_name) {
    (every name: Text { by_name.has(name) == is_match(outcomes, name) })
      and every name, said in by_name { is_result_for(said, name, outcomes, matches_of(outcomes)) }
  }

  // Nothing is confirmed while one of the unknown's phases is unchecked.
  claim if has_failure(outcomes) and result is some(by_name) {
    every _, said in by_name { said is not :confirmed(_, _) }
  }

  if not can_confirm(outcomes) { return none }

  is_unchecked = outcomes.any(outcome => outcome.finding is :lookup_failed(_))
  var by_name = Map<Text, Result>()
  for at, compound in matches_of(outcomes) {
    by_name[compound.name] = if is_unchecked {
      :candidate
    } else {
      :confirmed(at + 1, compound.score)
    }
  }

  by_name
}

// Whether the outcome's candidates were picked from `known`, as `lookup.identify` claims.
spec fn Outcome.is_from(self, known: [Compound]) -> Bool {
  if @finding is :indexed(index, candidates) {
    ranking.is_selection(candidates, known, index, @measurement.polarity)
  } else {
    true
  }
}

spec fn Outcome.has_in_window(self, known: [Compound], name: Str) -> Bool {
  @finding is :indexed(index, _) and any compound in known {
    compound.name == name and compound.is_in_window(index, @measurement.polarity)
  }
}

// If `known[i]` is all that the server knows of outcome i's phase, a compound is confirmed exactly
// when two or more phases gave an index, and it was found within the window on every one of them.
pub proof fn confirmed_when_in_every_window(
  outcomes: [Outcome],
  known: [List<Compound>],
  name: Text,
) {
  require known.size == outcomes.size, every i, outcome in outcomes { outcome.is_from(known[i]) }
  claim (cross(outcomes) is some(by_name) and by_name.get(name) is some(:confirmed(_, _)))
    == (has_two_phases(outcomes) and every i, outcome in outcomes {
      outcome.finding is :outside_ladder or outcome.has_in_window(known[i], name)
    })

  prove every i, outcome in outcomes {
    outcome.lists(name) == outcome.has_in_window(known[i], name)
  }
}

// A row of the report on one unknown. `outcome_at` is its outcome's position among the unknown's,
// and `row_at` its own among that outcome's rows.
pub data Row { outcome_at: Int, row_at: Int, result: Result }

// Confirmed compounds come first, by their numbers.
fn Row.sort_key(self) -> (Bool, Int, Int, Int) {
  if @result is :confirmed(overall, _) {
    (false, overall, @outcome_at, @row_at)
  } else {
    (true, 0, @outcome_at, @row_at)
  }
}

spec fn Row.is_before(self, other: Row) -> Bool {
  was_before =
    @outcome_at < other.outcome_at or (@outcome_at == other.outcome_at and @row_at < other.row_at)
  match (@result, other.result) {
    (:confirmed(a, _), :confirmed(b, _)) => a < b or (a == b and was_before)
    (:confirmed(_, _), _) => true
    (_, :confirmed(_, _)) => false
    else => was_before
  }
}

// Whether this is a row of one of `outcomes`, with the right result.
spec fn Row.is_true_to(self, outcomes: [Outcome], matches: [Match]) -> Bool {
  outcome = outcomes.get(@outcome_at) else return false
  match outcome.finding {
    :outside_ladder => @row_at == 0 and @result is :outside_ladder
    :lookup_failed(_) => @row_at == 0 and @result is :lookup_failed
    :indexed(_, []) => @row_at == 0 and @result is :no_candidates
    :indexed(_, candidates) => candidates.get(@row_at) is some(candidate)
      and is_result_for(@result, candidate.name, outcomes, matches)
  }
}

// `crossed` is what `cross` returned for the finding's unknown.
fn result_of(finding: Finding, row_at: Int, crossed: Map<Text, Result>?) -> Result {
  if crossed is some(by_name) and finding is :indexed(_, candidates) and not candidates.is_empty() {
    by_name.get(candidates[row_at].name) else :unconfirmed
  } else {
    results.plain_result(finding)
  }
}

// Returns the rows in the order that they have without `--confirm`.
fn unsorted_rows(outcomes: [Outcome]) -> List<Row> {
  claim every row in result { row.is_true_to(outcomes, matches_of(outcomes)) }
  claim has_each_row_once(result, outcomes)

  crossed = cross(outcomes)
  var rows = List<Row>()
  for outcome_at, outcome in outcomes {
    for row_at in 0..outcome.finding.row_count() {
      invariant every row in rows {
        row.is_true_to(outcomes, matches_of(outcomes))
          and (row.outcome_at < outcome_at
            or (row.outcome_at == outcome_at and row.row_at < row_at))
      }

      invariant has_each_row_once(rows, outcomes[..outcome_at])
      invariant every done in 0..row_at { times_listed(rows, outcome_at, done) == 1 }

      rows.push(Row { outcome_at, row_at, result: result_of(outcome.finding, row_at, crossed) })
    }
  }

  rows
}

spec fn times_listed(rows: [Row], outcome_at: Int, row_at: Int) -> Int {
  rows.count(row => row.outcome_at == outcome_at and row.row_at == row_at)
}

spec fn has_each_row_once(rows: [Row], outcomes: [Outcome]) -> Bool {
  every i, outcome in outcomes {
    every position in 0..outcome.finding.row_count() { times_listed(rows, i, position) == 1 }
  }
}

// Takes the outcomes of one unknown, and returns all their rows in the report's order.
pub fn rows_of(outcomes: [Outcome]) -> List<Row> {
  // No row is lost or repeated, and none is invented.
  claim has_each_row_once(result, outcomes)
  claim every row in result { row.is_true_to(outcomes, matches_of(outcomes)) }

  claim every i in 1..result.size { not result[i].is_before(result[i - 1]) }

  var rows = unsorted_rows(outcomes)
  rows.sort_by(row => row.sort_key())
  rows
}
