// Turns a retention time into a retention index, by a ladder of n-alkanes.

pub type Hundredths = Decimal(2)
pub type Millionths = Decimal(6)

// These ranges are far past any real run, and keep the arithmetic exact. A time can be in any unit.
pub type Time = Millionths where 0 <= it <= 1_000_000_000
pub type Carbons = Int where 1 <= it <= 1000
pub type Index = Hundredths where 0 <= it <= 100_000

// Rounds a number to a Time, or returns none if it's out of range.
pub fn nearest_time(number: F64) -> Time? { Time.of(try Millionths.from_float(number, :half_up)) }

// Rounds a number to an Index, or returns none if it's out of range.
pub fn nearest_index(number: F64) -> Index? {
  Index.of(try Hundredths.from_float(number, :half_up))
}

pub data Alkane { carbons: Carbons, time: Time }

// By definition, an n-alkane's index is 100 for each of its carbons.
pub fn Alkane.index(self) -> Index {
  claim result.units == @carbons * 10_000

  Index.units(@carbons * 10_000)
}

// The alkanes of one column, lightest first. Carbon numbers may be skipped.
pub type Ladder { pub readonly alkanes: List<Alkane> }
  claim @alkanes.size >= 2
  claim every i in 0..@alkanes.size {
    every j in i + 1..@alkanes.size {
      @alkanes[i].carbons < @alkanes[j].carbons and @alkanes[i].time < @alkanes[j].time
    }
  }

pub type BadLadder =
  | too_short
  | repeated(Carbons)
  | out_of_order(lighter: Carbons, heavier: Carbons)

pub BadLadder is Shown {
  fn text(self) -> LogLine {
    match self {
      :too_short => "a ladder needs at least two alkanes"
      :repeated(carbons) => "C{carbons} is listed twice"
      :out_of_order(lighter, heavier) => "C{heavier} has to elute after C{lighter}"
    }
  }
}

// One of the two is both lighter and earlier than the other.
spec fn elute_in_order(a: Alkane, b: Alkane) -> Bool {
  (a.carbons < b.carbons and a.time < b.time) or (b.carbons < a.carbons and b.time < a.time)
}

// Whether these alkanes, which may be listed in any order, make a ladder.
pub spec fn is_ladder(alkanes: [Alkane]) -> Bool {
  alkanes.size >= 2 and every i in 0..alkanes.size {
    every j in i + 1..alkanes.size { elute_in_order(alkanes[i], alkanes[j]) }
  }
}

// Takes the alkanes in any order.
pub fn Ladder.new(unsorted: [Alkane]) -> Ladder {
  claim succeeds == is_ladder(unsorted)
  claim if succeeds { is_permutation(result.alkanes, unsorted) }

  if unsorted.size < 2 { fail BadLadder.too_short }

  alkanes = unsorted.sorted_by(alkane => alkane.carbons)

  // Sorting doesn't change whether they make a ladder.
  proof permutation_all_pairs(alkanes, unsorted, (a, b) => elute_in_order(a, b))

  for i in 1..alkanes.size {
    (lighter, heavier) = (alkanes[i - 1], alkanes[i])
    if lighter.carbons == heavier.carbons { fail BadLadder.repeated(lighter.carbons) }
    if lighter.time >= heavier.time {
      fail BadLadder.out_of_order(lighter.carbons, heavier.carbons)
    }
  }

  Ladder { alkanes }
}

// Whether a time is neither before all of the alkanes nor after them all.
pub spec fn Ladder.covers(self, time: Time) -> Bool {
  (any alkane in @alkanes { alkane.time <= time })
    and (any alkane in @alkanes { time <= alkane.time })
}

// Whether `index` is the mean of two alkanes' indices, each weighted by how near it is to `time`,
// to the nearest hundredth. A half goes up.
spec fn is_linear_index(index: Index, before: Alkane, after: Alkane, time: Time) -> Bool {
  (since, until) = (time.units - before.time.units, after.time.units - time.units)
  weighted = 10_000 * (before.carbons * until + after.carbons * since)
  (2 * index.units - 1) * (since + until) <= 2 * weighted < (2 * index.units + 1) * (since + until)
}

// Returns the index of a peak at this time, or none if it's outside the ladder.
pub fn Ladder.index_at(self, time: Time) -> Index? {
  claim (result is not none) == @covers(time)

  // A peak is never placed on the wrong side of an alkane, so it's between the two that bracket it.
  claim if result is some(index) {
    every alkane in @alkanes {
      (if alkane.time <= time { alkane.index() <= index })
        and (if time <= alkane.time { index <= alkane.index() })
    }
  }

  claim if result is some(index) {
    every i in 1..@alkanes.size {
      (before, after) = (@alkanes[i - 1], @alkanes[i])
      if before.time <= time <= after.time { is_linear_index(index, before, after, time) }
    }
  }

  if time < @alkanes[0].time { return none }

  before = try @alkanes[1..].find_where(alkane => time <= alkane.time)
  interpolate(@alkanes[before], @alkanes[before + 1], time)
}

// Two peaks never swap places: the later one doesn't get the lower index.
pub proof fn indices_keep_the_order_of_elution(ladder: Ladder, earlier: Time, later: Time) {
  require earlier <= later
  claim if ladder.index_at(earlier) is some(low) and ladder.index_at(later) is some(high) {
    low <= high
  }
}

// The linear index of van den Dool and Kratz, to the nearest hundredth.
fn interpolate(before: Alkane, after: Alkane, time: Time) -> Index {
  require before.carbons < after.carbons, before.time < after.time
  require before.time <= time <= after.time
  claim is_linear_index(result, before, after, time)
  claim before.index() <= result <= after.index()
  claim if time == before.time { result == before.index() }
  claim if time == after.time { result == after.index() }

  (elapsed, gap) = (time.units - before.time.units, after.time.units - before.time.units)
  rise = (after.index().units - before.index().units).mul_div(elapsed, gap, :half_up) else never
  Index.units(before.index().units + rise)
}
