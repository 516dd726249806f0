fn ladder_of(rungs: [(Carbons, Time)]) -> Ladder {
  Ladder.new(rungs.map(((carbons, time)) => Alkane { carbons, time }))
}

// As a float, 1.005 is a little under the half.
test "a number is rounded as it's written, and a half goes up" {
  expect nearest_index(1.005) == 1.01 and nearest_index(1030.125) == 1030.13
  expect nearest_index(1030.1249) == 1030.12
  expect nearest_time(1.000_000_5) == 1.000_001 and nearest_time(8.000_002_5) == 8.000_003
  expect nearest_time(1.000_000_49) == 1
}

test "a range includes its ends, and nothing past them" {
  expect nearest_index(0.0) == 0 and nearest_index(100_000.0) == 100_000
  expect nearest_index(each(-0.01, 100_000.01)) is none
  expect nearest_time(0.0) == 0 and nearest_time(1e9) == 1_000_000_000
  expect nearest_time(each(-0.000_001, 1_000_000_000.000_001)) is none
}

test "an index is interpolated between the bracketing alkanes" {
  ladder = ladder_of([(9, 4), (10, 6), (11, 9)])
  expect ladder.index_at(5) == 950
  expect ladder.index_at(7) == 1033.33
  expect ladder.index_at(8) == 1066.67
  expect ladder.index_at(4.0001) == 900.01  // A half is rounded up.
}

test "a peak at an alkane's time has its index, even at the ladder's ends" {
  ladder = ladder_of([(9, 4), (10, 6), (11, 9)])
  expect ladder.index_at(4) == 900
  expect ladder.index_at(6) == 1000
  expect ladder.index_at(9) == 1100
}

test "a peak just outside the ladder has no index" {
  ladder = ladder_of([(9, 4), (10, 6)])
  expect ladder.index_at(3.999999) is none
  expect ladder.index_at(6.000001) is none
}

test "a ladder may be unsorted, and may skip carbon numbers" {
  expect ladder_of([(14, 12), (8, 2), (10, 4)]).index_at(6) == 1100
}

test "the widest ladder doesn't overflow" {
  expect ladder_of([(1, 0), (1000, 1_000_000_000)]).index_at(500_000_000) == 50_050
}

test "a ladder that can't be right is refused" {
  expect ladder_of([]) fails :too_short
  expect ladder_of([(9, 4)]) fails :too_short
  expect ladder_of([(9, 4), (10, 5), (9, 6)]) fails :repeated(9)
  expect ladder_of([(9, 4), (10, each<Time>(3, 4))]) fails :out_of_order(9, 10)
}

test "an index agrees with the textbook formula" (steps: [(u8, u16); 3], offset: u16) {
  var rungs: List<(Carbons, Time)> = [(5, 1)]
  for (carbons, duration) in steps {
    last = rungs[rungs.size - 1]
    rungs.push((last.0 + 1 + Int(carbons) % 4, last.1 + Time.units(1 + Int(duration))))
  }

  ladder = ladder_of(rungs.reversed())
  for i in 1..rungs.size {
    ((n, start), (m, end)) = (rungs[i - 1], rungs[i])
    time = start + Time.units(Int(offset) % (end.units - start.units))
    exact =
      100.0 * (F64(n) + F64(m - n) * F64(time.units - start.units) / F64(end.units - start.units))
    index = ladder.index_at(time) else panic("the peak is inside the ladder")
    expect (F64(index) - exact).abs() <= 0.005_000_1
  }
}
