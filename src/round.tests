fn order_of(range_count: KeyCount, critical: [Int]) -> List<Int> {
  round = Round.new(range_count, Set.of(critical))
  List.filled_by(round.turn_count(), turn => round.range_at(turn))
}

test order_of {
  5, [3, 1]    => [1, 3, 0, 1, 3, 2, 1, 3, 4]
  3, [0]       => [0, 1, 0, 2]
  3, [1, 2]    => [1, 2, 0]
  3, []        => [0, 1, 2]
  3, [2, 0, 1] => [0, 1, 2]
  1, [0]       => [0]
}

test "whichever ranges are critical, they all come before each of the others" {
  range_count = each(1..=6)
  chosen = each(0..1 << range_count)
  var critical = List<Int>(), others = List<Int>()
  for range in 0..range_count {
    if ((chosen >> range) & 1) == 1 { critical.push(range) } else { others.push(range) }
  }

  expected = if others.is_empty() { critical } else { others.flat_map(other => critical + [other]) }
  expect order_of(range_count, critical) == expected
}

test "a round of a hundred million turns isn't written out" {
  round = Round.new(20_000, Set.of(List.filled_by(10_000, index => 2 * index)))
  expect round.turn_count() == 100_010_000
  expect round.range_at(100_009_998) == 19_998 and round.range_at(100_009_999) == 19_999
}
