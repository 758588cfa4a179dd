fn at(time: Duration) -> Moment { Moment.epoch() + time }

fn spell(start: Duration, end: Duration) -> Spell { Spell { start: at(start), end: at(end) } }

// Each change is a time, and the range's age then.
fn judged(target: Target, changes: [(Duration, Duration?)], end: Duration) -> Findings {
  var watch = Watch.new(target)
  for (time, age) in changes { watch.set_age(age, at(time)) }
  watch.findings_at(at(end))
}

test "a range that's never confirmed is over from the time that equals its target" {
  expect judged(3s, [], 10s)
    == Findings { worst_age: none, time_over: 7s, longest_spell: spell(3s, 10s) }
}

test "nothing is judged before that time, and a slot at that very time counts" {
  expect judged(3s, [(1s, 50s), (2s, none), (3s, 1s)], 4s) == Findings { worst_age: 2s }
  expect judged(3s, [(3s + 1us, 0s)], 4s)
    == Findings { worst_age: none, time_over: 1us, longest_spell: spell(3s, 3s + 1us) }
}

test "exactly the target isn't over, and a microsecond more is" {
  expect judged(3s, [(2s, 0s), (5s, 0s)], 8s) == Findings { worst_age: 3s }
  expect judged(3s, [(2s, 0s), (5s, 0s)], 8s + 1us)
    == Findings { worst_age: 3s + 1us, time_over: 1us, longest_spell: spell(8s, 8s + 1us) }
}

test "spells that touch are one" {
  // The age falls to exactly the target at 6s, and is unknown from 7s to 8s.
  expect judged(3s, [(1s, 0s), (6s, 3s), (7s, none), (8s, 9s), (9s, 0s)], 10s)
    == Findings { worst_age: none, time_over: 5s, longest_spell: spell(4s, 9s) }
  expect judged(3s, [(1s, 0s), (6s, 3s - 1us)], 7s).longest_spell == spell(4s, 6s)
}

test "the earliest of the longest spells is kept" {
  expect judged(1s, [(0s, 0s), (2s, 0s), (5s, 0s), (8s, 0s)], 10s)
    == Findings { worst_age: 3s, time_over: 6s, longest_spell: spell(3s, 5s) }
}

test "an age that lasts for no time isn't judged" {
  expect judged(3s, [(2s, 0s), (4s, none), (4s, 9s), (4s, 1s)], 5s) == Findings { worst_age: 2s }
}

test "the shortest spells add up exactly, however late in a run" {
  var watch = Watch.new(1s)
  late = 1_000_000h
  watch.set_age(0s, at(0s))
  for step in 0..10_000 { watch.set_age(0s, at(late + (1s + 1us) * step)) }
  findings = watch.findings_at(at(late + (1s + 1us) * 10_000))
  expect findings.time_over == late - 1s + 10ms
}

test "the largest age is over, and stays the largest" {
  largest = 1h * 1_000_000_000
  expect judged(1s, [(0s, largest)], 5s)
    == Findings { worst_age: largest, time_over: 4s, longest_spell: spell(1s, 5s) }
}

type Micros = Int where 0 <= it <= 6

test "the findings are those of looking at every microsecond" (
  below_target: Micros,
  changes: List<(Micros, Micros?)>,
) {
  // `reached[n]` is the age that the range has reached by the end of microsecond n.
  target = below_target + 1
  var watch = Watch.new(1us * target), reached = List<Int?>()
  for (length, age) in changes {
    watch.set_age(age.map(micros => 1us * micros), at(1us * reached.size))
    for passed in 1..=length { reached.push(age.map(micros => micros + passed)) }
  }

  var expected = Findings {}, run = 0, longest = 0
  for time in target..reached.size {
    is_over = if reached[time] is some(age) { age > target } else { true }
    run = if is_over { run + 1 } else { 0 }
    expected.time_over += 1us * Int(is_over)
    if run > longest {
      longest = run
      expected.longest_spell = spell(1us * (time + 1 - run), 1us * (time + 1))
    }
  }

  ages = reached.last_items(max(reached.size - target, 0))
  expected.worst_age = if ages.has(none) {
    none
  } else {
    1us * (ages.filter_map(age => age).max() else 0)
  }

  expect watch.findings_at(at(1us * reached.size)) == expected
}

test "a verdict compares exact times, and an untrusted page or a bad clock overrides it" {
  findings = Findings { worst_age: none, time_over: 5s }
  expect verdict_on(findings, 5s, none) == :met
  expect verdict_on(findings, 5s - 1us, none) == :missed
  expect verdict_on(findings, each(0s, 5s), :noticed(1)) == :bad_clock
  expect verdict_on(findings, each(0s, 5s), :unnoticed) == :bad_clock
}
