fn link_with(conditions: Conditions) -> Link { Link.new(conditions, random.new(1)) }

// Sends the frames [0] to [199], a second apart, and returns what arrives.
fn arrivals_over(take link: Link) -> List<Frame> {
  var arrivals = List<Frame>()
  for second in 0..300 {
    now = Moment.from_seconds(second)
    if second < 200 { _ = link.carry([u8(second)], now) }
    while link.next_arrival(now) is some(frame) { arrivals.push(frame) }
  }

  arrivals
}

const all_frames: List<Frame> = List.filled_by(200, n => Frame([u8(n)]))

test "a perfect link delivers everything in order" {
  expect arrivals_over(link_with(Conditions {})) == all_frames
}

test "jitter reorders frames, and loses none" {
  arrivals = arrivals_over(link_with(Conditions { jitter: 5s }))
  expect arrivals != all_frames and arrivals.sorted() == all_frames
}

test "the delays are spread evenly up to the jitter" {
  var link = link_with(Conditions { jitter: 10s }), arrived = 0
  for _ in 0..1000 { _ = link.carry([0], Moment.epoch()) }
  for second in 1..=10 {
    while link.next_arrival(Moment.from_seconds(second)) is not none { arrived += 1 }
    expect (arrived - 100 * second).abs() < 50
  }

  expect arrived == 1000
}

test "about as many frames are damaged as asked" {
  arrivals = arrivals_over(link_with(Conditions { damage: 10.0 }))
  is_damaged = List.filled_by(200, at => arrivals[at] != all_frames[at])
  expect 10 < is_damaged.count(damaged => damaged) < 30
}

test "damage changes a frame" {
  for at, frame in arrivals_over(link_with(Conditions { damage: 100.0 })) {
    expect frame != all_frames[at]
  }
}

test "the loss and the mean burst are as asked" {
  var link = link_with(Conditions { loss: 20.0, burst: 5.0 })
  arrived = List.filled_by(100_000, _ => link.carry([0], Moment.epoch()))
  lost = arrived.count(has_arrived => not has_arrived)
  bursts = arrived.chunks_by(has_arrived => has_arrived).count(run => not run[0])
  expect 19_000 < lost < 21_000
  expect 48 * bursts < 10 * lost < 52 * bursts
}

test "bursts of one frame can lose half at most" {
  expect can_lose(50.0, 1.0) and not can_lose(50.1, 1.0) and not can_lose(100.0, 1000.0)
}
