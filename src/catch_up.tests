// Rule 6 in NOTES.md: when the mirror is sure to catch up, how soon, and when it isn't.
import random
import ./encoder { GroupSize, Interleaving }
import ./mirror { Mirror }
import ./plant { Disk, Plant }
import ./records { Layout, Value }
import ./schedule { Schedule, Share }

const layout = Layout { range_count: 3, keys_per_range: 5 }

// A record fills a page, so a range has a page for each record, or one if it's empty.
type Pair {
  plant: Plant,
  critical: Set<Int>,
  mirror: Mirror = Mirror.new(layout, 1),
  held: List<Value?> = List.filled(layout.key_count(), none),
  now: Moment = Moment.epoch(),
}

fn Pair.new(sweep_share: Share, group_size: GroupSize, depth: Int, critical: [Int] = []) -> Pair {
  schedule = Schedule { sweep_share, interleaving: Interleaving { group_size, depth } }
  Pair {
    plant: Plant.boot(0, Disk.new(layout, Set.of(critical)), schedule),
    critical: Set.of(critical),
  }
}

fn Pair.write(edit self, key: Int, mark: u8?) {
  @held[key] = mark.map(byte => Value(List.filled(600, byte)))
  @plant.write(u32(key), @held[key])
}

fn Pair.fill(edit self) {
  for key in 0..layout.key_count() { @write(key, u8(key)) }
}

fn Pair.run(edit self, slots: Int, arrives: Bool = true) {
  for _ in 0..slots {
    @now += 1s
    frame = @plant.send(@now).frame
    if arrives { _ = @mirror.receive(0, frame, @now) }
  }
}

// Leaves the mirror behind, and the plant at any point in its sweeps, parity and changes.
fn Pair.fall_behind(edit self, seed: Int) {
  var rng = random.new(seed)
  @fill()
  for _ in 0..20 {
    @run(rng.below(4), arrives: rng.chance(0.5))
    @write(rng.below(layout.key_count()), if rng.chance(0.3) { none } else { u8(rng.below(256)) })
  }
}

// A critical range is swept once for each of the others.
fn Pair.round_pages(self) -> Int {
  [0, 1, 2].sum(range => {
    sweeps = if @critical.has(range) { max(1, 3 - @critical.size) } else { 1 }
    sweeps * max(1, @held[5 * range..][..5].count(value => value is not none))
  })
}

const critical_choices: List<List<Int>> = [[], [1], [0, 2], [0, 1, 2]]

// The ranges that the mirror has exactly, and knows to be fresher than this time.
fn Pair.caught_up(self, since: Moment = Moment.epoch()) -> List<Int> {
  [0, 1, 2].filter(range => {
    replica = @mirror.feeds[0].replicas[range]
    (replica.fresh_as_of is some(time) and time > since)
      and List.filled_by(5, at => replica.get(u32(5 * range + at))) == @held[5 * range..][..5]
  })
}

test "the sweeps' share alone catches up, in what's left of one sweep and a round" {
  (sweep_share, group_size, depth) = each((10, 2, 3), (25, 8, 8), (49, 1, 4), (96, 32, 1))
  var pair = Pair.new(sweep_share, group_size, depth, each(critical_choices))
  pair.fall_behind(each(0..10))
  last_edit = pair.now
  pair.run((100 * (pair.plant.sweep.size + pair.round_pages())).ceil_div(sweep_share))
  expect pair.caught_up(last_edit) == [0, 1, 2]
}

test "a plant that has restarted needs to stay up for one round and its parity" {
  (sweep_share, group_size, depth) = each((1, 1, 1), (1, 2, 3), (25, 8, 8), (49, 1, 4))
  var pair = Pair.new(sweep_share, group_size, depth, each(critical_choices))
  pair.fall_behind(each(0..10))
  pair.plant.restart()
  last_edit = pair.now
  pair.run(pair.round_pages() + pair.round_pages() / group_size)
  expect pair.caught_up(last_edit) == [0, 1, 2]
}

test "a plant that always restarts one page short of a round never finishes its last range" {
  // A round is 15 pages, and the parity of the first 8 goes out before it ends.
  var pair = Pair.new(25, 8, 1)
  pair.fill()
  for _ in 0..10 {
    pair.plant.restart()
    pair.run(15)
  }

  expect pair.caught_up() == [0, 1] and pair.mirror.feeds[0].replicas[2].fresh_as_of is none

  pair.run(1)
  expect pair.caught_up() == [0, 1, 2]
}

test "a critical range's repeats make the others wait" {
  // The round is 0 1 0 2, so its last page is the 20th, where it would have been the 15th.
  var pair = Pair.new(25, 32, 8, [0])
  pair.fill()
  pair.plant.restart()
  pair.run(19)
  expect pair.caught_up() == [0, 1]

  pair.run(1)
  expect pair.caught_up() == [0, 1, 2]
}

test "rounds fill each other's gaps, unless the mirror restarts between them" {
  mirror_restarts = each(false, true)
  var pair = Pair.new(25, 32, 8)  // Its parity is too rare to help.
  pair.fill()

  // Each round gets one page of each range through.
  for round in 0..5 {
    expect pair.caught_up() == []
    pair.plant.restart()
    if mirror_restarts { pair.mirror.restart() }
    for slot in 0..15 { pair.run(1, arrives: slot % 5 == 4 - round) }
  }

  expect pair.caught_up().size == if mirror_restarts { 0 } else { 3 }
}
