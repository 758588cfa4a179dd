import random
import ./encoder { GroupSize, Interleaving }
import ./messages { Message }
import ./records { max_value_bytes }
import ./schedule { Share, leaves_room_for_changes }

const layout = Layout { range_count: 3, keys_per_range: 10 }

// Its parity is too rare to appear in a short test.
fn plant_with_share(
  sweep_share: Share,
  critical_ranges: Set<Int> = Set(),
  critical_first: Bool = false,
) -> Plant {
  interleaving = Interleaving { group_size: 32, depth: 8 }
  Plant.boot(0, Disk.new(layout, critical_ranges), Schedule {
    sweep_share,
    interleaving,
    critical_first,
  })
}

// With no backup given, it's one that was made just before, so the records stay as they are.
pub fn restore_plant(edit plant: Plant, clock: Moment, backup: Disk? = none) {
  plant = Plant.restore(plant.number, backup else plant.disk, plant.schedule, clock)
}

fn filler(size: Size) -> Value { List.filled(size, u8(1)) }

fn Plant.next_message(edit self) -> Message {
  packet = wire.open(@send(Moment.epoch()).frame) else panic("a new frame is intact")
  :message(_, message) = packet.body else panic("no parity is due")
  message
}

// Describes the next few messages by their keys.
fn Plant.summarize(edit self, count: Int) -> List<Text> {
  var lines = List<Text>()
  for _ in 0..count {
    lines.push(match @next_message() {
      :changes(changes) => "changes {changes.map(change => change.key)}"
      :sweep(page) => "sweep from {page.range.first} {page.records.map(record => record.key)}"
    })
  }

  lines
}

test "an idle plant sweeps its ranges in turn" {
  var plant = plant_with_share(10)
  expect plant.summarize(4)
    == ["sweep from 0 []", "sweep from 10 []", "sweep from 20 []", "sweep from 0 []"]
}

test "changes go out oldest first, as many as fit, between the reserved slots" {
  var plant = plant_with_share(50)
  for key in [25, 21, 23] { plant.write(u32(key), filler(500)) }
  expect plant.summarize(4)
    == ["sweep from 0 []", "changes [25, 21]", "sweep from 10 []", "changes [23]"]
}

test "only the last of a key's edits is sent" {
  var plant = plant_with_share(10)
  _ = plant.next_message()
  for size in 1..=3 { plant.write(4, filler(size)) }
  plant.write(4, none)
  expect plant.next_message() == :changes([Change { key: 4, revision: 5, value: none }])
  expect plant.unsent_count() == 0
}

test "a key that's edited again after its change was sent is sent again" {
  var plant = plant_with_share(10)
  _ = plant.next_message()
  for size in 1..=2 {
    plant.write(4, filler(size))
    expect plant.summarize(1) == ["changes [4]"]
  }
}

test "no frame is too large, whatever the size of the records" {
  size = each(0, 1, 40, 120, 330, 530, 650, max_value_bytes)
  count = 5000 / (size + 5)  // That's enough to fill several packets, even with no overhead.
  schedule = Schedule { sweep_share: 25, interleaving: Interleaving { group_size: 2, depth: 1 } }
  var plant = Plant.boot(0, Disk.new(Layout { range_count: 1, keys_per_range: count }), schedule)
  for key in 0..count { plant.write(u32(key), filler(size)) }
  for _ in 0..12 {
    expect plant.send(Moment.epoch()).frame.size <= wire.max_frame_bytes
  }
}

test "a sweep isn't affected by the edits made while it's sent" {
  var plant = plant_with_share(90)
  for key in [1, 2] { plant.write(u32(key), filler(1000)) }
  expect plant.summarize(1) == ["sweep from 0 [1]"]

  plant.write(2, none)
  expect plant.next_message() is :sweep(page) and page.revision == 3 and page.records[0].key == 2
}

test "a restart forgets unsent changes, keeps the records, and sweeps on from the next range" {
  var plant = plant_with_share(10)
  _ = plant.next_message()
  plant.write(21, filler(5))
  plant.restart()
  expect plant.summarize(2) == ["sweep from 10 []", "sweep from 20 [21]"]
  expect wire.open(plant.send(Moment.epoch()).frame)?.group.boot == 2
}

test "a restored plant goes on from its backup, in a new era that outlasts a restart" {
  var plant = plant_with_share(10)
  plant.write(21, filler(5))
  _ = plant.next_message()
  backup = copy plant.disk
  plant.write(22, filler(5))

  restore_plant(edit plant, Moment.from_seconds(9), backup)
  expect plant.summarize(2) == ["sweep from 10 []", "sweep from 20 [21]"]
  plant.restart()
  expect wire.open(plant.send(Moment.epoch()).frame)?.group.era == Moment.from_seconds(9)
}

test "a critical range has every other sweep, and a restart or a restore keeps that order" {
  order: List<Text> = [
    "sweep from 10 []", "sweep from 0 []", "sweep from 10 []", "sweep from 20 []",
  ]
  var plant = plant_with_share(10, Set.of([1]))
  done = each(0..=4)
  expect plant.summarize(done) == order[..done]

  backup = copy plant.disk
  plant.restart()
  expect plant.summarize(5) == (order + order + order)[done..][..5]

  restore_plant(edit plant, Moment.from_seconds(9), backup)
  expect plant.summarize(5) == (order + order + order)[done..][..5]
}

test "a restart in a critical range's sweep goes on with the next sweep, and doesn't repeat it" {
  var plant = plant_with_share(90, Set.of([1]))
  for key in [11, 12] { plant.write(u32(key), filler(1000)) }
  for other in [0, 20, 0] {
    expect plant.summarize(1) == ["sweep from 10 [11]"]
    plant.restart()
    expect plant.summarize(1) == ["sweep from {other} []"]
  }
}

// It has used its first slot, and the next 99 aren't reserved.
fn critical_first_plant(critical_ranges: [Int]) -> Plant {
  var plant = plant_with_share(1, Set.of(critical_ranges), critical_first: true)
  _ = plant.next_message()
  plant
}

test "critical changes go first, oldest first whichever range they're in, and others fill up" {
  var plant = critical_first_plant([0, 2])
  for key in [15, 21, 11, 3, 22, 21, 15] { plant.write(u32(key), filler(500)) }
  expect plant.unsent_count() == 5
  expect plant.summarize(3) == ["changes [21, 3]", "changes [22, 15]", "changes [11]"]
}

test "a small ordinary change doesn't slip past a critical one that doesn't fit" {
  var plant = critical_first_plant([2])
  plant.write(1, none)
  for key in [21, 22] { plant.write(u32(key), filler(600)) }
  expect plant.summarize(2) == ["changes [21]", "changes [22, 1]"]
}

test "an overtaken change waits for as long as critical ones leave no room, and is then sent" {
  var plant = critical_first_plant([2])
  plant.write(1, filler(600))
  for _ in 0..50 {
    plant.write(21, filler(600))
    expect plant.summarize(1) == ["changes [21]"]
  }

  plant.write(21, filler(5))
  expect plant.summarize(1) == ["changes [21, 1]"] and plant.unsent_count() == 0
}

test "a critical change waits for parity that's due and for a reserved slot, and for nothing else" {
  interleaving = Interleaving { group_size: 3, depth: 1 }
  schedule = Schedule { sweep_share: 25, interleaving, critical_first: true }
  var plant = Plant.boot(0, Disk.new(layout, Set.of([2])), schedule)
  for _ in 0..3 { _ = plant.next_message() }
  for key in [1, 21] { plant.write(u32(key), filler(600)) }
  expect plant.send(Moment.epoch()).traffic == :parity
  expect plant.summarize(3) == ["sweep from 10 []", "changes [21]", "changes [1]"]
}

test "a restart or a restore loses both kinds of change, and critical ones still go first" {
  var plant = critical_first_plant([2])
  backup = copy plant.disk
  for key in [1, 21] { plant.write(u32(key), filler(5)) }
  if each(false, true) {
    plant.restart()
  } else {
    restore_plant(edit plant, Moment.from_seconds(9), backup)
  }

  expect plant.unsent_count() == 0 and plant.next_message() is :sweep(_)
  for key in [2, 1, 21] { plant.write(u32(key), filler(5)) }
  expect plant.summarize(1) == ["changes [21, 2, 1]"]
}

test "under a flood of edits and restarts, every run of slots has its share of sweeps" (
  sweep_share: Share,
  group_size: GroupSize,
  restart_slot: u8,
  critical_first: Bool,
) {
  interleaving = Interleaving { group_size, depth: 3 }
  if not leaves_room_for_changes(sweep_share, group_size) { return }

  // The critical edits alone are more than the link can carry.
  disk = Disk.new(layout, if critical_first { Set.of([0, 2]) } else { Set() })
  var plant = Plant.boot(0, disk, Schedule { sweep_share, interleaving, critical_first })
  var sweeps_before: List<Int> = [0]
  for slot in 0..120 {
    if slot == restart_slot { plant.restart() }
    for n in 0..3 { plant.write(u32((3 * slot + n) % 30), filler(600)) }
    is_sweep = plant.send(Moment.epoch()).traffic == :sweep
    sweeps_before.push(sweeps_before[slot] + Int(is_sweep))
  }

  for end in 0..sweeps_before.size {
    for start in 0..end {
      expect sweeps_before[end] - sweeps_before[start] >= (end - start) * sweep_share / 100
    }
  }

  expect plant.unsent_count() <= layout.key_count()
}

type TestKey = Int where 0 <= it < 30
type Step = put(TestKey, size: u8) | delete(TestKey) | send | restart | restore

// A plant beside a slow model of its changes, which keeps one list and sorts it for each packet.
type Modeled {
  plant: Plant,
  critical_ranges: List<Int>,  // It has none without the option.
  waiting: List<Int> = [],     // Oldest first.
  held: List<Value?> = List.filled(30, none),
  now: Moment = Moment.epoch(),
}

fn Modeled.new(critical: [Int], critical_first: Bool) -> Modeled {
  interleaving = Interleaving { group_size: 3, depth: 2 }
  schedule = Schedule { sweep_share: 20, interleaving, critical_first }
  Modeled {
    plant: Plant.boot(0, Disk.new(layout, Set.of(critical)), schedule),
    critical_ranges: critical.filter(_ => critical_first),
  }
}

fn Modeled.write(edit self, key: Int, value: Value?) {
  @plant.write(u32(key), value)
  @held[key] = value
  @waiting.push_unique(key)
}

fn Modeled.next_keys(self) -> List<Int> {
  var keys = @waiting.sorted_by(key => not @critical_ranges.has(key / 10))
  while keys.sum(key => 20 + (@held[key]?.size else 0)) > 1100 { keys.pop() }
  keys
}

fn Modeled.send(edit self) {
  is_sweep_due = @plant.slot % 5 == 0
  packet = wire.open(@plant.send(@now).frame) else panic("a new frame is intact")
  match packet.body {
    :parity(_) => { expect not is_sweep_due }
    :message(_, :sweep(_)) => { expect is_sweep_due or @waiting.is_empty() }
    :message(_, :changes(changes)) => {
      keys = @next_keys()
      expect not is_sweep_due and not keys.is_empty()
      expect changes.map(change => Int(change.key)) == keys
      expect changes.all(change => change.value == @held[Int(change.key)])
      @waiting.retain(key => not keys.has(key))
    }
  }
}

fn Modeled.take_step(edit self, step: Step) {
  @now += 1s
  match step {
    :put(key, size) => @write(key, List.filled(3 * Int(size), u8.wrap(@now.seconds())))
    :delete(key) => @write(key, none)
    :send => @send()
    :restart => @plant.restart()
    :restore => restore_plant(edit @plant, @now)
  }

  if step is :restart | :restore { @waiting.clear() }
  expect @plant.unsent_count() == @waiting.size
}

// Over half of the slots are free for changes, and each of those takes at least one.
fn Modeled.expect_to_drain(edit self) {
  for _ in 0..2 * @waiting.size + 5 { @take_step(:send) }
  expect @waiting.is_empty()
}

test "changes go out as the model says, and none is dropped" (
  is_critical: [Bool; 3],
  critical_first: Bool,
  steps: List<Step>,
) {
  var modeled = Modeled.new([0, 1, 2].filter(range => is_critical[range]), critical_first)
  for step in steps { modeled.take_step(step) }
  modeled.expect_to_drain()
}

test "the same holds in long runs, with more edits than the link can carry" {
  chosen = each(0..8)
  critical = [0, 1, 2].filter(range => ((chosen >> range) & 1) == 1)
  var modeled = Modeled.new(critical, each(false, true)), rng = random.new(chosen)
  for _ in 0..1000 {
    modeled.take_step(match rng.below(200) {
      0..=109 => :put(rng.below(30), u8(rng.below(256)))
      110..=129 => :delete(rng.below(30))
      130..=197 => :send
      198 => :restart
      else => :restore
    })
  }

  modeled.expect_to_drain()
}

test "every kind of frame names its plant, after a restart or a restore of another's backup too" {
  schedule = Schedule { sweep_share: 25, interleaving: Interleaving { group_size: 2, depth: 1 } }
  var plant = Plant.boot(7, Disk.new(layout), schedule)
  if each(false, true) {
    restore_plant(edit plant, Moment.epoch(), plant_with_share(10).disk)
  }

  if each(false, true) { plant.restart() }
  plant.write(1, filler(5))
  for traffic in [Traffic.sweep, :changes, :parity] {
    sent = plant.send(Moment.epoch())
    expect sent.traffic == traffic and wire.open(sent.frame)?.sender == 7
  }
}
