import ./encoder { Interleaving }
import ./messages { Change, Message }
import ./parity { parity_of }
import ./plant { Disk, Plant, restore_plant }
import ./records { KeyRange, Record, RecordKey, Value }
import ./schedule { Schedule }
import ./wire { GroupId }

const small_layout = Layout { range_count: 2, keys_per_range: 3 }

const test_schedule = Schedule {
  sweep_share: 25,
  interleaving: Interleaving { group_size: 2, depth: 2 },
}

const start = Moment.epoch()

fn new_plant(layout: Layout = small_layout, plant_number: Size = 0) -> Plant {
  Plant.boot(plant_number, Disk.new(layout), test_schedule)
}

// Two of these fill a page, so a full range takes two.
fn value(mark: Int) -> Value { List.filled(500, u8(mark)) }

fn frames_from(edit plant: Plant, count: Size, clock: Moment = start) -> List<Frame> {
  List.filled_by(count, _ => plant.send(clock).frame)
}

// A parity group's two frames and its parity. `between` is sent between the two, in another group.
data SentGroup { first: Frame, between: Frame, second: Frame, parity: Frame }

// After a plant starts, its first group is frames 0 and 2, and that group's parity is frame 5.
fn first_group(edit plant: Plant, clock: Moment = start) -> SentGroup {
  frames = frames_from(edit plant, 6, clock)
  SentGroup { first: frames[0], between: frames[1], second: frames[2], parity: frames[5] }
}

// A frame that no plant made.
fn frame_of(message: Message) -> Frame {
  wire.seal(Packet { sender: 0, group: GroupId { boot: 0, number: 9 }, body: :message(0, message) })
}

fn Mirror.get(self, key: RecordKey) -> Value? { @feeds[0].replicas[Int(key) / 3].get(key) }

fn Mirror.receive_all(edit self, frames: [Frame]) -> List<Receipt> {
  frames.map(frame => @receive(0, frame, start))
}

// The plant fills a slot each second, and every frame arrives on the first link.
fn Mirror.listen(
  edit self,
  edit plant: Plant,
  edit now: Moment,
  seconds: Int,
  clock_ahead: Duration = 0s,
) {
  for _ in 0..seconds {
    now += 1s
    _ = @receive(0, plant.send(now + clock_ahead).frame, now)
  }
}

test "a damaged change is recovered from parity, before any sweep lists it" {
  var plant = new_plant(), mirror = Mirror.new(small_layout, 1)
  _ = plant.send(start)
  plant.write(1, value(1))
  change = plant.send(start).frame
  plant.write(2, value(2))
  var damaged = copy change
  damaged[20] ^= 1
  expect mirror.receive(0, damaged, start) == Receipt { is_damaged: true }
  expect mirror.get(1) is none

  // These are the other frame in the change's group, and that group's parity.
  later = frames_from(edit plant, 5)
  expect mirror.receive_all([later[1], later[4]])[1].recovered == change
  expect mirror.get(1) == value(1)
}

test "a frame from before a plant's restart, arriving late, doesn't stop a repair after it" {
  var plant = new_plant(), mirror = Mirror.new(small_layout, 1)
  late = plant.send(start).frame
  plant.restart()

  group = first_group(edit plant)
  expect mirror.receive_all([group.first, late, group.parity])[2].recovered == group.second
}

test "a page that's recovered from parity completes its sweep" {
  var plant = new_plant(), mirror = Mirror.new(small_layout, 1)
  _ = mirror.receive(
    0,
    frame_of(:changes([Change { key: 1, revision: 2, value: value(1) }])),
    start,
  )
  plant.write(1, value(1))
  plant.write(1, none)
  for key in [0, 2] { plant.write(u32(key), List.filled(1000, u8(key))) }
  plant.restart()

  // The first range's two pages are in different groups. The first page is lost, and the only other
  // frames to arrive are the rest of its group, which are the second range's page and the parity.
  group = first_group(edit plant)
  _ = mirror.receive_all([group.between, group.second])
  expect mirror.get(0) is none and mirror.get(1) == value(1)

  expect mirror.receive(0, group.parity, start)
    == Receipt { recovered: group.first, inferred_deletions: 1, renewed: [0] }
  expect mirror.get(0)?.size == 1000 and mirror.get(1) is none
  expect mirror.feeds[0].replicas[0].fresh_as_of == start
}

test "a deletion that a restart kept from being sent is inferred from a sweep" {
  var plant = new_plant(), mirror = Mirror.new(small_layout, 1)
  for key in 0..3 { plant.write(u32(key), value(1)) }
  _ = mirror.receive_all(frames_from(edit plant, 12))
  expect mirror.get(1) == value(1)

  plant.write(1, none)
  plant.restart()
  receipts = mirror.receive_all(frames_from(edit plant, 12))
  expect receipts.sum(receipt => receipt.inferred_deletions) == 1
  expect mirror.get(0) == value(1) and mirror.get(1) is none and mirror.get(2) == value(1)
}

test "a restart keeps the mirror's records, and forgets an unfinished sweep" {
  var plant = new_plant(), mirror = Mirror.new(small_layout, 1)
  for key in 0..3 { plant.write(u32(key), value(1)) }
  plant.restart()
  pages = frames_from(edit plant, 2)
  _ = mirror.receive(0, pages[0], start)
  mirror.restart()
  _ = mirror.receive(0, pages[1], start)
  expect mirror.get(0) == value(1) and mirror.feeds[0].replicas[0].fresh_as_of is none

  _ = mirror.receive(0, pages[0], start)
  expect mirror.feeds[0].replicas[0].fresh_as_of == start
}

test "a plant with other ranges deletes nothing, and makes nothing look fresh" {
  var plant = new_plant(Layout { range_count: 4, keys_per_range: 2 })
  var mirror = Mirror.new(small_layout, 1)
  for key in [2, 7] { plant.write(u32(key), value(1)) }
  for _ in 0..5 { plant.write(0, value(1)) }
  receipts = mirror.receive_all(frames_from(edit plant, 20))
  expect receipts.sum(receipt => receipt.misfits) > 0 and mirror.get(2) == value(1)
  expect mirror.feeds[0].replicas.all(replica => replica.fresh_as_of is none)
}

test "a page is ignored unless it's of one whole range, and lists only that range's keys" {
  (first, last, other_key) = each((0, 2, 3), (3, 5, 2), (3, 5, 6), (0, 1, 1), (1, 2, 1), (6, 8, 6))
  page = SweepPage {
    range: KeyRange { first: u32(first), last: u32(last) },
    revision: 9,
    taken_at: start,
    index: 0,
    page_count: 1,
    records: [first, other_key].map(key => Record { key: u32(key), value: value(2) }),
  }

  var mirror = Mirror.new(small_layout, 1)
  changes = [2, 5].map(key => Change { key: u32(key), revision: 2, value: value(1) })
  _ = mirror.receive(0, frame_of(:changes(changes)), start)
  before = copy mirror.feeds[0].replicas
  expect mirror.receive(0, frame_of(:sweep(page)), start) == Receipt { misfits: 1 }
  expect mirror.feeds[0].replicas == before
}

test "a change past the last range is ignored, and those beside it are taken" {
  var mirror = Mirror.new(small_layout, 1)
  changes = [0, 6, 5].map(key => Change { key: u32(key), revision: 2, value: value(1) })
  expect mirror.receive(0, frame_of(:changes(changes)), start) == Receipt { misfits: 1 }
  expect mirror.feeds[0].replicas.map(replica => replica.entries.keys()) == [[0], [5]]
}

// The only page of a sweep of the first range, which has one record.
fn sweep_dated(taken_at: Moment) -> Frame {
  frame_of(:sweep(SweepPage {
    range: small_layout.range(0),
    revision: 7,
    taken_at,
    index: 0,
    page_count: 1,
    records: [Record { key: 1, value: value(1) }],
  }))
}

test "a sweep from too far ahead gives its records and deletions, but no freshness" {
  limit = each(0s, 2s)
  var mirror = Mirror.new(small_layout, 1, limit)
  change = Change { key: 2, revision: 2, value: value(2) }
  _ = mirror.receive(0, frame_of(:changes([change])), start)
  early = sweep_dated(start + limit + each(1us, 1_000_000h))
  expect mirror.receive(0, early, start) == Receipt { inferred_deletions: 1, untrusted_pages: 1 }
  expect mirror.get(1) == value(1) and mirror.get(2) is none and mirror.age_of(0, 0, start) is none

  // Exactly the limit counts, and a page that doesn't can't take that freshness away.
  expect mirror.receive(0, sweep_dated(start + limit), start) == Receipt { renewed: [0] }
  expect mirror.receive(0, early, start) == Receipt { untrusted_pages: 1 }
  expect mirror.age_of(0, 0, start + 5s) == 5s
}

test "a sweep is taken as made the limit before its date, after a restart too" {
  var mirror = Mirror.new(small_layout, 1, 2s)
  _ = mirror.receive(0, sweep_dated(start), start)
  if each(false, true) { mirror.restart() }
  expect mirror.age_of(0, 0, start + 5s) == 7s and mirror.age_of(0, 1, start + 5s) is none
}

test "a recovered page is judged by when it's recovered" {
  (recovered_at, is_trusted) = each((start + 999ms, false), (start + 1s, true))
  var plant = new_plant(), mirror = Mirror.new(small_layout, 1, 2s)

  // Both of the group's frames sweep the first range.
  group = first_group(edit plant, start + 3s)
  expect mirror.receive(0, group.second, start) == Receipt { untrusted_pages: 1 }
  expect mirror.receive(0, group.parity, recovered_at) == Receipt {
    recovered: group.first,
    untrusted_pages: Int(not is_trusted),
    renewed: if is_trusted { [0] } else { [] },
  }

  expect (mirror.age_of(0, 0, recovered_at) is not none) == is_trusted
}

test "a receipt names the ranges that its frame and a recovered one renewed, and no others" {
  var plant = new_plant(Layout { range_count: 3, keys_per_range: 3 })
  var mirror = Mirror.new(plant.disk.layout, 1)

  // The group sweeps the first and third ranges.
  group = first_group(edit plant)
  receipts = mirror.receive_all([group.parity, group.second, group.second])
  expect receipts.map(receipt => receipt.renewed) == [[], [2, 0], []]
}

test "one page from another plant, over crossed cables, doesn't keep out this plant's edits" {
  var plant = new_plant(), other = new_plant(plant_number: 1)
  var mirror = Mirror.new(small_layout, 2), now = start
  mirror.listen(edit plant, edit now, 10)
  for _ in 0..each(1, 1000) { other.write(1, value(2)) }
  if each(false, true) { restore_plant(edit other, now) }
  mirror.listen(edit other, edit now, 1)

  plant.write(1, value(1))
  mirror.listen(edit plant, edit now, 1000)
  expect mirror.get(1)?.first() == 1
  expect mirror.age_of(0, 0, now) is some(age) and age < 5s
}

test "another plant's frame or parity, with the same group number, doesn't spoil a repair" {
  var plant = new_plant(), other = new_plant(plant_number: 1), mirror = Mirror.new(small_layout, 2)
  other.write(1, value(2))

  group = first_group(edit plant)
  strays = first_group(edit other)
  stray = each(strays.first, strays.second, strays.parity)
  receipts = mirror.receive_all([group.first, stray, group.parity])
  expect receipts[1] == Receipt { is_stray: true } and receipts[2].recovered == group.second
}

test "a frame that names no plant could be anyone's, so it's ignored on every link" {
  change = Change { key: 1, revision: 2, value: value(1) }
  body = wire.Body.message(0, :changes([change]))
  frame = wire.seal(Packet { group: GroupId { boot: 1, number: 0 }, body })
  var mirror = Mirror.new(small_layout, 2)
  expect mirror.receive(each(0, 1), frame, start) == Receipt { is_stray: true }
  expect mirror == Mirror.new(small_layout, 2)
}

// The plant is restored with its clock an hour ahead, and a minute later with the clock put right.
// Then it edits a key.
fn Mirror.put_a_clock_right(edit self, edit plant: Plant, edit now: Moment) {
  restore_plant(edit plant, now + 1h)
  @listen(edit plant, edit now, 60, clock_ahead: 1h)
  restore_plant(edit plant, now)
  plant.write(1, value(1))
}

test "a range that's frozen by putting a clock right stays unknown, or grows old" {
  was_confirmed = each(false, true)
  var plant = new_plant(), mirror = Mirror.new(small_layout, 1), now = start
  if was_confirmed { mirror.listen(edit plant, edit now, 1) }
  mirror.put_a_clock_right(edit plant, edit now)
  if each(false, true) { mirror.restart() }

  mirror.listen(edit plant, edit now, 10_000)
  expect mirror.get(1) is none
  expect mirror.age_of(0, 0, now) == if was_confirmed { 10_060s } else { none }
}

test "it recovers if the office loses its disk, or by a restore once the wrong date has passed" {
  var plant = new_plant(), mirror = Mirror.new(small_layout, 1), now = start
  mirror.put_a_clock_right(edit plant, edit now)
  if each(false, true) {
    mirror = Mirror.new(small_layout, 1)
  } else {
    now = start + 1h + 1us
    restore_plant(edit plant, now)
  }

  mirror.listen(edit plant, edit now, 10)
  expect mirror.get(1) == value(1) and mirror.age_of(0, 0, now) is some(age) and age < 5s
}

type Few = Int where 0 <= it <= 2
type Bit = Int where 0 <= it <= 1
type News = change | whole_sweep | half_sweep(index: Bit)

// A message about one range, from one of three eras.
data Arrival {
  era: Few,
  range: Bit,
  revision: Few,
  news: News,
  is_trusted: Bool,
  is_recovered: Bool,
  follows_restart: Bool,
}

// A message that's recovered is alone in its group, and only that group's parity arrives.
fn Arrival.frame(self, now: Moment) -> Frame {
  range = small_layout.range(@range)
  revision = @revision + 1
  taken_at = if @is_trusted { now } else { now + 1h }
  page = SweepPage { range, revision, taken_at, index: 0, page_count: 1, records: [] }
  message: Message = match @news {
    :change => :changes([Change { key: range.first, revision, value: none }])
    :whole_sweep => :sweep(page)
    :half_sweep(index) => :sweep(SweepPage { ..page, index, page_count: 2 })
  }

  group = GroupId { era: Moment.from_seconds(@era), boot: 1, number: now.seconds() }
  frame = wire.seal(Packet { sender: 0, group, body: :message(0, message) })
  if not @is_recovered { return frame }
  wire.seal(Packet { sender: 0, group, body: :parity(parity_of([frame])) })
}

test "a page renews its range only if nothing of that range has come from a later era" (
  arrivals: List<Arrival>,
) {
  var mirror = Mirror.new(small_layout, 1), expected: List<Moment?> = [none, none]
  for at, arrival in arrivals {
    now = Moment.from_seconds(at)
    if arrival.follows_restart { mirror.restart() }
    _ = mirror.receive(0, arrival.frame(now), now)

    swept = mirror.feeds[0].replicas[arrival.range].swept
    has_revision =
      swept.era == Moment.from_seconds(arrival.era) and swept.revision > arrival.revision
    is_outdated =
      arrivals[..at].any(earlier => earlier.range == arrival.range and earlier.era > arrival.era)
    if arrival.news is not :change and arrival.is_trusted and has_revision and not is_outdated {
      expected[arrival.range] = now
    }

    expect mirror.feeds[0].replicas.map(replica => replica.fresh_as_of) == expected
  }
}
