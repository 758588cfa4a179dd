import ./encoder { Interleaving }
import ./plant { Disk, Plant }
import ./records { RecordKey, Value }
import ./schedule { Schedule }

const small_layout = Layout { range_count: 2, keys_per_range: 3 }

const test_schedule = Schedule {
  sweep_share: 25,
  interleaving: Interleaving { group_size: 2, depth: 2 },
}

const start = Moment.epoch()

fn new_plant(layout: Layout = small_layout) -> Plant { Plant.boot(Disk.new(layout), test_schedule) }

// Two of these fill a page, so a full range takes two.
fn value(mark: Int) -> Value { List.filled(500, u8(mark)) }

fn frames_from(edit plant: Plant, count: Size) -> List<Frame> {
  List.filled_by(count, _ => plant.send(start).frame)
}

fn Mirror.get(self, key: RecordKey) -> Value? { @feeds[0].replicas[Int(key) / 3].get(key) }

fn Mirror.receive_all(edit self, frames: [Frame]) -> List<Receipt> {
  frames.map(frame => @receive(0, frame, start))
}

test "a damaged change is recovered from parity, before any sweep lists it" {
  var plant = new_plant(), mirror = Mirror.new(small_layout, 1)
  _ = plant.send(start)
  plant.write(1, value(1))
  change = plant.send(start).frame
  plant.write(2, value(2))
  var damaged = copy change
  damaged[20] ^= 1
  expect mirror.receive(0, damaged, start) == Receipt { is_damaged: true }
  expect mirror.get(1) is none

  // These are the other frame in the change's group, and that group's parity.
  later = frames_from(edit plant, 5)
  expect mirror.receive_all([later[1], later[4]])[1].recovered == change
  expect mirror.get(1) == value(1)
}

test "a deletion that a restart kept from being sent is inferred from a sweep" {
  var plant = new_plant(), mirror = Mirror.new(small_layout, 1)
  for key in 0..3 { plant.write(u32(key), value(1)) }
  _ = mirror.receive_all(frames_from(edit plant, 12))
  expect mirror.get(1) == value(1)

  plant.write(1, none)
  plant.restart()
  receipts = mirror.receive_all(frames_from(edit plant, 12))
  expect receipts.sum(receipt => receipt.inferred_deletions) == 1
  expect mirror.get(0) == value(1) and mirror.get(1) is none and mirror.get(2) == value(1)
}

test "a restart keeps the mirror's records, and forgets an unfinished sweep" {
  var plant = new_plant(), mirror = Mirror.new(small_layout, 1)
  for key in 0..3 { plant.write(u32(key), value(1)) }
  plant.restart()
  pages = frames_from(edit plant, 2)
  _ = mirror.receive(0, pages[0], start)
  mirror.restart()
  _ = mirror.receive(0, pages[1], start)
  expect mirror.get(0) == value(1) and mirror.feeds[0].replicas[0].fresh_as_of is none

  _ = mirror.receive(0, pages[0], start)
  expect mirror.feeds[0].replicas[0].fresh_as_of == start
}

test "a plant with other ranges deletes nothing, and makes nothing look fresh" {
  var plant = new_plant(Layout { range_count: 4, keys_per_range: 2 })
  var mirror = Mirror.new(small_layout, 1)
  for key in [2, 7] { plant.write(u32(key), value(1)) }
  for _ in 0..5 { plant.write(0, value(1)) }
  receipts = mirror.receive_all(frames_from(edit plant, 20))
  expect receipts.sum(receipt => receipt.misfits) > 0 and mirror.get(2) == value(1)
  expect mirror.feeds[0].replicas.all(replica => replica.fresh_as_of is none)
}
