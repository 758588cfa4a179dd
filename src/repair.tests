// Burst repair from end to end. A real plant sends reserved sweep pages between its parity packets,
// so the next groups begin while the mirror is still waiting to finish the last ones.
import ./encoder { GroupSize, Interleaving, max_depth }
import ./mirror { Mirror }
import ./parity { Frame, max_group_size }
import ./plant { Disk, Plant, Sent }
import ./records { Layout }
import ./schedule { Schedule, Share }
import ./wire

const layout = Layout { range_count: 2, keys_per_range: 4 }
const now = Moment.epoch()

// The largest share that's allowed keeps parity waiting longest.
fn largest_share(group_size: GroupSize) -> Share { (100 * group_size - 1) / (group_size + 1) }

// The slots that it takes to send one set of groups and their parity.
fn block_slots(interleaving: Interleaving) -> Int {
  interleaving.depth * (interleaving.group_size + 1)
}

// An edit every third slot gives a mix of changes and sweep pages, of different sizes.
fn sent_by_plant(schedule: Schedule, slots: Size) -> List<Sent> {
  var plant = Plant.boot(0, Disk.new(layout), schedule)
  List.filled_by(slots, slot => {
    if slot % 3 == 0 {
      plant.write(u32(slot % 8), List.filled(slot % 5, u8.wrap(slot)))
    }

    plant.send(now)
  })
}

fn expect_repair(sent: [Sent], start: Int, length: Int) {
  var mirror = Mirror.new(layout, 1), lost = List<Frame>(), recovered = List<Frame>()
  for slot, packet in sent {
    if start <= slot < start + length {
      if packet.traffic != :parity { lost.push(packet.frame) }
    } else if mirror.receive(0, packet.frame, now).recovered is some(frame) {
      recovered.push(frame)
    }
  }

  expect recovered.sorted() == lost.sorted()
}

test "a burst as long as the depth is repaired wherever it falls, between reserved slots too" {
  interleaving = Interleaving { group_size: each(1, 2, 5), depth: each(1, 2, 5) }
  sweep_share = each(1, 25, largest_share(interleaving.group_size))
  block = block_slots(interleaving)
  sent = sent_by_plant(Schedule { sweep_share, interleaving }, 4 * block)
  for start in 0..2 * block { expect_repair(sent, start, interleaving.depth) }
}

test "so is one at a large depth, while the mirror holds two sets of groups" {
  interleaving = Interleaving { group_size: each(1, 2), depth: each(40, max_depth) }
  sweep_share = largest_share(interleaving.group_size)
  block = block_slots(interleaving)
  sent = sent_by_plant(Schedule { sweep_share, interleaving }, 3 * block)

  // These bursts take the first messages, and the last ones with some of their parity.
  for start in [0, block - interleaving.depth * 3 / 2] {
    expect_repair(sent, start, interleaving.depth)
  }
}

test "so is one in the largest groups" {
  interleaving = Interleaving { group_size: max_group_size, depth: 3 }
  schedule = Schedule { sweep_share: largest_share(max_group_size), interleaving }
  expect_repair(sent_by_plant(schedule, 3 * block_slots(interleaving)), each(0, 50, 94), 3)
}

test "a recovered page completes its sweep, however late its parity is" {
  (group_size, depth) = each((8, 8), (2, 40), (8, max_depth), (max_group_size, max_depth))
  interleaving = Interleaving { group_size, depth }
  one_range = Layout { range_count: 1, keys_per_range: 8 }
  var disk = Disk.new(one_range), mirror = Mirror.new(one_range, 1)
  for key in 0..8 { disk.write(u32(key), List.filled(600, u8(key))) }
  first_revision = disk.sources[0].revision
  var plant = Plant.boot(0, disk, Schedule { sweep_share: largest_share(group_size), interleaving })

  // The first frame is lost, and it's the only one that its group loses. Each later sweep is of a
  // new revision, and loses at least one of its last two pages for good.
  _ = plant.send(now)
  for slot in 1..2 * block_slots(interleaving) {
    plant.write(0, List.filled(600, u8.wrap(slot)))
    frame = plant.send(now).frame
    packet = wire.open(frame) else panic("a new frame is intact")
    arrives = packet.group.number == 0
      or packet.body is :message(_, :sweep(page))
        and (page.revision == first_revision or page.index < 6)
    if arrives { _ = mirror.receive(0, frame, now) }
  }

  expect mirror.feeds[0].replicas[0].swept.revision == first_revision
}
