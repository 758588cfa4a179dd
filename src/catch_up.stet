// The proof of rule 6 in NOTES.md: after the last edit or restore, a round of sweeps brings the
// mirror up to date. None of this runs.
import ./clocks { ClockLimit }
import ./end_to_end { Logbook, OfficeEvent, mirror_after }
import ./mirror { Mirror }
import ./parity { Frame }
import ./plant { Sent }
import ./records { RecordKey }
import ./replica { Replica }
import ./round { Round }
import ./schedule { every_run_has_its_share, is_reserved, reserved_among }
import ./truth { History, Past, agrees, has_latest_page }
import ./wire

// Whether these frames include every page of the range's last revision.
spec fn covers(frames: [Frame], past: Past, range: Int) -> Bool {
  every index in 0..past.page_count(range) {
    any frame in frames { past.carries_latest_page(frame, range, index) }
  }
}

spec fn has_caught_up(mirror: Mirror, plant_number: Int, log: Logbook, range: Int) -> Bool {
  every key: RecordKey {
    mirror.feeds[plant_number].replicas[range].get(key)
      == log.plant.disk.sources[range].records.get(key)
  }
}

proof fn every_page_finishes_a_sweep(replica: Replica, history: History) {
  require agrees(replica, history), history.page_count() >= 1
  require every index in 0..history.page_count() { has_latest_page(replica, history, index) }

  claim every key: RecordKey {
    replica.get(key) == history.versions[history.latest].records.get(key)
  }

  // A sweep that's still open lacks a page, so the last revision's must have been finished.
  prove replica.swept == history.latest
}

// Returns the frames that arrived or were recovered, except for strays. The mirror doesn't restart
// meanwhile, but it may start from any state that `mirror_after` can leave it in.
pub fn receive_all(
  edit mirror: Mirror,
  plant_number: Int,
  arrivals: [(Frame, Moment)],
  log: Logbook,
) -> List<Frame> {
  proved require 0 <= plant_number < mirror.feeds.size and mirror.layout == log.past.layout
  proved require log.is_mirrored_by(mirror.feeds[plant_number])
  proved require every arrival in arrivals { log.sent.can_deliver(arrival.0, plant_number) }
  claim mirror.feeds.size == (old mirror).feeds.size and mirror.layout == log.past.layout
  claim every arrival in arrivals {
    result.has(arrival.0) or wire.is_stray(arrival.0, plant_number)
  }

  // A range has caught up once all of its pages are in, in any order, and whatever else arrives.
  claim every range in 0..mirror.layout.range_count {
    if covers(result, log.past, range) { has_caught_up(mirror, plant_number, log, range) }
  }

  var heard = List<Frame>()
  for at, arrival in arrivals {
    invariant mirror.feeds.size == (old mirror).feeds.size and mirror.layout == log.past.layout
    invariant log.is_mirrored_by(mirror.feeds[plant_number])
    invariant every earlier in arrivals[..at] {
      heard.has(earlier.0) or wire.is_stray(earlier.0, plant_number)
    }

    invariant every frame in heard {
      mirror.feeds[plant_number].holds_frame_if_latest(frame, log.past)
    }

    (frame, now) = arrival
    receipt = mirror.receive(plant_number, frame, now)
    if not receipt.is_stray { heard.push(frame) }
    if receipt.recovered is some(recovered) { heard.push(recovered) }
  }

  prove every range in 0..mirror.layout.range_count {
    if covers(heard, log.past, range) { has_caught_up(mirror, plant_number, log, range) }
  } by {
    every_page_finishes_a_sweep(
      mirror.feeds[plant_number].replicas[range],
      log.past.histories[range],
    )
  }

  heard
}

// The pages in the sweeps of the turns before `end`.
spec fn pages_before(histories: [History], round: Round, end: Int) -> Int {
  range_list(0, end).sum(turn => turn_pages(histories, round, turn))
}

spec fn turn_pages(histories: [History], round: Round, turn: Int) -> Int {
  if not 0 <= turn < round.turn_count() { return 0 }
  histories.get(round.range_at(turn))?.page_count() else 0
}

// This is P in rule 6. It counts a critical range in each of its turns.
spec fn round_pages(log: Logbook) -> Int {
  pages_before(log.past.histories, log.plant.disk.round, log.plant.disk.round.turn_count())
}

proof fn turns_add_up(histories: [History], round: Round, turn: Int) {
  require 0 <= turn < round.turn_count()
  claim pages_before(histories, round, turn + 1)
    == pages_before(histories, round, turn) + turn_pages(histories, round, turn)
  claim pages_before(histories, round, 0) == 0 and pages_before(histories, round, turn) >= 0
  claim every end in turn + 1..=round.turn_count() {
    pages_before(histories, round, turn + 1) <= pages_before(histories, round, end)
  }
}

// How many pages the plant will send before this one, at the most. A critical range has other
// turns, which may come sooner.
spec fn pages_ahead(log: Logbook, range: Int, index: Int) -> Int {
  queued = log.plant.sweep.items()
  round = log.plant.disk.round
  turn = round.first_turn_of(range)
  next = log.plant.disk.next_turn
  wrapped = if turn < next { round_pages(log) } else { 0 }
  between =
    pages_before(log.past.histories, round, turn) - pages_before(log.past.histories, round, next)
  queued.find_where(page => log.past.is_latest_page(log.plant.disk.era, page, range, index))
    else (queued.size + wrapped + between + index)
}

// No page is further off than what's left of one sweep, and a round.
proof fn every_page_is_due(log: Logbook, range: Int, index: Int) {
  require 0 <= range < log.past.layout.range_count, 0 <= index < log.past.page_count(range)
  claim 0 <= pages_ahead(log, range, index) < log.plant.sweep.size + round_pages(log)

  turns_add_up(log.past.histories, log.plant.disk.round, log.plant.disk.round.first_turn_of(range))
  turns_add_up(log.past.histories, log.plant.disk.round, log.plant.disk.next_turn)
}

// Nothing was edited in between.
spec fn holds_the_same(before: Logbook, after: Logbook) -> Bool {
  identical(after.past, Past { ..before.past, now: after.past.now })
    and identical(after.plant.disk.sources, before.plant.disk.sources)
    and identical(after.plant.disk.round, before.plant.disk.round)
    and after.plant.disk.era == before.plant.disk.era
    and after.plant.schedule == before.plant.schedule
    and after.plant.number == before.plant.number
}

fn send_one(edit log: Logbook, time: Moment) -> Sent {
  claim holds_the_same(old log, log) and log.sent.frames == (old log).sent.frames + [result.frame]
  claim log.plant.slot == (old log).plant.slot + 1
  claim if is_reserved((old log).plant.slot, log.plant.schedule.sweep_share) {
    result.traffic == :sweep
  }

  claim if (old log).plant.unsent_count() == 0 {
    log.plant.unsent_count() == 0 and result.traffic != :changes
  }

  claim log.plant.encoder.uncovered() - (old log).plant.encoder.uncovered()
    == if result.traffic == :parity { -log.plant.schedule.interleaving.group_size } else { 1 }

  // Each sweep page brings every other page one step closer.
  claim every range in 0..log.past.layout.range_count {
    every index in 0..log.past.page_count(range) {
      log.past.carries_latest_page(result.frame, range, index)
        or pages_ahead(log, range, index)
          <= pages_ahead(old log, range, index) - Int(result.traffic == :sweep)
    }
  }

  proof turns_add_up(log.past.histories, log.plant.disk.round, log.plant.disk.next_turn)
  log.wait_until(time)
  log.send()
}

// The two deadlines in rule 6.
spec fn is_long_enough(log: Logbook, slots: Int) -> Bool {
  round = round_pages(log)
  schedule = log.plant.schedule
  slots * schedule.sweep_share >= 100 * (log.plant.sweep.size + round)
    or (log.plant.has_just_started() and slots >= round + round / schedule.interleaving.group_size)
}

// The plant stays up, with no edits, and fills a slot at each of these times.
pub fn send_all(edit log: Logbook, times: [Moment]) -> List<Frame> {
  claim holds_the_same(old log, log) and log.sent.frames == (old log).sent.frames + result

  // If that's long enough, it sends every page of every range.
  claim if is_long_enough(old log, times.size) {
    every range in 0..log.past.layout.range_count { covers(result, log.past, range) }
  }

  spec start = log
  spec share = log.plant.schedule.sweep_share
  spec group_size = log.plant.schedule.interleaving.group_size
  spec var pages = 0
  var frames = List<Frame>()
  for slot, time in times {
    invariant pages >= reserved_among(start.plant.slot, slot, share)
    invariant if start.plant.has_just_started() {
      log.plant.unsent_count() == 0
        and log.plant.encoder.uncovered() == pages - (slot - pages) * group_size
    }

    invariant every range in 0..log.past.layout.range_count {
      every index in 0..log.past.page_count(range) {
        (any frame in frames { log.past.carries_latest_page(frame, range, index) })
          or pages_ahead(log, range, index) <= pages_ahead(start, range, index) - pages
      }
    }

    packet = send_one(edit log, time)
    spec pages += Int(packet.traffic == :sweep)
    frames.push(packet.frame)
  }

  proof every_run_has_its_share(start.plant.slot, times.size, share)
  prove if is_long_enough(start, times.size) {
    pages >= start.plant.sweep.size + round_pages(start)
  }

  prove every range in 0..log.past.layout.range_count {
    every index in 0..log.past.page_count(range) {
      pages_ahead(log, range, index) >= 0
        and pages_ahead(start, range, index) < start.plant.sweep.size + round_pages(start)
    }
  } by {
    every_page_is_due(start, range, index)
  }

  frames
}

// Rule 6 as a whole. After any run of the plant, and any events at the office, both stay up for
// long enough, and the frames all arrive. Then the mirror has exactly the plant's records.
pub fn catches_up(
  take log: Logbook,
  earlier: [OfficeEvent],
  plant_count: Size,
  clock_limit: ClockLimit,
  plant_number: Int,
  times: [Moment],
) -> Mirror {
  proved require plant_number == log.plant.number
    and plant_number < plant_count
    and log.explains(earlier, plant_number)
  claim if is_long_enough(old log, times.size) {
    every range in 0..(old log).past.layout.range_count {
      has_caught_up(result, plant_number, old log, range)
    }
  }

  frames = send_all(edit log, times)
  var mirror = mirror_after(earlier, plant_count, clock_limit, plant_number, log)
  arrivals = frames.map(frame => (frame, log.past.now))
  heard = receive_all(edit mirror, plant_number, arrivals, log)
  prove every at, frame in frames { arrivals[at].0 == frame and heard.has(frame) }
  mirror
}
