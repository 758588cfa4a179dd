// Joins the proofs about the plant to those about the mirror, over whole runs. None of this runs.
//
// A plant never hears from the office, so its run can be taken first, and written in a logbook. The
// link may then deliver any of its frames, however often and in whatever order. That covers every
// loss, repeat and delay, and since a run can be cut off anywhere, it covers every moment too.
import ./clocks { ClockLimit }
import ./labels { Transcript }
import ./mirror { Feed, Mirror }
import ./parity { Frame }
import ./plant { Disk, Plant, Sent }
import ./records { Era, PlantNumber, RecordKey, Stamp, Value }
import ./schedule { Schedule }
import ./source { Source }
import ./truth { History, Past, is_current, is_history }
import ./wire

// A real plant, beside a record of all that it has held and sent.
pub type Logbook {
  pub readonly plant: Plant,
  pub readonly past: Past,
  pub readonly sent: ProofOnly<Transcript>,
}
  // Every frame that was ever sent is true, and truly labeled.
  claim @sent.has_true_labels() and every frame in @sent.frames { @past.is_true_frame(frame) }
  claim every frame in @sent.frames { wire.open(frame)?.sender == @plant.number }

  claim @past.is_sound() and @plant.is_at(@past) and @plant.has_sent(@sent)
  claim every index, source in @plant.disk.sources {
    @past.histories[index].latest == source.stamp(@plant.disk.era)
  }

fn first_history(source: Source, era: Era, now: Moment) -> History {
  claim is_history(result)
    and is_current(source, era, result, now)
    and result.latest == source.stamp(era)

  var history = History.new(now)
  history.add(source, era, now)
  history
}

// The disk may already have records on it.
pub fn Logbook.new(
  plant_number: PlantNumber,
  disk: Disk,
  schedule: Schedule,
  now: Moment,
) -> Logbook {
  var histories = List<History>()
  for source in disk.sources { histories.push(first_history(source, disk.era, now)) }
  Logbook {
    plant: Plant.boot(plant_number, disk, schedule),
    past: Past { layout: disk.layout, histories, now },
    sent: proof_only(Transcript { frames: [] }),
  }
}

pub fn Logbook.write(edit self, key: RecordKey, value: Value?) {
  index = @past.layout.range_of(key) else panic("a plant refuses a key past its last range")
  @plant.write(key, value)
  @past.histories[index].add(@plant.disk.sources[index], @plant.disk.era, @past.now)
}

pub fn Logbook.send(edit self) -> Sent {
  packet = @plant.send(@past.now)
  @sent = proof_only(@sent.plus(packet.frame))
  packet
}

pub fn Logbook.restart(edit self) { @plant.restart() }

// The backup may be any disk with the plant's ranges. It becomes each range's latest version, so a
// restore counts as an edit of every record.
pub fn Logbook.restore(edit self, backup: Disk) {
  require backup.layout == @past.layout and @past.now > @plant.disk.era
  claim identical(@plant.disk.sources, backup.sources)

  @plant = Plant.restore(@plant.number, backup, @plant.schedule, @past.now)
  for index, source in backup.sources { @past.histories[index].add(source, @past.now, @past.now) }
}

// The plant's clock never goes back.
pub fn Logbook.wait_until(edit self, time: Moment) { @past.now = max(@past.now, time) }

// A link has its own plant's number, but a frame on it may name another as its sender.
pub type OfficeEvent = arrival(link: Int, frame: Frame, now: Moment) | restart | lost_disk

// All that arrived on this plant's link was sent by it, fails its checksum, or is a stray.
pub spec fn Logbook.explains(self, events: [OfficeEvent], plant_number: Int) -> Bool {
  every event in events {
    if event is :arrival(link, frame, _) and link == plant_number {
      @sent.can_deliver(frame, plant_number)
    }
  }
}

pub spec fn Logbook.is_mirrored_by(self, feed: Feed) -> Bool {
  feed.agrees_with(@past) and feed.decoder.holds_only(@sent)
}

// The mirror agrees with a plant whatever happens at the office, whatever its clock says, and
// whatever arrives on the other plants' links.
pub fn mirror_after(
  events: [OfficeEvent],
  plant_count: Size,
  clock_limit: ClockLimit,
  plant_number: Int,
  log: Logbook,
) -> Mirror {
  proved require 0 <= plant_number < plant_count and log.explains(events, plant_number)
  claim result.layout == log.past.layout and result.feeds.size == plant_count
  claim result.clock_limit == clock_limit
  claim log.is_mirrored_by(result.feeds[plant_number])

  var mirror = Mirror.new(log.past.layout, plant_count, clock_limit)
  for event in events {
    invariant mirror.layout == log.past.layout and mirror.feeds.size == plant_count
    invariant mirror.clock_limit == clock_limit
    invariant log.is_mirrored_by(mirror.feeds[plant_number])

    match event {
      :arrival(link, frame, now) => _ = mirror.receive(link, frame, now)
      :restart => mirror.restart()
      :lost_disk => mirror = Mirror.new(log.past.layout, plant_count, clock_limit)
    }
  }

  mirror
}

// Rule 10. Whatever a plant has ever sent is a stray on any other's link, and `Mirror.receive` is
// proved to ignore those.
pub proof fn frames_are_strays_on_other_links(log: Logbook, link: Int) {
  require link != log.plant.number
  claim every frame in log.sent.frames { wire.is_stray(frame, link) }
}

// Rule 5. Take any edit or restore, which was really made at `true_time`, when the plant's clock
// was no more than the limit ahead. If it's older than the age that's reported, every key has it.
pub proof fn no_range_looks_fresher_than_it_is(
  mirror: Mirror,
  plant_number: Int,
  log: Logbook,
  range: Int,
  stamp: Stamp,
  true_time: Moment,
  now: Moment,
) {
  require 0 <= plant_number < mirror.feeds.size and log.is_mirrored_by(mirror.feeds[plant_number])
  require 0 <= range < log.past.histories.size
  require log.past.histories[range].versions.get(stamp) is some(version)
    and version.made_at - true_time <= mirror.clock_limit
  claim if mirror.age_of(plant_number, range, now) is some(age) and now - true_time > age {
    every key: RecordKey {
      mirror.feeds[plant_number].replicas[range].stamp_of(key) >= stamp
    }
  }
}
