// Joins the proofs about the plant to those about the mirror, over whole runs. None of this runs.
//
// A plant never hears from the office, so its run can be taken first, and written in a logbook. The
// link may then deliver any of its frames, however often and in whatever order. That covers every
// loss, repeat and delay, and since a run can be cut off anywhere, it covers every moment too.
import ./labels { Transcript }
import ./mirror { Feed, Mirror }
import ./parity { Frame }
import ./plant { Disk, Plant, Sent }
import ./records { Era, RecordKey, Value }
import ./schedule { Schedule }
import ./source { Source }
import ./truth { History, Past, is_current, is_history }

// A real plant, beside a record of all that it has held and sent.
pub type Logbook {
  pub readonly plant: Plant,
  pub readonly past: Past,
  pub readonly sent: ProofOnly<Transcript>,
}
  // Every frame that was ever sent is true, and truly labeled.
  claim @sent.has_true_labels() and every frame in @sent.frames { @past.is_true_frame(frame) }

  claim @past.is_sound() and @plant.is_at(@past) and @plant.has_sent(@sent)
  claim every index, source in @plant.disk.sources {
    @past.histories[index].latest == source.stamp(@plant.disk.era)
  }

fn first_history(source: Source, era: Era, now: Moment) -> History {
  claim is_history(result)
    and is_current(source, era, result, now)
    and result.latest == source.stamp(era)

  var history = History.new(now)
  history.add(source, era, now)
  history
}

// The disk may already have records on it.
pub fn Logbook.new(disk: Disk, schedule: Schedule, now: Moment) -> Logbook {
  var histories = List<History>()
  for source in disk.sources { histories.push(first_history(source, disk.era, now)) }
  Logbook {
    plant: Plant.boot(disk, schedule),
    past: Past { layout: disk.layout, histories, now },
    sent: proof_only(Transcript { frames: [] }),
  }
}

pub fn Logbook.write(edit self, key: RecordKey, value: Value?) {
  index = @past.layout.range_of(key) else panic("a plant refuses a key past its last range")
  @plant.write(key, value)
  @past.histories[index].add(@plant.disk.sources[index], @plant.disk.era, @past.now)
}

pub fn Logbook.send(edit self) -> Sent {
  packet = @plant.send(@past.now)
  @sent = proof_only(@sent.plus(packet.frame))
  packet
}

pub fn Logbook.restart(edit self) { @plant.restart() }

// The plant's clock never goes back.
pub fn Logbook.wait_until(edit self, time: Moment) { @past.now = max(@past.now, time) }

pub type OfficeEvent = arrival(plant: Int, frame: Frame, now: Moment) | restart | lost_disk

// All that arrived on this plant's link was either sent by it, or fails its checksum.
pub spec fn Logbook.explains(self, events: [OfficeEvent], plant: Int) -> Bool {
  every event in events {
    if event is :arrival(sender, frame, _) and sender == plant { @sent.can_deliver(frame) }
  }
}

pub spec fn Logbook.is_mirrored_by(self, feed: Feed) -> Bool {
  feed.agrees_with(@past) and feed.decoder.holds_only(@sent)
}

// The mirror agrees with a plant whatever happens at the office, whatever its clock says, and
// whatever arrives on the other plants' links.
pub fn mirror_after(events: [OfficeEvent], plant_count: Size, plant: Int, log: Logbook) -> Mirror {
  proved require 0 <= plant < plant_count and log.explains(events, plant)
  claim result.layout == log.past.layout and result.feeds.size == plant_count
  claim log.is_mirrored_by(result.feeds[plant])

  var mirror = Mirror.new(log.past.layout, plant_count)
  for event in events {
    invariant mirror.layout == log.past.layout and mirror.feeds.size == plant_count
    invariant log.is_mirrored_by(mirror.feeds[plant])

    match event {
      :arrival(sender, frame, now) => _ = mirror.receive(sender, frame, now)
      :restart => mirror.restart()
      :lost_disk => mirror = Mirror.new(log.past.layout, plant_count)
    }
  }

  mirror
}
