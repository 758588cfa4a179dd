// The proof of rule 6 in NOTES.md: once the editing stops, a round of sweeps brings the mirror up
// to date. None of this runs.
import ./end_to_end { Logbook }
import ./mirror { Mirror }
import ./parity { Frame }
import ./records { RecordKey }
import ./replica { Replica }
import ./truth { Past, Version, agrees, has_latest_page }

// Whether these frames include every page of the range's last revision.
spec fn covers(frames: [Frame], past: Past, range: Int) -> Bool {
  every index in 0..past.page_count(range) {
    any frame in frames { past.carries_latest_page(frame, range, index) }
  }
}

spec fn has_caught_up(mirror: Mirror, plant: Int, log: Logbook, range: Int) -> Bool {
  every key: RecordKey {
    mirror.feeds[plant].replicas[range].get(key) == log.plant.disk.sources[range].records.get(key)
  }
}

proof fn every_page_finishes_a_sweep(replica: Replica, history: [Version]) {
  require agrees(replica, history), history[history.size - 1].pages.size >= 1
  require every index in 0..history[history.size - 1].pages.size {
    has_latest_page(replica, history, index)
  }

  claim every key: RecordKey {
    replica.get(key) == history[history.size - 1].records.get(key)
  }

  prove has_latest_page(replica, history, 0)
  prove replica.swept_revision == history.size - 1
}

// Returns the frames that arrived or were recovered. The mirror doesn't restart meanwhile, but it
// may start from any state that `mirror_after` can leave it in.
pub fn receive_all(
  edit mirror: Mirror,
  plant: Int,
  arrivals: [(Frame, Moment)],
  log: Logbook,
) -> List<Frame> {
  proved require 0 <= plant < mirror.feeds.size and mirror.layout == log.past.layout
  proved require log.is_mirrored_by(mirror.feeds[plant])
  proved require every arrival in arrivals { log.sent.can_deliver(arrival.0) }
  claim mirror.feeds.size == (old mirror).feeds.size and mirror.layout == log.past.layout
  claim every arrival in arrivals { result.has(arrival.0) }

  // A range has caught up once all of its pages are in, in any order, and whatever else arrives.
  claim every range in 0..mirror.layout.range_count {
    if covers(result, log.past, range) { has_caught_up(mirror, plant, log, range) }
  }

  var heard = List<Frame>()
  for at, arrival in arrivals {
    invariant mirror.feeds.size == (old mirror).feeds.size and mirror.layout == log.past.layout
    invariant log.is_mirrored_by(mirror.feeds[plant])
    invariant every earlier in arrivals[..at] { heard.has(earlier.0) }
    invariant every frame in heard { mirror.feeds[plant].has_page_in(frame, log.past) }

    (frame, now) = arrival
    heard.push(frame)
    if mirror.receive(plant, frame, now).recovered is some(recovered) { heard.push(recovered) }
  }

  prove every range in 0..mirror.layout.range_count {
    if covers(heard, log.past, range) { has_caught_up(mirror, plant, log, range) }
  } by {
    every_page_finishes_a_sweep(mirror.feeds[plant].replicas[range], log.past.histories[range])
  }

  heard
}
