// The office's node. Each plant has a link of its own, which tells the mirror who sent a frame.
import ./decoder { Decoder }
import ./labels { Transcript }
import ./messages { SweepPage }
import ./parity { Frame }
import ./records { Layout }
import ./replica { Replica }
import ./wire { Packet }

// What came of one frame.
pub data Receipt {
  is_damaged: Bool = false,
  recovered: Frame? = none,
  inferred_deletions: Int = 0,
  misfits: Int = 0,  // Changes and pages that were ignored, as they don't fit the agreed layout.
}

// All that the mirror has from one plant.
pub type Feed {
  pub readonly replicas: List<Replica>,  // One for each range.
  pub readonly decoder: Decoder = Decoder.new(),
}

pub type Mirror { pub readonly layout: Layout, pub readonly feeds: List<Feed> }

pub fn Mirror.new(layout: Layout, plant_count: Size) -> Mirror {
  feed = Feed { replicas: List.filled(layout.range_count, Replica.new()) }
  Mirror { layout, feeds: List.filled(plant_count, feed) }
}

// Loses the unfinished parity groups and sweeps.
pub fn Mirror.restart(edit self) {
  for edit feed in @feeds {
    feed.decoder = Decoder.new()
    for edit replica in feed.replicas { replica.restart() }
  }
}

pub fn Mirror.receive(edit self, plant: Int, frame: Frame, now: Moment) -> Receipt {
  require 0 <= plant < @feeds.size

  // What one plant sends never affects another's records.
  claim @feeds.size == (old @feeds).size
  claim every other in 0..@feeds.size {
    other == plant or identical(@feeds[other], (old @feeds)[other])
  }

  // A recovered frame is one that the plant sent, byte for byte.
  claim every sent: Transcript {
    if sent.has_true_labels()
        and sent.can_deliver(frame)
        and (old @feeds)[plant].decoder.holds_only(sent) {
      @feeds[plant].decoder.holds_only(sent)
        and if result.recovered is some(recovered) { sent.frames.has(recovered) } else { true }
    }
  }

  packet = wire.open(frame) else return Receipt { is_damaged: true }
  edit feed = @feeds[plant]
  var receipt = Receipt {}
  feed.apply(packet, @layout, now, edit receipt)

  // A rebuilt frame has its own checksum, so it's checked like any other.
  if feed.decoder.receive(frame, packet) is some(rebuilt) and wire.open(rebuilt) is some(lost) {
    feed.apply(lost, @layout, now, edit receipt)
    receipt.recovered = rebuilt
  }

  receipt
}

fn Feed.apply(edit self, packet: Packet, layout: Layout, now: Moment, edit receipt: Receipt) {
  claim identical(@decoder, old @decoder) and receipt.recovered == (old receipt).recovered

  match packet.body {
    :parity(_) => {}
    :message(_, :changes(changes)) => for change in changes {
      match layout.range_of(change.key) {
        some(index) => @replicas[index].apply_change(change)
        none => receipt.misfits += 1
      }
    }
    :message(_, :sweep(page)) => match range_swept_by(page, layout) {
      some(index) => {
        receipt.inferred_deletions += @replicas[index].apply_page(page)
        @replicas[index].confirm_freshness(page, now)
      }
      none => receipt.misfits += 1
    }
  }
}

// A plant with another layout would list only part of a range, and the rest would look deleted.
fn range_swept_by(page: SweepPage, layout: Layout) -> Int? {
  index = try layout.range_of(page.range.first)
  is_whole_range = layout.range(index) == page.range
  if is_whole_range and page.records.all(record => page.range.has(record.key)) {
    index
  } else {
    none
  }
}
