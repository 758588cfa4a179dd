// The office's node. Each plant has a link of its own, on which only its own frames count.
import ./clocks { ClockLimit, is_too_far_ahead }
import ./decoder { Decoder }
import ./labels { Transcript }
import ./messages { Change, Message, SweepPage }
import ./parity { Frame }
import ./records { Era, Layout }
import ./replica { Replica }
import ./truth { Past, agrees, goes_forward, has_latest_page, keeps_latest_pages }
import ./wire { Packet }

// What came of one frame.
pub data Receipt {
  is_damaged: Bool = false,
  is_stray: Bool = false,  // It didn't name the plant whose link it came on, so it was ignored.
  recovered: Frame? = none,
  inferred_deletions: Int = 0,
  misfits: Int = 0,  // Changes and pages that were ignored, as they don't fit the agreed layout.
  untrusted_pages: Int = 0,  // Those that were dated too far ahead to count toward freshness.
  renewed: List<Int> = [],  // The ranges that are now fresh as of a later date.
}

// All that the mirror has from one plant.
pub type Feed {
  pub readonly replicas: List<Replica>,  // One for each range.
  pub readonly decoder: Decoder = Decoder.new(),
}

pub type Mirror {
  pub readonly layout: Layout,
  pub readonly clock_limit: ClockLimit,
  pub readonly feeds: List<Feed>,
}
  claim every feed in @feeds { feed.replicas.size == @layout.range_count }

pub fn Mirror.new(layout: Layout, plant_count: Size, clock_limit: ClockLimit = 0s) -> Mirror {
  feed = Feed { replicas: List.filled(layout.range_count, Replica.new()) }
  Mirror { layout, clock_limit, feeds: List.filled(plant_count, feed) }
}

// The range has every edit that's older than this. It's none until a sweep has confirmed the range.
pub fn Mirror.age_of(self, plant_number: Int, range: Int, now: Moment) -> Duration? {
  clocks.age_of(try @feeds[plant_number].replicas[range].fresh_as_of, now, @clock_limit)
}

// Loses the unfinished parity groups and sweeps.
pub fn Mirror.restart(edit self) {
  claim identical(self, Mirror { ..old self, feeds: @feeds }) and @feeds.size == (old @feeds).size
  claim every plant_number, feed in @feeds { feed.is_restart_of((old @feeds)[plant_number]) }

  for edit feed in @feeds {
    feed.decoder = Decoder.new()
    for edit replica in feed.replicas { replica.restart() }
  }
}

// `link` is the one that the frame came on. Each link has its own plant's number.
pub fn Mirror.receive(edit self, link: Int, frame: Frame, now: Moment) -> Receipt {
  require 0 <= link < @feeds.size

  // Rule 10: a frame that doesn't name the link's plant changes nothing.
  claim result.is_stray == wire.is_stray(frame, link)
  claim if result.is_stray {
    identical(self, old self) and result == Receipt { is_stray: true }
  }

  // What one plant sends never affects another's records.
  claim @feeds.size == (old @feeds).size
  claim every other in 0..@feeds.size {
    other == link or identical(@feeds[other], (old @feeds)[other])
  }

  // A recovered frame is one that the plant sent, byte for byte.
  claim every sent: Transcript {
    if sent.has_true_labels()
        and sent.can_deliver(frame, link)
        and (old @feeds)[link].decoder.holds_only(sent) {
      @feeds[link].decoder.holds_only(sent)
        and if result.recovered is some(recovered) { sent.frames.has(recovered) }
    }
  }

  // A group with its parity and one gap is always rebuilt.
  claim every sent: Transcript, gap: Size {
    decoder = (old @feeds)[link].decoder
    if sent.has_true_labels()
        and sent.frames.has(frame)
        and decoder.holds_only(sent)
        and wire.open(frame) is some(packet)
        and packet.sender == link
        and decoder.is_left_one_gap(packet, sent, gap) {
      result.recovered == sent.frames_in(packet.group)[gap]
    }
  }

  // True messages keep each replica in agreement with its own range at the plant, and bring it
  // closer to catching up.
  claim every past: Past {
    if past.layout == @layout
        and past.is_sound()
        and (old @feeds)[link].agrees_with(past)
        and every heard in result.frames_heard(frame) { past.is_true_frame(heard) } {
      @feeds[link].agrees_with(past)
        and @feeds[link].keeps_pages_of((old @feeds)[link], past)
        and every heard in result.frames_heard(frame) {
          @feeds[link].holds_frame_if_latest(heard, past)
        }
    }
  }

  // Whatever the frame holds, no record goes back to an older stamp, and no range forgets an era.
  claim @layout == old @layout and @feeds[link].is_ahead_of((old @feeds)[link])

  // The frame's message is taken, and so is a recovered one.
  claim every heard in result.frames_heard(frame) { @feeds[link].has_taken(heard, @layout) }

  // Damage, parity and pages that don't fit the agreed layout change no replica.
  claim if every heard in result.frames_heard(frame) { is_ignorable_frame(heard, @layout) } {
    identical(@feeds[link].replicas, (old @feeds)[link].replicas)
  }

  // No range is confirmed by a date that's more than the limit ahead, and each such page is
  // counted.
  claim @clock_limit == old @clock_limit
  claim @feeds[link].trusts_no_later_than((old @feeds)[link], now, @clock_limit)
  claim result.untrusted_pages
    == Int(not result.is_stray and @is_untrusted(frame, now))
      + Int(result.recovered is some(recovered) and @is_untrusted(recovered, now))

  // Rule 11: a range is only renewed from the latest era that it has had a change or a page from.
  claim every range, had in (old @feeds)[link].replicas {
    @feeds[link].replicas[range].fresh_as_of == had.fresh_as_of
      or any heard in result.frames_heard(frame) {
        wire.open(heard) is some(packet) and packet.group.era >= had.latest_era
      }
  }

  // Every range whose freshness changes is named.
  claim @feeds[link].is_renewed_only_in(result.renewed, (old @feeds)[link])

  packet = wire.open(frame) else return Receipt { is_damaged: true }
  if packet.sender != link { return Receipt { is_stray: true } }

  edit feed = @feeds[link]
  var receipt = Receipt {}
  feed.apply(packet, @layout, @clock_limit, now, edit receipt)

  // A rebuilt frame has its own checksum, so it's checked like any other.
  if feed.decoder.receive(frame, packet) is some(rebuilt) and wire.open(rebuilt) is some(lost) {
    feed.apply(lost, @layout, @clock_limit, now, edit receipt)
    receipt.recovered = rebuilt
  }

  receipt
}

// Takes the packet's message, if it has one, and adds what came of it to the receipt.
fn Feed.apply(
  edit self,
  packet: Packet,
  layout: Layout,
  clock_limit: ClockLimit,
  now: Moment,
  edit receipt: Receipt,
) {
  proved require @replicas.size == layout.range_count

  // Recovering frames is left to the caller.
  claim identical(@decoder, old @decoder) and receipt.recovered == (old receipt).recovered

  // The message is taken, as far as it fits the agreed layout.
  claim if packet.body is :message(_, message) { @has_message(packet.group.era, message, layout) }

  // Parity, or a page that doesn't fit, changes no replica.
  claim if is_ignorable(packet, layout) { identical(@replicas, old @replicas) }

  // No record or era goes back, and no date that's more than the limit ahead confirms a range.
  claim @is_ahead_of(old self) and @trusts_no_later_than(old self, now, clock_limit)

  // A page with such a date is counted, and nothing else is.
  claim receipt.untrusted_pages
    == (old receipt).untrusted_pages + Int(is_untrusted(packet, layout, clock_limit, now))

  // Rule 11: nothing from an earlier era renews a range.
  claim every range, had in old @replicas {
    @replicas[range].fresh_as_of == had.fresh_as_of or packet.group.era >= had.latest_era
  }

  // The receipt names every range whose freshness changes.
  claim @is_renewed_only_in(receipt.renewed, old self)

  // It keeps those that it had, since a frame shares its receipt with any that it recovers.
  claim every range in (old receipt).renewed { receipt.renewed.has(range) }

  // A true message keeps each replica in agreement with the plant. For rule 6, a page of a range's
  // last revision is kept, and none is forgotten.
  claim every past: Past {
    if past.layout == layout
        and past.is_sound()
        and (old self).agrees_with(past)
        and (packet.body is :parity(_)
          or packet.body is :message(_, message) and past.is_true(packet.group.era, message)) {
      @agrees_with(past)
        and @keeps_pages_of(old self, past)
        and if packet.body is :message(_, :sweep(page)) {
          @holds_page_if_latest(packet.group.era, page, past)
        }
    }
  }

  // A page that's dated within the limit confirms its range, if the mirror has all of its revision,
  // and nothing from a later era.
  claim if packet.body is :message(_, :sweep(page))
      and range_swept_by(page, layout) is some(index)
      and page.taken_at - now <= clock_limit
      and packet.group.era >= @replicas[index].latest_era
      and page.stamp(packet.group.era) <= @replicas[index].swept {
    @replicas[index].fresh_as_of is some(date) and date >= page.taken_at
  }

  era = packet.group.era
  match packet.body {
    :parity(_) => {}
    :message(_, :changes(changes)) => for change in changes {
      @apply_change(era, change, layout, edit receipt)
    }
    :message(_, :sweep(page)) => @apply_page(era, page, layout, clock_limit, now, edit receipt)
  }
}

fn Feed.apply_change(edit self, era: Era, change: Change, layout: Layout, edit receipt: Receipt) {
  match layout.range_of(change.key) {
    some(range) => @replicas[range].apply_change(era, change)
    none => receipt.misfits += 1
  }
}

// A page gives its records and deletions whatever its date, but freshness only if that's trusted.
fn Feed.apply_page(
  edit self,
  era: Era,
  page: SweepPage,
  layout: Layout,
  clock_limit: ClockLimit,
  now: Moment,
  edit receipt: Receipt,
) {
  range = range_swept_by(page, layout) else {
    receipt.misfits += 1
    return
  }

  receipt.inferred_deletions += @replicas[range].apply_page(era, page)
  if is_too_far_ahead(page.taken_at, now, clock_limit) {
    receipt.untrusted_pages += 1
  } else {
    @renew(range, era, page, edit receipt)
  }
}

fn Feed.renew(edit self, range: Int, era: Era, page: SweepPage, edit receipt: Receipt) {
  had = @replicas[range].fresh_as_of
  @replicas[range].confirm_freshness(era, page)
  if @replicas[range].fresh_as_of != had { receipt.renewed.push(range) }
}

// A plant with another layout would list only part of a range, and the rest would look deleted.
fn range_swept_by(page: SweepPage, layout: Layout) -> Int? {
  claim every index in 0..layout.range_count {
    (result == index)
      == (page.range == layout.range(index)
        and every record in page.records { page.range.has(record.key) })
  }

  index = try layout.range_of(page.range.first)
  is_whole_range = layout.range(index) == page.range
  if is_whole_range and page.records.all(record => page.range.has(record.key)) {
    index
  } else {
    none
  }
}

spec fn is_ignorable(packet: Packet, layout: Layout) -> Bool {
  packet.body is :parity(_)
    or packet.body is :message(_, :sweep(page)) and range_swept_by(page, layout) is none
}

spec fn is_ignorable_frame(frame: Frame, layout: Layout) -> Bool {
  if wire.open(frame) is some(packet) { is_ignorable(packet, layout) }
}

spec fn is_untrusted(packet: Packet, layout: Layout, limit: ClockLimit, now: Moment) -> Bool {
  packet.body is :message(_, :sweep(page))
    and range_swept_by(page, layout) is not none
    and page.taken_at - now > limit
}

spec fn Mirror.is_untrusted(self, frame: Frame, now: Moment) -> Bool {
  wire.open(frame) is some(packet) and is_untrusted(packet, @layout, @clock_limit, now)
}

// Each range has kept its freshness, or gone on to a date that's at most the limit ahead of now.
spec fn Feed.trusts_no_later_than(self, before: Feed, now: Moment, limit: ClockLimit) -> Bool {
  @replicas.size == before.replicas.size and every index, replica in @replicas {
    had = before.replicas[index].fresh_as_of
    replica.fresh_as_of == had
      or (replica.fresh_as_of is some(date)
        and date - now <= limit
        and if had is some(earlier) { earlier < date })
  }
}

pub spec fn Feed.is_renewed_only_in(self, ranges: [Int], before: Feed) -> Bool {
  @replicas.size == before.replicas.size and every index, replica in @replicas {
    replica.fresh_as_of == before.replicas[index].fresh_as_of or ranges.has(index)
  }
}

// The frame that arrived, unless it was a stray, and any that it let the mirror recover.
spec fn Receipt.frames_heard(self, arrived: Frame) -> [Frame] {
  if @is_stray { return [] }
  if @recovered is some(recovered) { [arrived, recovered] } else { [arrived] }
}

pub spec fn Feed.agrees_with(self, past: Past) -> Bool {
  @replicas.size == past.histories.size
    and every index, replica in @replicas { agrees(replica, past.histories[index]) }
}

// No page of a range's last revision has been forgotten.
pub spec fn Feed.keeps_pages_of(self, before: Feed, past: Past) -> Bool {
  @replicas.size == before.replicas.size == past.histories.size
    and every range, replica in @replicas {
      keeps_latest_pages(before.replicas[range], replica, past.histories[range])
    }
}

// If the page is of its range's last revision, then that range's replica has it.
spec fn Feed.holds_page_if_latest(self, era: Era, page: SweepPage, past: Past) -> Bool {
  every range, replica in @replicas {
    if past.is_latest_page(era, page, range, page.index) {
      has_latest_page(replica, past.histories[range], page.index)
    }
  }
}

pub spec fn Feed.holds_frame_if_latest(self, frame: Frame, past: Past) -> Bool {
  if wire.open(frame) is some(packet) and packet.body is :message(_, :sweep(page)) {
    @holds_page_if_latest(packet.group.era, page, past)
  }
}

// It has the same records, freshness and latest eras, and nothing else.
spec fn Feed.is_restart_of(self, before: Feed) -> Bool {
  (every sent: Transcript { @decoder.holds_only(sent) })
    and @replicas.size == before.replicas.size
    and every index, replica in @replicas { replica.is_restart_of(before.replicas[index]) }
}

pub spec fn Feed.is_ahead_of(self, before: Feed) -> Bool {
  @replicas.size == before.replicas.size
    and every index, replica in @replicas { goes_forward(before.replicas[index], replica) }
}

pub spec fn Feed.has_taken(self, frame: Frame, layout: Layout) -> Bool {
  if wire.open(frame) is some(packet) and packet.body is :message(_, message) {
    @has_message(packet.group.era, message, layout)
  }
}

// Each record in the message is in the replica of its range, at that stamp or a newer one. That
// replica knows of the message's era, as does that of a page with no records.
spec fn Feed.has_message(self, era: Era, message: Message, layout: Layout) -> Bool {
  @replicas.size == layout.range_count and match message {
    :changes(changes) => every change in changes {
      if layout.range_of(change.key) is some(index) {
        @replicas[index].stamp_of(change.key) >= change.stamp(era)
          and @replicas[index].latest_era >= era
      }
    }
    :sweep(page) => if range_swept_by(page, layout) is some(index) {
      @replicas[index].latest_era >= era and every record in page.records {
        @replicas[index].stamp_of(record.key) >= page.stamp(era)
      }
    }
  }
}
