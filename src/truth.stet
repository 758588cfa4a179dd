// What it means for the mirror to show only what the plant held. None of this runs. The plant's and
// the mirror's claims use these terms, and src/end_to_end.stet joins them.
//
// A range's history is all that the plant ever holds in it, by stamp. A new replica agrees with
// any history, and it still does after any true message. Nothing is assumed about which messages
// arrive, how often or in what order, so this covers every loss, repeat and delay.
import ./messages { Change, Message, SweepPage }
import ./parity { Frame }
import ./records { Era, KeyRange, Layout, Record, RecordKey, Stamp, Value, no_stamp }
import ./replica { Replica }
import ./source { Source, lists_exactly }
import ./wire

pub data Version { made_at: Moment, records: Map<RecordKey, Value>, pages: List<List<Record>> }

pub type History { pub readonly versions: Map<Stamp, Version>, pub readonly latest: Stamp }
  claim @versions.has(@latest) and every stamp, _ in @versions { stamp <= @latest }

// `no_stamp` is the time before the range existed.
pub fn History.new(now: Moment) -> History {
  claim is_history(result) and result.latest == no_stamp

  var versions = Map<Stamp, Version>()
  versions[no_stamp] = version_of(Source.new(), now)
  History { versions, latest: no_stamp }
}

// Adds what the source holds after an edit or a restore.
pub fn History.add(edit self, source: Source, era: Era, now: Moment) {
  proved require source.stamp(era) > @latest

  @latest = source.stamp(era)
  @versions[@latest] = version_of(source, now)
}

fn version_of(source: Source, now: Moment) -> Version {
  Version { made_at: now, records: source.records, pages: source.pages() }
}

// `Source.pages` is proved to make such pages.
pub spec fn is_history(history: History) -> Bool {
  history.versions.get(no_stamp) is some(first)
    and first.records.is_empty()
    and every _, version in history.versions { lists_exactly(version.pages, version.records) }
}

spec fn has_edits_before(history: History, stamp: Stamp, time: Moment) -> Bool {
  every later, version in history.versions {
    if later > stamp { version.made_at >= time }
  }
}

pub spec fn is_true_change(history: History, era: Era, change: Change) -> Bool {
  history.versions.get(change.stamp(era)) is some(version)
    and version.records.get(change.key) == change.value
}

pub spec fn is_true_page(history: History, era: Era, page: SweepPage) -> Bool {
  history.versions.get(page.stamp(era)) is some(version)
    and page.page_count == version.pages.size
    and page.records == version.pages[page.index]
    and has_edits_before(history, page.stamp(era), page.taken_at)
}

// Each key shows what the plant held at that key's stamp. So a record that's missing from the
// mirror really was missing from the plant.
spec fn shows_only_what_was_held(replica: Replica, history: History) -> Bool {
  history.versions.has(replica.swept) and every key: RecordKey {
    history.versions.get(replica.stamp_of(key)) is some(version)
      and version.records.get(key) == replica.get(key)
  }
}

// No key lacks an edit from before the time that's reported.
spec fn is_as_fresh_as_reported(replica: Replica, history: History) -> Bool {
  if replica.fresh_as_of is some(time) {
    has_edits_before(history, replica.swept, time)
      and every key: RecordKey { replica.stamp_of(key) >= replica.swept }
  } else {
    true
  }
}

spec fn has_records_of_arrived_pages(replica: Replica, history: History) -> Bool {
  every sweep, open in replica.open_sweeps {
    history.versions.get(sweep.stamp) is some(version) and every index in 0..version.pages.size {
      if open.arrived.has(index) {
        every record in version.pages[index] { replica.stamp_of(record.key) >= sweep.stamp }
      }
    }
  }
}

spec fn open_sweeps_lack_a_page(replica: Replica, history: History) -> Bool {
  every sweep, open in replica.open_sweeps {
    history.versions.get(sweep.stamp) is some(version)
      and sweep.page_count == version.pages.size
      and any index in 0..sweep.page_count { not open.arrived.has(index) }
  }
}

pub spec fn agrees(replica: Replica, history: History) -> Bool {
  shows_only_what_was_held(replica, history)
    and is_as_fresh_as_reported(replica, history)
    and has_records_of_arrived_pages(replica, history)
    and open_sweeps_lack_a_page(replica, history)
}

// Whether the replica has this page of the range's last revision.
pub spec fn has_latest_page(replica: Replica, history: History, index: Int) -> Bool {
  replica.swept == history.latest or any sweep, open in replica.open_sweeps {
    sweep.stamp == history.latest and open.arrived.has(index)
  }
}

pub spec fn keeps_latest_pages(before: Replica, after: Replica, history: History) -> Bool {
  every index: Int {
    if has_latest_page(before, history, index) { has_latest_page(after, history, index) }
  }
}

pub spec fn goes_forward(before: Replica, after: Replica) -> Bool {
  after.latest_era >= before.latest_era
    and every key: RecordKey { after.stamp_of(key) >= before.stamp_of(key) }
}

// The source is at one of the history's versions, and the later ones haven't been made yet.
pub spec fn is_current(source: Source, era: Era, history: History, now: Moment) -> Bool {
  history.versions.get(source.stamp(era)) is some(version)
    and version.records == source.records
    and source.pages() returns _
    and version.pages == source.pages()
    and has_edits_before(history, source.stamp(era), now)
}

pub proof fn a_plant_tells_the_truth(
  source: Source,
  era: Era,
  history: History,
  range: KeyRange,
  key: RecordKey,
  now: Moment,
) {
  require is_current(source, era, history, now)
  claim is_true_change(history, era, source.change_for(key))
  claim every page in source.sweep(range, now) { is_true_page(history, era, page) }
}

// The history of each of a plant's ranges, up to the time on its clock.
pub data Past { layout: Layout, histories: List<History>, now: Moment }
  where histories.size == layout.range_count

pub spec fn Past.is_sound(self) -> Bool {
  every history in @histories { is_history(history) }
}

// A message is true of the range that its keys are in.
pub spec fn Past.is_true(self, era: Era, message: Message) -> Bool {
  match message {
    :changes(changes) => every change in changes { @is_true_change(era, change) }
    :sweep(page) => @is_true_page(era, page)
  }
}

pub spec fn Past.is_true_change(self, era: Era, change: Change) -> Bool {
  @layout.range_of(change.key) is some(index) and is_true_change(@histories[index], era, change)
}

pub spec fn Past.is_true_page(self, era: Era, page: SweepPage) -> Bool {
  @layout.range_of(page.range.first) is some(index)
    and page.range == @layout.range(index)
    and (every record in page.records { page.range.has(record.key) })
    and page.taken_at <= @now
    and is_true_page(@histories[index], era, page)
}

// Parity says nothing, and nor does a damaged frame.
pub spec fn Past.is_true_frame(self, frame: Frame) -> Bool {
  if wire.open(frame) is some(packet) and packet.body is :message(_, message) {
    @is_true(packet.group.era, message)
  }
}

// How many pages a sweep has, at the range's last revision.
pub spec fn History.page_count(self) -> Int { @versions.get(@latest)?.pages.size else 0 }

pub spec fn Past.page_count(self, range: Int) -> Int { @histories.get(range)?.page_count() else 0 }

pub spec fn Past.is_latest_page(self, era: Era, page: SweepPage, range: Int, index: Int) -> Bool {
  @layout.range_of(page.range.first) == range
    and page.stamp(era) == @histories[range].latest
    and page.index == index
}

pub spec fn Past.carries_latest_page(self, frame: Frame, range: Int, index: Int) -> Bool {
  wire.open(frame) is some(packet)
    and packet.body is :message(_, :sweep(page))
    and @is_latest_page(packet.group.era, page, range, index)
}

pub proof fn a_new_replica_agrees(history: History) {
  require is_history(history)
  claim agrees(Replica.new(), history)
}
