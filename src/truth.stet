// What it means for the mirror to show only what the plant held. None of this runs. The plant's and
// the mirror's claims use these terms, and src/end_to_end.stet joins them.
//
// A range's history is all that the plant ever holds in it, by revision. A new replica agrees with
// any history, and it still does after any true message. Nothing is assumed about which messages
// arrive, how often or in what order, so this covers every loss, repeat and delay.
import ./messages { Change, Message, SweepPage }
import ./parity { Frame }
import ./records { KeyRange, Layout, Record, RecordKey, Value }
import ./replica { Replica }
import ./source { Source, lists_exactly }
import ./wire

pub data Version { made_at: Moment, records: Map<RecordKey, Value>, pages: List<List<Record>> }

// Revision 0 is the time before the range existed. `Source.pages` is proved to make such pages.
pub spec fn is_history(history: [Version]) -> Bool {
  history.size > 0
    and history[0].records.is_empty()
    and every version in history { lists_exactly(version.pages, version.records) }
}

spec fn has_edits_before(history: [Version], revision: Int, time: Moment) -> Bool {
  every later in 0..history.size {
    if later > revision { history[later].made_at >= time }
  }
}

pub spec fn is_true_change(history: [Version], change: Change) -> Bool {
  change.revision < history.size
    and history[change.revision].records.get(change.key) == change.value
}

pub spec fn is_true_page(history: [Version], page: SweepPage) -> Bool {
  page.revision < history.size
    and page.page_count == history[page.revision].pages.size
    and page.records == history[page.revision].pages[page.index]
    and has_edits_before(history, page.revision, page.taken_at)
}

// Each key shows what the plant held at that key's revision. So a record that's missing from the
// mirror really was missing from the plant.
spec fn shows_only_what_was_held(replica: Replica, history: [Version]) -> Bool {
  replica.swept_revision < history.size and every key: RecordKey {
    0 <= replica.revision_of(key) < history.size
      and history[replica.revision_of(key)].records.get(key) == replica.get(key)
  }
}

// No key lacks an edit from before the time that's reported.
spec fn is_as_fresh_as_reported(replica: Replica, history: [Version]) -> Bool {
  if replica.fresh_as_of is some(time) {
    has_edits_before(history, replica.swept_revision, time)
      and every key: RecordKey { replica.revision_of(key) >= replica.swept_revision }
  } else {
    true
  }
}

spec fn has_records_of_arrived_pages(replica: Replica, history: [Version]) -> Bool {
  every sweep, open in replica.open_sweeps {
    sweep.revision < history.size and every index in 0..history[sweep.revision].pages.size {
      if open.arrived.has(index) {
        every record in history[sweep.revision].pages[index] {
          replica.revision_of(record.key) >= sweep.revision
        }
      }
    }
  }
}

spec fn open_sweeps_lack_a_page(replica: Replica, history: [Version]) -> Bool {
  every sweep, open in replica.open_sweeps {
    sweep.revision < history.size
      and sweep.page_count == history[sweep.revision].pages.size
      and any index in 0..sweep.page_count { not open.arrived.has(index) }
  }
}

pub spec fn agrees(replica: Replica, history: [Version]) -> Bool {
  shows_only_what_was_held(replica, history)
    and is_as_fresh_as_reported(replica, history)
    and has_records_of_arrived_pages(replica, history)
    and open_sweeps_lack_a_page(replica, history)
}

// Whether the replica has this page of the range's last revision.
pub spec fn has_latest_page(replica: Replica, history: [Version], index: Int) -> Bool {
  latest = history.size - 1
  replica.swept_revision == latest or any sweep, open in replica.open_sweeps {
    sweep.revision == latest and open.arrived.has(index)
  }
}

pub spec fn keeps_latest_pages(before: Replica, after: Replica, history: [Version]) -> Bool {
  every index: Int {
    if has_latest_page(before, history, index) { has_latest_page(after, history, index) }
  }
}

pub spec fn goes_forward(before: Replica, after: Replica) -> Bool {
  every key: RecordKey { after.revision_of(key) >= before.revision_of(key) }
}

// The source is at one of the history's revisions, and the later ones haven't been made yet.
pub spec fn is_current(source: Source, history: [Version], now: Moment) -> Bool {
  source.revision < history.size
    and history[source.revision].records == source.records
    and source.pages() returns _
    and history[source.revision].pages == source.pages()
    and has_edits_before(history, source.revision, now)
}

pub proof fn a_plant_tells_the_truth(
  source: Source,
  history: [Version],
  range: KeyRange,
  key: RecordKey,
  now: Moment,
) {
  require is_current(source, history, now)
  claim is_true_change(history, source.change_for(key))
  claim every page in source.sweep(range, now) { is_true_page(history, page) }
}

// The history of each of a plant's ranges, up to the time on its clock.
pub data Past { layout: Layout, histories: List<List<Version>>, now: Moment }
  where histories.size == layout.range_count

pub spec fn Past.is_sound(self) -> Bool {
  every history in @histories { is_history(history) }
}

// A message is true of the range that its keys are in.
pub spec fn Past.is_true(self, message: Message) -> Bool {
  match message {
    :changes(changes) => every change in changes { @has_change(change) }
    :sweep(page) => @has_page(page)
  }
}

pub spec fn Past.has_change(self, change: Change) -> Bool {
  @layout.range_of(change.key) is some(index) and is_true_change(@histories[index], change)
}

pub spec fn Past.has_page(self, page: SweepPage) -> Bool {
  @layout.range_of(page.range.first) is some(index)
    and page.range == @layout.range(index)
    and (every record in page.records { page.range.has(record.key) })
    and page.taken_at <= @now
    and is_true_page(@histories[index], page)
}

// Parity says nothing, and nor does a damaged frame.
pub spec fn Past.is_true_frame(self, frame: Frame) -> Bool {
  if wire.open(frame)?.body is some(:message(_, message)) { @is_true(message) }
}

pub spec fn Past.latest(self, range: Int) -> Version? { (try @histories.get(range)).last() }

// How many pages a sweep of this range has, at its last revision.
pub spec fn Past.page_count(self, range: Int) -> Int { @latest(range)?.pages.size else 0 }

pub spec fn Past.is_latest_page(self, page: SweepPage, range: Int, index: Int) -> Bool {
  @layout.range_of(page.range.first) == range
    and page.revision == @histories[range].size - 1
    and page.index == index
}

pub spec fn Past.carries_latest_page(self, frame: Frame, range: Int, index: Int) -> Bool {
  wire.open(frame)?.body is some(:message(_, :sweep(page))) and @is_latest_page(page, range, index)
}

pub proof fn a_new_replica_agrees(history: [Version]) {
  require is_history(history)
  claim agrees(Replica.new(), history)
}
