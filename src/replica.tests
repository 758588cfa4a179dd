import random
import ./records { KeyRange, Record, Revision, first_era }

fn put(key: RecordKey, revision: Revision, text: Str) -> Change {
  Change { key, revision, value: copy text.bytes }
}

fn deletion(key: RecordKey, revision: Revision) -> Change { Change { key, revision, value: none } }

fn Replica.text(self, key: RecordKey) -> Text? { (try @get(key)).into_text() }

test "the newest change wins, whichever arrives first" {
  var replica = Replica.new()
  replica.apply_change(first_era, put(1, 3, "new"))
  replica.apply_change(first_era, put(1, 2, "old"))
  expect replica.text(1) == "new"

  replica.apply_change(first_era, put(1, 4, "newer"))
  expect replica.text(1) == "newer" and replica.get(2) is none
}

test "a late change doesn't undo an announced deletion" {
  var replica = Replica.new()
  replica.apply_change(first_era, deletion(1, 3))
  replica.apply_change(first_era, put(1, 2, "late"))
  expect replica.get(1) is none

  replica.apply_change(first_era, put(1, 4, "made again"))
  expect replica.text(1) == "made again"
}

// A page on which each of these keys has the value "swept".
fn page(revision: Revision, index: Size, page_count: Size, keys: [RecordKey]) -> SweepPage {
  SweepPage {
    range: KeyRange { first: 0, last: 9 },
    revision,
    taken_at: Moment.epoch(),
    index,
    page_count,
    records: keys.map(key => Record { key, value: copy "swept".bytes }),
  }
}

test "a sweep's records are taken at once, but it deletes nothing until it's complete" {
  var replica = Replica.new()
  replica.apply_change(first_era, put(5, 2, "deleted since"))
  expect replica.apply_page(first_era, page(7, 2, 3, [3])) == 0
  expect replica.apply_page(first_era, page(7, 0, 3, [1])) == 0

  // A repeat doesn't stand in for page 1.
  expect replica.apply_page(first_era, page(7, 0, 3, [1])) == 0
  expect replica.text(3) == "swept" and replica.text(5) == "deleted since"

  expect replica.apply_page(first_era, page(7, 1, 3, [2])) == 1
  expect replica.entries.keys().sorted() == [1, 2, 3] and replica.open_sweeps.is_empty()
}

test "pages of different revisions don't add up to a sweep" {
  var replica = Replica.new()
  replica.apply_change(first_era, put(5, 2, "kept"))
  expect replica.apply_page(first_era, page(7, 0, 2, [1])) == 0
  expect replica.apply_page(first_era, page(8, 1, 2, [2])) == 0
  expect replica.text(5) == "kept" and replica.swept.revision == 0
}

test "a complete sweep leaves alone a copy that's as new as it is, or newer" {
  var replica = Replica.new()
  replica.apply_change(first_era, put(1, 8, "edited since"))
  replica.apply_change(first_era, deletion(2, 8))
  replica.apply_change(first_era, put(3, 8, "made since"))
  replica.apply_change(first_era, put(4, 7, "a tie"))
  expect replica.apply_page(first_era, page(7, 0, 1, [1, 2])) == 0
  expect replica.text(1) == "edited since" and replica.get(2) is none
  expect replica.text(3) == "made since" and replica.text(4) == "a tie"
}

test "nothing from before a complete sweep brings a deleted record back" {
  var replica = Replica.new()
  replica.apply_change(first_era, put(1, 2, "deleted silently"))
  replica.apply_change(first_era, deletion(2, 4))
  expect replica.apply_page(first_era, page(7, 0, 1, [])) == 1

  replica.apply_change(first_era, put(1, 2, "late"))
  replica.apply_change(first_era, put(2, 3, "late"))
  expect replica.apply_page(first_era, page(3, 0, 1, [1, 2])) == 0
  expect replica.entries.is_empty()
}

// These are of later sweeps, which each lack their last page.
fn Replica.hear_unfinished(edit self, pages: Int, first_revision: Revision, page_count: Size) {
  for n in 0..pages {
    _ = @apply_page(
      first_era,
      page(first_revision + n / (page_count - 1), n % (page_count - 1), page_count, []),
    )
  }
}

type PageCount = Int where 2 <= it <= 5
type Gap = Int where 0 <= it <= 16_384

// Each of a sweep's pages is followed by `gap` pages of later sweeps.
fn expect_slow_sweep_to_count(page_count: PageCount, later_page_count: PageCount, gap: Gap) {
  var replica = Replica.new()
  replica.apply_change(first_era, put(5, 2, "deleted since"))
  for index in 1..page_count {
    expect replica.apply_page(first_era, page(7, index, page_count, [])) == 0
    replica.hear_unfinished(gap, 8 + index * gap, later_page_count)
  }

  expect replica.apply_page(first_era, page(7, 0, page_count, [])) == 1
    and replica.swept.revision == 7
}

test "a sweep counts once its pages are all in, however many others have begun since" (
  page_count: PageCount,
  later_page_count: PageCount,
  gap: Gap,
) {
  expect_slow_sweep_to_count(page_count, later_page_count, gap)
}

test "so does one whose pages come as far apart as NOTES.md allows" {
  expect_slow_sweep_to_count(each(2, 4), each(2, 5), 16_384)
}

test "stalled sweeps don't pile up" {
  var replica = Replica.new()
  for batch in 0..50 {
    replica.hear_unfinished(1000, 1 + 1000 * batch, 2)
    expect replica.open_sweeps.size <= 2 * 16_384
  }

  // Finishing one of them leaves only those that are newer.
  _ = replica.apply_page(first_era, page(49_998, 1, 2, []))
  expect replica.swept.revision == 49_998 and replica.open_sweeps.size == 2
}

test "the newest sweep is kept however long it waits" {
  var replica = Replica.new()
  _ = replica.apply_page(first_era, page(100_000, 0, 2, []))
  replica.hear_unfinished(50_000, 1, 2)
  _ = replica.apply_page(first_era, page(100_000, 1, 2, []))
  expect replica.swept.revision == 100_000
}

type Order = forward | backward | shuffled

// Work that grew as the square of this many pages would be far over a test's limit.
test "a page costs little, whatever the order of the pages and wherever the gap is" {
  count = 100_000
  gap = each(0, count / 2, count - 1)
  var indexes = List.filled_by(count, index => index).filter(index => index != gap)
  var rng = random.new(1), replica = Replica.new()
  match each(Order.all) {
    :forward => {}
    :backward => indexes.reverse()
    :shuffled => rng.shuffle(edit indexes)
  }

  for _ in 0..2 {
    for index in indexes { _ = replica.apply_page(first_era, page(7, index, count, [])) }
  }

  expect replica.swept.revision == 0
  _ = replica.apply_page(first_era, page(7, gap, count, []))
  expect replica.swept.revision == 7
}

fn at(seconds: u32) -> Moment { Moment.from_seconds(seconds) }

fn Replica.receive(edit self, page: SweepPage, taken_at: Moment) {
  _ = @apply_page(first_era, page)
  @confirm_freshness(first_era, SweepPage { ..page, taken_at })
}

test "a range is fresh as of its last complete sweep" {
  var replica = Replica.new()
  replica.receive(page(7, 0, 2, [1]), at(10))
  expect replica.fresh_as_of is none

  replica.receive(page(7, 1, 2, [2]), at(10))
  expect replica.fresh_as_of == at(10)

  replica.receive(page(8, 0, 2, [1]), at(20))
  expect replica.fresh_as_of == at(10)
}

test "one page confirms an unchanged range, and a late one doesn't age it" {
  var replica = Replica.new()
  for index in 0..2 { replica.receive(page(7, index, 2, []), at(10)) }
  replica.receive(page(7, 1, 2, []), at(30))
  replica.receive(page(7, 0, 2, []), at(20))
  expect replica.fresh_as_of == at(30)
}

const restored: Era = Moment.epoch()

// Before the restore, keys 1 to 3 were swept at revision 7.
fn replica_before_restore() -> Replica {
  var replica = Replica.new()
  replica.receive(page(7, 0, 1, [1, 2, 3]), at(10))
  replica
}

test "a restored record is newer than any before, and no late packet undoes it" {
  var replica = replica_before_restore()
  replica.apply_change(restored, put(1, each(2, 7, 9), "restored"))
  replica.apply_change(first_era, deletion(1, 8))
  expect replica.apply_page(first_era, page(9, 0, 1, [2])) == 1
  expect replica.text(1) == "restored" and replica.get(3) is none
}

test "records made since a backup stay until a sweep from after the restore is complete" {
  revision = each(2, 7, 9)
  var replica = replica_before_restore()
  first = SweepPage { ..page(revision, 0, 2, [1]), taken_at: at(20) }
  expect replica.apply_page(restored, first) == 0
  replica.confirm_freshness(restored, first)

  // A page from before the restore doesn't fill the gap, though its revision is the same.
  _ = replica.apply_page(first_era, page(revision, 1, 2, [2]))
  expect replica.entries.size == 3 and replica.fresh_as_of == at(10)

  expect replica.apply_page(restored, page(revision, 1, 2, [2])) == 1
  replica.apply_change(first_era, put(3, 99, "late"))
  expect replica.apply_page(first_era, page(99, 0, 1, [3])) == 0
  expect replica.entries.keys().sorted() == [1, 2]
}

test "after a change or a page from a later era, an earlier one's sweep gives records but no date" {
  var replica = replica_before_restore()
  if each(false, true) {
    replica.apply_change(restored, put(5, 2, "restored"))
  } else {
    _ = replica.apply_page(restored, page(2, 0, 2, []))
  }

  if each(false, true) { replica.restart() }
  replica.receive(page(8, 0, 1, [4]), at(20))
  expect replica.text(4) == "swept" and replica.get(1) is none and replica.fresh_as_of == at(10)
}
