// The mirror's copy of one of a plant's ranges.
//
// Every record on a sweep's page is taken at once, and marked with the sweep's stamp. So when
// the last page arrives, whatever still has an older stamp wasn't listed, and has been deleted.
import ./encoder { max_depth }
import ./messages { Change, SweepPage }
import ./parity { max_group_size }
import ./records { Era, RecordKey, Stamp, Value, first_era, no_stamp }
import ./truth {
  History, agrees, has_latest_page, is_history, keeps_latest_pages, is_true_change, is_true_page,
}

// How many other pages may arrive while a sweep waits for its next one. Parity can bring a page
// back as late as the end of the next set of groups.
const max_wait_pages = 2 * max_depth * max_group_size

// What a key held at a stamp. An entry with no value marks a deletion that the plant announced,
// so that a late packet can't undo it.
pub data Entry { stamp: Stamp, value: Value? }

// Two sweeps of an unchanged range have the same pages, so each can fill the other's gaps.
pub data SweepId { stamp: Stamp, page_count: Size }

fn sweep_of(era: Era, page: SweepPage) -> SweepId {
  SweepId { stamp: page.stamp(era), page_count: page.page_count }
}

// `last_heard` is what the replica's `pages_heard` was after this sweep's latest page.
pub data OpenSweep { arrived: Set<Int> = Set(), last_heard: Size = 0 }

pub type Replica {
  pub readonly entries: Map<RecordKey, Entry> = Map(),
  pub readonly swept: Stamp = no_stamp,      // That of the newest complete sweep.
  pub readonly latest_era: Era = first_era,  // Of all the changes and pages that have come.
  pub readonly open_sweeps: Map<SweepId, OpenSweep> = Map(),
  pub readonly pages_heard: Size = 0,  // Those of sweeps that were unfinished when they came.
  // It has every edit that was made before this time on the plant's clock, which may be ahead. So
  // report `Mirror.age_of` instead.
  pub readonly fresh_as_of: Moment? = none,
}
  claim @swept >= no_stamp and every _, entry in @entries { entry.stamp >= @swept }
  claim @swept.era <= @latest_era and every _, entry in @entries { entry.stamp.era <= @latest_era }

pub fn Replica.new() -> Replica { Replica {} }

pub fn Replica.get(self, key: RecordKey) -> Value? { (try @entries.get(key)).value }

// The stamp of the mirror's copy of this record. A key with no entry had no record at the last
// complete sweep.
pub fn Replica.stamp_of(self, key: RecordKey) -> Stamp { @entries.get(key)?.stamp else @swept }

pub spec fn Replica.has_heard_page(self, sweep: SweepId, index: Int) -> Bool {
  @open_sweeps.get(sweep) is some(open) and open.arrived.has(index)
}

// How many pages have come since this sweep's latest.
spec fn Replica.wait_of(self, sweep: SweepId) -> Int {
  @pages_heard - (@open_sweeps.get(sweep)?.last_heard else @pages_heard)
}

pub fn Replica.apply_change(edit self, era: Era, change: Change) {
  // A change is taken if it's newer than the mirror's copy, and it affects no other key.
  claim every key: RecordKey {
    if key == change.key and change.stamp(era) > (old self).stamp_of(key) {
      @stamp_of(key) == change.stamp(era) and @get(key) == change.value
    } else {
      @stamp_of(key) == (old self).stamp_of(key) and @get(key) == (old self).get(key)
    }
  }

  claim identical(self, Replica { ..old self, entries: @entries, latest_era: @latest_era })
  claim @latest_era == max(old @latest_era, era)
  claim every history: History {
    if agrees(old self, history) and is_true_change(history, era, change) { agrees(self, history) }
  }

  @latest_era = max(@latest_era, era)
  if change.stamp(era) > @stamp_of(change.key) {
    @entries[change.key] = Entry { stamp: change.stamp(era), value: change.value }
  }
}

spec fn is_unchanged(before: Replica, after: Replica, key: RecordKey) -> Bool {
  after.stamp_of(key) == before.stamp_of(key) and after.get(key) == before.get(key)
}

spec fn is_from_page(replica: Replica, era: Era, page: SweepPage, key: RecordKey) -> Bool {
  replica.stamp_of(key) == page.stamp(era)
    and any record in page.records { record.key == key and replica.get(key) == record.value }
}

spec fn completes(replica: Replica, era: Era, page: SweepPage) -> Bool {
  page.stamp(era) > replica.swept and every index in 0..page.page_count {
    index == page.index or replica.has_heard_page(sweep_of(era, page), index)
  }
}

// Returns how many deletions were inferred.
pub fn Replica.apply_page(edit self, era: Era, page: SweepPage) -> Int {
  // A record is only removed by a sweep that's newer than it, once all of its pages have arrived.
  claim every key: RecordKey {
    if (old self).get(key) is not none and @get(key) is none {
      page.stamp(era) > (old self).stamp_of(key) and every index in 0..page.page_count {
        index == page.index or (old self).has_heard_page(sweep_of(era, page), index)
      }
    }
  }

  // A page only counts as having arrived if it did.
  claim every sweep: SweepId, index: Int {
    if @has_heard_page(sweep, index) {
      (old self).has_heard_page(sweep, index)
        or (sweep == sweep_of(era, page) and index == page.index)
    }
  }

  // One that did is remembered until its sweep or a newer one is complete, or until its sweep has
  // waited for longer than NOTES.md promises.
  claim every sweep: SweepId, index: Int {
    if (old self).has_heard_page(sweep, index)
        or (sweep == sweep_of(era, page) and index == page.index) {
      @has_heard_page(sweep, index)
        or sweep.stamp <= @swept
        or (sweep != sweep_of(era, page) and (old self).wait_of(sweep) >= 16_384)
    }
  }

  // A page starts its own sweep's wait again, and adds at most one to any other's.
  claim if page.stamp(era) > @swept { @wait_of(sweep_of(era, page)) == 0 }
  claim every sweep, _ in @open_sweeps {
    @wait_of(sweep) <= (old self).wait_of(sweep) + 1 or sweep == sweep_of(era, page)
  }

  // No record goes back to an older stamp.
  claim every key: RecordKey { @stamp_of(key) >= (old self).stamp_of(key) }

  // Every record on the page is taken, unless the mirror has a newer copy.
  claim every record in page.records { @stamp_of(record.key) >= page.stamp(era) }

  // A complete sweep is acted on, and no other.
  claim @swept == if completes(old self, era, page) { page.stamp(era) } else { old @swept }

  // Any page's era is remembered, even if it lists nothing and its sweep is never finished.
  claim @latest_era == max(old @latest_era, era)

  // A key is left alone, or given the page's value, or found to be missing from the sweep.
  claim every key: RecordKey {
    is_unchanged(old self, self, key)
      or is_from_page(self, era, page, key)
      or (completes(old self, era, page)
        and (old self).stamp_of(key) < page.stamp(era)
        and not page.records.any(record => record.key == key)
        and @stamp_of(key) == page.stamp(era)
        and @get(key) is none)
  }

  claim every history: History {
    if is_history(history) and agrees(old self, history) and is_true_page(history, era, page) {
      agrees(self, history)
    }
  }

  // Late pages can't crowd out those of the last revision.
  claim every history: History {
    if agrees(old self, history) and is_true_page(history, era, page) {
      keeps_latest_pages(old self, self, history)
        and (page.stamp(era) < history.latest or has_latest_page(self, history, page.index))
    }
  }

  @latest_era = max(@latest_era, era)
  if page.stamp(era) <= @swept { return 0 }

  @take_records(era, page)
  prove every history: History {
    if is_history(history) and agrees(old self, history) and is_true_page(history, era, page) {
      agrees(self, history)
        and if completes(old self, era, page) {
          every key, _ in history.versions[page.stamp(era)].records {
            @stamp_of(key) >= page.stamp(era)
          }
        }
    }
  }

  @pages_heard += 1
  edit open = @open_sweeps.get_or_insert(sweep_of(era, page), OpenSweep {})
  open.arrived.add(page.index)
  open.last_heard = @pages_heard
  deletions = if has_every_page(open.arrived, page.page_count) {
    @finish_sweep(page.stamp(era))
  } else {
    0
  }

  prove every history: History {
    if agrees(old self, history) and is_true_page(history, era, page) {
      (every sweep, _ in @open_sweeps { sweep.stamp <= history.latest })
        and keeps_latest_pages(old self, self, history)
        and (page.stamp(era) < history.latest or has_latest_page(self, history, page.index))
    }
  }

  // This looks at every open sweep, so it's only done now and then.
  if @pages_heard % max_wait_pages == 0 { @drop_stalled_sweeps() }
  deletions
}

// If the mirror has all of a page's revision, then it has all that the plant had when the page was
// made. So a single page is enough to confirm a range that hasn't changed.
//
// That isn't so of a page from an earlier era. It may just be late, but if a clock was set back
// between two restores, it's the plant's newest, and the mirror is ignoring the plant's edits.
pub fn Replica.confirm_freshness(edit self, era: Era, page: SweepPage) {
  claim identical(self, Replica { ..old self, fresh_as_of: @fresh_as_of })

  // A range keeps its freshness until it has a later date.
  claim @fresh_as_of == old @fresh_as_of
    or (@fresh_as_of == page.taken_at and if old @fresh_as_of is some(had) { had < page.taken_at })

  // A page never renews a range in which its plant's edits of some key would be ignored as too old.
  claim @fresh_as_of == old @fresh_as_of or every key: RecordKey { @stamp_of(key).era <= era }

  // A page from an earlier era renews nothing. Any other does, if the mirror has its revision in
  // full.
  claim if era < @latest_era { @fresh_as_of == old @fresh_as_of }
  claim if era >= @latest_era and page.stamp(era) <= @swept {
    @fresh_as_of is some(time) and time >= page.taken_at
  }

  claim every history: History {
    if agrees(old self, history) and is_true_page(history, era, page) { agrees(self, history) }
  }

  if era < @latest_era or page.stamp(era) > @swept { return }
  if @fresh_as_of is some(known) and known >= page.taken_at { return }
  @fresh_as_of = page.taken_at
}

pub spec fn Replica.is_restart_of(self, before: Replica) -> Bool {
  @open_sweeps.is_empty() and identical(self, Replica { ..before, open_sweeps: @open_sweeps })
}

// The records, their freshness and the latest era are saved, but which pages have arrived isn't.
pub fn Replica.restart(edit self) {
  claim @is_restart_of(old self)
  claim every history: History {
    if agrees(old self, history) { agrees(self, history) }
  }

  @open_sweeps.clear()
}

fn Replica.take_records(edit self, era: Era, page: SweepPage) {
  proved require era <= @latest_era
  claim every record in page.records { @stamp_of(record.key) >= page.stamp(era) }
  claim every key: RecordKey {
    is_unchanged(old self, self, key)
      or (is_from_page(self, era, page, key) and (old self).stamp_of(key) < page.stamp(era))
  }

  claim identical(self, Replica { ..old self, entries: @entries })

  for record in page.records {
    @apply_change(era, Change { key: record.key, revision: page.revision, value: record.value })
  }
}

fn has_every_page(arrived: Set<Int>, page_count: Size) -> Bool {
  claim result == every index in 0..page_count { arrived.has(index) }

  // Counting settles it until the last page is in, so a sweep's pages are only looked through once.
  prove if every index in 0..page_count { arrived.has(index) } { arrived.size >= page_count } by {
    pigeonhole(range_list(0, page_count), index => index, arrived.keys())
  }

  if arrived.size < page_count { return false }
  for index in 0..page_count {
    if not arrived.has(index) { return false }
  }

  true
}

fn Replica.finish_sweep(edit self, stamp: Stamp) -> Int {
  proved require stamp > @swept and stamp.era <= @latest_era
  claim identical(self, Replica {
    ..old self,
    entries: @entries,
    swept: stamp,
    open_sweeps: @open_sweeps,
  })

  claim every key: RecordKey {
    if (old self).stamp_of(key) < stamp {
      @stamp_of(key) == stamp and @get(key) is none
    } else {
      is_unchanged(old self, self, key)
    }
  }

  claim every sweep, open in @open_sweeps {
    sweep.stamp > stamp and (old @open_sweeps).get(sweep) is some(had) and identical(had, open)
  }

  claim every sweep, _ in old @open_sweeps { sweep.stamp <= stamp or @open_sweeps.has(sweep) }

  deletions = @entries.count((_, entry) => entry.stamp < stamp and entry.value is not none)

  // From here on, `swept` keeps late packets out, so older deletions need no mark.
  @entries.retain((_, entry) => {
    entry.stamp > stamp or (entry.stamp == stamp and entry.value is not none)
  })

  @swept = stamp
  @open_sweeps.retain((sweep, _) => sweep.stamp > stamp)
  deletions
}

// The newest sweep is kept, since the range may have stopped changing, and later rounds can fill
// it.
fn Replica.drop_stalled_sweeps(edit self) {
  claim identical(self, Replica { ..old self, open_sweeps: @open_sweeps })
  claim every sweep, open in @open_sweeps {
    (old @open_sweeps).get(sweep) is some(had) and identical(had, open)
  }

  claim every sweep, _ in old @open_sweeps {
    @open_sweeps.has(sweep)
      or ((old self).wait_of(sweep) > max_wait_pages
        and any other, _ in old @open_sweeps { other.stamp > sweep.stamp })
  }

  claim every history: History {
    if every sweep, _ in old @open_sweeps { sweep.stamp <= history.latest } {
      keeps_latest_pages(old self, self, history)
    }
  }

  newest = @open_sweeps.keys().max_by(sweep => sweep.stamp) else return
  heard = @pages_heard
  @open_sweeps.retain((sweep, open) => {
    sweep.stamp >= newest.stamp or heard - open.last_heard <= max_wait_pages
  })
}
