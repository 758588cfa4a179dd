// One range of records at a plant, and the messages that describe it.
import ./messages { Change, SweepPage }
import ./records { Era, KeyRange, Record, RecordKey, Revision, Stamp, Value }

// How many bytes of records or changes go in one packet.
pub const page_bytes = 1100

// The most that a value takes in a packet, with its key, its revision and their tags.
pub fn packed_size(value_bytes: Size) -> Int { value_bytes + 20 }

pub type Source {
  pub readonly revision: Revision = 1,
  pub readonly records: Map<RecordKey, Value> = Map(),
}

pub fn Source.new() -> Source { Source {} }

pub fn Source.stamp(self, era: Era) -> Stamp { Stamp { era, revision: @revision } }

// Stores the value, or deletes the record if it's none.
pub fn Source.write(edit self, key: RecordKey, take value: Value?) {
  claim @revision == old @revision + 1
  claim @records.get(key) == old value
  claim every other: RecordKey {
    other == key or @records.get(other) == (old @records).get(other)
  }

  @revision += 1
  match take value {
    some(bytes) => @records[key] = bytes
    none => { @records.swap_remove(key) }
  }
}

// A change says what the key holds now, so the edits in between are never sent.
pub fn Source.change_for(self, key: RecordKey) -> Change {
  Change { key, revision: @revision, value: @records.get(key) }
}

pub fn Source.sweep(self, range: KeyRange, now: Moment) -> List<SweepPage> {
  pages = @pages()
  List.filled_by(pages.size, index => SweepPage {
    range,
    revision: @revision,
    taken_at: now,
    index,
    page_count: pages.size,
    records: pages[index],
  })
}

// Whether the pages list all of these records, and nothing else.
pub spec fn lists_exactly(pages: [List<Record>], records: Map<RecordKey, Value>) -> Bool {
  (every page in pages {
    every record in page { records.get(record.key) == record.value }
  })
    and every key, _ in records {
      any page in pages {
        any record in page { record.key == key }
      }
    }
}

// Lists every record, in pages that each fit in a packet. An empty range has one empty page.
//
// The mirror joins pages from different sweeps of one revision, even across a restart, so the
// pages have to depend only on the records. That's why the keys are sorted.
pub fn Source.pages(self) -> List<List<Record>> {
  claim result.size >= 1 and lists_exactly(result, @records)
  claim every page in result {
    page.sum(record => packed_size(record.value.size)) <= page_bytes
  }

  var pages = List<List<Record>>(), page = List<Record>(), used = 0
  for key in @records.keys().sorted() {
    record = Record { key, value: @records[key] }
    size = packed_size(record.value.size)
    if used + size > page_bytes {
      pages.push(replace(edit page, []))
      used = 0
    }

    page.push(record)
    used += size
  }

  pages.push(page)
  pages
}
