// What a plant tells the mirror. Each message is true by itself, whatever was lost before it. Its
// revisions are of the era that its packet names.
import ./records { Era, KeyRange, Record, RecordKey, Revision, Stamp, Value }

// At this revision of its range, the key had this value, or no record if the value is none.
pub data Change { key: RecordKey, revision: Revision, value: Value? }

pub fn Change.stamp(self, era: Era) -> Stamp { Stamp { era, revision: @revision } }

// One of the `page_count` pages that together list everything in a range at one revision.
pub data SweepPage {
  range: KeyRange,
  revision: Revision,
  taken_at: Moment,  // The range was at that revision at this time.
  index: Size,
  page_count: Size,
  records: List<Record>,
} where index < page_count

pub fn SweepPage.stamp(self, era: Era) -> Stamp { Stamp { era, revision: @revision } }

pub type Message = changes(List<Change>) | sweep(SweepPage)
