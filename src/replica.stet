// The mirror's copy of one of a plant's ranges.
import ./messages { Change }
import ./records { RecordKey, Revision, Value }

// What a key held at a revision. An entry with no value marks a deletion that the plant announced,
// so that a late packet can't undo it.
pub data Entry { revision: Revision, value: Value? }

pub type Replica { pub readonly entries: Map<RecordKey, Entry> = Map() }

pub fn Replica.new() -> Replica { Replica {} }

pub fn Replica.get(self, key: RecordKey) -> Value? { (try @entries.get(key)).value }

// The revision of the mirror's copy of this record, or 0 if it knows nothing of the key.
pub fn Replica.revision_of(self, key: RecordKey) -> Int { @entries.get(key)?.revision else 0 }

pub fn Replica.apply_change(edit self, change: Change) {
  // A change is taken if it's newer than the mirror's copy, and it affects no other key.
  claim every key: RecordKey {
    if key == change.key and change.revision > (old self).revision_of(key) {
      @revision_of(key) == change.revision and @get(key) == change.value
    } else {
      @revision_of(key) == (old self).revision_of(key) and @get(key) == (old self).get(key)
    }
  }

  if change.revision > @revision_of(change.key) {
    @entries[change.key] = Entry { revision: change.revision, value: change.value }
  }
}
