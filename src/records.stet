// What the plants and the office agree on in advance: what a record is, and how keys form ranges.

// Each plant is told its own, counting from 0. It isn't on the plant's disk, so a backup that was
// made elsewhere can't change it.
pub type PlantNumber = Size

// A record has to fit in one packet.
pub const max_value_bytes = 1000

pub type RecordKey = u32
pub type Value = List<u8> where it.size <= max_value_bytes
pub data Record { key: RecordKey, value: Value }

// A restore from a backup takes back every counter on a plant's disk, so it begins a new era.
// That's named by the time on the plant's clock, which is the one thing that doesn't go back.
pub type Era = Moment

// That of a plant that has never been restored. No time is earlier.
pub const first_era: Era =
  Moment.checked_from_micros(-(1 << 59)) else panic("it's the first Moment")

// Each range counts its own edits. A new, empty range is at revision 1.
pub type Revision = Int where it >= 1

// A range and a stamp name one exact set of records. A later era's are newer, whatever the
// revisions.
pub data Stamp { era: Era, revision: Int } where revision >= 0

Stamp is Ordered

// It's older than any that a plant sends, and means that nothing is known.
pub const no_stamp = Stamp { era: first_era, revision: 0 }

// Both ends are included.
pub data KeyRange { first: RecordKey, last: RecordKey }

pub fn KeyRange.has(self, key: RecordKey) -> Bool { @first <= key <= @last }

pub const key_space = 1 << 32
pub type KeyCount = Int where 1 <= it <= key_space

// A plant's keys start at 0, and are cut into ranges of equal size.
pub data Layout { range_count: KeyCount, keys_per_range: KeyCount }
  where range_count <= key_space / keys_per_range

pub fn Layout.key_count(self) -> Int { @range_count * @keys_per_range }

pub fn Layout.range(self, index: Int) -> KeyRange {
  require 0 <= index < @range_count

  first = index * @keys_per_range
  KeyRange { first: u32(first), last: u32(first + @keys_per_range - 1) }
}

// Returns the index of the range that has this key, or none if the key is past the last range.
pub fn Layout.range_of(self, key: RecordKey) -> Int? {
  claim (result is not none) == (key < @key_count())
  claim if result is some(index) { 0 <= index < @range_count and @range(index).has(key) }

  // No other range has it.
  claim every index in 0..@range_count {
    if @range(index).has(key) { result == index }
  }

  index = Int(key) / @keys_per_range
  if index < @range_count { index } else { none }
}

test "keys fall into ranges of equal size" {
  layout = Layout { range_count: 3, keys_per_range: 10 }
  expect layout.range(1) == KeyRange { first: 10, last: 19 }
  expect layout.range_of(9) == 0 and layout.range_of(10) == 1 and layout.range_of(29) == 2
  expect layout.range_of(30) is none
}

test "a layout can use every key" {
  layout = Layout { range_count: 2, keys_per_range: key_space / 2 }
  expect layout.range(1).last == u32.max_value() and layout.range_of(u32.max_value()) == 1
}
