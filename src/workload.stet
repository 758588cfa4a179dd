// Simulated editing of a plant's equipment records.
import random
import ./plant { Disk, Plant }
import ./records { Layout, Value, max_value_bytes }

// One edit in five is a deletion, so about four keys in five have a record at any time.
const deletion_chance = 0.2

pub type EditRate = F64
  where it >= 0.0, "has to be 0 or more", it <= 1_000_000.0, "can't be more than 1,000,000"

pub type RecordBytes = Int where 1 <= it <= max_value_bytes

pub data Workload {
  edits_per_second: EditRate,
  record_bytes: RecordBytes,  // Each record has from half of this size up to all of it.
}

pub type Editor { workload: Workload, rng: random.Rng, pub readonly edits: Int = 0 }

pub fn Editor.new(workload: Workload, rng: random.Rng) -> Editor { Editor { workload, rng } }

// The disk of a plant that has been running for a long time.
pub fn Editor.fill_disk(edit self, layout: Layout, critical_ranges: Set<Int> = Set()) -> Disk {
  var disk = Disk.new(layout, critical_ranges)
  for key in 0..layout.key_count() { disk.write(u32(key), @next_value()) }
  disk
}

// Makes the edits that fall due while the plant has been running for this long.
pub fn Editor.make_due_edits(edit self, edit plant: Plant, running_time: Duration) {
  while F64(@edits + 1) <= @workload.edits_per_second * running_time.float_seconds() {
    // Low keys are edited more often, so a plant has both busy and quiet ranges.
    key_count = plant.disk.layout.key_count()
    key = min(@rng.below(key_count), @rng.below(key_count))
    plant.write(u32(key), @next_value())
    @edits += 1
  }
}

fn Editor.next_value(edit self) -> Value? {
  if @rng.chance(deletion_chance) { return none }
  size = @rng.between(@workload.record_bytes.ceil_div(2), @workload.record_bytes)
  @rng.bytes(size)
}
