import ./records { Layout, Value }

fn restore(start: Span, backup: Span) -> Restore {
  Restore { outage: Outage { start, length: 0s }, backup }
}

// There's a slot each second, which first takes any restore, and then writes its number on the
// disk. Returns the slots whose numbers are on the disk at the end.
fn slots_kept(planned: [Restore]) -> List<u32> {
  var restores = Restores.new(planned)
  var disk = Disk.new(Layout { range_count: 1, keys_per_range: 6 })
  for slot in 0..6 {
    if restores.advance(1s * slot, disk) is some(backup) { disk = backup }
    disk.write(u32(slot), Value([]))
  }

  expect restores.count == planned.size and restores.backups.is_empty()
  disk.sources[0].records.keys().sorted()
}

test "a backup has what the slots before its time left" {
  expect slots_kept([restore(4s, 0s)]) == [4, 5]
  expect slots_kept([restore(4s, 2s)]) == [0, 1, 4, 5]
  expect slots_kept([restore(3.5s, 2.001s)]) == [0, 1, 2, 4, 5]
  expect slots_kept([restore(4s, 4s), restore(0s, 0s)]) == [0, 1, 2, 3, 4, 5]
}

test "restores apply in order of their start, and then as given" {
  expect slots_kept([restore(5s, 1s), restore(3s, 2s)]) == [0, 5]
  expect slots_kept([restore(3.7s, 1s), restore(3.2s, 2s)]) == [0, 4, 5]
  expect slots_kept([restore(4s, 1s), restore(4s, 2s)]) == [0, 1, 4, 5]
  expect slots_kept([restore(4s, 2s), restore(4s, 1s)]) == [0, 4, 5]
}

test "the same backup can be restored again" {
  expect slots_kept([restore(2s, 1s), restore(4s, 1s)]) == [0, 4, 5]
}

test "a backup has an earlier slot's restore, but not its own slot's" {
  expect slots_kept([restore(2s, 0s), restore(5s, 3s)]) == [2, 5]
  expect slots_kept([restore(2s, 0s), restore(5s, 2s)]) == [0, 1, 5]
  expect slots_kept([restore(1.2s, 0s), restore(5s, 1.7s)]) == [0, 1, 5]
}
