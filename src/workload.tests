import ./encoder { Interleaving }
import ./schedule { Schedule }

fn new_editor() -> Editor {
  Editor.new(Workload { edits_per_second: 100.0, record_bytes: 9 }, random.new(1))
}

test "four keys in five begin with a record, of half the largest size or more" {
  var editor = new_editor()
  records = editor.fill_disk(Layout { range_count: 1, keys_per_range: 1000 }).sources[0].records
  expect 760 < records.size < 840
  expect Set.of(records.map((_, value) => value.size)).keys().sorted() == [5, 6, 7, 8, 9]
}

test "the lower half of the keys gets three edits in four" {
  schedule = Schedule { sweep_share: 25, interleaving: Interleaving { group_size: 8, depth: 8 } }
  var plant = Plant.boot(0, Disk.new(Layout { range_count: 2, keys_per_range: 50 }), schedule)
  var editor = new_editor()
  editor.make_due_edits(edit plant, 10s)
  edits = plant.disk.sources.map(source => source.revision - 1)
  expect edits.sum() == 1000 and 700 < edits[0] < 800
}
