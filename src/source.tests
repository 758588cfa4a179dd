import ./records { max_value_bytes }

fn source_of(keys: [RecordKey], value_bytes: Size) -> Source {
  var source = Source.new()
  for key in keys { source.write(key, List.filled(value_bytes, u8(7))) }
  source
}

fn Source.paged_keys(self) -> List<List<RecordKey>> {
  @pages().map(page => page.map(record => record.key))
}

test "an empty range is swept as one empty page" { expect Source.new().paged_keys() == [[]] }

test "a page is filled before the next is begun" {
  expect source_of([1, 2, 3, 4, 5], 500).paged_keys() == [[1, 2], [3, 4], [5]]
  expect source_of([1, 2], max_value_bytes).paged_keys() == [[1], [2]]
}

test "every page but the last has as many records as README.md says" (sizes: List<u8>) {
  var source = Source.new(), largest = 0
  for key in 0..10 * sizes.size {
    size = Int(sizes[key % sizes.size])
    source.write(u32(key), List.filled(size, u8(7)))
    largest = max(largest, size)
  }

  pages = source.pages()
  expect pages[..pages.size - 1].all(page => page.size >= 1100 / (largest + 20))
}

test "the pages don't depend on the order of the edits" {
  expect source_of([5, 3, 1, 4, 2], 500).pages() == source_of([1, 2, 3, 4, 5], 500).pages()
}

test "a deletion makes a new revision, which doesn't list the record" {
  var source = source_of([1, 2], 10)
  source.write(1, none)
  expect source.revision == 4 and source.paged_keys() == [[2]]
}
