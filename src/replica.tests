fn put(key: RecordKey, revision: Revision, text: Str) -> Change {
  Change { key, revision, value: copy text.bytes }
}

fn deletion(key: RecordKey, revision: Revision) -> Change { Change { key, revision, value: none } }

fn Replica.text(self, key: RecordKey) -> Text? { (try @get(key)).into_text() }

test "the newest change wins, whichever arrives first" {
  var replica = Replica.new()
  replica.apply_change(put(1, 3, "new"))
  replica.apply_change(put(1, 2, "old"))
  expect replica.text(1) == "new"

  replica.apply_change(put(1, 4, "newer"))
  expect replica.text(1) == "newer" and replica.get(2) is none
}

test "a late change doesn't undo an announced deletion" {
  var replica = Replica.new()
  replica.apply_change(deletion(1, 3))
  replica.apply_change(put(1, 2, "late"))
  expect replica.get(1) is none

  replica.apply_change(put(1, 4, "made again"))
  expect replica.text(1) == "made again"
}
