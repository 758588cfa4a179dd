// The keys whose changes a plant hasn't sent, in the order that they'll go: the urgent ones, oldest
// first, and then the others, oldest first. However often a key is edited, it's here once, so an
// overloaded link can't make the backlog outgrow the keys.
import ./records { RecordKey }

pub type Backlog {
  pub readonly urgent: Deque<RecordKey> = Deque(),
  pub readonly others: Deque<RecordKey> = Deque(),
  is_waiting: Set<RecordKey> = Set(),
}
  claim every key: RecordKey {
    @keys().count(each => each == key) == Int(@is_waiting.has(key))
  }
  claim @is_waiting.size == @urgent.size + @others.size

pub spec fn Backlog.keys(self) -> [RecordKey] { @urgent.items() + @others.items() }

pub fn Backlog.new() -> Backlog { Backlog {} }

pub fn Backlog.count(self) -> Size { @is_waiting.size }

// A key that's already waiting keeps its place.
pub fn Backlog.add(edit self, key: RecordKey, is_urgent: Bool) {
  spec is_new = not (old self).keys().has(key)
  claim @urgent.items() == (old @urgent).items() + if is_new and is_urgent { [key] } else { [] }
  claim @others.items() == (old @others).items() + if is_new and not is_urgent { [key] } else { [] }

  if not @is_waiting.add(key) { return }
  if is_urgent { @urgent.push_back(key) } else { @others.push_back(key) }
}

pub fn Backlog.first(self) -> RecordKey? { @urgent.first() else @others.first() }

pub fn Backlog.remove_first(edit self) {
  claim @keys() == (old self).keys()[1..]
  claim every key in @urgent { (old @urgent).has(key) }
  claim every key in @others { (old @others).has(key) }

  key = @urgent.pop_front() else @others.pop_front() else panic("no change is waiting")
  @is_waiting.swap_remove(key)
}

test "urgent keys go first, each kind is oldest first, and a key keeps its place" {
  var backlog = Backlog.new(), order = List<RecordKey>()
  for key in [3, 12, 1, 11, 3, 12, 2] { backlog.add(u32(key), is_urgent: key >= 10) }
  expect backlog.count() == 5
  while backlog.first() is some(key) {
    order.push(key)
    backlog.remove_first()
  }

  expect order == [12, 11, 3, 1, 2] and backlog.count() == 0
}
