// The keys whose changes a plant hasn't sent, in the order that they'll go: the critical ones,
// oldest first, and then the ordinary ones, oldest first. However often a key is edited, it's here
// once, so an overloaded link can't make the backlog outgrow the keys.
import ./records { RecordKey }

pub type Backlog {
  pub readonly critical: Deque<RecordKey> = Deque(),
  pub readonly ordinary: Deque<RecordKey> = Deque(),
  is_waiting: Set<RecordKey> = Set(),
}
  claim every key: RecordKey {
    @keys().count(each => each == key) == Int(@is_waiting.has(key))
  }
  claim @is_waiting.size == @critical.size + @ordinary.size

pub spec fn Backlog.keys(self) -> [RecordKey] { @critical.items() + @ordinary.items() }

pub fn Backlog.new() -> Backlog { Backlog {} }

pub fn Backlog.count(self) -> Size { @is_waiting.size }

// A key that's already waiting keeps its place.
pub fn Backlog.add(edit self, key: RecordKey, is_critical: Bool) {
  spec is_new = not (old self).keys().has(key)
  claim @critical.items()
    == (old @critical).items() + if is_new and is_critical { [key] } else { [] }
  claim @ordinary.items()
    == (old @ordinary).items() + if is_new and not is_critical { [key] } else { [] }

  if not @is_waiting.add(key) { return }
  if is_critical { @critical.push_back(key) } else { @ordinary.push_back(key) }
}

pub fn Backlog.first(self) -> RecordKey? { @critical.first() else @ordinary.first() }

pub fn Backlog.remove_first(edit self) {
  claim @keys() == (old self).keys()[1..]
  claim every key in @critical { (old @critical).has(key) }
  claim every key in @ordinary { (old @ordinary).has(key) }

  key = @critical.pop_front() else @ordinary.pop_front() else panic("no change is waiting")
  @is_waiting.swap_remove(key)
}

test "critical keys go first, each kind is oldest first, and a key keeps its place" {
  var backlog = Backlog.new(), order = List<RecordKey>()
  for key in [3, 12, 1, 11, 3, 12, 2] { backlog.add(u32(key), is_critical: key >= 10) }
  expect backlog.count() == 5
  while backlog.first() is some(key) {
    order.push(key)
    backlog.remove_first()
  }

  expect order == [12, 11, 3, 1, 2] and backlog.count() == 0
}
