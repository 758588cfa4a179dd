// The plant's half of loss recovery: it deals messages into parity groups, and queues their parity.
//
// Messages are dealt round `depth` groups like cards, and the groups' parity follows when all are
// full. So a group's frames are at least `depth` apart on the link, and a burst of that many losses
// takes at most one from each.
import ./messages { Message }
import ./parity { Frame, max_group_size, parity_of }
import ./wire { GroupId, Packet }

pub const max_depth = 256

pub type GroupSize = Int where 1 <= it <= max_group_size
pub type Depth = Int where 1 <= it <= max_depth
pub data Interleaving { group_size: GroupSize, depth: Depth }

pub type Encoder {
  interleaving: Interleaving,
  boot: Size,
  first_number: Size = 0,  // That of the first group that's being filled.
  groups: List<List<Frame>>,
  next_group: Size = 0,
  waiting: Deque<Packet> = Deque(),
}

pub fn Encoder.new(interleaving: Interleaving, boot: Size) -> Encoder {
  Encoder { interleaving, boot, groups: List.filled(interleaving.depth, List<Frame>()) }
}

pub fn Encoder.frame_message(edit self, take message: Message) -> Frame {
  claim wire.open(result)?.body is some(:message(_, sent)) and sent == old message

  index = @next_group
  body = wire.Body.message(@groups[index].size, message)
  frame = wire.seal(Packet { group: @id_of(index), body })
  @groups[index].push(frame)
  @next_group = (index + 1) % @interleaving.depth
  if @groups[@next_group].size == @interleaving.group_size { @close_groups() }
  frame
}

// Returns none if no parity is waiting to be sent.
pub fn Encoder.frame_parity(edit self) -> Frame? { wire.seal(try @waiting.pop_front()) }

fn Encoder.id_of(self, index: Size) -> GroupId {
  GroupId { boot: @boot, number: @first_number + index }
}

fn Encoder.close_groups(edit self) {
  for index in 0..@groups.size {
    @waiting.push_back(Packet { group: @id_of(index), body: :parity(parity_of(@groups[index])) })
    @groups[index].clear()
  }

  @first_number += @groups.size
}

test "messages are dealt round the groups, and parity follows when all are full" {
  var encoder = Encoder.new(Interleaving { group_size: 2, depth: 3 }, 1), sent = List<Text>()
  for _ in 0..14 {
    frame = encoder.frame_parity() else encoder.frame_message(:changes([]))
    packet = wire.open(frame) else panic("a new frame is intact")
    sent.push(match packet.body {
      :message(position, _) => "{packet.group.number}.{position}"
      :parity(_) => "{packet.group.number}.p"
    })
  }

  expect sent.join(" ") == "0.0 1.0 2.0 0.1 1.1 2.1 0.p 1.p 2.p 3.0 4.0 5.0 3.1 4.1"
}
