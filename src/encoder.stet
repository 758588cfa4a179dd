// The plant's half of loss recovery: it deals messages into parity groups, and queues their parity.
//
// Messages are dealt round `depth` groups like cards, and the groups' parity follows when all are
// full. So a group's frames are at least `depth` apart on the link, and a burst of that many losses
// takes at most one from each.
import ./labels { Transcript, is_before_boot, is_parity_of }
import ./messages { Message }
import ./parity { Frame, max_group_size, parity_of }
import ./records { Era, PlantNumber }
import ./wire { GroupId, Packet }

pub const max_depth = 256

pub type GroupSize = Int where 1 <= it <= max_group_size
pub type Depth = Int where 1 <= it <= max_depth
pub data Interleaving { group_size: GroupSize, depth: Depth }

pub type Encoder {
  pub readonly sender: PlantNumber,
  pub readonly interleaving: Interleaving,
  pub readonly era: Era,
  pub readonly boot: Size,
  first_number: Size = 0,  // That of the first group that's being filled.
  groups: List<List<Frame>>,
  next_group: Size = 0,
  waiting: Deque<Packet> = Deque(),
}
  claim every packet in @waiting { packet.body is :parity(_) and packet.sender == @sender }

pub fn Encoder.new(
  sender: PlantNumber,
  interleaving: Interleaving,
  era: Era,
  boot: Size,
) -> Encoder {
  claim result.sender == sender
  claim result.interleaving == interleaving and result.is_dealt_evenly() and result.uncovered() == 0

  // It can take over from the encoder of any earlier boot, or of any boot in an earlier era.
  claim every sent: Transcript {
    if sent.has_true_labels() and sent.is_before_boot(era, boot) { result.has_made(sent) }
  }

  Encoder {
    sender,
    interleaving,
    era,
    boot,
    groups: List.filled(interleaving.depth, List<Frame>()),
  }
}

pub fn Encoder.frame_message(edit self, take message: Message) -> Frame {
  claim wire.open(result)?.body is some(:message(_, sent)) and sent == old message
  claim wire.open(result)?.group.era == @era and @era == old @era
  claim wire.open(result)?.sender == @sender and @sender == old @sender
  claim @interleaving == old @interleaving
  claim if (old self).is_dealt_evenly() {
    @is_dealt_evenly() and @uncovered() == (old self).uncovered() + 1
  }

  claim every sent: Transcript {
    if (old self).has_made(sent) { @has_made(sent.plus(result)) }
  }

  index = @next_group
  body = wire.Body.message(@groups[index].size, message)
  frame = wire.seal(Packet { sender: @sender, group: @id_of(index), body })
  @groups[index].push(frame)
  prove every sent: Transcript {
    if (old self).has_made(sent) { @has_made(sent.plus(frame)) }
  }

  @next_group = (index + 1) % @interleaving.depth
  if @groups[@next_group].size == @interleaving.group_size { @close_groups() }
  frame
}

// Returns none if no parity is waiting to be sent.
pub fn Encoder.frame_parity(edit self) -> Frame? {
  claim if result is some(frame) {
    wire.open(frame)?.body is some(:parity(_)) and wire.open(frame)?.sender == @sender
  }

  claim identical(self, Encoder { ..old self, waiting: @waiting })
  claim @uncovered()
    == (old self).uncovered() - if result is none { 0 } else { @interleaving.group_size }
  claim every sent: Transcript {
    if (old self).has_made(sent) {
      match result {
        some(frame) => @has_made(sent.plus(frame))
        none => @has_made(sent)
      }
    }
  }

  wire.seal(try @waiting.pop_front())
}

fn Encoder.id_of(self, index: Size) -> GroupId {
  GroupId { era: @era, boot: @boot, number: @first_number + index }
}

fn Encoder.close_groups(edit self) {
  claim @interleaving == old @interleaving and @next_group == old @next_group
  claim @waiting.size == (old @waiting).size + @groups.size
  claim @sender == old @sender and @era == old @era and @boot == old @boot
  claim @first_number == old @first_number + @groups.size
  claim @groups.size == (old @groups).size and every frames in @groups { frames.is_empty() }
  claim every sent: Transcript {
    if (old self).has_made(sent) { @has_made(sent) }
  }

  spec queued = @waiting.size
  for index in 0..@groups.size {
    invariant @waiting.size == queued + index
    invariant every at in 0..queued { @waiting.items()[at] == (old @waiting).items()[at] }
    invariant every at in queued..queued + index {
      packet = @waiting.items()[at]
      packet.sender == @sender
        and packet.group.era == @era
        and packet.group.boot == @boot
        and packet.group.number == @first_number + at - queued
        and packet.body is :parity(parity)
        and is_parity_of(parity, (old @groups)[at - queued])
    }

    body = wire.Body.parity(parity_of(@groups[index]))
    @waiting.push_back(Packet { sender: @sender, group: @id_of(index), body })
    @groups[index].clear()
  }

  @first_number += @groups.size
}

// The groups before the next have one frame more than the rest.
pub spec fn Encoder.is_dealt_evenly(self) -> Bool {
  @next_group < @groups.size == @interleaving.depth
    and @groups[@next_group].size < @interleaving.group_size
    and every index, frames in @groups {
      frames.size == @groups[@next_group].size + Int(index < @next_group)
    }
}

// How many messages have been sent whose parity hasn't.
pub spec fn Encoder.uncovered(self) -> Int {
  claim result >= 0

  full_rounds = @groups.get(@next_group)?.size else 0
  @waiting.size * @interleaving.group_size + full_rounds * @interleaving.depth + @next_group
}

// Whether this group is from an earlier boot, or has a number below `end`.
spec fn Encoder.is_before(self, group: GroupId, end: Int) -> Bool {
  is_before_boot(group, @era, @boot)
    or (group.era == @era and group.boot == @boot and group.number < end)
}

// Parity is only made for a group that's closed, so no later message can make it untrue.
spec fn Encoder.has_reached(self, frame: Frame) -> Bool {
  packet = wire.open(frame) else return false
  open_groups = if packet.body is :parity(_) { 0 } else { @groups.size }
  @is_before(packet.group, @first_number + open_groups)
}

spec fn Encoder.holds_open_groups(self, sent: Transcript) -> Bool {
  every group: GroupId {
    if not @is_before(group, @first_number) and @is_before(group, @first_number + @groups.size) {
      @groups[group.number - @first_number] == sent.frames_in(group)
    }
  }
}

spec fn Encoder.holds_true_parity(self, sent: Transcript) -> Bool {
  every packet in @waiting {
    @is_before(packet.group, @first_number)
      and packet.body is :parity(parity)
      and is_parity_of(parity, sent.frames_in(packet.group))
  }
}

// The frames that were sent are labeled truly, and the encoder is ready to go on from them.
pub spec fn Encoder.has_made(self, sent: Transcript) -> Bool {
  opaque

  claim if result {
    sent.has_true_labels() and sent.is_before_boot(@era, @boot + 1)
  }

  sent.has_true_labels()
    and (every frame in sent.frames { @has_reached(frame) })
    and @holds_open_groups(sent)
    and @holds_true_parity(sent)
}

test "messages are dealt round the groups, and parity follows when all are full" {
  var encoder = Encoder.new(0, Interleaving { group_size: 2, depth: 3 }, records.first_era, 1)
  var sent = List<Text>()
  for _ in 0..14 {
    frame = encoder.frame_parity() else encoder.frame_message(:changes([]))
    packet = wire.open(frame) else panic("a new frame is intact")
    sent.push(match packet.body {
      :message(position, _) => "{packet.group.number}.{position}"
      :parity(_) => "{packet.group.number}.p"
    })
  }

  expect sent.join(" ") == "0.0 1.0 2.0 0.1 1.1 2.1 0.p 1.p 2.p 3.0 4.0 5.0 3.1 4.1"
}
