// The mirror's half of loss recovery: it holds a link's frames until their groups are whole, and
// rebuilds a group's last missing frame.
import ./encoder { max_depth }
import ./labels { Transcript }
import ./parity { Frame, Parity, max_group_size, parity_of, rebuilds_the_original }
import ./wire { GroupId, Packet }

// A group that can't be made whole is dropped when a later one takes its place.
const group_places = 4 * max_depth

// A frame that hasn't arrived is empty.
type Group { id: GroupId, frames: List<Frame>, parity: Parity? = none }
  where frames.size == max_group_size

fn Group.new(id: GroupId) -> Group { Group { id, frames: List.filled(max_group_size, Frame([])) } }

type Progress = waiting | whole | recovered(Frame)

fn Group.progress(self) -> Progress {
  claim every sent: List<Frame> {
    if @is_part_of(sent) and result is :recovered(frame) { sent.has(frame) }
  }

  // If the parity has arrived and just one frame hasn't, that one is recovered.
  claim every sent: List<Frame>, gap: Size {
    if @is_part_of(sent) and @parity is not none and @lacks_only(gap, sent.size) {
      result == :recovered(sent[gap])
    }
  }

  parity = @parity else return :waiting
  received = @frames[..parity.sizes.size]
  lost = received.find_where(frame => frame.is_empty()) else return :whole
  if received[lost + 1..].any(frame => frame.is_empty()) { return :waiting }
  prove every sent: List<Frame> {
    if @is_part_of(sent) { parity.rebuild(received, lost) == sent[lost] }
  } by {
    rebuilds_the_original(sent, received, lost)
  }

  if parity.rebuild(received, lost) is some(frame) { :recovered(frame) } else { :waiting }
}

pub type Decoder { groups: Map<Int, Group> = Map() }

pub fn Decoder.new() -> Decoder {
  claim every sent: Transcript { result.holds_only(sent) }

  Decoder {}
}

// Takes an intact frame and the packet in it. Returns the frame that this recovers, if any.
pub fn Decoder.receive(edit self, frame: Frame, packet: Packet) -> Frame? {
  // Whichever of a plant's frames arrive, however often and in whatever order, a frame that's
  // recovered is one that the plant sent in the same group.
  claim every sent: Transcript {
    if (old self).holds_only(sent) and wire.open(frame) == packet and sent.fits_label(frame) {
      @holds_only(sent)
        and if result is some(recovered) { sent.frames_in(packet.group).has(recovered) }
    }
  }

  // The packet that leaves its group with parity and one gap recovers the frame in that gap.
  claim every sent: Transcript, gap: Size {
    if (old self).holds_only(sent)
        and wire.open(frame) == packet
        and sent.fits_label(frame)
        and (old self).is_left_one_gap(packet, sent, gap) {
      result == sent.frames_in(packet.group)[gap]
    }
  }

  // What it holds of any other group is only dropped for a frame that was sent long after.
  claim every id: GroupId {
    if id != packet.group and (old self).held(id) is some(had) {
      @held(id) == had or is_long_after(packet.group, id)
    }
  }

  var group = @take_group(packet.group)
  match packet.body {
    :message(position, _) => group.frames[position] = frame
    :parity(parity) => group.parity = parity
  }

  progress = group.progress()
  if progress is :waiting { @keep(group) }
  if take progress is :recovered(recovered) { recovered } else { none }
}

// Takes out what it holds of this group, which may be nothing yet.
fn Decoder.take_group(edit self, id: GroupId) -> Group {
  place = id.number % group_places
  if @groups.get(place)?.id != id { return Group.new(id) }
  @groups.swap_remove(place) else panic("the group is in its place")
}

// Frames can overtake each other, so a later group may have this one's place already.
fn Decoder.keep(edit self, take group: Group) {
  place = group.id.number % group_places
  if @groups.get(place) is some(other) and is_later(other.id, group.id) { return }
  @groups[place] = group
}

fn is_later(a: GroupId, b: GroupId) -> Bool {
  (a.era, a.boot, a.number) > (b.era, b.boot, b.number)
}

spec fn Group.is_part_of(self, frames: [Frame]) -> Bool {
  1 <= frames.size <= max_group_size
    and (@parity is none or @parity == parity_of(frames))
    and every at in 0..frames.size { @frames[at].size == 0 or @frames[at] == frames[at] }
}

spec fn Group.lacks_only(self, gap: Int, size: Int) -> Bool {
  gap < size and every at in 0..min(size, max_group_size) { (@frames[at].size == 0) == (at == gap) }
}

spec fn Decoder.held(self, id: GroupId) -> Group? {
  group = try @groups.get(id.number % group_places)
  if group.id == id { group } else { none }
}

// Whether the plant has been restored or has restarted since the earlier group, or gone on by as
// many as NOTES.md says.
spec fn is_long_after(later: GroupId, earlier: GroupId) -> Bool {
  if later.era != earlier.era { return later.era > earlier.era }
  later.boot > earlier.boot
    or (later.boot == earlier.boot and later.number >= earlier.number + 1024)
}

pub spec fn Decoder.holds_only(self, sent: Transcript) -> Bool {
  every _, group in @groups { group.is_part_of(sent.frames_in(group.id)) }
}

// Whether it has the group's parity and all of its frames but this one, counting this packet.
pub spec fn Decoder.is_left_one_gap(self, packet: Packet, sent: Transcript, gap: Size) -> Bool {
  group = @held(packet.group) else Group.new(packet.group)
  size = sent.frames_in(packet.group).size
  gap < size <= max_group_size
    and (group.parity is not none or packet.body is :parity(_))
    and every at in 0..size {
      (at != gap)
        == (group.frames[at].size > 0 or (packet.body is :message(position, _) and position == at))
    }
}
