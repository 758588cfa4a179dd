// What it means for a link's frames to be labeled truly. The encoder is proved to label them so,
// and the decoder relies on it.
import ./parity { Frame, Parity, max_group_size, parity_of }
import ./records { Era }
import ./wire { GroupId }

// Every frame that a plant has ever sent, in order. There's no limit on how many.
pub spec data Transcript { frames: List<Frame> }

pub spec fn Transcript.plus(self, frame: Frame) -> Transcript {
  Transcript { frames: @frames + [frame] }
}

// A plant's link can deliver any frame that it sent, one that fails its checksum, or a stray.
pub spec fn Transcript.can_deliver(self, frame: Frame, link: Int) -> Bool {
  @frames.has(frame) or wire.open(frame) is none or wire.is_stray(frame, link)
}

// The messages that were sent in this group.
pub spec fn Transcript.frames_in(self, group: GroupId) -> [Frame] {
  @frames.filter(frame => is_message_in(frame, group))
}

pub spec fn is_message_in(frame: Frame, group: GroupId) -> Bool {
  wire.open(frame) is some(packet) and packet.group == group and packet.body is :message(_, _)
}

pub spec fn is_parity_of(parity: Parity, frames: [Frame]) -> Bool {
  1 <= frames.size <= max_group_size and parity == parity_of(frames)
}

// A message is at the position that it names, and parity covers all of its group's messages.
pub spec fn Transcript.fits_label(self, frame: Frame) -> Bool {
  packet = wire.open(frame) else return false
  frames = @frames_in(packet.group)
  match packet.body {
    :message(position, _) => position < frames.size <= max_group_size and frames[position] == frame
    :parity(parity) => is_parity_of(parity, frames)
  }
}

pub spec fn Transcript.has_true_labels(self) -> Bool {
  every frame in @frames { @fits_label(frame) }
}

pub spec fn is_before_boot(group: GroupId, era: Era, boot: Int) -> Bool {
  group.era < era or (group.era == era and group.boot < boot)
}

pub spec fn Transcript.is_before_boot(self, era: Era, boot: Int) -> Bool {
  every frame in @frames {
    wire.open(frame) is some(packet) and is_before_boot(packet.group, era, boot)
  }
}
