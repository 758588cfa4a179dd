// The bytes that cross the link. A frame is an encoded packet, followed by its CRC-32C.
import bytes { Bytes }
import crc
import ./messages { Message }
import ./parity { Frame, Parity, max_group_size }
import ./records { Era, PlantNumber, first_era }

// No frame is larger, so one fits in a UDP datagram on Ethernet.
pub const max_frame_bytes = 1400

// A plant numbers its parity groups from 0 each time that it starts. `boot` counts those starts, so
// that frames from before and after a restart are never combined. A restore takes that count back,
// so there `era` keeps them apart.
pub data GroupId { era: Era = first_era, boot: Size, number: Size }

pub type Position = Int where 0 <= it < max_group_size
pub type Body = message(position: Position, message: Message) | parity(Parity)

// `sender` is none in a frame from a release whose plants had no numbers.
pub data Packet { sender: PlantNumber? = none, group: GroupId, body: Body }

Packet is Bytes

pub fn seal(packet: Packet) -> Frame {
  claim open(result) == packet

  var frame = bytes.encode(packet)
  frame.put_be32(crc.crc32c(0, frame))
  frame
}

// Returns none for a damaged frame.
pub fn open(frame: [u8]) -> Packet? {
  end = frame.size - 4
  checksum = try frame.be32(end)
  if checksum != crc.crc32c(0, frame[..end]) { return none }
  bytes.try_decode<Packet>(frame[..end])
}

// The frame is intact, but doesn't name the link's plant as its sender.
pub spec fn is_stray(frame: Frame, link: Int) -> Bool {
  open(frame) is some(packet) and packet.sender != link
}
