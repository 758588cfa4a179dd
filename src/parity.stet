// XOR parity over a group of frames, from which any one of them can be rebuilt.

pub const max_group_size = 32

pub type Frame = List<u8> where it.size <= u16.max_value()

// `bytes` is the XOR of the group's frames, with the shorter ones padded with zeros.
pub data Parity { sizes: List<u16>, bytes: List<u8> } where 1 <= sizes.size <= max_group_size

spec fn padded(frame: [u8], at: Int) -> u8 {
  if 0 <= at < frame.size { frame[at] } else { 0 }
}

spec fn xor_at(frames: [Frame], at: Int) -> u8 {
  last = frames.last() else return 0
  xor_at(frames[..frames.size - 1], at) ^ padded(last, at)
}

fn xor_into(edit total: List<u8>, frame: Frame) {
  claim total.size == max((old total).size, frame.size)
  claim every at: Int {
    padded(total, at) == padded(old total, at) ^ padded(frame, at)
  }

  total.grow_to(frame.size, 0)
  for at, byte in frame { total[at] ^= byte }
}

fn xor_of(frames: [Frame]) -> List<u8> {
  claim every frame in frames { frame.size <= result.size }
  claim every at: Int { padded(result, at) == xor_at(frames, at) }

  var total = List<u8>()
  for frame in frames { xor_into(edit total, frame) }
  total
}

pub fn parity_of(frames: [Frame]) -> Parity {
  require 1 <= frames.size <= max_group_size

  Parity { sizes: frames.map(frame => u16(frame.size)), bytes: xor_of(frames) }
}

// `received` has the group's frames in order, with an empty one in place of the one that was lost.
// Returns none if the parity is too short to have been made from that frame.
pub fn Parity.rebuild(self, received: [Frame], lost: Int) -> Frame? {
  require 0 <= lost < @sizes.size

  size = Int(@sizes[lost])
  if size > @bytes.size { return none }
  others = xor_of(received)
  List.filled_by(size, at => @bytes[at] ^ (others.get(at) else 0))
}

pub spec fn lacks_only(received: [Frame], sent: [Frame], lost: Int) -> Bool {
  received.size == sent.size and every at in 0..sent.size {
    if at == lost { received[at].size == 0 } else { received[at] == sent[at] }
  }
}

// Any one frame that's lost is rebuilt byte for byte, whatever the frames' sizes.
pub proof fn rebuilds_the_original(sent: [Frame], received: [Frame], lost: Int) {
  require 0 <= lost < sent.size <= max_group_size, lacks_only(received, sent, lost)
  claim parity_of(sent).rebuild(received, lost) == sent[lost]

  prove every at in 0..sent[lost].size {
    xor_at(sent, at) ^ xor_at(received, at) == sent[lost][at]
  } by {
    the_rest_cancels(sent, received, lost, at)
  }
}

proof fn the_rest_cancels(sent: [Frame], received: [Frame], lost: Int, at: Int) {
  require lost >= 0, lacks_only(received, sent, lost)
  claim xor_at(sent, at) ^ xor_at(received, at)
    == if lost < sent.size { padded(sent[lost], at) } else { 0 }

  if sent.size > 0 {
    last = sent.size - 1
    the_rest_cancels(sent[..last], received[..last], lost, at)
    xor_regroups(xor_at(sent[..last], at), padded(sent[last], at), xor_at(received[..last], at))
  }
}

proof fn xor_regroups(a: u8, b: u8, c: u8) {
  claim (a ^ b) ^ (c ^ b) == a ^ c and (a ^ b) ^ c == (a ^ c) ^ b
}

test "parity is the XOR of frames of different sizes" {
  sent: List<Frame> = [[1, 2], [4, 8, 0, 0], [16]]
  parity = parity_of(sent)
  expect parity == Parity { sizes: [2, 4, 1], bytes: [21, 10, 0, 0] }

  lost = each(0..3)
  var received = copy sent
  received[lost] = []
  expect parity.rebuild(received, lost) == sent[lost]
}

test "parity that's shorter than it says rebuilds nothing" {
  expect Parity { sizes: [3], bytes: [1] }.rebuild([[]], 0) is none
}
