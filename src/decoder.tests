import ./encoder { Encoder, Interleaving }
import ./messages { Change }
import ./records { Era, first_era }

// The frames of `blocks` full sets of groups. The messages differ in size and content.
fn frames_sent(
  interleaving: Interleaving,
  boot: Size,
  blocks: Int,
  era: Era = first_era,
) -> List<Frame> {
  var sender = Encoder.new(0, interleaving, era, boot), frames = List<Frame>()
  for n in 0..blocks * interleaving.depth * (interleaving.group_size + 1) {
    change = Change { key: u32(n), revision: boot + 1, value: List.filled(n * 7 % 23, u8.wrap(n)) }
    frames.push(sender.frame_parity() else sender.frame_message(:changes([change])))
  }

  frames
}

fn packet_in(frame: Frame) -> Packet { wire.open(frame) else panic("the frame is intact") }

fn recovered_from(arrivals: [Frame]) -> List<Frame> {
  var decoder = Decoder.new()
  arrivals.filter_map(frame => decoder.receive(frame, packet_in(frame)))
}

test "a burst as long as the depth is recovered, wherever it falls" {
  interleaving = Interleaving { group_size: each(1, 2, 5), depth: each(1, 3, 4) }
  sent = frames_sent(interleaving, 1, 3)
  for start in 0..=sent.size - interleaving.depth {
    end = start + interleaving.depth
    lost = sent[start..end].filter(frame => packet_in(frame).body is not :parity(_))
    expect recovered_from(sent[..start] + sent[end..]).sorted() == lost.sorted()
  }
}

test "two losses in one group recover nothing" {
  sent = frames_sent(Interleaving { group_size: 3, depth: 1 }, 1, 1)
  expect recovered_from(sent[2..]).is_empty()
}

test "parity may arrive first, and a repeated frame doesn't cancel itself" {
  [a, b, c, parity] = frames_sent(Interleaving { group_size: 3, depth: 1 }, 1, 1) else panic("4")
  expect recovered_from([parity, a, a, c]) == [b]
}

test "frames from before a restart aren't combined with parity from after it" {
  interleaving = Interleaving { group_size: 2, depth: 1 }
  before = frames_sent(interleaving, 1, 1)
  after = frames_sent(interleaving, 2, 1)
  expect recovered_from([before[0], after[2]]).is_empty()
  expect recovered_from([before[0], after[1], after[2]]) == [after[0]]
}

test "a late frame from an earlier boot changes nothing that's recovered, wherever it arrives" {
  interleaving = Interleaving { group_size: 3, depth: 2 }
  late = frames_sent(interleaving, 1, 1)[each(0..8)]
  var arrivals = frames_sent(interleaving, 2, 1)
  lost = if each(false, true) { [arrivals.remove(2)] } else { List<Frame>() }
  arrivals.insert(each(0..=7), late)
  expect recovered_from(arrivals) == lost
}

test "frames from before a restore aren't combined with parity from after it" {
  interleaving = Interleaving { group_size: 2, depth: 1 }
  before = frames_sent(interleaving, 1, 1, era: each(first_era, Moment.epoch()))
  after = frames_sent(interleaving, 1, 1, era: Moment.epoch() + 1us)
  expect recovered_from([before[0], after[2]]).is_empty()
  expect recovered_from([before[0], after[1], after[2]]) == [after[0]]
}

test "a late frame from before a restore changes nothing that's recovered, whatever its boot" {
  interleaving = Interleaving { group_size: 3, depth: 2 }
  late = frames_sent(interleaving, each(1, 2, 3), 1)[each(0..8)]
  var arrivals = frames_sent(interleaving, 2, 1, era: Moment.epoch())
  lost = arrivals.remove(2)
  arrivals.insert(each(0..=7), late)
  expect recovered_from(arrivals) == [lost]
}

test "groups that can't be made whole don't pile up" {
  var decoder = Decoder.new()
  for frame in frames_sent(Interleaving { group_size: 1, depth: 1 }, 1, 2 * group_places) {
    packet = packet_in(frame)
    if packet.body is not :parity(_) { _ = decoder.receive(frame, packet) }
  }

  expect decoder.groups.size == group_places
}

test "whatever arrives, in any order, only originals are recovered" (picks: List<u8>) {
  interleaving = Interleaving { group_size: 2, depth: 2 }
  sent = frames_sent(interleaving, 1, 1) + frames_sent(interleaving, 2, 1)
  recovered = recovered_from(picks.map(pick => sent[Int(pick) % sent.size]))
  expect recovered.all(frame => sent.has(frame))
}
