import codec
import ./messages { Change, SweepPage }
import ./records { KeyRange, Record, max_value_bytes }
import ./source { packed_size, page_bytes }

const first_group = GroupId { boot: 1, number: 0 }

fn sample_frame() -> Frame {
  change = Change { key: 7, revision: 2, value: copy "pump".bytes }
  seal(Packet { group: first_group, body: :message(0, :changes([change])) })
}

test "a frame with any one bit flipped is refused" {
  frame = sample_frame()
  expect open(frame) is not none
  for bit in 0..frame.size * 8 {
    var damaged = copy frame
    damaged[bit / 8] ^= u8(1 << (bit % 8))
    expect open(damaged) is none
  }
}

test "a frame from a release that had no eras is of the first era, and names no plant" {
  hex = "823541dfa282766b41710001c2162c00c163eca103949179a08eb94470756d70070210beb18e"
  packet = open(codec.from_hex(hex) else panic("it's hex"))
  expect packet == open(sample_frame()) and packet?.group.era == first_era
  expect packet?.sender is none
}

test "a frame that's cut short is refused" {
  frame = sample_frame()
  for size in 0..frame.size { expect open(frame[..size]) is none }
}

test "the fullest packets, and their parity, fit in a frame" {
  group = GroupId {
    era: Moment.from_seconds(500_000_000_000),
    boot: Size.largest(),
    number: Size.largest(),
  }

  sender = Size.largest()
  key = u32.max_value()
  revision = Int.max_value()
  for value_bytes in 0..=max_value_bytes {
    value = List.filled(value_bytes, u8(255))
    count = page_bytes / packed_size(value_bytes)
    page = SweepPage {
      range: KeyRange { first: key, last: key },
      revision,
      taken_at: Moment.from_seconds(500_000_000_000),
      index: Int(key),
      page_count: Int(key) + 1,
      records: List.filled(count, Record { key, value }),
    }

    changes = List.filled(count, Change { key, revision, value })
    for message in [Message.sweep(page), :changes(changes)] {
      frame = seal(Packet { sender, group, body: :message(max_group_size - 1, message) })
      fullest = Parity { sizes: List.filled(max_group_size, u16(frame.size)), bytes: frame }
      expect seal(Packet { sender, group, body: :parity(fullest) }).size <= max_frame_bytes
    }
  }
}
