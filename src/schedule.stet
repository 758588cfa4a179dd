// How a plant shares its link. Time on the link is cut into slots, which each carry one packet.
import ./encoder { GroupSize, Interleaving }

// The percentage of all slots that's reserved for sweeps.
pub type Share = Int where 1 <= it <= 99

// Parity takes one slot in every `group_size + 1`. Unless that and the sweeps' share leave some
// over, no change would be sent, and parity could fall further and further behind.
pub fn leaves_room_for_changes(sweep_share: Share, group_size: GroupSize) -> Bool {
  sweep_share * (group_size + 1) < 100 * group_size
}

pub data Schedule {
  sweep_share: Share,
  interleaving: Interleaving,
  critical_first: Bool = false,  // Changes to critical ranges go ahead of the other changes.
} where leaves_room_for_changes(sweep_share, interleaving.group_size)

// Spreads the reserved slots evenly. Slots are counted from the plant's last start, and the share
// is rounded up, so that even constant restarts cost the sweeps none of it.
pub fn is_reserved(slot: Size, share: Share) -> Bool {
  ((slot + 1) * share).ceil_div(100) > (slot * share).ceil_div(100)
}

pub spec fn reserved_among(first: Size, count: Size, share: Share) -> Int {
  if count == 0 or first + count > Size.largest() { return 0 }
  reserved_among(first, count - 1, share) + Int(is_reserved(first + count - 1, share))
}

// Any run of slots has its share of reserved ones, to within one slot.
pub proof fn every_run_has_its_share(first: Size, count: Size, share: Share) {
  require first + count <= Size.largest()
  claim reserved_among(first, count, share)
    == ((first + count) * share).ceil_div(100) - (first * share).ceil_div(100)
  claim count * share / 100 <= reserved_among(first, count, share) <= count * share / 100 + 1
  claim if first == 0 { 100 * reserved_among(first, count, share) >= count * share }

  if count > 0 { every_run_has_its_share(first, count - 1, share) }
}

test "the share is rounded up after a start" { expect is_reserved(0, 51) and is_reserved(1, 51) }

test "a quarter share is every fourth slot" {
  for slot in 0..200 { expect is_reserved(slot, 25) == (slot % 4 == 0) }
}

test "sweeps and parity may not fill the link between them" {
  expect leaves_room_for_changes(79, 4)
  expect not leaves_room_for_changes(80, 4)
}
