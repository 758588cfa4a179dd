// The order of a plant's sweeps: all of its critical ranges, then one other range, and so on until
// each of the others has had a turn. A round can have far more turns than there are ranges, so it's
// never written out.
import ./records { KeyCount }

pub type Round {
  pub readonly range_count: KeyCount,
  critical: List<Int>,  // Both lists are in key order.
  others: List<Int>,
}
  claim @others.size >= 1 and @critical.size + @others.size == @range_count
  claim every range in @critical { 0 <= range < @range_count }
  claim every range in @others { 0 <= range < @range_count }
  claim every range in 0..@range_count { @critical.has(range) or @others.has(range) }

pub fn Round.new(range_count: KeyCount, critical: Set<Int>) -> Round {
  claim result.range_count == range_count

  ranges = List.filled_by(range_count, range => range)
  others = ranges.filter(range => not critical.has(range))

  // If all are critical, they simply take turns.
  if others.is_empty() { return Round { range_count, critical: [], others: ranges } }
  Round { range_count, critical: ranges.filter(range => critical.has(range)), others }
}

pub fn Round.turn_count(self) -> Int { (@critical.size + 1) * @others.size }

// The range that's swept in this turn.
pub fn Round.range_at(self, turn: Int) -> Int {
  require 0 <= turn < @turn_count()
  claim 0 <= result < @range_count

  lap = @critical.size + 1
  if turn % lap < @critical.size { @critical[turn % lap] } else { @others[turn / lap] }
}

// Rule 8: whichever ranges are critical, every range has a turn in every round.
pub spec fn Round.first_turn_of(self, range: Int) -> Int {
  claim if 0 <= range < @range_count { 0 <= result < @turn_count() and @range_at(result) == range }

  @critical.find(range) else ((@others.find(range) else 0) * (@critical.size + 1) + @critical.size)
}
