// A simulated one-way link, which loses frames in bursts, damages them and delays them.
import random
import ./parity { Frame }

pub type Percent = F64 where 0.0 <= it <= 100.0, "has to be from 0 to 100"
pub type BurstLength = F64 where it >= 1.0 and it.is_finite(), "has to be at least 1"
pub type Span = Duration where it >= 0s, "can't be negative"

// A frame gets through between any two bursts, so short bursts can only lose so much.
pub fn can_lose(loss: Percent, burst: BurstLength) -> Bool {
  loss / burst <= 100.0 - loss and loss < 100.0
}

pub data Conditions {
  loss: Percent = 0.0,
  burst: BurstLength = 1.0,  // The mean number of frames that are lost in a row.
  damage: Percent = 0.0,
  jitter: Span = 0s,  // Each frame is delayed by up to this, so frames can overtake each other.
} where can_lose(loss, burst)

data InFlight { arrival: Moment, frame: Frame }

fn arrives_first(a: InFlight, b: InFlight) -> Bool { a.arrival < b.arrival }

pub type Link {
  conditions: Conditions,
  rng: random.Rng,
  is_in_burst: Bool = false,
  in_flight: Heap<InFlight> = Heap(),
}

pub fn Link.new(conditions: Conditions, rng: random.Rng) -> Link { Link { conditions, rng } }

// Returns false if the frame is lost. That's for the report, and the plant is never told.
pub fn Link.carry(edit self, take frame: Frame, now: Moment) -> Bool {
  Conditions { loss, burst, damage, jitter } = @conditions

  // This is the Gilbert model, with chances that give the loss and the mean burst asked for.
  @is_in_burst =
    @rng.chance(if @is_in_burst { 1.0 - 1.0 / burst } else { loss / burst / (100.0 - loss) })
  if @is_in_burst { return false }

  if @rng.chance(damage / 100.0) {
    at = @rng.below(frame.size)
    frame[at] ^= u8(@rng.between(1, 255))
  }

  delay = 1us * @rng.between(0, jitter.micros())
  @in_flight.push(InFlight { arrival: now + delay, frame }, arrives_first)
  true
}

pub fn Link.next_arrival(edit self, now: Moment) -> Frame? {
  if (try @in_flight.peek()).arrival > now { return none }
  (try @in_flight.pop(arrives_first)).frame
}
