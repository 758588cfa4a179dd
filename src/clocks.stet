// What the office makes of a plant's dates. With no replies it can't measure how far ahead a
// plant's clock is, so it knows only the limit that was agreed for all of them.

pub type ClockLimit = Duration where it >= 0s, "can't be negative"

// A clock that's within the limit couldn't have written this date. A delay can hide one that isn't.
pub fn is_too_far_ahead(date: Moment, arrival: Moment, limit: ClockLimit) -> Bool {
  claim result == (date.micros() > arrival.micros() + limit.micros())

  date - arrival > limit
}

// The longest ago that a plant can have written this date.
pub fn age_of(date: Moment, now: Moment, limit: ClockLimit) -> Duration {
  // Whenever it was really written, if the clock was within the limit, that's no longer ago.
  claim every written: Moment {
    if date - written <= limit { now - written <= result }
  }

  now - date + limit
}

test "exactly the limit is trusted" {
  arrival = Moment.from_seconds(10)
  limit = each(0s, 2s)
  expect not is_too_far_ahead(arrival - 1s, arrival, limit)
  expect not is_too_far_ahead(arrival + limit, arrival, limit)
  expect is_too_far_ahead(arrival + limit + 1us, arrival, limit)
}

test "the limit is added to every age" {
  now = Moment.from_seconds(10)
  expect age_of(now - 3s, now, 0s) == 3s and age_of(now - 3s, now, 2s) == 5s
  expect age_of(now + 2s, now, 2s) == 0s
}
