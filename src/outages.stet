// When a simulated node or link is down.
import random
import ./link { Span }

// Both times are counted from the start of the simulation.
pub data Outage { start: Span, length: Span }

pub data RandomOutages { mean_uptime: Duration, length: Span } where mean_uptime > 0s

pub type Outages {
  planned: List<Outage>,  // Those that haven't begun, with the next one last.
  random_outages: RandomOutages?,
  rng: random.Rng,
  next_random: Duration? = none,
  down_until: Duration = 0s,
  pub readonly count: Int = 0,
}

pub fn Outages.new(planned: [Outage], random_outages: RandomOutages?, rng: random.Rng) -> Outages {
  var outages = Outages { planned: planned.sorted_by(outage => -outage.start), random_outages, rng }
  outages.plan_random_after(0s)
  outages
}

// Moves on to this time, and returns whether an outage has begun since the last call. Even one of
// no length counts, so a node can restart between two slots.
pub fn Outages.advance(edit self, time: Duration) -> Bool {
  count_before = @count
  while @planned.last() is some(outage) and outage.start <= time {
    @begin(outage.start + outage.length)
    @planned.pop()
  }

  if @random_outages is some(chosen) and @next_random is some(start) and start <= time {
    @begin(time + chosen.length)
    @plan_random_after(@down_until)
  }

  @count > count_before
}

pub fn Outages.is_down(self, time: Duration) -> Bool { time < @down_until }

fn Outages.begin(edit self, end: Duration) {
  @down_until = max(@down_until, end)
  @count += 1
}

// The uptimes are exponential, as they are if a node is as likely to fail at any time. One that's
// too long for a Duration never ends.
fn Outages.plan_random_after(edit self, time: Duration) {
  chosen = @random_outages else return
  seconds = -chosen.mean_uptime.float_seconds() * (1.0 - @rng.float()).ln()
  @next_random = Duration.from_float_seconds(seconds).map(uptime => time + uptime)
}
