// Judges a range's age against its target, at every moment of a run.
//
// An age grows steadily until the mirror's date for the range changes. So the whole stretch between
// two changes can be judged at once, and nothing is sampled.

pub type Target = Duration where it > 0s, "a target has to be more than 0s"

// An unbroken stretch of being over the target.
pub data Spell { start: Moment, end: Moment }

pub fn Spell.length(self) -> Duration { @end - @start }

// What was found in the time that has been judged.
pub data Findings {
  worst_age: Duration? = 0s,  // It's none if the age was ever unknown.
  time_over: Duration = 0s,
  longest_spell: Spell? = none,  // The earliest, if there's a tie.
}

// Follows one range through a run, which starts at the epoch with an empty mirror.
pub type Watch {
  pub readonly target: Target,
  pub readonly since: Moment = Moment.epoch(),  // The findings go up to this time.
  pub readonly age: Duration? = none,           // What it was then.
  findings: Findings = Findings {},
  last_spell: Spell? = none,
}

pub fn Watch.new(target: Target) -> Watch { Watch { target } }

// The range has this age now, and it grows from there. Of several at one time, the last counts.
pub fn Watch.set_age(edit self, age: Duration?, now: Moment) {
  require now >= @since

  @judge_until(now)
  @since = now
  @age = age
}

// What's found if the run ends at this time.
pub fn Watch.findings_at(self, end: Moment) -> Findings {
  require end >= @since

  var ended = copy self
  ended.judge_until(end)
  ended.findings
}

fn Watch.judge_until(edit self, end: Moment) {
  start = max(@since, Moment.epoch() + @target)
  if start >= end { return }

  @findings.worst_age = if @findings.worst_age is some(worst) and @age is some(age) {
    max(worst, age + (end - @since))
  } else {
    none
  }

  over_from = if @age is some(age) { max(start, @since + (@target - age)) } else { start }
  if over_from >= end { return }
  @findings.time_over += end - over_from

  spell = if @last_spell is some(last) and last.end == over_from {
    Spell { start: last.start, end }
  } else {
    Spell { start: over_from, end }
  }

  @last_spell = spell
  if spell.length() > (@findings.longest_spell?.length() else 0s) {
    @findings.longest_spell = spell
  }
}

pub table Verdict | words: Str {
  met             | "met"
  missed          | "missed"
  bad_clock       | "bad clock"
}

// One page from too far ahead shows that none of that plant's ages can be trusted.
pub fn verdict_on(findings: Findings, allowed_over: Duration, untrusted_pages: Int) -> Verdict {
  if untrusted_pages > 0 { return :bad_clock }
  if findings.time_over <= allowed_over { :met } else { :missed }
}
