// Judges a range's age against its target, at every moment of a run.
//
// An age grows steadily until the mirror's date for the range changes. So the whole stretch between
// two changes can be judged at once, and nothing is sampled.

pub type Target = Duration where it > 0s, "a target has to be more than 0s"

// Judging begins at the target. If the rest of the run is all allowed to be over, even a range
// that's never confirmed would pass.
pub fn can_be_missed(target: Target, allowed_over: Duration, duration: Duration) -> Bool {
  require duration >= 0s
  claim result == (target.micros() + allowed_over.micros() < duration.micros())

  duration - target > allowed_over
}

// An unbroken stretch of being over the target.
pub data Spell { start: Moment, end: Moment }

pub fn Spell.length(self) -> Duration { @end - @start }

// What was found in the time that has been judged.
pub data Findings {
  worst_age: Duration? = 0s,  // It's none if the age was ever unknown.
  time_over: Duration = 0s,
  longest_spell: Spell? = none,  // The earliest, if there's a tie.
}

// Follows one range through a run, which starts at the epoch with an empty mirror.
pub type Watch {
  pub readonly target: Target,
  pub readonly since: Moment = Moment.epoch(),  // The findings go up to this time.
  pub readonly age: Duration? = none,           // What it was then.
  findings: Findings = Findings {},
  last_spell: Spell? = none,
}
  claim 0 <= @findings.time_over.micros() <= @since.micros()

pub fn Watch.new(target: Target) -> Watch { Watch { target } }

// The time over by `end`, if the age isn't set again before then.
pub spec fn Watch.micros_over(self, end: Moment) -> Int {
  start = max(@since.micros(), @target.micros())
  at_target = if @age is some(age) { @since.micros() + @target.micros() - age.micros() } else { 0 }
  @findings.time_over.micros() + max(end.micros() - max(start, at_target), 0)
}

// Nothing has happened to it but new ages at this time, which leave the time before as it was.
pub spec fn Watch.goes_on_from(self, before: Watch, now: Moment) -> Bool {
  @target == before.target
    and (@since == before.since or @since == now)
    and @micros_over(now) == before.micros_over(now)
}

// The range has this age now, and it grows from there. Of several at one time, the last counts.
pub fn Watch.set_age(edit self, age: Duration?, now: Moment) {
  require now >= @since
  claim @age == age and @since == now and @goes_on_from(old self, now)

  since = replace(edit @since, now)
  had = replace(edit @age, age)
  start = max(since, Moment.epoch() + @target)
  if start >= now { return }

  @findings.worst_age = if @findings.worst_age is some(worst) and had is some(known) {
    max(worst, known + (now - since))
  } else {
    none
  }

  over_from = if had is some(known) { max(start, since + (@target - known)) } else { start }
  if over_from >= now { return }
  @findings.time_over += now - over_from
  @add_spell(Spell { start: over_from, end: now })
}

// What's found if the run ends at this time.
pub fn Watch.findings_at(self, end: Moment) -> Findings {
  require end >= @since
  claim result.time_over.micros() == @micros_over(end)

  var ended = copy self
  ended.set_age(none, end)
  ended.findings
}

// Spells that touch are one.
fn Watch.add_spell(edit self, take spell: Spell) {
  if @last_spell is some(last) and last.end == spell.start { spell.start = last.start }
  @last_spell = spell
  if spell.length() > (@findings.longest_spell?.length() else 0s) {
    @findings.longest_spell = spell
  }
}

pub table Verdict | words: Str {
  met             | "met"
  missed          | "missed"
  bad_clock       | "bad clock"
}

// A plant's clock that's over the limit. A delay can hide it from the office.
pub type BadClock = noticed(untrusted_pages: Int) | unnoticed

// None of a plant's ages can be trusted if its clock is bad, whether or not the office noticed.
pub fn verdict_on(findings: Findings, allowed_over: Duration, bad_clock: BadClock?) -> Verdict {
  claim (result == :bad_clock) == (bad_clock is not none)
  claim (result == :met) == (findings.time_over <= allowed_over and result != :bad_clock)

  if bad_clock is not none { return :bad_clock }
  if findings.time_over <= allowed_over { :met } else { :missed }
}
