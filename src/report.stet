// The text of the report: how fresh each range is known to be, and whether it met its target.
import unicode
import ./outcome { Ages, Judgment, Outcome }
import ./plant { Traffic }
import ./records { KeyRange, Layout }
import ./simulation { Simulation, Site }
import ./targets { BadClock, Spell }

const bars: List<Text> = ["▁", "▂", "▃", "▄", "▅", "▆", "▇", "█"]
const unknown_mark = "·"

pub fn text_of(outcome: Outcome) -> Text {
  simulation = outcome.simulation
  oldest = outcome.oldest_age()
  var text = heading(simulation, outcome.duration)
  for plant_number, plant in outcome.plants {
    text.add("\n{site_summary(plant_number, simulation.sites[plant_number])}")
    text.add(clock_warning(plant.bad_clock))
    text.add(range_table(simulation, plant_number, plant.ages, oldest))
    if not plant.judgments.is_empty() {
      text.add(target_table(simulation.scenario.layout, plant.judgments))
    }
  }

  text.add("\n{legend(oldest)}")
  if outcome.target_count() > 0 { text.add("\n{target_summary(outcome)}") }
  text
}

fn heading(simulation: Simulation, duration: Duration) -> Text {
  restarts = simulation.office_restarts.count.with_noun("restart", "restarts")
  wipes = simulation.office_wipes.count
  lost_disks = if wipes > 0 { " and {wipes.with_noun("lost disk", "lost disks")}" } else { "" }
  "After {duration_text(duration)}, with {restarts}{lost_disks} at the office\n"
}

fn site_summary(plant_number: Int, site: Site) -> Text {
  tally = site.tally
  total = tally.sent.sum()
  shares = Traffic.all.map(traffic => "{percent(tally.sent_as(traffic), total)} {traffic.name}")
  sent = "{total.with_noun("packet", "packets")} sent"
  restores = site.restores.count
  [
    "Plant {plant_number + 1}: {site.editor.edits.with_noun("edit", "edits")}, "
      + "{site.restart_count().with_noun("restart", "restarts")}, "
      + (if restores > 0 { "{restores.with_noun("restore", "restores")}, " } else { "" })
      + "{site.plant.unsent_count().with_noun("change", "changes")} waiting",
    if total > 0 { "  {sent}: {shares.join(", ")}" } else { "  {sent}" },
    "  {tally.lost.with_commas()} lost, {tally.damaged.with_commas()} damaged, "
      + "{tally.recovered.with_commas()} recovered, "
      + "{tally.inferred_deletions.with_noun("deletion", "deletions")} inferred\n",
  ].join("\n")
}

fn clock_warning(bad_clock: BadClock?) -> Text {
  evidence = match bad_clock {
    none => return ""
    :noticed(untrusted_pages) => "{untrusted_pages.with_noun("page", "pages")} not trusted"
    :unnoticed => "the office didn't notice"
  }

  "  clock too far ahead: {evidence}\n"
}

fn range_table(simulation: Simulation, plant_number: Int, ages: [Ages], oldest: Duration) -> Text {
  var rows: List<List<Text>> = [["  keys", "records", "differ", "fresh as of", "age over the run"]]
  for range, replica in simulation.mirror.feeds[plant_number].replicas {
    samples = ages[range]
    last_age = samples[samples.size - 1]
    rows.push([
      keys_text(simulation.scenario.layout.range(range)),
      replica.entries.count((_, entry) => entry.value is not none).with_commas(),
      simulation.differences(plant_number, range).with_commas(),
      if last_age is some(age) { "{duration_text(age)} ago" } else { "unknown" },
      samples.map(age => bar(age, oldest)).join(""),
    ])
  }

  unicode.format_table(rows, [:left, :right, :right, :right, :left])
}

fn target_table(layout: Layout, judgments: [Judgment]) -> Text {
  var rows: List<List<Text>> = [
    ["  keys", "target", "worst age", "time over", "longest spell", "verdict"],
  ]
  for judgment in judgments {
    findings = judgment.findings
    rows.push([
      keys_text(layout.range(judgment.range)),
      duration_text(judgment.target),
      if findings.worst_age is some(age) { duration_text(age) } else { "unknown" },
      duration_text(findings.time_over),
      if findings.longest_spell is some(spell) { spell_text(spell) } else { "none" },
      judgment.verdict.words,
    ])
  }

  unicode.format_table(rows, [:left, :right, :right, :right, :right, :left])
}

fn target_summary(outcome: Outcome) -> Text {
  missed = outcome.missed_targets()
  met = outcome.target_count() - missed
  "Targets: {met.with_commas()} met, {missed.with_commas()} missed\n"
}

fn keys_text(range: KeyRange) -> Text { "  {range.first}-{range.last}" }

fn spell_text(spell: Spell) -> Text {
  "{duration_text(spell.length())} from {duration_text(spell.start - Moment.epoch())}"
}

fn legend(oldest: Duration) -> Text {
  scale = if oldest > 0s {
    "{bars[bars.size - 1]} is up to {duration_text(oldest)} old, and "
  } else {
    ""
  }

  "The mirror knows that it has every edit made before \"fresh as of\". Only the simulation\n"
    + "knows how many records differ from the plant's.\n"
    + "In the ages, {scale}{unknown_mark} means no complete sweep yet.\n"
}

// A range's age is never 0 here, since a sample is taken after its slots.
fn bar(age: Duration?, oldest: Duration) -> Text {
  known = age else return unknown_mark
  height = known.micros().mul_div(bars.size, oldest.micros(), :ceiling) else panic("an age was 0")
  bars[height - 1]
}

fn percent(part: Int, total: Int) -> Text { "{(100.0 * F64(part) / F64(total)).to_fixed(1)}%" }

// Rounds up, so that nothing looks fresher than it is.
fn duration_text(duration: Duration) -> Text {
  tenths = duration.round_up(100ms) / 100ms
  if tenths < 600 { return "{tenths / 10}.{tenths % 10}s" }
  seconds = tenths.ceil_div(10)
  if seconds < 3600 { return "{seconds / 60}m{(seconds % 60).zero_pad(2)}s" }
  "{seconds / 3600}h{(seconds / 60 % 60).zero_pad(2)}m{(seconds % 60).zero_pad(2)}s"
}

test duration_text {
  0s      => "0.0s"
  1us     => "0.1s"
  59.9s   => "59.9s"
  59.901s => "1m00s"
  60.1s   => "1m01s"
  3599.5s => "1h00m00s"
  90061s  => "25h01m01s"
}

test bar {
  none, 80s  => "·"
  1us, 80s   => "▁"
  10s, 80s   => "▁"
  10.1s, 80s => "▂"
  80s, 80s   => "█"
}

test "a huge clock limit doesn't flatten the bars" { expect bar(300_000_000h, 300_000_000h) == "█" }

test clock_warning {
  none           => ""
  :unnoticed     => "  clock too far ahead: the office didn't notice\n"
  :noticed(1)    => "  clock too far ahead: 1 page not trusted\n"
  :noticed(1200) => "  clock too far ahead: 1,200 pages not trusted\n"
}
