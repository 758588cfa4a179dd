// A plant and the mirror, with a link that may do anything: lose, repeat or delay any frame. After
// every step, the mirror is compared with a plain record of all that the plant has held.
import random
import ./encoder { Interleaving }
import ./mirror { Mirror }
import ./parity { Frame }
import ./plant { Disk, Plant, restore_plant }
import ./records { Layout, Value }
import ./schedule { Schedule }

const key_count = 6
const layout = Layout { range_count: 2, keys_per_range: 3 }
const interleaving = Interleaving { group_size: 2, depth: 2 }

type TestKey = Int where 0 <= it < key_count

type Step =
  | put(TestKey)
  | delete(TestKey)
  | send_and_deliver
  | send_and_lose
  | deliver_again(frames_ago: u8)
  | restart_plant
  | restart_mirror
  | back_up
  | restore(backups_ago: u8)

fn new_plant(plant_number: Size) -> Plant {
  Plant.boot(plant_number, Disk.new(layout), Schedule { sweep_share: 30, interleaving })
}

// Step n happens at second n. `held[n]` is what the plant held after it.
type Trial {
  plant: Plant = new_plant(0),
  mirror: Mirror = Mirror.new(layout, 1),
  held: List<List<Value?>> = [List.filled(key_count, none)],
  shown_step: List<Int> = List.filled(key_count, 0),  // The earliest step that each key can be at.
  backups: List<(Disk, Int)> = [(Disk.new(layout), 0)],  // Each has the step that made it.
  sent: List<Frame> = [],
  recoveries: Int = 0,
  inferred_deletions: Int = 0,
}

fn Trial.now(self) -> Moment { Moment.from_seconds(@held.size - 1) }

fn Trial.shown(self, key: Int) -> Value? { @mirror.feeds[0].replicas[key / 3].get(u32(key)) }

fn Trial.write(edit self, key: Int, value: Value?) {
  @plant.write(u32(key), value)
  @held[@held.size - 1][key] = value
}

fn Trial.restore(edit self, backups_ago: Int) {
  (disk, step) = @backups[@backups.size - 1 - backups_ago % @backups.size]
  restore_plant(edit @plant, @now(), disk)
  @held[@held.size - 1] = @held[step]
}

fn Trial.send(edit self) { @sent.push(@plant.send(@now()).frame) }

fn Trial.deliver(edit self, frames_ago: Int) {
  frame = @sent.get(@sent.size - 1 - frames_ago) else return
  receipt = @mirror.receive(0, frame, @now())
  expect not receipt.is_damaged and receipt.misfits == 0
  if receipt.recovered is some(recovered) {
    expect @sent.has(recovered)
    @recoveries += 1
  }

  @inferred_deletions += receipt.inferred_deletions
}

fn Trial.take_step(edit self, step: Step) {
  @held.push(@held[@held.size - 1])
  match step {
    // Each value is unlike any other, and two of them fill a page.
    :put(key) => @write(key, "{@held.size}".pad_end(400 + @held.size % 100).into_bytes())
    :delete(key) => @write(key, none)
    :send_and_deliver => {
      @send()
      @deliver(0)
    }
    :send_and_lose => @send()
    :deliver_again(frames_ago) => @deliver(frames_ago)
    :restart_plant => @plant.restart()
    :restart_mirror => @mirror.restart()
    :back_up => @backups.push((@plant.disk, @held.size - 1))
    :restore(backups_ago) => @restore(backups_ago)
  }

  for key in 0..key_count { @check(key) }
}

// The mirror shows what the plant held at some step, which is no earlier than the one that it
// showed before, or than the time that it reports.
fn Trial.check(edit self, key: Int) {
  fresh_as_of = @mirror.feeds[0].replicas[key / 3].fresh_as_of
  earliest = max(@shown_step[key], fresh_as_of?.seconds() else 0)
  shown = @shown(key)
  offset = @held[earliest..].find_where(values => values[key] == shown)
  @shown_step[key] = earliest + (offset else panic("key {key} shows a false or outdated value"))
}

fn Trial.expect_to_catch_up(edit self) {
  last_edit = @now()

  // A round is at most 4 pages, and 1 may be left of an older sweep. 17 slots reserve that many.
  for _ in 0..17 { @take_step(:send_and_deliver) }
  for key in 0..key_count { expect @shown(key) == @held[@held.size - 1][key] }
  expect @mirror.feeds[0].replicas.all(replica => replica.fresh_as_of is some(t) and t > last_edit)
}

test "the mirror tells the truth at every step, and then catches up" (steps: List<Step>) {
  var trial = Trial {}
  for step in steps { trial.take_step(step) }
  trial.expect_to_catch_up()
}

test "the same holds in long runs, which recover frames and infer deletions" {
  var rng = random.new(each(0..10)), trial = Trial {}
  has_restores = each(false, true)
  for _ in 0..1000 {
    trial.take_step(match rng.below(if has_restores { 106 } else { 100 }) {
      0..=14 => :put(rng.below(key_count))
      15..=24 => :delete(rng.below(key_count))
      25..=64 => :send_and_deliver
      65..=84 => :send_and_lose
      85..=96 => :deliver_again(u8(rng.below(30)))
      97..=98 => :restart_plant
      99 => :restart_mirror
      100..=101 => :back_up
      else => :restore(u8(rng.below(3)))
    })
  }

  expect trial.recoveries > 0 and trial.inferred_deletions > 0
  trial.expect_to_catch_up()
}

test "no frame from another plant changes the mirror, whatever either plant has done" (
  steps: List<(Step, Step)>,
) {
  var trial = Trial {}, other = Trial { plant: new_plant(1) }
  for (step, others_step) in steps {
    trial.take_step(step)
    other.take_step(others_step)

    // The whole mirror is compared, so this covers the groups that it holds for later repairs.
    before = copy trial.mirror
    other.send()
    receipt = trial.mirror.receive(0, other.sent[other.sent.size - 1], trial.now())
    expect trial.mirror == before and receipt.recovered is none
  }

  trial.expect_to_catch_up()
}
