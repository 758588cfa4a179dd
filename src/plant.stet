// A plant's node: it keeps the records, and chooses the packet for each slot on its link. It never
// hears from the office, so nothing here depends on what arrived.
import ./backlog { Backlog }
import ./encoder { Encoder }
import ./labels { Transcript }
import ./messages { Change, SweepPage }
import ./parity { Frame }
import ./records { Era, Layout, PlantNumber, RecordKey, Value, first_era }
import ./round { Round }
import ./schedule { Schedule, is_reserved }
import ./source { Source, packed_size, page_bytes }
import ./truth { Past, a_plant_tells_the_truth, is_current }
import ./wire

pub type Traffic = changes | parity | sweep
pub data Sent { traffic: Traffic, frame: Frame }

// What survives a restart.
pub type Disk {
  pub readonly layout: Layout,
  pub readonly sources: List<Source>,  // One for each range.
  pub readonly era: Era = first_era,
  boots: Size = 0,
  // `round` is made from these, but keeps only the order of sweeps, in which no range stands out if
  // all are critical. Each edit has to look up its range at once, so the set is kept too.
  pub readonly critical_ranges: Set<Int>,
  pub readonly round: Round,
  // It's saved, so that restarts can't keep the plant on one part of its round.
  pub readonly next_turn: Int = 0,
}
  claim @sources.size == @layout.range_count == @round.range_count
  claim 0 <= @next_turn < @round.turn_count()

  // Each record is kept in the range that has its key.
  claim every index, source in @sources {
    every key, _ in source.records { @layout.range(index).has(key) }
  }

pub fn Disk.new(layout: Layout, critical_ranges: Set<Int> = Set()) -> Disk {
  round = Round.new(layout.range_count, critical_ranges)
  Disk { layout, sources: List.filled(layout.range_count, Source.new()), critical_ranges, round }
}

// Stores the value, or deletes the record if it's none. Only a sweep will tell the mirror.
pub fn Disk.write(edit self, key: RecordKey, take value: Value?) {
  require key < @layout.key_count()

  @source_of(key).write(key, value)
}

pub spec fn Disk.get(self, key: RecordKey) -> Value? {
  @sources[try @layout.range_of(key)].records.get(key)
}

fn Disk.source_of(self, key: RecordKey) -> edit Source {
  @sources[@layout.range_of(key) else panic("the key was checked when it was written")]
}

pub type Plant {
  pub readonly number: PlantNumber,
  pub readonly disk: Disk,
  pub readonly schedule: Schedule,
  pub readonly slot: Size = 0,
  pub readonly encoder: Encoder,
  unsent: Backlog = Backlog.new(),
  pub readonly sweep: Deque<SweepPage> = Deque(),  // What's left of the sweep that's being sent.
}
  claim @encoder.interleaving == @schedule.interleaving and @encoder.is_dealt_evenly()
  claim @encoder.sender == @number and @encoder.era == @disk.era
  claim every key in @unsent.critical { @is_critical_by_rule(key) }
  claim every key in @unsent.ordinary { not @is_critical_by_rule(key) }

pub fn Plant.boot(plant_number: PlantNumber, take disk: Disk, schedule: Schedule) -> Plant {
  claim result.number == plant_number
  claim result.has_just_started() and result.has_sent(Transcript { frames: [] })

  disk.boots += 1
  encoder = Encoder.new(plant_number, schedule.interleaving, disk.era, disk.boots)
  Plant { number: plant_number, disk, schedule, encoder }
}

// Boots from a backup. The clock has to have moved on since the plant was last restored.
pub fn Plant.restore(
  plant_number: PlantNumber,
  take backup: Disk,
  schedule: Schedule,
  now: Moment,
) -> Plant {
  claim identical(result.disk.sources, old backup.sources) and result.disk.era == now
  claim result.disk.layout == old backup.layout and result.slot == 0 and result.has_just_started()
  claim result.number == plant_number and result.schedule == schedule
  claim identical(result.disk.critical_ranges, old backup.critical_ranges)

  // Its parity groups are new, whatever was sent in earlier eras.
  claim every sent: Transcript {
    if sent.has_true_labels() and sent.is_before_boot(now, 0) { result.has_sent(sent) }
  }

  backup.era = now
  Plant.boot(plant_number, backup, schedule)
}

// Loses all that isn't on the disk. The changes that weren't sent are left for the sweeps.
pub fn Plant.restart(edit self) {
  claim @slot == 0 and identical(@disk.sources, old @disk.sources) and @has_just_started()
  claim @schedule == old @schedule and identical(@disk.critical_ranges, old @disk.critical_ranges)
  claim @number == old @number
  claim every sent: Transcript {
    if (old self).has_sent(sent) { @has_sent(sent) }
  }

  self = Plant.boot(@number, @disk, @schedule)
}

// Stores the value, or deletes the record if it's none, and queues the change.
pub fn Plant.write(edit self, key: RecordKey, take value: Value?) {
  require key < @disk.layout.key_count()

  // The edit is stored, and no other record changes.
  claim every other: RecordKey {
    @disk.get(other) == if other == key { old value } else { (old @disk).get(other) }
  }

  // Editing doesn't move the reserved slots, or disturb the sweep that's being sent.
  claim @slot == old @slot and @schedule == old @schedule
  claim identical(@sweep, old @sweep) and @disk.next_turn == old @disk.next_turn
  claim identical(@disk.round, old @disk.round)

  // A key that's waiting keeps its place. Any other goes behind those of its own kind.
  spec waiting = (old @unsent).keys()
  spec place = if (old self).is_critical_by_rule(key) {
    (old @unsent).critical.size
  } else {
    waiting.size
  }

  claim @unsent.keys()
    == if waiting.has(key) { waiting } else { waiting[..place] + [key] + waiting[place..] }
  claim identical(@disk.critical_ranges, old @disk.critical_ranges)

  claim every sent: Transcript {
    if (old self).has_sent(sent) { @has_sent(sent) }
  }

  @disk.write(key, value)
  @unsent.add(key, is_critical: @is_critical(key))
}

// Whether a change to this key is critical. Without `critical_first`, every change is ordinary.
fn Plant.is_critical(self, key: RecordKey) -> Bool {
  claim result == @is_critical_by_rule(key)

  @schedule.critical_first
    and @disk.layout.range_of(key) is some(range)
    and @disk.critical_ranges.has(range)
}

pub fn Plant.unsent_count(self) -> Size { @unsent.count() }

// Fills the next slot. Sweeps get their reserved slots, and any that nothing else wants.
pub fn Plant.send(edit self, now: Moment) -> Sent {
  claim @slot == old @slot + 1 and @schedule == old @schedule
  claim identical(@disk.sources, old @disk.sources) and @disk.layout == old @disk.layout
  claim @disk.era == old @disk.era and identical(@disk.round, old @disk.round)

  // However many changes are waiting, even critical ones, a reserved slot carries a sweep.
  claim if is_reserved(old @slot, @schedule.sweep_share) {
    result.traffic == :sweep and wire.open(result.frame)?.body is some(:message(_, :sweep(_)))
  }

  // Every frame names the plant that sent it.
  claim wire.open(result.frame)?.sender == @number and @number == old @number

  // Every frame is labeled truly, and stays so.
  claim every sent: Transcript {
    if (old self).has_sent(sent) { @has_sent(sent.plus(result.frame)) }
  }

  // A message is true of the range that it names, at the stamp that it names.
  claim every past: Past {
    if past.now == now and (old self).is_at(past) {
      @is_at(past) and past.is_true_frame(result.frame)
    }
  }

  // The sweeps go through the pages of each turn in the round, and nothing else moves them on.
  claim if result.traffic == :sweep {
    wire.open(result.frame) is some(packet)
      and packet.group.era == @disk.era
      and packet.body is :message(_, :sweep(page))
      and @took_page(old self, page, now)
  } else {
    identical(@sweep, old @sweep) and @disk.next_turn == old @disk.next_turn
  }

  // Rule 9: a change only stops waiting when it's sent. Only a reserved slot or parity holds up
  // the first in line.
  claim if wire.open(result.frame)?.body is some(:message(_, :changes(changes))) {
    @took_changes(old self, changes)
  } else {
    identical(@unsent, old @unsent)
      and (@unsent_count() == 0
        or is_reserved(old @slot, @schedule.sweep_share)
        or wire.open(result.frame)?.body is some(:parity(_)))
  }

  // Rule 9: no critical change is behind an ordinary one in the packet, or left waiting by it.
  claim identical(@disk.critical_ranges, old @disk.critical_ranges)
  claim if wire.open(result.frame)?.body is some(:message(_, :changes(changes))) {
    (old self).has_critical_first(changes.map(change => change.key) + @unsent.keys())
  }

  // With no changes waiting, sweeps get every slot but one of parity for each full group.
  claim if (old self).unsent_count() == 0 { @unsent_count() == 0 and result.traffic != :changes }
  claim @encoder.uncovered() - (old @encoder).uncovered()
    == if result.traffic == :parity { -@schedule.interleaving.group_size } else { 1 }

  proof the_line_has_critical_first(self)
  is_sweep_due = is_reserved(@slot, @schedule.sweep_share)
  @slot += 1
  if not is_sweep_due {
    if @encoder.frame_parity() is some(frame) { return Sent { traffic: :parity, frame } }
    if @unsent.count() > 0 {
      changes = @next_changes()
      return Sent { traffic: :changes, frame: @encoder.frame_message(:changes(changes)) }
    }
  }

  page = @next_page(now)
  Sent { traffic: :sweep, frame: @encoder.frame_message(:sweep(page)) }
}

fn Plant.next_changes(edit self) -> List<Change> {
  claim identical(self, Plant { ..old self, unsent: @unsent })
  claim every change in result {
    @disk.layout.range_of(change.key) is some(index)
      and change == @disk.sources[index].change_for(change.key)
  }

  claim result.sum(change => packed_size(change.value?.size else 0)) <= page_bytes
  claim if (old self).unsent_count() > 0 { @took_changes(old self, result) }

  var changes = List<Change>(), used = 0
  while @unsent.first() is some(key) {
    // Each key that has left the line is in the packet, in the same order.
    invariant changes.map(change => change.key) + @unsent.keys() == (old @unsent).keys()
    invariant used == changes.sum(change => packed_size(change.value?.size else 0)) <= page_bytes

    change = @disk.source_of(key).change_for(key)
    used += packed_size(change.value?.size else 0)
    if used > page_bytes { break }
    changes.push(change)
    @unsent.remove_first()
  }

  changes
}

fn Plant.next_page(edit self, now: Moment) -> SweepPage {
  if @sweep.is_empty() { @begin_sweep(now) }
  @sweep.pop_front() else panic("a sweep has at least one page")
}

// The pages are all made now, so a sweep shows one revision however much is edited while it's sent.
fn Plant.begin_sweep(edit self, now: Moment) {
  claim identical(self, Plant { ..old self, disk: @disk, sweep: @sweep })
  claim identical(@disk, Disk { ..old @disk, next_turn: @disk.next_turn })
  spec turn = (old @disk).next_turn
  spec range = (old @disk).round.range_at(turn)
  claim @disk.next_turn == if turn + 1 < @disk.round.turn_count() { turn + 1 } else { 0 }
  claim @sweep.items() == @disk.sources[range].sweep(@disk.layout.range(range), now)
  claim every past: Past {
    if past.now == now and (old self).is_at(past) { @is_at(past) }
  }

  range_index = @disk.round.range_at(@disk.next_turn)
  @disk.next_turn = (@disk.next_turn + 1) % @disk.round.turn_count()
  @sweep = Deque.of(@disk.sources[range_index].sweep(@disk.layout.range(range_index), now))
}

// It has no changes, pages or parity in hand.
pub spec fn Plant.has_just_started(self) -> Bool {
  @unsent.count() == 0 and @sweep.is_empty() and @encoder.uncovered() == 0
}

// The frames that were sent are labeled truly, and the plant is ready to go on from them.
pub spec fn Plant.has_sent(self, sent: Transcript) -> Bool {
  claim if result { sent.has_true_labels() }

  @encoder.boot == @disk.boots and @encoder.has_made(sent)
}

// The plant holds what `past` says, and the pages that it has yet to send are true.
pub spec fn Plant.is_at(self, past: Past) -> Bool {
  @disk.layout == past.layout
    and (every index, source in @disk.sources {
      is_current(source, @disk.era, past.histories[index], past.now)
    })
    and every page in @sweep { past.is_true_page(@disk.era, page) }
}

// The page was the next of the sweep that was being sent, or else the first of the next turn's.
spec fn Plant.took_page(self, before: Plant, page: SweepPage, now: Moment) -> Bool {
  pages = [page] + @sweep.items()
  turn = before.disk.next_turn
  range = before.disk.round.range_at(turn)
  if before.sweep.is_empty() {
    @disk.next_turn == (if turn + 1 < @disk.round.turn_count() { turn + 1 } else { 0 })
      and pages == before.disk.sources[range].sweep(before.disk.layout.range(range), now)
  } else {
    @disk.next_turn == turn and pages == before.sweep.items()
  }
}

// A change is critical if the option is on, and its key is in a critical range.
spec fn Plant.is_critical_by_rule(self, key: RecordKey) -> Bool {
  opaque

  @schedule.critical_first and any range in 0..@disk.layout.range_count {
    @disk.critical_ranges.has(range) and @disk.layout.range(range).has(key)
  }
}

// No critical change is behind an ordinary one.
spec fn Plant.has_critical_first(self, keys: [RecordKey]) -> Bool {
  opaque

  every at, key in keys {
    @is_critical_by_rule(key)
      or every later in at..keys.size { not @is_critical_by_rule(keys[later]) }
  }
}

proof fn the_line_has_critical_first(plant: Plant) {
  claim plant.has_critical_first(plant.unsent.keys())
}

// The changes were the first in line, up to one that didn't fit, and have their keys' latest
// values.
spec fn Plant.took_changes(self, before: Plant, changes: [Change]) -> Bool {
  opaque

  claim if result {
    changes.map(change => change.key) + @unsent.keys() == before.unsent.keys()
  }

  used = changes.sum(change => packed_size(change.value?.size else 0))
  changes.size >= 1
    and changes.map(change => change.key) + @unsent.keys() == before.unsent.keys()
    and (every change in changes { change.value == @disk.get(change.key) })
    and if @unsent.keys().first() is some(next) {
      used + packed_size(@disk.get(next)?.size else 0) > page_bytes
    }
}
