// The simulated backups of a plant's disk, and when they're restored.
import ./link { Span }
import ./outages { Outage }
import ./plant { Disk }

// The disk goes back to what the slots before the time `backup` left on it.
pub data Restore { outage: Outage, backup: Span } where backup <= outage.start

pub type Restores {
  planned: List<Restore>,                // Those that haven't begun, with the next one last.
  backup_times: List<Duration>,          // Those that haven't come, with the next one last.
  backups: Map<Duration, Disk> = Map(),  // Each is kept until its last restore.
  pub readonly count: Int = 0,
}

// Restores with the same start apply in the order that they're given.
pub fn Restores.new(planned: [Restore]) -> Restores {
  Restores {
    planned: planned.sorted_by(restore => restore.outage.start).reversed(),
    backup_times: planned.map(restore => restore.backup).sorted().reversed(),
  }
}

// Moves on to the slot at this time, given the disk that the earlier slots left. If any restores
// have begun since the last call, returns the last one's backup.
pub fn Restores.advance(edit self, time: Duration, disk: Disk) -> Disk? {
  while @backup_times.last() is some(due) and due <= time {
    @backups[due] = disk
    @backup_times.pop()
  }

  var backup: Disk? = none
  while @planned.last() is some(restore) and restore.outage.start <= time {
    backup = @backups.get(restore.backup) else panic("a backup is made by its restore's start")
    @planned.pop()
    @count += 1
    if @planned.all(later => later.backup != restore.backup) {
      @backups.swap_remove(restore.backup)
    }
  }

  backup
}
