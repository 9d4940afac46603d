// Waits for the clock that gives files their times, which is coarser than the program's own.
import io
import system
import tasks

// That clock only ticks every few milliseconds.
const lag = 20ms

// Some disks round a file's time down by this much.
pub const coarsest_tick = 2s

// Python's cache, among others, takes a file for unchanged if its size and its time in whole
// seconds are as they were. A time that's in the future isn't waited for.
pub fn wait_for_later_second(root: io.Folder, path: Str) {
  stat = root.stat(path) else return
  age = Clock.now() - system.FileTime.from_seconds(stat.modified.seconds).moment()
  if 0s <= age < 1s + lag { _ = tasks.sleep(1s + lag - age) }
}

// Waits until no new save would be dated before `moment`. The file at `path` has been saved since
// then, so it shows how far behind the disk's clock is.
pub fn catch_up(root: io.Folder, path: Str, moment: Moment) {
  modified = root.stat(path)?.modified else return
  if modified.moment() >= moment { return }
  _ = tasks.sleep(if modified.subsecond_nanos == 0 { coarsest_tick } else { lag })
}
