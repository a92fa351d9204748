// Writers go one at a time, by a lock on the board's folder. One who is waiting only tries for it
// now and then, so an import that took it for one batch after another could keep them out for good.
//
// So a writer holds a ticket while it waits, and after each batch an import lets those who have one
// go first. A ticket is a shared lock on one byte of the folder, at the time when it was taken.
// That kind of lock doesn't meet the other, needs no file, and ends with its process.
import io
import system { Disk }
import tasks
import unix { Process }

const poll_time = 2ms

// A writer who leaves the board idle for this long is taken to be suspended. One who is running
// tries at least every 64 ms.
const patience = 250ms

// After that, an import gives way to nobody for this long. Together they're well within the second
// that a writer may have to wait.
const respite = 500ms

// Waits to lock out other writers, which lasts until the result is dropped.
pub fn lock(folder: io.Folder) -> io.Lock {
  ticket = current_ticket()
  set_ticket(folder, ticket, :shared)
  folder_lock = folder.lock()
  set_ticket(folder, ticket, :unlock)
  folder_lock
}

// Holds back a writer of many batches between one and the next, so that others get the lock too.
pub type BatchPacer { respite_end: MonotonicTime }

pub fn BatchPacer.new() -> BatchPacer { BatchPacer { respite_end: MonotonicTime.distant_past() } }

// Waits until everyone who is waiting now has got the lock. Later writers can't prolong that.
pub fn BatchPacer.give_way(edit self, folder: io.Folder) {
  if Clock.monotonic() < @respite_end { return }
  latest = current_ticket()
  var idle_time = 0s
  while Disk.is_locked(folder.handle, 0, latest + 1) is :locked {
    if idle_time >= patience {
      @respite_end = Clock.monotonic() + respite
      return
    }

    _ = tasks.sleep(poll_time)
    if is_idle(folder) { idle_time += poll_time }
  }
}

fn current_ticket() -> Int { Process.read_clock(:since_boot) / 1000 }

// A ticket only makes the wait shorter, so a writer goes on without one if the disk refuses it. On
// a Mac it would be in the way of the folder's lock.
fn set_ticket(folder: io.Folder, ticket: Int, kind: system.Lock) {
  if Process.system() is :linux { _ = Disk.lock(folder.handle, ticket, 1, kind) }
}

fn is_idle(folder: io.Folder) -> Bool {
  _lock = folder.lock(wait: 0s, shared: true) catch io.Error { reason: :busy, .. } { return false }
  true
}
