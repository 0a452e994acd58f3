// A drain's saves. Other commands may change the queue meanwhile, so each save first locks it and
// follows what they've saved.
import error
import semaphore
import ./jobs { Queue }
import ./known { KnownFile }
import ./run_state { Run, changed, halt, patiently }
import ./store { Lease, Store }
import ./waits { Waits }

// A task holds this to lock the queue, or to compare it with what's known.
pub shared port Saving = semaphore.Semaphore

pub shared port Known = KnownFile { admits, last_text, matches, note_failed_save, update }

// Saves take turns, and each takes its snapshot during its turn, so an older one never lands last.
pub fn save(lease: Lease, once_locked: fn()) -> Queue {
  semaphore.with_permit(Saving, () => {
    storage = lock_and_follow(lease)
    once_locked()
    queue = Run.snapshot()
    text = storage.save(queue) catch e {
      Known.note_failed_save(queue)
      fail e
    }

    Known.update(text.into_bytes())
    Waits.end_unsaved()
    queue
  })
}

// Returns the queue that was saved, if any. Failing here would cancel the other plotters' tasks,
// and leave their sheets in doubt. So they finish those, and the last save has another try.
pub fn save_or_halt(lease: Lease) -> Queue? {
  claim result is not none or Run.halt called

  save(lease, () => {}) catch e {
    halt("{e}")
    return none
  }
}

// Returns none if a late change has brought more work. No change can come between deciding that and
// the last save. That needs none of `save`'s bookkeeping, since the drain ends whether it succeeds
// or fails: nothing is compared with the file again, and every wait ends with the drain.
pub fn finish(lease: Lease) -> Queue? {
  claim before Run.may_end() { lock_and_follow returned _ }
  claim before Store.save(_, queue) {
    Run.may_end returned true and last Run.snapshot returned queue
  }

  semaphore.with_permit(Saving, () => {
    storage = lock_and_follow(lease)
    if not Run.may_end() { return none }
    queue = Run.snapshot()
    storage.save_and_tidy(queue)
    some(queue)
  })
}

// If the queue can't be read, the save that follows says why.
pub fn has_changed(lease: Lease) -> Bool {
  semaphore.with_permit(Saving, () => not Known.matches(lease.read_text())) catch _ { true }
}

// Follows the queue now, if it has changed.
pub fn catch_up(lease: Lease) {
  if has_changed(lease) { _ = save_or_halt(lease) }
}

// Until the result is dropped, the dispatcher has every change that another command has saved.
fn lock_and_follow(lease: Lease) -> Store {
  claim before Lease.read_text(_) { Lease.lock_queue returned _ }
  claim if succeeds {
    last Lease.read_text returned text
      and (last Known.matches(text) returned true
        or (last Lease.parse(_, text) returned saved
          and Known.admits(_, saved) returned true
          and Run.follow(saved) called))
  }

  storage = patiently(() => lease.lock_queue())
  text = lease.read_text()
  if not Known.matches(text) {
    last = lease.parse(Known.last_text())
    saved = lease.parse(text)
    if not Known.admits(last, saved, Waits.confirmed_tickets()) {
      fail error.other("queue.json was replaced during the drain")
    }

    Run.follow(saved)
    Known.update(text)
    changed.wake_all()
  }

  Waits.confirm_all()
  storage
}
