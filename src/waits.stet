// Keeps `settle` from contradicting a plotter. A drain begins a wait for a ticket before it sends
// that sheet or asks about it, and `settle` refuses the ticket for as long as the wait lasts:
//
// - After DONE, FAILED or REJECTED, that's until the answer has been saved, by whichever save.
// - After UNKNOWN or no answer, it ends at once, so that a person can settle the sheet.
//
// `settle` sees a wait as a lock on plotter-N.lock, which names the ticket. If a drain has to ask
// and can't use that file, it locks settle.lock, and every ticket is refused until the drain ends.
// No lock outlasts a drain that dies.
import error
import io
import ./jobs { SentSheet }
import ./run_state { halt, patiently }
import ./store { Lease, Store }

type Wait {
  plotter: Size,
  ticket: Text,
  lock: io.File?,              // none if settle.lock stands in for it
  is_confirmed: Bool = false,  // Any `settle` that came before the wait has been followed.
  has_unsaved_answer: Bool = false,
}

// A plotter has one current wait at most, and those for its unsaved answers.
pub type WaitList { waits: List<Wait> }

pub shared port Waits = WaitList {
  add,
  confirm_all,
  confirmed_tickets,
  end,
  end_unsaved,
  has_unsaved_answer,
  keep_until_saved,
}

pub fn WaitList.new() -> WaitList { WaitList { waits: [] } }

fn WaitList.add(edit self, plotter: Size, ticket: Text, take lock: io.File?) {
  @waits.push(Wait { plotter, ticket, lock })
}

// Ends the plotter's current wait, if it has one.
pub fn WaitList.end(edit self, plotter: Size) {
  @waits.retain(wait => wait.plotter != plotter or wait.has_unsaved_answer)
}

// Makes the plotter's current wait, if it has one, last until `end_unsaved`.
pub fn WaitList.keep_until_saved(edit self, plotter: Size) {
  for edit wait in @waits {
    if wait.plotter == plotter { wait.has_unsaved_answer = true }
  }
}

// Call this once a save has succeeded, since that holds every earlier answer.
pub fn WaitList.end_unsaved(edit self) { @waits.retain(wait => not wait.has_unsaved_answer) }

fn WaitList.has_unsaved_answer(self, plotter: Size) -> Bool {
  @waits.any(wait => wait.plotter == plotter and wait.has_unsaved_answer)
}

// Call this once the queue has been locked and followed.
pub fn WaitList.confirm_all(edit self) {
  for edit wait in @waits { wait.is_confirmed = true }
}

// No command can have settled these since the drain last followed the queue.
pub fn WaitList.confirmed_tickets(self) -> Set<Text> {
  var tickets = Set<Text>()
  for wait in @waits {
    if wait.is_confirmed { _ = tickets.add(wait.ticket) }
  }

  tickets
}

// Returns false, and halts the drain, if the plotter's file can't be written and locked.
pub fn try_to_begin(lease: Lease, plotter: Size, sheet: SentSheet) -> Bool {
  lock = patiently(() => lock_ticket(lease, plotter, sheet)) catch e {
    halt("{e}")
    return false
  }

  Waits.add(plotter, sheet.ticket, lock)
  true
}

// Falls back on settle.lock if the plotter's file still names an unsaved answer's ticket, or can't
// be written. Either way a write has failed, so the drain is already stopping.
pub fn begin(lease: Lease, plotter: Size, sheet: SentSheet) {
  claim lock_ticket returned _ or lock_every_ticket called

  if not Waits.has_unsaved_answer(plotter) and try_to_begin(lease, plotter, sheet) { return }
  patiently(() => lock_every_ticket(lease)) catch e { halt("{e}") }
  Waits.add(plotter, sheet.ticket, none)
}

fn lock_ticket(lease: Lease, plotter: Size, sheet: SentSheet) -> io.File {
  file = lease.open_lock_file("plotter-{plotter}.lock")
  note = "{sheet.ticket} {sheet.plotter}"
  file.write_at(0, note)
  file.resize(note.size)
  store.take_lock(file)
  file
}

fn lock_every_ticket(lease: Lease) { store.take_lock(lease.settle_lock) }

// Fails if a living drain may be waiting for this ticket. This is `settle`'s side of the locks.
pub fn check_may_settle(storage: Store, ticket: Str) {
  if awaited_plotter(storage, ticket) is some(plotter) {
    fail error.other("still waiting for {plotter} to answer about ticket {ticket}")
  }

  if is_every_ticket_locked(storage) {
    fail error.other("a drain may have answers that it couldn't save, so wait for it to end")
  }
}

fn awaited_plotter(storage: Store, ticket: Str) -> Text? {
  for name in storage.folder.list_names() {
    if not (name.starts_with("plotter-") and name.ends_with(".lock")) { continue }
    file = storage.folder.open(name)
    if not is_locked(file) { continue }
    note = file.read_all().utf8_lossy()
    if note.strip_prefix("{ticket} ") is some(plotter) { return copy plotter }
  }

  none
}

fn is_every_ticket_locked(storage: Store) -> Bool {
  file = storage.folder.open(store.settle_lock) catch io.Error { reason: :missing, .. } {
    return false
  }

  is_locked(file)
}

fn is_locked(file: io.File) -> Bool {
  file.lock(0s, shared: true) catch io.Error { reason: :busy, .. } { return true }
  false
}
