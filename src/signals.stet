// Signals that wait to be read are merged, and lose their order. A drain's own thread can be held
// up for long, by a full pipe or a large pattern, so another thread reads them as they come.
import cores
import error
import sockets
import tasks
import unix { SignalKind }

// The signals that have been read and not yet obeyed, oldest first.
pub locked port Inbox = PendingSignals { close, is_closed, is_empty, pop, push }

locked port Reader = cores.Crew<Int>

pub type PendingSignals { pending: Deque<SignalKind>, closed: Bool }

pub fn PendingSignals.new() -> PendingSignals { PendingSignals { pending: Deque(), closed: false } }

const changed = tasks.Notify.new()

fn PendingSignals.push(edit self, signal: SignalKind) {
  @pending.push_back(signal)
  changed.wake_all()
}

pub fn PendingSignals.pop(edit self) -> SignalKind? { @pending.pop_front() }

fn PendingSignals.is_empty(self) -> Bool { @pending.is_empty() }

fn PendingSignals.close(edit self) {
  @closed = true
  changed.wake_all()
}

fn PendingSignals.is_closed(self) -> Bool { @closed }

// Returns false if the task is canceled first.
pub fn wait_for_one() -> Bool { changed.wait_until(forever, () => not Inbox.is_empty()) }

// Runs `work`, while SIGINT, SIGTERM and SIGHUP go to the Inbox.
pub inline fn collect_during<R: Copy + Owned, E: Copy>(work: concurrent fn() -> R fails E) -> R
    fails E | error.Error {
  sockets.receive_signals([:int, :term, :hup], received => {
    with Reader = cores.Crew<Int>.new(1) {
      cores.with_threads(
        Reader,
        () => {
          if not Reader.start(0) { fail error.other("can't start a thread to read signals") }
          outcome = work()
          Inbox.close()
          outcome
        },
        _ => read_until_closed(received),
      )
    }
  })
}

fn read_until_closed(received: sockets.SignalQueue) {
  tasks.cancel_when(
    () => while received.next() is some(signal) { Inbox.push(signal) },
    () => _ = changed.wait_until(forever, () => Inbox.is_closed()),
  )
}
