// The dispatcher that a drain's tasks share, and the ways in which any of them may stop the drain.
import io
import tasks
import ./dispatch { Dispatcher }
import ./progress
import ./signals { Inbox }
import ./store { InUse }

pub shared port Run = Dispatcher {
  begin_turn,
  end_turn,
  follow,
  halt,
  has_work,
  interrupt,
  is_cut_short,
  is_over,
  is_quitting,
  may_end,
  note_answer,
  note_cut,
  note_failure,
  renew,
  reserve,
  sheet_in_doubt,
  snapshot,
  start,
  stop_notice,
  take_culprit,
  terminate,
}

// This is woken after each change that could give a plotter work, or end the drain.
pub const changed = tasks.Notify.new()

// A signal never cancels a plotter's task, which could lose an answer or break off a save. It only
// tells the dispatcher, and each task then sees what it may still send or wait for.
pub fn obey_signals() {
  claim after Inbox.pop() returned some(signal) {
    if signal is :int { Run.interrupt called } else { Run.terminate called }
  }

  while Inbox.pop() is some(signal) {
    if signal is :int { Run.interrupt() } else { Run.terminate() }
    changed.wake_all()
    io.print_error(Run.stop_notice())
  }
}

// Stops each plotter after its current sheet, since something couldn't be saved.
pub fn halt(why: Str) {
  Run.halt()
  changed.wake_all()
  progress.report_halt(why)
}

// A slow command is no reason to stop a drain, so this only gives up on a lock when it's quitting.
pub fn patiently<T: Any>(lock: fn() -> T fails InUse | io.Error) -> T {
  loop {
    return lock() catch InUse(busy) {
      if Run.is_quitting() { fail busy }
      continue
    }
  }
}
