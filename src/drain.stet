// Runs a task for each plotter, until none of them has anything left to do.
import io
import semaphore
import tasks
import ./dispatch { Dispatcher, Penalty, Station }
import ./jobs { Queue }
import ./known { KnownFile }
import ./link { Trouble }
import ./plotters { Plotter }
import ./progress
import ./run_state { Run, changed, obey_signals }
import ./saving { Known, Saving, has_changed, save_or_halt }
import ./signals { Inbox, PendingSignals }
import ./store { Lease, Store }
import ./turn { take_turn }
import ./waits { WaitList, Waits }

pub data Patience { timeout: Duration, retries: Size, pause: Duration }

// An idle plotter has to start on new work within a second.
const watch_interval = 250ms

// Returns the queue as it was last saved.
pub fn run(lease: Lease, plotters: [Plotter], patience: Patience) -> Queue {
  claim if succeeds { Store.save(_, result) returned _ }

  // It can only save through a Store, so it never saves without having followed the queue first.
  claim never uses Store.open except [saving.lock_and_follow]

  // It keeps to the folder that was opened for it, and opens no other.
  claim never uses files except [
    waits.lock_ticket,
    waits.lock_every_ticket,
    Lease.lock_queue,
    io.Folder.read,
    io.Folder.list_names,
    io.Folder.save,
    io.Folder.remove,
  ]

  with Inbox = PendingSignals() {
    signals.collect_during(() => run_tasks(lease, plotters, patience))
  }
}

fn run_tasks(lease: Lease, plotters: [Plotter], patience: Patience) -> Queue {
  stations = plotters.map(each => Station { name: each.name, largest_paper: each.largest_paper })
  text = lease.read_text()
  dispatcher = Dispatcher(lease.parse(text), stations, patience.retries)
  with Run = dispatcher,
      Known = KnownFile(text),
      Waits = WaitList(),
      Saving = semaphore.Semaphore.new(1) {
    tasks.cancel_when(
      () => watch(lease),
      () => {
        _ = tasks.all(
          () => tasks.each_index(plotters.size, i => work(lease, i, plotters[i], patience)),
          () => while signals.wait_for_one() { obey_signals() },
        )
      },
    )
  }
}

// Follows other commands' changes until the drain ends, and returns the queue as it was then.
fn watch(lease: Lease) -> Queue {
  var can_save = true
  loop {
    if changed.wait_until(watch_interval, () => Run.may_end()) {
      if saving.finish(lease) is some(queue) { return queue }
    } else if can_save and has_changed(lease) {
      can_save = save_or_halt(lease) is not none  // A damaged queue would be reported every time.
    }
  }
}

fn work(lease: Lease, index: Size, plotter: Plotter, patience: Patience) {
  // Each failure is counted before the next try, and there's none once the plotter is left out.
  claim before take_turn(_, taker, _, _) {
    taker == index
      and not Run.note_failure returned :left_out
      and after take_turn failed Trouble(trouble) {
        Run.note_failure(index, trouble.why, trouble.suspect) called
      }
  }

  // The drain's end cancels this task, but only outside a Turn.
  while changed.wait_until(forever, () => Run.has_work(index)) {
    penalty = try_turn(lease, index, plotter, patience.timeout)
    if Run.take_culprit(index) is some(sheet) { progress.report_set_aside(plotter, sheet) }
    match penalty {
      none => {}
      some(:retry | :blamed) => _ = tasks.sleep(patience.pause)
      some(:left_out) => return progress.report_left_out(plotter)
    }
  }
}

// Returns what the turn cost the plotter, if it failed.
fn try_turn(lease: Lease, index: Size, plotter: Plotter, timeout: Duration) -> Penalty? {
  take_turn(lease, index, plotter, timeout) catch Trouble(trouble) {
    penalty = Run.note_failure(index, trouble.why, trouble.suspect)
    changed.wake_all()
    progress.report_failure(plotter, trouble.why)
    return penalty
  }

  none
}
