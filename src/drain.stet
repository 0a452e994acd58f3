// Runs a task for each plotter, until none of them has anything left to do.
import io
import semaphore
import sockets
import tasks
import uuid
import ./dispatch { Dispatcher, Sheet, Station }
import ./jobs { Queue, SentSheet }
import ./link { Link, Trouble }
import ./plotters { Plotter }
import ./protocol { Answer }
import ./store { Store }

pub data Patience { timeout: Duration, retries: Size, pause: Duration }

shared port Run = Dispatcher {
  halt,
  has_work,
  interrupt,
  is_over,
  is_quitting,
  note_failure,
  record,
  reserve,
  sheet_in_doubt,
  snapshot,
  start,
  stop_notice,
  terminate,
}

shared port Saving = semaphore.Semaphore

// This is woken after each change that could give a plotter work, or end the drain.
const changed = tasks.Notify.new()

// Returns the queue as it was last saved.
pub fn run(storage: Store, plotters: [Plotter], patience: Patience) -> Queue {
  claim if succeeds { Store.save(_, result) returned _ }

  // It keeps to the folder that was locked for it, and opens no other.
  claim never uses files except [
    io.Folder.read,
    io.Folder.list_names,
    io.Folder.save,
    io.Folder.remove,
  ]

  stations = plotters.map(each => Station { name: each.name, largest_paper: each.largest_paper })
  dispatcher = Dispatcher(storage.load(), stations, patience.retries)
  with Run = dispatcher, Saving = semaphore.Semaphore.new(1) {
    sockets.receive_signals([:int, :term, :hup], signals => {
      tasks.cancel_when(
        () => tasks.each_index(plotters.size, i => work(storage, i, plotters[i], patience)),
        () => obey(signals),
      )
      queue = Run.snapshot()
      storage.save_and_tidy(queue)
      queue
    })
  }
}

// A signal never cancels a plotter's task, which could lose an answer or break off a save. It only
// tells the dispatcher, and each task then sees what it may still send or wait for.
fn obey(signals: sockets.SignalQueue) {
  while signals.next() is some(signal) {
    if signal is :int { Run.interrupt() } else { Run.terminate() }
    changed.wake_all()
    io.print_error(Run.stop_notice())
  }
}

fn work(storage: Store, index: Size, plotter: Plotter, patience: Patience) {
  // Each failure is counted before the next try, and there's none once the plotter is left out.
  claim before take_turn(_, turn, _, _) {
    turn == index
      and not Run.note_failure returned :left_out
      and after take_turn failed Trouble(trouble) {
        Run.note_failure(index, trouble.why, trouble.jammed) called
      }
  }

  while wait_for_work(index) {
    take_turn(storage, index, plotter, patience.timeout) catch Trouble(trouble) {
      penalty = Run.note_failure(index, trouble.why, trouble.jammed)
      changed.wake_all()
      io.print_error("{plotter.name}: {trouble.why}")
      match penalty {
        :retry => {}
        :set_aside(sheet) => report(plotter, sheet, "set aside for the rest of this run")
        :left_out => return io.print_error("{plotter.name}: left out for the rest of this run")
      }

      _ = changed.wait_until(patience.pause, () => Run.is_over())
    }
  }
}

fn wait_for_work(index: Size) -> Bool {
  changed.wait_until(forever, () => Run.has_work(index) or Run.is_over()) and Run.has_work(index)
}

// A plotter gets no new sheet until it has answered for its earlier ones.
fn take_turn(storage: Store, index: Size, plotter: Plotter, timeout: Duration) {
  // The only sheet that's sent is one that was just reserved for this plotter, and hasn't come
  // back.
  claim before Link.plot(_, sheet, _) {
    last Run.reserve(index) returned some(sheet) and not Run.record called
  }

  // What's recorded is the plotter's own answer about that sheet. crease only speaks for it to put
  // back a sheet that it has just reserved, and not sent. So silence never changes the queue.
  claim Run.record.calls.size <= 1
  claim before Run.record(sheet, answer) {
    Link.plot(_, sheet) returned answer
      or Link.ask(_, sheet) returned answer
      or (Run.reserve(index) returned some(sheet)
        and not Link.plot called
        and answer is :failed(_) | :rejected(_))
  }

  // A reserved sheet that crease doesn't try to send is put back, and not left flagged.
  claim Run.reserve never returned some(_) or Link.plot called or Run.record called

  // Silence fails the turn unless the drain is quitting, and so do FAILED and UNKNOWN for a new
  // sheet, so no retry is free.
  claim if succeeds {
    ((Link.plot never failed and Link.ask never failed) or Run.is_quitting returned true)
      and every Link.plot(_, _, _) returned answer { answer is :done | :rejected(_) }
  }

  // A request that's broken off by quitting is never held against the plotter.
  claim succeeds
    or (Link.plot never failed and Link.ask never failed)
    or last Run.is_quitting returned false

  // A job can be blamed exactly when the plotter has answered its PLOT with FAILED.
  claim if fails Trouble(trouble) {
    if trouble.jammed is some(sheet) {
      Link.plot(_, sheet) returned :failed(_)
    } else {
      Link.plot never returned :failed(_)
    }
  }

  // No answer is dropped, and a save is tried after each.
  claim after Link.plot(_, sheet, _) returned answer { Run.record(sheet, answer) called }
  claim after Link.ask(_, sheet) returned answer { Run.record(sheet, answer) called }
  claim after Run.record(_, _) returned _ { save called }

  var line = connect(plotter, timeout) else return
  if Run.sheet_in_doubt(index) is some(sheet) {
    answer = unless_quitting(() => line.ask(sheet)) else return
    record(storage, plotter, sheet, answer)
  } else if Run.reserve(index, "{uuid.v4(Random.bytes(16))}") is some(sheet) {
    plot(storage, plotter, edit line, sheet)
  }
}

// Returns none if the drain ends first, so that nobody waits for a silent plotter in vain.
fn connect(plotter: Plotter, timeout: Duration) -> Link? {
  // Until then, a failed connection fails the turn, and so uses up a retry.
  claim if succeeds { Link.open never failed or Run.is_over returned true }

  tasks.cancel_when(
    () => Link.open(plotter, timeout),
    () => _ = changed.wait_until(forever, () => Run.is_over()),
  ) catch trouble {
    if Run.is_over() { return none }
    fail trouble
  }
}

// Returns none if the drain quits before the answer has been read. That leaves the sheet flagged,
// and is no failure of the plotter's.
fn unless_quitting(request: fn() -> Answer fails Trouble) -> Answer? {
  tasks.cancel_when(
    request,
    () => _ = changed.wait_until(forever, () => Run.is_quitting()),
  ) catch trouble {
    if Run.is_quitting() { return none }
    fail trouble
  }
}

fn plot(storage: Store, plotter: Plotter, edit line: Link, sheet: Sheet) {
  // A reserved sheet is sent at most once, and only with the dispatcher's consent.
  claim Link.plot.calls.size <= 1
  claim before Link.plot(_, sent, _) { sent == sheet and last Run.start(sheet) returned true }

  // By then, a queue has been saved in which its job has its ticket, as unconfirmed on this
  // plotter.
  claim before Link.plot(_, _, _) {
    any Store.save(_, queue) returned _ {
      any job in queue.jobs {
        job.id == sheet.job
          and job.unconfirmed.has(SentSheet { ticket: sheet.ticket, plotter: plotter.name })
      }
    }
  }

  // It's sent with its own job's pattern, which isn't empty.
  claim before Link.plot(_, _, bytes) {
    not bytes.is_empty()
      and last Store.read_pattern(_, sheet.job, _) returned saved
      and saved == bytes
  }

  // That has the checksum that the job was added with.
  claim before Link.plot(_, _, bytes) {
    sheet.checksum is none or sheet.checksum == jobs.checksum_of(bytes)
  }

  pattern = storage.read_pattern(sheet.job, sheet.checksum) catch e {
    return record(storage, plotter, sheet, :rejected("can't read the pattern: {e}"))
  }

  // The sheet is saved as unconfirmed before it's sent, so that a crash can't get it sent twice.
  if not (save_reservation(storage, plotter, sheet) and Run.start(sheet)) {
    return record(storage, plotter, sheet, :failed("never sent"))
  }

  answer = unless_quitting(() => line.plot(sheet, pattern)) else return
  record(storage, plotter, sheet, answer)
  match answer {
    :done | :rejected(_) => {}
    :failed(why) => fail Trouble { why, jammed: sheet }
    :unknown => fail Trouble { why: "it lost track of a sheet" }
  }
}

// Other tasks run between a reservation and its save, so this looks at what was really saved.
fn save_reservation(storage: Store, plotter: Plotter, sheet: Sheet) -> Bool {
  saved = save_or_halt(storage) else return false
  sent = SentSheet { ticket: sheet.ticket, plotter: plotter.name }
  if not saved.is_unconfirmed(sheet.job, sent) {
    panic("a reserved sheet stays unconfirmed until its own plotter's task settles it")
  }

  true
}

fn record(storage: Store, plotter: Plotter, sheet: Sheet, answer: Answer) {
  Run.record(sheet, answer)
  changed.wake_all()
  _ = save_or_halt(storage)

  news = match answer {
    :done => "plotted a sheet"
    :failed(_) => "didn't plot a sheet"
    :rejected(why) => "won't plot it: {why}"
    :unknown => "can't tell whether it plotted ticket {sheet.ticket}"
  }

  report(plotter, sheet, news)
}

fn report(plotter: Plotter, sheet: Sheet, news: Str) {
  io.print_error("{plotter.name}: job {sheet.job} {sheet.name}: {news}")
}

// Returns the queue that was saved, if any. Failing here would cancel the other plotters' tasks,
// and leave their sheets in doubt. So they finish those, and the last save has another try.
fn save_or_halt(storage: Store) -> Queue? {
  claim result is not none or Run.halt called

  save(storage) catch e {
    Run.halt()
    changed.wake_all()
    io.print_error("can't save the queue, so each plotter stops after its current sheet: {e}")
    return none
  }
}

// Saves take turns, and each takes its snapshot during its turn, so an older one never lands last.
fn save(storage: Store) -> Queue {
  semaphore.with_permit(Saving, () => {
    queue = Run.snapshot()
    storage.save(queue)
    queue
  })
}
