// One connection to a plotter, in which it's either asked about an earlier sheet or sent a new one.
import net
import tasks
import uuid
import ./dispatch { Sheet }
import ./jobs { Queue, SentSheet }
import ./link { Link, Trouble }
import ./plotters { Plotter }
import ./progress
import ./protocol { Answer }
import ./run_state { Run, changed, halt, obey_signals }
import ./saving { catch_up, save, save_or_halt }
import ./signals { Inbox }
import ./store { Lease, Store }
import ./waits { Waits }

// The drain doesn't end while there's one of these. However it ends, so does its plotter's wait.
unique type Turn { index: Size } cleanup end_turn(index)

fn begin_turn(index: Size) -> Turn {
  Run.begin_turn()
  Turn { index }
}

fn end_turn(index: Size) {
  Waits.end(index)
  Run.end_turn()
  changed.wake_all()
}

// A plotter gets no new sheet until it has answered for its earlier ones.
pub fn take_turn(lease: Lease, index: Size, plotter: Plotter, timeout: Duration) {
  // The only sheet that's sent is one that was just reserved for this plotter, and hasn't come
  // back.
  claim before Link.plot(_, sheet, _) {
    last Run.reserve(index) returned some(sheet) and not Run.note_answer called
  }

  // What's recorded is the plotter's own answer about that sheet. crease only speaks for it to put
  // back a sheet that it has just reserved, and not sent. So silence never changes the queue.
  claim Run.note_answer.calls.size <= 1
  claim before Run.note_answer(sheet, answer) {
    Link.plot(_, sheet) returned answer
      or Link.ask(_, sheet) returned answer
      or (Run.reserve(index) returned some(sheet)
        and not Link.plot called
        and answer is :failed(_) | :rejected(_))
  }

  // A reserved sheet that crease doesn't try to send is put back, and not left flagged.
  claim after Run.reserve(_, _) returned some(sheet) {
    Link.plot(_, sheet) called or Run.note_answer(sheet) called or Run.renew(sheet) returned false
  }

  // Silence fails the turn unless the drain is quitting, and so do FAILED and UNKNOWN for a new
  // sheet, so no retry is free.
  claim if succeeds {
    ((Link.plot never failed and Link.ask never failed) or Run.is_quitting returned true)
      and every Link.plot(_, _, _) returned answer { answer is :done | :rejected(_) }
  }

  // A request that's broken off by quitting is never held against the plotter.
  claim succeeds or (Link.plot never failed and Link.ask never failed) or unless_quitting failed _

  // A job can be blamed exactly when the plotter has answered its PLOT with FAILED, or not at all.
  claim if fails Trouble(trouble) {
    match trouble.suspect {
      some(:jammed(sheet)) => Link.plot(_, sheet) returned :failed(_)
      some(:unanswered(sheet)) => Link.plot(_, sheet) failed _
      none => Link.plot never returned :failed(_) and Link.plot never failed
    }
  }

  // No answer is dropped, and a save is tried after each.
  claim after Link.plot(_, sheet, _) returned answer { Run.note_answer(sheet, answer) called }
  claim after Link.ask(_, sheet) returned answer { Run.note_answer(sheet, answer) called }
  claim after Run.note_answer(_, _) returned _ { save called }

  var line = connect(plotter, timeout) else return
  _turn = begin_turn(index)

  // Another command's change may undo a choice, but only before it has been sent. A wait begins
  // before the save that checks the choice, so a `settle` is either seen then, or refused.
  while Run.has_work(index) {
    if Run.sheet_in_doubt(index) is some(sheet) {
      // Asking uses no paper, so it goes ahead even if the disk has failed.
      waits.begin(lease, index, SentSheet { ticket: sheet.ticket, plotter: plotter.name })
      _ = save_or_halt(lease)
      if Run.sheet_in_doubt(index) == sheet {
        answer = await_answer(lease, () => line.ask(sheet)) else return
        return record(lease, plotter, sheet, answer)
      }
    } else {
      sent = SentSheet { ticket: "{uuid.v4(Random.bytes(16))}", plotter: plotter.name }
      if waits.try_to_begin(lease, index, sent)
          and Run.reserve(index, sent.ticket) is some(sheet)
          and plot(lease, plotter, edit line, sheet) {
        return
      }
    }

    Waits.end(index)
  }
}

// Returns none if the drain ends first, so that nobody waits for a silent plotter in vain.
fn connect(plotter: Plotter, timeout: Duration) -> Link? {
  // Until then, a failed connection fails the turn, and so uses up a retry.
  claim if succeeds { Link.open never failed or Run.is_over returned true }

  Link.open(plotter, timeout) catch trouble {
    if Run.is_over() { return none }
    fail trouble
  }
}

// A wait that settles nothing ends without a save, and a person may then settle its sheet. So this
// is the last chance to see that a queue without the sheet has been replaced.
fn await_answer(lease: Lease, request: fn() -> Answer fails Trouble) -> Answer? {
  answer = unless_quitting(request) catch trouble {
    catch_up(lease)
    fail trouble
  }

  if answer is none | some(:unknown) { catch_up(lease) }
  answer
}

// Returns none if the drain quits before the answer has been read. That leaves the sheet flagged,
// and is no failure of the plotter's.
fn unless_quitting(request: fn() -> Answer fails Trouble) -> Answer? {
  claim succeeds or last Run.is_quitting returned false

  tasks.cancel_when(
    request,
    () => _ = changed.wait_until(forever, () => Run.is_quitting()),
  ) catch trouble {
    if Run.is_quitting() { return none }
    fail trouble
  }
}

// Returns false, having sent nothing, if the sheet's job turns out to be removed or overtaken.
fn plot(lease: Lease, plotter: Plotter, edit line: Link, sheet: Sheet) -> Bool {
  // A reserved sheet is sent at most once, and only with the dispatcher's consent.
  claim Link.plot.calls.size <= 1
  claim before Link.plot(_, sent, _) { sent == sheet and last Run.start(sheet) returned true }
  claim before Link.plot(_, _, _) { last Run.renew(sheet) returned true }

  // That consent is only asked for once no signal is left to obey.
  claim before Run.start(_) { last Inbox.pop returned none }

  // By then, a queue has been saved in which its job has its ticket, as unconfirmed on this
  // plotter.
  claim before Link.plot(_, _, _) {
    any Store.save(_, queue) returned _ {
      any job in queue.jobs {
        job.id == sheet.job
          and job.unconfirmed.has(SentSheet { ticket: sheet.ticket, plotter: plotter.name })
      }
    }
  }

  // It's sent with its own job's pattern, which isn't empty.
  claim before Link.plot(_, _, bytes) {
    not bytes.is_empty()
      and last Lease.read_pattern(_, sheet.job, _) returned saved
      and saved == bytes
  }

  // That has the checksum that the job was added with.
  claim before Link.plot(_, _, bytes) {
    sheet.checksum is none or sheet.checksum == jobs.checksum_of(bytes)
  }

  // The plotter's answer is only recorded once the whole pattern has been written, or the sheet has
  // been marked as cut short. It's marked even if there's no answer.
  claim before Run.note_answer(_, _) {
    not Link.plot called or net.Conn.add returned _ or Run.note_cut(sheet) called
  }

  claim not Link.plot called or net.Conn.add returned _ or Run.note_cut(sheet) called

  pattern = lease.read_pattern(sheet.job, sheet.checksum) catch e {
    refusal = Answer.rejected("can't read the pattern: {e}")
    saved = save_answer(lease, sheet, refusal)
    is_removed = saved is some(queue) and queue.position_of(sheet.job) is none
    if not is_removed {
      progress.report_answer(plotter, sheet, refusal, is_cut_short: false)
    }

    return true
  }

  // The sheet is saved as unconfirmed before it's sent, so that a crash can't get it sent twice.
  reservation = save_reservation(lease, plotter, sheet)
  if reservation is :withdrawn { return false }

  // After a hold-up, this task may well run before the one that obeys signals.
  obey_signals()
  if reservation is :unsaved or not Run.start(sheet) {
    record(lease, plotter, sheet, :failed("never sent"))
    return true
  }

  // A cut is saved even without an answer, since a later ASK may still get a DONE.
  reply = await_answer(lease, () => line.plot(sheet, pattern)) catch trouble {
    if not line.has_sent_all {
      Run.note_cut(sheet)
      _ = save_or_halt(lease)
    }

    fail Trouble { why: trouble.why, suspect: :unanswered(sheet) }
  }

  if not line.has_sent_all { Run.note_cut(sheet) }
  answer = reply else return true
  record(lease, plotter, sheet, answer)
  match answer {
    :done if not line.has_sent_all and not Run.is_quitting() => fail Trouble {
      why: "its pattern was cut short",
    }
    :done | :rejected(_) => true
    :failed(why) => fail Trouble { why, suspect: :jammed(sheet) }
    :unknown => fail Trouble { why: "it lost track of a sheet" }
  }
}

type Reservation = saved | withdrawn | unsaved

// Other tasks and commands run between a reservation and its save, so this chooses the sheet again
// while the queue is locked, and looks at what was really saved.
fn save_reservation(lease: Lease, plotter: Plotter, sheet: Sheet) -> Reservation {
  var is_kept = false
  saved = save(lease, () => is_kept = Run.renew(sheet)) catch e {
    halt("{e}")
    return :unsaved
  }

  if not is_kept {
    changed.wake_all()
    return :withdrawn
  }

  if not saved.is_unconfirmed(sheet.job, SentSheet {
    ticket: sheet.ticket,
    plotter: plotter.name,
  }) {
    panic("a renewed sheet stays unconfirmed until its own plotter's task settles it")
  }

  :saved
}

fn record(lease: Lease, plotter: Plotter, sheet: Sheet, answer: Answer) {
  _ = save_answer(lease, sheet, answer)
  progress.report_answer(plotter, sheet, answer, Run.is_cut_short(sheet))
}

// Until an answer is saved, `settle` could contradict it, unless it's UNKNOWN.
fn save_answer(lease: Lease, sheet: Sheet, answer: Answer) -> Queue? {
  if answer is :unknown { Waits.end(sheet.plotter) }
  Run.note_answer(sheet, answer)
  changed.wake_all()
  saved = save_or_halt(lease)
  if saved is none { Waits.keep_until_saved(sheet.plotter) } else { Waits.end(sheet.plotter) }
  saved
}
