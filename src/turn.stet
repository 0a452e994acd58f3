// One connection to a plotter, in which it's either asked about an earlier sheet or sent a new one.
import net
import tasks
import uuid
import ./dispatch { Sheet }
import ./jobs { Queue, SentSheet }
import ./link { Link, Trouble }
import ./plotters { Plotter }
import ./progress
import ./protocol { Answer }
import ./run_state { Run, changed, halt, obey_signals }
import ./saving { catch_up, save, save_or_halt }
import ./signals { Inbox }
import ./store { Lease, Store }
import ./waits { Waits }

// The drain doesn't end while there's one of these. However it ends, so does its plotter's wait.
unique type Turn { index: Size } cleanup end_turn(index)

fn begin_turn(index: Size) -> Turn {
  Run.begin_turn()
  Turn { index }
}

fn end_turn(index: Size) {
  Waits.end(index)
  Run.end_turn()
  changed.wake_all()
}

// How a turn goes on after a sheet has been chosen for it.
type Next =
  | hang_up       // The sheet has been dealt with, whether or not it was sent or answered.
  | choose_again  // The choice was undone, and nothing has been sent.

// A plotter gets no new sheet until it has answered for its earlier ones.
pub fn take_turn(lease: Lease, index: Size, plotter: Plotter, timeout: Duration) {
  // The only sheet that's sent is one that was just reserved for this plotter, and hasn't come
  // back.
  claim before Link.plot(_, sheet, _) {
    last Run.reserve(index) returned some(sheet) and not Run.note_answer called
  }

  // What's recorded is the plotter's own answer about that sheet. crease only speaks for it to put
  // back a sheet that it has just reserved, and not sent. So silence never changes the queue.
  claim Run.note_answer.calls.size <= 1
  claim before Run.note_answer(sheet, answer) {
    Link.plot(_, sheet) returned answer
      or Link.ask(_, sheet) returned answer
      or (Run.reserve(index) returned some(sheet)
        and not Link.plot called
        and answer is :failed(_) | :rejected(_))
  }

  // A reserved sheet that crease doesn't try to send is put back, and not left flagged.
  claim after Run.reserve(_, _) returned some(sheet) {
    Link.plot(_, sheet) called or Run.note_answer(sheet) called or Run.renew(sheet) returned false
  }

  // Silence fails the turn unless the drain is quitting, and so do FAILED and UNKNOWN for a new
  // sheet, so no retry is free.
  claim if succeeds {
    ((Link.plot never failed and Link.ask never failed) or Run.is_quitting returned true)
      and every Link.plot(_, _, _) returned answer { answer is :done | :rejected(_) }
  }

  // A request that's broken off by quitting is never held against the plotter.
  claim succeeds or (Link.plot never failed and Link.ask never failed) or unless_quitting failed _

  // A job can be blamed exactly when the plotter has answered its PLOT with FAILED, or not at all.
  claim if fails Trouble(trouble) {
    match trouble.suspect {
      some(:jammed(sheet)) => Link.plot(_, sheet) returned :failed(_)
      some(:unanswered(sheet)) => Link.plot(_, sheet) failed _
      none => Link.plot never returned :failed(_) and Link.plot never failed
    }
  }

  // No answer is dropped, and a save is tried after each.
  claim after Link.plot(_, sheet, _) returned answer { Run.note_answer(sheet, answer) called }
  claim after Link.ask(_, sheet) returned answer { Run.note_answer(sheet, answer) called }
  claim after Run.note_answer(_, _) returned _ { save called }

  var line = connect(plotter, timeout) else return
  _turn = begin_turn(index)

  // Another command's change may undo a choice, but only before it has been sent. A wait begins
  // before the save that checks the choice, so a `settle` is either seen then, or refused.
  while Run.has_work(index) {
    next = if Run.sheet_in_doubt(index) is some(sheet) {
      ask(lease, plotter, edit line, sheet)
    } else if reserve(lease, index, plotter) is some(sheet) {
      plot(lease, plotter, edit line, sheet)
    } else {
      Next.choose_again
    }

    if next is :hang_up { return }
    Waits.end(index)
  }
}

// Returns none if the drain ends first, so that nobody waits for a silent plotter in vain.
fn connect(plotter: Plotter, timeout: Duration) -> Link? {
  // Until then, a failed connection fails the turn, and so uses up a retry.
  claim if succeeds { Link.open never failed or Run.is_over returned true }

  Link.open(plotter, timeout) catch trouble {
    if Run.is_over() { return none }
    fail trouble
  }
}

// Asking uses no paper, so it goes ahead even if the disk has failed.
fn ask(lease: Lease, plotter: Plotter, edit line: Link, sheet: Sheet) -> Next {
  waits.begin(lease, sheet.plotter, SentSheet { ticket: sheet.ticket, plotter: plotter.name })
  _ = save_or_halt(lease)
  if Run.sheet_in_doubt(sheet.plotter) != sheet { return :choose_again }

  match get_reply(lease, () => line.ask(sheet)) {
    :answered(answer) => save_and_report(lease, plotter, sheet, answer)
    :unanswered(why) => fail Trouble { why }
    :quit => {}
  }

  :hang_up
}

// Chooses the plotter's next sheet, under a new ticket whose wait has begun.
fn reserve(lease: Lease, index: Size, plotter: Plotter) -> Sheet? {
  sent = SentSheet { ticket: "{uuid.v4(Random.bytes(16))}", plotter: plotter.name }
  if not waits.try_to_begin(lease, index, sent) { return none }
  Run.reserve(index, sent.ticket)
}

// Sends a reserved sheet, or else puts it back.
fn plot(lease: Lease, plotter: Plotter, edit line: Link, sheet: Sheet) -> Next {
  // A reserved sheet is sent at most once, and only with the dispatcher's consent.
  claim Link.plot.calls.size <= 1
  claim before Link.plot(_, sent, _) { sent == sheet and last Run.start(sheet) returned true }
  claim before Link.plot(_, _, _) { last Run.renew(sheet) returned true }

  // That consent is only asked for once no signal is left to obey.
  claim before Run.start(_) { last Inbox.pop returned none }

  // By then, a queue has been saved in which its job has its ticket, as unconfirmed on this
  // plotter.
  claim before Link.plot(_, _, _) {
    any Store.save(_, queue) returned _ {
      any job in queue.jobs {
        job.id == sheet.job
          and job.unconfirmed.has(SentSheet { ticket: sheet.ticket, plotter: plotter.name })
      }
    }
  }

  // It's sent with its own job's pattern, which isn't empty.
  claim before Link.plot(_, _, bytes) {
    not bytes.is_empty()
      and last Lease.read_pattern(_, sheet.job, _) returned saved
      and saved == bytes
  }

  // That has the checksum that the job was added with.
  claim before Link.plot(_, _, bytes) {
    sheet.checksum is none or sheet.checksum == jobs.checksum_of(bytes)
  }

  // The plotter's answer is only recorded once the whole pattern has been written, or the sheet has
  // been marked as cut short. It's marked even if there's no answer.
  claim before Run.note_answer(_, _) {
    not Link.plot called or net.Conn.add returned _ or Run.note_cut(sheet) called
  }

  claim not Link.plot called or net.Conn.add returned _ or Run.note_cut(sheet) called

  pattern = lease.read_pattern(sheet.job, sheet.checksum) catch e {
    reject(lease, plotter, sheet, "can't read the pattern: {e}")
    return :hang_up
  }

  match get_consent(lease, plotter, sheet) {
    :given => send(lease, plotter, edit line, sheet, pattern)
    :refused => save_and_report(lease, plotter, sheet, :failed("never sent"))
    :withdrawn => return :choose_again
  }

  :hang_up
}

// Rejects a sheet on its plotter's behalf. That's no news if the job has been removed.
fn reject(lease: Lease, plotter: Plotter, sheet: Sheet, why: Text) {
  saved = save_answer(lease, sheet, :rejected(why))
  if saved is some(queue) and queue.position_of(sheet.job) is none { return }
  progress.report_answer(plotter, sheet, :rejected(why), is_cut_short: false)
}

type Consent =
  | given
  | refused    // The drain is stopping, so the sheet has to be put back.
  | withdrawn  // It has been put back, as when its job was removed or overtaken.

// The sheet is saved as unconfirmed before it's sent, so that a crash can't get it sent twice.
// Other tasks and commands have run since it was reserved, so it's chosen again while the queue is
// locked.
fn get_consent(lease: Lease, plotter: Plotter, sheet: Sheet) -> Consent {
  var is_kept = false
  saved = save(lease, () => is_kept = Run.renew(sheet)) catch e {
    halt("{e}")
    obey_signals()
    return :refused
  }

  if not is_kept {
    changed.wake_all()
    return :withdrawn
  }

  sent = SentSheet { ticket: sheet.ticket, plotter: plotter.name }
  if not saved.is_unconfirmed(sheet.job, sent) {
    panic("a renewed sheet stays unconfirmed until its own plotter's task settles it")
  }

  // After a hold-up, this task may well run before the one that obeys signals.
  obey_signals()
  if Run.start(sheet) { :given } else { :refused }
}

fn send(lease: Lease, plotter: Plotter, edit line: Link, sheet: Sheet, pattern: [u8]) {
  reply = get_reply(lease, () => line.plot(sheet, pattern))
  is_cut = not line.has_sent_all
  if is_cut { Run.note_cut(sheet) }

  match reply {
    :answered(answer) => {
      save_and_report(lease, plotter, sheet, answer)
      if trouble_with(sheet, answer, is_cut, Run.is_quitting()) is some(trouble) { fail trouble }
    }
    :unanswered(why) => {
      if is_cut { _ = save_or_halt(lease) }  // A later ASK may still get a DONE.
      fail Trouble { why, suspect: :unanswered(sheet) }
    }
    :quit => {}
  }
}

// Returns the failure that this answer to a PLOT counts as, if any.
fn trouble_with(sheet: Sheet, answer: Answer, is_cut: Bool, is_quitting: Bool) -> Trouble? {
  match answer {
    :done if is_cut and not is_quitting => Trouble { why: "its pattern was cut short" }
    :done | :rejected(_) => none
    :failed(why) => Trouble { why, suspect: :jammed(sheet) }
    :unknown => Trouble { why: "it lost track of a sheet" }
  }
}

// What came of a PLOT or an ASK.
type Reply = answered(Answer) | unanswered(why: Text) | quit

// A wait that settles nothing ends without a save, and a person may then settle its sheet. So this
// is the last chance to see that a queue without the sheet has been replaced.
fn get_reply(lease: Lease, request: fn() -> Answer fails Trouble) -> Reply {
  reply = unless_quitting(request) catch trouble { Reply.unanswered(trouble.why) }
  if reply is :answered(:unknown) | :unanswered(_) | :quit { catch_up(lease) }
  reply
}

// Quitting before the answer has been read leaves the sheet flagged, and is no failure of the
// plotter's.
fn unless_quitting(request: fn() -> Answer fails Trouble) -> Reply {
  claim succeeds or last Run.is_quitting returned false

  answer = tasks.cancel_when(
    request,
    () => _ = changed.wait_until(forever, () => Run.is_quitting()),
  ) catch trouble {
    if Run.is_quitting() { return :quit }
    fail trouble
  }

  :answered(answer)
}

fn save_and_report(lease: Lease, plotter: Plotter, sheet: Sheet, answer: Answer) {
  _ = save_answer(lease, sheet, answer)
  progress.report_answer(plotter, sheet, answer, Run.is_cut_short(sheet))
}

// Gives the dispatcher an answer, and returns the queue that was then saved, if any. Until it's
// saved, `settle` could contradict it, unless it's UNKNOWN.
fn save_answer(lease: Lease, sheet: Sheet, answer: Answer) -> Queue? {
  if answer is :unknown { Waits.end(sheet.plotter) }
  Run.note_answer(sheet, answer)
  changed.wake_all()
  saved = save_or_halt(lease)
  if saved is none { Waits.keep_until_saved(sheet.plotter) } else { Waits.end(sheet.plotter) }
  saved
}
