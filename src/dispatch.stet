// Decides which plotter gets which sheet during one drain. It uses no ports. It knows plotters by
// their positions, and jobs by their ids, since jobs come and go while it lives.
import ./jobs { Cut, Fate, Finding, Job, JobId, Queue, Reason, SentSheet, Word }
import ./paper { Paper }
import ./protocol { Answer }

// A plotter, and what this drain has learned about it.
pub data Station {
  name: Word,
  largest_paper: Paper,
  failures: Size = 0,  // in a row, since it last plotted a sheet
  left_out: Text? = none,  // its last failure, once it's been left out
  set_aside: Map<JobId, Text> = Map(),  // why each of these jobs is set aside for it
  unknown_tickets: Set<Text> = Set(),  // those that it can't account for
  blamed_ticket: Text? = none,  // of the sheet that it last blamed for running out of retries
  culprit: Sheet? = none,  // that sheet, from when its job is set aside until that's announced
}

fn Station.objection(self, job: JobId) -> Text? { @set_aside.get(job) else @left_out }

// Takes the plotter's FAILED about a sheet, which sets the job aside if that sheet is blamed.
fn Station.uphold_blame(edit self, sheet: Sheet, why: Text) {
  if @blamed_ticket != sheet.ticket { return }
  @set_aside[sheet.job] = why
  @culprit = sheet
}

// One attempt at one sheet.
pub data Sheet {
  plotter: Size,
  job: JobId,
  name: Word,
  paper: Paper,
  checksum: Text?,
  ticket: Word,
}

// A drain only moves forward through these.
pub type Stage = running | finishing_jobs | finishing_sheets | quitting

fn later(a: Stage, b: Stage) -> Stage {
  if Int(a) > Int(b) { a } else { b }
}

table after_interrupt(stage: Stage) -> Stage {
  :running                       => :finishing_jobs
  :finishing_jobs                => :finishing_sheets
  :finishing_sheets or :quitting => :quitting
}

pub type Dispatcher {
  queue: Queue,
  stations: List<Station>,
  retries: Size,
  stage: Stage = :running,
  signaled: Stage = :running,  // what signals have asked for, which a failed save may overtake
  under_way: Set<JobId> = Set(),  // the jobs of which this drain has sent a sheet
  findings: Map<Text, Finding> = Map(),  // what it has done to each ticket, for `follow` to redo
  turns: Size = 0,  // how many plotters are between a greeting and the save of their answer
}
  // A drain has stopped at least as far as it was asked to, and only quits if it was asked to.
  claim Int(@stage) >= Int(@signaled) and (@stage is :quitting) == (@signaled is :quitting)
  claim every method except [interrupt, terminate] { @signaled == old @signaled }
  claim every method except [interrupt] { (@stage is :quitting) == (old @stage is :quitting) }
  // A shutdown is never undone, and no job joins those under way once it has begun.
  claim every method {
    if old @stage is not :running {
      @stage is not :running and identical(@under_way, old @under_way)
    }
  }
  claim every method { Int(@stage) >= Int(old @stage) }
  // Only sending a sheet puts a job under way.
  claim every method except [start] { identical(@under_way, old @under_way) }
  // Only a reservation, a cut, an answer or another command changes the queue.
  claim every method except [reserve, renew, note_cut, note_answer, settle, mark_cut, follow] {
    @queue == old @queue
  }
  claim every method except [renew, note_cut, note_answer, settle, mark_cut] {
    identical(@findings, old @findings)
  }
  // A pattern that was cut short is never forgotten, until its sheet is known to be unplotted.
  claim every method except [settle] {
    every ticket: Text {
      if (old @findings).get(ticket) is some(:cut(_)) {
        @findings.get(ticket) is some(:cut(_) | :settled(:unplotted))
      }
    }
  }
  // Only a failure or an answer adds to what's known of a plotter, and one that's left out stays
  // out.
  claim every method except [note_failure, note_answer, take_culprit] {
    identical(@stations, old @stations)
  }
  claim every method {
    @retries == old @retries
      and @stations.size == (old @stations).size
      and every plotter, was in old @stations {
        @stations[plotter].name == was.name
          and @stations[plotter].largest_paper == was.largest_paper
          and (was.left_out is none or @stations[plotter].left_out is not none)
      }
  }
  // A job that's set aside for a plotter stays so.
  claim every method {
    every plotter, was in old @stations {
      every job: JobId {
        not was.set_aside.has(job) or @stations[plotter].set_aside.has(job)
      }
    }
  }

pub fn Dispatcher.new(queue: Queue, stations: List<Station>, retries: Size) -> Dispatcher {
  claim result.queue == queue and identical(result.stations, stations) and result.retries == retries
  claim result.stage is :running and result.signaled is :running and result.under_way.is_empty()
  claim result.findings.is_empty()

  Dispatcher { queue, stations, retries }
}

// Takes over the queue as another command has saved it. That may lack this drain's latest
// findings, which are put back, and its latest reservations, which `renew` makes again.
pub fn Dispatcher.follow(edit self, take saved: Queue) {
  // No command's change is undone, and no answer or cut is lost.
  claim @queue.is_updated_from(old saved, @findings)

  saved.update(@findings)
  @queue = saved
}

// Takes a Ctrl-C.
pub fn Dispatcher.interrupt(edit self) {
  claim Int(@signaled) == min(Int(old @signaled) + 1, 3)
  claim Int(@stage) == max(Int(old @stage), Int(@signaled))

  @signaled = after_interrupt(@signaled)
  @stage = later(@stage, @signaled)
}

// Takes a SIGTERM or a SIGHUP. Whoever sends those won't wait for whole jobs, so they skip a stage.
pub fn Dispatcher.terminate(edit self) {
  claim @signaled is :finishing_sheets | :quitting

  @signaled = later(@signaled, :finishing_sheets)
  @stage = later(@stage, @signaled)
}

// Stops each plotter after its current sheet, without bringing a Ctrl-C any nearer to quitting.
pub fn Dispatcher.halt(edit self) {
  claim @stage is :finishing_sheets | :quitting

  @stage = later(@stage, :finishing_sheets)
}

pub fn Dispatcher.is_quitting(self) -> Bool { @stage is :quitting }

// What to tell someone who has just sent a signal.
pub fn Dispatcher.stop_notice(self) -> Text {
  match @stage {
    :running => panic("a signal always begins a stop")
    :finishing_jobs =>
      "finishing the jobs under way; interrupt again to stop after the current sheets"
    :finishing_sheets if @signaled is :finishing_jobs =>
      "stopping each plotter after its current sheet"
    :finishing_sheets =>
      "stopping each plotter after its current sheet; interrupt again to quit and flag those sheets"
    :quitting => "quitting; sheets that haven't been answered stay flagged"
  }
}

table allows_new_sheet(stage: Stage, is_under_way: Bool) -> Bool {
  :running          | _     => true
  :finishing_jobs   | true  => true
  :finishing_jobs   | false => false
  :finishing_sheets | _     => false
  :quitting         | _     => false
}

fn Dispatcher.may_plot(self, plotter: Size, job: Job) -> Bool {
  station = @stations[plotter]
  job.paper.fits_within(station.largest_paper)
    and station.objection(job.id) is none
    and allows_new_sheet(@stage, @under_way.has(job.id))
}

// Whether, of the first `count` jobs that were added, this is the one for the plotter to take next.
spec fn Dispatcher.is_first_of(self, count: Size, plotter: Size, first: Size?) -> Bool {
  (first is none
      or (first is some(best) and best < count and @has_sheet_for(plotter, @queue.jobs[best])))
    and every position in 0..count {
      if @has_sheet_for(plotter, @queue.jobs[position]) {
        first is some(best) and not @queue.jobs[position].is_ahead_of(@queue.jobs[best])
      }
    }
}

fn Dispatcher.has_sheet_for(self, plotter: Size, job: Job) -> Bool {
  job.waiting > 0 and @may_plot(plotter, job)
}

// Returns the position of the first job, in the queue's order, that has a sheet for this plotter.
fn Dispatcher.next_job(self, plotter: Size) -> Size? {
  claim @is_first_of(@queue.jobs.size, plotter, result)

  var first: Size? = none
  for position, job in @queue.jobs {
    invariant @is_first_of(position, plotter, first)

    if first is some(best) and @queue.jobs[best].rank() < job.rank() { continue }
    if @has_sheet_for(plotter, job) { first = position }
  }

  first
}

// Whether the plotter has an unconfirmed sheet of any job, and has said neither UNKNOWN of it, nor
// a DONE that couldn't count.
spec fn Dispatcher.owes_an_answer(self, plotter: Size) -> Bool {
  any job in @queue.jobs {
    any sent in job.unconfirmed {
      sent.plotter == @stations[plotter].name
        and not @stations[plotter].unknown_tickets.has(sent.ticket)
        and sent.cut is not some(:despite_done)
    }
  }
}

// Sets the plotter's next sheet aside as unconfirmed, so that no other plotter can have it.
pub fn Dispatcher.reserve(edit self, plotter: Size, ticket: Word) -> Sheet? {
  require plotter < @stations.size

  // The sheet is one of its job's waiting ones, and its paper fits this plotter.
  claim if result is some(sheet) {
    sheet.plotter == plotter
      and sheet.ticket == ticket
      and sheet.paper.fits_within(@stations[plotter].largest_paper)
      and any job in (old @queue).jobs {
        sheet.job == job.id and sheet.paper == job.paper and sheet.checksum == job.checksum
      }
  }

  // It becomes unconfirmed, and nothing else in the queue changes.
  claim if result is some(sheet) {
    (old @queue).position_of(sheet.job) is some(position)
      and @queue.is_sent_from(old @queue, position, SentSheet {
        ticket,
        plotter: @stations[plotter].name,
      })
  } else {
    @queue == old @queue
  }

  // A plotter gets nothing once it's been left out, nor a job that's set aside for it.
  claim if result is some(sheet) {
    @stations[plotter].left_out is none and not @stations[plotter].set_aside.has(sheet.job)
  }

  // At every stage, a plotter gets no new sheet until it has answered for its earlier ones.
  claim if (old self).owes_an_answer(plotter) { result is none }

  // Apart from that, a working plotter isn't refused while a job that it can take may go on, and
  // no such job is ahead of the one that it gets.
  claim every job in (old @queue).jobs {
    if job.waiting > 0
        and not (old self).owes_an_answer(plotter)
        and job.paper.fits_within(@stations[plotter].largest_paper)
        and @stations[plotter].left_out is none
        and not @stations[plotter].set_aside.has(job.id)
        and (@stage is :running or (@stage is :finishing_jobs and @under_way.has(job.id))) {
      result is some(sheet) and every chosen in (old @queue).jobs {
        chosen.id != sheet.job or not job.is_ahead_of(chosen)
      }
    }
  }

  position = try @next_job(plotter)
  if @sheet_in_doubt(plotter) is not none { return none }
  @queue.send_at(position, SentSheet { ticket, plotter: @stations[plotter].name })
  sheet_of(@queue.jobs[position], plotter, ticket)
}

// Chooses a reserved sheet again, since the queue may have changed while its pattern was read.
// Returns false, and puts the sheet back, if it's no longer the plotter's next.
pub fn Dispatcher.renew(edit self, sheet: Sheet) -> Bool {
  require sheet.plotter < @stations.size

  // A sheet that's kept is of a job that's still queued, and that the plotter may take. None that
  // has a sheet for the plotter is ahead of it.
  claim not result or any chosen in @queue.jobs {
    sheet == sheet_of(chosen, sheet.plotter, sheet.ticket)
      and chosen.has_ticket(sheet.ticket)
      and @may_plot(sheet.plotter, chosen)
      and every job in @queue.jobs {
        if job.waiting > 0 and @may_plot(sheet.plotter, job) { not job.is_ahead_of(chosen) }
      }
  }

  // One that the plotter could still take is only put back for the sake of a job that's ahead.
  claim result or every own in @queue.jobs {
    if sheet == sheet_of(own, sheet.plotter, sheet.ticket) and @has_sheet_for(sheet.plotter, own) {
      any job in @queue.jobs { @has_sheet_for(sheet.plotter, job) and job.is_ahead_of(own) }
    }
  }

  // A sheet that's put back is no longer flagged, and one that's kept is flagged just once.
  claim every position, was in (old @queue).jobs {
    was.id != sheet.job
      or @queue.jobs[position].unconfirmed.size
        == was.unconfirmed.size
          - (if was.has_ticket(sheet.ticket) { 1 } else { 0 })
          + (if result { 1 } else { 0 })
  }

  // It counts nothing as plotted, and touches no other sheet.
  claim @queue.last_id == (old @queue).last_id and @queue.jobs.size == (old @queue).jobs.size
  claim every position, was in (old @queue).jobs {
    @queue.jobs[position].is_same_order(was)
      and @queue.jobs[position].plotted == was.plotted
      and (was.id == sheet.job or @queue.jobs[position] == was)
      and every sent in was.unconfirmed {
        sent.ticket == sheet.ticket or @queue.jobs[position].unconfirmed.has(sent)
      }
  }

  claim every ticket: Text {
    @findings.get(ticket)
      == if ticket == sheet.ticket and not result {
        some(:settled(:unplotted))
      } else {
        (old @findings).get(ticket)
      }
  }

  _ = @queue.settle_in(sheet.job, sheet.ticket, :unplotted)
  if @next_job(sheet.plotter) is some(position)
      and sheet == sheet_of(@queue.jobs[position], sheet.plotter, sheet.ticket) {
    @queue.send_at(position, SentSheet {
      ticket: sheet.ticket,
      plotter: @stations[sheet.plotter].name,
    })

    return true
  }

  @findings[sheet.ticket] = :settled(:unplotted)
  false
}

// Returns whether a reserved sheet may be sent now, since an interrupt can come while it's saved.
pub fn Dispatcher.start(edit self, sheet: Sheet) -> Bool {
  claim if old @stage is :finishing_jobs and result { (old @under_way).has(sheet.job) }
  claim if old @stage is :finishing_sheets | :quitting { not result }
  claim result == any job in @queue.jobs {
    job.id == sheet.job and (old self).may_plot(sheet.plotter, job)
  }

  claim every job: JobId {
    @under_way.has(job) == ((old @under_way).has(job) or (result and job == sheet.job))
  }

  position = @queue.position_of(sheet.job) else return false
  if not @may_plot(sheet.plotter, @queue.jobs[position]) { return false }
  _ = @under_way.add(sheet.job)
  true
}

fn sheet_of(job: Job, plotter: Size, ticket: Word) -> Sheet {
  Sheet { plotter, job: job.id, name: job.name, paper: job.paper, checksum: job.checksum, ticket }
}

// Returns an unconfirmed sheet that this plotter could account for. It may be from an earlier run.
pub fn Dispatcher.sheet_in_doubt(self, plotter: Size) -> Sheet? {
  // A plotter is only asked about a sheet of its own.
  claim if result is some(sheet) {
    sheet.plotter == plotter and any job in @queue.jobs {
      job.id == sheet.job and any sent in job.unconfirmed {
        sent.ticket == sheet.ticket
          and sent.plotter == @stations[plotter].name
          and sent.cut is not some(:despite_done)
      }
    }
  }

  // One that's wanted for a new sheet is asked just when it owes an answer, so it's never stuck.
  claim if @next_job(plotter) is not none { (result is not none) == @owes_an_answer(plotter) }

  station = @stations[plotter]
  if station.left_out is not none or @stage is :quitting { return none }

  // A shutdown still asks about the jobs under way, or it couldn't save an exact queue. It only
  // asks about the others if it has a new sheet for this plotter, so as not to wait in vain.
  asks_about_any_job = @stage is :running or @next_job(plotter) is not none
  for job in @queue.jobs {
    if not (asks_about_any_job or @under_way.has(job.id)) { continue }
    for sent in job.unconfirmed {
      if sent.plotter == station.name
          and not station.unknown_tickets.has(sent.ticket)
          and sent.cut is not some(:despite_done) {
        return sheet_of(job, plotter, sent.ticket)
      }
    }
  }

  none
}

// Takes the news that crease couldn't send the whole of this sheet's pattern.
pub fn Dispatcher.note_cut(edit self, sheet: Sheet) {
  claim @is_cut_short(sheet)
  claim @queue.is_cut_from(old @queue, sheet.ticket, :awaiting_answer)
  claim every ticket: Text {
    @findings.get(ticket)
      == if ticket == sheet.ticket {
        some(:cut(:awaiting_answer))
      } else {
        (old @findings).get(ticket)
      }
  }

  @mark_cut(sheet, :awaiting_answer)
}

// Whether the queue marks this sheet as cut short, or would if its job hadn't been removed since
// this drain cut it.
pub fn Dispatcher.is_cut_short(self, sheet: Sheet) -> Bool {
  @queue.is_cut_short(sheet.ticket) or @findings.get(sheet.ticket) is some(:cut(_))
}

pub fn Dispatcher.note_answer(edit self, sheet: Sheet, answer: Answer) {
  // The sheet's job may have been removed meanwhile.
  spec is_queued =
    (old @queue).jobs.any(job => job.id == sheet.job and job.has_ticket(sheet.ticket))
  spec is_confirmed = answer is :done and not (old self).is_cut_short(sheet)

  // No sheet that's marked as cut short is ever counted as plotted.
  claim every position, was in (old @queue).jobs {
    every sent in was.unconfirmed {
      if sent.ticket == sheet.ticket and sent.cut is not none {
        @queue.jobs[position].plotted == was.plotted
      }
    }
  }

  // Only a confirmation counts a sheet as plotted, and only a denial lets it be sent again.
  claim @queue.jobs.size == (old @queue).jobs.size
  claim every position, was in (old @queue).jobs {
    @queue.jobs[position].plotted
      == was.plotted + if is_queued and was.id == sheet.job and is_confirmed { 1 } else { 0 }
  }

  claim every position, was in (old @queue).jobs {
    @queue.jobs[position].waiting
      == was.waiting
        + if is_queued and was.id == sheet.job and answer is :failed(_) | :rejected(_) {
          1
        } else {
          0
        }
  }

  // It's this very ticket that's settled, and nothing else in the queue changes. So no answer
  // brings back a job that was removed. A DONE that can't count leaves its sheet for a person.
  claim match answer {
    :done if is_queued and is_confirmed =>
      @queue.is_settled_from(old @queue, sheet.ticket, :plotted)
    :done if not is_confirmed => @queue.is_cut_from(old @queue, sheet.ticket, :despite_done)
    :failed(_) | :rejected(_) if is_queued =>
      @queue.is_settled_from(old @queue, sheet.ticket, :unplotted)
    else => @queue == old @queue
  }

  // The same finding is kept for `follow`.
  claim every ticket: Text {
    @findings.get(ticket) == match answer {
      _ if ticket != sheet.ticket => (old @findings).get(ticket)
      :done if is_confirmed => some(:settled(:plotted))
      :done => some(:cut(:despite_done))
      :failed(_) | :rejected(_) => some(:settled(:unplotted))
      :unknown => (old @findings).get(ticket)
    }
  }

  // Otherwise a plotter is only excused from answering for a sheet by saying that it can't.
  claim every plotter, was in old @stations {
    every ticket in @stations[plotter].unknown_tickets {
      was.unknown_tickets.has(ticket)
        or (plotter == sheet.plotter and ticket == sheet.ticket and answer is :unknown)
    }
  }

  // Only a sheet that it plotted gives a plotter its retries back, and no answer leaves it out.
  claim every plotter, was in old @stations {
    @stations[plotter].left_out == was.left_out
      and @stations[plotter].failures
        == if plotter == sheet.plotter and is_confirmed { 0 } else { was.failures }
  }

  // One that has said UNKNOWN isn't asked again, or it would be asked for ever.
  claim if answer is :unknown { @stations[sheet.plotter].unknown_tickets.has(sheet.ticket) }

  // A job is set aside, with the answer's reason, just if it's rejected or a blamed sheet failed.
  claim every plotter, was in old @stations {
    @stations[plotter].blamed_ticket == was.blamed_ticket and every job: JobId {
      @stations[plotter].set_aside.get(job) == match answer {
        _ if plotter != sheet.plotter or job != sheet.job => was.set_aside.get(job)
        :rejected(why) => some(why)
        :failed(why) if was.blamed_ticket == sheet.ticket => some(why)
        else => was.set_aside.get(job)
      }
    }
  }

  match answer {
    :done if @is_cut_short(sheet) => @mark_cut(sheet, :despite_done)
    :done => {
      @settle(sheet, :plotted)
      @stations[sheet.plotter].failures = 0
    }
    :failed(why) => {
      @settle(sheet, :unplotted)
      @stations[sheet.plotter].uphold_blame(sheet, why)
    }
    :rejected(why) => {
      @settle(sheet, :unplotted)
      @stations[sheet.plotter].set_aside[sheet.job] = why
    }
    :unknown => _ = @stations[sheet.plotter].unknown_tickets.add(sheet.ticket)
  }
}

fn Dispatcher.settle(edit self, sheet: Sheet, fate: Fate) {
  @findings[sheet.ticket] = :settled(fate)
  _ = @queue.settle_in(sheet.job, sheet.ticket, fate)
}

fn Dispatcher.mark_cut(edit self, sheet: Sheet, cut: Cut) {
  @findings[sheet.ticket] = :cut(cut)
  @queue.mark_cut(sheet.ticket, cut)
}

// A sheet whose job may have caused a failure.
pub type Suspect =
  | jammed(Sheet)      // Its PLOT was answered with FAILED.
  | unanswered(Sheet)  // Its PLOT got no valid answer.

// What a failure costs.
pub type Penalty =
  | retry
  | blamed  // The suspect's job is set aside, once the plotter has answered FAILED about it.
  | left_out

pub fn Dispatcher.note_failure(edit self, plotter: Size, why: Text, suspect: Suspect?) -> Penalty {
  // Each failure uses up one retry. The first that finds none left is blamed on its suspect, if it
  // has one, and any other puts the plotter out.
  claim @stations[plotter].failures == (old @stations)[plotter].failures + 1
  claim (result is :retry) == (@stations[plotter].failures <= @retries)
  claim (result is :blamed) == (@stations[plotter].failures == @retries + 1 and suspect is not none)
  claim @stations[plotter].blamed_ticket == match suspect {
    some(:jammed(sheet) | :unanswered(sheet)) if result is :blamed => some(sheet.ticket)
    else => (old @stations)[plotter].blamed_ticket
  }

  claim if result is :left_out {
    @stations[plotter].left_out == why
  } else {
    @stations[plotter].left_out == (old @stations)[plotter].left_out
  }

  // Only the job that jammed is set aside, with the plotter's reason.
  claim every job: JobId {
    if result is :blamed and suspect is some(:jammed(sheet)) and job == sheet.job {
      @stations[plotter].set_aside.get(job) == why
    } else {
      @stations[plotter].set_aside.get(job) == (old @stations)[plotter].set_aside.get(job)
    }
  }

  // A broken plotter can't go on blaming one job after another.
  claim @stations[plotter].failures < @retries + 2 or @stations[plotter].left_out is not none

  // It costs the other plotters nothing.
  claim every other, was in old @stations { other == plotter or identical(@stations[other], was) }

  edit station = @stations[plotter]
  station.failures += 1
  if station.failures <= @retries { return :retry }
  match suspect {
    some(:jammed(sheet) | :unanswered(sheet)) if station.failures == @retries + 1 => {
      station.blamed_ticket = sheet.ticket
      if suspect is some(:jammed(_)) { station.uphold_blame(sheet, why) }  // Its FAILED came first.
      :blamed
    }
    else => {
      station.left_out = why
      :left_out
    }
  }
}

// Returns the blamed sheet whose job has been set aside since this was last called, if any.
pub fn Dispatcher.take_culprit(edit self, plotter: Size) -> Sheet? {
  claim result == (old @stations)[plotter].culprit
  claim every other, was in old @stations {
    identical(
      @stations[other],
      if other == plotter { Station { ..was, culprit: none } } else { was },
    )
  }

  @stations[plotter].culprit.take()
}

// A sheet that's being plotted is in doubt, so it counts as work for its plotter.
pub fn Dispatcher.has_work(self, plotter: Size) -> Bool {
  // Nobody waits for a plotter that has been left out.
  claim if @stations[plotter].left_out is not none { not result }

  @next_job(plotter) is not none or @sheet_in_doubt(plotter) is not none
}

// Whether no plotter has work, as far as the queue is known. Another command may yet bring some.
pub fn Dispatcher.is_over(self) -> Bool {
  claim if @stage is :quitting { result }

  // Otherwise it isn't over while a job may go on, and a working plotter could take one of its
  // waiting sheets, or be asked about one of its unconfirmed ones.
  claim @stage is :quitting or every station in @stations {
    every job in @queue.jobs {
      if result and station.left_out is none and (@stage is :running or @under_way.has(job.id)) {
        (job.waiting == 0
            or @stage is :finishing_sheets
            or not job.paper.fits_within(station.largest_paper)
            or station.set_aside.has(job.id))
          and every sent in job.unconfirmed {
            sent.plotter != station.name
              or station.unknown_tickets.has(sent.ticket)
              or sent.cut is some(:despite_done)
          }
      }
    }
  }

  // Nor does it go on unless a working plotter could take a waiting sheet, or owes an answer.
  claim result or any plotter, station in @stations {
    station.left_out is none
      and (@owes_an_answer(plotter) or any job in @queue.jobs {
        job.waiting > 0
          and job.paper.fits_within(station.largest_paper)
          and not station.set_aside.has(job.id)
          and (@stage is :running or (@stage is :finishing_jobs and @under_way.has(job.id)))
      })
  }

  for plotter in 0..@stations.size {
    if @has_work(plotter) { return false }
  }

  true
}

pub fn Dispatcher.begin_turn(edit self) { @turns += 1 }

pub fn Dispatcher.end_turn(edit self) { @turns -= 1 }

// The queue doesn't show a removed job's sheets, but the drain still waits for them.
pub fn Dispatcher.may_end(self) -> Bool { @turns == 0 and @is_over() }

fn Dispatcher.reason_to_hold(self, job: Job) -> Reason? {
  claim (result is some(:fits_no_plotter))
    == (job.waiting > 0
      and not @stations.any(station => job.paper.fits_within(station.largest_paper)))

  // A job has a reason exactly when it has sheets waiting, and no working plotter will take them.
  claim (result is not none)
    == (job.waiting > 0 and every station in @stations {
      not job.paper.fits_within(station.largest_paper)
        or station.left_out is not none
        or station.set_aside.has(job.id)
    })

  if job.waiting == 0 { return none }

  var objections = List<Text>()
  for station in @stations {
    if not job.paper.fits_within(station.largest_paper) { continue }
    why = station.objection(job.id) else return none
    objections.push("{station.name}: {why}")
  }

  if objections.is_empty() { :fits_no_plotter } else { :plotters_failed(objections.join("; ")) }
}

// Returns the queue as it should be saved now.
pub fn Dispatcher.snapshot(self) -> Queue {
  claim result.last_id == @queue.last_id and result.jobs.size == @queue.jobs.size
  claim every position, job in @queue.jobs {
    result.jobs[position].is_same_order(job)
      and result.jobs[position].waiting == job.waiting
      and result.jobs[position].plotted == job.plotted
      and result.jobs[position].unconfirmed == job.unconfirmed
      and result.jobs[position].reason == @reason_to_hold(job)
  }

  var queue = copy @queue
  for position, job in @queue.jobs { queue.set_reason_at(position, @reason_to_hold(job)) }

  queue
}
