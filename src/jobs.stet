// The queue of jobs, and the account that each job keeps of its sheets.
import codec
import json { Json }
import sha256
import ./paper { Paper }

pub type JobId = Int where it >= 1

// Its top is a Size's. If it were declared as one, the help would give a Size's bottom of 0.
pub type SheetCount = Int where 1 <= it <= 1 << 56

// A job's name, a plotter's name or a ticket. Each has to fit between spaces in a plotter's line.
pub type Word = Text where is_word(it), "must be one word of ASCII letters, digits, - _ and ."

pub fn is_word(text: Str) -> Bool {
  text.size > 0
    and text.bytes.all(byte => byte.is_letter() or byte.is_digit() or byte is '-' | '_' | '.')
}

pub fn checksum_of(pattern: [u8]) -> Text { codec.hex(sha256.sha256(pattern)) }

// A sheet that may have reached a plotter. Its ticket is never used for another attempt.
pub data SentSheet { ticket: Word, plotter: Word, cut: Cut? = none }

pub SentSheet is Json { omits_defaults = true }

// Marks a sheet whose pattern crease couldn't send whole. No DONE counts it as plotted.
pub type Cut =
  | awaiting_answer  // Its plotter may still say that it wasn't plotted.
  | despite_done     // Its plotter has said DONE, so only a person can settle it.

pub type Fate = plotted | unplotted

// What a drain has found out about an unconfirmed sheet.
pub type Finding = settled(Fate) | cut(Cut)

// Why the latest drain had to leave a job's waiting sheets in the queue.
pub type Reason =
  | fits_no_plotter
  | plotters_failed(Text)  // Some take its paper, and this says what went wrong with each.

pub type Job {
  pub readonly id: JobId,
  pub readonly name: Word,
  pub readonly paper: Paper,
  pub readonly ordered: SheetCount,
  pub readonly plotted: Size,
  pub readonly waiting: Size,
  pub readonly unconfirmed: List<SentSheet>,
  pub reason: Reason? = none,
  pub readonly checksum: Text? = none,  // of its pattern, unless an older crease added it
  pub rush: Bool = false,
}
  // Each sheet that was ordered is in exactly one place.
  claim @plotted + @waiting + @unconfirmed.size == @ordered

pub Job is Json { omits_defaults = true }

pub fn Job.new(
  id: JobId,
  name: Word,
  paper: Paper,
  ordered: SheetCount,
  checksum: Text,
  rush: Bool = false,
) -> Job {
  claim result.id == id and result.name == name and result.paper == paper and result.rush == rush
  claim result.ordered == ordered and result.waiting == ordered and result.checksum == checksum

  Job { id, name, paper, ordered, plotted: 0, waiting: ordered, unconfirmed: [], checksum, rush }
}

// The queue's order is that of this key.
pub fn Job.rank(self) -> (Bool, JobId) { (not @rush, @id) }

// Rush jobs come first, and then the others, each by lowest id.
pub spec fn Job.is_ahead_of(self, other: Job) -> Bool {
  if @rush == other.rush { @id < other.id } else { @rush }
}

pub fn Job.is_finished(self) -> Bool {
  claim result == (@waiting == 0 and @unconfirmed.is_empty())

  @plotted == @ordered
}

// Whether these are the same order, whatever has become of its sheets.
pub spec fn Job.is_same_order(self, other: Job) -> Bool {
  @id == other.id
    and @name == other.name
    and @paper == other.paper
    and @ordered == other.ordered
    and @checksum == other.checksum
    and @rush == other.rush
}

pub spec fn Job.has_ticket(self, ticket: Str) -> Bool {
  any sheet in @unconfirmed { sheet.ticket == ticket }
}

// Whether this is the job that it was, but for one sheet with this ticket having met this fate.
pub spec fn Job.is_settled_from(self, was: Job, ticket: Str, fate: Fate) -> Bool {
  @is_same_order(was)
    and @plotted == was.plotted + (if fate is :plotted { 1 } else { 0 })
    and @waiting == was.waiting + (if fate is :unplotted { 1 } else { 0 })
    and was.unconfirmed.find_where(sheet => sheet.ticket == ticket) is some(position)
    and @unconfirmed == was.unconfirmed.without(position)
}

// Moves a waiting sheet to the unconfirmed ones.
pub fn Job.send(edit self, sheet: SentSheet) {
  require @waiting > 0
  claim @unconfirmed == old @unconfirmed + [sheet]
  claim @plotted == old @plotted and @waiting == old @waiting - 1

  @waiting -= 1
  @unconfirmed.push(sheet)
}

// Records what became of an unconfirmed sheet. Returns false if the job has no such ticket.
pub fn Job.settle(edit self, ticket: Str, fate: Fate) -> Bool {
  claim result == (old @unconfirmed).any(sheet => sheet.ticket == ticket)
  claim if result { @is_settled_from(old self, ticket, fate) } else { self == old self }

  position = @unconfirmed.find_where(sheet => sheet.ticket == ticket) else return false
  _ = @unconfirmed.remove(position)
  match fate {
    :plotted => @plotted += 1
    :unplotted => @waiting += 1
  }

  true
}

// Whether this is the job that it was, but for the sheet with this ticket having this mark.
pub spec fn Job.is_cut_from(self, was: Job, ticket: Str, cut: Cut) -> Bool {
  self == Job { ..was, unconfirmed: @unconfirmed }
    and @unconfirmed.size == was.unconfirmed.size
    and every position, sheet in was.unconfirmed {
      @unconfirmed[position]
        == if sheet.ticket == ticket { SentSheet { ..sheet, cut } } else { sheet }
    }
}

fn Job.mark_cut(edit self, ticket: Str, cut: Cut) {
  claim @is_cut_from(old self, ticket, cut)

  for edit sheet in @unconfirmed {
    if sheet.ticket == ticket { sheet.cut = cut }
  }
}

// Whether this is the job that it was, but for each sheet with a finding having been settled or
// marked as that says.
pub spec fn Job.is_updated_from(self, was: Job, findings: Map<Text, Finding>) -> Bool {
  @is_same_order(was)
    and @plotted
      == was.plotted
        + was.unconfirmed.count(sheet => findings.get(sheet.ticket) == :settled(:plotted))
    and @unconfirmed
      == was.unconfirmed
        .filter(sheet => findings.get(sheet.ticket) is not some(:settled(_)))
        .map(sheet => match findings.get(sheet.ticket) {
          some(:cut(cut)) => SentSheet { ..sheet, cut }
          else => sheet
        })
}

fn Job.update(edit self, findings: Map<Text, Finding>) {
  claim @is_updated_from(old self, findings)

  @plotted += @unconfirmed.count(sheet => findings.get(sheet.ticket) == :settled(:plotted))
  @waiting += @unconfirmed.count(sheet => findings.get(sheet.ticket) == :settled(:unplotted))
  @unconfirmed.retain(sheet => findings.get(sheet.ticket) is not some(:settled(_)))
  @unconfirmed = @unconfirmed.map(sheet => {
    if findings.get(sheet.ticket) is some(:cut(cut)) { SentSheet { ..sheet, cut } } else { sheet }
  })
}

// The sheets that are plotted, or may be. No order can be smaller.
pub fn Job.sheets_used(self) -> Int { @plotted + @unconfirmed.size }

// Whether this is the job that it was, but for ordering this many sheets. Only those that are
// waiting make up the difference.
pub spec fn Job.is_resized_from(self, was: Job, sheets: SheetCount) -> Bool {
  @ordered == sheets
    and @waiting == was.waiting + sheets - was.ordered
    and self == Job { ..was, ordered: @ordered, waiting: @waiting }
}

fn Job.resize(edit self, sheets: SheetCount) {
  require sheets >= @sheets_used()
  claim @is_resized_from(old self, sheets)

  @waiting = sheets - @sheets_used()
  @ordered = sheets
}

// Whether commands could have made this job from that one, given that they can't settle the
// awaited tickets.
pub fn Job.could_follow(self, was: Job, awaited: Set<Text>) -> Bool {
  @name == was.name
    and @paper == was.paper
    and @checksum == was.checksum
    and @plotted >= was.plotted
    and was.unconfirmed.all(sheet => {
      not awaited.has(sheet.ticket) or @unconfirmed.any(kept => kept.ticket == sheet.ticket)
    })
}

// The jobs may be saved in any order. `Job.rank` gives the one in which they're listed and plotted.
pub type Queue { pub readonly last_id: Size, pub readonly jobs: List<Job> }
  // An id names its job's pattern file, so it's never used twice.
  claim every job in @jobs { job.id <= @last_id }
  claim @jobs.all_distinct(job => job.id)

pub Queue is Json { is_saved = true }

// What queue.json holds, before its ids have been checked.
pub data SavedQueue is Json { last_id: Size, jobs: List<Job> }

pub Queue is StandIn {
  rejection = "the jobs' ids must all differ, and none may be greater than last_id"

  fn stand_in(self) -> SavedQueue { SavedQueue { last_id: @last_id, jobs: @jobs } }

  fn from_stand_in(take saved: SavedQueue) -> Queue? {
    claim (result is not none)
      == (saved.jobs.all_distinct(job => job.id) and saved.jobs.all(job => job.id <= saved.last_id))
    claim if result is some(queue) { queue.last_id == saved.last_id and queue.jobs == saved.jobs }

    var seen = Set<JobId>()
    for position, job in saved.jobs {
      invariant saved.jobs[..position].all_distinct(each => each.id)
      invariant every id: JobId {
        seen.has(id) == saved.jobs[..position].any(each => each.id == id)
      }

      if job.id > saved.last_id or not seen.add(job.id) { return none }
    }

    Queue { last_id: saved.last_id, jobs: saved.jobs }
  }
}

pub fn Queue.new() -> Queue { Queue { last_id: 0, jobs: [] } }

pub fn Queue.add(
  edit self,
  name: Word,
  paper: Paper,
  sheets: SheetCount,
  checksum: Text,
  rush: Bool = false,
) -> JobId {
  // The job goes at the end, under an id that has never been used, and the others are as they were.
  claim result == @last_id and result > old @last_id
  claim @jobs == old @jobs + [Job(result, name, paper, sheets, checksum, rush)]

  @last_id += 1
  @jobs.push(Job(@last_id, name, paper, sheets, checksum, rush))
  @last_id
}

// Returns a ticket that's on two sheets, if any is. One DONE would count both as plotted.
pub fn Queue.repeated_ticket(self) -> Word? {
  var seen = Set<Text>()
  for job in @jobs {
    for sheet in job.unconfirmed {
      if not seen.add(sheet.ticket) { return sheet.ticket }
    }
  }

  none
}

pub fn Queue.position_of(self, id: JobId) -> Size? { @jobs.find_where(job => job.id == id) }

pub fn Queue.is_unconfirmed(self, id: JobId, sheet: SentSheet) -> Bool {
  @jobs.any(job => job.id == id and job.unconfirmed.has(sheet))
}

// Whether one of this job's waiting sheets has been sent, and all the rest of the queue is as it
// was.
pub spec fn Queue.is_sent_from(self, was: Queue, position: Size, sheet: SentSheet) -> Bool {
  @last_id == was.last_id
    and position < @jobs.size == was.jobs.size
    and @jobs[position].is_same_order(was.jobs[position])
    and @jobs[position].plotted == was.jobs[position].plotted
    and @jobs[position].unconfirmed == was.jobs[position].unconfirmed + [sheet]
    and @jobs == was.jobs.with_item_at(position, @jobs[position])
}

pub fn Queue.send_at(edit self, position: Size, sheet: SentSheet) { @jobs[position].send(sheet) }

// Returns false if the job at this position has no such ticket.
fn Queue.settle_at(edit self, position: Size, ticket: Str, fate: Fate) -> Bool {
  @jobs[position].settle(ticket, fate)
}

// Returns false if there's no such job, or it has no such ticket.
pub fn Queue.settle_in(edit self, id: JobId, ticket: Str, fate: Fate) -> Bool {
  @position_of(id) is some(position) and @settle_at(position, ticket, fate)
}

pub fn Queue.set_reason_at(edit self, position: Size, reason: Reason?) {
  @jobs[position].reason = reason
}

// Whether the sheet with this ticket now has this mark, and all the rest of the queue is as it was.
pub spec fn Queue.is_cut_from(self, was: Queue, ticket: Str, cut: Cut) -> Bool {
  @last_id == was.last_id
    and @jobs.size == was.jobs.size
    and every position, job in was.jobs { @jobs[position].is_cut_from(job, ticket, cut) }
}

pub fn Queue.mark_cut(edit self, ticket: Str, cut: Cut) {
  claim @is_cut_from(old self, ticket, cut)

  for position in 0..@jobs.size { @jobs[position].mark_cut(ticket, cut) }
}

pub fn Queue.is_cut_short(self, ticket: Str) -> Bool {
  @jobs.any(job => job.unconfirmed.any(sheet => sheet.ticket == ticket and sheet.cut is not none))
}

// Whether one job has had this ticket settled, and all the rest of the queue is as it was.
pub spec fn Queue.is_settled_from(self, was: Queue, ticket: Str, fate: Fate) -> Bool {
  @last_id == was.last_id and @jobs.size == was.jobs.size and any position in 0..@jobs.size {
    @jobs[position].is_settled_from(was.jobs[position], ticket, fate)
      and @jobs == was.jobs.with_item_at(position, @jobs[position])
  }
}

// Returns false if no job has an unconfirmed sheet with this ticket.
pub fn Queue.settle(edit self, ticket: Str, fate: Fate) -> Bool {
  claim result == any job in old @jobs { job.has_ticket(ticket) }
  claim if result { @is_settled_from(old self, ticket, fate) } else { self == old self }

  for position in 0..@jobs.size {
    if @settle_at(position, ticket, fate) { return true }
  }

  false
}

// Whether this has the jobs that it had, and all that's changed is what these findings say.
pub spec fn Queue.is_updated_from(self, was: Queue, findings: Map<Text, Finding>) -> Bool {
  @last_id == was.last_id
    and @jobs.size == was.jobs.size
    and every position, job in was.jobs { @jobs[position].is_updated_from(job, findings) }
}

// Settles or marks whichever of these tickets it has.
pub fn Queue.update(edit self, findings: Map<Text, Finding>) {
  claim @is_updated_from(old self, findings)

  for position in 0..@jobs.size { @jobs[position].update(findings) }
}

// Returns false if there's no such job.
pub fn Queue.remove(edit self, id: JobId) -> Bool {
  claim result == (old @jobs).any(job => job.id == id)
  claim @jobs == (old @jobs).filter(job => job.id != id) and @last_id == old @last_id

  position = @position_of(id) else return false
  _ = @jobs.remove(position)
  true
}

// Whether this job's `rush` now has this value, and all the rest of the queue is as it was.
pub spec fn Queue.is_rush_set_from(self, was: Queue, id: JobId, rush: Bool) -> Bool {
  @last_id == was.last_id and @jobs.size == was.jobs.size and every position, job in was.jobs {
    @jobs[position] == if job.id == id { Job { ..job, rush } } else { job }
  }
}

// Returns false if there's no such job.
pub fn Queue.set_rush(edit self, id: JobId, rush: Bool) -> Bool {
  claim result == (old @jobs).any(job => job.id == id)
  claim @is_rush_set_from(old self, id, rush)

  position = @position_of(id) else return false
  @jobs[position].rush = rush
  true
}

// Whether this job now orders this many sheets, and all the rest of the queue is as it was.
pub spec fn Queue.is_resized_from(self, was: Queue, id: JobId, sheets: SheetCount) -> Bool {
  @last_id == was.last_id and @jobs.size == was.jobs.size and every position, job in was.jobs {
    if job.id == id { @jobs[position].is_resized_from(job, sheets) } else { @jobs[position] == job }
  }
}

pub fn Queue.resize_at(edit self, position: Size, sheets: SheetCount) {
  require position < @jobs.size and sheets >= @jobs[position].sheets_used()
  claim @is_resized_from(old self, (old @jobs)[position].id, sheets)

  @jobs[position].resize(sheets)
}

// Whether commands could have made this queue from that one. If not, it has been replaced.
pub fn Queue.could_follow(self, was: Queue, awaited: Set<Text>) -> Bool {
  claim result
    == (@last_id >= was.last_id and every job in @jobs {
      job.id > was.last_id
        or any earlier in was.jobs { earlier.id == job.id and job.could_follow(earlier, awaited) }
    })

  var positions = Map<JobId, Size>()
  for position, job in was.jobs {
    invariant every id: JobId {
      positions.get(id) == was.jobs[..position].find_where(earlier => earlier.id == id)
    }

    positions[job.id] = position
  }

  @last_id >= was.last_id and @jobs.all(job => {
    job.id > was.last_id
      or (positions.get(job.id) is some(position) and job.could_follow(was.jobs[position], awaited))
  })
}

pub fn Queue.without_finished_jobs(self) -> Queue {
  // A job leaves the queue when all of its sheets are plotted, and no sooner.
  claim result.jobs == @jobs.filter(job => job.plotted < job.ordered)
  claim result.last_id == @last_id

  Queue { last_id: @last_id, jobs: @jobs.filter(job => not job.is_finished()) }
}
