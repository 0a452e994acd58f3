// Decides which plotter gets which sheet during one drain. It uses no ports, and it knows plotters
// and jobs by their positions, which don't change while it lives.
import ./jobs { Fate, Job, JobId, Queue, Reason, SentSheet, Word }
import ./paper { Paper }

// A plotter, and what this drain has learned about it.
pub data Station { name: Word, largest_paper: Paper }

// One attempt at one sheet.
pub data Sheet { plotter: Size, position: Size, job: JobId, name: Word, paper: Paper, ticket: Word }

pub type Dispatcher { queue: Queue, stations: List<Station> }

pub fn Dispatcher.new(queue: Queue, stations: List<Station>) -> Dispatcher {
  Dispatcher { queue, stations }
}

fn Dispatcher.may_plot(self, plotter: Size, position: Size) -> Bool {
  @queue.jobs[position].paper.fits_within(@stations[plotter].largest_paper)
}

// Returns the position of the oldest job that has a sheet for this plotter.
fn Dispatcher.next_job(self, plotter: Size) -> Size? {
  for position, job in @queue.jobs {
    if job.waiting > 0 and @may_plot(plotter, position) { return position }
  }

  none
}

// Sets the plotter's next sheet aside as unconfirmed, so that no other plotter can have it.
pub fn Dispatcher.reserve(edit self, plotter: Size, ticket: Word) -> Sheet? {
  position = try @next_job(plotter)
  @queue.jobs[position].send(SentSheet { ticket, plotter: @stations[plotter].name })
  @sheet(plotter, position, ticket)
}

fn Dispatcher.sheet(self, plotter: Size, position: Size, ticket: Word) -> Sheet {
  job = @queue.jobs[position]
  Sheet { plotter, position, job: job.id, name: job.name, paper: job.paper, ticket }
}

pub fn Dispatcher.settle(edit self, sheet: Sheet, fate: Fate) {
  if not @queue.jobs[sheet.position].settle(sheet.ticket, fate) {
    panic("only its own plotter's task settles a sheet, and only once")
  }
}

pub fn Dispatcher.has_work(self, plotter: Size) -> Bool { @next_job(plotter) is not none }

fn Dispatcher.reason_to_hold(self, job: Job) -> Reason? {
  if job.waiting == 0 { return none }
  if @stations.any(station => job.paper.fits_within(station.largest_paper)) { return none }
  :fits_no_plotter
}

// Returns the queue as it should be saved now.
pub fn Dispatcher.snapshot(self) -> Queue {
  var queue = copy @queue
  for edit job in queue.jobs { job.reason = @reason_to_hold(job) }
  queue
}
