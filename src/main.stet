// crease: keeps a queue of origami crease patterns, and shares it among plotters.
import cli
import error
import io
import settings
import system
import ./dispatch
import ./drain
import ./jobs { Fate, Job, JobId, SheetCount, Word }
import ./link
import ./listing
import ./paper { Paper }
import ./plotters
import ./saving
import ./store { Lease, Store }
import ./turn
import ./waits

// Sheets are only reserved, sent and accounted for by the functions whose claims say how.
claim never uses link.Link.plot except [turn.plot]
claim never uses turn.plot except [turn.take_turn]
claim never uses dispatch.Dispatcher.reserve except [turn.take_turn]
claim never uses dispatch.Dispatcher.note_answer except [turn.take_turn]
claim never uses dispatch.Dispatcher.renew except [turn.take_turn]
claim never uses dispatch.Dispatcher.follow except [saving.lock_and_follow]

// A folder's name may come to mean another folder, which this command hasn't locked. So the queue's
// files are only reached through the open folder. A name only opens that, or reads the user's
// input.
claim never uses files except [
  io.Folder.open_to_read,
  io.Folder.open_to_edit,
  io.make_folders,
  io.Folder.lock,
  io.Folder.open,
  io.Folder.open_to_write,
  io.File.close,
  io.File.lock,
  io.File.read_all,
  io.File.resize,
  io.File.write_at,
  io.Folder.exists,
  io.Folder.read,
  io.Folder.list_names,
  io.Folder.save,
  io.Folder.remove,
  store.read_new_pattern,
  plotters.read,
]

// An ordinary print replaces main's exit code if it's lost. cli only prints before a command runs.
claim never uses Stdout except [io.write_stdout, cli.read, cli.report]

// Keeps a queue of crease patterns, and shares it among plotters.
data Options {
  queue: cli.File?,  // the queue's folder (default: queue)
  command: Command,
}

type Command =
  | add(name: Word, pattern: cli.File, Order)  // put a job in the queue
  | list                                       // show the sheets that are left
  | drain(Drain)                               // plot the queue
  | settle(ticket: Word, fate: Fate)           // say what became of an unconfirmed sheet
  | remove(job: JobId)                         // cancel what's left of a job
  | sheets(job: JobId, n: SheetCount)          // make a job's order N sheets in all
  | rush(job: JobId)                           // put a job ahead of the ordinary ones
  | unrush(job: JobId)                         // make a rush job ordinary again

data Order {
  paper: Paper,        // the paper's size in millimeters, as in 150x150
  sheets: SheetCount,  // how many sheets to plot
  rush: Bool,          // put it ahead of the ordinary jobs
}

data Drain {
  plotters: cli.File?,    // the list of plotters (default: plotters.json)
  timeout: Timeout = 5m,  // how long a plotter may stay silent
  retries: Size = 3,      // how often to try a failing plotter again before leaving it out
  pause: Duration = 5s,   // how long to wait before each retry
}

type Timeout = Duration where it > 0s, "must be more than 0s"

Options is cli.Cli { queue as "--queue FOLDER", command as "COMMAND" }
Order is cli.Cli { paper as "--paper WxH" }
Drain is cli.Cli { plotters as "--plotters FILE" }

const exit_done: u8 = 0
const exit_sheets_left: u8 = 1
const exit_failed: u8 = 2

fn add(path: Path, name: Word, pattern_file: Path, order: Order) -> JobId {
  // No queued job's pattern is overwritten.
  claim before Store.save_pattern(_, id, _) {
    last Store.load returned was and every job in was.jobs { job.id != id }
  }

  // What's saved is the queue that was read, and then the new job, whose pattern is already there.
  claim before Store.save(_, saved) {
    last Store.load returned was
      and saved.last_id > was.last_id
      and any Store.save_pattern(_, id, bytes) returned _ {
        id == saved.last_id
          and saved.jobs
            == was.jobs
              + [Job(id, name, order.paper, order.sheets, jobs.checksum_of(bytes), order.rush)]
      }
  }

  claim succeeds == (Store.save returned _)

  pattern = store.read_new_pattern(pattern_file)
  io.make_folders(path)
  folder = io.Folder.open_to_edit(path)
  storage = Store.open_or_create(folder)
  var queue = storage.load()
  if Size.of(queue.last_id + 1) is none {
    fail error.other("the queue has no id left for another job")
  }

  id = queue.add(name, order.paper, order.sheets, jobs.checksum_of(pattern), order.rush)
  storage.save_pattern(id, pattern)  // This comes first, so that no saved job lacks its pattern.
  _ = storage.save(queue)
  id
}

// This comes after the queue is unlocked, since it may wait for a slow reader.
fn announce(id: JobId) {
  news = "added job {id}"
  io.write_stdout("{news}\n") catch _ { io.print_error(news) }
}

fn settle(path: Path, ticket: Word, fate: Fate) {
  claim before Store.save(_, saved) {
    last Store.load returned was and saved.is_settled_from(was, ticket, fate)
  }

  // A person never answers for a plotter that a drain is waiting for.
  claim before Store.save(_, _) {
    last waits.awaited_plotter(_, ticket) returned none
      and last waits.is_every_ticket_locked returned false
  }

  claim succeeds == (Store.save returned _)

  folder = io.Folder.open_to_edit(path)
  storage = Store.open(folder)
  waits.check_may_settle(storage, ticket)
  var queue = storage.load()
  if not queue.settle(ticket, fate) { fail error.other("no unconfirmed sheet has ticket {ticket}") }
  storage.save_and_tidy(queue)
}

fn remove(path: Path, job: JobId) {
  claim before Store.save(_, saved) {
    last Store.load returned was
      and saved.last_id == was.last_id
      and saved.jobs == was.jobs.filter(other => other.id != job)
  }

  claim succeeds == (Store.save returned _)

  folder = io.Folder.open_to_edit(path)
  storage = Store.open(folder)
  var queue = storage.load()
  if not queue.remove(job) { fail no_such_job(job) }
  storage.save_and_tidy(queue)
}

fn set_sheets(path: Path, job: JobId, sheets: SheetCount) {
  claim before Store.save(_, saved) {
    last Store.load returned was and saved.is_resized_from(was, job, sheets)
  }

  // No sheet that's plotted, or may be, is forgotten or queued again, and none is ordered on top.
  claim before Store.save(_, saved) {
    last Store.load returned was and every position, before in was.jobs {
      saved.jobs[position].plotted == before.plotted
        and saved.jobs[position].unconfirmed == before.unconfirmed
        and (before.id != job
          or before.plotted + before.unconfirmed.size + saved.jobs[position].waiting == sheets)
    }
  }

  // It tries to save just when the job is queued, and the new order has room for those sheets.
  claim (Store.save called)
    == (last Store.load returned was and any queued in was.jobs {
      queued.id == job and queued.plotted + queued.unconfirmed.size <= sheets
    })

  claim succeeds == (Store.save returned _)

  folder = io.Folder.open_to_edit(path)
  storage = Store.open(folder)
  var queue = storage.load()
  position = queue.position_of(job) else fail no_such_job(job)
  if sheets < queue.jobs[position].sheets_used() { fail too_few(queue.jobs[position], sheets) }
  queue.resize_at(position, sheets)
  storage.save_and_tidy(queue)
}

fn too_few(job: Job, sheets: SheetCount) -> error.Error {
  if sheets < job.plotted {
    return error.other("job {job.id} already has {job.plotted} plotted")
  }

  error.other(
    "job {job.id} has {job.plotted} plotted and {job.unconfirmed.size} unconfirmed, so its order can't go below {job.sheets_used()} for now"
  )
}

fn set_rush(path: Path, job: JobId, rush: Bool) {
  claim before Store.save(_, saved) {
    last Store.load returned was and saved.is_rush_set_from(was, job, rush)
  }

  claim succeeds == (Store.save returned _)

  folder = io.Folder.open_to_edit(path)
  storage = Store.open(folder)
  var queue = storage.load()
  if not queue.set_rush(job, rush) { fail no_such_job(job) }
  _ = storage.save(queue)
}

fn no_such_job(job: JobId) -> error.Error { error.other("there's no job {job} in the queue") }

fn load_plotters() -> List<plotters.Plotter> {
  settings.load(() => {
    :drain(options) = cli.given<Options>().command else panic("only drain needs the plotters")
    plotters.read(if options.plotters is some(named) { named.path() } else { "plotters.json" })
  })
}

fn drain_queue(folder: Path, options: Drain) -> u8 {
  machines = load_plotters()
  patience = drain.Patience {
    timeout: options.timeout,
    retries: options.retries,
    pause: options.pause,
  }

  queue = drain.run(Lease.open(folder), machines, patience)
  io.write_stdout(listing.describe(queue))
  if queue.jobs.all(job => job.is_finished()) { exit_done } else { exit_sheets_left }
}

fn run(options: Options) -> u8 {
  folder: Path = if options.queue is some(named) { named.path() } else { "queue" }
  match options.command {
    :add(name, pattern, order) => announce(add(folder, name, pattern.path(), order))
    :list => io.write_stdout(listing.describe(store.read_queue(io.Folder.open_to_read(folder))))
    :drain(how) => return drain_queue(folder, how)
    :settle(ticket, fate) => settle(folder, ticket, fate)
    :remove(job) => remove(folder, job)
    :sheets(job, sheets) => set_sheets(folder, job, sheets)
    :rush(job) => set_rush(folder, job, true)
    :unrush(job) => set_rush(folder, job, false)
  }

  exit_done
}

fn main() -> u8 {
  // A script may retry a command that fails, so one that has saved its change succeeds. Only a
  // drain, which is always safe to run again, has more to report.
  claim if Store.save returned _ and drain.run never called { result == 0 }

  options = cli.read<Options>("crease") catch e { return cli.report(e) }
  run(options) catch e {
    io.report(exit_failed, "crease: {system.unquoted_line("{e}")}")
  }
}
