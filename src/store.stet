// The queue's folder, which holds queue.json and a copy of each job's pattern.
import error
import io
import json
import ./jobs { JobId, Queue }

// This is long enough for another command's change, or one of a drain's saves.
const lock_wait = 2s

const queue_file = "queue.json"

// This is locked for as long as a drain lives. It's never deleted, or two could lock different
// files.
const drain_lock = "drain.lock"

// Whoever is next for the queue's lock holds this one. Locks aren't given in order, so without it a
// busy drain would take the queue back after each save, before a waiting command had tried again.
const next_lock = "next.lock"

// waits.stet says when a drain locks this. It's opened in advance, as the disk has failed by then.
pub const settle_lock = "settle.lock"

pub data InUse {}

pub InUse is Shown {
  fn text(self) -> LogLine { "the queue is in use by another crease command" }
}

// The right to change a queue. Only one process has it at a time, until it drops this or dies.
// It has the folder open, and so keeps to the one that it locked, even if that's moved or
// deleted.
pub type Store { pub readonly folder: read io.Folder, lock: io.Lock }

pub fn Store.open(folder: io.Folder) -> Store {
  deadline = Clock.monotonic() + lock_wait
  lock = {
    _next = wait_to_be_next(folder)
    folder.lock(max(deadline - Clock.monotonic(), 0s))
  } catch io.Error { reason: :busy, .. } {
    fail InUse {}
  }

  Store { folder, lock }
}

// Returns none if the queue has never been drained.
fn wait_to_be_next(folder: io.Folder) -> io.File? {
  next = folder.open(next_lock) catch io.Error { reason: :missing, .. } { return none }
  next.lock(lock_wait)
  next
}

// The right to drain a queue, which only one process has at a time. It keeps no other command out,
// so a drain takes a Store for each of its saves.
pub type Lease { folder: io.Folder, lock: io.File, pub readonly settle_lock: io.File }

pub fn Lease.open(path: Path) -> Lease {
  folder = io.Folder.open_to_edit(path)
  storage = Store.open(folder)  // An older crease's drain holds this lock throughout.
  _ = folder.open(queue_file)   // No lock file is left in a folder that isn't a queue.
  lock = folder.open_to_write(drain_lock, durable: false)
  folder.open_to_write(next_lock, durable: false).close()
  settling = folder.open_to_write(settle_lock, durable: false)
  _ = take storage

  take_lock(lock)
  Lease { folder, lock, settle_lock: settling }
}

pub fn Lease.lock_queue(self) -> Store { Store.open(@folder) }

pub fn Lease.open_lock_file(self, name: Str) -> io.File {
  @folder.open_to_write(name, durable: false)
}

// The lock lasts until the file is dropped, or the process dies.
pub fn take_lock(file: io.File) {
  file.lock(lock_wait) catch io.Error { reason: :busy, .. } { fail InUse {} }
}

pub fn Store.open_or_create(folder: io.Folder) -> Store {
  // A queue that's there is never replaced by an empty one, even if it can't be read.
  claim before io.Folder.save(_, file, _, _, _) {
    file == queue_file and io.Folder.exists(_, queue_file) returned false
  }

  storage = Store.open(folder)
  if not storage.folder.exists(queue_file) { storage.begin_queue() }
  storage
}

// An empty queue is saved before any pattern is. So a pattern with no queue.json is someone else's,
// or belongs to a queue that was put aside, and a new queue would overwrite or delete it.
fn Store.begin_queue(self) {
  for name in @folder.list_names() {
    if job_of_pattern(name) is not none {
      fail error.other("won't begin a queue in a folder that has {name} but no queue.json")
    }
  }

  @folder.save(queue_file, file_text(Queue()))
}

// Reading needs no lock, since a save replaces the whole file at once.
pub fn read_queue(folder: io.Folder) -> Queue { parse_queue(folder, folder.read(queue_file)) }

// A drain only parses the text if it's changed, since that takes much longer than reading it.
pub fn Lease.read_text(self) -> List<u8> { @folder.read(queue_file) }

pub fn Lease.parse(self, text: [u8]) -> Queue { parse_queue(@folder, text) }

fn parse_queue(folder: io.Folder, text: [u8]) -> Queue {
  file = folder.name_of(queue_file)
  queue = json.decode_saved<Queue>(text) catch json.Error(problem) {
    fail error.other("{file} is damaged: {problem}")
  }

  if queue.repeated_ticket() is some(ticket) {
    fail error.other("{file} is damaged: two sheets have ticket {ticket}")
  }

  queue
}

pub fn Store.load(self) -> Queue { read_queue(@folder) }

// Returns the text that it saved.
pub fn Store.save(self, queue: Queue) -> Text {
  // It only succeeds once this very queue has been written, to outlast a power cut.
  claim if succeeds {
    any io.Folder.save(folder, file, contents, _, durable) returned _ {
      durable
        and identical(folder, @folder)
        and file == queue_file
        and contents == file_text(queue).bytes
        and contents == result.bytes
    }
  }

  text = file_text(queue)
  @folder.save(queue_file, text)
  text
}

fn file_text(queue: Queue) -> Text {
  json.pretty(json.encode(queue.without_finished_jobs())) + "\n"
}

pub fn Store.save_and_tidy(self, queue: Queue) {
  // A pattern is only deleted after the save, and never that of a job that has a sheet left.
  claim before Store.remove_pattern(_, id) {
    Store.save(_, queue) returned _
      and every job in queue.jobs { job.id != id or job.is_finished() }
  }

  claim never uses io.Folder.remove except [Store.remove_pattern]

  _ = @save(queue)
  needed = Set.of(queue.without_finished_jobs().jobs.map(job => job.id))
  @remove_patterns_except(needed) catch e { io.print_error("can't delete an old pattern: {e}") }
}

fn Store.remove_patterns_except(self, needed: Set<JobId>) {
  for name in @folder.list_names() {
    if job_of_pattern(name) is some(job) and not needed.has(job) { @remove_pattern(job) }
  }
}

fn Store.remove_pattern(self, job: JobId) { @folder.remove(pattern_file(job), durable: false) }

pub fn Store.save_pattern(self, job: JobId, pattern: [u8]) {
  @folder.save(pattern_file(job), pattern)
}

pub fn Lease.read_pattern(self, job: JobId, checksum: Text?) -> List<u8> {
  claim if succeeds { not result.is_empty() }
  claim if succeeds { checksum is none or checksum == jobs.checksum_of(result) }

  file = pattern_file(job)
  pattern = @folder.read(file)
  refuse_empty(pattern, @folder.name_of(file))
  if checksum is some(added) and added != jobs.checksum_of(pattern) {
    fail error.other("{@folder.name_of(file)} has changed since it was added")
  }

  pattern
}

// Reads the user's own file, for a job that's being added.
pub fn read_new_pattern(file: Path) -> List<u8> {
  claim if succeeds { not result.is_empty() }

  pattern = io.read(file)
  refuse_empty(pattern, file.display())
  pattern
}

// A plotter would confirm an empty pattern, and the kit would get a blank sheet.
fn refuse_empty(pattern: [u8], file: Str) {
  if pattern.is_empty() { fail error.other("{file} is empty") }
}

fn pattern_file(job: JobId) -> Text { "job-{job}.pattern" }

fn job_of_pattern(file_name: Str) -> JobId? {
  digits = try (try file_name.strip_prefix("job-")).strip_suffix(".pattern")
  JobId.of(try digits.parse_digits(10))
}
