// The queue's folder, which holds queue.json and a copy of each job's pattern.
import error
import io
import json
import ./jobs { JobId, Queue }

// This is long enough for another quick command to end, though not for a drain.
const lock_wait = 2s

const queue_file = "queue.json"

// The right to change a queue. Only one process has it at a time, until it drops this or dies.
// It holds the folder open, and so keeps to the one that it locked, even if that's moved or
// deleted.
pub type Store { folder: io.Folder, lock: io.Lock }

pub fn Store.open(path: Path) -> Store {
  folder = io.Folder.open_to_edit(path)
  lock = folder.lock(lock_wait) catch io.Error { reason: :busy, .. } {
    fail error.other("the queue is in use by another crease command")
  }

  Store { folder, lock }
}

pub fn Store.open_or_create(path: Path) -> Store {
  // A queue that's there is never replaced by an empty one, even if it can't be read.
  claim before io.Folder.save(_, file, _, _, _) {
    file == queue_file and io.Folder.exists(_, queue_file) returned false
  }

  io.make_folders(path)
  storage = Store.open(path)
  if not storage.folder.exists(queue_file) { storage.begin_queue() }
  storage
}

// An empty queue is saved before any pattern is. So a pattern with no queue.json is someone else's,
// or belongs to a queue that was put aside, and a new queue would overwrite or delete it.
fn Store.begin_queue(self) {
  for name in @folder.list_names() {
    if job_of_pattern(name) is not none {
      fail error.other("won't begin a queue in a folder that has {name} but no queue.json")
    }
  }

  @folder.save(queue_file, file_text(Queue()))
}

// Reading needs no lock, since a save replaces the whole file at once.
pub fn read_queue(folder: io.Folder) -> Queue {
  file = folder.name_of(queue_file)
  queue = json.decode_saved<Queue>(folder.read(queue_file)) catch json.Error(problem) {
    fail error.other("{file} is damaged: {problem}")
  }

  if queue.repeated_ticket() is some(ticket) {
    fail error.other("{file} is damaged: two sheets have ticket {ticket}")
  }

  queue
}

pub fn Store.load(self) -> Queue { read_queue(@folder) }

pub fn Store.save(self, queue: Queue) {
  // It only succeeds once this very queue has been written, to outlast a power cut.
  claim if succeeds {
    any io.Folder.save(folder, file, contents, _, durable) returned _ {
      durable
        and identical(folder, @folder)
        and file == queue_file
        and contents == file_text(queue).bytes
    }
  }

  @folder.save(queue_file, file_text(queue))
}

fn file_text(queue: Queue) -> Text {
  json.pretty(json.encode(queue.without_finished_jobs())) + "\n"
}

pub fn Store.save_and_tidy(self, queue: Queue) {
  // A pattern is only deleted after the save, and never that of a job that has a sheet left.
  claim before Store.remove_pattern(_, id) {
    Store.save(_, queue) returned _
      and every job in queue.jobs { job.id != id or job.is_finished() }
  }

  claim never uses io.Folder.remove except [Store.remove_pattern]

  @save(queue)
  needed = Set.of(queue.without_finished_jobs().jobs.map(job => job.id))
  @remove_patterns_except(needed) catch e { io.print_error("can't delete an old pattern: {e}") }
}

fn Store.remove_patterns_except(self, needed: Set<JobId>) {
  for name in @folder.list_names() {
    if job_of_pattern(name) is some(job) and not needed.has(job) { @remove_pattern(job) }
  }
}

fn Store.remove_pattern(self, job: JobId) { @folder.remove(pattern_file(job), durable: false) }

pub fn Store.save_pattern(self, job: JobId, pattern: [u8]) {
  @folder.save(pattern_file(job), pattern)
}

pub fn Store.read_pattern(self, job: JobId, checksum: Text?) -> List<u8> {
  claim if succeeds { not result.is_empty() }
  claim if succeeds { checksum is none or checksum == jobs.checksum_of(result) }

  file = pattern_file(job)
  pattern = @folder.read(file)
  refuse_empty(pattern, @folder.name_of(file))
  if checksum is some(added) and added != jobs.checksum_of(pattern) {
    fail error.other("{@folder.name_of(file)} has changed since it was added")
  }

  pattern
}

// Reads the user's own file, for a job that's being added.
pub fn read_new_pattern(file: Path) -> List<u8> {
  claim if succeeds { not result.is_empty() }

  pattern = io.read(file)
  refuse_empty(pattern, file.display())
  pattern
}

// A plotter would confirm an empty pattern, and the kit would get a blank sheet.
fn refuse_empty(pattern: [u8], file: Str) {
  if pattern.is_empty() { fail error.other("{file} is empty") }
}

fn pattern_file(job: JobId) -> Text { "job-{job}.pattern" }

fn job_of_pattern(file_name: Str) -> JobId? {
  digits = try (try file_name.strip_prefix("job-")).strip_suffix(".pattern")
  JobId.of(try digits.parse_digits(10))
}
