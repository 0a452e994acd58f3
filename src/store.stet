// The queue's folder, which holds queue.json and a copy of each job's pattern.
import error
import io
import json
import ./jobs { JobId, Queue }

// This is long enough for another quick command to end, though not for a drain.
const lock_wait = 2s

// The right to change a queue. Only one process has it at a time, until it drops this or dies.
pub type Store { folder: Path, lock: io.Lock }

pub fn Store.open(folder: Path) -> Store {
  lock = io.lock("{folder}/", lock_wait) catch io.Error { reason: :busy, .. } {
    fail error.other("the queue is in use by another crease command")
  }

  Store { folder, lock }
}

pub fn Store.open_or_create(folder: Path) -> Store {
  io.make_folders(folder)
  Store.open(folder)
}

// Reading needs no lock, since a save replaces the whole file at once.
pub fn read_queue(folder: Path) -> Queue {
  file = queue_file(folder)
  queue = json.decode_saved<Queue>(io.read(file)) catch json.Error(problem) {
    fail error.other("{file.display()} is damaged: {problem}")
  }

  if queue.repeated_ticket() is some(ticket) {
    fail error.other("{file.display()} is damaged: two sheets have ticket {ticket}")
  }

  queue
}

pub fn Store.load(self) -> Queue { read_queue(@folder) }

pub fn Store.load_or_empty(self) -> Queue {
  // A queue that's there but can't be read is never taken for an empty one.
  claim if succeeds {
    read_queue returned result or read_queue failed io.Error { reason: :missing, .. }
  }

  @load() catch io.Error { reason: :missing, .. } { Queue() }
}

pub fn Store.save(self, queue: Queue) {
  // It only succeeds once this very queue has been written, to outlast a power cut.
  claim if succeeds {
    any io.save(file, contents, durable) returned _ {
      durable and identical(file, queue_file(@folder)) and contents == file_text(queue).bytes
    }
  }

  io.save(queue_file(@folder), file_text(queue))
}

fn file_text(queue: Queue) -> Text {
  json.pretty(json.encode(queue.without_finished_jobs())) + "\n"
}

pub fn Store.save_and_tidy(self, queue: Queue) {
  // A pattern is only deleted after the save, and never that of a job that has a sheet left.
  claim before Store.remove_pattern(_, id) {
    Store.save(_, queue) returned _
      and every job in queue.jobs { job.id != id or job.is_finished() }
  }

  claim never uses io.remove except [Store.remove_pattern]

  @save(queue)
  needed = Set.of(queue.without_finished_jobs().jobs.map(job => job.id))
  @remove_patterns_except(needed) catch e { io.print_error("can't delete an old pattern: {e}") }
}

fn Store.remove_patterns_except(self, needed: Set<JobId>) {
  for name in io.list_names(@folder) {
    if job_of_pattern(name) is some(job) and not needed.has(job) { @remove_pattern(job) }
  }
}

fn Store.remove_pattern(self, job: JobId) { io.remove(@pattern_file(job), durable: false) }

pub fn Store.save_pattern(self, job: JobId, pattern: [u8]) { io.save(@pattern_file(job), pattern) }

pub fn Store.read_pattern(self, job: JobId) -> List<u8> { read_pattern(@pattern_file(job)) }

// A plotter would confirm an empty pattern, and the kit would get a blank sheet.
pub fn read_pattern(file: Path) -> List<u8> {
  claim if succeeds { not result.is_empty() }

  pattern = io.read(file)
  if pattern.is_empty() { fail error.other("{file.display()} is empty") }
  pattern
}

fn queue_file(folder: Path) -> Path { "{folder}/queue.json" }

fn Store.pattern_file(self, job: JobId) -> Path { "{@folder}/job-{job}.pattern" }

fn job_of_pattern(file_name: Str) -> JobId? {
  digits = try (try file_name.strip_prefix("job-")).strip_suffix(".pattern")
  JobId.of(try digits.parse_digits(10))
}
