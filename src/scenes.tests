// Helpers for the tests that run crease on a simulated machine, against the plotters of
// fake_studio.tests. The tests themselves are in a file for each subject.
import json
import unix
import server/scenarios {
  CommandResult, HostProcess, read_file, run_command, start_command, wait, write_file,
}
import ./fake_studio { Studio }
import ./jobs { Queue }
import ./main

pub type Seconds = Int where 0 <= it <= 25
pub type FewSheets = Int where 1 <= it <= 3

pub const three_kits: [(Str, Int, Int)] = [("dragon", 300, 4), ("crane", 150, 3), ("frog", 150, 2)]

// Each order is a job's name, the side of its square paper, and its number of sheets.
pub fn with_queue(orders: [(Str, Int, Int)], scene: fn()) {
  scenarios.run(main.main, autostart: false, beside: fake_studio.serve, () => {
    write_file("plotters.json", fake_studio.plotters_file)
    for (name, side, sheets) in orders { add_job(name, side, sheets) }
    scene()
  })
}

// The job's paper is square. `add` has to print `id`, or without one, the queue's last id.
pub fn add_job(name: Str, side: Int, sheets: Int, is_rush: Bool = false, id: Int? = none) {
  write_file("pattern", fake_studio.pattern_of(name))
  command = "add {name} pattern --paper {side}x{side} --sheets {sheets}"
  added = run_command(if is_rush { "{command} --rush" } else { command })
  expect added == CommandResult { stdout: "added job {id else saved_queue().last_id}\n" }
}

// These are the options for a drain whose test has no need of others.
const usual_options = "--timeout 30s --retries 2"

pub fn start_drain() -> HostProcess { start_command("drain {usual_options}") }

pub fn run_drain(more_options: Str = "") -> CommandResult {
  run_command("drain {usual_options} {more_options}".trim())
}

// A sheet whose PLOT gets no answer is left flagged.
pub fn drain_with_asks_dropped() -> CommandResult {
  Studio.set_drops_questions(true)
  drained = run_command("drain --timeout 30s --retries 0")
  Studio.set_drops_questions(false)
  drained
}

pub fn send_signals(process: HostProcess, signals: [unix.SignalKind]) {
  for signal in signals {
    if process.exit_code() is none { process.signal(signal) }
    wait(100ms)
  }
}

pub fn listed() -> Text { run_command("list").stdout }

pub fn queue_text() -> Text {
  read_file("queue/queue.json") else panic("the queue was saved")
}

pub fn saved_queue() -> Queue { json.decode_saved<Queue>(queue_text()) }

// What the plotters really scored and what the queue has left add up to each order. A flagged sheet
// is looked up in the plotters' own records.
pub fn check_accounts(orders: [(Str, Int, Int)]) {
  queue = saved_queue()
  for (name, _, sheets) in orders {
    left = queue.jobs.filter(job => job.name == name).sum(job => {
      job.waiting + job.unconfirmed.count(sheet => not Studio.is_scored(sheet.ticket))
    })

    expect Studio.scored(name) + left == sheets
  }
}

pub fn finish_and_check(orders: [(Str, Int, Int)]) {
  expect run_command("drain --retries 20").exit_code == 0
  for (name, _, sheets) in orders { expect Studio.scored(name) == sheets }
}
