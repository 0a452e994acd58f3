// Drains, run on a simulated machine against the plotters of fake_studio.tests.
import json
import unix
import server/scenarios {
  CommandResult, HostProcess, read_file, run_command, set_disk_fault, start_command, wait,
  write_file,
}
import ./fake_studio { Conduct, Machine, Studio, Workshop }
import ./jobs { Queue }
import ./main

with scenarios, Studio = Workshop {}

// These are the options for a drain whose test has no need of others.
const usual_options = "--timeout 30s --retries 2"

pub fn start_drain() -> HostProcess { start_command("drain {usual_options}") }

pub fn run_drain(more_options: Str = "") -> CommandResult {
  run_command("drain {usual_options} {more_options}".trim())
}

// The job's paper is square. It has to get the next id, or this one if it's given.
pub fn add_job(name: Str, side: Int, sheets: Int, is_rush: Bool = false, id: Int? = none) {
  write_file("pattern", fake_studio.pattern_of(name))
  command = "add {name} pattern --paper {side}x{side} --sheets {sheets}"
  added = run_command(if is_rush { "{command} --rush" } else { command })
  expect added == CommandResult { stdout: "added job {id else saved_queue().last_id}\n" }
}

// Each order is a job's name, the side of its square paper, and its number of sheets.
pub fn with_queue(orders: [(Str, Int, Int)], scene: fn()) {
  scenarios.run(main.main, autostart: false, beside: fake_studio.serve, () => {
    write_file("plotters.json", fake_studio.plotters_file)
    for (name, side, sheets) in orders { add_job(name, side, sheets) }
    scene()
  })
}

pub fn listed() -> Text { run_command("list").stdout }

// A sheet whose PLOT gets no answer is left flagged.
pub fn drain_with_asks_dropped() -> CommandResult {
  Studio.set_drops_questions(true)
  drained = run_command("drain --timeout 30s --retries 0")
  Studio.set_drops_questions(false)
  drained
}

pub const three_kits: [(Str, Int, Int)] = [("dragon", 300, 4), ("crane", 150, 3), ("frog", 150, 2)]

test "one interrupt lets the jobs under way finish, and starts no more" {
  with_queue(three_kits, () => {
    process = start_drain()
    wait(5s)
    process.signal(:int)
    expect process.wait_for_exit(36s) == 1
    expect listed() == "job 3 frog 150x150: 2 of 2 to plot\n"
    expect Studio.scored("dragon") == 4
      and Studio.scored("crane") == 3
      and Studio.scored("frog") == 0
  })
}

test "a job under way finishes even if its plotter gives out after the interrupt" {
  with_queue(three_kits, () => {
    Studio.plan(:small, [:normal, :jam, :jam, :jam])
    process = start_drain()
    wait(5s)
    process.signal(:int)
    expect process.wait_for_exit(2m) == 1
    expect listed() == "job 3 frog 150x150: 2 of 2 to plot\n"
    expect Studio.scored_on(:small) == ["crane"] and Studio.scored("crane") == 3
  })
}

test "after an interrupt, a plotter answers for an earlier run's sheet before it gets another" {
  with_queue([("dragon", 300, 1)], () => {
    (conduct, exit_code, left) = each(
      (Conduct.lose_reply, 0, "the queue is empty\n"),
      (Conduct.lose_request, 1, "job 1 dragon 300x300: 1 of 1 to plot\n"),
    )
    Studio.plan(:large, [conduct])
    expect drain_with_asks_dropped().exit_code == 1
    add_job("crane", 150, 4)

    // The large plotter greets just after the interrupt, when only the cranes are under way.
    Studio.set_greeting_delay(:large, 2s)
    process = start_drain()
    wait(1s)
    process.signal(:int)
    expect process.wait_for_exit(1m) == exit_code and listed() == left
    expect Studio.scored_on(:large).has("crane") and Studio.scored("crane") == 4
  })
}

test "a second interrupt stops each plotter after its current sheet, and the next run does the rest" {
  with_queue(three_kits, () => {
    process = start_drain()
    wait(5s)
    process.signal(:int)
    wait(10s)
    process.signal(:int)

    // SIGTERM then changes nothing.
    for _ in 0..each(0, 2) {
      wait(100ms)
      process.signal(:term)
    }

    expect process.wait_for_exit(6s) == 1
    expect listed() == """
      job 1 dragon 300x300: 2 of 4 to plot
      job 2 crane 150x150: 1 of 3 to plot
      job 3 frog 150x150: 2 of 2 to plot

      """
    expect Studio.scored("dragon") == 2 and Studio.scored("crane") == 2

    expect run_drain().exit_code == 0
    for (name, _, sheets) in three_kits { expect Studio.scored(name) == sheets }
  })
}

test "SIGTERM and SIGHUP stop after the current sheet, even if its confirmation is lost" {
  with_queue([("dragon", 300, 3)], () => {
    (conduct, left) = each((Conduct.normal, 2), (Conduct.lose_reply, 2), (Conduct.lose_request, 3))
    Studio.plan(:large, [conduct])
    process = start_drain()
    wait(5s)
    process.signal(each(:term, :hup))
    expect process.wait_for_exit(31s) == 1
    expect listed() == "job 1 dragon 300x300: {left} of 3 to plot\n"
    expect Studio.attempts_on(:large) == 1
  })
}

test "an interrupt doesn't wait for a silent plotter that has no job under way" {
  with_queue([("dragon", 300, 1)], () => {
    Studio.set_mute(:large, true)
    process = start_drain()
    wait(each(5s, 32s))  // It's waiting for the greeting, or pausing before a retry.
    process.signal(:int)
    expect process.wait_for_exit(1s) == 1
    expect listed() == "job 1 dragon 300x300: 1 of 1 to plot\n"
  })
}

test "an interrupt during the save before a job's first sheet keeps that job from starting" {
  with_queue([("dragon", 300, 1)], () => {
    set_disk_fault(:slow(2s))
    process = start_drain()
    wait(1s)
    process.signal(:int)
    expect process.wait_for_exit(5m) == 1
    expect process.stderr().contains("didn't plot a sheet")
    expect listed() == "job 1 dragon 300x300: 1 of 1 to plot\n" and Studio.scored("dragon") == 0
  })
}

const offer_to_quit =
  "stopping each plotter after its current sheet; interrupt again to quit and flag those sheets\n"

pub fn send_signals(process: HostProcess, signals: [unix.SignalKind]) {
  for signal in signals {
    if process.exit_code() is none { process.signal(signal) }
    wait(100ms)
  }
}

test "a third Ctrl-C, or one after SIGTERM or SIGHUP, quits and leaves the sheet for the next run" {
  with_queue([("crane", 300, 3)], () => {
    Studio.plan(:large, [:lose_reply])
    process = start_command("drain --retries {each(0, 3)}")
    wait(5s)
    earlier: List<unix.SignalKind> = each([:int, :int], [:term], [:hup], [:int, :term])
    send_signals(process, earlier)
    expect process.wait_for_exit(1m) is none and process.stderr().ends_with(offer_to_quit)

    process.signal(:int)
    expect process.wait_for_exit(100ms) == 1 and not process.stderr().contains("large:")
    ticket = saved_queue().jobs[0].unconfirmed[0].ticket
    expect process.stdout()
      == "job 1 crane 300x300: 2 of 3 to plot\n  and 1 UNCONFIRMED on large, ticket {ticket}\n"

    finish_and_check([("crane", 300, 3)])
    expect Studio.attempts_on(:large) == 3
  })
}

test "SIGTERM and SIGHUP never quit, however many come" {
  with_queue([("crane", 300, 3)], () => {
    process = start_command("drain")
    wait(5s)
    send_signals(process, List.filled(3, each(unix.SignalKind.term, :hup)))
    expect process.wait_for_exit(4s) is none and process.wait_for_exit(2s) == 1
    expect process.stdout() == "job 1 crane 300x300: 2 of 3 to plot\n"
  })
}

test "quitting doesn't wait for a pause, a greeting or the answer to an ASK" {
  with_queue([("crane", 300, 3)], () => {
    // The sheet times out at 15s. The pause lasts until 20s, the greeting 25s and the ASK 35s.
    Studio.plan(:large, [:slow])
    Studio.set_greeting_delay(:large, 5s)
    process = start_command("drain --timeout 10s --retries 1")
    wait(each(17s, 22s, 27s))
    send_signals(process, [:int, :int])
    expect process.exit_code() is none

    process.signal(:int)
    expect process.wait_for_exit(100ms) == 1 and process.stderr().count("large:") == 1
    expect listed().count("UNCONFIRMED") == 1 and not listed().contains("held")
    finish_and_check([("crane", 300, 3)])
  })
}

test "quitting during a save keeps the answer that was read, and puts back a sheet that wasn't sent" {
  with_queue([("crane", 300, 3)], () => {
    // The first sheet is reserved at 2s, and confirmed at 12s.
    Studio.set_greeting_delay(:large, 2s)
    (delay, left) = each((1s, 3), (11s, 2))
    process = start_command("drain --retries 0")
    wait(delay)
    set_disk_fault(:slow(2s))
    wait(2s)
    send_signals(process, [:int, :int, :int])
    expect process.wait_for_exit(1m) == 1 and process.stderr().contains("quitting")
    expect listed() == "job 1 crane 300x300: {left} of 3 to plot\n"
    expect Studio.attempts_on(:large) == 3 - left
  })
}

test "a failed save doesn't count as an interrupt, so it still takes three to quit" {
  with_queue([("dragon", 300, 2), ("crane", 150, 2)], () => {
    Studio.plan(:large, [:slow])
    process = start_command("drain")
    wait(5s)
    set_disk_fault(:full)
    wait(10s)
    set_disk_fault(:ok)

    send_signals(process, [:int])
    expect process.stderr().ends_with("stopping each plotter after its current sheet\n")
    send_signals(process, [:int])
    expect process.wait_for_exit(5s) is none and process.stderr().ends_with(offer_to_quit)
    send_signals(process, [:int])
    expect process.exit_code() == 1 and listed().count("UNCONFIRMED") == 1
    expect listed().ends_with("job 2 crane 150x150: 1 of 2 to plot\n")
  })
}

pub fn queue_text() -> Text {
  read_file("queue/queue.json") else panic("the queue was saved")
}

pub fn saved_queue() -> Queue { json.decode_saved<Queue>(queue_text()) }

// What the plotters really scored and what the queue has left add up to each order. A flagged sheet
// is looked up in the plotters' own records.
pub fn check_accounts(orders: [(Str, Int, Int)]) {
  queue = saved_queue()
  for (name, _, sheets) in orders {
    left = queue.jobs.filter(job => job.name == name).sum(job => {
      job.waiting + job.unconfirmed.count(sheet => not Studio.is_scored(sheet.ticket))
    })

    expect Studio.scored(name) + left == sheets
  }
}

pub fn finish_and_check(orders: [(Str, Int, Int)]) {
  expect run_command("drain --retries 20").exit_code == 0
  for (name, _, sheets) in orders { expect Studio.scored(name) == sheets }
}

// Each delay is the time before another interrupt, in quarters of a second. What the plotters were
// sent is compared with what each stage of the stop allows.
fn drain_with_interrupts(delays: [u8], retries: Int) {
  earlier = Studio.jobs_sent().size
  process = start_command("drain --timeout 30s --retries {retries}")
  wait(100ms)
  var sent_by_interrupt = List<List<Text>>()
  for delay in delays {
    wait(250ms * Int(delay))
    if process.exit_code() is none { process.signal(:int) }
    wait(10ms)  // A sheet may be on its way.
    sent_by_interrupt.push(Studio.jobs_sent()[earlier..])
  }

  exit_code = process.wait_for_exit(1h)
  left = saved_queue().jobs
  expect exit_code == if left.is_empty() { 0 } else { 1 }

  sent = Studio.jobs_sent()[earlier..]
  if sent_by_interrupt.get(0) is some(under_way) { expect sent.all(job => under_way.has(job)) }
  if sent_by_interrupt.get(1) is some(last_sheets) {
    expect sent == last_sheets
  } else {
    owed = left.filter(job => delays.is_empty() or sent.has(job.name))
    expect owed.all(job => job.waiting == 0 or job.reason is not none)
  }
}

type LongPlan = List<Conduct> where it.size <= 5
type Delays = List<u8> where it.size <= 3

test "whatever the plotters do and whenever it's interrupted, the queue agrees with their records" (
  small: LongPlan,
  large: LongPlan,
  delays: Delays,
) {
  set_time_limit(120s)
  with_queue(three_kits, () => {
    Studio.plan(:small, small)
    Studio.plan(:large, large)
    drain_with_interrupts(delays, retries: 2)
    check_accounts(three_kits)
  })
}

pub type Seconds = Int where 0 <= it <= 25
pub type FewSheets = Int where 1 <= it <= 3

test "a drain that follows a killed one keeps the same rules, however slowly the plotters greet" (
  plans: [LongPlan; 2],
  greetings: [Seconds; 2],
  killed_after: Seconds,
  delays: Delays,
) {
  set_time_limit(120s)
  with_queue(three_kits, () => {
    for machine in Machine.all { Studio.plan(machine, plans[Int(machine)]) }
    killed = start_drain()
    wait(500ms + 1s * killed_after)
    killed.signal(:kill)
    wait(100ms)
    check_accounts(three_kits)

    for machine in Machine.all {
      Studio.set_greeting_delay(machine, 1s * greetings[Int(machine)])
    }

    drain_with_interrupts(delays, retries: 2)
    check_accounts(three_kits)
  })
}

type Forthcoming = Conduct where it is not :die | :forget | :lose_track
type ForthcomingPlan = List<Forthcoming> where it.size <= 5

test "if the plotters answer in the end, only quitting leaves a sheet flagged" (
  small: ForthcomingPlan,
  large: ForthcomingPlan,
  delays: Delays,
) {
  set_time_limit(120s)
  with_queue(three_kits, () => {
    Studio.plan(:small, small)
    Studio.plan(:large, large)
    drain_with_interrupts(delays, retries: 5)
    for machine in Machine.all {
      expect listed().count("UNCONFIRMED on {machine.name}") <= if delays.size < 3 { 0 } else { 1 }
    }

    check_accounts(three_kits)
  })
}

table Stop | signal: unix.SignalKind {
  ctrl_c   | :int
  term     | :term
  hang_up  | :hup
}

type Stops = List<Stop> where 1 <= it.size <= 5

test "whatever signals come, just the right ones quit, and they flag just the unanswered sheets" (
  stops: Stops,
  delay: Seconds,
) {
  set_time_limit(120s)
  with_queue(three_kits, () => {
    process = start_command("drain --retries 0")
    wait(200ms + 1s * delay)  // Both plotters are then busy until the last signal has come.
    send_signals(process, stops.map(stop => stop.signal))

    earlier = stops[..stops.find_last_where(stop => stop is :ctrl_c) else 0]
    quits = earlier.size >= 2 or earlier.any(stop => stop is not :ctrl_c)
    expect (process.exit_code() is not none) == quits
    expect process.wait_for_exit(if stops == [:ctrl_c] { 40s } else { 10s }) == 1
    expect process.stdout() == listed() and not listed().contains("held")
    expect listed().count("UNCONFIRMED") == if quits { 2 } else { 0 }
    check_accounts(three_kits)
    finish_and_check(three_kits)
  })
}

test "however near to its sending a drain quits, a sheet is flagged just if it was sent" {
  with_queue([("crane", 150, 2)], () => {
    for machine in Machine.all { Studio.set_greeting_delay(machine, 1s) }
    process = start_command("drain --retries 0")
    wait(1s + 100us * each(0..80))
    process.signal(:term)
    process.signal(:int)
    expect process.wait_for_exit(100ms) == 1
    wait(1s)
    expect listed().count("UNCONFIRMED") == Studio.jobs_sent().size
      and not listed().contains("held")
    finish_and_check([("crane", 150, 2)])
  })
}
