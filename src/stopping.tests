// The two stages of a stop: finishing the jobs under way, and finishing the current sheets.
import server/scenarios { set_disk_fault, start_command, wait }
import ./fake_studio { Conduct, Machine, Studio, Workshop }
import ./scenes {
  Seconds, add_job, check_accounts, drain_with_asks_dropped, listed, run_drain, saved_queue,
  start_drain, three_kits, with_queue,
}

with scenarios, Studio = Workshop {}

test "one interrupt lets the jobs under way finish, and starts no more" {
  with_queue(three_kits, () => {
    process = start_drain()
    wait(5s)
    process.signal(:int)
    expect process.wait_for_exit(36s) == 1
    expect listed() == "job 3 frog 150x150: 2 of 2 to plot\n"
    expect Studio.scored("dragon") == 4
      and Studio.scored("crane") == 3
      and Studio.scored("frog") == 0
  })
}

test "a job under way finishes even if its plotter gives out after the interrupt" {
  with_queue(three_kits, () => {
    Studio.plan(:small, [:normal, :jam, :jam, :jam])
    process = start_drain()
    wait(5s)
    process.signal(:int)
    expect process.wait_for_exit(2m) == 1
    expect listed() == "job 3 frog 150x150: 2 of 2 to plot\n"
    expect Studio.scored_on(:small) == ["crane"] and Studio.scored("crane") == 3
  })
}

test "after an interrupt, a plotter answers for an earlier run's sheet before it gets another" {
  with_queue([("dragon", 300, 1)], () => {
    (conduct, exit_code, left) = each(
      (Conduct.lose_reply, 0, "the queue is empty\n"),
      (Conduct.lose_request, 1, "job 1 dragon 300x300: 1 of 1 to plot\n"),
    )
    Studio.plan(:large, [conduct])
    expect drain_with_asks_dropped().exit_code == 1
    add_job("crane", 150, 4)

    // The large plotter greets just after the interrupt, when only the cranes are under way.
    Studio.set_greeting_delay(:large, 2s)
    process = start_drain()
    wait(1s)
    process.signal(:int)
    expect process.wait_for_exit(1m) == exit_code and listed() == left
    expect Studio.scored_on(:large).has("crane") and Studio.scored("crane") == 4
  })
}

test "a second interrupt stops each plotter after its current sheet, and the next run does the rest" {
  with_queue(three_kits, () => {
    process = start_drain()
    wait(5s)
    process.signal(:int)
    wait(10s)
    process.signal(:int)

    // SIGTERM then changes nothing.
    for _ in 0..each(0, 2) {
      wait(100ms)
      process.signal(:term)
    }

    expect process.wait_for_exit(6s) == 1
    expect listed() == """
      job 1 dragon 300x300: 2 of 4 to plot
      job 2 crane 150x150: 1 of 3 to plot
      job 3 frog 150x150: 2 of 2 to plot

      """
    expect Studio.scored("dragon") == 2 and Studio.scored("crane") == 2

    expect run_drain().exit_code == 0
    for (name, _, sheets) in three_kits { expect Studio.scored(name) == sheets }
  })
}

test "SIGTERM and SIGHUP stop after the current sheet, even if its confirmation is lost" {
  with_queue([("dragon", 300, 3)], () => {
    (conduct, left) = each((Conduct.normal, 2), (Conduct.lose_reply, 2), (Conduct.lose_request, 3))
    Studio.plan(:large, [conduct])
    process = start_drain()
    wait(5s)
    process.signal(each(:term, :hup))
    expect process.wait_for_exit(31s) == 1
    expect listed() == "job 1 dragon 300x300: {left} of 3 to plot\n"
    expect Studio.attempts_on(:large) == 1
  })
}

test "an interrupt doesn't wait for a silent plotter that has no job under way" {
  with_queue([("dragon", 300, 1)], () => {
    Studio.set_mute(:large, true)
    process = start_drain()
    wait(each(5s, 32s))  // It's waiting for the greeting, or pausing before a retry.
    process.signal(:int)
    expect process.wait_for_exit(1s) == 1
    expect listed() == "job 1 dragon 300x300: 1 of 1 to plot\n"
  })
}

test "an interrupt during the save before a job's first sheet keeps that job from starting" {
  with_queue([("dragon", 300, 1)], () => {
    set_disk_fault(:slow(2s))
    process = start_drain()
    wait(1s)
    process.signal(:int)
    expect process.wait_for_exit(5m) == 1
    expect process.stderr().contains("didn't plot a sheet")
    expect listed() == "job 1 dragon 300x300: 1 of 1 to plot\n" and Studio.scored("dragon") == 0
  })
}

// Each delay is the time before another interrupt, in quarters of a second. What the plotters were
// sent is compared with what each stage of the stop allows.
fn drain_with_interrupts(delays: [u8], retries: Int) {
  earlier = Studio.jobs_sent().size
  process = start_command("drain --timeout 30s --retries {retries}")
  wait(100ms)
  var sent_by_interrupt = List<List<Text>>()
  for delay in delays {
    wait(250ms * Int(delay))
    if process.exit_code() is none { process.signal(:int) }
    wait(10ms)  // A sheet may be on its way.
    sent_by_interrupt.push(Studio.jobs_sent()[earlier..])
  }

  exit_code = process.wait_for_exit(1h)
  left = saved_queue().jobs
  expect exit_code == if left.is_empty() { 0 } else { 1 }

  sent = Studio.jobs_sent()[earlier..]
  if sent_by_interrupt.get(0) is some(under_way) { expect sent.all(job => under_way.has(job)) }
  if sent_by_interrupt.get(1) is some(last_sheets) {
    expect sent == last_sheets
  } else {
    owed = left.filter(job => delays.is_empty() or sent.has(job.name))
    expect owed.all(job => job.waiting == 0 or job.reason is not none)
  }
}

type LongPlan = List<Conduct> where it.size <= 5
type Delays = List<u8> where it.size <= 3

test "whatever the plotters do and whenever it's interrupted, the queue agrees with their records" (
  small: LongPlan,
  large: LongPlan,
  delays: Delays,
) {
  set_time_limit(120s)
  with_queue(three_kits, () => {
    Studio.plan(:small, small)
    Studio.plan(:large, large)
    drain_with_interrupts(delays, retries: 2)
    check_accounts(three_kits)
  })
}

test "a drain that follows a killed one keeps the same rules, however slowly the plotters greet" (
  plans: [LongPlan; 2],
  greetings: [Seconds; 2],
  killed_after: Seconds,
  delays: Delays,
) {
  set_time_limit(120s)
  with_queue(three_kits, () => {
    for machine in Machine.all { Studio.plan(machine, plans[Int(machine)]) }
    killed = start_drain()
    wait(500ms + 1s * killed_after)
    killed.signal(:kill)
    wait(100ms)
    check_accounts(three_kits)

    for machine in Machine.all {
      Studio.set_greeting_delay(machine, 1s * greetings[Int(machine)])
    }

    drain_with_interrupts(delays, retries: 2)
    check_accounts(three_kits)
  })
}

type Forthcoming = Conduct where it is not :die | :forget | :lose_track
type ForthcomingPlan = List<Forthcoming> where it.size <= 5

test "if the plotters answer in the end, only quitting leaves a sheet flagged" (
  small: ForthcomingPlan,
  large: ForthcomingPlan,
  delays: Delays,
) {
  set_time_limit(120s)
  with_queue(three_kits, () => {
    Studio.plan(:small, small)
    Studio.plan(:large, large)
    drain_with_interrupts(delays, retries: 5)
    for machine in Machine.all {
      expect listed().count("UNCONFIRMED on {machine.name}") <= if delays.size < 3 { 0 } else { 1 }
    }

    check_accounts(three_kits)
  })
}
