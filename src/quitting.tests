// The Ctrl-C that quits a drain without waiting for its plotters, and the signals that don't.
import unix
import server/scenarios { set_disk_fault, start_command, wait }
import ./fake_studio { Machine, Studio, Workshop }
import ./scenes {
  Seconds, check_accounts, finish_and_check, listed, saved_queue, send_signals, three_kits,
  with_queue,
}

with scenarios, Studio = Workshop {}

const offer_to_quit =
  "stopping each plotter after its current sheet; interrupt again to quit and flag those sheets\n"

test "a third Ctrl-C, or one after SIGTERM or SIGHUP, quits and leaves the sheet for the next run" {
  with_queue([("crane", 300, 3)], () => {
    Studio.plan(:large, [:lose_reply])
    process = start_command("drain --retries {each(0, 3)}")
    wait(5s)
    earlier: List<unix.SignalKind> = each([:int, :int], [:term], [:hup], [:int, :term])
    send_signals(process, earlier)
    expect process.wait_for_exit(1m) is none and process.stderr().ends_with(offer_to_quit)

    process.signal(:int)
    expect process.wait_for_exit(100ms) == 1 and not process.stderr().contains("large:")
    ticket = saved_queue().jobs[0].unconfirmed[0].ticket
    expect process.stdout()
      == "job 1 crane 300x300: 2 of 3 to plot\n  and 1 UNCONFIRMED on large, ticket {ticket}\n"

    finish_and_check([("crane", 300, 3)])
    expect Studio.attempts_on(:large) == 3
  })
}

test "SIGTERM and SIGHUP never quit, however many come" {
  with_queue([("crane", 300, 3)], () => {
    process = start_command("drain")
    wait(5s)
    send_signals(process, List.filled(3, each(unix.SignalKind.term, :hup)))
    expect process.wait_for_exit(4s) is none and process.wait_for_exit(2s) == 1
    expect process.stdout() == "job 1 crane 300x300: 2 of 3 to plot\n"
  })
}

test "quitting doesn't wait for a pause, a greeting or the answer to an ASK" {
  with_queue([("crane", 300, 3)], () => {
    // The sheet times out at 15s. The pause lasts until 20s, the greeting 25s and the ASK 35s.
    Studio.plan(:large, [:slow])
    Studio.set_greeting_delay(:large, 5s)
    process = start_command("drain --timeout 10s --retries 1")
    wait(each(17s, 22s, 27s))
    send_signals(process, [:int, :int])
    expect process.exit_code() is none

    process.signal(:int)
    expect process.wait_for_exit(100ms) == 1 and process.stderr().count("large:") == 1
    expect listed().count("UNCONFIRMED") == 1 and not listed().contains("held")
    finish_and_check([("crane", 300, 3)])
  })
}

test "quitting during a save keeps the answer that was read, and puts back a sheet that wasn't sent" {
  with_queue([("crane", 300, 3)], () => {
    // The first sheet is reserved at 2s, and confirmed at 12s.
    Studio.set_greeting_delay(:large, 2s)
    (delay, left) = each((1s, 3), (11s, 2))
    process = start_command("drain --retries 0")
    wait(delay)
    set_disk_fault(:slow(2s))
    wait(2s)
    send_signals(process, [:int, :int, :int])
    expect process.wait_for_exit(1m) == 1 and process.stderr().contains("quitting")
    expect listed() == "job 1 crane 300x300: {left} of 3 to plot\n"
    expect Studio.attempts_on(:large) == 3 - left
  })
}

test "a failed save doesn't count as an interrupt, so it still takes three to quit" {
  with_queue([("dragon", 300, 2), ("crane", 150, 2)], () => {
    Studio.plan(:large, [:slow])
    process = start_command("drain")
    wait(5s)
    set_disk_fault(:full)
    wait(10s)
    set_disk_fault(:ok)

    send_signals(process, [:int])
    expect process.stderr().ends_with("stopping each plotter after its current sheet\n")
    send_signals(process, [:int])
    expect process.wait_for_exit(5s) is none and process.stderr().ends_with(offer_to_quit)
    send_signals(process, [:int])
    expect process.exit_code() == 1 and listed().count("UNCONFIRMED") == 1
    expect listed().ends_with("job 2 crane 150x150: 1 of 2 to plot\n")
  })
}

table Stop | signal: unix.SignalKind {
  ctrl_c   | :int
  term     | :term
  hang_up  | :hup
}

type Stops = List<Stop> where 1 <= it.size <= 5

test "whatever signals come, just the right ones quit, and they flag just the unanswered sheets" (
  stops: Stops,
  delay: Seconds,
) {
  set_time_limit(120s)
  with_queue(three_kits, () => {
    process = start_command("drain --retries 0")
    wait(200ms + 1s * delay)  // Both plotters are then busy until the last signal has come.
    send_signals(process, stops.map(stop => stop.signal))

    earlier = stops[..stops.find_last_where(stop => stop is :ctrl_c) else 0]
    quits = earlier.size >= 2 or earlier.any(stop => stop is not :ctrl_c)
    expect (process.exit_code() is not none) == quits
    expect process.wait_for_exit(if stops == [:ctrl_c] { 40s } else { 10s }) == 1
    expect process.stdout() == listed() and not listed().contains("held")
    expect listed().count("UNCONFIRMED") == if quits { 2 } else { 0 }
    check_accounts(three_kits)
    finish_and_check(three_kits)
  })
}

test "however near to its sending a drain quits, a sheet is flagged just if it was sent" {
  with_queue([("crane", 150, 2)], () => {
    for machine in Machine.all { Studio.set_greeting_delay(machine, 1s) }
    process = start_command("drain --retries 0")
    wait(1s + 100us * each(0..80))
    process.signal(:term)
    process.signal(:int)
    expect process.wait_for_exit(100ms) == 1
    wait(1s)
    expect listed().count("UNCONFIRMED") == Studio.jobs_sent().size
      and not listed().contains("held")
    finish_and_check([("crane", 150, 2)])
  })
}
