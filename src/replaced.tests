// A queue.json that's replaced during a drain. Only the large plotter takes 300x300 paper, and a
// sheet takes 10s.
import server/scenarios {
  HostProcess, remove_file, run_command, set_disk_fault, start_command, wait, write_file,
}
import ./fake_studio { Conduct, Machine, Studio, Workshop }
import ./scenes {
  add_job, check_accounts, finish_and_check, listed, queue_text, send_signals, start_drain,
  with_queue,
}

with scenarios, Studio = Workshop {}

// The drain has to stop after its current sheets, and leave the queue as it is now.
fn expect_refused(process: HostProcess) {
  text = queue_text()
  sent = Studio.jobs_sent()
  expect process.wait_for_exit(1h) == 2
  expect process.stderr().ends_with("crease: queue.json was replaced during the drain\n")
  expect queue_text() == text and Studio.jobs_sent() == sent
}

test "an older queue that's put back stops the drain, and isn't overwritten" {
  with_queue([("crane", 300, 4)], () => {
    older = queue_text()
    (moment, sent) = each((25s, 3), (5s, 1), (9.99s, 1))
    process = start_drain()
    wait(moment)
    write_file("queue/queue.json", older)
    expect_refused(process)
    expect Studio.jobs_sent().size == sent
  })
}

test "an older queue is noticed even if the wait for a sheet then ends with nothing settled" {
  with_queue([("crane", 300, 4)], () => {
    older = queue_text()
    (conduct, moment) = each((Conduct.lose_track, 1s), (Conduct.lose_reply, 30s))
    Studio.plan(:large, [conduct])
    process = start_drain()
    wait(moment + 5ms * each(0..3))
    write_file("queue/queue.json", older)
    expect_refused(process)
  })
}

test "the jobs of a queue that's begun afresh aren't taken for the old ones" {
  with_queue([("bad", 300, 1), ("old", 300, 3)], () => {
    Studio.plan(:large, [:reject])
    process = start_drain()
    wait(5s)
    send_signals(process, [:int, :stop])
    for file in ["queue.json", "job-1.pattern", "job-2.pattern"] { remove_file("queue/{file}") }
    for name in ["new1", "new2"] { add_job(name, 300, 2) }
    process.signal(:cont)
    expect_refused(process)
    expect listed() == "job 1 new1 300x300: 2 of 2 to plot\njob 2 new2 300x300: 2 of 2 to plot\n"
    finish_and_check([("new1", 300, 2), ("new2", 300, 2)])
  })
}

type Decisive = Conduct where it is :normal | :jam | :reject
type DecisivePlan = List<Decisive> where it.size <= 3
type CopyDelay = Int where 0 <= it <= 18  // in seconds

test "whichever earlier queue is put back, the drain refuses it or every kit is still exact" (
  plans: [DecisivePlan; 2],
  copied_after: CopyDelay,
  restored_after: CopyDelay,
) {
  set_time_limit(120s)
  orders: [(Str, Int, Int)] = [("frog", 150, 1), ("dragon", 300, 4), ("crane", 150, 2)]
  with_queue(orders, () => {
    for machine in Machine.all { Studio.plan(machine, plans[Int(machine)]) }
    process = start_drain()
    wait(500ms + 1s * copied_after)
    older = queue_text()
    wait(1s * restored_after)
    if process.exit_code() is not none { return }

    write_file("queue/queue.json", older)
    sent = Studio.jobs_sent()
    if process.wait_for_exit(1h) == 2 {
      expect queue_text() == older and Studio.jobs_sent() == sent
    } else {
      check_accounts(orders)
    }
  })
}

// Each changes one thing, while the second of three cranes is being plotted, and job 1 has left.
table Edit     | from: Str         | to: Str                | is_replacement: Bool {
  lower_id     | `"last_id": 3`    | `"last_id": 2`         | true
  higher_id    | `"last_id": 3`    | `"last_id": 4`         | false
  job_back     | `"id": 2`         | `"id": 1`              | true
  name         | `"crane"`         | `"heron"`              | true
  paper        | `"300x300"`       | `"300x301"`            | true
  pattern      | `"checksum": "`   | `"checksum": "0`       | true
  less_plotted | `3, "plotted": 1` | `2, "plotted": 0`      | true
  other_ticket | `"ticket": "`     | `"ticket": "x`         | true
  rush         | `"name"`          | `"rush": true, "name"` | false
}

test "a queue counts as replaced for just the changes that no command could make" {
  with_queue([("frog", 300, 1), ("crane", 300, 3), ("gone", 300, 1)], () => {
    expect run_command("remove 3").exit_code == 0
    process = start_drain()
    wait(25s)
    change = each(Edit.all)
    one_line = queue_text().lines().map(line => "{line.trim()}").join(" ")
    expect one_line.contains(change.from)
    write_file("queue/queue.json", one_line.replace(change.from, change.to))
    if change.is_replacement {
      expect_refused(process)
    } else {
      expect process.wait_for_exit(1m) == 0
    }
  })
}

test "a replaced queue stays refused, even once commands have made it look like the old one" {
  with_queue([("crane", 300, 4)], () => {
    older = queue_text()
    process = start_drain()
    wait(1s)
    write_file("queue/queue.json", older)
    wait(1s)
    expect run_command("remove 1").exit_code == 0
    expect_refused(process)
  })
}

test "a save that fails at any step doesn't make the queue look replaced, whatever is changed next" {
  orders: [(Str, Int, Int)] = [("crane", 150, 3)]
  with_queue(orders, () => {
    Studio.plan(:small, [each(Conduct.normal, :jam)])
    Studio.plan(:large, [:slow])
    process = start_command("drain")
    wait(500ms)
    set_disk_fault(:error_after(each(0..12)), optional: true)
    wait(15s)
    set_disk_fault(:ok)
    if each(false, true) { expect run_command("rush 1").exit_code == 0 }
    expect process.wait_for_exit(1m) is some(0 | 1) and not listed().contains("UNCONFIRMED")
    check_accounts(orders)
  })
}

test "however near to an ASK a sheet is settled, the queue doesn't look replaced" {
  with_queue([("crane", 300, 2)], () => {
    Studio.plan(:large, [:lose_reply])
    process = start_drain()
    wait(34.97s + 1ms * each(0..=80))
    ticket = Studio.tickets_sent()[0]
    Studio.excuse(ticket)
    _ = run_command("settle {ticket} plotted")
    expect process.wait_for_exit(1m) == 0 and Studio.scored("crane") == 2
  })
}
