// A person who settles sheets, above all while a drain has answers that it couldn't save.
import server/scenarios {
  CommandResult, read_file, remove_file, run_command, set_disk_fault, start_command, wait,
  write_file,
}
import ./fake_studio { Conduct, Studio, Workshop }
import ./scenes { check_accounts, finish_and_check, queue_text, run_drain, saved_queue, with_queue }

with scenarios, Studio = Workshop {}

test "a person can settle a flagged sheet either way, once" {
  with_queue([("dragon", 300, 1)], () => {
    (conduct, fate) = each((Conduct.forget, "plotted"), (Conduct.lose_track, "unplotted"))
    Studio.plan(:large, [conduct])
    expect run_drain().exit_code == 1

    command = "settle {saved_queue().jobs[0].unconfirmed[0].ticket} {fate}"
    expect run_command(command) == CommandResult {}
    expect run_command(command).exit_code == 2
    finish_and_check([("dragon", 300, 1)])
    expect read_file("queue/job-1.pattern") is none
  })
}

fn with_queue_aside(time: Duration) {
  saved = queue_text()
  remove_file("queue/queue.json")
  wait(time)
  write_file("queue/queue.json", saved)
}

test "settle can't overrule an answer that came while the queue couldn't be saved" {
  with_queue([("crane", 150, 2)], () => {
    (conduct, fate, left) = each(
      (Conduct.normal, "unplotted", "the queue is empty\n"),
      (Conduct.jam, "plotted", "job 1 crane 150x150: 1 of 2 to plot\n"),
    )
    Studio.plan(:small, [conduct])
    Studio.plan(:large, [:slow])
    process = start_command("drain")
    wait(500ms)
    sheet = saved_queue().jobs[0].unconfirmed.first_where(sent => sent.plotter == "small")
      else panic("each plotter has a sheet")
    with_queue_aside(15s)

    expect run_command("settle {sheet.ticket} {fate}") == CommandResult {
      exit_code: 2,
      stderr: "crease: still waiting for small to answer about ticket {sheet.ticket}\n",
    }

    expect process.wait_for_exit(1m) is not none and process.stdout() == left
    expect Studio.jobs_sent().size == 2
  })
}

test "an unsaved answer doesn't keep another sheet from being settled" {
  with_queue([("crane", 150, 3)], () => {
    Studio.plan(:small, [:lose_track])
    Studio.plan(:large, [:slow])
    process = start_command("drain")
    wait(10s)
    with_queue_aside(10s)
    [lost, answered] = Studio.tickets_answered(:small) else panic("it has had two sheets")
    expect run_command("settle {answered} unplotted").exit_code == 2
    expect run_command("settle {lost} unplotted") == CommandResult {}
    expect process.wait_for_exit(1m) == 1
    expect process.stdout() == "job 1 crane 150x150: 1 of 3 to plot\n"
  })
}

type Outage = queue_aside | disk_full | disk_error

fn suffer(outage: Outage, time: Duration) {
  if outage is :queue_aside { return with_queue_aside(time) }
  set_disk_fault(if outage is :disk_full { :full } else { :error }, optional: true)
  wait(time)
  set_disk_fault(:ok)
}

// An earlier run left these flags. The small plotter never got their sheets, and will say so.
fn write_flagged_cranes(flags: Size) {
  sheets = List.filled_by(flags, n => `{"ticket": "t` + "{n}" + `", "plotter": "small"}`)
  write_file("queue/job-1.pattern", fake_studio.pattern_of("crane"))
  write_file(
    "queue/queue.json",
    `{"last_id": 1, "jobs": [{"id": 1, "name": "crane", "paper": "150x150", "ordered": 5, `
      + `"plotted": 0, "waiting": `
      + "{5 - flags}"
      + `, "unconfirmed": [`
      + sheets.join(", ")
      + "]}]}",
  )
}

test "a drain that asks a plotter while it has an unsaved answer from it refuses every settle" {
  with_queue([], () => {
    write_flagged_cranes(2)
    Studio.set_greeting_delay(:small, 2s)
    Studio.plan(:large, [:slow])
    process = start_command("drain")
    wait(1s)
    with_queue_aside(5s)
    expect run_command("settle another plotted") == CommandResult {
      exit_code: 2,
      stderr: "crease: a drain may have answers that it couldn't save, so wait for it to end\n",
    }

    expect process.wait_for_exit(1m) == 1 and Studio.questions_asked() == ["t0", "t1"]
    expect run_command("settle another plotted").stderr.contains("no unconfirmed sheet")
  })
}

type Truthful = Conduct where it is :normal | :jam | :reject | :lose_reply | :lose_request
type Flags = Int where 0 <= it <= 3
type Start = Int where 0 <= it <= 3
type Length = Int where 1 <= it <= 8

test "whenever saves fail, and however an answer comes, nobody can settle that sheet otherwise" (
  conduct: Truthful,
  flags: Flags,
  outage: Outage,
  start: Start,
  length: Length,
) {
  set_time_limit(120s)
  with_queue([], () => {
    write_flagged_cranes(flags)
    Studio.plan(:small, [conduct])
    Studio.set_greeting_delay(:small, 2s)
    Studio.plan(:large, [:slow])  // This keeps the drain alive.
    process = start_command("drain --timeout 12s --pause 1s")
    wait(500ms + 2s * start)
    suffer(outage, 3s * length)

    for _ in 0..3 {
      for ticket in Studio.tickets_answered(:small) {
        wrong_fate = if Studio.is_scored(ticket) { "unplotted" } else { "plotted" }
        expect run_command("settle {ticket} {wrong_fate}").exit_code == 2
      }

      wait(3s)
    }

    expect process.wait_for_exit(1h) is some(0 | 1)
    check_accounts([("crane", 150, 5)])
  })
}
