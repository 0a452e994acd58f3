// Commands that change the queue while it drains. Only the large plotter takes 300x300 paper, and a
// sheet takes 10s.
import sim
import tasks
import server/scenarios {
  CommandResult, read_file, set_disk_fault, run_command, start_command, wait, write_file,
}
import ./fake_studio { Conduct, Machine, Studio, Workshop }
import ./scenes {
  FewSheets, add_job, check_accounts, finish_and_check, listed, queue_text, run_drain, saved_queue,
  send_signals, start_drain, with_queue,
}

with scenarios, Studio = Workshop {}

const cranes_and_boat: [(Str, Int, Int)] = [("crane", 300, 3), ("boat", 300, 1)]

fn change(command: Str) { expect run_command(command) == CommandResult {} }

test "a rush job that's added overtakes a half-plotted one, without a word from the drain" {
  with_queue(cranes_and_boat, () => {
    process = start_drain()
    wait(each(5s, 9.99s))
    add_job("frog", 300, 2, is_rush: true, id: 3)
    expect listed().starts_with("job 3 frog 300x300: 2 of 2 to plot, rush\n")
    expect process.wait_for_exit(1m) == 0
    expect Studio.jobs_sent() == ["crane", "frog", "frog", "crane", "crane", "boat"]
    expect process.stderr().lines().size == 6 == process.stderr().count("plotted a sheet")
  })
}

test "rush doesn't override a stop, in which the jobs under way go on in the new order" {
  with_queue(cranes_and_boat, () => {
    boat = "job 2 boat 300x300: 1 of 1 to plot\n"
    (delay, sent, left): (Duration, List<Text>, Text) = each(
      (0s, ["crane", "crane", "crane"], "job 3 frog 300x300: 2 of 2 to plot, rush\n{boat}"),
      (10s, ["crane", "frog", "frog", "crane", "crane"], boat),
    )
    process = start_drain()
    wait(5s)
    add_job("frog", 300, 2, is_rush: true, id: 3)
    wait(delay)
    process.signal(:int)
    expect process.wait_for_exit(1m) == 1 and process.stdout() == left
    expect Studio.jobs_sent() == sent
  })
}

test "a rush job that's added during a stop is kept for the next run" {
  with_queue(cranes_and_boat, () => {
    (interrupts, cranes) = each((1, 3), (2, 1))
    process = start_drain()
    wait(5s)
    send_signals(process, List.filled(interrupts, :int))
    add_job("frog", 300, 2, is_rush: true, id: 3)
    expect process.wait_for_exit(1m) == 1 and process.stdout().starts_with("job 3 frog")
    expect Studio.jobs_sent() == List.filled(cranes, "crane")
  })
}

test "a change that comes just before a greeting decides that connection's sheet" {
  with_queue(cranes_and_boat, () => {
    (command, first) = each(("rush 2", "boat"), ("remove 1", "boat"), ("rush 1", "crane"))
    Studio.set_greeting_delay(:large, 1.2s)
    process = start_drain()
    wait(1.1s)
    change(command)
    wait(2s)
    expect Studio.jobs_sent() == [first] and listed().count("UNCONFIRMED") == 1
    expect process.stderr() == "" and process.wait_for_exit(1m) == 0
  })
}

test "a removed job's sheet is waited for and reported, but never asked about or queued again" {
  with_queue(cranes_and_boat, () => {
    (conduct, boat_starts, news) = each(
      (Conduct.normal, 10s, "large: job 1 crane: plotted a sheet\n"),
      (Conduct.jam, 6s, "large: job 1 crane: didn't plot a sheet\nlarge: paper jam\n"),
      (Conduct.lose_reply, 35s, "large: silent for 30s\n"),
    )
    Studio.plan(:large, [conduct])
    process = start_drain()
    wait(500ms)
    change("remove 1")
    Studio.excuse(Studio.tickets_sent()[0])
    expect listed() == "job 2 boat 300x300: 1 of 1 to plot\n"

    expect process.wait_for_exit(boat_starts + 9s) is none and process.wait_for_exit(1s) == 0
    expect process.stderr() == "{news}large: job 2 boat: plotted a sheet\n"
    expect Studio.jobs_sent() == ["crane", "boat"] and Studio.questions_asked().is_empty()
    for id in [1, 2] { expect read_file("queue/job-{id}.pattern") is none }
  })
}

test "while only a removed job's sheet is left, an idle plotter stays for new work" {
  with_queue([("crane", 300, 2)], () => {
    process = start_drain()
    wait(1s)
    change("remove 1")
    wait(2s)
    add_job("frog", 150, 1)
    wait(1s)
    expect Studio.jobs_sent_to(:small) == ["frog"] and process.wait_for_exit(10s) == 0
  })
}

test "removing the last job ends a drain that's waiting for a greeting, or pausing" {
  with_queue([("crane", 300, 1)], () => {
    Studio.set_mute(:large, true)
    process = start_drain()
    wait(each(5s, 31s))
    change("remove 1")
    expect process.wait_for_exit(1s) == 0 and process.stdout() == "the queue is empty\n"
  })
}

test "twenty adds at once each get an id, and an idle plotter starts on them within a second" {
  with_queue([("crane", 300, 1)], () => {
    Studio.plan(:large, [:lose_reply])
    process = start_command("drain")
    wait(1s)
    names = List.filled_by(20, n => "kit{n}")
    for name in names { write_file(name, fake_studio.pattern_of(name)) }
    adds = names.map(name => start_command("add {name} {name} --paper 150x150 --sheets 1"))
    wait(1s)
    expect adds.all(add => add.exit_code() == 0) and Studio.attempts_on(:small) == 1
    expect Set.of(adds.map(add => add.stdout()))
      == Set.of(List.filled_by(20, n => "added job {n + 2}\n"))

    wait(201s)
    expect Studio.scored_on(:small).sorted() == names.sorted() and process.exit_code() is none
  })
}

test "no change recalls a plotter that was left out, and a new job is held as usual" {
  with_queue([("knot", 300, 1), ("crane", 150, 9)], () => {
    Studio.plan(:large, [:jam, :jam])
    process = start_command("drain --retries 0")
    wait(15s)
    attempts = Studio.attempts_on(:large)
    change("rush 1")
    add_job("lion", 300, 1)
    add_job("giant", 900, 1)
    wait(1s)
    expect listed().ends_with("""
      job 3 lion 300x300: 1 of 1 to plot
        held: large: paper jam
      job 4 giant 900x900: 1 of 1 to plot
        held: no plotter takes 900x900 paper

      """)
    expect process.wait_for_exit(2m) == 1 and process.stdout() == listed()
    expect Studio.attempts_on(:large) == attempts and Studio.scored("crane") == 9
  })
}

test "no change gives back a retry, or a job that was set aside" {
  with_queue([("knot", 300, 1), ("crane", 300, 2)], () => {
    Studio.set_jamming(["knot"])
    process = start_command("drain --retries 1")
    while process.wait_for_exit(1s) is none {
      change("unrush 1")
      change("rush 1")
      change("sheets 1 2")
      change("sheets 1 1")
    }

    expect Studio.jobs_sent() == ["knot", "knot", "crane", "crane"]
    expect process.stdout()
      == "job 1 knot 300x300: 1 of 1 to plot, rush\n  held: large: paper jam\n"
  })
}

const one_plotter = `[{"name": "small", "address": "127.0.0.1:7001", "largest_paper": "200x200"}]`

test "orders that change during a drain are plotted, and in a stop are kept for the next run" {
  with_queue([("crane", 150, 1), ("boat", 150, 1), ("frog", 150, 5)], () => {
    write_file("plotters.json", one_plotter)
    (interrupts, exit_code, sent, left): (Size, Int, List<Text>, Text) = each(
      (0, 0, ["crane", "boat", "boat", "boat", "frog", "frog"], "the queue is empty\n"),
      (1, 1, ["crane"], "job 2 boat 150x150: 3 of 3 to plot\njob 3 frog 150x150: 2 of 2 to plot\n"),
    )
    process = start_drain()
    wait(5s)
    send_signals(process, List.filled(interrupts, :int))
    change("sheets 2 3")
    change("sheets 3 2")
    expect process.wait_for_exit(2m) == exit_code and process.stdout() == left
    expect Studio.jobs_sent() == sent
  })
}

test "a job that's under way stays so when its order changes, even during its last sheet" {
  with_queue(cranes_and_boat, () => {
    (moment, sheets) = each((5s, 1), (5s, 2), (5s, 5), (25s, 5))
    process = start_drain()
    wait(moment)
    send_signals(process, [:int])
    change("sheets 1 {sheets}")
    expect process.wait_for_exit(1m) == 1
    expect process.stdout() == "job 2 boat 300x300: 1 of 1 to plot\n"
    expect Studio.jobs_sent() == List.filled(sheets, "crane")
  })
}

test "an idle plotter starts on a raised order within a second" {
  with_queue([("crane", 150, 1)], () => {
    process = start_drain()
    wait(1s)
    change("sheets 1 2")
    wait(1s)
    expect Studio.attempts_on(:small) == 1 and Studio.attempts_on(:large) == 1
    expect process.wait_for_exit(1m) == 0
  })
}

test "a sheet that's on a plotter stays in the order, and is plotted again if it fails" {
  with_queue([("crane", 300, 5)], () => {
    Studio.plan(:large, [:normal, each(Conduct.normal, :lose_request, :lose_reply)])
    process = start_drain()
    wait(15s)
    expect run_command("sheets 1 1") == CommandResult {
      exit_code: 2,
      stderr: "crease: job 1 has 1 plotted and 1 unconfirmed, so its order can't go below 2 for now\n",
    }

    change("sheets 1 2")
    expect process.wait_for_exit(2m) == 0 and Studio.scored("crane") == 2
  })
}

test "an order that's cut to what's plotted ends a drain that's waiting for a greeting" {
  with_queue([("crane", 300, 3)], () => {
    process = start_drain()
    wait(5s)
    Studio.set_mute(:large, true)
    wait(10s)
    change("sheets 1 1")
    expect read_file("queue/job-1.pattern") is none
    expect process.wait_for_exit(1s) == 0 and process.stdout() == "the queue is empty\n"
    expect process.stderr() == "large: job 1 crane: plotted a sheet\n"
  })
}

test "however near to a plotter's DONE an order changes, the kit is the size that the exit code says" {
  set_time_limit(120s)
  (ordered, wanted) = each((3, 1), (1, 2))
  with_queue([("crane", 300, ordered)], () => {
    process = start_drain()
    step = each(0..=100)
    wait(9.98s + 1ms * step)
    is_changed = run_command("sheets 1 {wanted}").exit_code == 0
    if step is 0 | 100 { expect is_changed == (step == 0) }
    expect process.wait_for_exit(1m) == 0
    expect Studio.scored("crane") == if is_changed { wanted } else { ordered }
    expect process.stderr().lines().size == Studio.scored("crane")
  })
}

test "through kills, power cuts and bad disks, a kit comes out at its old order or its new one" {
  set_time_limit(240s)
  sim.set_max_delay(4s)  // A process may stall for longer than another waits for its lock.
  with_queue([("crane", 300, 2)], () => {
    wanted = each(1, 3)
    (drained, changed) =
      simulate(() => tasks.all(() => run_drain(), () => run_later("sheets 1 {wanted}")))

    expect not drained.stderr.contains("replaced")
    ordered = saved_queue().jobs.first()?.ordered else Studio.scored("crane")
    expect ordered == wanted or (ordered == 2 and changed.exit_code != 0)
    if changed.stderr.contains("job 1 ") or changed.stderr.contains("in use") {
      expect ordered == 2
    }

    check_accounts([("crane", 300, ordered)])
    finish_and_check([("crane", 300, ordered)])
  })
}

test "a queue that's damaged during a drain stops it, and isn't overwritten" {
  with_queue(cranes_and_boat, () => {
    process = start_drain()
    wait(1s)
    write_file("queue/queue.json", "\{")
    expect process.wait_for_exit(10s) == 2 and process.stderr().count("is damaged") == 3
    expect queue_text() == "\{" and Studio.jobs_sent() == ["crane"]
  })
}

fn expect_still_waiting(ticket: Str) {
  expect run_command("settle {ticket} {each("plotted", "unplotted")}") == CommandResult {
    exit_code: 2,
    stderr: "crease: still waiting for large to answer about ticket {ticket}\n",
  }
}

test "a sheet that's being plotted can't be settled, and one that the plotter lost track of can" {
  with_queue([("crane", 300, 2)], () => {
    Studio.plan(:large, [:lose_track])
    process = start_drain()
    wait(8s)
    [first, second] = Studio.tickets_sent() else panic("two sheets have been sent")
    expect_still_waiting(second)
    change("settle {first} unplotted")
    expect process.wait_for_exit(1m) == 0
    expect Set.of(Studio.tickets_sent()).size == 3 and Studio.scored("crane") == 2
  })
}

test "a silent plotter's sheet can be settled between its PLOT and its ASK, and is then not asked about" {
  with_queue([("crane", 300, 1)], () => {
    // The sheet times out at 10s. The pause lasts until 15s, the greeting 20s and the ASK 30s.
    Studio.plan(:large, [:slow])
    process = start_command("drain --timeout 10s")
    wait(1s)
    Studio.set_greeting_delay(:large, 5s)
    (moment, is_awaited) = each((9s, true), (11s, false), (19.9s, false), (21s, true))
    wait(moment - 1s)
    ticket = Studio.tickets_sent()[0]
    if is_awaited { expect_still_waiting(ticket) } else { change("settle {ticket} plotted") }
    expect process.wait_for_exit(1m) == 0 and Studio.tickets_sent() == [ticket]
    expect Studio.questions_asked().is_empty() == not is_awaited
  })
}

test "a killed drain keeps the job that was added, and is waiting for nothing" {
  with_queue([("crane", 300, 2)], () => {
    killed = start_drain()
    wait(1s)
    add_job("frog", 300, 1)
    wait(each(0s, 1s))
    killed.signal(:kill)
    ticket = Studio.tickets_sent()[0]
    expect listed() == """
      job 1 crane 300x300: 1 of 2 to plot
        and 1 UNCONFIRMED on large, ticket {ticket}
      job 2 frog 300x300: 1 of 1 to plot

      """

    // Nor is the next one, until it asks.
    Studio.set_greeting_delay(:large, 20s)
    next = if each(false, true) { some(start_drain()) } else { none }
    wait(100ms)
    expect start_command("settle {ticket} plotted").wait_for_exit(100ms) == 0
    Studio.excuse(ticket)
    if next is some(process) { expect process.wait_for_exit(2m) == 0 }
    finish_and_check([("crane", 300, 2), ("frog", 300, 1)])
  })
}

test "however near to a plotter's DONE it comes, settle can't contradict it" {
  with_queue([("crane", 300, 2)], () => {
    process = start_drain()
    wait(9.98s + 1ms * each(0..=100))
    expect run_command("settle {Studio.tickets_sent()[0]} unplotted").exit_code == 2
    expect process.wait_for_exit(1m) == 0 and Studio.scored("crane") == 2
  })
}

test "plotters that keep a slow disk busy don't keep a command out" {
  with_queue([("knot", 150, 2)], () => {
    Studio.set_jamming(["knot"])
    set_disk_fault(:slow(400ms))
    process = start_command("drain --retries 1000 --pause 0s")
    for step in 0..10 {
      wait(5s + 130ms * step)
      change("rush 1")
    }

    change("remove 1")
    expect process.wait_for_exit(1m) == 0
  })
}

test "a job that's added as a drain ends is plotted by it, or is left out of its listing and kept" {
  with_queue([("crane", 300, 1)], () => {
    process = start_drain()
    step = each(0..=100)
    wait(9.98s + 1ms * step)
    add_job("frog", 300, 1)
    expect process.wait_for_exit(1m) == 0 and process.stdout() == "the queue is empty\n"
    if step is 0 | 100 {
      expect Studio.scored("frog") == if step == 0 { 1 } else { 0 }
    }

    finish_and_check([("crane", 300, 1), ("frog", 300, 1)])
  })
}

test "through kills, power cuts and bad disks, changes during a drain are made once, and kept" {
  set_time_limit(240s)
  sim.set_max_delay(4s)  // A process may stall for longer than another waits for its lock.
  with_queue([("crane", 300, 1), ("giant", 900, 1)], () => {
    write_file("pattern", fake_studio.pattern_of("frog"))
    (drained, added, removed) = simulate(
      () => tasks.all(
        () => run_drain(),
        () => run_later("add frog pattern --paper 300x300 --sheets 1"),
        () => run_later("remove 2"),
      )
    )

    expect not drained.stderr.contains("replaced")
    left = saved_queue().jobs.map(job => job.name)
    if removed.exit_code == 0 { expect not left.has("giant") }
    expect left.has("giant") or not removed.stderr.contains("in use")

    has_frog = saved_queue().last_id == 3
    if added.exit_code == 0 { expect has_frog }
    expect not has_frog or not added.stderr.contains("in use")

    orders: [(Str, Int, Int)] = [("crane", 300, 1), ("frog", 300, if has_frog { 1 } else { 0 })]
    check_accounts(orders)
    if left.has("giant") { change("remove 2") }
    finish_and_check(orders)
  })
}

// This comes as the first sheet is confirmed.
fn run_later(command: Str) -> CommandResult {
  _ = tasks.sleep(10s)
  run_command(command)
}

type SmallOrder = Int where 1 <= it <= 5
type SmallId = Int where 1 <= it <= 5

type Action =
  | add(sheets: FewSheets, is_rush: Bool)
  | rush(SmallId)
  | unrush(SmallId)
  | remove(SmallId)
  | sheets(SmallId, SmallOrder)
  | interrupt

// A plain model of a job. Its name is "kit" and its id.
data ModelJob { id: Int, left: Int, is_rush: Bool = false, is_under_way: Bool = false }

type Round = List<Action> where it.size <= 2
type Rounds = List<Round> where it.size <= 5

test "whatever is changed during each sheet, a plotter is sent what a plain model says" (
  rounds: Rounds,
) {
  set_time_limit(120s)
  with_queue([("kit1", 300, 3), ("kit2", 300, 2)], () => {
    var kits: List<ModelJob> = [ModelJob { id: 1, left: 3 }, ModelJob { id: 2, left: 2 }]
    var due = List<Text>(), interrupts = 0
    process = start_drain()
    wait(5s)
    loop {
      open = kits.filter(kit => {
        kit.left > 0 and (interrupts == 0 or (interrupts == 1 and kit.is_under_way))
      })

      next = open.first_where(kit => kit.is_rush) else open.first() else break
      kits[next.id - 1].left -= 1
      kits[next.id - 1].is_under_way = true
      due.push("kit{next.id}")
      expect Studio.jobs_sent() == due

      var queued = kits.filter(kit => kit.left > 0 or kit.id == next.id).map(kit => kit.id)
      for action in rounds.get(due.size - 1) else [] {
        match action {
          :add(sheets, is_rush) => {
            kits.push(ModelJob { id: kits.size + 1, left: sheets, is_rush })
            queued.push(kits.size)
            add_job("kit{kits.size}", 300, sheets, is_rush, id: kits.size)
          }
          :rush(id) | :unrush(id) => {
            verb = if action is :rush(_) { "rush" } else { "unrush" }
            expect run_command("{verb} {id}").exit_code == if queued.has(id) { 0 } else { 2 }
            if queued.has(id) { kits[id - 1].is_rush = action is :rush(_) }
          }
          :remove(id) => {
            expect run_command("remove {id}").exit_code == if queued.has(id) { 0 } else { 2 }
            if queued.has(id) { kits[id - 1].left = 0 }
            queued.retain(other => other != id)
          }
          :sheets(id, sheets) => {
            sent = due.count(name => name == "kit{id}")
            is_allowed = queued.has(id) and sent <= sheets
            expect run_command("sheets {id} {sheets}").exit_code == if is_allowed { 0 } else { 2 }
            if is_allowed { kits[id - 1].left = sheets - sent }
            queued.retain(other => kits[other - 1].left > 0 or other == next.id)
          }
          :interrupt => if interrupts < 2 {
            send_signals(process, [:int])
            interrupts += 1
          }
        }
      }

      wait(10s)
    }

    left = kits.filter(kit => kit.left > 0)
    expect process.exit_code() == if left.is_empty() { 0 } else { 1 }
    expect Studio.jobs_sent() == due and process.stdout() == listed()
    expect saved_queue().jobs
        .map(job => ModelJob { id: job.id, left: job.waiting, is_rush: job.rush })
      == left.map(kit => ModelJob { ..kit, is_under_way: false })
  })
}

type Event = action(Action) | settle_all | kill_and_restart

// Each comes after a delay, in quarters of a second.
type Events = List<(u8, Event)> where it.size <= 6
type MediumPlan = List<Conduct> where it.size <= 4

// A person looks in the trays, and settles each flagged sheet that the drain isn't waiting for.
fn settle_all() {
  for sheet in saved_queue().jobs.flat_map(job => job.unconfirmed) {
    Studio.excuse(sheet.ticket)
    fate = if Studio.is_scored(sheet.ticket) { "plotted" } else { "unplotted" }
    settled = run_command("settle {sheet.ticket} {fate}")
    expect settled.exit_code == 0
      or settled.stderr.contains("still waiting for {sheet.plotter}")
      or not listed().contains(sheet.ticket)
  }
}

test "whatever the plotters do and whatever is changed, no sheet is plotted twice and no kit is short" (
  plans: [MediumPlan; 2],
  events: Events,
) {
  set_time_limit(120s)
  with_queue([("kit1", 300, 3), ("kit2", 150, 3)], () => {
    for machine in Machine.all { Studio.plan(machine, plans[Int(machine)]) }
    var ordered: List<Int> = [3, 3]
    var sent_when_removed = Map<Text, Int>()
    var process = start_drain()
    for (delay, event) in events {
      wait(100ms + 250ms * (Int(delay) % 80))
      match event {
        :action(:add(sheets, is_rush)) => {
          ordered.push(sheets)
          add_job("kit{ordered.size}", 150, sheets, is_rush, id: ordered.size)
        }
        :action(:rush(id)) => _ = run_command("rush {id}")
        :action(:unrush(id)) => _ = run_command("unrush {id}")
        :action(:remove(id)) => {
          name = "kit{id}"
          Studio.excuse(name)
          if run_command("remove {id}").exit_code == 0 {
            expect not sent_when_removed.has(name)
            sent_when_removed[name] = Studio.jobs_sent().count(job => job == name)
          }
        }
        :action(:sheets(id, sheets)) => if run_command("sheets {id} {sheets}").exit_code == 0 {
          ordered[id - 1] = sheets
        }
        :action(:interrupt) => send_signals(process, [:int])
        :settle_all => settle_all()
        :kill_and_restart => {
          send_signals(process, [:kill])
          process = start_drain()
        }
      }
    }

    expect process.wait_for_exit(1h) == if saved_queue().jobs.is_empty() { 0 } else { 1 }
    for at, sheets in ordered {
      name = "kit{at + 1}"
      if sent_when_removed.get(name) is some(sent) {
        expect Studio.jobs_sent().count(job => job == name) == sent
          and Studio.scored(name) <= sheets
        expect not saved_queue().jobs.any(job => job.name == name)
      } else {
        check_accounts([(name, 150, sheets)])
      }
    }
  })
}
