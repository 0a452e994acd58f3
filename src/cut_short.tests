// Plotters that don't take the whole of a pattern. Only the large plotter takes 300x300 paper.
import server/scenarios { HostProcess, run_command, start_command, wait }
import ./fake_studio { Conduct, Haste, Studio, Workshop }
import ./scenes { check_accounts, listed, saved_queue, send_signals, with_queue }

with scenarios, Studio = Workshop {}

const lions: [(Str, Int, Int)] = [("huge-lion", 300, 3)]

fn flags(remark: Str) -> Text {
  Studio.tickets_sent()
    .map(ticket => "  and 1 UNCONFIRMED on large, ticket {ticket}{remark}\n")
    .join("")
}

test "a DONE whose pattern was cut short is a failure, and its sheet is left for a person" {
  with_queue(lions, () => {
    Studio.set_haste(each(:stops_reading, :hangs_up))
    Studio.set_careless(true)
    drained = run_command("drain --timeout 30s --retries 1")
    cut = flags(", pattern cut short")
    expect drained.exit_code == 1 and not drained.stderr.contains("plotted a sheet")
    expect drained.stdout
      == "job 1 huge-lion 300x300: 1 of 3 to plot\n{cut}  held: large: its pattern was cut short\n"

    Studio.set_haste(:reads_on)
    expect run_command("drain").stdout == "job 1 huge-lion 300x300: 0 of 3 to plot\n{cut}"
    expect Studio.attempts_on(:large) == 3 and Studio.questions_asked().is_empty()

    for at, fate in ["plotted", "unplotted"] {
      expect run_command("settle {Studio.tickets_sent()[at]} {fate}").exit_code == 0
    }

    expect listed() == "job 1 huge-lion 300x300: 1 of 3 to plot\n"
  })
}

test "a pattern that was cut short with no answer is asked about, and only a denial settles it" {
  with_queue([("huge-lion", 300, 1)], () => {
    (conduct, is_denied) = each((Conduct.lose_reply, false), (Conduct.lose_request, true))
    Studio.plan(:large, [conduct])
    Studio.set_haste(:stops_reading)
    Studio.set_careless(true)
    killed = start_command("drain --timeout 30s")
    wait(31s)
    send_signals(killed, [:kill])
    expect listed() == "job 1 huge-lion 300x300: 0 of 1 to plot\n{flags("")}"

    left = "job 1 huge-lion 300x300: 0 of 1 to plot\n{flags(", pattern cut short")}"
    Studio.set_careless(false)
    for _ in 0..2 {
      expect run_command("drain").stdout == if is_denied { "the queue is empty\n" } else { left }
      expect Studio.questions_asked().size == 1
    }
  })
}

const cut_done = "large: job 1 huge-lion: said DONE without the whole pattern"

// The sheet times out at 30s. The pause lasts until 35s, and its ASK is answered at 45s.
fn start_drain_that_cuts_a_sheet() -> HostProcess {
  Studio.plan(:large, [:slow])
  Studio.set_haste(:stops_reading)
  Studio.set_careless(true)
  start_command("drain --timeout 30s --retries 1")
}

test "a DONE that answers an ASK about a cut sheet is no second failure, and gives back no retry" {
  with_queue([("huge-lion", 300, 1), ("crane", 300, 1)], () => {
    process = start_drain_that_cuts_a_sheet()
    Studio.set_jamming(["crane"])
    expect process.wait_for_exit(1m) == 1
    expect Studio.jobs_sent() == ["huge-lion", "crane"]
    expect process.stderr() == """
      large: silent for 30s
      {cut_done}, so ticket {Studio.tickets_sent()[0]} stays unconfirmed
      large: job 2 crane: didn't plot a sheet
      large: paper jam
      large: job 2 crane: set aside for the rest of this run

      """
  })
}

test "a drain remembers its cut through a change to the queue, even one that removes the job" {
  with_queue([("huge-lion", 300, 1)], () => {
    process = start_drain_that_cuts_a_sheet()
    (command, exit_code) = each(("rush 1", 1), ("remove 1", 0))
    wait(40s)
    expect run_command(command).exit_code == 0
    expect process.wait_for_exit(1m) == exit_code and process.stderr().contains(cut_done)
  })
}

type Skimping = Haste where it is not :reads_on
type ShortPlan = List<Conduct> where it.size <= 3
type QuitDelay = Int where 0 <= it <= 80  // in seconds

test "whatever a plotter says, then or later, a sheet that it got only part of never counts" (
  plan: ShortPlan,
  haste: Skimping,
  quits_after: QuitDelay?,
) {
  set_time_limit(120s)
  with_queue(lions, () => {
    Studio.plan(:large, plan)
    Studio.set_haste(haste)
    Studio.set_careless(true)
    process = start_command("drain --timeout 30s --retries 1")
    if quits_after is some(seconds) {
      wait(500ms + 1s * seconds)
      send_signals(process, [:term, :int])
    }

    expect process.wait_for_exit(1h) == 1
    check_accounts(lions)

    // The next run finds a plotter that reads its patterns, and stands by its answers.
    Studio.set_careless(false)
    Studio.set_mute(:large, false)
    _ = run_command("drain --retries 9")
    check_accounts(lions)
  })
}
