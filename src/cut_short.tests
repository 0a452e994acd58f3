// Plotters that don't take the whole of a pattern. Only the large plotter takes 300x300 paper.
import server/scenarios { run_command, start_command, wait }
import ./fake_studio { Conduct, Haste, Studio, Workshop }
import ./scenes { check_accounts, listed, saved_queue, send_signals, with_queue }

with scenarios, Studio = Workshop {}

const lions: [(Str, Int, Int)] = [("huge-lion", 300, 3)]

type Skimping = Haste where it is not :reads_on
type Plan = List<Conduct> where it.size <= 3
type Seconds = Int where 0 <= it <= 80

test "whatever a plotter says, then or later, a sheet that it got only part of never counts" (
  plan: Plan,
  haste: Skimping,
  quits_after: Seconds?,
) {
  set_time_limit(120s)
  with_queue(lions, () => {
    Studio.plan(:large, plan)
    Studio.set_haste(haste)
    Studio.set_careless(true)
    process = start_command("drain --timeout 30s --retries 1")
    if quits_after is some(seconds) {
      wait(500ms + 1s * seconds)
      send_signals(process, [:term, :int])
    }

    expect process.wait_for_exit(1h) == 1
    check_accounts(lions)

    // The next run finds a plotter that reads its patterns, and stands by its answers.
    Studio.set_careless(false)
    Studio.set_mute(:large, false)
    _ = run_command("drain --retries 9")
    check_accounts(lions)
  })
}
