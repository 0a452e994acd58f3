// Answers that are late, lost, malformed or early, and the sheets that they leave unconfirmed.
import server/scenarios { run_command, wait, write_file }
import ./fake_studio { Conduct, Haste, Studio, Workshop }
import ./scenes {
  add_job, check_accounts, drain_with_asks_dropped, finish_and_check, listed, run_drain,
  saved_queue, with_queue,
}

with scenarios, Studio = Workshop {}

test "one mishap neither wastes a sheet nor loses one" {
  with_queue([("dragon", 300, 2)], () => {
    Studio.plan(:large, [each(Conduct.slow, :lose_reply, :lose_request, :jam, :wrong_ticket)])
    expect run_drain().exit_code == 0
    expect Studio.scored("dragon") == 2
  })
}

test "a plotter's line may have 4,096 bytes with its newline, and a longer one confirms nothing" {
  with_queue([("dragon", 300, 1)], () => {
    (size, flags) = each((4096, 0), (4097, 1))
    Studio.set_reply_bytes(size - 1)
    expect drain_with_asks_dropped().stdout.count("UNCONFIRMED") == flags
    finish_and_check([("dragon", 300, 1)])
  })
}

test "a reply that's cut off before its newline is a hang-up, and confirms nothing" {
  with_queue([("dragon", 300, 2)], () => {
    Studio.set_omits_newline()
    drained = run_command("drain --retries 0")
    expect drained.stderr.starts_with("large: it hung up\nlarge: it hung up\n")
    expect drained.stdout.count("UNCONFIRMED") == 1
      and drained.stdout.ends_with("  held: large: it hung up\n")
  })
}

type Prompt = Conduct where it is :normal | :jam | :reject | :lose_track
type PromptPlan = List<Prompt> where it.size <= 4

test "an answer counts the same however early it comes, and is never asked for again" (
  plan: PromptPlan,
  haste: Haste,
) {
  set_time_limit(120s)
  orders: [(Str, Int, Int)] = [("huge-lion", 300, 1), ("huge-bear", 300, 2), ("dragon", 300, 1)]
  with_queue(orders, () => {
    Studio.plan(:large, plan)
    Studio.set_haste(haste)
    faults = plan.count(conduct => conduct is :jam | :lose_track)
    drained = run_command("drain --timeout 30s --retries {faults}")
    wait(2s)

    expect not drained.stderr.contains("left out") and not drained.stderr.contains("silent")
    expect Studio.calls_to(:large) == Studio.attempts_on(:large)
    expect saved_queue().jobs.all(job => {
      job.waiting == 0 or job.reason == :plotters_failed("large: bad pattern")
    })

    check_accounts(orders)
  })
}

test "a sheet that's never confirmed is flagged, and the next run asks about it" {
  with_queue([("crane", 150, 3)], () => {
    Studio.plan(:large, [:die])
    expect run_drain().exit_code == 1
    expect listed()
      .starts_with("job 1 crane 150x150: 0 of 3 to plot\n  and 1 UNCONFIRMED on large,")

    Studio.set_mute(:large, false)
    expect run_drain().exit_code == 0
    expect Studio.scored("crane") == 3
  })
}

test "a sheet that its plotter forgot stays flagged, and is never sent again" {
  with_queue([("dragon", 300, 2)], () => {
    Studio.plan(:large, [:forget])
    for _ in 0..2 {
      expect run_drain().exit_code == 1
      expect listed().starts_with("job 1 dragon 300x300: 0 of 2 to plot\n  and 1 UNCONFIRMED")
      expect Studio.scored("dragon") == 2
    }
  })
}

test "a renamed plotter's sheet is left for a person, and no other plotter is asked about it" {
  with_queue([("dragon", 300, 2)], () => {
    Studio.plan(:large, [:normal, :lose_reply])
    expect drain_with_asks_dropped().exit_code == 1
    flagged = listed()
    expect flagged.starts_with(
      "job 1 dragon 300x300: 0 of 2 to plot\n  and 1 UNCONFIRMED on large,"
    )

    add_job("crane", 150, 1)
    write_file("plotters.json", fake_studio.plotters_file.replace(`"large"`, `"renamed"`))
    expect run_drain().exit_code == 1 and listed() == flagged
    expect Studio.scored("dragon") == 2 and Studio.scored("crane") == 1
  })
}
