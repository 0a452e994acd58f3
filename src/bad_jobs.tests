// Jobs that plotters reject or fail on, and that are set aside so that the others can go on.
import server/scenarios { remove_file, run_command, start_command, wait }
import ./fake_studio { Conduct, Machine, Studio, Workshop }
import ./scenes { FewSheets, Seconds, add_job, listed, run_drain, saved_queue, with_queue }

with scenarios, Studio = Workshop {}

test "a rejected job doesn't block the jobs behind it" {
  with_queue([("dragon", 300, 3), ("lion", 300, 1), ("bear", 300, 1)], () => {
    Studio.plan(:large, [:reject])
    remove_file("queue/job-2.pattern")
    expect run_drain().stdout == """
      job 1 dragon 300x300: 3 of 3 to plot
        held: large: bad pattern
      job 2 lion 300x300: 1 of 1 to plot
        held: large: can't read the pattern: "queue/job-2.pattern": no such file or folder

      """
    expect Studio.scored_on(:large) == ["bear"] and Studio.attempts_on(:large) == 2
  })
}

test "a job that jams every plotter is set aside, and the next run tries it afresh" {
  with_queue([("knot", 150, 5), ("crane", 150, 6)], () => {
    Studio.set_jamming(["knot"])
    for runs in 1..=2 {
      drained = run_command("drain")
      expect Studio.scored("crane") == 6 and drained.exit_code == 1
      expect drained.stdout
        == "job 1 knot 150x150: 5 of 5 to plot\n  held: small: paper jam; large: paper jam\n"
      expect not drained.stderr.contains("left out")
      for machine in Machine.all {
        expect Studio.jobs_sent_to(machine).count(job => job == "knot") == runs * 4
        notice = "\n{machine.name}: job 1 knot: set aside for the rest of this run\n"
        expect drained.stderr.count(notice) == 1
      }
    }
  })
}

test "a plotter that jams on a second job in a row is left out" {
  with_queue([], () => {
    for name in ["a", "b", "c", "d", "e", "f"] { add_job(name, 300, 1) }
    Studio.plan(:large, List.filled(9, Conduct.jam))
    process = start_command("drain --retries 1")
    expect process.wait_for_exit(12s) is none  // It takes three jams and two pauses.
    expect process.wait_for_exit(2s) == 1
    expect Studio.jobs_sent() == ["a", "a", "b"]
    expect process.stderr().ends_with("large: left out for the rest of this run\n")
    expect process.stdout().count("1 of 1 to plot\n  held: large: paper jam\n") == 6
  })
}

test "a plotted sheet lets a plotter blame another job, and the first stays set aside" {
  with_queue([("knot", 300, 1), ("crane", 300, 1), ("snarl", 300, 1), ("frog", 300, 1)], () => {
    Studio.set_jamming(["knot", "snarl"])
    expect run_command("drain --retries 1").exit_code == 1
    expect Studio.jobs_sent() == ["knot", "knot", "crane", "snarl", "snarl", "frog"]
    expect saved_queue().jobs.map(job => job.name) == ["knot", "snarl"]
  })
}

test "a job that crashes or silences a plotter is set aside once that answers FAILED for it" {
  with_queue([("knot", 300, 1), ("crane", 300, 2)], () => {
    (conduct, why) = each((Conduct.crash, "crashed"), (Conduct.lose_request, "never received"))
    Studio.set_bad_job("knot", conduct)
    drained = run_command("drain --retries 1")
    expect Studio.jobs_sent() == ["knot", "knot", "crane", "crane"]
    expect Studio.questions_asked() == Studio.tickets_sent()[..2]
    expect drained.exit_code == 1
      and drained.stdout == "job 1 knot 300x300: 1 of 1 to plot\n  held: large: {why}\n"
    expect drained.stderr.count("large: job 1 knot: set aside for the rest of this run\n") == 1
  })
}

test "a blamed job is announced after its FAILED, and is held from the next save on" {
  with_queue([("knot", 300, 1), ("crane", 150, 1)], () => {
    denial = "large: job 1 knot: didn't plot a sheet\n"
    (conduct, news, is_held): (Conduct, Text, Bool) = each(
      (:jam, "{denial}large: paper jam\n", false),
      (:crash, "large: it hung up\n{denial}", true),
    )
    Studio.set_bad_job("knot", conduct)
    process = start_command("drain --retries 0")
    wait(8s)
    expect process.stderr() == "{news}large: job 1 knot: set aside for the rest of this run\n"
    expect listed().contains("held") == is_held  // A jam is blamed after its answer is saved.
    expect process.wait_for_exit(3s) == 1 and listed().contains("held")
  })
}

test "a plotter that hangs up on everything gets one ASK after its last retry, and is left out" {
  with_queue([("knot", 300, 1), ("crane", 300, 2)], () => {
    Studio.set_bad_job("knot", :crash)
    Studio.set_drops_questions(true)
    drained = run_command("drain --retries 0")
    [ticket] = Studio.tickets_sent() else panic("only the knot was sent")
    expect Studio.questions_asked() == [ticket] and drained.exit_code == 1
    expect drained.stdout == """
      job 1 knot 300x300: 0 of 1 to plot
        and 1 UNCONFIRMED on large, ticket {ticket}
      job 2 crane 300x300: 2 of 2 to plot
        held: large: it hung up

      """
  })
}

type Retries = Int where 0 <= it <= 3
data Kit { is_large: Bool, sheets: FewSheets }
type Kits = List<Kit> where 2 <= it.size <= 4

// Each way for a sheet to go wrong after which the plotter says, sooner or later, that it failed.
type Mishap = Conduct where it.verdict.starts_with("FAILED")

test "wherever a bad job is in the queue, and however it fails, every other job is plotted" (
  kits: Kits,
  mishap: Mishap,
  pick: u8,
  retries: Retries,
  greetings: [Seconds; 2],
) {
  set_time_limit(120s)
  with_queue([], () => {
    for at, kit in kits {
      add_job("kit{at}", if kit.is_large { 300 } else { 150 }, kit.sheets)
    }

    for machine in Machine.all {
      Studio.set_greeting_delay(machine, 1s * greetings[Int(machine)])
    }

    bad = Int(pick) % kits.size
    Studio.set_bad_job("kit{bad}", mishap)
    expect run_command("drain --retries {retries}").exit_code == 1
    for at, kit in kits {
      expect Studio.scored("kit{at}") == if at == bad { 0 } else { kit.sheets }
    }

    expect saved_queue().jobs.map(job => job.waiting) == [kits[bad].sheets]
  })
}

// A plain model of which one-sheet jobs a lone plotter is sent, if it follows this plan.
fn jobs_due(names: [Text], plan: [Conduct], retries: Int) -> List<Text> {
  var sent = List<Text>(), retries_left = retries, may_blame = true
  for name in names {
    loop {
      conduct = plan.get(sent.size) else Conduct.normal
      sent.push(name)
      if conduct is :die { return sent }
      if conduct is :reject { break }
      is_blamed = retries_left == 0 and may_blame and conduct is not :normal | :lose_track
      if is_blamed {
        may_blame = false
      } else if conduct is not :normal {
        if retries_left == 0 { return sent }
        retries_left -= 1
      }

      if conduct.verdict.starts_with("DONE") {
        retries_left = retries
        may_blame = true
      }

      if is_blamed or not conduct.verdict.starts_with("FAILED") { break }
    }
  }

  sent
}

// Each none is a jam, so that those are drawn often.
type JammingPlan = List<Conduct?> where it.size <= 8

test "whatever a plotter does, it blames one job at most between plotted sheets, and only by FAILED" (
  steps: JammingPlan,
  retries: Retries,
) {
  set_time_limit(120s)
  with_queue([], () => {
    names: List<Text> = ["a", "b", "c", "d"]
    for name in names { add_job(name, 300, 1) }
    plan = steps.map(step => step else Conduct.jam)
    Studio.plan(:large, plan)
    _ = run_command("drain --timeout 30s --retries {retries}")
    expect Studio.jobs_sent() == jobs_due(names, plan, retries)
  })
}
