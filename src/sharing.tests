// Which plotter gets which sheet, when nothing goes wrong with them.
import server/scenarios { CommandResult, run_command, wait, write_file }
import ./fake_studio { Studio, Workshop }
import ./scenes { listed, run_drain, start_drain, with_queue }

with scenarios, Studio = Workshop {}

test "the plotters work at once, and each gets only paper that it takes" {
  with_queue([("dragon", 400, 2), ("crane", 150, 4)], () => {
    process = start_drain()
    expect process.wait_for_exit(35s) == 0  // That's six sheets in the time of three.
    expect process.stdout() == "the queue is empty\n" and listed() == process.stdout()
    expect Studio.scored_on(:small) == ["crane", "crane", "crane"]
    expect Studio.scored_on(:large) == ["dragon", "dragon", "crane"]
  })
}

test "a job that fits no plotter stays queued with the reason, until one takes it" {
  with_queue([("banner", 300, 2), ("crane", 150, 1)], () => {
    write_file("plotters.json", fake_studio.plotters_file.replace("400x400", "400x299"))
    expect run_drain().exit_code == 1
    expect listed()
      == "job 1 banner 300x300: 2 of 2 to plot\n  held: no plotter takes 300x300 paper\n"
    expect Studio.scored("banner") == 0 and Studio.scored("crane") == 1

    write_file("more.json", fake_studio.plotters_file)
    expect run_drain("--plotters more.json").exit_code == 0
    expect Studio.scored("banner") == 2
  })
}

const shuffled_queue = `
  {"last_id": 3, "jobs": [
    {"id": 3, "name": "c", "paper": "300x300", "ordered": 1, "plotted": 0, "waiting": 1,
      "unconfirmed": []},
    {"id": 1, "name": "a", "paper": "300x300", "ordered": 1, "plotted": 0, "waiting": 1,
      "unconfirmed": []},
    {"id": 2, "name": "b", "paper": "300x300", "ordered": 1, "plotted": 0, "waiting": 1,
      "unconfirmed": []}
  ]}
  `

test "jobs are listed and plotted with rush ones first, and then by id, however they were saved" {
  with_queue([], () => {
    write_file("queue/queue.json", shuffled_queue)
    for at, name in ["a", "b", "c"] {
      write_file("queue/job-{at + 1}.pattern", fake_studio.pattern_of(name))
    }

    (command, order): (Str, List<Text>) =
      each(("unrush 1", ["a", "b", "c"]), ("rush 2", ["b", "a", "c"]))
    expect run_command(command) == CommandResult {}
    expect listed().lines().map(line => "{line.words().get(2) else ""}") == order
    expect run_drain().exit_code == 0 and Studio.jobs_sent() == order
  })
}

test "with no plotters, every job is held" {
  with_queue([("crane", 150, 1)], () => {
    write_file("plotters.json", "[]")
    expect run_drain() == CommandResult {
      exit_code: 1,
      stdout: "job 1 crane 150x150: 1 of 1 to plot\n  held: no plotter takes 150x150 paper\n",
    }
  })
}

test "during a drain, list shows the sheets being plotted, and a second drain is refused" {
  with_queue([("crane", 150, 2)], () => {
    first = start_drain()
    wait(1s)
    expect listed().count("UNCONFIRMED") == 2

    expect run_drain() == CommandResult {
      exit_code: 2,
      stderr: "crease: the queue is in use by another crease command\n",
    }

    expect first.wait_for_exit(1m) == 0 and Studio.scored("crane") == 2
  })
}

test "a wrong list of plotters is refused before anything is plotted" {
  with_queue([("crane", 150, 1)], () => {
    (from, to, complaint) = each(
      (`"large"`, `"small"`, "two plotters are named small"),
      (":7002", "", "must be HOST:PORT"),
      ("400x400", "A3", "must be a width and a height"),
    )
    write_file("plotters.json", fake_studio.plotters_file.replace(from, to))
    refusal = run_drain()
    expect refusal.exit_code == 2 and refusal.stderr.contains(complaint)
    expect Studio.scored("crane") == 0
  })
}
