// Drains, run on a simulated machine against the plotters of fake_studio.tests.
import server/scenarios { CommandResult, run_command, start_command, wait, write_file }
import ./fake_studio { Studio, Workshop }
import ./main

with scenarios, Studio = Workshop {}

const drain = "drain --timeout 30s"

// Each order is a job's name, the side of its square paper, and its number of sheets.
fn with_queue(orders: [(Str, Int, Int)], scene: fn()) {
  scenarios.run(main.main, autostart: false, beside: fake_studio.serve, () => {
    write_file("plotters.json", fake_studio.plotters_file)
    for (name, side, sheets) in orders {
      write_file("pattern", fake_studio.pattern_of(name))
      expect run_command("add {name} pattern --paper {side}x{side} --sheets {sheets}").exit_code
        == 0
    }

    scene()
  })
}

fn listed() -> Text { run_command("list").stdout }

test "the plotters work at once, and each gets only paper that it takes" {
  with_queue([("dragon", 400, 2), ("crane", 150, 4)], () => {
    process = start_command(drain)
    expect process.wait_for_exit(35s) == 0  // That's six sheets in the time of three.
    expect process.stdout() == "the queue is empty\n" and listed() == process.stdout()
    expect Studio.scored_on(:small) == ["crane", "crane", "crane"]
    expect Studio.scored_on(:large) == ["dragon", "dragon", "crane"]
  })
}

test "a job that fits no plotter stays queued with the reason, until one takes it" {
  with_queue([("banner", 300, 2), ("crane", 150, 1)], () => {
    write_file("plotters.json", fake_studio.plotters_file.replace("400x400", "400x299"))
    expect run_command(drain).exit_code == 1
    expect listed()
      == "job 1 banner 300x300: 2 of 2 to plot\n  held: no plotter takes 300x300 paper\n"
    expect Studio.scored("banner") == 0 and Studio.scored("crane") == 1

    write_file("more.json", fake_studio.plotters_file)
    expect run_command("{drain} --plotters more.json").exit_code == 0
    expect Studio.scored("banner") == 2
  })
}

test "a second drain of the same queue is refused" {
  with_queue([("crane", 150, 2)], () => {
    first = start_command(drain)
    wait(1s)
    expect run_command(drain) == CommandResult {
      exit_code: 2,
      stderr: "crease: the queue is in use by another crease command\n",
    }

    expect first.wait_for_exit(1m) == 0 and Studio.scored("crane") == 2
  })
}

test "a wrong list of plotters is refused before anything is plotted" {
  with_queue([("crane", 150, 1)], () => {
    (from, to, complaint) = each(
      (`"large"`, `"small"`, "two plotters are named small"),
      (":7002", "", "must be HOST:PORT"),
      ("400x400", "A3", "must be a width and a height"),
    )
    write_file("plotters.json", fake_studio.plotters_file.replace(from, to))
    refusal = run_command(drain)
    expect refusal.exit_code == 2 and refusal.stderr.contains(complaint)
    expect Studio.scored("crane") == 0
  })
}
