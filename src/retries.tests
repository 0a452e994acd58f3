// Plotters that are silent or broken: how often they're tried, and what the others do meanwhile.
import server/scenarios { run_command, start_command, wait, write_file }
import ./fake_studio { Conduct, Studio, Workshop }
import ./scenes { listed, run_drain, start_drain, with_queue }

with scenarios, Studio = Workshop {}

test "a silent plotter is tried three times, while the other carries on" {
  with_queue([("dragon", 300, 1), ("crane", 150, 2)], () => {
    Studio.set_mute(:large, true)
    process = start_drain()
    wait(21s)
    expect Studio.scored("crane") == 2 and process.exit_code() is none

    expect process.wait_for_exit(80s) == 1  // That's three timeouts and two pauses in all.
    expect Studio.calls_to(:large) == 3
    expect listed() == "job 1 dragon 300x300: 1 of 1 to plot\n  held: large: silent for 30s\n"
  })
}

test "by default, a silent plotter gets four tries of five minutes, five seconds apart" {
  with_queue([("dragon", 300, 1)], () => {
    Studio.set_mute(:large, true)
    process = start_command("drain")
    expect process.wait_for_exit(20m + 14s) is none
    expect process.wait_for_exit(2s) == 1 and Studio.calls_to(:large) == 4
  })
}

test "the drain doesn't wait for a silent plotter that it no longer needs" {
  with_queue([("crane", 150, 1)], () => {
    Studio.set_mute(:large, true)
    expect start_drain().wait_for_exit(11s) == 0
  })
}

test "a plotter that fails every sheet is tried three times" {
  with_queue([("dragon", 300, 5)], () => {
    Studio.plan(:large, List.filled(9, each(Conduct.jam, :lose_request, :lose_track)))
    expect run_drain().exit_code == 1
    expect Studio.attempts_on(:large) == 3
  })
}

test "--retries sets the number of tries, and each run counts them afresh" {
  with_queue([("dragon", 300, 1)], () => {
    (option, tries) = each(("--retries 0", 1), ("--retries 1", 2), ("", 4))
    Studio.plan(:large, List.filled(8, Conduct.jam))
    for runs in 1..=2 {
      expect run_command("drain {option}".trim()).exit_code == 1
      expect Studio.attempts_on(:large) == runs * tries
    }
  })
}

test "a plotter that's off, or isn't the one that was named, gets no sheet" {
  with_queue([("dragon", 300, 1)], () => {
    write_file("plotters.json", fake_studio.plotters_file.replace("7002", each("7001", "7003")))
    expect run_drain().exit_code == 1
    expect listed().starts_with("job 1 dragon 300x300: 1 of 1 to plot\n  held: large: ")
    expect Studio.scored("dragon") == 0
  })
}

test "an idle plotter takes over a sheet that comes back" {
  with_queue([("crane", 150, 2)], () => {
    Studio.plan(:small, [:lose_request, :jam, :jam])
    expect run_drain().exit_code == 0
    expect Studio.scored_on(:large) == ["crane", "crane"] and Studio.scored("crane") == 2
  })
}
