// The commands that edit and show the queue, run on a simulated machine.
import server/scenarios {
  CommandResult, check_all_or_nothing, check_concurrent, read_file, run_command, write_file,
}
import ./scenes { queue_text }

with scenarios

const add_cranes = "add crane crane.svg --paper 150x150 --sheets 3"
const add_frog = "add frog crane.svg --paper 200x100 --sheets 1"

fn with_tool(scene: fn()) {
  scenarios.run(main, autostart: false, files: [("crane.svg", "<svg/>"), ("empty.svg", "")], scene)
}

test "jobs are listed in the order that they were added" {
  with_tool(() => {
    expect run_command(add_cranes) == CommandResult { stdout: "added job 1\n" }
    expect run_command(add_frog) == CommandResult { stdout: "added job 2\n" }
    expect run_command("list").stdout
      == "job 1 crane 150x150: 3 of 3 to plot\njob 2 frog 200x100: 1 of 1 to plot\n"
    expect read_file("queue/job-1.pattern") == "<svg/>"
  })
}

test "add succeeds if nobody reads its output, and says so on standard error" {
  with_tool(() => {
    scenarios.set_disk_fault(:slow(1s))  // This lets the reader go first.
    process = scenarios.start_command(add_cranes)
    process.close_output()
    expect process.wait_for_exit(1m) == 0 and process.stderr() == "added job 1\n"
    expect run_command("list").stdout == "job 1 crane 150x150: 3 of 3 to plot\n"
  })
}

test "--queue names another folder" {
  with_tool(() => {
    expect run_command("--queue kits {add_frog}").exit_code == 0
    expect run_command("list --queue kits").stdout == "job 1 frog 200x100: 1 of 1 to plot\n"
    expect run_command("list")
      == CommandResult { exit_code: 2, stderr: "crease: \"queue\": no such file or folder\n" }
  })
}

const absent_plotter = `[{"name": "ada", "address": "127.0.0.1:1", "largest_paper": "210x297"}]`

fn drain_with_absent_plotter() -> Text {
  write_file("plotters.json", absent_plotter)
  drained = run_command("drain --retries 1 --pause 10ms --timeout 1s")
  expect drained.exit_code == 1 and drained.stderr.contains("left out")
  drained.stdout
}

test "a refused connection is never blamed on a job" {
  with_tool(() => {
    expect run_command("add knot crane.svg --paper 150x150 --sheets 5")
      == CommandResult { stdout: "added job 1\n" }
    expect run_command("add crane crane.svg --paper 150x150 --sheets 6")
      == CommandResult { stdout: "added job 2\n" }
    refusal = run_command("add frog missing.svg --paper 150x150 --sheets 2")
    expect refusal.exit_code == 2
      and refusal.stdout == ""
      and refusal.stderr.contains("missing.svg")

    expect drain_with_absent_plotter() == """
      job 1 knot 150x150: 5 of 5 to plot
        held: ada: connection refused
      job 2 crane 150x150: 6 of 6 to plot
        held: ada: connection refused

      """
  })
}

const flagged_cranes = `
  {"last_id": 1, "jobs": [{"id": 1, "name": "crane", "paper": "150x150", "ordered": 3,
    "plotted": 0, "waiting": 2, "unconfirmed": [{"ticket": "t1", "plotter": "ada"}]}]}
  `

test "a plotter that can't be reached keeps its flagged sheet" {
  with_tool(() => {
    write_file("queue/queue.json", flagged_cranes)
    write_file("queue/job-1.pattern", "<svg/>")
    expect drain_with_absent_plotter() == """
      job 1 crane 150x150: 2 of 3 to plot
        and 1 UNCONFIRMED on ada, ticket t1
        held: ada: connection refused

      """
  })
}

const cut_cranes_fan_and_kite = `
  {"last_id": 3, "jobs": [
    {"id": 1, "name": "crane", "paper": "150x150", "ordered": 2, "plotted": 0, "waiting": 0,
      "unconfirmed": [{"ticket": "t1", "plotter": "ada", "cut": "despite_done"},
        {"ticket": "t2", "plotter": "ada", "cut": "awaiting_answer"}]},
    {"id": 2, "name": "fan", "paper": "297x210", "ordered": 1, "plotted": 0, "waiting": 1,
      "unconfirmed": []},
    {"id": 3, "name": "kite", "paper": "211x297", "ordered": 1, "plotted": 0, "waiting": 1,
      "unconfirmed": []}
  ]}
  `

test "a saved queue's cuts and reasons last through a drain and other jobs' changes" {
  with_tool(() => {
    write_file("queue/queue.json", cut_cranes_fan_and_kite)
    for id in 1..=3 { write_file("queue/job-{id}.pattern", "<svg/>") }
    expect drain_with_absent_plotter() == """
      job 1 crane 150x150: 0 of 2 to plot
        and 1 UNCONFIRMED on ada, ticket t1, pattern cut short
        and 1 UNCONFIRMED on ada, ticket t2
      job 2 fan 297x210: 1 of 1 to plot
        held: ada: connection refused
      job 3 kite 211x297: 1 of 1 to plot
        held: no plotter takes 211x297 paper

      """

    expect run_command("settle t1 plotted") == CommandResult {}
    expect_refusal("settle t1 unplotted", "no unconfirmed sheet has ticket t1")
    expect run_command("remove 3") == CommandResult {}
    expect run_command("add frog crane.svg --paper 150x150 --sheets 2")
      == CommandResult { stdout: "added job 4\n" }
    expect run_command("list").stdout == """
      job 1 crane 150x150: 0 of 2 to plot
        and 1 UNCONFIRMED on ada, ticket t2
      job 2 fan 297x210: 1 of 1 to plot
        held: ada: connection refused
      job 4 frog 150x150: 2 of 2 to plot

      """
  })
}

const crane_and_giant = `
  {"last_id": 2, "jobs": [
    {"id": 1, "name": "crane", "paper": "150x150", "ordered": 3, "plotted": 0, "waiting": 2,
      "unconfirmed": [{"ticket": "t1", "plotter": "ada"}]},
    {"id": 2, "name": "giant", "paper": "900x900", "ordered": 1, "plotted": 0, "waiting": 1,
      "unconfirmed": []}
  ]}
  `

test "rush jobs are listed first, and the mark changes nothing else" {
  with_tool(() => {
    write_file("queue/queue.json", crane_and_giant)
    for id in [1, 2] { write_file("queue/job-{id}.pattern", "<svg/>") }
    expect run_command("add frog crane.svg --paper 150x150 --sheets 2 --rush")
      == CommandResult { stdout: "added job 3\n" }
    expect run_command("list").stdout == """
      job 3 frog 150x150: 2 of 2 to plot, rush
      job 1 crane 150x150: 2 of 3 to plot
        and 1 UNCONFIRMED on ada, ticket t1
      job 2 giant 900x900: 1 of 1 to plot

      """

    expect run_command("rush 2") == CommandResult {}
    expect drain_with_absent_plotter() == """
      job 2 giant 900x900: 1 of 1 to plot, rush
        held: no plotter takes 900x900 paper
      job 3 frog 150x150: 2 of 2 to plot, rush
        held: ada: connection refused
      job 1 crane 150x150: 2 of 3 to plot
        and 1 UNCONFIRMED on ada, ticket t1
        held: ada: connection refused

      """

    for command in ["unrush 3", "rush 2", "unrush 1"] {
      expect run_command(command) == CommandResult {}
    }

    for command in ["rush 9", "unrush 9"] {
      expect run_command(command)
        == CommandResult { exit_code: 2, stderr: "crease: there's no job 9 in the queue\n" }
    }

    expect run_command("list").stdout == """
      job 2 giant 900x900: 1 of 1 to plot, rush
        held: no plotter takes 900x900 paper
      job 1 crane 150x150: 2 of 3 to plot
        and 1 UNCONFIRMED on ada, ticket t1
        held: ada: connection refused
      job 3 frog 150x150: 2 of 2 to plot
        held: ada: connection refused

      """
  })
}

const half_plotted_and_held = `
  {"last_id": 2, "jobs": [
    {"id": 1, "name": "crane", "paper": "150x150", "ordered": 6, "plotted": 4, "waiting": 2,
      "unconfirmed": []},
    {"id": 2, "name": "giant", "paper": "900x900", "ordered": 3, "plotted": 0, "waiting": 3,
      "unconfirmed": [], "reason": "fits_no_plotter", "rush": true,
      "checksum": "cd1fafe3cc7f06f55ead3f0dce39300aca7a8911793e76fcdd327799c0709ac2"}
  ]}
  `

fn write_half_plotted_queue() {
  write_file("queue/queue.json", half_plotted_and_held)
  for id in [1, 2] { write_file("queue/job-{id}.pattern", "<svg/>\n") }
}

fn expect_refusal(command: Str, why: Str) {
  saved = queue_text()
  expect run_command(command) == CommandResult { exit_code: 2, stderr: "crease: {why}\n" }
  expect queue_text() == saved
}

test "sheets changes an order, which its plotted sheets count towards and may finish" {
  with_tool(() => {
    write_half_plotted_queue()
    giant = "job 2 giant 900x900: 1 of 1 to plot, rush\n  held: no plotter takes 900x900 paper\n"
    for command in ["sheets 1 10", "sheets 2 1", "sheets 2 1"] {
      expect run_command(command) == CommandResult {}
    }

    expect_refusal("sheets 1 3", "job 1 already has 4 plotted")
    expect run_command("list").stdout == "{giant}job 1 crane 150x150: 6 of 10 to plot\n"
    expect_refusal("sheets 2 0", "N must be at least 1, and not too large (see --help)")

    expect run_command("sheets 1 4") == CommandResult {}
    expect_refusal("sheets 1 5", "there's no job 1 in the queue")
    expect run_command("list").stdout == giant
    expect read_file("queue/job-1.pattern") is none
    expect read_file("queue/job-2.pattern") == "<svg/>\n"
  })
}

test "sheets takes just the numbers that add takes" {
  with_tool(() => {
    write_half_plotted_queue()
    (number, exit_code) = each(
      ("1", 0),
      ("72057594037927936", 0),
      ("72057594037927937", 2),
      ("0", 2),
      ("-1", 2),
      ("1.5", 2),
      ("many", 2),
    )
    expect run_command("add frog crane.svg --paper 9x9 --sheets {number}").exit_code == exit_code
    expect run_command("sheets 2 {number}").exit_code == exit_code
    order = if exit_code == 0 { number } else { "3" }
    expect run_command("list").stdout.starts_with("job 2 giant 900x900: {order} of {order} to plot")
  })
}

test "the help and the refusals say that the fewest sheets is 1" {
  with_tool(() => {
    expect run_command("add --help").stdout
      .contains("how many sheets to plot (at least 1) (required)")
    refusal =
      run_command("{each("sheets 1", "add frog crane.svg --paper 9x9 --sheets")} {each(-1, 0)}")
    expect refusal.exit_code == 2 and refusal.stderr.contains("must be at least 1")
  })
}

test "--help mentions sheets" {
  with_tool(() => expect run_command("--help").stdout.contains("\n  sheets JOB N "))
}

test "a job that makes no sense is refused" {
  with_tool(() => {
    job = each(
      "crane crane.svg --paper 150x150 --sheets 0",
      "crane crane.svg --paper A4 --sheets 1",
      "a/b crane.svg --paper 150x150 --sheets 1",
      "crane missing.svg --paper 150x150 --sheets 1",
      "crane empty.svg --paper 150x150 --sheets 1",
    )
    expect run_command("add {job}").exit_code == 2
    expect read_file("queue/queue.json") is none
  })
}

test "removing a job deletes its pattern, and nothing else" {
  with_tool(() => {
    expect run_command(add_cranes).exit_code == 0 and run_command(add_frog).exit_code == 0
    write_file("queue/job-notes.pattern", "mine")
    expect run_command("remove 1") == CommandResult {}
    expect run_command("list").stdout == "job 2 frog 200x100: 1 of 1 to plot\n"
    expect read_file("queue/job-1.pattern") is none and read_file("queue/job-2.pattern") == "<svg/>"
    expect read_file("queue/job-notes.pattern") == "mine"
    expect run_command("remove 1")
      == CommandResult { exit_code: 2, stderr: "crease: there's no job 1 in the queue\n" }
  })
}

test "a damaged queue is reported, and never overwritten" {
  with_tool(() => {
    expect run_command(add_cranes).exit_code == 0
    saved = queue_text()
    damaged = each("", "\{}", saved.replace(`"waiting": 3`, `"waiting": 2`), saved.first_bytes(40))
    write_file("queue/queue.json", damaged)

    refusal = run_command(add_frog)
    expect refusal.exit_code == 2 and refusal.stderr.contains("is damaged")
    expect queue_text() == damaged
  })
}

test "a queue whose ids could clash is refused, and its patterns are left alone" {
  with_tool(() => {
    expect run_command(add_cranes).exit_code == 0 and run_command(add_frog).exit_code == 0
    saved = queue_text()
    (from, to) = each((`"last_id": 2`, `"last_id": 1`), (`"id": 2`, `"id": 1`))
    write_file("queue/queue.json", saved.replace(from, to))
    write_file("crane.svg", "<svg>another</svg>")
    write_file("plotters.json", "[]")

    refusal = run_command(each(add_cranes, "list", "drain", "remove 1", "settle t1 plotted"))
    expect refusal.exit_code == 2 and refusal.stderr.contains("is damaged")
    expect refusal.stderr.contains("ids must all differ, and none may be greater than last_id")
    expect queue_text() == saved.replace(from, to)
    expect read_file("queue/job-1.pattern") == "<svg/>"
    expect read_file("queue/job-2.pattern") == "<svg/>"
  })
}

test "two commands at once act as if one ran after the other" {
  with_tool(() => {
    expect run_command(add_cranes).exit_code == 0
    check_concurrent(
      add_cranes,
      each(add_frog, "list", "remove 1", "rush 1", "sheets 1 5"),
      reads: ["list"],
      busy: ["in use"],
    )
  })
}

test "whatever fails, a job is added whole or not at all" {
  set_time_limit(120s)
  with_tool(() => {
    expect run_command(add_cranes).exit_code == 0
    check_all_or_nothing(add_frog, reads: ["list"])
  })
}

// A queue as a killed drain might leave it.
const flagged_queue = `
  {"last_id": 3, "jobs": [
    {"id": 1, "name": "crane", "paper": "150x150", "ordered": 4, "plotted": 1, "waiting": 1,
      "unconfirmed": [{"ticket": "t1", "plotter": "ada"}, {"ticket": "t2", "plotter": "bo"}]},
    {"id": 3, "name": "frog", "paper": "200x100", "ordered": 1, "plotted": 0, "waiting": 0,
      "unconfirmed": [{"ticket": "t3", "plotter": "cy"}]}
  ]}
  `

fn write_flagged_queue() {
  write_file("queue/queue.json", flagged_queue)
  for id in [1, 3] { write_file("queue/job-{id}.pattern", "<svg/>") }
}

test "add, settle and remove change one job, and leave the others and their flags alone" {
  with_tool(() => {
    write_flagged_queue()
    first_flag = "  and 1 UNCONFIRMED on ada, ticket t1\n"
    cranes =
      "job 1 crane 150x150: 1 of 4 to plot\n{first_flag}  and 1 UNCONFIRMED on bo, ticket t2\n"
    frog = "job 3 frog 200x100: 0 of 1 to plot\n  and 1 UNCONFIRMED on cy, ticket t3\n"
    (command, exit_code, left) = each(
      (add_frog, 0, "{cranes}{frog}job 4 frog 200x100: 1 of 1 to plot\n"),
      ("settle t2 plotted", 0, "job 1 crane 150x150: 1 of 4 to plot\n{first_flag}{frog}"),
      ("settle t2 unplotted", 0, "job 1 crane 150x150: 2 of 4 to plot\n{first_flag}{frog}"),
      ("settle t3 plotted", 0, cranes),
      ("settle t plotted", 2, "{cranes}{frog}"),
      ("remove 1", 0, frog),
      ("remove 2", 2, "{cranes}{frog}"),
    )
    expect run_command(command).exit_code == exit_code
    expect run_command("list").stdout == left
    for id in [1, 3] {
      expect (read_file("queue/job-{id}.pattern") == "<svg/>") == left.contains("job {id} ")
    }
  })
}

test "an order can be cut down to its plotted and unconfirmed sheets, and no further" {
  with_tool(() => {
    write_flagged_queue()
    listing = run_command("list").stdout
    expect_refusal(
      "sheets 1 {each(1, 2)}",
      "job 1 has 1 plotted and 2 unconfirmed, so its order can't go below 3 for now",
    )
    expect run_command("sheets 1 3") == CommandResult {}
    expect run_command("list").stdout == listing.replace("1 of 4", "0 of 3")

    for command in ["settle t1 plotted", "settle t2 unplotted"] {
      expect run_command(command) == CommandResult {}
    }

    expect_refusal("sheets 1 1", "job 1 already has 2 plotted")
    expect run_command("sheets 1 2") == CommandResult {}
    expect run_command("list").stdout.starts_with("job 3 ")
  })
}

test "whatever fails, an order is changed whole or not at all" {
  with_tool(() => {
    expect run_command(add_cranes).exit_code == 0
    write_half_plotted_queue()
    (command, old_patterns): (Str, List<Text>) =
      each(("sheets 1 10", []), ("sheets 1 4", ["queue/job-1.pattern"]))
    check_all_or_nothing(command, reads: ["list"], ignored_files: old_patterns)
  })
}

test "two commands that change one job at once act as if one ran after the other" {
  with_tool(() => {
    write_half_plotted_queue()
    check_concurrent(
      "sheets 1 10",
      each("sheets 1 4", "sheets 1 5", "rush 1", "remove 1"),
      reads: ["list"],
      busy: ["in use"],
    )
  })
}

test "whatever fails, settle, remove and rush happen whole or not at all" {
  with_tool(() => {
    expect run_command(add_cranes).exit_code == 0
    write_flagged_queue()

    // The pattern of a job that leaves may outlast a failure, until the next command that tidies.
    (command, old_patterns): (Str, List<Text>) = each(
      ("settle t2 unplotted", []),
      ("settle t3 plotted", ["queue/job-3.pattern"]),
      ("remove 1", ["queue/job-1.pattern"]),
      ("rush 3", []),
    )
    check_all_or_nothing(command, reads: ["list"], ignored_files: old_patterns)
  })
}

test "a pattern that was left behind is deleted by the next command that tidies" {
  with_tool(() => {
    write_flagged_queue()
    write_file("queue/job-2.pattern", "<svg/>")
    expect run_command("settle t1 plotted") == CommandResult {}
    expect read_file("queue/job-2.pattern") is none
  })
}

test "a queue that has one ticket on two sheets is refused" {
  with_tool(() => {
    write_file("queue/queue.json", flagged_queue.replace(each("t2", "t3"), "t1"))
    write_file("plotters.json", "[]")
    expect run_command(each("drain", "list", "settle t1 plotted")) == CommandResult {
      exit_code: 2,
      stderr: "crease: \"queue/queue.json\" is damaged: two sheets have ticket t1\n",
    }
  })
}

test "add refuses a queue that has no id left, and doesn't crash" {
  with_tool(() => {
    write_file("queue/queue.json", `{"last_id": 72057594037927936, "jobs": []}`)
    expect run_command(add_frog) == CommandResult {
      exit_code: 2,
      stderr: "crease: the queue has no id left for another job\n",
    }
  })
}

test "add doesn't begin a queue over the patterns of one whose queue.json was put aside" {
  with_tool(() => {
    expect run_command(add_cranes).exit_code == 0 and run_command(add_frog).exit_code == 0
    scenarios.remove_file("queue/queue.json")
    write_file("crane.svg", "<svg>another</svg>")

    expect run_command(add_frog) == CommandResult {
      exit_code: 2,
      stderr: "crease: won't begin a queue in a folder that has job-1.pattern but no queue.json\n",
    }

    expect read_file("queue/job-1.pattern") == "<svg/>" and read_file("queue/queue.json") is none
  })
}

test "add doesn't begin a queue over a stray pattern in the folder that --queue names" {
  with_tool(() => {
    write_file("kits/job-7.pattern", "<svg/>")
    expect run_command("{add_frog} --queue kits") == CommandResult {
      exit_code: 2,
      stderr: "crease: won't begin a queue in a folder that has job-7.pattern but no queue.json\n",
    }
  })
}

table Stranger | file: Str {
  first_id     | "job-1.pattern"
  second_id    | "job-2.pattern"
  distant_id   | "job-900.pattern"
  no_id        | "job-notes.pattern"
  drawing      | "crane.svg"
  backup       | "queue.json.old"
}

table Invocation | command: Str {
  add            | "add frog crane.svg --paper 200x100 --sheets 1"
  drain          | "drain"
  remove         | "remove 1"
  settle         | "settle t1 plotted"
}

type Invocations = List<Invocation> where it.size <= 4

test "whatever is run in a folder that isn't a queue, the files that it had are kept" (
  strangers: Set<Stranger>,
  invocations: Invocations,
) {
  with_tool(() => {
    write_file("plotters.json", "[]")
    for stranger in strangers { write_file("queue/{stranger.file}", "mine") }
    for invocation in invocations {
      exit_code = run_command(invocation.command).exit_code
      for stranger in strangers { expect read_file("queue/{stranger.file}") == "mine" }

      // Only a name that crease might use stands in its way.
      if invocation is :add {
        is_in_the_way = strangers.any(stranger => stranger is :first_id | :second_id | :distant_id)
        expect exit_code == if is_in_the_way { 2 } else { 0 }
      }
    }
  })
}

test "whatever fails in a queue's first add, it can be run again" {
  with_tool(() => {
    _ = simulate(() => run_command(add_cranes))
    expect run_command(add_frog).exit_code == 0
  })
}
