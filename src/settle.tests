// A person who settles sheets while a drain has answers that it couldn't save.
import server/scenarios {
  CommandResult, read_file, remove_file, run_command, start_command, wait, write_file,
}
import ./fake_studio { Conduct, Studio, Workshop }
import ./scenes { saved_queue, with_queue }

with scenarios, Studio = Workshop {}

fn with_queue_aside(time: Duration) {
  saved = read_file("queue/queue.json") else panic("the queue was saved")
  remove_file("queue/queue.json")
  wait(time)
  write_file("queue/queue.json", saved)
}

test "settle can't overrule an answer that came while the queue couldn't be saved" {
  with_queue([("crane", 150, 2)], () => {
    (conduct, fate, left) = each(
      (Conduct.normal, "unplotted", "the queue is empty\n"),
      (Conduct.jam, "plotted", "job 1 crane 150x150: 1 of 2 to plot\n"),
    )
    Studio.plan(:small, [conduct])
    Studio.plan(:large, [:slow])
    process = start_command("drain")
    wait(500ms)
    sheet = saved_queue().jobs[0].unconfirmed.first_where(sent => sent.plotter == "small")
      else panic("each plotter has a sheet")
    with_queue_aside(15s)

    expect run_command("settle {sheet.ticket} {fate}") == CommandResult {
      exit_code: 2,
      stderr: "crease: still waiting for small to answer about ticket {sheet.ticket}\n",
    }

    expect process.wait_for_exit(1m) is not none and process.stdout() == left
    expect Studio.jobs_sent().size == 2
  })
}
