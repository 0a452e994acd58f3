// A queue.json that's replaced during a drain. Only the large plotter takes 300x300 paper, and a
// sheet takes 10s.
import server/scenarios { HostProcess, read_file, remove_file, start_command, wait, write_file }
import ./fake_studio { Studio, Workshop }
import ./scenes { add_job, drain, finish_and_check, listed, send_signals, with_queue }

with scenarios, Studio = Workshop {}

fn queue_text() -> Text {
  read_file("queue/queue.json") else panic("the queue was saved")
}

// The drain has to stop after its current sheets, and leave the queue as it is now.
fn expect_refused(process: HostProcess) {
  text = queue_text()
  sent = Studio.jobs_sent()
  expect process.wait_for_exit(1h) == 2
  expect process.stderr().ends_with("crease: queue.json was replaced during the drain\n")
  expect queue_text() == text and Studio.jobs_sent() == sent
}

test "an older queue that's put back stops the drain, and isn't overwritten" {
  with_queue([("crane", 300, 4)], () => {
    older = queue_text()
    (moment, sent) = each((25s, 3), (5s, 1), (9.99s, 1))
    process = start_command(drain)
    wait(moment)
    write_file("queue/queue.json", older)
    expect_refused(process)
    expect Studio.jobs_sent().size == sent
  })
}

test "the jobs of a queue that's begun afresh aren't taken for the old ones" {
  with_queue([("bad", 300, 1), ("old", 300, 3)], () => {
    Studio.plan(:large, [:reject])
    process = start_command(drain)
    wait(5s)
    send_signals(process, [:int, :stop])
    for file in ["queue.json", "job-1.pattern", "job-2.pattern"] { remove_file("queue/{file}") }
    for name in ["new1", "new2"] { add_job(name, 300, 2) }
    process.signal(:cont)
    expect_refused(process)
    expect listed() == "job 1 new1 300x300: 2 of 2 to plot\njob 2 new2 300x300: 2 of 2 to plot\n"
    finish_and_check([("new1", 300, 2), ("new2", 300, 2)])
  })
}
