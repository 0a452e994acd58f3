// Saved patterns that are damaged before or during a drain.
import server/scenarios { wait, write_file }
import ./fake_studio { Studio, Workshop }
import ./scenes { finish_and_check, listed, run_drain, start_drain, with_queue }

with scenarios, Studio = Workshop {}

test "a job whose saved pattern has become empty is held, until that's put back" {
  with_queue([("dragon", 300, 2), ("bear", 300, 1)], () => {
    write_file("queue/job-1.pattern", "")
    expect run_drain().exit_code == 1
    expect listed() == """
      job 1 dragon 300x300: 2 of 2 to plot
        held: large: can't read the pattern: "queue/job-1.pattern" is empty

      """
    expect Studio.scored_on(:large) == ["bear"] and Studio.attempts_on(:large) == 1

    write_file("queue/job-1.pattern", fake_studio.pattern_of("dragon"))
    expect run_drain().exit_code == 0 and Studio.scored("dragon") == 2
  })
}

test "a job whose saved pattern has been cut short is held" {
  with_queue([("dragon", 300, 2), ("bear", 300, 1)], () => {
    write_file("queue/job-1.pattern", "folds of dra\n")
    expect run_drain().exit_code == 1
    expect listed() == """
      job 1 dragon 300x300: 2 of 2 to plot
        held: large: can't read the pattern: "queue/job-1.pattern" has changed since it was added

      """
    expect Studio.scored_on(:large) == ["bear"] and Studio.attempts_on(:large) == 1
  })
}

const queue_without_checksums = `
  {"last_id": 1, "jobs": [{"id": 1, "name": "lion", "paper": "300x300",
    "ordered": 1, "plotted": 0, "waiting": 1, "unconfirmed": []}]}
  `

test "a job that was saved without a checksum is still plotted, unless its pattern is empty" {
  with_queue([], () => {
    write_file("queue/queue.json", queue_without_checksums)
    write_file("queue/job-1.pattern", "")
    expect run_drain().exit_code == 1 and Studio.jobs_sent().is_empty()

    write_file("queue/job-1.pattern", fake_studio.pattern_of("lion"))
    finish_and_check([("lion", 300, 1)])
  })
}

type Damage = cut(u8) | flip(u8) | append(u8) | swap_for_bear

fn damaged(pattern: [u8], damage: Damage) -> List<u8> {
  var bytes = copy pattern
  match damage {
    :cut(size) => bytes.truncate(Int(size) % pattern.size)
    :flip(bit) => bytes[Int(bit) / 8 % pattern.size] ^= u8(1) << (bit % 8)
    :append(byte) => bytes.push(byte)
    :swap_for_bear => bytes = copy fake_studio.pattern_of("bear").bytes
  }

  bytes
}

// The fake plotters check the bytes of each pattern that they get.
test "whatever becomes of a saved pattern, only the one that was added is plotted" (
  damage: Damage,
  is_during_drain: Bool,
) {
  set_time_limit(120s)
  orders: [(Str, Int, Int)] = [("lion", 300, 2), ("bear", 300, 1)]
  with_queue(orders, () => {
    pattern = fake_studio.pattern_of("lion")
    if not is_during_drain { write_file("queue/job-1.pattern", damaged(pattern, damage)) }
    process = start_drain()
    wait(5s)
    write_file("queue/job-1.pattern", damaged(pattern, damage))
    expect process.wait_for_exit(1h) == 1
    expect Studio.jobs_sent() == if is_during_drain { ["lion", "bear"] } else { ["bear"] }

    write_file("queue/job-1.pattern", pattern)
    finish_and_check(orders)
  })
}
