// Drains whose disk fails or stalls, or that are killed as they save.
import server/scenarios { set_disk_fault, start_command, wait }
import ./fake_studio { Studio, Workshop }
import ./scenes {
  check_accounts, finish_and_check, listed, run_drain, start_drain, three_kits, with_queue,
}

with scenarios, Studio = Workshop {}

test "when the disk fails, the current sheets finish and no more are sent" {
  with_queue(three_kits, () => {
    process = start_drain()
    wait(5s)
    set_disk_fault(each(:full, :error))
    expect process.wait_for_exit(6s) == 2 and process.stderr().contains("can't save the queue")
    expect Studio.attempts_on(:small) == 1 and Studio.attempts_on(:large) == 1
    check_accounts(three_kits)

    set_disk_fault(:ok)
    finish_and_check(three_kits)
  })
}

test "a save that fails ends the drain for the idle plotters too" {
  with_queue([("dragon", 300, 3)], () => {
    process = start_drain()
    wait(5s)

    // The large plotter's first sheet is confirmed while the small one waits for work.
    set_disk_fault(each(:full, :error))
    expect process.wait_for_exit(6s) == 2 and Studio.attempts_on(:large) == 1
  })
}

test "a save that failed is tried again when the other plotters have stopped" {
  with_queue([("dragon", 300, 2), ("crane", 150, 2)], () => {
    Studio.plan(:large, [:slow])
    process = start_command("drain")
    wait(5s)
    set_disk_fault(:full)
    wait(10s)
    set_disk_fault(:ok)
    expect process.wait_for_exit(31s) == 1
    expect listed() == "job 1 dragon 300x300: 1 of 2 to plot\njob 2 crane 150x150: 1 of 2 to plot\n"
  })
}

test "a slow save never lands on top of a later one, which would lose a sent sheet's ticket" {
  orders: [(Str, Int, Int)] = [("dragon", 300, 1), ("crane", 150, 1)]
  with_queue(orders, () => {
    Studio.set_greeting_delay(:small, 1s)
    Studio.set_greeting_delay(:large, 2s)
    process = start_drain()

    // The disk stalls partway through the small plotter's turn, and has recovered by the large
    // one's.
    wait(1s + 100us * each(0..40))
    set_disk_fault(:slow(3s), optional: true)
    wait(500ms)
    set_disk_fault(:ok)
    while process.exit_code() is none {
      check_accounts(orders)
      wait(500ms)
    }

    expect process.exit_code() == 0
  })
}

test "no sheet is sent that couldn't be saved first" {
  with_queue(three_kits, () => {
    set_disk_fault(:full)
    expect run_drain().exit_code == 2
    expect Studio.attempts_on(:small) == 0 and Studio.attempts_on(:large) == 0
  })
}

test "through kills, power cuts, bad disks and lost messages, each kit comes out exact" {
  set_time_limit(120s)
  orders: [(Str, Int, Int)] = [("dragon", 300, 1), ("crane", 150, 2)]
  with_queue(orders, () => {
    _ = simulate(() => run_drain())
    check_accounts(orders)
    finish_and_check(orders)
  })
}
