const small = 0
const large = 1

// Each order is the side of a square of paper, and a number of sheets.
fn dispatcher_for(orders: [(paper.Millimeters, jobs.SheetCount)]) -> Dispatcher {
  var queue = Queue()
  for (side, sheets) in orders {
    _ = queue.add("kit", Paper { width: side, height: side }, sheets, jobs.checksum_of("<svg/>"))
  }

  Dispatcher(
    queue,
    [
      Station { name: "small", largest_paper: Paper { width: 200, height: 200 } },
      Station { name: "large", largest_paper: Paper { width: 400, height: 400 } },
    ],
    retries: 1,
  )
}

fn Dispatcher.reserved(edit self, plotter: Size, ticket: Word) -> Sheet {
  @reserve(plotter, ticket) else panic("there's a sheet for this plotter")
}

fn Dispatcher.plotted(edit self, plotter: Size, ticket: Word) -> Sheet {
  sheet = @reserved(plotter, ticket)
  expect @start(sheet)
  @note_answer(sheet, :done)
  sheet
}

test "each plotter gets the oldest job that it can take" {
  var run = dispatcher_for([(500, 1), (300, 1), (100, 2)])
  expect run.plotted(small, "a").job == 3
  expect run.plotted(large, "b").job == 2
  expect run.plotted(large, "c").job == 3
  expect run.reserve(small, "d") is none and run.reserve(large, "e") is none
}

test "rush jobs come first, by id, and one that a plotter can't take doesn't delay it" {
  var run = dispatcher_for([(100, 1), (100, 1), (500, 1), (300, 1), (100, 1)])
  for id in [5, 4, 3, 2] { expect run.queue.set_rush(id, true) }
  expect run.plotted(small, "a").job == 2
  expect run.plotted(small, "b").job == 5
  expect run.plotted(large, "c").job == 4
  expect run.plotted(large, "d").job == 1
}

test "a sheet that wasn't plotted can go to another plotter" {
  var run = dispatcher_for([(100, 1)])
  sheet = run.reserved(small, "a")
  expect run.reserve(large, "b") is none

  run.note_answer(sheet, :failed("jam"))
  run.note_answer(run.reserved(large, "b"), :done)
  expect run.snapshot().jobs[0].is_finished()
}

test "only a job that fits no plotter is held" {
  run = dispatcher_for([(401, 1), (400, 1)])
  expect run.snapshot().jobs.map(job => job.reason) == [some(:fits_no_plotter), none]
}

test "only failures in a row use up a plotter's retries" {
  var run = dispatcher_for([(300, 2)])
  expect run.note_failure(large, "smoke", none) is :retry
  run.note_answer(run.reserved(large, "a"), :done)
  expect run.note_failure(large, "smoke", none) is :retry
  expect run.note_failure(large, "fire", none) is :left_out
  expect run.is_over() and run.snapshot().jobs[0].reason == :plotters_failed("large: fire")
}

test "a sheet in doubt is its own plotter's to account for" {
  var run = dispatcher_for([(100, 1)])
  sheet = run.reserved(small, "a")
  expect run.sheet_in_doubt(small) == sheet and not run.has_work(large) and not run.is_over()

  run.note_answer(sheet, :unknown)
  expect run.is_over() and run.snapshot().jobs[0].unconfirmed.size == 1
}

test "a sheet that was reserved before an interrupt doesn't start a job after it" {
  var run = dispatcher_for([(100, 2), (100, 1)])
  sheet = run.reserved(small, "a")
  run.interrupt()
  expect run.stage == :finishing_jobs
  expect not run.start(sheet) and run.is_over()
}

test "a shutdown asks about a job that isn't under way only if the plotter is still wanted" {
  var run = dispatcher_for([(300, 1), (100, 2)])
  earlier = run.reserved(large, "a")
  _ = run.plotted(small, "b")
  run.interrupt()
  expect run.stage == :finishing_jobs
  expect run.reserve(large, "c") is none and run.sheet_in_doubt(large) == earlier

  _ = run.plotted(small, "d")
  expect run.sheet_in_doubt(large) is none and run.is_over()
}

test "following a command's change keeps the answers that weren't saved, and counts none twice" {
  var run = dispatcher_for([(100, 3)])
  first = run.reserved(small, "a")
  second = run.reserved(large, "b")
  var saved = run.snapshot()
  run.note_answer(first, :done)
  run.note_answer(second, :failed("jam"))
  if each(false, true) { saved = run.snapshot() }

  _ = saved.add("frog", first.paper, 1, jobs.checksum_of("<svg/>"))
  run.follow(saved)
  expect run.snapshot().jobs.map(job => (job.plotted, job.waiting)) == [(1, 2), (0, 1)]
}

test "following a command's change keeps a cut that wasn't saved" {
  var run = dispatcher_for([(100, 1)])
  sheet = run.reserved(small, "a")
  saved = run.snapshot()
  run.note_cut(sheet)
  cut = each(Cut.awaiting_answer, :despite_done)
  if cut is :despite_done { run.note_answer(sheet, :done) }

  marked = run.snapshot()
  expect marked.jobs[0].unconfirmed == [SentSheet { ticket: "a", plotter: "small", cut }]
  run.follow(saved)
  expect run.snapshot() == marked
}

test "an answer about a removed job counts for its plotter, and doesn't bring the job back" {
  var run = dispatcher_for([(100, 2)])
  expect run.note_failure(small, "smoke", none) is :retry
  sheet = run.reserved(small, "a")
  var saved = run.snapshot()
  expect saved.remove(1)
  run.follow(saved)

  answer = each(Answer.done, :failed("jam"), :rejected("no"), :unknown)
  run.note_answer(sheet, answer)
  expect run.snapshot() == saved and run.is_over()
  expect (run.note_failure(small, "fire", none) is :retry) == (answer is :done)
}

test "a reserved sheet is kept through a change, unless its job is removed or overtaken" {
  var run = dispatcher_for([(100, 1), (100, 1)])
  var saved = run.snapshot()
  sheet = run.reserved(small, "a")
  if each(false, true) { saved = run.snapshot() }  // Another plotter's task may have saved it.

  change = each("rush 1", "rush 2", "remove 1", "remove 2")
  id = if change.ends_with("1") { 1 } else { 2 }
  expect if change.starts_with("rush") { saved.set_rush(id, true) } else { saved.remove(id) }
  run.follow(saved)

  is_kept = change is "rush 1" | "remove 2"
  expect run.renew(sheet) == is_kept
  if not is_kept { run.follow(saved) }  // It stays put back, even if the next save fails.
  expect run.snapshot().jobs.sum(job => job.unconfirmed.size) == if is_kept { 1 } else { 0 }
}
