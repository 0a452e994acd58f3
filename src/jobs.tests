const square = Paper { width: 150, height: 150 }
const checksum = checksum_of("<svg/>")

test "a sheet is settled once, as plotted or as waiting again" {
  var job = Job(1, "crane", square, 2, checksum)
  job.send(SentSheet { ticket: "t1", plotter: "ada" })
  job.send(SentSheet { ticket: "t2", plotter: "bo" })
  expect job.waiting == 0 and not job.is_finished()

  expect job.settle("t2", :unplotted)
  expect not job.settle("t2", :plotted)
  expect job.settle("t1", :plotted)
  expect job.plotted == 1 and job.waiting == 1 and job.unconfirmed.is_empty()
}

test "a finished job leaves the queue, and its id isn't used again" {
  var queue = Queue()
  expect queue.add("crane", square, 1, checksum) == 1
  queue.jobs[0].send(SentSheet { ticket: "t1", plotter: "ada" })
  expect queue.without_finished_jobs().jobs.size == 1

  expect queue.jobs[0].settle("t1", :plotted)
  queue = queue.without_finished_jobs()
  expect queue.jobs.is_empty()
  expect queue.add("frog", square, 1, checksum) == 2
}

test "a saved job whose sheets don't add up is refused" {
  saved = json.encode(Job(1, "crane", square, 3, checksum))
  expect json.decode<Job>(saved).waiting == 3
  expect json.decode<Job>(saved.replace(`"waiting":3`, `"waiting":2`)) fails json.Error { .. }
}

test "a saved queue's ids may be in any order, and have gaps" {
  jobs = json.encode([Job(7, "crane", square, 1, checksum), Job(2, "frog", square, 1, checksum)])
  var queue = json.decode_saved<Queue>(`{"last_id":7,"jobs":` + jobs + "}")
  expect queue.add("lion", square, 1, checksum) == 8
}

test "a queue is read and written as the first release wrote it" {
  saved = `{"last_id":3,"jobs":[{"id":1,"name":"crane","paper":"150x150","ordered":4,"plotted":1,`
    + `"waiting":2,"unconfirmed":[{"ticket":"t1","plotter":"ada"}],`
    + `"reason":{"plotters_failed":"ada: jam"}}]}`
  expect json.encode(json.decode_saved<Queue>(saved)) == saved
}

test "any queue reads back as it was saved" (queue: Queue) {
  expect json.decode_saved<Queue>(json.pretty(json.encode(queue))) == queue
}

// Saved queues hold these, so they must never change.
test "a checksum is the pattern's SHA-256, in hex" {
  expect checksum_of("abc") == "ba7816bf8f01cfea414140de5dae2223b00361a396177a9cb410ff61f20015ad"
}
