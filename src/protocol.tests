test "a request gives the pattern's size, and then the pattern" {
  paper = Paper { width: 150, height: 100 }
  expect plot_request("t1", "crane", paper, "a\nb") == "PLOT t1 crane 150x100 3\na\nb".bytes
}

test "each answer is understood" {
  expect read_answer("DONE t1", "t1") == :done
  expect read_answer("FAILED t1 out of paper", "t1") == :failed("out of paper")
  expect read_answer("REJECTED t1", "t1") == :rejected("no reason given")
  expect read_answer("UNKNOWN t1", "t1") == :unknown
}

test "nothing else confirms a sheet" {
  line = each("", "DONE", "DONE t2", "DONE t11", "DONE  t1", "done t1", "READY t1")
  expect read_answer(line, "t1") is none
}

test "a plotter's words can't act on the terminal" {
  expect read_answer("FAILED t1 \u{1b}[2J", "t1") == :failed("\u{fffd}[2J")
}

test "only the plotter's exact name is its greeting" {
  expect is_greeting("READY ada", "ada")
  expect not is_greeting(
    each("", "READY", "READY ad", "READY ada2", "READY ada ", "BUSY ada"),
    "ada",
  )
}
