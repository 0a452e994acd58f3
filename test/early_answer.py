#!/usr/bin/env -S python3 -B
"""A plotter may refuse a sheet from the request's first line, and leave the pattern unread."""
from studio import Studio, expect_exit, huge_pattern

studio = Studio()
ada = studio.add_puppet()
for job in ["hang-up", "hold"]:
    studio.add_job(job, "9x9", 1, pattern=huge_pattern())
studio.add_job("crane", "9x9", 1)
drain = studio.start("drain", "--retries", "0")

dropped = ada.next_sheet()
dropped.answer("REJECTED", "too large")
dropped.hang_up()

held = ada.next_sheet()
held.answer("REJECTED", "too large")

crane = ada.next_sheet()
assert crane.read_pattern() == b"<svg/>"
crane.answer("DONE")
crane.hang_up()

expect_exit(drain, 1, """\
job 1 hang-up 9x9: 1 of 1 to plot
  held: ada: too large
job 2 hold 9x9: 1 of 1 to plot
  held: ada: too large
""")
