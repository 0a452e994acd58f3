#!/usr/bin/env -S python3 -B
"""A plotter may stall partway through a pattern for as long as --timeout allows.

This one stalls for longer than the 30 seconds that a socket write gets by default.
"""
import time

from studio import Studio, expect_exit, huge_pattern

pattern = huge_pattern()
studio = Studio()
ada = studio.add_puppet()
studio.add_job("kit", "9x9", 1, pattern=pattern)

drain = studio.start("drain", "--timeout", "2m", "--retries", "0")
sheet = ada.next_sheet()
time.sleep(33)
assert sheet.read_pattern() == pattern
sheet.answer("DONE")
expect_exit(drain, 0, "the queue is empty\n")
