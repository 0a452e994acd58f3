#!/usr/bin/env -S python3 -B
"""A DONE only counts if crease could send the whole pattern."""
from studio import Studio, expect_exit, huge_pattern

pattern = huge_pattern()

for hangs_up in [False, True]:
    studio = Studio("--queue", "kits")
    ada = studio.add_puppet()
    assert studio.add_job("crane", "150x150", 3, pattern=pattern) == "1"

    drain = studio.start("drain", "--timeout", "2s", "--retries", "1", "--pause", "10ms")
    cut_sheets = []
    flags = ""
    for _ in range(2):
        sheet = ada.next_sheet()
        sheet.answer("DONE")
        if hangs_up:
            sheet.hang_up()
        cut_sheets.append(sheet)
        flags += f"  and 1 UNCONFIRMED on ada, ticket {sheet.ticket}, pattern cut short\n"
    held = "  held: ada: its pattern was cut short\n"
    expect_exit(drain, 1, f"job 1 crane 150x150: 1 of 3 to plot\n{flags}{held}")

    drain = studio.start("drain")
    sheet = ada.next_sheet()
    sheet.answer("DONE")
    assert sheet.incoming.read() == pattern  # Nothing follows it.
    sheet.hang_up()
    expect_exit(drain, 1, f"job 1 crane 150x150: 0 of 3 to plot\n{flags}")

    for sheet in cut_sheets:
        assert studio.output("settle", sheet.ticket, "unplotted") == ""
    assert studio.output("list") == "job 1 crane 150x150: 2 of 3 to plot\n"
