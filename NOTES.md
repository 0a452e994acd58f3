# Notes

## Open questions about the spec
- **What should `add` do if the disk fails at its very last sync?** The job is then in the queue,
  but may not outlast a power cut. Taken as a failed save, so it exits with 2, and a script that
  retries without looking at `list` orders the kit twice. Exiting with 0 could lose the kit instead.
- **Does an early `DONE` count if quitting then cuts its pattern short?** Taken as yes, since an
  answer is final, and those already read count. So a plotter that says `DONE` before it has read
  the pattern can leave a kit short, as it can at a timeout.

## Rules that must always hold
1. No paper is wasted: a sheet that was plotted, or may have been, is never sent again.
2. No kit is short: a sheet leaves the queue only when it's known to be plotted, so however a drain
   ends, the queue lists exactly the sheets that are left, and flags those that may be.
3. A job only goes to a plotter that can take its paper. One that fits none stays queued, with a
   reason.
4. After one interrupt, the jobs under way finish and no other job starts.
5. After a second interrupt, SIGTERM or SIGHUP, no plotter gets another sheet. The drain waits for
   the current ones, unless a further Ctrl-C quits it. SIGTERM and SIGHUP never do.
6. A plotter fails at most `--retries` + 2 times in a run without plotting a sheet in between, and
   a silent or broken one doesn't hold up the others.
7. One job that plotters always answer with `FAILED` never, by itself, keeps another job from being
   plotted.

## Other rules
- Several plotters may work on one job. A job is "under way" once this run has sent one of its
  sheets.
- An unconfirmed sheet counts as neither plotted nor unplotted. It stays in the queue, flagged,
  until its plotter or a person says what became of it.
- A plotter takes paper that's no larger than its largest, either way round. It has no smallest.
- A free plotter gets a sheet of the oldest job that it can take.
- After one interrupt, a job under way may be finished by any plotter that takes its paper.
- On quitting, answers that were already read count. A sheet that was sent, even partly, and not
  answered stays flagged, and one that was never sent is still to plot. Quitting isn't a plotter's
  failure, and gives no job a reason to be held.
- A plotter gets no new sheet until it has answered for its unconfirmed ones, even if with
  `UNKNOWN`. During a stop, it's asked about a job that isn't under way only if there's a new sheet
  for it.
- Whatever follows the ticket and a space in a `DONE` or `UNKNOWN` line is ignored.
- A plotter's failures are a failed connection, silence, a wrong greeting or reply, and `FAILED` or
  `UNKNOWN` in answer to `PLOT`. A plotted sheet resets their count.
- Retries, jobs that were set aside and plotters that were left out are forgotten when a run ends.
- A job is held, with each plotter's reason, if all those that take its paper have set it aside or
  been left out. So is one whose pattern can't be read, or has changed since it was added. Every run
  works its reasons out afresh.
- A saved pattern can't be edited. To change one, `remove` its job and add it again.
- A job that was saved without a checksum is plotted from its file as it is, unless that's empty.
- If a save fails during a drain, each plotter stops after its current sheet, and the save is
  retried. That doesn't count as an interrupt, so it still takes three Ctrl-Cs to quit.
- While a drain runs, only `list` works on its queue, and shows the sheets being plotted as
  unconfirmed. Other commands wait two seconds, and are then refused.
- A command keeps to the folder that it opened. A drain follows one that's moved, and stops as for a
  failed save if it's deleted. The folder may be reached by a link, but its files may not be links.
- `add` copies the pattern into the queue's folder, and refuses an empty one. The copy is deleted
  after the job has left the queue, or if that fails, by a later `drain`, `settle` or `remove`.
- In a queue's folder, every file named `job-N.pattern` is crease's to replace or delete. So `add`
  won't begin a queue in a folder that has one already, but no queue.json.
- A saved queue is refused as damaged, by every command, if two jobs have the same id, an id is
  greater than `last_id`, or two sheets have the same ticket.
- `remove` also drops the job's unconfirmed sheets.
- Names are one word of ASCII letters, digits, `-`, `_` and `.`. Jobs may share one, and plotters
  may not. Renaming a plotter leaves its unconfirmed sheets for a person to settle.
- The list of plotters can't be inside the queue's folder, since crease may not edit what names its
  hosts.
- A drain's progress goes to standard error, and the queue that's left to standard output.
- While standard error is blocked, as by Ctrl-S or a pager, a drain sends no sheet and obeys no
  signal.
