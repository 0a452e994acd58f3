# Notes

## Rules that must always hold
1. No paper is wasted: a sheet that was plotted, or may have been, is never sent again.
2. No kit is short: a sheet leaves the queue only when it's known to be plotted, so however a drain
   ends, the queue lists exactly the sheets that are left, and flags those that may be.
3. A job only goes to a plotter that can take its paper. One that fits none stays queued, with a
   reason.
4. After one interrupt, the jobs under way finish and no other job starts.
5. After a second interrupt, SIGTERM or SIGHUP, no plotter gets another sheet. The drain waits for
   the current ones, unless a further Ctrl-C quits it. SIGTERM and SIGHUP never do.
6. A plotter fails at most `--retries` + 2 times in a run without plotting a sheet in between, and
   a silent or broken one doesn't hold up the others.
7. One job that plotters always answer with `FAILED`, at once or when they're asked, never by itself
   keeps another job from being plotted.
8. A command that exits with 0 has made exactly its one change, which is never lost, even if a drain
   ends or is killed meanwhile. One that's refused has changed nothing, unless the disk failed at
   its very last sync. No change breaks rule 1 or 2, or makes a queue look replaced.
9. A sheet never counts as plotted on a `DONE` whose pattern crease knows it cut short, even if that
   `DONE` answers a later `ASK`. Such a late one isn't a second failure of the plotter's.
10. No command overrules an answer that a living drain has counted, saved or not.

## Other rules

### Jobs and stopping
- Several plotters may work on one job. It's "under way" once this run has sent one of its sheets,
  even if a rush job then overtakes it, and any plotter that takes its paper may finish it.
- A job is held, with each plotter's reason, if all those that take its paper have set it aside or
  been left out. So is one whose pattern can't be read, or has changed since it was added. Every run
  works its reasons out afresh.
- A finished job has left the queue, so `sheets` can't raise its order. Jobs may share a name.
- On quitting, answers that were already read count, and a sheet that was even partly sent stays
  flagged. Quitting isn't a plotter's failure, and gives no job a reason to be held.
- A drain's listing and exit code describe the queue at the moment that it ends.

### Plotters
- A plotter gets no new sheet until it has answered for its unconfirmed ones, even if with
  `UNKNOWN`. During a stop, it's asked about a job that isn't under way only if there's a new sheet
  for it.
- A sheet whose pattern was cut short is asked about and listed like any other, until its plotter
  says `DONE`. That gives back no retries, unless an earlier run made the cut and the job is removed
  during the `ASK`.
- Whatever follows the ticket and a space in a `DONE` or `UNKNOWN` line is ignored.
- A plotter's failures are a failed connection, silence, a wrong greeting or reply, and in answer to
  `PLOT`, `FAILED`, `UNKNOWN` or a `DONE` whose pattern was cut short.
- A plotter that has used its chance to blame a job on an unanswered `PLOT` doesn't get it back if
  it then says `UNKNOWN`, or a person settles that sheet. No job is set aside then.
- Used retries, jobs that were set aside and plotters that were left out are forgotten when a run
  ends, and no command undoes them sooner.
- Renaming a plotter leaves its unconfirmed sheets for a person to settle.

### Commands during a drain
- Commands work while a drain is stopping too, and busy or silent plotters never keep one out.
  `list` shows the sheets being plotted as unconfirmed. A change adds no line to the progress.
- Answers about a removed job's sheets, or silence, are reported and count for or against the
  plotter, but those sheets are never asked about.
- `settle` is refused while a drain waits for that sheet, even if its job has been removed, but not
  during the pause and the greeting before an `ASK`. If a drain asks a plotter while it can't write
  that plotter's lock file, or has an unsaved answer from it, every `settle` is refused until that
  drain ends. It's already stopping by then.
- A drain waits for as long as another command holds the queue. Once it's quitting, it gives each
  save two seconds, and exits with 2 if the last one can't be made.
- While standard error is blocked, a drain sends no sheet. Once it's unblocked, the drain obeys each
  signal that came before it sends another. Other commands still work, unless a line about a signal
  or a failure blocked in mid-save.

### The queue's folder
- If a save fails during a drain, each plotter stops after its current sheet, and the save is
  retried. That doesn't count as an interrupt, so it still takes three Ctrl-Cs to quit.
- If queue.json is damaged or deleted during a drain, the drain stops in the same way, and doesn't
  overwrite it. A replaced one stays refused whatever commands then do to it. Only if the very file
  that the drain last saved or followed is put back does it save again.
- A saved queue also counts as damaged if an id is greater than its `last_id`.
- A command keeps to the folder that it opened. A drain follows one that's moved, and stops as for a
  failed save if it's deleted. The folder may be reached by a link, but its files may not be links.
- `add` copies the pattern into the folder, and refuses an empty one. To change a pattern, `remove`
  its job and add it again. The copy is deleted after the job has left the queue, or if that fails,
  by a later `drain`, `settle`, `remove` or `sheets`.
- Every file there that's named `job-N.pattern` is crease's to replace or delete. So `add` won't
  begin a queue in a folder that has one already, but no queue.json.
- drain.lock, next.lock, settle.lock and `plotter-N.lock` mustn't be deleted while a drain runs.
