# Notes

## Rules that must always hold
1. No paper is wasted: a sheet that was plotted, or may have been, is never sent again.
2. No kit is short: a sheet leaves the queue only when it's known to be plotted, so however a drain
   ends, the queue lists exactly the sheets that are left, and flags those that may be.
3. A job only goes to a plotter that can take its paper. One that fits none stays queued, with a
   reason.
4. After one interrupt, the jobs under way finish and no other job starts.
5. After a second interrupt, SIGTERM or SIGHUP, no plotter gets another sheet. The drain waits for
   the current ones, unless a further Ctrl-C quits it. SIGTERM and SIGHUP never do.
6. A plotter fails at most `--retries` + 2 times in a run without plotting a sheet in between, and
   a silent or broken one doesn't hold up the others.
7. One job that plotters always answer with `FAILED`, at once or when they're asked, never by itself
   keeps another job from being plotted.
8. A change that exits with 0 is made exactly once and never lost, even if a drain ends or is killed
   meanwhile. One that's refused is never made, short of a failed last sync.
9. Whatever is changed during a drain, rules 1 and 2 still hold.
10. Once `sheets` exits with 0, that job's order is the number that was given, and every other job
    is as it was. When it's refused, the queue is as it was, short of a failed last sync.
11. A sheet never counts as plotted on a `DONE` whose pattern crease knows it cut short, even if
    that `DONE` answers a later `ASK`. Such a late one isn't a second failure of the plotter's.
12. No command overrules an answer that a living drain has counted, saved or not.
13. No mix of crease's own commands makes a queue look replaced.

## Other rules
- Several plotters may work on one job. A job is "under way" once this run has sent one of its
  sheets, even if a rush job then overtakes it.
- An unconfirmed sheet counts as neither plotted nor unplotted. It stays in the queue, flagged,
  until its plotter or a person says what became of it.
- A plotter takes paper that's no larger than its largest, either way round. It has no smallest.
- The queue's order is rush jobs first, then the others, each by lowest id. Listings use it, and a
  free plotter gets a sheet of the first job in it that it may take. Rush never breaks off a sheet
  or overrides a stop, and changes nothing else about a job.
- If the disk fails at a command's very last sync, it exits with 2, though the change may be made.
- A sheet whose pattern was cut short is asked about and listed like any other, until its plotter
  says `DONE`. The cut is saved, so that later runs know of it.
- After one interrupt, a job under way may be finished by any plotter that takes its paper.
- On quitting, answers that were already read count. A sheet that was sent, even partly, and not
  answered stays flagged, and one that was never sent is still to plot. Quitting isn't a plotter's
  failure, and gives no job a reason to be held.
- A plotter gets no new sheet until it has answered for its unconfirmed ones, even if with
  `UNKNOWN`. During a stop, it's asked about a job that isn't under way only if there's a new sheet
  for it.
- Whatever follows the ticket and a space in a `DONE` or `UNKNOWN` line is ignored.
- A plotter's failures are a failed connection, silence, a wrong greeting or reply, and in answer to
  `PLOT`, `FAILED`, `UNKNOWN` or a `DONE` whose pattern was cut short. A plotted sheet resets their
  count.
- A plotter that has used its chance to blame a job on an unanswered `PLOT` doesn't get it back if
  it then says `UNKNOWN`, or a person settles that sheet. No job is set aside then.
- Retries, jobs that were set aside and plotters that were left out are forgotten when a run ends.
- A job is held, with each plotter's reason, if all those that take its paper have set it aside or
  been left out. So is one whose pattern can't be read, or has changed since it was added. Every run
  works its reasons out afresh.
- A saved pattern can't be edited. To change one, `remove` its job and add it again.
- If a save fails during a drain, each plotter stops after its current sheet, and the save is
  retried. That doesn't count as an interrupt, so it still takes three Ctrl-Cs to quit.
- Every command but a second drain works while a drain runs or stops, and `list` shows the sheets
  being plotted as unconfirmed. A command that can't get at the queue in two seconds is refused,
  which busy or silent plotters never cause.
- Once a change has exited with 0, the drain follows it in choosing every later sheet, and an idle
  plotter starts on new work within a second. A change adds no line to the drain's progress.
- No change gives back retries, recalls a plotter that was left out, or undoes a job's being set
  aside.
- A drain waits for a removed job's sheets that are on the plotters. Their answers, or silence, are
  reported and count for or against the plotter, but they're never asked about.
- `settle` is refused while a living drain is sending that sheet, or waiting for an answer to its
  `PLOT` or `ASK`.
- `settle` gives that refusal even if the sheet's job has been removed, and until a `DONE`, `FAILED`
  or `REJECTED` has been saved. It works during the pause and the greeting before an `ASK`.
- If a drain asks a plotter about a sheet while it can't write that plotter's lock file, or has an
  unsaved answer from it, `settle` is refused for every sheet until that drain ends. It's already
  stopping by then.
- A drain waits for as long as another command holds the queue. Once it's quitting, it gives each
  save two seconds, and exits with 2 if the last one can't be made.
- If queue.json is damaged, deleted or replaced during a drain, the drain stops as for a failed
  save, and doesn't overwrite it. A replaced one stays refused whatever commands then do to it. Only
  if the very file that the drain last saved or followed is put back does it save again.
- A drain ends when it has nothing to do, and its listing and exit code describe the queue at that
  moment. A job that comes later waits for the next run.
- A command keeps to the folder that it opened. A drain follows one that's moved, and stops as for a
  failed save if it's deleted. The folder may be reached by a link, but its files may not be links.
- `add` copies the pattern into the queue's folder, and refuses an empty one. The copy is deleted
  after the job has left the queue, or if that fails, by a later `drain`, `settle`, `remove` or
  `sheets`.
- In a queue's folder, every file named `job-N.pattern` is crease's to replace or delete. So `add`
  won't begin a queue in a folder that has one already, but no queue.json. A drain also keeps
  drain.lock, next.lock, settle.lock and `plotter-N.lock` there, which mustn't be deleted while it
  runs.
- A saved queue is refused as damaged, by every command, if two jobs have the same id, an id is
  greater than `last_id`, or two sheets have the same ticket.
- `sheets JOB N` only changes the job's order and how many of its sheets are to plot. Its plotted
  and unconfirmed sheets count towards N, and it's refused if they're more than N. If N are plotted
  and none is unconfirmed, the job is finished.
- A job that's under way stays so through `sheets`, so after one interrupt it's finished to its new
  order. A job that has finished has left the queue, and its order can't be raised.
- Names are one word of ASCII letters, digits, `-`, `_` and `.`. Jobs may share one, and plotters
  may not. Renaming a plotter leaves its unconfirmed sheets for a person to settle.
- The list of plotters can't be inside the queue's folder, since crease may not edit what names its
  hosts.
- A drain's progress goes to standard error, and the queue that's left to standard output.
- While standard error is blocked, as by Ctrl-S or a pager, a drain sends no sheet, and not even
  SIGTERM ends it. Once it's unblocked, it obeys each signal that came, before it sends another
  sheet. Other commands still work, unless a line about a signal or a failure blocked in mid-save.
