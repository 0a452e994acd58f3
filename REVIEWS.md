# Reviews

## 2027-01-06, of 203c020
Two bugs, both seen in the built program with stand-in plotters on real sockets.

### Bug 1: a second Ctrl-C is lost while the drain is held up, and it goes on plotting
**Input.** Jobs a (5 sheets) and b (2), and one plotter that answers `DONE` after 0.2 s. Run `drain`
with standard error on a full pipe, as behind a pager that has stopped reading. It blocks after the
first sheet. Send SIGINT, and again 2 s later. Then empty the pipe.

**Right answer.** No plotter gets another sheet, and it lists `4 of 5 to plot` for job a. SPEC.md
says that a second interrupt "stops each plotter after its current sheet", and so does rule 5.
NOTES.md lets a blocked drain put off obeying a signal, but not plot on afterwards. One SIGTERM in
the same place gives the right answer.

**What it did.** It printed only `finishing the jobs under way`, and sent the other four sheets of
job a. Three SIGINTs, 0.4 s apart, also counted as one. The saved queue was exact.

**It also happens with nothing blocked.** Add one job of 5 sheets with a 300 MB pattern. Send two
SIGINTs 0.15 s apart, beginning 0.2 s after the plotter's greeting for the second sheet. It sent
four more sheets and exited with 0, in three runs of three. With a small pattern and 100,000 jobs,
two SIGINTs 0.03 s apart counted as one in two runs of three. At 0.15 s apart, I didn't see it with
a 50 MB pattern or with 10,000 jobs.

### Bug 2: after a failed save, `settle` can overrule a plotter's answer
**Input.** One job of 2 sheets, with one on ada and one on bo. Make the drain's saves fail for a
moment, as a full disk would. (I lowered its file size limit by `prlimit`. Moving queue.json aside
and back also does it.) Meanwhile ada answers `DONE`. Let saves work again, and while bo is still
plotting, run `settle TICKET unplotted` with ada's ticket, which `list` still shows as unconfirmed.
Then bo answers `DONE`.

**Right answer.** `settle` is refused, and the queue ends up empty. NOTES.md says that a living
drain's sheet can't be settled "until a `DONE`, `FAILED` or `REJECTED` has been saved". Rules 1 and
9 say that no change during a drain gets a plotted sheet sent again.

**What it did.** `settle` exited with 0. The drain reported two plotted sheets, but listed `1 of 2
to plot`, and the next drain plotted a third. The other way round, with `FAILED` from ada and
`settle TICKET plotted`, the drain said `the queue is empty` and exited with 0, with one sheet of
two plotted. Both need a person to settle the sheet wrongly, and nothing warned of it.

### For the owner to decide
I saw each of these. None breaks a written rule, but each could hurt.
- **A pattern that crashes a plotter blocks the jobs behind it, in every run.** If the plotter hangs
  up on that `PLOT`, and answers `FAILED` to the `ASK`, the job is never blamed. The plotter is left
  out, and it's the good job behind that's listed as `held: ada: it hung up`. Rule 7 only covers
  `FAILED` in answer to `PLOT`. Should it cover this too?
- **An older queue.json that's put back during a drain is followed without a word.** A job of 4
  sheets was plotted 7 times, and the drain exited with 0. Should it stop, as for a damaged queue?
- **While standard error is blocked, SIGTERM doesn't end a drain** until the pipe is read.
- **A job with no checksum is plotted from a pattern that's been cut short.** Only an older crease
  adds such jobs.
- **`remove` drops a job's unconfirmed sheets without a word,** though `sheets` refuses to. That
  refusal is the open question in NOTES.md.

### What else I tried, and found right
- About 260 random runs, of 39,000 sheets in all. Two to five plotters failed, rejected, hung up and
  answered late, while three users ran `add`, `sheets`, `remove`, `rush` and `unrush`, through each
  kind of stop and `kill -9`. Every kit that wasn't removed came out at its last accepted order, and
  no paper went to a plotter that was too small.
- `sheets` at each edge of its rule, during a stop, and while twelve plotters took 50 MB patterns.
- Odd names, and the largest counts, paper sizes and timeouts. A drain of 2,000 jobs took 11 s.
- Plotters that end lines with CRLF, trickle a reply, put control codes in a reason, or answer
  `FAILED` and hang up without reading a 50 MB pattern.
- A closed terminal, `nohup`, a drain suspended past its timeout, and Ctrl-C on `drain 2>&1 | cat`.
- A queue reached by a link, moved during a drain, inside another, or cut short, and `list` piped
  into `add`.
