# Reviews
These describe the program as it was. Bugs 1 to 3 have since been fixed, and so have the early
`DONE`, the crashing pattern and the older queue.json. README.md gives the rest, under "Limits".

## 2027-01-06, of 203c020
Two bugs, both seen in the built program with stand-in plotters on real sockets.

### Bug 1: a second Ctrl-C is lost while the drain is held up, and it goes on plotting
**Input.** Jobs a (5 sheets) and b (2), and one plotter that answers `DONE` after 0.2 s. Run `drain`
with standard error on a full pipe, as behind a pager that has stopped reading. It blocks after the
first sheet. Send SIGINT, and again 2 s later. Then empty the pipe.

**Right answer.** No plotter gets another sheet, and it lists `4 of 5 to plot` for job a. SPEC.md
says that a second interrupt "stops each plotter after its current sheet", and so does rule 5.
NOTES.md lets a blocked drain put off obeying a signal, but not plot on afterwards. One SIGTERM in
the same place gives the right answer.

**What it did.** It printed only `finishing the jobs under way`, and sent the other four sheets of
job a. Three SIGINTs, 0.4 s apart, also counted as one. The saved queue was exact.

**It also happens with nothing blocked.** Add one job of 5 sheets with a 300 MB pattern. Send two
SIGINTs 0.15 s apart, beginning 0.2 s after the plotter's greeting for the second sheet. It sent
four more sheets and exited with 0, in three runs of three. With a small pattern and 100,000 jobs,
two SIGINTs 0.03 s apart counted as one in two runs of three. At 0.15 s apart, I didn't see it with
a 50 MB pattern or with 10,000 jobs.

### Bug 2: after a failed save, `settle` can overrule a plotter's answer
**Input.** One job of 2 sheets, with one on ada and one on bo. Make the drain's saves fail for a
moment, as a full disk would. (I lowered its file size limit by `prlimit`. Moving queue.json aside
and back also does it.) Meanwhile ada answers `DONE`. Let saves work again, and while bo is still
plotting, run `settle TICKET unplotted` with ada's ticket, which `list` still shows as unconfirmed.
Then bo answers `DONE`.

**Right answer.** `settle` is refused, and the queue ends up empty. NOTES.md says that a living
drain's sheet can't be settled "until a `DONE`, `FAILED` or `REJECTED` has been saved". Rules 1 and
9 say that no change during a drain gets a plotted sheet sent again.

**What it did.** `settle` exited with 0. The drain reported two plotted sheets, but listed `1 of 2
to plot`, and the next drain plotted a third. The other way round, with `FAILED` from ada and
`settle TICKET plotted`, the drain said `the queue is empty` and exited with 0, with one sheet of
two plotted. Both need a person to settle the sheet wrongly, and nothing warned of it.

### For the owner to decide
I saw each of these. None breaks a written rule, but each could hurt.
- **A pattern that crashes a plotter blocks the jobs behind it, in every run.** If the plotter hangs
  up on that `PLOT`, and answers `FAILED` to the `ASK`, the job is never blamed. The plotter is left
  out, and it's the good job behind that's listed as `held: ada: it hung up`. Rule 7 only covers
  `FAILED` in answer to `PLOT`. Should it cover this too?
- **An older queue.json that's put back during a drain is followed without a word.** A job of 4
  sheets was plotted 7 times, and the drain exited with 0. Should it stop, as for a damaged queue?
- **While standard error is blocked, SIGTERM doesn't end a drain** until the pipe is read.
- **A job with no checksum is plotted from a pattern that's been cut short.** Only an older crease
  adds such jobs.
- **`remove` drops a job's unconfirmed sheets without a word,** though `sheets` refuses to. That
  refusal is the open question in NOTES.md.

### What else I tried, and found right
- About 260 random runs, of 39,000 sheets in all. Two to five plotters failed, rejected, hung up and
  answered late, while three users ran `add`, `sheets`, `remove`, `rush` and `unrush`, through each
  kind of stop and `kill -9`. Every kit that wasn't removed came out at its last accepted order, and
  no paper went to a plotter that was too small.
- `sheets` at each edge of its rule, during a stop, and while twelve plotters took 50 MB patterns.
- Odd names, and the largest counts, paper sizes and timeouts. A drain of 2,000 jobs took 11 s.
- Plotters that end lines with CRLF, trickle a reply, put control codes in a reason, or answer
  `FAILED` and hang up without reading a 50 MB pattern.
- A closed terminal, `nohup`, a drain suspended past its timeout, and Ctrl-C on `drain 2>&1 | cat`.
- A queue reached by a link, moved during a drain, inside another, or cut short, and `list` piped
  into `add`.

## 2027-01-06, second review, of 6cfa881
Two more bugs, both in rare situations, and seen in the built program with stand-in plotters on real
sockets. Neither loses a sheet or plots one twice. The code hasn't changed since the review above.

### Bug 3: if a queue is begun afresh during a drain, new jobs are taken for the old ones
**Input.** Jobs bad (1 sheet) and old (3). ada answers `REJECTED TICKET too dense` for bad, and
takes 2 s over a sheet of old. During that sheet, send one Ctrl-C. Then clear the queue and enter
new orders, leaving the .lock files alone:

    rm queue/queue.json queue/*.pattern
    crease add new1 p.svg --paper 150x150 --sheets 2
    crease add new2 p.svg --paper 150x150 --sheets 2

**Right answer.** Nothing more is sent, and both new jobs are listed as `2 of 2 to plot`, and not
held. SPEC.md and rule 4 say that no job starts after one interrupt, and NOTES.md says that a drain
stops if queue.json is deleted. No plotter has ever seen new1.

**What it did.** It started new2 after the interrupt and plotted both sheets, with no warning. It
listed new1 as `held: ada: too dense`, which was ada's answer about another job. That happened in
ten runs of ten from a script, and in two of two with a 1 s wait after `rm` while the drain was
suspended by Ctrl-Z. With that wait and no Ctrl-Z it did stop, but still gave new1 the false reason.

### Bug 4: a SIGHUP that follows one SIGINT makes a suspended drain quit
**Input.** One job of 2 sheets, and ada takes 5 s over each. During the first, suspend the drain
with SIGTSTP (Ctrl-Z). Send SIGINT, then SIGHUP, then SIGCONT, 1 s apart.

**Right answer.** It waits for ada's `DONE`, and lists `1 of 2 to plot` with nothing flagged. Rule 5
and README.md say that SIGHUP never quits, and no Ctrl-C came after it. It does wait when it isn't
suspended, or with SIGTERM in place of SIGHUP.

**What it did.** It printed `quitting`, and left the sheet `UNCONFIRMED`, in four runs of four. The
opposite happens too: with SIGTERM and then SIGINT while it's suspended, it should quit, but waits.

### For the owner to decide
I saw each of these. README.md or NOTES.md allows them, or is silent, but each could hurt.
- **An early `DONE` can leave a kit of half-scored sheets, without a word.** A plotter answered
  `DONE` and then read a 10 MB pattern too slowly for `--timeout 2s`. It got a third or less of each
  of three sheets. The drain said `plotted a sheet` three times, deleted the pattern and exited with
  0. Suspending the drain past its timeout did the same to one sheet on a plotter that was fast
  enough. Should a drain flag such a sheet, or at least say that it cut the pattern short?
- **That can also happen with no timeout.** A plotter sent an early `DONE`, and a blank line 2 s
  later, before reading. It got 120 KB of a 200 KB pattern and then a reset, and the sheet counted.
  README.md doesn't say whether a plotter may send anything after its answer.
- **Two orders of one jamming pattern block the jobs behind them, in every run,** as README.md
  warns. But the good job is listed as `held: ada: jam` just as they are, so the listing doesn't say
  which to `remove`.
- **Ctrl-Z on a drain can lock out every change** until it's resumed, with `the queue is in use`.
  That was 8 tries in 20 with two plotters at 10 ms a sheet, and should be rare with real ones.
- **After SIGTERM, a plotter that greets but never answers still gets every retry.** The stop took
  four timeouts, which would be 20 minutes by default.

### What else I tried, and found right
- Real waits: answers after 70, 290 and 310 s with the default timeout. With `--timeout 1h`, an
  answer after 400 s, and a greeting or a read that stalled for 330 s.
- An early `DONE` and then up to 280 s of slow or stalled reading. The whole pattern arrived.
- An address that never connects, IPv6, host names, `--pause 0s` with endless retries, three queues
  sharing two plotters, and too few file descriptors for 20 plotters.
- Each kind of stop while another process held the queue's lock. Commands while standard error was
  blocked with up to six plotters. A second drain after the .lock files were deleted.
- Patterns from pipes, links, the queue's own files and names that aren't UTF-8. Odd `--queue`
  paths, malformed lists of plotters, hand edits of queue.json, links in place of the queue's files,
  closed or full standard streams, and `add` killed while it saved a 200 MB pattern.
- Reasons with quotes, backslashes and invalid UTF-8, and at the 4,096-byte edge, saved and listed.
- A 2.2 GB pattern, 200 plotters on 1,000 jobs (3 s), and commands during drains of 300 MB patterns
  or 100,000 jobs (0.4 s at most). A drain's memory is about twice the pattern for each plotter.
