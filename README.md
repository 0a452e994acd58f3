# crease

Works through a saved queue of origami crease patterns, keeping several plotters busy at once.
However it stops, the next run neither plots a sheet twice nor leaves a kit short.

## Try it
Build it with `stet build`, which writes tmp/main. Then, from this folder, with two pretend
plotters:

    mkdir tmp/demo && cp tmp/main tmp/demo/crease && cd tmp/demo
    timeout 120 python3 ../../test/stand_in.py ada 7001 &
    timeout 120 python3 ../../test/stand_in.py bo 7002 &
    echo '[{"name": "ada", "address": "127.0.0.1:7001", "largest_paper": "210x297"},
           {"name": "bo", "address": "127.0.0.1:7002", "largest_paper": "420x594"}]' > plotters.json

    echo '<svg/>' > crane.svg
    ./crease add crane crane.svg --paper 150x150 --sheets 6
    ./crease add giant-crane crane.svg --paper 900x900 --sheets 1
    ./crease drain

The cranes are plotted, and it ends by printing what's left, as `./crease list` does at any time:

    job 2 giant-crane 900x900: 1 of 1 to plot
      held: no plotter takes 900x900 paper

`./crease remove 2` cancels that job. Sizes are in millimeters. The queue is the folder queue/,
unless you give `--queue`, and `./crease drain --help` lists the other options.

## Rush orders
`add ... --rush` adds a rush job, `rush JOB` marks a queued one, and `unrush JOB` makes it ordinary
again. Rush jobs are listed and plotted first, and then the others, each by lowest id:

    job 3 frog 150x150: 2 of 2 to plot, rush

A rush job overtakes a half-plotted one, but never breaks off a sheet or overrides a stop.

## Changing how many sheets a job orders
`sheets JOB N` makes that job's order N sheets in all, and keeps its id and its place. Those already
plotted count towards N, so with 4 of 6 plotted, `sheets 1 10` leaves:

    job 1 crane 150x150: 6 of 10 to plot

If exactly N are plotted, the job is finished, and if more are, it's refused. Unconfirmed sheets,
such as those on the plotters now, may turn out to be plotted, so N has to leave room for them too.
To go lower, wait for their answers or `settle` them, or `remove` the job.

## Changing the queue while it drains
`add`, `settle`, `remove`, `sheets`, `rush` and `unrush` work during a drain, several at once. Once
one exits with 0, its change is saved, and the drain follows it in choosing every later sheet. An
idle plotter starts on new work within a second. A drain still ends when it has nothing to do, so a
job that comes after that waits for the next run.

- `remove` begins no more of the job's sheets. The drain still waits for those on the plotters.
- `sheets` leaves a job under way, so after one Ctrl-C it's finished to its new order.
- `settle` is refused while the drain is sending that sheet, or waiting for an answer about it, or
  has an answer that it hasn't been able to save.
- A second drain is refused, and so is a command that can't get at the queue in two seconds.

Don't put another queue.json in place during a drain. The drain takes it to be replaced if,
compared with the last that it saved or followed, it has any of these:

- a lower last id, or a job back that had left;
- a job's id with another name, paper or pattern;
- a job with fewer plotted, or without a sheet whose answer the drain awaits or hasn't yet saved.

It then stops after the current sheets, leaves that file alone, and exits with 2, saying
`queue.json was replaced during the drain`. Any other difference is taken for a command's change.

The .lock files in the queue's folder are how commands and a drain keep out of each other's way.
They hold nothing back once a drain has ended or died, so there's never a need to delete them.

## Stopping
- **One Ctrl-C** lets the jobs under way finish, and starts no more.
- **A second**, or SIGTERM or SIGHUP, stops each plotter after its current sheet.
- **A third Ctrl-C**, or one after SIGTERM or SIGHUP, quits without waiting for any plotter. Sheets
  that were sent and not answered are flagged, for the next run to ask about. SIGTERM and SIGHUP
  never quit like this, however many come.
- **After a kill or a power cut**, the sheets that were on the plotters are flagged, as below.

Ctrl-Cs that are at least 0.1 s apart each count, however busy or blocked the drain is, unless it's
suspended.

`drain` exits with 0 if the queue is empty, and with 1 if sheets are left. Any command exits with 2
for wrong input, or a queue that it can't read or save. Once `add` has saved its job, it exits
with 0. If it can't write `added job N` to standard output, it tries standard error. A save that
fails at its last step may still leave the job queued, so after a disk error, check `list` first.

## Silent plotters and unconfirmed sheets
A plotter has `--timeout` (5m) to answer. That includes sending it the pattern, so allow for one
that plots as it reads. After a failure it's tried again, up to `--retries` (3) times in a row and
`--pause` (5s) apart, and is then left out while the others carry on.

If a plotter with no retries left answers `FAILED` to a sheet, the job is blamed first. It's set
aside for that plotter for the rest of the run, and other plotters may still take it. After the
pause the plotter carries on, and its next failure of any kind leaves it out. Only a plotted sheet
gives back its retries, and this one chance to blame a job. So two jamming jobs in a row can't be
told from a broken plotter, and still put it out. `remove` one of them to reach the jobs behind.

A plotter with no retries left that gives no valid answer to a sheet, as when the pattern crashes
it, uses that same chance. After the pause it's asked about the sheet, and if it answers `FAILED`,
the job is set aside with that reason. So a crashed plotter must be back within `--pause`, or the
failed connection leaves it out.

Each sheet is saved as unconfirmed before it's sent. If no answer comes, crease asks the plotter
what became of it, in this run and in later ones, and never just sends it again. Meanwhile it's
flagged:

    job 1 crane 150x150: 2 of 6 to plot
      and 1 UNCONFIRMED on bo, ticket 0b6f1d52-7c1e-4f0a-9d43-5a8e2c7b9f10

If the plotter can't say, look in its tray, and run `crease settle TICKET plotted` or
`crease settle TICKET unplotted`.

If a timeout, a hang-up or quitting keeps crease from sending a sheet's whole pattern, a `DONE` for
that sheet doesn't count, whenever it comes. The sheet may be half scored, so it stays flagged, and
its line ends with `, pattern cut short`. No run asks about it again, and it holds no plotter back.
Look at it, and `settle` it. Unless you quit, it's a failure of the plotter's.

## What a plotter has to do
crease opens a TCP connection for each request. Lines end with a newline, and a plotter's are at
most 4,096 bytes, counting that. The plotter begins with `READY NAME`, giving its name in
plotters.json. crease then hangs up, or sends one of these:

- `PLOT TICKET JOB WxH SIZE`, and then SIZE bytes of pattern, as they were in the file. Plot one
  sheet.
- `ASK TICKET`. Say what became of that sheet, once it's no longer being plotted.

| Answer | Meaning | What crease does |
|-|-|-|
| `DONE TICKET` | It was plotted | Takes it off the queue, unless its pattern was cut short |
| `FAILED TICKET WHY` | It wasn't, and never will be | Queues it again |
| `REJECTED TICKET WHY` | The same, and this machine won't take this job | Leaves the job to other plotters |
| `UNKNOWN TICKET` | The plotter can't tell, as after losing its memory | Keeps it flagged |

An answer is final. So a plotter that's asked about a ticket that it never got answers `FAILED`, and
refuses that ticket if it comes late. The queue is only as exact as these answers are true.

A plotter needn't read a pattern before it answers. crease then stops sending it, unless the answer
is `DONE`. A plotter must send nothing after its answer, or it may lose the end of the pattern.

crease can't see what a plotter really reads. It only knows whether it could hand the whole pattern
to the network, whose buffers may hold megabytes. After a kill or a power cut it doesn't know even
that, and believes the plotter.

## Limits
- Signals to a suspended drain may be merged, or taken out of order. So SIGINT and then SIGHUP can
  quit it, and SIGTERM and then SIGINT may not.
- Ctrl-Z can catch a drain in mid-save. Every change is then refused as `in use` until it's resumed.
- While standard error is blocked, not even SIGTERM ends a drain until that's read.
- After SIGTERM, a plotter that greets but never answers still gets every try. The stop can take
  `--retries` + 2 timeouts, which is 25 minutes by default. A Ctrl-C then quits.
- When two bad jobs in a row put a plotter out, the good jobs behind are held with the same reason,
  so the listing doesn't say which to `remove`. The drain's progress does.
- `remove` drops a job's unconfirmed sheets without a word.
- A job that an older crease added has no checksum. It's plotted from its file as it is, even if
  that has been cut short, unless it's empty.
- An older crease doesn't know of sheets whose patterns were cut short, and may count them.
- A drain needs about twice the pattern's size in memory for each plotter.

## What's proved and what's tested
Each proof covers one command, one plotter's work, or one of the drain's decisions. What joins them
up is only tested: running the command that you typed with the values that you gave, reading the
list of plotters, passing on signals, and the locks and timing that let plotters and commands work
at once.

### Proved, and where each proof stops
- **The accounts.** A job's plotted, waiting and unconfirmed sheets always add up to its order. No
  two jobs share an id, and none is above the last id that was given out. A saved queue that breaks
  these rules is refused. The step that drops jobs before a save drops just the finished ones.
- **`add`, `settle`, `remove`, `sheets`, `rush` and `unrush`** each save the queue that they read,
  with their one change and every other job as it was. Once that save has succeeded, they exit with
  0, short of a kill or a panic. That they accept every valid request is proved for `sheets` alone.
  What they print, and that a broken standard error can't change the exit code, are only tested.
- **`sheets`** sets the job's order to N, and changes only its waiting sheets to match. Having read
  the queue, it tries to save exactly when the job is there and has at most N sheets plotted or
  unconfirmed. It succeeds exactly when that save does.
- **Saved patterns.** `add` saves a pattern before its job, under an id that no queued job has, and
  gives the job its checksum. It only begins a new queue where there's no queue.json. A pattern is
  only deleted after a save, and only if its job has no sheet left. A drain keeps to the folder that
  it opened. That the saved pattern is a true copy of your file, the patterns' file names, that old
  ones do get deleted, and refusing a folder of stray ones are only tested.
- **Changes during a drain.** Before each save, a drain locks the queue, reads it, and takes in any
  text that it doesn't recognize. That keeps other commands' changes and the drain's own answers. It
  never undoes a stop, or changes which jobs are under way or what's known of a plotter. An answer
  about a removed job changes nothing in the queue. **That no change is then overwritten is only
  tested,** as are noticing one within a second and waiting for a removed job's sheets.
- **A replaced queue.** A drain only takes in a queue that has passed the check for the differences
  listed above. That check compares the last id and every job with the earlier queue, or with a
  save that failed. What it compares within a job, which sheets are awaited, and that crease's own
  commands always pass it are only tested.
- **`settle`** only saves after it has looked for a drain that's waiting for that ticket, or has
  barred all settling, and found none. That it finds one whenever it should, as it must until an
  answer is saved, is only tested.
- **The rush order.** A plotter's next sheet is chosen from the first job in the queue's order that
  it may take, and the choice is checked again before it's sent. That this check sees the latest
  changes is only tested.
- **Answers.** A line means done exactly when it's `DONE` and the sheet's own ticket, and then
  either nothing or a space. The same goes for the other three answers. In a drain, only `DONE`
  counts a sheet as plotted, only `FAILED` or `REJECTED` queues a sent one again, and neither
  changes any other sheet. A drain makes up no answer about a sheet that it has sent, and records
  the answer of every request that succeeds. That a request does succeed when its plotter answers,
  early or not, is only tested.
- **Patterns that are cut short.** Unless the whole request was written, its sheet is marked, before
  any answer is recorded. No answer counts a marked sheet as plotted, or gives back retries for it.
  That the mark lasts into later runs, and that such a `DONE` uses up a retry, are only tested.
- **Sending.** Once a sheet is chosen for a plotter, it's sent at most once, with the pattern that
  was read for its job. That pattern isn't empty, and matches the job's checksum if it has one. How
  the request is spelled and how a checksum is worked out are only tested.
- **Who gets a sheet.** A plotter is only chosen if it takes the paper, hasn't rejected the job or
  set it aside, and has answered for all of its unconfirmed sheets, even during a stop. When a drain
  ends, a job with waiting sheets is held exactly when no working plotter will take it. It's marked
  as fitting none exactly when that's so. Connecting to the right machine is only tested.
- **Stopping.** Once a drain has counted one interrupt, it allows only sheets of the jobs under way.
  It goes on offering those while a working plotter could take one, or be asked about one. Once it
  has counted a second, it allows none. It only allows a sheet when no signal that it has read is
  waiting to be obeyed. That it reads each Ctrl-C in time, and counts each just once, is only
  tested.
- **Quitting.** A drain quits at the third interrupt that it counts, or at one after SIGTERM or
  SIGHUP, and at nothing else. A request that's left unanswered then isn't a plotter's failure, and
  a sheet that crease never tried to send is put back. That it quits at once is only tested.
- **Retries.** Until the drain is over, each of these uses up a retry: a failed connection, a
  request that gets no answer, and `FAILED` or `UNKNOWN` for a new sheet. Only a plotted sheet gives
  retries back. The first failure with none left sets the job aside for that plotter, if it's a
  `FAILED` for a new sheet. If it's a new sheet with no valid answer, a later `FAILED` about that
  sheet does so. Any other failure with none left puts the plotter out for the run, and the drain
  doesn't wait for it. The timeouts, the pauses, and that the jobs behind a bad one do get plotted
  are only tested.

### Checked at run time
- Before each sheet is sent, crease checks that the queue that it has just saved holds that sheet's
  ticket, under its job and its plotter, and panics if it doesn't. It's proved that no sheet is sent
  without passing this check, and that a save only succeeds after a durable write of that queue's
  text. That the text reads back, and that an older save never lands on top of it, are only tested.
- Each queue that's read is checked for a ticket that's on two sheets. That check is only tested.

### Only tested
The rules in NOTES.md, taken as wholes, are only tested. So are what a listing shows and a
drain's exit code. The tests play the plotters, send the interrupts, and compare the saved queue
with what the plotters scored, through generated mishaps, kills, power cuts and failing disks. The
generated drains also check what's sent after each interrupt, and compare what's sent after each
change with a plain model. Scripts in test/ try the built program with real sockets and signals, a
300 MB pattern, 10,000 jobs, a blocked standard error, and many commands at once during a busy
drain.

crease has never been tried with a real plotter.
