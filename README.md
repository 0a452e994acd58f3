# crease

crease is for an origami studio that prepares kits on plotters, the machines that score fold lines
into paper. You queue jobs, each a crease pattern with a paper size and a number of sheets, and
crease shares the sheets among your plotters, keeping several busy at once. This is called draining
the queue. You can stop a drain at any time. The saved queue then lists the sheets that are left, so
the next run neither plots a sheet twice nor leaves a kit short.

## Try it
This example needs Stet and Python 3, but no real plotter. In this folder, build crease and put it
in an empty folder:

    stet build
    rm -rf tmp/demo && mkdir tmp/demo && cp tmp/main tmp/demo/crease && cd tmp/demo

Start two pretend plotters, and tell crease about them. Each of the first two lines waits until its
plotter is listening. The plotters take two seconds over a sheet, and end after ten minutes.

    (timeout 600 python3 ../../test/stand_in.py ada 7001 &) | head -n 1
    (timeout 600 python3 ../../test/stand_in.py bo 7002 &) | head -n 1
    echo '[{"name": "ada", "address": "127.0.0.1:7001", "largest_paper": "210x297"},
           {"name": "bo", "address": "127.0.0.1:7002", "largest_paper": "420x594"}]' > plotters.json

Queue two jobs, and drain the queue:

    echo '<svg/>' > crane.svg
    ./crease add crane crane.svg --paper 150x150 --sheets 6
    ./crease add giant-crane crane.svg --paper 900x900 --sheets 1
    ./crease drain

The drain reports each of the six cranes on standard error, in a line such as
`ada: job 1 crane: plotted a sheet`. It ends by printing what's left on standard output, as
`./crease list` does at any time. The giant crane is too large for either plotter, so the drain
exits with 1:

    job 2 giant-crane 900x900: 1 of 1 to plot
      held: no plotter takes 900x900 paper

`./crease remove 2` cancels that job. The queue is kept in the folder queue/, unless you give
`--queue`, and `./crease drain --help` lists the other options.

## The list of plotters
A drain reads its plotters from plotters.json, or from the file that `--plotters` names. That file
can't be inside the queue's folder. It's a JSON list like the one above, with three fields for each
plotter:

- `name` is what the plotter calls itself when crease connects, and no two plotters may share one.
  Like a job's name, it's one word of ASCII letters, digits, `-`, `_` and `.`.
- `address` is where the plotter listens, written as `HOST:PORT`.
- `largest_paper` is a width and a height in whole millimeters, as every paper size is. The plotter
  takes any paper that fits within that, either way round.

## Rush orders
`add ... --rush` adds a rush job, `rush JOB` marks a queued one, and `unrush JOB` makes it ordinary
again. Rush jobs are listed and plotted first, and then the others, each by lowest id:

    job 3 frog 150x150: 2 of 2 to plot, rush

A rush job overtakes a half-plotted one, but never breaks off a sheet or overrides a stop.

## Changing how many sheets a job orders
`sheets JOB N` makes that job's order N sheets in all, and keeps its id and its place. Those already
plotted count towards N, so with 4 of 6 plotted, `sheets 1 10` leaves:

    job 1 crane 150x150: 6 of 10 to plot

If exactly N are plotted, the job is finished, and if more are, it's refused. Unconfirmed sheets,
such as those on the plotters now, may turn out to be plotted, so N has to leave room for them too.
To go lower, wait for their answers or `settle` them, or `remove` the job.

## Changing the queue while it drains
`add`, `settle`, `remove`, `sheets`, `rush` and `unrush` work during a drain, several at once. Once
one exits with 0, its change is saved, and the drain follows it in choosing every later sheet. An
idle plotter starts on new work within a second. A drain still ends when it has nothing to do, so a
job that comes after that waits for the next run.

- `remove` begins no more of the job's sheets. The drain still waits for those on the plotters.
- `sheets` leaves a job under way, so after one Ctrl-C it's finished to its new order.
- `settle` is refused while the drain is sending that sheet, or waiting for an answer about it, or
  has an answer that it hasn't been able to save.
- A second drain is refused, and so is a command that can't get at the queue in two seconds.

Don't put another queue.json in place during a drain. The drain takes it to be replaced if,
compared with the last that it saved or followed, it has any of these:

- a lower last id, or a job back that had left;
- a job's id with another name, paper or pattern;
- a job with fewer plotted, or without a sheet whose answer the drain awaits or hasn't yet saved.

It then stops after the current sheets, leaves that file alone, and exits with 2, saying
`queue.json was replaced during the drain`. Any other difference is taken for a command's change.

The .lock files in the queue's folder are how commands and a drain keep out of each other's way.
They hold nothing back once a drain has ended or died, so there's never a need to delete them.

## Stopping
- **One Ctrl-C** lets the jobs under way finish, and starts no more.
- **A second**, or SIGTERM or SIGHUP, stops each plotter after its current sheet.
- **A third Ctrl-C**, or one after SIGTERM or SIGHUP, quits without waiting for any plotter. Sheets
  that were sent and not answered are flagged, for the next run to ask about. SIGTERM and SIGHUP
  never quit like this, however many come.
- **After a kill or a power cut**, the sheets that were on the plotters are flagged, as below.

Ctrl-Cs that are at least 0.1 s apart each count, however busy or blocked the drain is, unless it's
suspended.

`drain` exits with 0 if the queue is empty, and with 1 if sheets are left. Any command exits with 2
for wrong input, or a queue that it can't read or save. Once `add` has saved its job, it exits
with 0. If it can't write `added job N` to standard output, it tries standard error. A save that
fails at its last step may still leave the job queued, so after a disk error, check `list` first.

## Silent plotters and unconfirmed sheets
A plotter has `--timeout` (5m) to answer. That includes sending it the pattern, so allow for one
that plots as it reads. After a failure it's tried again, up to `--retries` (3) times in a row and
`--pause` (5s) apart, and is then left out while the others carry on.

If a plotter with no retries left answers `FAILED` to a sheet, the job is blamed first. It's set
aside for that plotter for the rest of the run, and other plotters may still take it. After the
pause the plotter carries on, and its next failure of any kind leaves it out. Only a plotted sheet
gives back its retries, and this one chance to blame a job. So two jamming jobs in a row can't be
told from a broken plotter, and still put it out. `remove` one of them to reach the jobs behind.

A plotter with no retries left that gives no valid answer to a sheet, as when the pattern crashes
it, uses that same chance. After the pause it's asked about the sheet, and if it answers `FAILED`,
the job is set aside with that reason. So a crashed plotter must be back within `--pause`, or the
failed connection leaves it out.

Each sheet is saved as unconfirmed before it's sent. If no answer comes, crease asks the plotter
what became of it, in this run and in later ones, and never just sends it again. Meanwhile it's
flagged:

    job 1 crane 150x150: 2 of 6 to plot
      and 1 UNCONFIRMED on bo, ticket 0b6f1d52-7c1e-4f0a-9d43-5a8e2c7b9f10

If the plotter can't say, look in its tray, and run `crease settle TICKET plotted` or
`crease settle TICKET unplotted`.

If a timeout, a hang-up or quitting keeps crease from sending a sheet's whole pattern, a `DONE` for
that sheet doesn't count, whenever it comes. The sheet may be half scored, so it stays flagged, and
its line ends with `, pattern cut short`. No run asks about it again, and it holds no plotter back.
Look at it, and `settle` it. Unless you quit, it's a failure of the plotter's.

## What a plotter has to do
crease opens a TCP connection for each request. Lines end with a newline, and a plotter's are at
most 4,096 bytes, counting that. The plotter begins with `READY NAME`, giving its name in
plotters.json. crease then hangs up, or sends one of these:

- `PLOT TICKET JOB WxH SIZE`, and then SIZE bytes of pattern, as they were in the file. Plot one
  sheet.
- `ASK TICKET`. Say what became of that sheet, once it's no longer being plotted.

| Answer | Meaning | What crease does |
|-|-|-|
| `DONE TICKET` | It was plotted | Takes it off the queue, unless its pattern was cut short |
| `FAILED TICKET WHY` | It wasn't, and never will be | Queues it again |
| `REJECTED TICKET WHY` | The same, and this machine won't take this job | Leaves the job to other plotters |
| `UNKNOWN TICKET` | The plotter can't tell, as after losing its memory | Keeps it flagged |

An answer is final. So a plotter that's asked about a ticket that it never got answers `FAILED`, and
refuses that ticket if it comes late. The queue is only as exact as these answers are true.

A plotter needn't read a pattern before it answers. crease then stops sending it, unless the answer
is `DONE`. A plotter must send nothing after its answer, or it may lose the end of the pattern.

crease can't see what a plotter really reads. It only knows whether it could hand the whole pattern
to the network, whose buffers may hold megabytes. After a kill or a power cut it doesn't know even
that, and believes the plotter.

## Limits
- Signals to a suspended drain may be merged, or taken out of order. So SIGINT and then SIGHUP can
  quit it, and SIGTERM and then SIGINT may not.
- Ctrl-Z can catch a drain in mid-save. Every change is then refused as `in use` until it's resumed.
- While standard error is blocked, not even SIGTERM ends a drain until that's read.
- After SIGTERM, a plotter that greets but never answers still gets every try. The stop can take
  `--retries` + 2 timeouts, which is 25 minutes by default. A Ctrl-C then quits.
- When two bad jobs in a row put a plotter out, the good jobs behind are held with the same reason,
  so the listing doesn't say which to `remove`. The drain's progress does.
- `remove` drops a job's unconfirmed sheets without a word.
- A job that an older crease added has no checksum. It's plotted from its file as it is, even if
  that has been cut short, unless it's empty.
- An older crease doesn't know of sheets whose patterns were cut short, and may count them.
- A drain needs about twice the pattern's size in memory for each plotter.

## What's proved and what's tested
A proof shows that one part of crease keeps a rule in every case, while a test only tries some
cases. Each proof here covers one command, one plotter's work, or one decision that a drain makes.
That the parts work together is only tested, and so is the overall promise that no sheet is wasted
and no kit is short. crease has never been tried with a real plotter.

### What's proved
Each item also says where its proof stops.

- **A job's numbers always add up.** Its plotted sheets, its unconfirmed ones and those still to
  plot make up exactly its order, and no two jobs have the same id. A saved queue that breaks these
  rules is refused. When finished jobs are cleared away, no other job goes with them.
- **A command makes just the change that you asked for.** `add`, `settle`, `remove`, `sheets`,
  `rush` and `unrush` leave every other job as it was. Once the change is saved they exit with 0,
  unless they're killed or crash. `sheets` tries to save exactly when the job is queued and the new
  order has room for its plotted and unconfirmed sheets. That the other commands accept every valid
  request is only tested.
- **A drain takes only the plotter's word for a sheet that it has sent.** It counts the sheet as
  plotted only on `DONE` with that sheet's own ticket, and queues it again only on `FAILED` or
  `REJECTED`. Silence does neither, and an answer never changes another sheet. That crease hears
  every answer that a plotter gives is only tested.
- **A sheet whose pattern crease cut short isn't counted.** It's marked as cut short, and no answer
  counts a marked sheet as plotted. That later runs remember the mark is only tested.
- **A chosen sheet is sent at most once, with its own job's pattern.** That pattern isn't empty, and
  it matches the checksum that was taken when the job was added, if the job has one. That the saved
  pattern is a true copy of your file, and that a checksum notices damage, are only tested.
- **A queued job keeps its pattern.** `add` saves the pattern before the job, under an id that no
  queued job has. A pattern is deleted only after a save in which its job has no sheet left. The
  names of the files, and that old patterns do get deleted, are only tested.
- **A sheet is only chosen for a plotter that can take it.** The paper fits, the job isn't set aside
  for that plotter, and the plotter has answered for its earlier sheets. When a drain ends, a job
  with sheets to plot is held exactly when no working plotter will take it. That crease connects to
  the right machine is only tested.
- **Rush jobs go first.** A plotter's next sheet is from the first job that it may take, with rush
  jobs ahead of the others and then the lowest id. That a last-moment change is seen in time is only
  tested.
- **A drain stops in the stages that are described above.** Once it has counted one Ctrl-C, it
  allows only sheets of the jobs under way, and goes on while a working plotter could take one.
  After a second, or SIGTERM or SIGHUP, it allows no new sheet. It quits only on a further Ctrl-C,
  and then puts back any sheet that it hadn't tried to send. That each Ctrl-C is noticed in time and
  counted once, and that quitting is immediate, are only tested.
- **A failing plotter gets a limited number of tries.** Unless the drain is ending, a failed
  connection, a request with no answer, and `FAILED` or `UNKNOWN` for a new sheet each use up a
  retry. Only `DONE` gives retries back. With none left, a plotter may blame one job, and any other
  failure leaves it out. The timeouts, the pauses, and that the jobs behind a bad one do get plotted
  are only tested.
- **A drain takes in your changes before each save.** Doing so loses none of the plotters' answers,
  and never undoes a stop. It first checks that the queue hasn't been replaced. That this check
  catches a replacement, that a change is noticed within a second, and that none is overwritten
  afterwards are only tested.
- **`settle` looks before it acts.** It only saves if it has found no drain waiting for that sheet.
  That it finds one whenever there is one is only tested.

### What's checked each time
- Before a sheet is sent, crease checks that the queue that it has just written to disk lists that
  sheet as unconfirmed, and crashes if it doesn't. It's proved that no sheet skips this check. That
  the file reads back, and that an older save never lands on top of it, are only tested.
- Each queue that's read is checked for a ticket that's on two sheets. That check is only tested.

### What's only tested
Everything else is only tested. That includes reading your command line and the list of plotters,
all that crease prints, a drain's exit code, and several plotters and commands working at once.

The tests play the plotters and send the interrupts. They compare the saved queue with what the
plotters really scored, through jams, lost answers, kills, power cuts and failing disks. They also
compare the sheets that are sent with a simple model of the rules. The scripts in test/ try the
built program with real connections and signals, a 300 MB pattern, 10,000 jobs, a blocked standard
error, and many commands at once during a busy drain.

`stet prove` checks the proofs, and `stet test --scripts` runs the tests. NOTES.md has the rules
that must always hold, and the finer points that this page leaves out.
