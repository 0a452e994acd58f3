// Plotters for the scenes to play. They listen on the simulated network, and record each sheet that
// they score, which is the truth that the saved queue is compared with.
import net
import streams
import tasks

pub table Machine | tcp_port: net.Port | largest_side: Int {
  small           | 7001               | 200
  large           | 7002               | 400
}

pub const plotters_file = """
  [
    \{"name": "small", "address": "127.0.0.1:7001", "largest_paper": "200x200"},
    \{"name": "large", "address": "127.0.0.1:7002", "largest_paper": "400x400"}
  ]
  """

// What a plotter does with a sheet: whether it scores it, how long that takes, how it replies, and
// what it says if it's asked later. An empty reply is silence, or for a crash, a hang-up.
pub table Conduct | scores: Bool | time: Duration | reply: Str               | verdict: Str {
  normal          | true         | 10s            | "DONE #"                 | "DONE #"
  slow            | true         | 45s            | "DONE #"                 | "DONE #"
  lose_reply      | true         | 10s            | ""                       | "DONE #"
  lose_request    | false        | 0s             | ""                       | "FAILED # never received"
  crash           | false        | 0s             | ""                       | "FAILED # crashed"
  jam             | false        | 1s             | "FAILED # paper jam"     | "FAILED # paper jam"
  reject          | false        | 0s             | "REJECTED # bad pattern" | "REJECTED # bad pattern"
  wrong_ticket    | false        | 0s             | "DONE other"             | "FAILED # never started"
  forget          | true         | 10s            | ""                       | "UNKNOWN #"
  lose_track      | false        | 1s             | "UNKNOWN #"              | "UNKNOWN #"
  die             | true         | 10s            | ""                       | "DONE #"  // It's mute from then on, until the test revives it.
}

// What a plotter does with the pattern, if it answers as soon as it has a request's first line.
pub type Haste = reads_on | stops_reading | hangs_up

pub data Attempt {
  machine: Machine,
  ticket: Text,
  job: Text,
  conduct: Conduct,
  is_scored: Bool,  // in full, which takes the whole pattern
  until: MonotonicTime,
  is_answered: Bool,  // It has replied about this ticket, or will without being asked.
}

// The plotter sends this line, unless it's empty, once `after` has passed.
pub data Reply { line: Text, after: Duration = 0s, hangs_up: Bool = false }

pub data Workshop {
  attempts: List<Attempt> = [],
  plans: Map<Machine, Deque<Conduct>> = Map(),
  bad_jobs: Map<Text, Conduct> = Map(),
  omits_newline: Bool = false,    // It hangs up just before the end of each answer.
  drops_questions: Bool = false,  // It hangs up on each ASK.
  mute: Set<Machine> = Set(),
  greeting_delays: Map<Machine, Duration> = Map(),
  haste: Haste? = none,
  is_careless: Bool = false,  // Its haste extends to the sheets that it says it has scored.
  reply_bytes: Size = 0,      // It pads its replies to PLOT with spaces, to this size.
  calls: List<Machine> = [],
  void_tickets: Set<Text> = Set(),
  excused: Set<Text> = Set(),
  questions: List<Text> = [],  // the ticket of each ASK
}

pub shared port Studio = Workshop {
  ask,
  attempts_on,
  calls_to,
  excuse,
  greet,
  haste_for,
  jobs_sent,
  jobs_sent_to,
  plan,
  plot,
  questions_asked,
  scored,
  is_scored,
  scored_on,
  set_bad_job,
  set_careless,
  set_drops_questions,
  set_greeting_delay,
  set_haste,
  set_jamming,
  set_mute,
  set_omits_newline,
  set_reply_bytes,
  tickets_answered,
  tickets_sent,
  will_omit_newline,
}

// Sets what the machine does with its next sheets. After those, it's normal.
fn Workshop.plan(edit self, machine: Machine, conducts: [Conduct]) {
  for conduct in conducts { @plans.get_or_insert(machine, Deque()).push_back(conduct) }
}

// Every machine does this with each sheet of the job, and keeps its plan for the others.
fn Workshop.set_bad_job(edit self, job: Text, conduct: Conduct) { @bad_jobs[job] = conduct }

fn Workshop.set_jamming(edit self, jobs: [Text]) {
  for job in jobs { @set_bad_job(job, :jam) }
}

fn Workshop.set_drops_questions(edit self, drops: Bool) { @drops_questions = drops }

// A mute machine accepts connections, and says nothing.
fn Workshop.set_mute(edit self, machine: Machine, is_mute: Bool) {
  _ = if is_mute { @mute.add(machine) } else { @mute.swap_remove(machine) }
}

fn Workshop.set_greeting_delay(edit self, machine: Machine, delay: Duration) {
  @greeting_delays[machine] = delay
}

fn Workshop.set_reply_bytes(edit self, size: Size) { @reply_bytes = size }

fn Workshop.set_omits_newline(edit self) { @omits_newline = true }

fn Workshop.will_omit_newline(self) -> Bool { @omits_newline }

fn Workshop.set_haste(edit self, haste: Haste) { @haste = haste }

fn Workshop.set_careless(edit self, is_careless: Bool) { @is_careless = is_careless }

// A careful machine that will score its next sheet reads the pattern, sooner or later.
fn Workshop.haste_for(self, machine: Machine) -> Haste? {
  if @is_careless { return @haste }
  conduct = @plans.get(machine)?.first() else Conduct.normal
  if conduct.scores and @haste is not some(:reads_on) { none } else { @haste }
}

fn Workshop.greet(edit self, machine: Machine) -> Reply {
  @calls.push(machine)
  Reply {
    line: if @mute.has(machine) { "" } else { "READY {machine.name}" },
    after: @greeting_delays.get(machine) else 0s,
  }
}

fn Workshop.plot(
  edit self,
  machine: Machine,
  ticket: Text,
  job: Text,
  now: MonotonicTime,
) -> Reply {
  if @void_tickets.has(ticket) { return Reply { line: "FAILED {ticket} came too late" } }
  expect not @attempts.any(earlier => earlier.ticket == ticket)
  for earlier in @attempts {
    if earlier.machine == machine
        and not @excused.has(earlier.ticket)
        and not @excused.has(earlier.job) {
      expect earlier.until <= now and earlier.is_answered
    }
  }

  conduct: Conduct = if @bad_jobs.get(job) is some(mishap) {
    mishap
  } else {
    @plans.get_or_insert(machine, Deque()).pop_front() else :normal
  }

  if conduct is :die { @set_mute(machine, true) }
  is_answered = conduct.reply.contains("#")
  is_scored = conduct.scores and not (@is_careless and @haste is some(:stops_reading | :hangs_up))
  until = now + conduct.time
  @attempts.push(Attempt { machine, ticket, job, conduct, is_scored, until, is_answered })
  Reply {
    line: conduct.reply.replace("#", ticket).pad_end(@reply_bytes),
    after: conduct.time,
    hangs_up: conduct is :crash,
  }
}

fn Workshop.ask(edit self, machine: Machine, ticket: Text, now: MonotonicTime) -> Reply {
  @questions.push(ticket)
  if @drops_questions { return Reply { line: "", hangs_up: true } }
  edit attempt = @attempts.first_where(
    each => each.machine == machine and each.ticket == ticket
  ) else {
    _ = @void_tickets.add(ticket)
    return Reply { line: "FAILED {ticket} never received" }
  }

  attempt.is_answered = true
  Reply { line: attempt.conduct.verdict.replace("#", ticket), after: max(attempt.until - now, 0s) }
}

// A person is dealing with this ticket, or removing the job of this name. So crease may send a
// plotter another sheet without waiting for it to answer.
fn Workshop.excuse(edit self, ticket_or_job: Text) { _ = @excused.add(ticket_or_job) }

fn Workshop.questions_asked(self) -> List<Text> { @questions }

// The tickets that the machine has replied about, or will without being asked again.
fn Workshop.tickets_answered(self, machine: Machine) -> List<Text> {
  @attempts.filter(each => each.machine == machine and each.is_answered).map(each => each.ticket)
    + @void_tickets.keys()
}

fn Workshop.tickets_sent(self) -> List<Text> { @attempts.map(each => each.ticket) }

// How many of a job's sheets have been scored, or are being scored now.
fn Workshop.scored(self, job: Str) -> Int {
  @attempts.count(each => each.job == job and each.is_scored)
}

fn Workshop.is_scored(self, ticket: Str) -> Bool {
  @attempts.any(each => each.ticket == ticket and each.is_scored)
}

fn Workshop.scored_on(self, machine: Machine) -> List<Text> {
  @attempts.filter(each => each.machine == machine and each.is_scored).map(each => each.job)
}

// The job of each sheet that has reached a plotter, in order.
fn Workshop.jobs_sent(self) -> List<Text> { @attempts.map(each => each.job) }

fn Workshop.jobs_sent_to(self, machine: Machine) -> List<Text> {
  @attempts.filter(each => each.machine == machine).map(each => each.job)
}

fn Workshop.attempts_on(self, machine: Machine) -> Int {
  @attempts.count(each => each.machine == machine)
}

fn Workshop.calls_to(self, machine: Machine) -> Int { @calls.count(each => each == machine) }

// This is more than the simulated network can buffer.
const huge_bytes = 200_000

pub fn pattern_of(job: Str) -> Text {
  "folds of {job}".pad_end(if job.starts_with("huge") { huge_bytes } else { 0 }) + "\n"
}

fn send(client: net.Conn, reply: Reply) {
  if reply.line != "" and tasks.sleep(reply.after) is :woke { client.add("{reply.line}\n") }
}

fn answer(machine: Machine, client: net.Conn) {
  send(client, Studio.greet(machine))
  var lines = streams.LineReader.new(huge_bytes + 1)
  if not client.next_line(edit lines) { return }

  words: List<Text> = lines.line().utf8_lossy().split(' ').map(word => copy word)
  reply = match words {
    ["ASK", ticket] => Studio.ask(machine, ticket, Clock.monotonic())
    ["PLOT", ticket, job, paper, size] => {
      expect paper.split('x').all(side => side.to_int() is some(mm) and mm <= machine.largest_side)
      if Studio.haste_for(machine) is some(haste) {
        send(client, Studio.plot(machine, ticket, job, Clock.monotonic()))
        return after_early_answer(client, edit lines, haste, ticket, job)
      }

      if not client.next_line(edit lines) { return }
      expect lines.line_with_ending() == pattern_of(job).bytes and size == "{pattern_of(job).size}"
      Studio.plot(machine, ticket, job, Clock.monotonic())
    }
    else => panic("that isn't a request: {words}")
  }

  if Studio.will_omit_newline() { return client.add(reply.line) }
  send(client, reply)
  if reply.hangs_up { return }

  sent_more = client.next_line(edit lines)
  expect not sent_more  // It's crease that hangs up, after one request.
}

fn after_early_answer(
  client: net.Conn,
  edit lines: streams.LineReader,
  haste: Haste,
  ticket: Str,
  job: Str,
) {
  match haste {
    :reads_on => {
      _ = tasks.sleep(1s)
      has_pattern = client.next_line(edit lines) catch _ { false }
      if Studio.is_scored(ticket) {
        expect has_pattern and lines.line_with_ending() == pattern_of(job).bytes
      }
    }
    :stops_reading => _ = tasks.sleep(1h)
    :hangs_up => _ = tasks.sleep(100ms)  // A reset would overtake the answer.
  }
}

pub fn serve() {
  _ = tasks.map(Machine.all, machine => {
    listener = net.listen("127.0.0.1", machine.tcp_port) catch e { panic("{e}") }
    tasks.workers(() => listener.next_client(), client => answer(machine, client) catch _ {})
  })
}
