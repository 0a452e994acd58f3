// Plotters for the scenes to play. They listen on the simulated network, and record each sheet that
// they score, which is the truth that the saved queue is compared with.
import net
import streams
import tasks

pub const sheet_time = 10s

pub table Machine | tcp_port: net.Port | largest_side: Int {
  small           | 7001               | 200
  large           | 7002               | 400
}

pub const plotters_file = """
  [
    \{"name": "small", "address": "127.0.0.1:7001", "largest_paper": "200x200"},
    \{"name": "large", "address": "127.0.0.1:7002", "largest_paper": "400x400"}
  ]
  """

pub data Request { machine: Machine, ticket: Text, job: Text, until: MonotonicTime }

// The plotter sends this line once `after` has passed.
pub data Reply { line: Text, after: Duration = 0s }

pub data Workshop { requests: List<Request> = [] }

pub shared port Studio = Workshop { plot, scored, scored_on }

fn Workshop.plot(
  edit self,
  machine: Machine,
  ticket: Text,
  job: Text,
  now: MonotonicTime,
) -> Reply {
  expect not @requests.any(earlier => earlier.ticket == ticket)
  expect not @requests.any(earlier => earlier.machine == machine and earlier.until > now)
  @requests.push(Request { machine, ticket, job, until: now + sheet_time })
  Reply { line: "DONE {ticket}", after: sheet_time }
}

// How many of a job's sheets have been scored, or are being scored now.
fn Workshop.scored(self, job: Str) -> Int { @requests.count(request => request.job == job) }

fn Workshop.scored_on(self, machine: Machine) -> List<Text> {
  @requests.filter(request => request.machine == machine).map(request => request.job)
}

pub fn pattern_of(job: Str) -> Text { "folds of {job}\n" }

fn answer(machine: Machine, client: net.Conn) {
  client.add("READY {machine.name}\n")
  var lines = streams.LineReader.new(1000)
  if not client.next_line(edit lines) { return }

  words: List<Text> = lines.line().utf8_lossy().split(' ').map(word => copy word)
  ["PLOT", ticket, job, paper, size] = words else panic("that isn't a request: {words}")
  expect paper.split('x').all(side => side.to_int() is some(mm) and mm <= machine.largest_side)
  if not client.next_line(edit lines) { return }
  expect lines.line_with_ending() == pattern_of(job).bytes and size == "{pattern_of(job).size}"

  reply = Studio.plot(machine, ticket, job, Clock.monotonic())
  if tasks.sleep(reply.after) is :woke { client.add("{reply.line}\n") }
}

pub fn serve() {
  _ = tasks.map(Machine.all, machine => {
    listener = net.listen("127.0.0.1", machine.tcp_port) catch e { panic("{e}") }
    tasks.workers(() => listener.next_client(), client => answer(machine, client) catch _ {})
  })
}
