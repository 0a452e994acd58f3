// One connection to a plotter, which carries one request.
import error
import net
import streams
import tasks
import ./dispatch { Sheet, Suspect }
import ./jobs { Word }
import ./plotters { Plotter }
import ./protocol { Answer }

// An attempt that went wrong. Its sheet may have been plotted all the same, unless it jammed.
pub data Trouble { why: Text, suspect: Suspect? = none }

pub type Link {
  connection: net.Conn,
  lines: streams.LineReader,
  timeout: Duration,
  pub readonly has_sent_all: Bool = false,  // of its request, whether or not that was answered
}

// Connects, and waits for the plotter to say that it's ready. So no sheet is put in doubt by a
// machine that was silent all along, or sent to another machine that now has this address.
pub fn Link.open(plotter: Plotter, timeout: Duration) -> Link {
  claim if fails Trouble(trouble) { trouble.suspect is none }

  with_timeout(timeout, () => {
    connection = net.connect_within(plotter.address.host, plotter.address.port, timeout)
    var link = Link { connection, lines: streams.LineReader.new(protocol.max_line_bytes), timeout }
    if not protocol.is_greeting(read_line(link.connection, edit link.lines), plotter.name) {
      fail Trouble { why: "its greeting wasn't READY {plotter.name}" }
    }

    link
  })
}

// Whether the plotter sent a line that reads as this answer about this ticket. Silence is no
// answer.
spec fn was_read(answer: Answer, ticket: Word) -> Bool {
  any read_line(_, _) returned line { protocol.read_answer(line, ticket) returned some(answer) }
}

pub fn Link.plot(edit self, sheet: Sheet, pattern: [u8]) -> Answer {
  claim before protocol.plot_request(ticket, job, paper, bytes) {
    ticket == sheet.ticket and job == sheet.name and paper == sheet.paper and bytes == pattern
  }

  // That request is all that's written, and it's written only once.
  claim net.Conn.add.calls.size <= 1
  claim before net.Conn.add(_, bytes) {
    last protocol.plot_request returned request and request == bytes
  }

  claim @has_sent_all == (net.Conn.add returned _)
  claim if succeeds { was_read(result, sheet.ticket) }
  claim if fails Trouble(trouble) { trouble.suspect is none }

  @exchange(protocol.plot_request(sheet.ticket, sheet.name, sheet.paper, pattern), sheet.ticket)
}

// Asks what became of a sheet. This never uses paper, so it's safe to repeat.
pub fn Link.ask(edit self, sheet: Sheet) -> Answer {
  claim if succeeds { was_read(result, sheet.ticket) }
  claim if fails Trouble(trouble) { trouble.suspect is none }
  claim never uses protocol.plot_request

  @exchange(protocol.ask_request(sheet.ticket), sheet.ticket)
}

// Listens while it sends, since a plotter may refuse a sheet without reading its pattern.
fn Link.exchange(edit self, request: [u8], ticket: Word) -> Answer {
  // If the listener failed the whole call, that would lose the sender's result.
  var trouble = Trouble { why: "its reply wasn't an answer about this sheet" }
  (answer, has_sent_all) = tasks.all(
    () => with_timeout(@timeout, () => listen(@connection, edit @lines, ticket)) catch e {
      Net.shutdown(@connection)
      trouble = e
      none
    },
    () => tasks.limit_waits(@timeout, () => send(@connection, request, @timeout)),
  )

  @has_sent_all = has_sent_all
  answer else fail trouble
}

fn listen(connection: net.Conn, edit lines: streams.LineReader, ticket: Word) -> Answer? {
  answer = try protocol.read_answer(read_line(connection, edit lines), ticket)

  // This breaks off a pattern that's still being sent, but never that of a sheet that may count.
  if answer is not :done { Net.shutdown(connection) }
  answer
}

// Returns whether all of it was written. A failed write isn't the outcome, since the listener still
// gets an answer, a hang-up or silence.
fn send(connection: net.Conn, request: [u8], timeout: Duration) -> Bool {
  // A plotter may read the pattern as it plots, which can outlast a write's default limit.
  tasks.idle_write_timeout(timeout, () => connection.add(request)) catch _ { return false }
  true
}

fn read_line(connection: net.Conn, edit lines: streams.LineReader) -> Text {
  has_line = connection.next_line(edit lines) catch error.Error { cause: :gone, .. } { false }
  if not has_line { fail Trouble { why: "it hung up" } }
  lines.line().utf8_lossy()
}

fn with_timeout<T>(timeout: Duration, talk: fn() -> T fails Trouble | error.Error) -> T {
  tasks.limit_waits(timeout, talk) catch error.Error(problem) {
    fail Trouble {
      why: if problem.cause is :timed_out { "silent for {timeout}" } else { "{problem}" },
    }
  }
}
