// The lines that crease and a plotter exchange. README.md describes them for a plotter's builder.
import printf
import ./jobs { Word }
import ./paper { Paper }

pub const max_line_bytes = 4096

// What a plotter says about a ticket. Each of these is final.
pub type Answer =
  | done            // The sheet was plotted.
  | failed(Text)    // It wasn't and never will be, through a fault of the machine.
  | rejected(Text)  // It wasn't and never will be, because the machine won't take this job.
  | unknown         // The plotter can't tell.

pub fn is_greeting(line: Str, plotter: Str) -> Bool { line == "READY {plotter}" }

pub fn plot_request(ticket: Word, job: Word, paper: Paper, pattern: [u8]) -> List<u8> {
  concat(["PLOT {ticket} {job} {paper} {pattern.size}\n", pattern])
}

pub fn ask_request(ticket: Word) -> Text { "ASK {ticket}\n" }

// Returns none unless the line is an answer about this very ticket.
pub fn read_answer(line: Str, ticket: Str) -> Answer? {
  (verb, rest) = line.cut(' ')
  (subject, detail) = (try rest).cut(' ')
  if subject != ticket { return none }

  why = printf.replace_control_chars(detail else "no reason given")
  match verb {
    "DONE" => :done
    "FAILED" => :failed(why)
    "REJECTED" => :rejected(why)
    "UNKNOWN" => :unknown
    else => none
  }
}
