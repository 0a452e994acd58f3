// The lines that crease and a plotter exchange. README.md describes them for a plotter's builder.
import printf
import ./jobs { Word }
import ./paper { Paper }

pub const max_line_bytes = 4096

// What a plotter says about a ticket. Each of these is final.
pub type Answer =
  | done            // The sheet was plotted.
  | failed(Text)    // It wasn't and never will be, through a fault of the machine.
  | rejected(Text)  // It wasn't and never will be, because the machine won't take this job.
  | unknown         // The plotter can't tell.

pub fn is_greeting(line: Str, plotter: Str) -> Bool { line == "READY {plotter}" }

pub fn plot_request(ticket: Word, job: Word, paper: Paper, pattern: [u8]) -> List<u8> {
  concat(["PLOT {ticket} {job} {paper} {pattern.size}\n", pattern])
}

pub fn ask_request(ticket: Word) -> Text { "ASK {ticket}\n" }

// Whether the line is the opening and the ticket, with either nothing more or a space after them.
spec fn says(line: [u8], opening: [u8], ticket: [u8]) -> Bool {
  line == opening + ticket or (opening + ticket + [' ']).is_prefix_of(line)
}

// Returns none unless the line is an answer about this very ticket.
pub fn read_answer(line: Str, ticket: Word) -> Answer? {
  claim (result is some(:done)) == says(line, "DONE ", ticket)
  claim (result is some(:failed(_))) == says(line, "FAILED ", ticket)
  claim (result is some(:rejected(_))) == says(line, "REJECTED ", ticket)
  claim (result is some(:unknown)) == says(line, "UNKNOWN ", ticket)

  (verb, rest) = line.cut(' ')
  (subject, detail) = (try rest).cut(' ')
  if subject != ticket { return none }

  why = printf.replace_control_chars(detail else "no reason given")
  match verb {
    "DONE" => :done
    "FAILED" => :failed(why)
    "REJECTED" => :rejected(why)
    "UNKNOWN" => :unknown
    else => none
  }
}
