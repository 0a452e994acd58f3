// crease: keeps a queue of origami crease patterns, and shares it among plotters.
import cli
import error
import io
import system
import ./jobs { SheetCount, Word }
import ./listing
import ./paper { Paper }
import ./store { Store }

// Keeps a queue of crease patterns, and shares it among plotters.
data Options {
  queue: cli.File?,  // the queue's folder (default: queue)
  command: Command,
}

type Command =
  | add(name: Word, pattern: cli.File, Order)  // put a job at the end of the queue
  | list                                       // show the sheets that are left

data Order {
  paper: Paper,        // the paper's size in millimeters, as in 150x150
  sheets: SheetCount,  // how many sheets to plot
}

Options is cli.Cli { queue as "--queue FOLDER", command as "COMMAND" }
Order is cli.Cli { paper as "--paper WxH" }

const exit_done: u8 = 0
const exit_failed: u8 = 2

fn add(folder: Path, name: Word, pattern_file: Path, order: Order) {
  pattern = io.read(pattern_file)
  if pattern.is_empty() { fail error.other("{pattern_file.display()} is empty") }

  storage = Store.open_or_create(folder)
  var queue = storage.load_or_empty()
  id = queue.add(name, order.paper, order.sheets)
  storage.save_pattern(id, pattern)  // This comes first, so that no saved job lacks its pattern.
  storage.save(queue)
  Console.print("added job {id}")
}

fn run(options: Options) -> u8 {
  folder: Path = if options.queue is some(named) { named.path() } else { "queue" }
  match options.command {
    :add(name, pattern, order) => add(folder, name, pattern.path(), order)
    :list => io.write_stdout(listing.describe(store.read_queue(folder)))
  }

  exit_done
}

fn main() -> u8 {
  options = cli.read<Options>("crease") catch e { return cli.report(e) }
  run(options) catch e {
    io.report(exit_failed, "crease: {system.unquoted_line("{e}")}")
  }
}
