// Runs a task for each plotter, until none of them has anything left to do.
import io
import semaphore
import tasks
import uuid
import ./dispatch { Dispatcher, Sheet, Station }
import ./jobs { Queue }
import ./link { Link, Trouble }
import ./plotters { Plotter }
import ./store { Store }

pub data Patience { timeout: Duration }

shared port Run = Dispatcher { reserve, settle, snapshot }
shared port Saving = semaphore.Semaphore

// Returns the queue as it was last saved.
pub fn run(storage: Store, plotters: [Plotter], patience: Patience) -> Queue {
  stations = plotters.map(each => Station { name: each.name, largest_paper: each.largest_paper })
  with Run = Dispatcher(storage.load(), stations), Saving = semaphore.Semaphore.new(1) {
    tasks.each_index(plotters.size, index => work(storage, index, plotters[index], patience))
    save(storage)
    Run.snapshot()
  }
}

fn work(storage: Store, index: Size, plotter: Plotter, patience: Patience) {
  loop {
    var line = Link.open(plotter, patience.timeout) catch trouble {
      return io.print_error("{plotter.name}: {trouble.why}")
    }

    sheet = Run.reserve(index, "{uuid.v4(Random.bytes(16))}") else return
    pattern = storage.read_pattern(sheet.job)

    // The sheet is saved as unconfirmed before it's sent, so that a crash can't get it sent twice.
    save(storage)
    answer = line.plot(sheet, pattern) catch trouble {
      return io.print_error("{plotter.name}: {trouble.why}")
    }

    match answer {
      :done => Run.settle(sheet, :plotted)
      :failed(_) | :rejected(_) => return Run.settle(sheet, :unplotted)
      :unknown => return
    }

    save(storage)
    io.print_error("{plotter.name}: plotted a sheet of job {sheet.job} {sheet.name}")
  }
}

// Saves take turns, and each takes its snapshot during its turn, so an older one never lands last.
fn save(storage: Store) {
  semaphore.with_permit(Saving, () => storage.save(Run.snapshot()))
}
