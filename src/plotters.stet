// The operator's list of plotters.
import error
import json { Json }
import settings
import system
import ./jobs { Word }
import ./paper { Paper }

pub data Plotter { name: Word, address: settings.Peer, largest_paper: Paper }

data Entry is Json { name: Word, address: system.Setting, largest_paper: Paper }

// This has to be called inside `settings.load`.
pub fn read(file: Path) -> List<Plotter> {
  var plotters = List<Plotter>()
  for entry in settings.read_json<List<Entry>>(file) {
    // A name says which machine to ask about an unconfirmed sheet, so it has to mean just one.
    if plotters.any(plotter => plotter.name == entry.name) {
      fail error.other("two plotters are named {entry.name}")
    }

    address = settings.parse_peer(entry.address)
      else fail error.other("the address of plotter {entry.name} must be HOST:PORT")
    plotters.push(Plotter { name: entry.name, address, largest_paper: entry.largest_paper })
  }

  plotters
}
