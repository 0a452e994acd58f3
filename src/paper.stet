// Paper sizes, and which of them a plotter can take.

pub type Millimeters = Int where it >= 1

// This is written as "150x150", on the command line and in files.
pub data Paper { width: Millimeters, height: Millimeters }

pub Paper is Shown {
  fn text(self) -> Text { "{@width}x{@height}" }
}

pub Paper is FromText {
  misfit = "must be a width and a height in whole millimeters, as in 150x150"

  fn read(text: Str) -> Paper? {
    (width, height) = text.cut('x')
    Paper { width: try read_length(width), height: try read_length(try height) }
  }
}

fn read_length(digits: Str) -> Millimeters? { Millimeters.of(try digits.parse_digits(10)) }

pub fn Paper.fits_within(self, largest: Paper) -> Bool {
  // A sheet may be loaded either way round, but never overhangs.
  claim result
    == ((@width <= largest.width and @height <= largest.height)
      or (@height <= largest.width and @width <= largest.height))

  min(@width, @height) <= min(largest.width, largest.height)
    and max(@width, @height) <= max(largest.width, largest.height)
}
