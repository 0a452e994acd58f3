test "a size is two positive whole numbers" {
  expect Paper.read("210x297") == Paper { width: 210, height: 297 }
  expect Paper.read(each("", "A4", "150", "x", "0x5", "5x0", "-5x5", "1.5x2", "1x2x3")) is none
  expect Paper.read("99999999999999999999x1") is none
}

test "a size reads back" (size: Paper) { expect Paper.read("{size}") == size }

test "paper fits up to the edge, either way round" {
  largest = Paper { width: 300, height: 200 }
  expect Paper { width: 300, height: 200 }.fits_within(largest)
  expect Paper { width: 200, height: 300 }.fits_within(largest)
  expect not Paper { width: 301, height: 1 }.fits_within(largest)
  expect not Paper { width: 201, height: 201 }.fits_within(largest)
}
