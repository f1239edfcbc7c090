import ./helpers { sketch }

const origin = Spot { x: 0, y: 0 }

expect sketch(oval(Rect.at(origin, 6, 4))) == ".####. ###### ###### .####."
expect sketch(ring(Rect.at(origin, 5, 5), 1)) == ".###. #...# #...# #...# .###."
expect ring(Rect.at(origin, 5, 5), 9) == oval(Rect.at(origin, 5, 5))
expect sketch(stroke([origin], 2)) == "## ##"
expect sketch(stroke([origin, Spot { x: 2, y: 0 }, Spot { x: 0, y: 2 }], 1)) == "### .#. #.."

test "a line has both its ends, and no holes" (x: i8, y: i8) {
  cells = line(origin, Spot { x, y })
  expect cells.first() == origin and cells.last() == Spot { x, y }
  for at in 1..cells.size { expect Rect.at(cells[at - 1], 1, 1).grown(1).has(cells[at]) }
}

test "a stroke covers what its whole pen would" (x: i8, y: i8, size: u8) {
  (end, thickness) = (Spot { x: x / 8, y: y / 8 }, 1 + Int(size) % 12)
  expect Set.of(stroke([origin, end], thickness))
    == Set.of(line(origin, end).flat_map(center => stroke([center], thickness)))
}

test "a ring of any shape has its thickness all around, and leaves its middle" (
  long: u8,
  short: u8,
) {
  (width, height, thickness) = (1 + Int(long) % 128, 1 + Int(short) % 32, each(1, 2, 5))
  block = each(Rect.at(origin, width, height), Rect.at(origin, height, width))
  (inside, cut) = (Set.of(oval(block)), Set.of(ring(block, thickness)))
  expect inside.has_all(cut)
  for cell in inside {
    beyond = Rect.at(cell, 1, 1).grown(thickness).cells().filter(near => not inside.has(near))
    if beyond.is_empty() { expect not cut.has(cell) }
    if beyond.any(near => near.x == cell.x or near.y == cell.y) { expect cut.has(cell) }
  }
}
