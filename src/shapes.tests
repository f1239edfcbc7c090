import ./helpers { sketch }

const origin = Spot { x: 0, y: 0 }

expect sketch(oval(Rect.at(origin, 6, 4))) == ".####. ###### ###### .####."
expect sketch(ring(Rect.at(origin, 5, 5), 1)) == ".###. #...# #...# #...# .###."
expect ring(Rect.at(origin, 5, 5), 9) == oval(Rect.at(origin, 5, 5))
expect sketch(stroke([origin], 2)) == "## ##"
expect sketch(stroke([origin, Spot { x: 2, y: 0 }, Spot { x: 0, y: 2 }], 1)) == "### .#. #.."

test "a line has both its ends, and no holes" (x: i8, y: i8) {
  cells = line(origin, Spot { x, y })
  expect cells.first() == origin and cells.last() == Spot { x, y }
  for at in 1..cells.size { expect Rect.at(cells[at - 1], 1, 1).grown(1).has(cells[at]) }
}

test "a stroke covers what its whole pen would" (x: i8, y: i8, size: u8) {
  (end, thickness) = (Spot { x: x / 8, y: y / 8 }, 1 + Int(size) % 12)
  expect Set.of(stroke([origin, end], thickness))
    == Set.of(line(origin, end).flat_map(center => stroke([center], thickness)))
}
