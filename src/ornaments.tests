import ./helpers { cut_out, frame_of, sketch }

const card = frame_of(0, 0, 59, 59)

expect sketch(Ornament.heart.cells(7, 0))
  == ".##.##. ####### ####### .#####. .#####. ..###.. ...#..."

test "a quarter turn goes clockwise" {
  expect sketch(Ornament.drop.cells(7, 1)) == ".##.... #####.. ####### #####.. .##...."
}

test "every ornament cuts something at every small size" {
  expect not each(Ornament.all).cells(each(min_size..16), each(0, 1)).is_empty()
}

test "lace fills its area, and leaves the gap between its copies" {
  (ornament, size, gap) =
    (each(Ornament.heart, Ornament.diamond, Ornament.leaf), each(5, 9), each(1, 2, 3))
  area = Rect { left: 5, top: 5, right: 55, bottom: 45 }
  tile = ornament.cells(size, 0)
  cells = lace(tile, area, gap)
  expect cells.size >= 9 * tile.size and cells.all(cell => area.has(cell))
  expect cut_out(cells, card, gap).is_ready
}

test "lace along a line is one row" {
  expect sketch(
    lace(Ornament.diamond.cells(3, 0), Rect { left: 0, top: 0, right: 12, bottom: 1 }, 1)
  ) == ".#...#...#. ###.###.### .#...#...#."
}

test "a solid ornament leaves no crumb of paper inside it" {
  ornament = each(Ornament.heart, Ornament.leaf, Ornament.diamond, Ornament.star, Ornament.drop)
  for size in min_size..=41 by 2 {
    expect cut_out(ornament.cells(size, 0).map(cell => cell.moved(30, 30)), card, 1).is_ready
  }
}

test "the wedding rings leave islands at the size that lace starts with" {
  expect not cut_out(Ornament.rings.cells(7, 0).map(cell => cell.moved(30, 30)), card, 1).islands
    .is_empty()
}

test "at every size, the wedding rings cut all around the paper inside them" {
  size = min_size + 2 * each(0..26)
  cells = Ornament.rings.cells(size, 0).map(cell => cell.moved(30, 30))
  found = cut_out(cells, card, 1)
  expect not found.islands.is_empty()
  for _, column in cells.group_by(cell => cell.x) {
    inside = Rect.between(column[0], column[column.size - 1])
    expect not inside.cells().any(cell => found.card.is_paper(cell))
  }
}
