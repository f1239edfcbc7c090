import ./helpers { blotted, drawn }
import ./pieces

fn corners(picture: Str) -> List<List<(Int, Int)>> {
  in_cutting_order(drawn(picture)).map(outline => outline.corners.map(spot => (spot.x, spot.y)))
}

test "an uncut sheet has just its edge, and no paper has no outlines" {
  expect corners("### ###") == [[(0, 0), (3, 0), (3, 2), (0, 2)]]
  expect corners(".. ..").is_empty()
}

test "a notch is part of the outer edge" {
  expect corners("#. ##") == [[(0, 0), (1, 0), (1, 1), (2, 1), (2, 2), (0, 2)]]
}

test "an O is cut from its middle outward" {
  expect corners("##### #...# #.#.# #...# #####").map(outline => outline[0])
    == [(2, 2), (1, 4), (0, 0)]
}

test "paper that touches at a corner has separate outlines" { expect corners("#. .#").size == 2 }

// Whether a ray to the left from the middle of the cell crosses the outline an odd number of times.
fn encloses(outline: Outline, cell: Spot) -> Bool {
  var is_inside = false
  for at, from in outline.corners {
    to = outline.corners[(at + 1) % outline.corners.size]
    expect (from.x == to.x) != (from.y == to.y)
    if from.x <= cell.x and min(from.y, to.y) <= cell.y < max(from.y, to.y) {
      is_inside = not is_inside
    }
  }

  is_inside
}

test "the outlines cut exactly what was drawn" (seed: u64) {
  sheet = blotted(seed)
  outlines = in_cutting_order(sheet)
  for cell in sheet.bounds().grown(1).cells() {
    expect sheet.is_paper(cell) == (outlines.count(outline => encloses(outline, cell)) % 2 == 1)
  }
}

test "no cut is made in paper that an earlier cut has freed" (seed: u64) {
  sheet = blotted(seed)
  var freed = Set<Spot>()
  for outline in in_cutting_order(sheet) {
    inside = sheet.bounds().cells().filter(cell => encloses(outline, cell))
    expect not inside.all(cell => freed.has(cell))
    freed.extend(inside)
  }
}

test "the last cut is the outer edge of the card" (seed: u64) {
  sheet = blotted(seed)
  (found, outlines) = (pieces.find(sheet), in_cutting_order(sheet))
  card = found.card() else return
  edge = outlines[outlines.size - 1]
  for cell, number in found.numbers {
    if number == card { expect encloses(edge, cell) }
  }
}

test "of two pieces of one size, the card is the one that's cut last" {
  sheet = drawn(each("##.## ##.##", "### ... ###", "#.## #..."))
  (found, outlines) = (pieces.find(sheet), in_cutting_order(sheet))
  card = found.card() else panic("there's paper")
  expect encloses(outlines[1], found.all[card].first)
}
