// The terms and lemmas behind the claims about outlines.
part of outlines

// The cell is paper, and the one above it isn't.
spec fn is_top(sheet: Sheet, cell: Spot) -> Bool {
  sheet.is_paper(cell) and not sheet.is_paper(cell.moved(0, -1))
}

// The outline is on the cell's piece, and goes at least as high as the cell.
spec fn rises_to(sheet: Sheet, outline: Outline, cell: Spot) -> Bool {
  is_joined(sheet, outline.corner(0), cell) and outline.bounds.top <= cell.y
}

spec fn has_every_top(sheet: Sheet, outlines: [Outline]) -> Bool {
  every cell: Spot {
    if is_top(sheet, cell) {
      any outline in outlines { rises_to(sheet, outline, cell) }
    }
  }
}

// There's an edge from the corner `from` to the end of the side of `cell` that's being followed.
spec fn is_under_way(sheet: Sheet, first: Spot, from: Spot, cell: Spot, heading: Heading) -> Bool {
  if not sheet.is_paper(cell) { return false }
  to = cell.moved(heading.end.0, heading.end.1)
  is_edge(sheet, first, from, to) and match heading {
    :east => from.x < to.x
    :south => from.y < to.y
    :west => from.x > to.x
    :north => from.y > to.y
  }
}

proof fn has_an_outline(sheet: Sheet, outlines: [Outline], cell: Spot) {
  require has_every_top(sheet, outlines), sheet.is_paper(cell)
  claim not outlines.is_empty()
  decreases cell.y

  if not is_top(sheet, cell) { has_an_outline(sheet, outlines, cell.moved(0, -1)) }
}
