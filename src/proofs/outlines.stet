// The terms and lemmas behind the claims about outlines.
part of outlines

// The cell is paper, and the one above it isn't.
spec fn is_top(sheet: Sheet, cell: Spot) -> Bool {
  sheet.is_paper(cell) and not sheet.is_paper(cell.moved(0, -1))
}

// The outline is on the cell's piece, and goes at least as high as the cell.
spec fn rises_to(sheet: Sheet, outline: Outline, cell: Spot) -> Bool {
  is_joined(sheet, outline.corner(0), cell) and outline.bounds.top <= cell.y
}

spec fn has_every_top(sheet: Sheet, outlines: [Outline]) -> Bool {
  every cell: Spot {
    if is_top(sheet, cell) {
      any outline in outlines { rises_to(sheet, outline, cell) }
    }
  }
}

// There's an edge from the corner `from` to the end of the side of `cell` that's being followed.
spec fn is_under_way(sheet: Sheet, first: Spot, from: Spot, cell: Spot, heading: Heading) -> Bool {
  if not sheet.is_paper(cell) { return false }
  to = cell.moved(heading.end.0, heading.end.1)
  is_edge(sheet, first, from, to) and match heading {
    :east => from.x < to.x
    :south => from.y < to.y
    :west => from.x > to.x
    :north => from.y > to.y
  }
}

// Moving down on paper crosses no cut.
proof fn same_winding_below(sheet: Sheet, outline: Outline, cuts: Int, cell: Spot, below: Spot) {
  require follows_an_edge(sheet, outline), 0 <= cuts <= outline.corners.size
  require sheet.is_paper(cell), sheet.is_paper(below), below.x == cell.x, below.y == cell.y + 1
  claim winding(outline, cuts, below) == winding(outline, cuts, cell)

  if cuts > 0 { same_winding_below(sheet, outline, cuts - 1, cell, below) }
}

// It's 1 if the corner is on the line that goes up from the cell's top left corner.
spec fn overhead(corner: Spot, cell: Spot) -> Int {
  if corner.x == cell.x and corner.y <= cell.y { 1 } else { 0 }
}

// Moving right on paper only passes under the loose ends, and a whole outline has none.
proof fn same_winding_beside(sheet: Sheet, outline: Outline, cuts: Int, cell: Spot, right: Spot) {
  require follows_an_edge(sheet, outline), 0 <= cuts <= outline.corners.size
  require sheet.is_paper(cell), sheet.is_paper(right), right.x == cell.x + 1, right.y == cell.y
  claim winding(outline, cuts, right) + overhead(outline.corner(cuts), right)
    == winding(outline, cuts, cell) + overhead(outline.corner(0), right)

  if cuts > 0 { same_winding_beside(sheet, outline, cuts - 1, cell, right) }
}

// An outline that goes around one cell of a piece goes around all of it.
proof fn surrounds_the_piece(sheet: Sheet, outline: Outline, from: Spot, to: Spot) {
  require follows_an_edge(sheet, outline), surrounds(outline, from), is_joined(sheet, from, to)
  claim surrounds(outline, to)

  cuts = outline.corners.size
  prove every cell: Spot {
    every next: Spot {
      if sheet.is_paper(cell) and sheet.is_paper(next) and joins.share_a_side(cell, next) {
        winding(outline, cuts, cell) == winding(outline, cuts, next)
      }
    }
  } by {
    if next.y > cell.y { same_winding_below(sheet, outline, cuts, cell, next) }
    if next.y < cell.y { same_winding_below(sheet, outline, cuts, next, cell) }
    if next.x > cell.x { same_winding_beside(sheet, outline, cuts, cell, next) }
    if next.x < cell.x { same_winding_beside(sheet, outline, cuts, next, cell) }
  }

  joins.spreads(sheet, from, to, cell => surrounds(outline, cell))
}

spec fn leftward(corner: Spot, cell: Spot) -> Int {
  if corner.x <= cell.x { 1 } else { 0 }
}

// Below an outline, the cuts that go right and left cancel out. Above or beside it, there are none.
proof fn no_winding_outside(outline: Outline, cuts: Int, cell: Spot) {
  require 0 <= cuts <= outline.corners.size
  claim outline.bounds.has(cell)
    or winding(outline, cuts, cell)
      == if cell.y < outline.bounds.bottom {
        0
      } else {
        leftward(outline.corner(0), cell) - leftward(outline.corner(cuts), cell)
      }

  if cuts > 0 { no_winding_outside(outline, cuts - 1, cell) }
}

// A cell of paper in an outline's top row has no cut going left above it.
proof fn winding_at_top(sheet: Sheet, outline: Outline, cuts: Int, at: Int, cell: Spot) {
  require follows_an_edge(sheet, outline), 0 <= cuts <= outline.corners.size, 0 <= at
  require sheet.is_paper(cell), cell.y == outline.bounds.top
  require passing(outline.corner(at), outline.corner(at + 1), cell) == 1
  claim winding(outline, cuts, cell) >= if at < cuts { 1 } else { 0 }

  if cuts > 0 { winding_at_top(sheet, outline, cuts - 1, at, cell) }
}

// The cell that's on the right at the start of a cut.
spec fn first_on_right(from: Spot, to: Spot) -> Spot {
  if from.x < 0 or from.y < 0 { return from }
  if from.x < to.x {
    from
  } else if from.x > to.x {
    from.moved(-1, -1)
  } else if from.y < to.y {
    from.moved(-1, 0)
  } else {
    from.moved(0, -1)
  }
}

spec fn is_along_top(outline: Outline, at: Int) -> Bool {
  outline.corner(at).y == outline.bounds.top and outline.corner(at + 1).y == outline.bounds.top
}

// An outline can't go up to its top and straight back down.
proof fn has_cut_along_top(sheet: Sheet, outline: Outline) {
  require follows_an_edge(sheet, outline)
  claim any at in 0..outline.corners.size { is_along_top(outline, at) }

  if outline.corners.find_where(corner => corner.y == outline.bounds.top) is some(at) {
    before = if at == 0 { outline.corners.size - 1 } else { at - 1 }
    (top, next) = (outline.corner(at), outline.corner(at + 1))
    prove is_edge(sheet, outline.corner(0), outline.corner(before), top)
    if not is_along_top(outline, before) and not is_along_top(outline, at) {
      prove is_on_right(outline.corner(before), top, top) and is_on_right(next, top, top)
    }
  }
}

// The cell is on the outline's piece, and higher than all of the outline.
spec fn is_above(sheet: Sheet, outline: Outline, cell: Spot) -> Bool {
  is_joined(sheet, outline.corner(0), cell) and cell.y < outline.bounds.top
}

// A cut along the top that goes right is on an outer edge, and one that goes left is in a hole.
proof fn is_edge_or_hole(sheet: Sheet, outline: Outline) {
  require follows_an_edge(sheet, outline)
  claim is_outer_edge(sheet, outline, outline.corner(0))
    or any cell: Spot { is_above(sheet, outline, cell) }

  has_cut_along_top(sheet, outline)
  first = outline.corner(0)
  prove every at in 0..outline.corners.size {
    if is_along_top(outline, at) {
      is_outer_edge(sheet, outline, first)
        or is_above(sheet, outline, first_on_right(outline.corner(at), outline.corner(at + 1)))
    }
  } by {
    (from, to) = (outline.corner(at), outline.corner(at + 1))
    cell = first_on_right(from, to)
    prove is_on_right(from, to, cell) and is_joined(sheet, first, cell)
    if from.x < to.x {
      winding_at_top(sheet, outline, outline.corners.size, at, cell)
      joins.joined_back(sheet, first, cell)
      joins.joined_to_itself(sheet, first)
      prove every other: Spot {
        if is_joined(sheet, first, other) { surrounds(outline, other) }
      } by {
        surrounds_the_piece(sheet, outline, cell, other)
      }
    }
  }
}

spec fn is_cut_around(sheet: Sheet, outlines: [Outline], cell: Spot) -> Bool {
  any outline in outlines { is_outer_edge(sheet, outline, cell) }
}

proof fn shares_outer_edge(sheet: Sheet, outlines: [Outline], from: Spot, to: Spot) {
  require is_cut_around(sheet, outlines, from), is_joined(sheet, from, to)
  claim is_cut_around(sheet, outlines, to)
  prove every outline in outlines {
    if is_outer_edge(sheet, outline, from) { is_outer_edge(sheet, outline, to) }
  } by {
    joins.joined_through(sheet, outline.corner(0), from, to)
  }
}

// Going up from a cell, and around each hole that's in the way, leads to its piece's outer edge.
proof fn has_outer_edge(sheet: Sheet, outlines: [Outline], cell: Spot) {
  require every outline in outlines { follows_an_edge(sheet, outline) }
  require has_every_top(sheet, outlines), sheet.is_paper(cell)
  claim is_cut_around(sheet, outlines, cell)
  decreases cell.y

  if not is_top(sheet, cell) {
    above = cell.moved(0, -1)
    has_outer_edge(sheet, outlines, above)
    joins.joined_one_further(sheet, above, above, cell)
    shares_outer_edge(sheet, outlines, above, cell)
  } else if outlines.first_where(outline => rises_to(sheet, outline, cell)) is some(outline) {
    is_edge_or_hole(sheet, outline)
    prove every above: Spot {
      if is_above(sheet, outline, above) { is_cut_around(sheet, outlines, cell) }
    } by {
      has_outer_edge(sheet, outlines, above)
      joins.joined_back(sheet, outline.corner(0), above)
      joins.joined_through(sheet, above, outline.corner(0), cell)

      // The paper above the hole is on the same piece as the cell.
      shares_outer_edge(sheet, outlines, above, cell)
    }
  }
}

// A piece's outer edge is larger than any of its holes.
proof fn hole_is_smaller(sheet: Sheet, edge: Outline, hole: Outline, above: Spot) {
  require follows_an_edge(sheet, hole),
    is_above(sheet, hole, above),
    is_outer_edge(sheet, edge, above)
  claim hole.span < edge.span

  no_winding_outside(edge, edge.corners.size, above)
  joins.joined_back(sheet, hole.corner(0), above)
  prove every at, corner in hole.corners {
    edge.bounds.left <= corner.x <= edge.bounds.right and corner.y <= edge.bounds.bottom
  } by {
    cell = first_on_right(corner, hole.corner(at + 1))
    joins.joined_through(sheet, edge.corner(0), hole.corner(0), cell)
    no_winding_outside(edge, edge.corners.size, cell)
  }
}

proof fn ends_with_the_edge(sheet: Sheet, outlines: [Outline]) {
  require every outline in outlines { follows_an_edge(sheet, outline) }
  require has_every_top(sheet, outlines)
  require every outline in outlines { outline.span <= outlines[outlines.size - 1].span }
  claim every cell: Spot {
    if sheet.is_paper(cell) { is_cut_around(sheet, outlines, cell) }
  }

  claim if outlines.last() is some(edge) { is_outer_edge(sheet, edge, edge.corner(0)) }
  claim if is_one_piece(sheet) {
    outlines.last() is some(edge) and every cell: Spot {
      if sheet.is_paper(cell) { surrounds(edge, cell) }
    }
  }

  prove every cell: Spot {
    if sheet.is_paper(cell) { is_cut_around(sheet, outlines, cell) }
  } by {
    has_outer_edge(sheet, outlines, cell)
  }

  last = outlines.last() else return
  is_edge_or_hole(sheet, last)
  prove every above: Spot {
    if is_above(sheet, last, above) { false }
  } by {
    joins.joined_is_paper(sheet, last.corner(0), above)
    if outlines.first_where(edge => is_outer_edge(sheet, edge, above)) is some(edge) {
      hole_is_smaller(sheet, edge, last, above)
    }
  }

  if is_one_piece(sheet) {
    prove every cell: Spot {
      if sheet.is_paper(cell) { surrounds(last, cell) }
    } by {
      joins.joined_in_one_piece(sheet, last.corner(0), cell)
    }
  }
}
