// The closed paths that a cutter follows, in the order to cut them.
part proofs/outlines

import ./geometry { Rect, Spot }
import ./joins { is_joined, is_one_piece }
import ./sheet { Sheet }

// `bounds` passes through the outermost corners.
pub type Outline { pub readonly corners: List<Spot>, bounds: Rect, span: Int }
  claim @span == @bounds.right - @bounds.left + @bounds.bottom - @bounds.top
  claim every corner in @corners {
    @bounds.left <= corner.x <= @bounds.right and @bounds.top <= corner.y <= @bounds.bottom
  }
  claim any corner in @corners { corner.x == @bounds.left }
  claim any corner in @corners { corner.x == @bounds.right }
  claim any corner in @corners { corner.y == @bounds.top }
  claim any corner in @corners { corner.y == @bounds.bottom }

fn Outline.new(first: Spot) -> Outline {
  Outline { corners: [first], bounds: Rect.at(first, 0, 0), span: 0 }
}

fn Outline.add(edit self, corner: Spot) {
  @corners.push(corner)
  @bounds = @bounds.union(Rect.at(corner, 0, 0))
  @span = @bounds.span()
}

// `outer` goes further than `inner` in all four directions, as it must if it surrounds it.
pub spec fn reaches_around(outer: Outline, inner: Outline) -> Bool {
  every corner in inner.corners {
    (any other in outer.corners { other.x < corner.x })
      and (any other in outer.corners { other.x > corner.x })
      and (any other in outer.corners { other.y < corner.y })
      and (any other in outer.corners { other.y > corner.y })
  }
}

// An outline is closed, so its first corner also comes after its last.
pub spec fn Outline.corner(self, at: Int) -> Spot { @corners.get(at) else @corners[0] }

// The cell is beside the straight cut between two corners, on the right of someone who follows it.
pub spec fn is_on_right(from: Spot, to: Spot, cell: Spot) -> Bool {
  if from.y == to.y {
    (from.x <= cell.x < to.x and cell.y == from.y)
      or (to.x <= cell.x < from.x and cell.y == from.y - 1)
  } else {
    (from.y <= cell.y < to.y and cell.x == from.x - 1)
      or (to.y <= cell.y < from.y and cell.x == from.x)
  }
}

// A cut along the grid, with the piece that has `first` all along its right, and no paper on its
// left.
pub spec fn is_edge(sheet: Sheet, first: Spot, from: Spot, to: Spot) -> Bool {
  (from.x == to.x) != (from.y == to.y)
    and 0 <= min(from.x, to.x)
    and max(from.x, to.x) <= sheet.width
    and 0 <= min(from.y, to.y)
    and max(from.y, to.y) <= sheet.height
    and (every cell: Spot {
      if is_on_right(from, to, cell) { is_joined(sheet, first, cell) }
    })
    and every cell: Spot {
      if is_on_right(to, from, cell) { not sheet.is_paper(cell) }
    }
}

// The outline stays on the edge of one piece, which is the one that has the cell at its first
// corner.
pub spec fn follows_an_edge(sheet: Sheet, outline: Outline) -> Bool {
  sheet.is_paper(outline.corner(0)) and every at in 0..outline.corners.size {
    is_edge(sheet, outline.corner(0), outline.corner(at), outline.corner(at + 1))
  }
}

// It's 1 if the cut passes above the cell going right, and -1 going left.
pub spec fn passing(from: Spot, to: Spot, cell: Spot) -> Int {
  if from.y > cell.y { return 0 }
  if from.x <= cell.x < to.x { 1 } else if to.x <= cell.x < from.x { -1 } else { 0 }
}

// The total over the outline's first few cuts. Over all of them, it's the winding number.
pub spec fn winding(outline: Outline, cuts: Int, cell: Spot) -> Int {
  if cuts <= 0 { return 0 }
  winding(outline, cuts - 1, cell) + passing(outline.corner(cuts - 1), outline.corner(cuts), cell)
}

// The outline goes around the cell clockwise, as an outer edge does. A hole's goes the other way.
pub spec fn surrounds(outline: Outline, cell: Spot) -> Bool {
  winding(outline, outline.corners.size, cell) > 0
}

// The outline is on the piece that has this cell, and goes around all of that piece.
pub spec fn is_outer_edge(sheet: Sheet, outline: Outline, cell: Spot) -> Bool {
  is_joined(sheet, outline.corner(0), cell) and every other: Spot {
    if is_joined(sheet, outline.corner(0), other) { surrounds(outline, other) }
  }
}

// Paper comes loose when the outline around it is cut, so all that's inside has to be cut first.
// Going from the smallest to the largest does that, and ends with the card's outer edge.
pub fn in_cutting_order(sheet: Sheet) -> List<Outline> {
  // No cut goes through paper, and every piece is cut around.
  claim every outline in result { follows_an_edge(sheet, outline) }
  claim every cell: Spot {
    if sheet.is_paper(cell) {
      any outline in result { is_outer_edge(sheet, outline, cell) }
    }
  }

  // The outer edge is the last cut.
  claim if is_one_piece(sheet) {
    result.last() is some(edge) and every cell: Spot {
      if sheet.is_paper(cell) { surrounds(edge, cell) }
    }
  }

  // If there are islands, it's the outer edge of a piece that no other exceeds in width plus
  // height.
  claim if result.last() is some(edge) {
    is_outer_edge(sheet, edge, edge.corner(0))
      and every outline in result { outline.span <= edge.span }
  }

  claim every later in 0..result.size {
    every earlier in 0..later { not reaches_around(result[earlier], result[later]) }
  }

  var outlines = trace_all(sheet)
  outlines.sort_by_int(outline => outline.span)
  proof ends_with_the_edge(sheet, outlines)
  outlines
}

// `end` is where a cell's side ends, for someone who walks along it with the cell on their right.
table Heading | dx: Int | dy: Int | end: (Int, Int) {
  east        | 1       | 0       | (1, 0)
  south       | 0       | 1       | (1, 1)
  west        | -1      | 0       | (0, 1)
  north       | 0       | -1      | (0, 0)
}

fn Heading.turned_right(self) -> Heading { Heading.all[(Int(self) + 1) % 4] }
fn Heading.turned_left(self) -> Heading { Heading.all[(Int(self) + 3) % 4] }

// Every outline runs along the top of some cell.
fn trace_all(sheet: Sheet) -> List<Outline> {
  claim every outline in result { follows_an_edge(sheet, outline) }
  claim has_every_top(sheet, result)

  var outlines = List<Outline>(), traced_tops = Set<Spot>()
  cells = sheet.bounds().cells()
  for at, cell in cells {
    invariant every outline in outlines { follows_an_edge(sheet, outline) }
    invariant every top in traced_tops {
      any outline in outlines { rises_to(sheet, outline, top) }
    }

    invariant every done in cells[..at] {
      if is_top(sheet, done) { traced_tops.has(done) }
    }

    if sheet.is_paper(cell)
        and not sheet.is_paper(cell.moved(0, -1))
        and not traced_tops.has(cell) {
      outlines.push(trace_from(sheet, cell, edit traced_tops))
    }
  }

  outlines
}

// Walks from the top of `start` with the paper on the right, until it's back. It turns right
// whenever it can, so it never crosses to paper that touches only at a corner.
fn trace_from(sheet: Sheet, start: Spot, edit traced_tops: Set<Spot>) -> Outline {
  proved require is_top(sheet, start)
  claim follows_an_edge(sheet, result)
  claim traced_tops.has(start)
  claim every top in old traced_tops { traced_tops.has(top) }
  claim every top in traced_tops { (old traced_tops).has(top) or rises_to(sheet, result, top) }

  proof joins.joined_to_itself(sheet, start)

  // `start` is the first of its outline's tops in reading order, so there's a corner at its left.
  var outline = Outline(start), cell = start, heading = Heading.east
  loop {
    invariant sheet.is_paper(cell) and is_joined(sheet, start, cell)
    invariant every at in 1..outline.corners.size {
      is_edge(sheet, start, outline.corners[at - 1], outline.corners[at])
    }

    invariant is_under_way(sheet, start, outline.corners[outline.corners.size - 1], cell, heading)
    invariant traced_tops.has(start) or (cell == start and heading is :east)
    invariant every top in old traced_tops { traced_tops.has(top) }
    invariant every top in traced_tops {
      (old traced_tops).has(top) or rises_to(sheet, outline, top)
    }

    if heading is :east { traced_tops.add(cell) }
    (corner, was_heading) = (cell.moved(heading.end.0, heading.end.1), heading)
    (ahead, left) = (cell.moved(heading.dx, heading.dy), heading.turned_left())
    if not sheet.is_paper(ahead) {
      heading = heading.turned_right()
    } else if sheet.is_paper(ahead.moved(left.dx, left.dy)) {
      // The cell around the corner is joined by way of the one ahead.
      proof joins.joined_one_further(sheet, start, cell, ahead)
      proof joins.joined_one_further(sheet, start, ahead, ahead.moved(left.dx, left.dy))
      (cell, heading) = (ahead.moved(left.dx, left.dy), left)
    } else {
      proof joins.joined_one_further(sheet, start, cell, ahead)
      cell = ahead
    }

    if cell == start and heading is :east { return outline }
    if heading != was_heading { outline.add(corner) }
  }
}
