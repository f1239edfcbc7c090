// The closed paths that a cutter follows, in the order to cut them.
import ./geometry { Rect, Spot }
import ./sheet { Sheet }

// `bounds` passes through the outermost corners.
pub type Outline { pub readonly corners: List<Spot>, bounds: Rect, span: Int }
  claim @span == @bounds.right - @bounds.left + @bounds.bottom - @bounds.top
  claim every corner in @corners {
    @bounds.left <= corner.x <= @bounds.right and @bounds.top <= corner.y <= @bounds.bottom
  }
  claim any corner in @corners { corner.x == @bounds.left }
  claim any corner in @corners { corner.x == @bounds.right }
  claim any corner in @corners { corner.y == @bounds.top }
  claim any corner in @corners { corner.y == @bounds.bottom }

fn Outline.new(first: Spot) -> Outline {
  Outline { corners: [first], bounds: Rect.at(first, 0, 0), span: 0 }
}

fn Outline.add(edit self, corner: Spot) {
  @corners.push(corner)
  @bounds = @bounds.union(Rect.at(corner, 0, 0))
  @span = @bounds.span()
}

// `outer` goes further than `inner` in all four directions, as it must if it surrounds it.
pub spec fn reaches_around(outer: Outline, inner: Outline) -> Bool {
  every corner in inner.corners {
    (any other in outer.corners { other.x < corner.x })
      and (any other in outer.corners { other.x > corner.x })
      and (any other in outer.corners { other.y < corner.y })
      and (any other in outer.corners { other.y > corner.y })
  }
}

// Paper comes loose when the outline around it is cut, so all that's inside has to be cut first.
// Going from the smallest to the largest does that, and ends with the card's outer edge.
pub fn in_cutting_order(sheet: Sheet) -> List<Outline> {
  claim every later in 0..result.size {
    every earlier in 0..later { not reaches_around(result[earlier], result[later]) }
  }

  var outlines = trace_all(sheet)
  outlines.sort_by_int(outline => outline.span)
  outlines
}

// `end` is where a cell's side ends, for someone who walks along it with the cell on their right.
table Heading | dx: Int | dy: Int | end: (Int, Int) {
  east        | 1       | 0       | (1, 0)
  south       | 0       | 1       | (1, 1)
  west        | -1      | 0       | (0, 1)
  north       | 0       | -1      | (0, 0)
}

fn Heading.turned_right(self) -> Heading { Heading.all[(Int(self) + 1) % 4] }
fn Heading.turned_left(self) -> Heading { Heading.all[(Int(self) + 3) % 4] }

// Every outline runs along the top of some cell.
fn trace_all(sheet: Sheet) -> List<Outline> {
  var outlines = List<Outline>(), traced_tops = Set<Spot>()
  for cell in sheet.bounds().cells() {
    if sheet.is_paper(cell)
        and not sheet.is_paper(cell.moved(0, -1))
        and not traced_tops.has(cell) {
      outlines.push(trace_from(sheet, cell, edit traced_tops))
    }
  }

  outlines
}

// Walks from the top of `start` with the paper on the right, until it's back. It turns right
// whenever it can, so it never crosses to paper that touches only at a corner.
fn trace_from(sheet: Sheet, start: Spot, edit traced_tops: Set<Spot>) -> Outline {
  // `start` is the first of its outline's tops in reading order, so there's a corner at its left.
  var outline = Outline(start), cell = start, heading = Heading.east
  loop {
    if heading is :east { traced_tops.add(cell) }
    (corner, was_heading) = (cell.moved(heading.end.0, heading.end.1), heading)
    (ahead, left) = (cell.moved(heading.dx, heading.dy), heading.turned_left())
    if not sheet.is_paper(ahead) {
      heading = heading.turned_right()
    } else if sheet.is_paper(ahead.moved(left.dx, left.dy)) {
      (cell, heading) = (ahead.moved(left.dx, left.dy), left)
    } else {
      cell = ahead
    }

    if cell == start and heading is :east { return outline }
    if heading != was_heading { outline.add(corner) }
  }
}
