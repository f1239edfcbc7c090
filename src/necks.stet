// Finds the paper that's too thin to handle.
//
// Paper is sturdy where it holds a square of the chosen width. A neck is where two cuts, or a cut
// and the edge, come closer than that. But a short point, like the dip in the top of a heart, holds
// nothing and isn't a neck.
part proofs/necks

import ./geometry { Rect, Spot }
import ./pieces
import ./sheet { Sheet }

pub const max_width = 10

// The least width of paper that's safe to handle, in millimeters.
pub type Width = Int where 1 <= it <= max_width

// Two cells that are missing, with too little paper between them.
pub data Gap { from: Spot, to: Spot }

pub fn Gap.paper(self) -> List<Spot> {
  claim every cell: Spot { result.has(cell) == @crosses(cell) }

  Rect.between(@from, @to).cells().filter(cell => cell != @from and cell != @to)
}

// The cell is in the smallest block that has both ends, and isn't one of them.
pub spec fn Gap.crosses(self, cell: Spot) -> Bool {
  min(@from.x, @to.x) <= cell.x <= max(@from.x, @to.x)
    and min(@from.y, @to.y) <= cell.y <= max(@from.y, @to.y)
    and cell != @from
    and cell != @to
}

// There's something between the ends, and it's all paper.
pub spec fn Gap.is_on_paper(self, sheet: Sheet) -> Bool {
  (any cell: Spot { @crosses(cell) }) and every cell: Spot {
    if @crosses(cell) { sheet.is_paper(cell) }
  }
}

// The ends are missing and don't touch, there's only paper between them, and there's no room there
// for a square of the width to pass.
pub spec fn is_too_thin(sheet: Sheet, gap: Gap, width: Width) -> Bool {
  2 <= max((gap.to.x - gap.from.x).abs(), (gap.to.y - gap.from.y).abs()) <= width
    and not sheet.is_paper(gap.from)
    and not sheet.is_paper(gap.to)
    and every cell: Spot {
      if gap.crosses(cell) { sheet.is_paper(cell) }
    }
}

// Asking for stronger paper never hides a neck.
claim every sheet: Sheet, width: Width, wider: Width {
  if width <= wider {
    every gap in find_gaps(sheet, width) { find_gaps(sheet, wider).has(gap) }
  }
}

// A neck has a gap for each place along it, and a gap may be listed from both of its ends.
//
// The lesser widths are searched too. Paper that's too small for a square of this width looks like
// a point, even if it hangs by a thread, and it takes a smaller square to tell the two apart.
pub fn find_gaps(sheet: Sheet, width: Width) -> List<Gap> {
  claim every gap: Gap {
    result.has(gap) == any side in 2..=width { gaps_at(sheet, side).has(gap) }
  }

  claim every gap in result { gap.is_on_paper(sheet) }

  var gaps = Set<Gap>()
  for side in reverse 2..=width {
    invariant every gap: Gap {
      gaps.has(gap) == any done in side + 1..=width { gaps_at(sheet, done).has(gap) }
    }

    gaps.extend(gaps_at(sheet, side))
  }

  gaps.keys()
}

// The search with a square of just this width.
fn gaps_at(sheet: Sheet, width: Width) -> List<Gap> {
  // Once the points are left out, these are just the places that are too thin.
  claim every gap in result { is_too_thin(without_points(sheet, width), gap, width) }
  claim every gap: Gap {
    if gap.from.y <= gap.to.y and is_too_thin(without_points(sheet, width), gap, width) {
      result.has(gap)
    }
  }

  claim every gap in result { gap.is_on_paper(sheet) }

  trimmed = without_points(sheet, width)
  var gaps = List<Gap>()
  cells = sheet.bounds().grown(1).cells()
  prove every gap: Gap {
    if is_too_thin(trimmed, gap, width) { cells.has(gap.from) }
  } by {
    starts_beside_paper(trimmed, gap, width)
  }

  for at, from in cells {
    invariant every gap: Gap {
      if cells[..at].has(gap.from) and gap.from.y <= gap.to.y and is_too_thin(trimmed, gap, width) {
        gaps.has(gap)
      }
    }

    if trimmed.is_paper(from) { continue }
    for direction in [1, -1] { add_gaps_below(trimmed, from, direction, width, edit gaps) }
  }

  prove every gap in gaps { gap.crosses(first_step(gap)) }
  gaps
}

// Looks down and to one side for the missing cells that have only paper in the block between them
// and `from`. Each that it finds hides those beyond it.
fn add_gaps_below(sheet: Sheet, from: Spot, direction: Int, width: Width, edit gaps: List<Gap>) {
  proved require not sheet.is_paper(from) and (direction == 1 or direction == -1)
  claim every gap in old gaps { gaps.has(gap) }
  claim every gap in gaps { (old gaps).has(gap) or is_too_thin(sheet, gap, width) }
  claim has_gaps_above(gaps, sheet, from, direction, width, width + 1)

  var reach: Int = width
  for down in 0..=width {
    invariant -1 <= reach <= width and (down > 0 or reach == width)
    invariant has_gaps_above(gaps, sheet, from, direction, width, down)
    invariant every cell: Spot {
      if from.y <= cell.y < from.y + down
          and 0 <= aside(from, cell, direction) <= reach
          and cell != from {
        sheet.is_paper(cell)
      }
    }

    invariant reach == width or any cell: Spot {
      from.y <= cell.y < from.y + down
        and aside(from, cell, direction) == reach + 1
        and cell != from
        and not sheet.is_paper(cell)
    }

    for across in (if down == 0 { 1 } else { 0 })..reach + 1 {
      invariant every cell: Spot {
        if cell.y == from.y + down and 0 <= aside(from, cell, direction) < across and cell != from {
          sheet.is_paper(cell)
        }
      }

      to = from.moved(across * direction, down)
      if sheet.is_paper(to) { continue }
      if across > 1 or down > 1 { gaps.push(Gap { from, to }) }
      reach = across - 1
      break
    }
  }
}

pub spec fn is_square_of_paper(sheet: Sheet, square: Rect, width: Width) -> Bool {
  square.right - square.left == width
    and square.bottom - square.top == width
    and sheet.is_whole(square)
}

pub spec fn is_sturdy(sheet: Sheet, cell: Spot, width: Width) -> Bool {
  any square: Rect {
    square.has(cell) and is_square_of_paper(sheet, square, width)
  }
}

// The paper that lies in some uncut square of this width.
fn sturdy_part(sheet: Sheet, width: Width) -> Sheet {
  claim every cell: Spot {
    if is_sturdy(sheet, cell, width) { result.is_paper(cell) }
  }

  var sturdy = Sheet.empty(sheet.width, sheet.height)
  corners = sheet.bounds().cells()
  for at, corner in corners {
    invariant every square: Rect {
      if is_square_of_paper(sheet, square, width)
          and corners[..at].has(Spot { x: square.left, y: square.top }) {
        sturdy.is_whole(square)
      }
    }

    square = Rect.at(corner, width, width)
    if sheet.is_paper(corner) and sheet.missing_in(square) == 0 { sturdy.fill(square, true) }
  }

  sturdy
}

// A point is a patch of thin paper that's attached in just one place, has no hole, and is no longer
// than twice the width.
fn without_points(sheet: Sheet, width: Width) -> Sheet {
  // No paper is added, and none that's sturdy counts as a point.
  claim result.bounds() == sheet.bounds()
  claim every cell: Spot {
    if result.is_paper(cell) { sheet.is_paper(cell) }
  }

  claim every cell: Spot {
    if is_sturdy(sheet, cell, width) { result.is_paper(cell) }
  }

  sturdy = sturdy_part(sheet, width)
  patches = pieces.find(sheet.only(cell => sheet.is_paper(cell) and not sturdy.is_paper(cell)))
  var trimmed = sheet
  for number, patch in patches.all {
    invariant is_trimmed(trimmed, sheet, sturdy)

    if max(patch.bounds.width(), patch.bounds.height()) > 2 * width { continue }

    around = patch.bounds.grown(1)
    changes_no_links = euler_number(around, cell => sturdy.is_paper(cell))
      == euler_number(around, cell => sturdy.is_paper(cell) or patches.numbers.get(cell) == number)
    is_attached = around.cells().any(cell => sturdy.is_paper(cell))
    if not (is_attached and changes_no_links) { continue }

    for cell in patch.bounds.cells() {
      if patches.numbers.get(cell) == number { trimmed.set(cell, false) }
    }
  }

  trimmed
}

// The pieces minus the holes, counted from the cells, the sides and the blocks of four that start
// in `area`. Adding a patch lowers it if the patch links two places or has a hole.
fn euler_number(area: Rect, is_paper: fn(Spot) -> Bool) -> Int {
  var total = 0
  for cell in area.cells() {
    if not is_paper(cell) { continue }
    (has_right, has_below) = (is_paper(cell.moved(1, 0)), is_paper(cell.moved(0, 1)))
    total += 1
    if has_right { total -= 1 }
    if has_below { total -= 1 }
    if has_right and has_below and is_paper(cell.moved(1, 1)) { total += 1 }
  }

  total
}
