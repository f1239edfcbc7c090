// Finds the paper that's too thin to handle.
//
// Paper is sturdy where it holds a square of the chosen width. A neck is where two cuts, or a cut
// and the edge, come closer than that. But a short point, like the dip in the top of a heart, holds
// nothing and isn't a neck.
import ./geometry { Rect, Spot }
import ./pieces
import ./sheet { Sheet }

pub const max_width = 10

// The least width of paper that's safe to handle, in millimeters.
pub type Width = Int where 1 <= it <= max_width

// Two cells that are missing, with too little paper between them.
pub data Gap { from: Spot, to: Spot }

pub fn Gap.paper(self) -> List<Spot> {
  Rect.between(@from, @to).cells().filter(cell => cell != @from and cell != @to)
}

// A neck has a gap for each place along it, and a gap may be listed from both of its ends.
pub fn find_gaps(sheet: Sheet, width: Width) -> List<Gap> {
  trimmed = without_points(sheet, width)
  var gaps = List<Gap>()
  for from in sheet.bounds().grown(1).cells() {
    if trimmed.is_paper(from) { continue }
    for direction in [1, -1] { add_gaps_below(trimmed, from, direction, width, edit gaps) }
  }

  gaps
}

// Looks down and to one side for the missing cells that have only paper in the block between them
// and `from`. Each that it finds hides those beyond it.
fn add_gaps_below(sheet: Sheet, from: Spot, direction: Int, width: Width, edit gaps: List<Gap>) {
  var reach: Int = width
  for down in 0..=width {
    for across in (if down == 0 { 1 } else { 0 })..reach + 1 {
      to = from.moved(across * direction, down)
      if sheet.is_paper(to) { continue }
      if across > 1 or down > 1 { gaps.push(Gap { from, to }) }
      reach = across - 1
      break
    }
  }
}

// The paper that lies in some uncut square of this width.
fn sturdy_part(sheet: Sheet, width: Width) -> Sheet {
  var sturdy = sheet.emptied()
  for corner in sheet.bounds().cells() {
    square = Rect.at(corner, width, width)
    if sheet.is_paper(corner) and sheet.missing_in(square) == 0 { sturdy.fill(square, true) }
  }

  sturdy
}

// A point is a patch of thin paper that's attached in just one place, has no hole, and is no longer
// than twice the width.
fn without_points(sheet: Sheet, width: Width) -> Sheet {
  sturdy = sturdy_part(sheet, width)
  patches = pieces.find(sheet.only(cell => sheet.is_paper(cell) and not sturdy.is_paper(cell)))
  var trimmed = sheet
  for number, patch in patches.all {
    if max(patch.bounds.width(), patch.bounds.height()) > 2 * width { continue }

    around = patch.bounds.grown(1)
    changes_no_links = euler_number(around, cell => sturdy.is_paper(cell))
      == euler_number(around, cell => sturdy.is_paper(cell) or patches.numbers.get(cell) == number)
    is_attached = around.cells().any(cell => sturdy.is_paper(cell))
    if not (is_attached and changes_no_links) { continue }

    for cell in patch.bounds.cells() {
      if patches.numbers.get(cell) == number { trimmed.set(cell, false) }
    }
  }

  trimmed
}

// The pieces minus the holes, counted from the cells, the sides and the blocks of four that start
// in `area`. Adding a patch lowers it if the patch links two places or has a hole.
fn euler_number(area: Rect, is_paper: fn(Spot) -> Bool) -> Int {
  var total = 0
  for cell in area.cells() {
    if not is_paper(cell) { continue }
    (has_right, has_below) = (is_paper(cell.moved(1, 0)), is_paper(cell.moved(0, 1)))
    total += 1
    if has_right { total -= 1 }
    if has_below { total -= 1 }
    if has_right and has_below and is_paper(cell.moved(1, 1)) { total += 1 }
  }

  total
}
