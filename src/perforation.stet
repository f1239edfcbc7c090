// Where the cutter slits the fold. A slit runs between two columns of cells, and removes no paper.
part proofs/perforation

import ./geometry { Rect, Spot }
import ./joins { share_a_side }
import ./necks { Width }
import ./sheet { Sheet }

const slit_length = 4

// How much is left whole between slits, unless the chosen width is greater.
const least_stretch = 4

// Its ends, in millimeters from the top of the sheet.
pub data Slit { top: Int, bottom: Int }

pub fn Slit.has_row(self, y: Int) -> Bool { @top <= y < @bottom }

pub spec fn is_slit(found: [Slit], y: Int) -> Bool {
  any slit in found { slit.top <= y < slit.bottom }
}

// Each has a length, and starts below the end of every earlier one.
pub spec fn are_apart(found: [Slit]) -> Bool {
  every later, slit in found {
    slit.top < slit.bottom and every earlier in 0..later { found[earlier].bottom < slit.top }
  }
}

// No slit comes closer than `width` to a hole, to the edge or to another slit.
pub spec fn keep_their_distance(sheet: Sheet, found: [Slit], width: Width) -> Bool {
  every later, slit in found {
    (every earlier in 0..later { found[earlier].bottom + width <= slit.top }) and every cell: Spot {
      sheet.is_paper(cell)
        or cell.x + 1 + width <= sheet.width / 2
        or sheet.width / 2 + width <= cell.x
        or cell.y + 1 + width <= slit.top
        or slit.bottom + width <= cell.y
    }
  }
}

// The cells are on the two sides of the fold, and their row is slit.
pub spec fn are_slit_apart(sheet: Sheet, found: [Slit], a: Spot, b: Spot) -> Bool {
  (a.x < sheet.width / 2) != (b.x < sheet.width / 2) and is_slit(found, a.y)
}

// This part of the paper would come away from the rest: wherever they share a side, that's slit.
pub spec fn is_loose(sheet: Sheet, found: [Slit], cells: Set<Spot>) -> Bool {
  every a: Spot {
    every b: Spot {
      if sheet.is_paper(a) and sheet.is_paper(b) and share_a_side(a, b) {
        cells.has(a) == cells.has(b) or are_slit_apart(sheet, found, a, b)
      }
    }
  }
}

// Whatever would come away with the slits would come away without them.
pub spec fn free_nothing(sheet: Sheet, found: [Slit]) -> Bool {
  every cells: Set<Spot> {
    if is_loose(sheet, found, cells) { is_loose(sheet, [], cells) }
  }
}

// From the top down.
pub fn slits(sheet: Sheet, width: Width) -> List<Slit> {
  // No slit meets an outline or another slit, so nothing is cut twice.
  claim keep_their_distance(sheet, result, width)
  claim are_apart(result)

  claim free_nothing(sheet, result)

  found = runs(List.filled_by(sheet.height, y => {
    is_in_pattern(sheet, width, y) and sheet.missing_in(surroundings(sheet, width, y)) == 0
  }))

  proof leave_room(sheet, found, width)
  proof frees_nothing(sheet, found, width)
  found
}

fn is_in_pattern(sheet: Sheet, width: Width, y: Int) -> Bool {
  stretch = max(least_stretch, width)
  period = stretch + slit_length
  slit_end = (y / period + 1) * period
  y >= slit_end - slit_length and slit_end + stretch <= sheet.height
}

// The cells within `width` of a row's millimeter of the fold, corners included.
fn surroundings(sheet: Sheet, width: Width, y: Int) -> Rect {
  Rect { left: sheet.fold(), top: y, right: sheet.fold(), bottom: y + 1 }.grown(width)
}

// Makes one slit of each run of rows.
fn runs(rows: [Bool]) -> List<Slit> {
  claim are_apart(result)
  claim every y: Int { is_slit(result, y) == (0 <= y < rows.size and rows[y]) }

  var found = List<Slit>()
  for y, is_cut in rows {
    if not is_cut { continue }
    if found.last() is some(last) and last.bottom == y {
      found[found.size - 1].bottom = y + 1
    } else {
      found.push(Slit { top: y, bottom: y + 1 })
    }
  }

  found
}
