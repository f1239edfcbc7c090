// Where the cutter slits the fold. A slit runs between two columns of cells, and removes no paper.
part proofs/perforation

import ./geometry { Spot }
import ./joins { share_a_side }
import ./necks { Width }
import ./pieces { Pieces }
import ./sheet { Sheet }

const slit_length = 4

// How much is left whole between slits, unless the chosen width is greater.
const least_stretch = 4

// Its ends, in millimeters from the top of the sheet.
pub data Slit { top: Int, bottom: Int }

pub fn Slit.has_row(self, y: Int) -> Bool { @top <= y < @bottom }

pub spec fn is_slit(found: [Slit], y: Int) -> Bool {
  any slit in found { slit.top <= y < slit.bottom }
}

// Each has a length, and starts below the end of every earlier one.
pub spec fn are_apart(found: [Slit]) -> Bool {
  every later, slit in found {
    slit.top < slit.bottom and every earlier in 0..later { found[earlier].bottom < slit.top }
  }
}

// No slit comes closer than `width` to a hole, to the edge or to another slit.
pub spec fn keep_their_distance(sheet: Sheet, found: [Slit], width: Width) -> Bool {
  every later, slit in found {
    (every earlier in 0..later { found[earlier].bottom + width <= slit.top }) and every cell: Spot {
      sheet.is_paper(cell)
        or cell.x + 1 + width <= sheet.width / 2
        or sheet.width / 2 + width <= cell.x
        or cell.y + 1 + width <= slit.top
        or slit.bottom + width <= cell.y
    }
  }
}

// The cells are on the two sides of the fold, and their row is slit.
pub spec fn are_slit_apart(sheet: Sheet, found: [Slit], a: Spot, b: Spot) -> Bool {
  (a.x < sheet.width / 2) != (b.x < sheet.width / 2) and is_slit(found, a.y)
}

// This part of the paper would come away from the rest: wherever they share a side, that's slit.
pub spec fn is_loose(sheet: Sheet, found: [Slit], cells: Set<Spot>) -> Bool {
  every a: Spot {
    every b: Spot {
      if sheet.is_paper(a) and sheet.is_paper(b) and share_a_side(a, b) {
        cells.has(a) == cells.has(b) or are_slit_apart(sheet, found, a, b)
      }
    }
  }
}

// Whatever would come away with the slits would come away without them.
pub spec fn free_nothing(sheet: Sheet, found: [Slit]) -> Bool {
  every cells: Set<Spot> {
    if is_loose(sheet, found, cells) { is_loose(sheet, [], cells) }
  }
}

// From the top down. Any that would cut a piece loose are left out.
pub fn slits(sheet: Sheet, width: Width) -> List<Slit> {
  claim keep_their_distance(sheet, result, width)
  claim free_nothing(sheet, result)

  // Nothing is cut twice, since no slits meet, and an outline has paper on just one side.
  claim are_apart(result)
  claim every y: Int {
    if is_slit(result, y) {
      sheet.is_paper(Spot { x: sheet.width / 2 - 1, y })
        and sheet.is_paper(Spot { x: sheet.width / 2, y })
    }
  }

  planned = List.filled_by(sheet.height, y => is_hinge(sheet, y) and is_in_pattern(sheet, width, y))
  anchors = anchors_once_slit(sheet, planned)
  runs(List.filled_by(sheet.height, y => planned[y] and anchors[y].back == anchors[y].front))
}

fn is_in_pattern(sheet: Sheet, width: Width, y: Int) -> Bool {
  stretch = max(least_stretch, width)
  period = stretch + slit_length
  slit_end = (y / period + 1) * period
  y >= slit_end - slit_length and slit_end + stretch <= sheet.height
}

// The two cells of a row that touch the fold.
fn back_cell(sheet: Sheet, y: Int) -> Spot { Spot { x: sheet.fold() - 1, y } }
fn front_cell(sheet: Sheet, y: Int) -> Spot { Spot { x: sheet.fold(), y } }

// The row has paper on both sides of the fold.
fn is_hinge(sheet: Sheet, y: Int) -> Bool {
  sheet.is_paper(back_cell(sheet, y)) and sheet.is_paper(front_cell(sheet, y))
}

// For each of a row's cells at the fold, a cell that stands for the piece that it's in.
data Anchors { back: Spot, front: Spot }

// Each half is taken alone, and then the hinges that aren't slit join their pieces.
fn anchors_once_slit(sheet: Sheet, planned: [Bool]) -> List<Anchors> {
  claim are_anchored(sheet, planned, result)

  back_half = sheet.only(cell => sheet.is_paper(cell) and cell.x < sheet.fold())
  front_half = sheet.only(cell => sheet.is_paper(cell) and cell.x >= sheet.fold())
  (back, front) = (pieces.find(back_half), pieces.find(front_half))
  var anchors = List.filled_by(sheet.height, y => Anchors {
    back: anchor(back, back_cell(sheet, y)),
    front: anchor(front, front_cell(sheet, y)),
  })

  proof anchors_hold(sheet, planned, back_half, back)
  proof anchors_hold(sheet, planned, front_half, front)
  for y in 0..sheet.height {
    invariant are_anchored(sheet, planned, anchors)

    if planned[y] or not is_hinge(sheet, y) { continue }
    joined = anchors[y]
    for edit row in anchors {
      if row.back == joined.front { row.back = joined.back }
      if row.front == joined.front { row.front = joined.back }
    }
  }

  anchors
}

// A cell that's cut away stands for itself.
fn anchor(half: Pieces, cell: Spot) -> Spot {
  if half.numbers.get(cell) is some(number) { half.all[number].first } else { cell }
}

// Makes one slit of each run of rows.
fn runs(rows: [Bool]) -> List<Slit> {
  claim are_apart(result)
  claim every y: Int { is_slit(result, y) == (0 <= y < rows.size and rows[y]) }

  var found = List<Slit>()
  for y, is_cut in rows {
    if not is_cut { continue }
    if found.last() is some(last) and last.bottom == y {
      found[found.size - 1].bottom = y + 1
    } else {
      found.push(Slit { top: y, bottom: y + 1 })
    }
  }

  found
}
