// Where the cutter slits the fold. A slit runs between two columns of cells, and removes no paper.
import ./geometry { Spot }
import ./necks { Width }
import ./pieces { Pieces }
import ./sheet { Sheet }

const slit_length = 4

// How much is left whole between slits, unless the chosen width is greater.
const least_stretch = 4

// Its ends, in millimeters from the top of the sheet.
pub data Slit { top: Int, bottom: Int }

pub fn Slit.has_row(self, y: Int) -> Bool { @top <= y < @bottom }

// From the top down. Any that would cut a piece loose are left out.
pub fn slits(sheet: Sheet, width: Width) -> List<Slit> {
  planned = List.filled_by(sheet.height, y => is_hinge(sheet, y) and is_in_pattern(sheet, width, y))
  anchors = anchors_once_slit(sheet, planned)
  runs(List.filled_by(sheet.height, y => planned[y] and anchors[y].back == anchors[y].front))
}

fn is_in_pattern(sheet: Sheet, width: Width, y: Int) -> Bool {
  stretch = max(least_stretch, width)
  period = stretch + slit_length
  slit_end = (y / period + 1) * period
  y >= slit_end - slit_length and slit_end + stretch <= sheet.height
}

// The two cells of a row that touch the fold.
fn back_cell(sheet: Sheet, y: Int) -> Spot { Spot { x: sheet.fold() - 1, y } }
fn front_cell(sheet: Sheet, y: Int) -> Spot { Spot { x: sheet.fold(), y } }

// The row has paper on both sides of the fold.
fn is_hinge(sheet: Sheet, y: Int) -> Bool {
  sheet.is_paper(back_cell(sheet, y)) and sheet.is_paper(front_cell(sheet, y))
}

// For each of a row's cells at the fold, a cell that stands for the piece that it's in.
data Anchors { back: Spot, front: Spot }

// Each half is taken alone, and then the hinges that aren't slit join their pieces.
fn anchors_once_slit(sheet: Sheet, is_slit: [Bool]) -> List<Anchors> {
  back = pieces.find(sheet.only(cell => sheet.is_paper(cell) and cell.x < sheet.fold()))
  front = pieces.find(sheet.only(cell => sheet.is_paper(cell) and cell.x >= sheet.fold()))
  var anchors = List.filled_by(sheet.height, y => Anchors {
    back: anchor(back, back_cell(sheet, y)),
    front: anchor(front, front_cell(sheet, y)),
  })

  for y in 0..sheet.height {
    if is_slit[y] or not is_hinge(sheet, y) { continue }
    joined = anchors[y]
    for edit row in anchors {
      if row.back == joined.front { row.back = joined.back }
      if row.front == joined.front { row.front = joined.back }
    }
  }

  anchors
}

// A cell that's cut away stands for itself.
fn anchor(half: Pieces, cell: Spot) -> Spot {
  if half.numbers.get(cell) is some(number) { half.all[number].first } else { cell }
}

// Makes one slit of each run of rows.
fn runs(rows: [Bool]) -> List<Slit> {
  var found = List<Slit>()
  for y, is_slit in rows {
    if not is_slit { continue }
    if found.last() is some(last) and last.bottom == y {
      found[found.size - 1].bottom = y + 1
    } else {
      found.push(Slit { top: y, bottom: y + 1 })
    }
  }

  found
}
