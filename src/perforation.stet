// Where the cutter slits the fold. A slit runs between two columns of cells, and removes no paper.
import ./geometry { Spot }
import ./necks { Width }
import ./sheet { Sheet }

const slit_length = 4

// How much is left whole between slits, unless the chosen width is greater.
const least_stretch = 4

// Its ends, in millimeters from the top of the sheet.
pub data Slit { top: Int, bottom: Int }

pub fn Slit.has_row(self, y: Int) -> Bool { @top <= y < @bottom }

// From the top down.
pub fn slits(sheet: Sheet, width: Width) -> List<Slit> {
  runs(List.filled_by(sheet.height, y => is_hinge(sheet, y) and is_in_pattern(sheet, width, y)))
}

fn is_in_pattern(sheet: Sheet, width: Width, y: Int) -> Bool {
  stretch = max(least_stretch, width)
  period = stretch + slit_length
  slit_end = (y / period + 1) * period
  y >= slit_end - slit_length and slit_end + stretch <= sheet.height
}

// The two cells of a row that touch the fold.
fn back_cell(sheet: Sheet, y: Int) -> Spot { Spot { x: sheet.fold() - 1, y } }
fn front_cell(sheet: Sheet, y: Int) -> Spot { Spot { x: sheet.fold(), y } }

// The row has paper on both sides of the fold.
fn is_hinge(sheet: Sheet, y: Int) -> Bool {
  sheet.is_paper(back_cell(sheet, y)) and sheet.is_paper(front_cell(sheet, y))
}

// Makes one slit of each run of rows.
fn runs(rows: [Bool]) -> List<Slit> {
  var found = List<Slit>()
  for y, is_slit in rows {
    if not is_slit { continue }
    if found.last() is some(last) and last.bottom == y {
      found[found.size - 1].bottom = y + 1
    } else {
      found.push(Slit { top: y, bottom: y + 1 })
    }
  }

  found
}
