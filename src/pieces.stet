// Finds the separate pieces of paper that a sheet falls into.
import ./geometry { Rect, Spot }
import ./sheet { Sheet }

// Cells that touch only at a corner don't share a side.
pub spec fn share_a_side(a: Spot, b: Spot) -> Bool {
  (a.x == b.x and (a.y - b.y).abs() == 1) or (a.y == b.y and (a.x - b.x).abs() == 1)
}

pub spec data Walk { cells: List<Spot> }

// Whether the walk leads from one cell to the other, staying on paper and crossing only sides.
pub spec fn leads(sheet: Sheet, walk: Walk, from: Spot, to: Spot) -> Bool {
  walk.cells.size > 0
    and walk.cells[0] == from
    and walk.cells[walk.cells.size - 1] == to
    and (every cell in walk.cells { sheet.is_paper(cell) })
    and every i in 1..walk.cells.size { share_a_side(walk.cells[i - 1], walk.cells[i]) }
}

pub spec fn is_joined(sheet: Sheet, from: Spot, to: Spot) -> Bool {
  any walk: Walk { leads(sheet, walk, from, to) }
}

// There's some paper, and all of it is joined to one cell.
pub spec fn is_one_piece(sheet: Sheet) -> Bool {
  any start: Spot {
    sheet.is_paper(start) and every cell: Spot {
      if sheet.is_paper(cell) { is_joined(sheet, start, cell) }
    }
  }
}

// `first` is the piece's first cell in reading order.
pub data Piece { first: Spot, bounds: Rect }

// `numbers` has each cell of paper, with its piece's position in `all`.
pub type Pieces {
  pub readonly all: List<Piece> = [],
  pub readonly numbers: Map<Spot, Size> = Map(),
}

pub fn find(sheet: Sheet) -> Pieces {
  var all = List<Piece>(), numbers = Map<Spot, Size>()
  for y in 0..sheet.height {
    for x in 0..sheet.width {
      first = Spot { x, y }
      if sheet.is_paper(first) and not numbers.has(first) {
        all.push(Piece { first, bounds: flood(sheet, first, all.size, edit numbers) })
      }
    }
  }

  Pieces { all, numbers }
}

// Gives `number` to all the paper that's joined to `first`, and returns that paper's bounds.
fn flood(sheet: Sheet, first: Spot, number: Size, edit numbers: Map<Spot, Size>) -> Rect {
  var bounds = Rect.at(first, 1, 1), pending: List<Spot> = [first]
  numbers[first] = number
  while pending.pop() is some(cell) {
    bounds = bounds.union(Rect.at(cell, 1, 1))
    for next in cell.neighbors() {
      if sheet.is_paper(next) and not numbers.has(next) {
        numbers[next] = number
        pending.push(next)
      }
    }
  }

  bounds
}

// The number of the piece that counts as the card, so that the others are islands. It's the one
// that reaches furthest, and not the heaviest, since a thin frame holds whatever is inside it.
pub fn Pieces.card(self) -> Size? {
  var card: Size? = none
  for number, piece in @all {
    if card is not some(best) or piece.bounds.span() >= @all[best].bounds.span() { card = number }
  }

  card
}
