// Finds the separate pieces of paper that a sheet falls into.
part proofs/pieces

import ./geometry { Rect, Spot }
import ./joins { is_joined, is_one_piece, share_a_side }
import ./sheet { Sheet }

// `first` is the piece's first cell in reading order.
pub data Piece { first: Spot, bounds: Rect }

// `numbers` has each cell of paper, with its piece's position in `all`.
pub type Pieces {
  pub readonly all: List<Piece> = [],
  pub readonly numbers: Map<Spot, Size> = Map(),
}

// Each numbered cell is paper, and is joined to the first cell of the piece with that number.
pub spec fn is_rooted(sheet: Sheet, all: [Piece], numbers: Map<Spot, Size>) -> Bool {
  (every number, piece in all { numbers.get(piece.first) == number })
    and every cell, number in numbers {
      sheet.is_paper(cell) and number < all.size and is_joined(sheet, all[number].first, cell)
    }
}

// Paper that shares a side with a numbered cell has the same number.
pub spec fn is_closed(sheet: Sheet, numbers: Map<Spot, Size>) -> Bool {
  every cell, number in numbers {
    every next: Spot {
      if sheet.is_paper(next) and share_a_side(cell, next) { numbers.get(next) == number }
    }
  }
}

// Each cell of paper has the number of a piece that it's joined to.
pub spec fn Pieces.are_of(self, sheet: Sheet) -> Bool {
  is_rooted(sheet, @all, @numbers) and every cell: Spot {
    if sheet.is_paper(cell) { @numbers.has(cell) }
  }
}

pub fn find(sheet: Sheet) -> Pieces {
  claim (result.all.size == 1) == is_one_piece(sheet)
  claim result.all.is_empty() == not sheet.has_paper()

  // Two cells have the same number just when they're joined.
  claim result.are_of(sheet)
  claim is_closed(sheet, result.numbers)

  var all = List<Piece>(), numbers = Map<Spot, Size>()
  for y in 0..sheet.height {
    invariant is_rooted(sheet, all, numbers) and is_closed(sheet, numbers)
    invariant every cell: Spot {
      if sheet.is_paper(cell) and cell.y < y { numbers.has(cell) }
    }

    for x in 0..sheet.width {
      invariant is_rooted(sheet, all, numbers) and is_closed(sheet, numbers)
      invariant every cell: Spot {
        if sheet.is_paper(cell) and (cell.y < y or (cell.y == y and cell.x < x)) {
          numbers.has(cell)
        }
      }

      first = Spot { x, y }
      if sheet.is_paper(first) and not numbers.has(first) {
        all.push(Piece { first, bounds: flood(sheet, first, all.size, edit numbers) })
      }
    }
  }

  proof counts_right(sheet, all, numbers)
  Pieces { all, numbers }
}

// Gives `number` to all the paper that's joined to `first`, and returns that paper's bounds.
fn flood(sheet: Sheet, first: Spot, number: Size, edit numbers: Map<Spot, Size>) -> Rect {
  proved require sheet.is_paper(first) and not numbers.has(first)
  proved require is_closed(sheet, numbers)
  proved require every cell, _ in numbers { sheet.is_paper(cell) }
  claim numbers.get(first) == number
  claim has_spread(sheet, old numbers, numbers, first, number)
  claim is_closed(sheet, numbers)

  var bounds = Rect.at(first, 1, 1), pending: List<Spot> = [first]
  numbers[first] = number
  proof joins.joined_to_itself(sheet, first)
  while pending.pop() is some(cell) {
    invariant every waiting in pending { numbers.has(waiting) and not (old numbers).has(waiting) }
    invariant every done, _ in numbers { pending.has(done) or is_surrounded(sheet, numbers, done) }

    bounds = bounds.union(Rect.at(cell, 1, 1))
    neighbors = cell.neighbors()
    for at, next in neighbors {
      invariant numbers.get(first) == number and numbers.has(cell)
      invariant has_spread(sheet, old numbers, numbers, first, number)
      invariant every waiting in pending { numbers.has(waiting) and not (old numbers).has(waiting) }
      invariant every done, _ in numbers {
        done == cell or pending.has(done) or is_surrounded(sheet, numbers, done)
      }

      invariant every i in 0..at {
        if sheet.is_paper(neighbors[i]) { numbers.has(neighbors[i]) }
      }

      if sheet.is_paper(next) and not numbers.has(next) {
        proof joins.joined_one_further(sheet, first, cell, next)
        numbers[next] = number
        pending.push(next)
      }
    }
  }

  bounds
}

// The number of the piece that counts as the card, so that the others are islands. It's the one
// that reaches furthest, and not the heaviest, since a thin frame holds whatever is inside it.
pub fn Pieces.card(self) -> Size? {
  claim (result is none) == @all.is_empty()
  claim if result is some(card) { card < @all.size }

  var card: Size? = none
  for number, piece in @all {
    if card is not some(best) or piece.bounds.span() >= @all[best].bounds.span() { card = number }
  }

  card
}
