// The terms and lemmas behind the claims about pieces.
part of pieces

// Nothing was renumbered, and each new cell has `number` and is joined to `first`.
spec fn has_spread(
  sheet: Sheet,
  earlier: Map<Spot, Size>,
  now: Map<Spot, Size>,
  first: Spot,
  number: Size,
) -> Bool {
  (every cell, kept in earlier { now.get(cell) == kept }) and every cell, given in now {
    earlier.has(cell)
      or (given == number and sheet.is_paper(cell) and is_joined(sheet, first, cell))
  }
}

// All the paper beside this cell has a number.
spec fn is_surrounded(sheet: Sheet, numbers: Map<Spot, Size>, cell: Spot) -> Bool {
  every next: Spot {
    if sheet.is_paper(next) and share_a_side(cell, next) { numbers.has(next) }
  }
}

// A walk can't leave the piece that it starts in.
proof fn joined_keeps_number(sheet: Sheet, numbers: Map<Spot, Size>, from: Spot, to: Spot) {
  require is_closed(sheet, numbers), numbers.has(from), is_joined(sheet, from, to)
  claim numbers.get(to) == numbers.get(from)

  joins.spreads(sheet, from, to, cell => numbers.get(cell) == numbers.get(from))
}

proof fn counts_right(sheet: Sheet, all: [Piece], numbers: Map<Spot, Size>) {
  require is_rooted(sheet, all, numbers), is_closed(sheet, numbers)
  require every cell: Spot {
    if sheet.is_paper(cell) { numbers.has(cell) }
  }

  claim (all.size == 1) == is_one_piece(sheet)

  // No cell is joined to two of the pieces.
  if all.size > 1 {
    prove every start: Spot {
      if sheet.is_paper(start)
          and is_joined(sheet, start, all[0].first)
          and is_joined(sheet, start, all[1].first) {
        false
      }
    } by {
      joined_keeps_number(sheet, numbers, start, all[0].first)
      joined_keeps_number(sheet, numbers, start, all[1].first)
    }
  }
}
