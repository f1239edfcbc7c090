// The terms and lemmas behind the claims about pieces.
part of pieces

// Nothing was renumbered, and each new cell has `number` and is joined to `first`.
spec fn has_spread(
  sheet: Sheet,
  earlier: Map<Spot, Size>,
  now: Map<Spot, Size>,
  first: Spot,
  number: Size,
) -> Bool {
  (every cell, kept in earlier { now.get(cell) == kept }) and every cell, given in now {
    earlier.has(cell)
      or (given == number and sheet.is_paper(cell) and is_joined(sheet, first, cell))
  }
}

// All the paper beside this cell has a number.
spec fn is_surrounded(sheet: Sheet, numbers: Map<Spot, Size>, cell: Spot) -> Bool {
  every next: Spot {
    if sheet.is_paper(next) and share_a_side(cell, next) { numbers.has(next) }
  }
}

proof fn joined_to_itself(sheet: Sheet, cell: Spot) {
  require sheet.is_paper(cell)
  claim is_joined(sheet, cell, cell)
  prove leads(sheet, Walk { cells: [cell] }, cell, cell)
}

proof fn joined_one_further(sheet: Sheet, from: Spot, to: Spot, next: Spot) {
  require is_joined(sheet, from, to), sheet.is_paper(next), share_a_side(to, next)
  claim is_joined(sheet, from, next)
  prove every walk: Walk {
    if leads(sheet, walk, from, to) {
      leads(sheet, Walk { cells: walk.cells + [next] }, from, next)
    }
  }
}

// A walk can't leave the piece that it starts in.
proof fn walk_keeps_number(
  sheet: Sheet,
  numbers: Map<Spot, Size>,
  walk: Walk,
  from: Spot,
  to: Spot,
) {
  require is_closed(sheet, numbers), numbers.has(from), leads(sheet, walk, from, to)
  claim numbers.get(to) == numbers.get(from)
  decreases walk.cells.size

  last = walk.cells.size - 1
  if last > 0 {
    walk_keeps_number(
      sheet,
      numbers,
      Walk { cells: walk.cells[..last] },
      from,
      walk.cells[last - 1],
    )
  }
}

proof fn joined_keeps_number(sheet: Sheet, numbers: Map<Spot, Size>, from: Spot, to: Spot) {
  require is_closed(sheet, numbers), numbers.has(from), is_joined(sheet, from, to)
  claim numbers.get(to) == numbers.get(from)
  prove every walk: Walk {
    if leads(sheet, walk, from, to) { numbers.get(to) == numbers.get(from) }
  } by {
    walk_keeps_number(sheet, numbers, walk, from, to)
  }
}

proof fn counts_right(sheet: Sheet, all: [Piece], numbers: Map<Spot, Size>) {
  require is_rooted(sheet, all, numbers), is_closed(sheet, numbers)
  require every cell: Spot {
    if sheet.is_paper(cell) { numbers.has(cell) }
  }

  claim (all.size == 1) == is_one_piece(sheet)

  // No cell is joined to two of the pieces.
  if all.size > 1 {
    prove every start: Spot {
      if sheet.is_paper(start)
          and is_joined(sheet, start, all[0].first)
          and is_joined(sheet, start, all[1].first) {
        false
      }
    } by {
      joined_keeps_number(sheet, numbers, start, all[0].first)
      joined_keeps_number(sheet, numbers, start, all[1].first)
    }
  }
}
