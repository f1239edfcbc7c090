// What it means for paper to be connected, and the lemmas about that. Only claims use this.
import ./geometry { Rect, Spot }
import ./sheet { Sheet }

// Cells that touch only at a corner don't share a side.
pub spec fn share_a_side(a: Spot, b: Spot) -> Bool {
  (a.x == b.x and (a.y - b.y).abs() == 1) or (a.y == b.y and (a.x - b.x).abs() == 1)
}

pub spec data Walk { cells: List<Spot> }

// Whether the walk leads from one cell to the other, staying on paper and crossing only sides.
pub spec fn leads(sheet: Sheet, walk: Walk, from: Spot, to: Spot) -> Bool {
  walk.cells.size > 0
    and walk.cells[0] == from
    and walk.cells[walk.cells.size - 1] == to
    and (every cell in walk.cells { sheet.is_paper(cell) })
    and every i in 1..walk.cells.size { share_a_side(walk.cells[i - 1], walk.cells[i]) }
}

pub spec fn is_joined(sheet: Sheet, from: Spot, to: Spot) -> Bool {
  any walk: Walk { leads(sheet, walk, from, to) }
}

// There's some paper, and all of it is joined to one cell.
pub spec fn is_one_piece(sheet: Sheet) -> Bool {
  any start: Spot {
    sheet.is_paper(start) and every cell: Spot {
      if sheet.is_paper(cell) { is_joined(sheet, start, cell) }
    }
  }
}

pub proof fn joined_to_itself(sheet: Sheet, cell: Spot) {
  require sheet.is_paper(cell)
  claim is_joined(sheet, cell, cell)
  prove leads(sheet, Walk { cells: [cell] }, cell, cell)
}

pub proof fn joined_one_further(sheet: Sheet, from: Spot, to: Spot, next: Spot) {
  require is_joined(sheet, from, to), sheet.is_paper(next), share_a_side(to, next)
  claim is_joined(sheet, from, next)
  prove every walk: Walk {
    if leads(sheet, walk, from, to) {
      leads(sheet, Walk { cells: walk.cells + [next] }, from, next)
    }
  }
}

pub proof fn joined_is_paper(sheet: Sheet, from: Spot, to: Spot) {
  require is_joined(sheet, from, to)
  claim sheet.is_paper(from) and sheet.is_paper(to)
}

// A fact that passes from paper to the paper beside it holds all over a piece.
pub proof fn spreads(sheet: Sheet, from: Spot, to: Spot, fact: fn(Spot) -> Bool) {
  require is_joined(sheet, from, to), fact(from)
  require every cell: Spot {
    every next: Spot {
      if sheet.is_paper(cell) and sheet.is_paper(next) and share_a_side(cell, next) and fact(cell) {
        fact(next)
      }
    }
  }

  claim fact(to)
  prove every walk: Walk {
    if leads(sheet, walk, from, to) { fact(to) }
  } by {
    prove every i in 0..walk.cells.size { fact(walk.cells[i]) }
  }
}

pub proof fn joined_through(sheet: Sheet, from: Spot, middle: Spot, to: Spot) {
  require is_joined(sheet, from, middle), is_joined(sheet, middle, to)
  claim is_joined(sheet, from, to)
  prove every cell: Spot {
    every next: Spot {
      if sheet.is_paper(next) and share_a_side(cell, next) and is_joined(sheet, from, cell) {
        is_joined(sheet, from, next)
      }
    }
  } by {
    joined_one_further(sheet, from, cell, next)
  }

  spreads(sheet, middle, to, cell => is_joined(sheet, from, cell))
}

pub proof fn joined_back(sheet: Sheet, from: Spot, to: Spot) {
  require is_joined(sheet, from, to)
  claim is_joined(sheet, to, from)
  prove every cell: Spot {
    every next: Spot {
      if sheet.is_paper(cell)
          and sheet.is_paper(next)
          and share_a_side(cell, next)
          and is_joined(sheet, cell, from) {
        is_joined(sheet, next, from)
      }
    }
  } by {
    joined_to_itself(sheet, next)
    joined_one_further(sheet, next, next, cell)
    joined_through(sheet, next, cell, from)
  }

  spreads(sheet, from, to, cell => is_joined(sheet, cell, from))
}

pub proof fn joined_in_one_piece(sheet: Sheet, from: Spot, to: Spot) {
  require is_one_piece(sheet), sheet.is_paper(from), sheet.is_paper(to)
  claim is_joined(sheet, from, to)
  prove every start: Spot {
    if is_joined(sheet, start, from) and is_joined(sheet, start, to) { is_joined(sheet, from, to) }
  } by {
    joined_back(sheet, start, from)
    joined_through(sheet, from, start, to)
  }
}

// A fact that passes from a cell to those beside it holds all over a block.
pub proof fn spreads_over(block: Rect, from: Spot, to: Spot, fact: fn(Spot) -> Bool) {
  require block.has(from), block.has(to), fact(from)
  require every cell: Spot {
    every next: Spot {
      if block.has(cell) and block.has(next) and share_a_side(cell, next) and fact(cell) {
        fact(next)
      }
    }
  }

  claim fact(to)
  decreases (to.x - from.x).abs() + (to.y - from.y).abs()

  if from.x != to.x {
    spreads_over(block, from.moved((to.x - from.x).sign(), 0), to, fact)
  } else if from.y != to.y {
    spreads_over(block, from.moved(0, (to.y - from.y).sign()), to, fact)
  }
}

pub proof fn joined_in_block(sheet: Sheet, block: Rect, from: Spot, to: Spot) {
  require sheet.is_whole(block), block.has(from), block.has(to)
  claim is_joined(sheet, from, to)
  prove every cell: Spot {
    every next: Spot {
      if block.has(next) and share_a_side(cell, next) and is_joined(sheet, from, cell) {
        is_joined(sheet, from, next)
      }
    }
  } by {
    joined_one_further(sheet, from, cell, next)
  }

  joined_to_itself(sheet, from)
  spreads_over(block, from, to, cell => is_joined(sheet, from, cell))
}

pub proof fn stays_joined(sheet: Sheet, mended: Sheet, from: Spot, to: Spot) {
  require is_joined(sheet, from, to), mended.has_all_of(sheet)
  claim is_joined(mended, from, to)
  prove every walk: Walk {
    if leads(sheet, walk, from, to) { leads(mended, walk, from, to) }
  }
}

// If the old paper is joined to `start`, so is each new block that overlaps it.
pub proof fn laid_is_one_piece(sheet: Sheet, blocks: [Rect], mended: Sheet, start: Spot) {
  require mended.is_laid_on(sheet, blocks), sheet.is_paper(start)
  require every cell: Spot {
    if sheet.is_paper(cell) { is_joined(mended, start, cell) }
  }

  require every block in blocks { sheet.bounds().covers(block) and sheet.has_paper_in(block) }
  claim is_one_piece(mended)

  prove every block in blocks {
    every held: Spot {
      every cell: Spot {
        if block.has(held) and sheet.is_paper(held) and block.has(cell) {
          is_joined(mended, start, cell)
        }
      }
    }
  } by {
    joined_in_block(mended, block, held, cell)
    joined_through(mended, start, held, cell)
  }
}

pub proof fn stays_one_piece(sheet: Sheet, blocks: [Rect], mended: Sheet) {
  require is_one_piece(sheet), mended.is_laid_on(sheet, blocks)
  require every block in blocks { sheet.bounds().covers(block) and sheet.has_paper_in(block) }
  claim is_one_piece(mended)
  prove every start: Spot {
    if sheet.is_paper(start) { is_one_piece(mended) }
  } by {
    prove every cell: Spot {
      if sheet.is_paper(cell) { is_joined(mended, start, cell) }
    } by {
      joined_in_one_piece(sheet, start, cell)
      stays_joined(sheet, mended, start, cell)
    }

    laid_is_one_piece(sheet, blocks, mended, start)
  }
}
