// The terms and lemmas behind the claim that the links leave one piece.
//
// Each cell has a nearest piece, and there's a link wherever that changes from one cell to the
// next. Every link is either laid or has its ends joined already, so the whole grid leads to one
// piece.
part of links

spec fn touches(block: Rect, found: Pieces, number: Size) -> Bool {
  any cell: Spot { block.has(cell) and found.numbers.get(cell) == number }
}

// The link's blocks overlap, and run from one of its pieces to the other.
spec fn is_sound(link: Link, sheet: Sheet, found: Pieces) -> Bool {
  if link.blocks.size < 1 or link.blocks.size > 2 { return false }
  (first, last) = (link.blocks[0], link.blocks[link.blocks.size - 1])
  sheet.bounds().covers(first)
    and sheet.bounds().covers(last)
    and touches(first, found, link.between.0)
    and touches(last, found, link.between.1)
    and any cell: Spot { first.has(cell) and last.has(cell) }
}

spec fn are_sound(links: [Link], sheet: Sheet, found: Pieces) -> Bool {
  every link in links { is_sound(link, sheet, found) }
}

// Each cell of paper is its own nearest, and each cell in the map has been reached.
spec fn has_grown_from_paper(nearest: Map<Spot, Spot>, reached: [Spot], sheet: Sheet) -> Bool {
  (every cell: Spot {
    if sheet.is_paper(cell) { nearest.get(cell) == cell }
  })
    and (every cell, paper in nearest { sheet.is_paper(paper) and reached.has(cell) })
    and every cell in reached { nearest.has(cell) }
}

spec fn has_all_beside(nearest: Map<Spot, Spot>, sheet: Sheet, cell: Spot) -> Bool {
  every next: Spot {
    if sheet.bounds().has(next) and share_a_side(cell, next) { nearest.has(next) }
  }
}

spec fn covers_with_paper(nearest: Map<Spot, Spot>, sheet: Sheet) -> Bool {
  (every cell: Spot {
    if sheet.is_paper(cell) { nearest.get(cell) == cell }
  })
    and (every cell: Spot {
      if sheet.bounds().has(cell) { nearest.has(cell) }
    })
    and every _, paper in nearest { sheet.is_paper(paper) }
}

spec fn is_just_after(next: Spot, cell: Spot) -> Bool {
  (next.x == cell.x + 1 and next.y == cell.y) or (next.x == cell.x and next.y == cell.y + 1)
}

spec fn nearest_piece(found: Pieces, nearest: Map<Spot, Spot>, cell: Spot) -> Size? {
  found.numbers.get(try nearest.get(cell))
}

// If the two cells are nearest to different pieces, there's a link between those.
spec fn is_crossed(
  links: [Link],
  found: Pieces,
  nearest: Map<Spot, Spot>,
  cell: Spot,
  next: Spot,
) -> Bool {
  one = nearest_piece(found, nearest, cell) else return true
  other = nearest_piece(found, nearest, next) else return true
  one == other or any link in links { link.between == (one, other) }
}

spec fn crosses_every_border(links: [Link], found: Pieces, nearest: Map<Spot, Spot>) -> Bool {
  every cell: Spot {
    every next: Spot {
      if is_just_after(next, cell) { is_crossed(links, found, nearest, cell, next) }
    }
  }
}

spec fn is_merged(joined: UnionFind, one: Size, other: Size) -> Bool {
  joined.smallest_in_set(one) == joined.smallest_in_set(other)
}

spec fn holds(mended: Sheet, sheet: Sheet, blocks: [Rect]) -> Bool {
  mended.has_all_of(sheet) and every block in blocks { mended.is_whole(block) }
}

// The cells are on pieces that `joined` has in one set.
spec fn are_merged(found: Pieces, joined: UnionFind, from: Spot, to: Spot) -> Bool {
  found.numbers.get(from) is some(one)
    and found.numbers.get(to) is some(other)
    and is_merged(joined, one, other)
}

// Pieces that are in one set are joined once these blocks are laid, with or without any others.
spec fn joins_what_is_merged(
  blocks: [Rect],
  sheet: Sheet,
  found: Pieces,
  joined: UnionFind,
) -> Bool {
  every mended: Sheet {
    every from: Spot {
      every to: Spot {
        if holds(mended, sheet, blocks) and are_merged(found, joined, from, to) {
          is_joined(mended, from, to)
        }
      }
    }
  }
}

proof fn pieces_stay_joined(sheet: Sheet, found: Pieces, joined: UnionFind) {
  require found.are_of(sheet), every number: Size { joined.smallest_in_set(number) == number }
  claim joins_what_is_merged([], sheet, found, joined)
  prove every mended: Sheet {
    every from: Spot {
      every to: Spot {
        if mended.has_all_of(sheet) and are_merged(found, joined, from, to) {
          is_joined(mended, from, to)
        }
      }
    }
  } by {
    first = found.all[found.numbers[from]].first
    joins.joined_back(sheet, first, from)
    joins.joined_through(sheet, from, first, to)
    joins.stays_joined(sheet, mended, from, to)
  }
}

// A link joins whatever is joined to its two ends.
proof fn joined_by_link(
  sheet: Sheet,
  found: Pieces,
  link: Link,
  mended: Sheet,
  from: Spot,
  to: Spot,
) {
  require is_sound(link, sheet, found), every block in link.blocks { mended.is_whole(block) }
  require every cell: Spot {
    if found.numbers.get(cell) == link.between.0 { is_joined(mended, from, cell) }
  }

  require every cell: Spot {
    if found.numbers.get(cell) == link.between.1 { is_joined(mended, cell, to) }
  }

  claim is_joined(mended, from, to) and is_joined(mended, to, from)

  (first, last) = (link.blocks[0], link.blocks[link.blocks.size - 1])
  prove every start: Spot {
    every bend: Spot {
      every end: Spot {
        if first.has(start)
            and found.numbers.get(start) == link.between.0
            and first.has(bend)
            and last.has(bend)
            and last.has(end)
            and found.numbers.get(end) == link.between.1 {
          is_joined(mended, from, to)
        }
      }
    }
  } by {
    // The way leads along the first block to the bend, and on along the last.
    joins.joined_in_block(mended, first, start, bend)
    joins.joined_through(mended, from, start, bend)
    joins.joined_in_block(mended, last, bend, end)
    joins.joined_through(mended, from, bend, end)
    joins.joined_through(mended, from, end, to)
  }

  joins.joined_back(mended, from, to)
}

proof fn link_is_laid(
  sheet: Sheet,
  found: Pieces,
  link: Link,
  earlier_blocks: [Rect],
  blocks: [Rect],
  earlier: UnionFind,
  joined: UnionFind,
) {
  require is_sound(link, sheet, found), blocks == earlier_blocks + link.blocks
  require joins_what_is_merged(earlier_blocks, sheet, found, earlier)
  require every one: Size {
    every other: Size {
      if is_merged(joined, one, other) {
        is_merged(earlier, one, other)
          or (is_merged(earlier, one, link.between.0) and is_merged(earlier, other, link.between.1))
          or (is_merged(earlier, one, link.between.1) and is_merged(earlier, other, link.between.0))
      }
    }
  }

  claim joins_what_is_merged(blocks, sheet, found, joined)
  prove every mended: Sheet {
    every from: Spot {
      every to: Spot {
        if holds(mended, sheet, blocks) and are_merged(found, joined, from, to) {
          is_joined(mended, from, to)
        }
      }
    }
  } by {
    if are_merged(found, earlier, from, to) {
      // They didn't need this link.
      prove is_joined(mended, from, to)
    } else if is_merged(earlier, found.numbers[from], link.between.0) {
      joined_by_link(sheet, found, link, mended, from, to)
    } else {
      joined_by_link(sheet, found, link, mended, to, from)
    }
  }
}

proof fn leaves_one_piece(
  sheet: Sheet,
  found: Pieces,
  nearest: Map<Spot, Spot>,
  links: [Link],
  joined: UnionFind,
  blocks: [Rect],
  mended: Sheet,
) {
  require found.are_of(sheet), found.all.size > 0, covers_with_paper(nearest, sheet)
  require crosses_every_border(links, found, nearest)
  require every link in links { is_merged(joined, link.between.0, link.between.1) }
  require joins_what_is_merged(blocks, sheet, found, joined), mended.is_laid_on(sheet, blocks)
  require every block in blocks { sheet.bounds().covers(block) and sheet.has_paper_in(block) }
  claim is_one_piece(mended)

  start = found.all[0].first
  prove every cell: Spot {
    if sheet.is_paper(cell) { is_joined(mended, start, cell) }
  } by {
    joins.spreads_over(
      sheet.bounds(),
      start,
      cell,
      spot => nearest_piece(found, nearest, spot) is some(number) and is_merged(joined, 0, number),
    )
  }

  joins.laid_is_one_piece(sheet, blocks, mended, start)
}
