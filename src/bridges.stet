// Proposes the paper to leave uncut, so that the card holds together: links to its islands, and
// patches that widen its necks.
import ./geometry { Rect, Spot }
import ./joins { is_one_piece }
import ./links { is_full_width }
import ./marks { Marks }
import ./necks { Gap, Width }
import ./sheet { Sheet, same_paper_is_equal }

// Blocks of paper that touch each other, and so are taken or left together.
pub data Bridge { blocks: List<Rect>, bounds: Rect }

// `mended` is the sheet with all of these bridges turned into paper, and no other change.
pub spec fn is_bridged(mended: Sheet, sheet: Sheet, bridges: [Bridge]) -> Bool {
  mended.bounds() == sheet.bounds() and every cell: Spot {
    mended.is_paper(cell)
      == (sheet.is_paper(cell)
        or (sheet.bounds().has(cell) and any bridge in bridges {
          any block in bridge.blocks { block.has(cell) }
        }))
  }
}

// The sheet is ready once all of these are laid. They're in reading order.
pub fn propose(sheet: Sheet, width: Width) -> List<Bridge> {
  require sheet.fits_square(width)

  // Every proposed bridge has at least the chosen width.
  claim every bridge in result {
    every block in bridge.blocks { is_full_width(block, sheet.bounds(), width) }
  }

  // With all of them laid, the paper is one piece, and has no neck.
  claim every whole: Sheet {
    if sheet.has_paper() and is_bridged(whole, sheet, result) {
      is_one_piece(whole) and necks.find_gaps(whole, width).is_empty()
    }
  }

  // With no paper, there's nothing to hold.
  claim sheet.has_paper() or result.is_empty()

  var blocks = links.choose(sheet, width), mended = sheet
  for at, block in blocks {
    invariant mended.is_laid_on(sheet, blocks[..at])

    mended.fill(block, true)
  }

  // New paper can make a neck of its own where it meets the old. Each round fills at least one cut
  // cell, so this ends.
  loop {
    invariant mended.is_laid_on(sheet, blocks)
    invariant every block in blocks { is_full_width(block, sheet.bounds(), width) }
    invariant if sheet.has_paper() { is_one_piece(mended) } else { blocks.is_empty() }

    gaps = necks.find_gaps(mended, width)
    if gaps.is_empty() {
      bridges = grouped(sheet, blocks)
      prove every whole: Sheet {
        if is_bridged(whole, sheet, bridges) { whole == mended }
      } by {
        same_paper_is_equal(whole, mended)
      }

      return bridges
    }

    blocks.extend(widen(edit mended, gaps, width))
  }
}

pub fn Bridge.lay(self, edit sheet: Sheet) {
  // All of the bridge becomes paper, and nothing else changes.
  claim sheet.bounds() == (old sheet).bounds()
  claim every cell: Spot {
    sheet.is_paper(cell)
      == ((old sheet).is_paper(cell)
        or (sheet.bounds().has(cell) and any block in @blocks { block.has(cell) }))
  }

  for block in @blocks { sheet.fill(block, true) }
}

pub fn with_bridges(sheet: Sheet, bridges: [Bridge]) -> Sheet {
  claim is_bridged(result, sheet, bridges)

  var mended = sheet
  for bridge in bridges { bridge.lay(edit mended) }
  mended
}

// Of the cells that the bridge adds, the nearest to its middle. The middle itself may be far from a
// bridge that turns a corner.
pub fn Bridge.focus(self, sheet: Sheet) -> Spot {
  added = @blocks.flat_map(block => block.cells().filter(cell => not sheet.is_paper(cell)))
  added.min_by(cell => Rect.between(cell, @bounds.center()).span())
    else panic("a proposed bridge adds some paper")
}

// Covers one end of each gap with a square of paper, and returns the squares that added any.
fn widen(edit sheet: Sheet, gaps: [Gap], width: Width) -> List<Rect> {
  proved require every gap in gaps { gap.is_on_paper(sheet) }
  claim sheet.is_laid_on(old sheet, result)
  claim every patch in result { is_full_width(patch, sheet.bounds(), width) }
  claim if is_one_piece(old sheet) { is_one_piece(sheet) }

  in_order = gaps.sorted_by(gap => sheet.mirror_order(Rect.between(gap.from, gap.to)))
  var patches = List<Rect>(), covered = Marks(sheet.width, sheet.height)
  for gap in in_order {
    if covered.has(gap.from) or covered.has(gap.to) { continue }

    patch = cheapest_patch(sheet, gap, width)
    if sheet.missing_in(patch) > 0 { patches.push(patch) }
    sheet.fill(patch, true)
    covered.add_block(patch)
  }

  prove if is_one_piece(old sheet) { is_one_piece(sheet) } by {
    joins.stays_one_piece(old sheet, patches, sheet)
  }

  patches
}

// Of the squares that cover an end of the gap and some of its paper, the one that fills the least.
fn cheapest_patch(sheet: Sheet, gap: Gap, width: Width) -> Rect {
  claim is_full_width(result, sheet.bounds(), width)
  claim any cell: Spot { gap.crosses(cell) and result.has(cell) }

  paper = gap.paper()
  corners = Rect.between(gap.from, gap.to).grown(width - 1).cells()
  squares = corners.map(corner => Rect.at(corner, width, width)).filter(square => {
    sheet.bounds().covers(square)
      and (square.has(gap.from) or square.has(gap.to))
      and paper.any(cell => square.has(cell))
  })

  squares.min_by(square => (sheet.missing_in(square), sheet.mirror_order(square)))
    else panic("a gap has an end on the sheet, with paper beside it")
}

fn grouped(sheet: Sheet, blocks: [Rect]) -> List<Bridge> {
  claim if blocks.is_empty() { result.is_empty() }
  claim every bridge in result {
    every block in bridge.blocks { blocks.has(block) }
  }

  claim every block in blocks {
    any bridge in result { bridge.blocks.has(block) }
  }

  var footprint = Marks(sheet.width, sheet.height)
  for block in blocks { footprint.add_block(block) }

  groups = footprint.groups()
  var bridges = groups.all.map(group => Bridge { blocks: [], bounds: group.bounds })
  for block in blocks { bridges[groups.numbers[block.center()]].blocks.push(block) }
  bridges
}
