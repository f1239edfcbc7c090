// Proposes the paper to leave uncut, so that the card holds together: links to its islands, and
// patches that widen its necks.
import ./geometry { Rect, Spot }
import ./links { is_full_width }
import ./necks { Gap, Width }
import ./pieces
import ./sheet { Sheet }

// Blocks of paper that touch each other, and so are taken or left together.
pub data Bridge { blocks: List<Rect>, bounds: Rect }

// The sheet is ready once all of these are laid. They're in reading order.
pub fn propose(sheet: Sheet, width: Width) -> List<Bridge> {
  require sheet.fits_square(width)

  // Every proposed bridge has at least the chosen width.
  claim every bridge in result {
    every block in bridge.blocks { is_full_width(block, sheet.bounds(), width) }
  }

  var blocks = links.choose(sheet, width), mended = sheet
  for block in blocks { mended.fill(block, true) }

  // New paper can make a neck of its own where it meets the old. Each round fills at least one cut
  // cell, so this ends.
  loop {
    gaps = necks.find_gaps(mended, width)
    if gaps.is_empty() { return grouped(sheet, blocks) }
    blocks.extend(widen(edit mended, gaps, width))
  }
}

pub fn Bridge.lay(self, edit sheet: Sheet) {
  // All of the bridge becomes paper, and nothing else changes.
  claim sheet.bounds() == (old sheet).bounds()
  claim every cell: Spot {
    sheet.is_paper(cell)
      == ((old sheet).is_paper(cell)
        or (sheet.bounds().has(cell) and any block in @blocks { block.has(cell) }))
  }

  for block in @blocks { sheet.fill(block, true) }
}

// Covers one end of each gap with a square of paper, and returns the squares that added any.
fn widen(edit sheet: Sheet, gaps: [Gap], width: Width) -> List<Rect> {
  claim sheet.bounds() == (old sheet).bounds()
  claim every patch in result { is_full_width(patch, sheet.bounds(), width) }

  in_order = gaps.sorted_by(gap => sheet.mirror_order(Rect.between(gap.from, gap.to)))
  var patches = List<Rect>(), covered = sheet.emptied()
  for gap in in_order {
    if covered.is_paper(gap.from) or covered.is_paper(gap.to) { continue }

    patch = cheapest_patch(sheet, gap, width)
    if sheet.missing_in(patch) > 0 { patches.push(patch) }
    sheet.fill(patch, true)
    covered.fill(patch, true)
  }

  patches
}

// Of the squares that cover an end of the gap and some of its paper, the one that fills the least.
fn cheapest_patch(sheet: Sheet, gap: Gap, width: Width) -> Rect {
  claim is_full_width(result, sheet.bounds(), width)

  paper = gap.paper()
  corners = Rect.between(gap.from, gap.to).grown(width - 1).cells()
  squares = corners.map(corner => Rect.at(corner, width, width)).filter(square => {
    sheet.bounds().covers(square)
      and (square.has(gap.from) or square.has(gap.to))
      and paper.any(cell => square.has(cell))
  })

  squares.min_by(square => (sheet.missing_in(square), sheet.mirror_order(square)))
    else panic("a gap has an end on the sheet, with paper beside it")
}

fn grouped(sheet: Sheet, blocks: [Rect]) -> List<Bridge> {
  claim every bridge in result {
    every block in bridge.blocks { blocks.has(block) }
  }

  var footprint = sheet.emptied()
  for block in blocks { footprint.fill(block, true) }

  groups = pieces.find(footprint)
  var bridges = groups.all.map(group => Bridge { blocks: [], bounds: group.bounds })
  for block in blocks { bridges[groups.numbers[block.center()]].blocks.push(block) }
  bridges
}
