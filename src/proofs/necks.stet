// The terms and lemmas behind the claims about necks.
part of necks

// How far the cell is from `from`, to the right if the direction is 1, and otherwise to the left.
spec fn aside(from: Spot, cell: Spot, direction: Int) -> Int {
  if direction == 1 { cell.x - from.x } else { from.x - cell.x }
}

// The list has each gap that starts at `from` and ends to one side, less than `rows` below it.
spec fn has_gaps_above(
  gaps: [Gap],
  sheet: Sheet,
  from: Spot,
  direction: Int,
  width: Width,
  rows: Int,
) -> Bool {
  every gap: Gap {
    if gap.from == from
        and from.y <= gap.to.y < from.y + rows
        and aside(from, gap.to, direction) >= 0
        and is_too_thin(sheet, gap, width) {
      gaps.has(gap)
    }
  }
}

// Paper has only been taken away, and none of it was sturdy.
spec fn is_trimmed(trimmed: Sheet, sheet: Sheet, sturdy: Sheet) -> Bool {
  trimmed.bounds() == sheet.bounds() and every cell: Spot {
    (if trimmed.is_paper(cell) { sheet.is_paper(cell) })
      and if sheet.is_paper(cell) and sturdy.is_paper(cell) { trimmed.is_paper(cell) }
  }
}

// The first step from one end of a gap to the other is on paper.
spec fn first_step(gap: Gap) -> Spot {
  if gap.from.x < gap.to.x {
    Spot { ..gap.from, x: gap.from.x + 1 }
  } else if gap.from.x > gap.to.x {
    Spot { ..gap.from, x: gap.from.x - 1 }
  } else if gap.from.y < gap.to.y {
    Spot { ..gap.from, y: gap.from.y + 1 }
  } else if gap.from.y > gap.to.y {
    Spot { ..gap.from, y: gap.from.y - 1 }
  } else {
    gap.from
  }
}

proof fn starts_beside_paper(sheet: Sheet, gap: Gap, width: Width) {
  require is_too_thin(sheet, gap, width)
  claim -1 <= gap.from.x <= sheet.width and -1 <= gap.from.y <= sheet.height
  prove gap.crosses(first_step(gap)) and sheet.is_paper(first_step(gap))
}
