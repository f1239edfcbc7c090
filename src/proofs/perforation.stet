// The terms and lemmas behind the claim that slits cut nothing loose.
part of perforation

// These cells would come away from the rest if all of the planned rows were slit.
spec fn is_loose_as_planned(sheet: Sheet, planned: [Bool], cells: Set<Spot>) -> Bool {
  every a: Spot {
    every b: Spot {
      if sheet.is_paper(a) and sheet.is_paper(b) and share_a_side(a, b) {
        cells.has(a) == cells.has(b)
          or ((a.x < sheet.fold()) != (b.x < sheet.fold()) and planned.get(a.y) == true)
      }
    }
  }
}

// Nothing could come away with one of the cells and without the other.
spec fn are_held(sheet: Sheet, planned: [Bool], a: Spot, b: Spot) -> Bool {
  every cells: Set<Spot> {
    if is_loose_as_planned(sheet, planned, cells) { cells.has(a) == cells.has(b) }
  }
}

spec fn are_anchored(sheet: Sheet, planned: [Bool], anchors: [Anchors]) -> Bool {
  anchors.size == sheet.height and every y, row in anchors {
    are_held(sheet, planned, back_cell(sheet, y), row.back)
      and are_held(sheet, planned, front_cell(sheet, y), row.front)
  }
}

// No slit is inside a half, so each of its pieces holds together.
proof fn anchors_hold(sheet: Sheet, planned: [Bool], half: Sheet, found: Pieces) {
  require found.are_of(half), sheet.has_all_of(half)
  require every a: Spot {
    every b: Spot {
      if half.is_paper(a) and half.is_paper(b) { (a.x < sheet.fold()) == (b.x < sheet.fold()) }
    }
  }

  claim every cell, number in found.numbers {
    are_held(sheet, planned, cell, found.all[number].first)
  }

  prove every cell, number in found.numbers {
    every cells: Set<Spot> {
      if is_loose_as_planned(sheet, planned, cells) {
        cells.has(cell) == cells.has(found.all[number].first)
      }
    }
  } by {
    first = found.all[number].first
    joins.spreads(half, first, cell, spot => cells.has(spot) == cells.has(first))
  }
}
