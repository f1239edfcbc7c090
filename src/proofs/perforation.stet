// The terms and lemmas behind the claims that slits keep their distance and cut nothing loose.
part of perforation

spec fn is_clear(sheet: Sheet, width: Width, y: Int) -> Bool {
  0 <= y < sheet.height and sheet.is_whole(surroundings(sheet, width, y))
}

// Rows of the pattern that are this close are in one of its slits.
proof fn pattern_is_spaced(sheet: Sheet, width: Width, y: Int, later: Int) {
  require 0 <= y < later < sheet.height, later <= y + width
  require is_in_pattern(sheet, width, y), is_in_pattern(sheet, width, later)
  claim is_in_pattern(sheet, width, y + 1)
}

proof fn leave_room(sheet: Sheet, found: [Slit], width: Width) {
  require are_apart(found)
  require every y: Int {
    is_slit(found, y) == (is_clear(sheet, width, y) and is_in_pattern(sheet, width, y))
  }

  claim keep_their_distance(sheet, found, width)

  // Between two slits that were any closer, the next row would be slit too.
  prove every later, slit in found {
    every earlier in 0..later { found[earlier].bottom + width <= slit.top }
  } by {
    end = found[earlier].bottom
    prove is_slit(found, end - 1) and is_slit(found, slit.top) and not is_slit(found, end)
    if slit.top < end + width {
      pattern_is_spaced(sheet, width, end - 1, slit.top)
      prove is_clear(sheet, width, end)
    }
  }

  prove every slit in found {
    every cell: Spot {
      if sheet.fold() - width <= cell.x < sheet.fold() + width
          and slit.top - width <= cell.y < slit.bottom + width {
        sheet.is_paper(cell)
      }
    }
  } by {
    nearest = max(slit.top, min(cell.y, slit.bottom - 1))
    prove is_slit(found, nearest)
  }
}

// The row has paper on both sides of the fold.
spec fn is_hinge(sheet: Sheet, y: Int) -> Bool {
  0 <= y < sheet.height
    and sheet.is_paper(Spot { x: sheet.fold() - 1, y })
    and sheet.is_paper(Spot { x: sheet.fold(), y })
}

spec fn are_clear(sheet: Sheet, found: [Slit], width: Width) -> Bool {
  every y: Int {
    if is_slit(found, y) { is_clear(sheet, width, y) }
  }
}

// The two sides of a slit are joined around its top.
proof fn sides_stay_together(sheet: Sheet, found: [Slit], width: Width, cells: Set<Spot>, y: Int) {
  require are_clear(sheet, found, width), is_loose(sheet, found, cells), is_hinge(sheet, y)
  claim cells.has(Spot { x: sheet.fold() - 1, y }) == cells.has(Spot { x: sheet.fold(), y })
  decreases y

  if is_slit(found, y) { sides_stay_together(sheet, found, width, cells, y - 1) }
}

proof fn frees_nothing(sheet: Sheet, found: [Slit], width: Width) {
  require are_clear(sheet, found, width)
  claim free_nothing(sheet, found)

  prove every cells: Set<Spot> {
    every y: Int {
      if is_loose(sheet, found, cells) and is_hinge(sheet, y) {
        cells.has(Spot { x: sheet.fold() - 1, y }) == cells.has(Spot { x: sheet.fold(), y })
      }
    }
  } by {
    sides_stay_together(sheet, found, width, cells, y)
  }
}
