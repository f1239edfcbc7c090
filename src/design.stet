// What the couple has drawn and chosen, and how that's written in a file.
import json { Json }
import ./geometry { Rect, Spot }
import ./necks { Width }
import ./sheet { Sheet, Side, max_side }
import ./wording { SavedWording, Wording }

const usual_width = 2
const min_side = 20

// `width` is the least width of a neck or a bridge, and `wordings` are in the order they were cut.
//
// A cut cell that any wording has marked is cut by just those wordings, and any other by a shape. A
// mark on paper means nothing, so paper can be put back on the sheet without a thought for them.
pub data Design {
  sheet: Sheet,
  width: Width = usual_width,
  wordings: List<Wording> = [],
  is_perforated: Bool = false,
}

// The cell stays cut, whatever wording is removed.
pub fn Design.is_cut_by_shape(self, cell: Spot) -> Bool {
  @sheet.bounds().has(cell)
    and not @sheet.is_paper(cell)
    and not @wordings.any(wording => wording.has(cell))
}

pub spec fn Design.is_cut_by(self, at: Int, cell: Spot) -> Bool {
  0 <= at < @wordings.size and @wordings[at].has(cell) and not @sheet.is_paper(cell)
}

pub spec fn Design.has_shapes_of(self, other: Design) -> Bool {
  every cell: Spot { @is_cut_by_shape(cell) == other.is_cut_by_shape(cell) }
}

// Cuts a cell of anything but wording.
pub fn Design.cut(edit self, cell: Spot) {
  claim not @sheet.is_paper(cell) and every wording in @wordings { not wording.has(cell) }
  claim @sheet.bounds() == (old @sheet).bounds() and @wordings.size == (old @wordings).size
  claim every other: Spot {
    if other != cell {
      @sheet.is_paper(other) == (old @sheet).is_paper(other)
        and every at, wording in @wordings { wording.has(other) == (old @wordings)[at].has(other) }
    }
  }

  @sheet.set(cell, false)
  for edit wording in @wordings { wording.mark(cell, false) }
}

pub fn Design.cut_wording(edit self, text: Str, first: Spot, second: Spot, cells: [Spot]) {
  proved require every cell in cells { Rect.between(first, second).has(cell) }
  claim every cell: Spot {
    @sheet.is_paper(cell) == ((old @sheet).is_paper(cell) and not cells.has(cell))
  }

  claim @has_shapes_of(old self)

  // Each earlier wording keeps the cuts that it had, and gains none.
  claim @wordings.size == (old @wordings).size + 1
  claim every at in 0..(old @wordings).size {
    every cell: Spot { @is_cut_by(at, cell) == (old self).is_cut_by(at, cell) }
  }

  claim every cell: Spot {
    @is_cut_by(@wordings.size - 1, cell) == (cells.has(cell) and not @is_cut_by_shape(cell))
  }

  var wording = Wording(text, first, second)
  for at, cell in cells {
    invariant every spot: Spot {
      wording.has(spot) == (cells[..at].has(spot) and not @is_cut_by_shape(spot))
    }

    if not @is_cut_by_shape(cell) { wording.mark(cell, true) }
  }

  for at, cell in cells {
    invariant every spot: Spot {
      @sheet.is_paper(spot) == ((old @sheet).is_paper(spot) and not cells[..at].has(spot))
    }

    invariant every spot: Spot {
      every number, earlier in @wordings {
        earlier.has(spot)
          == ((old @wordings)[number].has(spot)
            and @sheet.is_paper(spot) == (old @sheet).is_paper(spot))
      }
    }

    // This clears any marks from before the paper was put back.
    if @sheet.is_paper(cell) { @cut(cell) }
  }

  @wordings.push(wording)
}

// Of the wordings whose frames have the cell, the smallest, or among equals the last to be cut.
pub fn Design.wording_at(self, cell: Spot) -> Size? {
  claim (result is none) == every wording in @wordings { not wording.frame().has(cell) }
  claim if result is some(at) {
    at < @wordings.size and @wordings[at].frame().has(cell) and every other, wording in @wordings {
      (area, least) = (wording.frame().area(), @wordings[at].frame().area())
      if wording.frame().has(cell) { area > least or (area == least and other <= at) }
    }
  }

  var found: Size? = none
  for at, wording in @wordings {
    if not wording.frame().has(cell) { continue }
    if found is not some(best) or wording.frame().area() <= @wordings[best].frame().area() {
      found = at
    }
  }

  found
}

// Puts back the paper that nothing else has cut.
pub fn Design.remove_wording(edit self, at: Size) {
  claim @wordings == (old @wordings)[..at] + (old @wordings)[at + 1..]
  claim @has_shapes_of(old self)

  // What's left cut is just what a shape or another wording had cut.
  claim every cell: Spot {
    if (old @sheet).bounds().has(cell) {
      (not @sheet.is_paper(cell))
        == ((old self).is_cut_by_shape(cell) or any other in 0..(old @wordings).size {
          other != at and (old self).is_cut_by(other, cell)
        })
    }
  }

  removed = @wordings.remove(at)
  cells = removed.frame().cells()
  for done, cell in cells {
    invariant @sheet.bounds() == (old @sheet).bounds()
    invariant every spot: Spot {
      @sheet.is_paper(spot)
        == ((old @sheet).is_paper(spot)
          or (@sheet.bounds().has(spot)
            and cells[..done].has(spot)
            and removed.has(spot)
            and not @wordings.any(other => other.has(spot))))
    }

    if removed.has(cell) and not @wordings.any(other => other.has(cell)) { @sheet.set(cell, true) }
  }
}

// The size of the open card. Its width is even, so that the fold falls between two columns.
pub data CardSize { width: Side, height: Side }

fn is_card_size(width: Int, height: Int) -> Bool {
  min_side <= width <= max_side and min_side <= height <= max_side and width % 2 == 0
}

pub const size_rule = "each side must be {min_side} to {max_side} mm, and the width even"

// Reads a size such as 148x104.
pub fn CardSize.parse(text: Str) -> CardSize? {
  (before, after) = text.cut('x')
  (width, height) = (try before.to_int(), try (try after).to_int())
  if is_card_size(width, height) { CardSize { width, height } } else { none }
}

data Saved {
  bridge_width: Width,
  rows: List<Text>,
  wordings: List<SavedWording> = [],
  is_perforated: Bool = false,
}

Saved is Json { is_saved = true }

pub data NotACard {}
pub data DamagedWording {}

pub fn Design.to_json(self) -> Text {
  wordings = @wordings.map(wording => wording.saved())
  saved = Saved {
    bridge_width: @width,
    rows: @sheet.to_lines(),
    wordings,
    is_perforated: @is_perforated,
  }

  json.pretty(json.encode(saved)) + "\n"
}

pub fn Design.from_json(bytes: [u8]) -> Design {
  saved = json.decode_saved<Saved>(bytes)
  sheet = Sheet.from_lines(saved.rows) else fail NotACard {}
  if not is_card_size(sheet.width, sheet.height) { fail NotACard {} }
  wordings = saved.wordings.map(wording => {
    Wording.from_saved(wording, sheet) else fail DamagedWording {}
  })

  Design { sheet, width: saved.bridge_width, wordings, is_perforated: saved.is_perforated }
}
