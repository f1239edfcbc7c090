// Sheets, pictures and models that the tests share.
import graph
import random
import ./design { Design }
import ./geometry { Rect, Spot }
import ./necks { Width }
import ./sheet { Sheet }
import ./survey { Survey }

// Places

pub fn spots(places: [(Int, Int)]) -> List<Spot> { places.map(((x, y)) => Spot { x, y }) }

// The frame that has these two cells as its corners.
pub fn frame_of(left: Int, top: Int, right: Int, bottom: Int) -> Rect {
  Rect.between(Spot { x: left, y: top }, Spot { x: right, y: bottom })
}

// The first and the last row of each band of rows that has some of the cells.
pub fn bands(cells: [Spot]) -> List<(Int, Int)> {
  var found = List<(Int, Int)>()
  for y in Set.of(cells.map(cell => cell.y)).keys().sorted() {
    if found.last() is some((_, last)) and last == y - 1 {
      found[found.size - 1].1 = y
    } else {
      found.push((y, y))
    }
  }

  found
}

// Sheets

// Reads rows of # and dots, with spaces or line breaks between them.
pub fn drawn(picture: Str) -> Sheet {
  Sheet.from_lines(picture.words().map(row => copy row)) else panic("that isn't a sheet")
}

// A card of the usual size, with a box cut from one corner cell to the other.
pub fn usual_card_without(left: Int, top: Int, right: Int, bottom: Int) -> Sheet {
  var sheet = Sheet.new(148, 104)
  sheet.fill(frame_of(left, top, right, bottom), false)
  sheet
}

// Cuts the cells from a card that covers `card`, and surveys it.
pub fn cut_out(cells: [Spot], card: Rect, width: Width) -> Survey {
  var sheet = Sheet.new(card.width(), card.height())
  for cell in cells { sheet.set(cell.moved(-card.left, -card.top), false) }
  Survey(Design { sheet, width })
}

// A sheet of 18 by 14 with up to 40 blocks cut out or put back. It's made from a seed, because a
// generated list of blocks is mostly too short and too bunched to leave islands.
pub fn blotted(seed: u64) -> Sheet {
  var sheet = Sheet.new(18, 14), rng = random.new(seed)
  for _ in 0..rng.below(41) {
    corner = Spot { x: rng.below(20) - 2, y: rng.below(16) - 2 }
    sheet.fill(Rect.at(corner, 1 + rng.below(8), 1 + rng.below(6)), rng.below(4) == 0)
  }

  sheet
}

// A sheet that grows with the width, so that at any width it has sturdy paper, necks and points.
// Its blocks are mostly narrow, like slits and strands.
pub fn blotted_for(seed: u64, width: Int) -> Sheet {
  var sheet = Sheet.new(4 * width + 6, 3 * width + 6), rng = random.new(seed +% u64(width))
  for _ in 0..rng.below(16) {
    corner = Spot { x: rng.below(sheet.width + 2) - 2, y: rng.below(sheet.height + 2) - 2 }
    (long, short) = (1 + rng.below(3 * width), 1 + rng.below(1 + rng.below(2 * width)))
    block = if rng.below(2) == 0 {
      Rect.at(corner, long, short)
    } else {
      Rect.at(corner, short, long)
    }

    sheet.fill(block, rng.below(4) == 0)
  }

  sheet
}

// Pictures

// A character for each cell, with a space between rows.
pub fn picture_of(area: Rect, char_at: fn(Spot) -> Char) -> Text {
  var text = ""
  for cell in area.cells() {
    if cell.x == area.left and cell.y > area.top { text.push(' ') }
    text.push_char(char_at(cell))
  }

  text
}

// The sheet's picture, with + where the blocks would put paper back.
pub fn with_additions(sheet: Sheet, blocks: [Rect]) -> Text {
  picture_of(sheet.bounds(), cell => {
    if sheet.is_paper(cell) {
      '#'
    } else if blocks.any(block => block.has(cell)) {
      '+'
    } else {
      '.'
    }
  })
}

// The smallest picture that has # on each of the cells.
pub fn sketch(cells: [Spot]) -> Text {
  picture_of(Rect.around(cells), cell => if cells.has(cell) { '#' } else { '.' })
}

// Models

// A model of "nothing hangs by a thread". The smaller squares are for paper that's too small for a
// square of the width, and hangs by something thinner still.
pub fn holds_firmly(sheet: Sheet, width: Int) -> Bool {
  for side in 1..=width {
    if not can_slide_everywhere(sheet, side) { return false }
  }

  true
}

// A square of this width can slide, without leaving the paper, from anywhere that it fits to
// anywhere else.
fn can_slide_everywhere(sheet: Sheet, width: Int) -> Bool {
  lines = sheet.to_lines()
  var fits = Set<(Int, Int)>()
  for y in 0..=sheet.height - width {
    for x in 0..=sheet.width - width {
      if lines[y..y + width].all(line => not line[x..x + width].has('.')) { fits.add((x, y)) }
    }
  }

  start = fits.keys().first() else return false
  reached = graph.reachable([start], ((x, y)) => {
    [(x - 1, y), (x + 1, y), (x, y - 1), (x, y + 1)].filter(next => fits.has(next))
  })

  reached.size == fits.size
}
