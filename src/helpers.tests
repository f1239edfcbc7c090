// Sheets for tests.
import random
import ./geometry { Rect, Spot }
import ./sheet { Sheet }

// Reads rows of # and dots, with spaces or line breaks between them.
pub fn drawn(picture: Str) -> Sheet {
  Sheet.from_lines(picture.words().map(row => copy row)) else panic("that isn't a sheet")
}

// A sheet of 18 by 14 with up to 40 blocks cut out or put back. It's made from a seed, because a
// generated list of blocks is mostly too short and too bunched to leave islands.
pub fn blotted(seed: u64) -> Sheet {
  var sheet = Sheet.new(18, 14), rng = random.new(seed)
  for _ in 0..rng.below(41) {
    corner = Spot { x: rng.below(20) - 2, y: rng.below(16) - 2 }
    is_paper = rng.below(4) == 0
    for cell in Rect.at(corner, 1 + rng.below(8), 1 + rng.below(6)).cells() {
      sheet.set(cell, is_paper)
    }
  }

  sheet
}
