import random
import ./helpers { cut_out, holds_firmly, sketch }
import ./pieces

const accents =
  "\u{300}\u{301}\u{302}\u{303}\u{304}\u{306}\u{307}\u{308}\u{30a}\u{30c}\u{327}\u{328}"

const letters = "ABCDEFGHIJKLMNOPQRSTUVWXYZÆŒØŁ0123456789&+-/.,:·!?'"

fn glyph(char: Char) -> Glyph { Glyph.of(char) else panic("there's no {char}") }

fn least(width: Width) -> Int { max(5 * width, 7) }

fn cuts(char: Char, height: Int, width: Width) -> List<Spot> {
  glyph(char).cells(Scale(height, width))
}

test "B keeps its upright, and has a tie for each middle" {
  expect sketch(cuts('B', 10, 2))
    == [
      "########..",
      "##.....##.",
      "##.....##.",
      "##.....##.",
      "###..###..",
      "##.....##.",
      "##......##",
      "##......##",
      "##......##",
      "###..####.",
    ].join(" ")
}

test "at the least height for each width, each glyph is ready, and nothing hangs by a thread" {
  width = each(1..=10)
  scale = Scale(least(width), width)
  for char in "{letters}{accents}".chars {
    cut = cut_out(glyph(char).cells(scale), glyph(char).bounds(scale).grown(width), width)
    expect (char, cut.is_ready, holds_firmly(cut.design.sheet, width)) == (char, true, true)
  }
}

test "at any size, a glyph is ready, and reaches each side of its bounds" (
  seed: u64,
  width: Width,
) {
  var rng = random.new(seed)
  chars = "{letters}{accents}".char_list()
  chosen = glyph(chars[rng.below(chars.size)])
  scale = Scale(least(width) + rng.below(1 + rng.below(200 - least(width))), width)
  (cells, bounds) = (chosen.cells(scale), chosen.bounds(scale))
  expect cut_out(cells, bounds.grown(width), width).is_ready
  expect Rect.around(cells) == bounds
}

test "each middle has room for a square of the width, so it's more than a point beside its tie" {
  width = each(1..=10)
  scale = Scale(least(width), width)
  for char in "ABDOPQRÆŒØ0689&\u{30a}".chars {
    cells = Glyph { ..glyph(char), ties: [] }.cells(scale)
    untied = cut_out(cells, glyph(char).bounds(scale).grown(width), width).design.sheet
    found = pieces.find(untied)
    squares =
      untied.bounds().cells().filter(at => untied.missing_in(Rect.at(at, width, width)) == 0)
    expect found.all.size == if char is 'B' | '8' | 'Ø' { 3 } else { 2 }
    expect (char, Set.of(squares.map(at => found.numbers[at])).size) == (char, found.all.size)
  }
}

// The narrowest and the widest ties, at each height up to 60 and at a few above that.
fn each_scale() -> Scale {
  height = each(List.filled_by(54, at => 7 + at) + [99, 150, 199])
  Scale(height, each(1, min(height / 5, 10)))
}

test "capitals and digits are just the height, apart from the tail of Q" {
  scale = each_scale()
  for char in "ABCDEFGHIJKLMNOPRSTUVWXYZÆŒØŁ0123456789".chars {
    bounds = Rect.around(glyph(char).cells(scale))
    expect (char, bounds.top, bounds.bottom) == (char, 0, scale.height)
  }
}

test "no tie breaks the upright of B, D, P or R, or the bar of A" {
  scale = each_scale()
  for char in "BDPR".chars {
    cut = Set.of(glyph(char).cells(scale))
    expect sized(scale.thick, scale.height).cells().all(cell => cut.has(cell))
  }

  // Ties leave all of the lower part as it is, and the top, and the bar joins both legs.
  (tied, untied) = (glyph('A').cells(scale), Glyph { ..glyph('A'), ties: [] }.cells(scale))
  bar = along(scale.height - scale.thin, 9)
  expect tied.filter(cell => cell.y == 0 or cell.y >= bar)
    == untied.filter(cell => cell.y == 0 or cell.y >= bar)

  across = tied.filter(cell => cell.y == bar)
  expect across.size == Rect.around(across).width() and 2 * across.size > glyph('A').width(scale)
}

// The percentage of their cuts that two glyphs have in common, when one is centered on the other.
fn likeness(a: Glyph, b: Glyph, scale: Scale) -> Int {
  shift = (a.width(scale) - b.width(scale)) / 2
  (ours, theirs) = (Set.of(a.cells(scale)), Set.of(b.cells(scale).map(at => at.moved(shift, 0))))
  100 * ours.intersection(theirs).size / ours.union(theirs).size
}

test "B and 8, and D, O and 0, are far from alike" {
  scale = each_scale()
  for (a, b) in [('B', '8'), ('D', 'O'), ('D', '0'), ('O', '0')] {
    expect likeness(glyph(a), glyph(b), scale) <= 70
  }
}

test "no two glyphs are cut alike" {
  scale = Scale(each(7..=20), 1)
  for chars in [letters, accents] {
    expect Set.of(chars.char_list().map(char => glyph(char).cells(scale))).size
      == chars.char_count()
  }
}
