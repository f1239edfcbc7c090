// Sets the lines of wording in their frame, as large as they'll go.
import unicode
import ./alphabet
import ./geometry { Rect, Spot }
import ./necks { Width }
import ./wording_font { Glyph, Scale }

pub fn least_height(width: Width) -> Int { max(5 * width, alphabet.min_height) }

pub type Fit =
  | fits(height: Int, cells: List<Spot>)
  | needs(width: Int, height: Int)  // the wording's size at the least height

// The text is lines of letters that can be cut, and there's at least one.
pub fn can_set(text: Str) -> Bool {
  not text.is_blank() and text.split('\n').all(line => alphabet.can_cut(line))
}

pub fn fit(text: Str, frame: Rect, width: Width) -> Fit {
  require can_set(text)
  claim if result is :fits(height, cells) {
    max(5 * width, 7) <= height <= 199 and every cell in cells { frame.has(cell) }
  }

  lines = text.split('\n').filter(line => not line.is_blank()).map(line => letters_of(line.trim()))

  // Each height is tried, since rounding can make a mark smaller at a greater height.
  for height in reverse least_height(width)..=alphabet.max_height {
    scale = Scale(height, width)
    stamps = arranged(lines, scale, frame)
    if not frame.covers(bounds_of(stamps, scale)) { continue }

    var cells = List<Spot>()
    for stamp in stamps { cells.append(stamp.cells(scale)) }

    return :fits(height, cells)
  }

  least = Scale(least_height(width), width)
  needed = bounds_of(arranged(lines, least, frame), least)
  :needs(needed.width(), needed.height())
}

type Position = on_line | above | below

table position_of(char: Char) -> Position {
  '\u{327}' or '\u{328}' => :below
  '\u{300}'..='\u{36f}'  => :above
  else                   => :on_line
}

// A glyph and then its accents. A space has no parts.
type Letter { parts: List<(Frozen<Glyph>, Position)> }

fn letters_of(line: Str) -> List<Letter> {
  unicode.graphemes(alphabet.spelled(line)).map(written => {
    parts = written.char_list().filter(char => char != ' ').map(char => {
      glyph = Glyph.of(char) else panic("whatever can be typed has a stencil")
      (Frozen.of(glyph), position_of(char))
    })

    Letter { parts }
  })
}

// A glyph, and how far it's moved.
type Stamp { glyph: Frozen<Glyph>, dx: Int, dy: Int }

fn Stamp.bounds(self, scale: Scale) -> Rect { @glyph.bounds(scale).moved(@dx, @dy) }

fn moved(stamps: [Stamp], dx: Int, dy: Int) -> List<Stamp> {
  stamps.map(stamp => Stamp { ..stamp, dx: stamp.dx + dx, dy: stamp.dy + dy })
}

fn bounds_of(stamps: [Stamp], scale: Scale) -> Rect {
  claim every stamp in stamps {
    stamp.bounds(scale) returns _ and result.covers(stamp.bounds(scale))
  }

  var bounds = stamps[0].bounds(scale)
  for stamp in stamps { bounds = bounds.union(stamp.bounds(scale)) }
  bounds
}

fn Stamp.cells(self, scale: Scale) -> List<Spot> {
  claim if @bounds(scale) returns bounds {
    every cell in result { bounds.has(cell) }
  }

  @glyph.cells(scale).map(cell => cell.moved(@dx, @dy))
}

// Any odd millimeter goes after it.
fn centered(size: Int, start: Int, end: Int) -> Int { start + (end - start - size).floor_div(2) }

// The lines in the middle of the frame, whether or not they fit. Every two glyphs have at least a
// tie's width of paper between their bounds, so they can't make a neck together.
fn arranged(lines: [List<Letter>], scale: Scale, frame: Rect) -> List<Stamp> {
  var stamps = List<Stamp>(), top = 0
  for letters in lines {
    line = side_by_side(letters, scale)
    bounds = bounds_of(line, scale)
    left = centered(bounds.width(), frame.left, frame.right)
    stamps.append(moved(line, left - bounds.left, top - bounds.top))
    top += bounds.height() + scale.height.ceil_div(3)
  }

  moved(stamps, 0, centered(bounds_of(stamps, scale).height(), frame.top, frame.bottom))
}

// Letters are further apart than the two sides of a tie, so that the eye groups their parts.
fn side_by_side(letters: [Letter], scale: Scale) -> List<Stamp> {
  var line = List<Stamp>(), left = 0
  for letter in letters {
    if letter.parts.is_empty() {
      left += scale.height / 3
      continue
    }

    stack = letter.stacked(scale)
    bounds = bounds_of(stack, scale)
    line.append(moved(stack, left - bounds.left, 0))
    left += bounds.width() + scale.tie + scale.thin
  }

  line
}

// Each accent is centered on the letter, and clear of it and of any earlier accent.
fn Letter.stacked(self, scale: Scale) -> List<Stamp> {
  var stack = List<Stamp>(), top = 0, bottom = scale.height
  for (glyph, position) in @parts {
    bounds = glyph.bounds(scale)
    dy = match position {
      :on_line => 0
      :above => top - scale.tie - bounds.bottom
      :below => bottom + scale.tie - bounds.top
    }

    stack.push(Stamp { glyph, dx: -bounds.width() / 2, dy })
    top = min(top, bounds.top + dy)
    bottom = max(bottom, bounds.bottom + dy)
  }

  stack
}
