// The font of `t`, the tool that's called letters: capitals at any size, drawn with a round pen.
// Unlike wording_font it has no ties, so the middles of its letters are islands until they're
// bridged.
import unicode
import ./alphabet { can_cut, min_height, spelled }
import ./geometry { Rect, Spot }
import ./shapes

// To add a character, add it to alphabet.has, and to both fonts.
claim every char: Char {
  alphabet.has(char) == (glyph(char) is not none or accent(char) is not none)
}

// A glyph is strokes, with semicolons between them. A stroke is points, each written as the digits
// x and y, where capitals run from y = 2 down to y = 8. A point after ~ pulls the line into a
// curve.
table glyph(char: Char) -> Str? {
  'A'         => "08 04 ~02 22 ~42 44 48; 06 46"
  'B'         => "05 25 ~45 43 ~42 22 02 08 28 ~48 47 ~45 25"
  'C'         => "43 ~42 22 ~02 04 06 ~08 28 ~48 47"
  'D'         => "02 22 ~42 44 46 ~48 28 08 02"
  'E'         => "42 02 08 48; 05 35"
  'F'         => "42 02 08; 05 35"
  'G'         => "43 ~42 22 ~02 04 06 ~08 28 ~48 46 45 35"
  'H'         => "02 08; 42 48; 05 45"
  'I'         => "02 22; 12 18; 08 28"
  'J'         => "42 46 ~48 28 ~08 06"
  'K'         => "02 08; 42 15 48; 05 15"
  'L'         => "02 08 48"
  'M'         => "08 02 36 62 68"
  'N'         => "08 02 58 52"
  'O'         => "22 ~42 44 46 ~48 28 ~08 06 04 ~02 22"
  'P'         => "08 02 22 ~42 44 ~45 25 05"
  'Q'         => "22 ~42 44 46 ~48 28 ~08 06 04 ~02 22; 37 59"
  'R'         => "08 02 22 ~42 44 ~45 25 05; 25 48"
  'S'         => "43 ~42 22 ~02 03 ~05 25 ~45 47 ~48 28 ~08 07"
  'T'         => "02 42; 22 28"
  'U'         => "02 06 ~08 28 ~48 46 42"
  'V'         => "02 04 28 44 42"
  'W'         => "02 08 34 68 62"
  'X'         => "02 48; 42 08"
  'Y'         => "02 ~05 25 ~45 42; 25 28"
  'Z'         => "02 42 08 48"
  'Æ'         => "08 04 ~02 22 62; 32 38 68; 05 55"
  'Œ'         => "62 22 ~02 04 06 ~08 28 68; 32 38; 35 55"
  'Ø'         => "32 ~62 65 ~68 38 ~08 05 ~02 32; 62 08"
  'Ł'         => "12 18 58; 06 34"
  '0'         => "22 ~42 45 ~48 28 ~08 05 ~02 22"
  '1'         => "03 12 18; 08 28"
  '2'         => "03 ~02 22 ~42 43 ~45 26 ~07 08 48"
  '3'         => "03 ~02 22 ~42 43 ~45 25 ~45 47 ~48 28 ~08 07"
  '4'         => "02 06 46; 33 38"
  '5'         => "42 02 05 25 ~45 47 ~48 28 08"
  '6'         => "32 22 ~02 05 06 ~08 28 ~48 47 ~45 25 05"
  '7'         => "02 42 ~25 28"
  '8'         => "25 ~05 03 ~02 22 ~42 43 ~45 25 ~05 07 ~08 28 ~48 47 ~45 25"
  '9'         => "18 28 ~48 45 44 ~42 22 ~02 03 ~05 25 45"
  '&'         => "68 14 ~12 22 ~42 43 ~44 25 ~06 07 ~08 28 ~48 65"
  '+'         => "05 45; 23 27"
  '-'         => "05 25"
  '/'         => "32 08"
  '.'         => "08"
  ','         => "18 09"
  ':'         => "04; 07"
  '·'         => "05"
  '!'         => "02 05; 08"
  '?'         => "03 ~02 22 ~42 43 ~45 25; 28"
  '\'' or '’' => "02 03"
  else        => none
}

// An accent is centered on its letter, and one that reaches above the letter is lifted clear of it.
table accent(mark: Char) -> Str? {
  '\u{300}' => "00 21"
  '\u{301}' => "01 20"
  '\u{302}' => "01 10 21"
  '\u{303}' => "01 10 31 40"
  '\u{304}' => "01 41"
  '\u{306}' => "00 11 21 30"
  '\u{307}' => "01"
  '\u{308}' => "01; 41"
  '\u{30a}' => "10 20 31 32 23 13 02 01 10"
  '\u{30c}' => "00 11 20"
  '\u{327}' => "18 29 09"
  '\u{328}' => "38 29 49"
  else      => none
}

// Points in pen positions, from the top left of a capital.
fn plotted(stroke: Str, unit: F64) -> List<Spot> {
  // Two units across are a whole number of cells, so that round letters are symmetrical.
  unit_across = (unit * 1.8).round() / 2.0
  var points = List<(F64, F64)>(), pull: (F64, F64)? = none
  for word in stroke.words() {
    digits = word.trim_prefix("~")
    point = (F64(digits[0] - '0') * unit_across, (F64(digits[1] - '0') - 2.0) * unit)
    if word.starts_with("~") {
      pull = point
    } else if pull.take() is some(control) {
      points.extend(curve_points(points[points.size - 1], control, point))
    } else {
      points.push(point)
    }
  }

  points.map(((x, y)) => Spot { x: rounded(x), y: rounded(y) })
}

fn rounded(length: F64) -> Int {
  length.round().to_int() else panic("a glyph's points are finite")
}

// Points along a quadratic Bézier curve, after its start. They needn't be exact, as those of
// wording_font's `curve_cells` are, since a bridge mends any neck that rounding leaves here.
fn curve_points(from: (F64, F64), control: (F64, F64), to: (F64, F64)) -> List<(F64, F64)> {
  steps = rounded((to.0 - from.0).abs() + (to.1 - from.1).abs()) + 1
  List.filled_by(steps, step => {
    t = F64(step + 1) / F64(steps)
    (a, b, c) = ((1.0 - t) * (1.0 - t), 2.0 * t * (1.0 - t), t * t)
    (a * from.0 + b * control.0 + c * to.0, a * from.1 + b * control.1 + c * to.1)
  })
}

// The cells of the strokes, and how far they reach to the right of x = 0.
fn inked(strokes: Str, height: Int) -> (List<Spot>, Int) {
  pen = height / 6
  unit = F64(height - pen) / 6.0
  cells = strokes.split(';')
    .list()
    .flat_map(stroke => shapes.stroke(plotted(stroke, unit), pen))
    .map(cell => cell.moved(pen / 2, pen / 2))
  (cells, cells.map(cell => cell.x + 1).max() else panic("a glyph has a stroke"))
}

// The cells of a letter and its accents, and how wide they are together. The leftmost is at x = 0.
fn accented(written: Str, height: Int, spacing: Int) -> (List<Spot>, Int) {
  var letter = List<Spot>(), width = 0, top = 0
  for char in written.chars {
    if glyph(char) is some(strokes) {
      (letter, width) = inked(strokes, height)
    } else if accent(char) is some(strokes) {
      (mark, mark_width) = inked(strokes, height)
      drawn = Rect.around(mark)
      lift = if drawn.top < 0 { drawn.bottom + spacing - top } else { 0 }
      letter.extend(mark.map(cell => cell.moved((width - mark_width) / 2, -lift)))
      top = min(top, drawn.top - lift)
    }
  }

  bounds = Rect.around(letter)
  (letter.map(cell => cell.moved(-bounds.left, 0)), bounds.width())
}

// One line of text centered on `center`, with at least `gap` of paper between its letters.
pub fn cells(text: Str, height: Int, gap: Int, center: Spot) -> List<Spot> {
  require can_cut(text), height >= min_height

  spacing = max(gap, height.ceil_div(6))
  var line = List<Spot>(), right = -spacing
  for written in unicode.graphemes(spelled(text)) {
    if written == " " {
      right += height / 2
    } else {
      (letter, width) = accented(written, height, spacing)
      line.extend(letter.map(cell => cell.moved(right + spacing, 0)))
      right += spacing + width
    }
  }

  line.map(cell => cell.moved(center.x - right / 2, center.y - height / 2))
}
