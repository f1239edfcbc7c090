// The font of `w`, wording. It's a stencil: unlike those of letters_font, its letters bring their
// own ties, so none has an island or a neck.
//
// Whether a glyph has a neck turns on how each size rounds, so run slow/every_size.stet after any
// change here.
import ./alphabet
import ./geometry { Rect, Spot }
import ./necks { Width }
import ./shapes
import ./sheet { Sheet }

// To add a character, add it to alphabet.has, and to both fonts.
claim every char: Char { alphabet.has(char) == (shape_of(char) is not none) }

// A glyph's breadth, in twentieths of the height, and its strokes, with semicolons between them. A
// stroke is points x,y. They run from 0 to 12 across the glyph, and from 0 to 12 down a capital. A
// point after ~ pulls the line into a curve, and a point by itself is a dot.
table shape_of(char: Char) -> (Int, Str)? {
  'A'         => (18, "5,0 0,12; 5,0 7,0 12,12; 2,9 10,9")
  'B'         => (15, "0,0 0,12; 0,0 8,0 ~11,0 11,3 ~11,6 8,6; 0,6 8,6 ~12,6 12,9 ~12,12 8,12 0,12")
  'C'         => (13, "12,2 ~11,0 6,0 ~0,0 0,5 0,7 ~0,12 6,12 ~11,12 12,10")
  'D'         => (15, "0,0 0,12; 0,0 5,0 ~12,0 12,5 12,7 ~12,12 5,12 0,12")
  'E'         => (11, "12,0 0,0 0,12 12,12; 0,6 9,6")
  'F'         => (11, "12,0 0,0 0,12; 0,6 9,6")
  'G'         => (15, "11,1 ~10,0 6,0 ~0,0 0,5 0,7 ~0,12 6,12 ~12,12 12,9 12,6 8,6")
  'H'         => (13, "0,0 0,12; 12,0 12,12; 0,6 12,6")
  'I'         => (5, "0,0 12,0; 6,0 6,12; 0,12 12,12")
  'J'         => (10, "12,0 12,8 ~12,12 6,12 ~0,12 0,9")
  'K'         => (13, "0,0 0,12; 12,0 3,6; 12,12 3,6; 0,6 3,6")
  'L'         => (11, "0,0 0,12 12,12")
  'M'         => (18, "0,12 0,0 6,8; 12,12 12,0 6,8")
  'N'         => (14, "0,12 0,0; 0,1 12,11; 12,12 12,0")
  'O'         => (18, "6,0 ~12,0 12,6 ~12,12 6,12 ~0,12 0,6 ~0,0 6,0")
  'P'         => (14, "0,12 0,0 7,0 ~12,0 12,3 ~12,7 7,7 0,7")
  'Q'         => (18, "6,0 ~12,0 12,6 ~12,12 6,12 ~0,12 0,6 ~0,0 6,0; 8,9 12,14")
  'R'         => (15, "0,12 0,0 7,0 ~11,0 11,3 ~11,6 7,6 0,6; 7,6 12,12")
  'S'         => (13, "12,1 ~10,0 6,0 ~0,0 0,3 ~0,6 6,6 ~12,6 12,9 ~12,12 6,12 ~2,12 0,11")
  'T'         => (13, "0,0 12,0; 6,0 6,12")
  'U'         => (13, "0,0 0,8 ~0,12 6,12 ~12,12 12,8 12,0")
  'V'         => (16, "0,0 6,12; 12,0 6,12")
  'W'         => (24, "0,0 3,12; 6,2 3,12; 6,2 9,12; 12,0 9,12")
  'X'         => (14, "0,0 6,6; 12,0 6,6; 0,12 6,6; 12,12 6,6")
  'Y'         => (13, "0,0 6,6; 12,0 6,6 6,12")
  'Z'         => (12, "0,0 12,0 12,1 0,11 0,12 12,12")
  'Æ'         => (24, "0,12 4,0 12,0; 7,0 7,12 12,12; 7,6 11,6; 1,9 7,9")
  'Œ'         => (24, "12,0 4,0 ~0,0 0,5 0,7 ~0,12 4,12 12,12; 7,0 7,12; 7,6 11,6")
  'Ø'         => (21, "6,0 ~12,0 12,5 12,7 ~12,12 6,12 ~0,12 0,7 0,5 ~0,0 6,0; 12,0 0,12")
  'Ł'         => (14, "3,0 3,12 12,12; 0,8 7,4")
  '0'         => (11, "6,0 ~12,0 12,4 12,8 ~12,12 6,12 ~0,12 0,8 0,4 ~0,0 6,0")
  '1'         => (8, "0,2 6,0 6,12; 0,12 12,12")
  '2'         => (11, "0,2 ~1,0 6,0 ~12,0 12,3 ~12,5 7,7 ~0,10 0,12 12,12")
  '3'         => (11, "0,1 ~2,0 6,0 ~12,0 12,3 ~12,6 6,6 4,6; 6,6 ~12,6 12,9 ~12,12 6,12 ~2,12 0,11")
  '4'         => (14, "3,0 0,8 12,8; 10,3 10,12")
  '5'         => (11, "11,0 0,0 0,5 6,5 ~12,5 12,8 12,9 ~12,12 6,12 ~2,12 0,11")
  '6'         => (14, "10,0 7,0 ~0,0 0,6 0,8 ~0,12 6,12 ~12,12 12,9 12,8 ~12,5 6,5 0,5")
  '7'         => (11, "0,0 12,0 12,1 4,12")
  '8'         => (14, "6,0 ~11,0 11,3 ~11,6 6,6 ~12,6 12,9 ~12,12 6,12; 6,0 ~1,0 1,3 ~1,6 6,6 ~0,6 0,9 ~0,12 6,12")
  '9'         => (14, "2,12 5,12 ~12,12 12,6 12,4 ~12,0 6,0 ~0,0 0,3 0,4 ~0,7 6,7 12,7")
  '&'         => (18, "12,12 4,6 ~1,4 1,2 ~1,0 4,0 ~7,0 8,1; 4,6 ~0,6 0,9 ~0,12 4,12 ~9,12 12,7")
  '+'         => (12, "0,6 12,6; 6,2 6,10")
  '-'         => (7, "0,6 12,6")
  '/'         => (10, "12,0 0,12")
  '.'         => (0, "0,12")
  ','         => (2, "12,11 12,12 0,14")
  ':'         => (0, "0,3; 0,10")
  '·'         => (0, "0,6")
  '!'         => (0, "0,0 0,7; 0,12")
  '?'         => (12, "0,1 ~2,0 6,0 ~12,0 12,3 ~12,6 6,6; 6,12")
  '\'' or '’' => (0, "0,0 0,3")
  '\u{300}'   => (4, "0,0 12,3")
  '\u{301}'   => (4, "12,0 0,3")
  '\u{302}'   => (8, "6,0 0,3; 6,0 12,3")
  '\u{303}'   => (12, "0,2 ~1,0 3,0 ~5,0 6,1 ~7,2 9,2 ~11,2 12,0")
  '\u{304}'   => (10, "0,0 12,0")
  '\u{306}'   => (10, "0,0 ~0,3 6,3; 12,0 ~12,3 6,3")
  '\u{307}'   => (0, "0,0")
  '\u{308}'   => (8, "0,0; 12,0")
  '\u{30a}'   => (11, "6,0 ~12,0 12,3 ~12,6 6,6 ~0,6 0,3 ~0,0 6,0")
  '\u{30c}'   => (8, "0,0 6,3; 12,0 6,3")
  '\u{327}'   => (5, "6,0 ~12,0 12,2 ~12,4 0,4")
  '\u{328}'   => (5, "4,0 ~0,1 0,2 ~0,4 12,4")
  else        => none
}

// A tie is the paper that a square covers on its way from one point to another. Each middle has
// just one, so that a letter such as B or D stays one cut, and can't be read as two.
table ties_of(char: Char) -> Str {
  'A'       => "0,5 6,5"
  'B'       => "4,3 4,12"
  'D'       => "4,6 4,12"
  'O'       => "6,6 6,12"
  'P'       => "4,4 4,9"
  'Q'       => "6,0 6,4"
  'R'       => "3,3 3,10"
  'Æ'       => "0,5 4,5"
  'Œ'       => "4,6 4,12"
  'Ø'       => "4,0 4,3; 8,9 8,12"
  '0'       => "6,6 6,12"
  '6'       => "6,9 6,12"
  '8'       => "6,0 6,3; 6,9 6,12"
  '9'       => "6,0 6,3"
  '&'       => "4,9 4,12"
  '\u{30a}' => "6,3 6,9"
  else      => ""
}

const grid = 12

// The sizes of a glyph's parts, in millimeters. The pen is `thick` across and `thin` down.
pub data Scale { height: Int, thick: Int, thin: Int, tie: Int }

// Large letters get ties in proportion, even where the chosen width would allow a hairline.
pub fn Scale.new(height: Int, width: Width) -> Scale {
  Scale { height, thick: (height + 2) / 6, thin: (height + 4) / 9, tie: max(width, height / 10) }
}

type Point { x: Int, y: Int, pulls: Bool }

pub type Glyph { breadth: Int, strokes: List<List<Point>>, ties: List<List<Point>> }

// A capital, a digit, a mark or a combining accent.
pub fn Glyph.of(char: Char) -> Glyph? {
  (breadth, strokes) = try shape_of(char)
  Glyph { breadth, strokes: parsed(strokes), ties: parsed(ties_of(char)) }
}

fn parsed(strokes: Str) -> List<List<Point>> {
  strokes.split(';').filter(stroke => not stroke.is_empty()).map(stroke => {
    stroke.words().map(word => {
      [x, y] = word.trim_prefix("~").split(',').filter_map(number => number.to_int())
        else panic("a point is two numbers")
      Point { x, y, pulls: word.starts_with("~") }
    })
  })
}

// The pen travels an even distance, so that a stem can stand in the very middle.
fn Glyph.width(self, scale: Scale) -> Int {
  2 * ((scale.height * @breadth + 20) / 40) + scale.thick
}

// Moves the block to this point. At 0 and at 12, it's against a side of the glyph's `body`.
fn Point.place(self, block: Rect, body: Rect) -> Rect {
  block.moved(along(body.width() - block.width(), @x), along(body.height() - block.height(), @y))
}

// Halves are rounded toward the middle, so that the two sides of a glyph match.
fn along(travel: Int, step: Int) -> Int {
  (travel * step + if step < grid / 2 { grid / 2 } else { grid / 2 - 1 }) / grid
}

fn sized(width: Int, height: Int) -> Rect { Rect.at(Spot { x: 0, y: 0 }, width, height) }

fn Scale.nib(self, stroke: [Point]) -> Rect {
  sized(@thick, if stroke.size == 1 { @thick } else { @thin })
}

// The smallest block that has all of the cuts. The top left of a capital is at 0,0.
pub fn Glyph.bounds(self, scale: Scale) -> Rect {
  body = sized(@width(scale), scale.height)
  var bounds = @strokes[0][0].place(scale.nib(@strokes[0]), body)
  for stroke in @strokes {
    for point in stroke { bounds = bounds.union(point.place(scale.nib(stroke), body)) }
  }

  bounds
}

pub fn Glyph.cells(self, scale: Scale) -> List<Spot> {
  claim every cell in result { @bounds(scale).has(cell) }

  (body, bounds) = (sized(@width(scale), scale.height), @bounds(scale))
  var paper = Sheet.new(bounds.right, bounds.bottom)
  for stroke in @strokes {
    nib = scale.nib(stroke)
    for at in path(stroke, nib, body) { paper.fill(nib.moved(at.x, at.y), false) }
  }

  square = sized(scale.tie, scale.tie)
  for tie in @ties {
    paper.fill(tie[0].place(square, body).union(tie[1].place(square, body)), true)
  }

  bounds.cells().filter(cell => not paper.is_paper(cell))
}

// Each place that the nib's top left corner passes.
fn path(stroke: [Point], nib: Rect, body: Rect) -> List<Spot> {
  var corners = List<Spot>(), pull: Spot? = none
  for point in stroke {
    placed = point.place(nib, body)
    corner = Spot { x: placed.left, y: placed.top }
    if point.pulls {
      pull = corner
    } else if pull.take() is some(control) {
      corners.extend(curve_cells(corners[corners.size - 1], control, corner))
    } else {
      corners.push(corner)
    }
  }

  shapes.stroke(corners, 1)
}

// Cells along a quadratic Bézier curve, after its start. Those whose corners it only clips are left
// out, since they'd be lumps on a small letter. No bridge comes to mend a neck here, so unlike
// letters_font's `curve_points`, this chooses each cell exactly, in whole numbers.
fn curve_cells(from: Spot, control: Spot, to: Spot) -> List<Spot> {
  // With an odd number of steps, none falls halfway between two cells.
  steps = 16 * ((to.x - from.x).abs() + (to.y - from.y).abs()) + 1
  unit = steps * steps
  var cells = List<Spot>()
  for step in 1..=steps {
    (a, b, c) = ((steps - step) * (steps - step), 2 * step * (steps - step), step * step)
    (x, y) = (a * from.x + b * control.x + c * to.x, a * from.y + b * control.y + c * to.y)
    cell = Spot { x: (x + unit / 2) / unit, y: (y + unit / 2) / unit }
    if (x - cell.x * unit).abs() + (y - cell.y * unit).abs() <= unit / 2 { cells.push(cell) }
  }

  cells
}
