// Places on the card, in whole millimeters from its top left corner.

// A cell, which is a square millimeter, or the top left corner of that cell.
pub data Spot { x: Int, y: Int }

pub fn Spot.moved(self, dx: Int, dy: Int) -> Spot { Spot { x: @x + dx, y: @y + dy } }

// The four cells that share a side with this one.
pub fn Spot.neighbors(self) -> [Spot; 4] {
  [@moved(1, 0), @moved(0, 1), @moved(-1, 0), @moved(0, -1)]
}

// A block of cells. `right` and `bottom` are just past its last column and row.
pub data Rect { left: Int, top: Int, right: Int, bottom: Int }

pub fn Rect.at(corner: Spot, width: Int, height: Int) -> Rect {
  Rect { left: corner.x, top: corner.y, right: corner.x + width, bottom: corner.y + height }
}

// The smallest block that has both cells.
pub fn Rect.between(a: Spot, b: Spot) -> Rect { Rect.at(a, 1, 1).union(Rect.at(b, 1, 1)) }

// The smallest block that has all of the cells.
pub fn Rect.around(cells: [Spot]) -> Rect {
  require not cells.is_empty()

  var bounds = Rect.at(cells[0], 1, 1)
  for cell in cells { bounds = bounds.union(Rect.at(cell, 1, 1)) }
  bounds
}

// The smallest block that covers both.
pub fn Rect.union(self, other: Rect) -> Rect {
  Rect {
    left: min(@left, other.left),
    top: min(@top, other.top),
    right: max(@right, other.right),
    bottom: max(@bottom, other.bottom),
  }
}

pub fn Rect.moved(self, dx: Int, dy: Int) -> Rect {
  Rect { left: @left + dx, top: @top + dy, right: @right + dx, bottom: @bottom + dy }
}

pub fn Rect.grown(self, margin: Int) -> Rect {
  Rect {
    left: @left - margin,
    top: @top - margin,
    right: @right + margin,
    bottom: @bottom + margin,
  }
}

pub fn Rect.width(self) -> Int { @right - @left }
pub fn Rect.height(self) -> Int { @bottom - @top }
pub fn Rect.area(self) -> Int { @width() * @height() }

// A measure of size in which whatever surrounds something else is the larger.
pub fn Rect.span(self) -> Int { @width() + @height() }

pub fn Rect.center(self) -> Spot { Spot { x: @left + @width() / 2, y: @top + @height() / 2 } }

pub fn Rect.has(self, spot: Spot) -> Bool { @left <= spot.x < @right and @top <= spot.y < @bottom }

pub fn Rect.covers(self, inner: Rect) -> Bool {
  @left <= inner.left and inner.right <= @right and @top <= inner.top and inner.bottom <= @bottom
}

// The cells in reading order.
pub fn Rect.cells(self) -> List<Spot> {
  claim every cell: Spot { result.has(cell) == @has(cell) }

  var cells = List<Spot>()
  for y in @top..@bottom {
    for x in @left..@right { cells.push(Spot { x, y }) }
  }

  cells
}

// Slides this block the least distance that puts it inside `outer`, in which it has to fit.
pub fn Rect.slid_into(self, outer: Rect) -> Rect {
  require @width() <= outer.width() and @height() <= outer.height()

  x = @left.clamp(outer.left, outer.right - @width())
  y = @top.clamp(outer.top, outer.bottom - @height())
  Rect.at(Spot { x, y }, @width(), @height())
}

expect Rect { left: -2, top: 8, right: 1, bottom: 12 }.slid_into(Rect.at(Spot { x: 0, y: 0 }, 9, 9))
  == Rect { left: 0, top: 5, right: 3, bottom: 9 }
