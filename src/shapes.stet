// The cells that make up simple shapes.
import ./geometry { Rect, Spot }

// Whether the middle of the cell is in the oval that fills the block.
fn is_in_oval(block: Rect, cell: Spot) -> Bool {
  (width, height) = (block.width(), block.height())
  x = (2 * cell.x + 1 - block.left - block.right) * height
  y = (2 * cell.y + 1 - block.top - block.bottom) * width
  block.has(cell) and x * x + y * y <= (width * height).pow(2)
}

pub fn oval(block: Rect) -> List<Spot> { block.cells().filter(cell => is_in_oval(block, cell)) }

// An inner oval alone would leave breaks in a long ring, since the two converge toward their ends.
pub fn ring(block: Rect, thickness: Int) -> List<Spot> {
  steps = [(thickness, 0), (-thickness, 0), (0, thickness), (0, -thickness)]
  oval(block).filter(cell => {
    not is_in_oval(block.grown(-thickness), cell)
      or steps.any(((dx, dy)) => not is_in_oval(block, cell.moved(dx, dy)))
  })
}

// The cells from one end to the other, each touching the last.
fn line(from: Spot, to: Spot) -> List<Spot> {
  (dx, dy) = (to.x - from.x, to.y - from.y)
  steps = max(max(dx.abs(), dy.abs()), 1)
  List.filled_by(steps + 1, step => {
    from.moved(
      (2 * dx * step + dx.sign() * steps) / (2 * steps),
      (2 * dy * step + dy.sign() * steps) / (2 * steps),
    )
  })
}

// What a round pen covers as it goes through the points in straight lines.
pub fn stroke(points: [Spot], thickness: Int) -> List<Spot> {
  first = points.first() else return []
  nib = Set.of(oval(Rect.at(Spot { x: -thickness / 2, y: -thickness / 2 }, thickness, thickness)))

  // The pen moves a cell at a time, so only its rim can reach anything new.
  rim = nib.filter(cell => not Rect.at(cell, 1, 1).grown(1).cells().all(near => nib.has(near)))
  var covered = Set.of(nib.map(cell => first.moved(cell.x, cell.y)))
  for at in 1..points.size {
    for center in line(points[at - 1], points[at])[1..] {
      for cell in rim { covered.add(center.moved(cell.x, cell.y)) }
    }
  }

  covered.keys()
}
