// Ornaments at any size, alone or repeated as lace.
import math { tau }
import ./geometry { Rect, Spot }

// Below this size, some of them have no cells.
pub const min_size = 5

pub const max_size = 199

pub type Ornament = heart | flower | leaf | diamond | star | drop | fan | rings

pub fn Ornament.next(self) -> Ornament { Ornament.all[(Int(self) + 1) % Ornament.all.size] }

// Whether the ornament has the point, in a square that runs from -1 to 1 with y going up.
fn Ornament.has(self, x: F64, y: F64, cell_size: F64) -> Bool {
  across = x.abs()
  match self {
    :heart => distance(across - 0.47, y - 0.4) <= 0.53
      or (y <= 0.4 and across <= (y + 1.05) * 0.8 and across <= 0.92)
    :flower => has_petal(across, y)
    :leaf => distance(x - 0.85, y + 0.85) <= 1.85
      and distance(x + 0.85, y - 0.85) <= 1.85
      and (x - y).abs() <= 0.8
    :diamond => across + y.abs() <= 1.0
    :star => across.pow(0.6) + y.abs().pow(0.6) <= 1.05
    :drop => distance(x, y + 0.35) <= 0.65 or (y >= -0.1 and across <= (1.05 - y) * 0.52)
    :fan => has_ray(across, y + 0.9)
    :rings => has_band(x - 0.36, y, cell_size) or has_band(x + 0.36, y, cell_size)
  }
}

fn distance(x: F64, y: F64) -> F64 { (x * x + y * y).sqrt() }

// How far a point is along and to the side of the nearest of `count` spokes. One spoke points up.
fn from_spoke(x: F64, y: F64, count: F64) -> (F64, F64) {
  turns = x.atan2(y) / tau * count
  angle = (turns - turns.round()) * tau / count
  (distance(x, y) * angle.cos(), (distance(x, y) * angle.sin()).abs())
}

fn has_petal(x: F64, y: F64) -> Bool {
  (along, aside) = from_spoke(x, y, 6.0)
  along > 0.0 and distance((along - 0.62) / 0.4, aside / (0.32 * along)) <= 1.0
}

fn has_ray(x: F64, y: F64) -> Bool {
  (along, aside) = from_spoke(x, y, 13.0)
  x.atan2(y) < tau * 1.5 / 13.0 and distance((along - 1.2) / 0.7, aside / 0.17) <= 1.0
}

// A small ring's band is narrower than a cell, so it takes the cells on its rim to stay unbroken.
fn has_band(x: F64, y: F64, cell_size: F64) -> Bool {
  (inner, outer) = (0.46, 0.64)
  is_on_rim = max(distance(x.abs() + cell_size, y), distance(x, y.abs() + cell_size)) > outer
  distance(x, y) <= outer and (distance(x, y) >= inner or is_on_rim)
}

// The cells around 0,0 of an ornament that's `size` across and turned clockwise by quarters.
pub fn Ornament.cells(self, size: Int, quarter_turns: Int) -> List<Spot> {
  square = Rect.at(Spot { x: -size / 2, y: -size / 2 }, size, size)
  square.cells().filter(cell => {
    var x = F64(2 * (cell.x - square.left) + 1 - size) / F64(size)
    var y = F64(size - 1 - 2 * (cell.y - square.top)) / F64(size)
    for _ in 0..quarter_turns { (x, y) = (-y, x) }
    @has(x, y, 2.0 / F64(size))
  })
}

// Repeats the tile in staggered rows, as closely as leaves `gap` of paper between the copies. The
// pattern is centered on `area`, and has at least one row and one column however small that is.
pub fn lace(tile: [Spot], area: Rect, gap: Int) -> List<Spot> {
  if tile.is_empty() { return [] }
  bounds = Rect.around(tile)

  // An even period lets each row sit exactly between the copies in the row above.
  period = (bounds.width() + gap).round_up(2)
  columns = max((area.width() - bounds.width()) / period, 0) + 1
  pitch = if columns > 1 {
    staggered_pitch(tile, bounds, period / 2, gap)
  } else {
    bounds.height() + gap
  }

  rows = max((area.height() - bounds.height()) / pitch, 0) + 1
  left = area.left + (area.width() - bounds.width() - (columns - 1) * period) / 2 - bounds.left
  top = area.top + (area.height() - bounds.height() - (rows - 1) * pitch) / 2 - bounds.top

  var cells = List<Spot>()
  for row in 0..rows {
    stagger = if columns > 1 { row % 2 } else { 0 }
    for column in 0..columns - stagger {
      (x, y) = (left + column * period + stagger * period / 2, top + row * pitch)
      cells.extend(tile.map(cell => cell.moved(x, y)))
    }
  }

  cells
}

// The least distance between rows, when each is moved sideways by `shift` from the last.
fn staggered_pitch(tile: [Spot], bounds: Rect, shift: Int, gap: Int) -> Int {
  var extents = Map<Int, Rect>()
  for cell in tile {
    edit extent = extents.get_or_insert(cell.x, Rect.at(cell, 1, 1))
    extent = extent.union(Rect.at(cell, 1, 1))
  }

  // Every second row is directly below.
  var pitch = (bounds.height() + gap).ceil_div(2)
  for upper_x, upper in extents {
    for lower_x, lower in extents {
      if ((upper_x - lower_x).abs() - shift).abs() <= gap {
        pitch = max(pitch, upper.bottom + gap - lower.top)
      }
    }
  }

  pitch
}
