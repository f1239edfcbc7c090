// A set of cells, for when it isn't paper that's meant.
import ./geometry { Rect, Spot }
import ./pieces { Pieces }
import ./sheet { Sheet, Side }

// It's stored as a sheet with paper on each marked cell. Only this file reads a sheet that way.
pub type Marks { grid: Sheet }

// None is marked yet. Only cells in this width and height from 0,0 can be.
pub fn Marks.new(width: Side, height: Side) -> Marks {
  claim result.bounds() == Rect { left: 0, top: 0, right: width, bottom: height }
  claim every cell: Spot { not result.has(cell) }

  Marks { grid: Sheet.empty(width, height) }
}

pub fn Marks.bounds(self) -> Rect { @grid.bounds() }
pub fn Marks.has(self, cell: Spot) -> Bool { @grid.is_paper(cell) }
pub fn Marks.set(edit self, cell: Spot, is_marked: Bool) { @grid.set(cell, is_marked) }
pub fn Marks.add_block(edit self, block: Rect) { @grid.fill(block, true) }

// The groups of marked cells that are joined side to side.
pub fn Marks.groups(self) -> Pieces { pieces.find(@grid) }

// A line for each row, with # for a mark and a dot for none.
pub fn Marks.to_lines(self) -> List<Text> { @grid.to_lines() }

pub fn Marks.from_lines(lines: [Text]) -> Marks? { Marks { grid: try Sheet.from_lines(lines) } }
