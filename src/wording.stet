// Wording that's been cut, with what it takes to remove it or to correct it.
import ./geometry { Rect, Spot }
import ./sheet { Sheet }

// `first` and `second` are its frame's corners, in the order that they were marked.
pub type Wording {
  pub readonly text: Text,
  pub readonly first: Spot,
  pub readonly second: Spot,
  // A sheet the size of the frame, with paper on each cell that's marked as this wording's cut.
  marks: Sheet,
}

// It has no cell marked.
pub fn Wording.new(take text: Text, first: Spot, second: Spot) -> Wording {
  frame = Rect.between(first, second)
  Wording { text, first, second, marks: Sheet.new(frame.width(), frame.height()).emptied() }
}

pub fn Wording.frame(self) -> Rect { Rect.between(@first, @second) }

fn Wording.in_frame(self, cell: Spot) -> Spot { cell.moved(-@frame().left, -@frame().top) }

pub fn Wording.has(self, cell: Spot) -> Bool { @marks.is_paper(@in_frame(cell)) }

pub fn Wording.mark(edit self, cell: Spot, is_marked: Bool) {
  @marks.set(@in_frame(cell), is_marked)
}
