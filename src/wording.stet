// Wording that's been cut, with what it takes to remove it or to correct it.
import ./geometry { Rect, Spot }
import ./sheet { Sheet }
import ./typesetting

// `first` and `second` are its frame's corners, in the order that they were marked.
pub type Wording {
  pub readonly text: Text,
  pub readonly first: Spot,
  pub readonly second: Spot,
  // A sheet the size of the frame, with paper on each cell that's marked as this wording's cut.
  marks: Sheet,
}

// It has no cell marked.
pub fn Wording.new(take text: Text, first: Spot, second: Spot) -> Wording {
  frame = Rect.between(first, second)
  Wording { text, first, second, marks: Sheet.new(frame.width(), frame.height()).emptied() }
}

pub fn Wording.frame(self) -> Rect { Rect.between(@first, @second) }

fn Wording.in_frame(self, cell: Spot) -> Spot { cell.moved(-@frame().left, -@frame().top) }

pub fn Wording.has(self, cell: Spot) -> Bool { @marks.is_paper(@in_frame(cell)) }

pub fn Wording.mark(edit self, cell: Spot, is_marked: Bool) {
  @marks.set(@in_frame(cell), is_marked)
}

// The cuts are saved as well as the text, since they can't be worked out from it once other things
// have been drawn over them. `cuts` has a line for each row of the frame, with # for each mark.
pub data SavedWording { text: Text, first: Spot, second: Spot, cuts: List<Text> }

pub fn Wording.saved(self) -> SavedWording {
  SavedWording { text: @text, first: @first, second: @second, cuts: @marks.to_lines() }
}

// Returns none for what couldn't have been cut in a card of this size.
pub fn Wording.from_saved(saved: SavedWording, card: Rect) -> Wording? {
  if not (card.has(saved.first) and card.has(saved.second)) { return none }
  if not typesetting.can_set(saved.text) { return none }

  (frame, marks) = (Rect.between(saved.first, saved.second), try Sheet.from_lines(saved.cuts))
  if marks.width != frame.width() or marks.height != frame.height() { return none }
  Wording { text: saved.text, first: saved.first, second: saved.second, marks }
}
