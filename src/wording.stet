// Wording that's been cut, with what it takes to remove it or to correct it.
import ./geometry { Rect, Spot }
import ./marks { Marks }
import ./sheet { Sheet, max_side }
import ./wording_layout

fn is_on_a_card(cell: Spot) -> Bool { 0 <= cell.x < max_side and 0 <= cell.y < max_side }

// `first` and `second` are its frame's corners, in the order that they were marked.
pub type Wording {
  pub readonly text: Text,
  pub readonly first: Spot,
  pub readonly second: Spot,
  // The cells that are this wording's cuts, counted from the frame's top left corner.
  marks: Marks,
}
  claim is_on_a_card(@first) and is_on_a_card(@second)
  claim @marks.bounds().width() == (@first.x - @second.x).abs() + 1
  claim @marks.bounds().height() == (@first.y - @second.y).abs() + 1

pub fn Wording.new(take text: Text, first: Spot, second: Spot) -> Wording {
  require is_on_a_card(first), is_on_a_card(second)
  claim result.frame() == Rect.between(first, second)
  claim every cell: Spot { not result.has(cell) }

  frame = Rect.between(first, second)
  Wording { text, first, second, marks: Marks(frame.width(), frame.height()) }
}

pub fn Wording.frame(self) -> Rect { Rect.between(@first, @second) }

fn Wording.in_frame(self, cell: Spot) -> Spot { cell.moved(-@frame().left, -@frame().top) }

pub fn Wording.has(self, cell: Spot) -> Bool { @frame().has(cell) and @marks.has(@in_frame(cell)) }

pub fn Wording.mark(edit self, cell: Spot, is_marked: Bool) {
  claim @frame() == (old self).frame()
  claim every other: Spot {
    @has(other)
      == if other == cell { is_marked and @frame().has(cell) } else { (old self).has(other) }
  }

  if @frame().has(cell) { @marks.set(@in_frame(cell), is_marked) }
}

// The cuts are saved as well as the text, since they can't be worked out from it once other things
// have been drawn over them. `cuts` has a line for each row of the frame, with # for each mark.
pub data SavedWording { text: Text, first: Spot, second: Spot, cuts: List<Text> }

pub fn Wording.saved(self) -> SavedWording {
  SavedWording { text: @text, first: @first, second: @second, cuts: @marks.to_lines() }
}

// Returns none for what couldn't have been cut in this card.
pub fn Wording.from_saved(saved: SavedWording, card: Sheet) -> Wording? {
  if not (card.bounds().has(saved.first) and card.bounds().has(saved.second)) { return none }
  if not wording_layout.can_set(saved.text) { return none }

  (frame, marks) = (Rect.between(saved.first, saved.second), try Marks.from_lines(saved.cuts))
  if marks.bounds().width() != frame.width() or marks.bounds().height() != frame.height() {
    return none
  }

  Wording { text: saved.text, first: saved.first, second: saved.second, marks }
}
