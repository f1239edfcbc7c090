// The state of the editor, and what the user can do to it. It knows nothing about the screen.
import ./geometry { Rect, Spot }
import ./sheet { Sheet }

pub data App { sheet: Sheet, cursor: Spot, is_close_up: Bool = false }

// The cursor starts in the middle of the card's front.
pub fn App.new(take sheet: Sheet) -> App {
  cursor = Rect { ..sheet.bounds(), left: sheet.fold() }.center()
  App { sheet, cursor }
}

// The cursor stops at the card's edge.
pub fn App.move_by(edit self, dx: Int, dy: Int) {
  @cursor = Rect.at(@cursor.moved(dx, dy), 1, 1).slid_into(@sheet.bounds()).center()
}

pub fn App.press(edit self) { @sheet.set(@cursor, false) }
