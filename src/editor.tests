// Runs the editor with no terminal, for the tests of every subject.
import extra/term_ui as ui
import extra/tui
import ./app { App }
import ./design { Design }
import ./geometry { Rect, Spot }
import ./helpers { drawn, picture_of }
import ./picture { Ink }
import ./sheet { Sheet }
import ./view

pub data Editor { app: App, session: ui.Session }

pub fn Editor.new(take design: Design, screen_size: (Int, Int) = (80, 24)) -> Editor {
  Editor { app: App.new(design), session: ui.Session.new(screen_size) }
}

// Returns the screen once all of the keys have been handled.
pub fn Editor.press(edit self, typed: Str) -> tui.Frame {
  @session.send_keys(typed, uses_alt: false)
  @session.render((edit provider) => with ui.View = edit provider { view.show(edit @app) })
}

// Opens the design and types. Returns the state, and the screen's text at 80 by 24.
fn after_opening(take design: Design, typed: Str) -> (App, Text) {
  var editor = Editor(design)
  screen = editor.press(typed).text()
  (editor.app, screen)
}

pub fn after_on(sheet: Sheet, typed: Str) -> (App, Text) { after_opening(Design { sheet }, typed) }

// On a small uncut card, where the cursor starts at 45,20.
pub fn after(typed: Str) -> (App, Text) { after_on(Sheet.new(60, 40), typed) }

// On an uncut card of the usual size, where the cursor starts at 111,52.
pub fn on_usual_card(typed: Str) -> (App, Text) { after_on(Sheet.new(148, 104), typed) }

// Saves the design, opens it again, and types.
pub fn reopened(app: App, typed: Str) -> (App, Text) {
  after_opening(Design.from_json(app.design().to_json()), typed)
}

// The cells that are cut, in reading order.
pub fn cuts_of(app: App) -> List<Spot> {
  app.sheet().bounds().cells().filter(spot => not app.sheet().is_paper(spot))
}

// In square millimeters. It's counted apart from Sheet.cut_area, so that it can check that.
pub fn cut_area(app: App) -> Int { app.sheet().to_lines().sum(line => line.count(".")) }

// The picture on the screen. A card of up to 40 by 20 has a pixel for each cell.
pub fn picture_after(sheet: Sheet, typed: Str) -> Text {
  var editor = Editor(Design { sheet }, (40, 14))
  picture_on(editor.press(typed))
}

// The same, for a card that's given as a picture.
pub fn shown(card: Str, typed: Str) -> Text { picture_after(drawn(card), typed) }

// How a picture writes each ink.
table mark(ink: Ink) -> Char {
  :paper or :fold        => '#'
  :slit                  => '|'
  :mat                   => '.'
  :shadow                => '-'
  :island                => 'i'
  :neck                  => '!'
  :bridge                => '+'
  :selected              => '@'
  :frame                 => ':'
  :ghost                 => 'g'
  :cursor or :lit_cursor => '*'
}

// Reads the colors back off the screen, as the smallest picture that has all but the mat.
fn picture_on(screen: tui.Frame) -> Text {
  var marks = Map<Spot, Char>()
  for row, runs in screen.runs() {
    var x = 0
    for run in runs {
      (color, background) = (run.style.color, run.style.background)
      for char in run.text.chars {
        upper = if char is '█' | '▀' { color } else { background }
        lower = if char is '█' | '▄' { color } else { background }
        for half, shown in [upper, lower] {
          if Ink.all.first_where(ink => ink.color() == shown) is some(ink) and ink is not :mat {
            marks[Spot { x, y: 2 * row + half }] = mark(ink)
          }
        }

        x += 1
      }
    }
  }

  picture_of(Rect.around(marks.keys()), pixel => marks.get(pixel) else '.')
}

// Keys to type

// The keys that take the cursor to a place from anywhere on a card, by way of its top left corner.
pub fn to(x: Int, y: Int) -> Text {
  across = "H".repeat(60) + "L".repeat(x / 5) + "l".repeat(x % 5)
  across + "K".repeat(42) + "J".repeat(y / 5) + "j".repeat(y % 5)
}

// Opens a frame or a shape, and moves to its other corner.
pub fn corners(left: Int, top: Int, right: Int, bottom: Int) -> Text {
  "{to(left, top)} {to(right, bottom)}"
}

// Cuts the four cells around 45,20, which then touches the card only at its corners.
pub const diamond = "k jl jh hk "

// Cuts a box over the whole of the small card.
pub const everything = "LLLJJJJ4 HHHHHHHHHHHHKKKKKKKK "

// ZOE as a line of letters from t, and as wording from w. Both are for the usual card.
pub const zoe_letters = "tZOE\r "
pub const zoe_wording = "wZOE\t{corners(84, 40, 137, 63)} "

// For random sessions. Some are repeated, so that they come up more often.
pub const all_keys = [
  "h", "j", "k", "l", "H", "J", "K", "L", "HH", "KK", " ", " ", " ", "\r", "\t", "\x1b", "1", "2",
  "3", "4", "5", "6", "7", "8", "t", "o", "r", "m", "x", "+", "-", "[", "]", "u", "U", "n", "b",
  "a", "p", "s", "y", "z", "?", "w", "e", "d", "\x7f", "f",
]
