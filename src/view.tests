// A Session runs the view with no terminal.
import ./sheet { Sheet }

fn render(edit session: ui.Session, edit app: App) -> Text {
  session.render((edit provider) => with ui.View = edit provider { show(edit app) }).text()
}

// Types on an uncut card of 60 by 40, and returns the state and the screen.
fn after(typed: Str) -> (App, Text) {
  var app = App.new(Sheet.new(60, 40)), session = ui.Session.new((80, 24))
  session.send_keys(typed, uses_alt: false)
  screen = render(edit session, edit app)
  (app, screen)
}

fn cut_cells(typed: Str) -> List<(Int, Int)> {
  sheet = after(typed).0.sheet
  sheet.bounds().cells().filter(spot => not sheet.is_paper(spot)).map(spot => (spot.x, spot.y))
}

test "the cursor moves by 1 or 5, and stops at the edge" {
  expect after("").1.contains("at 45,20")
  expect after("hj\x1b[A\x1b[A").1.contains("at 44,19")
  expect after("H\x1b[1;2B").1.contains("at 40,25")
  expect after("LLLLKKKKK").1.contains("at 59,0")
}

test "space cuts under the cursor" { expect cut_cells(" ll ") == [(45, 20), (47, 20)] }

test "a screen of any size can be drawn" (columns: u8, rows: u8, is_close_up: Bool) {
  var app = App { ..App.new(Sheet.new(60, 40)), is_close_up }
  var session = ui.Session.new((Int(columns), Int(rows) / 4))
  _ = render(edit session, edit app)
}
