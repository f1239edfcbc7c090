// What the screen shows.
import extra/term_ui as ui
import extra/tui { Style }
import ./app { App }
import ./geometry { Spot }
import ./keys
import ./picture { Ink }

pub fn show(edit app: App) {
  ui.intercept_keys(event => keys.handle(edit app, event))
  ui.label("{app.sheet.width}×{app.sheet.height} mm, at {app.cursor.x},{app.cursor.y}")
  workbench(app)
  ui.label("arrows move  space cut  z zoom  q quit", style: Style { dim: true })
}

fn workbench(app: App) {
  ui.canvas((edit frame) => {
    card = app.sheet.bounds()
    area = if app.is_close_up { picture.close_up(frame, card, app.cursor) } else { card }
    picture.paint(edit frame, area, spot => ink_at(app, spot))
  })
}

fn ink_at(app: App, spot: Spot) -> Ink {
  if spot == app.cursor { return :cursor }
  if not app.sheet.is_paper(spot) { return :mat }
  if app.sheet.fold() - 1 <= spot.x <= app.sheet.fold() and spot.y % 4 < 2 { :fold } else { :paper }
}
