// What the screen shows. Under the heading, each mode has a function that's named for it.
import unicode
import extra/term_ui as ui
import extra/tui { Style }
import ./app { App, Draft, Proposal }
import ./brush { Brush, Tool }
import ./geometry { Rect, Spot }
import ./keys
import ./marks { Marks }
import ./necks { Width }
import ./picture { Ink }
import ./preview { Pose }
import ./sheet { Sheet }

// Bridges that would fill at least this share of the cuts come with a warning.
const warning_percent = 20

const warning_style = Style { color: :yellow, bold: true }

// This is room for all of any wording, unless it has many empty lines.
const wording_columns = 300

pub fn show(edit app: App) {
  ui.intercept_keys(event => keys.handle(edit app, event))
  heading(app)
  match app.mode {
    :drawing => drawing_screen(app, brush_settings(app.brush))
    :typing_letters => typing_letters_screen(app)
    :typing_wording(draft) => typing_wording_screen(app, draft)
    :framing(draft) => framing_screen(app, draft)
    :reviewing(proposal, selected) => reviewing_screen(app, proposal.value, selected)
    :out_of_bridges => out_of_bridges_screen(app)
    :previewing(pose) => previewing_screen(app, pose)
    :helping => helping_screen(app)
    :confirming_save => confirming_save_screen(app)
  }
}

fn drawing_screen(app: App, hint: Str, hint_style: Style = Style {}) {
  cells = app.brush.cells(app.design(), app.cursor)
  workbench_with_ghost(app, cells, spot => card_ink(app, spot))
  ui.row(gap: 1, () => {
    for at, tool in Tool.all {
      ui.label("{at + 1} {tool.name}", style: Style { reverse: tool == app.brush.tool })
    }

    ui.label("w wording")
  })

  ui.row(gap: 1, () => {
    ui.label(hint, style: hint_style, width: :fill)
    warn_of_lost_letters(app, cells)
  })

  footer(app, "? keys  z zoom  u undo  n faults  b bridges  p preview  s save outlines  q quit")
}

fn typing_letters_screen(app: App) {
  cells = app.brush.cells(app.design(), app.cursor)
  workbench_with_ghost(app, cells, spot => card_ink(app, spot))
  warn_of_lost_letters(app, cells)
  ui.label("Letters: {app.brush.text}_")
  footer(app, "type a line  arrows move it  enter done, and then space cuts it")
}

fn typing_wording_screen(app: App, draft: Draft) {
  workbench_with_ghost(app, [], spot => card_ink(app, spot))
  ui.text("Wording: {in_one_line(draft.text)}_")
  footer(app, "type it  enter new line  backspace erase  tab mark its frame  esc give up")
}

fn framing_screen(app: App, draft: Draft) {
  under = app.design_under(draft).sheet
  corner = draft.corner else {
    workbench_with_ghost(app, [], spot => ink_under_wording(app, under, spot))
    ui.label("Wording: {in_one_line(draft.text)}")
    ui.label("Move to a corner of its frame.")
    return footer(app, "arrows move  space mark the corner  [ ] width  z zoom  esc give up")
  }

  (frame, fit) = (Rect.between(corner, app.cursor), app.fit(draft.text, corner))
  workbench_with_ghost(app, if fit is :fits(_, cells) { cells } else { [] }, spot => {
    if frame.has(spot) and under.is_paper(spot) {
      :frame
    } else {
      ink_under_wording(app, under, spot)
    }
  })

  ui.label("Wording: {in_one_line(draft.text)}")
  match fit {
    :fits(height, _) => ui.label("The letters are {height} mm high.")
    :needs(width, height) => ui.label(
      "Needs {width}×{height} mm, and the frame is {frame.width()} by {frame.height()}.",
      style: warning_style,
    )
  }

  footer(app, "arrows size it  space cut  backspace new frame  [ ] width  z zoom  esc give up")
}

fn reviewing_screen(app: App, proposal: Proposal, selected: Size) {
  var chosen = Marks(app.sheet().width, app.sheet().height)
  for block in proposal.bridges[selected].blocks { chosen.add_block(block) }
  workbench(app, spot => {
    if app.sheet().is_paper(spot) or not proposal.mended.is_paper(spot) {
      return card_ink(app, spot)
    }

    if chosen.has(spot) { :selected } else { :bridge }
  })

  ui.label("Bridge {selected + 1} of {proposal.bridges.size}, in green. The others are blue.")
  share_filled(proposal.percent_filled, app.design().width)
  footer(app, "enter take it  a take all  arrows next  [ ] width  z zoom  esc back")
}

fn out_of_bridges_screen(app: App) {
  why = if app.survey.is_ready { "The card holds together." } else { "There's no paper to hold." }
  drawing_screen(app, "{why} Move or press Esc to go on drawing.", Style { bold: true })
}

fn previewing_screen(app: App, pose: Pose) {
  card = app.survey.card
  ui.canvas(
    (edit frame) => picture.paint(
      edit frame,
      pose.area(card).grown(2),
      spot => preview.ink_at(card, spot),
    )
  )
  ui.label(pose.title, align: :center)
  footer(app, "tab open or closed  s save outlines  esc back")
}

fn helping_screen(app: App) {
  ui.panel("Keys", height: :fill, padding: (1, 0), () => {
    for line in keys.help.lines() { ui.label(line) }
  })

  footer(app, "any key goes back")
}

fn confirming_save_screen(app: App) {
  workbench(app, spot => card_ink(app, spot))
  ui.label("The card isn't ready, so parts may drop out or tear.", style: Style { bold: true })
  footer(app, "y save the outlines anyway  any other key goes back")
}

// The words around the card

fn heading(app: App) {
  ui.row(gap: 1, () => {
    verdict = if app.survey.is_ready { "READY" } else { "NOT READY: {app.survey.summary()}" }
    color: tui.Color = if app.survey.is_ready { :green } else { :yellow }
    ui.label(" {verdict} ", style: Style { color, reverse: true, bold: true })
    ui.spacer()
    ui.label("bridges {app.design().width} mm · card {app.sheet().width}×{app.sheet().height}")
    ui.label("· at {app.cursor.x},{app.cursor.y}")
  })

  // A long verdict leaves no room for this beside it.
  if app.design().is_perforated { ui.label("fold perforated", align: :right) }
}

// A message takes the place of the keys.
fn footer(app: App, help: Str) {
  if not app.notice.is_empty() {
    ui.label(app.notice, style: Style { bold: true })
  } else if not app.warning.is_empty() {
    ui.label(app.warning, style: Style { color: :red, bold: true })
  } else {
    ui.label(help, style: Style { dim: true })
  }
}

fn brush_settings(brush: Brush) -> Text {
  action = if brush.tool.is_dragged and brush.trail.is_empty() {
    "start"
  } else if brush.restores {
    "put paper back"
  } else {
    "cut"
  }

  var settings: List<Text> = ["space {action}"]
  if brush.size() is some(size) { settings.push("+- {size} mm") }
  if brush.uses_ornament() { settings.push("o {brush.ornament.name}  r turn") }
  if brush.tool is :letters {
    settings.push("t new line")
  } else {
    settings.push(if brush.is_mirrored { "m mirror ON" } else { "m mirror off" })
  }

  settings.push(if brush.restores { "x RESTORING" } else { "x restore" })
  settings.join("  ")
}

// `cells` are the brush's. Other shapes often hang over the edge on purpose.
fn warn_of_lost_letters(app: App, cells: [Spot]) {
  if app.brush.tool is :letters and not cells.all(cell => app.sheet().bounds().has(cell)) {
    ui.label("Runs off the card", style: warning_style)
  }
}

fn in_one_line(wording: Str) -> Text {
  unicode.truncate_start(wording.replace("\n", "↵"), wording_columns)
}

fn share_filled(percent: Int, width: Width) {
  share = "Taking all fills {percent}% of the cuts."
  if percent < warning_percent { return ui.label(share) }

  advice = if width > 1 { " [ makes the bridges narrower." } else { "" }
  ui.label("WARNING: {share}{advice}", style: warning_style)
}

// The picture of the card

fn workbench(app: App, ink_at: fn(Spot) -> Ink) {
  ui.canvas((edit frame) => {
    card = app.sheet().bounds()
    area = if app.is_close_up { picture.close_up(frame, card, app.cursor) } else { card }
    picture.paint(edit frame, area, ink_at)
  })
}

// Shows the cursor, and a ghost of the cells that are about to change, over the card's own inks.
fn workbench_with_ghost(app: App, cells: [Spot], ink_at: fn(Spot) -> Ink) {
  var ghost = Marks(app.sheet().width, app.sheet().height)
  for cell in cells { ghost.set(cell, true) }
  workbench(app, spot => {
    if spot == app.cursor {
      // It's dark on paper and light on a cut, so that it shows without colors too.
      if ink_at(spot) is :mat { :lit_cursor } else { :cursor }
    } else if ghost.has(spot) {
      :ghost
    } else {
      ink_at(spot)
    }
  })
}

fn card_ink(app: App, spot: Spot) -> Ink {
  sheet = app.sheet()
  if not sheet.is_paper(spot) { return :mat }
  if app.survey.thin.is_paper(spot) { return :neck }

  is_at_fold = sheet.fold() - 1 <= spot.x <= sheet.fold()
  if is_at_fold and app.survey.slits.any(slit => slit.has_row(spot.y)) { return :slit }
  if not app.survey.card.is_paper(spot) { return :island }

  // Beside slits, the fold's dashes would look like more of them.
  if is_at_fold and spot.y % 4 < 2 and not app.design().is_perforated { :fold } else { :paper }
}

// `under` is the sheet that the wording will be cut in. Until a correction is made, the card still
// has its old letters, so they're painted over as paper, and the new ones can be read.
fn ink_under_wording(app: App, under: Sheet, spot: Spot) -> Ink {
  is_old_letter = under.is_paper(spot) and not app.sheet().is_paper(spot)
  if is_old_letter { :paper } else { card_ink(app, spot) }
}
