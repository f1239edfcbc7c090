// What the screen shows.
import unicode
import extra/term_ui as ui
import extra/tui { Style }
import ./app { App, Draft, Proposal }
import ./brush { Brush, Tool }
import ./geometry { Rect, Spot }
import ./keys
import ./marks { Marks }
import ./necks { Width }
import ./picture { Ink }
import ./preview { Pose }
import ./sheet { Sheet }

// Bridges that would fill at least this share of the cuts come with a warning.
const warning_percent = 20

const warning_style = Style { color: :yellow, bold: true }

// This is room for all of any wording, unless it has many empty lines.
const wording_columns = 300

pub fn show(edit app: App) {
  ui.intercept_keys(event => keys.handle(edit app, event))
  heading(app)
  match app.mode {
    :drawing => drawing(app, brush_settings(app.brush))
    :typing_letters => {
      cells = app.brush.cells(app.design(), app.cursor)
      workbench_with_ghost(app, app.sheet(), cells)
      warn_of_lost_letters(app, cells)
      ui.label("Letters: {app.brush.text}_")
      footer(app, "type a line  arrows move it  enter done, and then space cuts it")
    }
    :typing_wording(draft) => {
      workbench_with_ghost(app, app.sheet(), [])
      ui.text("Wording: {in_one_line(draft.text)}_")
      footer(app, "type it  enter new line  backspace erase  tab mark its frame  esc give up")
    }
    :framing(draft) => framing(app, draft)
    :reviewing(proposal, selected) => review(app, proposal.value, selected)
    :out_of_bridges => {
      why = if app.survey.is_ready {
        "The card holds together."
      } else {
        "There's no paper to hold."
      }

      drawing(app, "{why} Move or press Esc to go on drawing.", Style { bold: true })
    }
    :previewing(pose) => show_preview(app, pose)
    :helping => {
      ui.panel("Keys", height: :fill, padding: (1, 0), () => {
        for line in keys.help.lines() { ui.label(line) }
      })

      footer(app, "any key goes back")
    }
    :confirming_save => {
      workbench(app, spot => card_ink(app, spot))
      ui.label("The card isn't ready, so parts may drop out or tear.", style: Style { bold: true })
      footer(app, "y save the outlines anyway  any other key goes back")
    }
  }
}

// `cells` are the brush's. Other shapes often hang over the edge on purpose.
fn warn_of_lost_letters(app: App, cells: [Spot]) {
  if app.brush.tool is :letters and not cells.all(cell => app.sheet().bounds().has(cell)) {
    ui.label("Runs off the card", style: warning_style)
  }
}

// Shows the cursor, the cells of `sheet` that are about to change, and any frame around them.
fn workbench_with_ghost(app: App, sheet: Sheet, cells: [Spot], frame: Rect? = none) {
  var ghost = Marks(sheet.width, sheet.height)
  for cell in cells { ghost.set(cell, true) }
  workbench(app, spot => {
    if spot == app.cursor {
      // It's dark on paper and light on a cut, so that it shows without colors too.
      if sheet.is_paper(spot) { :cursor } else { :lit_cursor }
    } else if ghost.has(spot) {
      :ghost
    } else if frame is some(area) and area.has(spot) and sheet.is_paper(spot) {
      :frame
    } else if sheet.is_paper(spot) and not app.sheet().is_paper(spot) {
      :paper
    } else {
      card_ink(app, spot)
    }
  })
}

fn in_one_line(wording: Str) -> Text {
  unicode.truncate_start(wording.replace("\n", "↵"), wording_columns)
}

// Wording that's being corrected is left out, so that the new letters can be read.
fn framing(app: App, draft: Draft) {
  sheet = app.design_under(draft).sheet
  corner = draft.corner else {
    workbench_with_ghost(app, sheet, [])
    ui.label("Wording: {in_one_line(draft.text)}")
    ui.label("Move to a corner of its frame.")
    return footer(app, "arrows move  space mark the corner  [ ] width  z zoom  esc give up")
  }

  (frame, fit) = (Rect.between(corner, app.cursor), app.fit(draft.text, corner))
  workbench_with_ghost(app, sheet, if fit is :fits(_, cells) { cells } else { [] }, frame)
  ui.label("Wording: {in_one_line(draft.text)}")
  match fit {
    :fits(height, _) => ui.label("The letters are {height} mm high.")
    :needs(width, height) => ui.label(
      "Needs {width}×{height} mm, and the frame is {frame.width()} by {frame.height()}.",
      style: warning_style,
    )
  }

  footer(app, "arrows size it  space cut  backspace new frame  [ ] width  z zoom  esc give up")
}

fn drawing(app: App, hint: Str, hint_style: Style = Style {}) {
  cells = app.brush.cells(app.design(), app.cursor)
  workbench_with_ghost(app, app.sheet(), cells)
  ui.row(gap: 1, () => {
    for at, tool in Tool.all {
      ui.label("{at + 1} {tool.name}", style: Style { reverse: tool == app.brush.tool })
    }

    ui.label("w wording")
  })

  ui.row(gap: 1, () => {
    ui.label(hint, style: hint_style, width: :fill)
    warn_of_lost_letters(app, cells)
  })

  footer(app, "? keys  z zoom  u undo  n faults  b bridges  p preview  s save outlines  q quit")
}

fn brush_settings(brush: Brush) -> Text {
  action = if brush.tool.is_dragged and brush.trail.is_empty() {
    "start"
  } else if brush.restores {
    "put paper back"
  } else {
    "cut"
  }

  var settings: List<Text> = ["space {action}"]
  if brush.size() is some(size) { settings.push("+- {size} mm") }
  if brush.uses_ornament() { settings.push("o {brush.ornament.name}  r turn") }
  if brush.tool is :letters {
    settings.push("t new line")
  } else {
    settings.push(if brush.is_mirrored { "m mirror ON" } else { "m mirror off" })
  }

  settings.push(if brush.restores { "x RESTORING" } else { "x restore" })
  settings.join("  ")
}

fn review(app: App, proposal: Proposal, selected: Size) {
  var chosen = Marks(app.sheet().width, app.sheet().height)
  for block in proposal.bridges[selected].blocks { chosen.add_block(block) }
  workbench(app, spot => {
    if app.sheet().is_paper(spot) or not proposal.mended.is_paper(spot) {
      return card_ink(app, spot)
    }

    if chosen.has(spot) { :selected } else { :bridge }
  })

  ui.label("Bridge {selected + 1} of {proposal.bridges.size}, in green. The others are blue.")
  share_filled(proposal.percent_filled, app.design().width)
  footer(app, "enter take it  a take all  arrows next  [ ] width  z zoom  esc back")
}

fn share_filled(percent: Int, width: Width) {
  share = "Taking all fills {percent}% of the cuts."
  if percent < warning_percent { return ui.label(share) }

  advice = if width > 1 { " [ makes the bridges narrower." } else { "" }
  ui.label("WARNING: {share}{advice}", style: warning_style)
}

fn show_preview(app: App, pose: Pose) {
  card = app.survey.card
  ui.canvas(
    (edit frame) => picture.paint(
      edit frame,
      pose.area(card).grown(2),
      spot => preview.ink_at(card, spot),
    )
  )
  ui.label(pose.title, align: :center)
  footer(app, "tab open or closed  s save outlines  esc back")
}

fn heading(app: App) {
  ui.row(gap: 1, () => {
    verdict = if app.survey.is_ready { "READY" } else { "NOT READY: {app.survey.summary()}" }
    color: tui.Color = if app.survey.is_ready { :green } else { :yellow }
    ui.label(" {verdict} ", style: Style { color, reverse: true, bold: true })
    ui.spacer()
    ui.label("bridges {app.design().width} mm · card {app.sheet().width}×{app.sheet().height}")
    ui.label("· at {app.cursor.x},{app.cursor.y}")
  })

  // A long verdict leaves no room for this beside it.
  if app.design().is_perforated { ui.label("fold perforated", align: :right) }
}

// A message takes the place of the keys.
fn footer(app: App, help: Str) {
  if not app.notice.is_empty() {
    ui.label(app.notice, style: Style { bold: true })
  } else if not app.warning.is_empty() {
    ui.label(app.warning, style: Style { color: :red, bold: true })
  } else {
    ui.label(help, style: Style { dim: true })
  }
}

fn workbench(app: App, ink_at: fn(Spot) -> Ink) {
  ui.canvas((edit frame) => {
    card = app.sheet().bounds()
    area = if app.is_close_up { picture.close_up(frame, card, app.cursor) } else { card }
    picture.paint(edit frame, area, ink_at)
  })
}

fn card_ink(app: App, spot: Spot) -> Ink {
  sheet = app.sheet()
  if not sheet.is_paper(spot) { return :mat }
  if app.survey.thin.is_paper(spot) { return :neck }

  is_at_fold = sheet.fold() - 1 <= spot.x <= sheet.fold()
  if is_at_fold and app.survey.slits.any(slit => slit.has_row(spot.y)) { return :slit }
  if not app.survey.card.is_paper(spot) { return :island }

  // Beside slits, the fold's dashes would look like more of them.
  if is_at_fold and spot.y % 4 < 2 and not app.design().is_perforated { :fold } else { :paper }
}
