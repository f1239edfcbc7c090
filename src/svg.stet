// Writes the slits and outlines as an SVG file, at their real size and in the order to cut them.
import markup
import ./outlines { Outline }
import ./perforation { Slit }
import ./survey { Survey }

// The fold isn't in the file, since a cutter that took it for a cut would halve the card. Its
// slits come first, while no outline has freed the paper that they're in.
pub fn document(survey: Survey) -> Text {
  sheet = survey.design.sheet
  slits = survey.slits.map(slit => slit_path(slit, sheet.fold()))
  paths = outlines.in_cutting_order(sheet).map(outline => path(outline))
  verdict = if survey.is_ready { "Ready" } else { "Not ready: {survey.summary()}" }
  page: Html = """
    <svg xmlns="http://www.w3.org/2000/svg" width="{sheet.width}mm" height="{sheet.height}mm" viewBox="0 0 {sheet.width} {sheet.height}">
    <desc>{verdict}. Cut the paths in order.</desc>
    <g fill="none" stroke="red" stroke-width="0.1">
    {slits}{paths}</g>
    </svg>\n
    """
  page.text()
}

fn slit_path(slit: Slit, fold: Int) -> Html {
  "<path d=\"M{fold} {slit.top} L{fold} {slit.bottom}\"/>\n"
}

fn path(outline: Outline) -> Html {
  points = outline.corners.map(corner => "{corner.x} {corner.y}").join(" L")
  "<path d=\"M{points} Z\"/>\n"
}
