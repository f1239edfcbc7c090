import ./design { Design }
import ./helpers { blotted, drawn }
import ./sheet { Sheet }

test "the file is in millimeters, with the hole before the edge" {
  expect document(Survey(Design { sheet: drawn("#### #.## ####"), width: 1 })) == """
    <svg xmlns="http://www.w3.org/2000/svg" width="4mm" height="3mm" viewBox="0 0 4 3">
    <desc>Ready. Cut the paths in order.</desc>
    <g fill="none" stroke="red" stroke-width="0.1">
    <path d="M1 2 L2 2 L2 1 L1 1 Z"/>
    <path d="M0 0 L4 0 L4 3 L0 3 Z"/>
    </g>
    </svg>\n
    """
}

test "the file says if the design isn't ready" {
  expect document(Survey(Design { sheet: drawn("##.#"), width: 1 }))
    .contains("Not ready: 1 island.")
}

// Reads the numbers of each path back from the file.
fn paths_in(file: Str) -> List<List<Int>> {
  file.lines().filter(line => line.starts_with("<path")).map(line => {
    steps = line.split('"').get(1) else panic("the path has no steps")
    expect steps.starts_with("M") and steps.ends_with(" Z")
    steps.words().filter_map(word => word.trim_prefix("M").trim_prefix("L").to_int())
  })
}

test "the file has every outline of the design, in order, with or without islands" (seed: u64) {
  sheet = blotted(seed)
  survey = Survey(Design { sheet, width: each(1, 2) })
  file = document(survey)
  expect paths_in(file)
    == outlines.in_cutting_order(sheet)
      .map(outline => outline.corners.flat_map(corner => [corner.x, corner.y]))
  expect file.contains("<desc>Ready.") == survey.is_ready
}

test "each slit is an open line on the fold, and is cut before the edge" {
  expect document(Survey(Design { sheet: Sheet.new(20, 20), is_perforated: true })) == """
    <svg xmlns="http://www.w3.org/2000/svg" width="20mm" height="20mm" viewBox="0 0 20 20">
    <desc>Ready. Cut the paths in order.</desc>
    <g fill="none" stroke="red" stroke-width="0.1">
    <path d="M10 4 L10 8"/>
    <path d="M10 12 L10 16"/>
    <path d="M0 0 L20 0 L20 20 L0 20 Z"/>
    </g>
    </svg>\n
    """
}

test "perforation adds its slits before every outline, and changes nothing else" (seed: u64) {
  design = Design { sheet: blotted(seed), width: each(1, 2, 5) }
  plain = document(Survey(design)).lines().map(line => copy line)
  slits = perforation.slits(design.sheet, design.width)
    .map(slit => "<path d=\"M9 {slit.top} L9 {slit.bottom}\"/>")
  expect document(Survey(Design { ..design, is_perforated: true }))
    == (plain[..3] + slits + plain[3..]).join("\n") + "\n"
}
