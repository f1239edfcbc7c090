import ./design { Design }
import ./helpers { blotted, drawn }

test "the file is in millimeters, with the hole before the edge" {
  expect document(Survey(Design { sheet: drawn("#### #.## ####"), width: 1 })) == """
    <svg xmlns="http://www.w3.org/2000/svg" width="4mm" height="3mm" viewBox="0 0 4 3">
    <desc>Ready. Cut the paths in order.</desc>
    <g fill="none" stroke="red" stroke-width="0.1">
    <path d="M1 2 L2 2 L2 1 L1 1 Z"/>
    <path d="M0 0 L4 0 L4 3 L0 3 Z"/>
    </g>
    </svg>\n
    """
}

test "the file says if the design isn't ready" {
  expect document(Survey(Design { sheet: drawn("##.#"), width: 1 }))
    .contains("Not ready: 1 island.")
}

// Reads the numbers of each path back from the file.
fn paths_in(file: Str) -> List<List<Int>> {
  file.lines().filter(line => line.starts_with("<path")).map(line => {
    steps = line.split('"').get(1) else panic("the path has no steps")
    expect steps.starts_with("M") and steps.ends_with(" Z")
    steps.words().filter_map(word => word.trim_prefix("M").trim_prefix("L").to_int())
  })
}

test "the file has every outline of the design, in order, with or without islands" (seed: u64) {
  sheet = blotted(seed)
  survey = Survey(Design { sheet, width: each(1, 2) })
  file = document(survey)
  expect paths_in(file)
    == outlines.in_cutting_order(sheet)
      .map(outline => outline.corners.flat_map(corner => [corner.x, corner.y]))
  expect file.contains("<desc>Ready.") == survey.is_ready
}
