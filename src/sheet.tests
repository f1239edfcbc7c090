import ./helpers { drawn }

test "a cut changes one cell, and nothing beyond the edge" {
  var sheet = Sheet.new(3, 2)
  for (x, y) in [(1, 0), (-1, 1), (3, 0), (0, 2)] { sheet.set(Spot { x, y }, false) }
  expect sheet.to_lines() == ["#.#", "###"]
  sheet.set(Spot { x: 3, y: 0 }, true)
  expect not sheet.is_paper(Spot { x: 3, y: 0 })
}

test "lines read back" { expect drawn("#.# ..#").to_lines() == ["#.#", "..#"] }

expect Sheet.from_lines([]) is none
expect Sheet.from_lines([""]) is none
expect Sheet.from_lines(["##", "#"]) is none
expect Sheet.from_lines(["#x"]) is none
expect Sheet.from_lines(["#".repeat(421)]) is none
