// The tools, as they're used in the editor.
import ./editor { after, cuts_of }
import ./helpers { spots }

test "space cuts under the cursor" {
  expect cuts_of(after(" ll ").0) == spots([(45, 20), (47, 20)])
}

test "a drag cuts nothing until it's finished, and Esc gives it up" {
  expect cuts_of(after("4 lj").0).is_empty() and cuts_of(after("4 lj\x1b ").0).is_empty()
  expect cuts_of(after("4 lj ").0) == spots([(45, 20), (46, 20), (45, 21), (46, 21)])
}

test "the pen follows the cursor, and a line goes straight" {
  expect cuts_of(after("2 lj ").0) == spots([(45, 20), (46, 20), (46, 21)])
  expect cuts_of(after("3 lj ").0) == spots([(45, 20), (46, 21)])
  expect cuts_of(after("2 lj u").0).is_empty()
}

test "a ring leaves an island" { expect after("6 LJJ ").0.survey.islands.size == 1 }

test "so does a long, low ring" {
  expect after("HHHHHHHH6 LLLLLLLLLLJJ ").0.survey.islands.size == 1
}

test "the mirror cuts the same across the fold" {
  expect cuts_of(after("m ").0) == spots([(14, 20), (45, 20)])
}

test "x puts paper back" {
  expect cuts_of(after("3 ll 1hx ").0) == spots([(45, 20), (47, 20)])
}

test "+ and - size the tool" { expect cuts_of(after("--+ ").0).size == 4 }

test "an ornament is chosen, sized, turned and mirrored" {
  expect after("ooo++").1.contains("+- 25 mm  o leaf")
  cells = cuts_of(after("ooorm ").0)
  expect cells.size > 100 and cells.all(cell => cells.has(Spot { ..cell, x: 59 - cell.x }))
  expect cuts_of(after("ooom ").0) != cells
}

test "lace is spaced for the chosen width" {
  lace = "HHHHHHHHKKK8 LLLLLLLLLLJJJJJJ "
  expect cuts_of(after(lace).0).size > 300 and after(lace).0.survey.is_ready
  expect after("]{lace}").0.survey.is_ready and not after("{lace}]").0.survey.is_ready
}
