// The tools, as they're used in the editor.
import ./editor { after, corners, cut_area, cuts_of, on_usual_card }
import ./helpers { frame_of, spots }

test "space cuts under the cursor" {
  expect cuts_of(after(" ll ").0) == spots([(45, 20), (47, 20)])
}

test "a drag cuts nothing until it's finished, and Esc gives it up" {
  expect cuts_of(after("4 lj").0).is_empty() and cuts_of(after("4 lj\x1b ").0).is_empty()
  expect cuts_of(after("4 lj ").0) == spots([(45, 20), (46, 20), (45, 21), (46, 21)])
}

test "the pen follows the cursor, and a line goes straight" {
  expect cuts_of(after("2 lj ").0) == spots([(45, 20), (46, 20), (46, 21)])
  expect cuts_of(after("3 lj ").0) == spots([(45, 20), (46, 21)])
  expect cuts_of(after("2 lj u").0).is_empty()
}

test "a small oval is its block without the corners" {
  (app, _) = on_usual_card("5{corners(100, 40, 105, 43)} ")
  left_out = spots([(100, 40), (105, 40), (100, 43), (105, 43)])
  expect cut_area(app) == 20
  expect cuts_of(app) == frame_of(100, 40, 105, 43).cells().filter(cell => not left_out.has(cell))
}

test "a ring leaves an island" { expect after("6 LJJ ").0.survey.islands.size == 1 }

test "so does a long, low ring" {
  expect after("HHHHHHHH6 LLLLLLLLLLJJ ").0.survey.islands.size == 1
}

test "the mirror cuts the same across the fold" {
  expect cuts_of(after("m ").0) == spots([(14, 20), (45, 20)])
}

test "x puts paper back" {
  expect cuts_of(after("3 ll 1hx ").0) == spots([(45, 20), (47, 20)])
}

test "with the mirror on, x puts paper back on both sides of the fold" {
  box = "m4{corners(100, 40, 109, 49)} "
  expect cut_area(on_usual_card(box).0) == 200

  (app, _) = on_usual_card("{box}x{corners(100, 40, 104, 49)} ")
  expect cut_area(app) == 100
  expect Set.of(cuts_of(app))
    == Set.of(frame_of(38, 40, 42, 49).cells() + frame_of(105, 40, 109, 49).cells())
}

test "+ and - size the tool" { expect cuts_of(after("--+ ").0).size == 4 }

test "= sizes a tool as + does, and each tool's size has its limits" {
  (smaller, larger) = ("-".repeat(10), "=".repeat(200))
  (typed, size) = each(
    ("=", 2),
    ("=".repeat(31), 20),
    ("7{smaller}", 5),
    ("7{larger}", 199),
    ("7{smaller}8", 7),
    ("7{larger}8", 7),
    ("tI\r{smaller}", 7),
    ("tI\r{larger}", 199),
  )

  expect on_usual_card(typed).1.contains("+- {size} mm")
}

test "an ornament is chosen, sized, turned and mirrored" {
  expect after("ooo++").1.contains("+- 25 mm  o leaf")
  cells = cuts_of(after("ooorm ").0)
  expect cells.size > 100 and cells.all(cell => cells.has(Spot { ..cell, x: 59 - cell.x }))
  expect cuts_of(after("ooom ").0) != cells
}

test "from the punch, r does nothing, and o takes up the heart before it moves on" {
  (app, _) = on_usual_card("ro ")
  expect cut_area(app) == 277 and app.design() == on_usual_card("7 ").0.design()

  for at, name in "flower leaf diamond star drop fan rings heart".words().list() {
    expect on_usual_card("o" + "o".repeat(at + 1)).1.contains("o {name}  r turn")
  }
}

test "lace is spaced for the chosen width" {
  lace = "HHHHHHHHKKK8 LLLLLLLLLLJJJJJJ "
  expect cuts_of(after(lace).0).size > 300 and after(lace).0.survey.is_ready
  expect after("]{lace}").0.survey.is_ready and not after("{lace}]").0.survey.is_ready
}
