import random
import ./design { Design }
import ./geometry { Rect }
import ./editor {
  Editor, after, after_on, all_keys, corners, cut_area, cuts_of, diamond, everything, on_usual_card,
  picture_after, reopened, shown, to, zoe_letters, zoe_wording,
}
import ./helpers { bands, blotted, drawn, frame_of, spots }

test "the cursor moves by 1 or 5, and stops at the edge" {
  expect after("").1.contains("at 45,20")
  expect after("hj\x1b[A\x1b[A").1.contains("at 44,19")
  expect after("H\x1b[1;2B").1.contains("at 40,25")
  expect after("LLLLKKKKK").1.contains("at 59,0")
}

test "space cuts under the cursor" {
  expect cuts_of(after(" ll ").0) == spots([(45, 20), (47, 20)])
}

test "a screen of any size can be drawn" (columns: u8, rows: u8, is_close_up: Bool) {
  var editor = Editor(Design { sheet: Sheet.new(60, 40) }, (Int(columns), Int(rows) / 4))
  editor.app.is_close_up = is_close_up
  _ = editor.press("")
}

test "the verdict follows each change" {
  expect after("").1.contains(" READY ") and not after("").1.contains("NOT")
  expect after(diamond).1.contains("NOT READY: 1 island")
  expect after(" ll ").1.contains("NOT READY: 1 thin neck")
  expect not after(" ll [").1.contains("NOT")
}

test "the middle of an O that hangs by 1 mm is ready only at a width of 1" {
  (hanging, width) = ("to\r x3 KK ", each(1..=10))
  (app, _) = after("{hanging}[" + "]".repeat(width - 1))
  expect app.survey.islands.is_empty() and app.survey.is_ready == (width == 1)
}

test "n visits each island and neck in turn" {
  both = "{diamond}JJ ll "
  expect after("{both}n").0.cursor == Spot { x: 45, y: 20 }
  expect after("{both}n").1.contains("Island 1 of 1: this piece, 1×1 mm, would drop out.")
  expect after("{both}nn").0.cursor == Spot { x: 45, y: 30 }
  expect after("{both}nnn").1.contains("Island 1 of 1")
  expect after("n").1.contains("There are no islands or necks.")
}

test "n reaches the second neck, and starts again after a change" {
  necks = " ll JJ hh "
  expect after("{necks}nn").0.cursor == Spot { x: 46, y: 30 }
  expect after("{necks}nKK n").1.contains("Neck 1 of 2")
}

test "a card with no paper isn't ready, and has nothing to bridge or to cut" {
  expect after(everything).1.contains("NOT READY: no paper left")
  expect after("{everything}b").1.contains("There's no paper to hold.")
  expect after("{everything}s").1.contains("There's no paper left to cut.")
  expect not after("{everything}sy").0.wants_cuts_saved
}

test "the width stays in its range" {
  expect after("[[").1.contains("from 1 to 10 mm") and after("[[").0.design().width == 1
  expect after("]".repeat(12)).0.design().width == 10
}

test "changes are undone and redone, and a cut that changes nothing isn't one" {
  expect cuts_of(after(" l  u").0) == spots([(45, 20)])
  expect cuts_of(after(" l uuU").0) == spots([(45, 20)])
  expect cuts_of(after(" ul U").0) == spots([(46, 20)])
  expect cuts_of(after(" l uuUUu").0) == spots([(45, 20)])
  expect after("]u").0.design().width == 2
  expect after("u").1.contains("nothing to undo")
}

test "outlines that aren't ready are saved only after y" {
  expect after(" s").0.wants_cuts_saved

  // There's an island or a neck, and s is pressed while drawing or in the preview.
  asked = each(diamond, " ll ") + each("s", "ps")
  expect not after(asked).0.wants_cuts_saved and after(asked).1.contains("anyway")
  expect not after("{asked}ny").0.wants_cuts_saved
  expect after("{asked}y").0.wants_cuts_saved
}

test "a drag cuts nothing until it's finished, and Esc gives it up" {
  expect cuts_of(after("4 lj").0).is_empty() and cuts_of(after("4 lj\x1b ").0).is_empty()
  expect cuts_of(after("4 lj ").0) == spots([(45, 20), (46, 20), (45, 21), (46, 21)])
}

test "the pen follows the cursor, and a line goes straight" {
  expect cuts_of(after("2 lj ").0) == spots([(45, 20), (46, 20), (46, 21)])
  expect cuts_of(after("3 lj ").0) == spots([(45, 20), (46, 21)])
  expect cuts_of(after("2 lj u").0).is_empty()
}

test "the mirror cuts the same across the fold" {
  expect cuts_of(after("m ").0) == spots([(14, 20), (45, 20)])
}

test "x puts paper back" {
  expect cuts_of(after("3 ll 1hx ").0) == spots([(45, 20), (47, 20)])
}

test "+ and - size the tool" { expect cuts_of(after("--+ ").0).size == 4 }

test "a ring leaves an island" { expect after("6 LJJ ").0.survey.islands.size == 1 }

test "so does a long, low ring" {
  expect after("HHHHHHHH6 LLLLLLLLLLJJ ").0.survey.islands.size == 1
}

test "an ornament is chosen, sized, turned and mirrored" {
  expect after("ooo++").1.contains("+- 25 mm  o leaf")
  cells = cuts_of(after("ooorm ").0)
  expect cells.size > 100 and cells.all(cell => cells.has(Spot { ..cell, x: 59 - cell.x }))
  expect cuts_of(after("ooom ").0) != cells
}

test "lace is spaced for the chosen width" {
  lace = "HHHHHHHHKKK8 LLLLLLLLLLJJJJJJ "
  expect cuts_of(after(lace).0).size > 300 and after(lace).0.survey.is_ready
  expect after("]{lace}").0.survey.is_ready and not after("{lace}]").0.survey.is_ready
}

test "the preview shows the card open and closed, and changes nothing" {
  expect after("p").1.contains("Open, and closed") and after("p\t\t").1.contains("Closed, with")
  expect cuts_of(after("p  \r\x1b").0).is_empty() and after("p\x1b").0.mode is :drawing
}

test "the help fits the screen" {
  (_, screen) = after(each("?", "f?"))
  expect keys.help.lines().all(line => screen.contains(line)) and cuts_of(after("? ").0).is_empty()
}

test "the cursor shows over a cut without colors" {
  hole = "4 LJ HK1"
  expect after("{hole}ljl").1.lines()[1..20] != after("{hole}ljll").1.lines()[1..20]
}

test "after any keys, the cursor is on the card, and undo leads back to the start" (seed: u64) {
  start = Design { sheet: Sheet.new(24, 20) }
  var editor = Editor(start, (20, 10)), rng = random.new(seed)
  for _ in 0..60 {
    _ = editor.press(all_keys[rng.below(all_keys.size)])
    expect editor.app.sheet().bounds().has(editor.app.cursor)
  }

  while not editor.app.past.is_empty() { editor.app.undo() }
  expect editor.app.design() == start
}

// It has an island at the left, and a neck at the bottom.
const flawed = "##.####### ##.####### ...####### ######.### ##########"

test "islands and necks are shown in their colors" {
  expect shown(flawed, "") == "ii.####### ii.####### ...####*## ######.### ######!###"
  expect shown(flawed, "s") == "ii.####### ii.####### ...####### ######.### ######!###"
}

test "islands are red, necks amber, the chosen bridge green and the others blue, as the text says" {
  (island, neck, selected, bridge) = (Ink.island, Ink.neck, Ink.selected, Ink.bridge)
  expect island.red / 2 > max(island.green, island.blue)
  expect neck.red > neck.green and neck.green / 2 > neck.blue
  expect selected.green / 2 >= max(selected.red, selected.blue)
  expect bridge.blue > max(bridge.red, bridge.green)
}

test "the verdict is green only for a card that's ready" {
  var editor = Editor(Design { sheet: drawn(each("## ##", flawed)) })
  verdict = editor.press("").runs()[0][0]
  expect verdict.text.contains("READY")
  expect (verdict.style.color == :green) == editor.app.survey.is_ready
}

test "a shape is shown before it's cut, where it will be cut" {
  card = "######## ######## ######## ########"
  expect shown(card, "m4 hk") == "######## #gg##*g# #gg##gg# ########"
  expect after_on(drawn(card), "m4 hk ").0.sheet() == drawn("######## #..##..# #..##..# ########")
}

test "a close-up has a pixel for each cell" {
  var sheet = Sheet.new(200, 100)
  sheet.set(Spot { x: 153, y: 50 }, false)
  expect picture_after(sheet, "z").contains("#*##.#")
    and not picture_after(sheet, "").contains("#*##.#")
}

test "the preview leaves out the islands, open and closed" {
  card = "###### #...## #.#.## #...## ######"
  expect shown(card, "p\t") == "###### #...## #...## #...## ######"
  expect shown(card, "p\t\t") == "### .## .## .## ###"
  expect shown("#### ##.# ####", "p") == "####........## ##.#........-# ####........##"
}
