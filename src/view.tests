// What the screen shows of any card. A subject's own screens are tested with that subject.
import ./design { Design }
import ./editor { Editor, after, after_on, cuts_of, diamond, picture_after, shown }
import ./helpers { drawn }

// It has an island at the left, and a neck at the bottom.
const flawed = "##.####### ##.####### ...####### ######.### ##########"

// The verdict

test "the verdict follows each change" {
  expect after("").1.contains(" READY ") and not after("").1.contains("NOT")
  expect after(diamond).1.contains("NOT READY: 1 island")
  expect after(" ll ").1.contains("NOT READY: 1 thin neck")
  expect not after(" ll [").1.contains("NOT")
}

test "the middle of an O that hangs by 1 mm is ready only at a width of 1" {
  (hanging, width) = ("to\r x3 KK ", each(1..=10))
  (app, _) = after("{hanging}[" + "]".repeat(width - 1))
  expect app.survey.islands.is_empty() and app.survey.is_ready == (width == 1)
}

test "the verdict is green only for a card that's ready" {
  var editor = Editor(Design { sheet: drawn(each("## ##", flawed)) })
  verdict = editor.press("").runs()[0][0]
  expect verdict.text.contains("READY")
  expect (verdict.style.color == :green) == editor.app.survey.is_ready
}

// The colors

test "islands and necks are shown in their colors" {
  expect shown(flawed, "") == "ii.####### ii.####### ...####*## ######.### ######!###"
  expect shown(flawed, "s") == "ii.####### ii.####### ...####### ######.### ######!###"
}

test "islands are red, necks amber, the chosen bridge green and the others blue, as the text says" {
  (island, neck, selected, bridge) = (Ink.island, Ink.neck, Ink.selected, Ink.bridge)
  expect island.red / 2 > max(island.green, island.blue)
  expect neck.red > neck.green and neck.green / 2 > neck.blue
  expect selected.green / 2 >= max(selected.red, selected.blue)
  expect bridge.blue > max(bridge.red, bridge.green)
}

test "a shape is shown before it's cut, where it will be cut" {
  card = "######## ######## ######## ########"
  expect shown(card, "m4 hk") == "######## #gg##*g# #gg##gg# ########"
  expect after_on(drawn(card), "m4 hk ").0.sheet() == drawn("######## #..##..# #..##..# ########")
}

test "the cursor shows over a cut without colors" {
  hole = "4 LJ HK1"
  expect after("{hole}ljl").1.lines()[1..20] != after("{hole}ljll").1.lines()[1..20]
}

// The size of the screen

test "a screen of any size can be drawn" (columns: u8, rows: u8, is_close_up: Bool) {
  var editor = Editor(Design { sheet: Sheet.new(60, 40) }, (Int(columns), Int(rows) / 4))
  editor.app.is_close_up = is_close_up
  _ = editor.press("")
}

test "a close-up has a pixel for each cell" {
  var sheet = Sheet.new(200, 100)
  sheet.set(Spot { x: 153, y: 50 }, false)
  expect picture_after(sheet, "z").contains("#*##.#")
    and not picture_after(sheet, "").contains("#*##.#")
}

test "the help fits the screen" {
  (_, screen) = after(each("?", "f?"))
  expect keys.help.lines().all(line => screen.contains(line)) and cuts_of(after("? ").0).is_empty()
}
