import graph
import random
import ./editor { after, after_on, corners, cuts_of, diamond, on_usual_card, shown, zoe_wording }
import ./helpers { frame_of, usual_card_without }
import ./pieces
import ./sample
import ./svg

fn ends(found: [Slit]) -> List<(Int, Int)> { found.map(slit => (slit.top, slit.bottom)) }

// Slits of 4 mm that start at `first`, and then every `period`.
fn evenly(count: Size, first: Int, period: Int) -> List<(Int, Int)> {
  List.filled_by(count, n => (first + n * period, first + n * period + 4))
}

fn rows_of(found: [Slit]) -> List<Int> {
  found.flat_map(slit => List.filled_by(slit.bottom - slit.top, n => slit.top + n))
}

// The halves of this card are joined only by strands, which each have a top and a bottom.
fn with_strands(strands: [(Int, Int)]) -> Sheet {
  var sheet = usual_card_without(70, 0, 77, 103)
  for (top, bottom) in strands { sheet.fill(Rect { left: 70, top, right: 78, bottom }, true) }
  sheet
}

// A tall, narrow sheet with many blocks cut from it, so that the fold runs through holes, strands
// and islands.
fn ragged(seed: u64) -> Sheet {
  var rng = random.new(seed)
  var sheet = Sheet.new(8, 20 + rng.below(25))
  for _ in 0..rng.below(40) {
    corner = Spot { x: rng.below(9) - 1, y: rng.below(sheet.height) }
    sheet.fill(Rect.at(corner, 1 + rng.below(4), 1 + rng.below(3)), false)
  }

  sheet
}

// A sheet with a few specks cut from it, so that at any width some slits have room and some don't.
fn specked(seed: u64) -> Sheet {
  var rng = random.new(seed)
  var sheet = Sheet.new(24, 20 + rng.below(60))
  for _ in 0..rng.below(8) {
    sheet.set(Spot { x: rng.below(24), y: rng.below(80) }, false)
  }

  sheet
}

// The paper that comes off the cutter with `start`, if these rows are slit.
fn piece_with(sheet: Sheet, slit_rows: [Int], start: Spot) -> Set<Spot> {
  graph.reachable([start], cell => cell.neighbors().filter(next => {
    sheet.is_paper(next)
      and not (next.x != cell.x and next.x + cell.x == sheet.width - 1 and slit_rows.has(cell.y))
  }))
}

// A slow model, which walks down the fold.
fn modeled_rows(sheet: Sheet, width: Width) -> List<Int> {
  stretch = if width > 4 { width } else { 4 }
  (lines, fold) = (sheet.to_lines(), sheet.width / 2)
  if fold < width { return [] }

  var rows = List<Int>(), top = stretch
  while sheet.height - (top + 4) >= stretch {
    for y in top..top + 4 {
      near = lines[y - width..y + 1 + width]
      if near.all(line => not line[fold - width..fold + width].has('.')) { rows.push(y) }
    }

    top += 4 + stretch
  }

  rows
}

fn cuts_file(typed: Str) -> Text { svg.document(on_usual_card(typed).0.survey.value) }

// The pattern

test "4 mm is left whole and 4 mm is slit, down to a whole stretch from the bottom" {
  expect ends(slits(Sheet.new(148, each(104, 100)), each(1, 2, 4))) == evenly(12, 4, 8)
  expect ends(slits(Sheet.new(148, 99), 2)) == evenly(11, 4, 8)
  expect ends(slits(Sheet.new(20, 20), 2)) == [(4, 8), (12, 16)]
}

test "a width over 4 mm lengthens the stretches, and may leave no room for a slit" {
  expect ends(slits(Sheet.new(148, 104), 6)) == evenly(9, 6, 10)
  expect ends(slits(Sheet.new(20, 24), 10)) == [(10, 14)]
    and ends(slits(Sheet.new(20, 23), 10)).is_empty()
}

// The distance from other cuts

test "slits stop the chosen width short of a hole" {
  expect ends(slits(usual_card_without(70, 30, 77, 53), 2)) == evenly(3, 4, 8) + evenly(5, 60, 8)
  expect ends(slits(usual_card_without(73, 5, 74, 6), 2)) == evenly(11, 12, 8)
  expect ends(slits(usual_card_without(73, 8, 74, 11), 1)) == [(4, 7), (13, 16)] + evenly(10, 20, 8)
}

test "a hole's edge on the fold isn't cut again, from either side" {
  sheet = each(usual_card_without(74, 12, 80, 15), usual_card_without(67, 12, 73, 15))
  expect ends(slits(sheet, 2)) == [(4, 8)] + evenly(10, 20, 8)
}

test "a slit needs the chosen width of paper on each side" {
  without_second = [(4, 8)] + evenly(10, 20, 8)
  near = each(usual_card_without(75, 13, 80, 14), usual_card_without(67, 12, 72, 15))
  expect ends(slits(near, 2)) == without_second

  further = each(usual_card_without(76, 13, 80, 14), usual_card_without(67, 13, 71, 14))
  expect ends(slits(further, 2)) == evenly(12, 4, 8) and ends(slits(further, 3)) == without_second
}

test "a slit needs paper at its corners too" {
  expect ends(slits(usual_card_without(75, 17, 75, 17), 2))
    == [(4, 8), (12, 15)] + evenly(10, 20, 8)
}

test "a strand of 4 mm or less has no room for a slit at a width of 2" {
  expect ends(slits(with_strands([(5, 7)]), 2)).is_empty()
  expect ends(slits(with_strands([(4, 8), (44, 46), (93, 96)]), 2)).is_empty()
  expect ends(slits(with_strands([(4, 8), (44, 46), (94, 98)]), 2)).is_empty()
}

test "a wider strand is slit only where the chosen width is left above and below" {
  expect ends(slits(with_strands([(4, 8), (44, 46), (90, 98)]), 2)) == [(92, 96)]
}

test "a narrow tab across the fold is left whole, and the rest of the fold is slit" {
  var sheet = usual_card_without(70, 10, 85, 17)
  sheet.fill(frame_of(70, 13, 80, 14), true)
  expect ends(slits(sheet, 2)) == [(4, 8)] + evenly(10, 20, 8)
}

test "a strand that joins the halves keeps the chosen width on each side of its slit" {
  (app, _) = on_usual_card("4{corners(70, 0, 77, 42)} {corners(70, 48, 77, 103)} f")
  expect app.survey.is_ready and ends(app.survey.slits) == [(45, 46)]
}

test "slits stop short of a ring across the fold, and leave its bridges whole" {
  (app, _) = on_usual_card("6{corners(60, 31, 87, 58)} baf")
  expect app.survey.is_ready
  expect ends(app.survey.slits)
    == evenly(3, 4, 8) + [(28, 29)] + evenly(3, 36, 8) + [(61, 64)] + evenly(4, 68, 8)
}

test "the sample keeps all of its slits" {
  (app, _) = after_on(sample.invitation().sheet, "baf")
  expect app.survey.is_ready and ends(app.survey.slits) == evenly(12, 4, 8)
}

test "a bridge of the chosen width across the fold is left whole" {
  var sheet = Sheet.new(40, 20)
  sheet.fill(frame_of(19, 0, 20, 19), false)
  sheet.fill(frame_of(19, 5, 20, 5), true)
  (app, _) = after_on(sheet, "fba")
  expect app.survey.is_ready and app.survey.slits.is_empty()
}

// On random sheets

test "the slits match a slow model, and none could be joined to the next" (
  seed: u64,
  width: Width,
) {
  sheet = each(ragged(seed), specked(seed))
  found = slits(sheet, width)
  expect rows_of(found) == modeled_rows(sheet, width)
  for at in 1..found.size { expect found[at - 1].bottom < found[at].top }
}

test "every piece comes off the cutter as it would with no slits" (seed: u64, width: Width) {
  sheet = each(ragged(seed), specked(seed))
  rows = rows_of(slits(sheet, width))
  for piece in pieces.find(sheet).all {
    expect piece_with(sheet, rows, piece.first) == piece_with(sheet, [], piece.first)
  }
}

// In the editor

test "perforation starts off, and f turns it on or off as one step to undo" {
  (typed, is_on) = each(
    ("", false),
    ("f", true),
    ("ff", false),
    ("fu", false),
    ("fuU", true),
    ("ffu", true),
    ("bf", true),
  )
  (app, screen) = after(typed)
  expect app.design().is_perforated == is_on and screen.contains("perforated") == is_on
}

test "the sample isn't perforated" { expect not sample.invitation().is_perforated }

test "f works only while drawing, and keeps a shape in hand" {
  expect not after(each("t", "w", "wI\t", "p", "?", "{diamond}b", "{diamond}s") + "f").0
    .design().is_perforated
  expect cuts_of(after("4 lfj ").0) == cuts_of(after("4 lj ").0)
}

test "every screen says perforated, and nothing is cut short at 80 by 24" {
  (sheet, typed) = (sample.invitation().sheet, each("", "t", "w", "wI\t ", "p", "?", "b", "s"))
  (_, screen) = after_on(sheet, "f{typed}")
  expect screen.contains("perforated") and not screen.contains("…")
  expect screen.lines()[0] == after_on(sheet, typed).1.lines()[0]
}

test "slits are shown where they fall, even on an island, and keep clear of a neck" {
  whole = "###### ###### ###### ######"
  expect shown("{whole} {whole} {whole}", "fK")
    == "###### ####*# ###### ###### ##||## ##||## ##||## ##||## {whole}"
  expect shown("{whole} ...... .####. .####. .####. .####. ...... {whole}", "[fJ")
    .contains(".iiii. .i||i. .i||i. .iiii.")
  expect shown("{whole} ##..## ###### ##..## ###### {whole}", "fK")
    .contains("##..## ##!!## ##..## ######")
}

test "the slits follow the design and the width, whenever f was pressed" {
  (change, slits, one_of_them) = each(
    ("]]]]", 9, "M74 86 L74 90"),
    ("4{corners(70, 30, 77, 53)} ", 8, "M74 60 L74 64"),
    ("4{corners(74, 12, 80, 15)} ", 11, "M74 20 L74 24"),
  )

  file = cuts_file("f{change}")
  expect file == cuts_file("{change}f") and file.contains(one_of_them)
  expect file.count("<path") - file.count(" Z") == slits
}

test "perforation leaves the outlines as they are, and undoing it gives the first file again" {
  (plain, slit) = (cuts_file(zoe_wording), cuts_file("{zoe_wording}f"))
  expect slit.lines()[3..15] == cuts_file("f").lines()[3..15]
  expect slit.lines()[15..] == plain.lines()[3..]
  expect cuts_file("{zoe_wording}fu") == plain
}
