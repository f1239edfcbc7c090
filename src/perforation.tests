import graph
import random
import ./geometry { Rect }
import ./helpers { frame_of, usual_card_without }
import ./pieces

fn ends(sheet: Sheet, width: Width = 2) -> List<(Int, Int)> {
  slits(sheet, width).map(slit => (slit.top, slit.bottom))
}

// Slits of 4 mm that start at `first`, and then every `period`.
fn evenly(count: Size, first: Int, period: Int) -> List<(Int, Int)> {
  List.filled_by(count, n => (first + n * period, first + n * period + 4))
}

test "4 mm is left whole and 4 mm is slit, down to a whole stretch from the bottom" {
  expect ends(Sheet.new(148, each(104, 100)), each(1, 2, 4)) == evenly(12, 4, 8)
  expect ends(Sheet.new(148, 99)) == evenly(11, 4, 8)
  expect ends(Sheet.new(20, 20)) == [(4, 8), (12, 16)]
}

test "a width over 4 mm lengthens the stretches, and may leave no room for a slit" {
  expect ends(Sheet.new(148, 104), 6) == evenly(9, 6, 10)
  expect ends(Sheet.new(20, 24), 10) == [(10, 14)] and ends(Sheet.new(20, 23), 10).is_empty()
}

test "slits stop the chosen width short of a hole" {
  expect ends(usual_card_without(70, 30, 77, 53)) == evenly(3, 4, 8) + evenly(5, 60, 8)
  expect ends(usual_card_without(73, 5, 74, 6)) == evenly(11, 12, 8)
  expect ends(usual_card_without(73, 8, 74, 11), 1) == [(4, 7), (13, 16)] + evenly(10, 20, 8)
}

test "a hole's edge on the fold isn't cut again, from either side" {
  expect ends(each(usual_card_without(74, 12, 80, 15), usual_card_without(67, 12, 73, 15)))
    == [(4, 8)] + evenly(10, 20, 8)
}

test "a slit needs the chosen width of paper on each side" {
  without_second = [(4, 8)] + evenly(10, 20, 8)
  expect ends(each(usual_card_without(75, 13, 80, 14), usual_card_without(67, 12, 72, 15)))
    == without_second

  further = each(usual_card_without(76, 13, 80, 14), usual_card_without(67, 13, 71, 14))
  expect ends(further, 2) == evenly(12, 4, 8) and ends(further, 3) == without_second
}

test "a slit needs paper at its corners too" {
  expect ends(usual_card_without(75, 17, 75, 17)) == [(4, 8), (12, 15)] + evenly(10, 20, 8)
}

// The halves of this card are joined only by strands, which each have a top and a bottom.
fn with_strands(strands: [(Int, Int)]) -> Sheet {
  var sheet = usual_card_without(70, 0, 77, 103)
  for (top, bottom) in strands { sheet.fill(Rect { left: 70, top, right: 78, bottom }, true) }
  sheet
}

test "slits that would cut the card in two are left out, even if none would alone" {
  expect ends(with_strands([(5, 7)])).is_empty()
  expect ends(with_strands([(4, 8), (44, 46), (93, 96)])).is_empty()
}

test "a strand isn't slit through, even if another holds the halves together" {
  expect ends(with_strands([(4, 8), (44, 46), (94, 98)])).is_empty()
  expect ends(with_strands([(4, 8), (44, 46), (90, 98)])) == [(92, 96)]
}

test "a tab that hangs across the fold stays on, and the rest of the fold is slit" {
  var sheet = usual_card_without(70, 10, 85, 17)
  sheet.fill(frame_of(70, 13, 80, 14), true)
  expect ends(sheet) == [(4, 8)] + evenly(10, 20, 8)
}

// A tall, narrow sheet, with so many blocks cut from it that the slits often meet both ends of a
// strand.
fn ragged(seed: u64) -> Sheet {
  var rng = random.new(seed)
  var sheet = Sheet.new(8, 20 + rng.below(25))
  for _ in 0..rng.below(40) {
    corner = Spot { x: rng.below(9) - 1, y: rng.below(sheet.height) }
    sheet.fill(Rect.at(corner, 1 + rng.below(4), 1 + rng.below(3)), false)
  }

  sheet
}

// A sheet with a few specks cut from it, so that at any width some slits have room and some don't.
fn specked(seed: u64) -> Sheet {
  var rng = random.new(seed)
  var sheet = Sheet.new(24, 20 + rng.below(60))
  for _ in 0..rng.below(8) {
    sheet.set(Spot { x: rng.below(24), y: rng.below(80) }, false)
  }

  sheet
}

// The paper that comes off the cutter with `start`, if these rows are slit.
fn piece_with(sheet: Sheet, slit_rows: [Int], start: Spot) -> Set<Spot> {
  graph.reachable([start], cell => cell.neighbors().filter(next => {
    sheet.is_paper(next)
      and not (next.x != cell.x and next.x + cell.x == sheet.width - 1 and slit_rows.has(cell.y))
  }))
}

// A slow model, which walks down the fold.
fn modeled_rows(sheet: Sheet, width: Width) -> List<Int> {
  stretch = if width > 4 { width } else { 4 }
  (lines, fold) = (sheet.to_lines(), sheet.width / 2)
  if fold < width { return [] }

  var rows = List<Int>(), top = stretch
  while sheet.height - (top + 4) >= stretch {
    for y in top..top + 4 {
      near = lines[y - width..y + 1 + width]
      if near.all(line => not line[fold - width..fold + width].has('.')) { rows.push(y) }
    }

    top += 4 + stretch
  }

  rows
}

fn rows_of(found: [Slit]) -> List<Int> {
  found.flat_map(slit => List.filled_by(slit.bottom - slit.top, n => slit.top + n))
}

test "the slits match a slow model, and none could be joined to the next" (
  seed: u64,
  width: Width,
) {
  sheet = each(ragged(seed), specked(seed))
  found = slits(sheet, width)
  expect rows_of(found) == modeled_rows(sheet, width)
  for at in 1..found.size { expect found[at - 1].bottom < found[at].top }
}

test "every piece comes off the cutter as it would with no slits" (seed: u64, width: Width) {
  sheet = each(ragged(seed), specked(seed))
  rows = rows_of(slits(sheet, width))
  for piece in pieces.find(sheet).all {
    expect piece_with(sheet, rows, piece.first) == piece_with(sheet, [], piece.first)
  }
}
