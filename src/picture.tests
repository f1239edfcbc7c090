import ./helpers { drawn }

fn painted(picture: Str, columns: Int, rows: Int) -> List<Text> {
  sheet = drawn(picture)
  var frame = Frame.new((columns, rows))
  paint(edit frame, sheet.bounds(), spot => if sheet.is_paper(spot) { :paper } else { :mat })
  frame.text().lines().map(line => copy line.trim_end())
}

test "a character shows two cells, and a small card is centered" {
  expect painted("##.. #.#.", 6, 1) == [" █▀▄"]
}

test "a large card is shrunk to fit" {
  expect painted("####.. ####.. ##..## ##..##", 3, 1) == ["█▀▄"]
}

test "a close-up follows the focus as far as the card's edge" {
  (frame, card) = (Frame.new((10, 4)), Rect.at(Spot { x: 0, y: 0 }, 40, 30))
  expect close_up(frame, card, Spot { x: 20, y: 10 }) == Rect.at(Spot { x: 15, y: 6 }, 10, 8)
  expect close_up(frame, card, Spot { x: 39, y: 0 }) == Rect.at(Spot { x: 30, y: 0 }, 10, 8)
}

test "a cell that straddles two pixels is shared between them" {
  (pixels, area) = (Rect.at(Spot { x: 0, y: 0 }, 2, 1), Rect.at(Spot { x: 0, y: 0 }, 3, 1))
  place = Spot { x: each(0, 1), y: 0 }
  pixel = pixel_at(place, pixels, area, spot => if spot.x == 1 { :mat } else { :paper })
  expect pixel.red == (2 * Int(Ink.paper.red) + Ink.mat.red) / 3
}

test "one cell of an island or a neck still colors a pixel that blends four" {
  (pixels, area) = (Rect.at(Spot { x: 0, y: 0 }, 1, 1), Rect.at(Spot { x: 0, y: 0 }, 2, 2))
  (fault, first) = (each(Ink.island, Ink.neck), Spot { x: 0, y: 0 })
  pixel = pixel_at(first, pixels, area, spot => if spot == first { fault } else { :paper })
  expect 2 * Int(pixel.blue) < Int(fault.blue) + Ink.paper.blue
}
