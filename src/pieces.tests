import ./helpers { blotted, drawn }

fn count(picture: Str) -> Int { find(drawn(picture)).all.size }

test "the middle of an O is a piece of its own" {
  expect count("##### #...# #.#.# #...# #####") == 2
  expect count("##### #.#.# #.#.# #...# #####") == 1
}

test "touching at a corner isn't connected" {
  expect count("#. .#") == 2 and count(".# #.") == 2 and count("#.# .#. #.#") == 5
  expect count("##### ##.## #.#.# ##.## #####") == 2
}

test "the end of one row isn't next to the start of another" { expect count("..# #..") == 2 }

test "a sheet that's all cut away has no card" { expect find(drawn(".. ..")).card() is none }

test "a thin frame is the card, even around a heavier island" {
  var sheet = Sheet.new(20, 20)
  for cell in Rect { left: 1, top: 1, right: 19, bottom: 19 }.cells() {
    sheet.set(cell, Rect { left: 2, top: 2, right: 18, bottom: 18 }.has(cell))
  }

  found = find(sheet)
  expect found.card() == 0
  expect found.all[1].bounds == Rect { left: 2, top: 2, right: 18, bottom: 18 }
}

// Gives each cell of paper its own number, and spreads the lowest across sides until none changes.
fn model(sheet: Sheet) -> Map<(Int, Int), Int> {
  var lowest = Map<(Int, Int), Int>()
  for y, line in sheet.to_lines() {
    for x, mark in line.bytes {
      if mark == '#' { lowest[(x, y)] = lowest.size }
    }
  }

  loop {
    before = lowest
    for (x, y), own in before {
      beside = [(x - 1, y), (x + 1, y), (x, y - 1), (x, y + 1)].filter_map(key => lowest.get(key))
      lowest[(x, y)] = min(own, beside.min() else own)
    }

    if lowest == before { return lowest }
  }
}

test "the pieces are those of a slow model" (seed: u64) {
  sheet = blotted(seed)
  (found, lowest) = (find(sheet), model(sheet))
  in_order = Set.of(lowest.values()).keys()
  expect found.all.size == in_order.size and found.numbers.size == lowest.size
  for (x, y), number in lowest { expect in_order[found.numbers[Spot { x, y }]] == number }
}
