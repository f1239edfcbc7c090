import ./design { Design }
import ./helpers { blotted, blotted_for, drawn, holds_firmly, with_additions }
import ./survey { Survey }

fn bridged(picture: Str, width: Width) -> Text {
  sheet = drawn(picture)
  with_additions(sheet, propose(sheet, width).flat_map(bridge => bridge.blocks))
}

fn mended(take sheet: Sheet, width: Width) -> Sheet {
  for bridge in propose(sheet, width) { bridge.lay(edit sheet) }
  sheet
}

test "a thin strand is widened along one side" {
  expect bridged("##...## ####### ##...##", 2) == "##+++## ####### ##...##"
}

test "pieces that touch at a corner get a full bridge" {
  expect bridged("##.. ##.. ..## ..##", 2) == "##+. ##++ .+## ..##"
}

test "bridges that don't touch are proposed separately" {
  expect propose(drawn("##.####.## ##.####.##"), 2).size == 1
  expect propose(drawn("##.#####.## ##.#####.##"), 2).size == 2
}

test "a ready sheet needs none" { expect propose(drawn("### ###"), 2).is_empty() }

test "all the bridges together make a card that's ready" (seed: u64) {
  set_time_limit(120s)
  width = each(1..=10)
  sheet = each(blotted(seed), blotted_for(seed, width))
  if not sheet.to_lines().any(line => line.has('#')) { return }

  whole = mended(sheet, width)
  expect Survey(Design { sheet: whole, width }).is_ready
  expect holds_firmly(whole, width)
  expect propose(whole, width).is_empty()
  expect sheet.bounds().cells().all(cell => whole.is_paper(cell) or not sheet.is_paper(cell))
}

test "a bridge that's taken alone adds paper, and makes no island" (seed: u64) {
  set_time_limit(120s)
  width = each(1..=10)
  sheet = each(blotted(seed), blotted_for(seed, width))
  for bridge in propose(sheet, width) {
    var alone = copy sheet
    bridge.lay(edit alone)
    expect alone != sheet and pieces.find(alone).all.size <= pieces.find(sheet).all.size
    expect bridge.blocks.all(block => block.width() >= width and block.height() >= width)
  }
}

test "mirrored rings get mirrored bridges" {
  width = each(1, 2, 3, 4)
  half = Rect { left: 5, top: 5, right: 15, bottom: 14 }
  var sheet = Sheet.new(40, 20)
  for ring in [half, half.moved(20, 0)] {
    sheet.fill(ring, false)
    sheet.fill(ring.grown(-2), true)
  }

  lines = mended(sheet, width).to_lines()
  expect lines != sheet.to_lines() and lines.all(line => line.bytes.reversed() == line.bytes)
}

// Filling in every cut would make any card ready, so this checks that the drawing survives.
test "a ring is crossed by two straight bridges of just the chosen width" {
  (width, thickness) = (each(1..=10), each(1, 4, 13))
  island = Rect.at(Spot { x: 24, y: 24 }, 3 * width, 4 * width)
  var sheet = Sheet.new(80, 90)
  sheet.fill(island.grown(thickness), false)
  sheet.fill(island, true)
  added = sheet.missing_in(sheet.bounds()) - mended(sheet, width).missing_in(sheet.bounds())
  expect propose(sheet, width).size == 2
  expect added == 2 * width * thickness
}
