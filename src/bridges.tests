import ./design { Design }
import ./helpers { blotted, can_slide_everywhere, drawn, with_additions }
import ./survey { Survey }

fn bridged(picture: Str, width: Width) -> Text {
  sheet = drawn(picture)
  with_additions(sheet, propose(sheet, width).flat_map(bridge => bridge.blocks))
}

fn mended(take sheet: Sheet, width: Width) -> Sheet {
  for bridge in propose(sheet, width) { bridge.lay(edit sheet) }
  sheet
}

test "a thin strand is widened along one side" {
  expect bridged("##...## ####### ##...##", 2) == "##+++## ####### ##...##"
}

test "pieces that touch at a corner get a full bridge" {
  expect bridged("##.. ##.. ..## ..##", 2) == "##+. ##++ .+## ..##"
}

test "bridges that don't touch are proposed separately" {
  expect propose(drawn("##.####.## ##.####.##"), 2).size == 1
  expect propose(drawn("##.#####.## ##.#####.##"), 2).size == 2
}

test "a ready sheet needs none" { expect propose(drawn("### ###"), 2).is_empty() }

type SmallWidth = Int where 1 <= it <= 5

test "all the bridges together make a card that's ready" (seed: u64, width: SmallWidth) {
  sheet = blotted(seed)
  if not sheet.to_lines().any(line => line.has('#')) { return }

  whole = mended(sheet, width)
  expect Survey(Design { sheet: whole, width }).is_ready
  expect can_slide_everywhere(whole, width)
  expect sheet.bounds().cells().all(cell => whole.is_paper(cell) or not sheet.is_paper(cell))
}

test "a bridge that's taken alone adds paper, and makes no island" (seed: u64, width: SmallWidth) {
  sheet = blotted(seed)
  for bridge in propose(sheet, width) {
    var alone = copy sheet
    bridge.lay(edit alone)
    expect alone != sheet and pieces.find(alone).all.size <= pieces.find(sheet).all.size
    expect bridge.blocks.all(block => block.width() >= width and block.height() >= width)
  }
}

test "mirrored rings get mirrored bridges" {
  width = each(1, 2, 3, 4)
  half = Rect { left: 5, top: 5, right: 15, bottom: 14 }
  var sheet = Sheet.new(40, 20)
  for ring in [half, half.moved(20, 0)] {
    sheet.fill(ring, false)
    sheet.fill(ring.grown(-2), true)
  }

  lines = mended(sheet, width).to_lines()
  expect lines != sheet.to_lines() and lines.all(line => line.bytes.reversed() == line.bytes)
}
