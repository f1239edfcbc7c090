import ./helpers { blotted, can_slide_everywhere, drawn }

// The picture, with ! on each cell of a neck.
fn marked(picture: Str, width: Width) -> Text {
  sheet = drawn(picture)
  thin = Set.of(find_gaps(sheet, width).flat_map(gap => gap.paper()))
  var text = ""
  for cell in sheet.bounds().cells() {
    if cell.x == 0 and cell.y > 0 { text.push(' ') }
    text.push(if thin.has(cell) { '!' } else if sheet.is_paper(cell) { '#' } else { '.' })
  }

  text
}

test "paper of exactly the width isn't a neck, and less is" {
  dumbbell = "###..### ######## ########"
  expect marked(dumbbell, 2) == dumbbell
  expect marked(dumbbell, 3) == "###..### ###!!### ###!!###"
}

test "a strand between two holes is a neck, though it holds nothing up" {
  expect marked("####### ####### ##.#.## ####### #######", 2)
    == "####### ####### ##.!.## ####### #######"
}

test "so is a strand between a hole and the edge" {
  expect marked("##### ##.## ##### #####", 2) == "##!## ##.## ##### #####"
}

test "two squares that overlap at a corner are pinched" {
  expect marked("##. ### .##", 2) == "!!. !!! .!!"
}

test "a short point isn't a neck, and a long whisker is" {
  expect marked("##.... ###### ##....", 2) == "##.... ###### ##...."
  expect marked("##..... ####### ##.....", 2) == "##..... ##!!!!! ##....."
}

test "a tiny loop isn't a point" {
  expect marked("### #.# ###", 2).contains("!")
  expect marked("##.... ###### ##.#.# ##.###", 2).contains("!")
}

test "two points that hold a corner together are a neck" {
  expect marked("###... ###... ####.. ..#### ...### ...###", 3).contains("!")
}

test "at a width of 1, nothing is too thin" (seed: u64) {
  expect find_gaps(blotted(seed), 1).is_empty()
}

type SmallWidth = Int where 1 <= it <= 4

test "in one piece with no necks, a square of the width slides everywhere" (
  seed: u64,
  width: SmallWidth,
) {
  // Random cuts nearly always leave a neck, so they're taken back one by one until there's none.
  var sheet = blotted(seed)
  for cell in sheet.bounds().cells() {
    if sheet.is_paper(cell) { continue }
    if pieces.find(sheet).all.size == 1 and find_gaps(sheet, width).is_empty() { break }
    sheet.set(cell, true)
  }

  expect can_slide_everywhere(sheet, width)
}

test "a mirrored sheet has mirrored necks" (seed: u64, width: SmallWidth) {
  sheet = blotted(seed)
  flipped = sheet.only(cell => sheet.is_paper(Spot { x: 17 - cell.x, y: cell.y }))
  expect Set.of(
    find_gaps(sheet, width).flat_map(gap => gap.paper()).map(cell => (17 - cell.x, cell.y))
  ) == Set.of(find_gaps(flipped, width).flat_map(gap => gap.paper()).map(cell => (cell.x, cell.y)))
}
