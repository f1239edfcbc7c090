import graph
import random
import ./design { Design }
import ./helpers { blotted, blotted_for, drawn, holds_firmly, picture_of }
import ./survey { Survey }

// The picture, with ! on each cell of a neck.
fn marked(picture: Str, width: Width) -> Text {
  sheet = drawn(picture)
  thin = Set.of(find_gaps(sheet, width).flat_map(gap => gap.paper()))
  picture_of(sheet.bounds(), cell => {
    if thin.has(cell) { '!' } else if sheet.is_paper(cell) { '#' } else { '.' }
  })
}

test "paper of exactly the width isn't a neck, and less is" {
  dumbbell = "###..### ######## ########"
  expect marked(dumbbell, 2) == dumbbell
  expect marked(dumbbell, 3) == "###..### ###!!### ###!!###"
}

test "a strand between two holes is a neck, though it holds nothing up" {
  expect marked("####### ####### ##.#.## ####### #######", 2)
    == "####### ####### ##.!.## ####### #######"
}

test "so is a strand between a hole and the edge" {
  expect marked("##### ##.## ##### #####", 2) == "##!## ##.## ##### #####"
}

test "two squares that overlap at a corner are pinched" {
  expect marked("##. ### .##", 2) == "!!. !!! .!!"
}

test "a short point isn't a neck, and a long whisker is" {
  expect marked("##.... ###### ##....", 2) == "##.... ###### ##...."
  expect marked("##..... ####### ##.....", 2) == "##..... ##!!!!! ##....."
}

test "a tiny loop isn't a point" {
  expect marked("### #.# ###", 2).contains("!")
  expect marked("##.... ###### ##.#.# ##.###", 2).contains("!")
}

test "two points that hold a corner together are a neck" {
  expect marked("###... ###... ####.. ..#### ...### ...###", 3).contains("!")
}

test "at a width of 1, nothing is too thin" (seed: u64) {
  expect find_gaps(blotted(seed), 1).is_empty()
}

test "in one piece with no necks, any square up to the width slides everywhere" (
  seed: u64,
  width: Width,
) {
  // Random cuts nearly always leave a neck, so they're taken back one by one until there's none.
  var sheet = blotted(seed)
  for cell in sheet.bounds().cells() {
    if sheet.is_paper(cell) { continue }
    if pieces.find(sheet).all.size == 1 and find_gaps(sheet, width).is_empty() { break }
    sheet.set(cell, true)
  }

  expect holds_firmly(sheet, width)
}

test "a mirrored sheet has mirrored necks" (seed: u64, width: Width) {
  sheet = each(blotted(seed), blotted_for(seed, width))
  flipped = sheet.only(cell => sheet.is_paper(Spot { x: sheet.width - 1 - cell.x, y: cell.y }))
  expect Set.of(
    find_gaps(sheet, width)
      .flat_map(gap => gap.paper())
      .map(cell => (sheet.width - 1 - cell.x, cell.y))
  ) == Set.of(find_gaps(flipped, width).flat_map(gap => gap.paper()).map(cell => (cell.x, cell.y)))
}

test "at every width, two pinholes make a neck just when a square can't pass between them" {
  width = each(2..=10)
  (apart, aside) = (each(width, width + 1), each(0, width, -width))
  first = Spot { x: 2 * width, y: 2 * width }
  var sheet = Sheet.new(4 * width + 2, 4 * width + 2)
  sheet.set(first, false)
  sheet.set(
    if each(false, true) { first.moved(apart, aside) } else { first.moved(aside, apart) },
    false,
  )
  expect find_gaps(sheet, width).is_empty() == (apart > width)
}

test "at every width, a whisker is a neck once it's longer than twice the width" {
  width = each(2..=10)
  length = each(2 * width, 2 * width + 1)
  var sheet = Sheet.empty(3 * width + 1, 3 * width + 1)
  corner = Spot { x: 0, y: 0 }
  sheet.fill(Rect.at(corner, width, width), true)
  (long, short) = (width + length, width - 1)
  sheet.fill(
    if each(false, true) { Rect.at(corner, long, short) } else { Rect.at(corner, short, long) },
    true,
  )
  expect find_gaps(sheet, width).is_empty() == (length == 2 * width)
}

test "a thin strand that holds nothing up is found, whatever is around it" (seed: u64) {
  width = each(2..=10)
  var sheet = blotted_for(seed, width), rng = random.new(seed)

  // Two slits, with a frame of sturdy paper around them.
  (long, short) = (1 + rng.below(width), 1 + rng.below(width - 1))
  corner = Spot { x: width + 1 + rng.below(3), y: width + 1 + rng.below(3) }
  (strand, slits) = if rng.below(2) == 0 {
    (Rect.at(corner, long, short), Rect.at(corner.moved(0, -1), long, short + 2))
  } else {
    (Rect.at(corner, short, long), Rect.at(corner.moved(-1, 0), short + 2, long))
  }

  sheet.fill(slits.grown(width), true)
  sheet.fill(slits, false)
  sheet.fill(strand, true)
  thin = Set.of(find_gaps(sheet, width).flat_map(gap => gap.paper()))
  expect strand.cells().all(cell => thin.has(cell))
}

test "paper of any size that hangs by less than the width has a neck" (seed: u64) {
  width = each(2..=10)
  var sheet = Sheet.empty(4 * width, 3 * width), rng = random.new(seed)
  stalk = Rect.at(Spot { x: width, y: width }, 1 + rng.below(width), 1 + rng.below(width - 1))
  least = stalk.height() + 1
  head = Rect.at(
    Spot { x: stalk.right, y: stalk.top - rng.below(2) },
    least + rng.below(width),
    least + rng.below(width),
  )
  for block in [Rect { ..sheet.bounds(), right: width }, stalk, head] { sheet.fill(block, true) }

  thin = Set.of(find_gaps(sheet, width).flat_map(gap => gap.paper()))
  expect stalk.cells().all(cell => thin.has(cell))
}

test "cuts that keep the width from each other and the edge make no neck" (seed: u64) {
  width = each(1..=10)
  var sheet = Sheet.new(5 * width + 4, 4 * width + 4), rng = random.new(seed)
  for _ in 0..60 {
    corner = Spot { x: rng.below(sheet.width), y: rng.below(sheet.height) }
    hole = Rect.at(corner, 1 + rng.below(width), 1 + rng.below(width))
    if sheet.missing_in(hole.grown(width)) == 0 { sheet.fill(hole, false) }
  }

  expect find_gaps(sheet, width).is_empty()
}

// A model of the rules in NOTES.md, which floods where the code counts, and tries every two cuts.

fn regions(cells: Set<Spot>, steps: [(Int, Int)]) -> List<Set<Spot>> {
  var found = List<Set<Spot>>()
  for start in cells {
    if found.any(region => region.has(start)) { continue }
    found.push(graph.reachable([start], cell => {
      steps.map(((dx, dy)) => cell.moved(dx, dy)).filter(next => cells.has(next))
    }))
  }

  found
}

const sides = [(1, 0), (-1, 0), (0, 1), (0, -1)]
const sides_and_corners = [(1, 0), (-1, 0), (0, 1), (0, -1), (1, 1), (1, -1), (-1, 1), (-1, -1)]

// Paper is joined across sides, so the air passes at corners too.
fn pieces_and_openings(paper: Set<Spot>, area: Rect) -> (Int, Int) {
  (inside, air) = (area.cells().filter(cell => paper.has(cell)), area.grown(1).cells())
  (
    regions(Set.of(inside), sides).size,
    regions(Set.of(air).difference(Set.of(inside)), sides_and_corners).size,
  )
}

// The paper that a square of the width can stand on.
fn sturdy_in_model(paper: Set<Spot>, width: Width) -> Set<Spot> {
  var sturdy = Set<Spot>()
  for corner in paper {
    square = Rect.at(corner, width, width).cells()
    if square.all(cell => paper.has(cell)) { sturdy.extend(square) }
  }

  sturdy
}

// Paper that's attached in one place and has no hole changes neither the pieces nor the openings.
fn is_point_in_model(patch: Set<Spot>, sturdy: Set<Spot>, width: Width) -> Bool {
  var bounds = Rect.at(patch.keys()[0], 1, 1)
  for cell in patch { bounds = bounds.union(Rect.at(cell, 1, 1)) }
  bounds.width() <= 2 * width
    and bounds.height() <= 2 * width
    and pieces_and_openings(sturdy, bounds.grown(1))
      == pieces_and_openings(sturdy.union(patch), bounds.grown(1))
}

fn necks_in_model(card: Sheet, width: Width) -> Set<Spot> {
  paper = Set.of(card.bounds().cells().filter(cell => card.is_paper(cell)))
  sturdy = sturdy_in_model(paper, width)
  var kept = copy sturdy
  for patch in regions(paper.difference(sturdy), sides) {
    if not is_point_in_model(patch, sturdy, width) { kept.add_all(patch) }
  }

  shores = card.bounds().grown(1).cells().filter(cell => {
    not kept.has(cell) and sides.any(((dx, dy)) => kept.has(cell.moved(dx, dy)))
  })

  var thin = Set<Spot>()
  for at, one in shores {
    for other in shores[..at] {
      apart = max((one.x - other.x).abs(), (one.y - other.y).abs())
      if apart < 2 or apart > width { continue }
      between = Rect.between(one, other).cells().filter(cell => cell != one and cell != other)
      if between.all(cell => kept.has(cell)) { thin.extend(between) }
    }
  }

  thin
}

test "the necks that are shown are those of a slow model, at every width" (seed: u64) {
  width = each(1..=10)
  found = Survey(Design { sheet: blotted_for(seed, width), width })
  shown = Set.of(found.card.bounds().cells().filter(cell => found.thin.is_paper(cell)))
  var expected = Set<Spot>()
  for side in 1..=width { expected.add_all(necks_in_model(found.card, side)) }
  expect shown == expected
  expect found.necks.size == regions(shown, sides).size

  // Whatever the rule says, paper that hangs by a thread has to be shown.
  expect not shown.is_empty() or holds_firmly(found.card, width)
}
