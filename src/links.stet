// Chooses short strips of paper that join all of a sheet's pieces into one.
part proofs/links

import graph { UnionFind }
import ./geometry { Rect, Spot }
import ./joins { is_joined, is_one_piece, share_a_side }
import ./necks { Width }
import ./pieces { Pieces }
import ./sheet { Sheet, same_paper_is_equal }

// A way to join two pieces, which are given by their numbers. A straight one has
// one block, and a `lane` that names its row or column. One that turns a corner has two blocks.
type Link { between: (Size, Size), blocks: List<Rect>, cost: Int, lane: (Spot, (Int, Int))? = none }

// The block is at least `width` across both ways, and none of it hangs over the card's edge.
pub spec fn is_full_width(block: Rect, card: Rect, width: Width) -> Bool {
  block.right - block.left >= width
    and block.bottom - block.top >= width
    and card.left <= block.left
    and block.right <= card.right
    and card.top <= block.top
    and block.bottom <= card.bottom
}

spec fn are_full_width(links: [Link], card: Rect, width: Width) -> Bool {
  every link in links {
    every block in link.blocks { is_full_width(block, card, width) }
  }
}

// Takes the cheapest links that join something new, which makes a minimum spanning tree. If a
// link has a twin straight across the piece, that's taken too. Otherwise the middle of an O would
// swing on a hinge, and the letter would read as a U.
pub fn choose(sheet: Sheet, width: Width) -> List<Rect> {
  require sheet.fits_square(width)
  claim every block in result { is_full_width(block, sheet.bounds(), width) }
  claim sheet.has_paper() or result.is_empty()

  // With all of them laid, the paper is one piece.
  claim every mended: Sheet {
    if sheet.has_paper() and mended.is_laid_on(sheet, result) { is_one_piece(mended) }
  }

  found = pieces.find(sheet)
  if found.all.size <= 1 {
    prove every mended: Sheet {
      if sheet.has_paper() and mended.is_laid_on(sheet, []) { is_one_piece(mended) }
    } by {
      same_paper_is_equal(mended, sheet)
    }

    return []
  }

  nearest = nearest_paper(sheet)
  var links = straight_links(sheet, found, width) + bent_links(sheet, found, nearest, width)
  links.sort_by(link => link.rank(sheet, found))
  var joined = UnionFind.new(), blocks = List<Rect>()
  var taken = Set<((Size, Size), Int, (Spot, (Int, Int))?)>()
  proof pieces_stay_joined(sheet, found, joined)
  prove crosses_every_border(links, found, nearest)
  for link in links {
    invariant every block in blocks {
      is_full_width(block, sheet.bounds(), width) and sheet.has_paper_in(block)
    }

    invariant joins_what_is_merged(blocks, sheet, found, joined)

    spec earlier = joined
    spec earlier_blocks = blocks
    twin_key = (link.between, link.cost, link.lane)
    if joined.union(link.between.0, link.between.1) or taken.has(twin_key) {
      blocks.extend(link.blocks)
      if link.lane is not none { taken.add(twin_key) }
      proof link_is_laid(sheet, found, link, earlier_blocks, blocks, earlier, joined)
    }
  }

  prove every mended: Sheet {
    if mended.is_laid_on(sheet, blocks) { is_one_piece(mended) }
  } by {
    leaves_one_piece(sheet, found, nearest, links, joined, blocks, mended)
  }

  blocks
}

// Among links of one cost, the best points at the middle of the smaller piece, as on a stencil.
// Left and right never break a tie, so that a mirrored ornament gets mirrored bridges.
fn Link.rank(self, sheet: Sheet, found: Pieces) -> (Int, Int, (Int, Int), Int) {
  (one, other) = (found.all[@between.0].bounds, found.all[@between.1].bounds)
  held = if one.span() <= other.span() { one } else { other }
  bounds = @blocks[0].union(@blocks[@blocks.size - 1])
  off_center = min(
    (bounds.left + bounds.right - held.left - held.right).abs(),
    (bounds.top + bounds.bottom - held.top - held.bottom).abs(),
  )
  (@cost, off_center, sheet.mirror_order(bounds), bounds.width())
}

// Slides a square down each column and along each row. Wherever it leaves one piece and next lies
// wholly on another, its track is a link.
fn straight_links(sheet: Sheet, found: Pieces, width: Width) -> List<Link> {
  proved require found.are_of(sheet)
  claim are_full_width(result, sheet.bounds(), width)
  claim are_sound(result, sheet, found)

  var links = List<Link>()
  for x in 0..=sheet.width - width {
    links.extend(links_along(sheet, found, width, Spot { x, y: 0 }, (0, 1)))
  }

  for y in 0..=sheet.height - width {
    links.extend(links_along(sheet, found, width, Spot { x: 0, y }, (1, 0)))
  }

  links
}

fn links_along(
  sheet: Sheet,
  found: Pieces,
  width: Width,
  start: Spot,
  step: (Int, Int),
) -> List<Link> {
  proved require found.are_of(sheet)
  claim are_full_width(result, sheet.bounds(), width)
  claim are_sound(result, sheet, found)

  var links = List<Link>()
  var square = Rect.at(start, width, width)
  var last_footing: (Rect, Size)? = none
  while sheet.bounds().covers(square) {
    invariant square.right - square.left == width and square.bottom - square.top == width
    invariant if last_footing is some((footing, number)) {
      is_full_width(footing, sheet.bounds(), width) and touches(footing, found, number)
    }

    if sheet.missing_in(square) == 0 {
      number = found.numbers[square.center()]
      if last_footing is some((footing, earlier)) and earlier != number {
        track = footing.union(square)
        links.push(Link {
          between: (min(earlier, number), max(earlier, number)),
          lane: (start, step),
          blocks: [track],
          cost: track.span() - 3 * width,
        })
      }

      last_footing = (square, number)
    }

    square = square.moved(step.0, step.1)
  }

  links
}

// Links each piece to those around it where they come closest. These reach the pieces that are too
// small to stand a square on, or have nothing in line with them. They cost extra, for their looks.
fn bent_links(sheet: Sheet, found: Pieces, nearest: Map<Spot, Spot>, width: Width) -> List<Link> {
  proved require found.are_of(sheet)
  claim are_full_width(result, sheet.bounds(), width)
  claim are_sound(result, sheet, found)
  claim crosses_every_border(result, found, nearest)

  var links = List<Link>()
  for cell, from in nearest {
    invariant are_sound(links, sheet, found)

    spec earlier = links
    beside = [cell.moved(1, 0), cell.moved(0, 1)]
    for side, next in beside {
      invariant are_sound(links, sheet, found) and earlier.is_prefix_of(links)
      invariant every i in 0..side { is_crossed(links, found, nearest, cell, beside[i]) }

      to = nearest.get(next) else continue
      between = (found.numbers[from], found.numbers[to])
      if between.0 == between.1 { continue }

      corner = if from.y < to.y { Spot { x: from.x, y: to.y } } else { Spot { x: to.x, y: from.y } }
      bend = square_over(sheet, corner, width)
      links.push(Link {
        between,
        blocks: [
          square_over(sheet, from, width).union(bend),
          bend.union(square_over(sheet, to, width)),
        ],
        cost: Rect.between(from, to).span() + 2 * width,
      })
    }
  }

  links
}

// For each cell of the sheet, the closest one that's paper.
fn nearest_paper(sheet: Sheet) -> Map<Spot, Spot> {
  claim if sheet.has_paper() { covers_with_paper(result, sheet) }

  var reached = sheet.bounds().cells().filter(cell => sheet.is_paper(cell))
  reached.sort_by(cell => sheet.mirror_order(Rect.at(cell, 1, 1)))
  var nearest = Map.of(reached, cell => (cell, cell)), at = 0
  while reached.get(at) is some(cell) {
    invariant 0 <= at <= reached.size
    invariant has_grown_from_paper(nearest, reached, sheet)
    invariant every i in 0..at { has_all_beside(nearest, sheet, reached[i]) }

    at += 1
    neighbors = cell.neighbors()
    for side, next in neighbors {
      invariant every i in 0..at - 1 { has_all_beside(nearest, sheet, reached[i]) }
      invariant every i in 0..side {
        if sheet.bounds().has(neighbors[i]) { nearest.has(neighbors[i]) }
      }

      if sheet.bounds().has(next) and not nearest.has(next) {
        nearest[next] = nearest[cell]
        reached.push(next)
      }
    }
  }

  prove every start: Spot {
    every cell: Spot {
      if sheet.is_paper(start) and sheet.bounds().has(cell) { nearest.has(cell) }
    }
  } by {
    joins.spreads_over(sheet.bounds(), start, cell, spot => nearest.has(spot))
  }

  nearest
}

// The square on the sheet that's most nearly centered on the cell. An even one leans to the fold.
fn square_over(sheet: Sheet, cell: Spot, width: Width) -> Rect {
  claim is_full_width(result, sheet.bounds(), width)
  claim if sheet.bounds().has(cell) { result.has(cell) }

  to_the_left = if cell.x < sheet.fold() { (width - 1) / 2 } else { width / 2 }
  Rect.at(cell.moved(-to_the_left, -width / 2), width, width).slid_into(sheet.bounds())
}
