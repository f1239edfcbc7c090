// The sheet of card, lying open, as a grid of square millimeters that are each paper or cut away.
import ./geometry { Rect, Spot }

pub const max_side = 420
pub type Side = Int where 1 <= it <= max_side

pub type Sheet { pub readonly width: Side, pub readonly height: Side, rows: List<List<Bool>> }
  claim @rows.size == @height and every row in @rows { row.size == @width }

// An uncut sheet.
pub fn Sheet.new(width: Side, height: Side) -> Sheet {
  Sheet { width, height, rows: List.filled(height, List.filled(width, true)) }
}

// A sheet that's all cut away.
pub fn Sheet.empty(width: Side, height: Side) -> Sheet {
  claim result.width == width and result.height == height
  claim every cell: Spot { not result.is_paper(cell) }

  Sheet { width, height, rows: List.filled(height, List.filled(width, false)) }
}

pub fn Sheet.bounds(self) -> Rect { Rect { left: 0, top: 0, right: @width, bottom: @height } }

pub fn Sheet.fits_square(self, side: Int) -> Bool { side <= @width and side <= @height }

// There's no paper beyond the edge.
pub fn Sheet.is_paper(self, spot: Spot) -> Bool { @bounds().has(spot) and @rows[spot.y][spot.x] }

// A shape may hang over the edge, where it changes nothing.
pub fn Sheet.set(edit self, spot: Spot, is_paper: Bool) {
  claim @bounds() == (old self).bounds()
  claim every cell: Spot {
    @is_paper(cell)
      == if cell == spot { is_paper and @bounds().has(cell) } else { (old self).is_paper(cell) }
  }

  if @bounds().has(spot) { @rows[spot.y][spot.x] = is_paper }
}

pub fn Sheet.fill(edit self, block: Rect, is_paper: Bool) {
  claim @bounds() == (old self).bounds()
  claim every cell: Spot {
    @is_paper(cell)
      == if block.has(cell) { is_paper and @bounds().has(cell) } else { (old self).is_paper(cell) }
  }

  for y in block.top..block.bottom {
    for x in block.left..block.right {
      invariant every cell: Spot {
        @is_paper(cell)
          == if block.has(cell) and (cell.y < y or (cell.y == y and cell.x < x)) {
            is_paper and @bounds().has(cell)
          } else {
            (old self).is_paper(cell)
          }
      }

      @set(Spot { x, y }, is_paper)
    }
  }
}

// All of the block is paper.
pub spec fn Sheet.is_whole(self, block: Rect) -> Bool {
  every cell: Spot {
    if block.has(cell) { @is_paper(cell) }
  }
}

pub spec fn Sheet.has_paper_in(self, block: Rect) -> Bool {
  any cell: Spot { block.has(cell) and @is_paper(cell) }
}

pub spec fn Sheet.has_paper(self) -> Bool {
  any cell: Spot { @is_paper(cell) }
}

pub spec fn Sheet.has_all_of(self, other: Sheet) -> Bool {
  every cell: Spot {
    if other.is_paper(cell) { @is_paper(cell) }
  }
}

// This is `before` with the blocks turned into paper, and no other change.
pub spec fn Sheet.is_laid_on(self, before: Sheet, blocks: [Rect]) -> Bool {
  @bounds() == before.bounds() and every cell: Spot {
    @is_paper(cell)
      == (before.is_paper(cell)
        or (@bounds().has(cell) and any block in blocks { block.has(cell) }))
  }
}

pub proof fn same_paper_is_equal(a: Sheet, b: Sheet) {
  require a.bounds() == b.bounds(), a.has_all_of(b), b.has_all_of(a)
  claim a == b
  prove every y in 0..a.height { a.rows[y] == b.rows[y] } by {
    prove every x in 0..a.width { a.rows[y][x] == b.rows[y][x] } by {
      cell = Spot { x, y }
      prove a.is_paper(cell) == a.rows[y][x]
      prove b.is_paper(cell) == b.rows[y][x]
    }
  }
}

// How many of the block's cells aren't paper.
pub fn Sheet.missing_in(self, block: Rect) -> Int {
  claim (result == 0) == @is_whole(block)
  claim result >= 0

  var missing = 0
  for y in block.top..block.bottom {
    for x in block.left..block.right {
      if not @is_paper(Spot { x, y }) { missing += 1 }
    }
  }

  missing
}

// How many square millimeters are cut away.
pub fn Sheet.cut_area(self) -> Int { @rows.sum(row => row.count(is_paper => not is_paper)) }

// A sheet of the same size, with paper only where `is_kept` says.
pub fn Sheet.only(self, is_kept: fn(Spot) -> Bool) -> Sheet {
  claim result.bounds() == @bounds()
  claim every cell: Spot {
    result.is_paper(cell) == (@bounds().has(cell) and is_kept(cell))
  }

  var kept = self
  cells = @bounds().cells()
  for at, cell in cells {
    invariant every done in cells[..at] { kept.is_paper(done) == is_kept(done) }

    kept.set(cell, is_kept(cell))
  }

  kept
}

// The first column of the front. The back is to the left of the fold.
pub fn Sheet.fold(self) -> Int { @width / 2 }

// The cell that this one lies against when the card is closed.
pub fn Sheet.across_fold(self, cell: Spot) -> Spot { Spot { x: @width - 1 - cell.x, y: cell.y } }

// Orders blocks from the top down and then outward from the fold, so that mirror images tie.
pub fn Sheet.mirror_order(self, block: Rect) -> (Int, Int) {
  (block.top, (block.left + block.right - @width).abs())
}

// A line for each row, with # for paper and a dot for what's cut away.
pub fn Sheet.to_lines(self) -> List<Text> {
  @rows.map(row => {
    var line = ""
    for is_paper in row {
      line.push(if is_paper { '#' } else { '.' })
    }

    line
  })
}

// Reads what `to_lines` wrote, or returns none if the lines aren't a sheet.
pub fn Sheet.from_lines(lines: [Text]) -> Sheet? {
  width = try Side.of((try lines.first()).size)
  var sheet = Sheet.new(width, try Side.of(lines.size))
  for y, line in lines {
    if line.size != width { return none }
    for x, mark in line.bytes {
      if mark is not '#' | '.' { return none }
      sheet.set(Spot { x, y }, mark == '#')
    }
  }

  sheet
}
