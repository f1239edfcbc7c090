// The tool in the user's hand, and the cells that it would change.
import ./alphabet
import ./design { Design }
import ./geometry { Rect, Spot }
import ./letters_font
import ./ornaments { Ornament }
import ./shapes

const max_thickness = 20

// A tool that's dragged is started with one press and finished with another.
pub table Tool | is_dragged: Bool {
  punch        | false
  pen          | true
  line         | true
  box          | true
  oval         | true
  ring         | true
  ornament     | false
  lace         | true
  letters      | false
}

pub data Brush {
  tool: Tool = :punch,
  // Where the cursor has been since a drag began. It's empty between drags.
  trail: List<Spot> = [],
  thickness: Int = 1,
  ornament: Ornament = :heart,
  quarter_turns: Int = 0,
  ornament_size: Int = 21,
  lace_size: Int = 7,
  text: Text = "",
  letter_height: Int = 12,
  is_mirrored: Bool = false,
  // Puts paper back where it would otherwise cut.
  restores: Bool = false,
}

pub fn Brush.pick(edit self, tool: Tool) {
  @tool = tool
  @trail.clear()
}

// The size that + and - change, if the tool has one.
pub fn Brush.size(self) -> Int? {
  match @tool {
    :punch | :pen | :line | :ring => @thickness
    :ornament => @ornament_size
    :lace => @lace_size
    :letters => @letter_height
    :box | :oval => none
  }
}

pub fn Brush.resize(edit self, step: Int) {
  match @tool {
    :punch | :pen | :line | :ring => @thickness = (@thickness + step).clamp(1, max_thickness)
    :ornament => @ornament_size = stepped_ornament(@ornament_size, step)
    :lace => @lace_size = stepped_ornament(@lace_size, step)
    :letters =>
      @letter_height = (@letter_height + step).clamp(alphabet.min_height, alphabet.max_height)
    :box | :oval => {}
  }
}

// Sizes stay odd, so that an ornament is centered on the cursor.
fn stepped_ornament(size: Int, step: Int) -> Int {
  (size + 2 * step).clamp(ornaments.min_size, ornaments.max_size)
}

pub fn Brush.uses_ornament(self) -> Bool { @tool is :ornament | :lace }

// Takes up the ornament tool first, if that's needed to see the change.
pub fn Brush.next_ornament(edit self) {
  if @uses_ornament() { @ornament = @ornament.next() } else { @pick(:ornament) }
}

pub fn Brush.turn(edit self) {
  if @uses_ornament() { @quarter_turns = (@quarter_turns + 1) % 4 }
}

// Some of the cells may be beyond the card's edge.
pub fn Brush.cells(self, design: Design, cursor: Spot) -> List<Spot> {
  start = @trail.first() else cursor
  dragged = Rect.between(start, cursor)
  cells = match @tool {
    :punch | :line => shapes.stroke([start, cursor], @thickness)
    :pen => shapes.stroke(@trail + [cursor], @thickness)
    :box => dragged.cells()
    :oval => shapes.oval(dragged)
    :ring => shapes.ring(dragged, @thickness)
    :ornament =>
      @ornament.cells(@ornament_size, @quarter_turns).map(cell => cell.moved(cursor.x, cursor.y))
    :lace => ornaments.lace(@ornament.cells(@lace_size, @quarter_turns), dragged, design.width)

    // Letters are never mirrored, since they'd read backward.
    :letters => return letters_font.cells(@text, @letter_height, design.width, cursor)
  }

  if @is_mirrored { cells + cells.map(cell => design.sheet.across_fold(cell)) } else { cells }
}

pub fn Brush.apply(self, edit design: Design, cursor: Spot) {
  // What it cuts is its own from then on, even where wording had cut it first.
  claim every cell in @cells(old design, cursor) {
    if not @restores and (old design).sheet.bounds().has(cell) { design.is_cut_by_shape(cell) }
  }

  cells = @cells(design, cursor)
  for at, cell in cells {
    invariant every done in cells[..at] {
      if not @restores and design.sheet.bounds().has(done) { design.is_cut_by_shape(done) }
    }

    if @restores { design.sheet.set(cell, true) } else { design.cut(cell) }
  }
}
