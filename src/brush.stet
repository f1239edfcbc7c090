// The tool in the user's hand, and the cells that it would change.
import ./design { Design }
import ./geometry { Rect, Spot }
import ./shapes

const max_thickness = 20

// A tool that's dragged is started with one press and finished with another.
pub table Tool | is_dragged: Bool {
  punch        | false
  pen          | true
  line         | true
  box          | true
  oval         | true
  ring         | true
}

pub data Brush {
  tool: Tool = :punch,
  // Where the cursor has been since a drag began. It's empty between drags.
  trail: List<Spot> = [],
  thickness: Int = 1,
  is_mirrored: Bool = false,
  // Puts paper back where it would otherwise cut.
  restores: Bool = false,
}

pub fn Brush.pick(edit self, tool: Tool) {
  @tool = tool
  @trail.clear()
}

// The size that + and - change, if the tool has one.
pub fn Brush.size(self) -> Int? {
  match @tool {
    :punch | :pen | :line | :ring => @thickness
    :box | :oval => none
  }
}

pub fn Brush.resize(edit self, step: Int) {
  match @tool {
    :punch | :pen | :line | :ring => @thickness = (@thickness + step).clamp(1, max_thickness)
    :box | :oval => {}
  }
}

// Some of the cells may be beyond the card's edge.
pub fn Brush.cells(self, design: Design, cursor: Spot) -> List<Spot> {
  start = @trail.first() else cursor
  dragged = Rect.between(start, cursor)
  cells = match @tool {
    :punch | :line => shapes.stroke([start, cursor], @thickness)
    :pen => shapes.stroke(@trail + [cursor], @thickness)
    :box => dragged.cells()
    :oval => shapes.oval(dragged)
    :ring => shapes.ring(dragged, @thickness)
  }

  if @is_mirrored { cells + cells.map(cell => design.sheet.across_fold(cell)) } else { cells }
}

pub fn Brush.apply(self, edit design: Design, cursor: Spot) {
  for cell in @cells(design, cursor) { design.sheet.set(cell, @restores) }
}
