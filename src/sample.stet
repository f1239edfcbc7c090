// A card to start from, drawn with the same tools that the user has. It has no bridges yet.
import ./brush { Brush }
import ./design { Design }
import ./geometry { Spot }
import ./sheet { Sheet }

pub fn invitation() -> Design {
  var design = Design { sheet: Sheet.new(148, 104) }
  for (top, bottom) in [(3, 17), (86, 100)] {
    corner = Spot { x: 78, y: top }
    lace = Brush {
      tool: :lace,
      ornament: :diamond,
      lace_size: 5,
      trail: [corner],
      is_mirrored: true,
    }

    lace.apply(edit design, Spot { x: 143, y: bottom })
  }

  flower = Brush { tool: :ornament, ornament: :flower, ornament_size: 19, is_mirrored: true }
  for x in [88, 134] { flower.apply(edit design, Spot { x, y: 52 }) }

  for (text, y) in [("ROSA", 30), ("&", 52), ("TOM", 74)] {
    Brush { tool: :letters, text, letter_height: 16 }.apply(edit design, Spot { x: 111, y })
  }

  rings = Brush { tool: :ornament, ornament: :rings, ornament_size: 29 }
  Brush { tool: :letters, text: "12·6·27" }.apply(edit design, Spot { x: 37, y: 29 })
  Brush { tool: :ornament, ornament_size: 19 }.apply(edit design, Spot { x: 36, y: 52 })
  rings.apply(edit design, Spot { x: 36, y: 73 })
  design
}
