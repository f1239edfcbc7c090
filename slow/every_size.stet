// Checks every stencil glyph at every size: `stet run slow/every_size.stet`. It takes minutes.
import /src/design { Design }
import /src/geometry { Rect }
import /src/necks { Width, max_width }
import /src/sheet { Sheet }
import /src/wording_font { Glyph, Scale }
import /src/survey { Survey }

// The glyph has no island or neck, and reaches each side of its bounds.
fn is_sound(glyph: Glyph, scale: Scale, width: Width) -> Bool {
  (cells, bounds) = (glyph.cells(scale), glyph.bounds(scale))
  card = bounds.grown(width)
  var sheet = Sheet.new(card.width(), card.height())
  for cell in cells { sheet.set(cell.moved(-card.left, -card.top), false) }
  Rect.around(cells) == bounds and Survey(Design { sheet, width }).is_ready
}

fn faults(char: Char) -> List<Text> {
  glyph = Glyph.of(char) else return []
  var found = List<Text>()
  for height in 7..=199 {
    widest = min(height / 5, max_width)
    for width in 1..=widest {
      // A greater width never hides a neck, so it stands for the lesser ones that cut the same.
      scale = Scale(height, width)
      if width < widest and scale == Scale(height, width + 1) { continue }
      if not is_sound(glyph, scale, width) { found.push("{char} at {height} mm, width {width}") }
    }
  }

  found
}

fn main() -> u8 {
  var checks = List<(Char, List<Text>)>()
  for code in 0..0x3000 {
    if Char.of(u32(code)) is some(char) and Glyph.of(char) is not none { checks.push((char, [])) }
  }

  checks.parallel_each((_, edit check) => check.1 = faults(check.0))
  found = checks.flat_map(check => check.1)
  for fault in found { Console.print(fault) }
  Console.print("{checks.size} glyphs, {found.size} faults")
  if found.is_empty() { 0 } else { 1 }
}
