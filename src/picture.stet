// Paints part of the card on a terminal. Each character shows two square pixels, one above the
// other, and a pixel shows the blend of the cells that it covers.
import extra/tui { Color, Frame, Style }
import ./geometry { Rect, Spot }

// An ink with more weight stays visible when it's blended with its surroundings.
pub table Ink | red: u8 | green: u8 | blue: u8 | weight: Int {
  paper       | 246     | 238       | 220      | 1
  fold        | 205     | 195       | 175      | 1
  slit        | 90      | 45        | 15       | 4
  shadow      | 128     | 112       | 92       | 1
  mat         | 26      | 34        | 52       | 1
  island      | 255     | 90        | 80       | 4
  neck        | 255     | 185       | 30       | 4
  bridge      | 40      | 170       | 200      | 4
  selected    | 60      | 240       | 120      | 12
  frame       | 205     | 195       | 245      | 1
  ghost       | 125     | 95        | 215      | 2
  lit_cursor  | 255     | 130       | 230      | 200
  cursor      | 200     | 30        | 160      | 200
}

pub fn Ink.color(self) -> Color { :rgb(@red, @green, @blue) }

type Pixel { red: u8, green: u8, blue: u8 }

fn Pixel.color(self) -> Color { :rgb(@red, @green, @blue) }
fn Pixel.brightness(self) -> Int { (3 * Int(@red) + 6 * Int(@green) + @blue) / 10 }

// The light pixels are the character's own ink, so that the paper still shows without colors.
fn character(upper: Pixel, lower: Pixel) -> (Str, Style) {
  (is_upper_light, is_lower_light) = (upper.brightness() >= 128, lower.brightness() >= 128)
  if upper == lower {
    (
      if is_upper_light { "█" } else { " " },
      Style { color: upper.color(), background: upper.color() },
    )
  } else if is_lower_light and not is_upper_light {
    ("▄", Style { color: lower.color(), background: upper.color() })
  } else {
    ("▀", Style { color: upper.color(), background: lower.color() })
  }
}

// The size in pixels that shows all of `area`, at up to one pixel for each cell.
fn fitted(area: Rect, width: Int, height: Int) -> (Int, Int) {
  if area.width() <= width and area.height() <= height { return (area.width(), area.height()) }
  if area.width() * height >= area.height() * width {
    (width, area.height() * width / area.width())
  } else {
    (area.width() * height / area.height(), height)
  }
}

// Paints `area` in the middle of the frame, shrunk to fit if it has to be.
pub fn paint(edit frame: Frame, area: Rect, ink_at: fn(Spot) -> Ink) {
  (width, height) = fitted(area, frame.columns, 2 * frame.rows)
  pixels = Rect.at(
    Spot { x: (frame.columns - width) / 2, y: (2 * frame.rows - height) / 2 },
    width,
    height,
  )
  for row in 0..frame.rows {
    for column in 0..frame.columns {
      upper = pixel_at(Spot { x: column, y: 2 * row }, pixels, area, ink_at)
      lower = pixel_at(Spot { x: column, y: 2 * row + 1 }, pixels, area, ink_at)
      (text, style) = character(upper, lower)
      frame.put(column, row, text, style)
    }
  }
}

// The color at `place` on the screen, when `area` of the card is shown in `pixels`.
fn pixel_at(place: Spot, pixels: Rect, area: Rect, ink_at: fn(Spot) -> Ink) -> Pixel {
  if not pixels.has(place) {
    return Pixel { red: Ink.mat.red, green: Ink.mat.green, blue: Ink.mat.blue }
  }

  across = Reach { pixel: place.x - pixels.left, pixels: pixels.width(), cells: area.width() }
  down = Reach { pixel: place.y - pixels.top, pixels: pixels.height(), cells: area.height() }
  var red = 0, green = 0, blue = 0, total = 0
  for y in down.first()..down.end() {
    for x in across.first()..across.end() {
      ink = ink_at(Spot { x: area.left + x, y: area.top + y })
      weight = ink.weight * across.share_of(x) * down.share_of(y)
      red += weight * ink.red
      green += weight * ink.green
      blue += weight * ink.blue
      total += weight
    }
  }

  Pixel { red: u8(red / total), green: u8(green / total), blue: u8(blue / total) }
}

// The cells that one pixel covers along one axis, where `pixels` pixels show `cells` cells.
type Reach { pixel: Int, pixels: Int, cells: Int }

fn Reach.first(self) -> Int { @pixel * @cells / @pixels }
fn Reach.end(self) -> Int { ((@pixel + 1) * @cells).ceil_div(@pixels) }

// A cell that's wholly in the pixel has a share of `pixels`.
fn Reach.share_of(self, cell: Int) -> Int {
  min((cell + 1) * @pixels, (@pixel + 1) * @cells) - max(cell * @pixels, @pixel * @cells)
}

// As much of the card around `focus` as the frame can show at one pixel for each cell.
pub fn close_up(frame: Frame, card: Rect, focus: Spot) -> Rect {
  (width, height) = (min(card.width(), frame.columns), min(card.height(), 2 * frame.rows))
  Rect.at(focus.moved(-width / 2, -height / 2), width, height).slid_into(card)
}
