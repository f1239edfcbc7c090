// What the couple has drawn and chosen, and how that's written in a file.
import json { Json }
import ./necks { Width }
import ./sheet { Sheet, Side, max_side }

const usual_width = 2
const min_side = 20

// `width` is the least width of a neck or a bridge.
pub data Design { sheet: Sheet, width: Width = usual_width }

// The size of the open card. Its width is even, so that the fold falls between two columns.
pub data CardSize { width: Side, height: Side }

fn is_card_size(width: Int, height: Int) -> Bool {
  min_side <= width <= max_side and min_side <= height <= max_side and width % 2 == 0
}

pub const size_rule = "each side must be {min_side} to {max_side} mm, and the width even"

// Reads a size such as 148x104.
pub fn CardSize.parse(text: Str) -> CardSize? {
  (before, after) = text.cut('x')
  (width, height) = (try before.to_int(), try (try after).to_int())
  if is_card_size(width, height) { CardSize { width, height } } else { none }
}

data Saved { bridge_width: Width, rows: List<Text> }

Saved is Json { is_saved = true }

pub data NotACard {}

pub fn Design.to_json(self) -> Text {
  json.pretty(json.encode(Saved { bridge_width: @width, rows: @sheet.to_lines() })) + "\n"
}

pub fn Design.from_json(bytes: [u8]) -> Design {
  saved = json.decode_saved<Saved>(bytes)
  sheet = Sheet.from_lines(saved.rows) else fail NotACard {}
  if not is_card_size(sheet.width, sheet.height) { fail NotACard {} }
  Design { sheet, width: saved.bridge_width }
}
