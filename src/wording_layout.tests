import random
import ./helpers { bands, cut_out, frame_of }

fn set(text: Str, frame: Rect, width: Width = 2) -> (Int, List<Spot>) {
  :fits(height, cells) = fit(text, frame, width) else panic("{text} doesn't fit")
  (height, cells)
}

// The smallest frame for the text at this height.
fn frame_for(text: Str, height: Int, width: Width) -> Rect {
  (lines, scale) = (text.lines().map(line => letters_of(line)), Scale(height, width))
  bounds_of(arranged(lines, scale, frame_of(0, 0, 0, 0)), scale)
}

test "two lines are a third of their height apart, and an odd millimeter goes below" {
  (bottom, rows) =
    each((79, [(10, 39), (50, 79)]), (80, [(10, 39), (50, 79)]), (81, [(11, 40), (51, 80)]))

  (height, cells) = set(each("H\n\nH", "\n  H\n \nH \n"), frame_of(20, 10, 119, bottom))
  expect height == 30 and bands(cells) == rows
}

test "the least height is five times the width, and never under 7 mm" {
  expect fit("HI", frame_of(20, 10, 119, 18), 2) == :needs(15, 10)
  expect set("HI", frame_of(20, 10, 119, 19), 2).0 == 10
  expect set("HI", frame_of(20, 10, 119, 18), 1).0 == 9
  expect fit("HI", frame_of(20, 10, 119, 18), 3) is :needs(_, 15)
  expect fit("HI", frame_of(20, 10, 119, 15), 1) is :needs(_, 7)
}

test "the greatest height is 199 mm" { expect set("H", frame_of(0, 0, 419, 419)).0 == 199 }

test "accents and tails count, and so does the room that a small mark doesn't take" {
  frame = frame_of(0, 0, 199, 29)
  expect set("E", frame).0 == 30 and set(each("É", "Ç", "Q", "E,"), frame).0 < 30
  expect set(".", frame).0 == 183
}

test "accents go over or under their letter, each clear of the last" {
  (text, count, letter) = each(("é", 2, 1), ("ç", 2, 0), ("ą", 2, 0), ("ễ", 3, 2), ("ḉ", 3, 1))
  (height, cells) = set(text, frame_of(0, 0, 99, 59))
  rows = bands(cells)
  expect rows.size == count and rows[letter].1 - rows[letter].0 + 1 == height
}

test "a space parts words, and small letters are capitals" {
  frame = frame_of(0, 0, 99, 19)
  expect Rect.around(set("H  H", frame).1).width() == Rect.around(set("HH", frame).1).width() + 12
  expect set("Strauß", frame) == set("STRAUSS", frame)
}

test "blank text, and what t refuses, can't be set" {
  expect not can_set(each("", " \n ", "A@", "A\tB", "A\r\nB"))
}

test "whatever t takes can be set" {
  for code in 0..0x10000 {
    char = Char.of(u32(code)) else continue
    if alphabet.can_cut("{char}") {
      expect fit("A{char}", frame_of(0, 0, 0, 0), 2) is :needs(_, _)
    }
  }
}

const characters = "ABCDEFGHIJKLMNOPQRSTUVWXYZÆŒØŁ0123456789&+-/.,:·!?'’ÅÇÉÜ"

test "each character is ready, at the least height for each width and at twice that" {
  set_time_limit(120s)
  width = each(1..=10)
  height = each(1, 2) * least_height(width)
  for char in characters.chars {
    (line, scale) = (letters_of("{char}"), Scale(height, width))
    frame = frame_for("{char}", height, width)
    cells = arranged([line], scale, frame).flat_map(stamp => stamp.cells(scale))
    expect (char, cut_out(cells, frame.grown(width), width).is_ready) == (char, true)
  }
}

// One to three short lines, with stray and stacked accents among their characters.
fn any_lines(edit rng: random.Rng) -> List<Text> {
  chars = "{characters}\u{301}\u{308}\u{30a}\u{327}\u{328}ễą   ".char_list()
  List.filled_by(1 + rng.below(3), _ => {
    line = List.filled_by(1 + rng.below(4), _ => "{chars[rng.below(chars.size)]}").join("")
    if line.is_blank() { "I" } else { copy line.trim() }
  })
}

test "any wording is centered in its frame, spaced by a third, and ready" (seed: u64) {
  var rng = random.new(seed)
  lines = any_lines(edit rng)
  (text, width) = (lines.join("\n"), 1 + rng.below(4))
  :needs(least_width, least_down) = fit(text, frame_of(0, 0, 0, 0), width) else return
  corner = Spot { x: rng.below(9), y: rng.below(9) }
  frame = Rect.at(corner, least_width + rng.below(30), least_down + rng.below(30))
  (height, cells) = set(text, frame, width)
  expect height >= least_height(width) and cut_out(cells, frame.grown(width), width).is_ready

  all = Rect.around(cells)
  expect frame.covers(all) and (frame.bottom - all.bottom) - (all.top - frame.top) is 0 | 1

  var top = all.top
  for line in lines {
    bottom = top + frame_for(line, height, width).height()
    cuts = Rect.around(cells.filter(cell => top <= cell.y < bottom + height.ceil_div(3)))
    expect (cuts.top, cuts.bottom) == (top, bottom)
    expect (frame.right - cuts.right) - (cuts.left - frame.left) is 0 | 1
    top = bottom + height.ceil_div(3)
  }

  expect top - height.ceil_div(3) == all.bottom
  for greater in height + 1..=199 {
    needed = frame_for(text, greater, width)
    expect needed.width() > frame.width() or needed.height() > frame.height()
  }
}

test "a frame of the size that's needed is just large enough" (seed: u64, width: Width) {
  var rng = random.new(seed)
  text = "H" + any_lines(edit rng).join("\n")
  :needs(across, down) = fit(text, frame_of(0, 0, 0, 0), width) else panic("an H fits in 1 mm")
  expect Rect.around(set(text, frame_of(1, 1, across, down), width).1)
    == frame_of(1, 1, across, down)
  expect fit(text, frame_of(1, 1, across - 1, 999), width) == :needs(across, down)
  expect fit(text, frame_of(1, 1, 999, down - 1), width) == :needs(across, down)
}
