// The keys that belong to no tool. Bridges, letters, wording, perforation and the preview have
// their keys' tests beside their own.
import random
import ./design { Design }
import ./editor { Editor, after, all_keys, cuts_of, diamond, everything }
import ./geometry { Spot }
import ./helpers { spots }
import ./sheet { Sheet }

test "the cursor moves by 1 or 5, and stops at the edge" {
  expect after("").1.contains("at 45,20")
  expect after("hj\x1b[A\x1b[A").1.contains("at 44,19")
  expect after("H\x1b[1;2B").1.contains("at 40,25")
  expect after("LLLLKKKKK").1.contains("at 59,0")
}

test "n visits each island and neck in turn" {
  both = "{diamond}JJ ll "
  expect after("{both}n").0.cursor == Spot { x: 45, y: 20 }
  expect after("{both}n").1.contains("Island 1 of 1: this piece, 1×1 mm, would drop out.")
  expect after("{both}nn").0.cursor == Spot { x: 45, y: 30 }
  expect after("{both}nnn").1.contains("Island 1 of 1")
  expect after("n").1.contains("There are no islands or necks.")
}

test "n reaches the second neck, and starts again after a change" {
  necks = " ll JJ hh "
  expect after("{necks}nn").0.cursor == Spot { x: 46, y: 30 }
  expect after("{necks}nKK n").1.contains("Neck 1 of 2")
}

test "the width stays in its range" {
  expect after("[[").1.contains("from 1 to 10 mm") and after("[[").0.design().width == 1
  expect after("]".repeat(12)).0.design().width == 10
}

test "changes are undone and redone, and a cut that changes nothing isn't one" {
  expect cuts_of(after(" l  u").0) == spots([(45, 20)])
  expect cuts_of(after(" l uuU").0) == spots([(45, 20)])
  expect cuts_of(after(" ul U").0) == spots([(46, 20)])
  expect cuts_of(after(" l uuUUu").0) == spots([(45, 20)])
  expect after("]u").0.design().width == 2
  expect after("u").1.contains("nothing to undo")
}

test "after any keys, the cursor is on the card, and undo leads back to the start" (seed: u64) {
  start = Design { sheet: Sheet.new(24, 20) }
  var editor = Editor(start, (20, 10)), rng = random.new(seed)
  for _ in 0..60 {
    _ = editor.press(all_keys[rng.below(all_keys.size)])
    expect editor.app.sheet().bounds().has(editor.app.cursor)
  }

  while not editor.app.past.is_empty() { editor.app.undo() }
  expect editor.app.design() == start
}

test "outlines that aren't ready are saved only after y" {
  expect after(" s").0.wants_cuts_saved

  // There's an island or a neck, and s is pressed while drawing or in the preview.
  asked = each(diamond, " ll ") + each("s", "ps")
  expect not after(asked).0.wants_cuts_saved and after(asked).1.contains("anyway")
  expect not after("{asked}ny").0.wants_cuts_saved
  expect after("{asked}y").0.wants_cuts_saved
}

test "a card with no paper isn't ready, and has nothing to bridge or to cut" {
  expect after(everything).1.contains("NOT READY: no paper left")
  expect after("{everything}b").1.contains("There's no paper to hold.")
  expect after("{everything}s").1.contains("There's no paper left to cut.")
  expect not after("{everything}sy").0.wants_cuts_saved
}
