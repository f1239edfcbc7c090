# Notes

## Rules that must always hold
1. A card that's marked ready comes off the cutter as one piece of paper, perforated or not.
2. Paper that touches only at a corner never counts as connected.
3. No proposed bridge is narrower than the width that we chose.
4. Taking all of the proposed bridges makes the card ready, and never cuts anything more away.
   Taking them one at a time, in any order, gives the same card as `a`.
5. The outlines cut exactly what we drew. Nothing is cut after an outline that surrounds it, and the
   outer edge is the last cut.
6. Our drawing is never lost without a word. A file that can't be read, or a design that something
   else put in the folder, is never overwritten. README.md gives the limits: when a change is
   noticed, and a terminal that's closed while the design can't be saved. No second file is written.
7. Pressing Enter or Space to take bridges never cuts paper away, however many times we press.
8. The share of the cuts that's shown is the share that `a` then fills.
9. Wording never cuts outside its frame. If the frame and a border of the chosen width around it are
   all paper, it adds no island and no neck.
10. Removing or correcting wording never changes anything else that we drew, even after we quit and
    come back. The new letters of a correction cut through bridges, and paper that was put back, like
    any later cut.
11. Every slit lies on the fold, and nothing is cut twice. A slit never comes closer than the chosen
    width to any other cut.
12. Turning perforation on or off never changes what we drew. With it off, cuts.svg has no trace of it.

## Other rules
- A card is 20 to 420 mm each way, and its width is even. Its size is saved and fixed at its first
  change, so an untouched card needs `--size` again.
- The least width is 1 to 10 mm, and is saved with the design.
- Cuts may reach the edge, which then follows them.
- The card is the piece whose width plus height is the greatest, or if they tie, the one that starts
  last in reading order. Every other piece is an island. The outer edge that's cut last is the
  card's. That holds even if it's an offcut, since no rule can tell one from a frame.
- A thin neck stops a design from being ready.
- A design that isn't ready may be saved after a `y`. The file then says that it isn't ready.
- A neck is where two cuts, or a cut and the edge, are too close for an upright square of the chosen
  width to pass between them. So a diagonal strand has to be somewhat wider than a straight one.
- A point of thin paper isn't a neck if it's attached in one place, has no hole, and fits in a square
  of twice the width. But whatever is a neck at one width is a neck at every greater width.
- An island's own necks are counted only once it's joined to the card, though the proposed bridges
  already mend them.
- A bridge has a twin on the far side of its island if one of the same length fits there.
- Bridges that touch are offered as one. Once taken, they're ordinary paper, and can be cut again.
- When one is taken, the others stay on offer as they were, even if the card is now ready. The next
  is chosen, or the first after the last. Each is a step to undo, and Esc leaves the rest untaken.
  Only `b` from drawing, or a new width, proposes afresh.
- While bridges are on offer, the screen says what share of the cut area `a` would turn into paper,
  rounded up to a whole percent. A square millimeter counts once, and only if it's cut now. Whatever
  has been trimmed off the edge is cut area too.
- A share of 20% or more is a warning, which says so in words, and points to `[` unless the width is
  1 mm. It asks nothing and stops nothing.
- When `b`, a taken bridge or a new width among the bridges leaves none to offer, Enter and Space do
  nothing until another key is pressed, and the screen says so in place of the tool's settings. That
  key does at once what it does while drawing. A resize, a paste or a key with Ctrl doesn't count.
- Letters are Latin capitals, with common accents, digits and some punctuation. Other characters are
  refused. A second accent above a letter goes over the first. Letters are never mirrored.
- A line has up to 150 characters, a pen is up to 20 mm, and a letter or an ornament up to 199 mm.
- Letters and lace are spaced for the least width at the time that they're cut.
- While a `t` line in hand would lose any part off the edge, the screen says "Runs off the card".
- Wording has up to 150 of the characters that `t` takes, not counting its line breaks. Empty lines,
  and spaces at a line's ends, are kept in its text but take no room. A paste keeps its line breaks.
- Its lines share the greatest height, up to 199 mm, at which every cut is inside the frame. The
  least is five times the chosen width, and never under 7 mm.
- From one line's lowest cut to the next one's highest is a third of the height, rounded up. Each
  line's cuts are centered across the frame, and the whole down it. An odd millimeter of paper goes
  to the right, or below.
- Each enclosed middle in wording is held by a tie of at least the chosen width. No tie breaks the
  upright of B, D, P or R, or the bar of A. Accents stand clear of their letters, even a cedilla.
- From 20 mm up, a tie is at least a tenth of the height, rounded down, even at a lesser width.
- Wording is never mirrored, never puts paper back, and stays as it was cut when the width changes.
- `w` and `e` give up a shape that's been started. While a frame is being marked, only moving, Space,
  Enter, Backspace, Esc, `z`, `[`, `]` and `q` work. Esc doesn't take back a new width, or a move.
- When `d` or `e` chooses the last to be cut among frames of one area, a correction counts as cut.
- Removing wording leaves the card as if it had never been cut, and all else had been done the same.
  So a shape that's cut inside a letter is a step to undo, though nothing is seen to change.
- A correction removes the old wording and then cuts the new like any other, for today's width. One
  that changes nothing at all isn't a step to undo.
- The preview leaves out the islands.
- The outlines follow the millimeter grid exactly, with no smoothing and no allowance for the blade.
- The fold isn't in cuts.svg, since a cutter might cut along it. Only its slits are, when it's
  perforated. Each is an open path of its own, and they come before the outlines, from the top down.
- From the top of the sheet, 4 mm is left whole, the next 4 mm is slit, and so on. At a width over
  4 mm, each whole stretch is that long. No slit ends less than one stretch from the sheet's bottom.
- A millimeter of that pattern is cut only where there's paper for the chosen width all around it,
  corners included. This holds for islands, and for a card that isn't ready, too.
- Slits follow the design and the width as they are now. They don't change the verdict, the bridges
  or the preview.
- Perforation starts off, and `f` works only while drawing. A shape that's been started stays in hand.
- While it's on, the drawing shows the slits in place of the fold's dashes.
- cuts.svg changes only when `s` is pressed. Quitting says so if it's behind the design.
- Undo goes back to the start of the run, and no further.
- One editor at a time may have a card open. If another folder takes the name of ours, we save there,
  but not while another editor has it open. A folder that has gone isn't made again.
- While design.json holds anything but the bytes that this editor last read or wrote, neither it nor
  cuts.svg is saved, and drawing goes on. Saving starts again if it's put back or removed.
- A change, `s` and quitting are each an attempt to save the design. One that fails is shown on the
  screen, and tried again until it works. A design.json that has gone is written at the next attempt.
- If the design can't be saved at the end, it's printed, and the exit code is 1. That goes for an
  untouched new card too, if a design.json has appeared. Otherwise that card writes and prints nothing.
