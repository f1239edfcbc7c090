# Notes

## Rules that must always hold
1. A card that's marked ready comes off the cutter as one piece of paper, perforated or not.
2. Paper that touches only at a corner never counts as connected.
3. No proposed bridge is narrower than the width that we chose.
4. Taking all of the proposed bridges, with `a` or one at a time in any order, gives the same ready
   card, and fills the share of the cuts that was shown.
5. The outlines cut exactly what we drew. Nothing is cut twice, or after an outline that surrounds
   it, and the outer edge is the last cut.
6. Our drawing is never lost without a word. A file that can't be read, or a design that something
   else put in the folder, is never overwritten. The two exceptions are under "Limits" in README.md:
   a file that's copied in during a write, and a terminal that's closed while the design can't be saved.
7. Taking bridges never cuts paper away, however many times we press Enter or Space.
8. Wording never cuts outside its frame. If the frame and a border of the chosen width around it are
   all paper, it adds no island and no neck.
9. Removing or correcting wording never changes anything else that we drew, even after we quit and
   come back. The new letters of a correction cut through bridges, and paper that was put back, like
   any later cut.
10. Every slit lies on the fold, and never comes closer than the chosen width to any other cut.
11. Turning perforation on or off never changes what we drew. With it off, cuts.svg has no trace of it.

## Other rules
These are the ones that neither SPEC.md nor README.md gives.

### Drawing
- Cuts may reach the edge, which then follows them.
- A pen is up to 20 mm wide, and a letter or an ornament up to 199 mm high.
- Lace and the letters of `t` are spaced for the chosen width at the time that they're cut.

### Islands and necks
- Of pieces that tie to be the card, it's the one that starts last in reading order.
- A neck is where two cuts, or a cut and the edge, are too close for an upright square of the chosen
  width to pass between them. So a diagonal strand has to be somewhat wider than a straight one.
- A point of thin paper isn't a neck if it's attached in one place, has no hole, and fits in a square
  of twice the width, unless it's a neck at some lesser width.
- An island's own necks are counted only once it's joined to the card, though the proposed bridges
  already mend them.

### Bridges
- A bridge has a twin on the far side of its island if one of the same length fits there.
- Bridges that touch are proposed as one. Once taken, they're ordinary paper, and can be cut again.
- Each Enter is a step to undo, and chooses the next bridge, or the first after the last.
- In the share that's filled, a square millimeter counts once, and only if it's cut now. Whatever has
  been trimmed off the edge is cut area too.
- The warning about the share says so in words, and points to `[` unless the width is 1 mm.
- When `b`, a taken bridge or a new width among the bridges leaves none to propose, Enter and Space do
  nothing until another key is pressed, and the screen says so in place of the tool's settings. That
  key does at once what it does while drawing. A resize, a paste or a key with Ctrl doesn't count.

### Letters, from `t` or `w`
- They're never mirrored, and a second accent above a letter goes over the first.
- While a `t` line in hand would lose any part off the edge, the screen says "Runs off the card".

### Wording
- Line breaks don't count toward its 150 characters, and a paste keeps them. Empty lines, and spaces
  at a line's ends, are kept in its text but take no room.
- Its lines share the greatest height at which every cut is inside the frame. The least is five times
  the chosen width, and never under 7 mm.
- From one line's lowest cut to the next one's highest is a third of the height, rounded up. Each
  line's cuts are centered across the frame, and the whole down it. An odd millimeter of paper goes
  to the right, or below.
- Each enclosed middle is held by a tie of at least the chosen width, and at least a tenth of the
  height, rounded down. No tie breaks the upright of B, D, P or R, or the bar of A. Accents stand
  clear of their letters, even a cedilla.
- It always cuts, even while `x` is on, and it isn't cut again when the width changes.
- `w` and `e` give up a shape that's been started. While a frame is being marked, only moving, Space,
  Enter, Backspace, Esc, `z`, `[`, `]` and `q` work. Esc doesn't take back a new width, or a move.
- A shape that's cut inside a letter outlasts the wording, so it's a step to undo, though nothing is
  seen to change.
- A correction removes the old wording and then cuts the new for today's width, so it's then the last
  to be cut. One that changes nothing at all isn't a step to undo.

### Perforation
- It starts off, and `f` works only while drawing, even partway through a shape.
- The pattern starts at the top of the sheet with a whole stretch. No slit ends less than one stretch
  from the sheet's bottom.
- The paper that a slit needs around it includes the corners, and may be an island's.
- Slits follow the design and the width as they are now, whether or not the card is ready. They play
  no part in the verdict, the bridges or the preview.
- While it's on, the drawing shows the slits in place of the fold's dashes.

### Saving
- design.json has the chosen width and the perforation, as well as the drawing.
- The fold isn't in cuts.svg, since a cutter might cut along it. Each slit is an open path of its own,
  from the top down.
- Outlines that aren't ready are saved after a `y`, and the file then says that they aren't ready.
- One editor at a time may have a card open. If another folder takes the name of ours, we save there,
  but not while another editor has it open. A folder that has gone isn't made again.
- design.json counts as changed if it holds anything but the bytes that this editor last read or wrote.
- An untouched new card writes no design.json and prints nothing, unless a design.json has appeared.
  Then it's printed like any design that can't be saved.
