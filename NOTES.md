# Notes

## Open questions
- The spec doesn't say whether a design that isn't ready may be cut. Here it may, after a question,
  since a couple may be happy to lose the middle of an O. The file then says that it isn't ready.
- The spec doesn't say whether a thin neck stops a design from being ready. Here it does.

## Rules that must always hold
1. A card that's marked ready comes off the cutter as one piece of paper.
2. Paper that touches only at a corner never counts as connected.
3. No proposed bridge is narrower than the width that we chose.
4. Taking all of the proposed bridges makes the card ready, and never cuts anything more away.
5. The outlines cut exactly what we drew. Nothing is cut after an outline that surrounds it, and the
   outer edge is the last cut.
6. Our drawing is never lost without a word, and a file that can't be read is never overwritten.
