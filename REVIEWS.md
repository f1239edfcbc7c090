# Reviews

## 2027-01-09, after the perforated fold (8feaa48)

### Bugs
Both need something else to change the card's folder while the editor is open, as copying a file in,
restoring a backup or a sync program does. None was found in drawing, bridges, wording or cuts.svg.

1. **A design.json that's replaced while the editor is open is overwritten without a word, even if
   it can't be read.**
   - Input: make a card with `tmp/main other --sample` and `q`. Run `tmp/main card`, press Space, and
     wait a second. In another terminal, `cp other/design.json card/`. In the editor, press `l`,
     Space and `q`.
   - Right answer: the design that was copied in is kept, or the editor says that it has changed.
     Rule 6 says "Our drawing is never lost without a word, and a file that can't be read is never
     overwritten."
   - What it did: design.json has only the two punched holes, and the sample is gone from it. There's
     no message, and the exit code is 0. The same happens if what's copied in is the first half of a
     design.json, which the program refuses at the start.
   - It also happens between two editors. Rename `card` while it's open, run `tmp/main card` again,
     cut a box and quit. The first editor's next cut replaces that new card.
2. **If the saved design is removed or replaced after the last change, quitting loses the drawing
   without a word.**
   - Input: run `tmp/main card`, type `4 LLJJ s` (with its two spaces), and wait a second. In another
     terminal, `rm card/design.json`. In the editor, press `q`.
   - Right answer: the drawing on the screen is saved, or else it's printed and the exit code is 1.
     That's rule 6, and the last rule in NOTES.md.
   - What it did: it exits with 0, prints nothing, and leaves no design.json. Pressing `s` after the
     removal doesn't help, and removing the whole folder is just as quiet. If another design is
     copied in instead, the drawing is lost in the same way, and nothing says that cuts.svg isn't
     that of the design beside it.

### For the owner to decide
NOTES.md or README.md names each of these, so they aren't counted as bugs.

- **Perforation can leave a READY card hanging by 1 mm.** On a new card at 2 mm, cut boxes from 70,0
  to 77,42 and from 70,48 to 77,103, and press `f` and `s`. A 5 mm strand joins the halves, and the
  slit from 44 to 48 cuts 4 mm of it. cuts.svg says "Ready", and nothing warns. That 1 mm is also the
  hinge, so it's likely to tear. This is the second open question in NOTES.md, and matters most.
- **An offcut can be taken for the card.** Cut lines from 0,3 to 144,3 and on to 144,103. The 3 mm
  strip is cut last, after the real card has come loose. The verdict is "1 island", but `b` and `a`
  then tie the strip back on, and the card is READY.
- **An untouched card forgets its size.** After `--size 210x148`, `s` and `q`, opening the folder
  again gives 148 by 104, and `s` replaces cuts.svg at that size.

### What was tried
All of it was in the built program, on a terminal.

- 1,500 random sessions on six sizes of card, with every tool, accented wording, bridges, undo and
  perforation. A separate script checked that cuts.svg cuts each edge of the paper just once, that
  slits keep to the pattern and free nothing, that a ready card is one piece, and that it opens again.
- Each ornament as lace, at six sizes and three widths. Where one copy was ready, so was the lace.
- 420 mm cards with lace, long diagonal strands and rings, bridged at 2 to 10 mm: under 5 s each. A
  `t` line of 150 letters, 199 mm high, took 20 s. A card with 110 wordings opened again.
- Signals, Ctrl-C and a closed terminal just after a cut, and SIGTERM while busy. Nothing was lost.
- A design.json that's empty, cut short or doubled, or has CRLF or a byte order mark. Odd folder
  names, links, a second editor, and no terminal. Each worked or was refused with a reason.
- The screens at 80 by 24. With hundreds of islands and necks on a large card, the top line cuts off
  the cursor's position, as in "at 115,…". It does no other harm.

## 2027-01-09, a second look at the same code (181868a)

### Bugs
No new one was found. The code hasn't changed, so the two above are still open.

### For the owner to decide
Each of these was seen, and none breaks a rule outright. The first matters most.

- **Correcting one wording can put another out of reach, and `d` then removes the wrong one.** Cut
  ROSA and & TON, on two lines, in a frame from 78,10 to 143,94. Cut 12.6.27 in the free paper below
  them, from 80,79 to 142,92. Correct TON to TOM with `e`. With the cursor on the date, at 111,85, `d`
  now removes the names and leaves the date. The date can't be corrected or removed while the names
  stay in that frame. NOTES.md says that the last to be cut is taken, and that a correction counts.
- **Taking a bridge with Enter withdraws its twin.** Type `t`, `O` and Enter, press `+` 14 times, and
  then Space and `b`. The screen says "Bridge 1 of 2". After Enter it says "The card holds together",
  and the second can't be taken. So the middle of the O hangs by one bridge, where `a` gives it two.
- **A refused letter is easy to miss in a name.** Typing `Erdős` after `w` gives ERDS. The message
  about `ő` goes at the next key, so someone who looks up afterward has only the spelling to go by.
- **Quitting doesn't say that the outlines were never saved.** If the first `s` fails, as it did for
  the bridged sample under a limit of 1,000 bytes on a file's size, `q` then exits with 0, prints
  nothing and leaves no cuts.svg. Typed together, `sq` leaves no time to read "Outlines not saved".
- **Backspace does nothing in wording if the terminal sends it as Ctrl-H,** as some are set to do.

### What was tried
All of it was in the built program, on a terminal.

- Taking bridges one at a time, on about 1,500 random cards of 20 to 48 mm, at every width. Each
  ended ready and in one piece, with nothing more cut and no panic.
- 500 cards of close diagonal, zigzag and round slots, to see whether mending one neck makes more
  without end. Each was bridged in under a second.
- Letters and digits, by eye: `t` at six heights from 7 to 16 mm, bridged at two, and wording at
  nine. The preview of the bridged sample, open and closed, matched design.json cell for cell.
- Pastes with CRLF, tabs, ß, ligatures, a lone accent, 149 accents and 200,000 line breaks. A paste of
  1.6 MB while drawing changed nothing.
- Ctrl-Z just after a cut, and then `fg`, `bg`, `kill`, `exit` or a closed terminal. SIGKILL while keys
  were held down. The cut was kept each time.
- A cut typed straight after `s`, and keys after `q`. A design too large to save, which was printed.
  A design.json that links to another card's, a cuts.svg that's a folder, and one card inside another.
- Terminals from 0 by 0 to 600 by 300. On a 420 mm card, a pen stroke of 1,260 moves took 7 s in all,
  and 600 punches, each undone and redone, took 32 s and 138 MB.
