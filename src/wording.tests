// Wording in the editor: w, e and d.
import ./design { Design }
import ./app { App }
import ./editor {
  after, after_on, corners, cut_area, cuts_of, on_usual_card, reopened, shown, to, zoe_letters,
  zoe_wording,
}
import ./helpers { bands, frame_of }

const june = "w12 JUNE\t{corners(14, 40, 133, 63)} "

// Typing it

test "Backspace erases a character or a line break, and every other key is a letter" {
  expect after("wqu\rb\x7f\x7fd?").1.contains("Wording: qud?_")
  expect after("w\x7fa@").1.contains("no stamp") and after("w\x7fa@").1.contains("Wording: a_")
  expect after("w1\x1b[200~ Zoë\r\nA\rB\nC\x1b[201~").1.contains("Wording: 1 Zoë↵A↵B↵C_")
}

test "Tab doesn't end the typing while there's nothing to cut" {
  (app, screen) = after("w" + each("", " \r ", "a\x7f") + "\t")
  expect app.mode is :typing_wording(_) and screen.contains("There's nothing to cut.")
}

test "wording has up to 150 characters besides its line breaks, and they're all shown" {
  full = "w" + each("%", "%\r", "\r\r\r%").replace("%", "é").repeat(149) + "8"
  expect after(full).1.contains("8_") and after(full).1.contains("esc give up")
  expect after(full).1.count("é") == 149 or full.contains("\r\r")
  expect after("{full}9").1.contains("up to 150") and after("{full}9").1.contains("8_")
}

test "Esc gives up wording at any point" {
  (app, _) = after(each("w", "wI", "wI\t", "wI\t ", "wI\t HHHKKK") + "\x1b")
  expect app.mode is :drawing and app.past.is_empty() and cut_area(app) == 0
}

test "nothing about wording is cut short at 80 by 24" {
  (_, screen) = after(each("", "wI", "wI\t", "wI\t ", "wI\t HHHKKK", "w\t"))
  expect not screen.contains("…")
}

// Framing and cutting it

test "wording is ready as it's cut, centered, and one step to undo" {
  (app, screen) = on_usual_card("{zoe_wording}b")
  expect app.survey.is_ready and screen.contains("The card holds together.")

  cuts = Rect.around(cuts_of(app))
  expect frame_of(84, 40, 137, 63).covers(cuts) and (138 - cuts.right) - (cuts.left - 84) is 0 | 1
  expect on_usual_card("{zoe_wording}u").0.design() == Design { sheet: Sheet.new(148, 104) }
  expect on_usual_card("{zoe_wording}uU").0.design() == app.design()
}

test "wording isn't mirrored, doesn't put paper back, and stays as it is at a new width" {
  expect on_usual_card(each("mx{zoe_wording}", "{zoe_wording}]]")).0.sheet()
    == on_usual_card(zoe_wording).0.sheet()
}

test "Enter starts a line, and the height is shown while the frame is open" {
  open = "wH\r\rH\t" + each(corners(20, 10, 119, 79), corners(119, 79, 20, 10))
  (app, screen) = on_usual_card(open)
  expect screen.contains("Wording: H↵↵H") and screen.contains("30 mm high") and cut_area(app) == 0
  expect bands(cuts_of(on_usual_card(open + each(" ", "\r")).0)) == [(10, 39), (50, 79)]
}

test "a frame that's too small says what's needed, cuts nothing and stays open" {
  open = "wHI\t{corners(20, 10, 119, 18)}"
  (app, screen) = on_usual_card("{open} ")
  expect screen.contains("Needs 15×10 mm") and app.past.is_empty()
  expect bands(cuts_of(on_usual_card("{open} \x1b[B ").0)) == [(10, 19)]
  expect bands(cuts_of(on_usual_card(each("[{open} ", "{open}[ ")).0)) == [(10, 18)]
  expect on_usual_card("]{open}").1.contains("×15 mm")
}

test "the letters are shown in their frame, where they'll be cut" {
  card = List.filled(9, "##########").join(" ")
  expect shown(card, "[wL\tHhkkk JjL").words().list() == [
    "##########",
    "#g:::::###",
    "#g:::::###",
    "#g:::::###",
    "#g:::::###",
    "#g:::::###",
    "#g:::::###",
    "#ggggg*###",
    "##########",
  ]
}

test "Backspace drops an open frame, so that another can be marked" {
  again = "wZOE\t HHHHHHKKKK\x7f{corners(84, 40, 137, 63)} "
  expect on_usual_card(again).0.design() == on_usual_card(zoe_wording).0.design()
}

test "wording gives up a shape, so the pen doesn't follow its frame" {
  expect on_usual_card("2 l{zoe_wording} ").0.design() == on_usual_card(zoe_wording).0.design()
}

test "four lines fill a large frame, and are ready" {
  set_time_limit(120s)
  lines = "BATH ABBEY\rRSVP BY 8 MAY\rALEXANDRA\rBOB 1968"
  (app, _) = after_on(Sheet.new(300, 210), "w{lines}\t{corners(155, 10, 294, 199)} ")
  expect app.survey.is_ready and bands(cuts_of(app)).size == 4
}

// Finding it again

test "e and d say so where there's no wording, and a line from t isn't wording" {
  set_time_limit(120s)
  typed =
    each("{zoe_wording}u{to(110, 50)}", "{zoe_wording}l", "{zoe_wording}{to(84, 39)}", zoe_letters)
  (app, screen) = on_usual_card(typed + each("e", "d"))
  expect screen.contains("There's no wording here.")
  expect app == App { ..on_usual_card(typed).0, notice: app.notice }
}

test "where frames overlap, e and d take the smallest, even once the other is corrected" {
  set_time_limit(120s)
  both = "{june}{zoe_wording}{to(110, 50)}"
  expect on_usual_card("{both}e").1.contains("Wording: ZOE_")
  expect on_usual_card("{both}d").0.design() == on_usual_card(june).0.design()
  expect on_usual_card("{both}{to(20, 50)}d").0.sheet() == on_usual_card(zoe_wording).0.sheet()
  expect on_usual_card("{both}{to(20, 50)}e!\t {to(110, 50)}e").1.contains("Wording: ZOE_")
}

test "among frames of one area, e and d take the last to be cut, which a correction then is" {
  (wide, tall) = ("wH\t{corners(5, 5, 34, 24)} ", "wI\t{corners(20, 5, 39, 34)} ")
  both = "{wide}{tall}{to(25, 10)}"
  expect after("{both}e").1.contains("Wording: I_")
  expect after("{both}d").0.design() == after(wide).0.design()
  expect after("{both}{to(6, 6)}e\x7fL\t {to(25, 10)}e").1.contains("Wording: L_")
}

test "a date inside the names' frame stays in reach once the names are corrected" {
  set_time_limit(120s)
  (names, date) =
    ("wROSA\r& TON\t{corners(78, 10, 143, 94)} ", "w12.6.27\t{corners(80, 79, 142, 92)} ")
  (app, _) = on_usual_card("{names}{date}{to(111, 30)}e\x7fM\t ")
  expect reopened(app, "{to(111, 85)}e").1.contains("Wording: 12.6.27_")
  expect reopened(app, "{to(111, 85)}d").0.sheet()
    == on_usual_card(names.replace("TON", "TOM")).0.sheet()
  expect reopened(app, "{to(111, 30)}d").0.sheet() == on_usual_card(date).0.sheet()
}

// Removing it

test "removing wording leaves what was cut before and after it, and what was put back" {
  (before, later) = ("4{corners(100, 45, 104, 58)} ", "{corners(120, 45, 124, 58)} ")
  (drawn_on, _) = on_usual_card("{before}{zoe_wording}{later}x{corners(100, 45, 104, 49)} ")
  (app, _) = reopened(drawn_on, "{to(110, 50)}d")
  boxes = frame_of(100, 50, 104, 58).cells() + frame_of(120, 45, 124, 58).cells()
  expect cut_area(app) == 115 and Set.of(cuts_of(app)) == Set.of(boxes)

  (undone, screen) = reopened(drawn_on, "{to(110, 50)}due")
  expect undone.design() == drawn_on.design() and screen.contains("Wording: ZOE_")
}

test "a cut inside a letter outlasts the wording, though it changed nothing at the time" {
  inside = cuts_of(on_usual_card(zoe_wording).0)[0]
  expect cuts_of(on_usual_card("{zoe_wording}{to(inside.x, inside.y)} d").0) == [inside]
}

test "bridges stay paper when wording is removed, and another wording over them goes too" {
  // A ring runs through the letters, and they're bridged at a greater width than they were cut for.
  (ring, bridge) = ("6{corners(90, 35, 130, 60)} ", "]]ba\x1b")
  (bridged, _) = on_usual_card("{ring}{zoe_wording}{bridge}")
  expected = cuts_of(on_usual_card(ring).0).filter(cell => not bridged.sheet().is_paper(cell))
  expect expected.size < cut_area(on_usual_card(ring).0)
  expect cuts_of(reopened(bridged, "{to(110, 50)}d").0) == expected

  twice = reopened(bridged, "[[{zoe_wording}d").0
  expect twice.sheet() == bridged.sheet()
}

// Correcting it

test "a correction that's given up changes nothing" {
  (cut, _) = on_usual_card(june)
  (app, _) = reopened(cut, "{to(70, 50)}e\x7f" + each("", "\t", "\t\x7f", "\tuUd") + "\x1b")
  expect app.design() == cut.design() and app.past.is_empty() and app.mode is :drawing
}

test "a correction leaves just the new wording, and is one step to undo" {
  (cut, _) = on_usual_card(june)
  correct = "{to(70, 50)}e\x7f\x7fLY\t"
  expect reopened(cut, correct).1.contains("at 133,63")
  expect reopened(cut, "{correct} ").0.design()
    == on_usual_card(june.replace("NE", "LY")).0.design()
  expect reopened(cut, "{correct} u").0.design() == cut.design()
}

test "a correction can take another frame, and is cut for today's width" {
  set_time_limit(120s)
  expect on_usual_card("{june}]e\t\x7f{corners(140, 95, 5, 70)} ").0.design()
    == on_usual_card("]w12 JUNE\t{corners(140, 95, 5, 70)} ").0.design()

  (app, screen) = on_usual_card("{june}]]]e\t ")
  expect screen.contains("Needs") and app.sheet() == on_usual_card(june).0.sheet()
}

test "a correction's new letters cut through bridges, and paper that was put back" {
  letter = "wO\t{corners(10, 10, 29, 29)} "
  (cut, _) = after(letter)
  (mended, _) = after(letter + each("x4{corners(5, 18, 35, 21)} ", "]ba["))
  (app, _) = reopened(mended, "{to(20, 20)}e\t ")
  expect cuts_of(cut).any(cell => mended.sheet().is_paper(cell))
  expect Set.of(cuts_of(app)) == Set.of(cuts_of(mended) + cuts_of(cut))
}

test "the old frame reopens with the cursor on the corner that was marked second" {
  expect on_usual_card("wI\t{corners(60, 20, 30, 50)} LKe\t").0.cursor == Spot { x: 30, y: 50 }
}

test "a correction is shown without the old letters" {
  (card, cut) = (List.filled(9, "##########").join(" "), "\tHhkkk JjL")
  expect shown(card, "[wH{cut} e\x7fL\t") == shown(card, "[wL{cut}")
}
