import random
import ./design { Design }
import ./editor {
  Editor, after, after_on, all_keys, cut_area, cuts_of, diamond, everything, on_usual_card,
  picture_after, shown, zoe_letters,
}
import ./helpers { blotted, blotted_for, drawn, holds_firmly, spots, with_additions }
import ./pieces
import ./sample
import ./survey { Survey }

fn bridged(picture: Str, width: Width) -> Text {
  sheet = drawn(picture)
  with_additions(sheet, propose(sheet, width).flat_map(bridge => bridge.blocks))
}

fn mended(sheet: Sheet, width: Width) -> Sheet { with_bridges(sheet, propose(sheet, width)) }

// A few square rings, which may overlap. Their middles get twin bridges, as blots seldom do.
fn ringed(seed: u64) -> Sheet {
  var sheet = Sheet.new(36, 24), rng = random.new(seed)
  for _ in 0..=rng.below(4) {
    ring = Rect.at(Spot { x: rng.below(28), y: rng.below(16) }, 7 + rng.below(5), 7 + rng.below(5))
    sheet.fill(ring, false)
    sheet.fill(ring.grown(-1), true)
  }

  sheet
}

fn share_line(screen: Str) -> Text {
  screen.lines().first_where(line => line.contains("Taking all")) else panic("no share is shown")
}

const two_diamonds = "{diamond}HHH{diamond}"

// On the usual card, this cuts an O whose middle gets two bridges.
const large_o = "tO\r" + "+".repeat(14) + " "

// Which bridges are proposed

test "a thin strand is widened along one side" {
  expect bridged("##...## ####### ##...##", 2) == "##+++## ####### ##...##"
}

test "pieces that touch at a corner get a full bridge" {
  expect bridged("##.. ##.. ..## ..##", 2) == "##+. ##++ .+## ..##"
}

test "bridges that don't touch are proposed separately" {
  expect propose(drawn("##.####.## ##.####.##"), 2).size == 1
  expect propose(drawn("##.#####.## ##.#####.##"), 2).size == 2
}

test "a ready sheet needs none" { expect propose(drawn("### ###"), 2).is_empty() }

test "all the bridges together make a card that's ready" (seed: u64) {
  set_time_limit(120s)
  width = each(1..=10)
  sheet = each(blotted(seed), blotted_for(seed, width))
  if not sheet.to_lines().any(line => line.has('#')) { return }

  whole = mended(sheet, width)
  expect Survey(Design { sheet: whole, width }).is_ready
  expect holds_firmly(whole, width)
  expect propose(whole, width).is_empty()
  expect sheet.bounds().cells().all(cell => whole.is_paper(cell) or not sheet.is_paper(cell))
}

test "a bridge that's taken alone adds paper, and makes no island" (seed: u64) {
  set_time_limit(120s)
  width = each(1..=10)
  sheet = each(blotted(seed), blotted_for(seed, width))
  for bridge in propose(sheet, width) {
    var alone = copy sheet
    bridge.lay(edit alone)
    expect alone != sheet and pieces.find(alone).all.size <= pieces.find(sheet).all.size
    expect bridge.blocks.all(block => block.width() >= width and block.height() >= width)
  }
}

test "mirrored rings get mirrored bridges" {
  width = each(1, 2, 3, 4)
  half = Rect { left: 5, top: 5, right: 15, bottom: 14 }
  var sheet = Sheet.new(40, 20)
  for ring in [half, half.moved(20, 0)] {
    sheet.fill(ring, false)
    sheet.fill(ring.grown(-2), true)
  }

  lines = mended(sheet, width).to_lines()
  expect lines != sheet.to_lines() and lines.all(line => line.bytes.reversed() == line.bytes)
}

// Filling in every cut would make any card ready, so this checks that the drawing survives.
test "a ring is crossed by two straight bridges of just the chosen width" {
  (width, thickness) = (each(1..=10), each(1, 4, 13))
  island = Rect.at(Spot { x: 24, y: 24 }, 3 * width, 4 * width)
  var sheet = Sheet.new(80, 90)
  sheet.fill(island.grown(thickness), false)
  sheet.fill(island, true)
  added = sheet.missing_in(sheet.bounds()) - mended(sheet, width).missing_in(sheet.bounds())
  expect propose(sheet, width).size == 2
  expect added == 2 * width * thickness
}

// Choosing among them

test "bridges are only a proposal until they're taken" {
  expect after("{two_diamonds}b").1.contains("Bridge 1 of 2")
  expect after("{two_diamonds}bl").1.contains("Bridge 2 of 2")
  expect after("{two_diamonds}bh").1.contains("Bridge 2 of 2")
  expect cuts_of(after("{two_diamonds}bl\x1b").0) == cuts_of(after(two_diamonds).0)
}

test "j and k go round the bridges, and a second b leaves them untaken" {
  for (keys, number) in [("j", 2), ("jj", 1), ("jjk", 2)] {
    expect on_usual_card("{large_o}b{keys}").1.contains("Bridge {number} of 2")
  }

  (app, _) = on_usual_card("{large_o}bjjkb")
  expect app.mode is :drawing and cut_area(app) == 244 and app.survey.islands.size == 1
}

test "a new width gets new bridges" {
  (app, _) = after("{diamond}b]]]")
  :reviewing(proposal, _) = app.mode else panic("no bridge is proposed")
  expect proposal.bridges[0].blocks.all(block => min(block.width(), block.height()) >= 5)
}

test "once a bridge is taken, a new width proposes afresh" {
  one_taken = "{large_o}b\r"
  expect cut_area(on_usual_card(one_taken).0) == 236

  (_, screen) = on_usual_card("{one_taken}]")
  expect screen.contains("NOT READY: 1 thin neck") and screen.contains("Bridge 1 of 1")
  expect screen.contains("fills 2%") and cut_area(on_usual_card("{one_taken}]a").0) == 232

  expect on_usual_card("{one_taken}[").1.contains("The card holds together")
  expect cut_area(on_usual_card("{one_taken}[\r").0) == 236
}

test "the cursor goes to the chosen bridge, so that a close-up shows it" {
  three = "{two_diamonds}HHH{diamond}b"
  for (keys, x) in [("", 13), ("\t", 29), ("\x1b[Z", 45)] {
    expect (after(three + keys).0.cursor.x - x).abs() <= 2
  }
}

test "on any card, the cursor is on paper that the chosen bridge adds" (seed: u64, steps: u8) {
  (app, _) = after_on(blotted(seed), "b" + "l".repeat(steps % 8))
  :reviewing(proposal, selected) = app.mode else return
  var mended = copy app.sheet()
  proposal.bridges[selected].lay(edit mended)
  expect mended.is_paper(app.cursor) and not app.sheet().is_paper(app.cursor)
}

test "a close-up shows a bridge that runs around a thin frame" {
  var sheet = Sheet.new(60, 40)
  sheet.fill(sheet.bounds().grown(-1), false)
  sheet.fill(sheet.bounds().grown(-4), true)
  expect picture_after(sheet, "zb").has('@')
}

// Taking them

test "bridges are taken one at a time or all at once, and can be undone" {
  expect after("{two_diamonds}b\r").1.contains("Bridge 1 of 1")
  expect after("{two_diamonds}b\r\r").0.survey.is_ready
  expect after("{two_diamonds}ba").1.contains("The card holds together.")
  expect cuts_of(after("{two_diamonds}bau").0) == cuts_of(after(two_diamonds).0)
}

test "a bridge's twin stays in the proposal, though the card is ready" {
  (proposing, first_screen) = on_usual_card("{large_o}b")
  expect cut_area(proposing) == 244
  expect first_screen.contains("Bridge 1 of 2") and first_screen.contains("fills 7%")

  (app, screen) = on_usual_card("{large_o}b\r")
  expect app.survey.is_ready and cut_area(app) == 236
  expect screen.contains("Bridge 1 of 1") and screen.contains("fills 4%")

  (both, _) = on_usual_card("{large_o}b\r" + each("\r", "\r\r \r", "a"))
  expect cut_area(both) == 228 and both.design() == on_usual_card("{large_o}ba").0.design()
  expect on_usual_card("{large_o}b\r\ru").0.design() == app.design()

  (left, _) = on_usual_card("{large_o}b\r\x1bb")
  expect cut_area(left) == 236 and left.mode is :out_of_bridges
}

test "all 31 of the sample's bridges can be taken with Enter" {
  set_time_limit(120s)
  sheet = sample.invitation().sheet
  (app, _) = after_on(sheet, "b" + "\r".repeat(31))
  expect app.past.size == 31 and app.design() == after_on(sheet, "ba").0.design()
}

test "Enter takes the green bridge, and no other" {
  card = "##.#####.#####.####### ##.#####.#####.#######"
  expect shown(card, "b").starts_with("ii@iiiii+iiiii+#######")
  expect shown(card, "bl").starts_with("ii+iiiii@iiiii+#######")
  expect shown(card, "bl\r").starts_with("ii+###########@iiiiiii")
  expect shown(card, "bh\r").starts_with("ii@iiiii+#############")
}

test "on any card, what Enter turns into paper is what was green" (seed: u64, steps: u8) {
  // A frame keeps the picture the same size as the card.
  var sheet = Sheet.new(22, 18)
  blots = blotted(seed)
  for cell in blots.bounds().cells() { sheet.set(cell.moved(2, 2), blots.is_paper(cell)) }

  choose = "b" + "l".repeat(steps % 8)
  (reviewing, picture) = (after_on(sheet, choose).0, picture_after(sheet, choose))
  if reviewing.mode is not :reviewing(_, _) { return }

  takes_all = each(false, true)
  (app, _) = after_on(sheet, choose + if takes_all { "a" } else { "\r" })
  expect picture.contains("@")
  for y, row in picture.words().list() {
    for x, seen in row.bytes {
      is_taken = seen == '@' or (takes_all and seen == '+')
      expect app.sheet().is_paper(Spot { x, y }) == (is_taken or sheet.is_paper(Spot { x, y }))
    }
  }
}

test "on any card, bridges taken one at a time, in any order, give the card that a gives" (
  seed: u64,
) {
  sheet = each(blotted(seed), ringed(seed))
  var rng = random.new(seed), typed = "[" + "]".repeat(each(0..3)) + "b"
  (reviewing, _) = after_on(sheet, typed)
  :reviewing(proposal, _) = reviewing.mode else return
  (at_once, _) = after_on(sheet, "{typed}a")
  for _ in proposal.bridges {
    typed.add("l".repeat(rng.below(5)) + ["\r", " "][rng.below(2)])
  }

  (app, _) = after_on(sheet, typed)
  expect app.design() == at_once.design() and app.survey.is_ready and app.mode is :out_of_bridges
  expect app.past.size == reviewing.past.size + proposal.bridges.size
}

// Enter and Space once there are none left

test "presses after the last bridge is taken cut nothing, and leave nothing to undo" {
  presses = each("\r", " ").repeat(4)
  (app, screen) = on_usual_card("{zoe_letters}b{presses}")
  expect cut_area(app) == 158 and app.survey.is_ready
  expect screen.contains("The card holds together.")

  expect cut_area(on_usual_card("{zoe_letters}b{presses}u").0) == 162
  (undone, _) = on_usual_card("{zoe_letters}b{presses}uu")
  expect cut_area(undone) == 166 and undone.survey.islands.size == 1
}

test "a press after a, or after a b that finds no bridge, cuts nothing" {
  (app, _) = on_usual_card(zoe_letters + each("ba\r", "ba\rb "))
  expect cut_area(app) == 158 and app.survey.is_ready
  expect on_usual_card("{zoe_letters}ba\rb s").0.wants_cuts_saved
}

test "presses after a width that needs no bridge start no shape" {
  // From 30,20 this cuts boxes from 10,10 to 14,29 and from 16,10 to 20,29.
  boxes = "4HHHHKK llllJJJJk llKKKKj llllJJJJk "
  (app, screen) = after_on(Sheet.new(40, 40), boxes + "b[" + "\r".repeat(each(0, 1, 2)))
  expect app.brush.trail.is_empty() and cut_area(app) == 200
  expect app.survey.is_ready and screen.contains("bridges 1 mm")
}

test "with no bridge to propose, the screen says why and how to go on, in place of what Space does" {
  (typed, why) = each((" ", "The card holds together."), (everything, "There's no paper to hold."))
  (_, screen) = after(typed + each("b", "b\r "))
  expect screen.contains("{why} Move or press Esc to go on drawing.")
  expect not screen.contains("space")
}

test "moving goes on with the drawing" {
  expect cut_area(on_usual_card("{zoe_letters}b\r\r" + "\x1b[1;2B".repeat(4) + " ").0) == 158 + 166
}

test "with no bridge to propose, every other key does at once what it does while drawing" {
  key = all_keys[each(0..all_keys.size)]
  if key is " " | "\r" { return }
  expect after(" b{key}") == after(" {key}")
}

test "a resize, a paste or Ctrl-L doesn't let Space cut" {
  var editor = Editor(Design { sheet: Sheet.new(60, 40) })
  _ = editor.press("b")
  editor.session.resize((100, 30))
  screen = editor.press("\x1b[200~l\x1b[201~\x0c ").text()
  expect screen.contains("holds together") and cut_area(editor.app) == 0
}

test "a width that's changed while drawing doesn't stop Space" {
  expect cuts_of(after("] ").0) == spots([(45, 20)])
}

// The tool is any of the nine, and may be partway through a shape.
test "on any card, no number of presses to take bridges cuts or starts a shape" (seed: u64) {
  var rng = random.new(seed), editor = Editor(Design { sheet: blotted(seed) })
  tool = ["1", "2 l", "3", "4 lj", "5", "6", "7", "8", "to\r"][rng.below(9)]
  var screen = editor.press("{tool}b").text()
  for _ in 0..20 {
    before = copy editor.app
    is_reviewing = before.mode is :reviewing(_, _)
    choices: List<Str> = if is_reviewing { ["\r", " ", "a", "l", "[", "]"] } else { ["\r", " "] }
    earlier_screen = replace(edit screen, editor.press(choices[rng.below(choices.size)]).text())
    app = editor.app
    cells = app.sheet().bounds().cells()
    expect cells.all(cell => app.sheet().is_paper(cell) or not before.sheet().is_paper(cell))
    expect app.brush.trail.is_empty()
    expect is_reviewing or (app == before and screen == earlier_screen)
  }
}

// The share of the cuts that they fill

test "the share that's filled is rounded up, and counts only what's cut" {
  expect share_line(on_usual_card("{zoe_letters}b").1) == "Taking all fills 5% of the cuts."
}

test "an uncut card has no bridge to propose at any width, and so no share of its cuts" {
  (_, screen) = after_on(Sheet.new(20, 20), "[" + "]".repeat(each(0..10)) + "b")
  expect screen.contains("The card holds together.") and not screen.contains("%")
}

test "a share of 20% or more is a warning, which asks nothing and stops nothing" {
  // From 30,20 this cuts the sides of a square with corners at 10,10 and 20,20.
  (sheet, square) = (Sheet.new(40, 40), "3HH HH  KK  LL  JJ ")
  expect cut_area(after_on(sheet, square).0) == 40
  expect share_line(after_on(sheet, "{square}b").1) == "Taking all fills 10% of the cuts."
  expect share_line(after_on(sheet, "{square}b]").1) == "Taking all fills 15% of the cuts."
  expect share_line(after_on(sheet, "{square}b]]").1)
    == "WARNING: Taking all fills 20% of the cuts. [ makes the bridges narrower."
  expect cut_area(after_on(sheet, "{square}b]]a").0) == 32
}

test "the warning doesn't point to [ at 1 mm" {
  // A slit across the card needs one bridge of 1 mm², which is 1 in `height` of the cuts.
  (height, expected) = each(
    (6, "Taking all fills 17% of the cuts."),
    (5, "WARNING: Taking all fills 20% of the cuts."),
    (1, "WARNING: Taking all fills 100% of the cuts."),
  )

  var sheet = Sheet.new(9, height)
  sheet.fill(Rect.at(Spot { x: 4, y: 0 }, 1, height), false)
  expect share_line(after_on(sheet, "[b").1) == expected
}

test "the sample's share is shown in full at each width, with the bridge's number and the keys" {
  (wider, percent, filled) = each(("", 5, 132), ("]", 24, 748), ("]]]", 52, 1622))
  sheet = sample.invitation().sheet
  (app, screen) = after_on(sheet, "b{wider}")
  expect screen.contains("Taking all fills {percent}% of the cuts")
  expect screen.contains("WARNING") == (percent != 5)
  expect screen.contains("Bridge 1 of") and screen.contains("esc back")
  expect not screen.contains("…")
  expect cut_area(app) == 3174 and cut_area(after_on(sheet, "b{wider}a").0) == 3174 - filled
}

test "on any card, after any bridges and widths, a fills the share that's shown" (seed: u64) {
  var rng = random.new(seed), typed = "b"
  for _ in 0..rng.below(6) { typed.add(["\r", "l", "[", "]", "]"][rng.below(5)]) }
  (reviewing, screen) = after_on(blotted(seed), typed)
  (_, some(rest)) = screen.cut_text("Taking all fills ") else {
    expect reviewing.mode is not :reviewing(_, _)
    return
  }

  percent = rest.cut('%').0.to_int() else panic("the share isn't a number")
  cut = cut_area(reviewing)
  filled = cut - cut_area(after_on(blotted(seed), "{typed}a").0)
  expect (percent - 1) * cut < 100 * filled <= percent * cut
  expect screen.contains("WARNING") == (percent >= 20)
  expect screen.contains("[ makes") == (percent >= 20 and reviewing.design().width > 1)
}
