import random
import ./bridges
import ./design { Design }
import ./editor { after, cut_area, cuts_of, on_usual_card, to }
import ./helpers { cut_out, frame_of, sketch }
import ./pieces
import ./survey { Survey }

const card = frame_of(0, 0, 59, 39)
const middle = Spot { x: 30, y: 20 }

const marks_above = "\u{300}\u{301}\u{302}\u{303}\u{304}\u{306}\u{307}\u{308}\u{30a}\u{30c}"

// The size of each run of uncut rows, or of columns, between those that are cut.
fn spaces_between(cut: [Int]) -> List<Int> {
  places = Set.of(cut).keys().sorted()
  List.filled_by(places.size - 1, at => places[at + 1] - places[at] - 1).filter(space => space > 0)
}

fn line_width(text: Str, height: Int, gap: Int) -> Int {
  columns = cells(text, height, gap, middle).map(cell => cell.x).sorted()
  columns[columns.size - 1] - columns[0] + 1
}

// The letters and their accents

test "letters are capitals, with the gap between them" {
  expect sketch(cells("lo", 7, 3, middle))
    == [
      "#........###.",
      "#.......#...#",
      "#.......#...#",
      "#.......#...#",
      "#.......#...#",
      "#.......#...#",
      "#####....###.",
    ].join(" ")
}

test "each enclosed part of a letter is an island" {
  height = each(7, 12, 20)
  expect cut_out(cells("O", height, 2, middle), card, 2).islands.size == 1
  expect cut_out(cells("B8", height, 2, middle), card, 2).islands.size == 4
  expect cut_out(cells("LT", height, 2, middle), card, 2).is_ready
}

test "accents go over their letters, and other scripts are refused" {
  expect can_cut("Zoë & José, Søren, Strauß")
  expect cells("é", 12, 2, middle).any(cell => cell.y < 14)
  expect not can_cut(each("結", "@", "\n"))
}

test "bridging a letter leaves most of it cut" {
  (letter, height) = (each("ABCDEFGHIJKLMNOPQRSTUVWXYZ0123456789&".char_list()), each(12, 18))
  var sheet = copy cut_out(cells("{letter}", height, 2, middle), card, 2).design.sheet
  cut = sheet.missing_in(sheet.bounds())
  for bridge in bridges.propose(sheet, 2) { bridge.lay(edit sheet) }
  expect Survey(Design { sheet, width: 2 }).is_ready
  expect sheet.missing_in(sheet.bounds()) * 4 >= cut * 3
}

test "any text that's accepted can be drawn" (text: Text, extra: u8) {
  accepted =
    text.char_list().map(char => "{char}").filter(char => can_cut(char)).first_items(5).join("")
  expect cells(accepted, min_height + extra / 8, 2, middle) succeeds
}

test "the two bars of ĪĀ, and the two accents of the ễ in Nguyễn, are separate cuts" {
  sheet = cut_out(cells(each("ĪĀ", "iễ"), 12, 2, middle), card, 2).design.sheet
  expect pieces.find(sheet.only(cell => not sheet.is_paper(cell))).all.size == 4
}

test "every accent keeps the gap from what's under it, and from the next letter" (seed: u64) {
  var rng = random.new(seed), line = "", letter_widths = 0
  (height, gap) = (min_height + rng.below(30), 1 + rng.below(10))
  (capitals, marks) = ("AEIIINOW".char_list(), marks_above.char_list())
  for _ in 0..3 {
    var letter = "{capitals[rng.below(capitals.size)]}"
    accents = rng.below(3)
    for _ in 0..accents { letter.push_char(marks[rng.below(marks.size)]) }

    spaces = spaces_between(cells(letter, height, gap, middle).map(cell => cell.y))
    expect spaces.size == accents and spaces.all(space => space >= gap)
    line.add(letter)
    letter_widths += line_width(letter, height, gap)
  }

  expect line_width(line, height, gap) >= letter_widths + 2 * gap
}

test "an accent with no letter stands by itself" {
  expect line_width(each("\u{301}A", "A \u{301}"), 12, 2) > line_width("Á", 12, 2)
}

test "the Å in Åsa has a ring, with a middle" {
  expect cut_out(cells("Å", 12, 2, middle), card, 2).islands.size == 2
}

test "no two accents are cut alike" {
  height = each(min_height..=30)
  letters = List.filled_by(0x70, at => "A{Char.of(u32(0x300 + at)) else panic("it's an accent")}")
  accepted = letters.filter(letter => can_cut(letter) and unicode.nfd(letter) == letter)
  expect accepted.size >= 12
  expect Set.of(accepted.map(letter => sketch(cells(letter, height, 2, middle)))).size
    == accepted.size
}

// A line of them in the editor

test "letters are typed, then placed, and every key is a letter while typing" {
  expect after("tqub\x7fo").1.contains("Letters: quo_") and cuts_of(after("tquo \r").0).is_empty()
  expect after("to\r ").1.contains("1 island")
  expect after("t@").1.contains("no stamp") and after("t@").0.brush.text == ""
  expect after("t\x1b[200~Zoë\x1b[201~").0.brush.text == "Zoë"
  expect after("t" + "i".repeat(151)).1.contains("too long")
}

test "letters are spaced for the chosen width" {
  expect after("]]]tii\r ").0.survey.is_ready and not after("tii\r ]]]").0.survey.is_ready
}

test "letters aren't mirrored" {
  expect cuts_of(after("mtl\r ").0) == cuts_of(after("tl\r ").0)
}

test "a line from t says when it runs off the card, and is cut all the same" {
  (_, screen) = on_usual_card("tAlexandra" + each("", "\r", "\r ", "\rb", "\rx+"))
  expect screen.contains("Runs off the card") and not screen.contains("…")
  expect not on_usual_card("tAlexandra\r{to(74, 52)}").1.contains("Runs off")

  line = cells("Alexandra", 12, 2, Spot { x: 111, y: 52 })
  expect Set.of(cuts_of(on_usual_card("tAlexandra\r ").0)) == Set.of(line.filter(at => at.x < 148))
}

test "a line runs off just when some of it would be lost, on any side, even by an accent" {
  whole = cut_area(after("tÉ\r ").0)
  moved = "tÉ\r" + each("HHHHHHHh", "L", "Kk", "JJ")
  for steps in 0..12 {
    place = moved + moved.last_bytes(1).lower_ascii().repeat(steps)
    expect after(place).1.contains("Runs off") == (cut_area(after("{place} ").0) < whole)
  }
}

test "no other tool is said to run off" {
  expect not after(each("7", "t\r", "tAlexandra\r1", "tAlexandra\rw") + "LLL").1
    .contains("Runs off")
}
