import random
import ./brush { Brush }
import ./bridges { Bridge }

test "a design reads back" (cuts: List<(u8, u8)>, width: Width, is_perforated: Bool) {
  var sheet = Sheet.new(24, 21)
  for (x, y) in cuts { sheet.set(Spot { x: x % 24, y: y % 21 }, false) }
  design = Design { sheet, width, is_perforated }
  expect Design.from_json(design.to_json()) == design
}

test "a file is refused if its card or its width is out of range" {
  expect Design.from_json(Design { sheet: Sheet.new(each(18, 21), 20) }.to_json()) fails NotACard {}
  good = Design { sheet: Sheet.new(20, 20) }.to_json()
  expect Design.from_json(good.replace("2", each("0", "11"))) fails json.Error { .. }
}

test "sizes" {
  expect CardSize.parse("420x20") == CardSize { width: 420, height: 20 }
  expect CardSize.parse(each("", "40", "40x", "41x40", "18x40", "40x421", "-40x40")) is none
}

// A slow model. The card is whatever comes of doing each step again, on an uncut sheet.
type Step = cut(Rect) | put_back(Rect) | wording(name: Text, cells: List<Spot>)

fn replayed(steps: [Step]) -> Sheet {
  var sheet = Sheet.new(20, 20)
  for step in steps {
    match step {
      :cut(block) => sheet.fill(block, false)
      :put_back(block) => sheet.fill(block, true)
      :wording(_, cells) => for cell in cells { sheet.set(cell, false) }
    }
  }

  sheet
}

// Takes a random step, in the design and in the model. They're in one corner, so that they overlap.
fn take_step(edit design: Design, edit steps: List<Step>, edit rng: random.Rng, name: Text) {
  first = Spot { x: rng.below(7), y: rng.below(7) }
  second = Spot { x: rng.below(7), y: rng.below(7) }
  block = Rect.between(first, second)
  match rng.below(8) {
    0 => {
      Brush { tool: :box, trail: [first] }.apply(edit design, second)
      steps.push(:cut(block))
    }
    1 => {
      Brush { tool: :box, trail: [first], restores: true }.apply(edit design, second)
      steps.push(:put_back(block))
    }
    2 => {
      Bridge { blocks: [block], bounds: block }.lay(edit design.sheet)
      steps.push(:put_back(block))
    }
    3 | 4 if not design.wordings.is_empty() => {
      at = rng.below(design.wordings.size)
      steps.retain(step => step is not :wording(text, _) or text != design.wordings[at].text)
      design.remove_wording(at)
    }
    else => {
      cells = block.cells().filter(_ => rng.below(3) > 0)
      design.cut_wording(name, first, second, cells)
      steps.push(:wording(name, cells))
    }
  }
}

test "removing wording leaves the card as if it had never been cut, even once it's saved" (
  seed: u64,
) {
  var design = Design { sheet: Sheet.new(20, 20) }, steps = List<Step>(), rng = random.new(seed)
  for number in 0..40 {
    take_step(edit design, edit steps, edit rng, "{number}")
    expect design.sheet == replayed(steps)
    expect Design.from_json(design.to_json()) == design
  }
}

test "a design from before there was wording opens" {
  rows = List.filled(20, `"#########.##########"`).join(",")
  design = Design.from_json("\{\"bridge_width\":3,\"rows\":[{rows}]}")
  expect design.width == 3 and design.sheet.cut_area() == 20 and design.wordings.is_empty()
}

test "a design from before there was perforation opens with it off" {
  rows = List.filled(20, `"####################"`).join(",")
  wordings = each("", `,"wordings":[]`)
  expect not Design.from_json("\{\"bridge_width\":3,\"rows\":[{rows}]{wordings}}").is_perforated
}

test "a file is refused if its wording couldn't have been cut" {
  var design = Design { sheet: Sheet.new(20, 20) }
  design.cut_wording("HI", Spot { x: 17, y: 3 }, Spot { x: 19, y: 3 }, [Spot { x: 18, y: 3 }])
  (good, bad) = each(
    (`"HI"`, `"H@"`),
    (`"HI"`, `" "`),
    (`".#."`, `".#"`),
    (`".#."`, `".#.", "..."`),
    (`".#."`, `".x."`),
    (`"y": 3`, `"y": 20`),
    (`"x": 17`, `"x": -9223372036854775807`),
  )

  expect Design.from_json(design.to_json().replace(good, bad)) fails DamagedWording {}
}
