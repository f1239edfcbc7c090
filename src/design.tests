import ./geometry { Spot }

test "a design reads back" (cuts: List<(u8, u8)>, width: Width) {
  var sheet = Sheet.new(24, 21)
  for (x, y) in cuts { sheet.set(Spot { x: x % 24, y: y % 21 }, false) }
  design = Design { sheet, width }
  expect Design.from_json(design.to_json()) == design
}

test "a file is refused if its card or its width is out of range" {
  expect Design.from_json(Design { sheet: Sheet.new(each(18, 21), 20) }.to_json()) fails NotACard {}
  good = Design { sheet: Sheet.new(20, 20) }.to_json()
  expect Design.from_json(good.replace("2", each("0", "11"))) fails json.Error { .. }
}

test "sizes" {
  expect CardSize.parse("420x20") == CardSize { width: 420, height: 20 }
  expect CardSize.parse(each("", "40", "40x", "41x40", "18x40", "40x421", "-40x40")) is none
}
