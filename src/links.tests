import ./helpers { blotted, drawn, with_additions }

fn linked(picture: Str, width: Width) -> Text {
  with_additions(drawn(picture), choose(drawn(picture), width))
}

test "a link takes the shortest way" {
  expect linked("##...##.## ##...##.## ##......## ##########", 2)
    == "##...##+## ##...##+## ##......## ##########"
}

test "of the shortest ways, it takes the one to the island's middle" {
  expect linked("###### ###### ...... ###### ######", 2) == "###### ###### ..++.. ###### ######"
}

test "pieces with nothing in line are joined around a corner" {
  expect linked("#... .... ...#", 1) == "#... +... +++#"
}

test "one piece needs no links, and nor does no paper" {
  expect choose(drawn(each("## #.", ".. ..")), 1).is_empty()
}

test "the links leave one piece" (seed: u64, width: Width) {
  var sheet = blotted(seed)
  had_paper = not pieces.find(sheet).all.is_empty()
  for block in choose(sheet, width) { sheet.fill(block, true) }
  expect pieces.find(sheet).all.size == if had_paper { 1 } else { 0 }
}

test "the middle of an O is held from both sides" {
  expect linked("####### #.....# #.###.# #.###.# #.###.# #.....# #######", 1)
    == "####### #..+..# #.###.# #.###.# #.###.# #..+..# #######"
}

test "a link around a corner goes to the closest paper" {
  expect linked(".###### ......# ......# ......# ......# ...#### #......", 1)
    == ".###### ......# ......# ......# ......# ...#### #+++..."
}
