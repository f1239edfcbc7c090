import ./helpers { drawn }

fn surveyed(picture: Str, width: necks.Width) -> Survey {
  Survey(Design { sheet: drawn(picture), width })
}

test "a design is ready when it has paper, and no islands or necks" {
  expect surveyed("## ##", 2).summary() == "ready"
  expect surveyed(".. ..", 2).summary() == "no paper left"
  expect surveyed("###.# ###.#", 2).summary() == "1 island"
  expect surveyed("##.##.## ########", 2).summary() == "2 thin necks"
  expect surveyed("##.##.# #####.#", 2).summary() == "1 island, 1 thin neck"
}

test "two halves that meet at a corner aren't ready, at any width" {
  expect not surveyed("##.. ##.. ..## ..##", each(1, 2, 3)).is_ready
}

test "the card is what's left when the islands drop out" {
  expect surveyed("##### #...# #.#.# #...# #####", 1).card == drawn("##### #...# #...# #...# #####")
}

test "the islands are all the pieces but the card, even one that comes before it" {
  expect surveyed("#.###.# ..###..", 1).islands.map(island => island.first.x) == [0, 6]
}
