import ./editor { after, cuts_of, shown }
import ./helpers { drawn }

fn inks(pose: Pose, picture: Str) -> List<Ink> {
  card = drawn(picture)
  pose.area(card).cells().map(spot => ink_at(card, spot))
}

test "closed, the back shows through the front, turned about the fold" {
  expect inks(:closed, ".###..") == [:paper, :shadow, :mat]
  expect inks(:closed, "#..#..") == [:paper, :mat, :shadow]
}

test "open, the card lies flat" { expect inks(:open, ".###") == [:mat, :fold, :paper, :paper] }

test "the preview shows the card open and closed, and changes nothing" {
  expect after("p").1.contains("Open, and closed") and after("p\t\t").1.contains("Closed, with")
  expect cuts_of(after("p  \r\x1b").0).is_empty() and after("p\x1b").0.mode is :drawing
}

test "the preview leaves out the islands, open and closed" {
  card = "###### #...## #.#.## #...## ######"
  expect shown(card, "p\t") == "###### #...## #...## #...## ######"
  expect shown(card, "p\t\t") == "### .## .## .## ###"
  expect shown("#### ##.# ####", "p") == "####........## ##.#........-# ####........##"
}
