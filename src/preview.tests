import ./helpers { drawn }

fn inks(pose: Pose, picture: Str) -> List<Ink> {
  card = drawn(picture)
  pose.area(card).cells().map(spot => ink_at(card, spot))
}

test "closed, the back shows through the front, turned about the fold" {
  expect inks(:closed, ".###..") == [:paper, :shadow, :mat]
  expect inks(:closed, "#..#..") == [:paper, :mat, :shadow]
}

test "open, the card lies flat" { expect inks(:open, ".###") == [:mat, :fold, :paper, :paper] }
