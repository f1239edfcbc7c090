// How the card looks once it's cut, and its islands have dropped out.
import ./geometry { Rect, Spot }
import ./picture { Ink }
import ./sheet { Sheet }

// The space between the open card and the closed one, in millimeters.
const margin = 8

pub table Pose | title: Str {
  both         | "Open, and closed with the back showing through the front"
  open         | "Open, from the outside. The front is on the right"
  closed       | "Closed, with the back showing through the front"
}

pub fn Pose.next(self) -> Pose { Pose.all[(Int(self) + 1) % Pose.all.size] }

// The scene has the open card, and the closed one to its right.
fn closed_area(card: Sheet) -> Rect {
  Rect.at(Spot { x: card.width + margin, y: 0 }, card.fold(), card.height)
}

pub fn Pose.area(self, card: Sheet) -> Rect {
  match self {
    :both => card.bounds().union(closed_area(card))
    :open => card.bounds()
    :closed => closed_area(card)
  }
}

pub fn ink_at(card: Sheet, spot: Spot) -> Ink {
  closed = closed_area(card)
  if not closed.has(spot) {
    if not card.is_paper(spot) { return :mat }
    return if spot.x == card.fold() - 1 { :fold } else { :paper }
  }

  front = Spot { x: card.fold() + spot.x - closed.left, y: spot.y }
  if card.is_paper(front) {
    :paper
  } else if card.is_paper(card.across_fold(front)) {
    :shadow
  } else {
    :mat
  }
}
