import ./helpers { frame_of }

fn ends(sheet: Sheet, width: Width = 2) -> List<(Int, Int)> {
  slits(sheet, width).map(slit => (slit.top, slit.bottom))
}

// Slits of 4 mm that start at `first`, and then every `period`.
fn evenly(count: Size, first: Int, period: Int) -> List<(Int, Int)> {
  List.filled_by(count, n => (first + n * period, first + n * period + 4))
}

fn with_box(left: Int, top: Int, right: Int, bottom: Int) -> Sheet {
  var sheet = Sheet.new(148, 104)
  sheet.fill(frame_of(left, top, right, bottom), false)
  sheet
}

test "4 mm is left whole and 4 mm is slit, down to a whole stretch from the bottom" {
  expect ends(Sheet.new(148, each(104, 100)), each(1, 2, 4)) == evenly(12, 4, 8)
  expect ends(Sheet.new(148, 99)) == evenly(11, 4, 8)
  expect ends(Sheet.new(20, 20)) == [(4, 8), (12, 16)]
}

test "a width over 4 mm lengthens the stretches, and may leave no room for a slit" {
  expect ends(Sheet.new(148, 104), 6) == evenly(9, 6, 10)
  expect ends(Sheet.new(20, 24), 10) == [(10, 14)] and ends(Sheet.new(20, 23), 10).is_empty()
}

test "slits stop at a hole" {
  expect ends(with_box(70, 30, 77, 53)) == evenly(3, 4, 8) + [(28, 30), (54, 56)] + evenly(5, 60, 8)
  expect ends(with_box(73, 5, 74, 6)) == [(4, 5), (7, 8)] + evenly(11, 12, 8)
}

test "a hole's edge on the fold isn't cut again, from either side" {
  expect ends(each(with_box(74, 12, 80, 15), with_box(67, 12, 73, 15)))
    == [(4, 8)] + evenly(10, 20, 8)
  expect ends(each(with_box(67, 12, 72, 15), with_box(75, 12, 80, 15))) == evenly(12, 4, 8)
}
