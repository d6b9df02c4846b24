const straight: Shape = [rim.Offset {}; spoke_count]
const even: Tensions = [100; spoke_count]

// The column that divides the two views.
const divide = 29

fn Dots.side_view(self) -> List<List<u8>> { @cells.map(row => copy row[..divide]) }

fn Dots.edge_view(self) -> List<List<u8>> { @cells.map(row => copy row[divide..]) }

expect braille(0) == ' ' and braille(1) == '⠁' and braille(255) == '⣿'

test "a wobble shows edge on, and not from the side" {
  var shape = straight
  shape[0].wobble = 1000
  expect sketch(shape, even, 0.0).edge_view() != sketch(straight, even, 0.0).edge_view()
  expect sketch(shape, even, 0.0).side_view() == sketch(straight, even, 0.0).side_view()
}

test "a flat spot and a missing spoke show from the side" {
  var shape = straight, tensions = even
  shape[0].hop = -1000
  tensions[0] = 0
  expect sketch(shape, even, 0.0).side_view() != sketch(straight, even, 0.0).side_view()
  expect sketch(straight, tensions, 0.0).side_view() != sketch(straight, even, 0.0).side_view()
}
