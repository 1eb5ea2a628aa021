fn square_cut(left: F64, start: Int) -> Cut {
  corners = [point(left, 10), point(left + 20, 10), point(left + 20, 30), point(left, 30)]
  Cut { outline: Outline([corners]), route: corners, width: 20, start, end: start + 100 }
}

test "a cut shows on the other side of the sign, in the impressions that follow it" {
  var block = Block()
  block.carve(square_cut(100, 0))
  block.press(200)
  block.carve(square_cut(200, 300))
  block.press(500)

  inks = [-110.0, -210.0, 110.0, 400.0].map(x => [0, 1].count(n => block.prints(n, point(x, 20))))
  expect inks == [0, 1, 2, 0]
  expect block.has_lino(point(210, 20), 300) and not block.has_lino(point(210, 20), 301)
}
