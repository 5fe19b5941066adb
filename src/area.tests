type Small = Int where -1 <= it <= 6
data Corners { left: Small, right: Small, top: Small, bottom: Small }

fn Corners.area(self) -> Area {
  Area { xs: Span { first: @left, last: @right }, ys: Span { first: @top, last: @bottom } }
}

// Overlapping pieces wouldn't be wrong, but they would multiply, and make a search slow.
test "each free position is in exactly one piece" (corners: List<Corners>) {
  bounds = Corners { left: 0, right: 5, top: 0, bottom: 5 }.area()
  obstacles = corners.map(each_one => each_one.area())
  free = without([bounds], obstacles)
  for x in -1..=6 {
    for y in -1..=6 {
      is_free = bounds.has(x, y) and not obstacles.any(obstacle => obstacle.has(x, y))
      expect free.count(piece => piece.has(x, y)) == Int(is_free)
    }
  }
}

test "solving rounds inward, on both sides of zero" {
  expect Span { first: -7, last: 7 }.solve(0, 3) == Span { first: -2, last: 2 }
  expect Span { first: 4, last: 10 }.solve(1, 3) == Span { first: 1, last: 3 }
  expect Span { first: 4, last: 5 }.solve(0, 3).is_empty()
}

test "samples cover a short span, and the ends and middle of a long one" {
  expect Span { first: 3, last: 6 }.samples() == [3, 4, 5, 6]
  long = Span { first: 100, last: 1100 }.samples()
  expect long.size == 65 and long[0] == 100 and long[32] == 600 and long[64] == 1100
}
