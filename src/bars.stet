// The bars of a view that's wider or taller than its picture.
import ./geometry { Extent, View }
import ./rules { has_bars_up_to, is_framed }

// The percent of a view's area that's outside the picture, rounded up. Only its size matters.
pub fn share(size: Extent, picture: Extent) -> Int {
  claim every view: View, percent: Int {
    if view.size() == size and is_framed(view, picture) {
      has_bars_up_to(percent, view, picture) == (result <= percent)
    }
  }

  claim (result == 0) == (size.width <= picture.width and size.height <= picture.height)

  shown = min(size.width, picture.width) * min(size.height, picture.height)
  (100 * (size.area() - shown)).ceil_div(size.area())
}

test "a share is rounded up, so that even the thinnest bar counts" {
  picture = Extent { width: 120, height: 80 }
  expect share(Extent { width: 80, height: 80 }, picture) == 0
  expect share(Extent { width: 100, height: 100 }, picture) == 20
  expect share(Extent { width: 133, height: 133 }, picture) == 46
  expect share(Extent { width: 8192, height: 1 }, Extent { width: 8191, height: 1 }) == 1
}
