// The bars of a view that's wider or taller than its picture.
import ./geometry { Extent, View }
import ./rules { has_bars_up_to, is_framed }

// The percent of a view's area that's outside the picture, rounded up. Only its size matters.
pub fn share(size: Extent, picture: Extent) -> Int {
  claim every view: View, percent: Int {
    if view.size() == size and is_framed(view, picture) {
      has_bars_up_to(percent, view, picture) == (result <= percent)
    }
  }

  claim (result == 0) == (size.width <= picture.width and size.height <= picture.height)

  shown = min(size.width, picture.width) * min(size.height, picture.height)
  (100 * (size.area() - shown)).ceil_div(size.area())
}

// Of two views with the same proportions, the smaller has no greater a share of bars.
pub proof fn grow_with_size(small: View, large: View, picture: Extent, frame: Extent) {
  require is_framed(small, picture), is_framed(large, picture), small.width <= large.width
  require small.width * frame.height == small.height * frame.width
  require large.width * frame.height == large.height * frame.width
  claim every percent: Int {
    if has_bars_up_to(percent, large, picture) { has_bars_up_to(percent, small, picture) }
  }

  // The same holds across and down.
  shown_shrinks(small.width, large.width, picture.width)
  shown_shrinks(small.height, large.height, picture.height)
  spec small_shown = min(small.width, picture.width) * min(small.height, picture.height)
  spec large_shown = min(large.width, picture.width) * min(large.height, picture.height)

  // The picture fills no more of the larger view's width or height, and so no more of its area.
  prove large_shown * (small.width * small.height) <= small_shown * (large.width * large.height)
  prove every percent: Int {
    if has_bars_up_to(percent, large, picture) { has_bars_up_to(percent, small, picture) }
  } by {
    // Wherever a view is, it shows as many columns and rows as it has room for.
    prove min(large.x + large.width, picture.width) - max(large.x, 0)
      == min(large.width, picture.width)
    prove min(large.y + large.height, picture.height) - max(large.y, 0)
      == min(large.height, picture.height)
    prove min(small.x + small.width, picture.width) - max(small.x, 0)
      == min(small.width, picture.width)
    prove min(small.y + small.height, picture.height) - max(small.y, 0)
      == min(small.height, picture.height)
    ratios_keep_order(
      100 - percent,
      large_shown,
      large.width * large.height,
      small_shown,
      small.width * small.height,
    )
  }
}

proof fn shown_shrinks(small: Int, large: Int, side: Int) {
  require 0 < small <= large, 0 < side
  claim min(large, side) * small <= min(small, side) * large
}

// If percent / 100 <= a / b <= c / d, then percent / 100 <= c / d.
proof fn ratios_keep_order(percent: Int, a: Int, b: Int, c: Int, d: Int) {
  require b > 0, d > 0, percent * b <= 100 * a, a * d <= c * b
  claim percent * d <= 100 * c
}

test "a share is rounded up, so that even the thinnest bar counts" {
  picture = Extent { width: 120, height: 80 }
  expect share(Extent { width: 80, height: 80 }, picture) == 0
  expect share(Extent { width: 100, height: 100 }, picture) == 20
  expect share(Extent { width: 133, height: 133 }, picture) == 46
  expect share(Extent { width: 8192, height: 1 }, Extent { width: 8191, height: 1 }) == 1
}
