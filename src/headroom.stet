// Moves a crop up, to leave room above the required subjects.
import ./area { Area, Span }
import ./geometry { Extent, Rect, View }
import ./rules { Layout, Shape, is_crop, is_safe }
import ./search

// Returns a safe layout whose crop has moved straight up, by as much of what `headroom` needs as
// the rules allow.
pub fn raise(start: Layout, picture: Extent, shape: Shape, required: [Rect]) -> Layout {
  proved require is_safe(start, picture, shape, required) and is_crop(start.view, picture)

  headroom = shape.headroom else return start
  top = required.map(box => box.y).min() else return start
  View { x, height, .. } = start.view

  // A button may block one row and not the next, so each step searches a whole span of them.
  var best = start, highest = top - (headroom * height).ceil_div(shape.frame.height)
  while highest < best.view.y {
    limit = highest + (best.view.y - 1 - highest) / 2
    higher = Area { xs: Span { first: x, last: x }, ys: Span { first: highest, last: limit } }
    if search.of_size(start.view.size(), picture, shape, required, higher) is some(found) {
      best = found
    } else {
      highest = limit + 1
    }
  }

  best
}
