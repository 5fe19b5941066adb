// Moves a crop up, to leave room above the required subjects.
import ./area { Area, Span }
import ./geometry { Extent, Rect, View }
import ./rules { Layout, Shape, has_room_above, is_crop, is_safe, is_straight_up }
import ./search

// Whether a box would have too little room above it, with the view's top at this row.
spec fn is_cramped(row: Int, view: View, shape: Shape, boxes: [Rect]) -> Bool {
  any box in boxes { not has_room_above(box, row, view, shape) }
}

// Returns a safe layout whose crop has moved straight up, by as much of what `headroom` needs as
// the rules allow.
pub fn raise(start: Layout, picture: Extent, shape: Shape, required: [Rect]) -> Layout {
  proved require is_safe(start, picture, shape, required) and is_crop(start.view, picture)
  claim is_safe(result, picture, shape, required) and is_straight_up(result.view, start.view)
  claim is_crop(result.view, picture)
  claim result.view == start.view or is_cramped(start.view.y, start.view, shape, required)
  claim result.view == start.view or is_cramped(result.view.y + 1, result.view, shape, required)
  claim every other: Layout {
    if is_safe(other, picture, shape, required)
        and is_straight_up(other.view, start.view)
        and is_cramped(other.view.y + 1, other.view, shape, required) {
      result.view.y <= other.view.y
    }
  }

  headroom = shape.headroom else return start
  top = required.map(box => box.y).min() else return start
  View { x, height, .. } = start.view

  wanted = top - (headroom * height).ceil_div(shape.frame.height)

  // A button may block one row and not the next, so each step searches a whole span of them.
  var best = start, highest = wanted
  while highest < best.view.y {
    invariant wanted <= highest and (best.view == start.view or wanted <= best.view.y)
    invariant every other: Layout {
      if is_safe(other, picture, shape, required)
          and is_straight_up(other.view, start.view)
          and wanted <= other.view.y {
        highest <= other.view.y
      }
    }

    limit = highest + (best.view.y - 1 - highest) / 2
    higher = Area { xs: Span { first: x, last: x }, ys: Span { first: highest, last: limit } }
    if search.of_size(start.view.size(), picture, shape, required, higher) is some(found) {
      best = found
    } else {
      highest = limit + 1
    }
  }

  best
}
