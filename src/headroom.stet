// Moves a crop up, to leave room above the required subjects.
import ./area { Area, Region, Span }
import ./geometry { Extent, View }
import ./picture { required_boxes }
import ./promises { has_headroom, is_acceptable }
import ./protocol { Subject }
import ./rules { Layout, Shape, is_crop, is_straight_up }
import ./search

// Returns a safe layout whose crop has moved straight up, by as much of what `headroom` needs as
// the rules allow.
pub fn raise(start: Layout, picture: Extent, shape: Shape, subjects: [Subject]) -> Layout {
  proved require is_acceptable(start, picture, shape, subjects) and is_crop(start.view, picture)
  claim is_acceptable(result, picture, shape, subjects) and is_straight_up(result.view, start.view)
  claim is_crop(result.view, picture)
  claim result.view == start.view or not has_headroom(start.view.y, start.view, shape, subjects)
  claim result.view == start.view
    or not has_headroom(result.view.y + 1, result.view, shape, subjects)
  claim every other: Layout {
    if is_acceptable(other, picture, shape, subjects)
        and is_straight_up(other.view, start.view)
        and not has_headroom(other.view.y + 1, other.view, shape, subjects) {
      result.view.y <= other.view.y
    }
  }

  headroom = shape.headroom else return start
  required = required_boxes(subjects)
  top = required.map(box => box.y).min() else return start
  View { x, height, .. } = start.view

  wanted = top - (headroom * height).ceil_div(shape.frame.height)

  // A button may block one row and not the next, so each step searches a whole span of them.
  var best = start, highest = wanted
  while highest < best.view.y {
    invariant wanted <= highest and (best.view == start.view or wanted <= best.view.y)
    invariant every other: Layout {
      if is_acceptable(other, picture, shape, subjects)
          and is_straight_up(other.view, start.view)
          and wanted <= other.view.y {
        highest <= other.view.y
      }
    }

    limit = highest + (best.view.y - 1 - highest) / 2
    rows = Span { first: highest, last: limit }
    higher = Region { bounds: Area { xs: Span { first: x, last: x }, ys: rows } }
    if search.of_size(start.view.size(), picture, shape, required, higher) is some(found) {
      best = found
    } else {
      highest = limit + 1
    }
  }

  best
}
