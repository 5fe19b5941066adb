// Makes the bars on opposite sides of a view as nearly equal as they can be.
import ./area { Area, Region, Span }
import ./geometry { Extent, Rect, View }
import ./rules { Layout, Shape, is_as_even, is_candidate, is_safe }
import ./search
import ./zoom { any_offset, anywhere }

// Returns a safe layout of the same size, with the most nearly equal bars above and below, and then
// left and right. A crop stays where it is.
pub fn even_out(start: Layout, picture: Extent, shape: Shape, kept: [Rect]) -> Layout {
  proved require is_safe(start, picture, shape, kept)
  claim is_safe(result, picture, shape, kept) and result.view.size() == start.view.size()
  claim every other: Layout {
    if is_safe(other, picture, shape, kept) and other.view.size() == start.view.size() {
      is_as_even(result.view, other.view, picture)
    }
  }

  level = most_even(:down, start, anywhere, picture, shape, kept)
  rows = Region {
    bounds: Area { xs: any_offset, ys: with_same_bars(level.view, picture).bounds.ys },
  }

  most_even(:across, level, rows, picture, shape, kept)
}

// Returns the positions that a view can slide to without changing its bars.
pub fn with_same_bars(view: View, picture: Extent) -> Region {
  xs = if view.width > picture.width { Span { first: view.x, last: view.x } } else { any_offset }
  ys = if view.height > picture.height { Span { first: view.y, last: view.y } } else { any_offset }
  Region { bounds: Area { xs, ys } }
}

type Axis = across | down

// Bisects on the lean, which works since the positions that lean at most so far are a span.
fn most_even(
  axis: Axis,
  start: Layout,
  allowed: Region,
  picture: Extent,
  shape: Shape,
  kept: [Rect],
) -> Layout {
  proved require is_safe(start, picture, shape, kept) and allowed.has(start.view.x, start.view.y)
  claim is_candidate(result, start.view.size(), allowed, picture, shape, kept)
  claim every other: Layout {
    if is_candidate(other, start.view.size(), allowed, picture, shape, kept) {
      axis.lean(result.view, picture) <= axis.lean(other.view, picture)
    }
  }

  size = start.view.size()
  var best = start, lowest = 0
  while lowest < axis.lean(best.view, picture) {
    invariant lowest >= 0 and is_safe(best, picture, shape, kept) and best.view.size() == size
    invariant every other: Layout {
      if is_candidate(other, size, allowed, picture, shape, kept) {
        lowest <= axis.lean(other.view, picture)
      }
    }

    limit = (lowest + axis.lean(best.view, picture) - 1) / 2
    better = allowed.within(axis.leaning_up_to(limit, size, picture))
    if search.of_size(size, picture, shape, kept, better) is some(found) {
      best = found
    } else {
      lowest = limit + 1
    }
  }

  best
}

// Ranks a view by its two bars along this axis, or is 0 if it has none. It's twice the difference
// between them, and one more or less so that a thinner first bar wins a tie.
fn Axis.lean(self, view: View, picture: Extent) -> Int {
  (offset, both_bars) = match self {
    :across => (view.x, view.width - picture.width)
    :down => (view.y, view.height - picture.height)
  }

  if both_bars <= 0 { 0 } else { (4 * offset + 2 * both_bars - 1).abs() }
}

// The view has to have bars along this axis.
fn Axis.leaning_up_to(self, limit: Int, size: Extent, picture: Extent) -> Area {
  leans = Span { first: -limit, last: limit }
  match self {
    :across => Area { xs: leans.solve(2 * (size.width - picture.width) - 1, 4), ys: any_offset }
    :down => Area { xs: any_offset, ys: leans.solve(2 * (size.height - picture.height) - 1, 4) }
  }
}
