// Keeps a view's edges from running through the subjects that it can't keep.
import ./area { Region }
import ./geometry { Extent, Rect, View }
import ./rules { Layout, Shape, is_candidate, is_safe, is_sliced, spares_as_well }
import ./search
import ./zoom

// Takes the marked boxes in order, and spares each one that a safe layout can, along with those
// that are spared already. Returns such a layout, which is `start` if that will do, and the
// allowed positions where a view slices none of the spared boxes.
pub fn in_order(
  start: Layout,
  allowed: Region,
  picture: Extent,
  shape: Shape,
  kept: [Rect],
  marked: [Rect],
) -> (Layout, Region) {
  proved require is_safe(start, picture, shape, kept) and allowed.has(start.view.x, start.view.y)
  claim is_candidate(result.0, start.view.size(), result.1, picture, shape, kept)
  claim every x: Int, y: Int {
    if result.1.has(x, y) { allowed.has(x, y) }
  }

  // Any of the places that remain is as good as the one that was found.
  claim every clean: Layout, other: Layout {
    if clean.view.size() == start.view.size()
        and result.1.has(clean.view.x, clean.view.y)
        and is_candidate(other, start.view.size(), allowed, picture, shape, kept) {
      spares_as_well(clean.view, other.view, marked)
    }
  }

  size = start.view.size()
  var best = start, remaining = allowed
  for at, box in marked {
    // A position is ruled out only for slicing an earlier box, which all that remain spare.
    invariant every clean: View, other: View {
      if clean.size() == size
          and other.size() == size
          and remaining.has(clean.x, clean.y)
          and allowed.has(other.x, other.y)
          and not remaining.has(other.x, other.y) {
        any earlier in 0..at {
          is_sliced(marked[earlier], other) and not is_sliced(marked[earlier], clean)
        }
      }
    }

    stricter = remaining.outside(zoom.views_slicing(size, box))
    if best.view.slices(box) {
      best = search.of_size(size, picture, shape, kept, stricter) else continue
    }

    remaining = stricter
  }

  (best, remaining)
}
