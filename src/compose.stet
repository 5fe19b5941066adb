// Settles where the view and the caption go, once the view's size and its subjects are known. The
// rules here narrow the choice, and taste.stet chooses among the places that they leave.
import ./balance
import ./detail { DetailMap }
import ./geometry { Rect }
import ./rules {
  Layout, Shape, has_same_bars, is_as_even, is_inside, is_safe, prefers_bars, spares_as_well,
}
import ./spare
import ./taste
import ./zoom

// Moves the view and the caption to their final places. `kept` are the boxes that have to stay
// whole and clear, and `marked` are all of the picture's, in the order that they were listed.
pub fn improve(
  start: Layout,
  map: DetailMap,
  shape: Shape,
  kept: [Rect],
  marked: [Rect],
) -> Layout {
  proved require is_safe(start, map.size, shape, kept)
  claim is_safe(result, map.size, shape, kept) and result.view.size() == start.view.size()
  claim if every box in kept { is_inside(box, map.size) } { prefers_bars(result, map.size, shape) }
  claim every other: Layout {
    if is_safe(other, map.size, shape, kept) and other.view.size() == start.view.size() {
      is_as_even(result.view, other.view, map.size)
    }
  }

  claim every other: Layout {
    if is_safe(other, map.size, shape, kept)
        and other.view.size() == start.view.size()
        and has_same_bars(result.view, other.view) {
      spares_as_well(result.view, other.view, marked)
    }
  }

  // 1. A rule: the bars are as nearly equal as they can be. From here on, the view slides only
  // along a direction that has none.
  even = balance.even_out(start, map.size, shape, kept)
  slide = balance.with_same_bars(even.view, map.size)

  // 2. Taste: it slides to the place that looks best.
  favorite = taste.with_best_view(even, slide, map, shape, kept)

  // 3. A rule: it slices no subject that it could spare. Most favorites keep this rule already.
  (clean, sparing) = spare.in_order(favorite, slide, map.size, shape, kept, marked)

  // 4. Taste again, if step 3 had to move the view, since that took the first place that would do.
  // Taste comes before the rule as well because it only samples a large picture's places. Ruling
  // some out changes the samples, so a single choice after the rule could move a view that was
  // fine.
  best = if clean == favorite {
    favorite
  } else {
    taste.with_best_view(clean, sparing, map, shape, kept)
  }

  // 5. A rule and then taste place the caption.
  with_best_caption(best, map, shape, kept)
}

// The rule is that the caption goes wholly off the picture if it can, however quiet the picture is.
pub fn with_best_caption(start: Layout, map: DetailMap, shape: Shape, kept: [Rect]) -> Layout {
  proved require is_safe(start, map.size, shape, kept)
  claim is_safe(result, map.size, shape, kept) and result.view == start.view
  claim if every box in kept { is_inside(box, map.size) } { prefers_bars(result, map.size, shape) }

  size = shape.caption else return start
  view = start.view
  on_bars = zoom.caption_positions(size, view, shape, [map.size.at(0, 0)] + kept)
  positions = if on_bars.all(room => room.is_empty()) {
    zoom.caption_positions(size, view, shape, kept)
  } else {
    on_bars
  }

  caption = taste.best_caption(size, positions, view, map, shape, kept)
    else panic("the starting layout has room for its caption")
  Layout { view, caption }
}
