// What it means for a layout to be safe. The spec functions only state the rules for claims, so
// keep them apart from the code that finds a layout.
import json { Json }
import ./area { Region }
import ./geometry { Extent, Rect, View }

const max_buttons = 16
pub const max_pad = 90

pub type Buttons = List<Rect> where it.size <= max_buttons

// A share of the frame's area, in percent.
pub type Pad = Int where 0 <= it <= max_pad

// A distance in the frame's pixels.
pub type Headroom = Int where 0 <= it <= geometry.max_side

// The screen that a view is scaled to fill. The caption and the buttons are in the frame's pixels.
pub data Shape is Json {
  frame: Extent,
  caption: Extent? = none,
  buttons: Buttons = [],
  pad: Pad? = none,            // the most that may be bars, if no crop will do
  headroom: Headroom? = none,  // the room that's wanted above a crop's highest required subject
}

// The view is in the picture's cells, and the caption is in the frame's pixels.
pub data Layout { view: View, caption: Rect? }

// Whether a layout follows every rule, and keeps each of these boxes whole and clear.
pub spec fn is_safe(layout: Layout, picture: Extent, shape: Shape, boxes: [Rect]) -> Bool {
  is_framed(layout.view, picture)
    and layout.view.width * shape.frame.height == layout.view.height * shape.frame.width
    and has_readable_caption(layout, shape)
    and every box in boxes { keeps(layout, shape, box) }
}

// Whether a layout is one that a search may choose: it's safe, and its view has this size and an
// allowed position.
pub spec fn is_candidate(
  layout: Layout,
  size: Extent,
  allowed: Region,
  picture: Extent,
  shape: Shape,
  boxes: [Rect],
) -> Bool {
  is_safe(layout, picture, shape, boxes)
    and layout.view.size() == size
    and allowed.has(layout.view.x, layout.view.y)
}

pub spec fn has_readable_caption(layout: Layout, shape: Shape) -> Bool {
  wanted = shape.caption else return layout.caption is none
  layout.caption is some(caption)
    and caption.width == wanted.width
    and caption.height == wanted.height
    and is_inside(caption, shape.frame)
    and every button in shape.buttons { not overlaps(caption, button) }
}

pub spec fn keeps(layout: Layout, shape: Shape, box: Rect) -> Bool {
  is_whole(box, layout.view)
    and (every button in shape.buttons { not covers(button, box, layout.view, shape.frame) })
    and not (layout.caption is some(caption) and covers(caption, box, layout.view, shape.frame))
}

pub spec fn is_inside(rect: Rect, extent: Extent) -> Bool {
  rect.x + rect.width <= extent.width and rect.y + rect.height <= extent.height
}

pub spec fn is_crop(view: View, picture: Extent) -> Bool {
  0 <= view.x <= picture.width - view.width and 0 <= view.y <= picture.height - view.height
}

// Across, the view either lies within the picture or takes in all of it, and likewise down.
pub spec fn is_framed(view: View, picture: Extent) -> Bool {
  is_nested(view.x, view.width, picture.width) and is_nested(view.y, view.height, picture.height)
}

spec fn is_nested(start: Int, length: Int, side: Int) -> Bool {
  (0 <= start and start + length <= side) or (start <= 0 and side <= start + length)
}

// Whether at most this much of the view's area is outside the picture.
pub spec fn has_bars_up_to(percent: Int, view: View, picture: Extent) -> Bool {
  columns = min(view.x + view.width, picture.width) - max(view.x, 0)
  rows = min(view.y + view.height, picture.height) - max(view.y, 0)
  100 * (view.width * view.height - columns * rows) <= percent * (view.width * view.height)
}

// Whether the top and bottom bars are as nearly equal as those of another view of this size, and
// if they're the same, whether the left and right ones are.
pub spec fn is_as_even(view: View, other: View, picture: Extent) -> Bool {
  is_as_even_along(view.y, other.y, view.height, picture.height)
    and if max(-view.y, 0) == max(-other.y, 0) {
      is_as_even_along(view.x, other.x, view.width, picture.width)
    }
}

// In a tie, the first bar has to be the thinner.
pub spec fn is_as_even_along(start: Int, other: Int, length: Int, side: Int) -> Bool {
  gap = (max(-start, 0) - max(start + length - side, 0)).abs()
  other_gap = (max(-other, 0) - max(other + length - side, 0)).abs()
  gap < other_gap or (gap == other_gap and max(-start, 0) <= max(-other, 0))
}

// Whether the caption is wholly off the picture, if it could be in this view.
pub spec fn prefers_bars(layout: Layout, picture: Extent, shape: Shape) -> Bool {
  every caption: Rect {
    if has_readable_caption(Layout { view: layout.view, caption }, shape)
        and not covers(caption, picture.at(0, 0), layout.view, shape.frame) {
      layout.caption is some(chosen)
        and not covers(chosen, picture.at(0, 0), layout.view, shape.frame)
    }
  }
}

// Whether the shape's `headroom` would fit above the box, if the view's top edge were at this row.
pub spec fn has_room_above(box: Rect, row: Int, view: View, shape: Shape) -> Bool {
  headroom = shape.headroom else return true
  (box.y - row) * shape.frame.height >= headroom * view.height
}

// Whether the view is `from`, or differs only in being higher.
pub spec fn is_straight_up(view: View, from: View) -> Bool {
  view.size() == from.size() and view.x == from.x and view.y <= from.y
}

// Whether two views of one size have the same bars. Crops always do, since they have none.
pub spec fn has_same_bars(view: View, other: View) -> Bool {
  max(-view.x, 0) == max(-other.x, 0) and max(-view.y, 0) == max(-other.y, 0)
}

// Whether `other` spares a box that `view` slices only by slicing an earlier one that it spares.
pub spec fn spares_as_well(view: View, other: View, boxes: [Rect]) -> Bool {
  every at in 0..boxes.size {
    if is_sliced(boxes[at], view) and not is_sliced(boxes[at], other) {
      any earlier in 0..at {
        is_sliced(boxes[earlier], other) and not is_sliced(boxes[earlier], view)
      }
    }
  }
}

// Whether the view holds some of the box, but not all of it.
pub spec fn is_sliced(box: Rect, view: View) -> Bool {
  view.x < box.x + box.width
    and box.x < view.x + view.width
    and view.y < box.y + box.height
    and box.y < view.y + view.height
    and not is_whole(box, view)
}

pub spec fn is_whole(box: Rect, view: View) -> Bool {
  view.x <= box.x
    and box.x + box.width <= view.x + view.width
    and view.y <= box.y
    and box.y + box.height <= view.y + view.height
}

pub spec fn overlaps(a: Rect, b: Rect) -> Bool {
  a.x < b.x + b.width and b.x < a.x + a.width and a.y < b.y + b.height and b.y < a.y + a.height
}

// Whether something drawn on the frame hides any part of a box in the picture. The picture's column
// x appears at (x - view.x) * frame.width / view.width, which is multiplied out to stay exact.
pub spec fn covers(overlay: Rect, box: Rect, view: View, frame: Extent) -> Bool {
  overlay.x * view.width < (box.x + box.width - view.x) * frame.width
    and (box.x - view.x) * frame.width < (overlay.x + overlay.width) * view.width
    and overlay.y * view.height < (box.y + box.height - view.y) * frame.height
    and (box.y - view.y) * frame.height < (overlay.y + overlay.height) * view.height
}
