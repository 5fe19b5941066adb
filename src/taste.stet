// Chooses the best-looking of the places that the rules leave. The costs here are a matter of
// taste, and can be changed freely, since only safe layouts are ever compared.
import ./area { Area, Region, is_in }
import ./detail { DetailMap }
import ./geometry { Extent, Length, Rect, View }
import ./rules { Layout, Shape, is_candidate, is_safe }
import ./zoom { Zoom }

// A view's cost is in shares of the picture's detail, so that leaving all of it out costs 1.
const off_center_cost = 3.0  // times the square of how far the subjects are from the view's middle
const tie_break_cost = 0.05  // the same for the picture's middle, if there are no subjects

// A caption's cost is in levels of brightness, like the average detail under it.
const crowded_cost = 8.0  // for having no margin from the frame's edge, a button or a subject
const drift_cost = 0.5    // times its distance from the middle of the frame's bottom edge
const margins_per_side = 30

// Moves the view to the best of the allowed positions.
pub fn with_best_view(
  start: Layout,
  allowed: Region,
  map: DetailMap,
  shape: Shape,
  kept: [Rect],
) -> Layout {
  proved require is_safe(start, map.size, shape, kept) and allowed.has(start.view.x, start.view.y)
  claim is_candidate(result, start.view.size(), allowed, map.size, shape, kept)

  size = start.view.size()
  positions =
    Zoom { view: size, frame: shape.frame }.view_positions(map.size, shape.buttons, kept, allowed)
  focus = geometry.bounds(kept)
  var best = start, lowest = view_cost(start.view, map, focus)
  for (x, y) in area.samples(positions) {
    invariant is_safe(best, map.size, shape, kept) and best.view.size() == size

    view = size.view_at(x, y)
    cost = view_cost(view, map, focus)
    if cost >= lowest { continue }
    best = with_any_caption(view, shape, kept) else continue
    lowest = cost
  }

  best
}

fn with_any_caption(view: View, shape: Shape, kept: [Rect]) -> Layout? {
  size = shape.caption else return Layout { view, caption: none }
  room =
    try zoom.caption_positions(size, view, shape, kept).first_where(room => not room.is_empty())
  Layout { view, caption: size.at(room.xs.first, room.ys.first) }
}

fn view_cost(view: View, map: DetailMap, focus: Rect?) -> F64 {
  whole = map.size.at(0, 0)
  total = map.within(whole)
  left_out = if total == 0 { 0.0 } else { F64(total - detail_in(view, map)) / F64(total) }
  left_out + match focus {
    some(subjects) => off_center_cost * off_center(subjects, view)
    none => tie_break_cost * off_center(whole, view)
  }
}

// Bars have no detail.
fn detail_in(cells: View, map: DetailMap) -> Int {
  map.within(cells.part_of(map.size) else return 0)
}

// The square of the distance between the two middles, where the view's own sides count as 1.
fn off_center(rect: Rect, view: View) -> F64 {
  across = F64(rect.x + rect.right() - view.x - view.right()) / F64(2 * view.width)
  down = F64(rect.y + rect.bottom() - view.y - view.bottom()) / F64(2 * view.height)
  across * across + down * down
}

// Returns the best of these positions for a caption, if there are any.
pub fn best_caption(
  size: Extent,
  positions: [Area],
  view: View,
  map: DetailMap,
  shape: Shape,
  kept: [Rect],
) -> Rect? {
  claim if result is some(best) { best.size() == size and is_in(positions, best.x, best.y) }
  claim every x: Int, y: Int {
    if is_in(positions, x, y) { result is not none }
  }

  roomy = roomy_positions(size, view, shape, kept)
  (x, y) = try area.samples(positions)
    .min_by(((left, top)) => caption_cost(size.at(left, top), view, shape.frame, map, roomy))
  size.at(x, y)
}

// Returns the positions where a caption has a margin all around it.
fn roomy_positions(size: Extent, view: View, shape: Shape, kept: [Rect]) -> List<Area> {
  margin = min(shape.frame.width, shape.frame.height) / margins_per_side
  width = Length.of(size.width + 2 * margin) else return []
  height = Length.of(size.height + 2 * margin) else return []
  zoom.caption_positions(Extent { width, height }, view, shape, kept)
    .map(padded => padded.shifted(margin))
}

fn caption_cost(caption: Rect, view: View, frame: Extent, map: DetailMap, roomy: [Area]) -> F64 {
  cells = cells_under(caption, view, frame)
  busyness = F64(detail_in(cells, map)) / F64(cells.size().area())
  crowding = if roomy.any(room => room.has(caption.x, caption.y)) { 0.0 } else { crowded_cost }
  across = F64(caption.x + caption.right() - frame.width).abs() / F64(2 * frame.width)
  up = F64(frame.height - caption.bottom()) / F64(frame.height)
  busyness + crowding + drift_cost * (across + up)
}

// The cells that are wholly or partly behind the caption, in the picture or its bars.
fn cells_under(caption: Rect, view: View, frame: Extent) -> View {
  left = caption.x * view.width / frame.width
  top = caption.y * view.height / frame.height
  View {
    x: view.x + left,
    y: view.y + top,
    width: (caption.right() * view.width).ceil_div(frame.width) - left,
    height: (caption.bottom() * view.height).ceil_div(frame.height) - top,
  }
}
