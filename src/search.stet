// Finds a safe layout whenever there is one, with no regard to how it looks.
import ./area { Area, Region, Span, is_in }
import ./bars
import ./geometry { Extent, Length, Offset, Rect, SignedOffset }
import ./rules { Layout, Shape, has_bars_up_to, is_candidate, is_crop, is_safe }
import ./zoom { Zoom }

// Returns a safe layout with the largest crop that any has.
pub fn largest(picture: Extent, shape: Shape, boxes: [Rect]) -> Layout? {
  claim if result is some(found) {
    is_safe(found, picture, shape, boxes) and is_crop(found.view, picture)
  }

  claim every other: Layout {
    if is_safe(other, picture, shape, boxes) and is_crop(other.view, picture) {
      result is some(found) and other.view.width <= found.view.width
    }
  }

  if is_caption_hopeless(shape) { return none }

  // A size that fails says nothing about the next, since the buttons shrink with the view.
  for width in reverse 1..picture.width + 1 {
    invariant every other: Layout {
      if is_safe(other, picture, shape, boxes) and is_crop(other.view, picture) {
        other.view.width < width
      }
    }

    size = in_proportion(width, shape.frame) else continue
    if size.height > picture.height { continue }
    if of_size(size, picture, shape, boxes) is some(found) { return found }
  }

  none
}

// Returns a safe layout with the smallest view that has bars, if any `pad` could allow them.
pub fn smallest_padded(picture: Extent, shape: Shape, boxes: [Rect]) -> Layout? {
  claim if result is some(found) {
    is_safe(found, picture, shape, boxes) and is_padded(found, picture)
  }

  claim every other: Layout {
    if is_safe(other, picture, shape, boxes) and is_padded(other, picture) {
      result is some(found) and found.view.width <= other.view.width
    }
  }

  if is_caption_hopeless(shape) { return none }
  for width in 1..geometry.max_side + 1 {
    invariant every other: Layout {
      if is_safe(other, picture, shape, boxes) and is_padded(other, picture) {
        other.view.width >= width
      }
    }

    size = in_proportion(width, shape.frame) else continue
    if not (1 <= bars.share(size, picture) <= rules.max_pad) { continue }
    if of_size(size, picture, shape, boxes) is some(found) { return found }
  }

  none
}

spec fn is_padded(layout: Layout, picture: Extent) -> Bool {
  not is_crop(layout.view, picture) and has_bars_up_to(90, layout.view, picture)
}

// No view can help a caption that the frame and the buttons leave no room for.
fn is_caption_hopeless(shape: Shape) -> Bool {
  shape.caption is some(caption) and zoom.readable_positions(caption, shape).is_empty()
}

// Returns the size with this width and the frame's proportions, if its height is whole.
fn in_proportion(width: Length, frame: Extent) -> Extent? {
  claim every size: Extent {
    (result == size)
      == (size.width == width and size.width * frame.height == size.height * frame.width)
  }

  if width * frame.height % frame.width != 0 { return none }
  Extent { width, height: try Length.of(width * frame.height / frame.width) }
}

// Returns a safe layout whose view has this size and an allowed position.
pub fn of_size(
  size: Extent,
  picture: Extent,
  shape: Shape,
  boxes: [Rect],
  allowed: Region = zoom.anywhere,
) -> Layout? {
  proved require size.width * shape.frame.height == size.height * shape.frame.width
  claim if result is some(found) { is_candidate(found, size, allowed, picture, shape, boxes) }

  claim every other: Layout {
    if is_candidate(other, size, allowed, picture, shape, boxes) { result is not none }
  }

  scale = Zoom { view: size, frame: shape.frame }
  views = scale.view_positions(picture, shape.buttons, boxes, allowed)
  first = try views.first_where(positions => not positions.is_empty())
  caption = shape.caption
    else return Layout { view: size.view_at(first.xs.first, first.ys.first), caption: none }

  captions = zoom.readable_positions(caption, shape)
  clear = scale.clear_positions(caption, picture, boxes)

  // Every safe layout is among the pairs that are searched.
  prove every other: Layout {
    if is_candidate(other, size, allowed, picture, shape, boxes) {
      other.caption is some(drawn)
        and are_paired(
          Offsets { cell: other.view.x, pixel: drawn.x },
          Offsets { cell: other.view.y, pixel: drawn.y },
          scale,
          views,
          captions,
          clear,
        )
    }
  }

  (across, down) = try pair_up(scale, views, captions, clear)
  Layout {
    view: size.view_at(across.cell, down.cell),
    caption: caption.at(across.pixel, down.pixel),
  }
}

// Along one axis, where the view is in the picture, and where the caption is in the frame.
data Offsets { cell: SignedOffset, pixel: Offset }

// How far that puts the caption from the picture's edge.
spec fn Offsets.ticks(self, per_cell: Length, per_pixel: Length) -> Int {
  @cell * per_cell + @pixel * per_pixel
}

// Picks a position from `views` and one from `captions` that put the caption in `clear`. Within one
// area of each, the two axes don't affect each other.
fn pair_up(scale: Zoom, views: [Area], captions: [Area], clear: [Area]) -> (Offsets, Offsets)? {
  claim if result is some((across, down)) {
    are_paired(across, down, scale, views, captions, clear)
  }

  claim every across: Offsets, down: Offsets {
    if are_paired(across, down, scale, views, captions, clear) { result is not none }
  }

  Zoom { view: size, frame } = scale
  for view in views {
    for caption in captions {
      for ticks in clear {
        across = align(view.xs, caption.xs, ticks.xs, frame.width, size.width) else continue
        down = align(view.ys, caption.ys, ticks.ys, frame.height, size.height) else continue
        return (across, down)
      }
    }
  }

  none
}

spec fn are_paired(
  across: Offsets,
  down: Offsets,
  scale: Zoom,
  views: [Area],
  captions: [Area],
  clear: [Area],
) -> Bool {
  is_in(views, across.cell, down.cell)
    and is_in(captions, across.pixel, down.pixel)
    and is_in(
      clear,
      across.ticks(scale.frame.width, scale.view.width),
      down.ticks(scale.frame.height, scale.view.height),
    )
}

// Picks one of the cells and one of the pixels, so that together they come to one of the ticks.
fn align(cells: Span, pixels: Span, ticks: Span, per_cell: Length, per_pixel: Length) -> Offsets? {
  claim if result is some(found) {
    cells.has(found.cell)
      and pixels.has(found.pixel)
      and ticks.has(found.ticks(per_cell, per_pixel))
  }

  claim every other: Offsets {
    if cells.has(other.cell)
        and pixels.has(other.pixel)
        and ticks.has(other.ticks(per_cell, per_pixel)) {
      result is not none
    }
  }

  in_reach = Span {
    first: ticks.first - pixels.last * per_pixel,
    last: ticks.last - pixels.first * per_pixel,
  }

  // The first of these works, unless `ticks` is narrow enough to fall between two pixels.
  candidates = cells.common(in_reach.solve(0, per_cell))
  for cell in candidates.first..candidates.last + 1 {
    invariant every other: Offsets {
      if cells.has(other.cell)
          and pixels.has(other.pixel)
          and ticks.has(other.ticks(per_cell, per_pixel)) {
        candidates.has(other.cell) and other.cell >= cell
      }
    }

    fitting = pixels.common(ticks.solve(cell * per_cell, per_pixel))
    if not fitting.is_empty() { return Offsets { cell, pixel: fitting.first } }
  }

  none
}
