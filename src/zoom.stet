// Where a view of one size may go, and where its caption may go.
//
// A cell seldom covers a whole number of pixels. So the two are compared in *ticks*, a unit that's
// small enough for both to be whole, and nothing is ever rounded.
import ./area { Area, Region, Span, is_in }
import ./geometry { Extent, Rect, View }
import ./rules { Shape, covers, is_framed, is_inside, is_sliced, is_whole, overlaps }

// Every position that a view can have.
pub const any_offset = Span { first: -geometry.max_side, last: geometry.max_side }
pub const anywhere: Region = Region { bounds: Area { xs: any_offset, ys: any_offset } }

// A view's size in cells, and the size in pixels of the frame that it fills. Across, a cell is
// `frame.width` ticks and a pixel is `view.width` ticks. Down, they're the heights.
pub data Zoom { view: Extent, frame: Extent }

// Returns the positions, in ticks from the picture's corner, where an overlay would cover the box.
fn Zoom.hiding(self, overlay: Extent, box: Rect) -> Area {
  Area {
    xs: Span {
      first: box.x * @frame.width - overlay.width * @view.width + 1,
      last: box.right() * @frame.width - 1,
    },
    ys: Span {
      first: box.y * @frame.height - overlay.height * @view.height + 1,
      last: box.bottom() * @frame.height - 1,
    },
  }
}

// Returns every position in the picture or its bars, in ticks, where an overlay would cover none of
// the boxes.
pub fn Zoom.clear_positions(self, overlay: Extent, picture: Extent, boxes: [Rect]) -> List<Area> {
  claim every view: View, drawn: Rect {
    if view.size() == @view
        and drawn.size() == overlay
        and is_framed(view, picture)
        and is_inside(drawn, @frame) {
      is_in(
        result,
        view.x * @frame.width + drawn.x * @view.width,
        view.y * @frame.height + drawn.y * @view.height,
      ) == every box in boxes { not covers(drawn, box, view, @frame) }
    }
  }

  Area { xs, ys } = framing(@view, picture)
  everywhere = Area {
    xs: Span { first: xs.first * @frame.width, last: (xs.last + @view.width) * @frame.width },
    ys: Span { first: ys.first * @frame.height, last: (ys.last + @view.height) * @frame.height },
  }

  area.without([everywhere], boxes.map(box => @hiding(overlay, box)))
}

// Returns every allowed position of the view that frames the picture, holds the boxes, and leaves
// them clear of the buttons.
pub fn Zoom.view_positions(
  self,
  picture: Extent,
  buttons: [Rect],
  boxes: [Rect],
  allowed: Region = anywhere,
) -> List<Area> {
  claim every x: Int, y: Int {
    if is_in(result, x, y) { framing(@view, picture).has(x, y) }
  }

  claim every view: View {
    if view.size() == @view {
      is_in(result, view.x, view.y)
        == (allowed.has(view.x, view.y) and is_framed(view, picture) and every box in boxes {
          is_whole(box, view) and every button in buttons { not covers(button, box, view, @frame) }
        })
    }
  }

  bounds = holding(@view, picture, boxes).common(allowed.bounds)
  var free = area.only(bounds)
  for at, box in boxes {
    invariant every x: Int, y: Int {
      if is_in(free, x, y) { bounds.has(x, y) }
    }

    invariant every view: View {
      if view.size() == @view {
        is_in(free, view.x, view.y)
          == (bounds.has(view.x, view.y) and every done in boxes[..at] {
            every button in buttons { not covers(button, done, view, @frame) }
          })
      }
    }

    if free.is_empty() { break }
    free = area.without(free, buttons.map(button => @views_hiding(button, box)))
  }

  area.without(free, allowed.holes)
}

fn Zoom.views_hiding(self, button: Rect, box: Rect) -> Area {
  claim every view: View {
    if view.size() == @view {
      result.has(view.x, view.y) == covers(button, box, view, @frame)
    }
  }

  ticks = @hiding(button.size(), box)
  Area {
    xs: ticks.xs.solve(button.x * @view.width, @frame.width),
    ys: ticks.ys.solve(button.y * @view.height, @frame.height),
  }
}

// Returns the positions where a view of this size frames the picture, with each box inside it.
fn holding(size: Extent, picture: Extent, boxes: [Rect]) -> Area {
  claim every x: Int, y: Int {
    if result.has(x, y) { framing(size, picture).has(x, y) }
  }

  claim every view: View {
    if view.size() == size {
      result.has(view.x, view.y)
        == (is_framed(view, picture) and every box in boxes { is_whole(box, view) })
    }
  }

  var positions = framing(size, picture)
  for box in boxes { positions = positions.common(views_around(size, box)) }

  positions
}

// Returns the positions where a view of this size holds all of the box.
fn views_around(size: Extent, box: Rect) -> Area {
  Area {
    xs: Span { first: box.right() - size.width, last: box.x },
    ys: Span { first: box.bottom() - size.height, last: box.y },
  }
}

// Returns the positions where it holds some of the box, but not all.
pub fn views_slicing(size: Extent, box: Rect) -> List<Area> {
  claim every view: View {
    if view.size() == size { is_in(result, view.x, view.y) == is_sliced(box, view) }
  }

  overlapping = Area {
    xs: Span { first: box.x - size.width + 1, last: box.right() - 1 },
    ys: Span { first: box.y - size.height + 1, last: box.bottom() - 1 },
  }

  area.without([overlapping], [views_around(size, box)])
}

// Returns the positions where a view lies within the picture or takes in all of it, each way.
fn framing(size: Extent, picture: Extent) -> Area {
  (across, down) = (picture.width - size.width, picture.height - size.height)
  Area {
    xs: Span { first: min(across, 0), last: max(across, 0) },
    ys: Span { first: min(down, 0), last: max(down, 0) },
  }
}

fn inside(size: Extent, room: Extent) -> Area {
  Area {
    xs: Span { first: 0, last: room.width - size.width },
    ys: Span { first: 0, last: room.height - size.height },
  }
}

// Returns every position in the frame where a caption of this size is under no button.
pub fn readable_positions(size: Extent, shape: Shape) -> List<Area> {
  claim every x: Int, y: Int {
    if is_in(result, x, y) { 0 <= x < shape.frame.width and 0 <= y < shape.frame.height }
  }

  claim every caption: Rect {
    if caption.size() == size {
      is_in(result, caption.x, caption.y)
        == (is_inside(caption, shape.frame)
          and every button in shape.buttons { not overlaps(caption, button) })
    }
  }

  under_buttons = shape.buttons.map(button => Area {
    xs: Span { first: button.x - size.width + 1, last: button.right() - 1 },
    ys: Span { first: button.y - size.height + 1, last: button.bottom() - 1 },
  })

  area.without(area.only(inside(size, shape.frame)), under_buttons)
}

// Returns every position in the frame where a caption of this size is under no button, and covers
// none of the boxes in this view.
pub fn caption_positions(size: Extent, view: View, shape: Shape, boxes: [Rect]) -> List<Area> {
  claim every caption: Rect {
    if caption.size() == size {
      is_in(result, caption.x, caption.y)
        == (is_inside(caption, shape.frame)
          and (every button in shape.buttons { not overlaps(caption, button) })
          and every box in boxes { not covers(caption, box, view, shape.frame) })
    }
  }

  scale = Zoom { view: view.size(), frame: shape.frame }
  area.without(
    readable_positions(size, shape),
    boxes.map(box => scale.captions_hiding(size, view, box)),
  )
}

fn Zoom.captions_hiding(self, size: Extent, view: View, box: Rect) -> Area {
  claim every caption: Rect {
    if caption.size() == size and view.size() == @view {
      result.has(caption.x, caption.y) == covers(caption, box, view, @frame)
    }
  }

  ticks = @hiding(size, box)
  Area {
    xs: ticks.xs.solve(view.x * @frame.width, @view.width),
    ys: ticks.ys.solve(view.y * @frame.height, @view.height),
  }
}

test "a button that only touches a box doesn't cover it" {
  // A cell is 2.5 pixels wide, so the button's five pixels are the view's first two cells.
  scale = Zoom { view: Extent { width: 4, height: 4 }, frame: Extent { width: 10, height: 10 } }
  picture = Extent { width: 12, height: 4 }
  box = Rect { x: 6, y: 0, width: 1, height: 1 }
  [beside] = scale.view_positions(picture, [Rect { x: 0, y: 0, width: 5, height: 10 }], [box])
    else panic("one area")
  expect beside.xs == Span { first: 3, last: 4 }

  [further] = scale.view_positions(picture, [Rect { x: 0, y: 0, width: 6, height: 10 }], [box])
    else panic("one area")
  expect further.xs == Span { first: 3, last: 3 }
}

test "a caption fits exactly between two buttons" {
  shape = Shape {
    frame: Extent { width: 10, height: 10 },
    buttons: [Rect { x: 0, y: 0, width: 10, height: 3 }, Rect { x: 0, y: 5, width: 10, height: 5 }],
  }

  expect readable_positions(Extent { width: 8, height: 2 }, shape)
    == [Area { xs: Span { first: 0, last: 2 }, ys: Span { first: 3, last: 3 } }]
  expect readable_positions(Extent { width: 8, height: 3 }, shape).is_empty()
}
