// A slow, plain model of the rules, for small worlds. It paints the screen one dot at a time, and
// shares no arithmetic with the code or with its claims.
import ./geometry { Extent, Rect, View }
import ./rules { Layout, Shape }

pub data World { picture: Extent, shape: Shape, boxes: List<Rect> }

// Numbers from which to build a world. Nearly every choice of them gives a different one.
pub type Dice = [u8; 48]

type Roller { dice: Dice, used: Int = 0 }

fn Roller.below(edit self, limit: Int) -> Int {
  @used += 1
  Int(@dice[@used - 1]) % limit
}

fn Roller.size_up_to(edit self, width: Int, height: Int) -> Extent {
  Extent { width: 1 + @below(width), height: 1 + @below(height) }
}

fn Roller.rects(edit self, room: Extent) -> List<Rect> {
  var rects = List<Rect>()
  for _ in 0..@below(4) {
    size = @size_up_to(room.width.ceil_div(3), room.height.ceil_div(3))
    rects.push(size.at(@below(room.width - size.width + 1), @below(room.height - size.height + 1)))
  }

  rects
}

pub fn world(dice: Dice) -> World {
  var roller = Roller { dice }
  picture = roller.size_up_to(10, 10)
  ratio = roller.size_up_to(3, 3)
  times = 1 + roller.below(4)
  frame = Extent { width: ratio.width * times, height: ratio.height * times }
  caption: Extent? = if roller.below(5) == 4 {
    none
  } else {
    roller.size_up_to(frame.width, frame.height.ceil_div(2))
  }

  World {
    picture,
    shape: Shape { frame, caption, buttons: roller.rects(frame) },
    boxes: roller.rects(picture),
  }
}

// Every layout whose crop is in the picture and in proportion, and whose caption is on screen and
// under no button.
pub fn layouts(picture: Extent, shape: Shape) -> List<Layout> {
  captions = captions_for(shape)
  var all = List<Layout>()
  for width in 1..=picture.width {
    for height in 1..=picture.height {
      if F64(width) / F64(height) != F64(shape.frame.width) / F64(shape.frame.height) { continue }
      for crop in placements(Extent { width, height }, picture) {
        for caption in captions {
          all.push(Layout { view: crop.size().view_at(crop.x, crop.y), caption })
        }
      }
    }
  }

  all
}

fn captions_for(shape: Shape) -> List<Rect?> {
  var captions: List<Rect?> = [none]
  if shape.caption is some(size) {
    captions = []
    for caption in placements(size, shape.frame) {
      if not shape.buttons.any(button => share_a_pixel(button, caption)) { captions.push(caption) }
    }
  }

  captions
}

fn placements(size: Extent, room: Extent) -> List<Rect> {
  var all = List<Rect>()
  for x in 0..room.width - size.width + 1 {
    for y in 0..room.height - size.height + 1 { all.push(size.at(x, y)) }
  }

  all
}

fn has_point(rect: Rect, x: Int, y: Int) -> Bool {
  0 <= x - rect.x < rect.width and 0 <= y - rect.y < rect.height
}

fn share_a_pixel(a: Rect, b: Rect) -> Bool {
  for x in a.x..a.x + a.width {
    for y in a.y..a.y + a.height {
      if has_point(b, x, y) { return true }
    }
  }

  false
}

// Whether every dot of the box can be seen. There are so many dots that each is in just one cell
// and one pixel.
pub fn shows(layout: Layout, shape: Shape, box: Rect) -> Bool {
  view = layout.view
  on_screen = view.size().at(0, 0)
  (left, top) = (box.x - view.x, box.y - view.y)
  if not has_point(on_screen, left, top)
      or not has_point(on_screen, left + box.width - 1, top + box.height - 1) {
    return false
  }

  columns = pixels_showing(left, box.width, view.width, shape.frame.width)
  rows = pixels_showing(top, box.height, view.height, shape.frame.height)
  for x in columns {
    for y in rows {
      if shape.buttons.any(button => has_point(button, x, y)) { return false }
      if layout.caption is some(caption) and has_point(caption, x, y) { return false }
    }
  }

  true
}

fn pixels_showing(first_cell: Int, cell_count: Int, view: Int, frame: Int) -> Set<Int> {
  var pixels = Set<Int>()
  for dot in first_cell * frame..(first_cell + cell_count) * frame { pixels.add(dot / view) }

  pixels
}

pub fn safe_layouts(picture: Extent, shape: Shape, boxes: [Rect]) -> List<Layout> {
  layouts(picture, shape).filter(layout => boxes.all(box => shows(layout, shape, box)))
}

// Every safe layout of the smallest size that has any, among views that are 1% to 90% bars.
pub fn smallest_padded_layouts(picture: Extent, shape: Shape, boxes: [Rect]) -> List<Layout> {
  captions = captions_for(shape)
  for width in 1..=8192 {
    if width * shape.frame.height % shape.frame.width != 0 { continue }
    size = Extent { width, height: width * shape.frame.height / shape.frame.width }
    if size.width <= picture.width and size.height <= picture.height { continue }
    if bar_share(size.view_at(0, 0), picture) > 90 { break }

    var safe = List<Layout>()
    for x in starts(size.width, picture.width) {
      for y in starts(size.height, picture.height) {
        view = size.view_at(x, y)
        if not boxes.all(box => shows(Layout { view, caption: none }, shape, box)) { continue }
        for caption in captions {
          layout = Layout { view, caption }
          if boxes.all(box => shows(layout, shape, box)) { safe.push(layout) }
        }
      }
    }

    if not safe.is_empty() { return safe }
  }

  []
}

// Where a view may start along one side, so that it doesn't both add a bar and cut something off.
fn starts(length: Int, side: Int) -> List<Int> {
  List.filled_by(length + side, at => at - length).filter(start => {
    has_bar = start < 0 or start + length > side
    is_cut = start > 0 or start + length < side
    not (has_bar and is_cut)
  })
}

pub fn bar_share(view: View, picture: Extent) -> Int {
  var outside = 0
  for x in view.x..view.x + view.width {
    for y in view.y..view.y + view.height {
      if not has_point(picture.at(0, 0), x, y) { outside += 1 }
    }
  }

  var percent = 0
  while percent * view.width * view.height < 100 * outside { percent += 1 }

  percent
}

// Keeps the layouts whose top and bottom bars are most nearly equal, and then left and right.
pub fn most_even(layouts: [Layout], picture: Extent) -> List<Layout> {
  best = layouts.min_by(layout => unevenness(layout.view, picture)) else return []
  layouts.filter(layout => unevenness(layout.view, picture) == unevenness(best.view, picture))
}

fn unevenness(view: View, picture: Extent) -> (Int, Int, Int, Int) {
  (top, bottom) = (max(-view.y, 0), max(view.y + view.height - picture.height, 0))
  (left, right) = (max(-view.x, 0), max(view.x + view.width - picture.width, 0))
  ((top - bottom).abs(), top, (left - right).abs(), left)
}

// Takes the boxes in order, and keeps the layouts that don't slice each one, if there are any.
pub fn sparing_most(take layouts: List<Layout>, boxes: [Rect]) -> List<Layout> {
  var best = layouts
  for box in boxes {
    sparing = best.filter(layout => not cuts_through(layout.view, box))
    if not sparing.is_empty() { best = sparing }
  }

  best
}

pub fn cuts_through(view: View, box: Rect) -> Bool {
  var held = 0
  for x in box.x..box.x + box.width {
    for y in box.y..box.y + box.height {
      if has_point(view.size().at(0, 0), x - view.x, y - view.y) { held += 1 }
    }
  }

  0 < held < box.width * box.height
}

pub fn is_caption_on_bars(layout: Layout, shape: Shape, picture: Extent) -> Bool {
  caption = layout.caption else return false
  seen = layout.view
  columns =
    pixels_showing(max(-seen.x, 0), min(seen.width, picture.width), seen.width, shape.frame.width)
  rows = pixels_showing(
    max(-seen.y, 0),
    min(seen.height, picture.height),
    seen.height,
    shape.frame.height,
  )
  not columns.any(x => rows.any(y => has_point(caption, x, y)))
}

// Whether a band of this many pixels, along the frame's top edge, is clear of every box.
pub fn has_room_above(view: View, frame: Extent, boxes: [Rect], headroom: Int) -> Bool {
  boxes.all(
    box => pixels_showing(box.y - view.y, box.height, view.height, frame.height)
      .all(row => row >= headroom)
  )
}
