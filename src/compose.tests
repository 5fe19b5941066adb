import ./geometry { Extent, View }
import ./search

const wide = Extent { width: 300, height: 100 }
const square = Extent { width: 600, height: 600 }
const with_words: Shape = Shape { frame: square, caption: Extent { width: 300, height: 60 } }

// A picture that's checkered in the busy rectangles, and flat elsewhere.
fn picture(size: Extent, busy: [Rect]) -> DetailMap {
  detail.analyze(size, List.filled_by(size.area(), at => {
    (x, y) = (at % size.width, at / size.width)
    is_busy = busy.any(rect => rect.x <= x < rect.right() and rect.y <= y < rect.bottom())
    if is_busy and (x + y) % 2 == 0 { u8(200) } else { u8(100) }
  }))
}

fn composed(map: DetailMap, shape: Shape, kept: [Rect], lost: [Rect] = []) -> Layout {
  start = search.largest(map.size, shape, kept) else panic("the shape is possible")
  improve(start, map, shape, kept, kept + lost)
}

test "a blank picture is cropped in the middle, with its caption centered near the bottom" {
  layout = composed(picture(wide, []), with_words, [])
  expect layout.view.x == 100
  expect layout.caption is some(caption) and caption.x == 150 and 570 <= caption.bottom() <= 580
}

test "the crop goes where the detail is" {
  busy = Rect { x: 220, y: 20, width: 60, height: 60 }
  crop = composed(picture(wide, [busy]), with_words, []).view
  expect crop.x <= busy.x and busy.right() <= crop.right()
}

test "a subject is centered, unless there's detail to one side" {
  ann = Rect { x: 50, y: 30, width: 20, height: 20 }
  expect composed(picture(wide, []), with_words, [ann]).view.x == 10
  beside = Rect { x: 105, y: 0, width: 15, height: 100 }
  expect 20 <= composed(picture(wide, [beside]), with_words, [ann]).view.x <= 22
}

test "a subject that can't be kept is left out rather than sliced" {
  ann = Rect { x: 50, y: 30, width: 20, height: 20 }
  bob = Rect { x: 105, y: 30, width: 60, height: 20 }
  expect composed(picture(wide, []), with_words, [ann], [bob]).view.right() == 105
}

test "of the places that spare a lost subject, the one with the most detail wins" {
  // The crop that would hold most of Bob's detail slices him, and the clean ones are on both sides.
  bob = Rect { x: 100, y: 0, width: 101, height: 100 }
  size = Extent { width: 320, height: 100 }
  for (detail_x, crop_x) in [(10, 0), (310, 219)] {
    busy = Rect { x: detail_x, y: 0, width: 8, height: 100 }
    expect composed(picture(size, [bob, busy]), with_words, [], [bob]).view.x == crop_x
  }
}

test "a subject is spared even if only one place in thousands does it" {
  size = Extent { width: 8192, height: 100 }
  left = Rect { x: 0, y: 0, width: 3001, height: 10 }
  right = Rect { x: 3101, y: 0, width: 5091, height: 10 }
  expect composed(picture(size, []), with_words, [], [left, right]).view.x == 3001
}

test "the caption finds the one quiet band" {
  size = Extent { width: 100, height: 100 }
  busy = [Rect { x: 0, y: 0, width: 100, height: 20 }, Rect { x: 0, y: 36, width: 100, height: 64 }]
  caption = composed(picture(size, busy), with_words, []).caption else panic("it has a caption")
  expect 20 * 6 <= caption.y and caption.bottom() <= 36 * 6
}

test "a caption as large as the largest frame has no margin, and still fits" {
  frame = Extent { width: 8192, height: 8192 }
  expect composed(picture(wide, []), Shape { frame, caption: frame }, []).caption == frame.at(0, 0)
}

fn padded(map: DetailMap, shape: Shape, kept: [Rect]) -> Layout {
  start = search.smallest_padded(map.size, shape, kept) else panic("bars make it possible")
  improve(start, map, shape, kept, kept)
}

test "a view slides as a crop does, along the direction that has no bars" {
  // The smallest view with bars is 101 cells each way.
  shape = Shape { frame: square }
  ann = Rect { x: 50, y: 30, width: 21, height: 20 }
  expect padded(picture(wide, []), shape, [ann]).view
    == View { x: 10, y: 0, width: 101, height: 101 }
  beside = Rect { x: 106, y: 0, width: 15, height: 100 }
  expect 20 <= padded(picture(wide, [beside]), shape, [ann]).view.x <= 22

  tall = Extent { width: 100, height: 300 }
  expect padded(picture(tall, []), shape, [Rect { x: 30, y: 50, width: 20, height: 21 }]).view
    == View { x: 0, y: 10, width: 101, height: 101 }
}

test "a caption that's too tall for a bar finds the quiet side, with bars counting as quiet" {
  // The bars are 50 cells tall and the caption 60, so it has to be over ten of the picture's rows.
  size = Extent { width: 200, height: 100 }
  shape = Shape { frame: square, caption: Extent { width: 300, height: 180 } }
  band = Rect { x: 0, y: 45, width: 200, height: 10 }
  busy_below = picture(size, [Rect { x: 0, y: 50, width: 200, height: 50 }])
  expect padded(busy_below, shape, [band]).caption is some(above) and above.bottom() <= 95 * 3

  // With no quiet side, it's over as little of the picture as it can be.
  layout = padded(picture(size, [size.at(0, 0)]), shape, [band])
  expect layout.view.y == -50 and layout.caption?.y == 420
}
