import ./geometry { View }
import ./model

test "the search agrees with trying every layout" (dice: model.Dice) {
  model.World { picture, shape, boxes } = model.world(dice)
  safe = model.safe_layouts(picture, shape, boxes)
  found = largest(picture, shape, boxes)
  expect found?.view.width == safe.map(layout => layout.view.width).max()
  if found is some(layout) { expect safe.has(layout) }
}

test "the search for a view with bars agrees with trying every one" (dice: model.Dice) {
  model.World { picture, shape, boxes } = model.world(dice)
  safe = model.smallest_padded_layouts(picture, shape, boxes)
  match smallest_padded(picture, shape, boxes) {
    some(layout) => {
      expect safe.has(layout)
      expect bars.share(layout.view.size(), picture) == model.bar_share(layout.view, picture)
    }
    none => expect safe.is_empty()
  }
}

const square = Extent { width: 100, height: 100 }

test "the crop tightens until a subject near the edge is clear of a button" {
  // The subject ends ten rows above the bottom, and the button takes a fifth of the screen.
  shape = Shape { frame: square, buttons: [Rect { x: 0, y: 80, width: 100, height: 20 }] }
  found = largest(square, shape, [Rect { x: 40, y: 70, width: 20, height: 20 }])
  expect found?.view.width == 50
  expect found?.view.y == 50
}

test "the crop shifts until the gap between two subjects starts on a whole pixel" {
  // A pixel is four cells wide, and so is the gap.
  shape = Shape { frame: Extent { width: 4, height: 1 }, caption: Extent { width: 1, height: 1 } }
  boxes = [Rect { x: 3, y: 0, width: 3, height: 4 }, Rect { x: 10, y: 0, width: 6, height: 4 }]
  expect largest(Extent { width: 19, height: 4 }, shape, boxes) == Layout {
    view: View { x: 2, y: 0, width: 16, height: 4 },
    caption: Rect { x: 1, y: 0, width: 1, height: 1 },
  }
}

test "proportions are never rounded" {
  link_card = Shape { frame: Extent { width: 1200, height: 628 } }
  expect largest(Extent { width: 800, height: 600 }, link_card, [])?.view.size()
    == Extent { width: 600, height: 314 }
  expect largest(Extent { width: 299, height: 600 }, link_card, []) is none
}

test "a view may be 90% bars, and no more" {
  dot = Extent { width: 1, height: 1 }
  expect smallest_padded(dot, Shape { frame: Extent { width: 10, height: 1 } }, [])?.view.width
    == 10
  expect smallest_padded(dot, Shape { frame: Extent { width: 11, height: 1 } }, []) is none
}

test "a view's sides may be 8,192, and no more" {
  strip = Extent { width: 4097, height: 4000 }
  tall = Shape { frame: Extent { width: 1, height: 2 } }
  expect smallest_padded(strip, tall, [Rect { x: 0, y: 0, width: 4096, height: 1 }])?.view.size()
    == Extent { width: 4096, height: 8192 }
  expect smallest_padded(strip, tall, [Rect { x: 0, y: 0, width: 4097, height: 1 }]) is none

  banner = Extent { width: 8192, height: 2048 }
  expect smallest_padded(banner, Shape { frame: square }, [banner.at(0, 0)])?.view.width == 8192
}

test "the grid sizes that README.md warns of, and those that it advises" {
  link_card = Shape { frame: Extent { width: 1200, height: 628 } }
  for (width, crop_width) in [(512, 300), (600, 600), (1200, 1200), (2400, 2400)] {
    expect largest(Extent { width, height: width * 2 / 3 }, link_card, [])?.view.width == crop_width
  }

  story = Shape { frame: Extent { width: 1080, height: 1920 } }
  for width in [4608, 4609] {
    picture = Extent { width, height: 3072 }
    expect (smallest_padded(picture, story, [picture.at(0, 0)]) is none) == (width > 4608)
  }
}
