import random
import ./model
import ./rules { Headroom }

fn blank(size: Extent) -> DetailMap { detail.analyze(size, List.filled(size.area(), u8(0))) }

fn subjects_in(boxes: [Rect], required_bits: u8) -> List<Subject> {
  List.filled_by(boxes.size, at => Subject {
    name: "{at}",
    box: boxes[at],
    required: (required_bits >> at) % 2 == 0,
  })
}

// Compares the outcomes with and without `pad` with the model, and returns what kind the first was.
fn check_world(world: model.World, required_bits: u8, brightness: [u8], pad: Pad) -> Text {
  model.World { picture, shape, boxes } = world
  subjects = subjects_in(boxes, required_bits)
  required = subjects.filter(subject => subject.required).map(subject => subject.box)
  map = detail.analyze(picture, brightness[..picture.area()])
  unpadded = choose(map, shape, subjects)
  outcome = choose(map, Shape { ..shape, pad }, subjects)
  crops = model.safe_layouts(picture, shape, required)
  if crops.map(crop => crop.view.width).max() is some(widest) {
    expect outcome == unpadded
    :placed(layout, lost) = outcome else panic("a crop would do")
    best = keeping_most(crops.filter(crop => crop.view.width == widest), shape, subjects, lost)
    expect model.sparing_most(best, lost_boxes(subjects, lost)).has(layout)
    return if lost.is_empty() { "placed" } else { "placed with a loss" }
  }

  hindrance = plain_hindrance(picture, shape, required)
  expect unpadded == :impossible(hindrance, none)
  views = model.smallest_padded_layouts(picture, shape, required)
  if hindrance is :picture_too_small or views.is_empty() {
    expect outcome == unpadded
    return hindrance.name
  }

  needs = model.bar_share(views[0].view, picture)
  if needs > pad {
    expect outcome == :impossible(hindrance, needs)
    return "needs more"
  }

  :padded(layout, lost, percent) = outcome else panic("a view would do")
  expect percent == needs
  best = model.most_even(keeping_most(views, shape, subjects, lost), picture)
  expect model.sparing_most(best, lost_boxes(subjects, lost)).has(layout)
  on_bars = best.filter(
    other => other.view == layout.view and model.is_caption_on_bars(other, shape, picture)
  )
  expect on_bars.is_empty() or on_bars.has(layout)
  if lost.is_empty() { "padded" } else { "padded with a loss" }
}

fn lost_boxes(subjects: [Subject], lost: [Name]) -> List<Rect> {
  subjects.filter(subject => lost.has(subject.name)).map(subject => subject.box)
}

// Returns the layouts that keep each subject that still fits, and checks that the rest are `lost`.
fn keeping_most(
  take layouts: List<Layout>,
  shape: Shape,
  subjects: [Subject],
  lost: [Name],
) -> List<Layout> {
  var best = layouts
  for subject in subjects {
    showing = best.filter(other => model.shows(other, shape, subject.box))
    expect lost.has(subject.name) == showing.is_empty()
    if not showing.is_empty() { best = showing }
  }

  best
}

fn plain_hindrance(picture: Extent, shape: Shape, required: [Rect]) -> Hindrance {
  bare = Shape { frame: shape.frame }
  crops = model.layouts(picture, bare)
  whole = crops.filter(crop => required.all(box => model.shows(crop, bare, box)))
  clear = whole.filter(crop => required.all(box => model.shows(crop, shape, box)))
  if crops.is_empty() { return :picture_too_small }
  if whole.is_empty() { return :subjects_would_be_cut }
  if clear.is_empty() { :buttons_would_cover } else { :no_room_for_caption }
}

test "an outcome agrees with trying every layout" (
  dice: model.Dice,
  required_bits: u8,
  brightness: [u8; 100],
  pad: Pad,
) {
  _ = check_world(model.world(dice), required_bits, brightness, pad)
}

fn roll(edit rng: random.Rng) -> model.Dice {
  var dice: model.Dice = [0; 48]
  for edit die in dice { die = u8(rng.below(256)) }

  dice
}

// Generated values lean toward the smallest worlds, so this draws evenly as well.
test "evenly drawn worlds agree too, and reach every kind of outcome" {
  var rng = random.new(1), counts = Map<Text, Int>()
  for _ in 0..3000 {
    dice = roll(edit rng)
    brightness = List.filled_by(100, _ => u8(rng.below(256)))
    counts.increment(check_world(model.world(dice), u8(rng.below(256)), brightness, rng.below(91)))
  }

  expect counts.size == 9
  expect counts.all((_, count) => count >= 30)
}

// Few small worlds have a lost subject that one place slices and another doesn't. So these have a
// longer picture, and more and larger boxes, of which at most the first is required.
test "crowded worlds agree too, with subjects both sliced and spared in crops and in views" {
  var rng = random.new(1), counts = Map<(Text, Bool), Int>()
  for _ in 0..4000 {
    var world = model.world(roll(edit rng))
    if rng.below(2) == 0 { world.picture.width += 10 } else { world.picture.height += 10 }
    Extent { width, height } = world.picture
    world.boxes = List.filled_by(2 + rng.below(5), _ => {
      size = Extent { width: 1 + rng.below(min(width, 5)), height: 1 + rng.below(min(height, 5)) }
      size.at(rng.below(width - size.width + 1), rng.below(height - size.height + 1))
    })

    brightness = List.filled_by(width * height, _ => u8(rng.below(256)))
    required_bits = u8(254 + rng.below(2))
    kind = check_world(world, required_bits, brightness, 90)
    subjects = subjects_in(world.boxes, required_bits)
    map = detail.analyze(world.picture, brightness)
    outcome = choose(map, Shape { ..world.shape, pad: 90 }, subjects)
    if outcome is :placed(layout, lost) | :padded(layout, lost, _) {
      for box in lost_boxes(subjects, lost) {
        counts.increment((kind, model.cuts_through(layout.view, box)))
      }
    }
  }

  expect counts.size == 4
  expect counts.all((_, count) => count >= 100)
}

test "of two optional subjects that don't both fit, the one listed first is kept" {
  map = blank(Extent { width: 12, height: 4 })
  shape = Shape { frame: Extent { width: 1, height: 1 } }
  ann = Subject { name: "ann", box: Rect { x: 0, y: 0, width: 2, height: 2 }, required: false }
  bob = Subject { name: "bob", box: Rect { x: 10, y: 0, width: 2, height: 2 }, required: false }
  expect choose(map, shape, [ann, bob]) is :placed(_, ["bob"])
  expect choose(map, shape, [bob, ann]) is :placed(_, ["ann"])
  expect choose(map, shape, [ann, Subject { ..bob, required: true }]) is :placed(_, ["ann"])
}

// Compares the answer with moving the usual crop up a row at a time, and returns what kind it was.
fn check_headroom(
  world: model.World,
  required_bits: u8,
  brightness: [u8],
  headroom: Headroom,
) -> Text {
  model.World { picture, shape, boxes } = world
  subjects = subjects_in(boxes, required_bits)
  required = subjects.filter(subject => subject.required).map(subject => subject.box)
  map = detail.analyze(picture, brightness[..picture.area()])
  usual = choose(map, shape, subjects)
  outcome = answer(map, Shape { ..shape, headroom }, subjects)
  expect answer(map, shape, subjects) == usual
  :placed(start, _) = usual else {
    expect outcome == usual
    return "no crop"
  }

  safe = model.safe_layouts(picture, shape, required)
  var wanted = start.view, reached = start.view
  while wanted.y > 0 and not model.has_room_above(wanted, shape.frame, required, headroom) {
    wanted.y -= 1
    if safe.any(other => other.view == wanted) { reached = wanted }
  }

  has_room = model.has_room_above(reached, shape.frame, required, headroom)
  if reached == start.view {
    expect outcome == usual
    return if has_room { "had the room" } else { "blocked" }
  }

  :placed(layout, lost) = outcome else panic("it's still a crop")
  expect keeping_most(safe.filter(other => other.view == reached), shape, subjects, lost)
    .has(layout)
  if not lost.is_empty() {
    "moved with a loss"
  } else if has_room {
    "moved"
  } else {
    "moved part way"
  }
}

test "a headroom agrees with moving the crop a row at a time" (
  dice: model.Dice,
  required_bits: u8,
  brightness: [u8; 100],
  pad: Pad?,
  headroom: Headroom,
) {
  world = model.world(dice)
  padded = model.World { ..world, shape: Shape { ..world.shape, pad } }
  _ = check_headroom(padded, required_bits, brightness, headroom)
}

// Few small worlds let a crop move, so this adds rows above and below, and draws headrooms that fit
// in the frame.
test "evenly drawn headrooms agree too, and reach every kind of move" {
  var rng = random.new(1), counts = Map<Text, Int>()
  for _ in 0..8000 {
    var world = model.world(roll(edit rng))
    world.picture.height += 6
    for edit box in world.boxes { box.y += 3 }

    brightness = List.filled_by(160, _ => u8(rng.below(256)))
    headroom = rng.below(world.shape.frame.height + 1)
    counts.increment(check_headroom(world, u8(rng.below(256)), brightness, headroom))
  }

  expect counts.size == 6
  expect counts.all((_, count) => count >= 100)
}
