import random
import ./model

fn blank(size: Extent) -> DetailMap { detail.analyze(size, List.filled(size.area(), u8(0))) }

// Compares an outcome with the model, and returns what kind it was.
fn check_world(dice: model.Dice, required_bits: u8, brightness: [u8]) -> Text {
  model.World { picture, shape, boxes } = model.world(dice)
  subjects = List.filled_by(boxes.size, at => Subject {
    name: "{at}",
    box: boxes[at],
    required: (required_bits >> at) % 2 == 0,
  })

  required = subjects.filter(subject => subject.required).map(subject => subject.box)
  var best = model.safe_layouts(picture, shape, required)
  match choose(detail.analyze(picture, brightness[..picture.area()]), shape, subjects) {
    :impossible(hindrance) => {
      expect best.is_empty()
      expect hindrance == plain_hindrance(picture, shape, required)
      hindrance.name
    }
    :placed(layout, lost) => {
      widest = best.map(other => other.view.width).max()
      best.retain(other => other.view.width == widest)
      for subject in subjects {
        showing = best.filter(other => model.shows(other, shape, subject.box))
        expect lost.has(subject.name) == showing.is_empty()
        if not showing.is_empty() { best = showing }
      }

      expect best.has(layout)
      if lost.is_empty() { "placed" } else { "placed with a loss" }
    }
  }
}

fn plain_hindrance(picture: Extent, shape: Shape, required: [Rect]) -> Hindrance {
  bare = Shape { frame: shape.frame }
  crops = model.layouts(picture, bare)
  whole = crops.filter(crop => required.all(box => model.shows(crop, bare, box)))
  clear = whole.filter(crop => required.all(box => model.shows(crop, shape, box)))
  if crops.is_empty() { return :picture_too_small }
  if whole.is_empty() { return :subjects_would_be_cut }
  if clear.is_empty() { :buttons_would_cover } else { :no_room_for_caption }
}

test "an outcome agrees with trying every layout" (
  dice: model.Dice,
  required_bits: u8,
  brightness: [u8; 100],
) {
  _ = check_world(dice, required_bits, brightness)
}

// Generated values lean toward the smallest worlds, so this draws evenly as well.
test "evenly drawn worlds agree too, and reach every kind of outcome" {
  var rng = random.new(1), counts = Map<Text, Int>()
  for _ in 0..3000 {
    var dice: model.Dice = [0; 48]
    for edit die in dice { die = u8(rng.below(256)) }

    brightness = List.filled_by(100, _ => u8(rng.below(256)))
    counts.increment(check_world(dice, u8(rng.below(256)), brightness))
  }

  expect counts.size == 6
  expect counts.all((_, count) => count >= 30)
}

test "of two optional subjects that don't both fit, the one listed first is kept" {
  map = blank(Extent { width: 12, height: 4 })
  shape = Shape { frame: Extent { width: 1, height: 1 } }
  ann = Subject { name: "ann", box: Rect { x: 0, y: 0, width: 2, height: 2 }, required: false }
  bob = Subject { name: "bob", box: Rect { x: 10, y: 0, width: 2, height: 2 }, required: false }
  expect choose(map, shape, [ann, bob]) is :placed(_, ["bob"])
  expect choose(map, shape, [bob, ann]) is :placed(_, ["ann"])
  expect choose(map, shape, [ann, Subject { ..bob, required: true }]) is :placed(_, ["ann"])
}
