// Answers one call: it gives a layout for a shape, or says why there can't be one.
import ./area { Region }
import ./bars
import ./compose
import ./detail { DetailMap }
import ./geometry { Extent, Rect }
import ./headroom
import ./picture { required_boxes }
import ./promises {
  has_headroom, is_acceptable, is_enough, is_least_pad, is_to_blame, names_losses, spares_subjects,
  uses_bars_well, wants_bars,
}
import ./protocol { Hindrance, Name, Subject }
import ./rules { Layout, Pad, Shape, has_bars_up_to, is_candidate, is_crop, is_straight_up, keeps }
import ./search
import ./zoom { anywhere }

// `lost` names the optional subjects that are cut, covered or left out. `needs` is the least `pad`
// that would have given a view.
pub type Outcome =
  | placed(layout: Layout, lost: List<Name>)
  | padded(layout: Layout, lost: List<Name>, bars: Pad)
  | impossible(reason: Hindrance, needs: Pad?)

// Chooses a layout as if there were no `headroom`, and then moves a crop up to make that room.
pub fn answer(map: DetailMap, shape: Shape, subjects: [Subject]) -> Outcome {
  spec without = choose(map, Shape { ..shape, headroom: none }, subjects)

  // However much room is asked for, it harms no required subject, and the crop stays in the
  // picture.
  claim if result is :placed(layout, _) | :padded(layout, _, _) {
    is_acceptable(layout, map.size, shape, subjects)
  }

  claim if result is :placed(layout, _) { is_crop(layout.view, map.size) }

  // The answer changes only if it's a crop that lacks the room.
  claim result == without
    or (without is :placed(first, _)
      and not has_headroom(first.view.y, first.view, shape, subjects))

  // It then goes straight up, to where one row less would be too little, and `lost` is about that
  // crop.
  claim result == without
    or (without is :placed(first, _)
      and result is :placed(layout, lost)
      and is_straight_up(layout.view, first.view)
      and layout.view != first.view
      and not has_headroom(layout.view.y + 1, layout.view, shape, subjects)
      and names_losses(
        lost,
        layout,
        Region.point(layout.view.x, layout.view.y),
        map.size,
        shape,
        subjects,
      ))

  // It stops short only if no higher crop keeps the rules, among those that don't go too far.
  claim every other: Layout {
    if without is :placed(first, _)
        and is_straight_up(other.view, first.view)
        and is_acceptable(other, map.size, shape, subjects)
        and not has_headroom(other.view.y + 1, other.view, shape, subjects) {
      result is :placed(layout, _) and layout.view.y <= other.view.y
    }
  }

  usual = choose(map, Shape { ..shape, headroom: none }, subjects)
  :placed(start, _) = usual else return usual
  raised = headroom.raise(start, map.size, shape, subjects)
  if raised.view == start.view { return usual }

  // The crop is held where it is now, and its optional subjects and caption are chosen afresh.
  in_place = Region.point(raised.view.x, raised.view.y)
  (layout, kept, lost) = add_optional(raised, in_place, map.size, shape, subjects)
  :placed(compose.with_best_caption(layout, map, shape, kept), lost)
}

// Finds the best crop, or else a padded view. It pays no attention to `headroom`.
fn choose(map: DetailMap, shape: Shape, subjects: [Subject]) -> Outcome {
  claim if result is :placed(layout, lost) | :padded(layout, lost, _) {
    is_acceptable(layout, map.size, shape, subjects)
      and names_losses(lost, layout, anywhere, map.size, shape, subjects)
      and spares_subjects(layout, map.size, shape, subjects)
  }

  claim if result is :placed(layout, _) { is_crop(layout.view, map.size) }

  // If any crop would do, the call gets one, and its crop is no smaller.
  claim every other: Layout {
    if is_acceptable(other, map.size, shape, subjects) and is_crop(other.view, map.size) {
      result is :placed(layout, _) and other.view.width <= layout.view.width
    }
  }

  claim if result is :impossible(reason, _) { is_to_blame(reason, map.size, shape, subjects) }

  // There are bars only when no crop would do, and no more than were allowed, or than are needed.
  claim if result is :padded(layout, _, percent) {
    wants_bars(map.size, shape, subjects)
      and shape.pad is some(pad)
      and percent <= pad
      and has_bars_up_to(percent, layout.view, map.size)
      and is_least_pad(percent, map.size, shape, subjects)
  }

  claim if result is :padded(layout, _, _) { uses_bars_well(layout, map.size, shape, subjects) }

  // A call that looks for a view gets the smallest, if `pad` is enough for any.
  claim every other: Layout {
    if wants_bars(map.size, shape, subjects)
        and is_acceptable(other, map.size, shape, subjects)
        and shape.pad is some(pad)
        and has_bars_up_to(pad, other.view, map.size) {
      result is :padded(layout, _, _) and layout.view.width <= other.view.width
    }
  }

  claim if result is :impossible(_, needs) {
    match needs {
      some(percent) =>
        wants_bars(map.size, shape, subjects) and is_least_pad(percent, map.size, shape, subjects)
      none =>
        not (wants_bars(map.size, shape, subjects) and is_enough(90, map.size, shape, subjects))
    }
  }

  required = required_boxes(subjects)
  if search.largest(map.size, shape, required) is some(largest) {
    (layout, lost) = arrange(largest, map, shape, subjects)
    return :placed(layout, lost)
  }

  reason = diagnose(map.size, shape, required)
  pad = shape.pad else return :impossible(reason, none)
  if reason is :picture_too_small { return :impossible(reason, none) }
  smallest = search.smallest_padded(map.size, shape, required) else return :impossible(reason, none)

  // No crop will do, and a larger view has at least as great a share of bars.
  prove every other: Layout, most: Int {
    if is_acceptable(other, map.size, shape, subjects)
        and most <= 90
        and has_bars_up_to(most, other.view, map.size) {
      smallest.view.width <= other.view.width and has_bars_up_to(most, smallest.view, map.size)
    }
  } by {
    bars.grow_with_size(smallest.view, other.view, map.size, shape.frame)
  }

  percent = bars.share(smallest.view.size(), map.size)
  if percent > pad { return :impossible(reason, percent) }
  (layout, lost) = arrange(smallest, map, shape, subjects)
  :padded(layout, lost, percent)
}

// Adds the optional subjects that fit at this size, and returns the best layout and those that
// don't.
fn arrange(
  start: Layout,
  map: DetailMap,
  shape: Shape,
  subjects: [Subject],
) -> (Layout, List<Name>) {
  proved require is_acceptable(start, map.size, shape, subjects)
  claim result.0.view.size() == start.view.size()
  claim is_acceptable(result.0, map.size, shape, subjects)
  claim names_losses(result.1, result.0, anywhere, map.size, shape, subjects)
  claim uses_bars_well(result.0, map.size, shape, subjects)
  claim spares_subjects(result.0, map.size, shape, subjects)

  (layout, kept, lost) = add_optional(start, anywhere, map.size, shape, subjects)
  (compose.improve(layout, map, shape, kept, subjects.map(subject => subject.box)), lost)
}

// Adds each optional subject that still fits in a view of this size, at an allowed position.
// Returns a layout, the boxes that it keeps, and the subjects that didn't fit.
fn add_optional(
  start: Layout,
  allowed: Region,
  picture: Extent,
  shape: Shape,
  subjects: [Subject],
) -> (Layout, List<Rect>, List<Name>) {
  proved require is_acceptable(start, picture, shape, subjects)
    and allowed.has(start.view.x, start.view.y)
  claim is_candidate(result.0, start.view.size(), allowed, picture, shape, result.1)
  claim every box in result.1 {
    any subject in subjects { subject.box == box }
  }

  // The losses are the same for any layout that keeps those boxes.
  claim every other: Layout {
    if is_candidate(other, start.view.size(), allowed, picture, shape, result.1) {
      is_acceptable(other, picture, shape, subjects)
        and names_losses(result.2, other, allowed, picture, shape, subjects)
    }
  }

  var layout = start, kept = required_boxes(subjects), lost = List<Name>()
  for at, subject in subjects {
    invariant is_candidate(layout, start.view.size(), allowed, picture, shape, kept)
    invariant every each in subjects {
      if each.required { kept.has(each.box) }
    }

    invariant every box in kept {
      any each in subjects { each.box == box }
    }

    invariant every done in subjects[..at] { kept.has(done.box) or lost.has(done.name) }

    // No layout of this size has room for a lost subject beside those that are kept.
    invariant every name in lost {
      any done in subjects[..at] {
        done.name == name and not done.required and every other: Layout {
          if is_candidate(other, start.view.size(), allowed, picture, shape, kept) {
            not keeps(other, shape, done.box)
          }
        }
      }
    }

    if subject.required { continue }
    kept.push(subject.box)
    if search.of_size(start.view.size(), picture, shape, kept, allowed) is some(found) {
      layout = found
    } else {
      _ = kept.pop()
      lost.push(subject.name)
    }
  }

  (layout, kept, lost)
}

// Adds the demands of an impossible call one at a time, and blames the first that can't be met.
fn diagnose(picture: Extent, shape: Shape, required: [Rect]) -> Hindrance {
  bare = Shape { frame: shape.frame }
  if search.largest(picture, bare, []) is none { return :picture_too_small }
  if search.largest(picture, bare, required) is none { return :subjects_would_be_cut }
  if search.largest(picture, Shape { ..shape, caption: none }, required) is none {
    return :buttons_would_cover
  }

  :no_room_for_caption
}
