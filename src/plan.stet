// Answers one call: it gives a layout for a shape, or says why there can't be one.
import ./compose
import ./detail { DetailMap }
import ./geometry { Extent, Rect }
import ./protocol { Hindrance, Name, Subject }
import ./rules { Layout, Shape, is_crop, is_safe, keeps }
import ./search

// `lost` names the optional subjects that are cut, covered or left out.
pub type Outcome = placed(layout: Layout, lost: List<Name>) | impossible(Hindrance)

pub spec fn is_acceptable(
  layout: Layout,
  picture: Extent,
  shape: Shape,
  subjects: [Subject],
) -> Bool {
  is_safe(layout, picture, shape, []) and every subject in subjects {
    if subject.required { keeps(layout, shape, subject.box) }
  }
}

spec fn is_possible(picture: Extent, shape: Shape, subjects: [Subject]) -> Bool {
  any layout: Layout {
    is_acceptable(layout, picture, shape, subjects) and is_crop(layout.view, picture)
  }
}

// Whether `other` is safe, has a crop of the same size, and keeps every subject that `layout` does.
spec fn is_as_good(
  other: Layout,
  layout: Layout,
  picture: Extent,
  shape: Shape,
  subjects: [Subject],
) -> Bool {
  is_safe(other, picture, shape, [])
    and other.view.size() == layout.view.size()
    and every subject in subjects {
      if keeps(layout, shape, subject.box) { keeps(other, shape, subject.box) }
    }
}

// Whether the reason names the first of the call's demands that can't be met.
spec fn is_to_blame(reason: Hindrance, picture: Extent, shape: Shape, subjects: [Subject]) -> Bool {
  bare = Shape { frame: shape.frame }
  has_crop = is_possible(picture, bare, [])
  has_whole_subjects = is_possible(picture, bare, subjects)
  has_clear_subjects = is_possible(picture, Shape { ..shape, caption: none }, subjects)
  match reason {
    :picture_too_small => not has_crop
    :subjects_would_be_cut => has_crop and not has_whole_subjects
    :buttons_would_cover => has_whole_subjects and not has_clear_subjects
    :no_room_for_caption => has_clear_subjects and not is_possible(picture, shape, subjects)
  }
}

pub fn choose(map: DetailMap, shape: Shape, subjects: [Subject]) -> Outcome {
  claim if result is :placed(layout, _) {
    is_acceptable(layout, map.size, shape, subjects) and is_crop(layout.view, map.size)
  }

  // No subject is harmed without the answer saying so.
  claim if result is :placed(layout, lost) {
    every subject in subjects { keeps(layout, shape, subject.box) or lost.has(subject.name) }
  }

  // Only an optional subject that really is harmed is named.
  claim if result is :placed(layout, lost) {
    every name in lost {
      any subject in subjects {
        subject.name == name and not subject.required and not keeps(layout, shape, subject.box)
      }
    }
  }

  // A subject isn't lost needlessly: no crop of that size keeps it as well as all that are kept.
  claim if result is :placed(layout, lost) {
    every name in lost {
      any subject in subjects {
        subject.name == name and every other: Layout {
          if is_as_good(other, layout, map.size, shape, subjects) {
            not keeps(other, shape, subject.box)
          }
        }
      }
    }
  }

  // If any crop would do, the call gets one, and its crop is no smaller.
  claim every other: Layout {
    if is_acceptable(other, map.size, shape, subjects) and is_crop(other.view, map.size) {
      result is :placed(layout, _) and other.view.width <= layout.view.width
    }
  }

  claim if result is :impossible(reason) { is_to_blame(reason, map.size, shape, subjects) }

  required = subjects.filter(subject => subject.required).map(subject => subject.box)
  largest = search.largest(map.size, shape, required)
    else return :impossible(diagnose(map.size, shape, required))

  var layout = largest, kept = required, lost = List<Name>()
  for at, subject in subjects {
    invariant is_safe(layout, map.size, shape, kept) and layout.view.size() == largest.view.size()
    invariant every each in subjects {
      if each.required { kept.has(each.box) }
    }

    invariant every box in kept {
      any each in subjects { each.box == box }
    }

    invariant every done in subjects[..at] { kept.has(done.box) or lost.has(done.name) }

    // No layout of this size has room for a lost subject beside those that are kept.
    invariant every name in lost {
      any done in subjects[..at] {
        done.name == name and not done.required and every other: Layout {
          if is_safe(other, map.size, shape, kept) and other.view.size() == largest.view.size() {
            not keeps(other, shape, done.box)
          }
        }
      }
    }

    if subject.required { continue }
    kept.push(subject.box)
    if search.of_size(largest.view.size(), map.size, shape, kept) is some(found) {
      layout = found
    } else {
      _ = kept.pop()
      lost.push(subject.name)
    }
  }

  :placed(compose.improve(layout, map, shape, kept, subjects.map(subject => subject.box)), lost)
}

// Adds the demands of an impossible call one at a time, and blames the first that can't be met.
fn diagnose(picture: Extent, shape: Shape, required: [Rect]) -> Hindrance {
  bare = Shape { frame: shape.frame }
  if search.largest(picture, bare, []) is none { return :picture_too_small }
  if search.largest(picture, bare, required) is none { return :subjects_would_be_cut }
  if search.largest(picture, Shape { ..shape, caption: none }, required) is none {
    return :buttons_would_cover
  }

  :no_room_for_caption
}
