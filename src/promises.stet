// What an answer promises about a picture's subjects, in terms of the rules in rules.stet. These
// functions only state the promises for claims, so keep them apart from the code that answers.
import ./area { Region }
import ./geometry { Extent, View }
import ./picture { are_inside }
import ./protocol { Hindrance, Name, Subject }
import ./rules {
  Layout, Shape, has_bars_up_to, has_room_above, has_same_bars, is_as_even, is_crop, is_safe, keeps,
  prefers_bars, spares_as_well,
}

// Whether a layout follows every rule, and keeps each required subject whole and clear.
pub spec fn is_acceptable(
  layout: Layout,
  picture: Extent,
  shape: Shape,
  subjects: [Subject],
) -> Bool {
  is_safe(layout, picture, shape, []) and every subject in subjects {
    if subject.required { keeps(layout, shape, subject.box) }
  }
}

// Whether any crop will do.
pub spec fn is_possible(picture: Extent, shape: Shape, subjects: [Subject]) -> Bool {
  any layout: Layout {
    is_acceptable(layout, picture, shape, subjects) and is_crop(layout.view, picture)
  }
}

// Whether `other` is safe, has a view of the same size, and keeps every subject that `layout` does.
spec fn is_as_good(
  other: Layout,
  layout: Layout,
  picture: Extent,
  shape: Shape,
  subjects: [Subject],
) -> Bool {
  is_safe(other, picture, shape, [])
    and other.view.size() == layout.view.size()
    and every subject in subjects {
      if keeps(layout, shape, subject.box) { keeps(other, shape, subject.box) }
    }
}

// Whether the reason names the first of the call's demands that can't be met.
pub spec fn is_to_blame(
  reason: Hindrance,
  picture: Extent,
  shape: Shape,
  subjects: [Subject],
) -> Bool {
  bare = Shape { frame: shape.frame }
  has_crop = is_possible(picture, bare, [])
  has_whole_subjects = is_possible(picture, bare, subjects)
  has_clear_subjects = is_possible(picture, Shape { ..shape, caption: none }, subjects)
  match reason {
    :picture_too_small => not has_crop
    :subjects_would_be_cut => has_crop and not has_whole_subjects
    :buttons_would_cover => has_whole_subjects and not has_clear_subjects
    :no_room_for_caption => has_clear_subjects and not is_possible(picture, shape, subjects)
  }
}

// Whether `lost` is a full and fair list of the subjects that the layout harms, given where its
// view is allowed to be.
pub spec fn names_losses(
  lost: [Name],
  layout: Layout,
  allowed: Region,
  picture: Extent,
  shape: Shape,
  subjects: [Subject],
) -> Bool {
  // No subject is harmed without the answer saying so.
  (every subject in subjects { keeps(layout, shape, subject.box) or lost.has(subject.name) })
    // Only an optional subject that really is harmed is named.
    and (every name in lost {
      any subject in subjects {
        subject.name == name and not subject.required and not keeps(layout, shape, subject.box)
      }
    })
    // A subject isn't lost needlessly: no view of that size keeps it as well as all that are kept.
    and every name in lost {
      any subject in subjects {
        subject.name == name and every other: Layout {
          if is_as_good(other, layout, picture, shape, subjects)
              and allowed.has(other.view.x, other.view.y) {
            not keeps(other, shape, subject.box)
          }
        }
      }
    }
}

// Whether no view that's as good has more nearly equal bars, and the caption is on one if it can
// be.
pub spec fn uses_bars_well(
  layout: Layout,
  picture: Extent,
  shape: Shape,
  subjects: [Subject],
) -> Bool {
  (if are_inside(subjects, picture) { prefers_bars(layout, picture, shape) })
    and every other: Layout {
      if is_as_good(other, layout, picture, shape, subjects) {
        is_as_even(layout.view, other.view, picture)
      }
    }
}

// Whether no view that's as good, and has the same bars, could spare a subject that this one slices
// along with the earlier ones that it spares.
pub spec fn spares_subjects(
  layout: Layout,
  picture: Extent,
  shape: Shape,
  subjects: [Subject],
) -> Bool {
  every other: Layout {
    if is_as_good(other, layout, picture, shape, subjects)
        and has_same_bars(layout.view, other.view) {
      spares_as_well(layout.view, other.view, subjects.map(subject => subject.box))
    }
  }
}

// Whether the call is one that looks for a view: it has a `pad`, and no crop will do, though the
// grid is fine enough for one.
pub spec fn wants_bars(picture: Extent, shape: Shape, subjects: [Subject]) -> Bool {
  shape.pad is not none
    and not is_possible(picture, shape, subjects)
    and is_possible(picture, Shape { frame: shape.frame }, [])
}

// Whether this is the least `pad` that would let any layout do.
pub spec fn is_least_pad(percent: Int, picture: Extent, shape: Shape, subjects: [Subject]) -> Bool {
  is_enough(percent, picture, shape, subjects)
    and not is_enough(percent - 1, picture, shape, subjects)
}

pub spec fn is_enough(percent: Int, picture: Extent, shape: Shape, subjects: [Subject]) -> Bool {
  any layout: Layout {
    is_acceptable(layout, picture, shape, subjects)
      and has_bars_up_to(percent, layout.view, picture)
  }
}

// Whether there would be `headroom` above every required subject, with the view's top at this row.
pub spec fn has_headroom(row: Int, view: View, shape: Shape, subjects: [Subject]) -> Bool {
  every subject in subjects {
    if subject.required { has_room_above(subject.box, row, view, shape) }
  }
}
