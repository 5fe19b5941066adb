// An uploaded picture, and the boxes around its subjects.
import ./detail { DetailMap }
import ./geometry { Extent, Rect }
import ./protocol { Refusal, Subject, Subjects, Upload }
import ./rules { is_inside }

pub type Picture {
  pub readonly detail: Frozen<DetailMap>,  // A copy of a Picture shares this.
  pub readonly subjects: Subjects,
  pub readonly revision: Int = 1,
}
  claim are_inside(@subjects, @detail.size) and have_own_names(@subjects)

pub spec fn are_inside(subjects: [Subject], size: Extent) -> Bool {
  every subject in subjects { is_inside(subject.box, size) }
}

pub spec fn have_own_names(subjects: [Subject]) -> Bool {
  every later in 0..subjects.size {
    every earlier in 0..later { subjects[earlier].name != subjects[later].name }
  }
}

pub spec fn Picture.has_subject(self, name: Str) -> Bool {
  any subject in @subjects { subject.name == name }
}

// Whether this is the picture that was sent, with the subjects just as they were sent.
pub spec fn Picture.is_from(self, upload: Upload) -> Bool {
  @subjects == upload.subjects and @detail.size == upload.size and @revision == 1
}

pub fn required_boxes(subjects: [Subject]) -> List<Rect> {
  claim every subject in subjects {
    if subject.required { result.has(subject.box) }
  }

  claim every box in result {
    any subject in subjects { subject.required and subject.box == box }
  }

  subjects.filter_map(subject => if subject.required { subject.box } else { none })
}

// Checks an upload and analyzes it. The grid itself isn't kept.
pub fn Picture.new(upload: Upload, brightness: [u8]) -> Picture fails Refusal {
  claim succeeds == (are_inside(upload.subjects, upload.size) and have_own_names(upload.subjects))
  claim if are_inside(upload.subjects, upload.size) { succeeds or fails :duplicate_subject }
  claim if have_own_names(upload.subjects) { succeeds or fails :outside_picture }
  claim if succeeds {
    result.is_from(upload)
      and identical(result.detail.value, detail.analyze(upload.size, brightness))
  }

  for at, subject in upload.subjects {
    if not upload.size.holds(subject.box) { fail Refusal.outside_picture }
    if upload.subjects[..at].any(earlier => earlier.name == subject.name) {
      fail Refusal.duplicate_subject
    }
  }

  Picture { detail: Frozen.of(detail.analyze(upload.size, brightness)), subjects: upload.subjects }
}

pub fn Picture.cells(self) -> Int { @detail.size.area() }

// Returns the next revision, which shares this one's analysis.
pub fn Picture.with_box(self, name: Str, box: Rect) -> Picture fails Refusal {
  claim if not @has_subject(name) {
    fails :no_such_subject
  } else if not is_inside(box, @detail.size) {
    fails :outside_picture
  } else {
    succeeds
  }

  claim if succeeds {
    result.revision == @revision + 1
      and identical(result.detail, @detail)
      and result.subjects.size == @subjects.size
      and every at, subject in @subjects {
        result.subjects[at]
          == if subject.name == name { Subject { ..subject, box } } else { subject }
      }
  }

  if not @subjects.any(subject => subject.name == name) { fail Refusal.no_such_subject }
  if not @detail.size.holds(box) { fail Refusal.outside_picture }
  subjects = @subjects.map(subject => if subject.name == name {
    Subject { ..subject, box }
  } else {
    subject
  })

  Picture { detail: @detail, subjects, revision: @revision + 1 }
}
