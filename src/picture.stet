// An uploaded picture, and the boxes around its subjects.
import ./detail { DetailMap }
import ./geometry { Rect }
import ./protocol { Refusal, Subject, Subjects, Upload }

pub type Picture {
  pub readonly detail: Frozen<DetailMap>,  // A copy of a Picture shares this.
  pub readonly subjects: Subjects,
  pub readonly revision: Int = 1,
}

// Checks an upload and analyzes it. The grid itself isn't kept.
pub fn Picture.new(upload: Upload, brightness: [u8]) -> Picture fails Refusal {
  for at, subject in upload.subjects {
    if not upload.size.holds(subject.box) { fail Refusal.outside_picture }
    if upload.subjects[..at].any(earlier => earlier.name == subject.name) {
      fail Refusal.duplicate_subject
    }
  }

  Picture { detail: Frozen.of(detail.analyze(upload.size, brightness)), subjects: upload.subjects }
}

pub fn Picture.cells(self) -> Int { @detail.size.area() }

// Returns the next revision, which shares this one's analysis.
pub fn Picture.with_box(self, name: Str, box: Rect) -> Picture fails Refusal {
  claim if succeeds {
    result.revision == @revision + 1
      and identical(result.detail, @detail)
      and result.subjects.size == @subjects.size
      and every at, subject in @subjects {
        result.subjects[at]
          == if subject.name == name { Subject { ..subject, box } } else { subject }
      }
  }

  if not @subjects.any(subject => subject.name == name) { fail Refusal.no_such_subject }
  if not @detail.size.holds(box) { fail Refusal.outside_picture }
  subjects = @subjects.map(subject => if subject.name == name {
    Subject { ..subject, box }
  } else {
    subject
  })

  Picture { detail: @detail, subjects, revision: @revision + 1 }
}
