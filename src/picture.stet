// An uploaded picture, and the boxes around its subjects.
import ./detail { DetailMap }
import ./protocol { Refusal, Subjects, Upload }

pub type Picture {
  pub readonly detail: Frozen<DetailMap>,  // A copy of a Picture shares this.
  pub readonly subjects: Subjects,
  pub readonly revision: Int = 1,
}

// Checks an upload and analyzes it. The grid itself isn't kept.
pub fn Picture.new(upload: Upload) -> Picture fails Refusal {
  if upload.size.area() > detail.max_cells { fail Refusal.too_many_cells }
  if upload.brightness.size != upload.size.area() { fail Refusal.wrong_grid_size }
  for at, subject in upload.subjects {
    if not upload.size.holds(subject.box) { fail Refusal.outside_picture }
    if upload.subjects[..at].any(earlier => earlier.name == subject.name) {
      fail Refusal.duplicate_subject
    }
  }

  Picture {
    detail: Frozen.of(detail.analyze(upload.size, upload.brightness)),
    subjects: upload.subjects,
  }
}

pub fn Picture.cells(self) -> Int { @detail.size.area() }
