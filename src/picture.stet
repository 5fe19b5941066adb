// An uploaded picture, and the boxes around its subjects.
import ./geometry { Extent }
import ./protocol { Refusal, Subjects, Upload }

pub type Picture {
  pub readonly size: Extent,
  pub readonly subjects: Subjects,
  pub readonly revision: Int = 1,
}

pub fn Picture.new(upload: Upload) -> Picture fails Refusal {
  if upload.size.area() > protocol.max_cells { fail Refusal.too_many_cells }
  if upload.brightness.size != upload.size.area() { fail Refusal.wrong_grid_size }
  for at, subject in upload.subjects {
    if not upload.size.holds(subject.box) { fail Refusal.outside_picture }
    if upload.subjects[..at].any(earlier => earlier.name == subject.name) {
      fail Refusal.duplicate_subject
    }
  }

  Picture { size: upload.size, subjects: upload.subjects }
}
