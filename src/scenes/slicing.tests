// Crops that leave a lost subject cleanly out, and don't slice through it.
import json
import server/scenarios
import /test/wire { extent, optional_subject, rect, story, subject }
import ./helpers { answer, cropping, upload_beach, with_server }

with scenarios

// Returns the x of a crop that has this size and these losses.
fn crop_x(frame: Str, width: Int, height: Int, lost: Str) -> Int {
  line = answer(frame)
  x = json.parse(line).at("crop").at("x").int()
  expect line.ends_with(cropping(rect(x, 0, width, height), lost))
  x
}

test "a friend in stripes is left cleanly out, though half of him would add detail" {
  friends = [
    subject("ann", rect(300, 300, 200, 400)),
    optional_subject("bob", rect(650, 300, 200, 400)),
  ]
  with_server(() => {
    upload_beach(friends, 1200, 800, (x, y) => match (x, y) {
      (300..=499, 300..=699) => 120
      (650..=849, 300..=699) if y / 4 % 2 == 1 => 200
      else => 100
    })

    expect 50 <= crop_x(story, 450, 800, `["bob"]`) <= 200

    // With no detail to decide, Ann is right in the middle.
    upload_beach(friends, 1200, 800)
    expect crop_x(story, 450, 800, `["bob"]`) == 175
  })
}

test "a friend who's as busy as the required subject is left cleanly out" {
  friends = [subject("ann", rect(53, 55, 19, 25)), optional_subject("bob", rect(95, 36, 23, 44))]
  with_server(() => {
    upload_beach(friends, 120, 80, (x, y) => match (x, y) {
      (53..=71, 55..=79) | (95..=117, 36..=79) if (x + y) % 2 == 1 => 200
      else => 100
    })

    expect 8 <= crop_x(extent(1080, 1350), 64, 80, `["bob"]`) <= 31
  })
}

test "of two lost subjects that can't both be spared, the one listed first is" {
  ann = subject("ann", rect(50, 30, 20, 30))
  bob = optional_subject("bob", rect(80, 30, 20, 30))
  cat = optional_subject("cat", rect(20, 30, 20, 30))
  with_server(() => {
    upload_beach([ann, bob, cat])
    expect 25 <= crop_x(story, 45, 80, `["bob","cat"]`) <= 35
    upload_beach([ann, cat, bob])
    expect 40 <= crop_x(story, 45, 80, `["cat","bob"]`) <= 50
  })
}

test "a subject that every crop slices doesn't move the crop" {
  friends = [subject("ann", rect(50, 30, 20, 30)), optional_subject("bob", rect(65, 30, 40, 30))]
  with_server(() => {
    upload_beach(friends)
    expect crop_x(story, 45, 80, `["bob"]`) == 37
  })
}
