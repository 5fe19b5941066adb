// Crops that leave a lost subject cleanly out, and don't slice through it.
import json
import server/scenarios
import /test/wire { extent, list, move, optional_subject, rect, story, subject }
import ./expected { cropping, done, moved, padding }
import ./helpers { answer, send, upload_beach, with_server }

with scenarios

// Returns the x of a crop that has this size and these losses.
fn crop_x(frame: Str, width: Int, height: Int, lost: Str) -> Int {
  line = answer(frame)
  x = json.parse(line).at("crop").at("x").int()
  expect line.ends_with(cropping(rect(x, 0, width, height), lost))
  x
}

test "a friend in stripes is left cleanly out, though half of him would add detail" {
  friends = [
    subject("ann", rect(300, 300, 200, 400)),
    optional_subject("bob", rect(650, 300, 200, 400)),
  ]
  with_server(() => {
    upload_beach(friends, 1200, 800, (x, y) => match (x, y) {
      (300..=499, 300..=699) => 120
      (650..=849, 300..=699) if y / 4 % 2 == 1 => 200
      else => 100
    })

    expect 50 <= crop_x(story, 450, 800, `["bob"]`) <= 200

    // With no detail to decide, Ann is right in the middle.
    upload_beach(friends, 1200, 800)
    expect crop_x(story, 450, 800, `["bob"]`) == 175
  })
}

test "a friend who's as busy as the required subject is left cleanly out" {
  friends = [subject("ann", rect(53, 55, 19, 25)), optional_subject("bob", rect(95, 36, 23, 44))]
  with_server(() => {
    upload_beach(friends, 120, 80, (x, y) => match (x, y) {
      (53..=71, 55..=79) | (95..=117, 36..=79) if (x + y) % 2 == 1 => 200
      else => 100
    })

    expect 8 <= crop_x(extent(1080, 1350), 64, 80, `["bob"]`) <= 31
  })
}

test "of two lost subjects that can't both be spared, the one listed first is" {
  ann = subject("ann", rect(50, 30, 20, 30))
  bob = optional_subject("bob", rect(80, 30, 20, 30))
  cat = optional_subject("cat", rect(20, 30, 20, 30))
  with_server(() => {
    upload_beach([ann, bob, cat])
    expect 25 <= crop_x(story, 45, 80, `["bob","cat"]`) <= 35
    upload_beach([ann, cat, bob])
    expect 40 <= crop_x(story, 45, 80, `["cat","bob"]`) <= 50
  })
}

test "a subject that every crop slices doesn't move the crop" {
  friends = [subject("ann", rect(50, 30, 20, 30)), optional_subject("bob", rect(65, 30, 40, 30))]
  with_server(() => {
    upload_beach(friends)
    expect crop_x(story, 45, 80, `["bob"]`) == 37
  })
}

test "a view slides to leave a lost subject wholly out" {
  friends = [subject("ann", rect(20, 30, 16, 30)), subject("bob", rect(64, 30, 16, 30))]
  with_server(() => {
    upload_beach(friends)
    expect answer(story, [("pad", "40")]).ends_with(padding(rect(18, -16, 63, 112), 29))
    upload_beach(friends + [optional_subject("cat", rect(80, 30, 10, 10))])
    expect answer(story, [("pad", "40")]).ends_with(padding(rect(17, -16, 63, 112), 29, `["cat"]`))
  })
}

test "a subject that's whole but under a button is lost, and isn't sliced" {
  friends = [subject("ann", rect(50, 30, 20, 30)), optional_subject("dog", rect(72, 70, 8, 10))]
  buttons = list([rect(0, 1600, 1080, 320)])
  with_server(() => {
    upload_beach(friends)
    expect answer(story, [("buttons", buttons)]) == done(1, "s", 1, rect(37, 0, 45, 80), `["dog"]`)
    expect send("a", [move("beach", "dog", rect(76, 70, 8, 10))]) == [moved("beach", 2)]
    expect answer(story, [("buttons", buttons)]) == done(2, "s", 2, rect(39, 0, 45, 80), `["dog"]`)
  })
}
