// Crops that move up to leave `headroom` above the required subjects.
import json
import server/scenarios
import /test/wire {
  banner, extent, list, move, open, optional_subject, rect, square, story, subject,
}
import ./expected { cropping, padding, would_be_cut }
import ./helpers { answer, pair, refusal, send, upload_beach, with_server }

with scenarios

const standing_ann = subject("ann", rect(20, 30, 16, 20))

// This one is flat down to row 50 and checkered below, so that crops slide down.
fn upload_busy_ground(subjects: [Text]) {
  upload_beach(subjects, 120, 80, (x, y) => if y >= 50 and (x + y) % 2 == 1 { 200 } else { 100 })
}

// Returns all that a `done` notice says after its revision.
fn with_headroom(frame: Str, headroom: Str, extras: [(Str, Str)] = []) -> Text {
  line = answer(frame, [("headroom", headroom)] + extras)
  expect line.starts_with(`{"type":"done"`)
  line.cut_text(`"revision":1,`).1 else panic("it has a revision")
}

// The end of a banner's `done` notice that has no caption.
fn banner_at(y: Int, lost: Str = "[]") -> Text { cropping(rect(0, y, 120, 40), lost) }

test "a crop moves up by the fewest cells that give it its headroom" {
  with_server(() => {
    upload_busy_ground([standing_ann])
    expect answer(banner).ends_with(banner_at(29))
    for (headroom, y) in [
      ("null", 29),
      ("0", 29),
      ("12", 29),
      ("13", 28),
      ("50", 26),
      ("51", 25),
      ("100", 22),
    ] {
      expect with_headroom(banner, headroom) == banner_at(y)
    }
  })
}

test "a headroom that isn't a whole number up to 8,192 is refused, and the connection carries on" {
  with_server(() => {
    upload_busy_ground([standing_ann])
    for headroom in ["-1", "8193", "12.5", "50.0", "5e1", `"50"`] {
      expect refusal("a", open("beach", "s", banner, [("headroom", headroom)])) == "bad_request"
    }

    expect answer(banner, [("headroom", "8192")]).starts_with(`{"type":"done","call":1,`)
  })
}

test "headroom is measured to the highest required subject" {
  with_server(() => {
    upload_busy_ground([standing_ann, subject("bob", rect(80, 26, 16, 20))])
    expect with_headroom(banner, "0") == banner_at(26)
    expect with_headroom(banner, "50") == banner_at(22)

    upload_busy_ground([standing_ann, optional_subject("bob", rect(80, 26, 16, 20))])
    expect with_headroom(banner, "50") == banner_at(26)
  })
}

test "headroom matters more than an optional subject" {
  with_server(() => {
    upload_busy_ground([standing_ann, optional_subject("cat", rect(90, 60, 10, 8))])
    expect with_headroom(banner, "0") == banner_at(30)
    expect with_headroom(banner, "25") == banner_at(28)
    expect with_headroom(banner, "50") == banner_at(26, `["cat"]`)
  })
}

test "headroom comes afterward, even if its move slices an optional subject" {
  friends = [standing_ann, optional_subject("cat", rect(90, 60, 10, 8))]
  with_server(() => {
    upload_beach(friends)
    expect with_headroom(banner, "50") == banner_at(26, `["cat"]`)
  })
}

test "a moved crop may keep an optional subject that was lost" {
  with_server(() => {
    cat = optional_subject("cat", rect(90, 60, 10, 8))
    upload_busy_ground([standing_ann, cat, optional_subject("gull", rect(90, 23, 4, 4))])
    expect with_headroom(banner, "0") == banner_at(30, `["gull"]`)
    expect with_headroom(banner, "50") == banner_at(26, `["cat","gull"]`)
    expect with_headroom(banner, "100") == banner_at(22, `["cat"]`)
  })
}

test "the caption finds a quiet place in the moved crop" {
  with_server(() => {
    upload_busy_ground([standing_ann])
    notice = json.parse(answer(banner, [("headroom", "100"), ("caption", extent(600, 120))]))
    expect notice.at("crop").json() == rect(0, 22, 120, 40)

    // Ann ends 450 pixels across, and the ground's detail begins 337.5 down.
    caption = notice.at("caption")
    expect caption.at("width").int() == 600 and caption.at("height").int() == 120
    expect caption.at("x").int() > 450 and 200 <= caption.at("y").int() <= 217
  })
}

test "a crop stays where it is if it has no required subject, or has the room already" {
  with_server(() => {
    upload_busy_ground([])
    expect with_headroom(banner, "100") == banner_at(40)
    upload_busy_ground([optional_subject("ann", rect(20, 30, 16, 20))])
    expect with_headroom(banner, "100") == banner_at(29)
    upload_busy_ground([standing_ann])
    expect with_headroom(square, "100") == cropping(rect(0, 0, 80, 80))
  })
}

test "headroom doesn't change a call that's impossible or padded" {
  with_server(() => {
    upload_busy_ground(pair)
    expect answer(story, [("headroom", "900")]).ends_with(would_be_cut + "}")
    expect answer(story, [("headroom", "900"), ("pad", "40")])
      .ends_with(padding(rect(20, -16, 63, 112), 29))
  })
}

test "a successor keeps its predecessor's headroom" {
  with_server(() => {
    upload_busy_ground([standing_ann])
    expect send("a", [
      open("beach", "s", banner, [("headroom", "50")]),
      move("beach", "ann", rect(20, 24, 16, 20)),
    ])
      == [
        `{"type":"opened","call":1,"label":"s"}`,
        `{"type":"replaced","call":1,"label":"s","successor":2}`,
        `{"type":"moved","picture":"beach","revision":2}`,
        `{"type":"done","call":2,"label":"s","revision":2,` + banner_at(20),
      ]
  })
}

test "a crop stops short of its headroom at the picture's top, or at a required subject's feet" {
  with_server(() => {
    upload_busy_ground([subject("ann", rect(20, 6, 16, 34))])
    expect with_headroom(banner, "0") == banner_at(3)
    expect with_headroom(banner, "100") == banner_at(0)
    upload_busy_ground([standing_ann])
    expect with_headroom(banner, "8192") == banner_at(10)
  })
}

test "a crop stops short before a button covers a subject, or the caption has no room" {
  with_server(() => {
    upload_busy_ground([standing_ann])
    expect with_headroom(banner, "200", [("buttons", list([rect(0, 400, 1500, 100)]))])
      == banner_at(18)

    // The caption fits below Ann from row 22 down, and above her from row 18 up.
    caption = extent(1500, 150)
    expect with_headroom(banner, "125", [("caption", caption)])
      == "\"crop\":{rect(0, 22, 120, 40)},\"caption\":{rect(0, 350, 1500, 150)},\"lost\":[]}"
    expect with_headroom(banner, "150", [("caption", caption)])
      == "\"crop\":{rect(0, 18, 120, 40)},\"caption\":{rect(0, 0, 1500, 150)},\"lost\":[]}"
  })
}

test "a crop passes a button that's in the way only if its headroom takes it that far" {
  with_server(() => {
    // The button covers Ann in the crops at rows 13 to 17.
    upload_busy_ground([subject("ann", rect(20, 30, 16, 4))])
    buttons = list([rect(0, 200, 1500, 25)])
    expect with_headroom(banner, "0", [("buttons", buttons)]) == banner_at(21)
    expect with_headroom(banner, "212", [("buttons", buttons)]) == banner_at(18)
    expect with_headroom(banner, "213", [("buttons", buttons)]) == banner_at(12)
  })
}
