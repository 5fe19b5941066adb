// Views with bars, and the `pad` that allows them.
import json
import server/scenarios
import /test/wire {
  banner, extent, list, move, open, optional_subject, rect, square, story, subject,
}
import ./expected { done, padding, would_be_cut }
import ./helpers { answer, hindrance, pair, refusal, send, type_of, upload_beach, with_server }

with scenarios

test "a pair that's too far apart for a story gets equal bars" {
  with_server(() => {
    upload_beach(pair)
    expect answer(story, [("pad", "40")])
      == `{"type":"padded","call":1,"label":"s","revision":1,"view":{"x":20,"y":-16,"width":63,"height":112},"lost":[],"bars":29}`
  })
}

test "a call with too little pad says how much it needs, and one with none doesn't" {
  with_server(() => {
    upload_beach(pair)
    expect answer(story)
      == `{"type":"impossible","call":1,"label":"s","revision":1,` + would_be_cut + "}"
    expect answer(story, [("pad", "null")]).ends_with(would_be_cut + "}")
    for pad in ["28", "0"] {
      expect answer(story, [("pad", pad)]).ends_with(would_be_cut + `,"needs":29}`)
    }

    expect answer(story, [("pad", "29")]).ends_with(padding(rect(20, -16, 63, 112), 29))
  })
}

test "a pad that isn't a whole number from 0 to 90 is refused, and the connection carries on" {
  with_server(() => {
    upload_beach(pair)
    for pad in ["91", "-1", "12.5", "40.0", "4e1", `"40"`] {
      expect refusal("a", open("beach", "s", story, [("pad", pad)])) == "bad_request"
    }

    expect answer(story, [("pad", "90")]).starts_with(`{"type":"padded","call":1,`)
  })
}

test "a pad doesn't change a crop" {
  with_server(() => {
    upload_beach(pair)
    plain = answer(square)
    expect plain.starts_with(`{"type":"done"`) and plain.contains(`"width":80,"height":80}`)
    expect answer(square, [("pad", "40")]) == plain.replace(`"call":1`, `"call":2`)
  })
}

test "no pad makes up for a caption that's too wide, or a grid that's too coarse" {
  with_server(() => {
    upload_beach(pair)
    wordy = answer(square, [("pad", "90"), ("caption", extent(1081, 100))])
    expect wordy.contains("no_room_for_caption") and not wordy.contains("needs")
    coarse = answer(extent(851, 315), [("pad", "90")])
    expect coarse.contains("picture_too_small") and not coarse.contains("needs")

    // A view of 121 by 80 would have only 1% bars.
    close = answer(extent(121, 80), [("pad", "90")])
    expect close.contains("picture_too_small") and not close.contains("needs")
  })
}

test "the bars are unequal if equal ones would leave a head under a button" {
  with_server(() => {
    upload_beach([subject("ann", rect(50, 0, 16, 30))])
    buttons = list([rect(0, 0, 1080, 250)])
    expect hindrance(answer(story, [("buttons", buttons)])) == "buttons_would_cover"
    expect answer(story, [("buttons", buttons), ("pad", "40")])
      .ends_with(padding(rect(31, -13, 54, 96), 17))
  })
}

test "an optional subject may make the bars unequal, but never adds any" {
  with_server(() => {
    cat = optional_subject("cat", rect(100, 40, 10, 10))
    dog = optional_subject("dog", rect(45, 0, 10, 10))
    upload_beach(pair + [cat, dog])
    expect answer(story, [("buttons", list([rect(0, 0, 1080, 400)])), ("pad", "90")])
      .ends_with(padding(rect(20, -24, 63, 112), 29, `["cat"]`))
  })
}

test "a view may have bars both ways, and in a tie the top one is the thinner" {
  with_server(() => {
    upload_beach([subject("all", rect(0, 0, 120, 80))])
    expect answer(square, [("buttons", list([rect(980, 0, 100, 1080)])), ("pad", "50")])
      .ends_with(padding(rect(0, -26, 133, 133), 46))
  })
}

test "the caption goes on the top bar, if a button has the bottom one" {
  with_server(() => {
    upload_beach(pair)
    buttons = list([rect(0, 1580, 1080, 340)])
    line = answer(story, [("pad", "40"), ("caption", extent(800, 200)), ("buttons", buttons)])
    expect line.contains(`"view":` + rect(20, -16, 63, 112))
    expect json.parse(line).at("caption").at("y").int() <= 74
  })
}

test "a successor keeps its predecessor's pad" {
  with_server(() => {
    upload_beach(pair)
    expect send("a", [
      open("beach", "s", story, [("pad", "40")]),
      move("beach", "bob", rect(76, 30, 16, 30)),
    ])
      == [
        `{"type":"opened","call":1,"label":"s"}`,
        `{"type":"replaced","call":1,"label":"s","successor":2}`,
        `{"type":"moved","picture":"beach","revision":2}`,
        `{"type":"padded","call":2,"label":"s","revision":2,"view":{"x":20,"y":-24,"width":72,"height":128},"lost":[],"bars":38}`,
      ]
  })
}

test "a tall picture gets side bars in a banner, if its pad is enough" {
  with_server(() => {
    upload_beach([subject("ann", rect(30, 0, 20, 120))], 80, 120)
    expect answer(banner, [("pad", "78")]).ends_with(padding(rect(-140, 0, 360, 120), 78))
    expect answer(banner, [("pad", "77")]).ends_with(would_be_cut + `,"needs":78}`)
  })
}

test "a picture of one cell can be cropped or padded to a square, but not to a story" {
  with_server(() => {
    upload_beach([subject("ann", rect(0, 0, 1, 1))], 1, 1)
    expect answer(square, [("headroom", "100")]) == done(1, "s", 1, rect(0, 0, 1, 1))
    coarse = answer(story, [("pad", "90")])
    expect hindrance(coarse) == "picture_too_small" and not coarse.contains("needs")
    wordy = answer(square, [("caption", extent(1080, 200)), ("pad", "75")])
    expect type_of(wordy) == "padded" and wordy.contains(`"view":` + rect(0, 0, 2, 2))
    expect wordy.ends_with(`"bars":75}`)
  })
}
