// Opening a call, and the crop or the reason that it ends with.
import server/scenarios
import /test/wire { extent, list, open, optional_subject, rect, subject, upload }
import ./expected { uploaded }
import ./helpers { answer, hindrance, refusal, send, with_server }

with scenarios

test "a call ends with a crop and a place for the caption" {
  with_server(() => {
    expect send("a", [upload("beach", [subject("ann", rect(4, 0, 8, 6))])]) == [uploaded("beach")]
    expect send("a", [open("beach", "square", extent(80, 80), [("caption", extent(80, 20))])]) == [
      `{"type":"opened","call":1,"label":"square"}`,
      `{"type":"done","call":1,"label":"square","revision":1,"crop":{"x":4,"y":0,"width":8,"height":8},"caption":{"x":0,"y":60,"width":80,"height":20},"lost":[]}`,
    ]
  })
}

test "a subject is required unless it says otherwise, and one that isn't may be lost" {
  with_server(() => {
    ann = subject("ann", rect(0, 0, 8, 8))
    bob = subject("bob", rect(11, 0, 1, 1))
    optional = optional_subject("bob", rect(11, 0, 1, 1))
    _ = send("a", [upload("beach", [ann, bob]), upload("park", [optional, ann])])
    expect hindrance(answer(extent(8, 8))) == "subjects_would_be_cut"
    expect send("a", [open("park", "square", extent(8, 8))])[1]
      == `{"type":"done","call":2,"label":"square","revision":1,"crop":{"x":0,"y":0,"width":8,"height":8},"lost":["bob"]}`
  })
}

test "a call that can't be managed says why" {
  with_server(() => {
    _ = send("a", [upload("beach", [subject("ann", rect(4, 0, 8, 6))])])
    frame = extent(80, 80)
    expect hindrance(answer(extent(16, 9))) == "picture_too_small"
    expect hindrance(answer(extent(1, 2))) == "subjects_would_be_cut"
    expect hindrance(answer(frame, [("buttons", list([rect(0, 59, 1, 1)]))]))
      == "buttons_would_cover"
    expect hindrance(answer(frame, [("caption", extent(80, 21))])) == "no_room_for_caption"
    expect hindrance(answer(frame, [("caption", extent(81, 1))])) == "no_room_for_caption"
  })
}

test "a bad call is refused" {
  with_server(() => {
    _ = send("a", [upload("beach")])
    frame = extent(8, 8)
    expect refusal("b", open("beach", "square", frame)) == "no_such_picture"
    expect refusal("a", open("beach", "square", extent(8, 0))) == "bad_request"
    expect refusal("a", open("beach", "square", frame, [("button", "[]")])) == "bad_request"
    expect refusal("a", open("beach", "square", frame, [("buttons", list([rect(7, 0, 2, 1)]))]))
      == "outside_frame"
  })
}
