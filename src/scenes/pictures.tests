// Uploading and forgetting pictures.
import server/scenarios
import /test/wire { extent, forget, open, rect, subject, upload }
import ./expected { uploaded }
import ./helpers { refusal, send, with_server }

with scenarios

test "a picture's name is taken only on its own connection" {
  with_server(() => {
    expect send("a", [upload("beach")]) == [uploaded("beach")]
    expect refusal("a", upload("beach")) == "picture_exists"
    expect send("b", [upload("beach")]) == [uploaded("beach")]
  })
}

test "a bad upload is refused, and leaves nothing behind" {
  with_server(() => {
    ann = subject("ann", rect(10, 6, 2, 2))
    expect refusal("a", upload("beach", [subject("ann", rect(11, 6, 2, 2))])) == "outside_picture"
    expect refusal("a", upload("beach", [ann, ann])) == "duplicate_subject"
    expect send("a", [upload("beach", [ann])]) == [uploaded("beach")]
  })
}

test "forgetting a picture cancels only its own calls, and frees its name" {
  with_server(() => {
    _ = send("a", [upload("beach"), upload("park")])
    whole = extent(12, 8)
    expect send("a", [open("beach", "wide", whole), open("park", "wide", whole), forget("beach")])
      == [
        `{"type":"opened","call":1,"label":"wide"}`,
        `{"type":"opened","call":2,"label":"wide"}`,
        `{"type":"canceled","call":1,"label":"wide"}`,
        `{"type":"forgotten","picture":"beach"}`,
        `{"type":"done","call":2,"label":"wide","revision":1,"crop":{"x":0,"y":0,"width":12,"height":8},"lost":[]}`,
      ]

    expect refusal("a", forget("beach")) == "no_such_picture"
    expect send("a", [upload("beach")]) == [uploaded("beach")]
  })
}

test "a connection that's full of pictures has room once it forgets one" {
  with_server(() => {
    for number in 0..256 {
      expect send("a", [upload("{number}")])[0].contains("uploaded")
    }

    expect refusal("a", upload("beach")) == "too_many_pictures"
    _ = send("a", [forget("7")])
    expect send("a", [upload("beach")]) == [uploaded("beach")]
  })
}
