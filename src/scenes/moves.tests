// Moving a subject's box, which replaces the unfinished calls.
import json
import tasks
import server/scenarios { write_bytes_until }
import /test/wire { extent, forget, move, open, rect, square, subject, upload }
import ./expected { done, moved, uploaded }
import ./helpers { answer, exchange, lines_in, refusal, send, with_server }

with scenarios

// Follows a connection's messages as a client would, and checks each against those before it.
// `places` has the left edge of the subject, which is as wide as a crop, at each revision.
fn check_transcript(lines: [Text], places: [Int], call_count: Int) {
  var unfinished = Map<Int, Text>(), seen = Set<Int>(), answered = Set<Text>(), revision = 1
  for line in lines {
    message = json.parse(line)
    kind = message.at("type").text()
    if kind == "moved" { revision = message.at("revision").int() }
    if kind == "moved" or kind == "uploaded" { continue }

    call = message.at("call").int()
    label = message.at("label").text()
    if kind != "opened" { expect unfinished.swap_remove(call) == label }
    if kind == "done" {
      expect message.at("revision").int() == revision
      expect message.at("crop").at("x").int() == places[revision - 1]
      expect answered.add(label)
    } else {
      started = if kind == "opened" { call } else { message.at("successor").int() }
      expect seen.add(started)
      unfinished[started] = label
    }
  }

  expect unfinished.is_empty() and answered.size == call_count and revision == places.size
}

test "a move replaces an unfinished call, whose successor uses the new box" {
  with_server(() => {
    _ = send("a", [upload("beach", [subject("ann", rect(4, 0, 8, 6))])])
    expect send("a", [
      open("beach", "square", extent(8, 8)),
      move("beach", "ann", rect(1, 0, 8, 6)),
    ])
      == [
        `{"type":"opened","call":1,"label":"square"}`,
        `{"type":"replaced","call":1,"label":"square","successor":2}`,
        `{"type":"moved","picture":"beach","revision":2}`,
        `{"type":"done","call":2,"label":"square","revision":2,"crop":{"x":1,"y":0,"width":8,"height":8},"lost":[]}`,
      ]

    // That call has finished, so the next move leaves it alone.
    expect send("a", [move("beach", "ann", rect(0, 0, 1, 1))])
      == [`{"type":"moved","picture":"beach","revision":3}`]
  })
}

test "however moves race with workers, each shape gets one answer, for the boxes of that moment" {
  with_server(() => {
    simulate(only: [], () => tasks.each_index(3, client => {
      places = [client, client + 1, client + 2]
      var requests: List<Text> = [upload("beach", [subject("ann", rect(client, 0, 8, 8))])]
      for round in 1..3 {
        for shape in 0..3 {
          requests.push(open("beach", "{round}-{shape}", extent(8, 8)))
        }

        // The workers get their turn while an upload is analyzed.
        if (client + round) % 3 != 0 { requests.push(upload("other-{round}")) }
        requests.push(move("beach", "ann", rect(places[round], 0, 8, 8)))
      }

      reply = write_bytes_until("client-{client}", requests.join(""), 10s, _ => false)
      check_transcript(lines_in(reply.bytes()), places, 6)
    }))
  })
}

test "a bad move is refused, and changes nothing" {
  with_server(() => {
    _ = send("a", [upload("beach", [subject("ann", rect(4, 0, 8, 6))])])
    expect refusal("b", move("beach", "ann", rect(0, 0, 1, 1))) == "no_such_picture"
    expect refusal("a", move("beach", "bob", rect(0, 0, 1, 1))) == "no_such_subject"
    expect refusal("a", move("beach", "ann", rect(0, 8, 1, 1))) == "outside_picture"
    expect send("a", [open("beach", "square", extent(8, 8))])[1]
      .contains(`"revision":1,"crop":{"x":4,`)
  })
}

test "a move to the same box counts, and a new upload restarts the revisions but not the calls" {
  box = rect(50, 30, 20, 30)
  beach = upload("beach", [subject("ann", box)], 120, 80)
  with_server(() => {
    expect send("a", [beach, move("beach", "ann", box)]) == [uploaded("beach"), moved("beach", 2)]
    expect answer(square) == done(1, "s", 2, rect(20, 0, 80, 80))
    expect exchange(forget("beach")) == ["forgotten"]
    expect send("a", [beach]) == [uploaded("beach")]
    expect answer(square) == done(2, "s", 1, rect(20, 0, 80, 80))
  })
}
