// Malformed requests: which ones a connection survives, and that they cost nothing else.
import runtime
import server/scenarios { send_sigterm, wait, write_bytes }
import /test/wire {
  extent, flat_grid, forget, move, object, open, rect, square, subject, upload, upload_line,
}
import ./expected { bye, done, done_wide, moved, open_wide, opened, opened_wide, refused, uploaded }
import ./helpers { exchange, lines_in, refusal, send, send_and_close, with_server }
import ./steps { Flaw, Step, requests, run_client }

with scenarios

const bad_subject = subject("bob", rect(-1, 10, 20, 20))

const bad_box_refused = refused("bad_request", `"subjects[0].box.x": must be 0 to 8191`)

const open_square = open("beach", "square", square)

// Uploads the beach on a new connection, and sends the text. It expects the replies in order, and
// one answer for each square.
fn check_after_beach(text: Str, replies: [Text], square_count: Int) {
  beach = upload("beach", [subject("ann", rect(20, 30, 16, 30))], 120, 80)
  lines = send_and_close(beach + text)
  expect lines[0] == uploaded("beach")
  expect lines[1..].filter(line => not line.contains(`"done"`)) == replies
  expect lines.filter(line => line.contains(`"done"`)).sorted()
    == List.filled_by(square_count, at => done(at + 1, "square", 1, rect(0, 0, 80, 80)))
}

test "an upload with no readable size or a line that's no request ends the connection" {
  with_server(() => {
    for number, request in [
      `{"type":"upload","picture":"beach"}` + "\n",
      upload_line("beach", [], extent(0, 8)) + flat_grid(96),
      upload_line("beach", [], extent(8193, 8)) + flat_grid(96),
      upload_line("beach", [], `{"width":"120","height":80}`) + flat_grid(96),
      upload_line("beach", [], "{extent(12, 8)},\"size\":{extent(12, 8)}") + flat_grid(96),
      upload("beach").replace("upload", "send"),
      "hello\n",
    ] {
      reply = write_bytes("{number}", request + upload("beach"), 1s)
      [first, last] = lines_in(reply.bytes()) else panic("two lines")
      expect first.starts_with(`{"type":"refused","reason":"bad_request"`)
      expect last == bye("unreadable")
      expect reply.is_closed()
    }
  })
}

test "a malformed upload costs none of the calls around it" {
  with_server(() => simulate(only: [], () => {
    check_after_beach(
      open_square.repeat(3) + upload("crowd", [bad_subject], 120, 80) + open_square,
      [
        opened(1, "square"),
        opened(2, "square"),
        opened(3, "square"),
        bad_box_refused,
        opened(4, "square"),
      ],
      4,
    )
  }))
}

test "each malformed upload in a batch says what's wrong, and leaves its name free" {
  box = rect(0, 10, 20, 20)
  crowd = List.filled_by(33, number => subject("{number}", box))
  uploads = [
    upload("crowd", [subject("bob", rect(0, 10, 0, 20))], 120, 80),
    upload("crowd", [subject("bob", `{"x":1.5,"y":10,"width":20,"height":20}`)], 120, 80),
    upload("crowd", crowd, 120, 80),
    upload("crowd", [object([("name", `"bob"`), ("box", box), ("confidence", "0.9")])], 120, 80),
    upload("crowd", [], 120, 80).replace(`"picture":"crowd",`, ""),
    upload("x".repeat(101), [], 120, 80),
    upload("crowd", [], 120, 80).replace("subjects", "subject"),
    upload("crowd", [], 120, 80),
  ]
  complaints = [
    `"subjects[0].box.width": must be 1 to 8192`,
    `"subjects[0].box.x": must be a whole number`,
    `"subjects": must have at most 32 items`,
    `"subjects[0].confidence": line 1: the name at column 139 isn't allowed here`,
    `"picture": is needed`,
    `"picture": must have 1 to 100 bytes`,
    `"subject": line 1: subject isn't allowed here. Did you mean subjects?`,
  ]
  replies = complaints.map(why => refused("bad_request", why)) + [uploaded("crowd")]
  with_server(() => check_after_beach(uploads.join(""), replies, 0))
}

test "a grid with too many cells is passed over" {
  (width, height) = each((4097, 4096), (6000, 4000))
  replies = [refused("bad_request", `"size": has too many cells`), opened(1, "square")]
  with_server(() => check_after_beach(upload("big", [], width, height) + open_square, replies, 1))
}

test "a malformed upload's grid isn't taken for a request" {
  text = upload_line("crowd", [bad_subject], extent(36, 1)) + forget("beach") + open_square
  with_server(() => check_after_beach(text, [bad_box_refused, opened(1, "square")], 1))
}

test "a malformed upload leaves the picture that has its name alone" {
  text = upload("beach", [bad_subject], 120, 80) + move("beach", "ann", rect(50, 30, 16, 30))
  replies = [bad_box_refused, moved("beach", 2)]
  with_server(() => check_after_beach(text, replies, 0))
}

test "an upload is refused as malformed even if there's no room or no memory for it" {
  with_server(() => {
    _ = send("a", [upload("beach")])
    if each(true, false) {
      for number in 1..256 { _ = send("a", [upload("{number}")]) }

      expect refusal("a", upload("crowd")) == "too_many_pictures"
    } else {
      runtime.simulate_memory_shortage(true)
      expect refusal("a", upload("crowd")) == "server_busy"
    }

    expect send("a", [upload("crowd", [bad_subject], 120, 80), open_wide])
      == [bad_box_refused, opened_wide, done_wide]
  })
}

test "a malformed upload whose grid is cut short is refused just once" {
  request = upload("crowd", [bad_subject], 120, 80)
  text = open_square + request[..request.size - 9600 + each(0, 5000, 9599)]
  with_server(() => check_after_beach(text, [opened(1, "square"), bad_box_refused], 1))
}

test "a client that stalls in a malformed upload's grid is refused, and later told goodbye" {
  request = upload("crowd", [bad_subject], 120, 80)
  reason = each("idle", "shutting_down")
  with_server(() => {
    expect send("a", [request[..request.size - 100]]) == [bad_box_refused]
    if reason == "shutting_down" { send_sigterm() }
    wait(61s)
    expect send("a", []) == [bye(reason)]
  })
}

test "no flaw in an upload costs a picture, a call or the next request" {
  bad = Step.malformed(:beach, each(Flaw.all), each(1, 36, 37), each(1, 40))
  with_server(() => {
    _ = run_client([:upload(:beach, 0), :open(:beach, :square), bad, bad, :move(:beach, 1), bad])
  })
}

test "a malformed upload is passed over exactly, wherever the network splits it" {
  request = Step.malformed(:beach, :negative_place, 40, 2).request()
  text = request + Step.open(:beach, :square).request()
  with_server(() => {
    expect exchange(requests([:upload(:beach, 0)])) == ["uploaded"]
    for at in 0..text.size {
      expect exchange(text[..at]) + exchange(text[at..]) == ["refused", "opened", "done"]
    }
  })
}
