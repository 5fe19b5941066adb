// How a connection ends, and that its calls get their notices first.
import tasks
import server/scenarios { checkpoint, send_sigterm, wait, write_bytes }
import /test/wire { extent, flat_grid, forget, open, rect, square, subject, upload, upload_line }
import ../talk
import ./expected { bye, done, done_wide, open_wide, opened, opened_wide, refused, uploaded }
import ./helpers {
  connect, exchange, lines_in, read_to_end, send, send_and_close, type_of, with_listener,
  with_server, with_slow_server,
}
import ./steps { Step, Steps, check_messages, requests }

with scenarios

const upload_and_open = requests([:upload(:beach, 0), :open(:beach, :square)])

test "a client that closes its sending side gets its answers, and half a line is ignored" {
  with_server(() => simulate(only: [], () => {
    for ending in ["", forget("beach").trim_end()] {
      expect send_and_close(upload("beach") + open_wide + ending)
        == [uploaded("beach"), opened_wide, done_wide]
    }
  }))
}

// The smallest grid is less than one of the pieces that a grid is read in, and the others are many.
test "an upload whose grid is cut short is refused, and the calls before it still end" {
  side = each(10, 300, 400)
  line = upload_line("park", [], extent(side, side))
  grid = flat_grid(each(0, 1, side * side - 1))
  cut_short = refused("bad_request", "the grid was cut short")
  with_server(() => {
    lines = send_and_close(upload("beach") + open_wide + line + grid)
    expect lines[..2] == [uploaded("beach"), opened_wide]
    expect lines[2..].sorted() == [done_wide, cut_short]
  })
}

test "a client whose upload stalls gets its earlier calls' notices, and then goodbye" {
  request = upload("park", [], 120, 80)
  with_server(() => {
    socket = connect(upload("beach", [subject("ann", rect(20, 30, 16, 30))], 120, 80))
    expect socket.next() == concat([uploaded("beach"), "\n"])
    socket.add(open("beach", "square", square).repeat(3) + request[..request.size - 4800])
    stalled_at = Clock.monotonic()
    lines = read_to_end(socket)
    expect lines.size == 7 and lines[..3] == List.filled_by(3, at => opened(at + 1, "square"))
    expect lines[3..6].sorted()
      == List.filled_by(3, at => done(at + 1, "square", 1, rect(0, 0, 80, 80)))
    expect lines[6] == bye("idle") and 60s <= Clock.monotonic() - stalled_at <= 62s
  })
}

// The last request stops in its line or its grid, with 20 bytes or more to go. If it trickles, it
// never pauses for a minute, but is still unfinished after ten.
test "wherever a request stalls or is too slow, each call before it ends before the goodbye" (
  earlier: Steps,
  cut: u8,
  trickles: Bool,
  minutes_of_work: u8,
) {
  steps: List<Step> = earlier + [:upload(:beach, 0), :open(:beach, :square)]
  last = Step.upload(:park, 0).request()
  sent = 1 + Int(cut) % (last.size - 20)
  with_slow_server(1m * Int(minutes_of_work), () => {
    socket = connect(requests(steps) + last[..sent])
    received = tasks.cancel_when(
      () => read_to_end(socket),
      () => {
        for at in sent..if trickles { sent + 19 } else { sent } {
          if tasks.sleep(50s) is :woke { _ = Net.write(socket, last[at..at + 1]) }
        }

        _ = tasks.sleep(forever)
      },
    )

    expect received.last() == bye("idle")
    _ = check_messages(steps, received[..received.size - 1])
  })
}

test "a client may be silent for half an hour" {
  with_server(() => {
    expect send("a", [upload("beach")]) == [uploaded("beach")]
    wait(29m)
    expect send("a", []).is_empty()
    wait(2m)
    expect send("a", []) == [bye("idle")]
  })
}

// The idle time counts from the last request, so a long wait leaves none of it.
test "however long a call or its successor takes, it ends before its client counts as idle" {
  delay = each(1m, 28m, 31m, 45m, 10h)
  is_replaced = each(false, true)
  with_slow_server(delay, () => {
    expect exchange(upload_and_open) == ["uploaded", "opened"]
    if is_replaced {
      expect exchange(requests([:move(:beach, 1)])) == ["replaced", "moved"]
    }

    wait(delay + 1m)
    if delay > 30m {
      expect exchange("") == ["done", "bye"]
    } else {
      expect exchange("") == ["done"]
      wait(30m)
      expect exchange("") == ["bye"]
    }
  })
}

test "a shutdown says goodbye, and doesn't wait for an idle client" {
  with_server(() => {
    expect send("a", [upload("beach")]) == [uploaded("beach")]
    since = checkpoint()
    send_sigterm()
    expect since.exit_codes() == [0]
    expect checkpoint().at - since.at < 1000
    expect send("a", []) == [bye("shutting_down")]
  })
}

test "a shutdown says goodbye to a client that has stalled and is waiting for a notice" {
  last = Step.upload(:park, 0).request()
  sent = each(10, last.size - 10)
  with_slow_server(10m, () => {
    expect exchange(upload_and_open) == ["uploaded", "opened"]
    expect exchange(last[..sent]).is_empty()
    wait(2m)
    send_sigterm()
    expect lines_in(write_bytes("a", "", 5s).bytes()) == [bye("shutting_down")]
  })
}

test "a full server turns a newcomer away, and keeps the client that it has" {
  with_listener(
    1,
    connection => talk.handle_connection(edit connection),
    () => {
      expect exchange(requests([:upload(:beach, 0)])) == ["uploaded"]
      reply = write_bytes("newcomer", Step.upload(:beach, 0).request(), 10s)
      expect lines_in(reply.bytes()) == [bye("server_full")] and reply.is_closed()
      expect exchange(requests([:open(:beach, :square)])) == ["opened", "done"]
    },
  )
}

test "a slow sender that a full server drops for a newcomer gets its notices first" {
  with_slow_server(3m, max_connections: 1, () => {
    expect exchange(upload_and_open) == ["uploaded", "opened"]
    expect exchange(upload_line("park", [], extent(12, 8))).is_empty()
    for _ in 0..3 {
      wait(40s)
      expect exchange("#").is_empty()
    }

    _ = write_bytes("newcomer", Step.upload(:beach, 0).request(), 1s)
    wait(2m)
    [notice, last] = send("a", []) else panic("two lines")
    expect type_of(notice) == "done" and last == bye("server_full")
  })
}
