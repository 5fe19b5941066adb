// How a connection ends when its calls are slow, or its client is.
import net
import tasks
import server/scenarios
import /test/wire {
  extent, forget, list, move, object, open, rect, subject, upload, upload_line, wordy_calls,
}
import ./scenes/helpers {
  bye, connect, exchange, done, lines_in, message, moved, opened, read_to_end, refused, send,
  send_and_close, type_of, uploaded, with_server, would_be_cut,
}
import ./scenes/steps { Step, Steps, check_messages, requests }

with scenarios

// Runs the server's listener with a limit or a handler that main doesn't offer.
fn with_listener(
  max_connections: Int?,
  handle: concurrent fn(edit listener.Connection) fails listener.EndReason,
  scene: fn(),
) {
  scenarios.run(() => {
    has_listened = listener.serve(
      "127.0.0.1",
      scenarios.port,
      listener.Options { ..options, max_connections },
      _ => {},
      handle,
      send_goodbye,
    )
    if has_listened { 0 } else { 1 }
  }, scene)
}

// Work takes no time in a scene, so this stands in for a server that's far behind with its calls.
fn with_slow_server(delay: Duration, max_connections: Int? = none, scene: fn()) {
  with_listener(max_connections, connection => handle_slowly(edit connection, delay), scene)
}

fn handle_slowly(edit connection: listener.Connection, delay: Duration) {
  with Shared = session.new() {
    tasks.cancel_when(
      () => converse(edit connection),
      () => {
        if tasks.sleep(delay) is :woke { workers.run() }
      },
    )
  }
}

// The idle time counts from the last request, so a long wait leaves none of it.
test "however long a call or its successor takes, it ends before its client counts as idle" {
  delay = each(1m, 28m, 31m, 45m, 10h)
  is_replaced = each(false, true)
  with_slow_server(delay, () => {
    expect exchange(requests([:upload(:beach, 0), :open(:beach, :square)]))
      == ["uploaded", "opened"]
    if is_replaced {
      expect exchange(requests([:move(:beach, 1)])) == ["replaced", "moved"]
    }

    scenarios.wait(delay + 1m)
    if delay > 30m {
      expect exchange("") == ["done", "bye"]
    } else {
      expect exchange("") == ["done"]
      scenarios.wait(30m)
      expect exchange("") == ["bye"]
    }
  })
}

// The last request stops in its line or its grid, with 20 bytes or more to go. If it trickles, it
// never pauses for a minute, but is still unfinished after ten.
test "wherever a request stalls or is too slow, each call before it ends before the goodbye" (
  earlier: Steps,
  cut: u8,
  trickles: Bool,
  minutes_of_work: u8,
) {
  steps: List<Step> = earlier + [:upload(:beach, 0), :open(:beach, :square)]
  last = Step.upload(:park, 0).request()
  sent = 1 + Int(cut) % (last.size - 20)
  with_slow_server(1m * Int(minutes_of_work), () => {
    socket = connect(requests(steps) + last[..sent])
    received = tasks.cancel_when(
      () => read_to_end(socket),
      () => {
        for at in sent..if trickles { sent + 19 } else { sent } {
          if tasks.sleep(50s) is :woke { _ = Net.write(socket, last[at..at + 1]) }
        }

        _ = tasks.sleep(forever)
      },
    )

    expect received.last() == bye("idle")
    _ = check_messages(steps, received[..received.size - 1])
  })
}

test "a shutdown says goodbye to a client that has stalled and is waiting for a notice" {
  last = Step.upload(:park, 0).request()
  sent = each(10, last.size - 10)
  with_slow_server(10m, () => {
    expect exchange(requests([:upload(:beach, 0), :open(:beach, :square)]))
      == ["uploaded", "opened"]
    expect exchange(last[..sent]).is_empty()
    scenarios.wait(2m)
    scenarios.send_sigterm()
    expect lines_in(scenarios.write_bytes("a", "", 5s).bytes()) == [bye("shutting_down")]
  })
}

// The work has to take some time, or the notices would be on their way before the close is seen.
test "a client that closes its sending side may wait 50 seconds before it reads" {
  with_slow_server(1s, () => {
    socket = connect(wordy_calls(256))
    Net.shutdown(socket)
    scenarios.wait(50s)
    kinds = read_to_end(socket).map(line => type_of(line))
    expect kinds.count(kind => kind == "opened") == 256
    expect kinds.count(kind => kind == "done") == 256
  })
}

// What a client does once it has opened its calls.
type Afterward = stays | closes | stalls | sends_long_line

// After each pause it takes 64 KB, which is as much as the simulated network holds. The counts put
// the end of its notices on each side of that. The simulation ends any one write after a minute,
// even if it's being read, so slow/pauses.stet has the longer ones, on real sockets.
test "a client that reads now and then is never reset, whatever has become of its input" {
  afterward = each(Afterward.all)
  (count, pause) = (each(18, 19, 20, 21, 36), each(5s, 57s))
  with_slow_server(1s, () => {
    socket = connect(wordy_calls(count))
    match afterward {
      :stays => {}
      :closes => Net.shutdown(socket)
      :stalls => socket.add(upload_line("park", [], extent(12, 8)))
      :sends_long_line => {
        scenarios.wait(2s)
        socket.add(" ".repeat(65_537) + "\n")
      }
    }

    var bytes = List<u8>()
    loop {
      scenarios.wait(pause)
      match Net.read(socket, edit bytes, 64 << 10) {
        :ok(_) => {}
        :closed => break
        else => panic("it was reset")
      }
    }

    messages = bytes.utf8_lossy()
    if afterward is not :sends_long_line { expect messages.count(`"done"`) == count }
    expect messages.ends_with(match afterward {
      :stays | :stalls => bye("idle") + "\n"
      :closes => "]}\n"
      :sends_long_line => bye("line_too_long") + "\n"
    })
  })
}

test "a client that takes none of its output for a minute is reset, however its input stands" {
  is_closed = each(false, true)
  with_slow_server(1s, () => {
    socket = connect(wordy_calls(60))
    if is_closed { Net.shutdown(socket) }
    scenarios.wait(70s)
    expect read_to_end(socket) fails _
  })
}

test "a full server turns a newcomer away, and keeps the client that it has" {
  with_listener(
    1,
    connection => handle_connection(edit connection),
    () => {
      expect exchange(requests([:upload(:beach, 0)])) == ["uploaded"]
      reply = scenarios.write_bytes("newcomer", Step.upload(:beach, 0).request(), 10s)
      expect lines_in(reply.bytes()) == [bye("server_full")] and reply.is_closed()
      expect exchange(requests([:open(:beach, :square)])) == ["opened", "done"]
    },
  )
}

test "a slow sender that a full server drops for a newcomer gets its notices first" {
  with_slow_server(3m, max_connections: 1, () => {
    expect exchange(requests([:upload(:beach, 0), :open(:beach, :square)]))
      == ["uploaded", "opened"]
    expect exchange(upload_line("park", [], extent(12, 8))).is_empty()
    for _ in 0..3 {
      scenarios.wait(40s)
      expect exchange("#").is_empty()
    }

    _ = scenarios.write_bytes("newcomer", Step.upload(:beach, 0).request(), 1s)
    scenarios.wait(2m)
    [notice, last] = send("a", []) else panic("two lines")
    expect type_of(notice) == "done" and last == bye("server_full")
  })
}
