import json
import sim
import ./geometry { Extent, Rect }
import ./picture { Picture }
import ./protocol { Open, Subject, Upload }
import ./rules { Shape }
import ./session { Shared }

with Shared = session.new()

const frame = Extent { width: 8192, height: 8192 }

// This caption leaves the crowd no room, which takes trying every size of crop to show.
const slow: Shape = Shape { frame, caption: Extent { width: 8192, height: 8191 } }

// This one fits all around the crowd, so there are many positions to keep and compare.
const large: Shape = Shape { frame, caption: Extent { width: 10, height: 10 } }

// No crop of the picture has these proportions, which takes almost no work to show.
const easy: Shape = Shape { frame: Extent { width: 1, height: 8192 } }

fn add_crowd() {
  size = Extent { width: 200, height: 200 }
  subjects = List.filled_by(32, i => Subject {
    name: "{i}",
    box: Rect { x: 80 + i, y: 80 + i * 13 % 32, width: 1, height: 1 },
  })

  crowd = Picture(Upload { picture: "crowd", size, subjects }, List.filled(size.area(), u8(0)))
  session.change(state => state.add_picture("crowd", Frozen.of(crowd)))
}

// Returns the line that ends each shape's call, in the order of the calls.
fn notices(shapes: [Shape], limits: tasks.Limits) -> List<Text> {
  add_crowd()
  for shape in shapes {
    session.change(state => state.open(Open { picture: "crowd", label: "shape", shape }))
  }

  _ = session.change(state => state.take_outbox())
  tasks.cancel_when(
    () => {
      expect session.changed()
        .wait_until(1m, () => session.check_calls(all => all.unfinished.is_empty()))
    },
    () => run(limits),
  )

  session
    .change(state => state.take_outbox())
    .map(message => message.line())
    .sorted_by(line => json.parse(line).at("call").int())
}

test "a call that runs out of time or memory fails, and its worker goes on to the next" {
  (hard, limits, reason) = each(
    (slow, tasks.Limits { cpu: :total(5ms) }, "too_slow"),
    (large, tasks.Limits { memory: 200_000 }, "server_busy"),
  )

  sim.allow_panics(10)  // A simulation counts each stop for time twice.
  lines = notices(List.filled(5, hard) + [easy], limits)
  for call in 1..=5 {
    expect lines[call - 1]
      == "\{\"type\":\"failed\",\"call\":{call},\"label\":\"shape\",\"reason\":\"{reason}\"}\n"
  }

  expect lines.size == 6 and lines[5].contains("picture_too_small")
}

test "under the usual limits, the same call is answered" {
  expect notices([slow], call_limits)[0].contains("no_room_for_caption")
}
