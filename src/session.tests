import ./geometry { Extent, Rect }
import ./protocol { Subject, Upload }
import ./rules

test "a move changes one box and shares the analysis, and a new call gets that revision" {
  size = Extent { width: 2, height: 1 }
  left = Rect { x: 0, y: 0, width: 1, height: 1 }
  right = Rect { ..left, x: 1 }
  subjects: List<Subject> = [
    Subject { name: "ann", box: left, required: false },
    Subject { name: "bob", box: left },
  ]
  var state = Session { changed: tasks.Notify.new() }
  state.add_picture("beach", Frozen.of(Picture(Upload { picture: "beach", size, subjects }, [
    0, 9,
  ])))
  state.move(Move { picture: "beach", subject: "ann", box: right })
  state.open(Open { picture: "beach", label: "wide", shape: rules.Shape { frame: size } })

  latest = state.calls.unfinished[0].picture
  expect latest.subjects == [Subject { name: "ann", box: right, required: false }, subjects[1]]
  expect latest.revision == 2 and latest.detail.within(right) == 9
}
