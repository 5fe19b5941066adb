import ./geometry { Extent }
import ./protocol { Upload }
import ./rules { Shape }

const one = Extent { width: 1, height: 1 }

fn dot() -> Frozen<Picture> {
  Frozen.of(Picture(Upload { picture: "dot", size: one }, [0]))
}

fn Calls.open_square(edit self, picture_name: Str = "dot") {
  @open(Open { picture: picture_name, label: "square", shape: Shape { frame: one } }, dot())
}

test "calls start in order, once each" {
  var calls = Calls()
  for _ in 0..2 { calls.open_square() }

  expect calls.start_next()?.id == 1
  expect calls.start_next()?.id == 2
  expect calls.start_next() is none
}

test "a second report on a call is dropped" {
  var calls = Calls()
  calls.open_square()
  calls.finish(1, :stopped(:too_slow))
  calls.finish(1, :finished(:impossible(:picture_too_small, none)))
  expect calls.take_outbox() == [
    :opened(Opened { call: 1, label: "square" }),
    :failed(Failed { call: 1, label: "square", reason: :too_slow }),
  ]
}

test "a call that ends makes room for another" {
  var calls = Calls()
  for _ in 0..256 { calls.open_square() }

  expect calls.open_square() fails :too_many_calls
  calls.finish(7, :stopped(:too_slow))
  calls.open_square()
  expect calls.is_unfinished(257)
}

test "a move replaces its picture's calls, started or not, and drops their late reports" {
  var calls = Calls()
  for name in ["dot", "other", "dot"] { calls.open_square(name) }

  _ = calls.start_next()
  _ = calls.take_outbox()
  calls.replace_all("dot", dot())
  calls.finish(1, :finished(:impossible(:picture_too_small, none)))
  expect calls.take_outbox() == [
    :replaced(Replaced { call: 1, label: "square", successor: 4 }),
    :replaced(Replaced { call: 3, label: "square", successor: 5 }),
  ]

  for id in [4, 2, 5] { expect calls.start_next()?.id == id }
}
