// Sets of whole-numbered positions, held as rectangles, so that a search can rule out many at once.

// The numbers from `first` to `last`. There are none if `last` is the smaller.
pub data Span { first: Int, last: Int }

pub fn Span.has(self, n: Int) -> Bool { @first <= n <= @last }

pub fn Span.is_empty(self) -> Bool { @last < @first }

pub fn Span.common(self, other: Span) -> Span {
  Span { first: max(@first, other.first), last: min(@last, other.last) }
}

// Returns the numbers n for which `base + n * step` is in this span.
pub fn Span.solve(self, base: Int, step: Int) -> Span {
  require step > 0
  claim every n: Int { result.has(n) == (@first <= base + n * step <= @last) }

  Span { first: (@first - base).ceil_div(step), last: (@last - base).floor_div(step) }
}

pub data Area { xs: Span, ys: Span }

pub fn Area.has(self, x: Int, y: Int) -> Bool { @xs.has(x) and @ys.has(y) }

pub fn Area.is_empty(self) -> Bool { @xs.is_empty() or @ys.is_empty() }

pub fn Area.common(self, other: Area) -> Area {
  Area { xs: @xs.common(other.xs), ys: @ys.common(other.ys) }
}

// Moves the area right and down.
pub fn Area.shifted(self, distance: Int) -> Area {
  Area {
    xs: Span { first: @xs.first + distance, last: @xs.last + distance },
    ys: Span { first: @ys.first + distance, last: @ys.last + distance },
  }
}

pub spec fn is_in(areas: [Area], x: Int, y: Int) -> Bool {
  any area in areas { area.has(x, y) }
}

// Where a view may go: the positions in `bounds` that aren't in any of the `holes`.
pub data Region { bounds: Area, holes: List<Area> = [] }

pub fn Region.point(x: Int, y: Int) -> Region {
  Region { bounds: Area { xs: Span { first: x, last: x }, ys: Span { first: y, last: y } } }
}

pub spec fn Region.has(self, x: Int, y: Int) -> Bool {
  @bounds.has(x, y) and not is_in(@holes, x, y)
}

pub fn Region.within(self, area: Area) -> Region {
  Region { bounds: @bounds.common(area), holes: @holes }
}

pub fn Region.outside(self, areas: [Area]) -> Region {
  Region { bounds: @bounds, holes: @holes + areas }
}

pub fn only(area: Area) -> List<Area> {
  if area.is_empty() { [] } else { [area] }
}

// Returns the positions of `areas` that aren't in any obstacle.
pub fn without(take areas: List<Area>, obstacles: [Area]) -> List<Area> {
  claim every x: Int, y: Int {
    is_in(result, x, y) == (is_in(old areas, x, y) and not is_in(obstacles, x, y))
  }

  var free = areas
  for obstacle in obstacles { free = cut_out(free, obstacle) }

  free
}

fn cut_out(areas: [Area], obstacle: Area) -> List<Area> {
  claim every x: Int, y: Int {
    is_in(result, x, y) == (is_in(areas, x, y) and not obstacle.has(x, y))
  }

  var rest = List<Area>()
  for area in areas { add_outside(edit rest, area, obstacle) }

  rest
}

// Adds the parts of `area` that are above, below, left of and right of the obstacle.
fn add_outside(edit areas: List<Area>, area: Area, obstacle: Area) {
  claim every x: Int, y: Int {
    is_in(areas, x, y) == (is_in(old areas, x, y) or (area.has(x, y) and not obstacle.has(x, y)))
  }

  hole = area.common(obstacle)
  if hole.is_empty() { return add(edit areas, area) }
  add(edit areas, Area { xs: area.xs, ys: Span { ..area.ys, last: hole.ys.first - 1 } })
  add(edit areas, Area { xs: area.xs, ys: Span { ..area.ys, first: hole.ys.last + 1 } })
  add(edit areas, Area { xs: Span { ..area.xs, last: hole.xs.first - 1 }, ys: hole.ys })
  add(edit areas, Area { xs: Span { ..area.xs, first: hole.xs.last + 1 }, ys: hole.ys })
}

fn add(edit areas: List<Area>, area: Area) {
  claim every x: Int, y: Int {
    is_in(areas, x, y) == (is_in(old areas, x, y) or area.has(x, y))
  }

  if not area.is_empty() { areas.push(area) }
}

// Odd, so that a span's middle is sampled along with its ends.
const max_samples = 65

// Returns positions that are spread evenly over each area. A small area gives all that it has.
pub fn samples(areas: [Area]) -> List<(Int, Int)> {
  claim every position in result { is_in(areas, position.0, position.1) }
  claim every x: Int, y: Int {
    if is_in(areas, x, y) { not result.is_empty() }
  }

  var positions = List<(Int, Int)>()
  for at, area in areas {
    invariant if positions.is_empty() {
      every done in areas[..at] { done.is_empty() }
    }

    xs = area.xs.samples()
    for y in area.ys.samples() {
      for x in xs { positions.push((x, y)) }
    }
  }

  positions
}

fn Span.samples(self) -> List<Int> {
  claim every n in result { @has(n) }
  claim result.is_empty() == @is_empty()

  if @is_empty() { return [] }
  if @first == @last { return [@first] }
  length = @last - @first
  steps = min(length, max_samples - 1)
  List.filled_by(steps + 1, step => @first + length * step / steps)
}
