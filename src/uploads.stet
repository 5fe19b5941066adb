// Reads an upload's grid and analyzes it, if the server has the memory.
//
// Nothing else refuses an upload as `server_busy`. That happens when:
// - there's no memory for its analysis, which is asked before each piece of the grid is read, and
//   again when its turn comes to be analyzed
// - it waits 30 seconds for that turn, or its analysis is stopped or can't start
// - memory has run short by the time that the analysis is done.
import cores
import runtime
import tasks
import server/config
import server/listener
import server/slots
import ./detail
import ./picture { Picture }
import ./protocol { Refusal, Upload }

// How much of a grid is read at once. Each client that's sending one holds a few times this much,
// even when the server has no memory to spare.
const piece_size = 8 << 10

// If memory runs short at any point, what has arrived is dropped, and the rest is skipped.
pub fn read_grid(edit connection: listener.Connection, cells: Size) -> Grid {
  claim if succeeds {
    connection.consumed == (old connection).consumed + result.cells()
      and result.cells().size == cells
  }

  claim if fails Refusal(_) { has_taken(connection, old connection, cells) }

  var grid = Grid(), unread: Int = cells
  while unread > 0 {
    if not has_memory_for(cells) {
      grid = Grid()
      skip_grid(edit connection, unread)
      fail Refusal.server_busy
    }

    piece = read_piece(edit connection, min(unread, piece_size))
    unread -= piece.size
    grid.add(piece)
  }

  grid
}

// However finely the network splits a grid, its pieces are whole, so there are never many.
fn read_piece(edit connection: listener.Connection, size: Size) -> List<u8> {
  claim if succeeds {
    connection.consumed == (old connection).consumed + result and result.size == size
  }

  var piece = List<u8>()
  while piece.size < size { piece.append(connection.read_some(size - piece.size)) }

  piece
}

// It goes a piece at a time, so that a grid of any size takes little memory.
pub fn skip_grid(edit connection: listener.Connection, cells: Size) {
  claim if succeeds { has_taken(connection, old connection, cells) }

  var unread: Int = cells
  while unread > 0 {
    invariant unread >= 0 and has_taken(connection, old connection, cells - unread)

    unread -= connection.read_some(min(unread, piece_size)).size
  }
}

// Whether just `count` more bytes of the client's input have been used up.
pub spec fn has_taken(now: listener.Connection, before: listener.Connection, count: Int) -> Bool {
  now.consumed.size == before.consumed.size + count
}

pub fn analyze(upload: Upload, grid: Grid) -> Frozen<Picture> fails Refusal {
  claim if succeeds {
    result.is_from(upload)
      and identical(result.detail.value, detail.analyze(upload.size, grid.cells()))
  }

  cells = upload.size.area()
  slots.run_when_free_by_size("analysis", cells, max_cells_at_once(), 30s, () => {
    if not has_memory_for(cells) { fail Refusal.server_busy }
    analyzed = tasks.isolated(
      () => cores.compute(() => Frozen.of(Picture(upload, grid.joined())))
    ) catch tasks.StopReport(stop) {
      fail if stop.reason is :panic { Refusal.internal_error } else { Refusal.server_busy }
    }

    // Grids may have arrived meanwhile, and a session panics if it grows with 75% of memory in use.
    if not config.has_memory_for_growth() { fail Refusal.server_busy }
    analyzed else fail Refusal.server_busy
  }) else fail Refusal.server_busy
}

// An analysis has four bytes for each cell, and freezing it makes a copy.
fn has_memory_for(cells: Size) -> Bool {
  config.has_memory_for_growth(8 * cells) and not would_crowd_connections(cells)
}

// The room for growth leaves out what connections hold, such as input that was sent ahead. The
// runtime starts to stop them when all the memory in use nears seven eighths of its limit.
fn would_crowd_connections(bytes: Size) -> Bool {
  runtime.read(:memory_limit) is some(limit)
    and runtime.read(:memory) is some(in_use)
    and in_use + bytes > limit / 5 * 4
}

// How many cells the whole server analyzes at a time, though a larger picture may go alone.
// Otherwise uploads that arrive together could each find enough memory free, and then run out of it
// between them. Their analyses come to about 3% of the memory at most.
fn max_cells_at_once() -> Size {
  limit = runtime.read(:memory_limit) else return detail.max_cells
  min(limit / 128, detail.max_cells)
}

// An upload's brightness, which is gathered a piece at a time as it arrives. The pieces are frozen
// so that they count as the whole server's memory, as pictures do. Otherwise no other upload would
// allow for them, and their connection could be stopped for its size.
pub type Grid { pieces: List<Frozen<List<u8>>> = [] }

fn Grid.new() -> Grid {
  claim result.cells().is_empty()

  Grid {}
}

pub spec fn Grid.cells(self) -> [u8] { end_to_end(@pieces) }

spec fn end_to_end(pieces: [Frozen<List<u8>>]) -> [u8] {
  last = pieces.last() else return []
  end_to_end(pieces[..pieces.size - 1]) + last.value
}

fn Grid.add(edit self, take piece: List<u8>) {
  claim @cells() == (old self).cells() + old piece

  @pieces.push(Frozen.of(piece))
}

fn Grid.joined(self) -> List<u8> {
  claim result == @cells()

  var cells = List<u8>()
  cells.reserve(@pieces.sum(piece => piece.size))
  for at, piece in @pieces {
    invariant cells == end_to_end(@pieces[..at])

    cells.extend(piece.value)
  }

  cells
}
