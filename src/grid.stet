// An upload's brightness, which is gathered a piece at a time as it arrives.

// The pieces are frozen so that they count as the whole server's memory, as pictures do. Otherwise
// no other upload would allow for them, and their connection could be stopped for its size.
pub type Grid { pieces: List<Frozen<List<u8>>> = [] }

pub fn Grid.new() -> Grid {
  claim result.cells().is_empty()

  Grid {}
}

pub spec fn Grid.cells(self) -> [u8] { end_to_end(@pieces) }

spec fn end_to_end(pieces: [Frozen<List<u8>>]) -> [u8] {
  last = pieces.last() else return []
  end_to_end(pieces[..pieces.size - 1]) + last.value
}

pub fn Grid.add(edit self, take piece: List<u8>) {
  claim @cells() == (old self).cells() + old piece

  @pieces.push(Frozen.of(piece))
}

pub fn Grid.joined(self) -> List<u8> {
  claim result == @cells()

  var cells = List<u8>()
  cells.reserve(@pieces.sum(piece => piece.size))
  for at, piece in @pieces {
    invariant cells == end_to_end(@pieces[..at])

    cells.extend(piece.value)
  }

  cells
}
