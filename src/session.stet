// What one connection has uploaded. No connection can see another's session.
import shared_state { SharedState, Table, Visitor }
import ./detail
import ./picture { Picture }
import ./protocol { Message, Name, Refusal, Revised }

const max_pictures = 256
pub const max_total_cells = 4 * detail.max_cells

pub shared port Shared = SharedState<Session>

pub type Session { pictures: Table<Text, Picture> = Table(), total_cells: Int = 0 }

fn Session.visit_tables(edit self, edit visitor: Visitor) { @pictures.visit(edit visitor) }

pub fn new() -> SharedState<Session> { shared_state.new(Session {}, Session.visit_tables) }

pub fn Session.add_picture(edit self, name: Name, take added: Picture) -> Message fails Refusal {
  if @pictures.has(name) { fail Refusal.picture_exists }
  if @pictures.size() >= max_pictures or @total_cells + added.cells() > max_total_cells {
    fail Refusal.too_many_pictures
  }

  reply = Revised { picture: name, revision: added.revision }
  @total_cells += added.cells()
  @pictures.put(name, added)
  :uploaded(reply)
}
