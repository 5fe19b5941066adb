// One connection's pictures and calls. No connection can see another's session.
import shared_state { SharedState, Table, Visitor }
import tasks
import ./calls { Calls }
import ./detail
import ./picture { Picture }
import ./protocol { Move, Name, Open, PictureName, Refusal, Revised }

const max_pictures = 256
const max_total_cells = 4 * detail.max_cells

// The connection's own task shares its session with the workers.
pub shared port Shared = SharedState<Session>

pub type Session {
  pub calls: Calls = Calls(),
  pictures: Table<Text, Frozen<Picture>> = Table(),
  total_cells: Int = 0,
  changed: tasks.Notify,
}

fn Session.visit_tables(edit self, edit visitor: Visitor) { @pictures.visit(edit visitor) }

pub fn new() -> SharedState<Session> {
  shared_state.new(Session { changed: tasks.Notify.new() }, Session.visit_tables)
}

// Each call of `change` wakes this.
pub fn changed() -> tasks.Notify { shared_state.read(Shared, state => state.changed) }

pub fn change<R: Owned, E>(f: pure fn(edit Session) -> R fails E) -> R fails E {
  shared_state.change(Shared, (state, tx) => {
    tx.wake_all(state.changed)
    f(edit state)
  })
}

pub fn check_calls(test: pure fn(Calls) -> Bool) -> Bool {
  shared_state.read(Shared, state => test(state.calls))
}

pub fn Session.add_picture(edit self, name: Name, take added: Frozen<Picture>) fails Refusal {
  if @pictures.has(name) { fail Refusal.picture_exists }
  if @pictures.size() >= max_pictures or @total_cells + added.cells() > max_total_cells {
    fail Refusal.too_many_pictures
  }

  @calls.reply(:uploaded(Revised { picture: name, revision: added.revision }))
  @total_cells += added.cells()
  @pictures.put(name, added)
}

pub fn Session.open(edit self, request: Open) fails Refusal {
  current = @pictures.get(request.picture) else fail Refusal.no_such_picture
  if not request.shape.buttons.all(button => request.shape.frame.holds(button)) {
    fail Refusal.outside_frame
  }

  @calls.open(request, current)
}

// The reply comes after the notices, so a client that has read it knows every successor.
pub fn Session.move(edit self, request: Move) fails Refusal {
  // No call that began before the move can still be answered, and the rest have the new boxes.
  claim if succeeds {
    @pictures.get(request.picture) is some(latest) and every call in @calls.unfinished {
      if call.request.picture == request.picture {
        call.id > (old @calls).last_id and identical(call.picture, latest)
      }
    }
  }

  // Each of the picture's calls has a successor, and no other call is touched.
  claim if succeeds {
    @calls.unfinished.size == (old @calls).unfinished.size
      and every at, before in (old @calls).unfinished {
        if before.request.picture == request.picture {
          calls.succeeds_to(
            @calls.unfinished[at],
            before,
            @calls.unfinished[at].picture,
            @calls.outbox,
          )
        } else {
          identical(@calls.unfinished[at], before)
        }
      }
  }

  claim if succeeds {
    (old @pictures).get(request.picture) is some(earlier)
      and @pictures.get(request.picture) is some(latest)
      and identical(latest.value, earlier.with_box(request.subject, request.box))
  }

  current = @pictures.get(request.picture) else fail Refusal.no_such_picture
  moved = Frozen.of(current.with_box(request.subject, request.box))
  @calls.replace_all(request.picture, moved)
  @calls.reply(:moved(Revised { picture: request.picture, revision: moved.revision }))
  @pictures.put(request.picture, moved)
}

pub fn Session.forget(edit self, name: Name) fails Refusal {
  current = @pictures.get(name) else fail Refusal.no_such_picture
  @total_cells -= current.cells()
  @pictures.remove(name)
  @calls.cancel_all(name)
  @calls.reply(:forgotten(PictureName { picture: name }))
}
