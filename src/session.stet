// One connection's pictures and calls. No connection can see another's session.
import shared_state { SharedState, Table, Visitor }
import tasks
import ./calls { Call, Calls, Report }
import ./detail
import ./picture { Picture }
import ./protocol { Canceled, Message, Move, Name, Open, PictureName, Refusal, Refused, Revised }
import ./rules { is_inside }
import ./transcript { confirmed, has_no_stale_answer }

const max_pictures = 256
const max_total_cells = 4 * detail.max_cells

// The connection's own task shares its session with the workers.
pub shared port Shared = SharedState<Session>

pub type Session {
  pub readonly calls: Calls = Calls(),
  pictures: Table<Text, Frozen<Picture>> = Table(),
  total_cells: Int = 0,
  changed: tasks.Notify,
}
  // Every unfinished call has its picture's latest boxes, and shares its analysis.
  claim every call in @calls.unfinished {
    @pictures.get(call.request.picture) is some(latest) and identical(call.picture, latest)
  }

  // Each picture is at the revision that the client will have heard of last.
  claim every name: Text {
    confirmed(@calls.transcript(), name) == @pictures.get(name)?.revision
  }

  // No answer for the old boxes comes after the reply that confirms a move.
  claim has_no_stale_answer(@calls.transcript(), @calls.begun)

spec fn Session.keeps_pictures(self, before: Session) -> Bool {
  identical(@pictures, before.pictures) and @total_cells == before.total_cells
}

// Whether every picture but the named one is just as it was.
spec fn Session.keeps_others(self, before: Session, name: Str) -> Bool {
  every other: Text {
    other == name or identical(@pictures.get(other), before.pictures.get(other))
  }
}

fn Session.visit_tables(edit self, edit visitor: Visitor) { @pictures.visit(edit visitor) }

pub fn new() -> SharedState<Session> {
  shared_state.new(Session { changed: tasks.Notify.new() }, Session.visit_tables)
}

// Each call of `change` wakes this.
pub fn changed() -> tasks.Notify { shared_state.read(Shared, state => state.changed) }

pub fn change<R: Owned, E>(f: pure fn(edit Session) -> R fails E) -> R fails E {
  shared_state.change(Shared, (state, tx) => {
    tx.wake_all(state.changed)
    f(edit state)
  })
}

pub fn check_calls(test: pure fn(Calls) -> Bool) -> Bool {
  shared_state.read(Shared, state => test(state.calls))
}

pub fn Session.add_picture(edit self, name: Name, take added: Frozen<Picture>) fails Refusal {
  claim if fails { identical(self, old self) }
  claim if (old @pictures).has(name) {
    fails :picture_exists
  } else if (old @pictures).size() >= 256 or old @total_cells + (old added).cells() > 4 << 24 {
    fails :too_many_pictures
  } else {
    succeeds
  }

  claim if succeeds {
    identical(@pictures.get(name), some(old added))
      and @keeps_others(old self, name)
      and @total_cells == old @total_cells + (old added).cells()
      and identical(@calls.unfinished, (old @calls).unfinished)
      and @calls.outbox
        == (old @calls).outbox
          + [:uploaded(Revised { picture: name, revision: (old added).revision })]
  }

  if @pictures.has(name) { fail Refusal.picture_exists }
  if @pictures.size() >= max_pictures or @total_cells + added.cells() > max_total_cells {
    fail Refusal.too_many_pictures
  }

  @calls.reply(:uploaded(Revised { picture: name, revision: added.revision }))
  @total_cells += added.cells()
  @pictures.put(name, added)
}

pub fn Session.open(edit self, request: Open) fails Refusal {
  claim if fails { identical(self, old self) }
  claim if not (old @pictures).has(request.picture) {
    fails :no_such_picture
  } else if any button in request.shape.buttons { not is_inside(button, request.shape.frame) } {
    fails :outside_frame
  } else if (old @calls).unfinished.size >= 256 {
    fails :too_many_calls
  } else {
    succeeds
  }

  // The call has the shape that was asked for, and the picture's latest boxes.
  claim if succeeds {
    @keeps_pictures(old self)
      and @pictures.get(request.picture) is some(latest)
      and @calls.has_opened(old @calls, request, latest)
  }

  current = @pictures.get(request.picture) else fail Refusal.no_such_picture
  if not request.shape.buttons.all(button => request.shape.frame.holds(button)) {
    fail Refusal.outside_frame
  }

  @calls.open(request, current)
}

// The reply comes after the notices, so a client that has read it knows every successor.
pub fn Session.move(edit self, request: Move) fails Refusal {
  claim if fails { identical(self, old self) }
  claim match (old @pictures).get(request.picture) {
    none => fails :no_such_picture
    some(earlier) if not earlier.has_subject(request.subject) => fails :no_such_subject
    some(earlier) if not is_inside(request.box, earlier.detail.size) => fails :outside_picture
    some(_) => succeeds
  }

  // No call that began before the move can still be answered, and the rest have the new boxes.
  claim if succeeds {
    @pictures.get(request.picture) is some(latest) and every call in @calls.unfinished {
      if call.request.picture == request.picture {
        call.id > (old @calls).last_id and identical(call.picture, latest)
      }
    }
  }

  // Each of the picture's calls has a successor, and no other call is touched.
  claim if succeeds {
    @calls.unfinished.size == (old @calls).unfinished.size
      and every at, before in (old @calls).unfinished {
        if before.request.picture == request.picture {
          calls.succeeds_to(
            @calls.unfinished[at],
            before,
            @calls.unfinished[at].picture,
            @calls.outbox,
          )
        } else {
          identical(@calls.unfinished[at], before)
        }
      }
  }

  claim if succeeds {
    (old @pictures).get(request.picture) is some(earlier)
      and @pictures.get(request.picture) is some(latest)
      and identical(latest.value, earlier.with_box(request.subject, request.box))
      and @keeps_others(old self, request.picture)
      and @total_cells == old @total_cells
      and @calls.outbox.last()
        == :moved(Revised { picture: request.picture, revision: latest.revision })
  }

  current = @pictures.get(request.picture) else fail Refusal.no_such_picture
  moved = Frozen.of(current.with_box(request.subject, request.box))
  @calls.replace_all(request.picture, moved)
  proof transcript.after_endings((old @calls).transcript(), @calls.transcript())
  @calls.reply(:moved(Revised { picture: request.picture, revision: moved.revision }))
  @pictures.put(request.picture, moved)
}

pub fn Session.forget(edit self, name: Name) fails Refusal {
  claim match (old @pictures).get(name) {
    none => fails :no_such_picture and identical(self, old self)
    some(earlier) => succeeds and @total_cells == old @total_cells - earlier.cells()
  }

  claim if succeeds {
    not @pictures.has(name)
      and @keeps_others(old self, name)
      and identical(
        @calls.unfinished,
        (old @calls).unfinished.filter(call => call.request.picture != name),
      )
      and @calls.outbox.last() == :forgotten(PictureName { picture: name })
  }

  claim every call in (old @calls).unfinished {
    if call.request.picture == name {
      @calls.outbox.has(:canceled(Canceled { call: call.id, label: call.request.label }))
    }
  }

  current = @pictures.get(name) else fail Refusal.no_such_picture
  @total_cells -= current.cells()
  @pictures.remove(name)
  @calls.cancel_all(name)
  proof transcript.after_endings((old @calls).transcript(), @calls.transcript())
  @calls.reply(:forgotten(PictureName { picture: name }))
}

pub fn Session.refuse(edit self, take refused: Refused) {
  claim @calls.outbox == (old @calls).outbox + [:refused(old refused)]
  claim @keeps_pictures(old self) and identical(@calls.unfinished, (old @calls).unfinished)

  @calls.reply(:refused(refused))
}

pub fn Session.start_next(edit self) -> Call? {
  claim last Calls.start_next returned started and identical(result, started)
  claim @keeps_pictures(old self)

  @calls.start_next()
}

pub fn Session.finish(edit self, id: Int, report: Report) {
  claim Calls.finish(id: id, report: report) called
  claim @keeps_pictures(old self)

  @calls.finish(id, report)
}

pub fn Session.take_outbox(edit self) -> List<Message> {
  claim result == (old @calls).outbox and @calls.outbox.is_empty()
  claim @keeps_pictures(old self) and identical(@calls.unfinished, (old @calls).unfinished)

  @calls.take_outbox()
}
