// The life of one connection's calls, and the messages that are waiting to be sent. A call changes
// in the same step that queues its notice, so the client reads events in the order they happened.
import ./picture { Picture }
import ./plan { Outcome }
import ./protocol {
  Canceled, Done, Failed, Failure, Impossible, Message, Open, Opened, Padded, Refusal, Replaced,
}

const max_unfinished = 256

// `picture` has the boxes as they were when the call began, and they never change under it.
pub data Call { id: Int, request: Frozen<Open>, picture: Frozen<Picture>, is_started: Bool = false }

pub type Calls {
  pub readonly unfinished: List<Call> = [],
  pub readonly outbox: List<Message> = [],
  pub readonly last_id: Size = 0,
  pub readonly sent: ProofOnly<List<Message>> = proof_only([]),
  pub readonly begun: ProofOnly<List<Call>> = proof_only([]),  // every call, in order of number
}
  // A call's number always stands for the same request and the same boxes.
  claim every method { extends(@begun, old @begun) }
  claim @begun.size == @last_id and every call in @unfinished {
    @begun.get(call.id - 1) is some(first)
      and identical(call.request, first.request)
      and identical(call.picture, first.picture)
  }

  // Nothing that has been queued is ever dropped, changed or put out of order.
  claim every method { extends(@transcript(), (old self).transcript()) }

  // Each call that ever began is either unfinished, or has exactly one notice that ends it.
  claim every id: Int {
    @unfinished.count(call => call.id == id) + endings(@sent, id) + endings(@outbox, id)
      == if 1 <= id <= @last_id { 1 } else { 0 }
  }

// All the messages that have ever been queued, in order.
pub spec fn Calls.transcript(self) -> [Message] { @sent + @outbox }

pub spec fn extends<T: Exact>(longer: [T], start: [T]) -> Bool {
  start.size <= longer.size and identical(longer[..start.size], start)
}

spec fn endings(messages: [Message], id: Int) -> Int {
  messages.count(message => ended_call(message) == id)
}

pub spec fn ended_call(message: Message) -> Int? {
  match message {
    :done(notice) => notice.call
    :padded(notice) => notice.call
    :impossible(notice) => notice.call
    :replaced(notice) => notice.call
    :canceled(notice) => notice.call
    :failed(notice) => notice.call
    :uploaded(_) | :opened(_) | :moved(_) | :forgotten(_) | :refused(_) | :bye(_) => none
  }
}

pub fn Calls.new() -> Calls { Calls {} }

pub fn Calls.is_unfinished(self, id: Int) -> Bool { @unfinished.any(call => call.id == id) }

pub fn Calls.reply(edit self, take message: Message) {
  proved require ended_call(message) is none
  claim @outbox == old @outbox + [message] and identical(@unfinished, old @unfinished)

  @outbox.push(message)
}

pub fn Calls.take_outbox(edit self) -> List<Message> {
  claim result == old @outbox and @outbox.is_empty() and identical(@unfinished, old @unfinished)

  @sent = proof_only(@sent + @outbox)
  replace(edit @outbox, [])
}

pub fn Calls.open(edit self, take request: Open, take current: Frozen<Picture>) fails Refusal {
  // README.md promises room for this many.
  claim if (old @unfinished).size < 256 {
    succeeds and @has_opened(old self, old request, old current)
  } else {
    fails :too_many_calls and identical(self, old self)
  }

  if @unfinished.size >= max_unfinished { fail Refusal.too_many_calls }
  @last_id += 1
  @outbox.push(:opened(Opened { call: @last_id, label: request.label }))
  call = Call { id: @last_id, request: Frozen.of(request), picture: current }
  @begun = proof_only(@begun + [call])
  @unfinished.push(call)
}

// Whether one call has joined the end of the queue, and the client will be told its new number.
pub spec fn Calls.has_opened(self, before: Calls, request: Open, current: Frozen<Picture>) -> Bool {
  @unfinished.last() is some(call)
    and identical(@unfinished, before.unfinished + [call])
    and call.id == before.last_id + 1
    and call.request.value == request
    and identical(call.picture, current)
    and not call.is_started
    and @outbox == before.outbox + [:opened(Opened { call: call.id, label: request.label })]
}

// Ends each unfinished call on the named picture, and puts a successor in its place in the queue.
pub fn Calls.replace_all(edit self, name: Str, moved: Frozen<Picture>) {
  claim every at in (old self).transcript().size..@transcript().size {
    @transcript()[at] is :replaced(_)
  }

  claim @unfinished.size == (old @unfinished).size
  claim every at, before in old @unfinished {
    if before.request.picture == name {
      succeeds_to(@unfinished[at], before, moved, @outbox) and @unfinished[at].id > old @last_id
    } else {
      identical(@unfinished[at], before)
    }
  }

  for at in 0..@unfinished.size {
    if @unfinished[at].request.picture == name { @replace(at, moved) }
  }
}

// Whether `successor` waits to do the same work with the new boxes, and the client will be told so.
pub spec fn succeeds_to(
  successor: Call,
  before: Call,
  moved: Frozen<Picture>,
  outbox: [Message],
) -> Bool {
  identical(successor.request, before.request)
    and identical(successor.picture, moved)
    and not successor.is_started
    and any message in outbox {
      message is :replaced(notice)
        and notice.call == before.id
        and notice.label == before.request.label
        and notice.successor == successor.id
    }
}

fn Calls.replace(edit self, at: Size, moved: Frozen<Picture>) {
  require at < @unfinished.size

  before = @unfinished[at]
  @last_id += 1
  @outbox.push(:replaced(Replaced {
    call: before.id,
    label: before.request.label,
    successor: @last_id,
  }))

  @unfinished[at] = Call { id: @last_id, request: before.request, picture: moved }
  @begun = proof_only(@begun + [@unfinished[at]])
}

// Ends each unfinished call on the named picture.
pub fn Calls.cancel_all(edit self, name: Str) {
  claim every at in (old self).transcript().size..@transcript().size {
    @transcript()[at] is :canceled(_)
  }

  claim every call in @unfinished { call.request.picture != name }
  claim identical(@unfinished, (old @unfinished).filter(call => call.request.picture != name))
  claim every call in old @unfinished {
    if call.request.picture == name {
      @outbox.has(:canceled(Canceled { call: call.id, label: call.request.label }))
    }
  }

  while @unfinished.find_where(call => call.request.picture == name) is some(at) {
    invariant identical(
      @unfinished.filter(call => call.request.picture != name),
      (old @unfinished).filter(call => call.request.picture != name),
    )
    invariant every call in old @unfinished {
      @unfinished.has(call)
        or @outbox.has(:canceled(Canceled { call: call.id, label: call.request.label }))
    }

    call = @unfinished.remove(at)
    @outbox.push(:canceled(Canceled { call: call.id, label: call.request.label }))
  }
}

pub fn Calls.has_waiting(self) -> Bool { @unfinished.any(call => not call.is_started) }

// Returns the call that has waited longest for a worker.
pub fn Calls.start_next(edit self) -> Call? {
  claim @outbox == old @outbox
  claim match (old @unfinished).find_where(call => not call.is_started) {
    none => result is none and identical(self, old self)
    some(at) => identical(result, some(Call { ..(old @unfinished)[at], is_started: true }))
      and @unfinished.size == (old @unfinished).size
      and every place, before in old @unfinished {
        identical(@unfinished[place], Call {
          ..before,
          is_started: before.is_started or place == at,
        })
      }
  }

  at = try @unfinished.find_where(call => not call.is_started)
  @unfinished[at].is_started = true
  @unfinished[at]
}

pub type Report = finished(Outcome) | stopped(Failure)

// A worker's report on a call that has already ended is dropped.
pub fn Calls.finish(edit self, id: Int, report: Report) {
  claim not @is_unfinished(id)
  claim if not (old self).is_unfinished(id) { identical(self, old self) }
  claim identical(@unfinished, (old @unfinished).filter(call => call.id != id))
  claim every call in old @unfinished {
    if call.id == id {
      @outbox.last() is some(notice)
        and @outbox == old @outbox + [notice]
        and tells(notice, call, report)
    }
  }

  at = @unfinished.find_where(call => call.id == id) else return
  call = @unfinished.remove(at)
  prove @unfinished.count(other => other.id == id) == 0
  @outbox.push(notice_of(call, report))
}

// Whether the message ends the call, and says just what the report does.
pub spec fn tells(message: Message, call: Call, report: Report) -> Bool {
  match report {
    :finished(:placed(layout, lost)) => message is :done(notice)
      and notice.call == call.id
      and notice.label == call.request.label
      and notice.revision == call.picture.revision
      and notice.crop == layout.view
      and notice.caption == layout.caption
      and notice.lost == lost
    :finished(:padded(layout, lost, bars)) => message is :padded(notice)
      and notice.call == call.id
      and notice.label == call.request.label
      and notice.revision == call.picture.revision
      and notice.view == layout.view
      and notice.caption == layout.caption
      and notice.lost == lost
      and notice.bars == bars
    :finished(:impossible(reason, needs)) => message is :impossible(notice)
      and notice.call == call.id
      and notice.label == call.request.label
      and notice.revision == call.picture.revision
      and notice.reason == reason
      and notice.needs == needs
    :stopped(reason) => message is :failed(notice)
      and notice.call == call.id
      and notice.label == call.request.label
      and notice.reason == reason
  }
}

fn notice_of(call: Call, report: Report) -> Message {
  claim tells(result, call, report)

  label = call.request.label
  revision = call.picture.revision
  match report {
    :finished(:placed(layout, lost)) => :done(Done {
      call: call.id,
      label,
      revision,
      crop: layout.view,
      caption: layout.caption,
      lost,
    })
    :finished(:padded(layout, lost, bars)) => :padded(Padded {
      call: call.id,
      label,
      revision,
      view: layout.view,
      caption: layout.caption,
      lost,
      bars,
    })
    :finished(:impossible(reason, needs)) => :impossible(Impossible {
      call: call.id,
      label,
      revision,
      reason,
      message: reason.message,
      needs,
    })
    :stopped(reason) => :failed(Failed { call: call.id, label, reason })
  }
}
