// The life of one connection's calls, and the messages that are waiting to be sent. A call changes
// in the same step that queues its notice, so the client reads events in the order they happened.
import ./picture { Picture }
import ./plan { Outcome }
import ./protocol {
  Canceled, Done, Failed, Failure, Impossible, Message, Open, Opened, Refusal, Replaced,
}

const max_unfinished = 256

// `picture` has the boxes as they were when the call began, and they never change under it.
pub data Call { id: Int, request: Frozen<Open>, picture: Frozen<Picture>, is_started: Bool = false }

pub type Calls {
  pub readonly unfinished: List<Call> = [],
  pub readonly outbox: List<Message> = [],
  pub readonly last_id: Size = 0,
  sent: ProofOnly<List<Message>> = proof_only([]),
}
  // Each call that ever began is either unfinished, or has exactly one notice that ends it.
  claim every id: Int {
    @unfinished.count(call => call.id == id) + endings(@sent, id) + endings(@outbox, id)
      == if 1 <= id <= @last_id { 1 } else { 0 }
  }

spec fn endings(messages: [Message], id: Int) -> Int {
  messages.count(message => ended_call(message) == id)
}

pub spec fn ended_call(message: Message) -> Int? {
  match message {
    :done(notice) => notice.call
    :impossible(notice) => notice.call
    :replaced(notice) => notice.call
    :canceled(notice) => notice.call
    :failed(notice) => notice.call
    :uploaded(_) | :opened(_) | :moved(_) | :forgotten(_) | :refused(_) | :bye(_) => none
  }
}

pub fn Calls.new() -> Calls { Calls {} }

pub fn Calls.is_unfinished(self, id: Int) -> Bool { @unfinished.any(call => call.id == id) }

pub fn Calls.reply(edit self, take message: Message) {
  proved require ended_call(message) is none

  @outbox.push(message)
}

pub fn Calls.take_outbox(edit self) -> List<Message> {
  claim result == old @outbox and @outbox.is_empty()

  @sent = proof_only(@sent + @outbox)
  replace(edit @outbox, [])
}

pub fn Calls.open(edit self, take request: Open, take current: Frozen<Picture>) fails Refusal {
  if @unfinished.size >= max_unfinished { fail Refusal.too_many_calls }
  @last_id += 1
  @outbox.push(:opened(Opened { call: @last_id, label: request.label }))
  @unfinished.push(Call { id: @last_id, request: Frozen.of(request), picture: current })
}

// Ends each unfinished call on the named picture, and puts a successor in its place in the queue.
pub fn Calls.replace_all(edit self, name: Str, moved: Frozen<Picture>) {
  claim @unfinished.size == (old @unfinished).size
  claim every at, before in old @unfinished {
    if before.request.picture == name {
      succeeds_to(@unfinished[at], before, moved, @outbox) and @unfinished[at].id > old @last_id
    } else {
      identical(@unfinished[at], before)
    }
  }

  for at in 0..@unfinished.size {
    if @unfinished[at].request.picture == name { @replace(at, moved) }
  }
}

// Whether `successor` waits to do the same work with the new boxes, and the client will be told so.
pub spec fn succeeds_to(
  successor: Call,
  before: Call,
  moved: Frozen<Picture>,
  outbox: [Message],
) -> Bool {
  identical(successor.request, before.request)
    and identical(successor.picture, moved)
    and not successor.is_started
    and any message in outbox {
      message is :replaced(notice) and notice.call == before.id and notice.successor == successor.id
    }
}

fn Calls.replace(edit self, at: Size, moved: Frozen<Picture>) {
  require at < @unfinished.size

  before = @unfinished[at]
  @last_id += 1
  @outbox.push(:replaced(Replaced {
    call: before.id,
    label: before.request.label,
    successor: @last_id,
  }))

  @unfinished[at] = Call { id: @last_id, request: before.request, picture: moved }
}

// Ends each unfinished call on the named picture.
pub fn Calls.cancel_all(edit self, name: Str) {
  claim every call in @unfinished { call.request.picture != name }

  while @unfinished.find_where(call => call.request.picture == name) is some(at) {
    call = @unfinished.remove(at)
    @outbox.push(:canceled(Canceled { call: call.id, label: call.request.label }))
  }
}

pub fn Calls.has_waiting(self) -> Bool { @unfinished.any(call => not call.is_started) }

// Returns the call that has waited longest for a worker.
pub fn Calls.start_next(edit self) -> Call? {
  at = try @unfinished.find_where(call => not call.is_started)
  @unfinished[at].is_started = true
  @unfinished[at]
}

pub type Report = finished(Outcome) | stopped(Failure)

// A worker's report on a call that has already ended is dropped.
pub fn Calls.finish(edit self, id: Int, report: Report) {
  claim not @is_unfinished(id)
  claim if not (old self).is_unfinished(id) { identical(self, old self) }

  at = @unfinished.find_where(call => call.id == id) else return
  call = @unfinished.remove(at)
  prove @unfinished.count(other => other.id == id) == 0
  @outbox.push(notice_of(call, report))
}

fn notice_of(call: Call, report: Report) -> Message {
  claim ended_call(result) == call.id
  claim (result is :impossible(_)) == (report is :finished(:impossible(_)))
  claim if report is :finished(:placed(layout, lost)) {
    result is :done(done)
      and done.crop == layout.crop
      and done.caption == layout.caption
      and done.lost == lost
      and done.revision == call.picture.revision
  }

  label = call.request.label
  revision = call.picture.revision
  match report {
    :finished(:placed(layout, lost)) => :done(Done {
      call: call.id,
      label,
      revision,
      crop: layout.crop,
      caption: layout.caption,
      lost,
    })
    :finished(:impossible(reason)) =>
      :impossible(Impossible { call: call.id, label, revision, reason, message: reason.message })
    :stopped(reason) => :failed(Failed { call: call.id, label, reason })
  }
}
