// What a client can tell from the order of its messages. This only states the rules for claims.
import ./calls { Call, extends }
import ./protocol { Message }

// The revision in the last reply about the named picture, or none if that said it was forgotten.
pub spec fn confirmed(messages: [Message], name: Str) -> Int? {
  match try messages.last() {
    :uploaded(reply) | :moved(reply) if reply.picture == name => reply.revision
    :forgotten(reply) if reply.picture == name => none
    else => confirmed(messages[..messages.size - 1], name)
  }
}

// Whether each answer is for the revision that was confirmed last before it.
pub spec fn has_no_stale_answer(messages: [Message], begun: [Call]) -> Bool {
  every at, message in messages {
    match message {
      :done(notice) => is_current(notice.call, notice.revision, messages[..at], begun)
      :padded(notice) => is_current(notice.call, notice.revision, messages[..at], begun)
      :impossible(notice) => is_current(notice.call, notice.revision, messages[..at], begun)
      else => true
    }
  }
}

spec fn is_current(id: Int, revision: Int, earlier: [Message], begun: [Call]) -> Bool {
  begun.get(id - 1) is some(call) and confirmed(earlier, call.request.picture) == revision
}

// Endings with no answer in them confirm nothing, and can't be stale.
pub proof fn after_endings(before: [Message], after: [Message]) {
  require extends(after, before)
  require every at in before.size..after.size { after[at] is :replaced(_) | :canceled(_) }
  claim every name: Text { confirmed(after, name) == confirmed(before, name) }

  if after.size > before.size { after_endings(before, after[..after.size - 1]) }
}
