// Sends a session's replies and notices to its client. There are two ways out: `send_queued` while
// requests are still being read, and `send_all_owed` once they aren't.
import net
import tasks
import server/listener
import ./session { Session }

// How long a client may go without taking any of its output.
pub const write_timeout = 60s

// How much a client may send before it reads. That's room for all the cells that a connection may
// hold, and for the requests about them.
const max_sent_ahead = 80 << 20

pub fn is_any_queued() -> Bool { session.check_calls(calls => not calls.outbox.is_empty()) }

// The client is owed each message that's queued, and a notice for each unfinished call.
pub fn is_any_owed() -> Bool {
  is_any_queued() or session.check_calls(calls => not calls.unfinished.is_empty())
}

pub fn take_queued() -> Text {
  claim last Session.take_outbox returned messages
    and result == messages.map(message => message.line()).join("")

  session.change(state => state.take_outbox()).map(message => message.line()).join("")
}

pub fn send_queued(edit connection: listener.Connection) {
  claim before listener.Connection.send_while_reading(_, bytes, _) {
    last take_queued returned taken and bytes == taken.bytes
  }

  claim if succeeds {
    last take_queued returned taken
      and (taken.is_empty() or listener.Connection.send_while_reading returned _)
  }

  text = take_queued()
  if not text.is_empty() { send(edit connection, text) }
}

pub fn send(edit connection: listener.Connection, text: Str) {
  connection.send_while_reading(text, max_sent_ahead)
}

// Waits for the unfinished calls, and sends each notice as it comes. They go straight to the
// socket, since a Connection may send nothing more once a read has failed.
pub fn send_all_owed(socket: net.ConnId) {
  claim before Net.write(_, bytes) { last take_queued returned taken and bytes == taken.bytes }

  while is_any_owed() {
    if not session.changed().wait_until(forever, () => is_any_queued()) {
      fail listener.EndReason.draining
    }

    // By itself, a write would give the client only 30 seconds for each 64 KB.
    outcome = tasks.idle_write_timeout(write_timeout, () => Net.write(socket, take_queued()))
    if outcome is not :sent { fail listener.EndReason.aborted }
  }
}

// Waits until all that has been sent has reached the client, for as long as it goes on reading.
pub fn wait_for_delivery(socket: net.ConnId) {
  var undelivered = Net.unacked_bytes(socket), last_progress = Clock.monotonic()
  while undelivered > 0
      and Clock.monotonic() - last_progress < write_timeout
      and tasks.sleep(100ms) is :woke {
    earlier = replace(edit undelivered, Net.unacked_bytes(socket))
    if undelivered < earlier { last_progress = Clock.monotonic() }
  }
}
