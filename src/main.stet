// crops --listen HOST:PORT
//
// Chooses crops and caption positions for many shapes of one picture. README.md has the protocol.
import cli
import net
import tasks
import server/listener
import ./detail
import ./output
import ./requests
import ./session { Session }
import ./talk
import ./uploads
import ./workers

// Nothing but an upload leads to an analysis, and only a worker's report can answer a call.
claim never uses detail.analyze except [uploads.analyze]
claim never uses uploads.analyze except [requests.run]
claim never uses Session.finish except [workers.answer]

// Only one function takes messages from the outbox.
claim never uses Session.take_outbox except [output.take_queued]

// These wait for memory, or keep a part of a request in the listener's buffer. Either way, it may
// end the connection when memory is short, where the client should only be refused.
claim never uses listener.Connection.read_exact
claim never uses listener.Connection.peek
claim never uses listener.Connection.reserve_memory

data Options is cli.Cli {
  listen: net.Address,  // where clients connect
}

fn main() {
  Options { listen: address } = cli.read<Options>("crops")
  has_listened = listener.serve(
    address.host,
    address.port,
    talk.options,
    port => Console.line("listening on {address.line_with_port(port)}"),
    connection => talk.handle_connection(edit connection),
    talk.send_goodbye,
  )
  if not has_listened { tasks.quit(1) }
}
