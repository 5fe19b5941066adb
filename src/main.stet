// crops --listen HOST:PORT
//
// Chooses crops and caption positions for many shapes of one picture. README.md has the protocol.
import cli
import net
import tasks
import server/listener
import ./talk

data Options is cli.Cli {
  listen: net.Address,  // where clients connect
}

fn main() {
  Options { listen: address } = cli.read<Options>("crops")
  has_listened = listener.serve(
    address.host,
    address.port,
    talk.options,
    port => Console.line("listening on {address.line_with_port(port)}"),
    connection => talk.handle_connection(edit connection),
    talk.send_goodbye,
  )
  if not has_listened { tasks.quit(1) }
}
