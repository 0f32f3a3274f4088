// Birthday Post to Neptune: a mail race among orbiting planets, played over TCP.

import cli
import net
import tasks
import server/listener
import ./hub { Rooms }
import ./talk

data Options is cli.Cli {
  listen: net.Address,  // where players connect
  seed: u64?,           // deal every race the same way, from this number
}

fn main() {
  Options { listen: address, seed } = cli.read<Options>("birthday-post")
  with Rooms = hub.new() {
    has_listened = listener.serve(
      address.host,
      address.port,
      talk.options,
      port => Console.line("listening on {address.line_with_port(port)}"),
      connection => talk.handle_connection(edit connection, seed),
      talk.send_goodbye,
    )
    if not has_listened { tasks.quit(1) }
  }
}
