// Birthday Post to Neptune: a mail race among orbiting planets, played over TCP.

import cli
import net
import tasks
import server/listener
import ./hub { Rooms }
import ./room { House }
import ./talk

type TurnSeconds = Int where 1 <= it <= 86_400

data Options is cli.Cli {
  listen: net.Address,              // where players connect
  turn_seconds: TurnSeconds = 180,  // how long a turn waits for a player who isn't done
  seed: u64?,                       // deal every race the same way, from this number
}

fn main() {
  Options { listen: address, turn_seconds, seed } = cli.read<Options>("birthday-post")
  house = House { turn_time: Duration.from_seconds(turn_seconds), seed }
  with Rooms = hub.new(max_rooms: talk.options.effective_max_connections()) {
    has_listened = listener.serve(
      address.host,
      address.port,
      talk.options,
      port => Console.line("listening on {address.line_with_port(port)}"),
      connection => talk.handle_connection(edit connection, house),
      talk.send_goodbye,
      background: hub.run_clocks,
    )
    if not has_listened { tasks.quit(1) }
  }
}
