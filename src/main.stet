// untouched-strings --listen HOST:PORT
//
// Serves Notes on Untouched Strings to players who connect with a plain line-by-line client.

import cli
import net
import tasks
import server/listener
import ./house { Shared }
import ./talk

data Options is cli.Cli {
  listen: net.Address,  // where players connect
}

// The exit code is 2 for a bad option, and 1 for any other failure.
fn main() {
  Options { listen: address } = cli.read<Options>("untouched-strings")
  with Shared = house.new() {
    has_listened = listener.serve(
      address.host,
      address.port,
      talk.options,
      port => Console.line("listening on {address.line_with_port(port)}"),
      connection => talk.handle_connection(edit connection),
      talk.send_goodbye,
    )
    if not has_listened { tasks.quit(1) }
  }
}
