// untouched-strings --listen HOST:PORT
//
// Serves Notes on Untouched Strings to players who connect with a plain line-by-line client.

import cli
import net
import runtime
import tasks
import server/listener
import ./capacity { Memory }
import ./house { Shared }
import ./talk
import ./wire

data Options is cli.Cli {
  listen: net.Address,  // where players connect
}

// The exit code is 2 for a bad option, and 1 for any other failure.
fn main() {
  Options { listen: address } = cli.read<Options>("untouched-strings")
  limit = runtime.read(:memory_limit) else Int.max_value()
  memory = Memory.of(limit) else {
    Log.line("too little memory: the server needs at least {capacity.least_megabytes} MB")
    tasks.quit(1)
  }

  with Shared = house.new(memory) {
    has_listened = listener.serve(
      address.host,
      address.port,
      wire.options,
      port => Console.line("listening on {address.line_with_port(port)}"),
      connection => talk.handle_connection(edit connection),
      talk.send_goodbye,
    )
    if not has_listened { tasks.quit(1) }
  }
}
