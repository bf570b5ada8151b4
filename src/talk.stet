// Handles one connection: it reads each line, and sends the reply.
import net
import tasks
import server/listener
import ./command
import ./guide

const max_line_size = 256

pub const options: listener.Options = listener.Options {
  idle_timeout: 30m,
  shutdown_timeout: 4s,
  limits: tasks.Limits { cpu: :per_slice(10s), memory: 1 << 20 },
}

fn say(edit connection: listener.Connection, text: Str) { connection.send("{text}\n") }

pub fn handle_connection(edit connection: listener.Connection) {
  say(edit connection, guide.welcome)
  loop {
    connection.mark_idle()
    line = connection.read_line(max_line_size).utf8_lossy()
    if line.is_blank() { continue }
    typed = command.parse(line) catch mistake {
      say(edit connection, guide.mistake(mistake))
      continue
    }

    match typed {
      :notes => say(edit connection, guide.notes())
      :help => say(edit connection, guide.help)
      :quit => return say(edit connection, "Goodbye.")
    }
  }
}

// The listener calls this whenever a connection ends, unless handle_connection returned normally.
pub fn send_goodbye(socket: net.Conn, reason: listener.EndReason) {
  match reason {
    :full => _ = Net.write(socket, "The house is full. Try again later.\n")
    :draining => _ = Net.write(socket, "The server is closing. Goodbye.\n")
    :idle => _ = Net.write(socket, "You seem to have dozed off. Goodbye.\n")
    :too_long | :stopped(_) | :closed | :aborted => {}
  }
}
