// How a connection is set up, and how text is sent on it. What's said is up to talk.
import net
import sockets { OptionValue, SocketOption, Sockets }
import tasks
import server/listener { Connection }

pub const idle_timeout_at_door = 30m

pub const options: listener.Options = listener.Options {
  idle_timeout: idle_timeout_at_door,
  shutdown_timeout: 4s,
  // A player needs about 40 KB, and one who asks a lot and reads nothing can hold 130 KB.
  memory_per_connection: 160 << 10,
  limits: tasks.Limits { cpu: :per_slice(10s), memory: 1 << 20 },
}

// The system probes a quiet connection, and ends one whose machine has answered nothing for a
// minute. The first news that's sent in that minute starts it again, so a drop can take two.
const silence_limits: List<(SocketOption, OptionValue)> = [
  (:keepalive_idle, :time(20s)),
  (:keepalive_interval, :time(5s)),
  (:user_timeout, :time(1m)),
]

pub fn limit_silence(socket: net.Conn) {
  for (option, value) in silence_limits {
    if Sockets.set_option(socket, option, value) is :failed(reason) {
      Log.line("a drop may be noticed late, since {option} couldn't be set: {reason}")
    }
  }
}

// While more lines are waiting, the listener would hold back 64 KB of replies, and a full house
// can't spare that for everyone. So only short replies are held back, and only so many.
const max_held_reply_size = 256
const max_held_replies = 32

// Sends one connection's replies. `held` counts those since its last flush.
pub type Sender { held: Int }

pub fn Sender.new() -> Sender { Sender { held: 0 } }

pub fn Sender.say(edit self, edit connection: Connection, text: Str) {
  connection.send("{text}\n")
  @held += 1
  if text.size > max_held_reply_size or @held == max_held_replies {
    connection.flush()
    @held = 0
  }
}

pub fn Sender.say_lines(edit self, edit connection: Connection, lines: [Text]) {
  if not lines.is_empty() { @say(edit connection, lines.join("\n")) }
}
