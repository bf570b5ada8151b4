// Handles one connection. A player is either at the door or in a room.
import clock
import net
import shared_state
import sockets { OptionValue, SocketOption, Sockets }
import tasks
import server/listener { Connection }
import ./command { Command, Entrance }
import ./crowding { Address }
import ./deal { Seed }
import ./game
import ./guide
import ./house { Parting, Place, Shared }
import ./news
import ./note
import ./room { Action, Name, Sight }

const max_line_size = 256
const idle_timeout_at_door = 30m

// While more lines are waiting, the listener would hold back 64 KB of replies, and a full house
// can't spare that for everyone. So only short replies are held back, and only so many.
const max_held_reply_size = 256
const max_held_replies = 32

pub const options: listener.Options = listener.Options {
  idle_timeout: idle_timeout_at_door,
  shutdown_timeout: 4s,
  // A player needs about 40 KB, and one who asks a lot and reads nothing can hold 130 KB.
  memory_per_connection: 160 << 10,
  limits: tasks.Limits { cpu: :per_slice(10s), memory: 1 << 20 },
}

// The system probes a quiet connection, and ends one whose machine has answered nothing for a
// minute. The first news that's sent in that minute starts it again, so a drop can take two.
const silence_limits: List<(SocketOption, OptionValue)> = [
  (:keepalive_idle, :time(20s)),
  (:keepalive_interval, :time(5s)),
  (:user_timeout, :time(1m)),
]

fn limit_silence(socket: net.Conn) {
  for (option, value) in silence_limits {
    if Sockets.set_option(socket, option, value) is :failed(reason) {
      Log.line("a drop may be noticed late, since {option} couldn't be set: {reason}")
    }
  }
}

// However a stay ends, even in a panic, a player who hasn't chosen to leave counts as cut off.
unique type Stay { place: Place } cleanup leave(place, :cut_off)

fn leave(place: Place, parting: Parting) {
  shared_state.change(Shared, (house, tx) => house.leave(edit tx, place, parting))
}

type Exit = to_door | hang_up

pub fn handle_connection(edit connection: Connection) {
  // A stand-in never comes uncalled.
  claim before room.Room.call_stand_ins(_, _) {
    last understand returned line and line == :in_room(:call_stand_ins)
  }

  limit_silence(connection.socket)
  say(edit connection, guide.welcome)
  while wait_at_door(edit connection) is some(stay) {
    if stay_in_room(edit connection, stay.place) is :hang_up { break }
  }

  say(edit connection, "Goodbye.")
}

// Returns none if the player quits, or gives a wrong key to a game that has begun.
fn wait_at_door(edit connection: Connection) -> Stay? {
  connection.idle_timeout = idle_timeout_at_door
  var held = 0
  loop {
    limit_held_replies(edit connection, edit held)
    connection.mark_idle()
    line = connection.read_line(max_line_size) catch :too_long {
      skip_long_line(edit connection)
      continue
    }

    match understand(edit connection, line) else continue {
      :read(page) => say(edit connection, guide.page(page))
      :in_room(_) => say(edit connection, guide.not_in_a_room)
      :quit => return none
      :enter(entrance) => {
        place = enter(entrance, Address(connection.source())) catch refusal {
          say(edit connection, guide.room_refusal(refusal))
          if refusal is :wrong_key { return none }
          continue
        }

        return Stay { place }
      }
    }
  }
}

fn enter(entrance: Entrance, address: Address) -> Place fails room.Refusal {
  // The seed that a room shows is the one that its host typed, and the one that it hides is new.
  claim before room.new(form, chosen, fresh) {
    entrance == :host(form, chosen) and last fresh_seed returned fresh
  }

  shared_state.change(Shared, (house, tx) => match entrance {
    :host(form, seed) => house.host(edit tx, address, room.new(form, seed, fresh_seed()))
    :join(code) => house.join(edit tx, code)
    :rejoin(code, key) => house.rejoin(edit tx, code, key)
  })
}

fn fresh_seed() -> Seed {
  claim any clock.random_id(limit) returned drawn { result == drawn and limit >= 1_000_000_000_000 }

  clock.random_id(1_000_000_000_000)
}

fn stay_in_room(edit connection: Connection, place: Place) -> Exit {
  // Only a line that's read as an action can spend a turn, and only the player's own.
  claim before act(_, acting, action) {
    acting == place and last understand returned line and line == :in_room(:act(action))
  }

  claim before call_stand_ins(_, calling) {
    calling == place and last understand returned line and line == :in_room(:call_stand_ins)
  }

  // Only leave and quit can give up a seat.
  claim before leave(leaving, _) {
    leaving == place and last understand returned line and line is some(:quit | :in_room(:leave))
  }

  connection.idle_timeout = forever  // Friends may think for as long as they like.
  var shown = look(place) else return lose_seat(edit connection)
  say_lines(edit connection, news.arrival(place.code, shown))
  var held = 0
  loop {
    limit_held_replies(edit connection, edit held)
    sight = look(place) else return lose_seat(edit connection)
    say_lines(edit connection, news.between(shown, sight))
    if sight.ending is not none {
      say(edit connection, guide.after_game)
      return :to_door
    }

    shown = sight

    connection.mark_idle()
    line = connection.read_line_or(
      max_line_size,
      house.changes_to(place.code),
      () => look(place) != shown,
    ) catch :too_long {
      skip_long_line(edit connection)
      continue
    }

    match understand(edit connection, line else continue) else continue {
      :read(page) => say(edit connection, guide.page(page))
      :enter(_) => say(edit connection, guide.already_in_a_room)
      :quit => {
        leave(place, :by_choice)
        return :hang_up
      }
      :in_room(:act(action)) => act(edit connection, place, action)
      :in_room(:call_stand_ins) => call_stand_ins(edit connection, place)
      :in_room(:give_name(name)) => {
        // The reply has told the player of it, so it isn't news.
        if give_name(edit connection, place, name) { shown.name = name }
      }
      :in_room(:notebook) => say_lines(edit connection, news.status(shown))
      :in_room(:notebook_about(position)) => say_lines(edit connection, news.about(shown, position))
      :in_room(:leave) => {
        leave(place, :by_choice)
        say(edit connection, "You step out.")
        return :to_door
      }
    }
  }
}

// The player has rejoined on another connection.
fn lose_seat(edit connection: Connection) -> Exit {
  say(edit connection, guide.room_refusal(:not_seated))
  :hang_up
}

// What comes of an action that's allowed reaches the player as news, as it does their friends.
fn act(edit connection: Connection, place: Place, action: Action) {
  claim before house.House.act(_, _, acting, given) { acting == place and given == action }

  shared_state.change(Shared, (house, tx) => house.act(edit tx, place, action)) catch refusal {
    say(edit connection, match refusal {
      room.Refusal(reason) => guide.room_refusal(reason)
      game.Refusal(reason) => guide.game_refusal(reason)
    })

    return
  }

  if action is :write(melody) { say(edit connection, "You wrote {note.labels(melody)}.") }
}

fn call_stand_ins(edit connection: Connection, place: Place) {
  shared_state.change(Shared, (house, tx) => house.call_stand_ins(edit tx, place)) catch refusal {
    say(edit connection, guide.room_refusal(refusal))
  }
}

// Returns false if it's refused.
fn give_name(edit connection: Connection, place: Place, name: Name) -> Bool {
  shared_state.change(Shared, (house, _) => house.give_name(place, name)) catch refusal {
    say(edit connection, match refusal {
      room.Refusal(reason) => guide.room_refusal(reason)
      game.Refusal(reason) => guide.game_refusal(reason)
    })

    return false
  }

  say(edit connection, "You are {name}.")
  true
}

fn look(place: Place) -> Sight? { shared_state.read(Shared, house => house.sight(place)) }

// Returns none for a blank line, and for a mistake, which the player is told about.
fn understand(edit connection: Connection, line: [u8]) -> Command? {
  if line.trim().is_empty() { return none }
  command.parse(line.utf8_lossy()) catch mistake {
    say(edit connection, guide.mistake(mistake))
    none
  }
}

fn skip_long_line(edit connection: Connection) {
  connection.skip_line()
  say(edit connection, guide.mistake(:too_long))
}

fn say(edit connection: Connection, text: Str) {
  connection.send("{text}\n")
  if text.size > max_held_reply_size { connection.flush() }
}

// A loop calls this for each line that it reads, with a count that starts at 0.
fn limit_held_replies(edit connection: Connection, edit held: Int) {
  if held == 0 { connection.flush() }
  held = (held + 1) % max_held_replies
}

fn say_lines(edit connection: Connection, lines: [Text]) {
  if not lines.is_empty() { say(edit connection, lines.join("\n")) }
}

// The listener calls this whenever a connection ends, unless handle_connection returned normally.
pub fn send_goodbye(socket: net.Conn, reason: listener.EndReason) {
  match reason {
    :full => _ = Net.write(socket, "The house is full. Try again later.\n")
    :draining => _ = Net.write(socket, "The server is closing. Goodbye.\n")
    :idle => _ = Net.write(socket, "You seem to have dozed off. Goodbye.\n")
    :too_long | :stopped(_) | :closed | :aborted => {}
  }
}
