// Handles one connection. A player is either at the door or in a room.
import clock
import net
import shared_state
import server/listener { Connection }
import ./command { Command, Entrance, Request }
import ./crowding { Address }
import ./deal { Seed }
import ./game
import ./guide
import ./house { Parting, Place, Shared }
import ./news
import ./note
import ./room { Action, Sight }
import ./wire { Sender }

const max_line_size = 256

// However a stay ends, even in a panic, a player who hasn't chosen to leave counts as cut off.
unique type Stay { place: Place } cleanup leave(place, :cut_off)

fn leave(place: Place, parting: Parting) {
  shared_state.change(Shared, (house, tx) => house.leave(edit tx, place, parting))
}

type Exit = to_door | hang_up

pub fn handle_connection(edit connection: Connection) {
  // A stand-in never comes uncalled.
  claim before room.Room.call_stand_ins(_, _) {
    last understand returned line and line == :in_room(:call_stand_ins)
  }

  wire.limit_silence(connection.socket)
  var sender = Sender()
  sender.say(edit connection, guide.welcome)
  while wait_at_door(edit connection, edit sender) is some(stay) {
    if stay_in_room(edit connection, edit sender, stay.place) is :hang_up { break }
  }

  sender.say(edit connection, "Goodbye.")
}

// Returns none if the player quits, or gives a wrong key to a game that has begun.
fn wait_at_door(edit connection: Connection, edit sender: Sender) -> Stay? {
  connection.idle_timeout = wire.idle_timeout_at_door
  loop {
    connection.mark_idle()
    line = connection.read_line(max_line_size) catch :too_long {
      skip_long_line(edit connection, edit sender)
      continue
    }

    match understand(edit connection, edit sender, line) else continue {
      :read(page) => sender.say(edit connection, guide.page(page))
      :in_room(_) => sender.say(edit connection, guide.not_in_a_room)
      :quit => return none
      :enter(entrance) => {
        place = enter(entrance, Address(connection.source())) catch refusal {
          sender.say(edit connection, guide.room_refusal(refusal))
          if refusal is :wrong_key { return none }
          continue
        }

        return Stay { place }
      }
    }
  }
}

fn enter(entrance: Entrance, address: Address) -> Place fails room.Refusal {
  // The seed that a room shows is the one that its host typed, and the one that it hides is new.
  claim before room.new(form, chosen, fresh) {
    entrance == :host(form, chosen) and last fresh_seed returned fresh
  }

  shared_state.change(Shared, (house, tx) => match entrance {
    :host(form, seed) => house.host(edit tx, address, room.new(form, seed, fresh_seed()))
    :join(code) => house.join(edit tx, code)
    :rejoin(code, key) => house.rejoin(edit tx, code, key)
  })
}

fn fresh_seed() -> Seed {
  claim any clock.random_id(limit) returned drawn { result == drawn and limit >= 1_000_000_000_000 }

  clock.random_id(1_000_000_000_000)
}

fn stay_in_room(edit connection: Connection, edit sender: Sender, place: Place) -> Exit {
  // Only a line that's read as an action can spend a turn, and only the player's own.
  claim before act(acting, action) {
    acting == place and last understand returned line and line == :in_room(:act(action))
  }

  claim before call_stand_ins(calling) {
    calling == place and last understand returned line and line == :in_room(:call_stand_ins)
  }

  // Only leave and quit can give up a seat.
  claim before leave(leaving, _) {
    leaving == place and last understand returned line and line is some(:quit | :in_room(:leave))
  }

  connection.idle_timeout = forever  // Friends may think for as long as they like.
  var shown = look(place) else return lose_seat(edit connection, edit sender)
  sender.say_lines(edit connection, news.arrival(place.code, shown))
  loop {
    sight = look(place) else return lose_seat(edit connection, edit sender)
    sender.say_lines(edit connection, news.between(shown, sight))
    if sight.ending is not none {
      sender.say(edit connection, guide.after_game)
      return :to_door
    }

    shown = sight

    connection.mark_idle()
    line = connection.read_line_or(
      max_line_size,
      house.changes_to(place.code),
      () => look(place) != shown,
    ) catch :too_long {
      skip_long_line(edit connection, edit sender)
      continue
    }

    match understand(edit connection, edit sender, line else continue) else continue {
      :read(page) => sender.say(edit connection, guide.page(page))
      :enter(_) => sender.say(edit connection, guide.already_in_a_room)
      :quit => {
        leave(place, :by_choice)
        return :hang_up
      }
      :in_room(request) => {
        sender.say_lines(edit connection, reply_to(place, shown, request))
        if request is :leave { return :to_door }
      }
    }
  }
}

// The player has rejoined on another connection.
fn lose_seat(edit connection: Connection, edit sender: Sender) -> Exit {
  sender.say(edit connection, guide.room_refusal(:not_seated))
  :hang_up
}

// Returns the reply to a request, whether it's carried out or refused.
fn reply_to(place: Place, shown: Sight, request: Request) -> List<Text> {
  carry_out(place, shown, request) catch refusal {
    match refusal {
      room.Refusal(reason) => [guide.room_refusal(reason)]
      game.Refusal(reason) => [guide.game_refusal(reason)]
    }
  }
}

// A move or a stand-in gets no reply. It reaches the player as news, as it does their friends.
fn carry_out(place: Place, shown: Sight, request: Request) -> List<Text> {
  match request {
    :act(action) => {
      act(place, action)
      if action is :write(melody) { ["You wrote {note.labels(melody)}."] } else { [] }
    }
    :call_stand_ins => {
      call_stand_ins(place)
      []
    }
    :give_name(name) => {
      shared_state.change(Shared, (house, _) => house.give_name(place, name))
      ["You are {name}."]
    }
    :notebook => news.status(shown)
    :notebook_about(position) => news.about(shown, position)
    :leave => {
      leave(place, :by_choice)
      ["You step out."]
    }
  }
}

fn act(place: Place, action: Action) {
  claim before house.House.act(_, _, acting, given) { acting == place and given == action }

  shared_state.change(Shared, (house, tx) => house.act(edit tx, place, action))
}

fn call_stand_ins(place: Place) {
  shared_state.change(Shared, (house, tx) => house.call_stand_ins(edit tx, place))
}

fn look(place: Place) -> Sight? { shared_state.read(Shared, house => house.sight(place)) }

// Returns none for a blank line, and for a mistake, which the player is told about.
fn understand(edit connection: Connection, edit sender: Sender, line: [u8]) -> Command? {
  if line.trim().is_empty() { return none }
  command.parse(line.utf8_lossy()) catch mistake {
    sender.say(edit connection, guide.mistake(mistake))
    none
  }
}

fn skip_long_line(edit connection: Connection, edit sender: Sender) {
  connection.skip_line()
  sender.say(edit connection, guide.mistake(:too_long))
}

// The listener calls this whenever a connection ends, unless handle_connection returned normally.
pub fn send_goodbye(socket: net.Conn, reason: listener.EndReason) {
  match reason {
    :full => _ = Net.write(socket, "The house is full. Try again later.\n")
    :draining => _ = Net.write(socket, "The server is closing. Goodbye.\n")
    :idle => _ = Net.write(socket, "You seem to have dozed off. Goodbye.\n")
    :too_long | :stopped(_) | :closed | :aborted => {}
  }
}
