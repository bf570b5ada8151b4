// One group of friends: who sits where, and what each of them may see of their game.
import ./deal { Form, Seed }
import ./game { Ending, Game }
import ./note { Note }
import ./notebook { Move, Notebook }

// Stands for one connection's stay in a seat. No two stays have the same one.
pub type Ticket = distinct Int

type Seat { holder: Ticket? = none }

pub type Room { game: Game, seats: List<Seat>, chosen_seed: Seed?, has_begun: Bool = false }

pub type Refusal = no_such_room | room_is_full | not_seated | not_begun

// What a player can do to the game.
pub type Action = play(Move) | pluck_due_note | write(List<Note>)

// All that a player is shown of their room. It has no notebook until the game has begun, so nobody
// can look at a phrase and then change seats.
pub data Sight {
  form: Form,
  chosen_seed: Seed?,
  seat: Int,
  is_present: List<Bool>,
  has_written: List<Bool>,
  notebook: Notebook?,
  ending: Ending?,
}

// Only a seed that the host chose is shown before the end, since a seed gives the melody away.
pub fn new(form: Form, chosen_seed: Seed?, fresh_seed: Seed) -> Room {
  Room {
    game: game.new(deal.new(form, chosen_seed else fresh_seed)),
    seats: List.filled(form.players, Seat {}),
    chosen_seed,
  }
}

fn Room.seat_of(self, ticket: Ticket) -> Int? { @seats.find_where(seat => seat.holder == ticket) }

pub fn Room.is_empty(self) -> Bool { @seats.all(seat => seat.holder is none) }

// The game begins as the last seat is taken.
pub fn Room.join(edit self, ticket: Ticket) fails Refusal {
  if @has_begun { fail Refusal.room_is_full }
  free = @seats.find_where(seat => seat.holder is none) else panic("a full room has begun")
  @seats[free].holder = ticket
  @has_begun = @seats.all(seat => seat.holder is not none)
}

pub fn Room.leave(edit self, ticket: Ticket) {
  if @seat_of(ticket) is some(seat) { @seats[seat].holder = none }
}

pub fn Room.act(edit self, ticket: Ticket, action: Action) fails Refusal | game.Refusal {
  seat = @seat_of(ticket) else fail Refusal.not_seated
  if not @has_begun { fail Refusal.not_begun }
  match action {
    :play(move) => @game.play(seat, move)
    :pluck_due_note => @game.pluck_due_note(seat)
    :write(melody) => @game.write(seat, melody)
  }
}

// Returns none if the ticket doesn't hold a seat here.
pub fn Room.sight(self, ticket: Ticket) -> Sight? {
  seat = try @seat_of(ticket)
  Sight {
    form: @game.form(),
    chosen_seed: @chosen_seed,
    seat,
    is_present: @seats.map(each => each.holder is not none),
    has_written: List.filled_by(@seats.size, at => @game.notebook(at).answer is not none),
    notebook: if @has_begun { @game.notebook(seat) } else { none },
    ending: @game.ending(),
  }
}
