// One group of friends: who sits where, and what each of them may see of their game.
import sha256
import ./deal { Form, Seed }
import ./game { Ending, Game }
import ./note { Note }
import ./notebook { Move, Notebook }
import ./teacher

// Stands for one connection's stay in a seat. No two stays have the same one.
pub type Ticket = distinct Int

// A seat that has been taken has a key, with which its player can get it back.
type Seat { key: Text? = none, holder: Ticket? = none, is_teacher: Bool = false }

// A seat is `kept` for a player who isn't connected.
pub type Presence = free | kept | here

fn Seat.presence(self) -> Presence {
  if @is_teacher or @holder is not none { :here } else if @key is not none { :kept } else { :free }
}

fn Seat.is_free(self) -> Bool { @presence() is :free }

pub type Room {
  game: Game,
  seats: List<Seat>,
  chosen_seed: Seed?,
  pub readonly has_begun: Bool = false,
}

pub type Refusal = no_such_room | room_is_full | wrong_key | not_seated | not_begun

// What a player can do to the game.
pub type Action = play(Move) | pluck_due_note | write(List<Note>)

// All that a player is shown of their room. It has no notebook until the game has begun, so nobody
// can look at a phrase and then change seats.
pub data Sight {
  form: Form,
  chosen_seed: Seed?,
  seat: Int,
  key: Text,
  presences: List<Presence>,
  has_written: List<Bool>,
  notebook: Notebook?,
  ending: Ending?,
}

// Only a seed that the host chose is shown before the end, since a seed gives the melody away.
pub fn new(form: Form, chosen_seed: Seed?, fresh_seed: Seed) -> Room {
  seed = chosen_seed else fresh_seed
  dealt = if form is :practice { teacher.new_deal(seed) } else { deal.new(form, seed) }
  var room = Room { game: game.new(dealt), seats: List.filled(form.players, Seat {}), chosen_seed }
  if form is :practice { room.seats[teacher.seat].is_teacher = true }
  room.let_teacher_play()
  room
}

fn Room.let_teacher_play(edit self) {
  if @game.form() is not :practice { return }
  teacher.take_turns(edit @game) catch _ { panic("the teacher only does what the rules allow") }
}

fn Room.seat_of(self, ticket: Ticket) -> Int? { @seats.find_where(seat => seat.holder == ticket) }

pub fn Room.is_seated(self, ticket: Ticket) -> Bool { @seat_of(ticket) is not none }

pub fn Room.is_empty(self) -> Bool { @seats.all(seat => seat.holder is none) }

// Returns whether no key would open a seat here.
pub fn Room.is_given_up(self) -> Bool { @seats.all(seat => seat.key is none) }

// The game begins as the last seat is taken, even if another is being kept.
pub fn Room.join(edit self, ticket: Ticket, key: Str) fails Refusal {
  if @has_begun { fail Refusal.room_is_full }
  free = @seats.find_where(seat => seat.is_free()) else panic("a full room has begun")
  @seats[free] = Seat { key, holder: ticket }
  @has_begun = @seats.all(seat => not seat.is_free())
}

// This takes the seat from any connection that still holds it, which may have died unnoticed.
pub fn Room.rejoin(edit self, ticket: Ticket, key: Str) fails Refusal {
  seat = @seats.find_where(seat => seat.key is some(own) and sha256.constant_time_eq(own, key))
    else fail Refusal.wrong_key
  @seats[seat].holder = ticket
}

// The player's connection has ended. Their seat is kept, whether or not the game has begun.
pub fn Room.cut_off(edit self, ticket: Ticket) {
  seat = @seat_of(ticket) else return
  @seats[seat].holder = none
}

// The player chooses to go. That frees their seat, unless the game has begun.
pub fn Room.leave(edit self, ticket: Ticket) {
  claim identical(@game, old @game)
  claim if @has_begun {
    every at, seat in @seats { seat.key == old @seats[at].key }
  }

  seat = @seat_of(ticket) else return
  if @has_begun { @seats[seat].holder = none } else { @seats[seat] = Seat {} }
}

pub fn Room.act(edit self, ticket: Ticket, action: Action) fails Refusal | game.Refusal {
  claim if not (old self).is_seated(ticket) { fails }
  claim if fails { identical(self, old self) }
  claim if succeeds and action is :play(_) | :pluck_due_note {
    any seat, taken in old @seats {
      taken.holder == ticket and (old @game).notebook(seat).is_my_turn()
    }
  }

  seat = @seat_of(ticket) else fail Refusal.not_seated
  if not @has_begun { fail Refusal.not_begun }
  match action {
    :play(move) => @game.play(seat, move)
    :pluck_due_note => @game.pluck_due_note(seat)
    :write(melody) => @game.write(seat, melody)
  }

  @let_teacher_play()
}

// Returns none if the ticket doesn't hold a seat here.
pub fn Room.sight(self, ticket: Ticket) -> Sight? {
  claim (result is not none) == @is_seated(ticket)
  claim if result is some(sight) {
    @seats[sight.seat].holder == ticket
      and (sight.notebook is none or sight.notebook == @game.notebook(sight.seat))
      and (sight.ending is none or @game.is_over())
  }

  seat = try @seat_of(ticket)
  Sight {
    form: @game.form(),
    chosen_seed: @chosen_seed,
    seat,
    key: @seats[seat].key else panic("a seat gets its key as it's taken"),
    presences: @seats.map(each => each.presence()),
    has_written: List.filled_by(@seats.size, at => @game.notebook(at).answer is not none),
    notebook: if @has_begun { @game.notebook(seat) } else { none },
    ending: @game.ending(),
  }
}
