// One group of friends: who sits where, and what each of them may see of their game.
part proof_only/same_sight, proof_only/secrecy

import sha256
import ./deal { Form, Seed }
import ./game { Ending, Game }
import ./note { Note, Stirring }
import ./notebook { Move, Notebook }
import ./stand_in
import ./teacher

// Stands for one connection's stay in a seat. No two stays have the same one.
pub type Ticket = distinct Int

// A key is sixteen random bytes, in hex.
pub const key_size = 32

// What a player asks to be called.
pub type Name = Text where 1 <= it.size <= 12 and it.bytes.all(letter => letter.is_letter())

// A seat that has been taken has a key, with which its player can get it back.
type Seat {
  key: Text? = none,
  holder: Ticket? = none,
  is_teacher: Bool = false,
  has_stand_in: Bool = false,
  name: Name? = none,
}

// A seat is `kept` for a player who isn't connected, and has no stand-in.
pub type Presence = free | kept | here | stand_in

fn Seat.presence(self) -> Presence {
  if @is_teacher or @holder is not none { return :here }
  if @has_stand_in { :stand_in } else if @key is not none { :kept } else { :free }
}

fn Seat.is_free(self) -> Bool { @presence() is :free }

fn Seat.is_unattended(self) -> Bool { @presence() is :free | :kept }

// Each seat has a player connected, the teacher or a stand-in.
fn is_every_seat_attended(seats: [Seat]) -> Bool { not seats.any(seat => seat.is_unattended()) }

// The same for claims, which is kept apart so that it can judge the code.
spec fn has_everyone(seats: [Seat]) -> Bool {
  every seat in seats {
    seat.is_teacher or seat.holder is not none or seat.has_stand_in
  }
}

spec fn has_no_stand_in(seats: [Seat]) -> Bool {
  every seat in seats { not seat.has_stand_in }
}

spec fn stand_ins(seats: [Seat]) -> [Bool] { seats.map(seat => seat.has_stand_in) }

pub type Room { game: Game, seats: List<Seat>, chosen_seed: Seed?, has_begun: Bool = false }
  claim @seats.size == @game.form().players
  claim if @has_begun {
    every seat in @seats { seat.is_teacher or seat.key is not none or seat.has_stand_in }
  } else {
    not has_everyone(@seats) and not @game.is_over() and has_no_stand_in(@seats)
  }

  // The game begins at the moment when every seat has a player connected or a stand-in, and stays
  // begun.
  claim every method { @has_begun == (old @has_begun or has_everyone(@seats)) }

  // Whoever sits down has a key of full length, and no key opens the teacher's seat.
  claim every at, seat in @seats {
    seat.is_teacher == (@game.form() is :practice and at == teacher.seat)
      and (if seat.holder is not none { seat.key is not none })
      and (if seat.key is some(key) { key.size == key_size and not seat.is_teacher })
  }

  // A stand-in is never in the seat of a player who is connected, and never keeps anyone waiting.
  claim every seat in @seats {
    if seat.has_stand_in { seat.holder is none and @game.form() is not :practice }
  }

  claim stand_in.is_caught_up(@game, stand_ins(@seats))

  // No connection holds two seats.
  claim every b, seat in @seats {
    every a in 0..b { seat.holder is none or @seats[a].holder != seat.holder }
  }

  // A seed that's shown from the start is only ever the one that the host chose.
  claim every method {
    @chosen_seed == old @chosen_seed and @game.dealt() == (old @game).dealt()
  }

  // Nothing takes a seat from anyone once the game has begun.
  claim every method {
    if old @has_begun {
      every at, seat in old @seats { @seats[at].key == seat.key }
    }
  }

  // Nothing changes what's on the last page, so it's the same whenever a player comes to read it.
  claim every method {
    if (old @game).is_over() {
      @game.ending() == (old @game).ending()
        and every at, seat in old @seats { @seats[at].name == seat.name }
    }
  }

  // A player who is away loses their seat only to someone who sits down in it, with none free.
  claim every method {
    every at, seat in old @seats {
      if seat.presence() is :kept and @seats[at].key != seat.key {
        @seats[at].holder is not none and every other in old @seats { not other.is_free() }
      }
    }
  }

pub type Refusal =
  | no_such_room  // Only the house gives this, since it knows which rooms there are.
  | already_begun
  | wrong_key
  | join_instead(code: Text)  // The key is wrong, but the game hasn't begun.
  | not_seated
  | not_begun
  | no_seat_for_stand_in

// What a player can do to the game.
pub type Action = play(Move) | pluck_due_note | write(List<Note>)

// All that a player is shown of their room. It has no notebook until the game has begun, so nobody
// can look at a phrase and then change seats.
pub data Sight {
  form: Form,
  chosen_seed: Seed?,
  seat: Int,
  key: Text,
  name: Name?,
  presences: List<Presence>,
  has_written: List<Bool>,
  notebook: Notebook?,
  ending: Ending?,
  final_names: List<Name?>,  // one for each seat, but empty until there's an ending
}

// Only a seed that the host chose is shown before the end, since a seed gives the melody away.
pub fn new(form: Form, chosen_seed: Seed?, fresh_seed: Seed) -> Room {
  claim result.chosen_seed == chosen_seed
  claim result.game.form() == form and result.game.dealt().seed == (chosen_seed else fresh_seed)
  claim if form is not :practice {
    result.game == game.new(deal.new(form, chosen_seed else fresh_seed))
  }

  claim every seat in result.seats { seat.key is none and not seat.has_stand_in }

  seed = chosen_seed else fresh_seed
  dealt = if form is :practice { teacher.new_deal(seed) } else { deal.new(form, seed) }
  var playing = game.new(dealt)
  let_teacher_play(edit playing)
  seats = List.filled_by(form.players, at => Seat {
    is_teacher: form is :practice and at == teacher.seat,
  })

  Room { game: playing, seats, chosen_seed }
}

fn let_teacher_play(edit playing: Game) {
  claim teacher.has_left_pupil_alone(old playing, playing)
  claim if playing.form() is not :practice { identical(playing, old playing) }

  if playing.form() is not :practice { return }
  teacher.take_turns(edit playing) catch _ { panic("the teacher only does what the rules allow") }
}

fn let_stand_ins_play(edit playing: Game, seats: [Seat]) {
  proved require seats.size == playing.form().players
  claim stand_in.has_stood_in(old playing, playing, stand_ins(seats))
  claim stand_in.is_caught_up(playing, stand_ins(seats))
  claim if has_no_stand_in(seats) or (old playing).is_over() { identical(playing, old playing) }

  stand_in.take_turns(edit playing, seats.map(seat => seat.has_stand_in)) catch _ {
    panic("a stand-in only does what the rules allow")
  }
}

fn Room.seat_of(self, ticket: Ticket) -> Int? { @seats.find_where(seat => seat.holder == ticket) }

fn Room.first_seat(self, presence: Presence) -> Int? {
  @seats.find_where(seat => seat.presence() == presence)
}

pub fn Room.is_seated(self, ticket: Ticket) -> Bool { @seat_of(ticket) is not none }

pub fn Room.is_empty(self) -> Bool { @seats.all(seat => seat.holder is none) }

// Returns whether no key would open a seat here.
pub fn Room.is_given_up(self) -> Bool { @seats.all(seat => seat.key is none) }

// This is true from when the room is opened until its game is over, unless it's for practice.
pub fn Room.has_friends_to_finish(self) -> Bool {
  @game.form() is not :practice and not @game.is_over()
}

// Nothing is different but this one seat, and perhaps that the game has begun.
spec fn has_changed_seat(before: Room, after: Room, at: Int, seat: Seat) -> Bool {
  0 <= at < before.seats.size
    and after.seats == before.seats.with_item_at(at, seat)
    and identical(after.game, before.game)
}

spec fn is_first(seats: [Seat], at: Int, presence: Presence) -> Bool {
  0 <= at < seats.size
    and seats[at].presence() == presence
    and every earlier in 0..at { seats[earlier].presence() != presence }
}

// Nobody can tell whether a newcomer is the player who dropped, so a kept seat is given away rather
// than shut a friend out.
pub fn Room.join(edit self, ticket: Ticket, key: Str) fails Refusal {
  require not @is_seated(ticket)
  proved require key.size == key_size
  claim succeeds == not old @has_begun
  claim if fails { identical(self, old self) }
  claim if succeeds {
    any at in 0..@seats.size {
      is_first(old @seats, at, if (old @seats).any(seat => seat.is_free()) { :free } else { :kept })
        and has_changed_seat(old self, self, at, Seat { key, holder: ticket })
    }
  }

  claim never panics

  if @has_begun { fail Refusal.already_begun }
  empty = @first_seat(:free) else @first_seat(:kept) else panic("a full room has begun")
  @seats[empty] = Seat { key, holder: ticket }
  @has_begun = is_every_seat_attended(@seats)
}

// This takes the seat from its stand-in, or from any connection that still holds it, which may have
// died unnoticed. `code` is the room's own, for a player who has to be told to join instead.
pub fn Room.rejoin(edit self, ticket: Ticket, key: Str, code: Str) fails Refusal {
  require not @is_seated(ticket)
  claim succeeds == any seat in old @seats { seat.key == key }
  claim if fails { identical(self, old self) }
  claim if fails Refusal(reason) {
    if @has_begun { reason is :wrong_key } else { reason is :join_instead(given) and given == code }
  }

  claim if succeeds {
    any at, seat in old @seats {
      seat.key == key
        and has_changed_seat(old self, self, at, Seat { key, holder: ticket, name: seat.name })
    }
  }

  seat = @seats.find_where(seat => seat.key is some(own) and sha256.constant_time_eq(own, key))
    else fail if @has_begun { Refusal.wrong_key } else { Refusal.join_instead(code) }
  @seats[seat].holder = ticket
  @seats[seat].has_stand_in = false
  if is_every_seat_attended(@seats) { @has_begun = true }
}

// The player's connection has ended. Their seat is kept, whether or not the game has begun.
pub fn Room.cut_off(edit self, ticket: Ticket) {
  claim if not (old self).is_seated(ticket) { identical(self, old self) }
  claim every at, seat in old @seats {
    if seat.holder == ticket {
      has_changed_seat(old self, self, at, Seat { key: seat.key, name: seat.name })
    }
  }

  seat = @seat_of(ticket) else return
  @seats[seat].holder = none
}

// The player chooses to go. That frees their seat, unless the game has begun.
pub fn Room.leave(edit self, ticket: Ticket) {
  claim if not (old self).is_seated(ticket) { identical(self, old self) }
  claim every at, seat in old @seats {
    if seat.holder == ticket {
      has_changed_seat(
        old self,
        self,
        at,
        if old @has_begun { Seat { key: seat.key, name: seat.name } } else { Seat {} },
      )
    }
  }

  seat = @seat_of(ticket) else return
  if @has_begun { @seats[seat].holder = none } else { @seats[seat] = Seat {} }
}

// Puts a stand-in in every seat that has neither a player connected nor a stand-in already.
pub fn Room.call_stand_ins(edit self, ticket: Ticket) fails Refusal {
  claim succeeds == ((old self).is_seated(ticket) and not has_everyone(old @seats))
  claim if fails { identical(self, old self) }
  claim if succeeds {
    @has_begun
      and stand_in.has_stood_in(old @game, @game, stand_ins(@seats))
      and every at, seat in old @seats {
        @seats[at] == Seat { ..seat, has_stand_in: seat.holder is none }
      }
  }

  if not @is_seated(ticket) { fail Refusal.not_seated }
  if is_every_seat_attended(@seats) { fail Refusal.no_seat_for_stand_in }
  for edit seat in @seats {
    if seat.is_unattended() { seat.has_stand_in = true }
  }

  @has_begun = true
  let_stand_ins_play(edit @game, @seats)
}

// Any name is accepted, since refusing one that's taken would tell a player what a friend typed.
pub fn Room.give_name(edit self, ticket: Ticket, name: Name) fails Refusal | game.Refusal {
  claim succeeds == ((old self).is_seated(ticket) and not (old @game).is_over())
  claim if fails { identical(self, old self) }
  claim if succeeds {
    every at, seat in old @seats {
      if seat.holder == ticket { has_changed_seat(old self, self, at, Seat { ..seat, name }) }
    }
  }

  // It never changes a turn, a string, an answer or who wins.
  claim identical(@game, old @game) and @has_begun == old @has_begun

  seat = @seat_of(ticket) else fail Refusal.not_seated
  if @game.is_over() { fail game.Refusal.already_opened }
  @seats[seat].name = name
}

spec fn is_allowed(playing: Game, seat: Int, action: Action) -> Bool {
  match action {
    :play(_) | :pluck_due_note => playing.notebook(seat).is_my_turn()
    :write(melody) => playing.may_write(seat, melody)
  }
}

spec fn why_not(playing: Game, seat: Int, action: Action) -> game.Refusal {
  if action is :write(_) { playing.why_no_writing(seat) } else { playing.why_no_move(seat) }
}

spec fn has_acted(before: Game, after: Game, seat: Int, action: Action) -> Bool {
  match action {
    :play(move) => game.has_played(before, after, seat, move, :player)
    :pluck_due_note => game.has_played(before, after, seat, :pluck(before.due_note()), :player)
    :write(melody) => game.has_written(before, after, seat, melody, :player)
  }
}

pub fn Room.act(edit self, ticket: Ticket, action: Action) fails Refusal | game.Refusal {
  claim succeeds
    == (old @has_begun and any at, seat in old @seats {
      seat.holder == ticket and is_allowed(old @game, at, action)
    })

  claim if fails { identical(self, old self) }
  claim @seats == old @seats
  claim if fails Refusal(reason) {
    if @is_seated(ticket) { reason is :not_begun and not @has_begun } else { reason is :not_seated }
  }

  claim if fails game.Refusal(reason) {
    @has_begun and @seat_of(ticket) is some(seat) and reason == why_not(@game, seat, action)
  }

  claim if succeeds and @game.form() is not :practice and has_no_stand_in(@seats) {
    every at, seat in @seats {
      if seat.holder == ticket { has_acted(old @game, @game, at, action) }
    }
  }

  // Otherwise it has just the same effect, and the teacher's or the stand-ins' turns follow at
  // once.
  claim if succeeds {
    every at, seat in @seats {
      if seat.holder == ticket {
        any acted: Game {
          has_acted(old @game, acted, at, action)
            and if @game.form() is :practice {
              teacher.has_left_pupil_alone(acted, @game)
            } else {
              stand_in.has_stood_in(acted, @game, stand_ins(@seats))
            }
        }
      }
    }
  }

  seat = @seat_of(ticket) else fail Refusal.not_seated
  if not @has_begun { fail Refusal.not_begun }
  match action {
    :play(move) => @game.play(seat, move)
    :pluck_due_note => @game.pluck_due_note(seat)
    :write(melody) => @game.write(seat, melody)
  }

  let_teacher_play(edit @game)
  let_stand_ins_play(edit @game, @seats)
}

// Returns none if the ticket doesn't hold a seat here.
pub fn Room.sight(self, ticket: Ticket) -> Sight? {
  claim (result is not none) == @is_seated(ticket)
  claim if result is some(sight) and not @has_begun {
    sight.notebook is none and sight.ending is none
  }

  claim if result is some(sight) {
    @seats[sight.seat].holder == ticket
      and @seats[sight.seat].key == sight.key
      and @seats[sight.seat].name == sight.name
      and sight.chosen_seed == @chosen_seed
      and sight.notebook == (if @has_begun { some(@game.notebook(sight.seat)) } else { none })
      and sight.ending == @game.ending()
      and sight.final_names == (if @game.is_over() { @seats.map(seat => seat.name) } else { [] })
  }

  seat = try @seat_of(ticket)
  Sight {
    form: @game.form(),
    chosen_seed: @chosen_seed,
    seat,
    key: @seats[seat].key else panic("a seat gets its key as it's taken"),
    name: @seats[seat].name,
    presences: @seats.map(each => each.presence()),
    has_written: List.filled_by(@seats.size, at => @game.notebook(at).answer is not none),
    notebook: if @has_begun { @game.notebook(seat) } else { none },
    ending: @game.ending(),
    final_names: if @game.is_over() { @seats.map(each => each.name) } else { [] },
  }
}
