// The proof that a player learns only what their strings tell them. It compares two rooms whose
// secrets differ: they start out alike to that player, stay alike while their strings do the same
// in both, and while they're alike the player is told the same. The server never calls this.
part of room

import ../news

// This lists all that the player in seat `me` may know. So the rooms may differ in a fresh seed,
// the raga, and in friends' phrases, strings, moves, answers, keys and names.
spec fn look_alike(a: Room, b: Room, me: Int) -> Bool {
  read_alike(a.game, b.game, me)
    and a.chosen_seed == b.chosen_seed
    and a.has_begun == b.has_begun
    and a.seats[me] == b.seats[me]
    and every at in 0..a.game.form().players {
      a.seats[at].holder == b.seats[at].holder and a.seats[at].presence() == b.seats[at].presence()
    }
}

spec fn read_alike(a: Game, b: Game, me: Int) -> Bool {
  a.form() == b.form()
    and 0 <= me < a.form().players
    and a.notebook(me) == b.notebook(me)
    and every at in 0..a.form().players {
      (a.notebook(at).answer is none) == (b.notebook(at).answer is none)
    }
}

pub proof fn fresh_seeds_look_alike(form: Form, a: Seed, b: Seed, me: Int) {
  require form is not :practice and 0 <= me < form.players
  require deal.new(form, a).phrase(me) == deal.new(form, b).phrase(me)
  require deal.new(form, a).tunings[me] == deal.new(form, b).tunings[me]
  claim if new(form, none, a) returns from_a {
    if new(form, none, b) returns from_b { look_alike(from_a, from_b, me) }
  }
}

// `shown` is whatever the player saw last, and `position` is any note that they ask about.
pub proof fn is_told_the_same(
  a: Room,
  b: Room,
  me: Int,
  ticket: Ticket,
  code: Str,
  shown: Sight,
  position: Int,
) {
  require look_alike(a, b, me) and a.seats[me].holder == ticket and not a.game.is_over()
  claim a.sight(ticket) == b.sight(ticket)
  claim (a.sight(ticket), b.sight(ticket)) is (some(in_a), some(in_b))
    and news.arrival(code, in_a) == news.arrival(code, in_b)
    and news.between(shown, in_a) == news.between(shown, in_b)
    and news.status(in_a) == news.status(in_b)
    and news.about(in_a, position) == news.about(in_b, position)
}

// Returns none for writing, which isn't a move.
spec fn move_of(playing: Game, action: Action) -> Move? {
  match action {
    :play(move) => move
    :pluck_due_note => :pluck(playing.due_note())
    :write(_) => none
  }
}

// The player does the same in both rooms, and if that's a pluck, as many strings answer it.
spec fn is_same_own_action(a: Game, b: Game, me: Int, actions: (Action, Action)) -> Bool {
  actions.0 == actions.1
    and if move_of(a, actions.0) is some(:pluck(plucked)) {
      a.strings_in_sympathy(me, plucked) == b.strings_in_sympathy(me, plucked)
    }
}

spec fn stirring(playing: Game, me: Int, action: Action) -> Stirring {
  some(:pluck(plucked)) = move_of(playing, action) else return note.stillness
  note.stir(playing.notebook(me).tuning, plucked)
}

// A friend makes any two moves that stir the player's strings alike, or writes any two melodies.
spec fn sound_alike(a: Game, b: Game, me: Int, actions: (Action, Action)) -> Bool {
  match actions {
    (:write(in_a), :write(in_b)) => in_a.size == in_b.size
    (:write(_), _) | (_, :write(_)) => false
    else => stirring(a, me, actions.0) == stirring(b, me, actions.1)
  }
}

type Outcome = done | kept_out(Refusal) | refused(game.Refusal)

spec fn expected(room: Room, ticket: Ticket, action: Action) -> Outcome {
  seat = room.seat_of(ticket) else return :kept_out(:not_seated)
  if not room.has_begun { return :kept_out(:not_begun) }
  if is_allowed(room.game, seat, action) {
    :done
  } else {
    :refused(why_not(room.game, seat, action))
  }
}

fn outcome(edit room: Room, ticket: Ticket, action: Action) -> Outcome {
  claim result == expected(old room, ticket, action)

  room.act(ticket, action) catch refusal {
    return match refusal {
      Refusal(reason) => :kept_out(reason)
      game.Refusal(reason) => :refused(reason)
    }
  }

  :done
}

// The player's strings did the same in each minute, from this one on, that both games have had.
spec fn stirred_alike(a: Game, b: Game, me: Int, since: Int) -> Bool {
  every minute, entry in a.notebook(me).entries {
    if minute >= since and b.notebook(me).entries.get(minute) is some(other) {
      entry.stirring == other.stirring
    }
  }
}

// Anyone acts in both rooms, and a refusal is the same in both. They still look alike, if any turns
// that friends' stand-ins then take stir the player's strings alike.
pub fn stay_alike(
  take a: Room,
  take b: Room,
  me: Int,
  actor: Ticket,
  actions: (Action, Action),
) -> ProofOnly<Bool> {
  proved require look_alike(a, b, me)
    and a.game.form() is not :practice
    and not a.seats[me].has_stand_in
  proved require if a.seats[me].holder == actor {
    is_same_own_action(a.game, b.game, me, actions)
  } else {
    sound_alike(a.game, b.game, me, actions)
  }

  claim result

  spec before = (a.game, b.game)
  spec seat = a.seat_of(actor)
  prove a.game.is_over() == b.game.is_over() and b.seat_of(actor) == seat
  prove expected(a, actor, actions.0) == expected(b, actor, actions.1)
  spec seats = stand_ins(a.seats)
  prove stand_ins(b.seats) == seats
  in_a = outcome(edit a, actor, actions.0)
  in_b = outcome(edit b, actor, actions.1)
  spec is_heard_alike = stirred_alike(a.game, b.game, me, before.0.notebook(me).minute() + 1)
  prove if in_a is :done and has_no_stand_in(a.seats) { read_alike(a.game, b.game, me) } by {
    acts_alike(before.0, a.game, before.1, b.game, me, seat else 0, actions)
  }

  prove if in_a is :done and is_heard_alike { read_alike(a.game, b.game, me) } by {
    acts_and_stand_ins_alike(before.0, a.game, before.1, b.game, me, seat else 0, actions, seats)
  }

  proof_only(
    in_a == in_b and if has_no_stand_in(a.seats) or is_heard_alike { look_alike(a, b, me) }
  )
}

// `stay_alike` leaves out practice rounds, and a listener whose seat has a stand-in. This covers
// one move in those too. If the listener's notebook was the same in two games, and another player's
// moves stir their strings alike, it still is.
pub fn only_strings_tell(
  take a: Game,
  take b: Game,
  moves: (Move, Move),
  player: Int,
  listener: Int,
) -> Bool {
  require 0 <= player < a.form().players and 0 <= listener < a.form().players and player != listener
  require a.form() == b.form() and a.notebook(listener) == b.notebook(listener)
  proved require sound_alike(a, b, listener, (:play(moves.0), :play(moves.1)))
  claim result

  a.play(player, moves.0) catch _ {}
  b.play(player, moves.1) catch _ {}
  a.notebook(listener) == b.notebook(listener)
}

// Anyone calls stand-ins in both rooms, while the player is connected. It's refused in both or in
// neither, and they still look alike if the stand-ins' turns stir the player's strings alike.
pub fn call_alike(take a: Room, take b: Room, me: Int, caller: Ticket) -> ProofOnly<Bool> {
  proved require look_alike(a, b, me) and a.seats[me].holder is not none
  claim result

  spec before = (a.game, b.game)
  prove a.is_seated(caller) == b.is_seated(caller)
    and has_everyone(a.seats) == has_everyone(b.seats)
  in_a = is_answered(edit a, caller)
  in_b = is_answered(edit b, caller)
  spec is_heard_alike = stirred_alike(a.game, b.game, me, before.0.notebook(me).minute())

  // Stand-ins come to the same seats in both rooms.
  prove every at in 0..a.seats.size { a.seats[at].has_stand_in == b.seats[at].has_stand_in }
  prove stand_ins(a.seats) == stand_ins(b.seats)
  prove if in_a and is_heard_alike { read_alike(a.game, b.game, me) } by {
    stand_ins_alike(before.0, a.game, before.1, b.game, me, stand_ins(a.seats))
  }

  proof_only(in_a == in_b and if is_heard_alike { look_alike(a, b, me) })
}

fn is_answered(edit room: Room, caller: Ticket) -> Bool {
  room.call_stand_ins(caller) catch _ { return false }
  true
}

// A friend gives any name, and the room looks just as it did.
pub fn name_is_unseen(take room: Room, me: Int, friend: Ticket, name: Name) -> ProofOnly<Bool> {
  proved require 0 <= me < room.seats.size and room.seats[me].holder != friend
  claim result

  spec before = room
  _ = is_named(edit room, friend, name)
  proof_only(look_alike(before, room, me))
}

// The player gives a name in both rooms. It's refused in both or in neither, whatever friends have
// called themselves, and they still look alike.
pub fn name_alike(
  take a: Room,
  take b: Room,
  me: Int,
  ticket: Ticket,
  name: Name,
) -> ProofOnly<Bool> {
  proved require look_alike(a, b, me) and a.seats[me].holder == ticket
  claim result

  in_a = is_named(edit a, ticket, name)
  in_b = is_named(edit b, ticket, name)
  proof_only(in_a == in_b and look_alike(a, b, me))
}

fn is_named(edit room: Room, ticket: Ticket, name: Name) -> Bool {
  room.give_name(ticket, name) catch _ { return false }
  true
}

spec fn has_caught_up(before: Game, after: Game, seats: [Bool]) -> Bool {
  stand_in.has_stood_in(before, after, seats) and stand_in.is_caught_up(after, seats)
}

proof fn stand_ins_alike(a: Game, next_a: Game, b: Game, next_b: Game, me: Int, seats: [Bool]) {
  require read_alike(a, b, me)
  require has_caught_up(a, next_a, seats) and has_caught_up(b, next_b, seats) and not seats[me]
  require stirred_alike(next_a, next_b, me, a.notebook(me).minute())
  claim read_alike(next_a, next_b, me)

  stops_no_sooner(a, next_a, b, next_b, me, seats)
  stops_no_sooner(b, next_b, a, next_a, me, seats)
  prove every minute, entry in next_a.notebook(me).entries {
    entry == next_b.notebook(me).entries[minute]
  }

  prove next_a.notebook(me) == next_b.notebook(me)
}

// Where stand-ins stop depends only on the time and on their seats.
proof fn stops_no_sooner(a: Game, next_a: Game, b: Game, next_b: Game, me: Int, seats: [Bool]) {
  require read_alike(a, b, me)
  require has_caught_up(a, next_a, seats) and has_caught_up(b, next_b, seats)
  claim next_a.notebook(me).minute() >= next_b.notebook(me).minute()

  minute = next_a.notebook(me).minute()
  if minute < next_b.notebook(me).minute() {
    owner = a.form().owner(minute % a.form().melody_size())
    prove 0 <= owner < a.form().players and notebook.is_turn_of(a.form(), owner, minute)
    prove next_a.notebook(owner).is_my_turn()
    prove b.notebook(owner).minute() <= minute < next_b.notebook(owner).minute()
    prove seats[owner]
  }
}

proof fn acts_and_stand_ins_alike(
  a: Game,
  last_a: Game,
  b: Game,
  last_b: Game,
  me: Int,
  seat: Int,
  actions: (Action, Action),
  seats: [Bool],
) {
  require read_alike(a, b, me) and 0 <= seat < a.form().players
  require stand_in.is_caught_up(last_a, seats)
    and stand_in.is_caught_up(last_b, seats)
    and last_a.form() == a.form()
    and not seats[me]
  require any next: Game {
    has_acted(a, next, seat, actions.0) and stand_in.has_stood_in(next, last_a, seats)
  }

  require any next: Game {
    has_acted(b, next, seat, actions.1) and stand_in.has_stood_in(next, last_b, seats)
  }

  require is_allowed(a, seat, actions.0)
  require if seat == me {
    is_same_own_action(a, b, me, actions)
  } else {
    sound_alike(a, b, me, actions)
  }

  require stirred_alike(last_a, last_b, me, a.notebook(me).minute() + 1)
  claim read_alike(last_a, last_b, me)

  prove every next_a: Game {
    every next_b: Game {
      if has_acted(a, next_a, seat, actions.0)
          and stand_in.has_stood_in(next_a, last_a, seats)
          and has_acted(b, next_b, seat, actions.1)
          and stand_in.has_stood_in(next_b, last_b, seats) {
        read_alike(last_a, last_b, me)
      }
    }
  } by {
    acts_alike(a, next_a, b, next_b, me, seat, actions)
    stand_ins_alike(next_a, last_a, next_b, last_b, me, seats)
  }
}

proof fn acts_alike(
  a: Game,
  next_a: Game,
  b: Game,
  next_b: Game,
  me: Int,
  seat: Int,
  actions: (Action, Action),
) {
  require read_alike(a, b, me) and 0 <= seat < a.form().players
  require has_acted(a, next_a, seat, actions.0) and has_acted(b, next_b, seat, actions.1)
  require if seat == me {
    is_same_own_action(a, b, me, actions) and is_allowed(a, me, actions.0)
  } else {
    sound_alike(a, b, me, actions)
  }

  claim read_alike(next_a, next_b, me)

  prove if seat == me { move_of(a, actions.0) == move_of(b, actions.1) }
  prove next_a.notebook(me).tuning == next_b.notebook(me).tuning
  prove next_a.notebook(me).entries.last() == next_b.notebook(me).entries.last()
  prove next_a.notebook(me) == next_b.notebook(me)
}
