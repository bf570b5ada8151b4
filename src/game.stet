// The rules of one game. Its secrets are private to this module, which only gives out one player's
// notebook until everyone has written the melody down.
import ./deal { Deal, Form }
import ./note { Note, Stirring, Tuning }
import ./notebook { Act, Entry, Hand, Move, Notebook }

pub type Game { deal: Deal, notebooks: List<Notebook> }
  claim @notebooks.size == @deal.form.players
  claim every seat, book in @notebooks {
    book.seat == seat and book.form == @deal.form and book.minute() == @notebooks[0].minute()
  }

  // Each player knows their own part of the melody, and no more of it.
  claim every book in @notebooks { book.knows_phrase_of(@deal) }

  // Nobody has an answer before sunrise, so a game that's over has no turn left.
  claim every book in @notebooks { book.answer is none or book.is_sunrise() }

pub type Refusal = not_your_turn | after_sunrise | before_sunrise | wrong_length | already_opened

// Everything, for when the game is over.
pub data Ending { deal: Deal, notebooks: List<Notebook>, is_won: Bool }

pub fn new(take deal: Deal) -> Game {
  claim result.deal == deal
  claim every seat, book in result.notebooks {
    book.tuning == deal.tunings[seat]
      and book.entries.is_empty()
      and book.answer is none
      and not book.is_answer_by_stand_in
  }

  notebooks = List.filled_by(deal.form.players, seat => {
    Notebook { form: deal.form, seat, phrase: deal.phrase(seat), tuning: deal.tunings[seat] }
  })

  Game { deal, notebooks }
}

pub spec fn Game.dealt(self) -> Deal { @deal }

pub fn Game.form(self) -> Form { @deal.form }

pub fn Game.notebook(self, seat: Int) -> read Notebook {
  claim result.seat == seat

  @notebooks[seat]
}

// What a move does to one notebook: it gains one entry, and only its owner can retune its strings.
pub spec fn has_recorded(before: Notebook, after: Notebook, move: Move, is_own: Bool) -> Bool {
  entry = after.entries.last() else return false
  is_tuned = every string in 0..3 {
    after.tuning[string]
      == if is_own and move is :retune(moved, to) and moved == string {
        to
      } else {
        before.tuning[string]
      }
  }

  is_stirred = match move {
    :pluck(plucked) => entry.stirring == note.stir(entry.tuning, plucked)
    :retune(_, _) => entry.stirring == note.stillness
  }

  after.entries == before.entries + [entry]
    and after.phrase == before.phrase
    and after.answer == before.answer
    and after.is_answer_by_stand_in == before.is_answer_by_stand_in
    and entry.position == before.position()
    and entry.tuning == after.tuning
    and (entry.act is :listened) == not is_own
    and (is_own or not entry.is_by_stand_in)
    and is_tuned
    and is_stirred
}

// How many strings answer a pluck: those of the plucker's friends that are tuned to its note, or to
// one a fifth away.
pub spec fn Game.strings_in_sympathy(self, plucker: Int, plucked: Note) -> Int {
  @notebooks.sum(book => if book.seat == plucker {
    0
  } else {
    note.in_sympathy(book.tuning, plucked)
  })
}

// What a move does to a game. Every notebook records it, and its player's says what it was, and
// whose hand made it.
pub spec fn has_played(before: Game, after: Game, seat: Int, move: Move, hand: Hand) -> Bool {
  entry = after.notebooks.get(seat)?.entries.last() else return false
  is_told = match move {
    :pluck(plucked) => entry.act is :plucked(told, answers)
      and told == plucked
      and answers == before.strings_in_sympathy(seat, plucked)
    :retune(string, to) => entry.act == :retuned(string, to)
  }

  after.deal == before.deal
    and is_told
    and entry.is_by_stand_in == (hand is :stand_in)
    and every at, book in after.notebooks {
      has_recorded(before.notebooks[at], book, move, at == seat)
    }
}

pub spec fn Game.why_no_move(self, seat: Int) -> Refusal {
  if @notebooks[seat].is_sunrise() { :after_sunrise } else { :not_your_turn }
}

pub fn Game.play(edit self, seat: Int, move: Move, hand: Hand = :player) fails Refusal {
  require 0 <= seat < @notebooks.size
  claim succeeds == (old @notebooks[seat]).is_my_turn()
  claim if fails Refusal(reason) { reason == (old self).why_no_move(seat) }
  claim if fails { identical(self, old self) }
  claim if succeeds { has_played(old self, self, seat, move, hand) }

  @check_turn(seat)

  act: Act = match move {
    :pluck(note) => :plucked(note, u8(@count_answers(seat, note)))
    :retune(string, to) => :retuned(string, to)
  }

  spec before = @notebooks
  for at, edit book in @notebooks {
    invariant @notebooks.size == before.size
    invariant every next in at..before.size { @notebooks[next] == before[next] }
    invariant every done in 0..at {
      has_recorded(before[done], @notebooks[done], move, done == seat)
        and @notebooks[done].seat == done
        and @notebooks[done].form == @deal.form
    }

    invariant if seat < at {
      @notebooks[seat].entries.last() is some(entry)
        and entry.act == act
        and entry.is_by_stand_in == (hand is :stand_in)
    }

    record(edit book, move, if book.seat == seat { act } else { :listened }, hand)
  }
}

fn Game.check_turn(self, seat: Int) fails Refusal {
  if @notebooks[seat].is_sunrise() { fail Refusal.after_sunrise }
  if not @notebooks[seat].is_my_turn() { fail Refusal.not_your_turn }
}

pub spec fn Game.due_note(self) -> Note {
  @deal.melody[@notebooks[0].entries.size % @deal.melody.size]
}

// Plucks the note whose minute it is.
pub fn Game.pluck_due_note(edit self, seat: Int) fails Refusal {
  require 0 <= seat < @notebooks.size
  claim succeeds == (old @notebooks[seat]).is_my_turn()
  claim if fails Refusal(reason) { reason == (old self).why_no_move(seat) }
  claim if fails { identical(self, old self) }
  claim if succeeds {
    has_played(old self, self, seat, :pluck((old self).due_note()), :player)
  }

  claim never panics

  @check_turn(seat)
  book = @notebooks[seat]
  due = book.dealt_note(book.position()) else panic("a player's turns are their phrase's minutes")
  @play(seat, :pluck(due))
}

fn Game.count_answers(self, plucker: Int, plucked: Note) -> Int {
  claim result == @strings_in_sympathy(plucker, plucked)

  @notebooks.sum(book => if book.seat == plucker {
    0
  } else {
    note.count_moved(book.tuning, plucked)
  })
}

// Retuning makes no sound, so a friend can't tell it from a note that their strings don't answer.
fn sound(move: Move, tuning: Tuning) -> Stirring {
  match move {
    :pluck(plucked) => note.stir(tuning, plucked)
    :retune(_, _) => note.stillness
  }
}

fn record(edit book: Notebook, move: Move, act: Act, hand: Hand) {
  if act is :retuned(string, to) { book.tuning[string] = to }
  stirring = sound(move, book.tuning)
  is_by_stand_in = hand is :stand_in and act is not :listened
  book.entries.push(Entry {
    position: u8(book.position()),
    tuning: book.tuning,
    stirring,
    act,
    is_by_stand_in,
  })
}

// A player may write again, until the last of them has written.
pub spec fn Game.may_write(self, seat: Int, melody: [Note]) -> Bool {
  @notebooks[seat].is_sunrise() and not @is_over() and melody.size == @deal.melody.size
}

pub spec fn Game.why_no_writing(self, seat: Int) -> Refusal {
  if not @notebooks[seat].is_sunrise() { return :before_sunrise }
  if @is_over() { :already_opened } else { :wrong_length }
}

// What writing does to a game: it changes that player's answer, and nothing else.
pub spec fn has_written(before: Game, after: Game, seat: Int, melody: [Note], hand: Hand) -> Bool {
  after.deal == before.deal and every at, book in after.notebooks {
    earlier = before.notebooks[at]
    book
      == if at == seat {
        Notebook { ..earlier, answer: copy melody, is_answer_by_stand_in: hand is :stand_in }
      } else {
        earlier
      }
  }
}

pub fn Game.write(edit self, seat: Int, melody: [Note], hand: Hand = :player) fails Refusal {
  require 0 <= seat < @notebooks.size
  claim succeeds == (old self).may_write(seat, melody)
  claim if fails Refusal(reason) { reason == (old self).why_no_writing(seat) }
  claim if fails { identical(self, old self) }
  claim if succeeds { has_written(old self, self, seat, melody, hand) }

  if not @notebooks[seat].is_sunrise() { fail Refusal.before_sunrise }
  if @is_over() { fail Refusal.already_opened }
  if melody.size != @deal.melody.size { fail Refusal.wrong_length }
  @notebooks[seat].answer = copy melody
  @notebooks[seat].is_answer_by_stand_in = hand is :stand_in
}

pub fn Game.is_over(self) -> Bool { @notebooks.all(book => book.answer is not none) }

pub fn Game.ending(self) -> Ending? {
  claim (result is none) == any book in @notebooks { book.answer is none }
  claim if result is some(ending) {
    ending.is_won == every book in @notebooks { book.answer == @deal.melody }
  }

  claim if result is some(ending) { ending.deal == @deal and ending.notebooks == @notebooks }

  if not @is_over() { return none }
  is_won = @notebooks.all(book => book.answer == @deal.melody)
  Ending { deal: @deal, notebooks: @notebooks, is_won }
}

// A game never stalls or lets two share a minute: until sunrise, it's the turn of just one player.
pub proof fn one_has_the_turn(game: Game) {
  claim game.notebooks.count(book => book.is_my_turn())
    == if game.notebooks[0].is_sunrise() { 0 } else { 1 }
}
