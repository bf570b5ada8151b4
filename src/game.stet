// The rules of one game. Its secrets are private to this module, which only gives out one player's
// notebook until everyone has written the melody down.
import ./deal { Deal, Form }
import ./note { Note, Stirring, Tuning }
import ./notebook { Act, Entry, Move, Notebook }

pub type Game { deal: Deal, notebooks: List<Notebook> }
  claim @notebooks.size == @deal.form.players
  claim every seat, book in @notebooks {
    book.seat == seat and book.form == @deal.form and book.minute() == @notebooks[0].minute()
  }

pub type Refusal = not_your_turn | after_sunrise | before_sunrise | wrong_length | already_opened

// Everything, for when the game is over.
pub data Ending { deal: Deal, notebooks: List<Notebook>, is_won: Bool }

pub fn new(take deal: Deal) -> Game {
  notebooks = List.filled_by(deal.form.players, seat => {
    Notebook { form: deal.form, seat, phrase: deal.phrase(seat), tuning: deal.tunings[seat] }
  })

  Game { deal, notebooks }
}

pub spec fn Game.dealt(self) -> Deal { @deal }

pub fn Game.form(self) -> Form { @deal.form }

pub fn Game.notebook(self, seat: Int) -> read Notebook { @notebooks[seat] }

// What a move does to one notebook: it gains one entry, and only its owner can retune its strings.
pub spec fn has_recorded(before: Notebook, after: Notebook, move: Move, is_own: Bool) -> Bool {
  entry = after.entries.last() else return false
  is_tuned = every string in 0..3 {
    after.tuning[string]
      == if is_own and move is :retune(moved, to) and moved == string {
        to
      } else {
        before.tuning[string]
      }
  }

  is_stirred = match move {
    :pluck(plucked) => entry.stirring == note.stir(entry.tuning, plucked)
    :retune(_, _) => entry.stirring == note.stillness
  }

  after.entries == before.entries + [entry]
    and after.phrase == before.phrase
    and after.answer == before.answer
    and entry.position == before.position()
    and entry.tuning == after.tuning
    and (entry.act is :listened) == not is_own
    and is_tuned
    and is_stirred
}

pub fn Game.play(edit self, seat: Int, move: Move) fails Refusal {
  require 0 <= seat < @notebooks.size
  claim succeeds == (old @notebooks[seat]).is_my_turn()
  claim if fails { identical(self, old self) }
  claim @deal == old @deal
  claim if succeeds {
    every at, book in @notebooks { has_recorded(old @notebooks[at], book, move, at == seat) }
  }

  claim if succeeds and move is :pluck(plucked) {
    @notebooks[seat].entries.last()?.act
      == :plucked(plucked, count_answers(old @notebooks, seat, plucked))
  }

  @check_turn(seat)

  act: Act = match move {
    :pluck(note) => :plucked(note, count_answers(@notebooks, seat, note))
    :retune(string, to) => :retuned(string, to)
  }

  for edit book in @notebooks {
    record(edit book, move, if book.seat == seat { act } else { :listened })
  }
}

fn Game.check_turn(self, seat: Int) fails Refusal {
  if @notebooks[seat].is_sunrise() { fail Refusal.after_sunrise }
  if not @notebooks[seat].is_my_turn() { fail Refusal.not_your_turn }
}

// Plucks the note whose minute it is.
pub fn Game.pluck_due_note(edit self, seat: Int) fails Refusal {
  @check_turn(seat)
  book = @notebooks[seat]
  due = book.dealt_note(book.position()) else panic("a player's turns are their phrase's minutes")
  @play(seat, :pluck(due))
}

fn count_answers(notebooks: [Notebook], plucker: Int, plucked: Note) -> Int {
  friends = notebooks.filter(book => book.seat != plucker)
  friends.sum(book => note.stir(book.tuning, plucked).count(tremble => tremble is not :still))
}

// Retuning makes no sound, so a friend can't tell it from a note that their strings don't answer.
fn sound(move: Move, tuning: Tuning) -> Stirring {
  match move {
    :pluck(plucked) => note.stir(tuning, plucked)
    :retune(_, _) => note.stillness
  }
}

fn record(edit book: Notebook, move: Move, act: Act) {
  if act is :retuned(string, to) { book.tuning[string] = to }
  stirring = sound(move, book.tuning)
  book.entries.push(Entry { position: book.position(), tuning: book.tuning, stirring, act })
}

// A player may write again, until the last of them has written.
pub fn Game.write(edit self, seat: Int, melody: [Note]) fails Refusal {
  require 0 <= seat < @notebooks.size
  claim succeeds
    == (@notebooks[seat].is_sunrise()
      and not (old self).is_over()
      and melody.size == @deal.melody.size)
  claim if fails { identical(self, old self) }
  claim @deal == old @deal
  claim if succeeds {
    every at, book in @notebooks {
      book
        == if at == seat {
          Notebook { ..old @notebooks[at], answer: copy melody }
        } else {
          old @notebooks[at]
        }
    }
  }

  if not @notebooks[seat].is_sunrise() { fail Refusal.before_sunrise }
  if @is_over() { fail Refusal.already_opened }
  if melody.size != @deal.melody.size { fail Refusal.wrong_length }
  @notebooks[seat].answer = copy melody
}

pub fn Game.is_over(self) -> Bool { @notebooks.all(book => book.answer is not none) }

pub fn Game.ending(self) -> Ending? {
  claim (result is none) == any book in @notebooks { book.answer is none }
  claim if result is some(ending) {
    ending.is_won == every book in @notebooks { book.answer == @deal.melody }
  }

  if not @is_over() { return none }
  is_won = @notebooks.all(book => book.answer == @deal.melody)
  Ending { deal: @deal, notebooks: @notebooks, is_won }
}

// Makes a move in each of two games, whose melodies and other players may be quite different. If a
// listener's notebook was the same in both and the moves sound alike on their strings, it still is.
pub fn only_strings_tell(
  take a: Game,
  take b: Game,
  moves: (Move, Move),
  player: Int,
  listener: Int,
) -> Bool {
  require 0 <= player < a.form().players and 0 <= listener < a.form().players and player != listener
  require a.form() == b.form() and a.notebook(listener) == b.notebook(listener)
  require sound(moves.0, a.notebook(listener).tuning) == sound(moves.1, a.notebook(listener).tuning)
  claim result

  a.play(player, moves.0) catch _ {}
  b.play(player, moves.1) catch _ {}
  a.notebook(listener) == b.notebook(listener)
}
