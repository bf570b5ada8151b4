// Plays for friends who aren't there. A stand-in follows the sure way, and like anyone else it
// knows only what's in its seat's notebook.
import ./game { Game }
import ./note { Note }
import ./notebook { Notebook }
import ./sure_way

// No stand-in is keeping anyone waiting. `seats` says which seats have one.
pub spec fn is_caught_up(playing: Game, seats: [Bool]) -> Bool {
  seats.size == playing.form().players and every at, has_stand_in in seats {
    book = playing.notebook(at)
    if has_stand_in {
      not book.is_my_turn() and (not book.is_sunrise() or book.answer is not none)
    }
  }
}

// All that stand-ins may do to a game. They add minutes that are their own seats' turns, and at
// sunrise write where there's no answer.
pub spec fn has_stood_in(before: Game, after: Game, seats: [Bool]) -> Bool {
  after.dealt() == before.dealt()
    and seats.size == before.form().players
    and every at, has_stand_in in seats {
      (earlier, book) = (before.notebook(at), after.notebook(at))
      earlier.entries.size <= book.entries.size
        and book.entries[..earlier.entries.size] == earlier.entries
        and (book.entries.size == earlier.entries.size or book.entries.size <= book.form.minutes())
        and (if not has_stand_in { has_only_listened(earlier, book) })
        and if book.answer != earlier.answer
            or book.is_answer_by_stand_in != earlier.is_answer_by_stand_in {
              earlier.answer is none and book.is_sunrise() and book.is_answer_by_stand_in
            }
    }
}

// The notebook has only gained friends' minutes, which say nothing but what its strings did.
pub spec fn has_only_listened(earlier: Notebook, book: Notebook) -> Bool {
  book == Notebook { ..earlier, entries: book.entries }
    and every minute in earlier.entries.size..book.entries.size {
      entry = book.entries[minute]
      not notebook.is_turn_of(book.form, book.seat, minute)
        and entry.position == minute % book.form.melody_size()
        and entry.tuning == book.tuning
        and entry.act is :listened
        and not entry.is_by_stand_in
    }
}

// Has the stand-ins do all that they can.
pub fn take_turns(edit playing: Game, seats: [Bool]) {
  proved require seats.size == playing.form().players
  claim succeeds and has_stood_in(old playing, playing, seats) and is_caught_up(playing, seats)
  claim if is_caught_up(old playing, seats) { identical(playing, old playing) }
  claim before Game.play(board, seat, move, hand) {
    move == sure_way.next_move(board.notebook(seat)) and hand is :stand_in
  }

  claim before Game.write(board, seat, melody, hand) {
    melody == answer(board.notebook(seat)) and hand is :stand_in
  }

  while not playing.notebook(0).is_sunrise() {
    invariant has_stood_in(old playing, playing, seats)
    invariant if is_caught_up(old playing, seats) { identical(playing, old playing) }

    seat = playing.form().owner(playing.notebook(0).position())
    if not seats[seat] { return }
    take_turn(edit playing, seat)
  }

  for seat, has_stand_in in seats {
    invariant every done in 0..seat {
      if seats[done] { playing.notebook(done).answer is not none }
    }

    if has_stand_in and playing.notebook(seat).answer is none { write(edit playing, seat) }
  }
}

pub fn take_turn(edit playing: Game, seat: Int) {
  move = sure_way.next_move(playing.notebook(seat)) else panic("it's this seat's turn")
  playing.play(seat, move, :stand_in)
}

pub fn write(edit playing: Game, seat: Int) {
  playing.write(seat, answer(playing.notebook(seat)), :stand_in)
}

// How many of the notebook's lines for a position this note fits, of those in which a string moved
// or of those in which none did.
pub spec fn lines_fitted(book: Notebook, position: Int, plucked: Note, has_moved: Bool) -> Int {
  book.entries.count(entry => {
    entry.position == position
      and (entry.stirring != note.stillness) == has_moved
      and entry.fits(plucked)
  })
}

pub spec fn is_likeliest(book: Notebook, position: Int, chosen: Note) -> Bool {
  every other: Note {
    moved = lines_fitted(book, position, chosen, true) - lines_fitted(book, position, other, true)
    still = lines_fitted(book, position, chosen, false) - lines_fitted(book, position, other, false)
    moved > 0 or moved == 0 and (still > 0 or still == 0 and Int(chosen) <= Int(other))
  }
}

pub fn answer(book: Notebook) -> List<Note> uses nothing {
  claim result.size == book.form.melody_size()
  claim every position, written in result {
    if book.dealt_note(position) is some(dealt) {
      written == dealt
    } else {
      is_likeliest(book, position, written)
    }
  }

  List.filled_by(book.form.melody_size(), at => book.dealt_note(at) else likeliest_note(book, at))
}

// Stillness only breaks a tie, since the friend may have been retuning. Of notes that still tie,
// `max_by` takes the first, which is the lowest.
fn likeliest_note(book: Notebook, position: Int) -> Note {
  claim is_likeliest(book, position, result)

  Note.all.max_by(plucked => {
    (
      count_fits(book, position, plucked, has_moved: true),
      count_fits(book, position, plucked, has_moved: false),
    )
  }) else panic("there are twelve notes")
}

fn count_fits(book: Notebook, position: Int, plucked: Note, has_moved: Bool) -> Int {
  claim result == lines_fitted(book, position, plucked, has_moved)

  book.entries.count(entry => {
    entry.position == position
      and entry.fits(plucked)
      and (entry.stirring != note.stillness) == has_moved
  })
}
