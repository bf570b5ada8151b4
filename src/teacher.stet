// The practice round's other player. Like anyone else, she knows only what's in her notebook.
import ./deal { Deal, Seed }
import ./game { Game }
import ./note { Note }
import ./notebook { Notebook }
import ./sure_way

pub const seat = 0

// A practice melody has only natural notes, and she's already tuned to tell them apart. So she
// never has to retune, and stillness is always evidence for her pupil.
pub fn new_deal(seed: Seed) -> Deal {
  var dealt = deal.new(:practice, seed)
  dealt.tunings[seat] = sure_way.natural_tuning
  dealt
}

// All that her turns may do to a game. No line of either notebook is changed, and her pupil only
// listens, so their strings and their answer stay as they were.
pub spec fn has_left_pupil_alone(before: Game, after: Game) -> Bool {
  after.dealt() == before.dealt() and every at in 0..before.form().players {
    (earlier, book) = (before.notebook(at), after.notebook(at))
    earlier.entries.size <= book.entries.size
      and book.entries[..earlier.entries.size] == earlier.entries
      and if at != seat {
        book == Notebook { ..earlier, entries: book.entries }
          and every minute in earlier.entries.size..book.entries.size {
            book.entries[minute].act is :listened
          }
      }
  }
}

// Does all that she can until it's her pupil's move.
pub fn take_turns(edit playing: Game) {
  claim has_left_pupil_alone(old playing, playing)

  while playing.notebook(seat).is_my_turn() {
    invariant has_left_pupil_alone(old playing, playing)

    playing.pluck_due_note(seat)
  }

  book = playing.notebook(seat)
  if book.is_sunrise() and book.answer is none { playing.write(seat, best_guess(book)) }
}

fn best_guess(book: Notebook) -> List<Note> {
  List.filled_by(book.form.melody_size(), position => {
    entries = book.entries.filter(entry => entry.position == position)
    book.dealt_note(position) else most_heard(entries.filter_map(entry => entry.certain_note()))
  })
}

// Of notes that tie, `max_by` takes the first, which here is the one that she heard last. Everyone
// has to write something, so where she heard nothing she guesses Sa.
fn most_heard(heard: [Note]) -> Note {
  heard.reversed().max_by(candidate => heard.count(each => each == candidate)) else :sa
}
