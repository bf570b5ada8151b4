// Plays for friends who aren't there. A stand-in follows the sure way, and like anyone else it
// knows only what's in its seat's notebook.
import ./game { Game }
import ./note { Note }
import ./notebook { Entry, Notebook }
import ./sure_way

// Has the stand-ins do all that they can. `seats` says which seats have one.
pub fn take_turns(edit playing: Game, seats: [Bool]) {
  while not playing.notebook(0).is_sunrise() {
    seat = playing.form().owner(playing.notebook(0).position())
    if not seats[seat] { return }
    take_turn(edit playing, seat)
  }

  for seat, has_stand_in in seats {
    if has_stand_in and playing.notebook(seat).answer is none { write(edit playing, seat) }
  }
}

pub fn take_turn(edit playing: Game, seat: Int) {
  move = sure_way.next_move(playing.notebook(seat)) else panic("it's this seat's turn")
  playing.play(seat, move, :stand_in)
}

pub fn write(edit playing: Game, seat: Int) {
  playing.write(seat, answer(playing.notebook(seat)), :stand_in)
}

pub fn answer(book: Notebook) -> List<Note> {
  List.filled_by(book.form.melody_size(), at => book.dealt_note(at) else likeliest_note(book, at))
}

// Stillness only breaks a tie, since the friend may have been retuning. Of notes that still tie,
// `max_by` takes the first, which is the lowest.
fn likeliest_note(book: Notebook, position: Int) -> Note {
  lines = book.entries.filter(entry => entry.position == position)
  stirred = lines.filter(entry => entry.stirring != note.stillness)
  still = lines.filter(entry => entry.stirring == note.stillness)
  Note.all.max_by(plucked => (count_fits(stirred, plucked), count_fits(still, plucked)))
    else panic("there are twelve notes")
}

fn count_fits(lines: [Entry], plucked: Note) -> Int { lines.count(entry => entry.fits(plucked)) }
