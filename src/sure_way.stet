// A way to play that solves every deal, if everyone follows it. It reads only the player's
// notebook.
//
// Three strings tuned to every other note of the circle of fifths tell seven notes apart. So one
// tuning names the natural notes, and another names the flats and the sharp.
import ./deal { Deal }
import ./game
import ./note { Note, Tuning }
import ./notebook { Move, Notebook }

pub const natural_tuning: Tuning = [:sa, :re, :ga]
pub const flat_tuning: Tuning = [:komal_re, :komal_ga, :ma]

// Tunes during the first and third passes of the melody, and otherwise plays the minute's note.
pub fn next_move(book: Notebook) -> Move {
  require book.is_my_turn()

  wanted = if book.minute() < 2 * book.form.melody_size() { natural_tuning } else { flat_tuning }
  for string in 0..3 {
    if book.tuning[string] != wanted[string] { return :retune(string, wanted[string]) }
  }

  :pluck(book.dealt_note(book.position()) else panic("a player's turns are their phrase's minutes"))
}

// Returns the whole melody, or none if the notebook leaves a note in doubt.
pub fn answer(book: Notebook) -> List<Note>? {
  var melody = List<Note>()
  for position in 0..book.form.melody_size() { melody.push(try book.recall(position)) }
  melody
}

// Plays a whole game in which everyone follows the sure way.
pub fn solves(deal: Deal) -> Bool {
  var playing = game.new(deal)
  for minute in 0..deal.form.minutes() {
    seat = deal.form.owner(minute % deal.form.melody_size())
    playing.play(seat, next_move(playing.notebook(seat)))
  }

  for seat in 0..deal.form.players {
    playing.write(seat, answer(playing.notebook(seat)) else return false)
  }

  playing.ending()?.is_won == true
}
