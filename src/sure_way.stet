// A way to play that solves every deal, if everyone follows it. It reads only the player's
// notebook.
//
// Three strings tuned to every other note of the circle of fifths tell seven notes apart. So one
// tuning names the natural notes, and another names the flats and the sharp.
import ./note { Note, Tuning }
import ./notebook { Move, Notebook }

pub const natural_tuning: Tuning = [:sa, :re, :ga]
pub const flat_tuning: Tuning = [:komal_re, :komal_ga, :ma]

// Tunes during the first and third passes of the melody, and otherwise plays the minute's note.
// Returns none in a friend's minute.
pub fn next_move(book: Notebook) -> Move? {
  due = try book.dealt_note(book.position())
  wanted = if book.minute() < 2 * book.form.melody_size() { natural_tuning } else { flat_tuning }
  for string in 0..3 {
    if book.tuning[string] != wanted[string] { return :retune(string, wanted[string]) }
  }

  :pluck(due)
}

// Returns the whole melody, or none if the notebook leaves a note in doubt.
pub fn answer(book: Notebook) -> List<Note>? {
  claim (result is none)
    == any position in 0..book.form.melody_size() { book.recall(position) is none }
  claim if result is some(melody) {
    melody.size == book.form.melody_size()
      and every position, recalled in melody { book.recall(position) == recalled }
  }

  var melody = List<Note>()
  for position in 0..book.form.melody_size() { melody.push(try book.recall(position)) }
  melody
}
