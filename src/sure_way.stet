// A way to play that solves every deal, if everyone follows it. It reads only the player's
// notebook.
//
// Three strings tuned to every other note of the circle of fifths tell seven notes apart. So one
// tuning names the natural notes, and another names the flats and the sharp. It doesn't matter
// which string has which note.
import ./note { Tuning }
import ./notebook { Move, Notebook, StringIndex }

pub const natural_tuning: Tuning = [:sa, :re, :ga]
pub const flat_tuning: Tuning = [:komal_re, :komal_ga, :ma]

// Tunes during the first and third passes of the melody, and otherwise plays the minute's note.
// Returns none in a friend's minute.
pub fn next_move(book: Notebook) -> Move? uses nothing {
  due = try book.dealt_note(book.position())
  wanted = match book.minute() / book.form.melody_size() {
    0 => natural_tuning
    2 => flat_tuning
    else => return :pluck(due)
  }

  missing = wanted.first_where(each => not book.tuning.has(each)) else return :pluck(due)
  :retune(spare_string(book.tuning, wanted), missing)
}

// Returns the first string that is unwanted, or repeats an earlier one. While a wanted note is
// missing, that's the third if it's neither of the others.
fn spare_string(tuning: Tuning, wanted: Tuning) -> StringIndex {
  if not wanted.has(tuning[0]) { return 0 }
  if not wanted.has(tuning[1]) or tuning[1] == tuning[0] { 1 } else { 2 }
}
