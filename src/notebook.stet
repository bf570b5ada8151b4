// All that one player knows. Until the notebooks are opened, it's all that they're shown of a game.
import ./deal { Deal, Form }
import ./note { Note, Stirring, Tuning }

pub type StringIndex = Int where 0 <= it < 3

pub type Move = pluck(Note) | retune(string: StringIndex, to: Note)

// Who makes a seat's move, or writes its answer.
pub type Hand = player | stand_in

// What the notebook's owner did in one minute. `answers` counts the friends' strings that moved.
pub type Act = listened | plucked(note: Note, answers: u8) | retuned(string: StringIndex, to: Note)

// One minute. `position` is the place in the melody whose minute it was, and `tuning` is how the
// owner's strings were tuned as it ended. Entries are most of a room's memory, so keep them small.
pub data Entry {
  position: u8,
  tuning: Tuning,
  stirring: Stirring,
  act: Act,
  is_by_stand_in: Bool = false,  // A stand-in made the owner's move for them.
}

pub data Notebook {
  form: Form,
  seat: Int,
  phrase: List<Note>,
  tuning: Tuning,
  entries: List<Entry> = [],  // one for each minute that has passed
  answer: List<Note>? = none,
  is_answer_by_stand_in: Bool = false,
}

pub fn Notebook.minute(self) -> Int { @entries.size }

pub fn Notebook.is_sunrise(self) -> Bool {
  claim result == (@entries.size >= if @form is :practice { 30 } else { 60 })

  @minute() >= @form.minutes()
}

// Returns the place in the melody that the present minute belongs to.
pub fn Notebook.position(self) -> Int { @minute() % @form.melody_size() }

// The melody goes round five times, a note to a minute, and the minutes of a player's phrase are
// their turns. This is worked out from the form's columns alone, so that it can judge the helpers.
pub spec fn is_turn_of(form: Form, seat: Int, minute: Int) -> Bool {
  size = form.players * form.phrase_size
  minute < 5 * size and seat * form.phrase_size <= minute % size < (seat + 1) * form.phrase_size
}

pub fn Notebook.is_my_turn(self) -> Bool {
  claim result == is_turn_of(@form, @seat, @entries.size)

  not @is_sunrise() and @form.owner(@position()) == @seat
}

pub spec fn Notebook.knows_phrase_of(self, deal: Deal) -> Bool {
  start = @seat * @form.phrase_size
  @phrase.size == @form.phrase_size
    and every at in 0..@phrase.size { deal.melody.get(start + at) == @phrase[at] }
}

// Returns the note at this position of the melody, if it's in the player's own phrase.
pub fn Notebook.dealt_note(self, position: Int) -> Note? {
  @phrase.get(position - @seat * @form.phrase_size)
}

// Returns whether this note would have moved the strings as the entry says.
pub fn Entry.fits(self, plucked: Note) -> Bool { note.stir(@tuning, plucked) == @stirring }

pub fn Entry.fitting_notes(self) -> List<Note> {
  claim every plucked: Note { result.has(plucked) == @fits(plucked) }
  claim every at in 1..result.size { result[at] != result[0] }

  Note.all.filter(plucked => @fits(plucked))
}

// Returns the note that was plucked, if the entry leaves no doubt.
pub fn Entry.certain_note(self) -> Note? {
  claim if result is some(certain) {
    every other: Note { @fits(other) == (other == certain) }
  }

  claim if @stirring == note.stillness { result is none }
  claim if result is none and @stirring != note.stillness {
    every plucked: Note {
      if @fits(plucked) {
        any other in Note.all { other != plucked and @fits(other) }
      }
    }
  }

  if @stirring == note.stillness { return none }  // The friend may have been retuning.
  fitting = @fitting_notes()
  if fitting.size == 1 { fitting[0] } else { none }
}

// Returns the notes that fit all that was heard of this position by the end of `minute`, supposing
// that the same note was plucked each time.
pub fn Notebook.suspects(self, minute: Int) -> List<Note> {
  position = @entries[minute].position
  heard = @entries[..minute + 1].filter(entry => entry.position == position)
  Note.all.filter(plucked => heard.all(entry => entry.fits(plucked)))
}
