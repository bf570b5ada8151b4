// The pages that are the same for every player, and what they're told about a line that's refused.
import ./command { Mistake }
import ./note { Note }

pub const welcome = """
  NOTES ON UNTOUCHED STRINGS
  It is an hour before sunrise, and there is a melody that nobody can hear.
  Type help for the commands.
  """

pub const help = """
  notes             the twelve notes, and which are a fifth apart
  help              this page
  quit              hang up
  """

pub fn notes() -> Text {
  """
    The twelve notes, from low to high (- is flat and + is sharp):
      {note.labels(Note.all)}
    The same notes in a ring, each a fifth from its two neighbors:
      {note.labels(note.circle_of_fifths)} (and round to Ma)
    A string shivers at its own note, barely moves at a neighbor in the ring,
    and is still at the other nine.
    """
}

pub fn mistake(mistake: Mistake) -> Text {
  match mistake {
    :unknown_command => "That isn't a command, and nobody else can hear it. Type help for the list."
  }
}
