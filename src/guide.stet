// The pages that are the same for every player, and what they're told about a line that's refused.
import ./command { Mistake, Page }
import ./note { Note }
import ./room

pub const welcome = """
  NOTES ON UNTOUCHED STRINGS
  It is an hour before sunrise, and there is a melody that nobody can hear.
  Type help for the commands.
  """

pub fn page(page: Page) -> Text {
  match page {
    :help => help
    :notes => notes()
  }
}

const help = """
  Finding a game
    host PLAYERS [SEED]  open a room for 2, 3 or 4
    join CODE            come into a friend's room
    leave                step out of the room
  At any time
    notes                the twelve notes, and which are a fifth apart
    quit                 hang up
  """

fn notes() -> Text {
  """
    The twelve notes, from low to high (- is flat and + is sharp):
      {note.labels(Note.all)}
    The same notes in a ring, each a fifth from its two neighbors:
      {note.labels(note.circle_of_fifths)} (and round to Ma)
    A string shivers at its own note, barely moves at a neighbor in the ring,
    and is still at the other nine.
    """
}

pub const not_in_a_room = "You aren't in a room. Host one, or join a friend's."
pub const already_in_a_room = "You're already in a room. Type leave to step out."

pub table mistake(mistake: Mistake) -> Str {
  :unknown_command => "That isn't a command, and nobody else can hear it. Type help for the list."
  :too_long        => "That line is too long to be a command."
  :bad_host        => "Say how many will play, from 2 to 4, as in: host 3"
  :bad_seed        => "A seed is a whole number from 0 to 9223372036854775807."
  :bad_join        => "Give the code that your host was shown, as in: join tavolikemu"
}

pub table room_refusal(refusal: room.Refusal) -> Str {
  :no_such_room => "No room has that code."
  :room_is_full => "That room's game has begun."
}
