// The pages that are the same for every player, and what they're told about a line that's refused.
import ./command { Mistake, Page }
import ./game
import ./note { Note }
import ./room
import ./sure_way

pub const welcome = """
  NOTES ON UNTOUCHED STRINGS
  It is an hour before sunrise, and there is a melody that nobody can hear.
  Type rules to learn the game, practice to try it, or help for the commands.
  """

pub fn page(page: Page) -> Text {
  match page {
    :help => help
    :rules => rules
    :hint => hint()
    :notes => notes()
  }
}

const help = """
  Finding a game
    practice [SEED]      play a short round with a teacher
    host PLAYERS [SEED]  open a room for 2, 3 or 4
    join CODE            come into a friend's room
    rejoin CODE KEY      take your seat again, if you were cut off or left mid-game
    leave                step out of the room
  On your turn
    pluck                (or p) pluck the note whose minute it is
    pluck NOTE           pluck any note, as in: pluck Ga-
    retune STRING NOTE   (or r) retune string 1, 2 or 3, as in: retune 2 Pa
  At sunrise
    write NOTE NOTE ...  write down the whole melody
  At any time
    notebook [NUMBER]    (or n) reread it all, or what it says of one note
    standin              have a stand-in play for each friend who isn't there
    name NAME            go by your own name, one word of 1 to 12 letters, A to Z.
                         You can change it until the game is over. Friends see it
                         only on the last page, with your seat's name if it's shared
    rules                how the game goes
    notes                the twelve notes, and which are a fifth apart
    hint                 a way that always works (it spoils the search)
    quit                 hang up
  """

const rules = """
  Each of you knows one phrase of a melody, and by sunrise you all need all of it.

  The melody goes round five times, a note to a minute, and the minutes of your
  phrase are your turns. On a turn you secretly pluck a note, or retune one of
  your three strings. The custom is to pluck the note whose minute it is.

  Nobody hears a pluck, but your notebook records what your strings did. A string
  shivers at its own note, barely moves at one a fifth away (type notes), and is
  otherwise still. If all three are still, your friend may have been retuning.
  Each line ends with the note whose minute it was, and how you were tuned.
  When you pluck, you learn how many of your friends' strings answered. If none
  did, be patient, and play it again next time round. Retune with care, since
  each retuning is a note that your friends don't get.

  At sunrise everyone writes the melody down. You win together or not at all.

  If a friend isn't there, before or during the game, anyone can type standin.
  It costs no turn, and puts a stand-in in every seat with nobody connected. A
  stand-in knows only its seat's notebook, follows the hint, and writes its best
  guess at sunrise, which counts like anyone's. A seat that was free is its own
  to the end. Otherwise rejoin sends it away, and what it did stays done, though
  you can write again until everyone has written.
  """

fn hint() -> Text {
  """
    Strings tuned to every other note of the ring tell seven notes apart.
    So if all of you do this, you can't miss:
      The first time round, tune to {note.labels(sure_way.natural_tuning)}.
      The third time round, tune to {note.labels(sure_way.flat_tuning)}.
      On all your other turns, pluck the note whose minute it is.
    The order of the strings doesn't matter, so keep any that's already right.
    Each note then gets a line in your notebook that no other note would fit.
    """
}

fn notes() -> Text {
  """
    The twelve notes, from low to high (- is flat and + is sharp):
      {note.labels(Note.all)}
    The same notes in a ring, each a fifth from its two neighbors:
      {note.labels(note.circle_of_fifths)} (and round to Ma)
    A string shivers at its own note, barely moves at a neighbor in the ring,
    and is still at the other nine.
    """
}

pub const practice_advice = """
  Your teacher plucks her three notes every time round, and never retunes.
  Spend some turns retuning, to settle what she's playing (retune 1 Pa), and
  some plucking, so that she hears each of yours at least once (pluck).
  For each of your notes, she goes by what she hears most.
  """

pub const stand_in_reminder = "To have a stand-in play for whoever is missing, type: standin"
pub const after_game = "\nYou're back at the door. Host or join another game, or quit."
pub const not_in_a_room = "You aren't in a room. Type practice, host or join."
pub const already_in_a_room = "You're already in a room. Type leave to step out."

pub table mistake(mistake: Mistake) -> Str {
  :unknown_command => "That isn't a command, and nobody else can hear it. Type help for the list."
  :too_long        => "That line is too long to be a command."
  :bad_host        => "Say how many will play, from 2 to 4, as in: host 3"
  :bad_seed        => "A seed is a whole number from 0 to 9223372036854775807."
  :bad_join        => "Give the code that your host was shown, as in: join tavolikemusarido"
  :bad_rejoin      => "Give the code and the key that you were shown as you sat down."
  :bad_note        => "The notes are Sa Re- Re Ga- Ga Ma Ma+ Pa Dha- Dha Ni- Ni."
  :bad_pluck       => "Pluck one note at a time, as in: pluck Ga-"
  :bad_retune      => "Give a string from 1 to 3 and then a note, as in: retune 2 Pa"
  :bad_position    => "Give the number of one of the melody's notes, as in: notebook 7"
  :bad_name        => "A name is one word of 1 to 12 letters, as in: name Priya"
}

pub table room_refusal(refusal: room.Refusal) -> Text {
  :no_such_room         => "No room has that code."
  :already_begun        => "That room's game has begun."
  :wrong_key            => "That key fits no seat in the room."
  :join_instead(code)   => "That key fits no seat in the room. You can still come in with: join {code}"
  :not_seated           => "Your seat has moved to the connection that rejoined with your key."
  :not_begun            => "The game hasn't begun. There are friends still to come."
  :no_seat_for_stand_in => "There's no seat for a stand-in."
}

pub table game_refusal(refusal: game.Refusal) -> Str {
  :not_your_turn  => "It isn't your turn. Watch your strings."
  :after_sunrise  => "The sun is up, and the strings are put away. Write the melody down."
  :before_sunrise => "Wait for sunrise before you write."
  :wrong_length   => "Write the whole melody, with one note for each place, your own included."
  :already_opened => "The notebooks have been opened."
}
