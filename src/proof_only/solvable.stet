// The proof that every deal can be solved in time. The server never calls this module.
import ../deal { Deal }
import ../game { Game }
import ../note { Note, Tuning }
import ../notebook { Entry, Hand, Move, Notebook }
import ../stand_in
import ../sure_way { flat_tuning, natural_tuning }

pub data Stuck {}

// Who takes a turn. A player makes the move that they prefer if the hint allows it, and otherwise
// the one that a stand-in would.
pub type Turn = player(preferred: Move) | stand_in

// Plays a whole game in which everyone follows the hint, and returns whether they won. `turns` says
// who takes each minute, and `writers` who writes for each seat.
pub fn solves(deal: Deal, turns: [Turn; 60], writers: [Hand; 4]) -> Bool {
  claim succeeds and result
  claim never panics
  claim terminates

  var playing = game.new(deal)
  for minute in 0..deal.form.minutes() {
    // This is the heart of the proof: every notebook stays on course, minute by minute.
    invariant every seat in 0..deal.form.players {
      is_on_course(playing.notebook(seat), deal, minute)
    }

    take_turn(edit playing, deal, minute, turns[minute])
  }

  spec at_sunrise = playing
  for seat in 0..deal.form.players {
    invariant playing.dealt() == deal
    invariant every done in 0..seat { playing.notebook(done).answer == deal.melody }
    invariant every next in seat..deal.form.players {
      playing.notebook(next) == at_sunrise.notebook(next)
    }

    proof guesses_right(playing.notebook(seat), deal)
    match writers[seat] {
      :player => playing.write(seat, work_out(playing.notebook(seat), deal) else fail Stuck {})
      :stand_in => stand_in.write(edit playing, seat)
    }
  }

  playing.ending()?.is_won == true
}

fn count_missing(tuning: Tuning, wanted: Tuning) -> Int {
  wanted.count(each => not tuning.has(each))
}

// The hint lets a player tune in any way that's done by their last turn of the pass.
fn follows_hint(book: Notebook, move: Move) -> Bool {
  var tuning = copy book.tuning
  match move {
    :pluck(plucked) => if book.dealt_note(book.position()) != plucked { return false }
    :retune(string, to) => tuning[string] = to
  }

  turns_left = book.form.phrase_size - 1 - book.position() % book.form.phrase_size
  match book.minute() / book.form.melody_size() {
    0 => count_missing(tuning, natural_tuning) <= turns_left
    2 => count_missing(tuning, flat_tuning) <= turns_left
    else => move is :pluck(_)
  }
}

fn take_turn(edit playing: Game, deal: Deal, minute: Int, turn: Turn) {
  proved require playing.dealt() == deal and 0 <= minute < deal.form.minutes()
  proved require every seat in 0..deal.form.players {
    is_on_course(playing.notebook(seat), deal, minute)
  }

  claim succeeds and playing.dealt() == deal
  claim every seat in 0..deal.form.players {
    is_on_course(playing.notebook(seat), deal, minute + 1)
  }

  player = deal.form.owner(minute % deal.form.melody_size())
  spec before = playing
  sure = sure_way.next_move(playing.notebook(player)) else fail Stuck {}
  proof sure_way_follows_hint(before.notebook(player), deal, minute, sure)
  move = if turn is :player(preferred) and follows_hint(playing.notebook(player), preferred) {
    preferred
  } else {
    sure
  }

  proof move_is_sound(before.notebook(player), deal, minute, move)
  match turn {
    :player(_) => playing.play(player, move)
    :stand_in => stand_in.take_turn(edit playing, player)
  }

  prove every seat in 0..deal.form.players {
    is_on_course(playing.notebook(seat), deal, minute + 1)
  } by {
    stays_on_course(
      before.notebook(seat),
      playing.notebook(seat),
      deal,
      minute,
      move,
      seat == player,
    )
  }
}

// Returns the note at this position, supposing that a friend who plucked in its minute played it.
fn recall(book: Notebook, position: Int) -> Note? {
  if book.dealt_note(position) is some(dealt) { return dealt }
  telling = book.entries.last_where(
    entry => entry.position == position and entry.certain_note() is not none
  )
  (try telling).certain_note()
}

// Returns the melody as a careful player works it out, or none if their notebook leaves a note in
// doubt.
pub fn settled_answer(book: Notebook) -> List<Note>? {
  claim (result is none)
    == any position in 0..book.form.melody_size() { recall(book, position) is none }
  claim if result is some(melody) {
    melody.size == book.form.melody_size()
      and every position, recalled in melody { recall(book, position) == recalled }
  }

  var melody = List<Note>()
  for position in 0..book.form.melody_size() { melody.push(try recall(book, position)) }
  melody
}

fn work_out(book: Notebook, deal: Deal) -> List<Note>? {
  proved require is_on_course(book, deal, deal.form.minutes())
  claim result == deal.melody

  prove every position in 0..deal.melody.size {
    recall(book, position) == deal.melody[position]
  } by {
    recalls(book, deal, position)
  }

  settled_answer(book)
}

// What holds of each player's notebook after this many minutes of the sure way.
spec fn is_on_course(book: Notebook, deal: Deal, minute: Int) -> Bool {
  opaque
  book.form == deal.form
    and 0 <= book.seat < deal.form.players
    and book.minute() == minute
    and book.answer is none
    and book.knows_phrase_of(deal)
    and is_tuned_in_time(book, minute)
    and is_never_misled(book, deal)
    and has_heard(book, deal, minute)
}

// No more notes are missing than there are minutes until the player's last turn for tuning to them.
spec fn is_tuned_in_time(book: Notebook, minute: Int) -> Bool {
  end = (book.seat + 1) * book.form.phrase_size
  halfway = 2 * book.form.melody_size()
  (if minute <= halfway {
    count_missing(book.tuning, natural_tuning) <= max(end - minute, 0)
  }) and count_missing(book.tuning, flat_tuning) <= max(halfway + end - minute, 0)
}

spec fn is_never_misled(book: Notebook, deal: Deal) -> Bool {
  every entry in book.entries {
    entry.stirring == note.stillness
      or deal.melody.get(entry.position) is some(plucked) and entry.fits(plucked)
  }
}

spec fn has_heard(book: Notebook, deal: Deal, minute: Int) -> Bool {
  every position, plucked in deal.melody {
    at = telling_minute(deal, position, plucked)
    if at < minute {
      book.entries.get(at) is some(entry)
        and entry.position == position
        and entry.certain_note() is not none
    }
  }
}

spec fn is_natural(plucked: Note) -> Bool { plucked is :sa | :re | :ga | :ma | :pa | :dha | :ni }

// The minute in which this note of the melody is plucked while everyone is tuned for it.
spec fn telling_minute(deal: Deal, position: Int, plucked: Note) -> Int {
  if is_natural(plucked) { position + deal.melody.size } else { position + 3 * deal.melody.size }
}

// A pluck is of the minute's note, and in the second and fourth passes every move is a pluck.
spec fn is_sound(move: Move, deal: Deal, minute: Int) -> Bool {
  size = deal.melody.size
  match move {
    :pluck(plucked) => deal.melody.get(minute % deal.form.melody_size()) == plucked
    :retune(_, _) => not (size <= minute < 2 * size or 3 * size <= minute)
  }
}

proof fn sure_way_follows_hint(book: Notebook, deal: Deal, minute: Int, move: Move) {
  require is_on_course(book, deal, minute)
    and book.is_my_turn()
    and move == sure_way.next_move(book)
  claim follows_hint(book, move)
}

proof fn move_is_sound(book: Notebook, deal: Deal, minute: Int, move: Move) {
  require is_on_course(book, deal, minute) and book.is_my_turn() and follows_hint(book, move)
  claim is_sound(move, deal, minute)
}

proof fn stays_on_course(
  before: Notebook,
  after: Notebook,
  deal: Deal,
  minute: Int,
  move: Move,
  is_own: Bool,
) {
  require 0 <= minute < deal.form.minutes()
  require is_on_course(before, deal, minute) and is_sound(move, deal, minute)
  require after.seat == before.seat and after.form == before.form
  require is_own == before.is_my_turn()
  require if is_own { follows_hint(before, move) }
  require game.has_recorded(before, after, move, is_own)
  claim is_on_course(after, deal, minute + 1)

  entry = after.entries[minute]
  plucked = deal.melody[entry.position]
  prove after.knows_phrase_of(deal)
  prove if minute == telling_minute(deal, entry.position, plucked) {
    entry.certain_note() == plucked
  } by {
    tunings_settle_every_note(entry, plucked)
  }

  prove every position, other in deal.melody {
    if minute == telling_minute(deal, position, other) { position == entry.position }
  }
}

proof fn tunings_settle_every_note(entry: Entry, plucked: Note) {
  require count_missing(
    entry.tuning,
    if is_natural(plucked) { natural_tuning } else { flat_tuning },
  ) == 0
  require entry.fits(plucked)
  claim entry.certain_note() == plucked
}

proof fn recalls(book: Notebook, deal: Deal, position: Int) {
  require is_on_course(book, deal, deal.form.minutes()) and 0 <= position < deal.melody.size
  claim recall(book, position) == deal.melody[position]

  entry = book.entries[telling_minute(deal, position, deal.melody[position])]
  prove entry.position == position and entry.certain_note() is not none
}

// The true note fits every line in which a string moved, and one of those fits no other note.
proof fn guesses_right(book: Notebook, deal: Deal) {
  require is_on_course(book, deal, deal.form.minutes())
  claim stand_in.answer(book) == deal.melody
}
