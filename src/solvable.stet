// The proof that every deal can be solved in time. The server never calls this module.
import ./deal { Deal }
import ./game { Game }
import ./note { Note }
import ./notebook { Entry, Move, Notebook }
import ./sure_way { flat_tuning, natural_tuning }

pub data Stuck {}

// Plays a whole game in which everyone follows the sure way, and returns whether they won.
pub fn solves(deal: Deal) -> Bool {
  claim succeeds and result
  claim never panics
  claim terminates

  var playing = game.new(deal)
  for minute in 0..deal.form.minutes() {
    // This is the heart of the proof: every notebook stays on course, minute by minute.
    invariant every seat in 0..deal.form.players {
      is_on_course(playing.notebook(seat), deal, minute)
    }

    take_turn(edit playing, deal, minute)
  }

  spec at_sunrise = playing
  for seat in 0..deal.form.players {
    invariant playing.dealt() == deal
    invariant every done in 0..seat { playing.notebook(done).answer == deal.melody }
    invariant every next in seat..deal.form.players {
      playing.notebook(next) == at_sunrise.notebook(next)
    }

    playing.write(seat, work_out(playing.notebook(seat), deal) else fail Stuck {})
  }

  playing.ending()?.is_won == true
}

fn take_turn(edit playing: Game, deal: Deal, minute: Int) {
  proved require playing.dealt() == deal and 0 <= minute < deal.form.minutes()
  proved require every seat in 0..deal.form.players {
    is_on_course(playing.notebook(seat), deal, minute)
  }

  claim succeeds and playing.dealt() == deal
  claim every seat in 0..deal.form.players {
    is_on_course(playing.notebook(seat), deal, minute + 1)
  }

  player = deal.form.owner(minute % deal.form.melody_size())
  spec before = playing
  move = sure_way.next_move(playing.notebook(player)) else fail Stuck {}
  proof move_is_sound(before.notebook(player), deal, minute, move)
  playing.play(player, move)
  prove every seat in 0..deal.form.players {
    is_on_course(playing.notebook(seat), deal, minute + 1)
  } by {
    stays_on_course(
      before.notebook(seat),
      playing.notebook(seat),
      deal,
      minute,
      move,
      seat == player,
    )
  }
}

fn work_out(book: Notebook, deal: Deal) -> List<Note>? {
  proved require is_on_course(book, deal, deal.form.minutes())
  claim result == deal.melody

  prove every position in 0..deal.melody.size {
    book.recall(position) == deal.melody[position]
  } by {
    recalls(book, deal, position)
  }

  sure_way.answer(book)
}

// What holds of each player's notebook after this many minutes of the sure way.
spec fn is_on_course(book: Notebook, deal: Deal, minute: Int) -> Bool {
  opaque
  book.form == deal.form
    and 0 <= book.seat < deal.form.players
    and book.minute() == minute
    and book.answer is none
    and book.knows_phrase_of(deal)
    and is_tuned_in_time(book, minute)
    and is_never_misled(book, deal)
    and has_heard(book, deal, minute)
}

// A player's first three turns of a tuning pass are enough for their three strings.
spec fn is_tuned_in_time(book: Notebook, minute: Int) -> Bool {
  start = book.seat * book.form.phrase_size
  halfway = 2 * book.form.melody_size()
  every string in 0..3 {
    (if start + string < minute <= halfway { book.tuning[string] == natural_tuning[string] })
      and (if halfway + start + string < minute { book.tuning[string] == flat_tuning[string] })
  }
}

spec fn is_never_misled(book: Notebook, deal: Deal) -> Bool {
  every entry in book.entries {
    entry.certain_note() is none or entry.certain_note() == deal.melody.get(entry.position)
  }
}

spec fn has_heard(book: Notebook, deal: Deal, minute: Int) -> Bool {
  every position, plucked in deal.melody {
    at = telling_minute(deal, position, plucked)
    if at < minute {
      book.entries.get(at) is some(entry)
        and entry.position == position
        and entry.certain_note() is not none
    }
  }
}

spec fn is_natural(plucked: Note) -> Bool { plucked is :sa | :re | :ga | :ma | :pa | :dha | :ni }

// The minute in which this note of the melody is plucked while everyone is tuned for it.
spec fn telling_minute(deal: Deal, position: Int, plucked: Note) -> Int {
  if is_natural(plucked) { position + deal.melody.size } else { position + 3 * deal.melody.size }
}

// A pluck is of the minute's note, and in the second and fourth passes every move is a pluck.
spec fn is_sound(move: Move, deal: Deal, minute: Int) -> Bool {
  size = deal.melody.size
  match move {
    :pluck(plucked) => deal.melody.get(minute % deal.form.melody_size()) == plucked
    :retune(_, _) => not (size <= minute < 2 * size or 3 * size <= minute)
  }
}

proof fn move_is_sound(book: Notebook, deal: Deal, minute: Int, move: Move) {
  require is_on_course(book, deal, minute)
    and book.is_my_turn()
    and move == sure_way.next_move(book)
  claim is_sound(move, deal, minute)
}

proof fn stays_on_course(
  before: Notebook,
  after: Notebook,
  deal: Deal,
  minute: Int,
  move: Move,
  is_own: Bool,
) {
  require 0 <= minute < deal.form.minutes()
  require is_on_course(before, deal, minute) and is_sound(move, deal, minute)
  require after.seat == before.seat and after.form == before.form
  require is_own == before.is_my_turn()
  require if is_own { move == sure_way.next_move(before) }
  require game.has_recorded(before, after, move, is_own)
  claim is_on_course(after, deal, minute + 1)

  entry = after.entries[minute]
  plucked = deal.melody[entry.position]
  prove after.knows_phrase_of(deal)
  prove if minute == telling_minute(deal, entry.position, plucked) {
    entry.certain_note() == plucked
  } by {
    tunings_settle_every_note(entry, plucked)
  }

  prove every position, other in deal.melody {
    if minute == telling_minute(deal, position, other) { position == entry.position }
  }
}

proof fn tunings_settle_every_note(entry: Entry, plucked: Note) {
  require entry.tuning == if is_natural(plucked) { natural_tuning } else { flat_tuning }
  require entry.fits(plucked)
  claim entry.certain_note() == plucked
}

proof fn recalls(book: Notebook, deal: Deal, position: Int) {
  require is_on_course(book, deal, deal.form.minutes()) and 0 <= position < deal.melody.size
  claim book.recall(position) == deal.melody[position]

  entry = book.entries[telling_minute(deal, position, deal.melody[position])]
  prove entry.position == position and entry.certain_note() is not none
}
