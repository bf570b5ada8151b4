// Tells a player how their room has changed. All that they're sent about it comes from a Sight, so
// a slow reader needs no queue: they're told the difference whenever they catch up.
import ./guide
import ./notebook { Notebook }
import ./room { Sight }
import ./sunrise
import ./voice

// What a player is told as they sit down.
pub fn arrival(code: Str, sight: Sight) -> List<Text> {
  var lines: List<Text> = ["You are {own_name(sight)}, in room {code}."]
  lines.push("If you're cut off, come back with: rejoin {code} {sight.key}")
  if sight.chosen_seed is some(seed) { lines.push("This deal is from seed {seed}, by request.") }
  if sight.notebook is none { lines.push("Friends come in by typing: join {code}") }
  if sight.form is :practice { lines.extend(["", guide.practice_advice]) }
  lines + status(sight)
}

// The player's whole notebook, and who or what everyone is waiting for.
pub fn status(sight: Sight) -> List<Text> {
  if sight.ending is some(ending) { return ["", sunrise.page(ending, sight.final_names)] }
  away = absent_seats(sight)
  book = sight.notebook else return absences(sight, away) + waiting_for_friends(sight)
  whole_notebook(sight, book, away)
}

// `away` has the seats that the player is to be told are kept, or have a stand-in.
fn whole_notebook(sight: Sight, book: Notebook, away: [Int]) -> List<Text> {
  [""]
    + voice.all_lines(book, own_name(sight))
    + absences(sight, away)
    + friends_who_wrote(sight)
    + reminder(sight, book)
    + [voice.prompt(book)]
}

// A player's own name isn't news, since only they can change it, and the reply has told them.
fn has_news(before: Sight, now: Sight) -> Bool {
  now.presences != before.presences
    or now.has_written != before.has_written
    or now.notebook != before.notebook
    or now.ending != before.ending
}

pub fn between(before: Sight, now: Sight) -> List<Text> {
  if not has_news(before, now) { return [] }
  var lines = comings_and_goings(before, now)
  if now.ending is not none { return lines + status(now) }
  book = now.notebook else return lines + waiting_for_friends(now)
  earlier = before.notebook else {
    // The game has just begun. `lines` has told of each seat that changed, such as one that got a
    // stand-in, so the notebook doesn't tell of it again.
    still_away = absent_seats(now).filter(seat => now.presences[seat] == before.presences[seat])
    return lines + whole_notebook(now, book, still_away)
  }

  lines.append(voice.lines_since(book, earlier.minute()))
  for seat, has_written in now.has_written {
    if has_written == before.has_written[seat] { continue }
    lines.push(
      if seat == now.seat {
        "Until everyone has written, you can write again."
      } else {
        written_line(now, seat)
      }
    )
  }

  lines.append(reminder(now, book))
  if book.minute() > earlier.minute() and (book.is_my_turn() or book.is_sunrise()) {
    lines.push(voice.prompt(book))
  }

  lines
}

// The player's entries about one position of the melody.
pub fn about(sight: Sight, position: Int) -> List<Text> {
  book = sight.notebook else return waiting_for_friends(sight)
  size = sight.form.melody_size()
  if position < size { voice.lines_about(book, position) } else { ["The melody has {size} notes."] }
}

fn own_name(sight: Sight) -> Text { sight.name else voice.name(sight.form, sight.seat) }

fn waiting_for_friends(sight: Sight) -> List<Text> {
  missing = sight.presences.count(presence => presence is not :here)
  [guide.stand_in_reminder, "Waiting for {missing.with_noun("more friend", "more friends")}."]
}

// This is empty unless the game is waiting for the move or the answer of a friend who's away.
fn reminder(sight: Sight, book: Notebook) -> List<Text> {
  for seat, presence in sight.presences {
    is_awaited = if book.is_sunrise() {
      not sight.has_written[seat]
    } else {
      sight.form.owner(book.position()) == seat
    }

    if is_awaited and presence is :kept { return [guide.stand_in_reminder] }
  }

  []
}

fn whereabouts(sight: Sight, seat: Int) -> Text {
  name = voice.name(sight.form, seat)
  match sight.presences[seat] {
    :here => "{name} is here."
    :kept => "{name} has stepped out, and their seat is kept."
    :free => "{name} has stepped out."
    :stand_in => "A stand-in is playing for {name}."
  }
}

fn absent_seats(sight: Sight) -> List<Int> {
  var seats = List<Int>()
  for seat, presence in sight.presences {
    if presence is :kept | :stand_in { seats.push(seat) }
  }

  seats
}

fn absences(sight: Sight, away: [Int]) -> List<Text> { away.map(seat => whereabouts(sight, seat)) }

fn written_line(sight: Sight, seat: Int) -> Text {
  "{voice.name(sight.form, seat)} has written it down."
}

fn friends_who_wrote(sight: Sight) -> List<Text> {
  var lines = List<Text>()
  for seat, has_written in sight.has_written {
    if has_written and seat != sight.seat { lines.push(written_line(sight, seat)) }
  }

  lines
}

// Once the game is over only a stand-in is news, since its answer may be what ended it.
fn comings_and_goings(before: Sight, now: Sight) -> List<Text> {
  var lines = List<Text>()
  for seat, presence in now.presences {
    if now.ending is not none and presence is not :stand_in { continue }
    if presence != before.presences[seat] { lines.push(whereabouts(now, seat)) }
  }

  lines
}
