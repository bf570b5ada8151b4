// Tells a player how their room has changed. All that they're sent about it comes from a Sight, so
// a slow reader needs no queue: they're told the difference whenever they catch up.
import ./room { Sight }
import ./sunrise
import ./voice

// What a player is told as they sit down.
pub fn arrival(code: Str, sight: Sight) -> List<Text> {
  var lines: List<Text> = ["You are {voice.name(sight.form, sight.seat)}, in room {code}."]
  if sight.chosen_seed is some(seed) { lines.push("The host chose seed {seed}.") }
  if sight.notebook is none { lines.push("Friends come in by typing: join {code}") }
  lines + status(sight)
}

// The player's whole notebook, and who or what everyone is waiting for.
pub fn status(sight: Sight) -> List<Text> {
  if sight.ending is some(ending) { return ["", sunrise.page(ending)] }
  book = sight.notebook else return [waiting_for_friends(sight)]
  [""] + voice.all_lines(book) + [voice.prompt(book)]
}

pub fn between(before: Sight, now: Sight) -> List<Text> {
  if before == now { return [] }
  if now.ending is not none { return status(now) }
  var lines = comings_and_goings(before, now)
  (some(earlier), some(book)) = (before.notebook, now.notebook) else return lines + status(now)
  if book.minute() > earlier.minute() {
    lines.append(voice.lines_since(book, earlier.minute()))
    if book.is_my_turn() or book.is_sunrise() { lines.push(voice.prompt(book)) }
  }

  for seat, has_written in now.has_written {
    if has_written == before.has_written[seat] { continue }
    lines.push(
      if seat == now.seat {
        "Until everyone has written, you can write again."
      } else {
        "{voice.name(now.form, seat)} has written it down."
      }
    )
  }

  lines
}

// The player's entries about one position of the melody.
pub fn about(sight: Sight, position: Int) -> List<Text> {
  book = sight.notebook else return [waiting_for_friends(sight)]
  size = sight.form.melody_size()
  if position < size { voice.lines_about(book, position) } else { ["The melody has {size} notes."] }
}

fn waiting_for_friends(sight: Sight) -> Text {
  missing = sight.is_present.count(is_present => not is_present)
  "Waiting for {missing.with_noun("more friend", "more friends")}."
}

fn comings_and_goings(before: Sight, now: Sight) -> List<Text> {
  var lines = List<Text>()
  for seat, is_present in now.is_present {
    if is_present == before.is_present[seat] { continue }
    lines.push(
      "{voice.name(now.form, seat)} {if is_present { "is here" } else { "has stepped out" }}."
    )
  }

  lines
}
