// Puts one player's notebook into words.
import ./deal { Form }
import ./note { Stirring, Tremble }
import ./notebook { Notebook }

const names: List<Text> = ["Asha", "Bilal", "Chitra", "Dev"]
const practice_names: List<Text> = ["Teacher", "Pupil"]
const ordinals: List<Text> = ["first", "second", "third"]

// One for each pass of the melody.
const skies: List<Text> = [
  "The stars are still out.",
  "A crow tries one note, and thinks better of it.",
  "The east has gone the grey of a slate.",
  "Someone down the lane is lighting a stove.",
  "The rooftops have edges now. Last time round.",
]

// A seat's name. Friends know a player only by this until the last page, since a name that the
// player gave could carry a message.
pub fn name(form: Form, seat: Int) -> Text {
  if form is :practice { practice_names[seat] } else { names[seat] }
}

// The sun always rises at 6.00.
pub fn clock(form: Form, minute: Int) -> Text {
  since_midnight = 6 * 60 - form.minutes() + minute
  "{since_midnight / 60}.{(since_midnight % 60).zero_pad(2)}"
}

// Returns "a", "a and b" or "a, b and c".
pub fn listed(words: [Text], conjunction: Str = "and") -> Text {
  if words.size < 2 { return words.join("") }
  "{words[..words.size - 1].join(", ")} {conjunction} {words[words.size - 1]}"
}

// The strings that moved most come first.
fn describe(stirring: Stirring) -> Text {
  var clauses = List<Text>()
  for tremble in Tremble.all {
    strings = [0, 1, 2].filter(at => stirring[at] == tremble).map(at => ordinals[at])
    if strings.is_empty() { continue }
    if strings.size == 3 { return "all three strings {tremble.name}" }
    noun = if not clauses.is_empty() {
      ""
    } else if strings.size == 1 {
      " string"
    } else {
      " strings"
    }

    clauses.push("{listed(strings)}{noun} {tremble.name}")
  }

  clauses.join(", ")
}

pub fn entry_lines(book: Notebook, minute: Int) -> List<Text> {
  entry = book.entries[minute]
  what = match entry.act {
    :retuned(string, to) => "I retuned the {ordinals[string]} string to {to.label}"
    :listened | :plucked(_, _) => describe(entry.stirring)
  }

  sentence = "{clock(book.form, minute)}, {what}."
  line = "{sentence.pad_end(57)} [note {entry.position + 1}; {note.labels(entry.tuning)}]"
  if book.form is :practice and entry.act is :listened {
    return [line, "      {reasoning(book, minute)}"]
  }

  :plucked(plucked, answers) = entry.act else return [line]
  count = if answers == 0 { "no strings" } else { Int(answers).with_noun("string", "strings") }
  [line, "      I plucked {plucked.label}, and far away {count} answered."]
}

// In practice, the notebook does its owner's thinking aloud.
fn reasoning(book: Notebook, minute: Int) -> Text {
  suspects = book.suspects(minute).map(suspect => "{suspect.label}")
  if suspects.size == 1 {
    "So it must be {suspects[0]}."
  } else {
    "So it's {listed(suspects, "or")}."
  }
}

// What's written above the minute in which a pass or a phrase begins.
fn heading_lines(book: Notebook, minute: Int) -> List<Text> {
  form = book.form
  position = minute % form.melody_size()
  if minute == form.minutes() or position % form.phrase_size != 0 { return [] }
  owner = form.owner(position)
  whose = if owner == book.seat { "My" } else { "{name(form, owner)}'s" }
  heading = "-- {whose} minutes: notes {position + 1} to {position + form.phrase_size} --"
  if position == 0 { ["", skies[minute / form.melody_size()], heading] } else { [heading] }
}

// What the notebook has gained since this many minutes had passed.
pub fn lines_since(book: Notebook, since: Int) -> List<Text> {
  var lines = List<Text>()
  for minute in since..book.minute() {
    lines.append(entry_lines(book, minute))
    lines.append(heading_lines(book, minute + 1))
  }

  lines
}

// The whole notebook, from its first page.
pub fn all_lines(book: Notebook, owner: Str) -> List<Text> {
  opening: List<Text> = [
    "{owner}'s notebook. Of the melody's {book.form.melody_size()} notes, I know these:",
    "  {known_notes(book)}",
  ]

  opening + heading_lines(book, 0) + lines_since(book, 0)
}

// Every entry for one position of the melody.
pub fn lines_about(book: Notebook, position: Int) -> List<Text> {
  var lines = List<Text>()
  for minute, entry in book.entries {
    if entry.position == position { lines.append(entry_lines(book, minute)) }
  }

  if lines.is_empty() { ["Nothing about note {position + 1} yet."] } else { lines }
}

fn known_notes(book: Notebook) -> Text {
  List.filled_by(book.form.melody_size(), at => "{book.dealt_note(at)?.label else "?"}").join(" ")
}

// What the player is to do now, or whose turn it is.
pub fn prompt(book: Notebook) -> Text {
  if book.answer is some(answer) {
    writer = if book.is_answer_by_stand_in { "Your stand-in" } else { "You" }
    return "{writer} wrote {note.labels(answer)}.\nYou can write again until everyone has written."
  }

  if book.is_sunrise() {
    return "6.00, sunrise. Write down the whole melody, filling in the gaps:\n  write {known_notes(book)}"
  }

  time = clock(book.form, book.minute())
  strings = "Your strings are {note.labels(book.tuning)}."
  if book.dealt_note(book.position()) is some(due) {
    "> {time}, your turn. Note {book.position() + 1} is {due.label}. {strings} Pluck or retune?"
  } else {
    "It's {time}, and {name(book.form, book.form.owner(book.position()))}'s turn. {strings}"
  }
}
