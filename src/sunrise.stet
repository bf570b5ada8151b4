// The last page: everyone's notebooks side by side, their answers, and the melody.
import unicode
import ./deal { Form }
import ./game { Ending }
import ./note { Note, Tremble }
import ./notebook { Entry }
import ./room { Name }
import ./voice

// What the page calls the player in this seat. A given name that someone else also goes by is
// followed by the seat's, which is how friends have known its player all game.
fn signature(form: Form, given: [Name?], seat: Int) -> Text {
  name = given[seat] else return voice.name(form, seat)
  for other, theirs in given {
    if other != seat and name.equals_no_case_ascii(theirs else voice.name(form, other)) {
      return "{name} ({voice.name(form, seat)})"
    }
  }

  name
}

// No two players go by the same name on the page, whatever its capitals.
pub proof fn signatures_differ(form: Form, given: [Name?], a: Int, b: Int) {
  require given.size == form.players and 0 <= a < b < form.players
  claim not signature(form, given, a).equals_no_case_ascii(signature(form, given, b))
}

table mark(tremble: Tremble) -> Str {
  :shivering => "!"
  :barely    => "~"
  :still     => ""
}

fn cell(entry: Entry) -> Text {
  match entry.act {
    :listened => [0, 1, 2].map(at => "{entry.tuning[at].label}{mark(entry.stirring[at])}").join(" ")
    :plucked(plucked, answers) => "PLUCK {plucked.label} ({answers})"
    :retuned(string, to) => "RETUNE {string + 1} {to.label}"
  }
}

fn notebooks_table(ending: Ending, names: [Text]) -> Text {
  form = ending.deal.form
  var rows = List<List<Text>>()
  for minute in 0..form.minutes() {
    if minute % form.melody_size() == 0 {
      rows.push([])
      rows.push([""] + names)
    }

    rows.push(
      [voice.clock(form, minute)] + ending.notebooks.map(book => cell(book.entries[minute]))
    )
  }

  unicode.format_table(rows, [])
}

fn answers_table(ending: Ending, names: [Text]) -> Text {
  melody = ending.deal.melody
  var rows: List<List<Text>> = [["The melody"] + melody.map(truth => "{truth.label}")]
  for book in ending.notebooks {
    answer = book.answer else panic("a game ends only when everyone has written")
    cells = List.filled_by(melody.size, at => marked(answer[at], melody[at]))
    name = names[book.seat]
    heading = if book.is_answer_by_stand_in { "{name}'s stand-in wrote" } else { "{name} wrote" }
    rows.push([heading] + cells)
  }

  unicode.format_table(rows, [])
}

fn marked(written: Note, truth: Note) -> Text {
  if written == truth { written.label } else { "({written.label})" }
}

// A line for each seat in which stand-ins took any turns.
fn stand_in_credits(ending: Ending, names: [Text]) -> Text {
  var lines = ""
  for book in ending.notebooks {
    turns = book.entries.count(entry => entry.is_by_stand_in)
    if turns > 0 {
      lines.add("A stand-in played {turns} of {names[book.seat]}'s turns.\n")
    }
  }

  lines
}

fn verdict(ending: Ending) -> Text {
  if ending.is_won {
    "Every notebook has it, and nobody heard a note. You all win."
  } else {
    "The notes in brackets went astray, so the melody slips away from you all."
  }
}

// `given` has the name, if any, that each seat's player gave.
pub fn page(ending: Ending, given: [Name?]) -> Text {
  names = List.filled_by(given.size, seat => signature(ending.deal.form, given, seat))
  """
    The sun is up, and the notebooks lie open side by side.
    A string marked ! shivered, and one marked ~ barely moved.
    After a pluck is the number of friends' strings that answered.
    {notebooks_table(ending, names)}
    {answers_table(ending, names)}
    {stand_in_credits(ending, names)}{verdict(ending)}
    It was in raga {ending.deal.raga.title}, from seed {ending.deal.seed}.
    """
}
