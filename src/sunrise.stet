// The last page: everyone's notebooks side by side, their answers, and the melody.
import unicode
import ./deal { Form }
import ./game { Ending }
import ./note { Note, Tremble }
import ./notebook { Entry }
import ./room { Name }
import ./voice

const page_width = 80

// What the page calls a player. A given name that someone else also goes by is followed by the
// seat's, which is how friends have known its player all game.
type Signature { name: Text, seat_name: Text? = none }

fn Signature.bracketed_seat(self) -> Text? { @seat_name.map(seat_name => "({seat_name})") }

fn Signature.text(self) -> Text {
  if @bracketed_seat() is some(seat) { "{@name} {seat}" } else { @name }
}

fn signature(form: Form, given: [Name?], seat: Int) -> Signature {
  name = given[seat] else return Signature { name: voice.name(form, seat) }
  for other, theirs in given {
    if other != seat and name.equals_no_case_ascii(theirs else voice.name(form, other)) {
      return Signature { name, seat_name: voice.name(form, seat) }
    }
  }

  Signature { name }
}

// No two players go by the same name on the page, whatever its capitals.
pub proof fn signatures_differ(form: Form, given: [Name?], a: Int, b: Int) {
  require given.size == form.players and 0 <= a < b < form.players
  claim not signature(form, given, a).text().equals_no_case_ascii(signature(form, given, b).text())
}

table mark(tremble: Tremble) -> Str {
  :shivering => "!"
  :barely    => "~"
  :still     => ""
}

fn cell(entry: Entry) -> Text {
  match entry.act {
    :listened => [0, 1, 2].map(at => "{entry.tuning[at].label}{mark(entry.stirring[at])}").join(" ")
    :plucked(plucked, answers) => "PLUCK {plucked.label} ({answers})"
    :retuned(string, to) => "RETUNE {string + 1} {to.label}"
  }
}

fn fits(text: Str) -> Bool { text.lines().all(line => line.size <= page_width) }

// The clock and four of the widest cells just fit, so only headings can make this too wide. If they
// do, the seats' names go beneath the given ones.
fn fitted_notebooks(ending: Ending, signatures: [Signature]) -> Text {
  whole = notebooks_table(ending, [signatures.map(each => each.text())])
  if fits(whole) { return whole }
  notebooks_table(ending, [
    signatures.map(each => each.name),
    signatures.map(each => each.bracketed_seat() else ""),
  ])
}

fn notebooks_table(ending: Ending, heading_rows: [List<Text>]) -> Text {
  form = ending.deal.form
  var rows = List<List<Text>>()
  for minute in 0..form.minutes() {
    if minute % form.melody_size() == 0 {
      rows.push([])
      for headings in heading_rows { rows.push([""] + headings) }
    }

    rows.push(
      [voice.clock(form, minute)] + ending.notebooks.map(book => cell(book.entries[minute]))
    )
  }

  unicode.format_table(rows, [])
}

// Answers that are too wide are shown six notes at a time, or else four, which always fits.
fn fitted_answers(ending: Ending, names: [Text]) -> Text {
  whole = answers_table(ending, names, 0, ending.deal.melody.size)
  if fits(whole) { return whole }
  in_sixes = answers_in_parts(ending, names, 6)
  if fits(in_sixes) { in_sixes } else { answers_in_parts(ending, names, 4) }
}

fn answers_in_parts(ending: Ending, names: [Text], part_size: Int) -> Text {
  size = ending.deal.melody.size
  List
    .filled_by(size.ceil_div(part_size), part => {
      (start, end) = (part * part_size, min((part + 1) * part_size, size))
      "Notes {start + 1} to {end}\n{answers_table(ending, names, start, end)}"
    })
    .join("\n")
}

fn answers_table(ending: Ending, names: [Text], start: Int, end: Int) -> Text {
  melody = ending.deal.melody[start..end]
  var rows: List<List<Text>> = [["The melody"] + melody.map(truth => "{truth.label}")]
  for book in ending.notebooks {
    answer = book.answer else panic("a game ends only when everyone has written")
    cells = List.filled_by(melody.size, at => marked(answer[start + at], melody[at]))
    name = names[book.seat]
    heading = if book.is_answer_by_stand_in { "{name}'s stand-in wrote" } else { "{name} wrote" }
    rows.push([heading] + cells)
  }

  unicode.format_table(rows, [])
}

fn marked(written: Note, truth: Note) -> Text {
  if written == truth { written.label } else { "({written.label})" }
}

// A line for each seat in which stand-ins took any turns.
fn stand_in_credits(ending: Ending, names: [Text]) -> Text {
  var lines = ""
  for book in ending.notebooks {
    turns = book.entries.count(entry => entry.is_by_stand_in)
    if turns > 0 {
      lines.add("A stand-in played {turns} of {names[book.seat]}'s turns.\n")
    }
  }

  lines
}

fn verdict(ending: Ending) -> Text {
  if ending.is_won {
    "Every notebook has it, and nobody heard a note. You all win."
  } else {
    "The notes in brackets went astray, so the melody slips away from you all."
  }
}

// `given` has the name, if any, that each seat's player gave.
pub fn page(ending: Ending, given: [Name?]) -> Text {
  signatures = List.filled_by(given.size, seat => signature(ending.deal.form, given, seat))
  names = signatures.map(each => each.text())
  """
    The sun is up, and the notebooks lie open side by side.
    A string marked ! shivered, and one marked ~ barely moved.
    After a pluck is the number of friends' strings that answered.
    {fitted_notebooks(ending, signatures)}
    {fitted_answers(ending, names)}
    {stand_in_credits(ending, names)}{verdict(ending)}
    It was in raga {ending.deal.raga.title}, from seed {ending.deal.seed}.
    """
}
