import ./deal
import ./sure_way

// Plays seed 7 the sure way. Asha writes the melody, and Bilal writes it with this last note.
fn page_lines(last_note: Note, given: [Name?] = [none, none]) -> List<Text> {
  dealt = deal.new(:duet, 7)
  var playing = game.new(dealt)
  for minute in 0..60 {
    seat = dealt.form.owner(minute % 12)
    playing.play(seat, sure_way.next_move(playing.notebook(seat)) else panic("it's their turn"))
  }

  playing.write(0, dealt.melody)
  playing.write(1, dealt.melody[..11] + [last_note])
  page(playing.ending() else panic("both have written"), given).lines().map(line => "{line}")
}

test "every minute shows what was done beside what was heard" {
  lines = page_lines(:pa)
  expect lines.count(line => line.starts_with("5.")) == 60
  expect lines.has("5.00  RETUNE 1 Sa     Dha Ni Ga")
  expect lines.has("5.13  PLUCK Pa (2)    Sa~ Re~ Ga")
  expect lines.has("5.43  Re- Ga-! Ma     PLUCK Ga- (1)")
  expect lines.last_items(2) == [
    "Every notebook has it, and nobody heard a note. You all win.",
    "It was in raga Jaunpuri, from seed 7.",
  ]
}

test "a wrong note is pointed out" {
  expect page_lines(:ma).last_items(6).join("\n") == """
    The melody   Dha-  Pa  Dha-  Sa  Re  Ga-  Re  Ga-  Re  Ma  Ga-  Pa
    Asha wrote   Dha-  Pa  Dha-  Sa  Re  Ga-  Re  Ga-  Re  Ma  Ga-  Pa
    Bilal wrote  Dha-  Pa  Dha-  Sa  Re  Ga-  Re  Ga-  Re  Ma  Ga-  (Ma)

    The notes in brackets went astray, so the melody slips away from you all.
    It was in raga Jaunpuri, from seed 7.
    """
}

test "the page says which turns and answers were a stand-in's" {
  dealt = deal.new(:trio, 42)
  var playing = game.new(dealt)
  for minute in 0..60 {
    hand: notebook.Hand = if minute == 0 or 7 < minute < 12 or 55 < minute < 59 {
      :stand_in
    } else {
      :player
    }

    playing.play(dealt.form.owner(minute % 12), :pluck(:sa), hand)
  }

  playing.write(0, dealt.melody, :stand_in)
  expect voice.prompt(playing.notebook(0)).starts_with("Your stand-in wrote Pa Ni Re Sa ")
  playing.write(0, dealt.melody)
  expect voice.prompt(playing.notebook(0)).starts_with("You wrote Pa Ni Re Sa ")
  playing.write(1, dealt.melody, :stand_in)
  playing.write(2, dealt.melody)
  expect page(playing.ending() else panic("all have written"), [none, none, none])
      .lines()
      .last_items(9)
      .join("\n")
    == """
      The melody              Pa  Ni  Re  Sa  Re  Sa  Ni  Sa  Ni  Sa  Ni  Re
      Asha wrote              Pa  Ni  Re  Sa  Re  Sa  Ni  Sa  Ni  Sa  Ni  Re
      Bilal's stand-in wrote  Pa  Ni  Re  Sa  Re  Sa  Ni  Sa  Ni  Sa  Ni  Re
      Chitra wrote            Pa  Ni  Re  Sa  Re  Sa  Ni  Sa  Ni  Sa  Ni  Re

      A stand-in played 1 of Asha's turns.
      A stand-in played 7 of Chitra's turns.
      Every notebook has it, and nobody heard a note. You all win.
      It was in raga Nat Bhairav, from seed 42.
      """
}

fn listed_names(form: Form, given: [Name?]) -> Text {
  List.filled_by(given.size, seat => signature(form, given, seat).text()).join(", ")
}

expect listed_names(:trio, ["Pri", "Priya", none]) == "Pri, Priya, Chitra"
expect listed_names(:trio, ["Priya", "Omar", "PRIYA"]) == "Priya (Asha), Omar, PRIYA (Chitra)"
expect listed_names(:duet, ["bilal", none]) == "bilal (Asha), Bilal"
expect listed_names(:duet, ["Bilal", "Asha"]) == "Bilal, Asha"
expect listed_names(:duet, ["ASHA", "Dev"]) == "ASHA, Dev"
expect listed_names(:practice, [none, "teacher"]) == "Teacher, teacher (Pupil)"

test "no two players go by the same name, whichever names they borrow" {
  choices: List<Name?> = [none, "Priya", "PRIYA", "Asha", "bilal", "Dev"]
  for choice in 0..choices.size.pow(4) {
    given = List.filled_by(4, seat => choices[choice / choices.size.pow(seat) % choices.size])
    expect Set.of(listed_names(:quartet, given).lower_ascii().split_text(", ").list()).size == 4
  }
}

test "the columns stay under names that are wider than they are" {
  lines = page_lines(:pa, ["Chandrasekar", "chandrasekar"])
  expect lines.count(line => line == "      Chandrasekar (Asha)  chandrasekar (Bilal)") == 5
  expect lines.has("5.00  RETUNE 1 Sa          Dha Ni Ga")
  expect lines.last_items(12)[..9].join("\n") == """
    Notes 1 to 6
    The melody                  Dha-  Pa  Dha-  Sa  Re  Ga-
    Chandrasekar (Asha) wrote   Dha-  Pa  Dha-  Sa  Re  Ga-
    chandrasekar (Bilal) wrote  Dha-  Pa  Dha-  Sa  Re  Ga-

    Notes 7 to 12
    The melody                  Re  Ga-  Re  Ma  Ga-  Pa
    Chandrasekar (Asha) wrote   Re  Ga-  Re  Ma  Ga-  Pa
    chandrasekar (Bilal) wrote  Re  Ga-  Re  Ma  Ga-  Pa
    """
}

// Returns where the line's words begin, leaving out those in brackets.
fn column_starts(line: Str) -> List<Int> {
  List
    .filled_by(line.size, at => at)
    .filter(at => line[at].is_letter() and (at == 0 or line[at - 1] == ' '))
}

// Reads straight down each column of these lines, as an eye would, starting with the margin.
fn read_down(lines: [Str], starts: [Int]) -> List<Text> {
  List.filled_by(starts.size + 1, column => {
    (from, to) = (starts.get(column - 1) else 0, starts.get(column) else 80)
    "{lines.map(line => "{line.pad_end(80)[from..to].trim_end()}").join(" ").trim_end()}"
  })
}

fn expect_every_minute(lines: [Str], ending: Ending, names: [Text]) {
  form = ending.deal.form
  var headings = List<Str>(), minute = 0
  for line in lines {
    if line.is_empty() { headings.clear() }
    if line.starts_with(" ") { headings.push(line) }
    if not line.starts_with("5.") { continue }
    starts = column_starts(headings[0])
    expect read_down(headings, starts)[1..] == names
    expect read_down([line], starts)
      == [voice.clock(form, minute)] + ending.notebooks.map(book => cell(book.entries[minute]))
    minute += 1
  }

  expect minute == form.minutes()
}

fn expect_whole_answer(lines: [Str], melody: [Note], book: notebook.Notebook, name: Str) {
  var above = List<Text>(), below = List<Text>()
  for at, line in lines {
    if not line.starts_with("The melody") { continue }
    starts = column_starts(line)
    row = read_down([lines[at + 1 + book.seat]], starts[2..])
    expect row[0] == "{name}{if book.is_answer_by_stand_in { "'s stand-in" } else { "" }} wrote"
    above.extend(read_down([line], starts[2..])[1..])
    below.extend(row[1..])
  }

  expect above.join(" ") == note.labels(melody)
  for at, written in book.answer else panic("all have written") {
    expect below[at] == if written == melody[at] { "{written.label}" } else { "({written.label})" }
  }
}

// What one seat does. Where a note is none, it's the widest.
data Part { name: u8, hand: notebook.Hand, played: Note?, answer: [Note?; 12], is_right: Bool }

test "any last page fits in 80 columns, and has everything under its own heading" (
  form: Form,
  seed: deal.Seed,
  parts: [Part; 4],
) {
  var playing = game.new(deal.new(form, seed))
  for minute in 0..form.minutes() {
    seat = form.owner(minute % form.melody_size())
    played = parts[seat].played else :komal_dha
    move: notebook.Move = if minute < 12 { :retune(minute % 3, played) } else { :pluck(played) }
    playing.play(seat, move, parts[seat].hand)
  }

  melody = deal.new(form, seed).melody
  for seat, part in parts[..form.players] {
    guess = part.answer[..melody.size].map(written => written else :komal_dha)
    playing.write(seat, if part.is_right { melody } else { guess }, part.hand)
  }

  choices: List<Name?> = [none, "Chandrasekar", "CHANDRASEKAR", "Chitra", "Q"]
  given = parts[..form.players].map(part => choices[Int(part.name) % choices.size])
  names = List.filled_by(form.players, seat => signature(form, given, seat).text())
  ending = playing.ending() else panic("all have written")
  text = page(ending, given)
  lines = text.lines()
  for line in lines { expect line.size <= 80 }
  expect_every_minute(lines, ending, names)
  for book in ending.notebooks { expect_whole_answer(lines, melody, book, names[book.seat]) }
}
