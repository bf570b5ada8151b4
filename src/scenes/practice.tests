// The practice round, and what its teacher plays and writes.
import server/scenarios
import ../deal
import ../main { with_server }
import ../note { Note }
import ../notebook { Move }
import ./helpers { after, already_begun, marked, send, typed, written }

test "the teacher plays her part of a practice round, and nobody can take her seat" with scenarios {
  with_server(() => {
    opening = send("a", "practice 3\n")
    expect opening.contains("[note 1; Ni Dha- Re-]\n      So it's Sa, Re, Ma, Pa, Dha or Ni-.\n")
    code = after("in room ", opening).trim_suffix(".")
    expect send("b", "join {code}\n").ends_with(already_begun)

    expect send("a", "r 1 Sa\nr 2 Re\nr 3 Ga\n").contains("So it must be Dha.")
    _ = send("a", "p\n".repeat(12))
    expect send("a", "write Dha Pa Dha Pa Ma Ga\n").contains("You all win.")
  })
}

test "a pupil retunes the string that they name, and plucks the note that they name"
    with scenarios {
  with_server(() => {
    expect send("a", "practice 5\n").contains("Your strings are Ni Ga- Ma.")
    retuned = send("a", "retune 2 Pa\n")
    expect retuned.starts_with("5.33, I retuned the second string to Pa.")
    expect retuned.contains("Your strings are Ni Pa Ma.")
    plucked = send("a", "pluck Ni-\n")
    expect plucked.starts_with("5.34, third string barely, first and second still.")
    expect plucked.contains("I plucked Ni-, and far away no strings answered.")
  })
}

// A turn of none is a bare pluck.
test "a practice round plays every move and answer as it was typed" (
  seed: u16,
  turns: [Move?; 15],
  answer: [Note; 6],
) with scenarios {
  dealt = deal.new(:practice, seed)
  with_server(() => {
    _ = send("a", "practice {seed}\n")
    var strings = copy dealt.tunings[1]
    for at, turn in turns {
      position = 3 + at % 3
      told = match turn else Move.pluck(dealt.melody[position]) {
        :pluck(plucked) => "I plucked {plucked.label},"
        :retune(string, to) => {
          strings[string] = to
          "I retuned the {["first", "second", "third"][string]} string to {to.label}."
        }
      }

      reply = send("a", typed(turn))
      expect reply.starts_with("5.{30 + at / 3 * 6 + position}, ")
      expect after("[note ", reply) == "{position + 1}; {note.labels(strings)}]"
      expect reply.contains(told) and reply.count("I plucked") + reply.count("I retuned") == 1
    }

    expect send("a", "write {note.labels(answer[1..])}\n").starts_with("Write the whole melody")
    last_page = send("a", "write {note.labels(answer)}\n")
    expect written("Pupil wrote", last_page) == note.labels(answer)
  })
}

test "one stray pluck doesn't lose a practice round" with scenarios {
  with_server(() => {
    opening = send("a", "practice 5\n")
    page = send("a", "{"pluck\n".repeat(14)}pluck Pa\nwrite Ma Pa Dha Ni Sa Re\n")
    expect marked("Teacher wrote", page) == "Ma Pa Dha Ni Sa Re" and page.contains("You all win.")
    expect opening.contains("goes by what she hears most")
  })
}

test "the teacher goes by the most, then by the last, and writes Sa for silence" with scenarios {
  (plucks, last_note) = each(
    ("Pa Pa Re Re Ga", "Re"),
    ("Re Pa Re Pa Re-", "Pa"),
    ("Pa Pa Pa Re Re", "Pa"),
    ("Re- Re- Re- Re- Re-", "Sa"),
  )
  with_server(() => {
    _ = send("a", "practice 5\n")
    for plucked in plucks.words() { _ = send("a", "pluck\npluck\npluck {plucked}\n") }
    page = send("a", "write Ma Pa Dha Ni Sa Re\n")
    expect written("Teacher wrote", page) == "Ma Pa Dha Ni Sa {last_note}"
    expect page.contains(if last_note == "Re" { "You all win." } else { "slips away" })
  })
}

test "a pupil can reread what their notebook says of one note" with scenarios {
  with_server(() => {
    _ = send("a", "practice 5\n")
    expect send("a", "notebook 4\n") == "Nothing about note 4 yet.\n"
    expect send("a", "notebook 7\n") == "The melody has 6 notes.\n"
    expect send("a", "notebook 0\n")
      == "Give the number of one of the melody's notes, as in: notebook 7\n"
    expect send("a", "notebook 1\n") == """
      5.30, third string shivering, first and second still.     [note 1; Ni Ga- Ma]
            So it must be Ma.

      """
  })
}
