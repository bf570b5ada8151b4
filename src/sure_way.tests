import ./note { Note }

// Asha's notebook in a duet, as this pass begins. Her first note is Ni.
fn at_start_of(pass: Int, tuning: Tuning) -> Notebook {
  entry = notebook.Entry { position: 0, tuning, stirring: note.stillness, act: :listened }
  entries = List.filled(12 * pass, entry)
  Notebook { form: :duet, seat: 0, phrase: [:ni, :sa, :re, :ga, :ma, :pa], tuning, entries }
}

expect next_move(at_start_of(0, [:ga, :sa, :re])) == :pluck(:ni)
expect next_move(at_start_of(0, [:re, :pa, :pa])) == :retune(1, :sa)
expect next_move(at_start_of(0, [:sa, :re, :sa])) == :retune(2, :ga)
expect next_move(at_start_of(2, [:ma, :komal_ga, :pa])) == :retune(2, :komal_re)

test "the sure way keeps the strings that it wants, and only tunes in two passes" {
  for pass in 0..5 {
    for number in 0..12 * 12 * 12 {
      tuning: Tuning = [Note.all[number / 144], Note.all[number / 12 % 12], Note.all[number % 12]]
      wanted: List<Note> = match pass {
        0 => [:sa, :re, :ga]
        2 => [:komal_re, :komal_ga, :ma]
        else => []
      }

      missing = wanted.filter(each => not tuning.has(each))
      spare = [0, 1, 2].filter(at => not wanted.has(tuning[at]) or tuning[..at].has(tuning[at]))
      expect next_move(at_start_of(pass, tuning))
        == if missing.is_empty() { Move.pluck(:ni) } else { Move.retune(spare[0], missing[0]) }
    }
  }
}
