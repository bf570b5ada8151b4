fn heard(position: u8, tuning: Tuning, plucked: Note) -> Entry {
  Entry { position, tuning, stirring: note.stir(tuning, plucked), act: :listened }
}

test "a still string can be what settles a note" {
  expect heard(0, [:sa, :ni, :ni], :ma).fitting_notes() == [:ma, :pa]
  expect heard(0, [:sa, :ni, :ni], :ma).certain_note() is none
  expect heard(0, [:sa, :re, :ni], :ma).certain_note() == :ma
}

test "a note is recalled from the phrase, or else from the latest entry that settles it" {
  tuning: Tuning = [:sa, :re, :ga]
  entries: List<Entry> = [
    heard(0, tuning, :dha),
    heard(0, tuning, :pa),
    heard(0, tuning, :komal_re),
  ]
  book = Notebook { form: :practice, seat: 1, phrase: [:ni, :sa, :re], tuning, entries }
  expect book.recall(0) == :pa
  expect book.recall(1) is none
  expect book.recall(3) == :ni
}
