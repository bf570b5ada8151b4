pub fn heard(position: u8, tuning: Tuning, plucked: Note) -> Entry {
  Entry { position, tuning, stirring: note.stir(tuning, plucked), act: :listened }
}

test "a still string can be what settles a note" {
  expect heard(0, [:sa, :ni, :ni], :ma).fitting_notes() == [:ma, :pa]
  expect heard(0, [:sa, :ni, :ni], :ma).certain_note() is none
  expect heard(0, [:sa, :re, :ni], :ma).certain_note() == :ma
}
