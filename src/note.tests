expect stir([:ga, :sa, :pa], :sa) == [:still, :shivering, :barely]
expect stir([:sa, :re, :ga], :komal_ni) == stillness

expect parse("dha-") == :komal_dha
expect parse("MA+") == :tivra_ma
expect parse("Sa-") is none
expect parse("") is none

test "every note is read back from its label" {
  note = each(Note.all)
  expect parse(note.label) == note
}

test "a string barely moves at just its two neighbors in the circle that players are shown" {
  at = each(0..12)
  string = circle_of_fifths[at]
  neighbors = [circle_of_fifths[(at + 1) % 12], circle_of_fifths[(at + 11) % 12]]
  expect Set.of(Note.all.filter(note => tremble(string, note) is :barely)) == Set.of(neighbors)
}
