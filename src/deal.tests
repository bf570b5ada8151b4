test "a game with friends takes an hour" {
  form = each(Form.duet, Form.trio, Form.quartet)
  expect form.minutes() == 60
}

test "the phrases are all different, and make up a melody in the raga" (form: Form, seed: Seed) {
  deal = new(form, seed)
  phrases = List.filled_by(form.players, seat => deal.phrase(seat))
  expect Set.of(phrases).size == form.players
  expect phrases.flat_map(phrase => phrase) == deal.melody
  expect deal.melody.all(note => deal.raga.scale.has(note))
}

test "different seeds give different melodies" {
  expect Set.of(List.filled_by(200, seed => new(:trio, seed).melody)).size == 200
}

// Players pass seeds around, so a change to the program mustn't change what they deal.
test "a seed always gives the same deal" {
  deal = new(:duet, 7)
  expect note.labels(deal.melody) == "Dha- Pa Dha- Sa Re Ga- Re Ga- Re Ma Ga- Pa"
  expect deal.tunings.map(tuning => note.labels(tuning)) == ["Dha- Dha Ma+", "Dha Ni Ga"]
}
