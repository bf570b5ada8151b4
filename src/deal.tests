test "a game with friends takes an hour" {
  form = each(Form.duet, Form.trio, Form.quartet)
  expect form.minutes() == 60
}

test "the phrases are all different, and make up a melody in the raga" (form: Form, seed: Seed) {
  deal = new(form, seed)
  phrases = List.filled_by(form.players, seat => deal.phrase(seat))
  expect Set.of(phrases).size == form.players
  expect phrases.flat_map(phrase => phrase) == deal.melody
  expect deal.melody.all(note => deal.raga.scale.has(note))
}

test "different seeds give different melodies" {
  expect Set.of(List.filled_by(200, seed => new(:trio, seed).melody)).size == 200
}

// Players pass seeds around, so a change to the program mustn't change what they deal.
test "a seed always gives the same deal" {
  deal = new(:duet, 7)
  expect note.labels(deal.melody) == "Dha- Pa Dha- Sa Re Ga- Re Ga- Re Ma Ga- Pa"
  expect deal.tunings.map(tuning => note.labels(tuning)) == ["Dha- Dha Ma+", "Dha Ni Ga"]
}

test "so does the largest fresh seed, in every form" {
  dealt = Form.all.map(form => new(form, 999_999_999_999))
  expect dealt.map(deal => note.labels(deal.melody)) == [
    "Ni Dha Pa Ma Dha Ma",
    "Ma Ga Ma Dha- Ma+ Ma Re- Ga Ma+ Ma Dha- Ma+",
    "Ga Ma+ Ga Re- Ma Re- Sa Ga Re- Sa Re- Ma",
    "Ni Sa Re Ga Sa Ga Ma Ga Re Sa Re Ga",
  ]
  expect dealt.map(deal => deal.tunings.map(tuning => note.labels(tuning)).join(", ")) == [
    "Ni- Dha- Re, Ma Pa Ni-",
    "Pa Ni Ma+, Re- Ni Ni-",
    "Re Ma+ Ni, Dha- Dha Re-, Re Ni Ga",
    "Pa Ma+ Re, Ma Pa Dha-, Ni- Re- Pa, Sa Ni- Re",
  ]
}
