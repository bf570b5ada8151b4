import ./deal { Form, Seed }

test "the sure way solves a seeded deal" (
  form: Form,
  seed: Seed,
  turns: [Turn; 60],
  writers: [Hand; 4],
) {
  expect solves(deal.new(form, seed), turns, writers)
}

test "the sure way solves a melody of all twelve notes, from the worst of tunings" {
  form = each(Form.duet, Form.trio, Form.quartet)
  tunings: List<note.Tuning> = List.filled(form.players, [:ni, :ni, :ni])
  (turn, writer) = each((Turn.player(:retune(0, :sa)), Hand.player), (Turn.stand_in, Hand.stand_in))
  expect solves(
    Deal { form, seed: 0, raga: :todi, melody: copy Note.all, tunings },
    [turn; 60],
    [writer; 4],
  )
}

test "a notebook that heard nothing gives no answer" {
  expect sure_way.answer(game.new(deal.new(:duet, 7)).notebook(0)) is none
}
