import ../deal { Form, Seed }
import ../notebook { heard }

test "the sure way solves a seeded deal" (
  form: Form,
  seed: Seed,
  turns: [Turn; 60],
  writers: [Hand; 4],
) {
  expect solves(deal.new(form, seed), turns, writers)
}

test "the sure way solves a melody of all twelve notes, from the worst of tunings" {
  form = each(Form.duet, Form.trio, Form.quartet)
  tunings: List<note.Tuning> = List.filled(form.players, [:ni, :ni, :ni])
  (turn, writer) = each((Turn.player(:retune(0, :sa)), Hand.player), (Turn.stand_in, Hand.stand_in))
  expect solves(
    Deal { form, seed: 0, raga: :todi, melody: copy Note.all, tunings },
    [turn; 60],
    [writer; 4],
  )
}

test "a notebook that heard nothing gives no answer" {
  expect settled_answer(game.new(deal.new(:duet, 7)).notebook(0)) is none
}

test "a note is recalled from the phrase, or else from the latest entry that settles it" {
  tuning: Tuning = [:sa, :re, :ga]
  entries: List<Entry> = [
    heard(0, tuning, :dha),
    heard(0, tuning, :pa),
    heard(0, tuning, :komal_re),
  ]
  book = Notebook { form: :practice, seat: 1, phrase: [:ni, :sa, :re], tuning, entries }
  expect recall(book, 0) == :pa
  expect recall(book, 1) is none
  expect recall(book, 3) == :ni
}
