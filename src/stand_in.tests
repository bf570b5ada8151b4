import ./deal { Form, Seed }
import ./note { Tuning }
import ./notebook { Entry, Move }

// What Bilal's stand-in writes for the first note, if that's all that he heard. A minute with no
// note is one in which Asha retuned.
fn guess(minutes: [(Tuning, Note?)]) -> Note {
  entries = minutes.map(((tuning, plucked)) => Entry {
    position: 0,
    tuning,
    stirring: plucked.map(each => note.stir(tuning, each)) else note.stillness,
    act: :listened,
  })

  answer(Notebook { form: :quartet, seat: 1, phrase: [:ni, :ni, :ni], tuning: natural, entries })[0]
}

const natural = sure_way.natural_tuning

expect guess([]) == :sa
expect guess([(natural, :dha), (natural, :pa), (natural, :dha)]) == :dha
expect guess([(natural, :pa), (natural, :dha)]) == :pa
expect guess([(natural, none)]) == :komal_re

test "one line in which a string moved outweighs any in which none did" {
  expect guess([(natural, none), (natural, :ni), (natural, none), (natural, none)]) == :ni
}

test "a line in which nothing moved breaks a tie" {
  ma_or_pa: (Tuning, Note?) = ([:sa, :ni, :ni], :pa)
  expect guess([ma_or_pa]) == :ma
  expect guess([ma_or_pa, ([:ma, :ni, :ni], none)]) == :pa
}

// A plain model of the answer, written from the ticket.
fn plain_answer(book: Notebook, dealt: deal.Deal) -> List<Note> {
  var melody = copy dealt.melody
  for place in 0..12 {
    if place / dealt.form.phrase_size == book.seat { continue }
    var best = -1
    for candidate in Note.all {
      var score = 0
      for minute in place..60 by 12 {
        line = book.entries[minute]
        if [0, 1, 2].all(at => note.tremble(line.tuning[at], candidate) == line.stirring[at]) {
          score += if line.stirring.all(tremble => tremble is :still) { 1 } else { 10 }
        }
      }

      if score > best {
        best = score
        melody[place] = candidate
      }
    }
  }

  melody
}

type Players = Int where 2 <= it <= 4

fn deal_for(players: Players, seed: Seed) -> deal.Deal {
  deal.new([Form.duet, :trio, :quartet][players - 2], seed)
}

test "whatever was played, a stand-in writes what a plain model does" (
  players: Players,
  seed: Seed,
  moves: [Move; 60],
) {
  dealt = deal_for(players, seed)
  var playing = game.new(dealt)
  for minute, move in moves { playing.play(dealt.form.owner(minute % 12), move) }
  for seat in 0..players {
    expect answer(playing.notebook(seat)) == plain_answer(playing.notebook(seat), dealt)
  }
}

test "stand-ins stop at a player's turn, and leave an answer that's there" {
  dealt = deal_for(4, 42)
  var playing = game.new(dealt)
  seats = [true, true, false, true]
  for pass in 0..5 {
    take_turns(edit playing, seats)
    expect playing.notebook(2).minute() == 12 * pass + 6
    for _ in 0..3 {
      playing.play(2, sure_way.next_move(playing.notebook(2)) else :pluck(:sa))
    }
  }

  for _ in 0..3 { playing.pluck_due_note(3) }
  playing.write(1, dealt.melody.reversed())
  take_turns(edit playing, seats)
  expect [0, 1, 2, 3].map(seat => playing.notebook(seat).answer)
    == [dealt.melody, dealt.melody.reversed(), none, dealt.melody]
}
