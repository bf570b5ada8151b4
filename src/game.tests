import sim
import ./deal { Seed }

fn small_game() -> Game {
  new(Deal {
    form: :practice,
    seed: 0,
    raga: :bilawal,
    melody: [:sa, :re, :ga, :pa, :ma, :ga],
    tunings: [[:sa, :ni, :ni], [:ga, :sa, :pa]],
  })
}

fn Game.play_next(edit self, move: Move) { @play(@form().owner(@notebook(0).position()), move) }

fn Game.play_to_sunrise(edit self) {
  while not @notebook(0).is_sunrise() { @play_next(:pluck(:sa)) }
}

test "a pluck stirs everyone's strings, and its player learns how many of the friends' moved" {
  var game = small_game()
  game.play(0, :pluck(:sa))
  expect game.notebook(0).entries[0].act == :plucked(:sa, 2)
  expect game.notebook(0).entries[0].stirring == [:shivering, :still, :still]
  expect game.notebook(1).entries == [
    Entry {
      position: 0,
      tuning: [:ga, :sa, :pa],
      stirring: [:still, :shivering, :barely],
      act: :listened,
    },
  ]
}

test "a retuned string answers to its new note" {
  var game = small_game()
  game.play(0, :retune(2, :komal_ga))
  expect game.notebook(1).entries[0].stirring == note.stillness
  expect game.notebook(1).tuning == [:ga, :sa, :pa]

  for _ in 0..3 { game.play_next(:pluck(:komal_ni)) }
  expect game.notebook(0).entries[3].stirring == [:still, :still, :barely]
  expect game.notebook(1).entries[3].act == :plucked(:komal_ni, 1)
}

test "the minutes of a player's phrase are their turns, until sunrise" {
  var game = small_game()
  for minute in 0..30 {
    seat = if minute % 6 < 3 { 0 } else { 1 }
    expect game.write(seat, game.deal.melody) fails :before_sunrise
    expect game.play(1 - seat, :pluck(:sa)) fails :not_your_turn
    game.play(seat, :pluck(:sa))
  }

  expect game.play(each(0, 1), :pluck(:sa)) fails :after_sunrise
}

test "an answer can be changed until the last is in, and then the notebooks open" {
  var game = small_game()
  melody = game.deal.melody
  game.play_to_sunrise()
  expect game.write(0, melody[..5]) fails :wrong_length
  game.write(0, melody.reversed())
  game.write(0, melody)
  expect game.ending() is none

  game.write(1, melody)
  expect game.ending()?.is_won == true
  expect game.write(0, melody.reversed()) fails :already_opened
}

test "one wrong note loses the game for everyone" (form: Form, seed: Seed) {
  var game = new(deal.new(form, seed))
  game.play_to_sunrise()
  careless = Sim.below(form.players)
  position = Sim.below(form.melody_size())
  for seat in 0..form.players {
    var answer = copy game.deal.melody
    if seat == careless {
      answer[position] = if answer[position] is :sa { :re } else { :sa }
    }

    game.write(seat, answer)
  }

  expect game.ending()?.is_won == false
}

test "a pluck's count is of the strings that moved in friends' notebooks" (
  form: Form,
  seed: Seed,
  moves: [Move],
) {
  var game = new(deal.new(form, seed))
  for move in moves.first_items(form.minutes()) {
    game.play_next(move)
    var counted = 0, moved = 0
    for book in game.notebooks {
      entry = book.entries[book.minute() - 1]
      match entry.act {
        :plucked(_, answers) => counted += answers
        :listened => moved += 3 - entry.stirring.count(tremble => tremble is :still)
        :retuned(_, _) => {}
      }
    }

    expect counted == moved
  }
}
