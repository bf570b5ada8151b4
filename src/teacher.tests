import ./proof_only/solvable

// The pupil follows the sure way, or else only retunes.
fn play_to_sunrise(seed: Seed, is_diligent: Bool) -> Game {
  var playing = game.new(new_deal(seed))
  take_turns(edit playing)
  while not playing.notebook(1).is_sunrise() {
    sure = sure_way.next_move(playing.notebook(1)) else panic("she has taken her turns")
    playing.play(1, if is_diligent { sure } else { :retune(0, :sa) })
    take_turns(edit playing)
  }

  playing
}

test "a pupil can win every practice deal" (seed: Seed) {
  var playing = play_to_sunrise(seed, true)
  playing.write(1, solvable.settled_answer(playing.notebook(1)) else panic("a note is in doubt"))
  expect playing.ending()?.is_won == true
}

test "she doesn't know a phrase that was never plucked" (seed: Seed) {
  playing = play_to_sunrise(seed, false)
  expect playing.notebook(seat).answer == new_deal(seed).phrase(seat) + [:sa, :sa, :sa]
}

test "the pupil's notebook never rules out the true note" (seed: Seed, is_diligent: Bool) {
  playing = play_to_sunrise(seed, is_diligent)
  book = playing.notebook(1)
  for minute, entry in book.entries {
    if entry.act is :listened {
      expect book.suspects(minute).has(new_deal(seed).melody[entry.position])
    }
  }
}

// A turn of none is spent retuning. Of plucks, just the natural notes move her strings.
test "whatever her pupil plays, no note that she heard beats the one that she writes" (
  seed: Seed,
  passes: [[Note?; 3]; 5],
) {
  var playing = game.new(new_deal(seed))
  take_turns(edit playing)
  for turns in passes {
    for turn in turns {
      playing.play(1, if turn is some(plucked) { :pluck(plucked) } else { :retune(0, :sa) })
    }

    take_turns(edit playing)
  }

  answer = playing.notebook(seat).answer else panic("she writes at sunrise")
  expect answer[..3] == new_deal(seed).phrase(seat)
  for at, written in answer[3..] {
    heard = passes
      .filter_map(turns => turns[at])
      .filter(plucked => plucked is :sa | :re | :ga | :ma | :pa | :dha | :ni)
    if heard.is_empty() { expect written == :sa }
    for time, rival in heard {
      lead = heard.count(one => one == written) - heard.count(one => one == rival)
      expect lead > 0 or lead == 0 and heard[time..].has(written)
    }
  }
}
