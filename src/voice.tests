import ./deal
import ./game { Game }

expect describe([:still, :shivering, :barely])
  == "second string shivering, third barely, first still"

expect describe([:barely, :still, :barely]) == "first and third strings barely, second still"
expect describe([:still, :still, :shivering]) == "third string shivering, first and second still"
expect describe(note.stillness) == "all three strings still"

expect clock(:trio, 0) == "5.00"
expect clock(:trio, 42) == "5.42"
expect clock(:practice, 0) == "5.30"
expect clock(:practice, 30) == "6.00"

test "no two ways for the strings to move are written alike" {
  a: Stirring = [each(Tremble.all), each(Tremble.all), each(Tremble.all)]
  b: Stirring = [each(Tremble.all), each(Tremble.all), each(Tremble.all)]
  expect (describe(a) == describe(b)) == (a == b)
}

// Seed 7 gives Asha Dha- Pa Dha- Sa Re Ga-, and tunes Bilal to Dha Ni Ga.
fn three_minutes_in() -> Game {
  var playing = game.new(deal.new(:duet, 7))
  playing.play(0, :pluck(:komal_dha))
  playing.play(0, :retune(2, :re))
  playing.play(0, :pluck(:dha))
  playing
}

test "a player's notebook has their own moves" {
  playing = three_minutes_in()
  expect all_lines(playing.notebook(0), "Asha").join("\n") == """
    Asha's notebook. Of the melody's 12 notes, I know these:
      Dha- Pa Dha- Sa Re Ga- ? ? ? ? ? ?

    The stars are still out.
    -- My minutes: notes 1 to 6 --
    5.00, first string shivering, second and third still.     [note 1; Dha- Dha Ma+]
          I plucked Dha-, and far away no strings answered.
    5.01, I retuned the third string to Re.                   [note 2; Dha- Dha Re]
    5.02, second string shivering, third barely, first still. [note 3; Dha- Dha Re]
          I plucked Dha, and far away 2 strings answered.
    """
  expect prompt(playing.notebook(0))
    == "> 5.03, your turn. Note 4 is Sa. Your strings are Dha- Dha Re. Pluck or retune?"
}

test "a listener's notebook has only their strings" {
  playing = three_minutes_in()
  book = playing.notebook(1)
  expect lines_since(book, 0).join("\n") == """
    5.00, all three strings still.                            [note 1; Dha Ni Ga]
    5.01, all three strings still.                            [note 2; Dha Ni Ga]
    5.02, first string shivering, third barely, second still. [note 3; Dha Ni Ga]
    """
  expect lines_about(book, 2) == lines_since(book, 2)
  expect lines_about(book, 3) == ["Nothing about note 4 yet."]
  expect prompt(book) == "It's 5.03, and Asha's turn. Your strings are Dha Ni Ga."
}
