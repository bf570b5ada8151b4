import ./deal
import ./game
import ./room { Presence }

// What Asha sees of a quartet in which nobody has moved.
fn seen_by_asha(presences: [Presence], has_begun: Bool) -> Sight {
  Sight {
    form: :quartet,
    chosen_seed: none,
    seat: 0,
    key: "",
    name: none,
    presences: copy presences,
    has_written: [false, false, false, false],
    notebook: if has_begun { game.new(deal.new(:quartet, 7)).notebook(0) } else { none },
    ending: none,
    final_names: [],
  }
}

// Asha has fallen behind. Since she last looked, the game has begun and Bilal has dropped again.
test "as the game begins, a player is told once of each friend who's missing" {
  before = seen_by_asha([:here, :kept, :free, :here], has_begun: false)
  now = seen_by_asha([:here, :kept, :stand_in, :kept], has_begun: true)
  chitra = "A stand-in is playing for Chitra."
  dev = "Dev has stepped out, and their seat is kept."
  lines = between(before, now)
  expect lines[..3] == [chitra, dev, ""]
  expect lines.count(line => line == chitra or line == dev) == 2
  expect lines[lines.size - 2] == "Bilal has stepped out, and their seat is kept."
}
