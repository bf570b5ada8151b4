// Until the last page, a player is sent nothing of a fresh seed, or of what friends type, beyond
// what their own strings tell them.
import server/scenarios { close }
import ../deal
import ../main { with_server }
import ../note
import ./helpers {
  Party, after, bilal_is_away, duet_7, open_room, receive, send, trio_42, way_back,
}

// All that one player was sent before the last page, with their code and key blanked out, and the
// seed that the last page gave.
data Transcript { text: Text, seed: Text }

// Plays a whole game, and follows the player in the last seat, who is cut off once at sunrise.
// `turns` gives what a seat types in one pass, and the friends write `answer`.
fn follow_game(players: Int, seed: Str, answer: Str, turns: fn(Int, Int) -> Text) -> Transcript {
  me = "seat-{players - 1}"
  code = open_room(List.filled_by(players - 1, seat => "seat-{seat}"), "{players} {seed}").code
  var text = send(me, "join {code}\n")
  rejoin = way_back(text)
  for pass in 0..5 {
    for seat in 0..players - 1 { _ = send("seat-{seat}", turns(pass, seat)) }
    text.add(receive(me))
    text.add(send(me, "{turns(pass, players - 1)}notebook\nnotebook 1\npluck\nwrite Sa\n"))
  }

  for seat in 0..players - 1 { _ = send("seat-{seat}", "write {answer}\n") }
  text.add(receive(me))
  close(me)
  text.add(send(me, rejoin))
  expect text.contains("6.00, sunrise.")

  last_page = send(me, "write {duet_7}\n")
  for seat in 0..players { close("seat-{seat}") }
  Transcript {
    text: text.replace(rejoin, "REJOIN\n").replace(code, "CODE"),
    seed: seed_on(last_page),
  }
}

fn Transcript.without_request(self) -> Text {
  @text.replace("This deal is from seed {@seed}, by request.\n", "")
}

fn seed_on(page: Str) -> Text { after(", from seed ", page).trim_suffix(".") }

test "a fresh seed is shown only on the last page, and then deals the same game again"
    with scenarios {
  players = each(2, 3, 4)
  with_server(() => {
    fresh = follow_game(players, "", duet_7, (_, _) => "p\n".repeat(12 / players))
    expect not fresh.text.contains(fresh.seed) and not fresh.text.contains("seed")

    again = follow_game(players, fresh.seed, duet_7, (_, _) => "p\n".repeat(12 / players))
    expect again.text.contains("This deal is from seed {fresh.seed}, by request.")
    expect again.without_request() == fresh.text
  })
}

test "fresh seeds don't repeat, are too many to try, and are hidden in practice too"
    with scenarios {
  with_server(() => {
    seeds = List.filled_by(12, _ => {
      before_the_end = send("a", "practice\n{"p\n".repeat(15)}notebook\n")
      seed = seed_on(send("a", "write Sa Sa Sa Sa Sa Sa\n"))
      expect not before_the_end.contains(seed)
      seed
    })

    expect Set.of(seeds).size == 12
    expect seeds.count(seed => seed.size == 12) > 6
  })
}

// Returns two seeds that deal Dev the same phrase and strings.
fn seeds_alike_to_dev() -> (Int, Int) {
  var seen = Map<Text, Int>()
  for seed in 0..5000 {
    dealt = deal.new(:quartet, seed)
    hand = note.labels(dealt.phrase(3) + dealt.tunings[3])
    if seen.get(hand) is some(earlier) { return (earlier, seed) }
    seen[hand] = seed
  }

  panic("no two seeds are alike")
}

test "a player is sent the same in two games that differ in all that their strings can't tell"
    with scenarios {
  (one, other) = seeds_alike_to_dev()
  expect deal.new(:quartet, one).melody != deal.new(:quartet, other).melody

  // Everyone first tunes to Sa Re Ga, to which Ni- and Re- are silent. Then Dev plays his phrase.
  tune_up = "r 1 Sa\nr 2 Re\nr 3 Ga\n"
  with_server(() => {
    a = follow_game(4, "{one}", duet_7, (pass, seat) => {
      if pass == 0 { tune_up } else if seat == 3 { "p\np\np\n" } else { "p Pa\np Ni-\np Re-\n" }
    })

    b = follow_game(4, "{other}", "Sa ".repeat(12), (pass, seat) => {
      chatter = "my first note is Pa\nnotebook\nhint\nwrite Pa\npluck Hello\n"
      if pass == 0 { return tune_up }
      if seat == 3 { "p\np\np\n" } else { "{chatter}p Pa\nr 1 Ma\nr 1 Sa\n" }
    })

    expect a.without_request() == b.without_request()
  })
}

test "friends' names, even the player's own, change nothing that the player is sent until the end"
    with scenarios {
  with_server(() => {
    games = [false, true].map(is_chatty => follow_game(3, "42", trio_42, (pass, seat) => {
      if seat == 2 { return "name Omar\n{"p\n".repeat(4)}" }
      name = ["Omar", "PaNiReSa", "Chitra", "omar", "Bilal"][pass]
      "{if is_chatty { "name {name}\n" } else { "" }}p\n".repeat(4)
    }))

    expect games[0].text == games[1].text and games[0].text.count("You are Omar.\n") == 5
  })
}

test "a name tells friends nothing, before the game or as its player comes and goes"
    with scenarios {
  with_server(() => {
    Party { code, rejoin } = open_room(["a", "b"], "3 42")
    _ = send("b", "name PaNiReSa\n")
    expect receive("a") == ""
    close("b")
    expect receive("a").starts_with(bilal_is_away)
    expect not send("c", "join {code}\n").contains("PaNiReSa")
    expect receive("a").starts_with("Chitra is here.\n")
    _ = send("b", rejoin["b"])
    expect receive("a").starts_with("Bilal is here.\n")
  })
}
