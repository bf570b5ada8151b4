// These tests run the real main on a simulated network and clock.
import server/scenarios { close }
import ./deal
import ./note
import ./notebook { Move }
import ./scenes/helpers {
  Party, after, bilal_is_away, duet_42, duet_7, follow_hint, for_bilal, headings, marked,
  not_in_a_room, open_room, play_to_sunrise, receive, reminder, send, send_at_once, trio_42, typed,
  way_back, written,
}

pub fn with_server(scenario: fn()) {
  scenarios.run(main, settings: ["--listen", "127.0.0.1:8090"], scenario)
}

// All that one player was sent before the last page, with their code and key blanked out, and the
// seed that the last page gave.
data Transcript { text: Text, seed: Text }

// Plays a whole game, and follows the player in the last seat, who is cut off once at sunrise.
// `turns` gives what a seat types in one pass, and the friends write `answer`.
fn follow_game(players: Int, seed: Str, answer: Str, turns: fn(Int, Int) -> Text) -> Transcript {
  me = "seat-{players - 1}"
  code = open_room(List.filled_by(players - 1, seat => "seat-{seat}"), "{players} {seed}").code
  var text = send(me, "join {code}\n")
  rejoin = way_back(text)
  for pass in 0..5 {
    for seat in 0..players - 1 { _ = send("seat-{seat}", turns(pass, seat)) }
    text.add(receive(me))
    text.add(send(me, "{turns(pass, players - 1)}notebook\nnotebook 1\npluck\nwrite Sa\n"))
  }

  for seat in 0..players - 1 { _ = send("seat-{seat}", "write {answer}\n") }
  text.add(receive(me))
  close(me)
  text.add(send(me, rejoin))
  expect text.contains("6.00, sunrise.")

  last_page = send(me, "write {duet_7}\n")
  for seat in 0..players { close("seat-{seat}") }
  Transcript {
    text: text.replace(rejoin, "REJOIN\n").replace(code, "CODE"),
    seed: seed_on(last_page),
  }
}

fn Transcript.without_request(self) -> Text {
  @text.replace("This deal is from seed {@seed}, by request.\n", "")
}

// Returns two seeds that deal Dev the same phrase and strings.
fn seeds_alike_to_dev() -> (Int, Int) {
  var seen = Map<Text, Int>()
  for seed in 0..5000 {
    dealt = deal.new(:quartet, seed)
    hand = note.labels(dealt.phrase(3) + dealt.tunings[3])
    if seen.get(hand) is some(earlier) { return (earlier, seed) }
    seen[hand] = seed
  }

  panic("no two seeds are alike")
}

fn seed_on(page: Str) -> Text { after(", from seed ", page).trim_suffix(".") }

fn expect_80_columns(page: Str) {
  expect page.lines().filter(line => line.size > 80).join("\n") == ""
}

test "a player who wrote and was then cut off can come back for the last page" with scenarios {
  with_server(() => {
    rejoin = open_room(["a", "b"], "2 7").rejoin["b"]
    play_to_sunrise(:duet, ["a", "b"])
    _ = send("b", "write {duet_7}\n")
    close("b")
    expect send("a", "write {duet_7}\n").contains("You all win.")
    expect send("b", rejoin).count("You all win.") == 1
  })
}

test "a fresh seed is shown only on the last page, and then deals the same game again"
    with scenarios {
  players = each(2, 3, 4)
  with_server(() => {
    fresh = follow_game(players, "", duet_7, (_, _) => "p\n".repeat(12 / players))
    expect not fresh.text.contains(fresh.seed) and not fresh.text.contains("seed")

    again = follow_game(players, fresh.seed, duet_7, (_, _) => "p\n".repeat(12 / players))
    expect again.text.contains("This deal is from seed {fresh.seed}, by request.")
    expect again.without_request() == fresh.text
  })
}

test "fresh seeds don't repeat, are too many to try, and are hidden in practice too"
    with scenarios {
  with_server(() => {
    seeds = List.filled_by(12, _ => {
      before_the_end = send("a", "practice\n{"p\n".repeat(15)}notebook\n")
      seed = seed_on(send("a", "write Sa Sa Sa Sa Sa Sa\n"))
      expect not before_the_end.contains(seed)
      seed
    })

    expect Set.of(seeds).size == 12
    expect seeds.count(seed => seed.size == 12) > 6
  })
}

test "a player is sent the same in two games that differ in all that their strings can't tell"
    with scenarios {
  (one, other) = seeds_alike_to_dev()
  expect deal.new(:quartet, one).melody != deal.new(:quartet, other).melody

  // Everyone first tunes to Sa Re Ga, to which Ni- and Re- are silent. Then Dev plays his phrase.
  tune_up = "r 1 Sa\nr 2 Re\nr 3 Ga\n"
  with_server(() => {
    a = follow_game(4, "{one}", duet_7, (pass, seat) => {
      if pass == 0 { tune_up } else if seat == 3 { "p\np\np\n" } else { "p Pa\np Ni-\np Re-\n" }
    })

    b = follow_game(4, "{other}", "Sa ".repeat(12), (pass, seat) => {
      chatter = "my first note is Pa\nnotebook\nhint\nwrite Pa\npluck Hello\n"
      if pass == 0 { return tune_up }
      if seat == 3 { "p\np\np\n" } else { "{chatter}p Pa\nr 1 Ma\nr 1 Sa\n" }
    })

    expect a.without_request() == b.without_request()
  })
}

test "a name heads its player's notebook, can be changed, and costs no turn" with scenarios {
  with_server(() => {
    code = open_room(["a"], "2 42").code
    expect send("a", "name Priya\n") == "You are Priya.\n"
    _ = send("b", "join {code}\n")
    expect receive("a").contains("\nPriya's notebook. Of the melody's 12 notes, I know these:\n")
    expect send("a", "NAME McKay\n") == "You are McKay.\n"
    reread = send("a", "notebook\n")
    expect reread.starts_with("\nMcKay's notebook.")
    expect after("> 5.00, your turn.", reread).contains("Your strings are Dha Ni- Dha-.")
  })
}

test "what isn't a name changes nothing, and a name is there after rejoin" with scenarios {
  with_server(() => {
    Party { code, rejoin } = open_room(["a"], "2")
    expect send("a", "name Chandrasekar\n") == "You are Chandrasekar.\n"
    for rest in ["", " Chandrasekhar", " Mary Ann", " R2D2", " Jean-Luc", " José"] {
      expect send("a", "name{rest}\n")
        == "A name is one word of 1 to 12 letters, as in: name Priya\n"
    }

    close("a")
    expect send("a", rejoin["a"]).contains("You are Chandrasekar, in room {code}.\n")
  })
}

test "whoever sits down starts with the seat's name" with scenarios {
  with_server(() => {
    code = open_room(["a"], "3").code
    _ = send("b", "join {code}\nname Omar\nleave\n")
    expect send("b", "join {code}\n").starts_with("You are Bilal, in room {code}.\n")
    _ = send("a", "name Priya\nleave\n")
    expect send("a", "name Priya\n") == not_in_a_room
    again = send("a", "host 2\n")
    next_code = after("by typing: join ", again)
    expect again.starts_with("You are Asha, in room {next_code}.\n") and next_code != code

    // A newcomer who takes a kept seat doesn't get its last player's name.
    _ = send("a", "name Priya\n")
    close("a")
    _ = send("c", "join {next_code}\n")
    newcomer = send("d", "join {next_code}\n")
    expect newcomer.contains("You are Asha,") and not newcomer.contains("Priya")
  })
}

test "a name brings no reminder, and lasts if its player leaves a game that has begun"
    with scenarios {
  with_server(() => {
    rejoin = open_room(["a", "b"], "2 7").rejoin["b"]
    close("a")
    expect receive("b").ends_with(reminder)
    expect send("b", "name Omar\n") == "You are Omar.\n"
    back = send("b", "leave\n{rejoin}")
    expect back.contains("You are Omar, in room") and back.contains("Omar's notebook.")
  })
}

test "everyone's last page has the latest names" with scenarios {
  with_server(() => {
    _ = open_room(["a", "b"], "2 42")
    _ = send("a", "name Priya\n")
    _ = follow_hint(:duet, ["a", "b"])
    _ = send("a", "write {duet_42}\n")
    expect send("a", "name Pri\n") == "You are Pri.\n"
    _ = receive("b")
    reply = send("b", "write {duet_42}\n")
    page = receive("a")
    expect reply == "You wrote {duet_42}.\n{page}" and page.contains("You all win.")
    expect headings(page) == List.filled(5, "Pri Bilal")
    expect written("Pri wrote", page) == duet_42 and written("Bilal wrote", page) == duet_42
    expect not page.contains("Priya") and not page.contains("Asha")
    expect send("a", "name Priya\n") == not_in_a_room
  })
}

test "a name lasts while a stand-in plays for its player" with scenarios {
  with_server(() => {
    Party { code, rejoin } = open_room(["a", "b"], "2 42")
    expect send("b", "name Chandrasekar\n") == "You are Chandrasekar.\n"
    close("b")
    expect send("a", "standin\n").contains(for_bilal)
    _ = follow_hint(:duet, ["a"])
    page = send("a", "write {duet_42}\n").trim_prefix("You wrote {duet_42}.\n")
    expect page.contains("""
      Notes 1 to 6
      The melody                     Pa  Ni  Dha-  Pa  Ma+  Ga-
      Asha wrote                     Pa  Ni  Dha-  Pa  Ma+  Ga-
      Chandrasekar's stand-in wrote  Pa  Ni  Dha-  Pa  Ma+  Ga-

      Notes 7 to 12
      The melody                     Ma+  Pa  Ga-  Pa  Ga-  Re-
      Asha wrote                     Ma+  Pa  Ga-  Pa  Ga-  Re-
      Chandrasekar's stand-in wrote  Ma+  Pa  Ga-  Pa  Ga-  Re-

      A stand-in played 30 of Chandrasekar's turns.
      Every notebook has it, and nobody heard a note. You all win.
      """)

    back = send("b", rejoin["b"])
    expect back.contains("You are Chandrasekar, in room {code}.\n") and back.ends_with(page)
  })
}

test "a pupil can give a name, which ends with the round" with scenarios {
  with_server(() => {
    _ = send("a", "practice 5\n")
    expect send("a", "name Q\n") == "You are Q.\n"
    _ = send("a", "pluck\n".repeat(15))
    page = send("a", "write Ma Pa Dha Ni Sa Re\n")
    expect page.contains("You all win.") and headings(page) == List.filled(5, "Teacher Q")
    expect page.contains("\nTeacher wrote ") and page.contains("\nQ wrote ")
    expect not page.contains("Pupil")
    expect send("a", "practice 5\n").starts_with("You are Pupil, in room")
  })
}

test "friends' names, even the player's own, change nothing that the player is sent until the end"
    with scenarios {
  with_server(() => {
    games = [false, true].map(is_chatty => follow_game(3, "42", trio_42, (pass, seat) => {
      if seat == 2 { return "name Omar\n{"p\n".repeat(4)}" }
      name = ["Omar", "PaNiReSa", "Chitra", "omar", "Bilal"][pass]
      "{if is_chatty { "name {name}\n" } else { "" }}p\n".repeat(4)
    }))

    expect games[0].text == games[1].text and games[0].text.count("You are Omar.\n") == 5
  })
}

test "a name tells friends nothing, before the game or as its player comes and goes"
    with scenarios {
  with_server(() => {
    Party { code, rejoin } = open_room(["a", "b"], "3 42")
    _ = send("b", "name PaNiReSa\n")
    expect receive("a") == ""
    close("b")
    expect receive("a").starts_with(bilal_is_away)
    expect not send("c", "join {code}\n").contains("PaNiReSa")
    expect receive("a").starts_with("Chitra is here.\n")
    _ = send("b", rejoin["b"])
    expect receive("a").starts_with("Bilal is here.\n")
  })
}

test "a game is the same with a name before every move, but for the names" (turns: [Move?; 15])
    with scenarios {
  with_server(() => {
    games = ["", "name Q\n"].map(naming => {
      _ = send("a", "practice 5\n")
      moves = turns.list().map(turn => "{naming}{typed(turn)}")
      send("a", "{moves.join("")}{naming}write Ma Pa Dha Ni Sa Re\n")
    })

    expect games[1].count("You are Q.\n") == 16
    expect games[1]
        .replace("You are Q.\n", "")
        .replace("Q wrote    ", "Pupil wrote")
        .replace("Q", "Pupil")
      == games[0]
  })
}

test "two who give one name at once are both called by it, and told apart at the end"
    with scenarios {
  with_server(() => {
    _ = open_room(["a", "b"], "2 7")
    replies = send_at_once([("a", "name Priya\n"), ("b", "name Priya\n")])
    expect replies == ["You are Priya.\n", "You are Priya.\n"]
    play_to_sunrise(:duet, ["a", "b"])
    _ = send("a", "write {duet_7}\n")
    expect headings(send("b", "write {duet_7}\n")) == List.filled(5, "Priya (Asha) Priya (Bilal)")
  })
}

test "a name that races the last answer is on everyone's page, or on nobody's" with scenarios {
  with_server(() => {
    rejoin = open_room(["a", "b"], "2 7").rejoin["b"]
    play_to_sunrise(:duet, ["a", "b"])
    _ = send("a", "write {duet_7}\n")
    _ = receive("b")
    replies = send_at_once([("a", "name Priya\n"), ("b", "write {duet_7}\n")])
    page = replies[1].trim_prefix("You wrote {duet_7}.\n")
    expect replies[0].contains(page) and send("b", rejoin).ends_with(page)
    reply = replies[0].replace(page, "")
    if reply == "You are Priya.\n" {
      expect headings(page) == List.filled(5, "Priya Bilal")
    } else {
      expect reply == not_in_a_room or reply == "The notebooks have been opened.\n"
      expect headings(page) == List.filled(5, "Asha Bilal")
    }
  })
}

test "the last page fits in 80 columns, with wrong notes beside a stand-in's" with scenarios {
  with_server(() => {
    _ = open_room(["a", "b"], "2 42")
    _ = send("b", "name Chandrasekar\n")
    close("b")
    _ = send("a", "standin\n{"pluck\n".repeat(30)}")
    page = send("a", "write {"Dha- ".repeat(12)}\n")
    expect_80_columns(page)
    expect marked("The melody", page) == duet_42
    expect marked("Asha wrote", page) == "(Dha-) (Dha-) Dha-{" (Dha-)".repeat(9)}"
    expect marked("Chandrasekar's stand-in wrote", page) == duet_42
  })
}

test "the last page fits in 80 columns, with the widest names, strings and answers" with scenarios {
  players: List<Text> = ["a", "b", "c", "d"]
  with_server(() => {
    _ = open_room(players, "4 42")
    for player in players {
      _ = send(player, "name Chandrasekar\nr 1 Dha-\nr 2 Dha-\nr 3 Dha-\n")
    }

    play_to_sunrise(:quartet, players, :pluck(:komal_dha), passes_left: 4)
    for player in players[1..] { _ = send(player, "write {"Dha- ".repeat(12)}\n") }
    _ = receive("a")
    page = send("a", "write {"Dha- ".repeat(12)}\n")
    expect_80_columns(page)
    for seat in ["Asha", "Bilal", "Chitra", "Dev"] {
      expect headings(page).count(heading => heading.contains("({seat})")) == 5
      expect marked("Chandrasekar ({seat}) wrote", page).count("Dha-") == 12
    }
  })
}
