// Calling stand-ins, what they play and write, and sending them away.
import server/scenarios { close, wait }
import ../main { with_server }
import ./helpers {
  after, already_begun, bilal_is_away, duet_42, duet_7, follow_hint, for_bilal, for_chitra,
  has_phrase, hung_up_on, no_seat, not_in_a_room, open_room, play_to_sunrise, receive, reminder,
  send, send_at_once, trio_42, written,
}

test "a stand-in fills a free seat for good, and plays its turns at once" with scenarios {
  with_server(() => {
    code = open_room(["a"], "2 42").code
    begun = send("a", "standin\n")
    expect begun.starts_with(for_bilal) and begun.count(for_bilal) == 1
    expect begun.contains("> 5.00, your turn.")
    expect send("b", "join {code}\n").ends_with(already_begun)
    expect send("b", "rejoin {code} {"0".repeat(32)}\n") == hung_up_on

    for count in ["1 string", "no strings", "1 string", "1 string", "no strings"] {
      expect after("far away ", send("a", "pluck\n")) == "{count} answered."
    }

    reply = send("a", "pluck\n")
    expect after("far away ", reply) == "1 string answered."
    for minute in 6..10 {
      expect reply.contains("5.0{minute}, all three strings still.")
    }

    expect reply.contains("5.10, second and third strings barely, first still.")
    expect reply.contains("5.11, third string barely, first and second still.")
    expect reply.contains("> 5.12, your turn.")
    expect not reply.contains("I retuned") and reply.count("I plucked") == 1
  })
}

test "anyone seated may call a stand-in, if there's a seat for one" with scenarios {
  with_server(() => {
    rejoin = open_room(["a", "b", "c"], "3 42").rejoin["b"]
    _ = send("a", "pluck\n".repeat(4))
    _ = send("b", "retune 1 Sa\nleave\n")
    for player in ["a", "c"] { _ = receive(player) }
    reply = send("c", "standin\n")
    expect reply.starts_with(for_bilal) and reply.contains("> 5.08, your turn.")
    expect receive("a").starts_with(for_bilal)

    expect send("a", "standin\n") == no_seat
    expect receive("c") == ""
    _ = send("d", "practice 5\n")
    expect send("d", "standin\n") == no_seat
    expect send("b", "standin\n") == not_in_a_room

    _ = send("b", rejoin)
    expect send("b", "notebook 6\n").starts_with("5.05, I retuned the third string to Ga.")
    expect send("b", "notebook 7\n").contains("I plucked Ni,")
    expect send("b", "notebook 8\n").contains("I plucked Sa,")
  })
}

test "a stand-in that's called late only tunes in its own time" with scenarios {
  with_server(() => {
    rejoin = open_room(["a", "b"], "2 42").rejoin
    for player in ["a", "b", "a"] { _ = send(player, "pluck\n".repeat(6)) }
    close("b")
    expect send("a", "standin\n").contains("> 5.24, your turn.")
    expect send("a", "pluck\n".repeat(6)).contains("> 5.36, your turn.")
    close("a")

    back = send("b", rejoin["b"])
    expect after("5.23, ", back).ends_with("[note 12; Ma Ga- Pa]")
    expect back.contains("5.30, I retuned the third string to Re-.")
    expect back.count("I retuned") == 1 and back.count("I plucked") == 6 + 6 + 5
    wait(24h)
    expect send("b", "notebook\n").contains("It's 5.36, and Asha's turn.")
    expect send("b", "standin\n").contains("> 5.42, your turn.")
    expect send("a", rejoin["a"]).contains("It's 5.42, and Bilal's turn.")
  })
}

test "of two who call a stand-in at once, one is refused, and both are told of it once"
    with scenarios {
  with_server(() => {
    _ = open_room(["a", "b"], "3 42")
    replies = send_at_once([("a", "standin\n"), ("b", "standin\n")])
    expect replies.all(reply => reply.count(for_chitra) == 1 and has_phrase(reply))
    expect replies.sum(reply => reply.count(no_seat)) == 1
  })
}

test "rejoining sends a stand-in away, and none comes back uncalled" with scenarios {
  with_server(() => {
    rejoin = open_room(["a", "b"], "3 42").rejoin["b"]
    close("b")
    _ = receive("a")
    expect send("a", "standin\n").starts_with("{for_bilal}{for_chitra}")
    expect send("a", "pluck\n".repeat(4)).contains("> 5.12, your turn.")
    reread = send("a", "notebook\n")
    expect reread.contains("{for_bilal}{for_chitra}> 5.12,") and not reread.contains("stepped out")

    back = send("b", rejoin)
    expect receive("a") == "Bilal is here.\n"
    expect back.contains("5.04, I retuned the first string to Ga.")
    expect back.lines()
        .filter_map(line => line.trim().strip_prefix("I plucked ")?.cut(',').0)
        .join(" ")
      == "Sa Ni Sa"
    expect back.ends_with("{for_chitra}It's 5.12, and Asha's turn. Your strings are Ga Re Sa.\n")

    close("b")
    _ = send("a", "pluck\n".repeat(4))
    wait(24h)
    expect send("a", "notebook\n").contains("It's 5.16, and Bilal's turn.")
  })
}

test "a player who rejoins just as a stand-in is called ends in the seat" with scenarios {
  with_server(() => {
    rejoin = open_room(["a", "b"], "2").rejoin["b"]
    close("b")
    for player in ["a", "b"] { _ = receive(player) }
    replies = send_at_once([("a", "standin\n"), ("b", rejoin)])
    expect replies[0].count(for_bilal) + replies[0].count(no_seat) == 1
    expect replies[0].count("Bilal is here.\n") == 1 and replies[1].starts_with("You are Bilal")

    _ = send("a", "pluck\n".repeat(6))
    expect receive("b").contains("> 5.06, your turn.")
    expect send("a", "notebook\n").contains("It's 5.06, and Bilal's turn.")
  })
}

test "a player can win alone with a stand-in, by following the hint" with scenarios {
  with_server(() => {
    _ = send("a", "host 2 42\nstandin\n")
    told = follow_hint(:duet, ["a"])
    expect told.contains("Bilal has written it down.\n6.00, sunrise.")
    wait(24h)
    expect not "{told}{send("a", "notebook\n")}".contains("wrote")

    page = send("a", "write {duet_42}\n")
    expect page.contains("You all win.") and written("Bilal's stand-in wrote", page) == duet_42
    expect page.contains("\nA stand-in played 30 of Bilal's turns.\n")
    expect page.count("A stand-in played") == 1 and written("Asha wrote", page) == duet_42
  })
}

test "a stand-in that heard too little loses the game" with scenarios {
  plucks = Map.of_pairs([(0, "Pa"), (12, "Sa"), (13, "Ni"), (24, "Pa"), (37, "Sa")])
  with_server(() => {
    _ = send("a", "host 2 42\nstandin\n")
    for minute in 0..60 {
      if minute % 12 >= 6 { continue }
      _ = send("a", plucks.get(minute).map(plucked => "pluck {plucked}\n") else "retune 1 Dha\n")
    }

    page = send("a", "write {duet_42}\n")
    expect written("Bilal's stand-in wrote", page) == "Pa Ni Re- Re- Re- Re- Ma+ Pa Ga- Pa Ga- Re-"
    expect page.contains("slips away")
  })
}

test "at sunrise a stand-in writes only where there's no answer, and its player can write again"
    with scenarios {
  writes_again = each(false, true)
  with_server(() => {
    rejoin = open_room(["a", "b", "c"], "3 42").rejoin
    _ = follow_hint(:trio, ["a", "b", "c"])
    _ = send("b", "write {"Sa ".repeat(12)}\n")
    for player in ["b", "c"] { close(player) }
    _ = receive("a")
    expect send("a", "standin\n") == "{for_bilal}{for_chitra}Chitra has written it down.\n"
    expect send("c", rejoin["c"]).ends_with("""
      {for_bilal}Bilal has written it down.
      Your stand-in wrote {trio_42}.
      You can write again until everyone has written.

      """)
    if writes_again {
      expect send("c", "write {trio_42}\n") == "You wrote {trio_42}.\n"
    }

    expect receive("a") == "Chitra is here.\n"

    page = send("a", "write {trio_42}\n").trim_prefix("You wrote {trio_42}.\n")
    expect page.contains("slips away") and not page.contains("A stand-in played")
    expect written("Bilal wrote", page) == "Sa ".repeat(12).trim()
    expect written(if writes_again { "Chitra wrote" } else { "Chitra's stand-in wrote" }, page)
      == trio_42
    expect send("b", rejoin["b"]).ends_with(page)
  })
}

test "everyone is told of a stand-in whose answer ends the game" with scenarios {
  with_server(() => {
    _ = open_room(["a", "b", "c"], "3 42")
    _ = follow_hint(:trio, ["a", "b", "c"])
    close("c")
    for player in ["a", "b"] { _ = send(player, "write {trio_42}\n") }
    _ = receive("a")
    page = send("b", "standin\n")
    expect page.starts_with("{for_chitra}\nThe sun is up") and page.contains("You all win.")
    expect receive("a") == page
  })
}

test "a player is reminded of stand-ins while it's an absent friend's turn" with scenarios {
  with_server(() => {
    rejoin = open_room(["a", "b"], "2 7").rejoin["b"]
    close("b")
    expect not send("a", "{"p\n".repeat(5)}notebook\n").contains(reminder)
    expect send("a", "p\n").ends_with("-- Bilal's minutes: notes 7 to 12 --\n{reminder}")
    expect send("a", "notebook\n").contains("{bilal_is_away}{reminder}It's 5.06,")
    expect not send("b", rejoin).contains(reminder)
    expect receive("a") == "Bilal is here.\n"
    close("b")
    expect receive("a") == "{bilal_is_away}{reminder}"
    expect not send("a", "standin\nnotebook\n").contains(reminder)
  })
}

test "a player is reminded of stand-ins at sunrise, until an absent friend has written"
    with scenarios {
  with_server(() => {
    rejoin = open_room(["a", "b"], "2 7").rejoin["b"]
    play_to_sunrise(:duet, ["a", "b"])
    _ = receive("a")
    close("b")
    expect receive("a") == "{bilal_is_away}{reminder}"
    expect send("a", "notebook\n").contains("{bilal_is_away}{reminder}6.00, sunrise.")
    _ = send("b", "{rejoin}write {duet_7}\n")
    _ = receive("a")
    close("b")
    expect receive("a") == bilal_is_away
  })
}
