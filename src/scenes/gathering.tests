// Who gets which seat until the game begins, and when it does.
import server/scenarios { close, wait, write_bytes }
import ../main { with_server }
import ./helpers {
  Party, after, already_begun, asha_is_away, has_phrase, hung_up_on, not_begun, open_room, receive,
  reminder, send, send_at_once, way_back,
}

test "the game begins when everyone is there, and each is shown only their own phrase"
    with scenarios {
  with_server(() => {
    code = open_room(["a"], "3 7").code
    _ = receive("b")
    arrival = send("b", "join {code}\n")
    expect arrival == """
      You are Bilal, in room {code}.
      If you're cut off, come back with: rejoin {code} {after("rejoin {code} ", arrival)}
      This deal is from seed 7, by request.
      Friends come in by typing: join {code}
      {reminder}Waiting for 1 more friend.

      """
    expect receive("a") == "Bilal is here.\n{reminder}Waiting for 1 more friend.\n"

    expect send("c", "join {code}\n").contains("\n  ? ? ? ? ? ? ? ? Ga- Ma Pa Dha-\n")
    expect receive("b").contains("\n  ? ? ? ? Ma Dha- Pa Ma ? ? ? ?\n")
    expect receive("a").contains("\n  Sa Re Sa Re ? ? ? ? ? ? ? ?\n")
    expect send("d", "join {code}\n").ends_with(already_begun)
    expect send("a", "host 2\n").starts_with("You're already in a room.")
  })
}

test "there's no playing before the room is full" with scenarios {
  with_server(() => {
    _ = open_room(["a"], "2")
    expect send("a", "pluck\n") == not_begun
    expect send("a", "notebook\nnotebook 1\n") == "{reminder}Waiting for 1 more friend.\n".repeat(2)
  })
}

test "leaving before the game frees the seat, and the last to leave closes the room"
    with scenarios {
  with_server(() => {
    code = open_room(["a", "b"], "3").code
    wait(3h)
    _ = send("a", each("leave\n", "quit\n"))
    expect receive("b") == "Asha has stepped out.\n{reminder}Waiting for 2 more friends.\n"
    expect send("c", "join {code}\n").contains("You are Asha")
    _ = send("b", "leave\n")
    _ = send("c", "quit\n")
    expect send("b", "join {code}\n") == "No room has that code.\n"
  })
}

test "of several who join at once, only one gets the last seat" with scenarios {
  with_server(() => {
    code = open_room(["a"], "2").code
    replies = send_at_once(List.filled_by(3, i => ("guest-{i}", "join {code}\n")))
    expect replies.count(reply => reply.contains("You are Bilal")) == 1
    expect replies.count(reply => reply.ends_with(already_begun)) == 2
  })
}

test "a host who is cut off while waiting alone gets their seat back" with scenarios {
  with_server(() => {
    arrival = send("a", "host 3\n")
    close("a")
    wait(24h)
    expect send("a", way_back(arrival)) == arrival
  })
}

test "a seat is kept for a player who is cut off before the room is full" with scenarios {
  with_server(() => {
    rejoin = open_room(["a", "b"], "3").rejoin
    close("a")
    expect receive("b") == "{asha_is_away}{reminder}Waiting for 2 more friends.\n"
    expect send("a", rejoin["a"]).contains("You are Asha")
    expect receive("b") == "Asha is here.\n{reminder}Waiting for 1 more friend.\n"
  })
}

test "a game waits for a kept seat, and begins when its player rejoins" with scenarios {
  with_server(() => {
    Party { code, rejoin } = open_room(["a"], "2 42")
    close("a")
    b = send("b", "join {code}\n")
    expect b.contains("You are Bilal") and not has_phrase(b)
    expect b.ends_with("Waiting for 1 more friend.\n")
    wait(24h)

    a = send("a", rejoin["a"])
    expect a.contains("You are Asha") and a.contains("\n  Pa Ni Dha- Pa Ma+ Ga- ? ? ? ? ? ?\n")
    expect receive("b").starts_with("Asha is here.\n\nBilal's notebook.")
  })
}

test "friends can take the free seats of a host who was cut off, and the game waits"
    with scenarios {
  with_server(() => {
    Party { code, rejoin } = open_room(["a"], "3 7")
    close("a")
    expect send("b", "join {code}\n")
      .ends_with("{asha_is_away}{reminder}Waiting for 2 more friends.\n")
    _ = send("b", "leave\n")
    expect send("b", "join {code}\n").starts_with("You are Bilal")
    expect send("c", "join {code}\n")
      .ends_with("{asha_is_away}{reminder}Waiting for 1 more friend.\n")
    expect send("a", rejoin["a"]).contains("\n  Sa Re Sa Re ? ? ? ? ? ? ? ?\n")
    expect send("d", "join {code}\n").ends_with(already_begun)
    expect send("a", "p\n").contains("I plucked Sa,")
  })
}

test "a free seat goes before a kept one" with scenarios {
  with_server(() => {
    Party { code, rejoin } = open_room(["a"], "3")
    close("a")
    b_rejoin = way_back(send("b", "join {code}\n"))
    _ = send("c", "join {code}\n")
    _ = send("b", "leave\n")
    expect receive("c") == "Bilal has stepped out.\n{reminder}Waiting for 2 more friends.\n"
    d = send("d", "join {code}\n")
    expect d.contains("You are Bilal") and not has_phrase(d)

    a = send("a", rejoin["a"])
    expect a.contains("You are Asha") and a.contains("> 5.00, your turn.")
    expect has_phrase(receive("c")) and has_phrase(receive("d"))
    expect send("b", b_rejoin) == hung_up_on
  })
}

test "a host who drops and comes back by join shuts out no friend" with scenarios {
  with_server(() => {
    Party { code, rejoin } = open_room(["a"], "3 42")
    close("a")
    a = send("a", "join {code}\n")
    expect a.contains("You are Bilal") and not has_phrase(a)
    b = send("b", "join {code}\n")
    expect b.contains("You are Chitra") and not has_phrase(b)
    expect a.ends_with("Waiting for 2 more friends.\n")
    expect b.ends_with("Waiting for 1 more friend.\n")
    expect send("b", "pluck\n") == not_begun

    c = send("c", "join {code}\n")
    expect c.contains("You are Asha") and way_back(c) != rejoin["a"]
    expect c.contains("\n  Pa Ni Re Sa ? ? ? ? ? ? ? ?\n") and c.contains("> 5.00, your turn.")
    expect receive("a").contains("Bilal's notebook.")
      and receive("b").contains("Chitra's notebook.")

    _ = receive("d")
    reply = write_bytes("d", rejoin["a"], 1s)
    expect reply.bytes() == hung_up_on and reply.is_closed()
  })
}

test "a player whose seat was taken before the game is told to join, and can" with scenarios {
  with_server(() => {
    Party { code, rejoin } = open_room(["a", "b"], "3")
    for player in ["a", "b"] { close(player) }
    expect send("c", "join {code}\n").contains("You are Chitra")
    expect send("b", "join {code}\n").contains("You are Asha")

    _ = receive("a")
    expect send("a", rejoin["a"])
      == "That key fits no seat in the room. You can still come in with: join {code}\n"
    a = send("a", "join {code}\n")
    expect a.starts_with("You are Bilal") and has_phrase(a)
    expect receive("b").contains("> 5.00, your turn.") and has_phrase(receive("c"))
  })
}

test "a host who rejoins just as friends arrive has the first seat, unless both came sooner"
    with scenarios {
  with_server(() => {
    Party { code, rejoin } = open_room(["a"], "2")
    close("a")
    replies = send_at_once([("a", rejoin["a"]), ("b", "join {code}\n"), ("c", "join {code}\n")])
    expect replies.count(reply => reply.contains("You are Asha")) == 1
    expect replies[1..].count(reply => reply.contains("You are Bilal")) == 1
    asha = replies.find_where(reply => reply.contains("You are Asha")) else panic("she's counted")
    expect replies[asha].contains("> 5.00, your turn.")
    if asha == 0 {
      expect replies[1..].count(reply => reply.ends_with(already_begun)) == 1
    } else {
      expect replies[0].ends_with(hung_up_on)
    }
  })
}

test "of a rejoin and a join that arrive together, just one gets the kept seat" with scenarios {
  with_server(() => {
    Party { code, rejoin } = open_room(["a"], "2")
    close("a")
    _ = send("b", "join {code}\n")
    for player in ["a", "c"] { _ = receive(player) }
    replies = send_at_once([("a", rejoin["a"]), ("c", "join {code}\n")])

    winner = replies.find_where(reply => reply.starts_with("You are Asha")) else panic("nobody won")
    expect replies[winner].count("> 5.00, your turn.") == 1
    expect replies[1 - winner] == if winner == 0 { already_begun } else { hung_up_on }
    expect receive("b").count("Bilal's notebook.") == 1
  })
}
