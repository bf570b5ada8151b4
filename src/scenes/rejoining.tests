// Losing a connection, and getting the seat back, once the game has begun.
import server/scenarios { close, wait, write_bytes }
import ../main { with_server }
import ./helpers {
  Party, already_begun, asha_is_away, bilal_is_away, hung_up_on, open_room, receive, send,
  send_at_once,
}

test "a player who is cut off gets their seat back, with all that they missed" with scenarios {
  with_server(() => {
    Party { code, rejoin } = open_room(["a", "b"], "2 7")
    close("b")
    expect receive("a") == bilal_is_away
    expect send("c", "join {code}\n").ends_with(already_begun)
    _ = send("a", "p\n".repeat(6))
    close("a")
    wait(24h)

    back = send("b", rejoin["b"])
    expect back.count("[note ") == 6
    expect back.contains("{asha_is_away}> 5.06, your turn.")
    expect send("b", "p\n").contains("I plucked Re,")
  })
}

test "once a game has begun, nobody takes a kept seat, even before the first move" with scenarios {
  with_server(() => {
    Party { code, rejoin } = open_room(["a", "b"], "2 42")
    close("a")
    expect send("c", "join {code}\n").ends_with(already_begun)
    back = send("a", rejoin["a"])
    expect back.contains("You are Asha") and back.contains("> 5.00, your turn.")
  })
}

test "once a game has begun, a wrong key gets nothing but the door" with scenarios {
  with_server(() => {
    code = open_room(["a", "b"], "2 7").code
    _ = receive("c")
    reply = write_bytes("c", "rejoin {code} {"0".repeat(32)}\nnotebook\n", 1s)
    expect reply.bytes() == hung_up_on
    expect reply.is_closed()
    expect receive("b") == ""
  })
}

test "half a line from a connection that drops costs no turn" with scenarios {
  with_server(() => {
    rejoin = open_room(["a", "b"], "2 7").rejoin["b"]
    _ = send("a", "p\n".repeat(6))
    _ = send("b", "pluck Ga")  // It was going to be Ga-.
    close("b")
    expect send("b", rejoin).contains("> 5.06, your turn.")
  })
}

test "of several who rejoin with one key at once, just one keeps the seat" with scenarios {
  with_server(() => {
    rejoin = open_room(["a", "b"], "2 7").rejoin["b"]
    _ = send("a", "p\n".repeat(6))
    replies = send_at_once([("c", rejoin), ("d", rejoin)])
    expect receive("b").ends_with("rejoined with your key.\nGoodbye.\n")
    expect replies.count(reply => reply.ends_with("Goodbye.\n")) == 1
    expect receive("a") == ""

    keeper = if replies[0].ends_with("Goodbye.\n") { "d" } else { "c" }
    expect send(keeper, "p\n").contains("I plucked Re,")
  })
}
