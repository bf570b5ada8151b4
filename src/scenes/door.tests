// What a caller can do outside a room, and how the server parts with them.
import server/scenarios { checkpoint, send_sigterm, wait, write_bytes }
import ../main { with_server }
import ./helpers { after, not_a_name, not_in_a_room, open_room, receive, send }

test "a visitor is welcomed, can mistype, and can look up the notes" with scenarios {
  with_server(() => {
    expect receive("a").starts_with("NOTES ON UNTOUCHED STRINGS\n")
    expect send("a", "hello\n").starts_with("That isn't a command")
    expect send("a", "\n Notes \r\n").contains("Ma Sa Pa Re Dha Ga Ni Ma+ Re- Dha- Ga- Ni-")
    expect send("a", "{"x".repeat(5000)}\nleave\n")
      == "That line is too long to be a command.\n{not_in_a_room}"
    expect send("a", "hint\n").contains("The third time round, tune to Re- Ga- Ma.")
    expect send("a", "hint\n").contains("The order of the strings doesn't matter")
    for page in ["help", "rules"] { expect send("a", "{page}\n").contains("standin") }
    expect after("name NAME", send("a", "help\n")).contains("one word of 1 to 12 letters")
    expect write_bytes("a", "quit\n", 1s).is_closed()
  })
}

test "a shutdown doesn't wait for an idle player" with scenarios {
  with_server(() => {
    _ = send("a", "help\n")
    _ = open_room(["b"], "2")
    since = checkpoint()
    send_sigterm()
    expect since.exit_codes() == [0]
    expect checkpoint().at - since.at < 1000
  })
}

test "a shutdown says goodbye to those in a game and those at the door" with scenarios {
  with_server(() => {
    _ = open_room(["a", "b"], "2 42")
    _ = receive("c")
    since = checkpoint()
    send_sigterm()
    for caller in ["a", "b", "c"] {
      expect receive(caller) == "The server is closing. Goodbye.\n"
    }

    expect since.exit_codes() == [0]
  })
}

test "a mistyped command is told of its mistake, even outside a room" with scenarios {
  with_server(() => {
    _ = receive("a")
    expect send("a", "host 5\n") == "Say how many will play, from 2 to 4, as in: host 3\n"
    expect send("a", "practice -1\n") == "A seed is a whole number from 0 to 9223372036854775807.\n"
    expect send("a", "name R2D2\n") == not_a_name
  })
}

test "half an hour of silence ends a connection at the door, but not in a room" with scenarios {
  with_server(() => {
    expect receive("a").ends_with("or help for the commands.\n")
    _ = open_room(["b"], "2")
    wait(29m)
    expect receive("a") == ""
    wait(2m)
    expect receive("a") == "You seem to have dozed off. Goodbye.\n"
    expect send("b", "notebook\n").ends_with("Waiting for 1 more friend.\n")
  })
}
