// What a caller can do outside a room, and how the server parts with them.
import server/scenarios { checkpoint, send_sigterm, write_bytes }
import ../main { with_server }
import ./helpers { after, not_in_a_room, open_room, receive, send }

test "a visitor is welcomed, can mistype, and can look up the notes" with scenarios {
  with_server(() => {
    expect receive("a").starts_with("NOTES ON UNTOUCHED STRINGS\n")
    expect send("a", "hello\n").starts_with("That isn't a command")
    expect send("a", "\n Notes \r\n").contains("Ma Sa Pa Re Dha Ga Ni Ma+ Re- Dha- Ga- Ni-")
    expect send("a", "{"x".repeat(5000)}\nleave\n")
      == "That line is too long to be a command.\n{not_in_a_room}"
    expect send("a", "hint\n").contains("The third time round, tune to Re- Ga- Ma.")
    expect send("a", "hint\n").contains("The order of the strings doesn't matter")
    for page in ["help", "rules"] { expect send("a", "{page}\n").contains("standin") }
    expect after("name NAME", send("a", "help\n")).contains("one word of 1 to 12 letters")
    expect write_bytes("a", "quit\n", 1s).is_closed()
  })
}

test "a shutdown doesn't wait for an idle player" with scenarios {
  with_server(() => {
    _ = send("a", "help\n")
    _ = open_room(["b"], "2")
    since = checkpoint()
    send_sigterm()
    expect since.exit_codes() == [0]
    expect checkpoint().at - since.at < 1000
  })
}
