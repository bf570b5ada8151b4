// These tests run the real main on a simulated network and clock.
import server/scenarios { checkpoint, send_sigterm, write_bytes }

fn with_server(scenario: fn()) {
  scenarios.run(main, settings: ["--listen", "127.0.0.1:8090"], scenario)
}

// Sends text on the named connection, which stays open, and returns what arrives within a second.
fn send(connection: Str, text: Str) -> Text {
  write_bytes(connection, text, 1s).bytes().utf8_lossy()
}

fn receive(connection: Str) -> Text { send(connection, "") }

test "a visitor is welcomed, can mistype, and can look up the notes" with scenarios {
  with_server(() => {
    expect receive("a").starts_with("NOTES ON UNTOUCHED STRINGS\n")
    expect send("a", "hello\n").starts_with("That isn't a command")
    expect send("a", "\n Notes \r\n").contains("Ma Sa Pa Re Dha Ga Ni Ma+ Re- Dha- Ga- Ni-")
    expect write_bytes("a", "quit\n", 1s).is_closed()
  })
}

test "a shutdown doesn't wait for an idle player" with scenarios {
  with_server(() => {
    _ = send("a", "help\n")
    since = checkpoint()
    send_sigterm()
    expect since.exit_codes() == [0]
    expect checkpoint().at - since.at < 1000
  })
}
