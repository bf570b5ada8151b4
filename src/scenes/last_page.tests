// The last page: who is sent it, whose names it has, and its width.
import server/scenarios { close }
import ../main { with_server }
import ./helpers {
  duet_42, duet_7, follow_hint, headings, marked, not_in_a_room, open_room, play_to_sunrise,
  receive, send, send_at_once, written,
}

test "a player who wrote and was then cut off can come back for the last page" with scenarios {
  with_server(() => {
    rejoin = open_room(["a", "b"], "2 7").rejoin["b"]
    play_to_sunrise(:duet, ["a", "b"])
    _ = send("b", "write {duet_7}\n")
    close("b")
    expect send("a", "write {duet_7}\n").contains("You all win.")
    expect send("b", rejoin).count("You all win.") == 1
  })
}

test "everyone's last page has the latest names" with scenarios {
  with_server(() => {
    _ = open_room(["a", "b"], "2 42")
    _ = send("a", "name Priya\n")
    _ = follow_hint(:duet, ["a", "b"])
    _ = send("a", "write {duet_42}\n")
    expect send("a", "name Pri\n") == "You are Pri.\n"
    _ = receive("b")
    reply = send("b", "write {duet_42}\n")
    page = receive("a")
    expect reply == "You wrote {duet_42}.\n{page}" and page.contains("You all win.")
    expect headings(page) == List.filled(5, "Pri Bilal")
    expect written("Pri wrote", page) == duet_42 and written("Bilal wrote", page) == duet_42
    expect not page.contains("Priya") and not page.contains("Asha")
    expect send("a", "name Priya\n") == not_in_a_room
  })
}

test "two who give one name at once are both called by it, and told apart at the end"
    with scenarios {
  with_server(() => {
    _ = open_room(["a", "b"], "2 7")
    replies = send_at_once([("a", "name Priya\n"), ("b", "name Priya\n")])
    expect replies == ["You are Priya.\n", "You are Priya.\n"]
    play_to_sunrise(:duet, ["a", "b"])
    _ = send("a", "write {duet_7}\n")
    expect headings(send("b", "write {duet_7}\n")) == List.filled(5, "Priya (Asha) Priya (Bilal)")
  })
}

test "a name that races the last answer is on everyone's page, or on nobody's" with scenarios {
  with_server(() => {
    rejoin = open_room(["a", "b"], "2 7").rejoin["b"]
    play_to_sunrise(:duet, ["a", "b"])
    _ = send("a", "write {duet_7}\n")
    _ = receive("b")
    replies = send_at_once([("a", "name Priya\n"), ("b", "write {duet_7}\n")])
    page = replies[1].trim_prefix("You wrote {duet_7}.\n")
    expect replies[0].contains(page) and send("b", rejoin).ends_with(page)
    reply = replies[0].replace(page, "")
    if reply == "You are Priya.\n" {
      expect headings(page) == List.filled(5, "Priya Bilal")
    } else {
      expect reply == not_in_a_room or reply == "The notebooks have been opened.\n"
      expect headings(page) == List.filled(5, "Asha Bilal")
    }
  })
}

fn expect_80_columns(page: Str) {
  expect page.lines().filter(line => line.size > 80).join("\n") == ""
}

test "the last page fits in 80 columns, with wrong notes beside a stand-in's" with scenarios {
  with_server(() => {
    _ = open_room(["a", "b"], "2 42")
    _ = send("b", "name Chandrasekar\n")
    close("b")
    _ = send("a", "standin\n{"pluck\n".repeat(30)}")
    page = send("a", "write {"Dha- ".repeat(12)}\n")
    expect_80_columns(page)
    expect marked("The melody", page) == duet_42
    expect marked("Asha wrote", page) == "(Dha-) (Dha-) Dha-{" (Dha-)".repeat(9)}"
    expect marked("Chandrasekar's stand-in wrote", page) == duet_42
  })
}

test "the last page fits in 80 columns, with the widest names, strings and answers" with scenarios {
  players: List<Text> = ["a", "b", "c", "d"]
  with_server(() => {
    _ = open_room(players, "4 42")
    for player in players {
      _ = send(player, "name Chandrasekar\nr 1 Dha-\nr 2 Dha-\nr 3 Dha-\n")
    }

    play_to_sunrise(:quartet, players, :pluck(:komal_dha), passes_left: 4)
    for player in players[1..] { _ = send(player, "write {"Dha- ".repeat(12)}\n") }
    _ = receive("a")
    page = send("a", "write {"Dha- ".repeat(12)}\n")
    expect_80_columns(page)
    for seat in ["Asha", "Bilal", "Chitra", "Dev"] {
      expect headings(page).count(heading => heading.contains("({seat})")) == 5
      expect marked("Chandrasekar ({seat}) wrote", page).count("Dha-") == 12
    }
  })
}

test "answers come four notes at a time beside the stand-in of a long, shared name" with scenarios {
  with_server(() => {
    _ = open_room(["a", "b"], "2 42")
    for player in ["a", "b"] { _ = send(player, "name Chandrasekar\n") }
    close("b")
    _ = send("a", "standin\n{"pluck\n".repeat(30)}")
    page = send("a", "write {"Dha- ".repeat(12)}\n")
    expect page.lines().filter_map(line => line.strip_prefix("Notes ")).join(", ")
      == "1 to 4, 5 to 8, 9 to 12"
    rows = page.lines().filter(line => line.starts_with("Chandrasekar (Bilal)'s"))
    expect rows.map(row => marked("Chandrasekar (Bilal)'s stand-in wrote", row))
      == ["Pa Ni Dha- Pa", "Ma+ Ga- Ma+ Pa", "Ga- Pa Ga- Re-"]
    expect page.contains("\nA stand-in played 30 of Chandrasekar (Bilal)'s turns.\n")
    expect page.ends_with(
      "from seed 42.\n\nYou're back at the door. Host or join another game, or quit.\n"
    )
  })
}
