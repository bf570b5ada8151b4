// Giving a name, and how long it lasts. last_page.tests has how the last page shows names.
import server/scenarios { close }
import ../main { with_server }
import ../notebook { Move }
import ./helpers {
  Party, after, duet_42, follow_hint, for_bilal, headings, not_a_name, not_in_a_room, open_room,
  receive, reminder, send, typed,
}

test "a name heads its player's notebook, can be changed, and costs no turn" with scenarios {
  with_server(() => {
    code = open_room(["a"], "2 42").code
    expect send("a", "name Priya\n") == "You are Priya.\n"
    _ = send("b", "join {code}\n")
    expect receive("a").contains("\nPriya's notebook. Of the melody's 12 notes, I know these:\n")
    expect send("a", "NAME McKay\n") == "You are McKay.\n"
    reread = send("a", "notebook\n")
    expect reread.starts_with("\nMcKay's notebook.")
    expect after("> 5.00, your turn.", reread).contains("Your strings are Dha Ni- Dha-.")
  })
}

test "what isn't a name changes nothing, and a name is there after rejoin" with scenarios {
  with_server(() => {
    Party { code, rejoin } = open_room(["a"], "2")
    expect send("a", "name Chandrasekar\n") == "You are Chandrasekar.\n"
    for rest in ["", " Chandrasekhar", " Mary Ann", " R2D2", " Jean-Luc", " José"] {
      expect send("a", "name{rest}\n") == not_a_name
    }

    close("a")
    expect send("a", rejoin["a"]).contains("You are Chandrasekar, in room {code}.\n")
  })
}

test "whoever sits down starts with the seat's name" with scenarios {
  with_server(() => {
    code = open_room(["a"], "3").code
    _ = send("b", "join {code}\nname Omar\nleave\n")
    expect send("b", "join {code}\n").starts_with("You are Bilal, in room {code}.\n")
    _ = send("a", "name Priya\nleave\n")
    expect send("a", "name Priya\n") == not_in_a_room
    again = send("a", "host 2\n")
    next_code = after("by typing: join ", again)
    expect again.starts_with("You are Asha, in room {next_code}.\n") and next_code != code

    // A newcomer who takes a kept seat doesn't get its last player's name.
    _ = send("a", "name Priya\n")
    close("a")
    _ = send("c", "join {next_code}\n")
    newcomer = send("d", "join {next_code}\n")
    expect newcomer.contains("You are Asha,") and not newcomer.contains("Priya")
  })
}

test "a name brings no reminder, and lasts if its player leaves a game that has begun"
    with scenarios {
  with_server(() => {
    rejoin = open_room(["a", "b"], "2 7").rejoin["b"]
    close("a")
    expect receive("b").ends_with(reminder)
    expect send("b", "name Omar\n") == "You are Omar.\n"
    back = send("b", "leave\n{rejoin}")
    expect back.contains("You are Omar, in room") and back.contains("Omar's notebook.")
  })
}

test "a name lasts while a stand-in plays for its player" with scenarios {
  with_server(() => {
    Party { code, rejoin } = open_room(["a", "b"], "2 42")
    expect send("b", "name Chandrasekar\n") == "You are Chandrasekar.\n"
    close("b")
    expect send("a", "standin\n").contains(for_bilal)
    _ = follow_hint(:duet, ["a"])
    page = send("a", "write {duet_42}\n").trim_prefix("You wrote {duet_42}.\n")
    expect page.contains("""
      Notes 1 to 6
      The melody                     Pa  Ni  Dha-  Pa  Ma+  Ga-
      Asha wrote                     Pa  Ni  Dha-  Pa  Ma+  Ga-
      Chandrasekar's stand-in wrote  Pa  Ni  Dha-  Pa  Ma+  Ga-

      Notes 7 to 12
      The melody                     Ma+  Pa  Ga-  Pa  Ga-  Re-
      Asha wrote                     Ma+  Pa  Ga-  Pa  Ga-  Re-
      Chandrasekar's stand-in wrote  Ma+  Pa  Ga-  Pa  Ga-  Re-

      A stand-in played 30 of Chandrasekar's turns.
      Every notebook has it, and nobody heard a note. You all win.
      """)

    back = send("b", rejoin["b"])
    expect back.contains("You are Chandrasekar, in room {code}.\n") and back.ends_with(page)
  })
}

test "a pupil can give a name, which ends with the round" with scenarios {
  with_server(() => {
    _ = send("a", "practice 5\n")
    expect send("a", "name Q\n") == "You are Q.\n"
    _ = send("a", "pluck\n".repeat(15))
    page = send("a", "write Ma Pa Dha Ni Sa Re\n")
    expect page.contains("You all win.") and headings(page) == List.filled(5, "Teacher Q")
    expect page.contains("\nTeacher wrote ") and page.contains("\nQ wrote ")
    expect not page.contains("Pupil")
    expect send("a", "practice 5\n").starts_with("You are Pupil, in room")
  })
}

test "a game is the same with a name before every move, but for the names" (turns: [Move?; 15])
    with scenarios {
  with_server(() => {
    games = ["", "name Q\n"].map(naming => {
      _ = send("a", "practice 5\n")
      moves = turns.list().map(turn => "{naming}{typed(turn)}")
      send("a", "{moves.join("")}{naming}write Ma Pa Dha Ni Sa Re\n")
    })

    expect games[1].count("You are Q.\n") == 16
    expect games[1]
        .replace("You are Q.\n", "")
        .replace("Q wrote    ", "Pupil wrote")
        .replace("Q", "Pupil")
      == games[0]
  })
}
