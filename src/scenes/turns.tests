// Making a move among friends, and what each notebook then says.
import server/scenarios
import ../main { with_server }
import ./helpers { after, open_room, receive, send, send_at_once }

test "a friend's moves arrive as lines in the notebook" with scenarios {
  with_server(() => {
    _ = open_room(["a", "b"], "2 7")
    expect send("a", "pluck dha\n") == """
      5.00, second string shivering, first and third still.     [note 1; Dha- Dha Ma+]
            I plucked Dha, and far away 2 strings answered.
      > 5.01, your turn. Note 2 is Pa. Your strings are Dha- Dha Ma+. Pluck or retune?

      """
    heard = "5.00, first string shivering, third barely, second still. [note 1; Dha Ni Ga]\n"
    expect receive("b") == heard
    expect send("b", "notebook 1\n") == heard
    expect send("b", "notebook 13\n") == "The melody has 12 notes.\n"

    _ = send("a", "p\n".repeat(5))
    expect receive("b").ends_with("""
      -- My minutes: notes 7 to 12 --
      > 5.06, your turn. Note 7 is Re. Your strings are Dha Ni Ga. Pluck or retune?

      """)
  })
}

test "a line that's refused costs no turn, and reaches nobody else" with scenarios {
  with_server(() => {
    _ = open_room(["a", "b"], "2 7")
    expect send("b", "pluck\nretune 1 Sa\n")
      == "It isn't your turn. Watch your strings.\n".repeat(2)
    expect receive("a") == ""

    _ = send("a", "pluck X\nretune 0 Sa\nmy first note is Dha-\n{"p".repeat(999)}\nrules\n")
    _ = send("a", "pluck{" ".repeat(999)}X\nX{" ".repeat(999)}pluck\n")
    expect receive("b") == ""
    expect send("a", "notebook\n").contains("> 5.00, your turn.")
  })
}

test "a line of 256 bytes is read, and one of 257 isn't" with scenarios {
  with_server(() => {
    _ = open_room(["a", "b"], "2 42")
    expect send("a", "pluck{" ".repeat(252)}\n") == "That line is too long to be a command.\n"
    expect receive("b") == ""
    reply = send("a", "pluck{" ".repeat(251)}\n")
    expect reply.starts_with("5.00, ")
    expect reply.contains("I plucked Pa, and far away 1 string answered.\n")
  })
}

test "retuning a string to the note that it has spends a turn in silence" with scenarios {
  with_server(() => {
    _ = open_room(["a", "b"], "2 42")
    reply = send("a", "retune second Ni-\n")
    expect reply.starts_with("5.00, I retuned the second string to Ni-.")
    expect after("> 5.01, your turn.", reply).contains("Your strings are Dha Ni- Dha-.")
    expect receive("b").starts_with("5.00, all three strings still.")
  })
}

test "two who pluck at once, as a turn passes between them, never share a minute" with scenarios {
  with_server(() => {
    _ = open_room(["a", "b"], "2 7")
    _ = send("a", "p\n".repeat(5))
    replies = send_at_once([("a", "p\np\n"), ("b", "p\np\n")])
    expect replies[0].count("It isn't your turn.") == 1
    refused = replies[1].count("It isn't your turn.")
    expect send("a", "notebook\n").contains("It's 5.0{8 - refused}, and Bilal's turn.")
  })
}
