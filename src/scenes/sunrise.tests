// Writing the melody down, and being told who else has.
import server/scenarios { close }
import ../main { with_server }
import ./helpers { duet_42, duet_7, open_room, play_to_sunrise, receive, send, send_at_once }

test "the notebooks open when everyone has written, and all get the same verdict" with scenarios {
  is_careless = each(false, true)
  with_server(() => {
    _ = open_room(["a", "b"], "2 7")
    expect send("a", "write {duet_7}\n") == "Wait for sunrise before you write.\n"
    play_to_sunrise(:duet, ["a", "b"])
    expect receive("a").ends_with("\n  write Dha- Pa Dha- Sa Re Ga- ? ? ? ? ? ?\n")
    expect send("a", "pluck\n").starts_with("The sun is up")
    expect send("a", "write Sa\n").starts_with("Write the whole melody")

    expect send("a", "write {duet_7}\n")
      == "You wrote {duet_7}.\nUntil everyone has written, you can write again.\n"
    expect receive("b") == "Asha has written it down.\n"

    answer = if is_careless { duet_7.replace("Ma", "Ma+") } else { duet_7 }
    last_page = send("b", "write {answer}\n")
    expect last_page == "You wrote {answer}.\n{receive("a")}"
    expect last_page.contains("You all win.") == not is_careless
    expect send("a", "host 2\n").starts_with("You are Asha")
  })
}

test "friends who write at the same moment all see the last page" with scenarios {
  with_server(() => {
    _ = open_room(["a", "b"], "2 7")
    play_to_sunrise(:duet, ["a", "b"])
    _ = receive("a")
    pages = send_at_once([("a", "write {duet_7}\n"), ("b", "write {duet_7}\n")])
    expect pages.all(page => page.count("You all win.") == 1)
  })
}

// Returns whom the text says has written, in order.
fn writers(text: Str) -> Text {
  text.lines().filter_map(line => line.strip_suffix(" has written it down.")).join(" ")
}

test "rejoin and notebook say who has written" with scenarios {
  with_server(() => {
    rejoin = open_room(["a", "b", "c"], "4 42").rejoin["b"]
    _ = send("a", "name Priya\nstandin\n")
    play_to_sunrise(:quartet, ["a", "b", "c"])
    close("b")
    _ = send("a", "write {"Sa ".repeat(12)}\n")
    for reply in [send("b", rejoin), send("b", "notebook\n")] {
      expect writers(reply) == "Asha Dev" and not reply.contains("Priya")
      expect reply.contains("Dev has written it down.\n6.00, sunrise.")
    }

    reread = send("a", "notebook\n")
    expect writers(reread) == "Dev" and reread.contains("Dev has written it down.\nYou wrote")
  })
}

test "a pupil's notebook says that the teacher has written, from sunrise" with scenarios {
  with_server(() => {
    _ = send("a", "practice 5\n{"pluck\n".repeat(14)}")
    expect writers(send("a", "notebook\n")) == ""
    expect writers(send("a", "pluck\n")) == "Teacher"
    expect writers(send("a", "notebook\n")) == "Teacher"
  })
}

type AtSunrise = write | drop | standin | reread

// Dev stays and never writes, so the game goes on. Anyone else who's away rejoins for their step.
test "whatever happens at sunrise, a notebook says exactly which friends have written" (
  steps: [(u8, AtSunrise); 10],
) with scenarios {
  seats: List<Text> = ["Asha", "Bilal", "Chitra", "Dev"]
  with_server(() => {
    rejoin = open_room(seats, "4 42").rejoin
    play_to_sunrise(:quartet, seats)
    var is_away = [false; 4], has_written = [false; 4]
    for (who, step) in steps {
      me = Int(who) % 3
      if not is_away[me] { _ = receive(seats[me]) }
      reply = send(seats[me], if is_away[me] { rejoin[seats[me]] } else { "notebook\n" })
      expect writers(reply)
        == [0, 1, 2].filter(at => at != me and has_written[at]).map(at => seats[at]).join(" ")

      is_away[me] = step is :drop
      match step {
        :write => {
          _ = send(seats[me], "write {duet_42}\n")
          has_written[me] = true
        }
        :drop => close(seats[me])
        :standin => {
          _ = send(seats[me], "standin\n")
          for at in 0..4 { has_written[at] = has_written[at] or is_away[at] }
        }
        :reread => {}
      }
    }
  })
}
