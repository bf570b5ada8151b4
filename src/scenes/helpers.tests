// What the scenes in this folder share. A scene runs the real main on a simulated network and
// clock, and knows each connection by a name.
import tasks
import server/scenarios { write_bytes }
import ../deal
import ../game
import ../notebook { Move }
import ../sure_way

// The melodies that seeds 7 and 42 deal.
pub const duet_7 = "Dha- Pa Dha- Sa Re Ga- Re Ga- Re Ma Ga- Pa"
pub const duet_42 = "Pa Ni Dha- Pa Ma+ Ga- Ma+ Pa Ga- Pa Ga- Re-"
pub const trio_42 = "Pa Ni Re Sa Re Sa Ni Sa Ni Sa Ni Re"

// What players are told in more than one test.
pub const not_in_a_room = "You aren't in a room. Type practice, host or join.\n"
pub const not_a_name = "A name is one word of 1 to 12 letters, as in: name Priya\n"
pub const not_begun = "The game hasn't begun. There are friends still to come.\n"
pub const already_begun = "That room's game has begun.\n"
pub const hung_up_on = "That key fits no seat in the room.\nGoodbye.\n"
pub const asha_is_away = "Asha has stepped out, and their seat is kept.\n"
pub const bilal_is_away = "Bilal has stepped out, and their seat is kept.\n"
pub const reminder = "To have a stand-in play for whoever is missing, type: standin\n"
pub const for_bilal = "A stand-in is playing for Bilal.\n"
pub const for_chitra = "A stand-in is playing for Chitra.\n"
pub const no_seat = "There's no seat for a stand-in.\n"

// Sends text on the named connection, which stays open, and returns what arrives within a second.
pub fn send(connection: Str, text: Str) -> Text {
  write_bytes(connection, text, 1s).bytes().utf8_lossy()
}

pub fn receive(connection: Str) -> Text { send(connection, "") }

// Sends each connection its text at the same moment, and returns their replies. The test is run
// for many orders in which the server might take them.
pub fn send_at_once(lines: [(Text, Text)]) -> List<Text> {
  simulate(only: [], () => tasks.map(lines, ((connection, text)) => send(connection, text)))
}

// Returns the rest of the line that has `marker` in it.
pub fn after(marker: Str, text: Str) -> Text {
  rest = text.cut_text(marker).1 else panic("no '{marker}' in: {text}")
  rest.cut('\n').0
}

// Returns the line that gets a player back into the seat that they have just taken.
pub fn way_back(arrival: Str) -> Text { "{after("come back with: ", arrival)}\n" }

// A room's code, and the line that gets each player their seat back.
pub data Party { code: Text, rejoin: Map<Text, Text> }

// The first player types `host` with these arguments, and the others join in turn. Nobody is left
// with anything to read.
pub fn open_room(players: [Text], arguments: Str) -> Party {
  arrival = send(players[0], "host {arguments}\n")
  code = after("by typing: join ", arrival)
  var rejoin = Map<Text, Text>()
  rejoin[players[0]] = way_back(arrival)
  for guest in players[1..] { rejoin[guest] = way_back(send(guest, "join {code}\n")) }
  for player in players { _ = receive(player) }
  Party { code, rejoin }
}

// Returns the line that makes a move. A move of none is a bare pluck.
pub fn typed(move: Move?) -> Text {
  match move {
    none => "pluck\n"
    some(:pluck(plucked)) => "pluck {plucked.label}\n"
    some(:retune(string, to)) => "retune {string + 1} {to.label}\n"
  }
}

// Has these players, from the first seat on, make this move on every turn that's left.
pub fn play_to_sunrise(form: deal.Form, players: [Text], move: Move? = none, passes_left: Int = 5) {
  for _ in 0..passes_left {
    for player in players { _ = send(player, typed(move).repeat(form.phrase_size)) }
  }
}

// Has these players, from the first seat on, follow the hint until sunrise in a game of seed 42.
// Returns all that the first of them is sent in reply.
pub fn follow_hint(form: deal.Form, players: [Text]) -> Text {
  var playing = game.new(deal.new(form, 42)), told = ""
  for minute in 0..60 {
    seat = form.owner(minute % 12)
    move = sure_way.next_move(playing.notebook(seat)) else panic("it's their turn")
    playing.play(seat, move)
    player = players.get(seat) else continue
    reply = send(player, typed(if move is :pluck(_) { none } else { move }))
    if seat == 0 { told.add(reply) }
  }

  told
}

pub fn has_phrase(text: Str) -> Bool { text.contains("I know these") }

// Returns the notes of the last page's rows that have this heading, with their brackets.
pub fn marked(heading: Str, page: Str) -> Text {
  page.lines()
    .filter_map(line => line.strip_prefix("{heading} "))
    .join(" ")
    .words()
    .list()
    .join(" ")
}

const brackets = ascii_set("()")

// The same as `marked`, without the brackets.
pub fn written(heading: Str, page: Str) -> Text {
  marked(heading, page).words().map(word => "{word.trim_chars(brackets)}").join(" ")
}

// Returns the headings of the last page's columns, for each time round.
pub fn headings(page: Str) -> List<Text> {
  columns = page.cut_text("open side by side.").1 else panic("no last page: {page}")
  columns.lines().filter(line => line.starts_with(" ")).map(line => line.words().list().join(" "))
}
